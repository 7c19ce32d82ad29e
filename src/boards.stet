// Finds the noise that the channels of a readout board share. A board's shift at a tick is the
// median of its samples' offsets from their baselines, limited to `max_shift` either way.
part proofs/boards

import ./record { max_samples }
import ./runs { holds, positions }

pub const min_size = 8

pub type MaxShift = Int where 0 <= it <= 127

// The first `size` channels are one board, the next `size` are another, and so on.
pub data Boards { size: Size, max_shift: MaxShift }

// Whether this many channels can be divided into such boards.
pub fn Boards.divide(self, channels: Size) -> Bool { @size >= min_size and channels % @size == 0 }

// Each board's shift at each tick of one event. Without boards, there are none.
pub type Shifts {
  pub readonly boards: Boards?,
  pub readonly channels: Size,
  pub readonly ticks: Size,
  values: List<i8>,
}
  claim @channels > 0 and @ticks > 0 and @channels * @ticks <= max_samples
  claim if @boards is some(board) {
    board.divide(@channels)
      and @values.size == @channels / board.size * @ticks
      and every shift in @values { -board.max_shift <= shift <= board.max_shift }
  }

internal fn Shifts.new(boards: Boards?, channels: Size, ticks: Size) -> Shifts {
  proved require channels > 0, ticks > 0, channels * ticks <= max_samples
  proved require if boards is some(board) { board.divide(channels) }
  claim never panics
  claim result.boards == boards and result.channels == channels and result.ticks == ticks

  count = if boards is some(board) { channels / board.size * ticks } else { 0 }
  Shifts { boards, channels, ticks, values: List.filled(count, i8(0)) }
}

// Returns the shift at each tick of a channel, or nothing if there are no boards.
internal fn Shifts.of(self, channel: Size) -> [i8] {
  proved require channel < @channels
  claim never panics
  claim result == @row(channel)

  boards = @boards else return []
  @values.chunk(channel / boards.size, @ticks)
}

// Returns the shift of each sample in some runs.
internal fn Shifts.gather(self, body: [u8], samples: ProofOnly<List<u16>>) -> List<i8> {
  proved require @boards is not none, holds(body, samples, @ticks, 0, @channels * @ticks)
  claim never panics
  claim result == @at_each(positions(body))

  var kept = List<i8>(), at: Size = 0
  spec var reached = 0
  while runs.outline(body[at..]) is some(run) {
    invariant kept + @at_each(positions(body[at..])) == @at_each(positions(body))
    decreases body.size - at

    proof runs.holds_first(body[at..], samples, @ticks, reached, @channels * @ticks)
    (channel, tick) = (Int(run.position) / @ticks, Int(run.position) % @ticks)
    proof gathers_run(self, run.position, run.length, positions(body[at + run.byte_size..]))
    kept.extend(@of(channel)[tick..tick + run.length])
    spec reached = run.position + run.length
    at += run.byte_size
  }

  kept
}

// This many ticks are worked on side by side.
const lanes = 64

// A core is given the shifts of about this many samples at a time.
const shifted_at_once = 128 * 1024

// Finds the shifts of an event. There's a baseline for each channel.
internal fn Shifts.update(edit self, baselines: [u16], samples: [u16]) {
  spec readout = Readout { ticks: old @ticks, baselines, samples }
  proved require baselines.size == @channels, samples.size == @channels * @ticks
  claim never panics
  claim @are_of(readout)

  boards = @boards else return
  ticks = @ticks
  @values.parallel_chunks(
    lanes * (shifted_at_once / lanes).ceil_div(boards.size),
    (start, edit part) => {
      find_part(boards, ticks, baselines, samples, start, edit part)
    },
  )

  proof lists_shifts(@values, boards, @channels, readout)
}

// Sets `part` to the event's shifts from number `start` on. They go by board, and then by tick.
simd fn find_part(
  boards: Boards,
  ticks: Size,
  baselines: [u16],
  samples: [u16],
  start: Size,
  edit part: [i8],
) {
  spec readout = Readout { ticks, baselines, samples }
  proved require ticks > 0, samples.size == baselines.size * ticks <= max_samples
  proved require baselines.size > 0, boards.divide(baselines.size)
  proved require start + part.size <= baselines.size / boards.size * ticks
  claim never panics
  claim readout.has_shifts(boards, start, part)

  var rows = List.filled(boards.size, [u8(0); lanes]), done: Size = 0
  while done < part.size {
    invariant done <= part.size and readout.has_shifts(boards, start, part[..done])
    decreases part.size - done

    (first, tick) = ((start + done) / ticks * boards.size, (start + done) % ticks)
    count = min(min(ticks - tick, part.size - done), lanes)
    found = find_block(boards, ticks, baselines, samples, first, tick, edit rows)
    part[done..done + count].copy_from(found[..count])

    done += count
  }
}

// Returns the shifts from `tick` on of the board that starts with channel `first`. Any past its
// last tick mean nothing. `rows` is scratch space.
inline fn find_block(
  boards: Boards,
  ticks: Size,
  baselines: [u16],
  samples: [u16],
  first: Size,
  tick: Size,
  edit rows: [[u8; lanes]],
) -> [i8; lanes] {
  spec readout = Readout { ticks, baselines, samples }
  proved require tick < ticks, samples.size == baselines.size * ticks <= max_samples
  proved require 0 < rows.size == boards.size, first + boards.size <= baselines.size
  claim never panics
  claim every k in 0..min(ticks - tick, lanes) {
    result[k] == readout.board_shift(boards, first, tick + k)
  }

  for index, edit row in rows {
    invariant every earlier in 0..index {
      is_row(rows[earlier], readout, boards.max_shift, first + earlier, tick)
    }

    channel = first + index
    load_row(samples[channel * ticks + tick..], baselines[channel], boards.max_shift, edit row)
  }

  var medians = [u8(0); lanes], found = [i8(0); lanes]
  find_medians(rows, 2 * boards.max_shift, edit medians)
  for k in 0..lanes { found[k] = i8.wrap(medians[k] -% u8(boards.max_shift)) }
  prove every k in 0..min(ticks - tick, lanes) {
    found[k] == readout.board_shift(boards, first, tick + k)
  } by {
    finds_shift(rows, k, medians[k], readout.offsets(boards, first, tick + k), boards.max_shift)
  }

  found
}

// Sets `row` to the offsets of the first samples, limited to `max_shift` and then raised by it so
// that each fits in a byte. Limiting them before taking their median gives the same shift as after.
inline fn load_row(samples: [u16], baseline: u16, max_shift: MaxShift, edit row: [u8; lanes]) {
  claim never panics
  claim every k in 0..lanes { row[k] <= 2 * max_shift }
  claim every k in 0..min(samples.size, lanes) {
    row[k] == limited(samples[k] - baseline, max_shift) + max_shift
  }

  var block = [u16(0); lanes]
  if samples.size >= lanes {
    for k in 0..lanes { block[k] = samples[k] }
    samples.prefetch(2 * lanes)
    samples.prefetch(2 * lanes + 32)
  } else {
    var padded = [u16(0); lanes]
    padded[..samples.size].copy_from(samples)
    for k in 0..lanes { block[k] = padded[k] }
  }

  limit = u16(max_shift)
  (low, high) = (baseline.saturating_sub(limit), baseline.saturating_add(limit))
  for k in 0..lanes {
    row[k] = u8.wrap(min(max(block[k], low), high) -% (baseline -% limit))
  }
}

// Sets each lane to the median of that lane of the rows, none of which is over `most`. It's the
// highest value that under half of them are below, and is found a bit at a time, from the top.
inline fn find_medians(rows: [[u8; lanes]], most: Size, edit medians: [u8; lanes]) {
  proved require 0 < rows.size <= max_samples, most <= 255
  proved require every row in rows {
    every k in 0..lanes { row[k] <= most }
  }

  claim never panics
  claim every k in 0..lanes { has_median(rows, k, medians[k], medians[k] + 1) }

  half = u32(rows.size.ceil_div(2))
  for k in 0..lanes { medians[k] = 0 }
  for bit in reverse 0..most.bit_width() {
    invariant every k in 0..lanes { has_median(rows, k, medians[k], medians[k] + (1 << bit)) }

    var probes = [u8(0); lanes], below = [u32(0); lanes]
    step = u8(1) << bit
    for k in 0..lanes { probes[k] = medians[k] +% step }
    count_below(rows, probes, edit below)
    for k in 0..lanes {
      medians[k] = if below[k] < half { probes[k] } else { medians[k] }
    }
  }
}

// A lane's count is a byte, so it's added to its total after this many rows.
const count_block = 255

inline fn count_below(rows: [[u8; lanes]], probes: [u8; lanes], edit totals: [u32; lanes]) {
  proved require rows.size <= max_samples
  claim never panics
  claim every k in 0..lanes { totals[k] == rows_below(rows, k, probes[k]) }

  for k in 0..lanes { totals[k] = 0 }
  for start in 0..rows.size by count_block {
    invariant every k in 0..lanes {
      totals[k] == rows_below(rows[..min(start, rows.size)], k, probes[k])
    }

    block = rows[start..min(start + count_block, rows.size)]
    var counts = [u8(0); lanes]
    for index, row in block {
      invariant every k in 0..lanes { counts[k] == rows_below(block[..index], k, probes[k]) }

      for k in 0..lanes {
        counts[k] = counts[k] +% if row[k] < probes[k] { 1 } else { 0 }
      }
    }

    for k in 0..lanes { totals[k] = totals[k] +% u32(counts[k]) }
  }
}

// The rest of this file says what a shift is, for the claims above.

// An event's samples, and a baseline for each of its channels.
pub spec data Readout { ticks: Int, baselines: List<u16>, samples: List<u16> }

// How far a sample is above its baseline.
pub spec fn Readout.offset(self, channel: Int, tick: Int) -> Int {
  (@samples.get(channel * @ticks + tick) else 0) - (@baselines.get(channel) else 0)
}

// The offsets at a tick of the board that starts with channel `first`.
pub spec fn Readout.offsets(self, boards: Boards, first: Int, tick: Int) -> List<Int> {
  range_list(first, first + boards.size).map(channel => @offset(channel, tick))
}

// The least value that half of some offsets are at most.
pub spec fn median_of(offsets: [Int]) -> Int {
  opaque
  values = range_list(-65_535, 65_536)
  (values.find_where(value => 2 * count_up_to(offsets, value) >= offsets.size) else 0) - 65_535
}

spec fn count_up_to(offsets: [Int], value: Int) -> Int { offsets.count(offset => offset <= value) }

spec fn limited(offset: Int, max_shift: Int) -> Int { min(max(offset, -max_shift), max_shift) }

spec fn Readout.board_shift(self, boards: Boards, first: Int, tick: Int) -> Int {
  limited(median_of(@offsets(boards, first, tick)), boards.max_shift)
}

// A channel's shift at a tick. This is the rule.
pub spec fn Readout.shift(self, boards: Boards?, channel: Int, tick: Int) -> Int {
  if boards is some(board) and board.size > 0 {
    @board_shift(board, channel / board.size * board.size, tick)
  } else {
    0
  }
}

// The addition of `amount` to all of the samples of board number `board` at one tick.
pub spec data Change { boards: Boards, board: Int, tick: Int, amount: Int }

// Whether that's the only difference between two events.
pub spec fn Change.is_between(self, before: Readout, after: Readout) -> Bool {
  first = @board * @boards.size
  every channel in 0..before.baselines.size {
    every tick in 0..before.ticks {
      is_changed = first <= channel < first + @boards.size and tick == @tick
      after.offset(channel, tick)
        == before.offset(channel, tick) + if is_changed { @amount } else { 0 }
    }
  }
}

// Whether the board's median at that tick is within `max_shift`.
pub spec fn Change.has_small_median(self, readout: Readout) -> Bool {
  median = median_of(readout.offsets(@boards, @board * @boards.size, @tick))
  -@boards.max_shift <= median <= @boards.max_shift
}

// What `of` returns.
pub spec fn Shifts.row(self, channel: Int) -> [i8] {
  opaque

  claim result.size == if @boards is not none and 0 <= channel < @channels { @ticks } else { 0 }
  claim every shift in result {
    @boards is some(board) and -board.max_shift <= shift <= board.max_shift
  }

  boards = @boards else return []
  if not (0 <= channel < @channels) { return [] }
  proof has_row(self, channel)
  @values[channel / boards.size * @ticks..channel / boards.size * @ticks + @ticks]
}

pub spec fn Shifts.at(self, channel: Int, tick: Int) -> i8 { @row(channel).get(tick) else 0 }

// The shifts at some positions. A position is channel * ticks + tick.
pub spec fn Shifts.at_each(self, some_positions: [Int]) -> List<i8> {
  some_positions.map(position => @at(position / @ticks, position % @ticks))
}

// Whether every shift is the one that the rule gives.
pub spec fn Shifts.are_of(self, readout: Readout) -> Bool {
  every channel in 0..@channels {
    every tick in 0..@ticks { @at(channel, tick) == readout.shift(@boards, channel, tick) }
  }
}
