// Finds the noise that the channels of a readout board share. A board's shift at a tick is the
// median of its samples' offsets from their baselines, limited to `max_shift` either way.
import ./runs

pub const min_size = 8

pub type MaxShift = Int where 0 <= it <= 127

// The first `size` channels are one board, the next `size` are another, and so on.
pub data Boards { size: Size, max_shift: MaxShift }

// Whether this many channels can be divided into such boards.
pub fn Boards.divide(self, channels: Size) -> Bool { @size >= min_size and channels % @size == 0 }

// Each board's shift at each tick of one event. Without boards, there are none.
pub type Shifts {
  pub readonly boards: Boards?,
  pub readonly channels: Size,
  pub readonly ticks: Size,
  values: List<i8>,
}

internal fn Shifts.new(boards: Boards?, channels: Size, ticks: Size) -> Shifts {
  count = if boards is some(board) { channels / board.size * ticks } else { 0 }
  Shifts { boards, channels, ticks, values: List.filled(count, i8(0)) }
}

// Returns the shift at each tick of a channel, or nothing if there are no boards.
internal fn Shifts.of(self, channel: Size) -> [i8] {
  boards = @boards else return []
  @values.chunk(channel / boards.size, @ticks)
}

// Adds the shift of each sample in some runs to `kept`.
internal fn Shifts.gather(self, body: [u8], edit kept: List<i8>) {
  var at: Size = 0
  while runs.outline(body[at..]) is some(run) {
    (channel, tick) = (Int(run.position) / @ticks, Int(run.position) % @ticks)
    kept.extend(@of(channel)[tick..tick + run.length])
    at += run.byte_size
  }
}

// This many ticks are worked on side by side.
const lanes = 64

// A core is given the shifts of about this many samples at a time.
pub const part_samples = 128 * 1024

// Finds the shifts of an event. There's a baseline for each channel.
internal fn Shifts.update(edit self, baselines: [u16], samples: [u16]) {
  boards = @boards else return
  ticks = @ticks
  @values.parallel_chunks(
    lanes * (part_samples / lanes).ceil_div(boards.size),
    (start, edit part) => {
      find_part(boards, ticks, baselines, samples, start, edit part)
    },
  )
}

// Sets `part` to the event's shifts from number `start` on. They go by board, and then by tick.
simd fn find_part(
  boards: Boards,
  ticks: Size,
  baselines: [u16],
  samples: [u16],
  start: Size,
  edit part: [i8],
) {
  var rows = List.filled(boards.size, [u8(0); lanes]), done: Size = 0
  while done < part.size {
    (first, tick) = ((start + done) / ticks * boards.size, (start + done) % ticks)
    count = min(min(ticks - tick, part.size - done), lanes)
    for index, edit row in rows {
      channel = first + index
      load_row(samples[channel * ticks + tick..], baselines[channel], boards.max_shift, edit row)
    }

    var medians = [u8(0); lanes], found = [i8(0); lanes]
    find_medians(rows, 2 * boards.max_shift, edit medians)
    for k in 0..lanes { found[k] = i8.wrap(medians[k] -% u8(boards.max_shift)) }
    part[done..done + count].copy_from(found[..count])
    done += count
  }
}

// Sets `row` to the offsets of the first samples, limited to `max_shift` and then raised by it so
// that each fits in a byte. Limiting them before taking their median gives the same shift as after.
inline fn load_row(samples: [u16], baseline: u16, max_shift: MaxShift, edit row: [u8; lanes]) {
  var block = [u16(0); lanes]
  if samples.size >= lanes {
    for k in 0..lanes { block[k] = samples[k] }
    samples.prefetch(2 * lanes)
    samples.prefetch(2 * lanes + 32)
  } else {
    var padded = [u16(0); lanes]
    padded[..samples.size].copy_from(samples)
    for k in 0..lanes { block[k] = padded[k] }
  }

  limit = u16(max_shift)
  (low, high) = (baseline.saturating_sub(limit), baseline.saturating_add(limit))
  for k in 0..lanes {
    row[k] = u8.wrap(min(max(block[k], low), high) -% (baseline -% limit))
  }
}

// Sets each lane to the median of that lane of the rows, none of which is over `most`. It's the
// highest value that under half of them are below, and is found a bit at a time, from the top.
inline fn find_medians(rows: [[u8; lanes]], most: Size, edit medians: [u8; lanes]) {
  half = u32(rows.size.ceil_div(2))
  for k in 0..lanes { medians[k] = 0 }
  for bit in reverse 0..most.bit_width() {
    var probes = [u8(0); lanes], below = [u32(0); lanes]
    step = u8(1) << bit
    for k in 0..lanes { probes[k] = medians[k] +% step }
    count_below(rows, probes, edit below)
    for k in 0..lanes {
      medians[k] = if below[k] < half { probes[k] } else { medians[k] }
    }
  }
}

// A lane's count is a byte, so it's added to its total after this many rows.
const count_block = 255

inline fn count_below(rows: [[u8; lanes]], probes: [u8; lanes], edit totals: [u32; lanes]) {
  for k in 0..lanes { totals[k] = 0 }
  for start in 0..rows.size by count_block {
    var counts = [u8(0); lanes]
    for row in rows[start..min(start + count_block, rows.size)] {
      for k in 0..lanes {
        counts[k] = counts[k] +% if row[k] < probes[k] { 1 } else { 0 }
      }
    }

    for k in 0..lanes { totals[k] = totals[k] +% u32(counts[k]) }
  }
}
