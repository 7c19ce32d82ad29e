// The record of one event. Numbers are little-endian.
//
//   4 bytes        "QSS1", or "QSS2" if it has boards
//   8 bytes        the event's number
//   4 + 4 bytes    how many channels and ticks it has. Their product is from 1 to 2^32 - 1
//   4 + 4 bytes    how many groups and samples were lost
//   8 + 8 bytes    the strength of all the lost groups, and of the strongest of them
//   4 per channel  its baseline and its threshold, in 2 bytes each
//   1 bit each     whether the channel is in the loss, lowest bit first, padded to a whole byte
//   any number     of runs (runs.stet), in order of position. None overlap, or cross channels
//   1 per sample   with boards, the shift of each sample in those runs, in two's complement
//   4 + 1 bytes    with boards, their size and their `max_shift`
//   4 bytes        the CRC-32C of everything before it
part proofs/record

import crc
import ./bits { counts_byte, counts_word, first_bit_is_listed_first, set_bit_is_listed, set_bits }
import ./boards { Boards, MaxShift, Readout, Shifts }
import ./hits { Band }
import ./runs { holds, positions }

const magic = "QSS1"
const magic_with_boards = "QSS2"
const header_size = 44
const boards_size = 5
const checksum_size = 4

// A position has to fit in a run's four bytes.
pub const max_samples = (1 << 32) - 1

// A number of channels or ticks.
pub type Extent = Int where 1 <= it <= max_samples

// What was dropped to fit the budget. `channels` has those that lost any sample, in order. With
// both polarities, that includes a muted one that left out a sample beyond `max_threshold`. With
// one, it also has those that are adrift from their calibration. So it can have channels when
// `groups` is 0.
pub data Loss {
  groups: u32 = 0,
  samples: u32 = 0,
  strength: u64 = 0,
  strongest: u64 = 0,
  channels: List<Size> = [],
}

// Consecutive samples of one channel, of which the first is at `tick`.
pub data Stretch { channel: Size, tick: Size, samples: List<u16> }

// What a record holds. There's a band for each channel.
pub type Event {
  pub readonly number: u64,
  pub readonly ticks: Extent,
  pub readonly bands: List<Band>,
  pub readonly stretches: List<Stretch>,
  pub readonly loss: Loss,
  pub readonly boards: Boards?,
  // With boards, this has the shifts of each stretch. Without them, it's empty.
  kept_shifts: List<List<i8>>,
}
  claim @bands.size * @ticks <= max_samples
  claim are_in_order(@stretches, @bands.size, @ticks)
  claim if @boards is some(board) {
    board.divide(@bands.size) and have_same_sizes(@kept_shifts, @stretches)
  }

  claim @bands.size > 0

// Whether every stretch is inside the event, and ends before any later one starts.
pub spec fn are_in_order(stretches: [Stretch], channels: Int, ticks: Int) -> Bool {
  (every stretch in stretches {
    stretch.channel < channels and stretch.tick + stretch.samples.size <= ticks
  })
    and every j, later in stretches {
      every earlier in stretches[..j] {
        earlier.channel < later.channel
          or (earlier.channel == later.channel and earlier.tick + earlier.samples.size < later.tick)
      }
    }
}

// `bad_run` has the offset of the run in the record.
pub type Damaged = not_a_record | bad_checksum | bad_header | bad_run(Size) | bad_shifts

Damaged is Shown {
  fn text(self) -> Text {
    match self {
      :not_a_record => "this isn't an event record"
      :bad_checksum => "the record is incomplete, or has been changed"
      :bad_header => "the record has an impossible number of channels, ticks or boards"
      :bad_run(offset) => "the run at byte {offset} is impossible"
      :bad_shifts => "the record doesn't have one possible shift for each sample"
    }
  }
}

// Returns the size of a record that has no runs.
pub fn empty_size(channels: Extent, boards: Boards? = none) -> Size {
  claim result == 48 + 4 * channels + (channels + 7) / 8 + if boards is none { 0 } else { 5 }

  added = if boards is none { 0 } else { boards_size }
  header_size + 4 * channels + channels.ceil_div(8) + added + checksum_size
}

// The bands and the runs of some adjacent channels.
pub data Part { bands: [Band], body: [u8] }

// With boards, there's a shift for each sample in the runs.
internal simd fn write(
  number: u64,
  ticks: Extent,
  parts: [Part],
  loss: Loss,
  boards: Boards? = none,
  shifts: [i8] = [],
) -> List<u8> {
  spec bands = parts.flat_map(part => part.bands)
  spec body = parts.flat_map(part => part.body)
  proved require 1 <= bands.size <= max_samples / ticks, body.size < 1 << 40
  proved require every channel in loss.channels { channel < bands.size }
  proved require shifts.size <= max_samples
  proved require if boards is some(board) { board.size <= max_samples } else { shifts.size == 0 }
  claim never panics
  claim result.size
    == empty_size(parts.sum(part => part.bands.size), boards)
      + parts.sum(part => part.body.size)
      + shifts.size
  claim Contents { number, ticks, bands, loss, body, boards, shifts }.is_in(result)

  proof sums_parts(parts)
  channels = parts.sum(part => part.bands.size)
  var out = List<u8>()
  out.reserve_exact(empty_size(channels, boards) + parts.sum(part => part.body.size) + shifts.size)
  out.extend(if boards is none { magic } else { magic_with_boards })
  out.put_le64(number)
  out.put_le32(u32(channels))
  out.put_le32(u32(ticks))
  out.put_le32(loss.groups)
  out.put_le32(loss.samples)
  out.put_le64(loss.strength)
  out.put_le64(loss.strongest)
  spec header = out
  prove is_header(header, number, channels, ticks, loss, boards)
  for index, part in parts {
    invariant header.is_prefix_of(out)
      and are_bands(out[header_size..], parts[..index].flat_map(done => done.bands))

    spec before = out
    prove parts[..index].sum(done => done.bands.size) <= channels by { sums_parts(parts[..index]) }
    proof sums_parts(parts[..index])
    out.put_le32s(part.bands, band => u32(band.baseline) | (u32(band.threshold) << 16))
    prove every k, band in part.bands { is_band(out[before.size..], k, band) }
    prove are_bands(out[before.size..], part.bands)
    prove out[header_size..] == before[header_size..] + out[before.size..]
    proof bands_join(
      before[header_size..],
      out[before.size..],
      parts[..index].flat_map(done => done.bands),
      part.bands,
    )
  }

  spec band_bytes = out[header_size..]
  var flags = List.filled(channels.ceil_div(8), u8(0))
  proof zero_has_no_bits()
  for index, channel in loss.channels {
    invariant are_flags(flags, channels, loss.channels[..index])

    proof sets_flag(flags[channel / 8], channel % 8)
    flags[channel / 8] |= u8(1) << (channel % 8)
  }

  out.extend(flags)
  for index, part in parts {
    invariant out == header + band_bytes + flags + parts[..index].flat_map(done => done.body)

    prove parts[..index].sum(done => done.body.size) <= body.size
    proof sums_parts(parts[..index])
    out.extend(part.body)
  }

  spec runs_end = out.size
  if boards is some(board) { put_shifts(edit out, shifts, board) }
  spec content = out
  out.put_le32(crc.crc32c(0, out))
  prove out[..content.size] == content and out[..header_size] == header
  prove out[header_size..header_size + 4 * channels] == band_bytes
  prove out[header_size + 4 * channels..][..flags.size] == flags
  prove out[header_size + 4 * channels + flags.size..runs_end] == body
  prove out[runs_end..content.size] == content[runs_end..]
  prove are_shifts(out[runs_end..content.size], shifts, boards)
  out
}

inline fn put_shifts(edit out: List<u8>, shifts: [i8], boards: Boards) {
  proved require boards.size <= max_samples, out.size < 1 << 42, shifts.size <= max_samples
  claim never panics
  claim (old out).is_prefix_of(out) and are_shifts(out[(old out).size..], shifts, boards)

  out.extend(shifts.map(shift => u8.wrap(shift)))
  out.put_le32(u32(boards.size))
  out.push(u8(boards.max_shift))
}

pub fn read(record: [u8]) -> Event fails Damaged {
  claim never panics
  claim terminates

  // A record whose runs are in order is accepted, and gives back what it was written from.
  claim every contents: Contents {
    every samples: List<u16> {
      if contents.is_in(record) and contents.is_from(samples) {
        succeeds and contents.is_read_as(result) and result.is_from(samples)
      }
    }
  }

  // A record whose checksum is wrong never is.
  claim if succeeds {
    end = record.size - 4
    end >= 0 and record.load_le32(end) == crc.crc32c_of(0, record[..end])
  }

  has_boards = record.starts_with(magic_with_boards)
  if record.size < header_size + checksum_size or not (has_boards or record.starts_with(magic)) {
    fail :not_a_record
  }

  content = record[..record.size - checksum_size]
  if crc.crc32c(0, content) != record.load_le32(content.size) { fail :bad_checksum }

  channels = Extent.of(content.load_le32(12)) else fail :bad_header
  ticks = Extent.of(content.load_le32(16)) else fail :bad_header
  boards: Boards? = if has_boards { read_boards(content, channels) } else { none }
  if channels > max_samples / ticks or empty_size(channels, boards) > record.size {
    fail :bad_header
  }

  flags_at = header_size + 4 * channels
  body_at = flags_at + channels.ceil_div(8)
  bands = content[header_size..flags_at].load_le32s(pair => {
    Band { baseline: u16.wrap(pair), threshold: u16(pair >> 16) }
  })

  loss = Loss {
    groups: content.load_le32(20),
    samples: content.load_le32(24),
    strength: content.load_le64(28),
    strongest: content.load_le64(36),
    channels: flagged(content[flags_at..body_at], channels),
  }

  rest = content[body_at..content.size - if has_boards { boards_size } else { 0 }]
  body_size = if has_boards { runs.find_end(rest) } else { rest.size }
  prove every contents: Contents {
    every samples: List<u16> {
      if contents.is_in(record) and contents.is_from(samples) {
        body_size == contents.body.size
          and content[..body_at + body_size][body_at..] == contents.body
          and are_bytes_of(rest[body_size..], contents.shifts)
      }
    }
  } by {
    if contents.is_in(record) and contents.is_from(samples) {
      end = channels * ticks
      runs.holds_in_wider_range(contents.body, samples, ticks, 0, end, 0, end)
      prove boards == contents.boards
      prove rest[..contents.body.size] == contents.body
      prove if has_boards { runs.are_runs_until(contents.body.size, rest) }
    }
  }

  stretches = read_stretches(content[..body_at + body_size], body_at, channels, ticks)
  proof counts_positions(stretches, ticks)
  kept_shifts = if boards is some(board) {
    read_shifts(rest[body_size..], stretches, board)
  } else {
    []
  }

  Event { number: content.load_le64(4), ticks, bands, stretches, loss, boards, kept_shifts }
}

fn read_boards(content: [u8], channels: Extent) -> Boards fails Damaged {
  proved require content.size >= boards_size
  spec size = content.load_le32(content.size - 5)
  spec limit = content[content.size - 1]
  claim never panics
  claim succeeds == (size >= 8 and channels % size == 0 and limit <= 127)
  claim if succeeds { result.size == size and result.max_shift == limit }

  at = content.size - boards_size
  max_shift = MaxShift.of(content[at + 4]) else fail :bad_header
  boards = Boards { size: content.load_le32(at), max_shift }
  if not boards.divide(channels) { fail :bad_header }
  boards
}

// Shares the shifts out among the stretches.
simd fn read_shifts(bytes: [u8], stretches: [Stretch], boards: Boards) -> List<List<i8>>
    fails Damaged {
  claim never panics
  claim if succeeds { have_same_sizes(result, stretches) }
  claim every written: List<i8> {
    if are_bytes_of(bytes, written) and are_possible(written, sample_count(stretches), boards) {
      succeeds and result.flat_map(own => own) == written
    }
  }

  shifts = bytes.map(byte => i8.wrap(byte))

  (lowest, highest) = (i8(-boards.max_shift), i8(boards.max_shift))
  if shifts.any(shift => (shift < lowest) | (shift > highest)) { fail :bad_shifts }

  var found = List<List<i8>>(), at: Size = 0
  found.reserve_exact(stretches.size)
  for index, stretch in stretches {
    invariant at == sample_count(stretches[..index]) <= shifts.size
    invariant have_same_sizes(found, stretches[..index])
      and found.flat_map(own => own) == shifts[..at]

    if stretch.samples.size > shifts.size - at { fail :bad_shifts }
    found.push(copy shifts[at..at + stretch.samples.size])
    at += stretch.samples.size
  }

  if at != shifts.size { fail :bad_shifts }
  found
}

// A record that differs from a good one in any one byte is refused.
pub proof fn changed_byte_is_refused(record: [u8], changed: [u8], at: Size) {
  require at < record.size, changed.size == record.size, changed[at] != record[at]
  require every other in 0..record.size { other == at or changed[other] == record[other] }
  claim if read(record) succeeds { read(changed) fails Damaged }

  end = record.size - 4
  if at < end { crc.crc32c_shows_change(0, record[..end], at, changed[at]) }
}

// Returns the channels whose flags are set. Any in the padding are ignored.
fn flagged(flags: [u8], channels: Extent) -> List<Size> {
  proved require flags.size == (channels + 7) / 8
  claim never panics
  claim are_flags(flags, channels, result)

  var found = List<Size>()
  for word in 0..flags.size.ceil_div(8) {
    invariant found.size <= 64 * word
      and every channel in found { channel < min(64 * word, channels) }
    invariant every channel in 0..min(64 * word, channels) {
      is_flag_set(flags, channel) == found.has(channel)
    }

    at = 8 * word
    var bits = flags[at..].load_le64_padded()
    spec all = bits
    spec before = found
    spec listed = set_bits(8 * at, all, 64)
    proof counts_word(all)
    proof loads_flags(flags, at, all)
    for taken in 0..bits.count_ones() {
      invariant set_bits(8 * at, bits, 64) == listed[taken..]
      invariant found == before + listed[..taken].filter(flag => flag < channels)

      proof takes_lowest_bit(8 * at, bits)
      channel = 8 * at + bits.trailing_zeros()
      if channel < channels { found.push(channel) }
      bits &= bits -% 1
    }

    prove every channel in 8 * at..8 * at + 64 {
      is_flag_set(flags, channel) == listed.has(channel)
    } by {
      if has_bit(all, channel - 8 * at) { set_bit_is_listed(8 * at, all, 64, channel - 8 * at) }
    }
  }

  found
}

// A very large record is likely to be unsuppressed, and so to have few stretches for its size.
const most_reserved = 40_000

// Reads the runs from `start` on, and joins each to the one before if it carries straight on.
simd fn read_stretches(content: [u8], start: Size, channels: Extent, ticks: Extent) -> List<Stretch>
    fails Damaged {
  proved require start <= content.size
  claim if succeeds { are_in_order(result, channels, ticks) }
  claim if succeeds { positions_in(result, ticks) == positions(content[start..]) }
  claim every samples: List<u16> {
    if holds(content[start..], samples, ticks, 0, channels * ticks) {
      succeeds and every stretch in result { is_placed(stretch, ticks, samples) }
    }
  }

  var stretches = List<Stretch>(), at = start, last_end = 0
  stretches.reserve_exact(min((content.size - start) / runs.usual_size, most_reserved))
  while at < content.size {
    invariant if stretches.last() is some(latest) {
      latest.end() > 0 and last_end == latest.channel * ticks + latest.end()
    }

    invariant start <= at <= content.size and (stretches.size > 0 or last_end == 0)
    invariant positions_in(stretches, ticks) + positions(content[at..])
      == positions(content[start..])
    invariant every samples: List<u16> {
      if holds(content[start..], samples, ticks, 0, channels * ticks) {
        holds(content[at..], samples, ticks, last_end, channels * ticks)
          and every stretch in stretches { is_placed(stretch, ticks, samples) }
      }
    }

    spec before = stretches
    spec rest = content[at..]
    prove every samples: List<u16> {
      if holds(rest, samples, ticks, last_end, channels * ticks) {
        runs.starts_with_run(rest, samples, ticks, last_end, channels * ticks)
      }
    } by {
      if holds(rest, samples, ticks, last_end, channels * ticks) {
        runs.holds_first(rest, samples, ticks, last_end, channels * ticks)
      }
    }

    run = runs.read(content[at..]) else fail :bad_run(at)
    position = Int(run.position)
    (channel, tick) = (position / ticks, position % ticks)
    if channel >= channels or tick + run.length > ticks { fail :bad_run(at) }
    if position < last_end { fail :bad_run(at) }

    if position == last_end and tick > 0 and edit stretches.last() is some(last) {
      run.add_to(edit last.samples)
    } else {
      stretches.push(Stretch { channel, tick, samples: run.list() })
    }

    prove positions_in(stretches, ticks)
      == positions_in(before, ticks) + range_list(position, position + run.length)
    last_end = position + run.length
    at += run.byte_size
  }

  stretches
}

// Returns the tick after its last sample.
pub fn Stretch.end(self) -> Int { @tick + @samples.size }

pub fn Event.channels(self) -> Size {
  claim result == @bands.size

  @bands.size
}

// Returns the shift of each sample in `stretches[index]`. Without boards, they're all 0.
pub fn Event.shifts_of(self, index: Size) -> List<i8> {
  require index < @stretches.size
  claim never panics
  claim result.size == @stretches[index].samples.size
  claim every k, shift in result { shift == @shift(index, k) }

  if @boards is none { return List.filled(@stretches[index].samples.size, i8(0)) }
  @kept_shifts[index]
}

// Returns every channel's waveform, one after another, with its baseline wherever no sample was
// kept. A small record can stand for 8 GiB of samples, so check `channels()` and `ticks` first if
// you don't trust its source.
pub fn Event.expand(self) -> List<u16> {
  claim never panics
  claim terminates
  claim result.size == @bands.size * @ticks
  claim every stretch in @stretches { is_placed(stretch, @ticks, result) }
  claim every at, sample in result { @is_kept_or_baseline(at, sample) }

  if @bands.size * @ticks < min_parallel_samples { return @expand_in_order() }
  @expand_in_parts(width: expanded_at_once.ceil_div(@ticks))
}

// The cores need a list that's already filled. A large one comes zeroed from the system, but
// clearing a smaller one takes about as long as expanding into it.
const min_parallel_samples = 12 << 20

// A core is given about this many samples to expand at a time.
const expanded_at_once = 64 * 1024

// Expands `width` channels at a time, on all cores.
fn Event.expand_in_parts(self, width: Size) -> List<u16> {
  require 1 <= width <= expanded_at_once
  claim never panics
  claim result.size == @bands.size * @ticks
  claim every stretch in @stretches { is_placed(stretch, @ticks, result) }
  claim every at, sample in result { @is_kept_or_baseline(at, sample) }

  var samples = List.filled(@bands.size * @ticks, u16(0))
  samples.parallel_chunks(width * @ticks, (start, edit part) => {
    invariant every stretch in @stretches {
      if stretch.channel * @ticks < start { is_placed(stretch, @ticks, samples) }
    }

    @expand_channels(start / @ticks, part.size / @ticks, edit part)
  })

  samples
}

// Expands `count` channels, from `first` on.
fn Event.expand_channels(self, first: Size, count: Size, edit part: [u16]) {
  proved require first + count <= @bands.size, part.size == count * @ticks
  claim never panics
  claim every stretch in @stretches {
    if first <= stretch.channel < first + count { is_placed_from(first, stretch, @ticks, part) }
  }

  claim every at, sample in part { @is_kept_or_baseline(first * @ticks + at, sample) }

  for row in 0..count { part.chunk(row, @ticks).fill(@bands[first + row].baseline) }

  own = stretches_in(self, first, first + count)
  for index, stretch in own {
    invariant every earlier in own[..index] { is_placed_from(first, earlier, @ticks, part) }

    start = (stretch.channel - first) * @ticks + stretch.tick
    part[start..start + stretch.samples.size].copy_from(stretch.samples)
  }
}

// Returns the stretches of the channels `first..end`.
fn stretches_in(event: Event, first: Size, end: Size) -> [Stretch] {
  claim are_in_order(result, end, event.ticks)
  claim every stretch in result { first <= stretch.channel and event.stretches.has(stretch) }
  claim every stretch in event.stretches {
    if first <= stretch.channel < end { result.has(stretch) }
  }

  rest = event.stretches[event.stretches.partition_point(stretch => stretch.channel < first)..]
  rest[..rest.partition_point(stretch => stretch.channel < end)]
}

fn Event.expand_in_order(self) -> List<u16> {
  claim never panics
  claim result.size == @bands.size * @ticks
  claim every stretch in @stretches { is_placed(stretch, @ticks, result) }
  claim every at, sample in result { @is_kept_or_baseline(at, sample) }

  var samples = List<u16>()
  samples.reserve_exact(@bands.size * @ticks)
  for channel, band in @bands {
    invariant samples.size == channel * @ticks

    samples.grow_by(@ticks, band.baseline)
  }

  for index, stretch in @stretches {
    // Stretches don't overlap, so none disturbs an earlier one.
    invariant every earlier in @stretches[..index] { is_placed(earlier, @ticks, samples) }

    start = stretch.channel * @ticks + stretch.tick
    samples[start..start + stretch.samples.size].copy_from(stretch.samples)
  }

  samples
}

// Whether each of a stretch's samples is at its own channel and tick.
pub spec fn is_placed(stretch: Stretch, ticks: Int, samples: [u16]) -> Bool {
  is_copied_at(stretch.channel * ticks + stretch.tick, stretch.samples, samples)
}

// The same, in waveforms that start with channel `first`.
spec fn is_placed_from(first: Int, stretch: Stretch, ticks: Int, part: [u16]) -> Bool {
  is_copied_at((stretch.channel - first) * ticks + stretch.tick, stretch.samples, part)
}

spec fn is_copied_at(start: Int, some_samples: [u16], samples: [u16]) -> Bool {
  every k, sample in some_samples { samples.get(start + k) == sample }
}

// Whether a stretch covers a position, or else `sample` is the baseline of the position's channel.
spec fn Event.is_kept_or_baseline(self, position: Int, sample: u16) -> Bool {
  (any stretch in @stretches { covers(stretch, @ticks, position) })
    or (@bands.get(position / @ticks) is some(band) and sample == band.baseline)
}

pub spec fn covers(stretch: Stretch, ticks: Int, position: Int) -> Bool {
  0 <= position - (stretch.channel * ticks + stretch.tick) < stretch.samples.size
}

// What a record is written from.
pub spec data Contents {
  number: u64,
  ticks: Int,
  bands: List<Band>,
  loss: Loss,
  body: List<u8>,
  boards: Boards?,
  shifts: List<i8>,
}

// Whether `record` is laid out as the top of this file says, with these contents.
pub spec fn Contents.is_in(self, record: [u8]) -> Bool {
  channels = @bands.size
  flags_at = 44 + 4 * channels
  body_at = flags_at + (channels + 7) / 8
  end = body_at + @body.size
  checksum_at = if @boards is none { end } else { end + @shifts.size + 5 }
  record.size == checksum_at + 4
    and is_header(record[..44], @number, channels, @ticks, @loss, @boards)
    and are_bands(record[44..flags_at], @bands)
    and are_flags(record[flags_at..body_at], channels, @loss.channels)
    and record[body_at..end] == @body
    and are_shifts(record[end..checksum_at], @shifts, @boards)
    and record.load_le32(checksum_at) == crc.crc32c_of(0, record[..checksum_at])
}

spec fn is_header(
  header: [u8],
  number: u64,
  channels: Int,
  ticks: Int,
  loss: Loss,
  boards: Boards?,
) -> Bool {
  header.size == 44
    and header[..4] == (if boards is none { "QSS1".bytes } else { "QSS2".bytes })
    and header.load_le64(4) == number
    and header.load_le32(12) == channels
    and header.load_le32(16) == ticks
    and channels > 0
    and ticks > 0
    and channels * ticks <= max_samples
    and header.load_le32(20) == loss.groups
    and header.load_le32(24) == loss.samples
    and header.load_le64(28) == loss.strength
    and header.load_le64(36) == loss.strongest
}

spec fn are_bands(bytes: [u8], bands: [Band]) -> Bool {
  bytes.size == 4 * bands.size and every channel, band in bands { is_band(bytes, channel, band) }
}

spec fn is_band(bytes: [u8], channel: Int, band: Band) -> Bool {
  0 <= 4 * channel <= bytes.size - 4
    and bytes[4 * channel] + 0x100 * bytes[4 * channel + 1] == band.baseline
    and bytes[4 * channel + 2] + 0x100 * bytes[4 * channel + 3] == band.threshold
}

spec fn are_flags(flags: [u8], channels: Int, lost: [Size]) -> Bool {
  flags.size == (channels + 7) / 8
    and (every channel in lost { channel < channels })
    and every channel in 0..channels { is_flag_set(flags, channel) == lost.has(channel) }
}

spec fn is_flag_set(flags: [u8], channel: Int) -> Bool {
  has_bit(flags.get(channel / 8) else 0, channel % 8)
}

spec fn are_shifts(bytes: [u8], shifts: [i8], boards: Boards?) -> Bool {
  board = boards else return bytes.size == 0 and shifts.size == 0
  bytes.size == shifts.size + 5
    and are_bytes_of(bytes[..shifts.size], shifts)
    and bytes.load_le32(shifts.size) == board.size
    and bytes[shifts.size + 4] == board.max_shift
}

spec fn are_bytes_of(bytes: [u8], shifts: [i8]) -> Bool {
  bytes.size == shifts.size and every k, shift in shifts {
    bytes[k] == if shift < 0 { 256 + shift } else { Int(shift) }
  }
}

// Whether these could be the shifts of `count` samples.
spec fn are_possible(shifts: [i8], count: Int, boards: Boards) -> Bool {
  shifts.size == count and every shift in shifts { -boards.max_shift <= shift <= boards.max_shift }
}

// Whether the body is runs of this event's own samples, in order and with none twice, and with
// boards, each has a possible shift.
pub spec fn Contents.is_from(self, samples: [u16]) -> Bool {
  holds(@body, samples, @ticks, 0, @bands.size * @ticks)
    and if @boards is some(board) {
      board.size >= 8
        and @bands.size % board.size == 0
        and are_possible(@shifts, positions(@body).size, board)
    }
}

// What `shifts_of(index)` has for sample number `k`.
pub spec fn Event.shift(self, index: Int, k: Int) -> Int {
  if @boards is not none and @kept_shifts.get(index) is some(own) { own.get(k) else 0 } else { 0 }
}

// Whether each sample that the event has comes with the shift that the rule gives it, going by
// these samples, and the event's own baselines and boards.
pub spec fn Event.has_shifts_of(self, samples: [u16]) -> Bool {
  every index in 0..@stretches.size { @has_true_shifts(index, @readout(samples)) }
}

internal spec fn Event.has_true_shifts(self, index: Int, readout: Readout) -> Bool {
  @stretches.get(index) is some(stretch) and every k in 0..stretch.samples.size {
    @shift(index, k) == readout.shift(@boards, stretch.channel, stretch.tick + k)
  }
}

internal spec fn Event.readout(self, samples: [u16]) -> Readout {
  Readout { ticks: @ticks, baselines: @bands.map(band => band.baseline), samples }
}

// Whether each sample that the event has is the one at its channel and tick in `samples`.
pub spec fn Event.is_from(self, samples: [u16]) -> Bool {
  every stretch in @stretches { is_placed(stretch, @ticks, samples) }
}

// Whether the event has these contents. A record doesn't keep the order of the loss's channels.
pub spec fn Contents.is_read_as(self, event: Event) -> Bool {
  event.number == @number
    and event.ticks == @ticks
    and event.bands == @bands
    and event.positions() == positions(@body)
    and event.boards == @boards
    and event.kept_shifts.flat_map(own => own) == @shifts
    and Loss { ..event.loss, channels: @loss.channels } == @loss
    and (every channel in event.loss.channels { @loss.channels.has(channel) })
    and every channel in @loss.channels { event.loss.channels.has(channel) }
}

// The positions of the samples that the event has. A position is channel * ticks + tick.
pub spec fn Event.positions(self) -> List<Int> { positions_in(@stretches, @ticks) }

spec fn positions_in(stretches: [Stretch], ticks: Int) -> List<Int> {
  stretches.flat_map(stretch => {
    start = stretch.channel * ticks + stretch.tick
    range_list(start, start + stretch.samples.size)
  })
}
