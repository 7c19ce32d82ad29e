// A run holds up to 64 consecutive samples of one channel, narrowed to offsets from the least of
// them. Numbers are little-endian.
//
//   4 bytes   the first sample's position in the event, which is channel * ticks + tick
//   1 byte    the number of samples less one in the low 6 bits, and the width in the high 2
//   2 bytes   the least sample
//   the rest  the offsets. Widths 0 to 3 give them 0, 4, 8 or 16 bits each. With 4 bits, the first
//             of a pair is in the low half of its byte, and an unused half is zero
//
// A run's width and length can't be predicted, so the code here doesn't branch on them. It works
// out every width for all 64 lanes, and masks off what it doesn't want.
part proofs/runs

import masks
import ./bits { is_ascending }

const max_length = 64
const header_size = 7
pub const max_size = header_size + 2 * max_length

// Runs seldom average fewer bytes than this, so it suits a guess at how many there are.
pub const usual_size = 24

type Length = Int where 1 <= it <= max_length
type Width = Int where 0 <= it <= 3

// Returns how many bits an offset takes.
fn bits_of(width: Width) -> Int { (2 << width) & ~2 }

fn width_for(range: u16) -> Width { Int(range > 0) + Int(range > 15) + Int(range > 255) }

fn payload_size(width: Width, length: Length) -> Size {
  claim result == [0, (length + 1) / 2, length, 2 * length][width]

  (length * bits_of(width) + 7) / 8
}

// For each width, these are all ones if it's 4, 8 or 16 bits.
const is_nibbles: [u16; 4] = [0, 0xffff, 0, 0]
const is_bytes: [u16; 4] = [0, 0, 0xffff, 0]
const is_words: [u16; 4] = [0, 0, 0, 0xffff]

// Returns how much room `write` needs for some stretches, which have `samples` between them.
internal fn room_for(stretches: Size, samples: Size) -> Size {
  proved require stretches < 1 << 48, samples < 1 << 48
  claim never panics
  claim result == 2 * samples + 7 * (stretches + samples / 64) + max_size

  2 * samples + header_size * (stretches + samples / max_length) + max_size
}

// Writes the runs for the first `count` of `samples` at the start of `out`, and returns their size.
// It may overwrite the bytes after them. It's faster if `samples` goes on for 64 more.
internal inline fn write(samples: [u16], count: Size, position: Size, edit out: [u8]) -> Size {
  require count <= samples.size, position + count < 1 << 32
  proved require most_bytes(count) + max_size <= out.size
  claim never panics
  claim result <= most_bytes(count)
  claim positions(out[..result]) == range_list(position, position + count)
  claim every event: List<u16> {
    every ticks: Size {
      if is_stretch_of(event, ticks, position, samples[..count]) {
        holds(out[..result], event, ticks, position, position + count)
      }
    }
  }

  var size: Size = 0
  for at in 0..count by max_length {
    spec done = min(at, count)

    invariant size <= most_bytes(done)
    invariant every event: List<u16> {
      every ticks: Size {
        if is_stretch_of(event, ticks, position, samples[..count]) {
          holds(out[..size], event, ticks, position, position + done)
        }
      }
    }

    length = min(count - at, max_length)
    var block = [u16(0); max_length]
    if at + max_length <= samples.size {
      for k in 0..max_length { block[k] = samples[at + k] }
    } else {
      var padded = [u16(0); max_length]
      padded[..length].copy_from(samples[at..at + length])
      for k in 0..max_length { block[k] = padded[k] }
    }

    spec before = out[..size]
    size += write_run(block, length, u32(position + at), edit out[size..size + max_size])
    spec run = out[before.size..size]
    prove at % 64 == 0
    proof positions_join(before, run)
    prove positions(run) == range_list(position + at, position + at + length)
    prove every event: List<u16> {
      every ticks: Size {
        if is_stretch_of(event, ticks, position, samples[..count]) {
          holds(out[..size], event, ticks, position, position + at + length)
        }
      }
    } by {
      if is_stretch_of(event, ticks, position, samples[..count]) {
        prove (position + at) % ticks == position % ticks + at
        prove is_run_of(run, event, ticks)
        holds_joined(before, run, event, ticks, position, position + at, position + at + length)
      }
    }
  }

  size
}

inline fn write_run(
  block: [u16; max_length],
  length: Length,
  position: u32,
  edit out: [u8],
) -> Size {
  require out.size == max_size
  claim never panics
  claim result <= header_size + 2 * length
  claim is_run(out[..result])
  claim position_of(out[..result]) == position and length_of(out[..result]) == length
  claim every k in 0..length { sample_of(out[..result], k) == block[k] }

  var highs = [u16(0); max_length]
  (least, most) = extremes(block, length, edit highs)
  width = width_for(most - least)

  var offsets = [u16(0); max_length], bytes = [u16(0); 32], nibbles = [u16(0); 32]
  for k in 0..max_length { offsets[k] = highs[k].saturating_sub(least) }
  for k in 0..32 { bytes[k] = offsets[2 * k] | (offsets[2 * k + 1] <<% 8) }

  var pairs = [u16(0); 32]
  for k in 0..32 {
    // Two offsets of up to 15 share a byte.
    invariant if width <= 1 {
      every j in 0..k { pairs[j] == offsets[2 * j] + 16 * offsets[2 * j + 1] }
    }

    proof if width <= 1 { packs_nibbles(offsets[2 * k], offsets[2 * k + 1], bytes[k]) }
    pairs[k] = (bytes[k] | (bytes[k] >> 4)) & 0xff
  }

  for k in 0..32 {
    nibbles[k] = pairs[2 * k % 32] | (pairs[(2 * k + 1) % 32] <<% 8)
  }

  prove every k in 0..max_length {
    offsets[k] == if k < length { block[k] - least } else { 0 }
  }

  prove every k in 0..max_length { offsets[k] <= most - least }
  prove if width <= 2 {
    every k in 0..32 { bytes[k] == offsets[2 * k] + 0x100 * offsets[2 * k + 1] }
  }

  prove if width <= 1 {
    every k in 0..32 { pairs[k] == offsets[2 * k] + 16 * offsets[2 * k + 1] }
  }

  prove every k in 0..16 { nibbles[k] == pairs[2 * k] + 0x100 * pairs[2 * k + 1] }

  out.store_le32(0, position)
  out[4] = u8((length - 1) + width * max_length)
  out.store_le16(5, least)
  (if_nibbles, if_bytes, if_words) = (is_nibbles[width], is_bytes[width], is_words[width])
  spec header = out[..header_size]
  spec words = if width == 1 { nibbles[..] } else if width == 2 { bytes[..] } else { offsets[..32] }
  for k in 0..32 {
    invariant out[..header_size] == header
    invariant if width > 0 {
      every j in 0..k { has_word(out, j, words[j]) }
    }

    chosen = (nibbles[k] & if_nibbles) | (bytes[k] & if_bytes) | (offsets[k] & if_words)
    prove if width > 0 { chosen == words[k] }
    out.store_le16(header_size + 2 * k, chosen)
  }

  for k in 0..32 {
    invariant out[..header_size] == header
    invariant if width > 0 {
      every j in 0..32 { has_word(out, j, words[j]) }
    }

    invariant every j in 32..32 + k { has_word(out, j, offsets[j]) }

    out.store_le16(header_size + 64 + 2 * k, offsets[32 + k])
  }

  // Whatever the width, the payload now has each offset where the format puts it.
  prove if width == 1 {
    every k in 0..32 { out[header_size + k] == pairs[k] }
  } by {
    prove every k in 0..32 { out[header_size + k] == pairs[k] } by {
      prove has_word(out, k / 2, words[k / 2])
    }
  }

  prove if width == 2 {
    every k in 0..64 { out[header_size + k] == offsets[k] }
  } by {
    prove every k in 0..64 { out[header_size + k] == offsets[k] } by {
      prove has_word(out, k / 2, words[k / 2])
    }
  }

  prove if width == 3 {
    every k in 0..64 {
      out[header_size + 2 * k] + 0x100 * out[header_size + 2 * k + 1] == offsets[k]
    }
  }

  spec run = out[..header_size + payload_size(width, length)]
  prove width_of(run) == width and length_of(run) == length and size_of(run) == run.size
  prove every k in 0..length { offset_in(run[header_size..], width, k) == offsets[k] }

  header_size + payload_size(width, length)
}

// Returns the least and the greatest of the first `length` samples. `highs` gets those samples, and
// then zeros.
inline fn extremes(
  block: [u16; max_length],
  length: Length,
  edit highs: [u16; max_length],
) -> (u16, u16) {
  claim result.0 <= result.1 and every k in 0..length { result.0 <= block[k] <= result.1 }
  claim every k in 0..max_length {
    highs[k] == if k < length { block[k] } else { 0 }
  }

  // The unused lanes are set to what can't widen the range.
  used = u16(length)
  var lows = [u16(0); max_length]
  for k in 0..max_length {
    lows[k] = if u16(k) < used { block[k] } else { 65_535 }
  }

  for k in 0..max_length {
    highs[k] = if u16(k) < used { block[k] } else { 0 }
  }

  var least = u16(65_535), most = u16(0)
  for k in 0..max_length { least = min(least, lows[k]) }
  for k in 0..max_length { most = max(most, highs[k]) }

  // The first lane is always used, so the range isn't negative.
  prove least <= block[0] <= most
  (least, most)
}

// A run that has been read. Its samples are the first `length` of `samples`.
pub data Run { position: u32, length: Length, samples: [u16; max_length], byte_size: Size }

// These two copy a fixed number of samples and then drop the extra ones, which is much quicker than
// copying a number that varies.
pub inline fn Run.list(self) -> List<u16> {
  claim result == @samples[..@length]

  var samples = if @length <= 8 {
    copy @samples[..8]
  } else if @length <= 48 {
    copy @samples[..48]
  } else {
    copy @samples[..]
  }

  samples.truncate(@length)
  samples
}

pub inline fn Run.add_to(self, edit samples: List<u16>) {
  claim samples == old samples + @samples[..@length]

  size = samples.size + @length
  samples.extend(@samples)
  samples.truncate(size)
}

// Reads the run at the start of `input`. Returns none if it's incomplete, or has a sample that's
// over 65,535.
pub inline fn read(input: [u8]) -> Run? {
  claim if result is some(run) { header_size <= run.byte_size <= input.size }
  claim if result is some(run) {
    bytes = input[..run.byte_size]
    run.byte_size == size_of(input)
      and run.position == position_of(bytes)
      and run.length == length_of(bytes)
      and every k in 0..run.length { run.samples[k] == sample_of(bytes, k) }
  }

  claim if size_of(input) <= input.size and is_run(input[..size_of(input)]) { result is not none }

  if input.size < header_size { return none }
  length: Length = Int(input[4]) % max_length + 1
  width: Width = Int(input[4]) / max_length
  byte_size = header_size + payload_size(width, length)
  if byte_size > input.size { return none }

  var lanes = [u16(0); max_length]
  if input.size >= max_size {
    widen(input[header_size..max_size], width, edit lanes)
  } else {
    var padded = [u8(0); 2 * max_length]
    padded[..byte_size - header_size].copy_from(input[header_size..byte_size])
    widen(padded, width, edit lanes)
  }

  // The unused half of a last byte is tested too.
  least = input.load_le16(5)
  spec run = input[..byte_size]
  prove byte_size == size_of(input) and width == width_of(run) and length == length_of(run)
  prove every k in 0..length { lanes[k] + least == sample_of(run, k) }
  prove if width == 1 and length % 2 == 1 { lanes[length] == run[run.size - 1] / 16 }
  too_large = masks.bitmask_x64(k => lanes[k] > ~least)
  if masks.first_set_bit(too_large) < length + (length & Int(width == 1)) { return none }

  for k in 0..max_length { lanes[k] = lanes[k] +% least }
  Run { position: input.load_le32(0), length, samples: lanes, byte_size }
}

inline fn widen(payload: [u8], width: Width, edit lanes: [u16; max_length]) {
  require payload.size == 2 * max_length
  claim every k in 0..max_length { lanes[k] == offset_in(payload, width, k) }

  var bytes = [u16(0); max_length], nibbles = [u16(0); max_length]
  for k in 0..max_length { bytes[k] = payload[k] }
  for k in 0..max_length { nibbles[k] = bytes[k / 2] }
  for k in 0..max_length {
    nibbles[k] = if k % 2 == 0 { nibbles[k] & 15 } else { nibbles[k] >> 4 }
  }

  (if_nibbles, if_bytes, if_words) = (is_nibbles[width], is_bytes[width], is_words[width])
  for k in 0..max_length {
    word = payload.load_le16(2 * k)
    lanes[k] = (nibbles[k] & if_nibbles) | (bytes[k] & if_bytes) | (word & if_words)
  }
}

// Where a run's samples are in the event, and how many bytes it takes.
pub data Outline { position: u32, length: Length, byte_size: Size }

// Reads just the header of the run at the start of `input`. Returns none if the run is incomplete.
pub inline fn outline(input: [u8]) -> Outline? {
  claim (result is none) == (size_of(input) > input.size)
  claim if result is some(run) {
    bytes = input[..min(size_of(input), input.size)]
    run.byte_size == size_of(input)
      and run.position == position_of(bytes)
      and run.length == length_of(bytes)
  }

  if input.size < header_size { return none }
  length: Length = Int(input[4]) % max_length + 1
  byte_size = header_size + payload_size(Int(input[4]) / max_length, length)
  if byte_size > input.size { return none }
  Outline { position: input.load_le32(0), length, byte_size }
}

pub fn count_samples(body: [u8]) -> Size {
  claim never panics
  claim result == positions(body).size

  var at: Size = 0, samples: Size = 0
  while outline(body[at..]) is some(run) {
    invariant samples + positions(body[at..]).size == positions(body).size
    decreases body.size - at

    samples += run.length
    at += run.byte_size
  }

  samples
}

// Returns where the runs end in `input`, which has some runs and then a byte for each of their
// samples. If it doesn't, the answer means nothing.
pub fn find_end(input: [u8]) -> Size {
  claim never panics
  claim result <= input.size
  claim every end in 0..input.size + 1 {
    if are_runs_until(end, input) { result == end }
  }

  var at: Size = 0, samples = 0
  while at + samples < input.size and outline(input[at..]) is some(run) {
    invariant every end in 0..input.size + 1 {
      if are_runs_until(end, input) {
        at <= end
          and is_whole(input[at..end])
          and end + samples + positions(input[at..end]).size == input.size
      }
    }

    decreases input.size - at

    samples += run.length
    at += run.byte_size
  }

  at
}

// The rest of this file says what the format means, a sample at a time, for the claims above. It
// shares no arithmetic with the code.

spec fn byte_at(bytes: [u8], at: Int) -> Int { bytes.get(at) else 0 }

pub spec fn position_of(run: [u8]) -> Int {
  byte_at(run, 0)
    + 0x100 * byte_at(run, 1)
    + 0x1_0000 * byte_at(run, 2)
    + 0x100_0000 * byte_at(run, 3)
}

pub spec fn length_of(run: [u8]) -> Int { byte_at(run, 4) % 64 + 1 }

spec fn width_of(run: [u8]) -> Int { byte_at(run, 4) / 64 }

// The size of the run that `bytes` starts with.
pub spec fn size_of(bytes: [u8]) -> Int {
  match width_of(bytes) {
    0 => 7
    1 => 7 + (length_of(bytes) + 1) / 2
    2 => 7 + length_of(bytes)
    else => 7 + 2 * length_of(bytes)
  }
}

spec fn offset_in(payload: [u8], width: Int, k: Int) -> Int {
  match width {
    0 => 0
    1 => if k % 2 == 0 { byte_at(payload, k / 2) % 16 } else { byte_at(payload, k / 2) / 16 }
    2 => byte_at(payload, k)
    else => byte_at(payload, 2 * k) + 0x100 * byte_at(payload, 2 * k + 1)
  }
}

pub spec fn sample_of(run: [u8], k: Int) -> Int {
  byte_at(run, 5) + 0x100 * byte_at(run, 6) + offset_in(run[min(7, run.size)..], width_of(run), k)
}

// Whether these bytes are just one run.
pub spec fn is_run(run: [u8]) -> Bool {
  run.size == size_of(run)
    and (every k in 0..length_of(run) { sample_of(run, k) <= 65_535 })
    and if width_of(run) == 1 and length_of(run) % 2 == 1 { run[run.size - 1] < 16 }
}

// Whether `body` is a series of runs that have the event's own samples. They're in order and within
// the positions `from..to`, and none overlaps another or crosses channels.
pub spec fn holds(body: [u8], event: [u16], ticks: Int, from: Int, to: Int) -> Bool {
  decreases body.size

  if body.size == 0 { return from <= to }
  if size_of(body) > body.size { return false }
  (run, rest) = (body[..size_of(body)], body[size_of(body)..])
  is_run_of(run, event, ticks)
    and from <= position_of(run)
    and holds(rest, event, ticks, position_of(run) + length_of(run), to)
}

pub spec fn is_run_of(run: [u8], event: [u16], ticks: Int) -> Bool {
  is_run(run)
    and is_in_one_channel(position_of(run), length_of(run), ticks)
    and position_of(run) + length_of(run) <= event.size
    and every k in 0..length_of(run) { sample_of(run, k) == event[position_of(run) + k] }
}

// Whether `body` ends where a run does.
pub spec fn is_whole(body: [u8]) -> Bool {
  decreases body.size

  body.size == 0 or (size_of(body) <= body.size and is_whole(body[size_of(body)..]))
}

// Whether `input` has runs up to `end`, and then a byte for each of their samples.
pub spec fn are_runs_until(end: Int, input: [u8]) -> Bool {
  0 <= end <= input.size
    and is_whole(input[..end])
    and end + positions(input[..end]).size == input.size
}

// The position of each sample that's stored in `body`, as often as it's stored.
pub spec fn positions(body: [u8]) -> List<Int> {
  decreases body.size

  if size_of(body) > body.size { return [] }
  (run, rest) = (body[..size_of(body)], body[size_of(body)..])
  range_list(position_of(run), position_of(run) + length_of(run)) + positions(rest)
}

// Whether `samples` are those of the event from `position` on, and are all in one channel.
pub spec fn is_stretch_of(event: [u16], ticks: Int, position: Int, samples: [u16]) -> Bool {
  is_in_one_channel(position, samples.size, ticks)
    and position + samples.size <= event.size
    and samples == event[position..position + samples.size]
}

pub spec fn is_in_one_channel(position: Int, count: Int, ticks: Int) -> Bool {
  position >= 0 and ticks > 0 and position % ticks + count <= ticks
}

// The most that the runs of a stretch take.
pub spec fn most_bytes(count: Int) -> Int { 2 * count + 7 * ((count + 63) / 64) }
