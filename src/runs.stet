// A run holds up to 64 consecutive samples of one channel, narrowed to offsets from the least of
// them. Numbers are little-endian.
//
//   4 bytes   the first sample's position in the event, which is channel * ticks + tick
//   1 byte    the number of samples less one in the low 6 bits, and the width in the high 2
//   2 bytes   the least sample
//   the rest  the offsets. Widths 0 to 3 give them 0, 4, 8 or 16 bits each. With 4 bits, the first
//             of a pair is in the low half of its byte, and an unused half is zero
//
// A run's width and length can't be predicted, so the code here doesn't branch on them. It works
// out every width for all 64 lanes, and masks off what it doesn't want.
import masks

const max_length = 64
const header_size = 7
const max_size = header_size + 2 * max_length

// Runs seldom average fewer bytes than this, so it suits a guess at how many there are.
pub const usual_size = 24

type Length = Int where 1 <= it <= max_length
type Width = Int where 0 <= it <= 3

// Returns how many bits an offset takes.
fn bits_of(width: Width) -> Int { (2 << width) & ~2 }

fn width_for(range: u16) -> Width { Int(range > 0) + Int(range > 15) + Int(range > 255) }

fn payload_size(width: Width, length: Length) -> Size { (length * bits_of(width) + 7) / 8 }

// For each width, these are all ones if it's 4, 8 or 16 bits.
const is_nibbles: [u16; 4] = [0, 0xffff, 0, 0]
const is_bytes: [u16; 4] = [0, 0, 0xffff, 0]
const is_words: [u16; 4] = [0, 0, 0, 0xffff]

// Returns how much room `write` needs for some stretches, which have `samples` between them.
pub fn room_for(stretches: Size, samples: Size) -> Size {
  2 * samples + header_size * (stretches + samples / max_length) + max_size
}

// Writes the runs for the first `count` of `samples` at the start of `out`, and returns their size.
// It may overwrite the bytes after them. It's faster if `samples` goes on for 64 more.
pub inline fn write(samples: [u16], count: Size, position: Size, edit out: [u8]) -> Size {
  require count <= samples.size, position + count < 1 << 32

  var size: Size = 0
  for at in 0..count by max_length {
    length = min(count - at, max_length)
    var block = [u16(0); max_length]
    if at + max_length <= samples.size {
      for k in 0..max_length { block[k] = samples[at + k] }
    } else {
      var padded = [u16(0); max_length]
      padded[..length].copy_from(samples[at..at + length])
      for k in 0..max_length { block[k] = padded[k] }
    }

    size += write_run(block, length, u32(position + at), edit out[size..size + max_size])
  }

  size
}

inline fn write_run(
  block: [u16; max_length],
  length: Length,
  position: u32,
  edit out: [u8],
) -> Size {
  require out.size == max_size

  // The unused lanes are set to what can't widen the range.
  used = u16(length)
  var lows = [u16(0); max_length], highs = [u16(0); max_length]
  for k in 0..max_length {
    lows[k] = if u16(k) < used { block[k] } else { 65_535 }
  }

  for k in 0..max_length {
    highs[k] = if u16(k) < used { block[k] } else { 0 }
  }

  var least = u16(65_535), most = u16(0)
  for k in 0..max_length { least = min(least, lows[k]) }
  for k in 0..max_length { most = max(most, highs[k]) }
  width = width_for(most - least)

  var offsets = [u16(0); max_length], bytes = [u16(0); 32], nibbles = [u16(0); 32]
  for k in 0..max_length { offsets[k] = highs[k].saturating_sub(least) }
  for k in 0..32 { bytes[k] = offsets[2 * k] | (offsets[2 * k + 1] <<% 8) }

  var pairs = [u16(0); 32]
  for k in 0..32 { pairs[k] = (bytes[k] | (bytes[k] >> 4)) & 0xff }
  for k in 0..32 {
    nibbles[k] = pairs[2 * k % 32] | (pairs[(2 * k + 1) % 32] <<% 8)
  }

  out.store_le32(0, position)
  out[4] = u8((length - 1) + width * max_length)
  out.store_le16(5, least)
  (if_nibbles, if_bytes, if_words) = (is_nibbles[width], is_bytes[width], is_words[width])
  for k in 0..32 {
    chosen = (nibbles[k] & if_nibbles) | (bytes[k] & if_bytes) | (offsets[k] & if_words)
    out.store_le16(header_size + 2 * k, chosen)
  }

  for k in 0..32 { out.store_le16(header_size + 64 + 2 * k, offsets[32 + k]) }
  header_size + payload_size(width, length)
}

// A run that has been read. Its samples are the first `length` of `samples`.
pub data Run { position: u32, length: Length, samples: [u16; max_length], byte_size: Size }

// These two copy a fixed number of samples and then drop the extra ones, which is much quicker than
// copying a number that varies.
pub inline fn Run.list(self) -> List<u16> {
  var samples = if @length <= 8 {
    copy @samples[..8]
  } else if @length <= 48 {
    copy @samples[..48]
  } else {
    copy @samples[..]
  }

  samples.truncate(@length)
  samples
}

pub inline fn Run.add_to(self, edit samples: List<u16>) {
  size = samples.size + @length
  samples.extend(@samples)
  samples.truncate(size)
}

// Reads the run at the start of `input`. Returns none if it's incomplete, or has a sample that's
// over 65,535.
pub inline fn read(input: [u8]) -> Run? {
  claim if result is some(run) { header_size <= run.byte_size <= input.size }

  if input.size < header_size { return none }
  length: Length = Int(input[4]) % max_length + 1
  width: Width = Int(input[4]) / max_length
  byte_size = header_size + payload_size(width, length)
  if byte_size > input.size { return none }

  var lanes = [u16(0); max_length]
  if input.size >= max_size {
    widen(input[header_size..max_size], width, edit lanes)
  } else {
    var padded = [u8(0); 2 * max_length]
    padded[..byte_size - header_size].copy_from(input[header_size..byte_size])
    widen(padded, width, edit lanes)
  }

  // The unused half of a last byte is tested too.
  least = input.load_le16(5)
  too_large = masks.bitmask_x64(k => lanes[k] > ~least)
  if masks.first_set_bit(too_large) < length + (length & Int(width == 1)) { return none }

  for k in 0..max_length { lanes[k] = lanes[k] +% least }
  Run { position: input.load_le32(0), length, samples: lanes, byte_size }
}

inline fn widen(payload: [u8], width: Width, edit lanes: [u16; max_length]) {
  require payload.size == 2 * max_length

  var bytes = [u16(0); max_length], nibbles = [u16(0); max_length]
  for k in 0..max_length { bytes[k] = payload[k] }
  for k in 0..max_length { nibbles[k] = bytes[k / 2] }
  for k in 0..max_length {
    nibbles[k] = if k % 2 == 0 { nibbles[k] & 15 } else { nibbles[k] >> 4 }
  }

  (if_nibbles, if_bytes, if_words) = (is_nibbles[width], is_bytes[width], is_words[width])
  for k in 0..max_length {
    word = payload.load_le16(2 * k)
    lanes[k] = (nibbles[k] & if_nibbles) | (bytes[k] & if_bytes) | (word & if_words)
  }
}
