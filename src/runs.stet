// A run holds up to 64 consecutive samples of one channel, narrowed to offsets from the least of
// them. Numbers are little-endian.
//
//   4 bytes   the first sample's position in the event, which is channel * ticks + tick
//   1 byte    the number of samples less one in the low 6 bits, and the width in the high 2
//   2 bytes   the least sample
//   the rest  the offsets. Widths 0 to 3 give them 0, 4, 8 or 16 bits each. With 4 bits, the first
//             of a pair is in the low half of its byte, and an unused half is zero

const max_length = 64
const header_size = 7

type Length = Int where 1 <= it <= max_length

table Width | bits: Int {
  flat      | 0
  nibbles   | 4
  bytes     | 8
  words     | 16
}

fn Width.payload_size(self, length: Length) -> Size { (length * @bits + 7) / 8 }

// Appends the runs for the first `count` of `samples`. The 64 items after those are loaded and
// ignored, so that every run can be narrowed with whole vectors.
pub simd fn write(samples: [u16], count: Size, position: Size, edit out: List<u8>) {
  require count + max_length <= samples.size, position + count < 1 << 32

  for at in 0..count by max_length {
    write_run(
      samples[at..at + max_length],
      min(count - at, max_length),
      u32(position + at),
      edit out,
    )
  }
}

inline fn write_run(block: [u16], length: Length, position: u32, edit out: List<u8>) {
  require block.size == max_length

  // The unused lanes repeat the first sample, so that they don't widen the range.
  used = u16(length)
  first = block[0]
  var lanes = [u16(0); max_length]
  for k in 0..max_length {
    lanes[k] = if u16(k) < used { block[k] } else { first }
  }

  var least = first, most = first
  for k in 0..max_length { least = min(least, lanes[k]) }
  for k in 0..max_length { most = max(most, lanes[k]) }
  for k in 0..max_length {
    lanes[k] = if u16(k) < used { lanes[k] -% least } else { 0 }
  }

  width = width_for(most - least)
  var run = [u8(0); header_size + 2 * max_length]
  run.store_le32(0, position)
  run[4] = u8((length - 1) + Int(width) * max_length)
  run.store_le16(5, least)
  match width {
    :flat => {}
    :nibbles => for k in 0..max_length / 2 {
      run[header_size + k] = u8.wrap(lanes[2 * k] | (lanes[2 * k + 1] <<% 4))
    }
    :bytes => for k in 0..max_length { run[header_size + k] = u8.wrap(lanes[k]) }
    :words => for k in 0..max_length { run.store_le16(header_size + 2 * k, lanes[k]) }
  }

  out.extend(run[..header_size + width.payload_size(length)])
}

table width_for(range: u16) -> Width {
  0        => :flat
  1..=15   => :nibbles
  16..=255 => :bytes
  else     => :words
}

// A run that has been read. Its samples are the first `length` of `samples`.
pub data Run { position: u32, length: Length, samples: [u16; max_length], byte_size: Size }

// Reads the run at the start of `input`. Returns none if it's incomplete, or has a sample that's
// over 65,535.
pub simd fn read(input: [u8]) -> Run? {
  claim if result is some(run) { header_size <= run.byte_size <= input.size }

  if input.size < header_size { return none }
  length: Length = Int(input[4]) % max_length + 1
  width = Width.all[Int(input[4]) / max_length]
  byte_size = header_size + width.payload_size(length)
  if byte_size > input.size { return none }

  var payload = [u8(0); 2 * max_length], lanes = [u16(0); max_length]
  payload[..byte_size - header_size].copy_from(input[header_size..byte_size])
  match width {
    :flat => {}
    :nibbles => for k in 0..max_length / 2 {
      lanes[2 * k] = payload[k] & 15
      lanes[2 * k + 1] = payload[k] >> 4
    }
    :bytes => for k in 0..max_length { lanes[k] = payload[k] }
    :words => for k in 0..max_length { lanes[k] = payload.load_le16(2 * k) }
  }

  least = input.load_le16(5)
  var largest = u16(0)
  for k in 0..max_length { largest = max(largest, lanes[k]) }
  if largest > 65_535 - least { return none }
  for k in 0..max_length { lanes[k] = lanes[k] +% least }
  Run { position: input.load_le32(0), length, samples: lanes, byte_size }
}
