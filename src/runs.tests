import random
import /test/plain

// What follows the samples is far from all of them, so it would show if it leaked into a run.
fn written(samples: [u16], position: Size) -> List<u8> {
  var padded = copy samples
  padded.extend(List.filled_by(max_length, k => if k % 2 == 0 { u16(65_535) } else { u16(0) }))
  bytes = first_written(padded, samples.size, position)
  expect first_written(samples, samples.size, position) == bytes
  bytes
}

fn first_written(samples: [u16], count: Size, position: Size) -> List<u8> {
  var out = List.filled(room_for(1, count), u8(0xff))
  out.truncate(write(samples, count, position, edit out))
  out
}

fn read_back(bytes: [u8], position: Size) -> List<u16> {
  var samples = List<u16>(), at = 0
  while at < bytes.size {
    run = read(bytes[at..]) else panic("a run can't be read")
    expect run.position == position + samples.size
    samples.extend(run.samples[..run.length])
    at += run.byte_size
  }

  samples
}

test "each width, worked by hand" {
  expect written([258, 258], 9) == [9, 0, 0, 0, 0b00_000001, 2, 1]
  expect written([11, 10, 25], 9) == [9, 0, 0, 0, 0b01_000010, 10, 0, 0x01, 0x0f]
  expect written([26, 10], 9) == [9, 0, 0, 0, 0b10_000001, 10, 0, 16, 0]
  expect written([10, 266], 9) == [9, 0, 0, 0, 0b11_000001, 10, 0, 0, 0, 0, 1]
}

test "runs match the plain version and read back, at the edges of each width and length" {
  var rng = random.new(1)
  for range in [0, 1, 15, 16, 255, 256, 65_535] {
    for size in [1, 2, 63, 64, 65, 129] {
      samples = List.filled_by(size, k => {
        u16(65_535 - if k == 0 { 0 } else if k == 1 { range } else { rng.below(range + 1) })
      })

      position = (1 << 32) - 1 - size
      expect written(samples, position) == plain.runs(samples, position)
      expect read_back(written(samples, position), position) == samples
    }
  }
}

test "so do any samples" (samples: List<u16>, position: u16) {
  expect written(samples, position) == plain.runs(samples, position)
  expect read_back(written(samples, position), position) == samples
}

test "a run that's incomplete or overflows is refused" {
  bytes = written([10, 266], 9)
  for size in 0..bytes.size { expect read(bytes[..size]) is none }
  expect read([0, 0, 0, 0, 0b10_000000, 0xff, 0xff, 1]) is none
}

test "what follows a run isn't taken for its samples, but the unused half of a byte is" {
  after = List.filled(each(0, 1, 200), u8(0xff))
  expect read([u8(0), 0, 0, 0, 0b01_000000, 0xff, 0xff, 0x00] + after) is not none
  expect read([u8(0), 0, 0, 0, 0b01_000000, 0xff, 0xff, 0x10] + after) is none
}
