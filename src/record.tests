import /test/plain

const bands: List<Band> = [Band { baseline: 5, threshold: 2 }, Band { baseline: 300, threshold: 9 }]
const loss = Loss { groups: 1, samples: 2, strength: 3, strongest: 4, channels: [1] }

// A record of two channels of four ticks, whose runs start at byte 53.
fn record_with(body: [u8]) -> List<u8> { write(7, 4, [Part { bands, body }], loss) }

fn sample_record() -> List<u8> { record_with(plain.runs([9, 20], 2) + plain.runs([1000], 4)) }

fn with_checksum(content: [u8]) -> List<u8> { concat([content, crc.crc32c(0, content).le_bytes()]) }

fn refusal(record: [u8]) -> Damaged? {
  _ = read(record) catch reason { return reason }
  none
}

test "the format, worked by hand" {
  var content = copy "QSS1".bytes
  content.extend([7, 0, 0, 0, 0, 0, 0, 0, 2, 0, 0, 0, 4, 0, 0, 0])
  content.extend([1, 0, 0, 0, 2, 0, 0, 0, 3, 0, 0, 0, 0, 0, 0, 0, 4, 0, 0, 0, 0, 0, 0, 0])
  content.extend([5, 0, 2, 0, 44, 1, 9, 0, 0b10])
  expect empty_size(2) == content.size + 4
  content.extend([2, 0, 0, 0, 0b01_000001, 9, 0, 0xb0, 4, 0, 0, 0, 0, 0xe8, 3])
  expect sample_record() == with_checksum(content)
}

test "a record reads back, and expands with baselines in its gaps" {
  event = read(sample_record())
  expect event.number == 7 and event.channels() == 2 and event.ticks == 4
  expect event.bands == bands and event.loss == loss
  expect event.stretches == [
    Stretch { channel: 0, tick: 2, samples: [9, 20] },
    Stretch { channel: 1, tick: 0, samples: [1000] },
  ]

  expect event.expand() == [5, 5, 9, 20, 1000, 300, 300, 300]
}

test "expanding in parts gives the same samples" (kept: List<u16?>, more_ticks: u8) {
  (ticks, width) = (Int(more_ticks) % 5 + 1, each(1, 2, 3))
  many = List.filled_by(kept.size / ticks + 1, channel => Band {
    baseline: u16.wrap(channel),
    threshold: 0,
  })

  var body = List<u8>()
  for position, sample in kept {
    if sample is some(value) { body.extend(plain.runs([value], position)) }
  }

  event = read(write(7, ticks, [Part { bands: many, body }], Loss {}))
  expect event.expand_in_parts(width) == event.expand_in_order()
}

test "runs that follow each other are joined" {
  event = read(record_with(plain.runs([1], 0) + plain.runs([2], 1) + plain.runs([3], 3)))
  expect event.stretches.map(stretch => stretch.samples) == [[1, 2], [3]]
}

test "a record that's cut short, or has any bit flipped, is refused" {
  record = sample_record()
  for size in 0..record.size {
    expect refusal(record[..size]) == if size < 48 { :not_a_record } else { :bad_checksum }
  }

  for bit in 0..record.size * 8 {
    var changed = copy record
    changed[bit / 8] ^= u8(1) << (bit % 8)
    expect refusal(changed) == if bit < 32 { :not_a_record } else { :bad_checksum }
  }
}

test "an impossible run is refused, even with the right checksum" {
  first = plain.runs([1, 1], 4)
  expect read(record_with(first + plain.runs([1], 5))) fails :bad_run(60)  // It overlaps.
  expect read(record_with(first + plain.runs([1], 3))) fails :bad_run(60)  // It goes back.
  expect read(record_with(plain.runs([1, 1], 3))) fails :bad_run(53)  // It crosses channels.
  expect read(record_with(plain.runs([1], 8))) fails :bad_run(53)  // It's outside the event.
  expect read(record_with(first[..6])) fails :bad_run(53)
}

test "so is an impossible shape" {
  (channels, ticks) = each((0, 4), (2, 0), (1000, 4), (2, 1 << 31))
  var content = sample_record()
  content.truncate(content.size - 4)
  content.store_le32(12, u32(channels))
  content.store_le32(16, u32(ticks))
  expect read(with_checksum(content)) fails :bad_header
}

test "every channel's loss flag is read, and none in the padding" {
  lost = Loss { channels: [0, 7, 8, 63, 64, 129] }
  many = List.filled(130, bands[0])
  var content = write(7, 4, [Part { bands: many, body: [] }], lost)
  content.truncate(content.size - 4)
  content[content.size - 1] |= 0b1111_1100
  expect read(with_checksum(content)).loss == lost
}

const two_boards = Boards { size: 8, max_shift: 20 }

// A record of 16 channels of four ticks, with three samples in two stretches.
fn record_with_shifts(shifts: [i8], boards: Boards? = two_boards) -> List<u8> {
  body = plain.runs([9], 2) + plain.runs([20], 3) + plain.runs([1000], 60)
  write(7, 4, [Part { bands: bands.repeat(8), body }], loss, boards, shifts)
}

test "boards change the first four bytes, and add the shifts and their own settings" {
  without = record_with_shifts([], boards: none)
  content = concat(["QSS2", without[4..without.size - 4], [20, 0xec, 0xff, 8, 0, 0, 0, 20]])
  expect record_with_shifts([20, -20, -1]) == with_checksum(content)
  expect empty_size(16, two_boards) == empty_size(16) + 5
}

test "each stretch reads back with its shifts, which are 0 without boards" {
  (event, without) = (read(record_with_shifts([20, -20, -1])), read(record_with_shifts([], none)))
  expect event.boards == two_boards and without.boards is none
  expect event.stretches == without.stretches and event.expand() == without.expand()
  expect event.shifts_of(0) == [20, -20] and event.shifts_of(1) == [-1]
  expect without.shifts_of(0) == [0, 0] and without.shifts_of(1) == [0]
}

test "a record with boards is refused if it's cut short, or has any bit flipped" {
  record = record_with_shifts([20, -20, -1])
  for size in 0..record.size { expect refusal(record[..size]) is not none }
  for bit in 0..record.size * 8 {
    var changed = copy record
    changed[bit / 8] ^= u8(1) << (bit % 8)
    expect refusal(changed) == if bit < 32 { :not_a_record } else { :bad_checksum }
  }
}

test "too few shifts, too many or too large a one are refused" {
  expect read(record_with_shifts(List.filled(each(0, 1, 2, 4, 5), i8(0)))) fails :bad_shifts
  expect read(record_with_shifts([0, each(i8(21), -21, -128), 0])) fails :bad_shifts
}

test "so are impossible boards" {
  (size, max_shift) = each((0, 20), (4, 20), (9, 20), (32, 20), (8, 128))
  var content = record_with_shifts([0, 0, 0])
  content.truncate(content.size - 9)
  content.put_le32(u32(size))
  content.push(u8(max_shift))
  expect read(with_checksum(content)) fails :bad_header
}
