// Lemmas and invariants for record.stet. Nothing here is compiled.
part of record

pub proof fn sums_parts(parts: [Part]) {
  claim parts.sum(part => part.bands.size) == parts.flat_map(part => part.bands).size
  claim parts.sum(part => part.body.size) == parts.flat_map(part => part.body).size
}

proof fn bands_join(a: [u8], b: [u8], a_bands: [Band], b_bands: [Band]) {
  require are_bands(a, a_bands), are_bands(b, b_bands)
  claim are_bands(a + b, a_bands + b_bands)
}

proof fn sets_flag(flags: u8, bit: Int) {
  require 0 <= bit < 8
  claim every k in 0..8 {
    has_bit(flags | (u8(1) <<% bit), k) == (has_bit(flags, k) or k == bit)
  } by bits
}

proof fn loads_flags(flags: [u8], at: Int, word: u64) {
  require at >= 0, every k in 0..8 { u8.wrap(word >> (8 * k)) == (flags.get(at + k) else 0) }
  claim every channel in 8 * at..8 * at + 64 {
    is_flag_set(flags, channel) == has_bit(word, channel - 8 * at)
  } by {
    counts_byte(word, channel / 8 - at)
  }
}

proof fn takes_lowest_bit(start: Int, bits: u64) {
  require set_bits(start, bits, 64).size > 0

  spec (first, rest) = (bits.trailing_zeros(), bits & (bits -% 1))
  claim set_bits(start, bits, 64) == [start + first] + set_bits(start, rest, 64)

  first_bit_is_listed_first(start, bits, rest, first, 64)
}

// An event that has every sample expands to just those.
pub proof fn expands_to(event: Event, samples: [u16]) {
  require event.is_from(samples),
    samples.size == event.bands.size * event.ticks,
    event.positions() == range_list(0, samples.size)
  claim event.expand() == samples

  prove every at in event.positions() {
    any stretch in event.stretches { covers(stretch, event.ticks, at) }
  }
}

spec fn sample_count(stretches: [Stretch]) -> Int { stretches.sum(stretch => stretch.samples.size) }

spec fn have_same_sizes(shifts: [List<i8>], stretches: [Stretch]) -> Bool {
  shifts.size == stretches.size
    and every index, stretch in stretches { shifts[index].size == stretch.samples.size }
}

proof fn counts_positions(stretches: [Stretch], ticks: Int) {
  claim positions_in(stretches, ticks).size == sample_count(stretches)
}

// Shifts that are right for the stretches' positions, one after another, are right for each
// stretch.
proof fn shares_shifts(kept: [List<i8>], stretches: [Stretch], shifts: Shifts) {
  spec ticks = shifts.ticks

  require have_same_sizes(kept, stretches)
  require every stretch in stretches { stretch.tick + stretch.samples.size <= ticks }
  require kept.flat_map(own => own) == shifts.at_each(positions_in(stretches, ticks))

  claim every index, stretch in stretches {
    every k, shift in kept[index] { shift == shifts.at(stretch.channel, stretch.tick + k) }
  }

  decreases stretches.size

  last = stretches.size - 1
  if last >= 0 { shares_shifts(kept[..last], stretches[..last], shifts) }
}

pub proof fn reads_shifts(contents: Contents, event: Event, shifts: Shifts, samples: [u16]) {
  require contents.is_read_as(event), shifts.are_of(event.readout(samples))
  require shifts.boards == event.boards,
    shifts.ticks == event.ticks,
    shifts.channels == event.bands.size
  require if event.boards is not none {
    contents.shifts == shifts.at_each(positions(contents.body))
  }

  claim event.has_shifts_of(samples)

  if event.boards is not none { shares_shifts(event.kept_shifts, event.stretches, shifts) }
}
