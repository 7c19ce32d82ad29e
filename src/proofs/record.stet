// Lemmas and invariants for record.stet. Nothing here is compiled.
part of record

pub proof fn sums_parts(parts: [Part]) {
  claim parts.sum(part => part.bands.size) == parts.flat_map(part => part.bands).size
  claim parts.sum(part => part.body.size) == parts.flat_map(part => part.body).size
}

proof fn bands_join(a: [u8], b: [u8], a_bands: [Band], b_bands: [Band]) {
  require are_bands(a, a_bands), are_bands(b, b_bands)
  claim are_bands(a + b, a_bands + b_bands)
}

proof fn sets_flag(flags: u8, bit: Int) {
  require 0 <= bit < 8
  claim every k in 0..8 {
    has_bit(flags | (u8(1) <<% bit), k) == (has_bit(flags, k) or k == bit)
  } by bits
}

proof fn loads_flags(flags: [u8], at: Int, word: u64) {
  require at >= 0, every k in 0..8 { u8.wrap(word >> (8 * k)) == (flags.get(at + k) else 0) }
  claim every channel in 8 * at..8 * at + 64 {
    is_flag_set(flags, channel) == has_bit(word, channel - 8 * at)
  } by {
    counts_byte(word, channel / 8 - at)
  }
}

proof fn takes_lowest_bit(start: Int, bits: u64) {
  require set_bits(start, bits, 64).size > 0

  spec (first, rest) = (bits.trailing_zeros(), bits & (bits -% 1))
  claim set_bits(start, bits, 64) == [start + first] + set_bits(start, rest, 64)

  first_bit_is_listed_first(start, bits, rest, first, 64)
}

// An event that has every sample expands to just those.
pub proof fn expands_to(event: Event, samples: [u16]) {
  require event.is_from(samples),
    samples.size == event.bands.size * event.ticks,
    event.positions() == range_list(0, samples.size)
  claim event.expand() == samples

  prove every at in event.positions() {
    any stretch in event.stretches { covers(stretch, event.ticks, at) }
  }
}
