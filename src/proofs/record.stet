part of record

pub proof fn sums_parts(parts: [Part]) {
  claim parts.sum(part => part.bands.size) == parts.flat_map(part => part.bands).size
  claim parts.sum(part => part.body.size) == parts.flat_map(part => part.body).size
}

proof fn bands_join(a: [u8], b: [u8], a_bands: [Band], b_bands: [Band]) {
  require are_bands(a, a_bands), are_bands(b, b_bands)
  claim are_bands(a + b, a_bands + b_bands)

  prove every channel, band in a_bands + b_bands { is_band(a + b, channel, band) } by {
    if channel < a_bands.size {
      prove is_band(a, channel, band)
    } else {
      prove is_band(b, channel - a_bands.size, band)
    }
  }
}

proof fn sets_flag(flags: u8, bit: Int) {
  require 0 <= bit < 8
  claim every k in 0..8 {
    has_bit(flags | (u8(1) <<% bit), k) == (has_bit(flags, k) or k == bit)
  } by bits
}
