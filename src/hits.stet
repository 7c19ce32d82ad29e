// Finds the hits, which are the samples that are too far from their baseline to be noise.
import masks

// The directions in which a pulse can leave the baseline.
pub type Polarity = positive | negative | both

// A sample is quiet if it's within `threshold` counts of `baseline`.
pub data Band { baseline: u16, threshold: u16 }

// Sets the bit of each hit, and clears the others.
pub simd fn find_hits(waveform: [u16], band: Band, polarity: Polarity, edit row: [u64]) {
  require row.size == waveform.size.ceil_div(64)

  // No sample is beyond the ends of a u16, so a band can stop there.
  low = if polarity is :positive { u16(0) } else { band.baseline.saturating_sub(band.threshold) }
  high = if polarity is :negative {
    u16(65_535)
  } else {
    band.baseline.saturating_add(band.threshold)
  }

  // A sample below `low` wraps around to a large offset, so one compare tests both ends.
  span = high - low
  whole = waveform.size / 64
  for index in 0..whole {
    block = waveform.chunk(index, 64)
    row[index] = masks.bitmask_x64(k => block[k] -% low > span)
  }

  if whole < row.size {
    rest = waveform[whole * 64..]
    var padded = [low; 64]
    padded[..rest.size].copy_from(rest)
    row[whole] = masks.bitmask_x64(k => padded[k] -% low > span)
  }
}
