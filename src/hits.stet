// Finds the hits, which are the samples that are too far from their baseline to be noise.
import masks

// The directions in which a pulse can leave the baseline.
pub type Polarity = positive | negative | both

// A sample is quiet if it's within `threshold` counts of `baseline`.
pub data Band { baseline: u16, threshold: u16 }

// Sets the bit of each hit, and clears the others.
pub simd fn find_hits(waveform: [u16], band: Band, polarity: Polarity, edit row: [u64]) {
  require row.size == waveform.size.ceil_div(64)

  (low, span) = band.quiet_range(polarity)
  whole = waveform.size / 64
  for index in 0..whole {
    block = waveform.chunk(index, 64)
    row[index] = masks.bitmask_x64(k => block[k] -% low > span)
  }

  if whole < row.size {
    rest = waveform[whole * 64..]
    var padded = [low; 64]
    padded[..rest.size].copy_from(rest)
    row[whole] = masks.bitmask_x64(k => padded[k] -% low > span)
  }
}

// Returns the sum of the hits' distances from the baseline.
pub simd fn strength(samples: [u16], band: Band, polarity: Polarity) -> Size {
  (low, span) = band.quiet_range(polarity)
  var total: Size = 0
  for sample in samples {
    distance = max(sample, band.baseline) - min(sample, band.baseline)
    total += if sample -% low > span { distance } else { 0 }
  }

  total
}

// Returns the lowest quiet sample, and how far above it the highest is. A sample below the lowest
// wraps around to a large offset from it, so one compare tests both ends.
fn Band.quiet_range(self, polarity: Polarity) -> (u16, u16) {
  // No sample is beyond the ends of a u16, so the range can stop there.
  low = if polarity is :positive { u16(0) } else { @baseline.saturating_sub(@threshold) }
  high = if polarity is :negative { u16(65_535) } else { @baseline.saturating_add(@threshold) }
  (low, high - low)
}
