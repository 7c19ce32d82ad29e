// The plain version, which the tests compare the package with. It's written to be obviously right,
// a sample at a time, and calls none of the package's code.

// Returns a waveform's baseline and noise.
pub fn level(waveform: [u16]) -> (u16, F64) {
  middle = (waveform.size - 1) / 2
  baseline = waveform.sorted()[middle]
  deviations = waveform.map(sample => (Int(sample) - baseline).abs()).sorted()
  median = deviations[middle]
  smaller = deviations.count(deviation => deviation < median)
  equal = deviations.count(deviation => deviation == median)
  (from, width) = if median == 0 { (0.0, 0.5) } else { (F64(median) - 0.5, 1.0) }
  (baseline, 1.4826 * (from + width * ((F64(waveform.size) / 2.0 - F64(smaller)) / F64(equal))))
}

// A flag for each tick of each channel.
pub type Grid = List<List<Bool>>

// Marks the rectangle around each hit.
pub fn marks(hits: Grid, lead_in: Int, tail: Int, neighbors: Int) -> Grid {
  var marked = hits.map(row => List.filled(row.size, false))
  for channel, row in hits {
    for tick, is_hit in row {
      if not is_hit { continue }
      for c in max(channel - neighbors, 0)..min(channel + neighbors + 1, hits.size) {
        for t in max(tick - lead_in, 0)..min(tick + tail + 1, row.size) { marked[c][t] = true }
      }
    }
  }

  marked
}

// Returns the runs for some consecutive samples, as src/runs.stet describes them.
pub fn runs(samples: [u16], position: Int) -> List<u8> {
  var out = List<u8>()
  for start in 0..samples.size by 64 {
    run = samples[start..min(start + 64, samples.size)]
    least = run.sorted()[0]
    offsets = run.map(sample => Int(sample - least))
    (code, bits) = narrowest(offsets)
    out.put_le32(u32(position + start))
    out.push(u8(code * 64 + run.size - 1))
    out.put_le16(least)
    for bit in 0..run.size * bits {
      if bit % 8 == 0 { out.push(0) }
      out[out.size - 1] |= u8(((offsets[bit / bits] >> (bit % bits)) & 1) << (bit % 8))
    }
  }

  out
}

fn narrowest(offsets: [Int]) -> (Int, Int) {
  for code, bits in [0, 4, 8] {
    if offsets.all(offset => offset < 1 << bits) { return (code, bits) }
  }

  (3, 16)
}
