// The plain version, which the tests compare the package with. It's written to be obviously right,
// a sample at a time, and calls none of the package's code.

// Returns a waveform's baseline and noise.
pub fn level(waveform: [u16]) -> (u16, F64) {
  middle = (waveform.size - 1) / 2
  baseline = waveform.sorted()[middle]
  deviations = waveform.map(sample => (Int(sample) - baseline).abs()).sorted()
  median = deviations[middle]
  smaller = deviations.count(deviation => deviation < median)
  equal = deviations.count(deviation => deviation == median)
  (from, width) = if median == 0 { (0.0, 0.5) } else { (F64(median) - 0.5, 1.0) }
  (baseline, 1.4826 * (from + width * ((F64(waveform.size) / 2.0 - F64(smaller)) / F64(equal))))
}

// A flag for each tick of each channel.
pub type Grid = List<List<Bool>>

// Marks the rectangle around each hit.
pub fn marks(hits: Grid, lead_in: Int, tail: Int, neighbors: Int) -> Grid {
  var marked = hits.map(row => List.filled(row.size, false))
  for channel, row in hits {
    for tick, is_hit in row {
      if not is_hit { continue }
      for c in max(channel - neighbors, 0)..min(channel + neighbors + 1, hits.size) {
        for t in max(tick - lead_in, 0)..min(tick + tail + 1, row.size) { marked[c][t] = true }
      }
    }
  }

  marked
}
