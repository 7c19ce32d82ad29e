// Estimates a channel's quiet level and noise.
//
// Both come from medians, which pulses barely move as long as they fill less than half of the
// waveform. A median is found without sorting, by counting the samples in a range with vector
// compares. From a good guess that takes two passes over a waveform that's already in the cache.

// Gaussian noise has a standard deviation of this many times its median absolute deviation.
const sigmas_per_median = 1.4826

const max_sample = 65_535

// `baseline` is the median sample, or the lower of the middle two. `noise` estimates the standard
// deviation of the quiet samples, in ADC counts.
pub data Level { baseline: u16, noise: F64 } where 0.0 <= noise <= 100_000.0

// A median, with how many items are less than it, and how many are at most it.
type Median { value: u16, below: Int, at_most: Int }

// The guess only changes how long this takes. The channel's last level is a good one.
pub fn estimate(waveform: [u16], guess: Level = Level { baseline: 0, noise: 0.0 }) -> Level {
  require not waveform.is_empty()

  size = waveform.size
  baseline = find_median(size, guess.baseline, value => count_between(waveform, 0, value)).value
  likely = (guess.noise / sigmas_per_median + 0.5).to_int_clamped(0, max_sample)
  deviation = find_median(size, u16(likely), reach => {
    count_between(waveform, baseline.saturating_sub(reach), baseline.saturating_add(reach))
  })

  Level { baseline, noise: sigmas_per_median * interpolate(deviation, size) }
}

// Noise is often only a count or two, so a whole number would be far too coarse. This treats the
// deviations that equal the median as spread evenly over the values that round to it.
fn interpolate(median: Median, size: Size) -> F64 {
  share = (F64(size) / 2.0 - F64(median.below)) / F64(median.at_most - median.below)
  if median.value == 0 { share / 2.0 } else { F64(median.value) - 0.5 + share }
}

// Returns the least value that half of the items are at most. It takes growing steps away from the
// guess until it has passed the median, and then bisects.
inline fn find_median(size: Size, guess: u16, count_at_most: fn(u16) -> Int) -> Median {
  var low = -1, below = 0
  var high = max_sample, at_most: Int = size
  var probe = Int(guess), step = 1
  while high - low > 1 {
    if not (low < probe < high) { probe = (low + high + 1) / 2 }
    count = count_at_most(u16(probe))
    if 2 * count >= size {
      (high, at_most, probe) = (probe, count, probe - step)
    } else {
      (low, below, probe) = (probe, count, probe + step)
    }

    step *= 2
  }

  Median { value: u16(high), below, at_most }
}

// The lanes' counts are added up after this many samples, so that their sum fits in 16 bits.
const count_block = 32 * 2047

// Loading this far ahead reaches past the waveform's end, so that the next channel is on its way
// from memory while this one is counted.
const prefetch_samples = 4096

simd fn count_between(samples: [u16], low: u16, high: u16) -> Int {
  require low <= high
  tested claim result == samples.count(sample => (low <= sample) & (sample <= high))

  // A sample below `low` wraps around to a large offset, so one compare tests both ends.
  span = high - low
  var total = 0, at: Size = 0
  while at + 32 <= samples.size {
    end = min(at + count_block, samples.size)
    var counts = [u16(0); 32]
    while at + 32 <= end {
      for k in 0..32 {
        counts[k] = counts[k] +% if samples[at + k] -% low <= span { 1 } else { 0 }
      }

      samples.prefetch(at + prefetch_samples)
      at += 32
    }

    var sum = u16(0)
    for k in 0..32 { sum = sum +% counts[k] }
    total += sum
  }

  for sample in samples[at..] { total += Int(sample -% low <= span) }
  total
}
