// Lemmas and invariants for levels.stet. Nothing here is compiled.
part of levels

spec fn is_tally(above: Tally, waveform: [u16], low: u16) -> Bool {
  every k in 0..8 { above[k] == count_above(waveform, low + k) }
}

// Whether `update` has the tally that it will need for this waveform.
spec fn is_ready(above: Tally, guess: Level, waveform: [u16]) -> Bool {
  guess.noise > max_tallied_noise or is_tally(above, waveform, guess.lowest_tallied())
}

// Fewer samples are above each higher value, and none is above the highest.
spec fn falls(above: Tally, size: Int, low: u16) -> Bool {
  size
      >= above[0]
      >= above[1]
      >= above[2]
      >= above[3]
      >= above[4]
      >= above[5]
      >= above[6]
      >= above[7]
      >= 0
    and every k in 0..8 { low + k < max_sample or above[k] == 0 }
}

proof fn tally_falls(above: Tally, waveform: [u16], low: u16) {
  require is_tally(above, waveform, low)
  claim falls(above, waveform.size, low)
}

proof fn counts_agree(samples: [u16], value: Int) {
  claim count_within(samples, 0, value) + count_above(samples, value) == samples.size
  claim count_above(samples, value) >= count_above(samples, value + 1)
  claim if value < 0 { count_above(samples, value) == samples.size }
  claim if value >= max_sample { count_above(samples, value) == 0 }
}

proof fn compares_slices(
  height: u8,
  k: Int,
  lane: Int,
  ones: u64,
  twos: u64,
  fours: u64,
  eights: u64,
  wanted: u64,
) {
  require height <= 8, 0 <= k < 8, 0 <= lane < 64
  require has_bit(ones, lane) == (height & 1 != 0), has_bit(twos, lane) == (height & 2 != 0)
  require has_bit(fours, lane) == (height & 4 != 0), has_bit(eights, lane) == (height & 8 != 0)

  spec by_twos = majority(twos, zero_bits[1][k], ones & zero_bits[0][k])
  claim has_bit((eights | majority(fours, zero_bits[2][k], by_twos)) & wanted, lane)
    == (height > k and has_bit(wanted, lane)) by bits
}

proof fn counts_lanes(mask: u64, block: [u16], skipped: Int, value: Int) {
  require block.size == 64, 0 <= skipped < 64
  require every lane in 0..64 {
    has_bit(mask, lane) == (lane >= skipped and block[lane] > value)
  }

  claim mask.count_ones() == count_above(block[skipped..], value)

  counts_word(mask)
  prove every count in 0..65 {
    ones_below(mask, count) == count_above(block[skipped..max(count, skipped)], value)
  }
}

proof fn counts_near(samples: [u16], value: Int, reach: Int) {
  require 0 <= value <= max_sample

  spec near = count_near(samples, value, reach)
  claim near
    == if reach < 0 {
      0
    } else {
      count_above(samples, value - reach - 1) - count_above(samples, value + reach)
    }

  claim near == count_within(samples, max(value - reach, 0), min(value + reach, max_sample))
  claim if reach >= max_sample { near == samples.size }
}

// There's only one median, so any way of finding it finds that one.
proof fn finds_level(waveform: [u16], baseline: Int, reach: Int) {
  spec size = waveform.size

  require 0 <= baseline <= max_sample, 0 <= reach <= max_sample
  require 2 * count_above(waveform, baseline) <= size < 2 * count_above(waveform, baseline - 1)
  require 2 * count_near(waveform, baseline, reach - 1)
    < size
    <= 2 * count_near(waveform, baseline, reach)

  claim baseline_of(waveform) == baseline and median_deviation(waveform) == reach

  prove every value in 0..baseline { 2 * count_within(waveform, 0, value) < size }

  prove range_list(0, max_sample + 1)[baseline] == baseline
    and range_list(0, max_sample + 1)[reach] == reach
  prove every less in 0..reach { 2 * count_near(waveform, baseline, less) < size }
}

spec fn is_median(value: Int, waveform: [u16]) -> Bool {
  2 * count_above(waveform, value) <= waveform.size < 2 * count_above(waveform, value - 1)
}

proof fn finds_baseline(waveform: [u16], baseline: Int) {
  require 0 <= baseline <= max_sample, is_median(baseline, waveform)
  claim baseline_of(waveform) == baseline

  prove range_list(0, max_sample + 1)[baseline] == baseline
}

proof fn baseline_is_median(waveform: [u16]) {
  require waveform.size > 0
  claim 0 <= baseline_of(waveform) <= max_sample and is_median(baseline_of(waveform), waveform)

  (values, baseline) = (range_list(0, max_sample + 1), baseline_of(waveform))
  prove if baseline > 0 { values[baseline - 1] == baseline - 1 }
}

// If the median were beyond the threshold, half of the samples would be.
pub proof fn median_is_not_ignored(waveform: [u16], band: hits.Band, polarity: hits.Polarity) {
  require not hits.is_half_ignored(waveform, [], band, polarity)
  claim not hits.is_ignored(baseline_of(waveform) - band.baseline, band.threshold, polarity)

  baseline_is_median(waveform)
  counts_ignored(waveform.size, waveform, band, polarity, baseline_of(waveform))
}

proof fn counts_ignored(
  end: Int,
  waveform: [u16],
  band: hits.Band,
  polarity: hits.Polarity,
  value: Int,
) {
  require 0 <= end <= waveform.size
  claim if hits.is_ignored(value - band.baseline, band.threshold, polarity) {
    hits.Signal { waveform, shifts: [], band, polarity }.count_ignored(end)
      >= if polarity is :positive {
        end - count_above(waveform[..end], value)
      } else {
        count_above(waveform[..end], value - 1)
      }
  }

  decreases end

  if end > 0 { counts_ignored(end - 1, waveform, band, polarity, value) }
}

spec fn are_sizes(sizes: [u16], waveform: [u16], shifts: [i8], baseline: Int) -> Bool {
  sizes.size <= min(waveform.size, shifts.size) and every tick, size in sizes {
    size == min(hits.size_of_height(waveform[tick], baseline, shifts[tick]), max_sample)
  }
}

// Below 65,535, it makes no difference that sizes stop there.
proof fn counts_sizes(sizes: [u16], exact: [Int], reach: Int) {
  require sizes.size == exact.size, reach < max_sample
  require every tick, size in sizes { size == min(exact[tick], max_sample) }
  claim count_within(sizes, 0, reach) == count_sizes(exact, reach)
  decreases sizes.size

  if sizes.size > 0 {
    counts_sizes(sizes[..sizes.size - 1], exact[..sizes.size - 1], reach)
  }
}

// Every sample on the baseline's shorter side has a height of under 65,535.
proof fn one_side_is_near(sizes: [u16], waveform: [u16], shifts: [i8], baseline: Int) {
  require 0 <= baseline <= max_sample, sizes.size == waveform.size
  require are_sizes(sizes, waveform, shifts, baseline)
  claim count_within(sizes, 0, max_sample - 1)
    >= if baseline < 32_768 {
      waveform.size - count_above(waveform, baseline)
    } else {
      count_above(waveform, baseline - 1)
    }

  decreases sizes.size

  if sizes.size > 0 {
    one_side_is_near(sizes[..sizes.size - 1], waveform[..sizes.size - 1], shifts, baseline)
  }
}

proof fn finds_shifted_noise(waveform: [u16], shifts: [i8], sizes: [u16], median: Median) {
  spec (count, value) = (waveform.size, Int(median.value))

  require sizes.size == count, are_sizes(sizes, waveform, shifts, baseline_of(waveform))
  require median.below == count_within(sizes, 0, value - 1)
  require median.at_most == count_within(sizes, 0, value)
  require 2 * median.below < count <= 2 * median.at_most

  claim identical(
    shifted_noise_of(waveform, shifts),
    noise_for(value, median.below, median.at_most, count),
  )

  exact = height_sizes(waveform, shifts)
  baseline_is_median(waveform)
  one_side_is_near(sizes, waveform, shifts, baseline_of(waveform))

  // So the median is among the sizes that are exact.
  prove value < max_sample
  counts_sizes(sizes, exact, value)
  counts_sizes(sizes, exact, value - 1)
  prove every less in 0..value { 2 * count_sizes(exact, less) < count }
  prove range_list(0, hits.max_height + 1)[value] == value
}
