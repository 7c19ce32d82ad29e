// Lemmas and invariants for levels.stet. Nothing here is compiled.
part of levels

spec fn is_tally(above: Tally, waveform: [u16], low: u16) -> Bool {
  every k in 0..8 { above[k] == count_above(waveform, low + k) }
}

// Whether `update` has the tally that it will need for this waveform.
spec fn is_ready(above: Tally, guess: Level, waveform: [u16]) -> Bool {
  guess.noise > max_tallied_noise or is_tally(above, waveform, guess.lowest_tallied())
}

// Fewer samples are above each higher value, and none is above the highest.
spec fn falls(above: Tally, size: Int, low: u16) -> Bool {
  size
      >= above[0]
      >= above[1]
      >= above[2]
      >= above[3]
      >= above[4]
      >= above[5]
      >= above[6]
      >= above[7]
      >= 0
    and every k in 0..8 { low + k < max_sample or above[k] == 0 }
}

proof fn tally_falls(above: Tally, waveform: [u16], low: u16) {
  require is_tally(above, waveform, low)
  claim falls(above, waveform.size, low)
}

proof fn counts_agree(samples: [u16], value: Int) {
  claim count_within(samples, 0, value) + count_above(samples, value) == samples.size
  claim count_above(samples, value) >= count_above(samples, value + 1)
  claim if value < 0 { count_above(samples, value) == samples.size }
  claim if value >= max_sample { count_above(samples, value) == 0 }
}

proof fn compares_slices(
  height: u8,
  k: Int,
  lane: Int,
  ones: u64,
  twos: u64,
  fours: u64,
  eights: u64,
  wanted: u64,
) {
  require height <= 8, 0 <= k < 8, 0 <= lane < 64
  require has_bit(ones, lane) == (height & 1 != 0), has_bit(twos, lane) == (height & 2 != 0)
  require has_bit(fours, lane) == (height & 4 != 0), has_bit(eights, lane) == (height & 8 != 0)

  spec by_twos = majority(twos, zero_bits[1][k], ones & zero_bits[0][k])
  claim has_bit((eights | majority(fours, zero_bits[2][k], by_twos)) & wanted, lane)
    == (height > k and has_bit(wanted, lane)) by bits
}

proof fn counts_lanes(mask: u64, block: [u16], skipped: Int, value: Int) {
  require block.size == 64, 0 <= skipped < 64
  require every lane in 0..64 {
    has_bit(mask, lane) == (lane >= skipped and block[lane] > value)
  }

  claim mask.count_ones() == count_above(block[skipped..], value)

  counts_word(mask)
  prove every count in 0..65 {
    ones_below(mask, count) == count_above(block[skipped..max(count, skipped)], value)
  }
}

proof fn counts_near(samples: [u16], value: Int, reach: Int) {
  require 0 <= value <= max_sample

  spec near = count_near(samples, value, reach)
  claim near
    == if reach < 0 {
      0
    } else {
      count_above(samples, value - reach - 1) - count_above(samples, value + reach)
    }

  claim near == count_within(samples, max(value - reach, 0), min(value + reach, max_sample))
  claim if reach >= max_sample { near == samples.size }
}

// There's only one median, so any way of finding it finds that one.
proof fn finds_level(waveform: [u16], baseline: Int, reach: Int) {
  spec size = waveform.size

  require 0 <= baseline <= max_sample, 0 <= reach <= max_sample
  require 2 * count_above(waveform, baseline) <= size < 2 * count_above(waveform, baseline - 1)
  require 2 * count_near(waveform, baseline, reach - 1)
    < size
    <= 2 * count_near(waveform, baseline, reach)

  claim baseline_of(waveform) == baseline and median_deviation(waveform) == reach

  prove every value in 0..baseline { 2 * count_within(waveform, 0, value) < size }

  prove range_list(0, max_sample + 1)[baseline] == baseline
    and range_list(0, max_sample + 1)[reach] == reach
  prove every less in 0..reach { 2 * count_near(waveform, baseline, less) < size }
}
