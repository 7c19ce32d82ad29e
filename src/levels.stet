// Estimates a channel's quiet level and noise.
//
// Both come from medians, which pulses barely move as long as they fill a small part of the
// waveform. A median is found without sorting, by counting the samples in a range with vector
// compares. One pass finds both, if the channel has little noise and its baseline has barely moved.
part proofs/levels

import masks
import ./bits { counts_word, ones_below }
import ./boards { Readout, Shifts }
import ./hits { max_sample, prefetch_samples, waveform_of }

// Gaussian noise has a standard deviation of this many times its median absolute deviation.
const sigmas_per_median = 1.4826

const max_ticks = (1 << 32) - 1

// `baseline` is the median sample, or the lower of the middle two. `noise` estimates the standard
// deviation of the quiet samples, in ADC counts.
pub data Level { baseline: u16, noise: F64 } where 0.0 <= noise <= 100_000.0

pub const unknown = Level { baseline: 0, noise: 0.0 }

// A median, with how many items are less than it, and how many are at most it.
type Median { value: u16, below: Int, at_most: Int }

// `update` takes up to this many channels at a time.
pub const max_batch = 16

// How many of a waveform's samples are above each of eight values around its last baseline.
pub type Tally = [Int; 8]

// Eight values are enough for a median deviation of up to 2, which is a noise of up to 3.7.
const max_tallied_noise = 3.8

// Sets the levels of some adjacent channels. Their old levels only change how long this takes, and
// `tallies` is scratch space.
internal simd fn update(
  waveforms: [u16],
  ticks: u32,
  edit levels: [Level],
  edit tallies: [Tally; max_batch],
) {
  require ticks > 0, levels.size <= max_batch
  proved require levels.size * ticks <= waveforms.size
  claim never panics
  claim every index, level in levels {
    is_level_of(level, waveforms[index * ticks..(index + 1) * ticks])
  }

  for index, level in levels {
    invariant every earlier in 0..index {
      is_ready(tallies[earlier], levels[earlier], waveforms[earlier * ticks..(earlier + 1) * ticks])
    }

    if level.noise > max_tallied_noise { continue }
    tallies[index] = tally(waveforms.chunk(index, ticks), level.lowest_tallied())
  }

  // Each channel's arithmetic is one long chain. In a loop of their own, several chains overlap.
  for index, edit level in levels {
    invariant every earlier in 0..index {
      is_level_of(levels[earlier], waveforms[earlier * ticks..(earlier + 1) * ticks])
    }

    invariant every later in index..levels.size {
      is_ready(tallies[later], levels[later], waveforms[later * ticks..(later + 1) * ticks])
    }

    proof if level.noise <= max_tallied_noise {
      tally_falls(
        tallies[index],
        waveforms[index * ticks..(index + 1) * ticks],
        level.lowest_tallied(),
      )
    }

    if level.noise > max_tallied_noise {
      level = search(waveforms.chunk(index, ticks), level)
    } else if solve(tallies[index], level.lowest_tallied(), ticks) is some(found) {
      level = found
    } else {
      waveform = waveforms.chunk(index, ticks)
      level = search(waveform, better_guess(tallies[index], waveform, level))
    }
  }
}

// With `saturating_sub` here, the compiler would subtract the result in 64-bit lanes.
fn Level.lowest_tallied(self) -> u16 { @baseline - min(@baseline, 4) }

inline fn tally(waveform: [u16], low: u16) -> Tally {
  claim is_tally(result, waveform, low)

  size = waveform.size
  var above = [0; 8], at: Size = 0
  while at + 64 <= size {
    invariant at <= size and is_tally(above, waveform[..at], low)

    tally_block(waveform[at..at + 64], low, skipped: 0, edit above)
    waveform.prefetch(at + prefetch_samples)
    waveform.prefetch(at + prefetch_samples + 32)
    at += 64
  }

  if size < 64 {
    var padded = [u16(0); 64]
    padded[..size].copy_from(waveform)
    tally_block(padded, low, skipped: 0, edit above)
  } else if at < size {
    tally_block(waveform[size - 64..], low, skipped: at + 64 - size, edit above)
  }

  above
}

// Lane k of row j is all ones if bit j of k is zero.
const zero_bits: [[u64; 8]; 3] = build_zero_bits()

fn build_zero_bits() -> [[u64; 8]; 3] {
  var rows = [[u64(0); 8]; 3]
  for j in 0..3 {
    for k in 0..8 { rows[j][k] = u64((k >> j) & 1) -% 1 }
  }

  rows
}

// Counts all but the first `skipped` samples. Each one's height above `low` is sliced into
// four masks, one for each bit. Lane k then compares all 64 heights with k at once, from the lowest
// bit up. So a lane ends up with a whole count, and the lanes never have to be added together.
inline fn tally_block(block: [u16], low: u16, skipped: masks.Lane64, edit above: [Int; 8]) {
  require block.size == 64
  proved require every count in above { 0 <= count <= 1 << 56 }
  claim every k in 0..8 {
    above[k] == (old above)[k] + count_above(block[skipped..], low + k)
  }

  wanted = u64.max_value() <<% skipped
  var heights = [u8(0); 64]
  for k in 0..64 { heights[k] = u8(min(block[k].saturating_sub(low), 8)) }
  ones = masks.bitmask_x64(k => heights[k] & 1 != 0)
  twos = masks.bitmask_x64(k => heights[k] & 2 != 0)
  fours = masks.bitmask_x64(k => heights[k] & 4 != 0)
  eights = masks.bitmask_x64(k => heights[k] & 8 != 0)
  for k in 0..8 {
    by_twos = majority(twos, zero_bits[1][k], ones & zero_bits[0][k])
    is_higher = eights | majority(fours, zero_bits[2][k], by_twos)
    prove every lane in 0..64 {
      has_bit(is_higher & wanted, lane) == (lane >= skipped and block[lane] > low + k)
    } by {
      compares_slices(heights[lane], k, lane, ones, twos, fours, eights, wanted)
    }

    proof counts_lanes(is_higher & wanted, block, skipped, low + k)

    // A count is at most the waveform's size, so it can't wrap.
    above[k] = above[k] +% (is_higher & wanted).count_ones()
  }
}

inline fn majority(a: u64, b: u64, c: u64) -> u64 { (a & c) | (b & (a | c)) }

// Returns the level of a waveform of `size` samples, from its tally of the values from `low` on.
// Returns none if the level depends on other values.
inline fn solve(above: Tally, low: u16, size: Size) -> Level? {
  proved require 0 < size <= max_ticks, falls(above, size, low)
  claim never panics
  claim every waveform: List<u16> {
    if result is some(level) and waveform.size == size and is_tally(above, waveform, low) {
      is_level_of(level, waveform)
    }
  }

  // This is how many of the eight values are below the median.
  middle = 3 + Int(above[3] > size / 2) + Int(above[4] > size / 2)
  if above[2] <= size / 2 or above[5] > size / 2 { return none }

  // These are the numbers of samples that are at most 0, 1 and 2 from the median.
  equal = above[middle - 1] - above[middle]
  within_one = above[middle - 2] - above[middle + 1]
  within_two = above[middle - 3] - above[middle + 2]
  half = size.ceil_div(2)
  if within_two < half { return none }

  value = Int(equal < half) + Int(within_one < half)
  at_most = above[middle - 1 - value] - above[middle + value]
  below = max(above[middle - value] - above[middle - 1 + value], 0)  // None are below 0.
  deviation = Median { value: u16(value), below, at_most }
  prove every waveform: List<u16> {
    if waveform.size == size and is_tally(above, waveform, low) {
      identical(noise_of(waveform), noise_for(value, below, at_most, size))
        and baseline_of(waveform) == low + middle
    }
  } by {
    if waveform.size == size and is_tally(above, waveform, low) {
      counts_near(waveform, low + middle, value)
      counts_near(waveform, low + middle, value - 1)
      prove at_most == count_near(waveform, low + middle, value)
      finds_level(waveform, low + middle, value)
    }
  }

  Level { baseline: low + u16(middle), noise: sigmas_per_median * interpolate(deviation, size) }
}

// If no sample is near the old baseline, as in a first event, almost any sample is a better guess.
fn better_guess(above: Tally, waveform: [u16], guess: Level) -> Level {
  if above[0] == above[7] { Level { ..guess, baseline: waveform[0] } } else { guess }
}

// Finds any level. From a good guess, each median takes two passes.
simd fn search(waveform: [u16], guess: Level) -> Level {
  proved require 0 < waveform.size <= max_ticks
  claim never panics
  claim is_level_of(result, waveform)

  size = waveform.size
  baseline = find_baseline(waveform, guess.baseline)
  deviation = find_median(size, guess.likely_deviation(), reach => {
    count_between(waveform, baseline.saturating_sub(reach), baseline.saturating_add(reach))
  })

  proof counts_near(waveform, baseline, deviation.value)
  proof counts_near(waveform, baseline, deviation.value - 1)
  prove deviation.at_most == count_near(waveform, baseline, deviation.value)
  prove deviation.below == count_near(waveform, baseline, deviation.value - 1)
  proof finds_level(waveform, baseline, deviation.value)
  level_from(baseline, deviation, size)
}

inline fn find_baseline(waveform: [u16], guess: u16) -> u16 {
  proved require 0 < waveform.size <= max_ticks
  claim never panics
  claim result == baseline_of(waveform) and is_median(result, waveform)

  baseline = find_median(waveform.size, guess, value => count_between(waveform, 0, value)).value
  proof counts_agree(waveform, baseline)
  proof counts_agree(waveform, baseline - 1)
  proof finds_baseline(waveform, baseline)
  baseline
}

inline fn Level.likely_deviation(self) -> u16 {
  u16((@noise / sigmas_per_median + 0.5).to_int_clamped(0, max_sample))
}

// With boards, a core is given about this many samples to measure at a time.
const measured_at_once = 128 * 1024

// Sets the levels and the shifts of an event that has boards. The shifts need every baseline, and
// the noise needs the shifts, so this takes three passes.
internal fn update_with_boards(samples: [u16], edit levels: [Level], edit shifts: Shifts) {
  proved require shifts.boards is not none, levels.size == shifts.channels
  proved require samples.size == shifts.channels * shifts.ticks
  claim never panics
  claim shifts.are_of(readout_of(levels, shifts.ticks, samples))
  claim are_shifted_levels(levels, shifts, samples)

  ticks = shifts.ticks
  width = measured_at_once.ceil_div(ticks)
  var baselines = levels.map(level => level.baseline)
  baselines.parallel_chunks(width, (first, edit part) => {
    invariant every channel, baseline in baselines {
      channel >= first or baseline == baseline_of(waveform_of(channel, ticks, samples))
    }

    update_baselines(samples, ticks, first, edit part)
  })

  shifts.update(baselines, samples)
  levels.parallel_chunks(width, (first, edit part) => {
    invariant every channel, level in levels {
      channel >= first
        or is_shifted_level_of(level, waveform_of(channel, ticks, samples), shifts.row(channel))
    }

    update_from_heights(samples, shifts, baselines, first, edit part)
  })
}

// Sets the baselines of the channels from `first` on.
simd fn update_baselines(samples: [u16], ticks: Size, first: Size, edit baselines: [u16]) {
  proved require 0 < ticks <= max_ticks, (first + baselines.size) * ticks <= samples.size
  claim never panics
  claim every k, baseline in baselines {
    baseline == baseline_of(waveform_of(first + k, ticks, samples))
  }

  for k, edit baseline in baselines {
    baseline = find_baseline(samples.chunk(first + k, ticks), baseline)
  }
}

// Sets the levels of the channels from `first` on.
simd fn update_from_heights(
  samples: [u16],
  shifts: Shifts,
  baselines: [u16],
  first: Size,
  edit levels: [Level],
) {
  spec ticks = shifts.ticks
  proved require shifts.boards is not none, samples.size == shifts.channels * ticks
  proved require first + levels.size <= baselines.size == shifts.channels
  proved require every channel, baseline in baselines {
    baseline == baseline_of(waveform_of(channel, ticks, samples))
  }

  claim never panics
  claim every k, level in levels {
    is_shifted_level_of(level, waveform_of(first + k, ticks, samples), shifts.row(first + k))
  }

  var sizes = List.filled(shifts.ticks, u16(0))
  for k, edit level in levels {
    channel = first + k
    waveform = samples.chunk(channel, shifts.ticks)
    level = measure_heights(waveform, shifts.of(channel), baselines[channel], level, edit sizes)
  }
}

// Returns the level of a channel on a board, whose noise comes from the sizes of its heights.
// `guess` only changes how long this takes, and `sizes` is scratch space.
inline fn measure_heights(
  waveform: [u16],
  shifts: [i8],
  baseline: u16,
  guess: Level,
  edit sizes: [u16],
) -> Level {
  proved require 0 < waveform.size <= max_ticks, waveform.size == shifts.size == sizes.size
  proved require baseline == baseline_of(waveform)
  claim never panics
  claim is_shifted_level_of(result, waveform, shifts)

  find_sizes(waveform, shifts, baseline, edit sizes)
  deviation = find_median_size(sizes, guess.likely_deviation())
  proof finds_shifted_noise(waveform, shifts, sizes, deviation)
  level_from(baseline, deviation, sizes.size)
}

inline fn find_median_size(sizes: [u16], guess: u16) -> Median {
  proved require 0 < sizes.size <= max_ticks
  claim never panics
  claim result.below == count_within(sizes, 0, result.value - 1)
  claim result.at_most == count_within(sizes, 0, result.value)
  claim 0 <= 2 * result.below < sizes.size <= 2 * result.at_most and result.at_most <= sizes.size

  // The search takes the counts at the two ends for granted.
  prove count_within(sizes, 0, -1) == 0 and count_within(sizes, 0, max_sample) == sizes.size
  find_median(sizes.size, guess, reach => count_between(sizes, 0, reach))
}

inline fn find_sizes(waveform: [u16], shifts: [i8], baseline: u16, edit sizes: [u16]) {
  proved require waveform.size == shifts.size == sizes.size
  claim never panics
  claim are_sizes(sizes, waveform, shifts, baseline)

  var at: Size = 0
  while at + 64 <= waveform.size {
    (block, own_shifts) = (waveform[at..at + 64], shifts[at..at + 64])
    var found = [u16(0); 64]
    for k in 0..64 { found[k] = size_of(block[k], baseline, own_shifts[k]) }
    sizes[at..at + 64].copy_from(found)
    waveform.prefetch(at + prefetch_samples)
    waveform.prefetch(at + prefetch_samples + 32)
    at += 64
  }

  for tick in at..waveform.size {
    sizes[tick] = size_of(waveform[tick], baseline, shifts[tick])
  }
}

// Returns the size of a height, or 65,535 if it's more. Half of a waveform is always within 32,767
// of its median, so that makes no difference to the noise.
inline fn size_of(sample: u16, baseline: u16, shift: i8) -> u16 {
  claim result == min(hits.size_of_height(sample, baseline, shift), max_sample)

  above = sample.saturating_sub(baseline).saturating_add(u16(max(-i16(shift), 0)))
  below = baseline.saturating_sub(sample).saturating_add(u16(max(i16(shift), 0)))
  max(above, below) - min(above, below)
}

inline fn level_from(baseline: u16, deviation: Median, size: Size) -> Level {
  proved require 0 <= 2 * deviation.below < size <= 2 * deviation.at_most,
    deviation.at_most <= size <= max_ticks
  claim never panics
  claim result.baseline == baseline
  claim identical(
    result.noise,
    noise_for(deviation.value, deviation.below, deviation.at_most, size),
  )

  Level { baseline, noise: sigmas_per_median * interpolate(deviation, size) }
}

// Noise is often only a count or two, so a whole number would be far too coarse. This treats the
// deviations that equal the median as spread evenly over the values that round to it.
fn interpolate(median: Median, size: Size) -> F64 {
  proved require 0 <= 2 * median.below < size <= 2 * median.at_most,
    median.at_most <= size <= max_ticks
  claim 0.0 <= result <= 65_536.0
  claim identical(
    sigmas_per_median * result,
    noise_for(median.value, median.below, median.at_most, size),
  )

  share = (F64(size) / 2.0 - F64(median.below)) / F64(median.at_most - median.below)
  if median.value == 0 { share / 2.0 } else { F64(median.value) - 0.5 + share }
}

// Returns the least value that half of the items are at most. It takes growing steps away from the
// guess until it has passed the median, and then bisects.
inline fn find_median(size: Size, guess: u16, count_at_most: fn(u16) -> Int) -> Median {
  proved require 0 < size <= max_ticks

  var low = -1, below = 0
  var high = max_sample, at_most: Int = size
  var probe = Int(guess), step = 1
  while high - low > 1 {
    invariant -1 <= low < high <= max_sample and 2 * below < size <= 2 * at_most
    invariant below == if low == -1 { 0 } else { count_at_most(u16(low)) }
    invariant at_most == if high == max_sample { Int(size) } else { count_at_most(u16(high)) }
    invariant 1 <= step <= max_sample + 1 and -2 * max_sample <= probe <= 3 * max_sample
    decreases high - low

    if not (low < probe < high) { probe = (low + high + 1) / 2 }
    count = count_at_most(u16(probe))
    if 2 * count >= size {
      (high, at_most, probe) = (probe, count, probe - step)
    } else {
      (low, below, probe) = (probe, count, probe + step)
    }

    // A step of this size already passes either end.
    step = min(2 * step, max_sample + 1)
  }

  Median { value: u16(high), below, at_most }
}

// The lanes' counts are added up after this many samples, so that their sum fits in 16 bits.
const count_block = 32 * 2047

inline fn count_between(samples: [u16], low: u16, high: u16) -> Int {
  require low <= high
  claim never panics
  claim result == count_within(samples, low, high)

  // A sample below `low` wraps around to a large offset, so one compare tests both ends.
  span = high - low
  var total = 0, at: Size = 0
  while at + 32 <= samples.size {
    invariant at <= samples.size and total == count_within(samples[..at], low, high)
    decreases samples.size - at

    end = min(at + count_block, samples.size)
    var counts = [u16(0); 32]
    spec start = at
    while at + 32 <= end {
      invariant start <= at <= end and counts.sum() == count_within(samples[start..at], low, high)

      for k in 0..32 {
        invariant counts.sum() == count_within(samples[start..at + k], low, high)

        counts[k] = counts[k] +% if samples[at + k] -% low <= span { 1 } else { 0 }
      }

      samples.prefetch(at + prefetch_samples)
      at += 32
    }

    var sum = u16(0)
    for k in 0..32 {
      invariant sum == counts[..k].sum()

      sum = sum +% counts[k]
    }

    total += sum
  }

  for sample in samples[at..] { total += Int(sample -% low <= span) }

  total
}

// A level depends on nothing but its waveform, whatever was guessed on the way to it.
pub spec fn is_level_of(level: Level, waveform: [u16]) -> Bool {
  level.baseline == baseline_of(waveform) and identical(level.noise, noise_of(waveform))
}

// The least value that half of the samples are at most.
pub spec fn baseline_of(waveform: [u16]) -> Int {
  values = range_list(0, max_sample + 1)
  values.find_where(value => 2 * count_within(waveform, 0, value) >= waveform.size) else 0
}

pub spec fn noise_of(waveform: [u16]) -> F64 {
  (baseline, reach) = (baseline_of(waveform), median_deviation(waveform))
  below = count_near(waveform, baseline, reach - 1)
  noise_for(reach, below, count_near(waveform, baseline, reach), waveform.size)
}

// The least distance from the baseline that half of the samples are within.
spec fn median_deviation(waveform: [u16]) -> Int {
  (reaches, baseline) = (range_list(0, max_sample + 1), baseline_of(waveform))
  reaches.find_where(reach => 2 * count_near(waveform, baseline, reach) >= waveform.size) else 0
}

// The same for a channel on a board, whose noise goes by the sizes of its heights.
pub spec fn is_shifted_level_of(level: Level, waveform: [u16], shifts: [i8]) -> Bool {
  level.baseline == baseline_of(waveform)
    and identical(level.noise, shifted_noise_of(waveform, shifts))
}

spec fn shifted_noise_of(waveform: [u16], shifts: [i8]) -> F64 {
  opaque
  (sizes, reaches) = (height_sizes(waveform, shifts), range_list(0, hits.max_height + 1))
  median = reaches.find_where(reach => 2 * count_sizes(sizes, reach) >= sizes.size) else 0
  noise_for(median, count_sizes(sizes, median - 1), count_sizes(sizes, median), sizes.size)
}

spec fn height_sizes(waveform: [u16], shifts: [i8]) -> List<Int> {
  baseline = baseline_of(waveform)
  range_list(0, waveform.size).map(tick => {
    hits.size_of_height(waveform.get(tick) else 0, baseline, shifts.get(tick) else 0)
  })
}

spec fn count_sizes(sizes: [Int], reach: Int) -> Int { sizes.count(size => size <= reach) }

// Whether these are the levels of an event that has these shifts.
pub spec fn are_shifted_levels(levels: [Level], shifts: Shifts, samples: [u16]) -> Bool {
  every channel, level in levels {
    is_shifted_level_of(level, waveform_of(channel, shifts.ticks, samples), shifts.row(channel))
  }
}

pub spec fn readout_of(levels: [Level], ticks: Int, samples: [u16]) -> Readout {
  Readout { ticks, baselines: levels.map(level => level.baseline), samples }
}

spec fn noise_for(deviation: Int, below: Int, at_most: Int, size: Int) -> F64 {
  if not (0 <= deviation <= max_sample and 0 <= below < at_most <= size <= max_ticks) { return 0.0 }
  share = (F64(size) / 2.0 - F64(below)) / F64(at_most - below)
  1.4826 * if deviation == 0 { share / 2.0 } else { F64(deviation) - 0.5 + share }
}

spec fn count_near(samples: [u16], value: Int, reach: Int) -> Int {
  count_within(samples, value - reach, value + reach)
}

spec fn count_above(samples: [u16], value: Int) -> Int { samples.count(sample => sample > value) }

spec fn count_within(samples: [u16], low: Int, high: Int) -> Int {
  samples.count(sample => low <= sample <= high)
}
