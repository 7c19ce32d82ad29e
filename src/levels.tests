import random
import /test/plain

fn gaussian(baseline: F64, sigma: F64) -> List<u16> {
  var rng = random.new(1)
  List.filled_by(4000, _ => u16((baseline + sigma * rng.normal()).round().to_int_clamped(0, 4095)))
}

fn estimate(waveform: [u16], guess: Level = unknown) -> Level {
  var found = [guess], tallies = [[0; 8]; max_batch]
  update(waveform, u32(waveform.size), edit found, edit tallies)
  found[0]
}

test "a level, worked by hand" {
  // The deviations are 0, 1, 1, 2 and 890. Half of five is three quarters of the way through the
  // 1s.
  expect estimate([10, 9, 900, 11, 8]) == Level { baseline: 10, noise: 1.4826 * 1.25 }
}

test "a flat channel has the noise of the ADC's rounding" {
  flat = each(u16(0), 700, 65_535)
  expect estimate(List.filled(100, flat)) == Level { baseline: flat, noise: 1.4826 * 0.25 }
}

test "Gaussian noise is measured to a tenth, even when it's about one count" {
  sigma = each(1.0, 1.7, 2.5, 12.0)
  level = estimate(gaussian(900.0, sigma))
  expect level.baseline == 900

  // Rounding to whole counts adds a variance of 1/12 to the samples.
  expect (level.noise / (sigma * sigma + 1.0 / 12.0).sqrt() - 1.0).abs() < 0.1
}

test "a large pulse barely moves the level" {
  var waveform = gaussian(900.0, 3.0)
  waveform[1000..1200].fill(4095)
  level = estimate(waveform)
  expect level.baseline == 900
  expect 2.8 < level.noise < 3.5
}

test "any guess gives the plain version's level" (first: u16, rest: List<u16>, guess: Level) {
  waveform = [first] + rest
  level = estimate(waveform, guess)
  expect (level.baseline, level.noise) == plain.level(waveform)
}

test "so does a waveform of several vectors" (seed: Int, size: u8, spread: u16, guess: Level) {
  var rng = random.new(seed)
  low = rng.between(0, max_sample - spread)
  waveform = List.filled_by(Int(size) + 1, _ => u16(low + rng.below(Int(spread) + 1)))
  level = estimate(waveform, guess)
  expect (level.baseline, level.noise) == plain.level(waveform)
}

test "so does a quiet waveform near the guess, even at the ends of the range" (seed: Int) {
  var rng = random.new(seed)
  spread = rng.between(1, 12)
  low = [0, 1, 500, max_sample - spread][rng.below(4)]
  size = [1, 2, 63, 64, 65, 127, 128, 200][rng.below(8)]
  waveform = List.filled_by(size, _ => {
    u16(if rng.chance(0.1) { rng.below(65_536) } else { low + rng.below(spread + 1) })
  })

  for baseline in max(low - 6, 0)..=min(low + spread + 6, max_sample) {
    level = estimate(waveform, Level { baseline: u16(baseline), noise: 2.0 })
    expect (level.baseline, level.noise) == plain.level(waveform)
  }
}

test "one tally is enough for up to three counts of noise, and a drift of one" {
  waveform = gaussian(900.0, each(0.0, 1.0, 2.0, 3.0))
  low = Level { baseline: each(u16(899), 900, 901), noise: 0.0 }.lowest_tallied()
  level = solve(tally(waveform, low), low, waveform.size) else panic("it wasn't")
  expect (level.baseline, level.noise) == plain.level(waveform)
}

test "a count doesn't wrap in a waveform of more than 65,535 ticks" {
  expect count_between(List.filled(140_001, u16(7)), 7, 7) == 140_001
}

fn estimate_shifted(waveform: [u16], shifts: [i8], guess: Level = unknown) -> Level {
  var sizes = List.filled(waveform.size, u16(0))
  measure_heights(waveform, shifts, find_baseline(waveform, guess.baseline), guess, edit sizes)
}

test "noise that the shifts account for isn't the channel's" {
  expect estimate_shifted([480, 490, 500, 510, 520], [-20, -10, 0, 10, 20])
    == Level { baseline: 500, noise: 1.4826 * 0.25 }
}

test "a height over 65,535 doesn't wrap into a small one" {
  expect estimate_shifted([0, 65_535], [-5, -1]) == Level { baseline: 0, noise: 1.4826 * 5.5 }
}

test "any shifts give the plain version's level" (part: List<(u16, i8)>, guess: Level) {
  pairs = [(u16(500), i8(0))] + part.repeat(each(1, 16))
  (waveform, shifts) = (pairs.map(pair => pair.0), pairs.map(pair => pair.1))
  level = estimate_shifted(waveform, shifts, guess)
  expect (level.baseline, level.noise)
    == plain.shifted_level(waveform, shifts.map(shift => Int(shift)))
}
