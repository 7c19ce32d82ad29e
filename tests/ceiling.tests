// What `max_threshold` keeps, and that it limits the error. boards.tests and muting.tests have its
// worked cases with those settings.
import random
import /quiet { Audit, Band, Settings, audit }
import /test/plain
import ./generators {
  random_calibration, random_event, random_muted_settings, random_settings, with_random_room,
}
import ./helpers {
  Outcome, bare, expect_exact_values_and_shifts, flat_event, kept_ticks, suppress_in_each_width,
}

// Its baseline is 600, which is part of the way up the pulse.
const wide_pulse: List<u16> = [
  500, 500, 500, 500, 600, 700, 800, 900, 1000, 900, 800, 700, 600, 500, 500, 500,
]

test "a ceiling keeps a wide pulse that would hide below its own threshold" {
  unbounded = suppress_in_each_width(bare, wide_pulse).event
  expect unbounded.bands == [Band { baseline: 600, threshold: 742 }] and kept_ticks(unbounded) == []

  outcome = suppress_in_each_width(Settings { ..bare, max_threshold: 100 }, wide_pulse)
  expect outcome.event.bands == [Band { baseline: 600, threshold: 100 }]
  expect kept_ticks(outcome.event) == [(6, 11)] and outcome.record.size == 65
  expect audit(outcome.event, wide_pulse) == Audit { missed: 0, largest_left_out: 100 }
}

test "if a wide pulse moves the baseline by more than the ceiling, the quiet samples are kept too" {
  outcome = suppress_in_each_width(Settings { ..bare, max_threshold: 99 }, wide_pulse)
  expect kept_ticks(outcome.event) == [(0, 4), (5, 12), (13, 16)] and outcome.record.size == 88
  expect outcome.event.expand() == wide_pulse
}

test "an audit goes by the ceiling" {
  settings = Settings { ..bare, max_threshold: 100, polarity: :negative }
  event = suppress_in_each_width(settings, wide_pulse).event
  expect audit(event, wide_pulse) == Audit { missed: 5, largest_left_out: 400 }
}

test "a ceiling holds after calibration, in both records, and leaves the levels alone" {
  (max_threshold, threshold, kept, size) = each((100, 75, 0, 53), (30, 30, 1, 60))
  settings = Settings { ..bare, max_threshold: u16(max_threshold) }
  calibration = List.filled_by(16, tick => u16(if tick < 15 { 480 + 10 * (tick % 5) } else { 500 }))
  samples = flat_event(settings, [(0, 5, 531), (0, 9, 530)])

  Outcome { record, event, whole, levels } = suppress_in_each_width(settings, samples, calibration)
  expect event.bands == [Band { baseline: 500, threshold: u16(threshold) }]
  expect whole.bands == event.bands
  expect kept_ticks(event) == List.filled(kept, (5, 6)) and record.size == size
  expect (levels[0].baseline, levels[0].noise) == plain.level(calibration)
}

test "a ceiling that equals min_threshold is the threshold, whatever the noise" {
  settings = Settings { ..bare, min_threshold: 30, max_threshold: 30 }
  samples = each(flat_event(bare), wide_pulse)
  expect suppress_in_each_width(settings, samples).event.bands[0].threshold == 30
}

test "a channel with no loss expands to within the ceiling, whatever its levels" (seed: Int) {
  var rng = random.new(seed)
  expect_error_within_ceiling(with_random_room(random_settings(edit rng), 3, edit rng), edit rng)
}

test "with muted channels, kept samples are exact, and the ceiling still limits the error" (
  seed: Int,
) {
  var rng = random.new(seed)
  shape = with_random_room(random_muted_settings(edit rng), 6, edit rng)
  expect_error_within_ceiling(shape, edit rng)
}

// Suppresses a random event with both polarities and a random ceiling.
fn expect_error_within_ceiling(shape: Settings, edit rng: random.Rng) {
  max_threshold = shape.min_threshold + u16(rng.below(1 << rng.below(16)))
  settings = Settings { ..shape, max_threshold, polarity: :both }
  samples = random_event(settings, edit rng)
  event = suppress_in_each_width(settings, samples, random_calibration(settings, edit rng)).event
  expect_exact_values_and_shifts(settings, event, samples)
  for position, value in event.expand() {
    if event.loss.channels.has(position / settings.ticks) { continue }
    expect (Int(value) - samples[position]).abs() <= max_threshold
  }
}
