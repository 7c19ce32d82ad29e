// That any series of calls gives the bytes and levels that test/plain.stet does.
import random
import /quiet { Settings, Suppressor, WrongSize }
import /src/suppressor as suppressing
import /test/plain
import ./generators {
  random_board_settings, random_event, random_muted_settings, random_settings, shortened, with_room,
}

test "a series of events matches the plain version, byte for byte" (seed: Int) {
  var rng = random.new(seed)
  settings = random_settings(edit rng)
  var suppressor = Suppressor.new(settings)
  for _ in 0..3 {
    (number, samples) = (rng.next(), random_event(settings, edit rng))
    expect suppressor.suppress(number, samples).record == plain.suppress(settings, number, samples)
  }
}

test "the event that it was calibrated with matches the plain version" (seed: Int) {
  var rng = random.new(seed)
  settings = random_settings(edit rng)
  var suppressor = suppressing.with_sections_of(rng.between(1, settings.channels), settings)
  samples = random_event(settings, edit rng)
  suppressor.calibrate(samples)
  _ = suppressor.suppress(1, random_event(settings, edit rng))
  expect suppressor.suppress(2, samples).record
    == plain.suppress_calibrated(settings, 2, samples, samples)
}

test "any series of calls matches the plain version, in sections of any width" (seed: Int) {
  var rng = random.new(seed)
  compare_calls(shortened(random_settings(edit rng)), edit rng)
}

test "with boards, any series of calls matches the plain version" (seed: Int) {
  var rng = random.new(seed)
  compare_calls(random_board_settings(edit rng), edit rng)
}

test "with muted channels, any series of calls matches the plain version" (seed: Int) {
  var rng = random.new(seed)
  compare_calls(random_muted_settings(edit rng), edit rng)
}

type Call = suppress | calibrate | refused_event | refused_calibration

fn compare_calls(shape: Settings, edit rng: random.Rng) {
  room = if rng.chance(0.5) { 1 << 30 } else { rng.below(shape.channels * shape.ticks) }
  period = rng.between(1, 3)
  settings = Settings { ..with_room(shape, room), check_every: period }

  var suppressor = suppressing.with_sections_of(rng.between(1, settings.channels), settings)
  var calibration: List<u16>? = none, measured = List<u16>(), accepted = 0
  for _ in 0..8 {
    (number, samples) = (rng.next(), random_event(settings, edit rng))
    match if rng.chance(0.4) { Call.suppress } else { Call.all[rng.below(4)] } {
      :suppress => {
        measured = calibration else samples
        output = suppressor.suppress(number, samples)
        expect output.record == plain.suppress_calibrated(settings, number, samples, calibration)
        expect output.unsuppressed
          == if accepted % period == 0 {
            plain.unsuppressed(settings, number, samples, measured)
          } else {
            none
          }

        accepted += 1
      }
      :calibrate => {
        suppressor.calibrate(samples)
        calibration = samples
        measured = samples
      }
      :refused_event => expect suppressor.suppress(number, samples + [0]) fails WrongSize { .. }
      :refused_calibration => expect suppressor.calibrate(samples[1..]) fails WrongSize { .. }
    }

    if measured.is_empty() { continue }
    expect suppressor.levels.map(level => (level.baseline, level.noise))
      == plain.levels(settings, measured)
  }
}
