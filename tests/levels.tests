// What calibration changes, and the limits of measuring levels that README.md warns of.
import random
import /quiet { Audit, Extent, Loss, Settings, Suppressor, WrongSize, audit, read }
import ./helpers {
  along, bare, flat_event, kept_channels, kept_count, kept_ticks, small, suppress_in_each_width,
  unlimited,
}

test "calibration keeps a pulse that fills its whole waveform" {
  samples = flat_event(small, along(channel: 2, 4095))
  var suppressor = Suppressor.new(small)
  expect suppressor.calibrate([]) fails WrongSize { expected: 80, found: 0 }
  expect kept_count(read(suppressor.suppress(1, samples).record)) == 0
  expect suppressor.levels[2].baseline == 4095

  suppressor.calibrate(flat_event(small))
  event = read(suppressor.suppress(2, samples).record)
  expect kept_count(event) == 3 * small.ticks and event.expand() == samples
  expect suppressor.levels[2].baseline == 500

  suppressor.calibrate(samples)
  expect suppressor.levels[2].baseline == 4095
}

test "without calibration, a weak pulse over 40% of its waveform hides below its own threshold" {
  settings = Settings { channels: 1, ticks: 1000, budget: unlimited }
  var rng = random.new(1)
  pedestals = List.filled_by(1000, _ => u16((500.5 + 2.0 * rng.normal()).to_int_clamped(0, 4095)))
  var samples = copy pedestals
  for edit sample in samples[300..700] { sample += 20 }

  var suppressor = Suppressor.new(settings)
  event = read(suppressor.suppress(1, samples).record)
  expect event.stretches.is_empty() and event.loss == Loss {}
  peak = Int(samples.sorted()[999]) - event.bands[0].baseline
  expect peak >= 20 and audit(event, samples) == Audit { missed: 0, largest_left_out: peak }

  suppressor.calibrate(pedestals)
  calibrated = read(suppressor.suppress(2, samples).record)
  expect kept_ticks(calibrated) == [(292, 716)]
}

test "samples that move in steps of 16 lose their pulse, unless min_threshold is set" {
  var samples = List.filled_by(8 * 1000, at => u16(if at % 10 == 0 { 8016 } else { 8000 }))
  samples[3 * 1000 + 205] = 12_000
  settings = Settings { channels: 8, ticks: 1000, budget: 4096 }
  lost = suppress_in_each_width(settings, samples).event
  expect lost.bands.all(band => band.threshold == 2) and lost.stretches.is_empty()
  expect lost.loss.groups == 1 and lost.loss.samples == 8000

  cured = suppress_in_each_width(Settings { ..settings, min_threshold: 32 }, samples)
  expect kept_channels(cured.event) == [2, 3, 4]
  expect kept_ticks(cured.event) == List.filled(3, (197, 222))
  expect cured.record.size == 202 and cured.event.loss == Loss {}
}

// Returns samples with a Gaussian noise of 3 counts, which is clipped at 0.
fn with_noise(seed: Int, size: Size, baseline: F64) -> List<u16> {
  var rng = random.new(seed)
  List.filled_by(size, _ => u16((baseline + 3.0 * rng.normal()).round().to_int_clamped(0, 4095)))
}

test "samples clipped at 0 lose their pulse, calibrated or not, unless min_threshold is set" {
  var samples = with_noise(seed: 1, 8 * 1000, baseline: 0.0)
  samples[3 * 1000 + 205] = 200
  calibration = each<List<u16>?>(none, with_noise(seed: 2, 8 * 1000, baseline: 0.0))
  settings = Settings { channels: 8, ticks: 1000, budget: 4096 }
  lost = suppress_in_each_width(settings, samples, calibration)
  expect lost.levels.all(level => level.noise < 0.75)
  expect lost.event.bands.all(band => band.threshold == 3)
  expect lost.event.stretches.is_empty() and lost.event.loss.groups == 1

  cured = suppress_in_each_width(Settings { ..settings, min_threshold: 15 }, samples, calibration)
  expect kept_ticks(cured.event) == List.filled(3, (197, 222)) and cured.event.loss == Loss {}
}

// Returns how many of 262,144 quiet samples are hits.
fn false_hits(ticks: Extent, min_threshold: u16, is_calibrated: Bool) -> Int {
  size = 262_144
  settings = Settings {
    ..bare,
    channels: size / ticks,
    ticks,
    budget: unlimited,
    min_threshold,
    check_every: none,
  }

  var suppressor = Suppressor.new(settings)
  if is_calibrated {
    suppressor.calibrate(with_noise(seed: 3, size, baseline: 500.0))
  }

  kept_count(read(suppressor.suppress(1, with_noise(seed: 1, size, baseline: 500.0)).record))
}

test false_hits {
  16, 0, false   => 230
  16, 0, true    => 416
  4096, 0, false => 0
  4096, 0, true  => 0
  16, 15, false  => 0
  16, 15, true   => 0
}
