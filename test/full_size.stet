// Runs events of a real detector's size through the built package, and so through the vector
// instructions and the threads that ordinary tests run a lane and a section at a time.
import quiet { Boards, Settings, Suppressor }
import random
import ../demo/detector
import ./plain

fn main() {
  try_shape(channels: 4096, ticks: 3100)
  try_shape(channels: 100_000, ticks: 20)
  try_shape(channels: 3, ticks: 1_000_003)
  try_shape(channels: 4096, ticks: 1100, Boards { size: 32, max_shift: 25 })
  try_shape(channels: 70_000, ticks: 20, Boards { size: 70_000, max_shift: 127 })

  try_shape(channels: 9, ticks: 200_003, Boards { size: 9, max_shift: 7 })
  see_through_shared_noise()
  drop_millions_of_groups()
  drop_a_long_track()
  keep_wide_pulses()
  mute_a_sparking_channel()
  mute_many_channels(boards: none)
  mute_many_channels(Boards { size: 32, max_shift: 25 })
  list_adrift_channels(channels: 4096, ticks: 1100, :positive, boards: none)
  list_adrift_channels(channels: 4096, ticks: 1100, :negative, Boards { size: 32, max_shift: 25 })
  list_adrift_channels(channels: 20_000, ticks: 21, :negative, boards: none)
  list_adrift_channels(channels: 9, ticks: 200_003, :positive, boards: none)
}

fn confirm(holds: Bool, rule: Str) {
  if not holds { panic("broken: {rule}") }
}

// Makes each of the usual checks on one event, which has 1,000 pulses and three tracks.
fn try_shape(channels: quiet.Extent, ticks: quiet.Extent, boards: Boards? = none) {
  var samples = detector.event(seed: 1, channels, ticks, pulses: 1000, tracks: 3)
  if boards is some(board) {
    samples = detector.with_shared_noise(samples, seed: 3, ticks, board.size, sigma: 5.0)
  }

  roomy = Settings { channels, ticks, budget: 1 << 30, boards }
  var suppressor = Suppressor.new(roomy)
  output = suppressor.suppress(1, samples)
  again = suppressor.suppress(1, samples).record
  confirm(again == output.record, "it's the same when the last event's levels are a good guess")

  compare_with_plain(roomy, samples, output.record)
  compare_when_calibrated(roomy, samples, output.record)
  read_check_event(output.unsuppressed else panic("the first event is a check event"), samples)
  audit_record(output.record, samples)
  Console.print("{channels} x {ticks}: {2 * samples.size} bytes became {output.record.size}")
}

// Here and below, `record` is what the `roomy` settings make of the samples, without calibration.
fn compare_with_plain(roomy: Settings, samples: [u16], record: [u8]) {
  confirm(record == plain.suppress(roomy, 1, samples), "it matches the plain version")

  tight = Settings { ..roomy, budget: record.size - 500 }
  var suppressor = Suppressor.new(tight)
  trimmed = suppressor.suppress(1, samples).record
  confirm(trimmed == plain.suppress(tight, 1, samples), "it drops what the plain version does")
}

fn compare_when_calibrated(roomy: Settings, samples: [u16], record: [u8]) {
  // These levels are a count too high in every other channel, so that they aren't the event's own.
  var pedestals = detector.event(seed: 2, roomy.channels, roomy.ticks, pulses: 0)
  for channel in 0..roomy.channels by 2 {
    for edit sample in pedestals.chunk(channel, roomy.ticks) { sample += 1 }
  }

  var suppressor = Suppressor.new(roomy)
  suppressor.calibrate(pedestals)
  expected = plain.suppress_calibrated(roomy, 1, samples, pedestals)
  confirm(expected != record, "the calibration makes a difference")
  confirm(suppressor.suppress(1, samples).record == expected, "it matches when it's calibrated")
}

fn read_check_event(unsuppressed: [u8], samples: [u16]) {
  whole = quiet.read(unsuppressed)
  confirm(whole.expand() == samples, "an unsuppressed event comes back whole")
  confirm(quiet.audit(whole, samples).wrong == 0, "an unsuppressed event has its true shifts")
}

fn audit_record(record: [u8], samples: [u16]) {
  event = quiet.read(record)
  found = quiet.audit(event, samples)
  confirm(found.wrong == 0 and found.missed == 0, "every hit comes back exactly")

  inverted = samples.map(sample => ~sample)
  confirm(
    quiet.audit(event, inverted) == plain.audit(event, inverted),
    "an audit sees every sample",
  )
}

// Each channel has 2.5 counts of its own noise, and each 32 share 5 more. The pulses are 20 high.
fn see_through_shared_noise() {
  (channels, ticks) = (256, 2000)
  var rng = random.new(1)
  own = List.filled_by(
    channels * ticks,
    _ => u16((500.5 + 2.5 * rng.normal()).to_int_clamped(0, 4095)),
  )
  var samples = detector.with_shared_noise(own, seed: 2, ticks, board_size: 32, sigma: 5.0)
  starts = List.filled_by(60, pulse => 4 * pulse * ticks + rng.below(ticks - 4))
  for start in starts {
    for edit sample in samples[start..start + 4] { sample += 20 }
  }

  settings = Settings { channels, ticks, budget: 1 << 30, check_every: none }
  (without, _) = count_found(settings, samples, starts)
  boarded = Settings { ..settings, boards: Boards { size: 32, max_shift: 25 } }
  (found, kept) = count_found(boarded, samples, starts)
  confirm(without < 30 and found == 60, "boards find the pulses that shared noise hides")
  confirm(kept < samples.size / 50, "they keep little else")
}

// Returns how many of these positions are kept, and how many samples are.
fn count_found(settings: Settings, samples: [u16], positions: [Int]) -> (Int, Int) {
  var suppressor = Suppressor.new(settings)
  stretches = quiet.read(suppressor.suppress(1, samples).record).stretches
  found = positions.count(at => stretches.any(stretch => {
    stretch.channel == at / settings.ticks and stretch.tick <= at % settings.ticks < stretch.end()
  }))

  (found, stretches.sum(stretch => stretch.samples.size))
}

// Every third sample is a group by itself, which is too many for the plain version. Those in the
// last channel are the strongest, and the budget has room for just them.
fn drop_millions_of_groups() {
  (channels, ticks) = (4096, 3000)
  samples =
    List.filled_by(channels * ticks, at => u16(if at % 3 == 0 { 10 + at / ticks } else { 0 }))
  budget = 48 + 4 * channels + channels / 8 + 7 * (ticks / 3)
  settings = Settings { channels, ticks, budget, lead_in: 0, tail: 0, neighbors: 0 }
  var suppressor = Suppressor.new(settings)
  record = suppressor.suppress(1, samples).record
  event = quiet.read(record)
  confirm(record.size == budget, "the budget is used to the byte")
  confirm(event.stretches.all(stretch => stretch.channel == channels - 1), "the weakest go first")
  confirm(event.loss.groups == (channels - 1) * (ticks / 3), "the loss is recorded")
}

// The track crosses every section, and its part in any one of them would fit in the budget.
fn drop_a_long_track() {
  (channels, ticks) = (4096, 3000)
  pulses = detector.event(seed: 1, channels, ticks, pulses: 300)
  var samples = copy pulses
  for channel in 0..channels { samples[channel * ticks + 5] = 4095 }

  settings = Settings { channels, ticks, budget: 90_000 }
  var suppressor = Suppressor.new(settings)
  suppressor.calibrate(pulses)
  record = suppressor.suppress(1, samples).record
  expected = plain.suppress_calibrated(settings, 1, samples, pulses)
  confirm(record == expected, "it drops the track as the plain version does")

  event = quiet.read(record)
  confirm(event.loss.groups == 1 and event.loss.channels.size == channels, "only the track goes")
  confirm(event.stretches.size > 900, "the weaker pulses stay")
}

// Each channel has a pulse of 500 counts over most of its waveform, and there's no calibration.
fn keep_wide_pulses() {
  (channels, ticks) = (100_000, 32)
  var samples = detector.event(seed: 1, channels, ticks, pulses: 0)
  for at, edit sample in samples { sample += u16(max(500 - 35 * (at % ticks - 16).abs(), 0)) }

  unbounded = Settings { channels, ticks, budget: 1 << 30 }
  var suppressor = Suppressor.new(unbounded)
  confirm(quiet.read(suppressor.suppress(1, samples).record).stretches.is_empty(), "they vanish")

  settings = Settings { ..unbounded, max_threshold: 50, lead_in: 0, tail: 0, neighbors: 0 }
  suppressor = Suppressor.new(settings)
  record = suppressor.suppress(1, samples).record
  confirm(record == plain.suppress(settings, 1, samples), "it matches with a ceiling")

  expanded = quiet.read(record).expand()
  for at, sample in samples {
    allowed = if at % ticks == 16 { 0 } else { 50 }
    confirm((Int(expanded[at]) - sample).abs() <= allowed, "a ceiling keeps every peak")
  }
}

// The budget has room for just the 60 pulses, and each of one channel's 64 sparks is stronger.
fn mute_a_sparking_channel() {
  (channels, ticks) = (256, 2000)
  var samples = detector.event(seed: 1, channels, ticks, pulses: 0), rng = random.new(1)
  starts = List.filled_by(60, pulse => 4 * pulse * ticks + rng.below(ticks - 4))
  for start in starts {
    for edit sample in samples[start..start + 4] { sample += 100 }
  }

  roomy = Settings { channels, ticks, budget: 1 << 30, min_threshold: 30, check_every: none }
  var suppressor = Suppressor.new(roomy)
  settings = Settings { ..roomy, budget: suppressor.suppress(1, samples).record.size }
  for spark in 0..64 { samples[250 * ticks + 10 + 30 * spark] = 4095 }

  (without, _) = count_found(settings, samples, starts)
  (found, _) = count_found(Settings { ..settings, muted: [250] }, samples, starts)
  confirm(without < 10 and found == 60, "muting gives the budget back to the pulses")
}

// Every seventh channel is muted, so some are at the edges of sections.
fn mute_many_channels(boards: Boards?) {
  (channels, ticks) = (4096, 1100)
  samples = detector.event(seed: 1, channels, ticks, pulses: 1000, tracks: 3)
  muted = List.filled_by(channels.ceil_div(7), k => 7 * k)
  roomy = Settings { channels, ticks, budget: 1 << 30, max_threshold: 60, boards, muted }
  var suppressor = Suppressor.new(roomy)
  record = suppressor.suppress(1, samples).record
  confirm(record == plain.suppress(roomy, 1, samples), "it matches with muted channels")

  loss = quiet.read(record).loss
  confirm(loss.groups == 0 and not loss.channels.is_empty(), "some of them are over the ceiling")

  tight = Settings { ..roomy, budget: record.size - 500 }
  suppressor = Suppressor.new(tight)
  trimmed = suppressor.suppress(1, samples).record
  confirm(trimmed == plain.suppress(tight, 1, samples), "it matches muted and over budget")
}

// Every fifth channel has drifted by 30 counts since calibration. Half of those did so for just
// under half of their ticks, so that their noise and pulses decide whether they're adrift.
fn list_adrift_channels(
  channels: quiet.Extent,
  ticks: quiet.Extent,
  polarity: quiet.Polarity,
  boards: Boards?,
) {
  var pedestals = detector.event(seed: 2, channels, ticks, pulses: 0)
  var samples = detector.event(seed: 1, channels, ticks, pulses: 1000)
  for channel in 0..channels by 5 {
    moved = if channel % 2 == 0 { ticks } else { (ticks - 1) / 2 }
    for edit sample in samples.chunk(channel, ticks)[..moved] { sample -= 30 }
  }

  if polarity is :negative {
    (pedestals, samples) = (pedestals.map(sample => ~sample), samples.map(sample => ~sample))
  }

  settings = Settings {
    channels,
    ticks,
    budget: 1 << 30,
    sigmas: 3.0,
    max_threshold: 20,
    polarity,
    boards,
  }

  var suppressor = Suppressor.new(settings)
  suppressor.calibrate(pedestals)
  record = suppressor.suppress(1, samples).record
  expected = plain.suppress_calibrated(settings, 1, samples, pedestals)
  confirm(record == expected, "it matches with channels that are adrift")

  loss = quiet.read(record).loss
  confirm(loss.groups == 0 and loss.channels.has(0), "they're listed, though no group was lost")

  suppressor.calibrate(samples)
  after = quiet.read(suppressor.suppress(2, samples).record).loss
  confirm(after.channels.is_empty(), "calibrating again clears them")
}
