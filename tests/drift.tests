// When a channel is adrift from its calibration, and that it's then listed in the loss.
import random
import /quiet { Band, Boards, Extent, Loss, Output, Polarity, Settings, Suppressor, read }
import /src/suppressor as suppressing
import /test/plain
import ./generators {
  random_board_settings, random_settings, shortened, with_random_room, with_room,
}
import ./helpers {
  Outcome, Value, along, boarded, flat_event, kept_count, kept_in, picture, standard, steady,
  suppress_against_plain, suppress_in_each_width,
}

const positive = Settings { ..standard, polarity: :positive }

// Every baseline has sunk by 30 counts since `steady`, and channel 3 has a pulse of 35.
const sunken = flat_event(standard, [(3, 5, 505)], level: 470)

test "with one polarity, baselines that have drifted the other way are listed in the loss" {
  settings = Settings { ..positive, max_threshold: each(u16(65_535), 10) }
  Outcome { record, event, whole, .. } =
    suppress_against_plain(settings, sunken, calibration: steady)
  expect kept_in(event) == [] and record.size == 114
  expect event.bands == List.filled(16, Band { baseline: 500, threshold: 10 })
  expect event.loss == Loss { channels: List.filled_by(16, channel => channel) }
  expect whole.loss == Loss {}
}

test "a channel whose calibration caught a wide pulse is adrift, unless it's muted" {
  calibration = flat_event(positive, along(channel: 3, 4000, ticks: 9))
  samples = flat_event(positive, [(3, 5, 3000)])
  event = suppress_against_plain(positive, samples, calibration).event
  expect kept_in(event) == [] and event.loss == Loss { channels: [3] }

  muting = Settings { ..positive, muted: [3] }
  expect suppress_against_plain(muting, samples, calibration).event.loss == Loss {}
}

test "a channel is adrift only in the event that shows it" {
  boards = each<Boards?>(none, Boards { size: 8, max_shift: 0 })
  var suppressor = Suppressor.new(Settings { ..positive, boards })
  suppressor.calibrate(steady)
  expect read(suppressor.suppress(1, sunken).record).loss.channels.size == 16
  expect read(suppressor.suppress(2, steady).record).loss == Loss {}
}

test "a channel stays adrift until a calibration is accepted, and no calibration is an event" {
  settings = Settings { ..positive, neighbors: 2, check_every: 3 }
  samples = flat_event(settings, along(channel: 3, 470) + [(3, 5, 505)])
  var suppressor = Suppressor.new(settings), outputs = List<Output>()
  suppressor.calibrate(steady)
  outputs.push(suppressor.suppress(1, samples))

  var refusal = ""
  suppressor.calibrate(steady[..255]) catch reason { refusal = "{reason}" }
  expect refusal == "an event has 256 samples, but this one has 255"
  outputs.push(suppressor.suppress(2, samples))
  for output in outputs {
    event = read(output.record)
    expect kept_in(event) == [] and output.record.size == 114
    expect event.loss == Loss { channels: [3] }
  }

  suppressor.calibrate(flat_event(settings, along(channel: 3, 470)))
  for number in [u64(3), 4] { outputs.push(suppressor.suppress(number, samples)) }
  for output in outputs[2..] {
    event = read(output.record)
    expect kept_in(event)
      == [(1, 5, 500, 0), (2, 5, 500, 0), (3, 5, 505, 0), (4, 5, 500, 0), (5, 5, 500, 0)]
    expect output.record.size == 149 and event.loss == Loss {}
  }

  expect outputs.map(output => output.unsuppressed is not none) == [true, false, false, true]
}

test "no channel is adrift without calibration" {
  Outcome { record, event, .. } = suppress_against_plain(positive, sunken)
  expect kept_in(event) == [(3, 5, 505, 0)] and record.size == 121 and event.loss == Loss {}
}

test "no channel is adrift with both polarities" {
  event = suppress_against_plain(standard, sunken, calibration: steady).event
  expect kept_count(event) == 255 and picture(event)[3][5] == '.' and event.loss == Loss {}
}

// Channel 3 has `value` at its first `count` ticks. Returns how many samples were kept, and the
// channels in the loss.
fn with_partial_drift(
  polarity: Polarity,
  ticks: Extent,
  value: Int,
  count: Size,
) -> (Int, List<Size>) {
  settings = Settings { ..standard, polarity, ticks }
  samples = flat_event(settings, along(channel: 3, value, ticks: count))
  event = suppress_against_plain(settings, samples, calibration: flat_event(settings)).event
  (kept_count(event), event.loss.channels)
}

test with_partial_drift {
  :positive, 16, 489, 8  => (0, [3])
  :positive, 16, 489, 7  => (0, [])
  :positive, 16, 490, 16 => (0, [])
  :positive, 15, 489, 8  => (0, [3])
  :positive, 15, 489, 7  => (0, [])
  :negative, 16, 511, 8  => (0, [3])
  :negative, 16, 510, 16 => (0, [])
  :negative, 16, 489, 8  => (8, [])
}

test "a drift within the threshold isn't reported, and hides a pulse of up to twice that" {
  (value, kept) = each((510, 0), (511, 1))
  samples = flat_event(positive, [(3, 5, value)], level: 490)
  event = suppress_against_plain(positive, samples, calibration: steady).event
  expect kept_count(event) == kept and event.loss == Loss {}
}

// Channel 3 has sunk by 30 counts, and has a pulse that's still a hit.
const one_sunken: List<Value> = along(channel: 3, 470) + [(3, 5, 600)]

test "kept samples count toward being adrift" {
  settings = Settings { ..positive, lead_in: 8, tail: 16 }
  samples = flat_event(settings, one_sunken)
  event = suppress_against_plain(settings, samples, calibration: steady).event
  expect kept_count(event) == 16 and event.expand() == samples
  expect event.loss == Loss { channels: [3] }
}

test "an adrift channel is listed once and in order among those that lost a group" {
  settings = Settings { ..positive, budget: 121 }
  beside_weaker = flat_event(settings, one_sunken + [(1, 5, 540)])
  event = suppress_against_plain(settings, beside_weaker, calibration: steady).event
  expect kept_in(event) == [(3, 5, 600, 0)]
  expect event.loss == Loss { groups: 1, samples: 1, strength: 40, strongest: 40, channels: [1, 3] }

  beside_stronger = flat_event(settings, one_sunken + [(1, 5, 700)])
  other = suppress_against_plain(settings, beside_stronger, calibration: steady).event
  expect kept_in(other) == [(1, 5, 700, 0)]
  expect other.loss == Loss { groups: 1, samples: 1, strength: 100, strongest: 100, channels: [3] }
}

// One value for every tick of the first board.
fn first_board_at(value: Int) -> List<Value> {
  List.filled_by(8, channel => along(channel, value)).flatten()
}

test "on a board, being adrift goes by height, and not by the ceiling" {
  (value, listed) = each((470, 0), (469, 8))
  settings = Settings { ..boarded, polarity: :positive, max_threshold: each(u16(65_535), 10) }
  samples = flat_event(settings, first_board_at(value))
  Outcome { record, event, .. } = suppress_against_plain(settings, samples, calibration: steady)
  expect kept_in(event) == [] and record.size == 119
  expect event.loss == Loss { channels: List.filled_by(listed, channel => channel) }
}

test "a sample that's a hit by the ceiling can still count toward being adrift" {
  settings = Settings { ..positive, boards: Boards { size: 8, max_shift: 30 }, max_threshold: 10 }
  samples = flat_event(settings, first_board_at(530) + along(channel: 3, 511))
  event = suppress_against_plain(settings, samples, calibration: steady).event
  expect kept_count(event) == 8 * 16 and event.loss == Loss { channels: [3] }
}

test "a muted channel isn't adrift, even with heights below -65,535" {
  settings = Settings { ..boarded, polarity: :positive, min_threshold: 65_535 }
  calibration = flat_event(settings, along(channel: 0, 65_535))
  samples = flat_event(settings, along(channel: 0, 0), level: 520)
  expect suppress_against_plain(settings, samples, calibration).event.loss == Loss { channels: [0] }

  muting = Settings { ..settings, muted: [0] }
  expect suppress_against_plain(muting, samples, calibration).event.loss == Loss {}
}

// These have one polarity, thresholds of a few counts, and perhaps a ceiling or a muted channel.
fn random_one_way_settings(shape: Settings, edit rng: random.Rng) -> Settings {
  min_threshold = u16(rng.below(5))
  Settings {
    ..shape,
    min_threshold,
    max_threshold: if rng.chance(0.5) { 65_535 } else { min_threshold + u16(rng.below(3)) },
    polarity: if rng.chance(0.5) { :positive } else { :negative },
    muted: List.filled_by(rng.below(2), _ => rng.below(shape.channels)),
  }
}

// Each channel is a few counts from `level` for none, about half or all of its ticks, and has a few
// small pulses. The numbers are small so that samples are often exactly at a threshold.
fn drifting_event(settings: Settings, level: Int, edit rng: random.Rng) -> List<u16> {
  var samples = List<u16>()
  for _ in 0..settings.channels {
    (ticks, drift) = (settings.ticks, rng.between(-9, 9))
    moved = [0, ticks / 2 - 1, ticks / 2, ticks / 2 + 1, ticks][rng.below(5)]
    var offsets = List.filled_by(ticks, tick => if tick < moved { drift } else { 0 })
    if rng.chance(0.5) { rng.shuffle(edit offsets) } else if rng.chance(0.5) { offsets.reverse() }
    for _ in 0..rng.below(4) { offsets[rng.below(ticks)] += rng.between(-20, 20) }
    for offset in offsets { samples.push(u16((level + offset).clamp(0, 65_535))) }
  }

  samples
}

fn random_level(edit rng: random.Rng) -> Int { [3, 500, 500, 65_532][rng.below(4)] }

test "whatever the calibration, a pulse of over twice the threshold is kept or reported" (
  seed: Int,
) {
  var rng = random.new(seed)
  shape = random_one_way_settings(random_settings(edit rng), edit rng)
  settings = with_random_room(shape, 6, edit rng)
  level = random_level(edit rng)
  (calibration, samples) =
    (drifting_event(shape, level, edit rng), drifting_event(shape, level, edit rng))
  event = suppress_in_each_width(settings, samples, calibration).event

  kept = picture(event)
  for channel, band in event.bands {
    if shape.muted.has(channel) or event.loss.channels.has(channel) { continue }
    waveform = samples.chunk(channel, shape.ticks)
    median = Int(waveform.sorted()[(shape.ticks - 1) / 2])
    for tick, sample in waveform {
      rise = if shape.polarity is :positive { Int(sample) - median } else { median - sample }
      expect rise <= 2 * Int(band.threshold) or kept[channel][tick] == '#'
    }
  }
}

test "drifting events match the plain version, with or without boards or calibration" (seed: Int) {
  var rng = random.new(seed)
  base = if rng.chance(0.5) { random_board_settings(edit rng) } else { random_settings(edit rng) }
  shape = random_one_way_settings(shortened(base), edit rng)
  room = if rng.chance(0.7) { 1 << 30 } else { rng.below(shape.channels * shape.ticks) }
  settings = with_room(shape, room)
  level = random_level(edit rng)

  var suppressor = suppressing.with_sections_of(rng.between(1, settings.channels), settings)
  var calibration: List<u16>? = none
  for _ in 0..4 {
    samples = drifting_event(settings, level, edit rng)
    expect suppressor.suppress(1, samples).record
      == plain.suppress_calibrated(settings, 1, samples, calibration)
    if rng.chance(0.6) {
      suppressor.calibrate(samples)
      calibration = samples
    }
  }
}
