import random
import ./test/plain

// An event that's 100 everywhere but at the given channels and ticks.
fn flat_event(settings: Settings, spikes: [(Int, Int, Int)]) -> List<u16> {
  var samples = List.filled(settings.channels * settings.ticks, u16(100))
  for (channel, tick, value) in spikes { samples[channel * settings.ticks + tick] = u16(value) }
  samples
}

// An event this small is usually one section, so this also tries it as several.
fn record_of(settings: Settings, samples: [u16]) -> List<u8> {
  var suppressor = Suppressor.new(settings)
  output = suppressor.suppress(1, samples)
  for width in [1, 3] {
    var divided = suppressing.with_sections_of(width, settings)
    expect divided.suppress(1, samples) == output and divided.levels == suppressor.levels
  }

  output.record
}

// Draws an event with a line for each channel, and a # for each sample that was kept.
fn picture(event: Event) -> List<Text> {
  var lines = List.filled(event.channels(), List.filled(event.ticks, u8('.')))
  for stretch in event.stretches {
    lines[stretch.channel][stretch.tick..stretch.end()].fill('#')
  }

  lines.map(line => line.utf8_lossy())
}

const unlimited = 1 << 56
const small = Settings { channels: 5, ticks: 16, budget: unlimited, lead_in: 1, tail: 2 }

// This keeps nothing but the hits.
const bare = Settings { channels: 1, ticks: 16, budget: 1000, lead_in: 0, tail: 0, neighbors: 0 }

// The settings take few values, so that windows often meet each other and the event's edges.
fn random_settings(edit rng: random.Rng) -> Settings {
  min_threshold = [u16(0), 0, 10][rng.below(3)]
  Settings {
    channels: rng.between(1, 10),
    ticks: if rng.chance(0.3) { 64 * rng.between(1, 3) } else { rng.between(1, 200) },
    budget: unlimited,
    sigmas: [0.0, 2.0, 3.0, 5.0, 1e9][rng.below(5)],
    min_threshold,
    max_threshold: if rng.chance(0.6) {
      65_535
    } else {
      min_threshold + [u16(0), 4, 99][rng.below(3)]
    },
    polarity: Polarity.all[rng.below(3)],
    lead_in: [0, 0, 1, 3, 70][rng.below(5)],
    tail: [0, 0, 2, 9, 70][rng.below(5)],
    neighbors: [0, 0, 1, 2, 5][rng.below(5)],
  }
}

fn random_board_settings(edit rng: random.Rng) -> Settings {
  size = [8, 8, 9][rng.below(3)]
  Settings {
    ..random_settings(edit rng),
    channels: size * rng.between(1, 2),
    ticks: if rng.chance(0.15) { rng.between(63, 70) } else { rng.between(1, 12) },
    boards: Boards { size, max_shift: [0, 3, 20, 127][rng.below(4)] },
  }
}

fn kept_count(event: Event) -> Int { event.stretches.sum(stretch => stretch.samples.size) }

fn kept_ticks(event: Event) -> List<(Int, Int)> {
  event.stretches.map(stretch => (stretch.tick, stretch.end()))
}

// With these, a calibration on `steady()` makes every threshold 10.
const boarded = Settings {
  ..bare,
  channels: 16,
  budget: 10_000,
  min_threshold: 10,
  boards: Boards { size: 8, max_shift: 20 },
}

// An event of that shape that's 500 everywhere.
fn steady() -> List<u16> { List.filled(16 * 16, u16(500)) }

// Returns the event with new values at one tick, in the channels from `first` on.
fn with_values(take samples: List<u16>, tick: Int, first: Int, values: [u16]) -> List<u16> {
  for k, value in values { samples[(first + k) * 16 + tick] = value }
  samples
}

fn at_tick_5(values: [u16]) -> List<u16> { with_values(steady(), tick: 5, first: 0, values) }

// Suppresses an event in sections that hold part of a board, one board or both.
fn output_of(settings: Settings, samples: [u16], pedestals: List<u16>? = steady()) -> Output {
  outputs = [3, 8, 16].map(width => {
    var suppressor = suppressing.with_sections_of(width, settings)
    if pedestals is some(measured) { suppressor.calibrate(measured) }
    suppressor.suppress(1, samples)
  })

  expected = plain.suppress_calibrated(settings, 1, samples, pedestals)
  expect outputs.all(output => output == outputs[0]) and outputs[0].record == expected
  outputs[0]
}

fn event_of(settings: Settings, samples: [u16], pedestals: List<u16>? = steady()) -> Event {
  read(output_of(settings, samples, pedestals).record)
}

// Returns the channel, tick, value and shift of each kept sample.
fn kept_in(event: Event) -> List<(Int, Int, Int, Int)> {
  var kept = List<(Int, Int, Int, Int)>()
  for index, stretch in event.stretches {
    for k, shift in event.shifts_of(index) {
      kept.push((stretch.channel, stretch.tick + k, stretch.samples[k], shift))
    }
  }

  kept
}

// An event of that shape that's 500 everywhere but at the given channels and ticks.
fn steady_with(spikes: [(Int, Int, Int)]) -> List<u16> {
  var samples = steady()
  for (channel, tick, value) in spikes { samples[channel * 16 + tick] = u16(value) }
  samples
}

// Returns the levels, the record and the unsuppressed record of one event.
fn outcome_of(
  settings: Settings,
  samples: [u16],
  pedestals: List<u16>?,
) -> (List<Level>, Event, Event) {
  var suppressor = suppressing.with_sections_of(3, settings)
  if pedestals is some(measured) { suppressor.calibrate(measured) }
  output = suppressor.suppress(1, samples)
  whole = output.unsuppressed else panic("it's a check event")
  (suppressor.levels, read(output.record), read(whole))
}

const positive = Settings { ..boarded, boards: none, polarity: :positive }

// Every baseline has sunk by 30 counts since `steady()`, and channel 3 has a pulse of 35.
fn sunken() -> List<u16> {
  with_values(List.filled(16 * 16, u16(470)), tick: 5, first: 3, [505])
}

test "with one polarity, baselines that have drifted the other way are listed in the loss" {
  output = output_of(Settings { ..positive, max_threshold: each(u16(65_535), 10) }, sunken())
  event = read(output.record)
  expect kept_in(event) == [] and output.record.size == 114
  expect event.bands == List.filled(16, Band { baseline: 500, threshold: 10 })
  expect event.loss == Loss { channels: List.filled_by(16, channel => channel) }
  expect read(output.unsuppressed else panic("it's a check event")).loss == Loss {}
}

test "so is a channel whose calibration caught a wide pulse, unless it's muted" {
  var pedestals = steady()
  pedestals.chunk(3, 16)[..9].fill(4000)
  samples = steady_with([(3, 5, 3000)])
  event = event_of(positive, samples, pedestals)
  expect kept_in(event) == [] and event.loss == Loss { channels: [3] }
  expect event_of(Settings { ..positive, muted: [3] }, samples, pedestals).loss == Loss {}
}

test "a channel is adrift only in the event that shows it" {
  var suppressor = Suppressor.new(Settings {
    ..positive,
    boards: each<Boards?>(none, Boards { size: 8, max_shift: 0 }),
  })

  suppressor.calibrate(steady())
  expect read(suppressor.suppress(1, sunken()).record).loss.channels.size == 16
  expect read(suppressor.suppress(2, steady()).record).loss == Loss {}
}

test "no channel is adrift without calibration, or with both polarities" {
  bytes = output_of(positive, sunken(), pedestals: none).record
  expect kept_in(read(bytes)) == [(3, 5, 505, 0)] and bytes.size == 121
  expect read(bytes).loss == Loss {}

  event = event_of(Settings { ..positive, polarity: :both }, sunken())
  expect kept_count(event) == 255 and picture(event)[3][5] == '.' and event.loss == Loss {}
}

// Channel 3 has `value` at its first `count` ticks. Returns how many samples were kept, and the
// channels in the loss.
fn with_stretch(polarity: Polarity, ticks: Extent, value: u16, count: Size) -> (Int, List<Size>) {
  pedestals = List.filled(16 * ticks, u16(500))
  var samples = copy pedestals
  samples.chunk(3, ticks)[..count].fill(value)
  event = event_of(Settings { ..positive, polarity, ticks }, samples, pedestals)
  (kept_count(event), event.loss.channels)
}

test with_stretch {
  :positive, 16, 489, 8  => (0, [3])
  :positive, 16, 489, 7  => (0, [])
  :positive, 16, 490, 16 => (0, [])
  :positive, 15, 489, 8  => (0, [3])
  :positive, 15, 489, 7  => (0, [])
  :negative, 16, 511, 8  => (0, [3])
  :negative, 16, 510, 16 => (0, [])
  :negative, 16, 489, 8  => (8, [])
}

// Channel 3 has sunk by 30 counts, and has a pulse that's still a hit.
fn one_sunken() -> List<u16> {
  steady_with(List.filled_by(16, tick => (3, tick, if tick == 5 { 600 } else { 470 })))
}

test "kept samples count toward being adrift" {
  event = event_of(Settings { ..positive, lead_in: 8, tail: 16 }, one_sunken())
  expect kept_count(event) == 16 and event.expand() == one_sunken()
  expect event.loss == Loss { channels: [3] }
}

test "an adrift channel is listed once and in order among those that lost a group" {
  settings = Settings { ..positive, budget: 121 }
  event = event_of(settings, with_values(one_sunken(), tick: 5, first: 1, [540]))
  expect kept_in(event) == [(3, 5, 600, 0)]
  expect event.loss == Loss { groups: 1, samples: 1, strength: 40, strongest: 40, channels: [1, 3] }

  other = event_of(settings, with_values(one_sunken(), tick: 5, first: 1, [700]))
  expect kept_in(other) == [(1, 5, 700, 0)]
  expect other.loss == Loss { groups: 1, samples: 1, strength: 100, strongest: 100, channels: [3] }
}

test "on a board, being adrift goes by height, and not by the ceiling" {
  (value, listed) = each((470, 0), (469, 8))
  var samples = steady()
  samples[..8 * 16].fill(u16(value))
  settings = Settings { ..boarded, polarity: :positive, max_threshold: each(u16(65_535), 10) }
  bytes = output_of(settings, samples).record
  expect kept_in(read(bytes)) == [] and bytes.size == 119
  expect read(bytes).loss == Loss { channels: List.filled_by(listed, channel => channel) }
}

test "a sample that's a hit by the ceiling can still count toward being adrift" {
  var samples = steady()
  samples[..8 * 16].fill(530)
  samples.chunk(3, 16).fill(511)
  boards = Boards { size: 8, max_shift: 30 }
  event = event_of(Settings { ..positive, boards, max_threshold: 10 }, samples)
  expect kept_count(event) == 8 * 16 and event.loss == Loss { channels: [3] }
}

test "a muted channel isn't adrift, even with heights below -65,535" {
  var pedestals = steady(), samples = List.filled(16 * 16, u16(520))
  pedestals[..16].fill(65_535)
  samples[..16].fill(0)
  settings = Settings { ..boarded, polarity: :positive, min_threshold: 65_535 }
  expect event_of(settings, samples, pedestals).loss == Loss { channels: [0] }
  expect event_of(Settings { ..settings, muted: [0] }, samples, pedestals).loss == Loss {}
}

// These have one polarity, thresholds of a few counts, and perhaps a ceiling or a muted channel.
fn random_one_way_settings(shape: Settings, edit rng: random.Rng) -> Settings {
  min_threshold = u16(rng.below(5))
  Settings {
    ..shape,
    min_threshold,
    max_threshold: if rng.chance(0.5) { 65_535 } else { min_threshold + u16(rng.below(3)) },
    polarity: if rng.chance(0.5) { :positive } else { :negative },
    muted: List.filled_by(rng.below(2), _ => rng.below(shape.channels)),
  }
}

// Each channel is a few counts from `level` for none, about half or all of its ticks, and has a few
// small pulses. The numbers are small so that samples are often exactly at a threshold.
fn drifting_event(settings: Settings, level: Int, edit rng: random.Rng) -> List<u16> {
  var samples = List<u16>()
  for _ in 0..settings.channels {
    (ticks, drift) = (settings.ticks, rng.between(-9, 9))
    moved = [0, ticks / 2 - 1, ticks / 2, ticks / 2 + 1, ticks][rng.below(5)]
    var offsets = List.filled_by(ticks, tick => if tick < moved { drift } else { 0 })
    if rng.chance(0.5) { rng.shuffle(edit offsets) } else if rng.chance(0.5) { offsets.reverse() }
    for _ in 0..rng.below(4) { offsets[rng.below(ticks)] += rng.between(-20, 20) }
    for offset in offsets { samples.push(u16((level + offset).clamp(0, 65_535))) }
  }

  samples
}

fn random_level(edit rng: random.Rng) -> Int { [3, 500, 500, 65_532][rng.below(4)] }

test "whatever the calibration, a pulse of over twice the threshold is kept or reported" (
  seed: Int,
) {
  var rng = random.new(seed)
  shape = random_one_way_settings(random_settings(edit rng), edit rng)
  budget = record.empty_size(shape.channels) + rng.below(6 * shape.channels * shape.ticks)
  level = random_level(edit rng)
  (pedestals, samples) =
    (drifting_event(shape, level, edit rng), drifting_event(shape, level, edit rng))
  (_, event, _) = outcome_of(Settings { ..shape, budget }, samples, pedestals)

  kept = picture(event)
  for channel, band in event.bands {
    if shape.muted.has(channel) or event.loss.channels.has(channel) { continue }
    waveform = samples.chunk(channel, shape.ticks)
    median = Int(waveform.sorted()[(shape.ticks - 1) / 2])
    for tick, sample in waveform {
      rise = if shape.polarity is :positive { Int(sample) - median } else { median - sample }
      expect rise <= 2 * Int(band.threshold) or kept[channel][tick] == '#'
    }
  }
}

test "drifting events match the plain version, with or without boards or calibration" (seed: Int) {
  var rng = random.new(seed)
  base = if rng.chance(0.5) { random_board_settings(edit rng) } else { random_settings(edit rng) }
  shape = random_one_way_settings(Settings { ..base, ticks: (base.ticks - 1) % 80 + 1 }, edit rng)
  spare = if rng.chance(0.7) { 1 << 30 } else { rng.below(shape.channels * shape.ticks) }
  settings = Settings { ..shape, budget: record.empty_size(shape.channels, shape.boards) + spare }
  level = random_level(edit rng)

  var suppressor = suppressing.with_sections_of(rng.between(1, settings.channels), settings)
  var calibration: List<u16>? = none
  for _ in 0..4 {
    samples = drifting_event(settings, level, edit rng)
    expect suppressor.suppress(1, samples).record
      == plain.suppress_calibrated(settings, 1, samples, calibration)
    if rng.chance(0.6) {
      suppressor.calibrate(samples)
      calibration = samples
    }
  }
}

test "a drift within the threshold isn't reported, and hides a pulse of up to twice that" {
  (value, kept) = each((510, 0), (511, 1))
  event =
    event_of(positive, with_values(List.filled(16 * 16, u16(490)), tick: 5, first: 3, [u16(value)]))
  expect kept_count(event) == kept and event.loss == Loss {}
}
