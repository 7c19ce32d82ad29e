import random
import ./demo/detector
import ./test/plain

// An event that's 100 everywhere but at the given channels and ticks.
fn flat_event(settings: Settings, spikes: [(Int, Int, Int)]) -> List<u16> {
  var samples = List.filled(settings.channels * settings.ticks, u16(100))
  for (channel, tick, value) in spikes { samples[channel * settings.ticks + tick] = u16(value) }
  samples
}

fn record_of(settings: Settings, samples: [u16]) -> List<u8> {
  var suppressor = Suppressor.new(settings)
  suppressor.suppress(1, samples).record
}

// Draws an event with a line for each channel, and a # for each sample that was kept.
fn picture(event: Event) -> List<Text> {
  var lines = List.filled(event.channels(), List.filled(event.ticks, u8('.')))
  for stretch in event.stretches {
    lines[stretch.channel][stretch.tick..stretch.end()].fill('#')
  }

  lines.map(line => line.utf8_lossy())
}

const small = Settings { channels: 5, ticks: 16, lead_in: 1, tail: 2 }

test "a quiet event keeps nothing, and expands to its baselines" {
  samples = flat_event(small, [])
  event = read(record_of(small, samples))
  expect event.stretches.is_empty() and event.expand() == samples
}

test "a pulse is kept with its lead-in, tail and neighbors" {
  samples = flat_event(small, [(2, 5, 140), (2, 6, 120), (1, 4, 101), (4, 15, 101)])
  event = read(record_of(small, samples))
  expect picture(event) == [
    "................",
    "....#####.......",
    "....#####.......",
    "....#####.......",
    "................",
  ]

  // The noise beside the pulse comes back, and the noise far from it doesn't.
  expect event.expand() == flat_event(small, [(2, 5, 140), (2, 6, 120), (1, 4, 101)])
}

test "overlapping windows store each sample once" {
  bytes = record_of(small, flat_event(small, [(1, 5, 110), (1, 7, 110), (2, 6, 110)]))
  expect picture(read(bytes)) == [
    "....######......",
    "....######......",
    "....######......",
    ".....####.......",
    "................",
  ]

  // There's one run in each of four channels, and two of them have six 4-bit offsets.
  expect bytes.size == record.empty_size(5) + 4 * 7 + 2 * 3
}

test "a window doesn't run on from the end of one channel into the next" {
  settings = Settings { ..small, channels: 3, neighbors: 0 }
  event = read(record_of(settings, flat_event(settings, [(0, 15, 0), (2, 0, 65_535)])))
  expect picture(event) == ["..............##", "................", "###............."]
}

test "an event of the wrong size is refused" {
  expect record_of(small, [1, 2, 3]) fails WrongSize { expected: 80, found: 3 }
}

test "a shape that a record can't describe is refused" {
  side = each(1 << 16, (1 << 32) - 1)
  expect Suppressor.new(Settings { ..small, channels: side, ticks: side }) fails :too_many_samples
}

// The settings take few values, so that windows often meet each other and the event's edges.
fn random_settings(edit rng: random.Rng) -> Settings {
  Settings {
    channels: rng.between(1, 10),
    ticks: if rng.chance(0.3) { 64 * rng.between(1, 3) } else { rng.between(1, 200) },
    sigmas: [0.0, 2.0, 3.0, 5.0, 1e9][rng.below(5)],
    min_threshold: [u16(0), 0, 10][rng.below(3)],
    polarity: Polarity.all[rng.below(3)],
    lead_in: [0, 0, 1, 3, 70][rng.below(5)],
    tail: [0, 0, 2, 9, 70][rng.below(5)],
    neighbors: [0, 0, 1, 2, 5][rng.below(5)],
  }
}

fn random_event(settings: Settings, edit rng: random.Rng) -> List<u16> {
  (channels, ticks) = (settings.channels, settings.ticks)
  match rng.below(4) {
    0 => List.filled_by(channels * ticks, _ => u16(rng.below(65_536)))
    1 => flat_event(settings, List.filled_by(rng.below(20), _ => {
      (rng.below(channels), rng.below(ticks), [0, 80, 120, 200, 65_535][rng.below(5)])
    }))
    else => detector.event(rng.below(1 << 30), channels, ticks, pulses: rng.below(12))
  }
}

test "a series of events matches the plain version, byte for byte" (seed: Int) {
  var rng = random.new(seed)
  settings = random_settings(edit rng)
  var suppressor = Suppressor.new(settings)
  for _ in 0..3 {
    (number, samples) = (rng.next(), random_event(settings, edit rng))
    expect suppressor.suppress(number, samples).record == plain.suppress(settings, number, samples)
  }
}

test "kept samples come back exactly, and the rest were within the threshold" (seed: Int) {
  var rng = random.new(seed)
  settings = Settings { ..random_settings(edit rng), polarity: :both }
  samples = random_event(settings, edit rng)
  event = read(record_of(settings, samples))
  kept = picture(event)
  for position, value in event.expand() {
    (channel, tick) = (position / settings.ticks, position % settings.ticks)
    allowed = if kept[channel][tick] == '#' { 0 } else { Int(event.bands[channel].threshold) }
    expect (Int(value) - samples[position]).abs() <= allowed
  }
}
