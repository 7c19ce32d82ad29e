// Which groups go when an event is over its budget, and what the loss says of them.
import random
import /quiet { Event, Loss, Settings, Suppressor, read }
import /src/record
import /test/plain
import ./generators {
  random_event, random_settings, random_spikes, shortened, spikes_level, with_room,
}
import ./helpers {
  Outcome, Value, along, bare, flat_event, kept_channels, kept_count, kept_in, picture, small,
  standard, steady, suppress_against_plain, suppress_in_each_width,
}

// Each of these pulses takes 9 bytes, and an empty record takes 61.
fn three_pulses(budget: Size, heights: [Int; 3]) -> Event {
  settings = Settings { ..small, channels: 3, neighbors: 0, budget }
  spikes = List.filled_by(3, channel => (channel, 5, 500 + heights[channel]))
  suppress_in_each_width(settings, flat_event(settings, spikes)).event
}

test "the weakest groups go first, and the loss is recorded" {
  heights = [7, -12, 4]
  expect three_pulses(88, heights).loss == Loss {}
  expect three_pulses(87, heights).loss
    == Loss { groups: 1, samples: 4, strength: 4, strongest: 4, channels: [2] }

  event = three_pulses(78, heights)
  expect event.loss == Loss { groups: 2, samples: 8, strength: 11, strongest: 7, channels: [0, 2] }
  expect picture(event) == ["................", "....####........", "................"]
}

test "of equal groups, the last goes first" {
  expect three_pulses(87, [5, 5, 5]).loss.channels == [2]
}

test "of equal groups, the later channel goes first, even if its tick is earlier" {
  settings = Settings { ..standard, budget: 121 }
  samples = flat_event(settings, [(2, 9, 540), (5, 1, 460)])
  event = suppress_against_plain(settings, samples, calibration: steady).event
  expect kept_in(event) == [(2, 9, 540, 0)]
  expect event.loss == Loss { groups: 1, samples: 1, strength: 40, strongest: 40, channels: [5] }
}

test "windows that only meet at a corner are separate groups" {
  settings = Settings { ..standard, neighbors: 1, budget: 135 }
  at_corner = flat_event(settings, [(2, 5, 540), (5, 6, 530)])
  Outcome { record, event, .. } = suppress_against_plain(settings, at_corner, calibration: steady)
  expect kept_in(event) == [(1, 5, 500, 0), (2, 5, 540, 0), (3, 5, 500, 0)] and record.size == 135
  expect event.loss
    == Loss { groups: 1, samples: 3, strength: 30, strongest: 30, channels: [4, 5, 6] }

  side_by_side = flat_event(settings, [(2, 5, 540), (5, 5, 530)])
  joined = suppress_against_plain(settings, side_by_side, calibration: steady).event
  expect kept_in(joined) == []
  expect joined.loss
    == Loss { groups: 1, samples: 6, strength: 70, strongest: 70, channels: [1, 2, 3, 4, 5, 6] }
}

test "a weak group takes the place of a strong one only if that can't fit by itself" {
  // The second pulse needs 16-bit samples, so it takes 15 bytes.
  expect three_pulses(61 + 14, [5, 1000, 5]).loss.channels == [1, 2]
  expect three_pulses(61 + 15, [5, 1000, 5]).loss.channels == [0, 2]
}

test "a weak pulse stays with the strong one that it touches" {
  spikes: List<Value> = [(0, 2, 550), (2, 5, 503), (4, 12, 520)]
  samples = flat_event(small, spikes)
  budget = suppress_in_each_width(small, samples).record.size - 1
  event = suppress_in_each_width(Settings { ..small, budget }, samples).event
  expect event.loss == Loss { groups: 1, samples: 8, strength: 20, strongest: 20, channels: [3, 4] }
  expect event.expand() == flat_event(small, spikes[..2])
}

test "an event that's over its budget matches the plain version, and fits" (seed: Int) {
  var rng = random.new(seed)
  roomy = shortened(random_settings(edit rng))
  samples = random_event(roomy, edit rng)
  full = suppress_in_each_width(roomy, samples)
  budget = rng.between(record.empty_size(roomy.channels), full.record.size)
  trimmed = suppress_against_plain(Settings { ..roomy, budget }, samples)
  expect trimmed.record.size <= budget

  // The last byte of a budget is used.
  exact = Settings { ..roomy, budget: trimmed.record.size }
  expect suppress_in_each_width(exact, samples).record == trimmed.record

  // Every marked sample is either there with its own value, or counted as lost.
  expect kept_count(trimmed.event) + trimmed.event.loss.samples == kept_count(full.event)
  for stretch in trimmed.event.stretches {
    waveform = samples.chunk(stretch.channel, roomy.ticks)
    expect stretch.samples == waveform[stretch.tick..stretch.end()]
  }
}

// Channels 0 to 2 each have one hit, which takes 7 bytes. Channel 3 has stuck since it was
// calibrated, and takes 28. An empty record takes 65. Returns the record's size, the channels that
// were kept, and the loss.
fn with_stuck_channel(budget: Size, first_hit: Int, stuck_at: Int) -> (Int, List<Size>, Loss) {
  settings = Settings { ..bare, channels: 4, ticks: 256, budget }
  hits: List<Value> = [(0, 10, first_hit), (1, 20, 550), (2, 30, 520)]
  samples = flat_event(settings, hits + along(channel: 3, stuck_at, settings.ticks))
  outcome = suppress_against_plain(settings, samples, calibration: flat_event(settings))
  (outcome.record.size, kept_channels(outcome.event), outcome.event.loss)
}

test "an oversized group is lost, however strong it is, and the weaker ones stay" {
  loss = Loss { groups: 1, samples: 256, strength: 128_000, strongest: 128_000, channels: [3] }
  expect with_stuck_channel(budget: 92, first_hit: 600, stuck_at: 0) == (86, [0, 1, 2], loss)
}

test "a group that fills the budget exactly isn't oversized" {
  loss = Loss { groups: 3, samples: 3, strength: 170, strongest: 100, channels: [0, 1, 2] }
  expect with_stuck_channel(budget: 93, first_hit: 600, stuck_at: 0) == (93, [3], loss)
}

test "beside an oversized group, the weakest of the others still go first" {
  loss = Loss { groups: 2, samples: 257, strength: 128_020, strongest: 128_000, channels: [2, 3] }
  expect with_stuck_channel(budget: 79, first_hit: 600, stuck_at: 0) == (79, [0, 1], loss)
}

test "an oversized group needn't be the strongest" {
  loss = Loss { groups: 1, samples: 256, strength: 768, strongest: 768, channels: [3] }
  expect with_stuck_channel(budget: 86, first_hit: 2000, stuck_at: 503) == (86, [0, 1, 2], loss)
}

test "a group that fits alone, but not beside a stronger one, takes the weaker ones with it" {
  loss = Loss { groups: 3, samples: 258, strength: 838, strongest: 768, channels: [1, 2, 3] }
  expect with_stuck_channel(budget: 93, first_hit: 2000, stuck_at: 503) == (72, [0], loss)
}

test "every group can be oversized" {
  loss = Loss {
    groups: 4,
    samples: 259,
    strength: 128_170,
    strongest: 128_000,
    channels: [0, 1, 2, 3],
  }

  expect with_stuck_channel(budget: each(65, 71), first_hit: 600, stuck_at: 0) == (65, [], loss)
}

test "a channel that sticks after calibration doesn't cost an event its other pulses" {
  settings = with_room(Settings { ..small, ticks: 256 }, 50)
  var samples = flat_event(settings, [(0, 5, 1400)]), suppressor = Suppressor.new(settings)
  suppressor.calibrate(flat_event(settings))
  before = read(suppressor.suppress(1, samples).record)
  expect before.stretches.size == 2 and before.loss == Loss {}

  samples.chunk(4, settings.ticks).fill(0)
  event = read(suppressor.suppress(2, samples).record)
  expect event.stretches == before.stretches
  expect event.loss.groups == 1 and event.loss.channels == [3, 4]
}

test "an event keeps the same groups with or without its oversized ones" (seed: Int) {
  var rng = random.new(seed)
  shape = Settings { ..random_settings(edit rng), channels: rng.between(6, 16), sigmas: 5.0 }
  (channels, ticks) = (shape.channels, shape.ticks)
  calibration = flat_event(shape, level: spikes_level)
  var samples = random_spikes(shape, edit rng)
  samples.chunk(rng.below(channels), ticks).fill([u16(0), 111, 4095][rng.below(3)])

  full = suppress_in_each_width(shape, samples, calibration).event
  kept = picture(full).map(line => line.bytes.map(mark => mark == '#'))
  groups = plain.groups(kept, crosses_channels: shape.neighbors > 0)
  sizes = groups.map(group => plain.size_of(group, samples.chunks(ticks).list(), shape.boards))
  room = rng.below(sizes.max() else 1)

  var without = copy samples
  for index, group in groups {
    if sizes[index] <= room { continue }
    for (channel, tick) in group { without[channel * ticks + tick] = spikes_level }
  }

  event = suppress_in_each_width(with_room(shape, room), samples, calibration).event
  other = suppress_in_each_width(with_room(shape, room), without, calibration).event
  expect event.stretches == other.stretches
  expect event.loss.groups == other.loss.groups + sizes.count(size => size > room)
}
