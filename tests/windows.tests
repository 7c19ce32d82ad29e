// Which samples are kept around a hit, and that they come back exactly.
import random
import /quiet { Settings }
import /src/record
import ./generators { random_event, random_settings }
import ./helpers { flat_event, picture, small, suppress_in_each_width }

test "a quiet event keeps nothing, and expands to its baselines" {
  samples = flat_event(small)
  event = suppress_in_each_width(small, samples).event
  expect event.stretches.is_empty() and event.expand() == samples
}

test "a pulse is kept with its lead-in, tail and neighbors" {
  samples = flat_event(small, [(2, 5, 540), (2, 6, 520), (1, 4, 501), (4, 15, 501)])
  event = suppress_in_each_width(small, samples).event
  expect picture(event) == [
    "................",
    "....#####.......",
    "....#####.......",
    "....#####.......",
    "................",
  ]

  // The noise beside the pulse comes back, and the noise far from it doesn't.
  expect event.expand() == flat_event(small, [(2, 5, 540), (2, 6, 520), (1, 4, 501)])
}

test "overlapping windows store each sample once" {
  samples = flat_event(small, [(1, 5, 510), (1, 7, 510), (2, 6, 510)])
  outcome = suppress_in_each_width(small, samples)
  expect picture(outcome.event) == [
    "....######......",
    "....######......",
    "....######......",
    ".....####.......",
    "................",
  ]

  // There's one run in each of four channels, and two of them have six 4-bit offsets.
  expect outcome.record.size == record.empty_size(5) + 4 * 7 + 2 * 3
}

test "a window doesn't run on from the end of one channel into the next" {
  settings = Settings { ..small, channels: 3, neighbors: 0 }
  event = suppress_in_each_width(settings, flat_event(settings, [(0, 15, 0), (2, 0, 65_535)])).event
  expect picture(event) == ["..............##", "................", "###............."]
}

test "kept samples come back exactly, and the rest were within the threshold" (seed: Int) {
  var rng = random.new(seed)
  settings = Settings { ..random_settings(edit rng), polarity: :both }
  samples = random_event(settings, edit rng)
  event = suppress_in_each_width(settings, samples).event
  kept = picture(event)
  for position, value in event.expand() {
    (channel, tick) = (position / settings.ticks, position % settings.ticks)
    allowed = if kept[channel][tick] == '#' { 0 } else { Int(event.bands[channel].threshold) }
    expect (Int(value) - samples[position]).abs() <= allowed
  }
}
