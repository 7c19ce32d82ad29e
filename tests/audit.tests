// What an audit says of a suppressed event.
import random
import /quiet { Audit, Boards, Loss, Settings, WrongSize, audit }
import /test/plain
import ./generators { random_board_settings, random_event, random_settings, with_random_room }
import ./helpers {
  across, boarded, flat_event, kept_in, small, standard, steady, suppress_against_plain,
  suppress_in_each_width,
}

test "an audit finds wrong samples, and pulses that were left out" {
  settings = Settings { ..small, polarity: :positive }
  var samples = flat_event(settings, [(1, 0, 460), (1, 5, 540), (1, 15, 497), (4, 2, 501)])
  event = suppress_in_each_width(settings, samples).event
  expect event.bands[1].threshold == 2
  expect audit(event, samples) == Audit { wrong: 0, missed: 2, largest_left_out: 40 }

  samples[5] += 1
  expect audit(event, samples).wrong == 1
  expect audit(event, samples[1..]) fails WrongSize { expected: 80, found: 79 }
}

test "an audit works out the shifts again, and counts a kept sample that's wrong once" {
  samples = flat_event(boarded, across(tick: 5, [515; 8]) + [(2, 5, 540)])
  event = suppress_against_plain(boarded, samples, calibration: steady).event
  expect audit(event, samples) == Audit { wrong: 0, missed: 0, largest_left_out: 15 }

  other = flat_event(boarded, across(tick: 5, [514; 8]) + [(2, 5, each(540, 541))])
  expect audit(event, other).wrong == 1
}

test "an audit's missed goes by height, and its largest_left_out by the baseline" {
  settings = Settings { ..boarded, neighbors: 1, polarity: :negative }
  samples = flat_event(settings, across(tick: 5, [485; 7]))
  event = suppress_against_plain(settings, samples, calibration: steady).event
  expect audit(event, samples) == Audit { wrong: 0, missed: 1, largest_left_out: 15 }
}

test "a lost hit by the ceiling is missed only if its height is beyond the threshold" {
  boards = Boards { size: 8, max_shift: 30 }
  settings = Settings { ..standard, polarity: :positive, max_threshold: 10, boards, budget: 127 }
  samples = flat_event(settings, across(tick: 5, [530; 8]) + [(3, 5, 511)])
  event = suppress_against_plain(settings, samples, calibration: steady).event
  expect kept_in(event) == [(3, 5, 511, 30)] and audit(event, samples).missed == 0
  expect event.loss
    == Loss { groups: 7, samples: 7, strength: 0, strongest: 0, channels: [0, 1, 2, 4, 5, 6, 7] }

  tight = Settings { ..settings, budget: 119 }
  empty = suppress_against_plain(tight, samples, calibration: steady).event
  expect kept_in(empty) == [] and audit(empty, samples).missed == 1
  expect empty.loss == Loss {
    groups: 8,
    samples: 8,
    strength: 19,
    strongest: 19,
    channels: [0, 1, 2, 3, 4, 5, 6, 7],
  }
}

test "an audit matches the plain version, even against another event" (seed: Int) {
  var rng = random.new(seed)
  settings = with_random_room(random_settings(edit rng), 1, edit rng)
  samples = random_event(settings, edit rng)
  event = suppress_in_each_width(settings, samples).event
  for originals in [samples, random_event(settings, edit rng)] {
    expect audit(event, originals) == plain.audit(event, originals)
  }
}

test "with boards, an audit matches the plain version, even against another event" (seed: Int) {
  var rng = random.new(seed)
  settings = with_random_room(random_board_settings(edit rng), 3, edit rng)
  samples = random_event(settings, edit rng)
  event = suppress_in_each_width(settings, samples).event
  expect audit(event, samples).wrong == 0

  // This changes a board's shift at one tick, and may change no kept sample.
  var nudged = copy samples
  tick = rng.below(settings.ticks)
  for channel in 0..5 { nudged[channel * settings.ticks + tick] ^= 4 }
  for originals in [samples, nudged, random_event(settings, edit rng)] {
    expect audit(event, originals) == plain.audit(event, originals)
  }
}
