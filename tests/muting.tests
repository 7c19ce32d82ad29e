// What muting a channel changes and leaves alone, and when the ceiling puts it in the loss.
import random
import /quiet { Audit, Band, Boards, Loss, Settings, Suppressor, audit, read }
import ./generators { random_calibration, random_event, random_muted_settings, with_room }
import ./helpers {
  Outcome, across, along, boarded, flat_event, kept_in, standard, steady, suppress_against_plain,
  suppress_in_each_width,
}

const muting = Settings { ..standard, muted: [3] }

// Channel 3 sparks three times, and channel 8 has a pulse.
const sparking = flat_event(standard, [(3, 2, 900), (3, 6, 900), (3, 10, 900), (8, 5, 540)])

test "a muted channel's sparks are left out, with or without calibration" {
  calibration = each<List<u16>?>(none, steady)
  Outcome { record, event, whole, .. } = suppress_against_plain(muting, sparking, calibration)
  expect kept_in(event) == [(8, 5, 540, 0)] and record.size == 121 and event.loss == Loss {}
  expect event.bands
    == List.filled_by(16, c => Band { baseline: 500, threshold: if c == 3 { 65_535 } else { 10 } })
  expect whole.bands == event.bands and whole == suppress_against_plain(muting, sparking).whole
  expect audit(event, sparking) == Audit { wrong: 0, missed: 0, largest_left_out: 400 }
  expect kept_in(suppress_against_plain(standard, sparking, calibration).event)
    == [(3, 2, 900, 0), (3, 6, 900, 0), (3, 10, 900, 0), (8, 5, 540, 0)]
}

test "a muted channel's sparks don't take the budget" {
  event = suppress_against_plain(Settings { ..muting, budget: 128 }, sparking).event
  expect kept_in(event) == [(8, 5, 540, 0)] and event.loss == Loss {}

  unmuted = suppress_against_plain(Settings { ..standard, budget: 128 }, sparking).event
  expect kept_in(unmuted) == [(3, 2, 900, 0), (3, 6, 900, 0)]
  expect unmuted.loss
    == Loss { groups: 2, samples: 2, strength: 440, strongest: 400, channels: [3, 8] }
}

test "a muted channel is kept in a neighbor's window, and adds nothing to its strength" {
  settings = Settings { ..muting, neighbors: 1 }
  samples = flat_event(settings, [(4, 5, 540), (3, 5, 900), (3, 10, 900)])
  full = suppress_against_plain(settings, samples)
  expect kept_in(full.event) == [(3, 5, 900, 0), (4, 5, 540, 0), (5, 5, 500, 0)]
  expect full.record.size == 135

  event = suppress_against_plain(Settings { ..settings, budget: 134 }, samples).event
  expect kept_in(event) == []
  expect event.loss
    == Loss { groups: 1, samples: 3, strength: 40, strongest: 40, channels: [3, 4, 5] }
}

test "a window reaches past a muted channel" {
  settings = Settings { ..muting, neighbors: 2 }
  expect kept_in(suppress_against_plain(settings, flat_event(settings, [(4, 5, 540)])).event)
    == [(2, 5, 500, 0), (3, 5, 500, 0), (4, 5, 540, 0), (5, 5, 500, 0), (6, 5, 500, 0)]
}

test "a muted channel still counts toward its board's shift" {
  samples = flat_event(boarded, across(tick: 5, [515; 5]))
  (one, two) = (Settings { ..boarded, muted: [3] }, Settings { ..boarded, muted: [3, 6] })
  expect kept_in(suppress_against_plain(one, samples, calibration: steady).event)
    == [(5, 5, 500, 15), (6, 5, 500, 15), (7, 5, 500, 15)]
  expect kept_in(suppress_against_plain(two, samples, calibration: steady).event)
    == [(5, 5, 500, 15), (7, 5, 500, 15)]
}

test "the order of the muted channels and any repeats don't matter" {
  Outcome { record, event, .. } =
    suppress_against_plain(Settings { ..standard, muted: [8, 3, 8] }, sparking)
  expect kept_in(event) == [] and record.size == 114 and event.loss == Loss {}
  expect suppress_against_plain(Settings { ..standard, muted: [3, 8] }, sparking).record == record
}

test "every channel can be muted" {
  settings = Settings { ..standard, muted: List.filled_by(16, channel => channel) }
  event = suppress_against_plain(settings, sparking).event
  expect kept_in(event) == [] and event.bands.all(band => band.threshold == 65_535)
}

test "on a muted channel, even a height over 65,535 is no hit and has no strength" {
  settings = Settings { ..boarded, muted: [0], neighbors: 1 }
  calibration = flat_event(settings, along(channel: 0, 0))
  spike = along(channel: 0, 0) + across(tick: 5, [65_535, 480, 480, 480, 480, 480, 480, 480])
  samples = flat_event(settings, spike)
  event = suppress_against_plain(settings, samples, calibration).event
  expect kept_in(event) == [] and event.loss == Loss {}

  // The record doesn't say that the channel was muted, so an audit can only go by its threshold.
  expect audit(event, samples) == Audit { wrong: 0, missed: 1, largest_left_out: 65_535 }

  beside = flat_event(settings, spike + [(1, 5, 520)])
  expect kept_in(suppress_against_plain(settings, beside, calibration).event)
    == [(0, 5, 65_535, -20), (1, 5, 520, -20), (2, 5, 480, -20)]
  expect suppress_against_plain(with_room(settings, 0), beside, calibration).event.loss.strength
    == 40
}

test "muting changes no level or shift, and no other channel's hits or threshold" (seed: Int) {
  var rng = random.new(seed)

  // These keep nothing but the hits.
  settings = Settings { ..random_muted_settings(edit rng), lead_in: 0, tail: 0, neighbors: 0 }
  samples = random_event(settings, edit rng)
  calibration = random_calibration(settings, edit rng)
  Outcome { event, whole, levels, .. } = suppress_in_each_width(settings, samples, calibration)
  usual = suppress_in_each_width(Settings { ..settings, muted: [] }, samples, calibration)
  expect levels == usual.levels and kept_in(whole) == kept_in(usual.whole)
  expect kept_in(event) == kept_in(usual.event).filter(kept => not settings.muted.has(kept.0))
  for channel, band in usual.event.bands {
    threshold = if settings.muted.has(channel) { u16(65_535) } else { band.threshold }
    expect event.bands[channel] == Band { ..band, threshold }
  }

  expect whole.bands == event.bands
}

test "a muted channel that leaves out a spark beyond the ceiling is listed in the loss" {
  settings = Settings { ..muting, boards: each<Boards?>(none, boarded.boards), max_threshold: 399 }
  calibration = each<List<u16>?>(none, steady)
  Outcome { event, whole, .. } = suppress_against_plain(settings, sparking, calibration)
  expect kept_in(event) == [(8, 5, 540, 0)] and event.loss == Loss { channels: [3] }
  expect event.bands[3].threshold == 65_535 and audit(event, sparking).missed == 0
  expect whole.loss == Loss {}

  dip = flat_event(settings, [(3, 15, 100)])
  expect suppress_against_plain(settings, dip, calibration).event.loss == Loss { channels: [3] }

  // A spark at the ceiling is within it, and one polarity promises no limit on the error.
  for other in [
    Settings { ..settings, max_threshold: 400 },
    Settings { ..settings, polarity: :positive },
  ] {
    unlisted = suppress_against_plain(other, sparking, calibration).event
    expect kept_in(unlisted) == [(8, 5, 540, 0)] and unlisted.loss == Loss {}
  }
}

test "a muted spark that a neighbor's window keeps isn't listed, and has no strength if it's lost" {
  boards = each<Boards?>(none, boarded.boards)
  settings = Settings { ..muting, boards, max_threshold: 30, neighbors: 1 }
  samples = flat_event(settings, [(2, 5, 540), (3, 5, 900)])
  event = suppress_against_plain(settings, samples, calibration: steady).event
  expect event.expand() == samples and event.loss == Loss {}

  tight = Settings { ..settings, budget: 119 }
  expect suppress_against_plain(tight, samples, calibration: steady).event.loss
    == Loss { groups: 1, samples: 3, strength: 40, strongest: 40, channels: [1, 2, 3] }
}

test "a muted channel is listed only in the event that had the spark" {
  var suppressor = Suppressor.new(Settings { ..muting, max_threshold: 30 })
  expect read(suppressor.suppress(1, sparking).record).loss == Loss { channels: [3] }
  expect read(suppressor.suppress(2, steady).record).loss == Loss {}
}

test "a muted channel over the ceiling is listed in order among those that lost a group" {
  settings = Settings { ..muting, max_threshold: 50, budget: 121 }
  samples = flat_event(settings, [(1, 5, 520), (3, 5, 900), (8, 5, 530), (12, 5, 540)])
  event = suppress_against_plain(settings, samples, calibration: steady).event
  expect kept_in(event) == [(12, 5, 540, 0)]
  expect event.loss
    == Loss { groups: 2, samples: 2, strength: 50, strongest: 30, channels: [1, 3, 8] }
  expect audit(event, samples) == Audit { wrong: 0, missed: 2, largest_left_out: 400 }
}
