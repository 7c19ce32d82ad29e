// How a board's shift changes the hits and the strengths, and that it comes back with each sample.
import random
import /quiet { Audit, Band, Boards, Loss, Polarity, Settings, audit }
import ./generators {
  random_board_settings, random_calibration, random_event, with_random_room, with_room,
}
import ./helpers {
  Outcome, across, along, boarded, expect_exact_values_and_shifts, flat_event, kept_channels,
  kept_in, picture, standard, steady, suppress_against_plain, suppress_in_each_width,
}

// What `kept_in` gives for the first board's samples at tick 5, if they all have one shift.
fn whole_board(values: [Int], shift: Int) -> List<(Int, Int, Int, Int)> {
  List.filled_by(8, channel => (channel, 5, values[channel], shift))
}

const pulse_on_shift = [515, 515, 540, 515, 515, 515, 515, 515]

test "a pulse is kept with its raw value and its shift, and the shared noise isn't" {
  samples = flat_event(boarded, across(tick: 5, pulse_on_shift))
  Outcome { event, whole, .. } = suppress_against_plain(boarded, samples, calibration: steady)
  expect kept_in(event) == [(2, 5, 540, 15)]
  expect event.expand() == flat_event(boarded, [(2, 5, 540)])
  expect whole.expand() == samples and kept_in(whole).size == samples.size
  expect kept_in(whole).filter(kept => kept.3 != 0) == whole_board(pulse_on_shift, 15)
}

test "without boards, or with a max_shift of 0, the shared noise is kept too" {
  settings = Settings { ..standard, boards: each<Boards?>(none, Boards { size: 8, max_shift: 0 }) }
  samples = flat_event(settings, across(tick: 5, pulse_on_shift))
  event = suppress_against_plain(settings, samples, calibration: steady).event
  expect kept_in(event) == whole_board(pulse_on_shift, 0)
}

test "boards take their bytes even with a max_shift of 0" {
  (boards, size) = each<(Boards?, Int)>((none, 121), (Boards { size: 8, max_shift: 0 }, 127))
  settings = Settings { ..standard, boards }
  samples = flat_event(settings, [(3, 5, 540)])
  Outcome { record, event, .. } = suppress_against_plain(settings, samples, calibration: steady)
  expect kept_in(event) == [(3, 5, 540, 0)] and record.size == size
}

test "a sample at its baseline can be a hit, and its neighbors cross to the next board" {
  settings = Settings { ..boarded, neighbors: 1 }
  samples = flat_event(settings, across(tick: 5, [485; 7]))
  expect kept_in(suppress_against_plain(settings, samples, calibration: steady).event)
    == [(6, 5, 485, -15), (7, 5, 500, -15), (8, 5, 500, 0)]

  negative = Settings { ..settings, polarity: :negative }
  expect kept_in(suppress_against_plain(negative, samples, calibration: steady).event) == []
}

test "a pulse on over half of a board is taken for a shift" {
  (count, kept) = each((4, whole_board([515; 8], 0)[..4]), (5, whole_board([500; 8], 15)[5..]))
  samples = flat_event(boarded, across(tick: 5, List.filled(count, 515)))
  expect kept_in(suppress_against_plain(boarded, samples, calibration: steady).event) == kept
}

test "a shift can't hide a sample beyond the ceiling, or beyond the threshold plus max_shift" {
  (value, max_threshold, is_kept) =
    each((530, 65_535, false), (530, 30, false), (530, 29, true), (531, 65_535, true))
  settings = Settings { ..boarded, max_threshold: u16(max_threshold) }
  samples = flat_event(settings, across(tick: 5, [value; 8]))
  event = suppress_against_plain(settings, samples, calibration: steady).event
  expect kept_in(event) == if is_kept { whole_board([value; 8], 20) } else { [] }
}

test "shared noise doesn't raise the thresholds, with or without calibration" {
  noise = List.filled_by(256, at => u16(if at % 16 < 15 { 480 + 10 * (at % 16 % 5) } else { 500 }))
  var samples = copy noise
  samples[3 * 16] = 510
  calibration = each<List<u16>?>(none, noise)
  settings = Settings { ..boarded, min_threshold: 0 }
  event = suppress_against_plain(settings, samples, calibration).event
  expect event.bands == List.filled(16, Band { baseline: 500, threshold: 1 })
  expect kept_in(event) == [(3, 0, 510, -20)]

  without_boards = Settings { ..standard, min_threshold: 0 }
  expect kept_in(suppress_against_plain(without_boards, samples, calibration).event) == []
}

test "strength goes by height, and shifts count toward the budget" {
  shared = across(tick: 3, [515; 8]) + across(tick: 9, [485; 8], first: 8)
  samples = flat_event(boarded, shared + [(1, 3, 540), (12, 9, 515)])
  full = suppress_against_plain(boarded, samples, calibration: steady)
  expect kept_in(full.event) == [(1, 3, 540, 15), (12, 9, 515, -15)]

  exact = Settings { ..boarded, budget: full.record.size }
  expect suppress_against_plain(exact, samples, calibration: steady).record == full.record

  tight = Settings { ..boarded, budget: full.record.size - 1 }
  event = suppress_against_plain(tight, samples, calibration: steady).event
  expect kept_in(event) == [(12, 9, 515, -15)]
  expect event.loss == Loss { groups: 1, samples: 1, strength: 25, strongest: 25, channels: [1] }
}

test "a group's shifts count toward whether it's oversized" {
  // Channel 0's run takes 7 bytes and its shifts 16. Channel 9's hit takes 8 in all.
  samples = flat_event(boarded, along(channel: 0, 600) + [(9, 5, 520)])
  (room, kept) = each((22, 9), (23, 0))
  event = suppress_against_plain(with_room(boarded, room), samples, calibration: steady).event
  expect kept_channels(event) == [kept]
}

test "a height can be over 65,535" {
  settings = Settings { ..boarded, min_threshold: 65_535 }
  calibration = flat_event(settings, along(channel: 0, 0))
  spike = across(tick: 5, [65_535, 480, 480, 480, 480, 480, 480, 480])
  samples = flat_event(settings, along(channel: 0, 0) + spike)
  full = suppress_against_plain(settings, samples, calibration)
  expect kept_in(full.event) == [(0, 5, 65_535, -20)]

  tight = Settings { ..settings, budget: full.record.size - 1 }
  event = suppress_against_plain(tight, samples, calibration).event
  expect kept_in(event) == [] and event.loss.strength == 65_555
}

test "a hit that's only beyond the ceiling can have no strength, and is still kept or recorded" {
  settings = Settings { ..boarded, max_threshold: 12 }
  samples = flat_event(settings, across(tick: 5, [515; 8]))
  expect kept_in(suppress_against_plain(settings, samples, calibration: steady).event)
    == whole_board([515; 8], 15)

  event = suppress_against_plain(with_room(settings, 7 * 8), samples, calibration: steady).event
  expect event.loss == Loss { groups: 1, samples: 1, strength: 0, strongest: 0, channels: [7] }
  expect audit(event, samples) == Audit { wrong: 0, missed: 0, largest_left_out: 15 }
}

test "kept samples have their values and shifts, and no shift hides a large pulse" (seed: Int) {
  var rng = random.new(seed)
  settings = with_random_room(random_board_settings(edit rng), 6, edit rng)
  samples = random_event(settings, edit rng)
  Outcome { record, event, .. } =
    suppress_in_each_width(settings, samples, random_calibration(settings, edit rng))
  expect record.size <= settings.budget
  expect_exact_values_and_shifts(settings, event, samples)

  (kept, board) = (picture(event), settings.boards else panic("it has boards"))
  for channel, band in event.bands {
    if event.loss.channels.has(channel) { continue }
    limit = min(Int(band.threshold) + board.max_shift, settings.max_threshold)
    for tick, sample in samples.chunk(channel, settings.ticks) {
      if kept[channel][tick] == '#' { continue }
      expect settings.polarity is :negative or Int(sample) - band.baseline <= limit
      expect settings.polarity is :positive or Int(band.baseline) - sample <= limit
    }
  }
}

test "after calibration, moving a whole board at a tick changes no hit and no strength" (
  seed: Int,
) {
  var rng = random.new(seed)
  settings = Settings { ..boarded, polarity: Polarity.all[rng.below(3)] }

  // At most three channels of each board have pulses, so each median starts within 5 of 0.
  samples = List.filled_by(256, at => {
    reach = if at / 16 % 8 < 3 and rng.chance(0.3) { 60 } else { 5 }
    u16(500 + rng.between(-reach, reach))
  })

  amounts = List.filled_by(2, _ => List.filled_by(16, _ => rng.between(-15, 15)))
  moved = List.filled_by(256, at => u16(amounts[at / 128][at % 16] + samples[at]))
  expect picture(suppress_against_plain(settings, moved, calibration: steady).event)
    == picture(suppress_against_plain(settings, samples, calibration: steady).event)

  // With no room, the loss has every hit's strength.
  tight = with_room(settings, 0)
  expect suppress_against_plain(tight, moved, calibration: steady).event.loss
    == suppress_against_plain(tight, samples, calibration: steady).event.loss
}
