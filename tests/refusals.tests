// The settings and events that are refused, and the reasons that are given.
import /quiet { Boards, MaxShift, Settings, Suppressor, WrongSize }
import ./helpers {
  bare, boarded, flat_event, kept_in, small, standard, steady, suppress_against_plain,
  suppress_in_each_width,
}

test "an event of the wrong size is refused" {
  expect suppress_in_each_width(small, [1, 2, 3]) fails WrongSize { expected: 80, found: 3 }
}

test "a shape that a record can't describe is refused" {
  side = each(1 << 16, (1 << 32) - 1)
  expect Suppressor.new(Settings { ..small, channels: side, ticks: side }) fails :too_many_samples
}

test "a budget that an empty record wouldn't fit is refused" {
  expect Suppressor.new(Settings { ..small, budget: 68 }) fails :budget_too_small(69)

  samples = flat_event(small, [(2, 5, 540)])
  expect suppress_in_each_width(Settings { ..small, budget: 69 }, samples).record.size == 69
}

test "a budget has to have room for the boards" {
  expect Suppressor.new(Settings { ..boarded, budget: 118 }) fails :budget_too_small(119)

  (settings, samples) = (Settings { ..boarded, budget: 119 }, flat_event(boarded, [(0, 5, 900)]))
  expect suppress_against_plain(settings, samples, calibration: steady).record.size == 119
}

test "a ceiling below min_threshold is refused, if the budget is good" {
  settings = Settings { ..bare, min_threshold: 31, max_threshold: 30 }
  expect Suppressor.new(settings) fails :max_threshold_below_min
  expect Suppressor.new(Settings { ..settings, budget: 0 }) fails :budget_too_small(53)
}

fn with_board_size(size: Size) -> Settings {
  Settings { ..standard, boards: Boards { size, max_shift: 127 } }
}

test "a board's size has to be at least 8, and divide the channels" {
  for size in [0, 4, 9, 32] {
    expect Suppressor.new(with_board_size(size)) fails :bad_board_size
  }

  for size in [8, 16] {
    event = suppress_against_plain(with_board_size(size), steady, calibration: steady).event
    expect kept_in(event) == []
  }

  expect MaxShift.of(128) is none and MaxShift.of(-1) is none
}

test "a muted number that isn't a channel is refused, if the other settings are good" {
  expect Suppressor.new(Settings { ..standard, muted: [0, 15] }).settings.muted == [0, 15]

  bad = Settings { ..standard, muted: each<List<Int>>([16], [3, 16], [-1]) }
  expect Suppressor.new(bad) fails :bad_muted_channel
  expect Suppressor.new(Settings { ..bad, budget: 113 }) fails :budget_too_small(114)
  expect Suppressor.new(Settings { ..bad, max_threshold: 9 }) fails :max_threshold_below_min
  expect Suppressor.new(Settings { ..with_board_size(9), muted: bad.muted }) fails :bad_board_size
}

fn refusal_of(settings: Settings) -> Text {
  _ = Suppressor.new(settings) catch reason { return "{reason}" }
  ""
}

test "a refusal's text gives the first setting that's bad" {
  expect refusal_of(Settings { ..standard, channels: 65_536, ticks: 65_536, budget: 0 })
    == "channels times ticks can't be over 4294967295"
  expect refusal_of(Settings { ..standard, budget: 113 })
    == "this many channels need a budget of at least 114 bytes"
  expect refusal_of(Settings { ..with_board_size(9), max_threshold: 9 })
    == "max_threshold can't be below min_threshold"
  expect refusal_of(with_board_size(9))
    == "a board's size has to be at least 8, and divide channels"
  expect refusal_of(Settings { ..standard, muted: [16] })
    == "a muted channel's number has to be from 0 to one less than channels"
}
