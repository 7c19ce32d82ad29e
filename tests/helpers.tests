// What the tests in this folder share. Each of the other files has the tests of one topic.
import /quiet { Boards, Event, Level, Settings, Suppressor, read }
import /src/suppressor as suppressing
import /test/plain

pub const unlimited = 1 << 56

// This has short windows, which reach one neighbor on each side.
pub const small = Settings { channels: 5, ticks: 16, budget: unlimited, lead_in: 1, tail: 2 }

// This keeps nothing but the hits.
pub const bare = Settings {
  channels: 1,
  ticks: 16,
  budget: 1000,
  lead_in: 0,
  tail: 0,
  neighbors: 0,
}

// Most worked cases start from this. A flat waveform's threshold is 10, an empty record takes 114
// bytes, and a lone hit takes 7 more.
pub const standard = Settings { ..bare, channels: 16, budget: 10_000, min_threshold: 10 }

// With boards, an empty record takes 119 bytes, and a lone hit takes 8 more.
pub const boarded = Settings { ..standard, boards: Boards { size: 8, max_shift: 20 } }

// A channel, a tick and the sample there.
pub type Value = (Int, Int, Int)

// Returns an event that's at `level` everywhere but for the given values. Of two for one place, the
// later is used.
pub fn flat_event(settings: Settings, values: [Value] = [], level: u16 = 500) -> List<u16> {
  var samples = List.filled(settings.channels * settings.ticks, level)
  for (channel, tick, value) in values { samples[channel * settings.ticks + tick] = u16(value) }
  samples
}

// Values for one tick of the channels from `first` on.
pub fn across(tick: Int, values: [Int], first: Int = 0) -> List<Value> {
  List.filled_by(values.size, k => (first + k, tick, values[k]))
}

// One value for the first `ticks` ticks of a channel.
pub fn along(channel: Int, value: Int, ticks: Size = standard.ticks) -> List<Value> {
  List.filled_by(ticks, tick => (channel, tick, value))
}

// The usual calibration for `standard` and `boarded`.
pub const steady = flat_event(standard)

// What a new suppressor makes of its first event. That's a check event, so `whole` is what its
// unsuppressed record holds.
pub data Outcome { record: List<u8>, event: Event, whole: Event, levels: List<Level> }

// Suppresses one event, and expects the same answers from sections of several widths. An event this
// small is usually one section, and the others hold one channel, part of a board or a whole one.
pub fn suppress_in_each_width(
  settings: Settings,
  samples: [u16],
  calibration: List<u16>? = none,
) -> Outcome {
  var usual = Suppressor.new(settings)
  if calibration is some(pedestals) { usual.calibrate(pedestals) }
  output = usual.suppress(1, samples)

  for width in [1, 3, 8] {
    if width >= settings.channels { continue }
    var divided = suppressing.with_sections_of(width, settings)
    if calibration is some(pedestals) { divided.calibrate(pedestals) }
    expect divided.suppress(1, samples) == output and divided.levels == usual.levels
  }

  whole = read(output.unsuppressed else panic("the first event is a check event"))
  Outcome { record: output.record, event: read(output.record), whole, levels: usual.levels }
}

// The same, and it also expects the plain version's record, which is slow for a large event.
pub fn suppress_against_plain(
  settings: Settings,
  samples: [u16],
  calibration: List<u16>? = none,
) -> Outcome {
  outcome = suppress_in_each_width(settings, samples, calibration)
  expect outcome.record == plain.suppress_calibrated(settings, 1, samples, calibration)
  outcome
}

// Expects each kept sample to have its value in `samples`, and the plain version's shift.
pub fn expect_exact_values_and_shifts(settings: Settings, event: Event, samples: [u16]) {
  waveforms = samples.chunks(settings.ticks).list()
  shifts = plain.shifts(settings.boards, event.bands.map(band => band.baseline), waveforms)
  for (channel, tick, value, shift) in kept_in(event) {
    expect value == waveforms[channel][tick] and shift == shifts[channel][tick]
  }
}

// Draws an event with a line for each channel, and a # for each sample that was kept.
pub fn picture(event: Event) -> List<Text> {
  var lines = List.filled(event.channels(), List.filled(event.ticks, u8('.')))
  for stretch in event.stretches {
    lines[stretch.channel][stretch.tick..stretch.end()].fill('#')
  }

  lines.map(line => line.utf8_lossy())
}

// Returns the channel, tick, value and shift of each kept sample.
pub fn kept_in(event: Event) -> List<(Int, Int, Int, Int)> {
  var kept = List<(Int, Int, Int, Int)>()
  for index, stretch in event.stretches {
    for k, shift in event.shifts_of(index) {
      kept.push((stretch.channel, stretch.tick + k, stretch.samples[k], shift))
    }
  }

  kept
}

pub fn kept_count(event: Event) -> Int { event.stretches.sum(stretch => stretch.samples.size) }

// Returns the channel of each stretch.
pub fn kept_channels(event: Event) -> List<Size> { event.stretches.map(stretch => stretch.channel) }

// Returns where each stretch starts and ends.
pub fn kept_ticks(event: Event) -> List<(Int, Int)> {
  event.stretches.map(stretch => (stretch.tick, stretch.end()))
}
