// Times single calls, on usual events and odd ones. stream.stet times a whole stream.
import quiet { Boards, Extent, Settings, Suppressor }
import random
import ./detector

fn main() {
  time_shape(channels: 4096, ticks: 4096)
  time_shape(channels: 4096, ticks: 32)
  time_shape(channels: 3, ticks: 1_000_003)
  time_shape(channels: 8, ticks: 100)
}

fn time_shape(channels: Extent, ticks: Extent) {
  // The events differ, as real ones do, so the last event's levels are only a guess at the next.
  size = channels * ticks
  events = List.filled_by(4, seed => detector.event(seed, channels, ticks, size.ceil_div(8192)))
  var rng = random.new(1)
  noisy = events.map(samples => samples.map(sample => sample + u16(rng.below(100))))

  usual = Settings { channels, ticks, budget: 1 << 30, check_every: none }
  Console.print("{channels} channels of {ticks} ticks")
  time_suppress("usual", usual, events)
  time_suppress("calibrated", usual, events, is_calibrated: true)
  time_suppress(
    "  one polarity",
    Settings { ..usual, polarity: :positive },
    events,
    is_calibrated: true,
  )
  time_suppress("noisy", usual, noisy)
  time_suppress("over budget", with_tight_budget(usual), events)
  time_suppress("all marked", Settings { ..usual, sigmas: 0.0 }, events)
  time_suppress("300 neighbors", Settings { ..usual, neighbors: 300 }, events)

  muting = Settings { ..usual, muted: List.filled_by(channels.ceil_div(100), k => 100 * k) }
  time_suppress("1% muted", muting, events)
  time_suppress("  with a ceiling", Settings { ..muting, max_threshold: 100 }, events)

  var suppressor = Suppressor.new(usual)
  records = events.map(samples => suppressor.suppress(0, samples).record)
  report("read and expand", size, round => {
    2 * quiet.read(records[round % records.size]).expand().size
  })

  if channels % 32 == 0 { time_boards(usual, events) }
}

// Each 32 channels share 5 counts of noise.
fn time_boards(usual: Settings, quieter: [List<u16>]) {
  events = List.filled_by(quieter.size, seed => {
    detector.with_shared_noise(quieter[seed], seed + 10, usual.ticks, board_size: 32, sigma: 5.0)
  })

  settings = Settings { ..usual, boards: Boards { size: 32, max_shift: 25 } }
  time_suppress("with boards", settings, events)
  time_suppress("  calibrated", settings, events, is_calibrated: true)
  time_suppress(
    "    one polarity",
    Settings { ..settings, polarity: :positive },
    events,
    is_calibrated: true,
  )
  time_suppress("  over budget", with_tight_budget(settings), events)
  time_suppress("  all marked", Settings { ..settings, sigmas: 0.0 }, events)

  var suppressor = Suppressor.new(settings)
  records = events.map(samples => suppressor.suppress(0, samples).record)
  report("  read, expand", events[0].size, round => {
    2 * quiet.read(records[round % records.size]).expand().size
  })
}

// An empty record takes this many bytes, and a little over 4 for each channel, as README.md says.
const header_and_checksum = 48
const added_by_boards = 5
const most_per_channel = 5

// Leaves about a byte for each 256 samples, which is a quarter of what a large event's pulses take.
fn with_tight_budget(settings: Settings) -> Settings {
  Settings { channels, ticks, boards, .. } = settings
  fixed = header_and_checksum + if boards is none { 0 } else { added_by_boards }
  Settings { ..settings, budget: fixed + most_per_channel * channels + channels * ticks / 256 }
}

fn time_suppress(name: Str, settings: Settings, events: [List<u16>], is_calibrated: Bool = false) {
  var suppressor = Suppressor.new(settings)
  if is_calibrated { suppressor.calibrate(events[0]) }
  report(name, events[0].size, round => {
    suppressor.suppress(u64(round), events[round % events.size]).record.size
  })
}

// Prints the median time of `run`, which returns how many bytes it made.
fn report<E>(name: Str, samples: Size, run: fn(Int) -> Int fails E) fails E {
  calls = (1 << 20).ceil_div(samples)  // One call on a tiny event is too quick to time.
  var times = List<Duration>(), bytes = 0
  for round in 0..21 {
    start = Clock.monotonic()
    for call in 0..calls { bytes = run(round * calls + call) }
    times.push(Clock.monotonic() - start)
  }

  seconds = times.sorted()[10].float_seconds() / F64(calls)
  micros = (seconds * 1e6).to_fixed(1).pad_start(9)
  rate = (2.0 * F64(samples) / seconds / 1e9).to_fixed(1).pad_start(6)
  Console.print(
    "  {name.pad_end(16)}{micros} us{rate} GB/s{bytes.with_commas().pad_start(12)} bytes"
  )
}
