// Times the package on one core, on events of 4,096 channels.
import quiet { Settings, Suppressor }
import ./detector

const channels = 4096

fn main() {
  for ticks in [4096, 32] {
    // The events differ, as real ones do, so the last event's levels are only a guess at the next.
    events = List.filled_by(4, seed => detector.event(seed, channels, ticks, pulses: ticks / 2))
    usual = Settings { channels, ticks, budget: 1 << 30, check_every: none }
    Console.print("{channels} channels of {ticks} ticks")
    time_suppress("usual", usual, events)
    time_suppress("calibrated", usual, events, is_calibrated: true)
    time_suppress("over budget", Settings { ..usual, budget: 17_000 + 16 * ticks }, events)
    time_suppress("all marked", Settings { ..usual, sigmas: 0.0 }, events)

    var suppressor = Suppressor.new(usual)
    records = events.map(samples => suppressor.suppress(0, samples).record)
    report("read and expand", channels * ticks, round => {
      2 * quiet.read(records[round % records.size]).expand().size
    })
  }
}

fn time_suppress(name: Str, settings: Settings, events: [List<u16>], is_calibrated: Bool = false) {
  var suppressor = Suppressor.new(settings)
  if is_calibrated { suppressor.calibrate(events[0]) }
  report(name, events[0].size, round => {
    suppressor.suppress(u64(round), events[round % events.size]).record.size
  })
}

// Prints the median time of `run`, which returns how many bytes it made.
fn report<E>(name: Str, samples: Size, run: fn(Int) -> Int fails E) fails E {
  var times = List<Duration>(), bytes = 0
  for round in 0..21 {
    start = Clock.monotonic()
    bytes = run(round)
    times.push(Clock.monotonic() - start)
  }

  seconds = times.sorted()[10].float_seconds()
  milliseconds = (seconds * 1e3).to_fixed(2).pad_start(8)
  rate = (2.0 * F64(samples) / seconds / 1e9).to_fixed(1).pad_start(6)
  Console.print(
    "  {name.pad_end(16)}{milliseconds} ms{rate} GB/s{bytes.with_commas().pad_start(12)} bytes"
  )
}
