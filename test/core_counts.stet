// Runs the same series of events on each number of cores, and compares all that comes out. Ordinary
// tests can't, since their parallel loops run in order.
import cores
import io
import quiet { Audit, Boards, Level, Output, Settings, Suppressor }
import ../demo/detector

// This has enough samples to be expanded on all cores.
const roomy = Settings { channels: 4096, ticks: 3100, budget: 1 << 30, check_every: 2 }

// A suppressor is calibrated before its last event. `trims` says that every event loses a group.
data Trial { settings: Settings, calibration: List<u16>, trims: Bool = true }

data Outcome { output: Output, levels: List<Level>, expanded: List<u16>, audit: Audit }

fn main() {
  most = cores.count()
  if most == 1 {
    if Env.get("SKIP_FILE") is some(file) { io.save("{file}", "there's only one core") }
    return
  }

  events = List.filled_by(3, seed => {
    detector.event(seed, roomy.channels, roomy.ticks, pulses: 2000, tracks: 5)
  })

  // The limit on cores can only be lowered.
  trials = trials_with(calibration: events[0])
  expected = outcomes(trials, events)
  for count in [most, 16, 7, 4, 3, 2, 1] {
    if count > most { continue }
    cores.at_most(count)
    if outcomes(trials, events) != expected {
      panic("{count} cores and {most} give different answers")
    }
  }
}

// Covers events that fit and ones that don't, with and without boards, muting or adrift channels.
// With the tightest budget, the tracks are oversized.
fn trials_with(calibration: [u16]) -> List<Trial> {
  tight = Settings { ..roomy, budget: 150_000 }
  tightest = Settings { ..roomy, budget: 25_000, max_threshold: 12 }
  boarded = Settings { ..roomy, budget: 300_000, boards: Boards { size: 128, max_shift: 20 } }
  muting = Settings { ..boarded, max_threshold: 60, muted: List.filled_by(500, k => 7 * k) }
  [
    Trial { settings: roomy, calibration, trims: false },
    Trial { settings: tight, calibration },
    Trial { settings: tightest, calibration },
    Trial { settings: boarded, calibration },
    Trial { settings: muting, calibration },
    Trial { settings: Settings { ..tight, polarity: :positive }, calibration: raised(calibration) },
  ]
}

fn outcomes(trials: [Trial], events: [List<u16>]) -> List<Outcome> {
  var found = List<Outcome>()
  for trial in trials {
    var suppressor = Suppressor.new(trial.settings)
    for number, samples in events {
      if number == events.size - 1 { suppressor.calibrate(trial.calibration) }
      output = suppressor.suppress(u64(number), samples)
      event = quiet.read(output.record)
      if (event.loss.groups > 0) != trial.trims { panic("only a tight budget trims") }
      audit = quiet.audit(event, events[1])
      found.push(Outcome { output, levels: suppressor.levels, expanded: event.expand(), audit })
    }
  }

  found
}

// Returns the event with every seventh channel 30 counts higher. After a calibration on that, those
// channels are adrift.
fn raised(samples: [u16]) -> List<u16> {
  List.filled_by(samples.size, at => samples[at] + if at / roomy.ticks % 7 == 0 { 30 } else { 0 })
}
