// Times a whole stream of events, in two shapes, with and without calibration. Every record is read
// back, one in ten is expanded, and each check event is audited.
//
// The argument is how many times to repeat the events, which take about 350 MB.
import parallel
import quiet { Extent, Settings, Suppressor }
import ./detector

// Each shape gets this many samples in a round.
const round_samples = 10 * 4096 * 4096

type Stage = ordinary | busy | read | expand | check

// How long each stage has taken, and what the stream has produced.
type Tally { last: MonotonicTime, times: List<Duration>, digest: u64 = 0, trimmed: Int = 0 }

// Charges a stage for the time since the last call.
fn Tally.charge(edit self, stage: Stage) {
  now = Clock.monotonic()
  @times[Int(stage)] += now - @last
  @last = now
}

// Builds that give the same answers end with the same digest.
fn Tally.note(edit self, value: u64) { @digest = (@digest ^ value) *% 0x100_0000_01b3 }

fn main() {
  rounds = if Env.args() is [arg] { arg.to_int() else panic("expected a number") } else { 100 }
  Console.print("{"ms".pad_start(24)}{Stage.all.map(stage => stage.name.pad_start(9)).join("")}")
  total = time_shape(4096, 4096, rounds) + time_shape(16_384, 256, rounds)
  Console.print("{total.ms()} ms in all")
}

fn time_shape(channels: Extent, ticks: Extent, rounds: Int) -> Duration {
  size = channels * ticks
  events = parallel.filled_by(round_samples / size, seed => {
    activity = if is_busy(seed) { 8 } else { 1 }
    detector.event(seed, channels, ticks, pulses: activity * size / 8000, tracks: activity * 3)
  })

  var trial = Suppressor.new(Settings { channels, ticks, budget: 1 << 40, check_every: none })
  settings = Settings { channels, ticks, budget: 3 * trial.suppress(0, events[0]).record.size }
  pedestals = detector.event(seed: -2, channels, ticks, pulses: 0)

  var total = 0s
  for is_calibrated in [false, true] {
    start = Clock.monotonic()
    var tally = Tally { last: start, times: Stage.all.map(_ => 0s) }
    var suppressor = Suppressor.new(settings)
    if is_calibrated { suppressor.calibrate(pedestals) }
    for number in 0..rounds * events.size {
      handle(edit suppressor, number, events[number % events.size], edit tally)
    }

    total += tally.last - start
    name = "{channels} x {ticks}{if is_calibrated { ", calibrated" } else { "" }}"
    columns = tally.times.map(time => "{time.ms()}".pad_start(9)).join("")
    Console.print("{name.pad_end(24)}{columns}  {tally.trimmed} trimmed, {tally.digest.hex(16)}")
  }

  total
}

fn is_busy(number: Int) -> Bool { number % 10 == 7 }

fn handle(edit suppressor: Suppressor, number: Size, samples: [u16], edit tally: Tally) {
  output = suppressor.suppress(u64(number), samples)
  tally.note(output.record.load_le32(output.record.size - 4))
  kind: Stage = if is_busy(number) { :busy } else { :ordinary }
  tally.charge(if output.unsuppressed is none { kind } else { :check })
  read_back(output, number, edit tally)
  tally.charge(:read)  // This is the time that it took to free the event.
}

fn read_back(output: quiet.Output, number: Size, edit tally: Tally) {
  event = quiet.read(output.record)
  tally.note(u64(event.stretches.size))
  tally.trimmed += Int(event.loss.groups > 0)
  tally.charge(:read)

  // Busy and ordinary events take their turns.
  if number % 10 == number / 10 % 10 {
    tally.note(event.expand()[number])
    tally.charge(:expand)
  }

  if output.unsuppressed is some(whole) {
    found = quiet.audit(event, quiet.read(whole).expand())
    if found.wrong > 0 { panic("a kept sample came back wrong") }
    tally.note(u64(found.missed + found.largest_left_out))
    tally.charge(:check)
  }
}
