// Suppresses one simulated event under a roomy budget and a tight one, and draws what was kept.
import quiet
import ./detector

const channels = 20
const ticks = 96

fn main() {
  samples = detector.event(seed: 3, channels, ticks, pulses: 4)
  Console.print(
    "The event takes {2 * samples.size} bytes. A # is a hit, and a - is kept beside one."
  )
  show(samples, budget: 1000)
  show(samples, budget: 300)
}

fn show(samples: [u16], budget: Size) {
  settings = quiet.Settings { channels, ticks, budget, lead_in: 3, tail: 6 }
  var suppressor = quiet.Suppressor.new(settings)
  output = suppressor.suppress(1, samples)
  event = quiet.read(output.record)
  Console.print("\nWith a budget of {budget} bytes, its record takes {output.record.size}.")
  draw(event)
  Console.print(
    "Lost: {Int(event.loss.groups).with_noun("group", "groups")}, of {event.loss.samples} samples"
  )

  if output.unsuppressed is some(whole) {
    found = quiet.audit(event, quiet.read(whole).expand())
    Console.print("Against the unsuppressed event: {found.wrong} wrong, {found.missed} hits missed")
  }
}

fn draw(event: quiet.Event) {
  var lines = List.filled(event.channels(), List.filled(event.ticks, u8(' ')))
  for stretch in event.stretches {
    band = event.bands[stretch.channel]
    for k, sample in stretch.samples {
      is_hit = (Int(sample) - band.baseline).abs() > band.threshold
      lines[stretch.channel][stretch.tick + k] = if is_hit { '#' } else { '-' }
    }
  }

  for channel, line in lines { Console.print("{channel.zero_pad(2)} |{line.utf8_lossy()}|") }
}
