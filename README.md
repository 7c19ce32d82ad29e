# quiet
A Stet package that squeezes the quiet stretches out of detector waveforms. It estimates each
channel's baseline and noise, and keeps each pulse with its lead-in, its tail and its neighboring
channels, in a record that fits a budget.

Add it to a program with `stet add PATH/TO/THIS/FOLDER lab/quiet`.

```stet
import lab/quiet

fn main() {
  // An event is all of channel 0's samples, then all of channel 1's, and so on.
  var samples = List.filled(8 * 1000, u16(500))
  samples[3 * 1000 + 200] = 740

  settings = quiet.Settings { channels: 8, ticks: 1000, budget: 4096 }
  var suppressor = quiet.Suppressor.new(settings)
  output = suppressor.suppress(number: 1, samples)  // Store output.record, which is 127 bytes.

  event = quiet.read(output.record)
  for stretch in event.stretches {
    Console.print("channel {stretch.channel}, ticks {stretch.tick}..{stretch.end()}")
  }

  if event.loss.groups > 0 { Console.print("channels {event.loss.channels} lost samples") }
  Console.print("{event.expand() == samples}")  // Baselines fill the gaps.
}
```

That prints ticks 192..217 for channels 2, 3 and 4, and then `true`. For a picture of what's kept
from a simulated detector, build and run the demo: `stet build demo/main.stet -o tmp/demo && tmp/demo`.

## Using it
| Setting | Default | Meaning |
|-|-|-|
| `channels`, `ticks` | | The event's shape. Samples are u16s, and an event has fewer than 2^32 |
| `budget` | | The most bytes in a record. An empty one takes 48, and 4⅛ more for each channel |
| `sigmas`, `min_threshold` | 5, 0 | A *hit* is further from its baseline than `sigmas` times the noise, and than `min_threshold` counts |
| `polarity` | `:both` | Or only `:positive` or `:negative` pulses |
| `lead_in`, `tail` | 8, 16 | Ticks kept before and after each hit |
| `neighbors` | 1 | Channels kept on each side of it |
| `check_every` | 1000 | One event in this many is also kept unsuppressed. `none` turns that off |

- **Levels.** The baseline is a waveform's median, and the noise comes from its median absolute
  deviation. Each event is measured by itself, which follows drift but **mistakes a pulse that fills
  half of its waveform for the baseline**. If waveforms are short or busy, first call
  `suppressor.calibrate(quiet_samples)`, which fixes the levels until you call it again.
- **The budget.** Windows that overlap or touch form a *group*, whose strength is the sum of its
  hits' distances from their baselines. The weakest groups are dropped until the record fits.
  `event.loss` has their number, samples, strength and channels.
- **Check events.** `output.unsuppressed` is a second record with every sample, outside the budget.
  It's larger than an empty record by at most 2 bytes a sample and 7 for each run of up to 64.
  `quiet.audit(event, quiet.read(unsuppressed).expand())` says what suppression left out.
- **Records** describe themselves and have a checksum. src/record.stet and src/runs.stet give the
  format. Kept samples are stored in runs of up to 64, at 0, 4, 8 or 16 bits each.

## Speed
A large event is shared among the cores, and the record is the same on any number of them.
`STET_CORES=1` keeps a program to one. These times are from a recent EPYC with AVX-512, for an event
of 4,096 channels by 4,096 ticks (32 MiB) with 2,048 pulses, which becomes 293 KB.

| | Four cores | One core |
|-|-|-|
| Suppressing it | 0.5 ms | 1.7 ms |
| The same, if every sample is kept | 5.5 ms | 19 ms |
| Reading and expanding it | 1.3 ms | 2.1 ms |
| A stream of 10,000 events in two shapes (125 GiB), suppressed and read back | 4.7 s | 11 s |

demo/bench.stet measures the first three, and demo/stream.stet the last. On four cores, suppressing
takes little longer than fetching the samples from memory. Measuring the levels is quickest if the
noise is under 3.7 counts, and baselines move by at most a count between events. Work is divided by
channel, so an event with only a few channels stays on one core.

A suppressor keeps about 20 bytes for each channel, and room for the most runs and groups that each
range of channels has had, before any were dropped.

## What's proved
- The only event that `suppress` refuses is one of the wrong size.
- No bytes can make `read` panic or loop forever, and no event can make `expand` panic, short of
  running out of memory.
- An event that `read` returns has no sample twice, and none outside its shape.
- `expand` puts each sample at its channel and tick, if the event has fewer than 12,582,912 samples.
  Larger events are expanded on all cores, and their placing is only tested.

## What's only tested
- That the right samples are kept, and come back with their exact values, channels and times.
  Records are compared byte for byte with those of a plain version (test/plain.stet), on generated
  events and on ones of up to 12.7 million samples.
- That a record is within its budget, the weakest groups go first, and the loss is counted. One step
  of that is proved: among the groups that are nearest the cutoff, no lost one is stronger than a
  kept one, and the strongest lost one wouldn't have fit in the room that's left for them.
- That `read` accepts good records and refuses damaged ones.
- Check events, audits and calibration.

The vector code that makes a record isn't proved free of panics. Its indexes and sums are checked at
run time where the compiler can't show that they're safe.
