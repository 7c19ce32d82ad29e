# quiet
A Stet package that squeezes the quiet stretches out of detector waveforms. It estimates each
channel's baseline and noise, and keeps each pulse with its lead-in, its tail and its neighboring
channels, in a record that fits a budget.

Add it to a program with `stet add PATH/TO/THIS/FOLDER lab/quiet`.

```stet
import lab/quiet

fn main() {
  // An event is all of channel 0's samples, then all of channel 1's, and so on.
  var samples = List.filled(8 * 1000, u16(500))
  samples[3 * 1000 + 200] = 740

  settings = quiet.Settings { channels: 8, ticks: 1000, budget: 4096 }
  var suppressor = quiet.Suppressor.new(settings)
  output = suppressor.suppress(number: 1, samples)  // Store output.record, which is 127 bytes.

  event = quiet.read(output.record)
  for stretch in event.stretches {
    Console.print("channel {stretch.channel}, ticks {stretch.tick}..{stretch.end()}")
  }

  if event.loss.groups > 0 { Console.print("channels {event.loss.channels} lost samples") }
  Console.print("{event.expand() == samples}")  // Baselines fill the gaps.
}
```

That prints ticks 192..217 for channels 2, 3 and 4, and then `true`. For a picture of what's kept
from a simulated detector, build and run the demo: `stet build demo/main.stet -o tmp/demo && tmp/demo`.

## Using it
| Setting | Default | Meaning |
|-|-|-|
| `channels`, `ticks` | | The event's shape. Samples are u16s, and an event has fewer than 2^32 |
| `budget` | | The most bytes in a record. An empty one takes 48, and 4⅛ more for each channel |
| `sigmas`, `min_threshold` | 5, 0 | A *hit* is further from its baseline than `sigmas` times the noise, and than `min_threshold` counts |
| `max_threshold` | 65,535 | A ceiling on that threshold, in counts. The default is no ceiling. It can't be below `min_threshold` |
| `polarity` | `:both` | Or only `:positive` or `:negative` pulses |
| `lead_in`, `tail` | 8, 16 | Ticks kept before and after each hit |
| `neighbors` | 1 | Channels kept on each side of it |
| `check_every` | 1000 | One event in this many is also kept unsuppressed. `none` turns that off |

- **Levels.** The baseline is a waveform's median, and the noise comes from its median absolute
  deviation. Each event is measured by itself, which follows drift, but **a wide pulse raises its
  own threshold, and can vanish with no loss recorded**. One of 10 times the noise does if it fills
  40% of its waveform, and one of any height can if it fills half. If waveforms are short or busy,
  set `max_threshold`, or first call `suppressor.calibrate(quiet_samples)`, which fixes the levels
  until you call it again.
- **Choosing `max_threshold`.** Suppress a quiet event with no ceiling, and read the good channels'
  thresholds from `event.bands`. Choose a ceiling above those, and well under the smallest pulse
  that you need. With `:both`, it's then the largest error on any channel with no recorded loss. It
  applies with or without calibration, and has two limits.
  - A very noisy channel, whose noise is well above the ceiling, is mostly kept, along with its
    neighbors. That uses up the budget, and can join their pulses into one oversized group.
  - A wide pulse can still move an uncalibrated baseline, and heights are measured from there. With
    `:both`, the quiet samples may then be kept in place of the pulse's top, which still expands to
    within the ceiling. With one polarity, the pulse can still vanish. Calibration prevents both.
- **The budget.** Windows that overlap or touch form a *group*, whose strength is the sum of its
  hits' distances from their baselines. A group is *oversized* if a record with it and no other
  would be over the budget, as a long track or a stuck channel can be. It's dropped whole, however
  strong it is. Then the weakest of the others are dropped until the record fits, so one that fits
  alone, but not beside the stronger ones, takes the weaker ones with it. `event.loss` has the
  number, samples, strength and channels of all that were dropped. Its `strongest` can be stronger
  than a group that was kept, so **a tight budget can lose the largest pulses**. A larger budget can
  also keep fewer groups, once a large one is no longer oversized.
- **Check events.** `output.unsuppressed` is a second record with every sample, outside the budget.
  It's larger than an empty record by at most 2 bytes a sample and 7 for each run of up to 64.
  `quiet.audit(event, quiet.read(unsuppressed).expand())` says what suppression left out. Its
  `missed` goes by the record's own thresholds, so watch `largest_left_out` for a vanished pulse.
- **Records** describe themselves and have a checksum. src/record.stet and src/runs.stet give the
  format. Kept samples are stored in runs of up to 64, at 0, 4, 8 or 16 bits each. A record doesn't
  hold its own length, so store that beside it. One of 53 bytes can expand to 8 GiB, so check
  `event.channels()` and `event.ticks` first if you don't trust its source.

## Speed
A large event is shared among the cores, and the record is the same on any number of them.
`STET_CORES=1` keeps a program to one. These times are from a recent EPYC with AVX-512, for an event
of 4,096 channels by 4,096 ticks (32 MiB) with 2,048 pulses, which becomes 293 KB.

| | Four cores | One core |
|-|-|-|
| Suppressing it | 0.5 ms | 1.7 ms |
| The same, if every sample is kept | 5.5 ms | 19 ms |
| Reading and expanding it | 1.3 ms | 2.1 ms |
| A stream of 10,000 events in two shapes (125 GiB), suppressed and read back | 4.7 s | 11 s |

demo/bench.stet measures the first three, and demo/stream.stet the last. On four cores, suppressing
takes little longer than fetching the samples from memory. Measuring the levels is quickest if the
noise is under 3.7 counts, and baselines move by at most a count between events. Work is divided by
channel, so an event with only a few channels stays on one core.

A suppressor keeps about 20 bytes for each channel, and room for the most runs and groups that each
range of channels has had, before any were dropped. The budget doesn't limit memory: trimming an
event can take about 200 bytes for each stretch that it had.

## What's proved
These hold for every event and all settings, with or without calibration. The main claims are on
`suppress`, in src/suppressor.stet, and go from your samples to the event that `read` returns.

- **Kept samples are exact.** `read` accepts every record that `suppress` makes. Each sample in it
  has its own value, channel and time, and none is stored twice.
- **The right ones are kept.** They're just the hits with their lead-ins, tails and neighbors, going
  by the baselines and thresholds in the record, less those that were lost.
- **A record is within its budget.**
- **Oversized groups go, and then the weakest.** A group is just the windows that overlap or touch,
  and is kept or lost whole. Every oversized group is lost. Among the others, no lost group is
  stronger than a kept one, and the strongest lost one wouldn't have fit as well. Which groups are
  oversized, and what would have fit, is proved of the step that trims the runs, at their real
  sizes.
- **An oversized group changes nothing about which others are kept.** If two events' other groups
  have the same strengths and sizes, in the same order, that rule keeps the same ones of both.
- **The loss is what was dropped:** its groups, samples, strength, strongest group and channels.
- **The ceiling limits the error.** With both polarities, every sample on a channel with no recorded
  loss expands to within `max_threshold` of its true value.
- **A check event comes back whole.** The first event is one, and then one in every `check_every`.
- **Levels.** A baseline is the median of its channel, in the event or in the last calibration. The
  noise follows its formula from the same samples, and the threshold follows from the noise,
  `min_threshold` and `max_threshold`. Both kinds of record hold that threshold.
- **`expand`** puts each kept sample at its channel and tick, and the baseline everywhere else, in
  an event of any size.
- **`audit`** reports a wrong sample if, and only if, there is one.
- **Refusals.** `suppress`, `calibrate` and `audit` refuse only an event of the wrong size, and a
  refused call changes nothing. `Suppressor.new` refuses only a shape that's too large, a budget
  that an empty record wouldn't fit, or a `max_threshold` below `min_threshold`.
- **Damage.** A record with a wrong checksum is refused, as is a good one with any one byte changed.
  No event that `read` returns has a sample twice, or one outside its shape.
- **No crashes.** `Suppressor.new`, `suppress`, `calibrate`, `read`, `expand` and `audit` always
  end, and never panic, whatever they're given.

The proofs take it that memory doesn't run out, that std keeps its claims, and that a parallel loop
gives what a plain one would. They're about the source, and not the vector instructions that it's
compiled to. They say nothing about time or memory. No rule rests on a check at run time.

A program that imports the package needn't prove any of this again. Its own claims can rest on the
budget, or say `never panics` and `terminates` of a function that calls the package. That part is
then proved again there, which takes about a minute. slow/importer_claims.sh tries it, so run that
after changing a proof.

## What's only tested
- **That a record is the same on any number of cores.** test/core_counts.stet compares records,
  levels, expansions and audits on all of the machine's cores and on fewer, down to one.
- **The exact bytes of a record,** such as that each run is as narrow as it can be, and so how much
  fits in a budget. Records are compared with those of a plain version (test/plain.stet), on
  generated series of events and calibrations in sections of any width, and through the built
  package on events of up to 12.7 million samples.
- That of two equally strong groups, the later goes first.
- Which reason `Suppressor.new` gives for a refusal.
- That the noise formula measures Gaussian noise well.
- That `read` refuses other damage, such as a record that's cut short, and which reason it gives.
  That `loss.channels` is in order.
- An audit's counts and its `largest_left_out`, and the limit on an unsuppressed record's size.
