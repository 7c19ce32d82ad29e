# quiet
A Stet package that squeezes the quiet stretches out of detector waveforms. It estimates each
channel's baseline and noise, and keeps each pulse with its lead-in, its tail and its neighboring
channels, in a record that fits a budget.

Add it to a program with `stet add PATH/TO/THIS/FOLDER lab/quiet`.

```stet
import lab/quiet

fn main() {
  // An event is all of channel 0's samples, then all of channel 1's, and so on.
  var samples = List.filled(8 * 1000, u16(500))
  samples[3 * 1000 + 200] = 740

  settings = quiet.Settings { channels: 8, ticks: 1000, budget: 4096 }
  var suppressor = quiet.Suppressor.new(settings)
  output = suppressor.suppress(number: 1, samples)  // Store output.record, which is 127 bytes.

  event = quiet.read(output.record)
  for stretch in event.stretches {
    Console.print("channel {stretch.channel}, ticks {stretch.tick}..{stretch.end()}")
  }

  listed = event.loss.channels  // See "When a channel is listed", below.
  if not listed.is_empty() { Console.print("channels {listed} may have lost samples") }
  Console.print("{event.expand() == samples}")  // Baselines fill the gaps.
}
```

That prints ticks 192..217 for channels 2, 3 and 4, and then `true`. For a picture of what's kept
from a simulated detector, build and run the demo: `stet build demo/main.stet -o tmp/demo &&
tmp/demo`.

## Using it
| Setting | Default | Meaning |
|-|-|-|
| `channels`, `ticks` | | The event's shape. Samples are u16s, and an event has fewer than 2^32 |
| `budget` | | The most bytes in a record. An empty one takes 48, and 4⅛ more for each channel |
| `sigmas`, `min_threshold` | 5, 0 | A *hit* is further from its baseline than `sigmas` times the noise, and than `min_threshold` counts |
| `max_threshold` | 65,535 | A ceiling on that threshold, in counts. The default is no ceiling. It can't be below `min_threshold` |
| `polarity` | `:both` | Or only `:positive` or `:negative` pulses |
| `lead_in`, `tail` | 8, 16 | Ticks kept before and after each hit |
| `neighbors` | 1 | Channels kept on each side of it |
| `check_every` | 1000 | One event in this many is also kept unsuppressed. `none` turns that off |
| `boards` | `none` | `quiet.Boards { size, max_shift }` sees pulses through the noise that a board's channels share. See Boards, below |
| `muted` | `[]` | The numbers of channels that are known to be bad, and so have no hits. See Muted channels, below |

- **Levels.** The baseline is a waveform's median, and the noise comes from its median absolute
  deviation. Each event is measured by itself, which follows drift, but **a wide pulse raises its
  own threshold, and can vanish with no loss recorded**. One of 10 times the noise does if it fills
  40% of its waveform, and one of any height can if it fills half. If waveforms are short or busy,
  set `max_threshold`, or first call `suppressor.calibrate(quiet_samples)`, which fixes the levels
  until you call it again. If most samples are equal, see Noise that's measured too low.
- **Short waveforms give false hits, and calibration about doubles them,** since it measures just
  one event, and a few samples give only a rough level. In 262,144 quiet samples with a noise of 3,
  waveforms of 16 ticks had 217 false hits, and 401 after calibration. Those of 4,096 ticks had
  none. The cure is a `min_threshold` of `sigmas` times the true noise. With 15, the short ones had
  1 either way.
- **Choosing `max_threshold`.** Suppress a quiet event with no ceiling, and read the good channels'
  thresholds from `event.bands`. Choose a ceiling above those, and well under the smallest pulse
  that you need. With `:both`, it's then the largest error on any channel with no recorded loss. It
  applies with or without calibration, but not to a muted channel's threshold. It has two limits.
  - A very noisy channel, whose noise is well above the ceiling, is mostly kept, along with its
    neighbors. That uses up the budget, and can join their pulses into one oversized group.
  - A wide pulse can still move an uncalibrated baseline, and heights are measured from there. With
    `:both`, the quiet samples may then be kept in place of the pulse's top, which still expands to
    within the ceiling. With one polarity, the pulse can still vanish. Calibration prevents both.
- **The budget.** Windows that overlap or touch form a *group*, whose strength is the sum of its
  hits' distances from their baselines, less any shifts. A group is *oversized* if a record with it
  and no other would be over the budget, as a long track or a stuck channel can be. It's dropped
  whole, however strong it is. Then the weakest of the others are dropped until the record fits, so
  one that fits alone, but not beside the stronger ones, takes the weaker ones with it. `event.loss`
  has the number, samples, strength and channels of all that were dropped. Its `strongest` can be
  stronger than a group that was kept, so **a tight budget can lose the largest pulses**. A larger
  budget can also keep fewer groups, once a large one is no longer oversized.
- **Check events.** `output.unsuppressed` is a second record with every sample, outside the budget.
  It's larger than an empty record by at most 2 bytes a sample and 7 for each run of up to 64,
  and with boards, by one more byte a sample.
  `quiet.audit(event, quiet.read(unsuppressed).expand())` says what suppression left out. Its
  `missed` goes by the record's own thresholds, so watch `largest_left_out` for a vanished pulse.
- **Records** describe themselves and have a checksum. src/record.stet and src/runs.stet give the
  format. Kept samples are stored in runs of up to 64, at 0, 4, 8 or 16 bits each. A record doesn't
  hold its own length, so store that beside it. One of 53 bytes can expand to 8 GiB, so check
  `event.channels()` and `event.ticks` first if you don't trust its source.

## When a channel is listed
Test `event.loss.channels` for a loss, since it can have channels when `loss.groups` is 0. Each is
there once and in order, for one or more of these reasons, and the record doesn't say which. The
loss's other fields count only the first.

| Reason | When it can happen | What to do |
|-|-|-|
| A group that covered it was dropped | The event was over its budget | Raise `budget`, or mute a bad channel. If the group is most of the event, see Noise that's measured too low |
| It's muted, and a sample further than `max_threshold` from its baseline was left out | With a ceiling and `:both` | Nothing, if you expect it to spark. Its error isn't within the ceiling |
| It's *adrift*, so its pulses may be hidden | After calibration, with one polarity | Calibrate again |

A channel is adrift in an event if half or more of its samples, kept or not, are beyond its
threshold in the direction that the polarity ignores. Either its baseline has moved since
calibration, or that caught a wide pulse. With boards this goes by heights, so less any shift. A
muted channel is never adrift, and each event is judged by itself. Being adrift changes nothing
else in the record, and an unsuppressed record lists no channels.

- **What to do.** Call `suppressor.calibrate` on a new, quiet event, and don't trust the channel in
  the records that listed it. With one polarity and a `loss.groups` of 0, every listed channel is
  adrift. One that's listed just once may only have had a wide pulse of the other sign. If channels
  are soon adrift again, calibrate more often, or use a suppressor that isn't calibrated.
- **A drift within the threshold isn't reported, and can hide a pulse of up to twice the
  threshold.** With `:positive` and a threshold of 10, a baseline that sinks from 500 to 490 hides a
  pulse that reaches 510. So calibrate regularly too, if you need such pulses. Nor is a drift of any
  size reported if it lasts for under half of an event.

## Noise that's measured too low
If most of a channel's samples are equal, its noise is measured as under 0.75 counts, however far
off the others are, and the default threshold is 3 or less. Its noise is then taken for hits, which
join into one oversized group, so **the default settings can lose every pulse**. The loss is
recorded, but calibration doesn't help. Two usual kinds of readout do this: a quiet 12-bit ADC in
the top bits, whose samples move in steps of 16, and a baseline at 0, which clips the noise.

- **How to recognize it.** Even a quiet event is mostly kept, or lost as one group that has most of
  its samples. The thresholds in `event.bands` are 2 or 3, though its quiet samples stray further.
- **Choosing `min_threshold`.** Set it to at least the furthest that a quiet event's samples are
  from their baselines, and under the smallest pulse that you need. For the ADC, that's a whole
  number of steps, and two, or 32, is a good start. For a clipped baseline, it's about `sigmas`
  times the noise that there'd be without clipping, so 15 for a noise of 3.

On 64 channels of 1,000 ticks with a budget of 4,096, each kind kept none of 16 pulses with the
default settings. With a `min_threshold` of 32 for the first and 15 for the second, each kept all
16, with no loss.

## Boards
Channels on one readout board pick up the same noise at the same moment, which raises their
thresholds. With `boards: quiet.Boards { size: 32, max_shift: 25 }`, the first 32 channels are one
board, the next 32 are another, and so on. The size has to be at least 8 and divide `channels`, or
`Suppressor.new` fails with `:bad_board_size`. `max_shift` is from 0 to 127 counts.

At each tick, a board's *shift* is the median of its samples less their baselines (the lower of two
middle values), limited to `max_shift` either way. Every event has its own shifts, even after
calibration. A sample's *height* is its value less its baseline and its shift. Noise, hits,
strengths and an audit's `missed` then go by heights. A sample that's further than `max_threshold`
from its baseline, in an allowed direction, is a hit whatever the shift, unless it's muted.

Kept samples have their raw values, and `expand` fills the gaps with baselines, so the shared noise
isn't there. `event.shifts_of(index)` has the shift of each sample in `event.stretches[index]`, in
both kinds of record, and `event.boards` has the setting. Without boards, the shifts are 0. An audit
counts a kept sample with a wrong shift in `wrong`, and its `largest_left_out` is still a distance
from the baseline, so it includes the shared noise.

- **Choosing `max_shift`.** Suppress a quiet event with a `max_shift` of 127, and look at the shifts
  in its unsuppressed record. Choose a little more than the largest, which is four or five times
  their standard deviation. If it's too low, the rest of a large shift looks like a pulse on the
  whole board. A higher one lets a larger pulse hide: only a sample that's further from its baseline
  than its threshold plus `max_shift` is sure to be a hit.
- **Bytes.** Boards add 5 to a record, and one for each kept sample. Those count toward the budget,
  and toward whether a group is oversized. Shared noise also makes runs wider, so the event under
  Speed takes 615 KB with 5 counts of it, of which about a quarter is shifts. A version of this
  package from before boards refuses such a record.
- **Time.** Suppressing takes about three and a half times as long, or three times with calibration.
  Speed has the numbers.

Boards have these limits:
- **A pulse on half or more of a board's channels at once can be taken for a shift.** A weak one can
  then vanish with no loss recorded, and the quiet channels can look like pulses of the other sign.
  Channels that are stuck or unconnected pull the median toward them in the same way.
- **Small boards give more false hits,** since a median of few channels is itself noisy. With 2.5
  counts of a channel's own noise, 5 shared and the default `sigmas`, 16.8 million quiet samples had
  1,324 hits on boards of 8, 106 on boards of 16, 25 on boards of 32 and 12 on boards of 64.
- **`max_threshold` has to be above the shared noise too,** since it ignores the shift. The
  thresholds in `event.bands` leave that noise out, so choose a ceiling above them plus `max_shift`.
  On those boards of 32, whose thresholds were about 12, a ceiling of 20 made the 25 hits 4,487.

## Muted channels
A channel that sparks can take the whole budget, since its spikes are stronger than real pulses.
With `muted: [3, 17]`, those channels have no hits, so their sparks start no window and add nothing
to a group's strength. **A real pulse on a muted channel is kept only where a neighbor's window
covers it.** The list's order and any repeats don't matter. If a number isn't one of the event's
channels, `Suppressor.new` fails with `:bad_muted_channel`.

A muted channel is still a neighbor. Its samples in another channel's window are kept and counted
like any others, and the window reaches past it. Its baseline and noise are still measured, and it
still counts toward its board's shift.

- **Records** give its threshold as 65,535, whatever `max_threshold` is, and are no larger for it.
  So an audit's `missed` leaves its sparks out, and `largest_left_out` still shows them. The one
  exception is a height over 65,535, which takes boards and a baseline at the end of the range.
- **With a ceiling and both polarities, it can be in `loss.channels` when no group was lost,** so
  that the ceiling still limits the error on every channel that isn't. See When a channel is listed.

## Speed
A large event is shared among the cores, and the record is the same on any number of them.
`STET_CORES=1` keeps a program to one. These times are from a recent EPYC with AVX-512, for an event
of 4,096 channels by 4,096 ticks (32 MiB) with 2,048 pulses, which becomes 293 KB.

| | Four cores | One core |
|-|-|-|
| Suppressing it | 0.5 ms | 1.7 ms |
| The same, if every sample is kept | 5.5 ms | 19 ms |
| Reading and expanding it | 1.3 ms | 2.1 ms |
| A stream of 10,000 events in two shapes (125 GiB), suppressed and read back | 4.7 s | 11 s |

demo/bench.stet measures the first three, and demo/stream.stet the last. On four cores, suppressing
takes little longer than fetching the samples from memory. Measuring the levels is quickest if the
noise is under 3.7 counts, and baselines move by at most a count between events. Work is divided by
channel, so an event with only a few channels stays on one core.

Boards were timed on a slower Xeon with AVX-512, on the same event. With boards, each 32 channels
also share 5 counts of noise. The shifts take one more pass over the samples, and measuring the
levels takes two more, which calibration saves.

| Suppressing it | Four cores | One core |
|-|-|-|
| Without boards | 1.2 ms | 3.5 ms |
| With boards | 4.2 ms | 12 ms |
| Calibrated, without boards | 0.8 ms | 2.5 ms |
| Calibrated, with boards | 2.7 ms | 7.3 ms |
| If every sample is kept, without boards | 11 ms | 24 ms |
| If every sample is kept, with boards | 40 ms | 56 ms |

After calibration and with one polarity, looking for adrift channels adds up to 5% on that event,
with or without boards, and up to 30% on waveforms of 100 ticks or fewer. An event in which most
channels are adrift can take up to two and a half times as long.

A suppressor keeps about 20 bytes for each channel, and room for the most runs and groups that each
range of channels has had, before any were dropped. The budget doesn't limit memory: trimming an
event can take about 200 bytes for each stretch that it had. With boards, it also keeps a byte for
each board at each tick, and each core borrows 64 bytes for each of a board's channels and 2 for
each tick.

## What's proved
These hold for every event and all settings, with or without calibration, boards or muting. The main
claims are on `suppress`, in src/suppressor.stet, and go from your samples to the event that
`read` returns.

They go by the thresholds in the record, and all but one by its baselines, so **none says that a
real pulse is a hit**. A wide pulse without calibration, a weak one on half or more of a board or on
a baseline that has drifted, or one on a muted channel can vanish with no loss recorded.

- **Kept samples are exact.** `read` accepts every record that `suppress` makes. Each sample in it
  has its own value, channel and time, and none is stored twice.
- **So are their shifts,** in both kinds of record. Each is the median that Boards describes, or 0
  without boards.
- **The right samples are kept.** They're the hits with their lead-ins, tails and neighbors, and no
  others, less the groups that were lost.
- **A shift never hides a large pulse.** Large means further from the baseline, in an allowed
  direction, than the threshold plus `max_shift`, or than `max_threshold`. On a channel that isn't
  muted, such a sample is kept unless the channel is in `loss.channels`.
- **A calibration that no longer fits never hides a large pulse in silence,** with one polarity and
  no boards. Here large means further than twice the threshold from its own waveform's median, in
  the allowed direction. Such a sample is kept unless its channel is muted or in `loss.channels`.
- **Shared noise changes no hit and no strength,** after calibration and with no ceiling. That is,
  you can add the same amount to all of a board's samples at a tick, so long as the median is within
  `max_shift` before and after. It can still make a group take more bytes, and so be lost.
- **A muted channel has no hits.** It starts no window and adds nothing to a strength, but is kept
  in its neighbors' windows, with exact values and shifts. Its threshold is 65,535.
- **Muting a channel changes no baseline, noise or shift,** and no other channel's threshold or
  hits.
- **A record is within its budget,** with its shifts.
- **A group is kept or lost whole.** It's just the windows that overlap or touch.
- **Oversized groups go, and then the weakest.** Every oversized group is lost. Among the others, no
  lost group is stronger than a kept one, and the strongest lost one wouldn't have fit as well. That
  this goes by each group's real size in bytes is proved of the step that drops groups, and only
  tested of `suppress` as a whole.
- **An oversized group changes nothing about which others are kept.** Which of two equally strong
  groups goes first is only tested.
- **The loss is what was dropped:** its groups, samples, strength, strongest group and channels.
  With both polarities, `loss.channels` also has each muted channel that left out a sample beyond
  the ceiling. With one, after calibration, it also has each channel that's adrift in this event,
  with or without boards. It has no others.
- **The ceiling limits the error.** With both polarities, every sample on a channel with no recorded
  loss expands to within `max_threshold` of its true value, even if it's muted.
- **A check event comes back whole.** The first event is one, and then one in every `check_every`.
- **Levels.** A baseline is the median of its channel, in the event or in the last calibration. The
  noise comes from the median absolute deviation of the same samples, or with boards, of their
  heights. Unless the channel is muted, its threshold is `sigmas` times the noise, rounded down and
  held between `min_threshold` and `max_threshold`. Both kinds of record hold that threshold.
- **`expand`** puts each kept sample at its channel and tick, and the baseline everywhere else, in
  an event of any size.
- **`audit`** reports a wrong sample if, and only if, one has a wrong value or shift.
- **Refusals.** `suppress`, `calibrate` and `audit` refuse only an event of the wrong size, and a
  refused call changes nothing. `Suppressor.new` refuses only a shape that's too large, a budget
  that an empty record wouldn't fit, a `max_threshold` below `min_threshold`, a bad board size, or a
  muted number that isn't a channel.
- **Damage.** A record with a wrong checksum is refused, as is a good one with any one byte changed.
  No event that `read` returns has a sample twice, or one outside its shape.
- **No crashes.** `Suppressor.new`, `suppress`, `calibrate`, `read`, `expand` and `audit` always
  end, and never panic, whatever they're given. But **building `Settings` panics if a number is out
  of its type's range**, as with `channels` or `check_every` of 0, a negative `lead_in` or `sigmas`,
  or a `max_shift` of 128. Check a number from outside first, as `quiet.MaxShift.of(n)` does.

The proofs take it that memory doesn't run out, that std keeps its claims, and that a parallel loop
gives what a plain one would. They're about the source, and not the vector instructions that it's
compiled to. They say nothing about time or memory. No rule rests on a check at run time.

A program that imports the package needn't prove any of this again. Its own claims can rest on the
budget, or say `never panics` and `terminates` of a function that calls the package. That part is
then proved again there, which takes a minute or two. slow/importer_claims.sh tries it, so run that
after changing a proof.

## What's only tested
- **That a record is the same on any number of cores.** test/core_counts.stet compares records,
  levels, expansions and audits on all of the machine's cores and on fewer, down to one.
- **The exact bytes of a record,** such as that each run is as narrow as it can be, and so how much
  fits in a budget. Records are compared with those of a plain version (test/plain.stet), on
  generated series of events and calibrations in sections of any width, and through the built
  package on events of up to 12.7 million samples. That covers boards, muting and adrift channels
  too, and that a record without them is the same as it always was.
- That of two equally strong groups, the later goes first.
- Which reason `Suppressor.new` gives for a refusal.
- That the noise formula measures Gaussian noise well, and that boards find pulses of 20 counts
  under 5 counts of shared noise. What's said above of noise that's measured too low, and of short
  waveforms, is tested on similar events.
- That `read` refuses other damage, such as a record that's cut short or has impossible shifts, and
  which reason it gives. That `loss.channels` is in order with no repeats, and that an unsuppressed
  record has no loss.
- An audit's counts and its `largest_left_out`, and the limit on an unsuppressed record's size.
