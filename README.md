# quiet
A particle detector has thousands of channels, and most of the time each one shows only a steady
level and a little noise. This Stet package squeezes those quiet stretches out. It keeps each pulse
exactly, with the samples around it, in a record that's never larger than a size that you choose. If
some pulses don't fit, the record says so.

## Suppressing an event
Add the package to your program with `stet add PATH/TO/THIS/FOLDER lab/quiet`.

An *event* is one readout of the detector. It has a *waveform* for each channel, and a waveform has
a *sample* for each *tick* of the clock. A sample is a u16, and its unit is called a *count*. This
program suppresses an event that has one pulse, and reads the record back.

```stet
import lab/quiet

fn main() {
  // An event is all of channel 0's samples, then all of channel 1's, and so on.
  var samples = List.filled(8 * 1000, u16(500))
  samples[3 * 1000 + 200] = 740

  settings = quiet.Settings { channels: 8, ticks: 1000, budget: 4096 }
  var suppressor = quiet.Suppressor.new(settings)
  output = suppressor.suppress(number: 1, samples)  // Store output.record, which is 127 bytes.

  event = quiet.read(output.record)
  for stretch in event.stretches {
    Console.print("channel {stretch.channel}, ticks {stretch.tick}..{stretch.end()}")
  }

  listed = event.loss.channels  // See "Checking for a loss", below.
  if not listed.is_empty() { Console.print("channels {listed} may have lost samples") }
  Console.print("{event.expand() == samples}")  // Each channel's quiet level fills its gaps.
}
```

It prints this:

```text
channel 2, ticks 192..217
channel 3, ticks 192..217
channel 4, ticks 192..217
true
```

Use one suppressor for a whole series of events. The number is only a label, which the record
carries. For a picture of what's kept from a simulated detector, run
`stet build demo/main.stet -o tmp/demo && tmp/demo` in this folder.

### What's kept
1. The suppressor measures each channel's *levels*. Its *baseline* is the median of its waveform,
   and its *noise* comes from the median distance from that baseline.
2. It gives the channel a *threshold*, which by default is five times its noise. `event.bands` has
   each channel's baseline and threshold.
3. A sample's *height* is how far it is above its baseline, or below if that's negative. A sample
   whose height is beyond the threshold is a *hit*.
4. Each hit has a *window*, which is a lead-in before it and a tail after it, on its own channel and
   on its neighbors. The samples in the windows are kept, and each is stored once.
5. Windows that overlap or touch form a *group*, whose *strength* is the sum of the sizes of its
   hits' heights. If the record would be over its *budget* of bytes, whole groups are dropped.

A group is *oversized* if a record with it and no other would be over the budget, as a long track or
a stuck channel can be. It's dropped however strong it is. Then the weakest of the others are
dropped until the record fits. So a group that fits alone, but not beside the stronger ones, takes
the weaker ones with it.

**A pulse that has no hit vanishes with no loss recorded.** Before you rely on the defaults, read
[Limits and their cures](#limits-and-their-cures), which says when that can happen.

### Checking for a loss
`event.loss` has the number of groups and samples that were dropped, their total strength, and the
strength of the strongest. To test for a loss, look at `event.loss.channels`, since that can have
channels when no group was dropped. Each channel is listed once and in order, for one or more of
these reasons, and the record doesn't say which. The last two come only with the options that the
next section describes.

| Reason | When it can happen | What to do |
|-|-|-|
| A group that covered it was dropped. | The event was over its budget. | Raise `budget`, or mute a bad channel. If the group is most of the event, see [Noise that's measured too low](#noise-thats-measured-too-low). |
| It's muted, and a sample further than `max_threshold` from its baseline was left out. | You set `muted` and `max_threshold`, and the polarity is `:both`. | Do nothing if you expect it to spark, but don't count on the limit on its error. |
| It no longer fits its calibration, so its pulses may be hidden. | You calibrated, and the polarity isn't `:both`. | Calibrate again, as [Calibration](#calibration) describes. |

## Options
| Setting | Default | Meaning |
|-|-|-|
| `channels`, `ticks` | | These are the event's shape. An event has to have fewer than 2^32 samples. |
| `budget` | | This is the most bytes in a record. An empty one takes 48, and 4⅛ more for each channel. |
| `sigmas` | 5 | A threshold is this many times the channel's noise, rounded down. |
| `min_threshold` | 0 | No threshold is lower than this. |
| `max_threshold` | 65,535 | This is the *ceiling*, and no threshold is higher unless its channel is muted. The default means no ceiling. It can't be below `min_threshold`. |
| `polarity` | `:both` | With `:positive` or `:negative`, only heights of that sign can be hits. |
| `lead_in`, `tail` | 8, 16 | This many ticks are kept before and after each hit. |
| `neighbors` | 1 | This many channels are kept on each side of it. |
| `check_every` | 1000 | One event in this many is also kept unsuppressed. `none` turns that off. |
| `boards` | `none` | This says which channels share noise, so that pulses can be seen through it. |
| `muted` | `[]` | These channels are known to be bad, and have no hits. |

### Calibration
By default each event is measured by itself, which follows a baseline as it drifts. If you call
`suppressor.calibrate(quiet_samples)` with an event that has few pulses or none, its levels are used
until you call that again.

After calibration and with one polarity, a channel is *adrift* in an event if half or more of its
heights, kept or not, are beyond its threshold in the direction that the polarity ignores. Either
its baseline has moved, or the calibration caught a wide pulse. The channel is then listed in the
loss, and nothing else in the record changes. A muted channel is never adrift, and each event is
judged by itself.

With one polarity and a `loss.groups` of 0, every listed channel is adrift. Calibrate on a new,
quiet event, and don't trust the channel in the records that listed it. One that's listed just once
may only have had a wide pulse of the other sign. If channels are soon adrift again, calibrate more
often, or use a suppressor that isn't calibrated.

### A ceiling
With `max_threshold`, a sample that's further than that from its baseline is a hit whatever the
noise, if its polarity is allowed and its channel isn't muted. That applies with or without
calibration. With `:both`, the ceiling is then the largest error on any channel that isn't listed in
the loss.

To choose one, suppress a quiet event with no ceiling, and read the good channels' thresholds from
`event.bands`. Choose a ceiling above those, and well under the smallest pulse that you need.

### Check events and audits
The first event is a *check event*, and so is one in every `check_every` after it. For those,
`output.unsuppressed` is a second record that has every sample and no loss. The budget doesn't apply
to it. It's larger than an empty record by at most 2 bytes a sample, and 7 more for each 64 or fewer
of a channel's samples. With boards, it takes one more byte a sample.

`quiet.audit(event, quiet.read(unsuppressed).expand())` says what suppression did to the event.
`wrong` counts the kept samples that differ from the originals, and should be 0. `missed` counts the
samples that were left out though their heights are beyond the record's threshold, on either side.
`largest_left_out` is the furthest that a sample which was left out is from its baseline.

### Boards
Channels on one readout board pick up the same noise at the same moment, which raises their
thresholds. With `boards: quiet.Boards { size: 32, max_shift: 25 }`, the first 32 channels are one
board, the next 32 are another, and so on. The size has to be at least 8 and divide `channels`, or
`Suppressor.new` fails with `:bad_board_size`. `max_shift` is from 0 to 127 counts.

At each tick, a board's *shift* is the median of its samples less their baselines (the lower of two
middle values), limited to `max_shift` either way. Every event has its own shifts, even after
calibration. A sample's height is then its value less its baseline and its shift, and the noise is
measured from those heights. The ceiling and an audit's `largest_left_out` ignore the shift.

Kept samples have their raw values, and `expand` fills the gaps with baselines, so the shared noise
isn't there. `event.shifts_of(index)` has the shift of each sample in `event.stretches[index]`, in
both kinds of record, and `event.boards` has the setting. Without boards, the shifts are 0. An audit
counts a kept sample with a wrong shift in `wrong`.

Boards add 5 bytes to a record, and one for each kept sample. Those count toward the budget, and
toward whether a group is oversized.

To choose `max_shift`, suppress a quiet event with 127, and look at the shifts in its unsuppressed
record. Choose a little more than the largest, which is four or five times their standard deviation.
If it's too low, the rest of a large shift looks like a pulse on the whole board. A higher one lets
a larger pulse hide, since only a sample that's further from its baseline than its threshold plus
`max_shift` is sure to be a hit.

### Muted channels
A channel that sparks can take the whole budget, since its spikes are stronger than real pulses.
With `muted: [3, 17]`, those channels have no hits, so their sparks start no window and add nothing
to a group's strength. The list's order and any repeats don't matter. If a number isn't one of the
event's channels, `Suppressor.new` fails with `:bad_muted_channel`.

A muted channel is still a neighbor. Its samples in another channel's window are kept and counted
like any others, and the window reaches past it. Its levels are still measured, and it still counts
toward its board's shift.

A record gives a muted channel's threshold as 65,535, whatever `max_threshold` is, and is no larger
for it. So an audit's `missed` leaves its sparks out, and `largest_left_out` still shows them. The
one exception is a height over 65,535, which takes boards and a baseline at the end of the range.

## Limits and their cures
### Pulses that vanish with no loss recorded
An audit's `missed` goes by the record's own thresholds, so watch `largest_left_out` for these.

- **Without calibration, a wide pulse raises its own threshold.** One of 10 times the noise can
  vanish if it fills 40% of its waveform, and one of any height can if it fills half. If waveforms
  are short or busy, calibrate or set a ceiling.
- **Even with a ceiling, a wide pulse can move an uncalibrated baseline.** With `:both`, the quiet
  samples may then be kept in place of the pulse's top, which still expands to within the ceiling.
  With one polarity, the pulse can still vanish. Calibration prevents both.
- **A drift within the threshold isn't reported, and can hide a pulse of up to twice the
  threshold.** With `:positive` and a threshold of 10, a baseline that sinks from 500 to 490 hides a
  pulse that reaches 510. Nor is a drift of any size reported if it lasts for under half of an
  event. If you need such pulses, calibrate regularly, and not just when a channel is adrift.
- **A pulse on half or more of a board's channels at once can be taken for a shift.** A weak one can
  then vanish, and the quiet channels can look like pulses of the other sign. Channels that are
  stuck, unconnected or muted can pull the median toward them in the same way. Keep `max_shift` no
  higher than it has to be.
- **A real pulse on a muted channel is kept only where a neighbor's window covers it.**

### Noise that's measured too low
If most of a channel's samples are equal, its noise is measured as under 0.75 counts, however far
off the others are, and the default threshold is 3 or less. Its noise is then taken for hits, which
join into one oversized group, so **the default settings can lose every pulse**. The loss is
recorded, but calibration doesn't help. Two usual kinds of readout do this. One is a quiet 12-bit
ADC in the top bits of a u16, whose samples move in steps of 16. The other has a baseline at 0,
which clips the noise.

You can recognize it because even a quiet event is mostly kept, or is lost as one group that has
most of its samples. The thresholds in `event.bands` are 2 or 3, though quiet samples stray further.

The cure is a `min_threshold` of at least the furthest that a quiet event's samples are from their
baselines, and under the smallest pulse that you need. For the ADC, that's a whole number of steps,
and two steps, or 32, is a good start. For a clipped baseline, it's about `sigmas` times the noise
that there'd be without clipping, so 15 for a noise of 3. On 64 channels of 1,000 ticks with a
budget of 4,096, each kind kept none of 16 pulses with the default settings, and all 16 with those
values.

### Other false hits
- **Short waveforms give false hits, and calibration about doubles them,** since it measures just
  one event, and a few samples give only rough levels. In 262,144 quiet samples with a noise of 3,
  waveforms of 16 ticks had 217 false hits, and 401 after calibration. Those of 4,096 ticks had
  none. The cure is a `min_threshold` of `sigmas` times the true noise. With 15, the short ones had
  1 either way.
- **A channel whose noise is well above the ceiling is mostly kept,** along with its neighbors. That
  uses up the budget, and can join their pulses into one oversized group. Mute it, or raise the
  ceiling.
- **Small boards give more false hits,** since a median of few channels is itself noisy. With 2.5
  counts of a channel's own noise, 5 shared and the default `sigmas`, 16.8 million quiet samples had
  1,324 hits on boards of 8, 106 on boards of 16, 25 on boards of 32 and 12 on boards of 64.
- **With boards, a ceiling has to be above the shared noise too.** The thresholds in `event.bands`
  leave that noise out, so choose a ceiling above them plus `max_shift`. On those boards of 32,
  whose thresholds were about 12, a ceiling of 20 made the 25 hits 4,487.

### The budget
- **A tight budget can lose the largest pulses,** since they may be oversized. So `loss.strongest`
  can be stronger than a group that was kept. Raise the budget to keep them, though a larger one can
  also keep fewer groups, once a large one is no longer oversized.
- **Shared noise can make a group take more bytes, and so be lost,** even with boards. Samples are
  stored in *runs* of up to 64, at 0, 4, 8 or 16 bits each, and a run is wider if its raw values
  vary more.
- **The budget doesn't limit memory.** [Speed and memory](#speed-and-memory) says what's needed.

### Settings and records from outside
- **Building `Settings` panics if a number is out of its type's range,** as with `channels` or
  `check_every` of 0, a negative `lead_in` or `sigmas`, or a `max_shift` of 128. Check a number from
  outside first, as `quiet.MaxShift.of(n)` does.
- **A record doesn't hold its own length,** so store that beside it. Otherwise it describes itself,
  and has a checksum. src/record.stet and src/runs.stet give the format.
- **A record of 53 bytes can expand to 8 GiB.** If you don't trust its source, check
  `event.channels()` and `event.ticks` before you call `expand`.
- **A version of this package from before boards refuses a record that has them,** so update your
  readers first.

## Speed and memory
A large event is shared among the cores, and `STET_CORES=1` keeps a program to one. Work is divided
by channel, so an event with only a few channels stays on one core. These times are from a recent
EPYC with AVX-512, for an event of 4,096 channels by 4,096 ticks (32 MiB) with 2,048 pulses, which
becomes 293 KB.

| | Four cores | One core |
|-|-|-|
| Suppressing it | 0.5 ms | 1.7 ms |
| The same, if every sample is kept | 5.5 ms | 19 ms |
| Reading and expanding it | 1.3 ms | 2.1 ms |
| A stream of 10,000 events in two shapes (125 GiB), suppressed and read back | 4.7 s | 11 s |

demo/bench.stet measures the first three, and demo/stream.stet the last. On four cores, suppressing
takes little longer than fetching the samples from memory. Measuring the levels is quickest if the
noise is under 3.7 counts, and baselines move by at most a count between events.

With boards, suppressing takes about three and a half times as long, or three times with
calibration. The shifts take one more pass over the samples, and measuring the levels takes two
more, which calibration saves. These times are from a slower Xeon with AVX-512, for the same event.
With boards, each 32 channels also share 5 counts of noise, and the record is 615 KB, of which about
a quarter is shifts.

| Suppressing it | Four cores | One core |
|-|-|-|
| Without boards | 1.2 ms | 3.5 ms |
| With boards | 4.2 ms | 12 ms |
| Calibrated, without boards | 0.8 ms | 2.5 ms |
| Calibrated, with boards | 2.7 ms | 7.3 ms |
| If every sample is kept, without boards | 11 ms | 24 ms |
| If every sample is kept, with boards | 40 ms | 56 ms |

After calibration and with one polarity, looking for adrift channels adds up to 5% on that event,
with or without boards, and up to 30% on waveforms of 100 ticks or fewer. An event in which most
channels are adrift can take up to two and a half times as long.

A suppressor keeps about 20 bytes for each channel, and room for the most runs and groups that each
range of channels has had, before any were dropped. Trimming an event to its budget can take about
200 bytes for each stretch that it had. With boards, a suppressor also keeps a byte for each board
at each tick, and each core borrows 64 bytes for each of a board's channels and 2 for each tick.

## What's proved
Stet's prover has checked these rules for every event and all settings, with or without calibration,
boards or muting. The main claims are on `suppress`, in src/suppressor.stet, and go from your
samples to the event that `read` returns. They go by the thresholds in the record, and all but one
by its baselines, so **none says that a real pulse is a hit**.

These are about what's kept:
- **Kept samples are exact.** `read` accepts every record that `suppress` makes. Each sample in it
  has its own value, channel and time, and none is stored twice.
- **Their shifts are exact too,** in both kinds of record. Each is the median that Boards describes,
  or 0 without boards.
- **The right samples are kept.** They're the hits with their lead-ins, tails and neighbors, and no
  others, less the groups that were lost.
- **The levels are medians.** A baseline is the median of its channel, in the event or in the last
  calibration. The noise comes from the median size of the same samples' heights. Unless the channel
  is muted, its threshold is `sigmas` times the noise, rounded down and held between `min_threshold`
  and `max_threshold`. Both kinds of record hold that threshold.
- **A check event comes back whole.** The first event is one, and then one in every `check_every`.

These are about the budget and the loss:
- **A record is within its budget,** with its shifts.
- **A group is kept or lost whole.** It's just the windows that overlap or touch.
- **Oversized groups go, and then the weakest.** Every oversized group is lost, and changes nothing
  about which others are kept. Among the others, no lost group is stronger than a kept one, and the
  strongest lost one wouldn't have fit as well. That this goes by each group's real size in bytes is
  proved of the step that drops groups, and only tested of `suppress` as a whole.
- **The loss is what was dropped.** That covers its groups, samples, strength, strongest group and
  channels. With both polarities, `loss.channels` also has each muted channel that left out a sample
  beyond the ceiling. With one, after calibration, it also has each channel that's adrift in this
  event, with or without boards. It has no others.

These are about the options:
- **The ceiling limits the error.** With both polarities, every sample on a channel with no recorded
  loss expands to within `max_threshold` of its true value, even if it's muted.
- **A calibration that no longer fits never hides a large pulse in silence,** with one polarity and
  no boards. Large means further than twice the threshold from its own waveform's median, in the
  allowed direction. Such a sample is kept unless its channel is muted or in `loss.channels`.
- **A shift never hides a large pulse.** Here large means further from the baseline, in an allowed
  direction, than the threshold plus `max_shift`, or than `max_threshold`. On a channel that isn't
  muted, such a sample is kept unless the channel is in `loss.channels`.
- **Shared noise changes no hit and no strength,** after calibration and with no ceiling. That is,
  you can add the same amount to all of a board's samples at a tick, so long as the median is within
  `max_shift` before and after.
- **A muted channel has no hits.** It starts no window and adds nothing to a strength, but is kept
  in its neighbors' windows. Its threshold is 65,535. Muting it changes no baseline, noise or shift,
  and no other channel's threshold or hits.

These are about the other calls, and about bad input:
- **`expand` puts each kept sample at its channel and tick,** and the baseline everywhere else, in
  an event of any size.
- **`audit` reports a wrong sample** if, and only if, one has a wrong value or shift.
- **Only bad input is refused.** `suppress`, `calibrate` and `audit` refuse only an event of the
  wrong size, and a refused call changes nothing. `Suppressor.new` refuses only a shape that's too
  large, a budget that an empty record wouldn't fit, a `max_threshold` below `min_threshold`, a bad
  board size, or a muted number that isn't a channel.
- **A record with a wrong checksum is refused,** as is a good one with any one byte changed. No
  event that `read` returns has a sample twice, or one outside its shape.
- **No call crashes.** `Suppressor.new`, `suppress`, `calibrate`, `read`, `expand` and `audit`
  always end, and never panic, whatever they're given. That doesn't cover building `Settings`.

The proofs take it that memory doesn't run out, that std keeps its claims, and that a parallel loop
gives what a plain one would. They're about the source, and not the vector instructions that it's
compiled to. They say nothing about time or memory. No rule rests on a check at run time.

A program that imports the package needn't prove any of this again. Its own claims can rest on the
budget, or say `never panics` and `terminates` of a function that calls the package. That part is
then proved again there, which takes a minute or two.

## What's only tested
- A record is the same on any number of cores. test/core_counts.stet compares records, levels,
  expansions and audits on all of the machine's cores and on fewer, down to one.
- A record has exactly the right bytes. For example, each run is as narrow as it can be, which
  decides how much fits in a budget. Records are compared with those of a plain version, in
  test/plain.stet, on generated series of events and calibrations, and through the built package on
  events of up to 12.7 million samples. That covers boards, muting and adrift channels too.
- Of two equally strong groups, the later goes first.
- `loss.channels` is in order with no repeats, and an unsuppressed record has no loss.
- The noise formula measures Gaussian noise well, and boards find pulses of 20 counts under 5 counts
  of shared noise. What's said above of noise that's measured too low, and of short waveforms, is
  tested on similar events.
- `read` refuses other damage, such as a record that's cut short or has impossible shifts. It and
  `Suppressor.new` give the right reason for a refusal.
- An audit's counts and its `largest_left_out` are right, and so is the limit on an unsuppressed
  record's size.

## Changing the package
NOTES.md has the rules that must always hold. A change has to pass `stet prove --thorough` and
`stet test --thorough --scripts`. If it touches a proof, also run slow/importer_claims.sh, which
checks that a program can still prove its own claims about the package.

| Where | What's there |
|-|-|
| quiet.stet | This has the settings, and every name that a user can import. |
| src/suppressor.stet | This has `suppress`, `calibrate` and the main claims. suppressor_stages.stet has their steps, and refusals.stet has their checks of input. |
| src/section.stet | This suppresses one range of channels. It finds the levels, thresholds and hits with levels.stet, thresholds.stet and hits.stet. |
| src/budget.stet, src/suspects.stet | These choose which groups to drop, and which other channels to list in the loss. |
| src/proofs/ | These are the lemmas of each module. |
| tests/ | These are the tests of the package's rules, with a file for each topic. A module's own tests are beside it in src/. |
| test/ | These are the plain version, and the scripts that run the built package. |
