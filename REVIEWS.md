# Reviews

## 2027-01-09, at 5a04f17, after muting was added
**No bug found.** The gaps below are for the owner to decide.

### What was tried
All of it ran in built programs, so with real vector instructions and threads.
- 29,000 random series of four events, with calibrations between them, a quarter of them built
  without AVX-512. Records, check events, levels and audits all matched test/plain.stet. They had
  baselines at both ends of the range, many equal groups, budgets at and just over an empty record,
  boards of 8 to 511, any share of channels muted, windows of 2^56 and an infinite `sigmas`.
- Each of those records cut short, which was always refused, and changed with its checksum mended,
  which never caused a panic.
- Events of 2^32 - 1 samples, with boards, muting or a check event, and a record of 4.4 GB. Each was
  suppressed in under 9 s, and audited with nothing wrong. Expanding the largest check event ran
  out of memory, since that caller held three copies of 8 GiB, so it was audited instead.
- 42 mixes of shape, pattern, board size and neighbors at 16.8 million samples, with up to 5.6
  million groups. The slowest took 2.6 s.
- The README's example and its counts of false hits on boards of 8 and 32, which are right.

### Gaps that could hurt a user
Each was seen, and all but the fifth follow from README.md. The worst come first. Unless one says
otherwise, the settings and the event are those of the muting ticket's cases: 16 channels of 16
ticks, all 500, with `min_threshold` 10, no lead-in, tail or neighbors, and nothing muted.

1. **A wide pulse vanishes with no loss recorded,** unless there's a calibration. With `:positive`,
   even with `max_threshold` 50, channel 3 at 4,000 for ticks 0 to 8 gives an empty record. With
   the default settings, so does a pulse of 30 counts over 400 of 1,000 ticks, in a noise of 3, and
   an audit's `missed` is 0. Should the record warn of a threshold or a baseline that has jumped?
2. **So does a pulse on a whole board.** With boards of 8, `max_shift` 20 and a calibration,
   channels 0 to 7 at 530 at tick 5 give an empty record, and `missed` is 0. At 531 all are kept.
3. **Muted channels that spark together still move their board's shift,** as the ticket asks. With
   those boards, `:positive` and channels 0 to 4 muted, channel 6 at 530 at tick 5 is kept. If the
   muted ones are 900 at that tick, nothing is kept and no loss is recorded. With `:both` and
   channels 0 to 3 muted and at 100, the four good channels get false hits. Should muted channels
   count toward the median?
4. **The strongest pulse can be the one that's lost,** though that's recorded. With a budget of 121,
   channel 3's 4,000 and 3,000 at ticks 5 and 6 go, and channel 8's 540 stays. A ceiling makes that
   likelier. On 8 channels of 1,000 ticks with the default windows, a budget of 1,000 and a noise of
   2, but 40 on channel 3, a pulse of 400 on channel 4 is kept. With `max_threshold` 20, it isn't.
5. **A setting that's out of its range panics, and isn't refused.** `channels` 0, `max_shift` 128,
   `lead_in` -1, `check_every` 0 and `sigmas` -1 each stop the caller as it builds `Settings`, so a
   program that reads them from a file and catches `BadSettings` still crashes. Should
   `Suppressor.new` refuse them, as it does a bad board size?
6. **Shared noise can cost a pulse its place in the budget,** since runs hold raw values. With the
   boards of gap 2 and a budget of 128, channel 3 at 600 for ticks 5 and 6 is kept. Add 10 to its
   whole board at tick 6, and the record lists it as lost.
7. **With a ceiling, a muted channel's sparks count as a loss.** The ticket's case 1 with
   `max_threshold` 50 has `loss.channels` [3] and `loss.groups` 0. A caller that tests the first
   gets an alarm for every spark, and one that tests the second, as the README's example does,
   isn't told that the ceiling was passed. This is the open question in NOTES.md.
8. **A record of 53 bytes expands to 8 GiB,** and neither `read` nor `expand` takes a limit.

## 2027-01-09, at 18d5e27, a second look at the same code
**No bug found.** There are four more gaps for the owner to decide, and the eight above still stand.

### What was tried
All of it ran in a separate program that added the package with `stet add`.
- A second model, written in Python, on 18,692 events in 3,060 series. They had drifting baselines,
  tracks, clipped and coarse samples, calibrations, boards and muting, and 3,758 lost some groups
  and kept others. Records, check events, expansions and audits all matched, in a release and in
  plain, `--dev`, `--min`, JavaScript and WASI builds, and under valgrind.
- The same series against the package as it was before muting, before boards and before the ceiling,
  with the later settings off, and for the oldest, no group oversized. Every byte was the same.
  demo/bench.stet is as fast as before muting, within this machine's noise.
- Eight suppressors at once, in parallel loops, on separate cores and in tasks, which gave what they
  do one at a time. So did a copied suppressor, and calls after a refusal, past a deadline, or after
  198 others were stopped part way by a limit on time or memory.
- Two streams of 20,000 events that were over their budget, with a burst in a new place each time.
  Memory stayed under 40 MB, which is 2 MB more than after 2,000.
- One setting changed at a time at 16.8 million samples, up to 10 million muted numbers and a board
  of 16.8 million channels. The slowest suppress took 2.6 s.
- 16,882 records that were joined to another, padded, zeroed at the end or cut at the start, which
  were all refused. A record that's inside another's samples comes back whole.
- The demo and slow/importer_claims.sh, which pass.

ARM wasn't tried, since this toolchain couldn't build for it. Node 22 crashed on 6 of the 90 WASI
runs. That seems to be Node's fault, since all 90 pass with `--no-turbo-fast-api-calls`, or with its
WASI calls wrapped in plain functions.

### More gaps that could hurt a user
Each was seen, and follows from README.md's rules, but README.md doesn't warn of it. The worst come
first. Gaps 9 and 10 start from the same settings and event as those above.

9. **With one polarity, a calibrated baseline that drifts the other way hides pulses, with no loss
   recorded.** With `:positive`, calibrate on 500 everywhere. An event of 470, with 505 at channel 3
   tick 5, gives an empty record, even with `max_threshold` 10. Without calibration, that pulse is
   kept. Only an audit shows it, with `missed` 255. README.md offers calibration as the cure for
   vanished pulses. Should it say how often to repeat it, or the record show the drift?
10. **One wide pulse in a calibration deafens its channel until the next.** With `:positive` and
    `max_threshold` 50, calibrate on an event whose channel 3 is 4,000 for ticks 0 to 8. That's
    accepted, and a later pulse of 3,000 there gives an empty record with no loss. README.md does
    ask for quiet samples, but nothing tells a user that theirs weren't.
11. **If most of a channel's samples are equal, its noise is under 0.75 counts, however far the
    others are.** The noise is then kept, as one oversized group that takes every pulse with it,
    though that's recorded. Two usual kinds of readout do this, with the default settings and a
    budget of 4,096.
    - A 12-bit ADC in the top bits of a u16. Take 8 channels of 1,000 ticks at 8,000, with 8,016 at
      every tenth tick and 12,000 at channel 3 tick 205. The threshold is 2, and nothing is kept,
      with or without calibration. Divided by 16, or with `min_threshold` 16, the pulse is kept.
    - A baseline at 0, which clips the noise. On 64 channels of 1,000 ticks with a Gaussian noise of
      3, the noise is measured as 0.67, and none of 16 pulses of 200 counts is kept. With a baseline
      of 2, all are.

    Should README.md say when to set `min_threshold`?
12. **Short waveforms give far more false hits than `sigmas` suggests, and calibration adds to
    them,** since it measures just one event. In 4.2 million quiet samples with a noise of 3 and the
    default `sigmas`, there were 2 at 4,096 ticks, 486 at 32, 3,430 at 16 and 40,948 at 8. After
    calibrating on another such event, there were 1, 819, 6,629 and 80,735. README.md advises
    calibration for short waveforms. Should `calibrate` take several events?
