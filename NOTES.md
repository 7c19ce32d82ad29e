# Notes
README.md explains the words that are used here.

## Open questions about the spec
None.

## Rules that must always hold
1. Every kept sample comes back with its exact raw value, channel and time, and with its board's
   exact shift at that tick, even on a muted channel. Without boards, the shift is 0.
2. A pulse whose height crosses its threshold, on a channel that isn't muted, is kept with its
   lead-in, its tail and its neighboring channels, muted or not, unless the record says that it was
   lost.
3. No sample is stored twice, however the pulses' windows overlap.
4. A record is never larger than its budget, with the bytes that boards add to it. Those are at most
   8, and one for each kept sample, and a record without boards has none of them. Muting adds no
   bytes.
5. When an event doesn't fit, whole groups go. A group is *oversized* if a record with it and no
   other would be larger than the budget. It then always goes, and changes nothing about which
   others are kept. The others go weakest first, so that none that's lost is stronger than a kept
   one, and no more of them go than have to. The record says how much was lost, of both kinds.
6. An unsuppressed event comes back whole.
7. A damaged record is refused, and never crashes its reader.
8. A record is the same however many cores made it.
9. No settings or samples make the package panic or hang.
10. With both polarities, every sample on a channel with no recorded loss expands to within
    `max_threshold` of its true value, even if the channel is muted.
11. A shift never hides a large pulse. A sample further from its baseline than its threshold plus
    `max_shift`, in an allowed direction, is kept unless the record says that it was lost.
12. After calibration and with no ceiling, adding the same amount to all of a board's samples at a
    tick changes no hit and no strength, so long as the median is within `max_shift` before and
    after.
13. A muted channel has no hits, so it starts no window and adds nothing to a group's strength.
    Muting it changes no baseline, no noise, no shift, and no hit or threshold on any other channel.
14. After calibration and with one polarity, a channel that isn't muted is *adrift* in an event if
    half or more of its heights, kept or not, are beyond its threshold in the direction that the
    polarity ignores. It's then in the bounded record's `loss.channels`, and nothing else in the
    record changes.
15. After calibration, with one polarity and no boards, a sample that's further than twice its
    threshold from its own waveform's median, in the allowed direction, is kept, unless its channel
    is muted or in `loss.channels`.

## Other rules
- Neighbors are the channels with adjacent numbers, so a detector with several planes should use a
  suppressor for each.
- With `neighbors: 0`, channels are independent, so a group never crosses from one to another.
- Windows that only meet at a corner are separate groups.
- Of two equally strong groups, the one that starts later, by channel and then tick, goes first.
- Check events are chosen by counting accepted events, and not by their numbers. A calibration
  doesn't restart the count.
- If several settings are bad, the first of these is reported: the shape, the budget, a
  `max_threshold` below `min_threshold`, the board size, a muted number.
- A perfectly flat channel has a noise of 0.37 counts. Baselines and noise don't depend on
  `max_threshold`.
- A channel that's very noisy when it's measured gets a high threshold, up to `max_threshold`, and a
  stuck one is quiet. One that sticks away from its calibrated baseline is one long pulse. None of
  these is reported as a fault, but one that sticks in the ignored direction is adrift.
- No threshold is above 65,535, though a height on a board can be. Such a height is always beyond
  it, but on a muted channel it's still no hit.
- A sample that's a hit only because of `max_threshold` adds the size of its height to its group's
  strength, even if that's 0 or points the other way. If it's lost, an audit's `missed` counts it
  only if that size is over its threshold, as it can be in the direction that the polarity ignores.
- An audit works out the true shifts from the samples that it's given and the record's baselines. A
  kept sample whose value and shift are both wrong counts once.
- Boards cost the same bytes whatever the shifts are, even with a `max_shift` of 0.
