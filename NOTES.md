# Notes

## Open questions about the spec
None.

## Rules that must always hold
1. Every kept sample comes back with its exact raw value, channel and time, and with its board's
   exact shift at that tick. Without boards, that's 0.
2. A pulse whose height crosses its threshold, on a channel that isn't muted, is kept with its
   lead-in, its tail and its neighboring channels, muted or not, unless the record says that it was
   lost.
3. No sample is stored twice, however the pulses' windows overlap.
4. A record is never larger than its budget, with the bytes that boards add to it.
5. When an event doesn't fit, whole groups go. A group is *oversized* if a record with it and no
   other would be larger than the budget, and then it always goes. The others go weakest first, and
   no more of them than have to. The record says how much was lost, of both kinds.
6. An unsuppressed event comes back whole.
7. A damaged record is refused, and never crashes its reader.
8. A record is the same however many cores made it.
9. No settings or samples make the package panic or hang.
10. An oversized group changes nothing about which other groups are kept. Among the others, no lost
    group is stronger than a kept one.
11. With both polarities, every sample on a channel with no recorded loss expands to within
    `max_threshold` of its true value, even if the channel is muted.
12. A shift never hides a large pulse. A sample further from its baseline than its threshold plus
    `max_shift`, in an allowed direction, is kept unless the record says that it was lost.
13. After calibration and with no ceiling, adding the same amount to all of a board's samples at a
    tick changes no hit and no strength, so long as the median is within `max_shift` before and
    after.
14. Without boards, a record is the same as before there were any, byte for byte, except that it
    lists adrift channels. Boards add at most 8 bytes to a record, and one for each kept sample.
15. A muted channel has no hits, so it starts no window and adds nothing to a group's strength.
16. Muting a channel changes no baseline, no noise, no shift, and no hit or threshold on any other
    channel. Rule 1 holds for its samples too.
17. With nothing muted, a record is the same as before there was muting, byte for byte, except that
    it lists adrift channels. Muting adds no bytes to a record.
18. After calibration, with one polarity and no boards, a sample that's further than twice its
    threshold from its own waveform's median, in the allowed direction, is kept, unless its channel
    is muted or in `loss.channels`.
19. After calibration and with one polarity, a channel that isn't muted is *adrift* in an event if
    half or more of its heights, kept or not, are beyond its threshold in the direction that the
    polarity ignores. It's then in the bounded record's `loss.channels`, and nothing else changes.
    So an event with no adrift channel has the same record as before they were listed, byte for
    byte.

## Other rules
- An unsuppressed record is outside the budget. A check event gets its usual bounded record too.
- Neighbors are the channels with adjacent numbers, so a detector with several planes should use a
  suppressor for each.
- With `neighbors: 0`, channels are independent, so a group never crosses from one to another.
- Windows that only meet at a corner are separate groups.
- Of two equally strong groups, the one that starts later, by channel and then tick, goes first.
- A group that would fill the budget exactly isn't oversized. One that fits alone, but not beside
  the stronger ones, takes the weaker ones with it.
- Calibration is optional, and without it no level is carried from one event to the next.
- No threshold is above `max_threshold`, with or without calibration, except that a muted channel's
  is 65,535. Both kinds of record hold the threshold that was used, and an audit goes by that.
  Baselines and noise don't depend on it.
- A `max_threshold` below `min_threshold` is refused, but a bad shape or budget is reported first.
  Equal values give every channel that threshold.
- Check events are chosen by counting accepted events, starting with the first, and not by number.
- A sample exactly at the threshold is quiet. A perfectly flat channel has a noise of 0.37 counts.
- A channel that's very noisy when it's measured gets a high threshold, up to `max_threshold`, and a
  stuck one is quiet. One that sticks away from its calibrated baseline is one long pulse. None of
  these is reported as a fault, but one that sticks in the ignored direction is adrift.
- A bad board size is reported after a bad shape, budget or ceiling. A muted number that isn't a
  channel, such as a negative one, is reported last of all.
- No threshold is above 65,535, though a height can be. Such a height is always beyond it. On a
  muted channel it's still no hit, but an audit's `missed` counts it if it's left out, since a
  record doesn't say which channels were muted.
- With both polarities, a muted channel is in `loss.channels` if a sample that's further than
  `max_threshold` from its baseline is left out. That adds nothing to the loss's groups, samples or
  strengths. With one polarity or no ceiling, a muted channel is there only if a lost group covered
  it.
- A sample that's a hit only because of `max_threshold` adds the size of its height to its group's
  strength, even if that's 0 or points the other way. If it's lost, an audit's `missed` leaves it out.
- An audit works out the true shifts from the samples that it's given and the record's baselines. A
  kept sample whose value and shift are both wrong counts once.
- Boards cost the same bytes whatever the shifts are, even with a `max_shift` of 0.
- A refused event or calibration changes nothing.
