# Notes

## Open questions about the spec
None.

## Rules that must always hold
1. Every kept sample comes back with its exact raw value, channel and time, and with its board's
   exact shift at that tick. Without boards, that's 0.
2. A pulse whose height crosses its threshold is kept with its lead-in, its tail and its neighboring
   channels, unless the record says that it was lost.
3. No sample is stored twice, however the pulses' windows overlap.
4. A record is never larger than its budget, with the bytes that boards add to it.
5. When an event doesn't fit, whole groups go. A group is *oversized* if a record with it and no
   other would be larger than the budget, and then it always goes. The others go weakest first, and
   no more of them than have to. The record says how much was lost, of both kinds.
6. An unsuppressed event comes back whole.
7. A damaged record is refused, and never crashes its reader.
8. A record is the same however many cores made it.
9. No settings or samples make the package panic or hang.
10. An oversized group changes nothing about which other groups are kept. Among the others, no lost
    group is stronger than a kept one.
11. With both polarities, every sample on a channel with no recorded loss expands to within
    `max_threshold` of its true value.
12. A shift never hides a large pulse. A sample further from its baseline than its threshold plus
    `max_shift`, in an allowed direction, is kept unless the record says that it was lost.
13. After calibration and with no ceiling, adding the same amount to all of a board's samples at a
    tick changes no hit and no strength, so long as the median is within `max_shift` before and
    after.
14. Without boards, a record is the same as before there were any, byte for byte. Boards add at most
    8 bytes to a record, and one for each kept sample.

## Other rules
- An unsuppressed record is outside the budget. A check event gets its usual bounded record too.
- Neighbors are the channels with adjacent numbers, so a detector with several planes should use a
  suppressor for each.
- With `neighbors: 0`, channels are independent, so a group never crosses from one to another.
- Windows that only meet at a corner are separate groups.
- Of two equally strong groups, the one that starts later, by channel and then tick, goes first.
- A group that would fill the budget exactly isn't oversized. One that fits alone, but not beside
  the stronger ones, takes the weaker ones with it.
- Calibration is optional, and without it no level is carried from one event to the next.
- No threshold is above `max_threshold`, with or without calibration. Both kinds of record hold the
  threshold that was used, and an audit goes by that. Baselines and noise don't depend on it.
- A `max_threshold` below `min_threshold` is refused, but a bad shape or budget is reported first.
  Equal values give every channel that threshold.
- Check events are chosen by counting accepted events, starting with the first, and not by number.
- A sample exactly at the threshold is quiet. A perfectly flat channel has a noise of 0.37 counts.
- A channel that's very noisy when it's measured gets a high threshold, up to `max_threshold`, and a
  stuck one is quiet. One that sticks away from its calibrated baseline is one long pulse. None of
  these is reported as a fault.
- A bad board size is reported only if the other settings are good.
- No threshold is above 65,535, though a height can be. Such a height is always beyond it.
- A sample that's a hit only because of `max_threshold` adds the size of its height to its group's
  strength, even if that's 0 or points the other way. If it's lost, an audit's `missed` leaves it out.
- An audit works out the true shifts from the samples that it's given and the record's baselines. A
  kept sample whose value and shift are both wrong counts once.
- Boards cost the same bytes whatever the shifts are, even with a `max_shift` of 0.
- A refused event or calibration changes nothing.
