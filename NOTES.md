# Notes

## Open questions about the spec
None.

## Rules that must always hold
1. Every kept sample comes back with its exact value, channel and time.
2. A pulse that crosses its threshold is kept with its lead-in, its tail and its neighboring
   channels, unless the record says that it was lost.
3. No sample is stored twice, however the pulses' windows overlap.
4. A record is never larger than its budget.
5. When an event doesn't fit, whole groups go. A group is *oversized* if a record with it and no
   other would be larger than the budget, and then it always goes. The others go weakest first, and
   no more of them than have to. The record says how much was lost, of both kinds.
6. An unsuppressed event comes back whole.
7. A damaged record is refused, and never crashes its reader.
8. A record is the same however many cores made it.
9. No settings or samples make the package panic or hang.
10. An oversized group changes nothing about which other groups are kept. Among the others, no lost
    group is stronger than a kept one.
11. With both polarities, every sample on a channel with no recorded loss expands to within
    `max_threshold` of its true value.

## Other rules
- An unsuppressed record is outside the budget. A check event gets its usual bounded record too.
- Neighbors are the channels with adjacent numbers, so a detector with several planes should use a
  suppressor for each.
- With `neighbors: 0`, channels are independent, so a group never crosses from one to another.
- Windows that only meet at a corner are separate groups.
- Of two equally strong groups, the one that starts later, by channel and then tick, goes first.
- A group that would fill the budget exactly isn't oversized. One that fits alone, but not beside
  the stronger ones, takes the weaker ones with it.
- Calibration is optional, and without it no level is carried from one event to the next.
- No threshold is above `max_threshold`, with or without calibration. Both kinds of record hold the
  threshold that was used, and an audit goes by that. Baselines and noise don't depend on it.
- A `max_threshold` below `min_threshold` is refused, but a bad shape or budget is reported first.
  Equal values give every channel that threshold.
- Check events are chosen by counting accepted events, starting with the first, and not by number.
- A sample exactly at the threshold is quiet. A perfectly flat channel has a noise of 0.37 counts.
- A channel that's very noisy when it's measured gets a high threshold, up to `max_threshold`, and a
  stuck one is quiet. One that sticks away from its calibrated baseline is one long pulse. None of
  these is reported as a fault.
- A refused event or calibration changes nothing.
