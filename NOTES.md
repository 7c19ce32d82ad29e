# Notes

## Open questions about the spec
- **Should calibration be required?** Without it, each event is measured by itself, and a wide pulse
  raises its own channel's baseline and threshold. It can then vanish with no loss recorded, and
  with nothing `missed` in an audit. A pulse of 10 times the noise does over 40% of its waveform,
  and one of any height can over half. The alternatives are to require calibration, or to carry
  levels over from earlier events, which would make a record depend on those.
- **What if the strongest group is too large for the budget by itself?** "The weakest go first" is
  taken strictly, so every group goes, and the record holds only the loss. One channel that sticks
  after calibration can do that to every event. Keeping weaker groups in its place would save more
  data, but would bias the record against large pulses. A list of channels to ignore would also
  help.
- **Does the budget cover an unsuppressed event?** It can't, since that event is many times larger.
  So a check event gets its usual bounded record, and a second, unsuppressed one beside it.
- **Which channels are neighbors?** Those with adjacent numbers. A detector with several planes
  should use a suppressor for each.

## Rules that must always hold
1. Every kept sample comes back with its exact value, channel and time.
2. A pulse that crosses its threshold is kept with its lead-in, its tail and its neighboring
   channels, unless the record says that it was lost.
3. No sample is stored twice, however the pulses' windows overlap.
4. A record is never larger than its budget.
5. When an event doesn't fit, whole groups go, weakest first, and no more of them than have to. The
   record says how much was lost.
6. An unsuppressed event comes back whole.
7. A damaged record is refused, and never crashes its reader.
8. A record is the same however many cores made it.
9. No settings or samples make the package panic or hang.

## Other rules
- With `neighbors: 0`, channels are independent, so a group never crosses from one to another.
- Windows that only meet at a corner are separate groups.
- Of two equally strong groups, the one that starts later, by channel and then tick, goes first.
- Check events are chosen by counting accepted events, starting with the first, and not by number.
- A sample exactly at the threshold is quiet. A perfectly flat channel has a noise of 0.37 counts.
- A channel that's very noisy when it's measured gets a high threshold, and a stuck one is quiet.
  One that sticks away from its calibrated baseline is one long pulse. None of these is reported.
- A refused event or calibration changes nothing.
