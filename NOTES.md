# Notes

## Open questions about the spec
- **What if the strongest group is too large for the budget by itself?** "The weakest go first" is
  taken strictly, so every group goes, and the record holds only the loss. Keeping weaker groups in
  its place would save more data, but would bias the record against large pulses.
- **Does the budget cover an unsuppressed event?** It can't, since that event is many times larger.
  So a check event gets its usual bounded record, and a second, unsuppressed one beside it.
- **Where do the levels come from?** From each event itself, unless the caller calibrates. Without
  calibration, a pulse that fills half of its waveform is taken for the baseline, and no loss is
  recorded. Should calibration be required?
- **Which channels are neighbors?** Those with adjacent numbers. A detector with several planes
  should use a suppressor for each.

## Rules that must always hold
1. Every kept sample comes back with its exact value, channel and time.
2. A pulse that crosses its threshold is kept with its lead-in, its tail and its neighboring
   channels, unless the record says that it was lost.
3. No sample is stored twice, however the pulses' windows overlap.
4. A record is never larger than its budget.
5. When an event doesn't fit, whole groups go, weakest first, and no more of them than have to. The
   record says how much was lost.
6. An unsuppressed event comes back whole.
7. A damaged record is refused, and never crashes its reader.
8. A record is the same however many cores made it.
9. No settings or samples make the package panic or hang.

## Other rules
- With `neighbors: 0`, channels are independent, so a group never crosses from one to another.
- Windows that only meet at a corner are separate groups.
- Of two equally strong groups, the one that starts later, by channel and then tick, goes first.
- Check events are chosen by counting accepted events, starting with the first, and not by number.
- A sample exactly at the threshold is quiet. A perfectly flat channel has a noise of 0.37 counts.
- A very noisy channel gets a high threshold, and a stuck one is quiet. Neither is reported.
- A refused event or calibration changes nothing.
