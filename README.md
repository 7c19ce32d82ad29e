# quiet
Squeezes the quiet stretches out of detector waveforms, and keeps each pulse with its lead-in, its
tail and its neighboring channels.
