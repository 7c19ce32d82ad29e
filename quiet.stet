// Squeezes the quiet stretches out of detector waveforms, and keeps each pulse with its lead-in,
// its tail and its neighboring channels.
//
// An event is one slice of samples: all of channel 0's ticks, then all of channel 1's, and so on.

pub module

import ./src/audit as auditing
import ./src/boards
import ./src/hits
import ./src/levels
import ./src/record
import ./src/refusals { check_size }
import ./src/suppressor as suppressing

// src/suppressor.stet has the methods that make records, and the claims about them.
pub type Suppressor = suppressing.Suppressor
pub type Output = suppressing.Output

pub type Audit = auditing.Audit
pub type BadSettings = refusals.BadSettings
pub type Band = hits.Band
pub type Boards = boards.Boards
pub type Damaged = record.Damaged
pub type Event = record.Event
pub type Extent = record.Extent
pub type Level = levels.Level
pub type Loss = record.Loss
pub type MaxShift = boards.MaxShift
pub type Polarity = hits.Polarity
pub type Stretch = record.Stretch
pub type WrongSize = refusals.WrongSize

pub type Sigmas = F64 where it >= 0.0
pub type Period = Int where it >= 1

pub data Settings {
  channels: Extent,
  ticks: Extent,
  // The most bytes that a record may take. A pulse group that wouldn't fit by itself is dropped,
  // however strong it is, and then the weakest of the others are until the record fits.
  budget: Size,
  // A sample is a hit if it's further from its baseline than both `sigmas` times the channel's
  // noise and `min_threshold` counts, in a direction that `polarity` allows. One that's further
  // than `max_threshold` counts is a hit whatever the noise. None can be further than the default.
  sigmas: Sigmas = 5.0,
  min_threshold: u16 = 0,
  max_threshold: u16 = 65_535,
  polarity: Polarity = :both,
  // How many ticks are kept before and after each hit, and how many channels on each side of it.
  lead_in: Size = 8,
  tail: Size = 16,
  neighbors: Size = 1,
  // One event in this many is also kept unsuppressed, starting with the first.
  check_every: Period? = 1000,
  // The readout boards, whose channels share noise. A sample's distance from its baseline is then
  // measured less its board's shift at that tick, except that `max_threshold` ignores the shift.
  boards: Boards? = none,
  // The channels that are known to be bad, in any order. They have no hits, so their samples are
  // kept only where a neighbor's window covers them.
  muted: List<Int> = [],
}

// Returns what a record holds. Its `expand` gives the waveforms back.
pub fn read(bytes: [u8]) -> Event fails Damaged {
  claim never panics
  claim terminates

  record.read(bytes)
}

// Says what suppression did to an event, given its original samples, such as those that its
// unsuppressed record expands to.
pub fn audit(event: Event, samples: [u16]) -> Audit fails WrongSize {
  claim never panics
  claim terminates
  claim fails == (samples.size != event.channels() * event.ticks)
  claim if succeeds {
    (result.wrong == 0) == (event.is_from(samples) and event.has_shifts_of(samples))
  }

  check_size(samples, event.channels() * event.ticks)
  auditing.compare(event, samples)
}
