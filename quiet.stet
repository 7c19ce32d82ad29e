// Squeezes the quiet stretches out of detector waveforms, and keeps each pulse with its lead-in,
// its tail and its neighboring channels.
//
// An event is one slice of samples: all of channel 0's ticks, then all of channel 1's, and so on.

pub module

import ./src/audit as auditing
import ./src/budget
import ./src/compact
import ./src/groups { Piece }
import ./src/hits
import ./src/levels
import ./src/mask { Mask }
import ./src/record
import ./src/runs

// How many channels ahead of compaction the marked samples are loaded.
const prefetch_channels = 4

pub type Audit = auditing.Audit
pub type Band = hits.Band
pub type Damaged = record.Damaged
pub type Event = record.Event
pub type Extent = record.Extent
pub type Level = levels.Level
pub type Loss = record.Loss
pub type Polarity = hits.Polarity
pub type Stretch = record.Stretch

pub type Sigmas = F64 where it >= 0.0
pub type Period = Int where it >= 1

pub data Settings {
  channels: Extent,
  ticks: Extent,
  // The most bytes that a record may take. The weakest pulse groups are dropped to make it fit.
  budget: Size,
  // A sample is a hit if it's further from its baseline than both `sigmas` times the channel's
  // noise and `min_threshold` counts, in a direction that `polarity` allows.
  sigmas: Sigmas = 5.0,
  min_threshold: u16 = 0,
  polarity: Polarity = :both,
  // How many ticks are kept before and after each hit, and how many channels on each side of it.
  lead_in: Size = 8,
  tail: Size = 16,
  neighbors: Size = 1,
  // One event in this many is also kept unsuppressed, starting with the first.
  check_every: Period? = 1000,
}

// `budget_too_small` has the size of a record with no samples in it.
pub type BadSettings = too_many_samples | budget_too_small(Size)

BadSettings is Shown {
  fn text(self) -> Text {
    match self {
      :too_many_samples => "channels times ticks can't be over {record.max_samples}"
      :budget_too_small(least) => "this many channels need a budget of at least {least} bytes"
    }
  }
}

// The event didn't have `channels * ticks` samples.
pub data WrongSize { expected: Size, found: Size }

WrongSize is Shown {
  fn text(self) -> Text {
    "an event has {@expected} samples, but this one has {@found}"
  }
}

// `record` is within the budget. `unsuppressed` is a second record, with every sample, which only a
// check event has. The budget doesn't apply to it.
pub data Output { record: List<u8>, unsuppressed: List<u8>? }

// Suppresses a series of events that have the same shape, and reuses its working memory.
pub type Suppressor {
  pub readonly settings: Settings,
  // Each channel's level in the last event, or in the one that it was calibrated with.
  pub readonly levels: List<Level>,
  is_calibrated: Bool = false,
  events_until_check: Int = 0,
  pieces: List<Piece> = [],
  body: List<u8> = [],
}

pub fn Suppressor.new(settings: Settings) -> Suppressor fails BadSettings {
  (channels, ticks) = (settings.channels, settings.ticks)
  if channels > record.max_samples / ticks { fail :too_many_samples }
  least = record.empty_size(channels)
  if settings.budget < least { fail :budget_too_small(least) }

  Suppressor { settings, levels: List.filled(channels, Level { baseline: 0, noise: 0.0 }) }
}

// Returns the record of an event. `number` is only a label, which the record carries.
pub fn Suppressor.suppress(edit self, number: u64, samples: [u16]) -> Output fails WrongSize {
  claim fails == (samples.size != old @settings.channels * old @settings.ticks)
  claim if succeeds { result.record.size <= old @settings.budget }

  check_size(samples, @settings.channels * @settings.ticks)
  var marks = Mask.new(samples.size)
  bands = @mark(samples, edit marks)
  @encode(samples, marks)
  loss = @fit_budget(samples, bands)
  Output {
    record: record.write(number, @settings.ticks, bands, loss, @body),
    unsuppressed: if @count_event() { @write_whole(number, samples, bands) } else { none },
  }
}

// Measures the levels in an event that has few pulses or none, and uses them until the next call.
// Without this, each event is measured by itself. That follows drift, but takes a pulse that fills
// half of its waveform for the baseline, so calibrate if waveforms are short or busy.
pub fn Suppressor.calibrate(edit self, samples: [u16]) fails WrongSize {
  check_size(samples, @settings.channels * @settings.ticks)
  for channel in 0..@settings.channels {
    @measure(channel, samples.chunk(channel, @settings.ticks))
  }

  @is_calibrated = true
}

// Returns what a record holds. Its `expand` gives the waveforms back.
pub fn read(bytes: [u8]) -> Event fails Damaged { record.read(bytes) }

// Says what suppression did to an event, given its original samples, such as those that its
// unsuppressed record expands to.
pub fn audit(event: Event, samples: [u16]) -> Audit fails WrongSize {
  check_size(samples, event.channels() * event.ticks)
  auditing.compare(event, samples)
}

fn check_size(samples: [u16], expected: Size) fails WrongSize {
  if samples.size != expected { fail WrongSize { expected, found: samples.size } }
}

fn Settings.band(self, level: Level) -> Band {
  // No sample is more than 65,535 from its baseline, so a higher threshold would mean the same.
  threshold = u16((@sigmas * level.noise).floor().to_int_clamped(0, 65_535))
  Band { baseline: level.baseline, threshold: max(threshold, @min_threshold) }
}

fn Suppressor.measure(edit self, channel: Size, waveform: [u16]) {
  @levels[channel] = levels.estimate(waveform, guess: @levels[channel])
}

// Sets `marks`, and returns each channel's band. This is the only stage that reads every sample,
// and it finishes with each waveform while that's still in the cache.
simd fn Suppressor.mark(edit self, samples: [u16], edit marks: Mask) -> List<Band> {
  Settings { channels, ticks, polarity, lead_in, tail, neighbors, .. } = @settings
  var bands = List<Band>()
  for channel in 0..channels {
    waveform = samples.chunk(channel, ticks)
    if not @is_calibrated { @measure(channel, waveform) }
    band = @settings.band(@levels[channel])
    hits.mark(waveform, band, hits.Trigger { polarity, lead_in, tail }, edit marks, channel * ticks)
    bands.push(band)
  }

  marks.spread(ticks, neighbors)
  bands
}

// Sets `pieces` to the marked stretches, and `body` to their runs. A sample has one mark however
// many windows cover it, so it's written once.
simd fn Suppressor.encode(edit self, samples: [u16], marks: Mask) {
  ticks = @settings.ticks
  used = marks.used_words()
  (gathered, edges) = (compact.compact(samples, used), mask.edges(used))
  @pieces.clear()
  @body = List.filled(runs.room_for(edges.size / 2 + @settings.channels, gathered.size), u8(0))

  var taken: Size = 0, size: Size = 0
  for index in 0..edges.size by 2 {
    var position = edges[index]
    while position < edges[index + 1] {
      (channel, start) = (position / ticks, position % ticks)
      count = min(edges[index + 1] - position, ticks - start)
      byte_size = runs.write(gathered[taken..], count, position, edit @body[size..])
      @pieces.push(Piece { channel, start, end: start + count, byte_size })
      (position, taken, size) = (position + count, taken + count, size + byte_size)
    }
  }

  @body.truncate(size)
}

fn Suppressor.fit_budget(edit self, samples: [u16], bands: [Band]) -> Loss {
  room = @settings.budget - record.empty_size(@settings.channels)
  if @body.size <= room { return Loss {} }

  // With no neighbors, channels have nothing to do with each other.
  labels: List<Size> = if @settings.neighbors == 0 {
    List.filled_by(@pieces.size, index => index)
  } else {
    groups.label(@pieces)
  }

  budget.trim(edit @body, room, @pieces, labels, piece => {
    waveform = samples.chunk(piece.channel, @settings.ticks)
    hits.strength(waveform[piece.start..piece.end], bands[piece.channel], @settings.polarity)
  })
}

// Returns whether this event is a check event. It goes by a count and not by the event's number,
// since a trigger might never pass on the numbers that would be chosen.
fn Suppressor.count_event(edit self) -> Bool {
  period = @settings.check_every else return false
  is_due = @events_until_check == 0
  @events_until_check = (if is_due { period } else { @events_until_check }) - 1
  is_due
}

simd fn Suppressor.write_whole(self, number: u64, samples: [u16], bands: [Band]) -> List<u8> {
  ticks = @settings.ticks
  var body = List.filled(runs.room_for(@settings.channels, samples.size), u8(0)), size: Size = 0
  for position in 0..samples.size by ticks {
    size += runs.write(samples[position..], ticks, position, edit body[size..])
  }

  record.write(number, ticks, bands, Loss {}, body[..size])
}
