// Suppresses a range of adjacent channels. An event's sections don't depend on each other, so they
// run on all cores, and each is small enough to stay in the cache from its first stage to its last.
import ../quiet { Settings }
import ./compact
import ./groups { Piece }
import ./hits { Band, Trigger }
import ./levels { Level }
import ./mask { Mask }
import ./record
import ./runs

// A section writes the channels `first..end`. Its marks also depend on the hits in their neighbors,
// so it scans those too, from `first_scanned` on.
pub type Section {
  first: Size,
  end: Size,
  first_scanned: Size,
  // There's a band for each scanned channel, and a level for each of those that it doesn't write.
  bands: List<Band>,
  outer_levels: List<Level>,
}

// Smaller sections would spend too much of their time on starting and finishing.
const min_samples = 32 * 1024

// Returns how many channels each section should write.
pub fn best_width(settings: Settings) -> Size {
  // Scanning the neighbors should add little, but there should be enough sections to share out.
  Settings { channels, ticks, .. } = settings
  reach = min(settings.neighbors, channels)
  min(max(min_samples.ceil_div(ticks), (channels / 16).clamp(4 * reach, 32 * reach)), channels)
}

pub fn Section.new(settings: Settings, first: Size, end: Size) -> Section {
  first_scanned = max(first - settings.neighbors, 0)
  scanned = min(end + settings.neighbors, settings.channels) - first_scanned
  Section {
    first,
    end,
    first_scanned,
    bands: List.filled(scanned, Band { baseline: 0, threshold: 0 }),
    outer_levels: List.filled(scanned - (end - first), levels.unknown),
  }
}

// Measures each channel's level, and sets its band. Here and below, `samples` is the whole event,
// and `own_levels` are those of the channels that the section writes.
pub simd fn Section.calibrate(
  edit self,
  settings: Settings,
  samples: [u16],
  edit own_levels: [Level],
) {
  for row in 0..@bands.size {
    @measure(settings, row, samples.chunk(@first_scanned + row, settings.ticks), edit own_levels)
  }
}

inline fn Section.measure(
  edit self,
  settings: Settings,
  row: Size,
  waveform: [u16],
  edit own_levels: [Level],
) {
  own = row - (@first - @first_scanned)
  edit level = if 0 <= own < own_levels.size {
    own_levels[own]
  } else {
    @outer_levels[if own < 0 { row } else { row - own_levels.size }]
  }

  level = levels.estimate(waveform, guess: level)

  // No sample is more than 65,535 from its baseline, so a higher threshold would mean the same.
  threshold = u16((settings.sigmas * level.noise).to_int_clamped(0, 65_535))
  @bands[row] = Band { baseline: level.baseline, threshold: max(threshold, settings.min_threshold) }
}

// Returns the runs of the section's marked samples.
pub fn Section.suppress(
  edit self,
  settings: Settings,
  samples: [u16],
  is_calibrated: Bool,
  edit own_levels: [Level],
) -> List<u8> {
  ticks = settings.ticks
  origin = @first_scanned * ticks
  scanned = samples[origin..origin + @bands.size * ticks]
  var marks = @mark(settings, scanned, is_calibrated, edit own_levels)
  marks.spread(ticks, settings.neighbors)
  marks.keep_only(@first * ticks - origin, @end * ticks - origin)
  encode(scanned, ticks, origin, marks.used_words())
}

// Marks the window around each hit. This is the only stage that reads every sample.
simd fn Section.mark(
  edit self,
  settings: Settings,
  scanned: [u16],
  is_calibrated: Bool,
  edit own_levels: [Level],
) -> Mask {
  Settings { ticks, polarity, lead_in, tail, .. } = settings
  trigger = Trigger { polarity, lead_in, tail }
  var marks = Mask.new(scanned.size)

  // Measuring is one channel ahead, so that the search for hits doesn't wait for its arithmetic.
  for row in -1..@bands.size {
    if not is_calibrated and row + 1 < @bands.size {
      @measure(settings, row + 1, scanned.chunk(row + 1, ticks), edit own_levels)
    }

    if row >= 0 {
      hits.mark(scanned.chunk(row, ticks), @bands[row], trigger, edit marks, row * ticks)
    }
  }

  marks
}

// Returns the runs of the marked samples, of which the first is at `origin` in the event. A sample
// has one mark however many windows cover it, so it's written once.
simd fn encode(scanned: [u16], ticks: record.Extent, origin: Size, marks: [mask.Word]) -> List<u8> {
  if marks.is_empty() { return [] }
  (gathered, edges) = (compact.compact(scanned, marks), mask.edges(marks))
  most_stretches = edges.size / 2 + scanned.size / ticks
  var out = List.filled(runs.room_for(most_stretches, gathered.size), u8(0))
  var taken: Size = 0, size: Size = 0
  for index in 0..edges.size by 2 {
    var at = edges[index]
    while at < edges[index + 1] {
      // Marks can carry on from the end of one channel into the next, but a run can't.
      count = min(edges[index + 1] - at, ticks - at % ticks)
      size += runs.write(gathered[taken..], count, origin + at, edit out[size..])
      taken += count
      at += count
    }
  }

  copy out[..size]
}

// Returns the runs of all of the section's samples.
pub simd fn Section.encode_whole(self, ticks: record.Extent, samples: [u16]) -> List<u8> {
  channels = @end - @first
  var out = List.filled(runs.room_for(channels, channels * ticks), u8(0)), size: Size = 0
  for channel in @first..@end {
    size += runs.write(samples[channel * ticks..], ticks, channel * ticks, edit out[size..])
  }

  copy out[..size]
}

pub fn Section.own_bands(self) -> [Band] { @bands[@first - @first_scanned..@end - @first_scanned] }

// Returns the stretches in the runs that `suppress` made. Only an event that's over its budget
// needs them, so they're read back instead of being kept.
pub simd fn Section.pieces(self, settings: Settings, body: [u8]) -> List<Piece> {
  var pieces = List<Piece>(), at: Size = 0
  pieces.reserve(body.size / runs.usual_size)
  while at < body.size {
    run = runs.read(body[at..]) else panic("a section can't read its own run")
    (channel, start) = (Int(run.position) / settings.ticks, Int(run.position) % settings.ticks)
    band = @bands[channel - @first_scanned]
    strength = hits.strength(run.samples, run.length, band, settings.polarity)
    if edit pieces.last() is some(last) and (last.channel == channel) & (last.end == start) {
      last.end += run.length
      last.byte_size += run.byte_size
      last.strength += strength
    } else {
      end = start + run.length
      pieces.push(Piece { channel, start, end, byte_size: run.byte_size, strength })
    }

    at += run.byte_size
  }

  pieces
}
