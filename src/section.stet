// Suppresses a range of adjacent channels. An event's sections don't depend on each other, so they
// run on all cores, and each is small enough to stay in the cache from its first stage to its last.
import ../quiet { Settings }
import ./compact
import ./groups { Piece }
import ./hits { Band, Trigger }
import ./levels { Level }
import ./mask { Mask }
import ./record
import ./runs

// A section writes the channels `first..end`. Its marks also depend on the hits in their neighbors,
// so it scans those too, from `first_scanned` on.
pub type Section {
  first: Size,
  end: Size,
  first_scanned: Size,
  // There's a band for each scanned channel, and a level for each of those that it doesn't write.
  bands: List<Band>,
  levels_before: List<Level>,
  levels_after: List<Level>,
}

// Smaller sections would spend too much of their time on starting and finishing.
const min_samples = 128 * 1024

// Short waveforms are measured in batches of about this many samples.
const batch_samples = 2048

// Returns how many channels each section should write.
pub fn best_width(settings: Settings) -> Size {
  // Scanning the neighbors should add little, but there should be enough sections to share out.
  Settings { channels, ticks, .. } = settings
  reach = min(settings.neighbors, channels)
  min(max(min_samples.ceil_div(ticks), (channels / 16).clamp(4 * reach, 64 * reach)), channels)
}

pub fn Section.new(settings: Settings, first: Size, end: Size) -> Section {
  first_scanned = max(first - settings.neighbors, 0)
  end_scanned = min(end + settings.neighbors, settings.channels)
  Section {
    first,
    end,
    first_scanned,
    bands: List.filled(end_scanned - first_scanned, Band { baseline: 0, threshold: 0 }),
    levels_before: List.filled(first - first_scanned, levels.unknown),
    levels_after: List.filled(end_scanned - end, levels.unknown),
  }
}

// Measures each channel's level, and sets its band. Here and below, `samples` is the whole event,
// and `own_levels` are those of the channels that the section writes.
pub simd fn Section.calibrate(
  edit self,
  settings: Settings,
  samples: [u16],
  edit own_levels: [Level],
) {
  @measure(settings, samples[@first_scanned * settings.ticks..], edit own_levels, (_, _) => {})
}

// Calls `then` with the first row and the bands of each batch of channels, while their samples are
// still in the nearest cache. Rows are counted from `first_scanned`.
inline fn Section.measure(
  edit self,
  settings: Settings,
  scanned: [u16],
  edit own_levels: [Level],
  then: fn(Size, [Band]),
) {
  ticks = settings.ticks
  batch_size = (batch_samples / ticks).clamp(1, levels.max_batch)
  var tallies = [[0; 8]; levels.max_batch], row: Size = 0
  for side in 0..3 {
    edit found = if side == 0 {
      @levels_before[..]
    } else if side == 1 {
      own_levels
    } else {
      @levels_after[..]
    }

    for index in 0..found.size by batch_size {
      edit batch = found[index..min(index + batch_size, found.size)]
      levels.update(scanned[row * ticks..], u32(ticks), edit batch, edit tallies)
      edit bands = @bands[row..row + batch.size]
      for k, level in batch { bands[k] = band_of(settings, level) }
      then(row, bands)
      row += batch.size
    }
  }
}

fn band_of(settings: Settings, level: Level) -> Band {
  // No sample is more than 65,535 from its baseline, so a higher threshold would mean the same.
  threshold = u16((settings.sigmas * level.noise).to_int_clamped(0, 65_535))
  Band { baseline: level.baseline, threshold: max(threshold, settings.min_threshold) }
}

// Sets `body` to the runs of the section's marked samples.
pub fn Section.suppress(
  edit self,
  settings: Settings,
  samples: [u16],
  is_calibrated: Bool,
  edit own_levels: [Level],
  edit body: List<u8>,
) {
  ticks = settings.ticks
  origin = @first_scanned * ticks
  scanned = samples[origin..origin + @bands.size * ticks]
  var marks = @mark(settings, scanned, is_calibrated, edit own_levels)
  marks.spread(ticks, settings.neighbors)
  marks.keep_only(@first * ticks - origin, @end * ticks - origin)
  encoded = encode(scanned, ticks, origin, marks.used_words())
  body.clear()
  body.reserve_exact(encoded.size)
  body.extend(encoded)
}

// Marks the window around each hit. This is the only stage that reads every sample.
simd fn Section.mark(
  edit self,
  settings: Settings,
  scanned: [u16],
  is_calibrated: Bool,
  edit own_levels: [Level],
) -> Mask {
  Settings { ticks, polarity, lead_in, tail, .. } = settings
  trigger = Trigger { polarity, lead_in, tail }
  var marks = Mask.new(scanned.size)
  if is_calibrated {
    hits.mark(scanned, ticks, 0, @bands, trigger, edit marks)
  } else {
    @measure(settings, scanned, edit own_levels, (row, bands) => {
      hits.mark(scanned, ticks, row, bands, trigger, edit marks)
    })
  }

  marks
}

// Returns the runs of the marked samples, of which the first is at `origin` in the event. A sample
// has one mark however many windows cover it, so it's written once.
simd fn encode(scanned: [u16], ticks: record.Extent, origin: Size, marks: [mask.Word]) -> List<u8> {
  if marks.is_empty() { return [] }
  (gathered, edges) = (compact.compact(scanned, marks), mask.edges(marks))
  most_stretches = edges.size / 2 + scanned.size / ticks
  var out = List.filled(runs.room_for(most_stretches, gathered.size), u8(0))
  var taken: Size = 0, size: Size = 0
  for index in 0..edges.size by 2 {
    var at = edges[index]
    while at < edges[index + 1] {
      // Marks can carry on from the end of one channel into the next, but a run can't.
      count = min(edges[index + 1] - at, ticks - at % ticks)
      size += runs.write(gathered[taken..], count, origin + at, edit out[size..])
      taken += count
      at += count
    }
  }

  out.truncate(size)
  out
}

// Returns the runs of all of the section's samples.
pub simd fn Section.encode_whole(self, ticks: record.Extent, samples: [u16]) -> List<u8> {
  channels = @end - @first
  var out = List.filled(runs.room_for(channels, channels * ticks), u8(0)), size: Size = 0
  for channel in @first..@end {
    size += runs.write(samples[channel * ticks..], ticks, channel * ticks, edit out[size..])
  }

  copy out[..size]
}

pub fn Section.own_bands(self) -> [Band] { @bands[@first - @first_scanned..@end - @first_scanned] }

// Returns the stretches in the runs that `suppress` made. Only an event that's over its budget
// needs them, so they're read back instead of being kept.
pub simd fn Section.pieces(self, settings: Settings, body: [u8]) -> List<Piece> {
  var pieces = List<Piece>(), at: Size = 0
  pieces.reserve(body.size / runs.usual_size)
  while at < body.size {
    run = runs.read(body[at..]) else panic("a section can't read its own run")
    (channel, start) = (Int(run.position) / settings.ticks, Int(run.position) % settings.ticks)
    band = @bands[channel - @first_scanned]
    strength = hits.strength(run.samples, run.length, band, settings.polarity)
    if edit pieces.last() is some(last) and (last.channel == channel) & (last.end == start) {
      last.end += run.length
      last.byte_size += run.byte_size
      last.strength += strength
    } else {
      end = start + run.length
      pieces.push(Piece { channel, start, end, byte_size: run.byte_size, strength })
    }

    at += run.byte_size
  }

  pieces
}
