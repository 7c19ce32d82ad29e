// Suppresses a range of adjacent channels. An event's sections don't depend on each other, so they
// run on all cores, and each is small enough to stay in the cache from its first stage to its last.
part proofs/section

import ../quiet { Settings }
import ./bits { is_ascending }
import ./boards { Shifts }
import ./compact
import ./groups { Piece, runs_of, sample_count }
import ./hits { Band, Trigger, is_in_window, waveform_of }
import ./levels { Level, is_level_of }
import ./mask { Mask, Word, marked, spanned }
import ./record
import ./runs { holds, positions }
import ./suspects { can_drift, can_have_sparks, is_adrift, is_suspect, leaves_out }
import ./thresholds { are_bands, band_of, is_band_of }
import ./whole_event { Source, is_wanted, is_wanted_by, trigger_of }

// A section writes the channels `first..end`. Its marks also depend on the hits in their neighbors,
// so it scans those too, from `first_scanned` on.
pub type Section {
  pub readonly first: Size,
  pub readonly end: Size,
  first_scanned: Size,
  // There's a band and a flag for each scanned channel, and a level for each of those that it
  // doesn't write.
  bands: List<Band>,
  is_muted: List<Bool>,
  levels_before: List<Level>,
  levels_after: List<Level>,
  // The channels that it writes and that are suspects in this event, in order.
  pub readonly suspects: List<Size> = [],
}
  claim @first < @end and @first_scanned + @levels_before.size == @first
  claim @first_scanned + @bands.size == @end + @levels_after.size
  claim @is_muted.size == @bands.size

// Smaller sections would spend too much of their time on starting and finishing.
const min_samples = 128 * 1024

// Short waveforms are measured in batches of about this many samples.
const batch_samples = 2048

// Returns how many channels each section should write.
pub fn best_width(settings: Settings) -> Size {
  // Scanning the neighbors should add little, but there should be enough sections to share out.
  Settings { channels, ticks, .. } = settings
  reach = min(settings.neighbors, channels)
  min(max(min_samples.ceil_div(ticks), (channels / 16).clamp(4 * reach, 64 * reach)), channels)
}

// `is_muted` has a flag for each of the event's channels.
internal fn Section.new(settings: Settings, is_muted: [Bool], first: Size, end: Size) -> Section {
  require first < end <= settings.channels
  proved require is_muted.size == settings.channels, are_muted_flags(is_muted, 0, settings)
  claim result.first == first and result.end == end and result.suits(settings)

  first_scanned = max(first - settings.neighbors, 0)
  end_scanned = min(end + settings.neighbors, settings.channels)
  Section {
    first,
    end,
    first_scanned,
    bands: List.filled(end_scanned - first_scanned, Band { baseline: 0, threshold: 0 }),
    is_muted: is_muted[first_scanned..end_scanned],
    levels_before: List.filled(first - first_scanned, levels.unknown),
    levels_after: List.filled(end_scanned - end, levels.unknown),
  }
}

// Measures each channel's level, and sets its band. Here and below, `samples` is the whole event,
// and `own_levels` are those of the channels that the section writes.
internal simd fn Section.calibrate(
  edit self,
  settings: Settings,
  samples: [u16],
  edit own_levels: [Level],
) {
  proved require @can_scan(settings.ticks, samples), own_levels.size == @end - @first
  claim never panics
  claim @is_measured(settings, samples) and are_levels(own_levels, @first, settings.ticks, samples)

  scanned = samples[@first_scanned * settings.ticks..][..@bands.size * settings.ticks]
  proof scanned_waveform(@first_scanned, @bands.size, settings.ticks, samples)
  var tallies = [[0; 8]; levels.max_batch], row: Size = 0
  while row < @bands.size {
    row = @measure_batch(settings, scanned, row, edit own_levels, edit tallies)
  }
}

// Sets the levels and bands of a few channels from `row` on, and returns the row after them. Rows
// are counted from `first_scanned`.
inline fn Section.measure_batch(
  edit self,
  settings: Settings,
  scanned: [u16],
  row: Size,
  edit own_levels: [Level],
  edit tallies: [levels.Tally; levels.max_batch],
) -> Size {
  proved require row < @bands.size, @bands.size * settings.ticks <= scanned.size
  proved require own_levels.size == @end - @first
  proved require @has_measured(row, settings, scanned, own_levels)
  claim never panics
  claim row < result <= @bands.size and @bands[..row] == (old @bands)[..row]
  claim @has_measured(result, settings, scanned, own_levels)

  ticks = settings.ticks
  channel = @first_scanned + row
  edit found = if channel < @first {
    @levels_before[row..]
  } else if channel < @end {
    own_levels[channel - @first..]
  } else {
    @levels_after[channel - @end..]
  }

  edit batch = found[..min((batch_samples / ticks).clamp(1, levels.max_batch), found.size)]
  levels.update(scanned[row * ticks..], u32(ticks), edit batch, edit tallies)
  prove every k, level in batch { is_level_of(level, waveform_of(row + k, ticks, scanned)) }

  for k, level in batch {
    @bands[row + k] = band_of(settings, level, @is_muted[row + k])
  }

  row + batch.size
}

// Sets each channel's band from levels that have been measured already, for the whole event.
internal fn Section.set_bands(edit self, settings: Settings, all_levels: [Level]) {
  proved require @suits(settings), all_levels.size == settings.channels
  claim never panics
  claim @suits(settings) and @has_bands_of(settings, all_levels)

  for row in 0..@bands.size {
    @bands[row] = band_of(settings, all_levels[@first_scanned + row], @is_muted[row])
  }
}

// Sets `body` to the runs of the section's marked samples, and finds its `suspects`. It measures
// the levels as it goes, unless it `is_calibrated` or there are boards, when it has them already.
internal simd fn Section.suppress(
  edit self,
  settings: Settings,
  samples: [u16],
  shifts: Shifts,
  is_calibrated: Bool,
  edit own_levels: [Level],
  edit body: List<u8>,
) {
  // These imply `can_scan`, which would take minutes to prove in the caller's parallel loop.
  proved require samples.size == settings.channels * settings.ticks <= record.max_samples
  proved require @suits(settings), are_for(shifts, settings), own_levels.size == @end - @first
  proved require if is_calibrated or settings.boards is not none {
    @is_capped(0, @bands.size, settings)
  }

  claim never panics
  claim @owns(body, settings.ticks, samples)
  claim @stores_wanted(body, settings, samples, shifts)
  claim @lists_suspects(body, settings, samples, shifts, is_calibrated)
  claim if is_calibrated or settings.boards is not none {
    @bands == old @bands and identical(own_levels, old own_levels)
  } else {
    @is_measured(settings, samples) and are_levels(own_levels, @first, settings.ticks, samples)
  }

  ticks = settings.ticks
  origin = @first_scanned * ticks
  scanned = samples[origin..origin + @bands.size * ticks]
  var marks = Mask.new(scanned.size), found = List<Size>()

  // With `has_boards` as a constant, each case gets its own copy of the loop over the rows. One
  // copy for both is a few percent slower on short waveforms.
  if can_drift(settings, is_calibrated) and settings.boards is not none {
    found = @mark_and_find_adrift(settings, scanned, shifts, edit marks, has_boards: true)
  } else if can_drift(settings, is_calibrated) {
    found = @mark_and_find_adrift(settings, scanned, shifts, edit marks, has_boards: false)
  } else if settings.boards is not none {
    @mark(settings, scanned, shifts, 0, @bands.size, edit marks, has_boards: true)
  } else if is_calibrated {
    @mark(settings, scanned, shifts, 0, @bands.size, edit marks, has_boards: false)
  } else {
    @measure_and_mark(settings, scanned, shifts, edit own_levels, edit marks)
  }

  spec windows = marks
  marks.spread(ticks, settings.neighbors)
  marks.keep_only(@first * ticks - origin, @end * ticks - origin)

  // This takes both polarities and drift takes one, so it never replaces any adrift channels.
  if can_have_sparks(settings) { found = @find_lost_sparks(settings, samples, marks) }
  @suspects = found
  used = marks.used_words()
  encoded = @encode(ticks, samples, used)
  prove every at in @first * ticks..@end * ticks {
    positions(encoded).has(at)
      == is_wanted_by(@first_scanned, @bands, at, settings, samples, shifts)
  } by {
    prove positions(encoded).has(at) == marked(used).has(at - origin)
    near_is_wanted(windows, @first_scanned, @bands, at, settings, samples, shifts)
  }

  proof finds_suspects(self, encoded, settings, samples, shifts, is_calibrated, marks)
  body.clear()
  body.reserve_exact(encoded.size)
  body.extend(encoded)
}

// Marks the window around each hit in the rows `from..to`. Marking is the only stage that reads
// every sample.
inline fn Section.mark(
  self,
  settings: Settings,
  scanned: [u16],
  shifts: Shifts,
  from: Size,
  to: Size,
  edit marks: Mask,
  has_boards: Bool,
) {
  // Testing this once saves several guards for each row, which a `proved require` wouldn't.
  require marks.size == scanned.size == @bands.size * settings.ticks
  proved require @suits(settings), are_for(shifts, settings)
  proved require from <= to <= @bands.size, @is_capped(from, to, settings)
  proved require has_windows(marks, @first_scanned, from, @bands, settings, scanned, shifts)
  proved require has_boards == (settings.boards is not none)
  claim never panics
  claim has_windows(marks, @first_scanned, to, @bands, settings, scanned, shifts)

  (ticks, trigger) = (settings.ticks, trigger_for(settings))
  (bands, is_muted) = (@bands[..to], @is_muted[..to])
  for row in from..to {
    // The earlier rows have their windows.
    invariant marks.size == scanned.size
      and has_windows(marks, @first_scanned, row, @bands, settings, scanned, shifts)

    if is_muted[row] { continue }
    (waveform, offset) = (scanned.chunk(row, ticks), row * ticks)
    if has_boards {
      own_shifts = shifts.of(@first_scanned + row)
      hits.mark_shifted(waveform, own_shifts, bands[row], trigger, edit marks, offset)
    } else {
      hits.mark(waveform, bands[row], trigger, edit marks, offset)
    }
  }
}

// Measures and marks a batch of rows at a time, while its samples are in the nearest cache.
simd fn Section.measure_and_mark(
  edit self,
  settings: Settings,
  scanned: [u16],
  shifts: Shifts,
  edit own_levels: [Level],
  edit marks: Mask,
) {
  proved require marks.size == scanned.size == @bands.size * settings.ticks
  proved require @suits(settings), are_for(shifts, settings), settings.boards is none
  proved require own_levels.size == @end - @first
  proved require has_windows(marks, @first_scanned, 0, @bands, settings, scanned, shifts)
  claim never panics
  claim has_windows(marks, @first_scanned, @bands.size, @bands, settings, scanned, shifts)
  claim @has_measured(@bands.size, settings, scanned, own_levels)

  var tallies = [[0; 8]; levels.max_batch], row: Size = 0
  while row < @bands.size {
    // The earlier rows have their levels.
    invariant row <= @bands.size and @has_measured(row, settings, scanned, own_levels)

    // Just their windows are marked.
    invariant has_windows(marks, @first_scanned, row, @bands, settings, scanned, shifts)

    next = @measure_batch(settings, scanned, row, edit own_levels, edit tallies)
    @mark(settings, scanned, shifts, row, next, edit marks, has_boards: false)
    row = next
  }
}

// Marks every row, and returns the channels that it writes and that are adrift.
inline fn Section.mark_and_find_adrift(
  self,
  settings: Settings,
  scanned: [u16],
  shifts: Shifts,
  edit marks: Mask,
  has_boards: Bool,
) -> List<Size> {
  // Testing this once saves several guards for each row, which a `proved require` wouldn't.
  require marks.size == scanned.size == @bands.size * settings.ticks
  proved require @suits(settings), are_for(shifts, settings), settings.polarity is not :both
  proved require @is_capped(0, @bands.size, settings), has_boards == (settings.boards is not none)
  proved require has_windows(marks, @first_scanned, 0, @bands, settings, scanned, shifts)
  claim never panics
  claim has_windows(marks, @first_scanned, @bands.size, @bands, settings, scanned, shifts)
  claim every channel: Size {
    result.has(channel) == @writes_adrift(channel, settings, scanned, shifts)
  }

  (ticks, trigger) = (settings.ticks, trigger_for(settings))
  is_muted = @is_muted[..@bands.size]
  var adrift = List<Size>()
  for row, band in @bands {
    // The earlier rows have their windows.
    invariant marks.size == scanned.size
      and has_windows(marks, @first_scanned, row, @bands, settings, scanned, shifts)

    invariant every listed: Size {
      adrift.has(listed)
        == (listed < @first_scanned + row and @writes_adrift(listed, settings, scanned, shifts))
    }

    if is_muted[row] { continue }
    (channel, waveform, offset) = (@first_scanned + row, scanned.chunk(row, ticks), row * ticks)
    ignored = if has_boards {
      own_shifts = shifts.of(channel)
      hits.mark_shifted_and_count_ignored(waveform, own_shifts, band, trigger, edit marks, offset)
    } else {
      hits.mark_and_count_ignored(waveform, band, trigger, edit marks, offset)
    }

    if 2 * ignored >= ticks and @first <= channel < @end { adrift.push(channel) }
  }

  adrift
}

// Returns the muted channels that it writes, and that have an unmarked sample beyond the ceiling.
fn Section.find_lost_sparks(self, settings: Settings, samples: [u16], marks: Mask) -> List<Size> {
  proved require @can_scan(settings.ticks, samples), @suits(settings)
  proved require marks.size == @bands.size * settings.ticks
  claim never panics
  claim every channel: Size {
    result.has(channel) == @writes_lost_spark(channel, settings, samples, marks)
  }

  (ticks, ceiling) = (settings.ticks, settings.max_threshold)
  var found = List<Size>()
  for channel in @first..@end {
    row = channel - @first_scanned
    if not @is_muted[row] { continue }
    (waveform, baseline) = (samples.chunk(channel, ticks), @bands[row].baseline)
    if leaves_out(waveform, baseline, ceiling, marks, row * ticks) { found.push(channel) }
  }

  found
}

inline fn trigger_for(settings: Settings) -> Trigger {
  claim result == trigger_of(settings)

  Settings { polarity, lead_in, tail, max_threshold, .. } = settings
  Trigger { polarity, lead_in, tail, ceiling: max_threshold }
}

// Returns the runs of the marked samples, whose positions are counted from the first scanned one. A
// sample has one mark however many windows cover it, so it's written once.
simd fn Section.encode(self, ticks: record.Extent, samples: [u16], marks: [Word]) -> List<u8> {
  spec all = marked(marks)
  spec start = @first_scanned * ticks
  proved require @can_scan(ticks, samples), mask.are_in_order(marks), is_ascending(all)
  proved require every at in all { @first * ticks <= start + at < @end * ticks }
  proved require every word in marks { word.start < @bands.size * ticks }
  claim never panics
  claim @owns(result, ticks, samples)
  claim positions(result) == all.map(mark => start + mark)

  if marks.is_empty() { return [] }
  origin = @first_scanned * ticks
  scanned = samples[origin..origin + @bands.size * ticks]
  proof mask.words_are_few(marks, scanned.size)
  (gathered, edges) = (compact.compact(scanned, marks), mask.edges(marks))
  most_stretches = edges.size / 2 + @bands.size
  var out = List.filled(runs.room_for(most_stretches, gathered.size), u8(0))
  var taken: Size = 0, size: Size = 0
  spec var reached = @first * ticks - origin
  for index in 0..edges.size / 2 {
    invariant taken == spanned(edges[..2 * index]).size and taken <= all.size
    invariant size <= 2 * taken + 7 * (index + reached / ticks + taken / 64) and size <= out.size
    invariant reached == if taken == 0 { @first * ticks - origin } else { all[taken - 1] + 1 }
    invariant holds(out[..size], samples, ticks, @first * ticks, origin + reached)
    invariant positions(out[..size]) == all[..taken].map(mark => start + mark)

    var at = edges[2 * index]
    end = edges[2 * index + 1]
    spec after = spanned(edges[..2 * index + 2]).size
    proof mask.spanned_starts_with(edges, 2 * index + 2)
    prove all[taken..after] == range_list(at, end)
    prove if at < end { all[taken] == at and all[after - 1] == end - 1 }
    while at < end {
      invariant taken <= after <= all.size and all[taken..after] == range_list(at, end)
      invariant size <= 2 * taken + 7 * (index + Int(at >= end) + reached / ticks + taken / 64)
        and size <= out.size
      invariant reached == if taken == 0 { @first * ticks - origin } else { all[taken - 1] + 1 }

      // What's written so far is the first `taken` marked samples, with their own values.
      invariant holds(out[..size], samples, ticks, @first * ticks, origin + reached)
      invariant positions(out[..size]) == all[..taken].map(mark => start + mark)

      // The others imply this, but an importer's proof of `never panics` can't find that out.
      invariant if at < end {
        0 <= origin + at and origin + end <= samples.size and taken + end - at <= gathered.size
      }

      decreases end - at

      // Marks can carry on from the end of one channel into the next, but a run can't.
      count = min(end - at, ticks - at % ticks)
      prove every k in 0..count { all[taken + k] == at + k }
      prove reached <= at and all[taken + count - 1] == at + count - 1
      prove reached / ticks <= at / ticks < @bands.size
      prove (origin + at) % ticks == at % ticks
      prove runs.is_stretch_of(samples, ticks, origin + at, gathered[taken..][..count])
      prove (at + count) / ticks >= at / ticks + Int(at + count < end)
      spec before = out[..size]
      size += runs.write(gathered[taken..], count, origin + at, edit out[size..])
      prove out[..size] == before + out[before.size..size]
      proof runs.holds_added(
        before,
        out[before.size..size],
        samples,
        ticks,
        @first * ticks,
        origin + reached,
        origin + at,
        origin + at + count,
      )
      taken += count
      at += count
      spec reached = at
    }
  }

  proof runs.holds_in_wider_range(
    out[..size],
    samples,
    ticks,
    @first * ticks,
    origin + reached,
    @first * ticks,
    @end * ticks,
  )
  out.truncate(size)
  out
}

// Returns the runs of all of the section's samples.
internal simd fn Section.encode_whole(self, ticks: record.Extent, samples: [u16]) -> List<u8> {
  proved require @can_scan(ticks, samples)
  claim never panics
  claim @owns(result, ticks, samples)
  claim positions(result) == range_list(@first * ticks, @end * ticks)

  channels = @end - @first
  var out = List.filled(runs.room_for(channels, channels * ticks), u8(0)), size: Size = 0
  for channel in @first..@end {
    spec taken = (channel - @first) * ticks

    invariant size <= 2 * taken + 7 * (channel - @first + taken / 64) and size <= out.size

    spec before = out[..size]
    spec at = channel * ticks
    prove runs.is_stretch_of(samples, ticks, at, samples[at..][..ticks])
    size += runs.write(samples[channel * ticks..], ticks, channel * ticks, edit out[size..])
    proof runs.holds_added(
      before,
      out[before.size..size],
      samples,
      ticks,
      @first * ticks,
      at,
      at,
      at + ticks,
    )
  }

  copy out[..size]
}

pub fn Section.own_bands(self) -> [Band] {
  claim never panics
  claim result.size == @end - @first

  @bands[@first - @first_scanned..@end - @first_scanned]
}

// Returns the stretches in the runs that `suppress` made. Only an event that's over its budget
// needs them, so they're read back instead of being kept.
internal simd fn Section.pieces(
  self,
  settings: Settings,
  shifts: Shifts,
  body: [u8],
  source: ProofOnly<Source>,
) -> List<Piece> {
  proved require source.ticks == settings.ticks, source.trigger == trigger_of(settings)
  proved require source.muted == settings.muted
  proved require identical(source.shifts, shifts), are_for(shifts, settings), @suits(settings)
  proved require @can_scan(settings.ticks, source.samples),
    @owns(body, settings.ticks, source.samples)
  proved require every row, band in @bands { source.bands.get(@first_scanned + row) == band }
  proved require @is_capped(0, @bands.size, settings)
  claim never panics
  claim @has_pieces(result, body, source)

  spec ticks = settings.ticks
  spec var reached = @first * ticks
  trigger = trigger_for(settings)
  var pieces = List<Piece>(), at: Size = 0
  pieces.reserve(body.size / runs.usual_size)
  while at < body.size {
    invariant at <= body.size and runs_of(pieces) == body[..at] and groups.are_in_order(pieces)
    invariant every piece in pieces { @first <= piece.channel < @end and source.has_piece(piece) }
    invariant reached
      == if pieces.last() is some(latest) {
        latest.channel * ticks + latest.end
      } else {
        @first * ticks
      }

    invariant 0 <= sample_count(pieces) <= reached - @first * ticks
    invariant holds(body[at..], source.samples, ticks, reached, @end * ticks)

    proof runs.holds_first(body[at..], source.samples, ticks, reached, @end * ticks)
    run = runs.read(body[at..]) else panic("a section can't read its own run")
    (channel, start) = (Int(run.position) / settings.ticks, Int(run.position) % settings.ticks)
    prove @first <= channel < @end and run.position == channel * ticks + start
    prove start + run.length <= ticks
    band = @bands[channel - @first_scanned]
    shift_bytes = if settings.boards is none { 0 } else { run.length }
    strength = if @is_muted[channel - @first_scanned] {
      0
    } else if settings.boards is none {
      hits.strength(run.samples, run.length, band, trigger)
    } else {
      (kept, own_shifts) = (run.samples[..run.length], shifts.of(channel)[start..][..run.length])
      hits.shifted_strength(kept, own_shifts, band, trigger)
    }

    spec bytes = body[at..at + run.byte_size]
    spec before = pieces
    piece = Piece {
      channel,
      start,
      end: start + run.length,
      byte_size: run.byte_size + shift_bytes,
      run_size: run.byte_size,
      strength,
      runs: proof_only(body[at..at + run.byte_size]),
    }

    spec in_run = if settings.boards is none {
      []
    } else {
      shifts.row(channel)[start..][..run.length]
    }

    proof whole_event.sums_strength(source, run.samples[..run.length], in_run, channel, start)
    prove source.has_piece(piece)
    if edit pieces.last() is some(last) and (last.channel == channel) & (last.end == start) {
      proof runs.holds_added(
        last.runs,
        bytes,
        source.samples,
        ticks,
        channel * ticks + last.start,
        reached,
        reached,
        reached + run.length,
      )
      last.end = piece.end
      last.byte_size += piece.byte_size
      last.run_size += piece.run_size
      last.strength += piece.strength
      last.runs = proof_only(last.runs + piece.runs)
      prove source.has_piece(last)
    } else {
      prove if before.last() is some(latest) { latest.is_before(piece) }
      pieces.push(piece)
    }

    prove runs_of(pieces) == runs_of(before) + bytes
    spec reached = run.position + run.length
    at += run.byte_size
  }

  pieces
}

// Whether the shifts are for events of these settings' shape and boards.
pub spec fn are_for(shifts: Shifts, settings: Settings) -> Bool {
  shifts.boards == settings.boards
    and shifts.channels == settings.channels
    and shifts.ticks == settings.ticks
}

// Whether the flags say which of the channels from `first` on are muted.
pub spec fn are_muted_flags(flags: [Bool], first: Int, settings: Settings) -> Bool {
  every k, flag in flags { flag == settings.muted.has(first + k) }
}

// Whether the section scans its channels' neighbors, and no others, and knows which are muted.
pub spec fn Section.suits(self, settings: Settings) -> Bool {
  @first_scanned == max(@first - settings.neighbors, 0)
    and @first_scanned + @bands.size == min(@end + settings.neighbors, settings.channels)
    and are_muted_flags(@is_muted, @first_scanned, settings)
}

// Whether no threshold in the rows `from..to` is over the ceiling, except on a muted channel.
pub spec fn Section.is_capped(self, from: Int, to: Int, settings: Settings) -> Bool {
  every row, band in @bands {
    if from <= row < to and not @is_muted[row] { band.threshold <= settings.max_threshold }
  }
}

pub spec fn Section.can_scan(self, ticks: Int, samples: [u16]) -> Bool {
  ticks > 0 and (@first_scanned + @bands.size) * ticks <= samples.size <= record.max_samples
}

// Whether each scanned channel has the band of its waveform.
pub spec fn Section.is_measured(self, settings: Settings, samples: [u16]) -> Bool {
  every row, band in @bands {
    waveform = waveform_of(@first_scanned + row, settings.ticks, samples)
    is_band_of(band, settings, waveform, @is_muted[row])
  }
}

// Whether these are the levels of the channels from `first` on.
pub spec fn are_levels(some_levels: [Level], first: Int, ticks: Int, samples: [u16]) -> Bool {
  every k, level in some_levels { is_level_of(level, waveform_of(first + k, ticks, samples)) }
}

// Whether the section's bands are those of the event's levels.
pub spec fn Section.has_bands_of(self, settings: Settings, all_levels: [Level]) -> Bool {
  every row, band in @bands {
    all_levels.get(@first_scanned + row) is some(level)
      and band == band_of(settings, level, settings.muted.has(@first_scanned + row))
  }
}

// Whether `body` is runs of the event's own samples, in order, from just the section's channels.
pub spec fn Section.owns(self, body: [u8], ticks: Int, samples: [u16]) -> Bool {
  holds(body, samples, ticks, @first * ticks, @end * ticks)
}

pub spec fn Section.wants(
  self,
  position: Int,
  settings: Settings,
  samples: [u16],
  shifts: Shifts,
) -> Bool {
  is_wanted_by(@first_scanned, @bands, position, settings, samples, shifts)
}

pub spec fn Section.stores_wanted(
  self,
  body: [u8],
  settings: Settings,
  samples: [u16],
  shifts: Shifts,
) -> Bool {
  every at in @first * settings.ticks..@end * settings.ticks {
    positions(body).has(at) == @wants(at, settings, samples, shifts)
  }
}

// Whether `suspects` has just those of the section's channels that are, if `body` is what's kept.
pub spec fn Section.lists_suspects(
  self,
  body: [u8],
  settings: Settings,
  samples: [u16],
  shifts: Shifts,
  is_calibrated: Bool,
) -> Bool {
  every channel: Size {
    @suspects.has(channel)
      == (@first <= channel < @end
        and is_suspect(
          channel,
          settings,
          is_calibrated,
          samples,
          @bands[channel - @first_scanned],
          shifts,
          positions(body),
        ))
  }
}

// Whether `body` is the runs of these pieces, which are in the section's own channels.
pub spec fn Section.has_pieces(self, pieces: [Piece], body: [u8], source: Source) -> Bool {
  runs_of(pieces) == body
    and groups.are_in_order(pieces)
    and sample_count(pieces) <= (@end - @first) * source.ticks
    and every piece in pieces { @first <= piece.channel < @end and source.has_piece(piece) }
}
