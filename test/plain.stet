// The plain version, which the tests compare the package with. It's written to be obviously right,
// a sample at a time, and calls none of the package's code.
import crc
import ../quiet { Audit, Band, Boards, Event, Loss, Settings }

// Returns the record of an event, which is measured by itself.
pub fn suppress(settings: Settings, number: u64, samples: [u16]) -> List<u8> {
  suppress_calibrated(settings, number, samples, calibration: none)
}

// Returns the record of an event, whose levels are those of the `calibration`, if there is one.
pub fn suppress_calibrated(
  settings: Settings,
  number: u64,
  samples: [u16],
  calibration: [u16]?,
) -> List<u8> {
  waveforms = samples.chunks(settings.ticks).list()
  bands = bands_of(settings, calibration else samples)
  shifted_by = shifts(settings.boards, bands.map(quiet => quiet.baseline), waveforms)
  hits = List.filled_by(settings.channels, c => {
    is_muted = settings.muted.has(c)
    List.filled_by(
      settings.ticks,
      t => not is_muted and is_hit(settings, bands[c], waveforms[c][t], shifted_by[c][t]),
    )
  })

  var marked = marks(hits, settings.lead_in, settings.tail, settings.neighbors), loss = Loss {}
  var strongest_first = groups(marked, crosses_channels: settings.neighbors > 0).map(group => {
    strength = group.sum(((c, t)) => {
      if hits[c][t] {
        (Int(waveforms[c][t]) - bands[c].baseline - shifted_by[c][t]).abs()
      } else {
        0
      }
    })

    (strength, group)
  })

  strongest_first.sort_by(((strength, _)) => -strength)

  // Drop each group that would be over the budget in a record by itself.
  unmarked = marked.map(row => List.filled(row.size, false))
  empty_size = record(number, settings.boards, waveforms, bands, unmarked, loss).size
  var others = List<(Int, Group)>()
  for (strength, group) in strongest_first {
    if empty_size + size_of(group, waveforms, settings.boards) > settings.budget {
      lose(group, strength, edit marked, edit loss)
    } else {
      others.push((strength, group))
    }
  }

  if calibration is not none {
    list_adrift(settings, waveforms, bands, shifted_by, edit loss)
  }

  // Drop the weakest of the others, and write the record again, until it fits.
  loop {
    list_over_ceiling(settings, waveforms, bands, marked, edit loss)
    bytes = record(number, settings.boards, waveforms, bands, marked, loss)
    if bytes.size <= settings.budget { return bytes }

    (strength, group) = others.pop() else panic("an empty record is over the budget")
    lose(group, strength, edit marked, edit loss)
  }
}

// With both polarities, a muted channel that leaves out a sample beyond the ceiling has lost it.
fn list_over_ceiling(
  settings: Settings,
  waveforms: [[u16]],
  bands: [Band],
  marked: Grid,
  edit loss: Loss,
) {
  if settings.polarity is not :both { return }
  for channel in settings.muted {
    for tick, sample in waveforms[channel] {
      error = if marked[channel][tick] { 0 } else { Int(sample) - bands[channel].baseline }
      if error.abs() > settings.max_threshold { loss.channels.push_unique(channel) }
    }
  }
}

// With one polarity, a channel that isn't muted is adrift if half or more of its heights are beyond
// its threshold the other way.
fn list_adrift(
  settings: Settings,
  waveforms: [[u16]],
  bands: [Band],
  shifted_by: [List<Int>],
  edit loss: Loss,
) {
  if settings.polarity is :both { return }
  for channel, quiet in bands {
    if settings.muted.has(channel) { continue }
    beyond = heights(waveforms[channel], quiet.baseline, shifted_by[channel]).count(height => {
      height.abs() > quiet.threshold and (height < 0) == (settings.polarity is :positive)
    })

    if beyond >= settings.ticks - beyond { loss.channels.push_unique(channel) }
  }
}

// The channel and tick of each sample in a group.
pub type Group = List<(Int, Int)>

fn lose(group: Group, strength: Int, edit marked: Grid, edit loss: Loss) {
  loss.groups += 1
  loss.strength += u64(strength)
  loss.strongest = max(loss.strongest, u64(strength))
  for (channel, tick) in group {
    marked[channel][tick] = false
    loss.samples += 1
    loss.channels.push_unique(channel)
  }
}

// Returns how many bytes a group adds to a record.
pub fn size_of(group: Group, waveforms: [[u16]], boards: Boards?) -> Int {
  members = Set.of(group)
  var size = if boards is none { 0 } else { Int(group.size) }
  for (channel, start) in group {
    if members.has((channel, start - 1)) { continue }
    var end = start
    while members.has((channel, end)) { end += 1 }
    size += runs(waveforms[channel][start..end], 0).size
  }

  size
}

// Returns the record that has every sample of an event.
pub fn unsuppressed(settings: Settings, number: u64, samples: [u16], measured: [u16]) -> List<u8> {
  waveforms = samples.chunks(settings.ticks).list()
  bands = bands_of(settings, measured)
  marked = waveforms.map(_ => List.filled(settings.ticks, true))
  record(number, settings.boards, waveforms, bands, marked, Loss {})
}

// Returns each channel's baseline and noise.
pub fn levels(settings: Settings, measured: [u16]) -> List<(u16, F64)> {
  waveforms = measured.chunks(settings.ticks).list()
  shifted_by = shifts(settings.boards, waveforms.map(baseline_of), waveforms)
  List.filled_by(waveforms.size, channel => shifted_level(waveforms[channel], shifted_by[channel]))
}

fn bands_of(settings: Settings, measured: [u16]) -> List<Band> {
  var bands = levels(settings, measured).map(((baseline, noise)) => band(settings, baseline, noise))
  for channel in settings.muted { bands[channel].threshold = 65_535 }
  bands
}

fn band(settings: Settings, baseline: u16, noise: F64) -> Band {
  var threshold = settings.min_threshold
  while threshold < 65_535 and F64(threshold + 1) <= settings.sigmas * noise { threshold += 1 }
  Band { baseline, threshold: min(threshold, settings.max_threshold) }
}

pub fn is_hit(settings: Settings, quiet: Band, sample: u16, shift: Int) -> Bool {
  rise = Int(sample) - quiet.baseline
  is_beyond(settings, rise - shift, quiet.threshold)
    or is_beyond(settings, rise, settings.max_threshold)
}

fn is_beyond(settings: Settings, rise: Int, limit: Int) -> Bool {
  match settings.polarity {
    :positive => rise > limit
    :negative => -rise > limit
    :both => rise.abs() > limit
  }
}

// Writes the marked samples, as src/record.stet describes.
fn record(
  number: u64,
  boards: Boards?,
  waveforms: [[u16]],
  bands: [Band],
  marked: Grid,
  loss: Loss,
) -> List<u8> {
  ticks = waveforms[0].size
  var out = copy (if boards is none { "QSS1" } else { "QSS2" }).bytes
  out.put_le64(number)
  for n in [u32(bands.size), u32(ticks), loss.groups, loss.samples] { out.put_le32(n) }
  for n in [loss.strength, loss.strongest] { out.put_le64(n) }
  for quiet in bands {
    out.put_le16(quiet.baseline)
    out.put_le16(quiet.threshold)
  }

  for channel in 0..bands.size {
    if channel % 8 == 0 { out.push(0) }
    if loss.channels.has(channel) { out[out.size - 1] += u8(1 << (channel % 8)) }
  }

  for channel, waveform in waveforms {
    var tick = 0
    for same in marked[channel].chunks_by(flag => flag) {
      if same[0] {
        out.extend(runs(waveform[tick..tick + same.size], channel * ticks + tick))
      }

      tick += same.size
    }
  }

  if boards is some(board) {
    for channel, row in shifts(board, bands.map(quiet => quiet.baseline), waveforms) {
      for tick, shift in row {
        if marked[channel][tick] { out.push(u8(shift.floor_mod(256))) }
      }
    }

    out.put_le32(u32(board.size))
    out.push(u8(board.max_shift))
  }

  out.put_le32(crc.crc32c(0, out))
  out
}

// Compares each sample and its shift with those that were kept in their place, or else with its
// baseline.
pub fn audit(event: Event, samples: [u16]) -> Audit {
  var kept = List<(u16, Int)?>.filled(samples.size, none), found = Audit {}
  for index, stretch in event.stretches {
    for k, shift in event.shifts_of(index) {
      kept[stretch.channel * event.ticks + stretch.tick + k] = (stretch.samples[k], Int(shift))
    }
  }

  baselines = event.bands.map(quiet => quiet.baseline)
  shifted_by = shifts(event.boards, baselines, samples.chunks(event.ticks).list()).flatten()
  for position, sample in samples {
    if kept[position] is some((value, shift)) {
      found.wrong += Int(value != sample or shift != shifted_by[position])
    } else {
      quiet = event.bands[position / event.ticks]
      distance = (Int(sample) - quiet.baseline).abs()
      height = Int(sample) - quiet.baseline - shifted_by[position]
      found.missed += Int(height.abs() > quiet.threshold)
      found.largest_left_out = max(found.largest_left_out, distance)
    }
  }

  found
}

// Returns the shift at each tick of each channel.
pub fn shifts(boards: Boards?, baselines: [u16], waveforms: [[u16]]) -> List<List<Int>> {
  ticks = waveforms[0].size
  Boards { size, max_shift } = boards else return waveforms.map(_ => List.filled(ticks, 0))
  var found = List<List<Int>>()
  for first in 0..waveforms.size by size {
    board = List.filled_by(ticks, tick => {
      offsets = List.filled_by(size, k => Int(waveforms[first + k][tick]) - baselines[first + k])
      offsets.sorted()[(size - 1) / 2].clamp(-max_shift, max_shift)
    })

    found.grow_by(size, board)
  }

  found
}

// Returns a waveform's baseline and noise.
pub fn level(waveform: [u16]) -> (u16, F64) { shifted_level(waveform, waveform.map(_ => 0)) }

fn baseline_of(waveform: [u16]) -> u16 { waveform.sorted()[(waveform.size - 1) / 2] }

fn heights(waveform: [u16], baseline: u16, shifted_by: [Int]) -> List<Int> {
  List.filled_by(waveform.size, tick => Int(waveform[tick]) - baseline - shifted_by[tick])
}

// Returns the baseline and noise of a waveform that has these shifts.
pub fn shifted_level(waveform: [u16], shifted_by: [Int]) -> (u16, F64) {
  baseline = baseline_of(waveform)
  deviations = heights(waveform, baseline, shifted_by).map(height => height.abs()).sorted()
  median = deviations[(waveform.size - 1) / 2]
  smaller = deviations.count(deviation => deviation < median)
  equal = deviations.count(deviation => deviation == median)
  (from, width) = if median == 0 { (0.0, 0.5) } else { (F64(median) - 0.5, 1.0) }
  (baseline, 1.4826 * (from + width * ((F64(waveform.size) / 2.0 - F64(smaller)) / F64(equal))))
}

// A flag for each tick of each channel.
pub type Grid = List<List<Bool>>

// Marks the rectangle around each hit.
pub fn marks(hits: Grid, lead_in: Int, tail: Int, neighbors: Int) -> Grid {
  var marked = hits.map(row => List.filled(row.size, false))
  for channel, row in hits {
    for tick, flag in row {
      if not flag { continue }
      for c in max(channel - neighbors, 0)..min(channel + neighbors + 1, hits.size) {
        for t in max(tick - lead_in, 0)..min(tick + tail + 1, row.size) { marked[c][t] = true }
      }
    }
  }

  marked
}

// Returns the runs for some consecutive samples, as src/runs.stet describes them.
pub fn runs(samples: [u16], position: Int) -> List<u8> {
  var out = List<u8>()
  for start in 0..samples.size by 64 {
    run = samples[start..min(start + 64, samples.size)]
    least = run.sorted()[0]
    offsets = run.map(sample => Int(sample - least))
    (code, bits) = narrowest(offsets)
    out.put_le32(u32(position + start))
    out.push(u8(code * 64 + run.size - 1))
    out.put_le16(least)
    for bit in 0..run.size * bits {
      if bit % 8 == 0 { out.push(0) }
      out[out.size - 1] |= u8(((offsets[bit / bits] >> (bit % bits)) & 1) << (bit % 8))
    }
  }

  out
}

fn narrowest(offsets: [Int]) -> (Int, Int) {
  for code, bits in [0, 4, 8] {
    if offsets.all(offset => offset < 1 << bits) { return (code, bits) }
  }

  (3, 16)
}

// Returns the groups in the order of their first samples.
pub fn groups(marked: Grid, crosses_channels: Bool) -> List<Group> {
  var unvisited = copy marked, found = List<Group>()
  for channel, row in marked {
    for tick in 0..row.size {
      if unvisited[channel][tick] {
        found.push(flood(edit unvisited, channel, tick, crosses_channels))
      }
    }
  }

  found
}

fn flood(edit unvisited: Grid, channel: Int, tick: Int, crosses_channels: Bool) -> Group {
  var group = List<(Int, Int)>(), waiting: List<(Int, Int)> = [(channel, tick)]
  while waiting.pop() is some((c, t)) {
    if not (0 <= c < unvisited.size and 0 <= t < unvisited[c].size and unvisited[c][t]) { continue }
    unvisited[c][t] = false
    group.push((c, t))
    waiting.extend([(c, t - 1), (c, t + 1)])
    if crosses_channels { waiting.extend([(c - 1, t), (c + 1, t)]) }
  }

  group
}
