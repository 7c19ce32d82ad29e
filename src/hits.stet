// Finds the hits, which are the samples that are too far from their baseline to be noise.
//
// The same pass can tell whether a channel is *adrift*, which means that half or more of its
// samples are that far in the direction that the polarity ignores.
part proofs/hits

import masks
import ./bits { ones_below }
import ./mask { Mask }

pub const max_sample = 65_535

// No sample is further than this from its baseline, so as a ceiling it makes no hits.
pub const no_ceiling: u16 = max_sample

// The directions in which a pulse can leave the baseline.
pub type Polarity = positive | negative | both

// A sample is quiet if it's within `threshold` counts of `baseline`, after taking away any shift.
pub data Band { baseline: u16, threshold: u16 }

// Which samples count as hits, and how many ticks are kept before and after each. One that's
// further than `ceiling` from its baseline is a hit whatever its shift.
pub data Trigger { polarity: Polarity, lead_in: Size, tail: Size, ceiling: u16 = no_ceiling }

// Marks the window around each hit in some adjacent channels, which are one for each band, from
// `first` on. The mask has a bit for each of `samples`. If it `finds_drift`, it returns the
// channels that are adrift.
internal simd fn mark(
  samples: [u16],
  ticks: Size,
  first: Size,
  bands: [Band],
  trigger: Trigger,
  edit marks: Mask,
  finds_drift: Bool = false,
) -> List<Size> {
  proved require ticks > 0, (first + bands.size) * ticks <= samples.size, marks.size == samples.size
  proved require trigger.ceiling == no_ceiling
  claim never panics
  claim every at in 0..marks.size {
    row = at / ticks
    marks.has(at)
      == ((old marks).has(at)
        or (first <= row < first + bands.size
          and is_in_window(
            at % ticks,
            waveform_of(row, ticks, samples),
            [],
            bands[row - first],
            trigger,
          )))
  }

  claim result.size <= bands.size and every row: Size {
    result.has(row)
      == (finds_drift
        and first <= row < first + bands.size
        and is_adrift(waveform_of(row, ticks, samples), [], bands[row - first], trigger.polarity))
  }

  var offset: Size = first * ticks, adrift = List<Size>()
  for index, band in bands {
    invariant offset == (first + index) * ticks
    invariant every at in 0..marks.size {
      row = at / ticks
      marks.has(at)
        == ((old marks).has(at)
          or (first <= row < first + index
            and is_in_window(
              at % ticks,
              waveform_of(row, ticks, samples),
              [],
              bands[row - first],
              trigger,
            )))
    }

    waveform = samples[offset..offset + ticks]

    // With a copy of the loop for each case, the usual one does no extra work.
    if not finds_drift {
      _ = mark_one(waveform, band, trigger, edit marks, offset, finds_drift: false)
    } else if mark_one(waveform, band, trigger, edit marks, offset, finds_drift: true) {
      adrift.push(first + index)
    }

    offset += ticks
  }

  adrift
}

// Returns whether the channel was found to be adrift.
inline fn mark_one(
  waveform: [u16],
  band: Band,
  trigger: Trigger,
  edit marks: Mask,
  offset: Size,
  finds_drift: Bool,
) -> Bool {
  proved require offset + waveform.size <= marks.size, trigger.ceiling == no_ceiling
  claim never panics
  claim every at in 0..marks.size {
    marks.has(at) == ((old marks).has(at) or is_in_window(at - offset, waveform, [], band, trigger))
  }

  claim result == (finds_drift and is_adrift(waveform, [], band, trigger.polarity))

  (low, span) = band.quiet_range(trigger.polarity)
  spec is_hit_at = waveform.map(sample => is_hit(sample, 0, band, trigger))
  spec task = Task { is_hit_at, trigger, offset, before: marks }
  spec drift = Drift { waveform, shifts: [], band, polarity: trigger.polarity }
  prove is_hit_at.size == waveform.size
    and every tick, sample in waveform { is_hit_at[tick] == (sample -% low > span) }
  var at: Size = 0, done = 0, ignored = 0, found = [u64(0); 4]
  while at < waveform.size {
    invariant at % 256 == 0 and task.has_reached(at, marks, done)
    invariant ignored == if finds_drift { drift.count(at) } else { 0 }

    var with_hits = if finds_drift {
      find_hits_and_count(waveform, at, band, trigger.polarity, edit found, edit ignored)
    } else {
      find_hits(waveform, at, low, span, edit found)
    }

    spec var next = 0
    while with_hits != 0 {
      // The blocks before number `next` have their windows.
      invariant 0 <= next <= 4 and task.has_reached(at + 64 * next, marks, done)
      invariant every k in 0..64 {
        if has_bit(with_hits, k) { next <= k < 4 }
      }

      invariant every k in next..4 {
        task.has_hits(at + 64 * k, if has_bit(with_hits, k) { found[k] } else { 0 })
      }

      index = masks.first_set_bit(with_hits)
      proof skips_blocks(task, at, next, index, marks, done)
      mark_block(
        at + 64 * index,
        found[index],
        waveform.size,
        trigger,
        edit marks,
        offset,
        edit done,
        proof_only(task),
      )
      with_hits = masks.clear_first_set_bit(with_hits)
      spec next = index + 1
    }

    proof skips_blocks(task, at, next, 4, marks, done)
    at += 256
  }

  prove every tick in -offset..marks.size {
    task.is_near_hit(tick, at) == is_in_window(tick, waveform, [], band, trigger)
  }

  proof drift.counts_none(waveform.size, at)
  finds_drift and 2 * ignored >= waveform.size
}

// The same, for a channel on a board, which has a shift for each tick.
internal inline fn mark_shifted(
  waveform: [u16],
  shifts: [i8],
  band: Band,
  trigger: Trigger,
  edit marks: Mask,
  offset: Size,
  finds_drift: Bool = false,
) -> Bool {
  proved require offset + waveform.size <= marks.size, shifts.size == waveform.size
  claim never panics
  claim every at in 0..marks.size {
    marks.has(at)
      == ((old marks).has(at) or is_in_window(at - offset, waveform, shifts, band, trigger))
  }

  claim result == (finds_drift and is_adrift(waveform, shifts, band, trigger.polarity))

  limits =
    Limits.new(band, if finds_drift { Trigger { ..trigger, polarity: :both } } else { trigger })
  spec is_hit_at = range_list(0, waveform.size).map(tick => {
    is_hit(waveform.get(tick) else 0, shifts.get(tick) else 0, band, trigger)
  })

  spec drift = Drift {
    waveform,
    shifts,
    band,
    polarity: if finds_drift { trigger.polarity } else { :both },
  }

  spec task = Task { is_hit_at, trigger, offset, before: marks }
  prove is_hit_at.size == waveform.size and every tick, sample in waveform {
    is_hit_at[tick] == is_hit(sample, shifts[tick], band, trigger)
  }

  var at: Size = 0, done = 0, ignored = 0
  while at < waveform.size {
    // Just the hits before `at` have their windows.
    invariant at % 64 == 0 and task.has_reached(at, marks, done) and ignored == drift.count(at)

    var found = limits.hits_from(waveform, shifts, at), others = u64(0)
    if finds_drift and found != 0 {
      // A hit by the ceiling can have an ignored height too.
      found = Limits.new(band, trigger).hits_from(waveform, shifts, at)
      others = Limits.of_ignored(band, trigger.polarity).hits_from(waveform, shifts, at)
    }

    proof drift.counts_block(at, others)
    ignored += others.count_ones()
    mark_block(at, found, waveform.size, trigger, edit marks, offset, edit done, proof_only(task))
    at += 64
  }

  finds_drift and 2 * ignored >= waveform.size
}

// No sample is further than this from its baseline and its shift.
pub const max_height = max_sample + 128

// A sample on a board is quiet if its height is from `lowest` to `highest`, and its value is in the
// ceiling's quiet range, which `low` and `span` give.
type Limits { baseline: u16, lowest: i32, highest: i32, low: u16, span: u16 }

inline fn Limits.new(band: Band, trigger: Trigger) -> Limits {
  claim result.baseline == band.baseline and not result.flags(band.baseline, 0)
  claim every sample: u16 {
    every shift: i8 {
      result.flags(sample, shift) == is_hit(sample, shift, band, trigger)
    }
  }

  (low, span) = Band { ..band, threshold: trigger.ceiling }.quiet_range(trigger.polarity)
  lowest = if trigger.polarity is :positive { i32(-max_height) } else { -i32(band.threshold) }
  highest = if trigger.polarity is :negative { i32(max_height) } else { i32(band.threshold) }
  Limits { baseline: band.baseline, lowest, highest, low, span }
}

// These flag just the heights that are beyond the threshold in the ignored direction.
inline fn Limits.of_ignored(band: Band, polarity: Polarity) -> Limits {
  claim result.baseline == band.baseline and not result.flags(band.baseline, 0)
  claim every sample: u16 {
    every shift: i8 {
      result.flags(sample, shift)
        == is_ignored(sample - band.baseline - shift, band.threshold, polarity)
    }
  }

  lowest = if polarity is :positive { -i32(band.threshold) } else { i32(-max_height) }
  highest = if polarity is :negative { i32(band.threshold) } else { i32(max_height) }
  Limits { baseline: band.baseline, lowest, highest, low: 0, span: max_sample }
}

inline fn Limits.flags(self, sample: u16, shift: i8) -> Bool {
  height = height_of(sample, @baseline, shift)
  (height < @lowest) | (height > @highest) | (sample -% @low > @span)
}

// Returns the hits in the 64 samples from `at`, or in as many as there are.
inline fn Limits.hits_from(self, waveform: [u16], shifts: [i8], at: Size) -> u64 {
  proved require at < waveform.size == shifts.size, at % 64 == 0, not @flags(@baseline, 0)
  claim never panics
  claim every k in 0..64 {
    has_bit(result, k) == (at + k < waveform.size and @flags(waveform[at + k], shifts[at + k]))
  }

  if waveform.size >= 64 {
    start = min(at, waveform.size - 64)
    waveform.prefetch(start + prefetch_samples)
    waveform.prefetch(start + prefetch_samples + 32)
    return @hits_in(waveform[start..start + 64], shifts[start..start + 64]) >> (at - start)
  }

  var padded = [@baseline; 64], padded_shifts = [i8(0); 64]
  padded[..waveform.size].copy_from(waveform)
  padded_shifts[..waveform.size].copy_from(shifts)
  @hits_in(padded, padded_shifts)
}

inline fn Limits.hits_in(self, block: [u16], shifts: [i8]) -> u64 {
  require block.size == 64, shifts.size == 64
  claim every k in 0..64 { has_bit(result, k) == @flags(block[k], shifts[k]) }

  masks.bitmask_x64(k => @flags(block[k], shifts[k]))
}

pub inline fn height_of(sample: u16, baseline: u16, shift: i8) -> i32 {
  i32(sample) - i32(baseline) - i32(shift)
}

// Marks the windows around the hits in the 64 ticks from `at`, for which `found` has a bit each.
// `done` is where the last window ended. Starting there keeps this linear, however long they are.
inline fn mark_block(
  at: Size,
  found: u64,
  ticks: Size,
  trigger: Trigger,
  edit marks: Mask,
  offset: Size,
  edit done: Int,
  task: ProofOnly<Task>,
) {
  proved require task.is_hit_at.size == ticks, task.trigger == trigger, task.offset == offset
  proved require task.has_hits(at, found), task.has_reached(at, marks, done), at < 1 << 33
  claim never panics
  claim task.has_reached(at + 64, marks, done)

  var edges = found ^ (found <<% 1)
  spec var next = 0
  while edges != 0 {
    invariant 0 <= next <= 64 and task.has_reached(at + next, marks, done)
    invariant are_edges_from(next, found, edges)
    decreases edges

    start = masks.first_set_bit(edges)
    spec all_edges = edges
    edges = masks.clear_first_set_bit(edges)
    end = masks.first_set_bit(edges)
    proof passes_stretch(
      next,
      found,
      all_edges,
      start,
      edges,
      end,
      masks.clear_first_set_bit(edges),
    )
    edges = masks.clear_first_set_bit(edges)

    prove task.is_hit(at + end - 1)
    proof adds_window(task, at + next, at + start, at + end)
    from = max(at + start - trigger.lead_in, done)
    done = min(at + end + trigger.tail, ticks)
    marks.set(offset + from, offset + done)
    spec next = end
  }

  prove every k in next..64 { not has_bit(found, k) }
}

// Loading this far ahead keeps the memory busy while a waveform's hits are dealt with.
pub const prefetch_samples = 4096

// Returns a bit for each of the four blocks of 64 samples from `at`, which is set if it has hits.
// For each that does, `found` gets a bit for each hit.
inline fn find_hits(waveform: [u16], at: Size, low: u16, span: u16, edit found: [u64; 4]) -> u64 {
  proved require at < waveform.size, at % 256 == 0
  claim never panics
  claim every k in 4..64 { not has_bit(result, k) }
  claim every k in 0..4 { not has_bit(result, k) or at + 64 * k < waveform.size }
  claim every k in 0..4 {
    are_hits(if has_bit(result, k) { found[k] } else { 0 }, waveform, at + 64 * k, low, span)
  }

  var with_hits = u64(0)
  if at + 256 <= waveform.size {
    blocks = waveform[at..at + 256]
    for line in 0..8 { blocks.prefetch(prefetch_samples + 32 * line) }
    if has_hit(blocks, low, span) {
      for index in 0..4 {
        bits = hits_in(blocks.chunk(index, 64), low, span)
        found[index] = bits
        with_hits |= u64(Int(bits != 0)) << index
      }
    }
  } else {
    for index in 0..(waveform.size - at).ceil_div(64) {
      found[index] = hits_from(waveform, at + 64 * index, low, span)
      with_hits |= u64(Int(found[index] != 0)) << index
    }
  }

  with_hits
}

// The same, and it adds the samples that are beyond the threshold the other way to `ignored`. A
// block that has only those is returned too.
inline fn find_hits_and_count(
  waveform: [u16],
  at: Size,
  band: Band,
  polarity: Polarity,
  edit found: [u64; 4],
  edit ignored: Int,
) -> u64 {
  spec drift = Drift { waveform, shifts: [], band, polarity }
  spec quiet = band.quiet_range(polarity)
  proved require at < waveform.size, at % 256 == 0, ignored == drift.count(at)
  claim never panics
  claim every k in 4..64 { not has_bit(result, k) }
  claim every k in 0..4 {
    are_hits(if has_bit(result, k) { found[k] } else { 0 }, waveform, at + 64 * k, quiet.0, quiet.1)
  }

  claim ignored == drift.count(at + 256)

  // Looking both ways costs nothing in a quiet block, so only the others are looked at twice.
  (both_low, both_span) = band.quiet_range(:both)
  with_either = find_hits(waveform, at, both_low, both_span, edit found)
  if with_either == 0 {
    // None of the four blocks adds to the count.
    proof drift.counts_block(at, 0)
    proof drift.counts_block(at + 64, 0)
    proof drift.counts_block(at + 128, 0)
    proof drift.counts_block(at + 192, 0)
    return 0
  }

  (low, span) = band.quiet_range(polarity)
  for index in 0..4 {
    invariant ignored == drift.count(at + 64 * index)
    invariant every k in 0..index {
      are_hits(if has_bit(with_either, k) { found[k] } else { 0 }, waveform, at + 64 * k, low, span)
    }

    invariant every k in index..4 {
      are_hits(
        if has_bit(with_either, k) { found[k] } else { 0 },
        waveform,
        at + 64 * k,
        both_low,
        both_span,
      )
    }

    if with_either & (u64(1) << index) == 0 {
      proof drift.counts_block(at + 64 * index, 0)
      continue
    }

    either = replace(edit found[index], hits_from(waveform, at + 64 * index, low, span))
    proof drift.counts_block(at + 64 * index, either & ~found[index])
    ignored += (either & ~found[index]).count_ones()
  }

  with_either
}

inline fn has_hit(blocks: [u16], low: u16, span: u16) -> Bool {
  require blocks.size == 256
  claim result or every sample in blocks { sample -% low <= span }

  var furthest = [u16(0); 32]
  for row in 0..8 {
    invariant every at in 0..32 * row { blocks[at] -% low <= furthest[at % 32] }

    for k in 0..32 { furthest[k] = max(furthest[k], blocks[32 * row + k] -% low) }
  }

  masks.bitmask_x32(k => furthest[k] > span) != 0
}

inline fn hits_in(block: [u16], low: u16, span: u16) -> u64 {
  require block.size == 64
  claim every k in 0..64 { has_bit(result, k) == (block[k] -% low > span) }

  masks.bitmask_x64(k => block[k] -% low > span)
}

// Returns the hits in the 64 samples from `at`, or in as many as there are.
inline fn hits_from(waveform: [u16], at: Size, low: u16, span: u16) -> u64 {
  proved require at < waveform.size, waveform.size >= 64 or at == 0
  claim are_hits(result, waveform, at, low, span)

  if waveform.size >= 64 {
    start = min(at, waveform.size - 64)
    return hits_in(waveform[start..start + 64], low, span) >> (at - start)
  }

  var padded = [low; 64]
  padded[..waveform.size].copy_from(waveform)
  hits_in(padded, low, span)
}

// Returns the sum of the hits' distances from the baseline, in the first `length` samples.
internal inline fn strength(
  samples: [u16; 64],
  length: Size,
  band: Band,
  trigger: Trigger,
) -> Size {
  proved require length <= 64, trigger.ceiling == no_ceiling
  claim result == total_strength(samples[..length], [], band, trigger)
  claim result <= max_sample * length

  (low, span) = band.quiet_range(trigger.polarity)
  used = u16(length)
  var distances = [u16(0); 64], total = u32(0)
  for k in 0..64 {
    distance = max(samples[k], band.baseline) - min(samples[k], band.baseline)
    distances[k] = if (samples[k] -% low > span) & (u16(k) < used) { distance } else { 0 }
  }

  for k in 0..64 {
    invariant total
      == total_strength(samples[..min(k, length)], [], band, trigger)
      <= max_sample * min(k, length)

    total += distances[k]
  }

  total
}

// Returns the sum of the sizes of the hits' heights, in some samples of a channel on a board.
internal inline fn shifted_strength(
  samples: [u16],
  shifts: [i8],
  band: Band,
  trigger: Trigger,
) -> Size {
  proved require samples.size <= 64, samples.size <= shifts.size
  claim never panics
  claim result == total_strength(samples, shifts, band, trigger)
  claim result <= max_height * samples.size

  limits = Limits.new(band, trigger)
  var total = u32(0)
  for k, sample in samples {
    invariant total == total_strength(samples[..k], shifts, band, trigger) <= max_height * k

    size = u32(height_of(sample, band.baseline, shifts[k]).abs())
    total += if limits.flags(sample, shifts[k]) { size } else { 0 }
  }

  total
}

// Returns the lowest quiet sample, and how far above it the highest is. A sample below the lowest
// wraps around to a large offset from it, so one compare tests both ends.
fn Band.quiet_range(self, polarity: Polarity) -> (u16, u16) {
  claim every sample: u16 {
    (sample -% result.0 > result.1) == is_beyond(sample - @baseline, @threshold, polarity)
  }

  // No sample is beyond the ends of a u16, so the range can stop there.
  low = if polarity is :positive { u16(0) } else { @baseline.saturating_sub(@threshold) }
  high = if polarity is :negative { u16(max_sample) } else { @baseline.saturating_add(@threshold) }
  (low, high - low)
}

// Whether an offset is more than `limit` from 0, in a direction that the polarity allows.
pub spec fn is_beyond(offset: Int, limit: Int, polarity: Polarity) -> Bool {
  match polarity {
    :positive => offset > limit
    :negative => offset < -limit
    :both => offset > limit or offset < -limit
  }
}

// This is the rule for a hit. Without boards, the shift is 0.
pub spec fn is_hit(sample: u16, shift: Int, band: Band, trigger: Trigger) -> Bool {
  is_beyond(sample - band.baseline - shift, band.threshold, trigger.polarity)
    or is_beyond(sample - band.baseline, trigger.ceiling, trigger.polarity)
}

pub spec fn size_of_height(sample: Int, baseline: Int, shift: Int) -> Int {
  max(sample - baseline - shift, baseline + shift - sample)
}

// What a sample adds to the strength of its group.
pub spec fn strength_of(sample: u16, shift: Int, band: Band, trigger: Trigger) -> Int {
  if is_hit(sample, shift, band, trigger) {
    size_of_height(sample, band.baseline, shift)
  } else {
    0
  }
}

// Here and below, a sample that has no shift in `shifts` has one of 0.
pub spec fn total_strength(samples: [u16], shifts: [i8], band: Band, trigger: Trigger) -> Int {
  decreases samples.size

  last = samples.last() else return 0
  total_strength(samples[..samples.size - 1], shifts, band, trigger)
    + strength_of(last, shifts.get(samples.size - 1) else 0, band, trigger)
}

// Whether a tick of the waveform is a hit, or is in the lead-in or the tail of one.
pub spec fn is_in_window(
  tick: Int,
  waveform: [u16],
  shifts: [i8],
  band: Band,
  trigger: Trigger,
) -> Bool {
  0 <= tick < waveform.size and any hit, sample in waveform {
    is_hit(sample, shifts.get(hit) else 0, band, trigger)
      and hit - trigger.lead_in <= tick <= hit + trigger.tail
  }
}

// Whether a height is beyond the threshold in the direction that the polarity ignores.
pub spec fn is_ignored(height: Int, threshold: Int, polarity: Polarity) -> Bool {
  match polarity {
    :positive => height < -threshold
    :negative => height > threshold
    :both => false
  }
}

// A waveform, with all that decides whether it's adrift.
pub spec data Drift { waveform: List<u16>, shifts: List<i8>, band: Band, polarity: Polarity }

spec fn Drift.is_ignored(self, tick: Int) -> Bool {
  @waveform.get(tick) is some(sample)
    and is_ignored(sample - @band.baseline - (@shifts.get(tick) else 0), @band.threshold, @polarity)
}

// How many such heights there are before tick `end`.
pub spec fn Drift.count(self, end: Int) -> Int {
  decreases end
  claim 0 <= result <= max(end, 0)
  claim if @shifts.size == 0 and @band.threshold == max_sample { result == 0 }

  if end <= 0 { 0 } else { @count(end - 1) + Int(@is_ignored(end - 1)) }
}

// This is the rule for a calibrated channel that isn't muted.
pub spec fn is_adrift(waveform: [u16], shifts: [i8], band: Band, polarity: Polarity) -> Bool {
  2 * Drift { waveform, shifts, band, polarity }.count(waveform.size) >= waveform.size
}

// A channel's samples, or none if the event has no such channel.
pub spec fn waveform_of(channel: Int, ticks: Int, samples: [u16]) -> [u16] {
  (start, end) = (channel * ticks, channel * ticks + ticks)
  if 0 <= start <= end <= samples.size { samples[start..end] } else { [] }
}
