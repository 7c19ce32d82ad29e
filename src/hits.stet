// Finds the hits, which are the samples that are too far from their baseline to be noise, and
// marks the windows around them.
//
// Samples on a board have shifts, and others don't, so for speed each job here has two versions.
// The one with shifts tests a height against the threshold, and a distance from the baseline
// against the ceiling. Without shifts those are the same number, so the other tests only the
// threshold, which is never over the ceiling. A muted channel's can be, but callers skip those.
part ignored, proofs/hits

import masks
import ./bits { ones_below }
import ./mask { Mask }

pub const max_sample = 65_535

// No sample is further than this from its baseline, so as a ceiling it makes no hits.
pub const no_ceiling: u16 = max_sample

// The directions in which a pulse can leave the baseline.
pub type Polarity = positive | negative | both

// A sample is quiet if it's within `threshold` counts of `baseline`, after taking away any shift.
pub data Band { baseline: u16, threshold: u16 }

// Which samples count as hits, and how many ticks are kept before and after each. One that's
// further than `ceiling` from its baseline is a hit whatever its shift.
pub data Trigger { polarity: Polarity, lead_in: Size, tail: Size, ceiling: u16 = no_ceiling }

// Marks the window around each hit in a waveform, whose bits in the mask start at `offset`.
internal inline fn mark(
  waveform: [u16],
  band: Band,
  trigger: Trigger,
  edit marks: Mask,
  offset: Size,
) {
  proved require offset + waveform.size <= marks.size, band.threshold <= trigger.ceiling
  claim never panics
  claim every at in 0..marks.size {
    marks.has(at) == ((old marks).has(at) or is_in_window(at - offset, waveform, [], band, trigger))
  }

  (low, span) = band.quiet_range(trigger.polarity)
  spec task = task_of(waveform, [], band, trigger, offset, marks)
  prove every tick, sample in waveform { task.is_hit_at[tick] == (sample -% low > span) }
  var at: Size = 0, done = 0, found = [u64(0); 4]
  while at < waveform.size {
    // Just the hits before `at` have their windows.
    invariant at % 256 == 0 and task.has_reached(at, marks, done)

    with_hits = find_hits(waveform, at, low, span, edit found)
    mark_blocks(
      at,
      with_hits,
      found,
      waveform.size,
      trigger,
      edit marks,
      offset,
      edit done,
      proof_only(task),
    )
    at += 256
  }
}

// The same, for a channel on a board, which has a shift for each tick.
internal inline fn mark_shifted(
  waveform: [u16],
  shifts: [i8],
  band: Band,
  trigger: Trigger,
  edit marks: Mask,
  offset: Size,
) {
  proved require offset + waveform.size <= marks.size, shifts.size == waveform.size
  claim never panics
  claim every at in 0..marks.size {
    marks.has(at)
      == ((old marks).has(at) or is_in_window(at - offset, waveform, shifts, band, trigger))
  }

  limits = Limits.new(band, trigger)
  spec task = task_of(waveform, shifts, band, trigger, offset, marks)
  var at: Size = 0, done = 0
  while at < waveform.size {
    // Just the hits before `at` have their windows.
    invariant at % 64 == 0 and task.has_reached(at, marks, done)

    found = limits.hits_from(waveform, shifts, at)
    mark_block(at, found, waveform.size, trigger, edit marks, offset, edit done, proof_only(task))
    at += 64
  }
}

// No sample is further than this from its baseline and its shift.
pub const max_height = max_sample + 128

// A sample on a board is quiet if its height is from `lowest` to `highest`, and its value is in the
// ceiling's quiet range, which `low` and `span` give.
type Limits { baseline: u16, lowest: i32, highest: i32, low: u16, span: u16 }

inline fn Limits.new(band: Band, trigger: Trigger) -> Limits {
  claim result.baseline == band.baseline and not result.flags(band.baseline, 0)
  claim every sample: u16 {
    every shift: i8 {
      result.flags(sample, shift) == is_hit(sample, shift, band, trigger)
    }
  }

  (low, span) = Band { ..band, threshold: trigger.ceiling }.quiet_range(trigger.polarity)
  lowest = if trigger.polarity is :positive { i32(-max_height) } else { -i32(band.threshold) }
  highest = if trigger.polarity is :negative { i32(max_height) } else { i32(band.threshold) }
  Limits { baseline: band.baseline, lowest, highest, low, span }
}

inline fn Limits.flags(self, sample: u16, shift: i8) -> Bool {
  height = height_of(sample, @baseline, shift)
  (height < @lowest) | (height > @highest) | (sample -% @low > @span)
}

// Returns the hits in the 64 samples from `at`, or in as many as there are.
inline fn Limits.hits_from(self, waveform: [u16], shifts: [i8], at: Size) -> u64 {
  proved require at < waveform.size == shifts.size, at % 64 == 0, not @flags(@baseline, 0)
  claim never panics
  claim every k in 0..64 {
    has_bit(result, k) == (at + k < waveform.size and @flags(waveform[at + k], shifts[at + k]))
  }

  if waveform.size >= 64 {
    start = min(at, waveform.size - 64)
    waveform.prefetch(start + prefetch_samples)
    waveform.prefetch(start + prefetch_samples + 32)
    return @hits_in(waveform[start..start + 64], shifts[start..start + 64]) >> (at - start)
  }

  var padded = [@baseline; 64], padded_shifts = [i8(0); 64]
  padded[..waveform.size].copy_from(waveform)
  padded_shifts[..waveform.size].copy_from(shifts)
  @hits_in(padded, padded_shifts)
}

inline fn Limits.hits_in(self, block: [u16], shifts: [i8]) -> u64 {
  require block.size == 64, shifts.size == 64
  claim every k in 0..64 { has_bit(result, k) == @flags(block[k], shifts[k]) }

  masks.bitmask_x64(k => @flags(block[k], shifts[k]))
}

pub inline fn height_of(sample: u16, baseline: u16, shift: i8) -> i32 {
  i32(sample) - i32(baseline) - i32(shift)
}

// Marks the windows around the hits in the 256 ticks from `at`, as `find_hits` gives them.
inline fn mark_blocks(
  at: Size,
  with_hits: u64,
  found: [u64; 4],
  ticks: Size,
  trigger: Trigger,
  edit marks: Mask,
  offset: Size,
  edit done: Int,
  task: ProofOnly<Task>,
) {
  proved require task.is_hit_at.size == ticks, task.trigger == trigger, task.offset == offset
  proved require task.has_reached(at, marks, done), at < 1 << 32
  proved require every k in 4..64 { not has_bit(with_hits, k) }
  proved require every k in 0..4 {
    task.has_hits(at + 64 * k, if has_bit(with_hits, k) { found[k] } else { 0 })
  }

  claim never panics
  claim task.has_reached(at + 256, marks, done)

  var left = with_hits
  spec var next = 0
  while left != 0 {
    // The blocks before number `next` have their windows.
    invariant 0 <= next <= 4 and task.has_reached(at + 64 * next, marks, done)
    invariant every k in 0..64 { has_bit(left, k) == (k >= next and has_bit(with_hits, k)) }
    decreases left

    index = masks.first_set_bit(left)
    proof skips_blocks(task, at, next, index, marks, done)
    mark_block(at + 64 * index, found[index], ticks, trigger, edit marks, offset, edit done, task)
    left = masks.clear_first_set_bit(left)
    spec next = index + 1
  }

  proof skips_blocks(task, at, next, 4, marks, done)
}

// Marks the windows around the hits in the 64 ticks from `at`, for which `found` has a bit each.
// `done` is where the last window ended. Starting there keeps this linear, however long they are.
inline fn mark_block(
  at: Size,
  found: u64,
  ticks: Size,
  trigger: Trigger,
  edit marks: Mask,
  offset: Size,
  edit done: Int,
  task: ProofOnly<Task>,
) {
  proved require task.is_hit_at.size == ticks, task.trigger == trigger, task.offset == offset
  proved require task.has_hits(at, found), task.has_reached(at, marks, done), at < 1 << 33
  claim never panics
  claim task.has_reached(at + 64, marks, done)

  var edges = found ^ (found <<% 1)
  spec var next = 0
  while edges != 0 {
    invariant 0 <= next <= 64 and task.has_reached(at + next, marks, done)
    invariant are_edges_from(next, found, edges)
    decreases edges

    start = masks.first_set_bit(edges)
    spec all_edges = edges
    edges = masks.clear_first_set_bit(edges)
    end = masks.first_set_bit(edges)
    proof passes_stretch(
      next,
      found,
      all_edges,
      start,
      edges,
      end,
      masks.clear_first_set_bit(edges),
    )
    edges = masks.clear_first_set_bit(edges)

    prove task.is_hit(at + end - 1)
    proof adds_window(task, at + next, at + start, at + end)
    from = max(at + start - trigger.lead_in, done)
    done = min(at + end + trigger.tail, ticks)
    marks.set(offset + from, offset + done)
    spec next = end
  }

  prove every k in next..64 { not has_bit(found, k) }
}

// Loading this far ahead keeps the memory busy while a waveform's hits are dealt with.
pub const prefetch_samples = 4096

// Returns a bit for each of the four blocks of 64 samples from `at`, which is set if it has hits.
// For each that does, `found` gets a bit for each hit.
inline fn find_hits(waveform: [u16], at: Size, low: u16, span: u16, edit found: [u64; 4]) -> u64 {
  proved require at < waveform.size, at % 256 == 0
  claim never panics
  claim every k in 4..64 { not has_bit(result, k) }
  claim every k in 0..4 { not has_bit(result, k) or at + 64 * k < waveform.size }
  claim every k in 0..4 {
    are_hits(if has_bit(result, k) { found[k] } else { 0 }, waveform, at + 64 * k, low, span)
  }

  var with_hits = u64(0)
  if at + 256 <= waveform.size {
    blocks = waveform[at..at + 256]
    for line in 0..8 { blocks.prefetch(prefetch_samples + 32 * line) }
    if has_hit(blocks, low, span) {
      for index in 0..4 {
        bits = hits_in(blocks.chunk(index, 64), low, span)
        found[index] = bits
        with_hits |= u64(Int(bits != 0)) << index
      }
    }
  } else {
    for index in 0..(waveform.size - at).ceil_div(64) {
      found[index] = hits_from(waveform, at + 64 * index, low, span)
      with_hits |= u64(Int(found[index] != 0)) << index
    }
  }

  with_hits
}

inline fn has_hit(blocks: [u16], low: u16, span: u16) -> Bool {
  require blocks.size == 256
  claim result or every sample in blocks { sample -% low <= span }

  var furthest = [u16(0); 32]
  for row in 0..8 {
    invariant every at in 0..32 * row { blocks[at] -% low <= furthest[at % 32] }

    for k in 0..32 { furthest[k] = max(furthest[k], blocks[32 * row + k] -% low) }
  }

  masks.bitmask_x32(k => furthest[k] > span) != 0
}

inline fn hits_in(block: [u16], low: u16, span: u16) -> u64 {
  require block.size == 64
  claim every k in 0..64 { has_bit(result, k) == (block[k] -% low > span) }

  masks.bitmask_x64(k => block[k] -% low > span)
}

// Returns the hits in the 64 samples from `at`, or in as many as there are.
inline fn hits_from(waveform: [u16], at: Size, low: u16, span: u16) -> u64 {
  proved require at < waveform.size, waveform.size >= 64 or at == 0
  claim are_hits(result, waveform, at, low, span)

  if waveform.size >= 64 {
    start = min(at, waveform.size - 64)
    return hits_in(waveform[start..start + 64], low, span) >> (at - start)
  }

  if waveform.size >= 16 { return hits_by_sixteens(waveform, low, span) }

  // Padding to 64 lanes is slower here, and padding to 16 slows the longer waveforms.
  var padded = [low; 32]
  padded[..waveform.size].copy_from(waveform)
  masks.bitmask_x32(k => padded[k] -% low > span)
}

// This is quicker than padding the waveform. The last 16 samples may overlap those before them.
inline fn hits_by_sixteens(waveform: [u16], low: u16, span: u16) -> u64 {
  proved require 16 <= waveform.size < 64
  claim never panics
  claim are_hits(result, waveform, 0, low, span)

  var found = u64(0)
  for index in 0..(waveform.size + 15) / 16 {
    invariant are_hits(found, waveform[..min(16 * index, waveform.size)], 0, low, span)

    start = min(16 * index, waveform.size - 16)
    block = waveform[start..start + 16]
    found |= u64(masks.bitmask_x16(k => block[k] -% low > span)) << start
  }

  found
}

// Returns the sum of the hits' distances from the baseline, in the first `length` samples.
internal inline fn strength(
  samples: [u16; 64],
  length: Size,
  band: Band,
  trigger: Trigger,
) -> Size {
  proved require length <= 64, band.threshold <= trigger.ceiling
  claim result == total_strength(samples[..length], [], band, trigger)
  claim result <= max_sample * length

  (low, span) = band.quiet_range(trigger.polarity)
  used = u16(length)
  var distances = [u16(0); 64], total = u32(0)
  for k in 0..64 {
    distance = max(samples[k], band.baseline) - min(samples[k], band.baseline)
    distances[k] = if (samples[k] -% low > span) & (u16(k) < used) { distance } else { 0 }
  }

  for k in 0..64 {
    invariant total
      == total_strength(samples[..min(k, length)], [], band, trigger)
      <= max_sample * min(k, length)

    total += distances[k]
  }

  total
}

// Returns the sum of the sizes of the hits' heights, in some samples of a channel on a board.
internal inline fn shifted_strength(
  samples: [u16],
  shifts: [i8],
  band: Band,
  trigger: Trigger,
) -> Size {
  proved require samples.size <= 64, samples.size <= shifts.size
  claim never panics
  claim result == total_strength(samples, shifts, band, trigger)
  claim result <= max_height * samples.size

  limits = Limits.new(band, trigger)
  var total = u32(0)
  for k, sample in samples {
    invariant total == total_strength(samples[..k], shifts, band, trigger) <= max_height * k

    size = u32(height_of(sample, band.baseline, shifts[k]).abs())
    total += if limits.flags(sample, shifts[k]) { size } else { 0 }
  }

  total
}

// Returns the lowest quiet sample, and how far above it the highest is. A sample below the lowest
// wraps around to a large offset from it, so one compare tests both ends.
fn Band.quiet_range(self, polarity: Polarity) -> (u16, u16) {
  claim every sample: u16 {
    (sample -% result.0 > result.1) == is_beyond(sample - @baseline, @threshold, polarity)
  }

  // No sample is beyond the ends of a u16, so the range can stop there.
  low = if polarity is :positive { u16(0) } else { @baseline.saturating_sub(@threshold) }
  high = if polarity is :negative { u16(max_sample) } else { @baseline.saturating_add(@threshold) }
  (low, high - low)
}

// Whether an offset is more than `limit` from 0, in a direction that the polarity allows.
pub spec fn is_beyond(offset: Int, limit: Int, polarity: Polarity) -> Bool {
  match polarity {
    :positive => offset > limit
    :negative => offset < -limit
    :both => offset > limit or offset < -limit
  }
}

// This is the rule for a hit. Without boards, the shift is 0.
pub spec fn is_hit(sample: u16, shift: Int, band: Band, trigger: Trigger) -> Bool {
  is_beyond(sample - band.baseline - shift, band.threshold, trigger.polarity)
    or is_beyond(sample - band.baseline, trigger.ceiling, trigger.polarity)
}

pub spec fn size_of_height(sample: Int, baseline: Int, shift: Int) -> Int {
  max(sample - baseline - shift, baseline + shift - sample)
}

// What a sample adds to the strength of its group.
pub spec fn strength_of(sample: u16, shift: Int, band: Band, trigger: Trigger) -> Int {
  if is_hit(sample, shift, band, trigger) {
    size_of_height(sample, band.baseline, shift)
  } else {
    0
  }
}

// Here and below, a sample that has no shift in `shifts` has one of 0.
pub spec fn total_strength(samples: [u16], shifts: [i8], band: Band, trigger: Trigger) -> Int {
  decreases samples.size

  last = samples.last() else return 0
  total_strength(samples[..samples.size - 1], shifts, band, trigger)
    + strength_of(last, shifts.get(samples.size - 1) else 0, band, trigger)
}

// Whether a tick of the waveform is a hit, or is in the lead-in or the tail of one.
pub spec fn is_in_window(
  tick: Int,
  waveform: [u16],
  shifts: [i8],
  band: Band,
  trigger: Trigger,
) -> Bool {
  0 <= tick < waveform.size and any hit, sample in waveform {
    is_hit(sample, shifts.get(hit) else 0, band, trigger)
      and hit - trigger.lead_in <= tick <= hit + trigger.tail
  }
}

// A channel's samples, or none if the event has no such channel.
pub spec fn waveform_of(channel: Int, ticks: Int, samples: [u16]) -> [u16] {
  (start, end) = (channel * ticks, channel * ticks + ticks)
  if 0 <= start <= end <= samples.size { samples[start..end] } else { [] }
}
