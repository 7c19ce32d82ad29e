// Marks a waveform and counts its *ignored* samples, whose heights are beyond the threshold in the
// direction that the polarity ignores. The count says whether the channel is adrift.
//
// The two jobs share a pass for speed. Looking in both directions costs no more than looking in
// one, so only a block with a hit or an ignored sample is looked at again, to tell them apart.
part of hits

// Does what `mark` does, and returns how many of the samples are ignored.
internal inline fn mark_and_count_ignored(
  waveform: [u16],
  band: Band,
  trigger: Trigger,
  edit marks: Mask,
  offset: Size,
) -> Int {
  spec signal = Signal { waveform, shifts: [], band, polarity: trigger.polarity }
  proved require offset + waveform.size <= marks.size, band.threshold <= trigger.ceiling
  claim never panics
  claim every at in 0..marks.size {
    marks.has(at) == ((old marks).has(at) or is_in_window(at - offset, waveform, [], band, trigger))
  }

  claim result == signal.count_ignored(waveform.size)

  spec (low, span) = band.quiet_range(trigger.polarity)
  spec task = task_of(waveform, [], band, trigger, offset, marks)
  prove every tick, sample in waveform { task.is_hit_at[tick] == (sample -% low > span) }
  var at: Size = 0, done = 0, ignored = 0, found = [u64(0); 4]
  while at < waveform.size {
    // Just the samples before `at` have been marked and counted.
    invariant at % 256 == 0 and task.has_reached(at, marks, done)
    invariant ignored == signal.count_ignored(at)

    with_hits =
      find_hits_and_count_ignored(waveform, at, band, trigger.polarity, edit found, edit ignored)
    mark_blocks(
      at,
      with_hits,
      found,
      waveform.size,
      trigger,
      edit marks,
      offset,
      edit done,
      proof_only(task),
    )
    at += 256
  }

  proof finds_windows(task, at, waveform, [], band)
  ignored
}

// Does what `find_hits` does, and adds the ignored samples to `ignored`. A block that has only
// those is returned too.
inline fn find_hits_and_count_ignored(
  waveform: [u16],
  at: Size,
  band: Band,
  polarity: Polarity,
  edit found: [u64; 4],
  edit ignored: Int,
) -> u64 {
  spec signal = Signal { waveform, shifts: [], band, polarity }
  spec quiet = band.quiet_range(polarity)
  proved require at < waveform.size, at % 256 == 0, ignored == signal.count_ignored(at)
  claim never panics
  claim every k in 4..64 { not has_bit(result, k) }
  claim every k in 0..4 {
    are_hits(if has_bit(result, k) { found[k] } else { 0 }, waveform, at + 64 * k, quiet.0, quiet.1)
  }

  claim ignored == signal.count_ignored(at + 256)

  (both_low, both_span) = band.quiet_range(:both)
  with_either = find_hits(waveform, at, both_low, both_span, edit found)
  if with_either == 0 {
    // None of the four blocks adds to the count.
    proof signal.counts_block(at, 0)
    proof signal.counts_block(at + 64, 0)
    proof signal.counts_block(at + 128, 0)
    proof signal.counts_block(at + 192, 0)
    return 0
  }

  (low, span) = band.quiet_range(polarity)
  for index in 0..4 {
    invariant ignored == signal.count_ignored(at + 64 * index)
    invariant every k in 0..index {
      are_hits(if has_bit(with_either, k) { found[k] } else { 0 }, waveform, at + 64 * k, low, span)
    }

    invariant every k in index..4 {
      are_hits(
        if has_bit(with_either, k) { found[k] } else { 0 },
        waveform,
        at + 64 * k,
        both_low,
        both_span,
      )
    }

    if with_either & (u64(1) << index) == 0 {
      proof signal.counts_block(at + 64 * index, 0)
      continue
    }

    either = replace(edit found[index], hits_from(waveform, at + 64 * index, low, span))
    proof signal.counts_block(at + 64 * index, either & ~found[index])
    ignored += (either & ~found[index]).count_ones()
  }

  with_either
}

// Does what `mark_shifted` does, and returns how many of the samples are ignored.
internal inline fn mark_shifted_and_count_ignored(
  waveform: [u16],
  shifts: [i8],
  band: Band,
  trigger: Trigger,
  edit marks: Mask,
  offset: Size,
) -> Int {
  spec signal = Signal { waveform, shifts, band, polarity: trigger.polarity }
  proved require offset + waveform.size <= marks.size, shifts.size == waveform.size
  claim never panics
  claim every at in 0..marks.size {
    marks.has(at)
      == ((old marks).has(at) or is_in_window(at - offset, waveform, shifts, band, trigger))
  }

  claim result == signal.count_ignored(waveform.size)

  both_ways = Limits.new(band, Trigger { ..trigger, polarity: :both })
  spec task = task_of(waveform, shifts, band, trigger, offset, marks)
  var at: Size = 0, done = 0, ignored = 0
  while at < waveform.size {
    invariant at % 64 == 0 and task.has_reached(at, marks, done)
    invariant ignored == signal.count_ignored(at)

    var found = u64(0), found_ignored = u64(0)
    if both_ways.hits_from(waveform, shifts, at) != 0 {
      // A hit by the ceiling can be ignored too, so neither of these follows from the other.
      found = Limits.new(band, trigger).hits_from(waveform, shifts, at)
      found_ignored = Limits.of_ignored(band, trigger.polarity).hits_from(waveform, shifts, at)
    }

    proof signal.counts_block(at, found_ignored)
    ignored += found_ignored.count_ones()
    mark_block(at, found, waveform.size, trigger, edit marks, offset, edit done, proof_only(task))
    at += 64
  }

  ignored
}

// These flag just the ignored samples.
inline fn Limits.of_ignored(band: Band, polarity: Polarity) -> Limits {
  claim result.baseline == band.baseline and not result.flags(band.baseline, 0)
  claim every sample: u16 {
    every shift: i8 {
      result.flags(sample, shift)
        == is_ignored(sample - band.baseline - shift, band.threshold, polarity)
    }
  }

  lowest = if polarity is :positive { -i32(band.threshold) } else { i32(-max_height) }
  highest = if polarity is :negative { i32(band.threshold) } else { i32(max_height) }
  Limits { baseline: band.baseline, lowest, highest, low: 0, span: max_sample }
}

// Whether a height is beyond the threshold in the direction that the polarity ignores.
pub spec fn is_ignored(height: Int, threshold: Int, polarity: Polarity) -> Bool {
  match polarity {
    :positive => height < -threshold
    :negative => height > threshold
    :both => false
  }
}

// A waveform, with all that decides which of its samples are ignored.
pub spec data Signal { waveform: List<u16>, shifts: List<i8>, band: Band, polarity: Polarity }

spec fn Signal.ignores(self, tick: Int) -> Bool {
  @waveform.get(tick) is some(sample)
    and is_ignored(sample - @band.baseline - (@shifts.get(tick) else 0), @band.threshold, @polarity)
}

// How many samples before tick `end` are ignored.
pub spec fn Signal.count_ignored(self, end: Int) -> Int {
  decreases end
  claim 0 <= result <= max(end, 0)

  if end <= 0 { 0 } else { @count_ignored(end - 1) + Int(@ignores(end - 1)) }
}

// Whether half or more of the samples are.
pub spec fn is_half_ignored(waveform: [u16], shifts: [i8], band: Band, polarity: Polarity) -> Bool {
  2 * Signal { waveform, shifts, band, polarity }.count_ignored(waveform.size) >= waveform.size
}
