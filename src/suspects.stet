// A *suspect* is a channel that's listed in an event's loss whether or not a group was dropped.
// With one polarity, it's one that's adrift from its calibration. With both, it's a muted one that
// won't expand to within the ceiling.
import ../quiet { Settings }
import ./boards { Shifts }
import ./hits { Band, is_beyond, no_ceiling, waveform_of }
import ./mask { Mask }

// This is the rule. `kept` has the positions of the samples that are in the record.
pub spec fn is_suspect(
  channel: Int,
  settings: Settings,
  is_calibrated: Bool,
  samples: [u16],
  band: Band,
  shifts: Shifts,
  kept: [Int],
) -> Bool {
  waveform = waveform_of(channel, settings.ticks, samples)
  (is_calibrated and is_adrift(channel, settings, waveform, band, shifts))
    or any tick, sample in waveform {
      is_spark(channel, settings, sample, band.baseline)
        and not kept.has(channel * settings.ticks + tick)
    }
}

// Whether a channel with this waveform is adrift, if its band is from a calibration.
pub spec fn is_adrift(
  channel: Int,
  settings: Settings,
  waveform: [u16],
  band: Band,
  shifts: Shifts,
) -> Bool {
  settings.polarity is not :both
    and not settings.muted.has(channel)
    and hits.is_half_ignored(waveform, shifts.row(channel), band, settings.polarity)
}

// Whether a sample is on a muted channel, and too far from its baseline to be left out in silence.
pub spec fn is_spark(channel: Int, settings: Settings, sample: Int, baseline: Int) -> Bool {
  settings.polarity is :both
    and settings.muted.has(channel)
    and is_beyond(sample - baseline, settings.max_threshold, :both)
}

// With both polarities, a baseline that has drifted makes hits, so it's kept or lost like a pulse.
pub inline fn can_drift(settings: Settings, is_calibrated: Bool) -> Bool {
  is_calibrated and settings.polarity is not :both
}

// With one polarity, the ceiling promises no limit on the error.
pub inline fn can_have_sparks(settings: Settings) -> Bool {
  not settings.muted.is_empty()
    and settings.polarity is :both
    and settings.max_threshold != no_ceiling
}

// Whether a sample that's further than `ceiling` from the baseline isn't marked. The waveform's
// marks start at `offset`.
internal fn leaves_out(
  waveform: [u16],
  baseline: u16,
  ceiling: u16,
  marks: Mask,
  offset: Size,
) -> Bool {
  proved require offset + waveform.size <= marks.size
  claim never panics
  claim result == is_unmarked_beyond(waveform, baseline, ceiling, marks, offset)

  for tick, sample in waveform {
    if (Int(sample) - baseline).abs() > ceiling and not marks.is_marked(offset + tick) {
      return true
    }
  }

  false
}

pub spec fn is_unmarked_beyond(
  waveform: [u16],
  baseline: Int,
  ceiling: Int,
  marks: Mask,
  offset: Int,
) -> Bool {
  any tick, sample in waveform {
    is_beyond(sample - baseline, ceiling, :both) and not marks.has(offset + tick)
  }
}

// Returns the channels that are in either list. If each list is in order with no repeats, then so
// is the result.
pub fn merged(one: [Size], other: [Size]) -> List<Size> {
  claim never panics
  claim terminates
  claim every channel: Size {
    result.has(channel) == (one.has(channel) or other.has(channel))
  }

  var all = List<Size>(), i: Size = 0, j: Size = 0
  all.reserve_exact(max(one.size, other.size))
  while i < one.size and j < other.size {
    // It has just the channels that it has passed in either list.
    invariant i <= one.size and j <= other.size and every channel: Size {
      all.has(channel) == (one[..i].has(channel) or other[..j].has(channel))
    }

    decreases one.size + other.size - i - j

    next = min(one[i], other[j])
    all.push(next)
    if one[i] == next { i += 1 }
    if other[j] == next { j += 1 }
  }

  all.extend(one[i..])
  all.extend(other[j..])
  all
}
