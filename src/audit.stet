// Compares a suppressed event with the samples that it came from.
import parallel
import ./boards { Readout, Shifts }
import ./hits { Band, height_of }
import ./record { Event, is_placed }

pub data Audit {
  // Kept samples whose values or shifts differ from the originals'. Any at all means a fault, or
  // the wrong event.
  wrong: Size = 0,
  // Samples that were left out though their heights are beyond the threshold, on either side. They
  // come from lost groups, or from the direction that the polarity ignores.
  missed: Size = 0,
  // The furthest that a sample which was left out is from its baseline.
  largest_left_out: Size = 0,
}

// A core is given about this many samples to compare at a time.
const audited_at_once = 64 * 1024

pub fn compare(event: Event, samples: [u16]) -> Audit {
  require samples.size == event.channels() * event.ticks
  claim never panics
  claim (result.wrong == 0) == (event.is_from(samples) and event.has_shifts_of(samples))

  var shifts = Shifts.new(event.boards, event.channels(), event.ticks)
  if event.boards is not none {
    shifts.update(event.bands.map(band => band.baseline), samples)
  }

  width = audited_at_once.ceil_div(event.ticks)
  parts = parallel.filled_by(event.channels().ceil_div(width), index => {
    compare_channels(
      event,
      samples,
      shifts,
      index * width,
      min((index + 1) * width, event.channels()),
    )
  })

  var found = Audit {}
  for index, part in parts {
    invariant max(found.wrong, found.missed) <= index * width * event.ticks
    invariant (found.wrong == 0) == every number, stretch in event.stretches {
      if stretch.channel < index * width { is_right(event, number, samples) }
    }

    found.wrong += part.wrong
    found.missed += part.missed
    found.largest_left_out = max(found.largest_left_out, part.largest_left_out)
  }

  found
}

fn compare_channels(event: Event, samples: [u16], shifts: Shifts, first: Size, end: Size) -> Audit {
  proved require samples.size == event.channels() * event.ticks, first <= end <= event.channels()
  proved require shifts.boards == event.boards, shifts.are_of(event.readout(samples))
  proved require shifts.channels == event.channels(), shifts.ticks == event.ticks
  claim never panics
  claim max(result.wrong, result.missed) <= (end - first) * event.ticks
  claim (result.wrong == 0) == every number, stretch in event.stretches {
    if first <= stretch.channel < end { is_right(event, number, samples) }
  }

  stretches = event.stretches[..]
  var found = Audit {}, next = stretches.partition_point(stretch => stretch.channel < first)
  spec skipped = next
  for channel in first..end {
    invariant (found.wrong == 0)
      == every number in skipped..next { is_right(event, number, samples) }
    invariant every number in skipped..next { first <= stretches[number].channel < channel }
    invariant skipped <= next <= stretches.size
      and every later in stretches[next..] { later.channel >= channel }
    invariant max(found.wrong, found.missed) <= (channel - first) * event.ticks

    (waveform, band) = (samples.chunk(channel, event.ticks), event.bands[channel])
    own_shifts = shifts.of(channel)
    var tick = 0
    while stretches.get(next) is some(stretch) and stretch.channel == channel {
      // The stretches that are left start no earlier than `tick`.
      invariant every later in stretches[next..] {
        later.channel > channel or (later.channel == channel and later.tick >= tick)
      }

      invariant max(found.wrong, found.missed) <= (channel - first) * event.ticks + tick
      invariant skipped <= next <= stretches.size and 0 <= tick <= event.ticks
      invariant every number in skipped..next { first <= stretches[number].channel <= channel }
      invariant (found.wrong == 0)
        == every number in skipped..next { is_right(event, number, samples) }

      found.add_left_out(waveform, own_shifts, tick, stretch.tick, band)
      found.wrong += count_wrong(event, next, waveform, own_shifts, proof_only(samples))
      tick = stretch.end()
      next += 1
    }

    found.add_left_out(waveform, own_shifts, tick, waveform.size, band)
  }

  found
}

// Returns how many samples of stretch number `index` differ from its channel's true ones.
inline fn count_wrong(
  event: Event,
  index: Size,
  waveform: [u16],
  shifts: [i8],
  samples: ProofOnly<List<u16>>,
) -> Size {
  proved require index < event.stretches.size, samples.size == event.channels() * event.ticks
  spec channel = event.stretches[index].channel
  proved require waveform == hits.waveform_of(channel, event.ticks, samples)
  proved require if event.boards is not none {
    shifts.size == event.ticks and every tick, shift in shifts {
      shift == event.readout(samples).shift(event.boards, channel, tick)
    }
  }

  claim never panics
  claim result <= event.stretches[index].samples.size
  claim (result == 0) == is_right(event, index, samples)

  stretch = event.stretches[index]
  originals = waveform[stretch.tick..stretch.end()]
  if event.boards is none { return count_differences(stretch.samples, originals) }

  (kept_shifts, true_shifts) = (event.shifts_of(index), shifts[stretch.tick..stretch.end()])
  count_shifted_differences(stretch.samples, kept_shifts, originals, true_shifts)
}

inline fn count_differences(kept: [u16], originals: [u16]) -> Size {
  require kept.size == originals.size
  claim result <= kept.size and (result == 0) == (kept == originals)

  var count: Size = 0
  for k, sample in kept { count += Int(sample != originals[k]) }
  count
}

inline fn count_shifted_differences(
  kept: [u16],
  shifts: [i8],
  originals: [u16],
  true_shifts: [i8],
) -> Size {
  require kept.size == shifts.size == originals.size == true_shifts.size
  claim result <= kept.size and (result == 0) == (kept == originals and shifts == true_shifts)

  var count: Size = 0
  for k, sample in kept {
    count += Int((sample != originals[k]) | (shifts[k] != true_shifts[k]))
  }

  count
}

// Counts the ticks `start..end` of a waveform, which has no shifts if there are no boards.
simd fn Audit.add_left_out(
  edit self,
  waveform: [u16],
  shifts: [i8],
  start: Size,
  end: Size,
  band: Band,
) {
  proved require start <= end <= waveform.size, shifts.size == 0 or shifts.size == waveform.size
  claim @missed <= old @missed + end - start

  samples = waveform[start..end]
  var missed = 0, largest = u16(0)
  if shifts.is_empty() {
    for sample in samples {
      missed += Int(distance(sample, band.baseline) > band.threshold)
      largest = max(largest, distance(sample, band.baseline))
    }
  } else {
    for k, shift in shifts[start..end] {
      missed += Int(height_of(samples[k], band.baseline, shift).abs() > band.threshold)
      largest = max(largest, distance(samples[k], band.baseline))
    }
  }

  @missed += missed
  @largest_left_out = max(@largest_left_out, Int(largest))
}

inline fn distance(sample: u16, baseline: u16) -> u16 {
  max(sample, baseline) - min(sample, baseline)
}

// Whether stretch number `index` has the values and the shifts of these samples.
spec fn is_right(event: Event, index: Int, samples: [u16]) -> Bool {
  event.stretches.get(index) is some(stretch)
    and is_placed(stretch, event.ticks, samples)
    and event.has_true_shifts(index, event.readout(samples))
}
