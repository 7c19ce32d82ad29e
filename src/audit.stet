// Compares a suppressed event with the samples that it came from.
import parallel
import ./boards { Shifts }
import ./hits { Band, height_of }
import ./record { Event, is_placed }

pub data Audit {
  // Kept samples whose values or shifts differ from the originals'. Any at all means a fault, or
  // the wrong event.
  wrong: Size = 0,
  // Samples that were left out though their heights are beyond the threshold, on either side. They
  // come from lost groups, or from the direction that the polarity ignores.
  missed: Size = 0,
  // The furthest that a sample which was left out is from its baseline.
  largest_left_out: Size = 0,
}

pub fn compare(event: Event, samples: [u16]) -> Audit {
  require samples.size == event.channels() * event.ticks
  claim never panics
  claim (result.wrong == 0)
    == every stretch in event.stretches { is_placed(stretch, event.ticks, samples) }

  var shifts = Shifts.new(event.boards, event.channels(), event.ticks)
  if event.boards is not none {
    shifts.update(event.bands.map(band => band.baseline), samples)
  }

  width = record.part_samples.ceil_div(event.ticks)
  parts = parallel.filled_by(event.channels().ceil_div(width), index => {
    compare_channels(
      event,
      samples,
      shifts,
      index * width,
      min((index + 1) * width, event.channels()),
    )
  })

  var found = Audit {}
  for index, part in parts {
    invariant max(found.wrong, found.missed) <= index * width * event.ticks
    invariant (found.wrong == 0) == every stretch in event.stretches {
      if stretch.channel < index * width { is_placed(stretch, event.ticks, samples) }
    }

    found.wrong += part.wrong
    found.missed += part.missed
    found.largest_left_out = max(found.largest_left_out, part.largest_left_out)
  }

  found
}

fn compare_channels(event: Event, samples: [u16], shifts: Shifts, first: Size, end: Size) -> Audit {
  proved require samples.size == event.channels() * event.ticks, first <= end <= event.channels()
  claim never panics
  claim max(result.wrong, result.missed) <= (end - first) * event.ticks
  claim (result.wrong == 0) == every stretch in event.stretches {
    if first <= stretch.channel < end { is_placed(stretch, event.ticks, samples) }
  }

  stretches = event.stretches[..]
  var found = Audit {}, next = stretches.partition_point(stretch => stretch.channel < first)
  for channel in first..end {
    invariant next <= stretches.size
      and every later in stretches[next..] { later.channel >= channel }
    invariant max(found.wrong, found.missed) <= (channel - first) * event.ticks

    (waveform, band) = (samples.chunk(channel, event.ticks), event.bands[channel])
    own_shifts = shifts.of(channel)
    var tick = 0
    while stretches.get(next) is some(stretch) and stretch.channel == channel {
      // The stretches that are left start no earlier than `tick`.
      invariant every later in stretches[next..] {
        later.channel > channel or (later.channel == channel and later.tick >= tick)
      }

      invariant max(found.wrong, found.missed) <= (channel - first) * event.ticks + tick
      invariant (found.wrong == 0)
        == every earlier in stretches[..next] { is_placed(earlier, event.ticks, samples) }

      found.add_left_out(waveform, own_shifts, tick, stretch.tick, band)
      originals = waveform[stretch.tick..stretch.end()]
      found.wrong += if event.boards is none {
        count_differences(stretch.samples, originals)
      } else {
        true_shifts = own_shifts[stretch.tick..stretch.end()]
        count_shifted_differences(stretch.samples, event.shifts_of(next), originals, true_shifts)
      }

      tick = stretch.end()
      next += 1
    }

    found.add_left_out(waveform, own_shifts, tick, waveform.size, band)
  }

  found
}

inline fn count_differences(kept: [u16], originals: [u16]) -> Size {
  require kept.size == originals.size
  claim result <= kept.size and (result == 0) == (kept == originals)

  var count: Size = 0
  for k, sample in kept { count += Int(sample != originals[k]) }
  count
}

inline fn count_shifted_differences(
  kept: [u16],
  shifts: [i8],
  originals: [u16],
  true_shifts: [i8],
) -> Size {
  var count: Size = 0
  for k, sample in kept {
    count += Int((sample != originals[k]) | (shifts[k] != true_shifts[k]))
  }

  count
}

// Counts the ticks `start..end` of a waveform, which has no shifts if there are no boards.
simd fn Audit.add_left_out(
  edit self,
  waveform: [u16],
  shifts: [i8],
  start: Size,
  end: Size,
  band: Band,
) {
  claim @missed <= old @missed + end - start

  samples = waveform[start..end]
  var missed = 0, largest = u16(0)
  if shifts.is_empty() {
    for sample in samples {
      missed += Int(distance(sample, band.baseline) > band.threshold)
      largest = max(largest, distance(sample, band.baseline))
    }
  } else {
    for k, shift in shifts[start..end] {
      missed += Int(height_of(samples[k], band.baseline, shift).abs() > band.threshold)
      largest = max(largest, distance(samples[k], band.baseline))
    }
  }

  @missed += missed
  @largest_left_out = max(@largest_left_out, Int(largest))
}

inline fn distance(sample: u16, baseline: u16) -> u16 {
  max(sample, baseline) - min(sample, baseline)
}
