// Compares a suppressed event with the samples that it came from.
import parallel
import ./hits { Band }
import ./record { Event }

pub data Audit {
  // Kept samples that differ from the originals. Any at all means a fault, or the wrong event.
  wrong: Size = 0,
  // Samples that were left out though they're beyond the threshold, on either side. They come from
  // lost groups, or from the direction that the polarity ignores.
  missed: Size = 0,
  // The furthest that a sample which was left out is from its baseline.
  largest_left_out: Size = 0,
}

pub fn compare(event: Event, samples: [u16]) -> Audit {
  require samples.size == event.channels() * event.ticks

  width = record.part_samples.ceil_div(event.ticks)
  parts = parallel.filled_by(event.channels().ceil_div(width), index => {
    compare_channels(event, samples, index * width, min((index + 1) * width, event.channels()))
  })

  var found = Audit {}
  for part in parts {
    found.wrong += part.wrong
    found.missed += part.missed
    found.largest_left_out = max(found.largest_left_out, part.largest_left_out)
  }

  found
}

fn compare_channels(event: Event, samples: [u16], first: Size, end: Size) -> Audit {
  stretches = record.stretches_in(event, first, end)
  var found = Audit {}, next: Size = 0
  for channel in first..end {
    (waveform, band) = (samples.chunk(channel, event.ticks), event.bands[channel])
    var tick = 0
    while stretches.get(next) is some(stretch) and stretch.channel == channel {
      found.add_left_out(waveform[tick..stretch.tick], band)
      for k, kept in stretch.samples { found.wrong += Int(kept != waveform[stretch.tick + k]) }
      tick = stretch.end()
      next += 1
    }

    found.add_left_out(waveform[tick..], band)
  }

  found
}

simd fn Audit.add_left_out(edit self, samples: [u16], band: Band) {
  var missed = 0, largest = u16(0)
  for sample in samples {
    distance = max(sample, band.baseline) - min(sample, band.baseline)
    missed += Int(distance > band.threshold)
    largest = max(largest, distance)
  }

  @missed += missed
  @largest_left_out = max(@largest_left_out, Int(largest))
}
