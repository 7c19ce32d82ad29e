// Compares a suppressed event with the samples that it came from.
import ./record { Event }

pub data Audit {
  // Kept samples that differ from the originals. Any at all means a fault, or the wrong event.
  wrong: Size = 0,
  // Samples that were left out though they're beyond the threshold, on either side. They come from
  // lost groups, or from the direction that the polarity ignores.
  missed: Size = 0,
  // The furthest that a sample which was left out is from its baseline.
  largest_left_out: Size = 0,
}

pub fn compare(event: Event, samples: [u16]) -> Audit {
  require samples.size == event.channels() * event.ticks

  var found = Audit {}, next: Size = 0
  for channel, band in event.bands {
    waveform = samples.chunk(channel, event.ticks)
    var tick = 0
    while event.stretches.get(next) is some(stretch) and stretch.channel == channel {
      found.add_left_out(waveform[tick..stretch.tick], band.baseline, band.threshold)
      for k, kept in stretch.samples { found.wrong += Int(kept != waveform[stretch.tick + k]) }
      tick = stretch.end()
      next += 1
    }

    found.add_left_out(waveform[tick..], band.baseline, band.threshold)
  }

  found
}

simd fn Audit.add_left_out(edit self, samples: [u16], baseline: u16, threshold: u16) {
  var missed = 0, largest = u16(0)
  for sample in samples {
    distance = max(sample, baseline) - min(sample, baseline)
    missed += Int(distance > threshold)
    largest = max(largest, distance)
  }

  @missed += missed
  @largest_left_out = max(@largest_left_out, Int(largest))
}
