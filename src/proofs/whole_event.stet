// Lemmas for whole_event.stet. Nothing here is compiled.
part of whole_event

pub proof fn hit_is_wanted(
  position: Int,
  settings: Settings,
  samples: [u16],
  bands: [Band],
  shifts: Shifts,
) {
  spec (channel, tick) = (position / settings.ticks, position % settings.ticks)

  require 0 <= position < samples.size, samples.size == bands.size * settings.ticks
  require not settings.muted.has(channel)
  require channel < bands.size,
    hits.is_hit(samples[position], shifts.at(channel, tick), bands[channel], trigger_of(settings))

  claim is_wanted(position, settings, samples, bands, shifts)
}

pub proof fn sums_strength(source: Source, kept: [u16], shifts: [i8], channel: Int, start: Int) {
  spec from = channel * source.ticks + start

  require 0 <= channel < source.bands.size, 0 <= start, start + kept.size <= source.ticks
  require every k, sample in kept { source.samples.get(from + k) == sample }
  require every k in 0..kept.size {
    (shifts.get(k) else 0) == source.shifts.at(channel, start + k)
  }

  spec band = source.bands[channel]
  claim source.strength_of(range_list(from, from + kept.size))
    == if source.muted.has(channel) {
      0
    } else {
      hits.total_strength(kept, shifts, band, source.trigger)
    }

  decreases kept.size

  if kept.size > 0 {
    sums_strength(source, kept[..kept.size - 1], shifts, channel, start)
  }
}
