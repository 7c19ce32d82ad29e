// Lemmas and invariants for section.stet. Nothing here is compiled.
part of section

// Whether the mask has just the windows of the hits in the first `rows` scanned channels.
spec fn has_windows(
  marks: Mask,
  first: Int,
  rows: Int,
  bands: [Band],
  settings: Settings,
  scanned: [u16],
  shifts: Shifts,
) -> Bool {
  every at in 0..marks.size {
    (row, tick) = (at / settings.ticks, at % settings.ticks)
    marks.has(at)
      == (row < rows
        and not settings.muted.has(first + row)
        and bands.get(row) is some(band)
        and is_in_window(
          tick,
          waveform_of(row, settings.ticks, scanned),
          shifts.row(first + row),
          band,
          trigger_of(settings),
        ))
  }
}

proof fn scanned_waveform(first: Int, rows: Int, ticks: Int, samples: [u16]) {
  require first >= 0, rows >= 0, ticks > 0, (first + rows) * ticks <= samples.size
  claim every row in 0..rows {
    waveform_of(row, ticks, samples[first * ticks..(first + rows) * ticks])
      == waveform_of(first + row, ticks, samples)
  }
}

proof fn near_is_wanted(
  windows: Mask,
  first: Int,
  bands: [Band],
  position: Int,
  settings: Settings,
  samples: [u16],
  shifts: Shifts,
) {
  spec ticks = settings.ticks
  spec origin = first * ticks

  require first >= 0,
    origin + bands.size * ticks <= samples.size,
    windows.size == bands.size * ticks
  require has_windows(
    windows,
    first,
    bands.size,
    bands,
    settings,
    samples[origin..origin + bands.size * ticks],
    shifts,
  )
  require origin <= position

  claim windows.has_near(position - origin, ticks, settings.neighbors)
    == is_wanted_by(first, bands, position, settings, samples, shifts)

  tick = position % ticks
  prove every row, band in bands {
    windows.has(row * ticks + tick)
      == (not settings.muted.has(first + row)
        and is_in_window(
          tick,
          waveform_of(first + row, ticks, samples),
          shifts.row(first + row),
          band,
          trigger_of(settings),
        ))
  }
}

// Whether it writes a channel that's muted, and that has an unmarked sample beyond the ceiling.
spec fn Section.writes_lost_spark(
  self,
  channel: Int,
  settings: Settings,
  samples: [u16],
  marks: Mask,
) -> Bool {
  row = channel - @first_scanned
  @first <= channel < @end
    and settings.muted.has(channel)
    and suspects.is_unmarked_beyond(
      waveform_of(channel, settings.ticks, samples),
      @bands[row].baseline,
      settings.max_threshold,
      marks,
      row * settings.ticks,
    )
}

// Whether it writes a channel that's adrift.
spec fn Section.writes_adrift(
  self,
  channel: Int,
  settings: Settings,
  scanned: [u16],
  shifts: Shifts,
) -> Bool {
  row = channel - @first_scanned
  @first <= channel < @end
    and is_adrift(channel, settings, waveform_of(row, settings.ticks, scanned), @bands[row], shifts)
}

proof fn finds_suspects(
  part: Section,
  body: [u8],
  settings: Settings,
  samples: [u16],
  shifts: Shifts,
  is_calibrated: Bool,
  marks: Mask,
) {
  spec ticks = settings.ticks
  spec origin = part.first_scanned * ticks

  require part.can_scan(ticks, samples)
  require every channel: Size {
    part.suspects.has(channel)
      == if settings.polarity is :both {
        part.writes_lost_spark(channel, settings, samples, marks)
      } else {
        is_calibrated
          and part.writes_adrift(
            channel,
            settings,
            samples[origin..origin + part.bands.size * ticks],
            shifts,
          )
      }
  }

  require every at in part.first * ticks..part.end * ticks {
    positions(body).has(at) == marks.has(at - origin)
  }

  claim part.lists_suspects(body, settings, samples, shifts, is_calibrated)
}

// Whether the first `rows` scanned channels have the bands and levels of their waveforms.
spec fn Section.has_measured(
  self,
  rows: Int,
  settings: Settings,
  scanned: [u16],
  own_levels: [Level],
) -> Bool {
  (every row, band in @bands {
    row >= rows
      or is_band_of(band, settings, waveform_of(row, settings.ticks, scanned), @is_muted[row])
  })
    and every k, level in own_levels {
      row = @first - @first_scanned + k
      row >= rows or is_level_of(level, waveform_of(row, settings.ticks, scanned))
    }
}

// A band depends only on its channel's waveform, whichever section measured it.
pub proof fn Section.agrees_with_levels(
  self,
  settings: Settings,
  samples: [u16],
  all_levels: [Level],
) {
  require @suits(settings), @is_measured(settings, samples)
  require all_levels.size == settings.channels, are_levels(all_levels, 0, settings.ticks, samples)
  claim @has_bands_of(settings, all_levels)
}

// The channels that a section scans are enough to say what's wanted in its own.
pub proof fn Section.sees_enough(
  self,
  settings: Settings,
  samples: [u16],
  all_levels: [Level],
  bands: [Band],
  shifts: Shifts,
  position: Int,
) {
  require @suits(settings),
    @has_bands_of(settings, all_levels),
    all_levels.size == settings.channels
  require are_bands(bands, settings, all_levels),
    @first * settings.ticks <= position < @end * settings.ticks
  claim @wants(position, settings, samples, shifts)
    == is_wanted(position, settings, samples, bands, shifts)
}
