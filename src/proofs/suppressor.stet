// Lemmas and invariants for suppressor.stet and its stages. Nothing here is compiled.
part of suppressor

proof fn surveys_are_apart(suppressor: Suppressor, source: Source, crosses_channels: Bool) {
  spec (sections, surveys) = (suppressor.sections, suppressor.surveys)

  require source.ticks == suppressor.settings.ticks
  require every index, survey in surveys {
    sections[index].has_pieces(survey.pieces, suppressor.bodies[index], source)
      and survey.crosses_channels == crosses_channels
  }

  claim budget.are_surveys(surveys, crosses_channels)

  prove every j in 0..sections.size {
    every i in 0..j { sections[i].end + j - i - 1 <= sections[j].first }
  }

  prove every count in 1..surveys.size + 1 {
    surveys[..count].sum(survey => sample_count(survey.pieces))
      <= sections[count - 1].end * source.ticks
  }
}

// The runs of the first `count` sections, one after another, are in order too.
proof fn joins_bodies(suppressor: Suppressor, bodies: [List<u8>], samples: [u16], count: Int) {
  spec (sections, ticks) = (suppressor.sections, suppressor.settings.ticks)

  require 0 <= count <= sections.size, bodies.size == sections.size
  require every index, part in sections { part.owns(bodies[index], ticks, samples) }

  spec end = min(count * suppressor.width, suppressor.settings.channels) * ticks
  spec all = joined(bodies[..count])
  claim holds(all, samples, ticks, 0, end) and all.size <= 9 * end
  claim positions(all) == bodies[..count].flat_map(body => positions(body))

  decreases count

  if count > 0 {
    (earlier, start) = (joined(bodies[..count - 1]), sections[count - 1].first * ticks)
    joins_bodies(suppressor, bodies, samples, count - 1)
    runs.holds_added(earlier, bodies[count - 1], samples, ticks, 0, start, start, end)
  }

  runs.holds_in_wider_range(all, samples, ticks, 0, end, 0, end)
}

proof fn counts_positions(suppressor: Suppressor, samples: [u16]) {
  spec (bodies, ticks) = (suppressor.bodies, suppressor.settings.ticks)

  require suppressor.has_encoded(samples)

  claim bodies.sum(body => positions(body).size) == positions(joined(bodies)).size <= samples.size

  joins_bodies(suppressor, bodies, samples, bodies.size)
  runs.holds_in_wider_range(joined(bodies), samples, ticks, 0, samples.size, 0, samples.size)
  sums_positions(bodies)
}

proof fn sums_positions(bodies: [List<u8>]) {
  claim bodies.sum(body => positions(body).size) == bodies.flat_map(body => positions(body)).size
  decreases bodies.size

  if bodies.size > 0 { sums_positions(bodies[..bodies.size - 1]) }
}

proof fn joins_parts(suppressor: Suppressor, bodies: [List<u8>], parts: [record.Part]) {
  spec (sections, settings) = (suppressor.sections, suppressor.settings)

  require parts.size == sections.size, bodies.size == sections.size
  require every part in sections { part.has_bands_of(settings, suppressor.levels) }
  require every index, part in parts {
    part.bands == sections[index].own_bands() and part.body == bodies[index]
  }

  claim parts.flat_map(part => part.bands) == suppressor.bands()
  claim parts.flat_map(part => part.body) == joined(bodies)

  prove every count in 0..parts.size + 1 {
    parts[..count].flat_map(part => part.bands)
      == suppressor.bands()[..min(count * suppressor.width, settings.channels)]
  }

  prove every count in 0..parts.size + 1 {
    parts[..count].flat_map(part => part.body) == joined(bodies[..count])
  }
}

proof fn joins_pieces(suppressor: Suppressor, source: Source, count: Int) {
  spec (sections, surveys, bodies) = (suppressor.sections, suppressor.surveys, suppressor.bodies)

  require 0 <= count <= sections.size
  require every index, survey in surveys {
    sections[index].has_pieces(survey.pieces, bodies[index], source)
  }

  spec pieces = surveys[..count].flat_map(survey => survey.pieces)
  claim every piece in pieces {
    piece.channel < suppressor.settings.channels and source.has_piece(piece)
  }

  claim runs_of(pieces) == joined(bodies[..count])

  decreases count

  if count > 0 { joins_pieces(suppressor, source, count - 1) }
}

proof fn covers_event(suppressor: Suppressor, bodies: [List<u8>]) {
  spec (sections, settings) = (suppressor.sections, suppressor.settings)

  require bodies.size == sections.size
  require every index, part in sections {
    positions(bodies[index]) == range_list(part.first * settings.ticks, part.end * settings.ticks)
  }

  claim bodies.flat_map(body => positions(body))
    == range_list(0, settings.channels * settings.ticks)

  prove every count in 0..bodies.size + 1 {
    bodies[..count].flat_map(body => positions(body))
      == range_list(0, min(count * suppressor.width, settings.channels) * settings.ticks)
  }
}

// Numbers in ascending order are known by which ones there are.
proof fn is_filter(numbers: [Int], from: Int, to: Int, is_chosen: fn(Int) -> Bool) {
  require is_ascending(numbers), every at in numbers { from <= at < to }
  require every at in from..to { numbers.has(at) == is_chosen(at) }
  claim numbers == range_list(from, to).filter(at => is_chosen(at))
  decreases max(to - from, 0)

  if from < to {
    is_filter(
      if is_chosen(to - 1) { numbers[..numbers.size - 1] } else { numbers },
      from,
      to - 1,
      is_chosen,
    )
  }
}

spec fn wanted_in(suppressor: Suppressor, samples: [u16], from: Int, to: Int) -> List<Int> {
  range_list(from, to).filter(
    at => is_wanted(at, suppressor.settings, samples, suppressor.bands(), suppressor.shifts)
  )
}

proof fn section_stores_wanted(suppressor: Suppressor, samples: [u16], index: Int) {
  require suppressor.has_encoded(samples), 0 <= index < suppressor.sections.size

  spec (part, body) = (suppressor.sections[index], suppressor.bodies[index])
  spec (settings, bands) = (suppressor.settings, suppressor.bands())
  spec (from, to) = (part.first * settings.ticks, part.end * settings.ticks)
  claim positions(body) == wanted_in(suppressor, samples, from, to)

  runs.holds_in_wider_range(body, samples, settings.ticks, from, to, from, to)
  prove every at in from..to {
    positions(body).has(at) == is_wanted(at, settings, samples, bands, suppressor.shifts)
  } by {
    part.sees_enough(settings, samples, suppressor.levels, bands, suppressor.shifts, at)
  }

  is_filter(
    positions(body),
    from,
    to,
    at => is_wanted(at, settings, samples, bands, suppressor.shifts),
  )
}

proof fn sections_store_wanted(suppressor: Suppressor, samples: [u16], count: Int) {
  require suppressor.has_encoded(samples), 0 <= count <= suppressor.sections.size

  spec settings = suppressor.settings
  spec end = min(count * suppressor.width, settings.channels) * settings.ticks
  claim suppressor.bodies[..count].flat_map(body => positions(body))
    == wanted_in(suppressor, samples, 0, end)

  decreases count

  if count > 0 {
    start = suppressor.sections[count - 1].first * settings.ticks
    sections_store_wanted(suppressor, samples, count - 1)
    section_stores_wanted(suppressor, samples, count - 1)
    range_list_join(0, start, end)
  }
}

// Whether a section has found the channel to be a suspect.
spec fn Suppressor.has_found(self, channel: Size) -> Bool {
  any part in @sections { part.suspects.has(channel) }
}

// Between them, the sections have just the wanted samples, and have found just the suspects.
proof fn joins_sections(suppressor: Suppressor, samples: [u16]) {
  spec (sections, settings) = (suppressor.sections, suppressor.settings)
  spec wanted = suppressor.wanted(samples)

  require suppressor.has_encoded(samples)
  require every index, part in sections {
    part.lists_suspects(
      suppressor.bodies[index],
      settings,
      samples,
      suppressor.shifts,
      suppressor.is_calibrated,
    )
  }

  claim positions(joined(suppressor.bodies)) == wanted by {
    joins_bodies(suppressor, suppressor.bodies, samples, sections.size)
    sections_store_wanted(suppressor, samples, sections.size)
  }

  claim every channel: Size {
    suppressor.has_found(channel) == suppressor.has_suspect(channel, samples, wanted)
  } by {
    if 0 <= channel < settings.channels {
      index = channel / suppressor.width
      section_finds_suspects(suppressor, samples, index, channel)
    }
  }
}

proof fn section_finds_suspects(suppressor: Suppressor, samples: [u16], index: Int, channel: Size) {
  require suppressor.has_encoded(samples), 0 <= index < suppressor.sections.size

  spec (part, body) = (suppressor.sections[index], suppressor.bodies[index])
  spec (settings, wanted) = (suppressor.settings, suppressor.wanted(samples))

  require part.lists_suspects(body, settings, samples, suppressor.shifts, suppressor.is_calibrated)
  require part.first <= channel < part.end

  claim part.suspects.has(channel) == suppressor.has_suspect(channel, samples, wanted)

  prove every tick in 0..settings.ticks {
    at = channel * settings.ticks + tick
    positions(body).has(at) == wanted.has(at)
  } by {
    at = channel * settings.ticks + tick
    part.sees_enough(
      settings,
      samples,
      suppressor.levels,
      suppressor.bands(),
      suppressor.shifts,
      at,
    )
    prove range_list(0, samples.size)[at] == at
  }
}

// A channel that lost nothing to the budget has all of its wanted samples.
proof fn trimming_changes_no_suspect(
  suppressor: Suppressor,
  samples: [u16],
  kept: [Int],
  dropped: Loss,
  channel: Size,
) {
  spec wanted = suppressor.wanted(samples)

  require account.is_loss_recorded(suppressor.source(samples), wanted, kept, dropped)
  require not dropped.channels.has(channel)

  claim suppressor.has_suspect(channel, samples, wanted)
    == suppressor.has_suspect(channel, samples, kept)

  prove every tick in 0..suppressor.settings.ticks {
    at = channel * suppressor.settings.ticks + tick
    wanted.has(at) == kept.has(at)
  }
}

// What `suppress` claims of its record follows from what its stages do.
proof fn keeps_main_rules(
  suppressor: Suppressor,
  number: u64,
  samples: [u16],
  dropped: Loss,
  loss: Loss,
  bytes: [u8],
) {
  spec (settings, wanted) = (suppressor.settings, suppressor.wanted(samples))
  spec contents = suppressor.contents(number, suppressor.bodies, loss)

  require bytes.size <= Size.max_items(), samples.size == settings.channels * settings.ticks
  require contents.is_in(bytes), contents.is_from(samples), suppressor.has_shifts_of(samples)
  require suppressor.accounts_for(samples, wanted, positions(contents.body), dropped)
  require suppressor.adds_suspects(samples, wanted, dropped, loss)

  claim suppressor.describes(read(bytes), number) and read(bytes).is_from(samples)
  claim is_ascending(read(bytes).positions()) and read(bytes).has_shifts_of(samples)
  claim keeps_large_pulses(settings, read(bytes), samples)
  claim if suppressor.is_calibrated and settings.polarity is not :both and settings.boards is none {
    keeps_pulses_from_median(settings, read(bytes), samples)
  }

  claim suppressor.accounts_for(samples, wanted, read(bytes).positions(), dropped)
  claim suppressor.adds_suspects(samples, read(bytes).positions(), dropped, read(bytes).loss)
  claim every channel in settings.muted {
    read(bytes).bands[channel].threshold == thresholds.muted_threshold
  }

  claim every at in read(bytes).positions() { is_near_unmuted(settings, at / settings.ticks) }
  claim if settings.polarity is :both {
    is_within(settings.max_threshold, read(bytes), read(bytes).expand(), samples)
  }

  runs.holds_in_wider_range(
    contents.body,
    samples,
    settings.ticks,
    0,
    samples.size,
    0,
    samples.size,
  )
  reads_back(suppressor, number, samples, dropped, loss, bytes)
  event = read(bytes)
  reads_shifts(suppressor, number, suppressor.bodies, samples, loss, event)
  keeps_only_near_unmuted(suppressor, number, samples, dropped, event)
  hides_no_large_pulse(suppressor, number, samples, dropped, event)
  if settings.polarity is :both {
    stays_within_ceiling(suppressor, number, samples, dropped, event)
  } else if suppressor.is_calibrated and settings.boards is none {
    drift_hides_no_large_pulse(suppressor, number, samples, dropped, event)
  }
}

proof fn reads_back(
  suppressor: Suppressor,
  number: u64,
  samples: [u16],
  dropped: Loss,
  loss: Loss,
  bytes: [u8],
) {
  spec contents = suppressor.contents(number, suppressor.bodies, loss)
  spec wanted = suppressor.wanted(samples)

  require max(bytes.size, samples.size) <= Size.max_items()
  require contents.is_in(bytes), contents.is_from(samples)
  require suppressor.accounts_for(samples, wanted, positions(contents.body), dropped)
  require suppressor.adds_suspects(samples, wanted, dropped, loss)

  claim contents.is_read_as(read(bytes)) and read(bytes).is_from(samples)
  claim suppressor.accounts_for(samples, wanted, read(bytes).positions(), dropped)
  claim suppressor.adds_suspects(samples, read(bytes).positions(), dropped, read(bytes).loss)

  kept = positions(contents.body)
  prove every channel: Size {
    loss.channels.has(channel)
      == (dropped.channels.has(channel) or suppressor.has_suspect(channel, samples, kept))
  } by {
    if not dropped.channels.has(channel) {
      trimming_changes_no_suspect(suppressor, samples, kept, dropped, channel)
    }
  }
}

// A hit is wanted, so it's kept unless its channel lost samples. Any other sample is within the
// ceiling of its baseline, or else it's on a muted channel, which is then in the loss.
proof fn stays_within_ceiling(
  suppressor: Suppressor,
  number: u64,
  samples: [u16],
  dropped: Loss,
  event: Event,
) {
  spec settings = suppressor.settings
  spec wanted = suppressor.wanted(samples)

  require settings.polarity is :both, samples.size == settings.channels * settings.ticks
  require suppressor.describes(event, number), event.is_from(samples)
  require suppressor.accounts_for(samples, wanted, event.positions(), dropped)
  require suppressor.adds_suspects(samples, event.positions(), dropped, event.loss)

  claim is_within(settings.max_threshold, event, event.expand(), samples)

  expanded = event.expand()
  prove every at in event.positions() {
    any stretch in event.stretches { record.covers(stretch, event.ticks, at) }
  }

  prove every at, sample in samples {
    (any channel in event.loss.channels { at / event.ticks == channel })
      or -settings.max_threshold <= expanded[at] - sample <= settings.max_threshold
  } by {
    if event.stretches.any(stretch => record.covers(stretch, event.ticks, at)) {
      // It was kept.
      prove expanded[at] == sample
    } else if settings.muted.has(at / event.ticks) {
      lost_spark_makes_suspect(suppressor, samples, event.positions(), at)
    } else if suppressor.source(samples).is_hit(at) {
      // It's wanted and wasn't kept, so its channel is in the loss.
      whole_event.hit_is_wanted(at, settings, samples, suppressor.bands(), suppressor.shifts)
      prove range_list(0, samples.size)[at] == at
      prove wanted.has(at) and not event.positions().has(at)
    }
  }
}

proof fn reads_shifts(
  suppressor: Suppressor,
  number: u64,
  bodies: [List<u8>],
  samples: [u16],
  loss: Loss,
  event: Event,
) {
  spec contents = suppressor.contents(number, bodies, loss)

  require suppressor.has_shifts_of(samples), contents.is_read_as(event)

  claim event.has_shifts_of(samples)

  record.reads_shifts(contents, event, suppressor.shifts, samples)
}

// No shift is over `max_shift`, so such a sample is a hit.
proof fn hides_no_large_pulse(
  suppressor: Suppressor,
  number: u64,
  samples: [u16],
  dropped: Loss,
  event: Event,
) {
  spec settings = suppressor.settings
  spec wanted = suppressor.wanted(samples)

  require samples.size == settings.channels * settings.ticks, suppressor.describes(event, number)
  require suppressor.accounts_for(samples, wanted, event.positions(), dropped)
  require suppressor.adds_suspects(samples, event.positions(), dropped, event.loss)

  claim keeps_large_pulses(settings, event, samples)

  prove every at in 0..samples.size {
    at / event.ticks < event.bands.size
      and if suppressor.source(samples).is_hit(at) { wanted.has(at) }
  } by {
    if suppressor.source(samples).is_hit(at) {
      whole_event.hit_is_wanted(at, settings, samples, suppressor.bands(), suppressor.shifts)
      prove range_list(0, samples.size)[at] == at
    }
  }

  prove every at, sample in samples {
    if is_spark(at / event.ticks, settings, sample, event.bands[at / event.ticks].baseline) {
      event.positions().has(at) or event.loss.channels.has(at / event.ticks)
    }
  } by {
    lost_spark_makes_suspect(suppressor, samples, event.positions(), at)
  }

  prove every channel, band in event.bands {
    if settings.muted.has(channel) {
      band.threshold == thresholds.muted_threshold
    } else {
      band.threshold <= settings.max_threshold
    }
  }
}

// A channel that isn't listed isn't adrift, so its median is at most a threshold the wrong side of
// its baseline. A sample that's over two thresholds from there is a hit.
proof fn drift_hides_no_large_pulse(
  suppressor: Suppressor,
  number: u64,
  samples: [u16],
  dropped: Loss,
  event: Event,
) {
  spec settings = suppressor.settings

  require suppressor.is_calibrated, settings.polarity is not :both, settings.boards is none
  require samples.size == settings.channels * settings.ticks, suppressor.describes(event, number)
  require keeps_large_pulses(settings, event, samples)
  require suppressor.adds_suspects(samples, event.positions(), dropped, event.loss)

  claim keeps_pulses_from_median(settings, event, samples)

  prove every channel, band in event.bands {
    median = levels.baseline_of(hits.waveform_of(channel, event.ticks, samples))
    settings.muted.has(channel)
      or event.loss.channels.has(channel)
      or not hits.is_ignored(median - band.baseline, band.threshold, settings.polarity)
  } by {
    if not settings.muted.has(channel) and not event.loss.channels.has(channel) {
      waveform = hits.waveform_of(channel, event.ticks, samples)
      levels.median_is_not_ignored(waveform, band, settings.polarity)
    }
  }
}

proof fn lost_spark_makes_suspect(suppressor: Suppressor, samples: [u16], kept: [Int], at: Int) {
  spec settings = suppressor.settings
  spec channel = at / settings.ticks

  require 0 <= at < samples.size == settings.channels * settings.ticks

  claim suppressor.bands().get(channel) is some(band)
    and if is_spark(channel, settings, samples[at], band.baseline) {
      kept.has(at) or suppressor.has_suspect(channel, samples, kept)
    }
}

proof fn keeps_only_near_unmuted(
  suppressor: Suppressor,
  number: u64,
  samples: [u16],
  dropped: Loss,
  event: Event,
) {
  spec settings = suppressor.settings

  require suppressor.describes(event, number)
  require suppressor.accounts_for(samples, suppressor.wanted(samples), event.positions(), dropped)

  claim every channel in settings.muted {
    event.bands[channel].threshold == thresholds.muted_threshold
  }

  claim every at in event.positions() { is_near_unmuted(settings, at / event.ticks) }
}

proof fn have_same_shifts(one: Suppressor, other: Suppressor, samples: [u16], channel: Int) {
  require identical(other.settings, Settings { ..one.settings, muted: other.settings.muted })
  require one.readout(samples).baselines == other.readout(samples).baselines
  require one.has_shifts_of(samples), other.has_shifts_of(samples)
  require 0 <= channel < one.settings.channels

  claim one.shifts.row(channel) == other.shifts.row(channel)

  prove every tick in 0..one.settings.ticks {
    one.shifts.at(channel, tick) == other.shifts.at(channel, tick)
  }
}
