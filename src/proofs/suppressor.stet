part of quiet

proof fn surveys_are_apart(suppressor: Suppressor, source: Source, crosses_channels: Bool) {
  spec (sections, surveys) = (suppressor.sections, suppressor.surveys)

  require source.ticks == suppressor.settings.ticks
  require every index, survey in surveys {
    sections[index].has_pieces(survey.pieces, suppressor.bodies[index], source)
      and survey.crosses_channels == crosses_channels
  }

  claim budget.are_surveys(surveys, crosses_channels)

  prove every j in 0..sections.size {
    every i in 0..j { sections[i].end + j - i - 1 <= sections[j].first }
  }

  prove every count in 1..surveys.size + 1 {
    surveys[..count].sum(survey => sample_count(survey.pieces))
      <= sections[count - 1].end * source.ticks
  }
}

// The runs of the first `count` sections, one after another, are in order too.
proof fn joins_bodies(suppressor: Suppressor, bodies: [List<u8>], samples: [u16], count: Int) {
  spec (sections, ticks) = (suppressor.sections, suppressor.settings.ticks)

  require 0 <= count <= sections.size, bodies.size == sections.size
  require every index, part in sections { part.owns(bodies[index], ticks, samples) }

  spec end = min(count * suppressor.width, suppressor.settings.channels) * ticks
  spec all = joined(bodies[..count])
  claim holds(all, samples, ticks, 0, end) and all.size <= 9 * end
  claim positions(all) == bodies[..count].flat_map(body => positions(body))

  decreases count

  if count > 0 {
    (earlier, start) = (joined(bodies[..count - 1]), sections[count - 1].first * ticks)
    joins_bodies(suppressor, bodies, samples, count - 1)
    prove all == earlier + bodies[count - 1]
    runs.holds_added(earlier, bodies[count - 1], samples, ticks, 0, start, start, end)
  }

  runs.holds_in_wider_range(all, samples, ticks, 0, end, 0, end)
}

proof fn joins_parts(suppressor: Suppressor, bodies: [List<u8>], parts: [record.Part]) {
  spec (sections, settings) = (suppressor.sections, suppressor.settings)

  require parts.size == sections.size, bodies.size == sections.size
  require every part in sections { part.has_bands_of(settings, suppressor.levels) }
  require every index, part in parts {
    part.bands == sections[index].own_bands() and part.body == bodies[index]
  }

  claim parts.flat_map(part => part.bands) == suppressor.bands()
  claim parts.flat_map(part => part.body) == joined(bodies)

  prove every index, part in sections {
    parts[index].bands == suppressor.bands()[part.first..part.end]
  }

  prove every count in 0..parts.size + 1 {
    parts[..count].flat_map(part => part.bands)
      == suppressor.bands()[..min(count * suppressor.width, settings.channels)]
  }

  prove every count in 0..parts.size + 1 {
    parts[..count].flat_map(part => part.body) == joined(bodies[..count])
  }
}

proof fn joins_pieces(suppressor: Suppressor, source: Source, count: Int) {
  spec (sections, surveys, bodies) = (suppressor.sections, suppressor.surveys, suppressor.bodies)

  require 0 <= count <= sections.size
  require every index, survey in surveys {
    sections[index].has_pieces(survey.pieces, bodies[index], source)
  }

  spec pieces = surveys[..count].flat_map(survey => survey.pieces)
  claim every piece in pieces {
    piece.channel < suppressor.settings.channels and source.has_piece(piece)
  }

  claim runs_of(pieces) == joined(bodies[..count])

  decreases count

  if count > 0 {
    joins_pieces(suppressor, source, count - 1)
    prove identical(
      pieces,
      surveys[..count - 1].flat_map(survey => survey.pieces) + surveys[count - 1].pieces,
    )
  }
}
