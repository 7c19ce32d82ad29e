part of quiet

proof fn surveys_are_apart(suppressor: Suppressor, source: Source, crosses_channels: Bool) {
  spec (sections, surveys) = (suppressor.sections, suppressor.surveys)

  require source.ticks == suppressor.settings.ticks
  require every index, survey in surveys {
    sections[index].has_pieces(survey.pieces, suppressor.bodies[index], source)
      and survey.crosses_channels == crosses_channels
  }

  claim budget.are_surveys(surveys, crosses_channels)

  prove every j in 0..sections.size {
    every i in 0..j { sections[i].end + j - i - 1 <= sections[j].first }
  }

  prove every count in 1..surveys.size + 1 {
    surveys[..count].sum(survey => sample_count(survey.pieces))
      <= sections[count - 1].end * source.ticks
  }
}
