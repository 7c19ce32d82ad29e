// The stages of `suppress` and `calibrate`, in the order that an event goes through them.
part of suppressor

// Sets the levels, and each section's bands.
fn Suppressor.measure(edit self, samples: [u16]) {
  proved require samples.size == @settings.channels * @settings.ticks
  claim never panics
  claim are_levels(@levels, 0, @settings.ticks, samples)
  claim every part in @sections { part.has_bands_of(@settings, @levels) }

  (settings, width) = (@settings, @width)
  edit sections = @sections[..]
  edit all_levels = @levels[..]
  parallel.each_index(sections.size, index => {
    sections[index].calibrate(settings, samples, edit all_levels.chunk_up_to(index, width))
  })
}

// A section can't measure its own levels if there are boards, since a board can span sections.
fn Suppressor.measure_with_boards(edit self, samples: [u16]) {
  proved require @settings.boards is not none, samples.size == @settings.channels * @settings.ticks
  claim never panics
  claim @has_levels_of(samples) and @has_shifts_of(samples)
  claim every part in @sections { part.has_bands_of(@settings, @levels) }

  levels.update_with_boards(samples, edit @levels, edit @shifts)
  for edit part in @sections { part.set_bands(@settings, @levels) }
}

// Finds an event's shifts, and unless it's calibrated, the levels that they depend on.
fn Suppressor.find_shifts(edit self, samples: [u16]) {
  proved require @settings.boards is not none, samples.size == @settings.channels * @settings.ticks
  claim never panics
  claim @has_shifts_of(samples)
  claim if @is_calibrated { identical(@levels, old @levels) } else { @has_levels_of(samples) }
  claim every part in @sections { part.has_bands_of(@settings, @levels) }

  if @is_calibrated {
    @shifts.update(@levels.map(level => level.baseline), samples)
  } else {
    @measure_with_boards(samples)
  }
}

// Sets each section's body to the runs of its wanted samples, and has it find its suspects.
fn Suppressor.encode(edit self, samples: [u16]) {
  proved require samples.size == @settings.channels * @settings.ticks
  proved require if @settings.boards is not none {
    every part in @sections { part.has_bands_of(@settings, @levels) }
  }

  claim never panics
  claim if @is_calibrated or @settings.boards is not none {
    identical(@levels, old @levels)
  } else {
    are_levels(@levels, 0, @settings.ticks, samples)
  }

  claim @has_encoded(samples)
  claim every index, part in @sections {
    part.lists_suspects(@bodies[index], @settings, samples, @shifts, @is_calibrated)
  }

  (settings, width, is_calibrated) = (@settings, @width, @is_calibrated)
  spec has_levels = is_calibrated or settings.boards is not none
  shifts = @shifts
  edit bodies = @bodies[..]
  edit sections = @sections[..]
  edit all_levels = @levels[..]
  parallel.each_index(sections.size, index => {
    // No pass changes which channels a section has.
    invariant are_tiles(sections, width, settings)
    invariant every done in 0..index {
      sections[done].owns(bodies[done], settings.ticks, samples)
        and sections[done].stores_wanted(bodies[done], settings, samples, shifts)
        and sections[done].lists_suspects(bodies[done], settings, samples, shifts, is_calibrated)
    }

    invariant if has_levels {
      identical(all_levels, old @levels)
        and every part in sections { part.has_bands_of(settings, old @levels) }
    } else {
      are_levels(all_levels[..min(index * width, all_levels.size)], 0, settings.ticks, samples)
        and every part in sections[..index] { part.is_measured(settings, samples) }
    }

    edit own_levels = all_levels.chunk_up_to(index, width)
    sections[index].suppress(
      settings,
      samples,
      shifts,
      is_calibrated,
      edit own_levels,
      edit bodies[index],
    )
  })

  // A section's neighbors were measured by other sections too, which got the same bands.
  prove every part in sections { part.has_bands_of(settings, all_levels) } by {
    // Calibrated bands haven't changed, and measured ones depend only on their waveforms.
    if not has_levels { part.agrees_with_levels(settings, samples, all_levels) }
  }
}

// Whether each section's body has the runs of just its wanted samples.
spec fn Suppressor.has_encoded(self, samples: [u16]) -> Bool {
  samples.size == @settings.channels * @settings.ticks and every index, part in @sections {
    part.has_bands_of(@settings, @levels)
      and part.owns(@bodies[index], @settings.ticks, samples)
      and part.stores_wanted(@bodies[index], @settings, samples, @shifts)
  }
}

// Drops groups from the bodies until they fit in the budget, and returns what was dropped.
fn Suppressor.fit_budget(edit self, samples: ProofOnly<List<u16>>) -> Loss {
  proved require @has_encoded(samples)
  claim never panics
  claim @source(samples).size_of(joined(@bodies)) <= room_in(@settings)
  claim holds(joined(@bodies), samples, @settings.ticks, 0, samples.size)
  claim @accounts_for(samples, positions(joined(old @bodies)), positions(joined(@bodies)), result)
  claim every channel in result.channels { channel < @settings.channels }
  claim account.is_loss_needed(
    @source(samples),
    @settings.neighbors > 0,
    room_in(@settings),
    joined(old @bodies),
    joined(@bodies),
  )

  proof joins_bodies(self, @bodies, samples, @sections.size)
  proof budget.size_of_joined(@bodies)
  proof counts_positions(self, samples)
  room = room_in(@settings)
  if @bodies.sum(body => body.size) + @count_shifts(@bodies) <= room { return Loss {} }

  // With no neighbors, channels have nothing to do with each other.
  crosses_channels = @settings.neighbors > 0
  source: ProofOnly<Source> = proof_only(@source(samples))
  @surveys.parallel_each((index, edit survey) => {
    invariant every done in 0..index {
      @sections[done].has_pieces(@surveys[done].pieces, @bodies[done], source)
        and @surveys[done].crosses_channels == crosses_channels
    }

    survey.update(
      @sections[index].pieces(@settings, @shifts, @bodies[index], source),
      crosses_channels,
    )
  })

  proof surveys_are_apart(self, source, crosses_channels)
  proof joins_pieces(self, source, @sections.size)
  spec pieces = @surveys.flat_map(survey => survey.pieces)
  loss = budget.trim(edit @bodies, @surveys, room, crosses_channels)
  prove every choice: budget.Choice {
    if choice.is_right(pieces, room, crosses_channels) and choice.is_recorded_by(loss) {
      body = budget.kept_runs(choice.shares, choice.is_lost)
      holds(body, samples, @settings.ticks, 0, samples.size)
        and source.size_of(body) <= room
        and @accounts_for(samples, positions(runs_of(pieces)), positions(body), loss)
    }
  } by {
    if choice.is_right(pieces, room, crosses_channels) and choice.is_recorded_by(loss) {
      account.trimming_accounts(
        source, @settings.channels, pieces, choice, crosses_channels, room, loss,
      )
    }
  }

  loss
}

// Returns how much of the budget an empty record leaves.
fn room_in(settings: Settings) -> Int {
  settings.budget - record.empty_size(settings.channels, settings.boards)
}

// Adds the sections' suspects to the loss's channels, which stay in order.
fn Suppressor.add_suspects(self, edit loss: Loss) {
  claim never panics
  claim Loss { ..loss, channels: (old loss).channels } == old loss
  claim every channel: Size {
    loss.channels.has(channel) == ((old loss).channels.has(channel) or @has_found(channel))
  }

  var found = List<Size>()
  for part in @sections { found.extend(part.suspects) }
  if found.is_empty() { return }
  loss.channels = if loss.channels.is_empty() {
    found
  } else {
    suspects.merged(loss.channels, found)
  }
}

// Returns how many shifts a record with these runs has. Each takes a byte.
fn Suppressor.count_shifts(self, bodies: [List<u8>]) -> Size {
  spec count = bodies.sum(body => positions(body).size)
  proved require count <= record.max_samples
  claim never panics
  claim result == if @settings.boards is none { 0 } else { count }

  if @settings.boards is none { return 0 }
  var total: Size = 0
  for index, body in bodies {
    invariant total == bodies[..index].sum(done => positions(done).size)

    total += runs.count_samples(body)
  }

  total
}

// Returns the record that has these runs, with a body for each section.
fn Suppressor.write(
  self,
  number: u64,
  bodies: [List<u8>],
  loss: Loss,
  samples: ProofOnly<List<u16>>,
) -> List<u8> {
  proved require bodies.size == @sections.size
  proved require every part in @sections { part.has_bands_of(@settings, @levels) }
  proved require every channel in loss.channels { channel < @settings.channels }
  proved require holds(
    joined(bodies),
    samples,
    @settings.ticks,
    0,
    @settings.channels * @settings.ticks,
  )
  claim never panics
  claim result.size
    == record.empty_size(@settings.channels, @settings.boards)
      + @source(samples).size_of(joined(bodies))
  claim @contents(number, bodies, loss).is_in(result)
  claim @contents(number, bodies, loss).is_from(samples)

  spec size = @settings.channels * @settings.ticks
  proof runs.holds_in_wider_range(joined(bodies), samples, @settings.ticks, 0, size, 0, size)
  parts = List.filled_by(bodies.size, index => {
    record.Part { bands: @sections[index].own_bands(), body: bodies[index] }
  })

  shifts = if @settings.boards is none { [] } else { @shifts.gather(bodies.flatten(), samples) }
  proof joins_parts(self, bodies, parts)
  record.write(number, @settings.ticks, parts, loss, @settings.boards, shifts)
}

spec fn Suppressor.contents(self, number: u64, bodies: [List<u8>], loss: Loss) -> record.Contents {
  (body, ticks) = (joined(bodies), @settings.ticks)
  shifts = if @settings.boards is none { [] } else { @shifts.at_each(positions(body)) }
  record.Contents { number, ticks, bands: @bands(), loss, body, boards: @settings.boards, shifts }
}

// Returns whether this event is a check event. It goes by a count and not by the event's number,
// since a trigger might never pass on the numbers that would be chosen.
fn Suppressor.count_event(edit self) -> Bool {
  period = @settings.check_every else return false
  is_due = @events_until_check == 0
  @events_until_check = (if is_due { period } else { @events_until_check }) - 1
  is_due
}

// Returns the unsuppressed record.
fn Suppressor.write_whole(self, number: u64, samples: [u16]) -> List<u8> {
  proved require samples.size == @settings.channels * @settings.ticks
  proved require every part in @sections { part.has_bands_of(@settings, @levels) }
  proved require @has_shifts_of(samples)
  claim never panics
  claim @describes(read(result), number) and read(result).positions() == range_list(0, samples.size)
  claim read(result).expand() == samples and read(result).has_shifts_of(samples)

  // With `parallel.map`, an importer's claims about `suppress` can't be proved.
  prove every part in @sections { part.can_scan(@settings.ticks, samples) }
  bodies = parallel.filled_by(@sections.size, index => {
    @sections[index].encode_whole(@settings.ticks, samples)
  })

  proof joins_bodies(self, bodies, samples, bodies.size)
  proof covers_event(self, bodies)
  bytes = @write(number, bodies, Loss {}, proof_only(samples))
  prove @contents(number, bodies, Loss {}).is_from(samples)
  proof reads_shifts(self, number, bodies, samples, Loss {}, read(bytes))
  proof record.expands_to(read(bytes), samples)
  bytes
}
