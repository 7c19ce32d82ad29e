// Turns a series of events into records. The claims on `suppress` are the package's main rules.
//
// A function in this folder that has a `proved require` is `internal`, and never `pub`. Otherwise
// every program that imports the package would have to prove all of it again.
part suppressor_stages, proofs/suppressor

import parallel
import ../quiet { Settings, read }
import ./account
import ./bits { is_ascending }
import ./boards { Shifts }
import ./budget { joined }
import ./groups { runs_of, sample_count }
import ./hits { Band, no_ceiling }
import ./levels { Level }
import ./record { Event, Loss }
import ./refusals { BadSettings, WrongSize, check_settings, check_size, is_possible }
import ./runs { holds, positions }
import ./section { Section, are_for, are_levels }
import ./suspects { is_spark, is_suspect }
import ./thresholds
import ./whole_event { Source, is_wanted, trigger_of }

// `record` is within the budget. `unsuppressed` is a second record, with every sample, which only a
// check event has. The budget doesn't apply to it.
pub data Output { record: List<u8>, unsuppressed: List<u8>? }

// Suppresses a series of events that have the same shape, and reuses its working memory.
pub type Suppressor {
  pub readonly settings: Settings,
  // Each channel's level in the last event, or in the one that it was calibrated with.
  pub readonly levels: List<Level>,
  // The shifts of the last event, or of a calibration since then.
  shifts: Shifts,
  is_calibrated: Bool = false,
  events_until_check: Int = 0,
  // Each section but the last has `width` channels.
  width: Size,
  sections: List<Section>,
  // These have an item for each section. They're kept between events, since blocks that one thread
  // allocates and another frees would pile up in the threads' heaps.
  bodies: List<List<u8>>,
  surveys: List<budget.Survey>,
}
  claim is_possible(@settings) and @levels.size == @settings.channels
  claim are_tiles(@sections, @width, @settings) and are_for(@shifts, @settings)
  claim @bodies.size == @sections.size and @surveys.size == @sections.size
  claim @events_until_check >= 0
  claim if @is_calibrated {
    every part in @sections { part.has_bands_of(@settings, @levels) }
  }

// Whether each channel is written by just one section, which also scans its neighbors.
spec fn are_tiles(sections: [Section], width: Int, settings: Settings) -> Bool {
  width > 0
    and (sections.size - 1) * width < settings.channels <= sections.size * width
    and every index, part in sections {
      part.first == index * width
        and part.end == min((index + 1) * width, settings.channels)
        and part.suits(settings)
    }
}

pub fn Suppressor.new(settings: Settings) -> Suppressor fails BadSettings {
  claim never panics
  claim terminates
  claim succeeds == is_possible(settings)
  claim if succeeds {
    identical(result.settings, settings)
      and not result.is_calibrated
      and result.events_until_check == 0
  }

  with_sections_of(section.best_width(settings), settings)
}

// The width only changes how long an event takes.
pub fn with_sections_of(width: Size, settings: Settings) -> Suppressor fails BadSettings {
  require width > 0

  check_settings(settings)
  count = settings.channels.ceil_div(width)
  is_muted = muted_flags(settings)
  Suppressor {
    settings,
    levels: List.filled(settings.channels, levels.unknown),
    shifts: Shifts.new(settings.boards, settings.channels, settings.ticks),
    width,
    sections: List.filled_by(count, index => {
      Section.new(settings, is_muted, index * width, min((index + 1) * width, settings.channels))
    }),
    bodies: List.filled(count, List<u8>()),
    surveys: List.filled(count, budget.Survey.new()),
  }
}

// Returns whether each channel is muted.
fn muted_flags(settings: Settings) -> List<Bool> {
  proved require is_possible(settings)
  claim section.are_muted_flags(result, 0, settings) and result.size == settings.channels

  var is_muted = List.filled(settings.channels, false)
  for channel in settings.muted { is_muted[channel] = true }
  is_muted
}

// Returns the record of an event. `number` is only a label, which the record carries.
pub fn Suppressor.suppress(edit self, number: u64, samples: [u16]) -> Output fails WrongSize {
  // It only refuses an event of the wrong size, and then nothing changes.
  claim never panics
  claim terminates
  claim fails == (samples.size != old @settings.channels * old @settings.ticks)
  claim if fails { identical(self, old self) }

  // The record is within its budget.
  claim if succeeds { result.record.size <= old @settings.budget }

  // It reads back. Each kept sample has its own value, channel and time, and is there once.
  claim if succeeds {
    event = read(result.record)
    @describes(event, number) and event.is_from(samples) and is_ascending(event.positions())
  }

  // Each also has its board's shift at that tick, going by the baselines in the record.
  claim if succeeds { read(result.record).has_shifts_of(samples) }

  // A shift never hides a large pulse.
  claim if succeeds { keeps_large_pulses(@settings, read(result.record), samples) }

  // Nor does a calibration that no longer fits, if there's one polarity and there are no boards.
  claim if succeeds
      and @is_calibrated
      and @settings.polarity is not :both
      and @settings.boards is none {
    keeps_pulses_from_median(@settings, read(result.record), samples)
  }

  // It has just the samples that the hits call for, less the oversized groups and the weakest, and
  // records the loss. Any other channel in the loss is a suspect, as suspects.stet defines one.
  claim if succeeds {
    event = read(result.record)
    any dropped: Loss {
      @accounts_for(samples, @wanted(samples), event.positions(), dropped)
        and @adds_suspects(samples, event.positions(), dropped, event.loss)
    }
  }

  // A muted channel's threshold is 65,535, and nothing is kept that only muted channels can reach.
  claim if succeeds {
    event = read(result.record)
    (every channel in @settings.muted { event.bands[channel].threshold == 65_535 })
      and every at in event.positions() { is_near_unmuted(@settings, at / event.ticks) }
  }

  // With both polarities, a channel that lost nothing expands to within the ceiling.
  claim if succeeds and @settings.polarity is :both {
    event = read(result.record)
    is_within(@settings.max_threshold, event, event.expand(), samples)
  }

  // An unsuppressed event comes back whole.
  claim if succeeds and result.unsuppressed is some(whole) {
    event = read(whole)
    @describes(event, number)
      and event.positions() == range_list(0, samples.size)
      and event.expand() == samples
      and event.has_shifts_of(samples)
  }

  // After a check event, the next comes a whole period later.
  claim if succeeds {
    is_check = result.unsuppressed is not none
    if @settings.check_every is some(period) {
      is_check == (old @events_until_check == 0)
        and @events_until_check == (if is_check { period } else { old @events_until_check }) - 1
    } else {
      not is_check
    }
  }

  // The shifts are the event's own, and so are the levels, unless the suppressor has been
  // calibrated.
  claim if succeeds { @has_shifts_of(samples) }
  claim identical(@settings, old @settings) and @is_calibrated == old @is_calibrated
  claim if succeeds and not @is_calibrated { @has_levels_of(samples) }
  claim if @is_calibrated { identical(@levels, old @levels) }

  check_size(samples, @settings.channels * @settings.ticks)
  if @settings.boards is not none { @find_shifts(samples) }
  @encode(samples)
  proof joins_sections(self, samples)
  var loss = @fit_budget(proof_only(samples))
  spec dropped = loss
  @add_suspects(edit loss)
  bytes = @write(number, @bodies, loss, proof_only(samples))
  proof keeps_main_rules(self, number, samples, dropped, loss, bytes)
  Output {
    record: bytes,
    unsuppressed: if @count_event() { @write_whole(number, samples) } else { none },
  }
}

// These are the terms of those claims, in the order that they come up.

spec fn Suppressor.describes(self, event: Event, number: u64) -> Bool {
  event.number == number
    and event.ticks == @settings.ticks
    and event.bands == @bands()
    and event.boards == @settings.boards
}

// Whether each sample that's further from its baseline than its threshold plus `max_shift`, or than
// the ceiling, in an allowed direction, is kept unless its channel lost any. With one
// polarity, the ceiling doesn't apply to a muted channel.
spec fn keeps_large_pulses(settings: Settings, event: Event, samples: [u16]) -> Bool {
  max_shift = if settings.boards is some(board) { Int(board.max_shift) } else { 0 }
  every at, sample in samples {
    has_ceiling = settings.polarity is :both or not settings.muted.has(at / event.ticks)
    event.bands.get(at / event.ticks) is some(band)
      and if hits.is_beyond(
        sample - band.baseline,
        min(
          band.threshold + max_shift,
          if has_ceiling { settings.max_threshold } else { no_ceiling },
        ),
        settings.polarity,
      ) {
        event.positions().has(at)
          or any channel in event.loss.channels { at / event.ticks == channel }
      }
  }
}

// Whether each sample that's further than twice its threshold from its own waveform's median, in an
// allowed direction, is kept unless its channel is muted or in the loss. This doesn't go by the
// baselines in the record, which can be wrong.
spec fn keeps_pulses_from_median(settings: Settings, event: Event, samples: [u16]) -> Bool {
  every at, sample in samples {
    channel = at / event.ticks
    median = levels.baseline_of(hits.waveform_of(channel, event.ticks, samples))
    event.bands.get(channel) is some(band)
      and if hits.is_beyond(sample - median, 2 * band.threshold, settings.polarity) {
        event.positions().has(at)
          or settings.muted.has(channel)
          or any listed in event.loss.channels { listed == channel }
      }
  }
}

// The positions in the event that are in the window of a hit, in order.
spec fn Suppressor.wanted(self, samples: [u16]) -> List<Int> {
  range_list(0, samples.size).filter(at => is_wanted(at, @settings, samples, @bands(), @shifts))
}

spec fn Suppressor.accounts_for(
  self,
  samples: [u16],
  wanted: [Int],
  kept: [Int],
  loss: Loss,
) -> Bool {
  room = room_in(@settings)
  account.accounts_for(@source(samples), @settings.neighbors > 0, room, wanted, kept, loss)
}

// Whether `loss` is what the budget `dropped`, with just the suspects added.
spec fn Suppressor.adds_suspects(
  self,
  samples: [u16],
  kept: [Int],
  dropped: Loss,
  loss: Loss,
) -> Bool {
  Loss { ..loss, channels: dropped.channels } == dropped and every channel: Size {
    loss.channels.has(channel)
      == (dropped.channels.has(channel) or @has_suspect(channel, samples, kept))
  }
}

// Whether a channel is a suspect in an event, of which the positions in `kept` are in the record.
spec fn Suppressor.has_suspect(self, channel: Int, samples: [u16], kept: [Int]) -> Bool {
  @bands().get(channel) is some(band)
    and is_suspect(channel, @settings, @is_calibrated, samples, band, @shifts, kept)
}

spec fn is_near_unmuted(settings: Settings, channel: Int) -> Bool {
  any other in 0..settings.channels {
    -settings.neighbors <= other - channel <= settings.neighbors and not settings.muted.has(other)
  }
}

// Whether each expanded sample is within `limit` of its true value, unless its channel lost any.
spec fn is_within(limit: Int, event: Event, expanded: [u16], samples: [u16]) -> Bool {
  expanded.size == samples.size and every at, sample in samples {
    (any channel in event.loss.channels { at / event.ticks == channel })
      or -limit <= expanded[at] - sample <= limit
  }
}

// Whether its shifts are those of these samples, going by its baselines.
spec fn Suppressor.has_shifts_of(self, samples: [u16]) -> Bool { @shifts.are_of(@readout(samples)) }

spec fn Suppressor.has_levels_of(self, samples: [u16]) -> Bool {
  if @settings.boards is none {
    are_levels(@levels, 0, @settings.ticks, samples)
  } else {
    levels.are_shifted_levels(@levels, @shifts, samples)
  }
}

// The bands of the suppressor's levels.
spec fn Suppressor.bands(self) -> List<Band> {
  range_list(0, @levels.size).map(channel => {
    thresholds.band_of(
      @settings,
      @levels.get(channel) else levels.unknown,
      @settings.muted.has(channel),
    )
  })
}

spec fn Suppressor.source(self, samples: [u16]) -> Source {
  trigger = trigger_of(@settings)
  (ticks, muted) = (@settings.ticks, @settings.muted)
  Source { samples, ticks, bands: @bands(), shifts: @shifts, trigger, muted }
}

spec fn Suppressor.readout(self, samples: [u16]) -> boards.Readout {
  levels.readout_of(@levels, @settings.ticks, samples)
}

// Measures the levels in an event that has few pulses or none, and uses them until the next call.
// Without this, each event is measured by itself. That follows drift, but a wide pulse raises its
// own threshold and can vanish, so calibrate or set `max_threshold` if waveforms are short or busy.
// Short ones need a `min_threshold` too, since calibration about doubles their false hits.
// With one polarity, a channel that no longer fits its level is listed in its record's loss.
pub fn Suppressor.calibrate(edit self, samples: [u16]) fails WrongSize {
  claim never panics
  claim terminates
  claim fails == (samples.size != old @settings.channels * old @settings.ticks)
  claim if fails { identical(self, old self) }
  claim identical(@settings, old @settings) and @events_until_check == old @events_until_check
  claim if succeeds {
    @is_calibrated and @has_levels_of(samples) and @has_shifts_of(samples)
  }

  check_size(samples, @settings.channels * @settings.ticks)
  if @settings.boards is none { @measure(samples) } else { @measure_with_boards(samples) }
  @is_calibrated = true
}

// After calibration and with no ceiling, adding the same amount to all of a board's samples at a
// tick changes no hit and no strength, so long as the median is within `max_shift` before and
// after. `one` and `other` are a calibrated suppressor as `suppress` leaves it after each of the
// events.
pub proof fn shared_noise_changes_nothing(
  one: Suppressor,
  samples: [u16],
  other: Suppressor,
  moved: [u16],
  change: boards.Change,
) {
  require identical(one.settings, other.settings), identical(one.levels, other.levels)
  require one.has_shifts_of(samples), other.has_shifts_of(moved)
  require one.settings.max_threshold == no_ceiling, one.settings.boards == change.boards
  require samples.size == moved.size == one.settings.channels * one.settings.ticks
  require change.is_between(one.readout(samples), other.readout(moved))
  require change.has_small_median(one.readout(samples)),
    change.has_small_median(other.readout(moved))

  claim every at in 0..samples.size {
    one.source(samples).is_hit(at) == other.source(moved).is_hit(at)
      and one.source(samples).strength_at(at) == other.source(moved).strength_at(at)
  } by {
    (channel, tick) = (at / one.settings.ticks, at % one.settings.ticks)
    change.keeps_height(one.readout(samples), other.readout(moved), channel, tick)

    // The sample and its shift move together.
    prove samples[at] - one.shifts.at(channel, tick) == moved[at] - other.shifts.at(channel, tick)
  }
}

// Muting changes no baseline and no noise. `one` and `other` differ only in what they mute, and are
// as `calibrate` leaves them after the same samples, or as `suppress` does without calibration.
pub proof fn muting_changes_no_level(one: Suppressor, other: Suppressor, samples: [u16]) {
  require identical(other.settings, Settings { ..one.settings, muted: other.settings.muted })
  require one.has_levels_of(samples), other.has_levels_of(samples)
  require one.has_shifts_of(samples), other.has_shifts_of(samples)

  claim identical(one.levels, other.levels)

  prove one.readout(samples).baselines == other.readout(samples).baselines
  prove every channel, level in one.levels { identical(level, other.levels[channel]) } by {
    have_same_shifts(one, other, samples, channel)
  }
}

// With the same levels, it changes no shift either, and no threshold, hit or strength on a channel
// that neither of them mutes. Here they're as `suppress` leaves them.
pub proof fn muting_changes_no_other_channel(one: Suppressor, other: Suppressor, samples: [u16]) {
  spec (settings, ticks) = (one.settings, one.settings.ticks)

  require identical(other.settings, Settings { ..settings, muted: other.settings.muted })
  require identical(one.levels, other.levels), samples.size == settings.channels * ticks
  require one.has_shifts_of(samples), other.has_shifts_of(samples)

  claim every at in 0..samples.size {
    channel = at / ticks
    one.shifts.at(channel, at % ticks) == other.shifts.at(channel, at % ticks)
      and if not settings.muted.has(channel) and not other.settings.muted.has(channel) {
        one.bands()[channel] == other.bands()[channel]
          and one.source(samples).is_hit(at) == other.source(samples).is_hit(at)
          and one.source(samples).strength_at(at) == other.source(samples).strength_at(at)
      }
  } by {
    have_same_shifts(one, other, samples, at / ticks)
  }
}
