// How claims and proofs see a whole event, however it's divided into sections. Nothing here is
// compiled.
//
// A position is channel * ticks + tick.
part proofs/whole_event

import ../quiet { Settings }
import ./boards { Shifts }
import ./groups { Piece }
import ./hits { Band, Trigger, is_in_window, waveform_of }
import ./runs { holds, positions }

// Whether a position is in the window of a hit, in its own channel or a neighbor. This is the rule
// for what's kept.
pub spec fn is_wanted(
  position: Int,
  settings: Settings,
  samples: [u16],
  bands: [Band],
  shifts: Shifts,
) -> Bool {
  is_wanted_by(0, bands, position, settings, samples, shifts)
}

// The same, going by the channels from `first` on that there are bands for.
pub spec fn is_wanted_by(
  first: Int,
  bands: [Band],
  position: Int,
  settings: Settings,
  samples: [u16],
  shifts: Shifts,
) -> Bool {
  (channel, tick) = (position / settings.ticks, position % settings.ticks)
  any row, band in bands {
    -settings.neighbors <= first + row - channel <= settings.neighbors
      and not settings.muted.has(first + row)
      and is_in_window(
        tick,
        waveform_of(first + row, settings.ticks, samples),
        shifts.row(first + row),
        band,
        trigger_of(settings),
      )
  }
}

pub spec fn trigger_of(settings: Settings) -> Trigger {
  Trigger {
    polarity: settings.polarity,
    lead_in: settings.lead_in,
    tail: settings.tail,
    ceiling: settings.max_threshold,
  }
}

// An event as proofs know it, with the bands and shifts that it was suppressed by.
pub spec data Source {
  samples: List<u16>,
  ticks: Int,
  bands: List<Band>,
  shifts: Shifts,
  trigger: Trigger,
  muted: List<Int>,
}

// The sum of the sizes of the heights of the hits at these positions.
pub spec fn Source.strength_of(self, some_positions: [Int]) -> Int {
  some_positions.sum(at => @strength_at(at))
}

pub spec fn Source.strength_at(self, at: Int) -> Int {
  if @ticks > 0
      and not @muted.has(at / @ticks)
      and @samples.get(at) is some(sample)
      and @bands.get(at / @ticks) is some(band) {
    hits.strength_of(sample, @shifts.at(at / @ticks, at % @ticks), band, @trigger)
  } else {
    0
  }
}

pub spec fn Source.is_hit(self, at: Int) -> Bool {
  @ticks > 0
    and not @muted.has(at / @ticks)
    and @samples.get(at) is some(sample)
    and @bands.get(at / @ticks) is some(band)
    and hits.is_hit(sample, @shifts.at(at / @ticks, at % @ticks), band, @trigger)
}

// How many bytes some runs add to a record, with their samples' shifts.
pub spec fn Source.size_of(self, body: [u8]) -> Int {
  body.size + if @shifts.boards is none { 0 } else { Int(positions(body).size) }
}

// Whether the piece's runs have just its samples, and its size and strength are theirs.
pub spec fn Source.has_piece(self, piece: Piece) -> Bool {
  (from, to) = (piece.channel * @ticks + piece.start, piece.channel * @ticks + piece.end)
  piece.is_possible()
    and piece.end <= @ticks
    and holds(piece.runs, @samples, @ticks, from, to)
    and positions(piece.runs) == range_list(from, to)
    and piece.byte_size == @size_of(piece.runs)
    and piece.strength == @strength_of(range_list(from, to))
}
