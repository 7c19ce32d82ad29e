// What it means for a record to account for an event's pulses. Only claims and proofs use this.
//
// A position is channel * ticks + tick. `wanted` has the positions that the hits call for, and
// `kept` has those that are in the record.
part proofs/account

import ./budget { Choice, Share, are_lost_channels, is_flagged, kept_runs, lost_amount }
import ./groups { Piece, runs_of }
import ./record { Loss }
import ./runs { holds, positions }
import ./whole_event { Source }

// Whether only wanted samples were kept, and the loss has just the others.
pub spec fn is_loss_recorded(source: Source, wanted: [Int], kept: [Int], loss: Loss) -> Bool {
  source.ticks > 0
    and (every at in kept { wanted.has(at) })
    and loss.samples == wanted.size - kept.size
    and loss.strength == source.strength_of(wanted) - source.strength_of(kept)
    and (loss.groups == 0) == (loss.samples == 0)
    and (every at in wanted {
      kept.has(at) or any channel in loss.channels { at / source.ticks == channel }
    })
    and every channel in loss.channels {
      any at in wanted { at / source.ticks == channel and not kept.has(at) }
    }
}

// Whether wanted samples that are side by side were kept or lost together.
pub spec fn is_no_pulse_cut(
  ticks: Int,
  crosses_channels: Bool,
  wanted: [Int],
  kept: [Int],
) -> Bool {
  ticks > 0 and every one in wanted {
    every other in wanted {
      if (other == one + 1 and other % ticks != 0) or (crosses_channels and other == one + ticks) {
        kept.has(one) == kept.has(other)
      }
    }
  }
}

// Whether nothing was lost, or else the wanted samples were grouped, and the oversized groups went,
// and then the weakest until the others fit in `room`.
pub spec fn did_weakest_go(
  source: Source,
  crosses_channels: Bool,
  room: Int,
  wanted: [Int],
  kept: [Int],
  loss: Loss,
) -> Bool {
  (kept == wanted and loss.strongest == 0) or any choice: Choice {
    explains(choice, source, crosses_channels, room, wanted, kept) and choice.is_recorded_by(loss)
  }
}

spec fn explains(
  choice: Choice,
  source: Source,
  crosses_channels: Bool,
  room: Int,
  wanted: [Int],
  kept: [Int],
) -> Bool {
  pieces = choice.shares.map(share => share.piece)
  (every piece in pieces { source.has_piece(piece) })
    and positions(runs_of(pieces)) == wanted
    and positions(kept_runs(choice.shares, choice.is_lost)) == kept
    and choice.is_right(pieces, room, crosses_channels)
}

// All three of those.
pub spec fn accounts_for(
  source: Source,
  crosses_channels: Bool,
  room: Int,
  wanted: [Int],
  kept: [Int],
  loss: Loss,
) -> Bool {
  is_loss_recorded(source, wanted, kept, loss)
    and is_no_pulse_cut(source.ticks, crosses_channels, wanted, kept)
    and did_weakest_go(source, crosses_channels, room, wanted, kept, loss)
}

// Whether `kept` is all of `body`, or just as much of it as fits when the oversized groups go
// first, and then the weakest. This goes by the runs' real sizes. `did_weakest_go` only sees
// positions, so it would accept a loss that was needed, or a group that was oversized, for some
// other way of writing the samples, such as a run for each.
pub spec fn is_loss_needed(
  source: Source,
  crosses_channels: Bool,
  room: Int,
  body: [u8],
  kept: [u8],
) -> Bool {
  kept == body or any choice: Choice {
    pieces = choice.shares.map(share => share.piece)
    (every piece in pieces { source.has_piece(piece) })
      and runs_of(pieces) == body
      and kept_runs(choice.shares, choice.is_lost) == kept
      and choice.is_right(pieces, room, crosses_channels)
  }
}
