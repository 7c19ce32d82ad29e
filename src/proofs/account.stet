// Lemmas and invariants for account.stet. Nothing here is compiled.
part of account

spec fn covers(piece: Piece, ticks: Int, at: Int) -> Bool {
  piece.start <= at - piece.channel * ticks < piece.end
}

spec fn are_from(shares: [Share], source: Source) -> Bool {
  source.ticks > 0 and every j, later in shares {
    source.has_piece(later.piece)
      and every earlier in shares[..j] { earlier.piece.is_before(later.piece) }
  }
}

spec fn end_of(shares: [Share], ticks: Int) -> Int {
  if shares.last() is some(last) { last.piece.channel * ticks + last.piece.end } else { 0 }
}

// With no flags, nothing is lost.
proof fn keeps_all(shares: [Share]) {
  claim kept_runs(shares, []) == runs_of(shares.map(share => share.piece))
  claim lost_amount(shares, [], :samples) == 0 and lost_amount(shares, [], :strength) == 0
}

proof fn keeps_runs(source: Source, shares: [Share], is_lost: [Bool]) {
  require are_from(shares, source)

  spec ticks = source.ticks
  spec kept = positions(kept_runs(shares, is_lost))
  claim holds(kept_runs(shares, is_lost), source.samples, ticks, 0, end_of(shares, ticks))
  claim kept.size + lost_amount(shares, is_lost, :samples)
    == shares.sum(share => share.amount(:samples))
  claim source.strength_of(kept) + lost_amount(shares, is_lost, :strength)
    == shares.sum(share => share.amount(:strength))
  claim source.size_of(kept_runs(shares, is_lost)) + lost_amount(shares, is_lost, :byte_size)
    == shares.sum(share => share.amount(:byte_size))
  claim every at in kept {
    any share in shares {
      not is_flagged(is_lost, share.group) and covers(share.piece, ticks, at)
    }
  }

  claim every share in shares {
    origin = share.piece.channel * ticks
    is_flagged(is_lost, share.group)
      or every at in origin + share.piece.start..origin + share.piece.end { kept.has(at) }
  }

  decreases shares.size

  if shares.last() is some(last) {
    earlier = shares[..shares.size - 1]
    (before, reached) = (kept_runs(earlier, is_lost), end_of(earlier, ticks))
    (from, to) = (last.piece.channel * ticks + last.piece.start, end_of(shares, ticks))
    keeps_runs(source, earlier, is_lost)
    prove reached <= from
    if is_flagged(is_lost, last.group) {
      prove kept_runs(shares, is_lost) == before
      runs.holds_in_wider_range(before, source.samples, ticks, 0, reached, 0, to)
    } else {
      prove kept_runs(shares, is_lost) == before + last.piece.runs
      runs.holds_added(before, last.piece.runs, source.samples, ticks, 0, reached, from, to)
      prove every at in from..to { kept[positions(before).size + at - from] == at }
    }
  }
}

// A position is in one piece at most, and is kept just if that piece is.
proof fn keeps_own(source: Source, shares: [Share], is_lost: [Bool], share: Share, at: Int) {
  require are_from(shares, source),
    any one in shares { identical(one, share) },
    covers(share.piece, source.ticks, at)
  claim at / source.ticks == share.piece.channel
    and at % source.ticks == at - share.piece.channel * source.ticks
  claim positions(kept_runs(shares, is_lost)).has(at) == not is_flagged(is_lost, share.group)

  keeps_runs(source, shares, is_lost)

  prove every other in shares {
    if covers(other.piece, source.ticks, at) { other.group == share.group }
  }
}

proof fn records_loss(source: Source, shares: [Share], is_lost: [Bool], loss: Loss) {
  require are_from(shares, source), are_lost_channels(loss.channels, shares, is_lost)
  require loss.samples == lost_amount(shares, is_lost, :samples),
    loss.strength == lost_amount(shares, is_lost, :strength)
  require (loss.groups == 0) == (loss.samples == 0)

  spec (wanted, kept) = (positions(kept_runs(shares, [])), positions(kept_runs(shares, is_lost)))
  claim is_loss_recorded(source, wanted, kept, loss)

  keeps_all(shares)
  keeps_runs(source, shares, [])
  keeps_runs(source, shares, is_lost)
  prove every share in shares {
    every at in wanted + kept {
      if covers(share.piece, source.ticks, at) {
        wanted.has(at)
          and at / source.ticks == share.piece.channel
          and kept.has(at) == not is_flagged(is_lost, share.group)
      }
    }
  } by {
    if covers(share.piece, source.ticks, at) { keeps_own(source, shares, is_lost, share, at) }
  }

  prove every share in shares {
    if is_flagged(is_lost, share.group) {
      any at in wanted {
        at / source.ticks == share.piece.channel and not kept.has(at)
      }
    }
  } by {
    first = share.piece.channel * source.ticks + share.piece.start
    keeps_own(source, shares, [], share, first)
  }
}

proof fn cuts_no_pulse(source: Source, shares: [Share], is_lost: [Bool], crosses_channels: Bool) {
  require are_from(shares, source), not crosses_channels or budget.are_joined(shares)

  spec ticks = source.ticks
  spec (wanted, kept) = (positions(kept_runs(shares, [])), positions(kept_runs(shares, is_lost)))
  claim is_no_pulse_cut(ticks, crosses_channels, wanted, kept)

  keeps_runs(source, shares, [])
  prove every one in wanted {
    every other in wanted {
      if (other == one + 1 and other % ticks != 0) or (crosses_channels and other == one + ticks) {
        kept.has(one) == kept.has(other)
      }
    }
  } by {
    if shares.find_where(share => covers(share.piece, ticks, one)) is some(i)
        and shares.find_where(share => covers(share.piece, ticks, other)) is some(j) {
      keeps_own(source, shares, is_lost, shares[i], one)
      keeps_own(source, shares, is_lost, shares[j], other)
      if other == one + 1 and other % ticks != 0 {
        prove shares[i].piece.channel == shares[j].piece.channel
        prove i == j
      } else {
        prove if crosses_channels and other == one + ticks {
          shares[i].piece.touches(shares[j].piece)
        }
      }
    }
  }
}

// What `budget.trim` claims of pieces is then true of positions.
pub proof fn trimming_accounts(
  source: Source,
  channels: Int,
  pieces: [Piece],
  choice: Choice,
  crosses_channels: Bool,
  room: Int,
  loss: Loss,
) {
  require source.ticks > 0,
    channels > 0,
    every piece in pieces { piece.channel < channels and source.has_piece(piece) }
  require choice.is_right(pieces, room, crosses_channels), choice.is_recorded_by(loss)

  spec body = kept_runs(choice.shares, choice.is_lost)
  claim holds(body, source.samples, source.ticks, 0, channels * source.ticks)
  claim source.size_of(body) <= room
  claim accounts_for(
    source,
    crosses_channels,
    room,
    positions(runs_of(pieces)),
    positions(body),
    loss,
  )

  shares = choice.shares
  keeps_all(shares)
  keeps_runs(source, shares, choice.is_lost)
  runs.holds_in_wider_range(
    body,
    source.samples,
    source.ticks,
    0,
    end_of(shares, source.ticks),
    0,
    channels * source.ticks,
  )
  choice.keeps_what_fits(pieces, room, crosses_channels)
  choice.loses_groups_with_samples(pieces, room, crosses_channels, loss)
  records_loss(source, shares, choice.is_lost, loss)
  cuts_no_pulse(source, shares, choice.is_lost, crosses_channels)
}
