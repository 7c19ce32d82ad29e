// The rule for what an event loses, in the terms that the claims in budget.stet use.
part of budget

spec fn total_size(some_groups: [Group]) -> Int { some_groups.sum(group => group.byte_size) }

// Whether a record with this group and no other would be over the budget. `room` is what an empty
// record leaves of that.
spec fn is_oversized(group: Group, room: Int) -> Bool { group.byte_size > room }

// The rule for what's lost from an event whose groups have to fit in `room`.
spec fn is_right_choice(is_lost: [Bool], totals: [Group], room: Int) -> Bool {
  // The kept groups fit, and every oversized one is lost.
  is_lost.size == totals.size
    and kept_size(totals, is_lost) <= room
    and (every group in totals {
      if is_oversized(group, room) { is_flagged(is_lost, group.number) }
    })
    // Each kept group outranks each of the other lost ones.
    and (every kept in totals {
      every lost in totals {
        if is_lost.get(kept.number) == false and is_crowded_out(lost, is_lost, room) {
          outranks(kept, lost)
        }
      }
    })
    // The best of those wouldn't have fit too.
    and if totals.any(group => is_crowded_out(group, is_lost, room)) {
      any best in totals {
        is_crowded_out(best, is_lost, room)
          and kept_size(totals, is_lost) + best.byte_size > room
          and every lost in totals {
            if is_crowded_out(lost, is_lost, room) { not outranks(lost, best) }
          }
      }
    }
}

// Whether a group is lost, though it would have fit by itself.
spec fn is_crowded_out(group: Group, is_lost: [Bool], room: Int) -> Bool {
  is_flagged(is_lost, group.number) and not is_oversized(group, room)
}

// If two events differ only in their oversized groups, the rule keeps the same groups of both.
pub proof fn oversized_groups_change_nothing(one: Choice, other: Choice, room: Int) {
  spec (ours, theirs) = (not_oversized(one.totals, room), not_oversized(other.totals, room))

  require are_numbered(one.totals), is_right_choice(one.is_lost, one.totals, room)
  require are_numbered(other.totals), is_right_choice(other.is_lost, other.totals, room)
  require are_alike(ours, theirs)

  claim every k, group in ours {
    is_flagged(one.is_lost, group.number) == is_flagged(other.is_lost, theirs[k].number)
  } by {
    stays_in_order(one.totals, room)
    stays_in_order(other.totals, room)
    goes_by_rank(one.is_lost, one.totals, room, group)
    goes_by_rank(other.is_lost, other.totals, room, theirs[k])
    ranks_alike(ours, theirs, k, ours.size)
  }
}

spec fn not_oversized(totals: [Group], room: Int) -> List<Group> {
  totals.filter(group => not is_oversized(group, room))
}

// Whether the lists have groups of the same strengths and sizes, in the same order.
spec fn are_alike(ours: [Group], theirs: [Group]) -> Bool {
  ours.size == theirs.size and every k, group in ours {
    group.strength == theirs[k].strength and group.byte_size == theirs[k].byte_size
  }
}

spec fn kept_size(totals: [Group], is_lost: [Bool]) -> Int {
  totals.sum(group => if is_flagged(is_lost, group.number) { 0 } else { group.byte_size })
}

spec fn outranks(one: Group, other: Group) -> Bool {
  one.strength > other.strength or (one.strength == other.strength and one.number < other.number)
}

pub spec fn is_flagged(flags: [Bool], number: Int) -> Bool { flags.get(number) == true }

spec fn are_numbered(totals: [Group]) -> Bool {
  every number, group in totals { group.number == number }
}

// A piece, and the number of its group.
pub spec data Share { group: Int, piece: Piece }

pub spec type Measure = strength | samples | byte_size

spec fn Group.amount(self, measure: Measure) -> Int {
  match measure {
    :strength => @strength
    :samples => @samples
    :byte_size => @byte_size
  }
}

pub spec fn Share.amount(self, measure: Measure) -> Int {
  match measure {
    :strength => @piece.strength
    :samples => @piece.end - @piece.start
    :byte_size => @piece.byte_size
  }
}

spec fn total_of(shares: [Share], number: Int, measure: Measure) -> Int {
  shares.sum(share => if share.group == number { share.amount(measure) } else { 0 })
}

// Whether each share is in a group, and each group's totals are those of its shares.
spec fn adds_up(totals: [Group], shares: [Share]) -> Bool {
  are_numbered(totals)
    and (every share in shares { 0 <= share.group < totals.size })
    and every number, group in totals {
      group.strength == total_of(shares, number, :strength)
        and group.samples == total_of(shares, number, :samples)
        and group.byte_size == total_of(shares, number, :byte_size)
    }
}

// The same, and no group is empty.
spec fn are_totals(totals: [Group], shares: [Share]) -> Bool {
  adds_up(totals, shares) and every group in totals { group.samples > 0 }
}

// Whether pieces that touch are in the same group.
pub spec fn are_joined(shares: [Share]) -> Bool {
  every upper in shares {
    every lower in shares {
      if upper.piece.touches(lower.piece) { upper.group == lower.group }
    }
  }
}

// Whether the pieces of each group are connected. If groups don't cross channels, each has one.
spec fn are_connected(shares: [Share], pieces: [Piece], crosses_channels: Bool) -> Bool {
  every side: Side {
    if not crosses_channels or side.cuts_nothing(pieces) { keeps_groups_whole(side, shares) }
  }
}

spec fn keeps_groups_whole(side: Side, shares: [Share]) -> Bool {
  every one in shares {
    every other in shares {
      if one.group == other.group { side.has(one.piece) == side.has(other.piece) }
    }
  }
}

// Whether these are surveys of an event's sections, in order.
pub spec fn are_surveys(surveys: [Survey], crosses_channels: Bool) -> Bool {
  are_apart(surveys)
    and surveys.sum(survey => sample_count(survey.pieces)) < 1 << 32
    and every survey in surveys { survey.crosses_channels == crosses_channels }
}

// Each section has a channel at least, so only adjacent sections have adjacent channels.
pub spec fn are_apart(surveys: [Survey]) -> Bool {
  every j, later in surveys {
    every i in 0..j { surveys[i].is_above(later, j - i) }
  }
}

pub spec fn Survey.is_above(self, later: Survey, distance: Int) -> Bool {
  every upper in @pieces {
    every lower in later.pieces { upper.channel + distance <= lower.channel }
  }
}

// How an event's pieces were grouped, and which of the groups were lost.
pub spec type Choice { pub shares: List<Share>, totals: List<Group>, pub is_lost: List<Bool> }

// Whether the groups are just the sets of pieces that touch, and the oversized ones were lost, and
// then the weakest, but no more of those than had to be.
pub spec fn Choice.is_right(self, pieces: [Piece], room: Int, crosses_channels: Bool) -> Bool {
  identical(@shares.map(share => share.piece), pieces)
    and groups.are_in_order(pieces)
    and (not crosses_channels or are_joined(@shares))
    and are_connected(@shares, pieces, crosses_channels)
    and are_totals(@totals, @shares)
    and is_right_choice(@is_lost, @totals, room)
}

pub spec fn Choice.is_recorded_by(self, loss: Loss) -> Bool {
  is_count_of(loss, @totals, @is_lost)
    and loss.samples == lost_amount(@shares, @is_lost, :samples)
    and loss.strength == lost_amount(@shares, @is_lost, :strength)
    and are_lost_channels(loss.channels, @shares, @is_lost)
}

spec fn is_count_of(loss: Loss, totals: [Group], is_lost: [Bool]) -> Bool {
  loss.groups == totals.count(group => is_flagged(is_lost, group.number))
    and loss.samples == lost_total(totals, is_lost, :samples)
    and loss.strength == lost_total(totals, is_lost, :strength)
    and (every group in totals {
      if is_flagged(is_lost, group.number) { group.strength <= loss.strongest }
    })
    and (loss.strongest == 0 or any group in totals {
      is_flagged(is_lost, group.number) and group.strength == loss.strongest
    })
}

pub spec fn are_lost_channels(channels: [Size], shares: [Share], is_lost: [Bool]) -> Bool {
  (every share in shares {
    if is_flagged(is_lost, share.group) { channels.has(share.piece.channel) }
  })
    and every channel in channels {
      any share in shares {
        is_flagged(is_lost, share.group) and share.piece.channel == channel
      }
    }
}

spec fn lost_total(totals: [Group], is_lost: [Bool], measure: Measure) -> Int {
  totals.sum(group => if is_flagged(is_lost, group.number) { group.amount(measure) } else { 0 })
}

pub spec fn lost_amount(shares: [Share], is_lost: [Bool], measure: Measure) -> Int {
  shares.sum(share => if is_flagged(is_lost, share.group) { share.amount(measure) } else { 0 })
}

pub spec fn kept_runs(shares: [Share], is_lost: [Bool]) -> List<u8> {
  shares.flat_map(share => if is_flagged(is_lost, share.group) { [] } else { share.piece.runs })
}

pub spec fn joined<T: Exact>(lists: [List<T>]) -> List<T> { lists.flat_map(list => list) }
