part of budget

spec fn are_in_order(some_groups: [Group]) -> Bool {
  every j, later in some_groups {
    every earlier in some_groups[..j] { earlier.number < later.number }
  }
}

spec fn is_ranked(some_groups: [Group]) -> Bool {
  every j, later in some_groups {
    every earlier in some_groups[..j] { outranks(earlier, later) }
  }
}

spec fn class_for(strength: Size) -> Int {
  opaque
  shift = max(strength.bit_width() - 5, 0)
  16 * shift + (strength >> shift)
}

proof fn class_rises(weaker: Size, stronger: Size) {
  require weaker <= stronger
  claim class_for(weaker) <= class_for(stronger)

  (less, more) = (max(weaker.bit_width() - 5, 0), max(stronger.bit_width() - 5, 0))
  prove less <= more by bits
  prove weaker >> less < 32 by bits
  prove more == 0 or stronger >> more >= 16 by bits
  prove weaker >> less <= stronger >> less by { cases less }
  unfold class_for(weaker)
  unfold class_for(stronger)
}

proof fn classes_rise() {
  claim every stronger: Size {
    every weaker: Size {
      if weaker <= stronger { class_for(weaker) <= class_for(stronger) }
    }
  } by {
    if weaker <= stronger { class_rises(weaker, stronger) }
  }
}

// Whether each group has a class, and one in a higher class is always stronger.
spec fn are_classes(classes: [u16], totals: [Group]) -> Bool {
  classes.size == totals.size and every i, one in totals {
    every j, other in totals { classes[i] <= classes[j] or one.strength > other.strength }
  }
}

spec fn class_in(classes: [u16], group: Group) -> Int { classes.get(group.number) else 0 }

spec fn in_class(totals: [Group], classes: [u16], class: Int) -> List<Group> {
  totals.filter(group => class_in(classes, group) == class)
}

// The bytes of the groups in the classes from `lowest` to `highest`.
spec fn size_between(totals: [Group], classes: [u16], lowest: Int, highest: Int) -> Int {
  totals.sum(group => if lowest <= class_in(classes, group) <= highest {
    group.byte_size
  } else {
    0
  })
}

// Sorting only the marginal class gives the choice that sorting every group would.
proof fn chooses_rightly(
  totals: [Group],
  classes: [u16],
  marginal: u16,
  ranked: [Group],
  kept: Int,
  is_lost: [Bool],
  room: Int,
) {
  spec left = room - size_between(totals, classes, marginal + 1, 65_535)
  spec candidates = in_class(totals, classes, marginal)

  require are_numbered(totals), are_classes(classes, totals), is_lost.size == totals.size
  require is_permutation(ranked, candidates), is_ranked(ranked), 0 <= kept <= ranked.size
  require marginal == 0 or size_between(totals, classes, marginal, marginal) > left
  require total_size(ranked[..kept]) <= left,
    kept == ranked.size or total_size(ranked[..kept + 1]) > left
  require every number, group in totals {
    is_lost[number] == (classes[number] < marginal or ranked[kept..].has(group))
  }

  claim is_right_choice(is_lost, totals, room)

  prove every group in ranked {
    totals.get(group.number) == group and classes[group.number] == marginal
  }

  prove every number, group in totals {
    if classes[number] == marginal { ranked.has(group) }
  }

  prove every place, group in ranked { is_flagged(is_lost, group.number) == (place >= kept) }

  prove kept_size(ranked[..kept], is_lost) == total_size(ranked[..kept])
  prove kept_size(ranked[kept..], is_lost) == 0
  prove kept_size(candidates, is_lost) == kept_size(ranked, is_lost)
  prove kept_size(totals, is_lost)
    == size_between(totals, classes, marginal + 1, 65_535) + kept_size(candidates, is_lost)
  prove kept_size(totals, is_lost) == room - left + total_size(ranked[..kept])

  prove total_size(ranked) == total_size(candidates)
    and total_size(candidates) == size_between(totals, classes, marginal, marginal)
  if kept < ranked.size {
    best = ranked[kept]
    prove totals[best.number] == best and is_flagged(is_lost, best.number)
    prove kept_size(totals, is_lost) + best.byte_size > room
    prove every gone in totals {
      if is_flagged(is_lost, gone.number) { not outranks(gone, best) }
    }
  } else {
    prove marginal == 0
  }
}

spec fn are_members(members: [Member], pieces: [Piece]) -> Bool {
  members.size == pieces.size and every index, member in members {
    member.channel == pieces[index].channel and member.byte_size == pieces[index].byte_size
  }
}

spec fn shares_of(members: [Member], pieces: [Piece]) -> List<Share> {
  decreases members.size
  claim result.size == min(members.size, pieces.size)
  claim every index, share in result {
    share.group == members[index].group and identical(share.piece, pieces[index])
  }

  last = members.last() else return []
  earlier = shares_of(members[..members.size - 1], pieces)
  if pieces.get(members.size - 1) is some(piece) {
    earlier + [Share { group: last.group, piece }]
  } else {
    earlier
  }
}

// Whether `top` and `bottom` have the pieces of the first and the last channel.
spec fn are_ends(top: [Piece], bottom: [Piece], pieces: [Piece]) -> Bool {
  max(top.size, bottom.size) <= pieces.size
    and identical(top, pieces[..top.size])
    and identical(bottom, pieces[pieces.size - bottom.size..])
    and every index, piece in pieces {
      (index < top.size or piece.channel > pieces[0].channel)
        and (index >= pieces.size - bottom.size or piece.channel < pieces[pieces.size - 1].channel)
    }
}

spec fn are_possible(shares: [Share]) -> Bool {
  (every share in shares { share.piece.is_possible() })
    and shares.sum(share => share.amount(:samples)) < 1 << 32
}

// No sum of an event's shares comes near to overflowing.
proof fn total_is_possible(shares: [Share], count: Int, number: Int) {
  require are_possible(shares), 0 <= count <= shares.size

  spec samples = total_of(shares[..count], number, :samples)
  claim 0 <= samples < 1 << 32
  claim total_of(shares[..count], number, :strength) <= 65_535 * samples
  claim total_of(shares[..count], number, :byte_size) <= 9 * samples

  prove samples
    <= shares[..count].sum(share => share.amount(:samples))
    <= shares.sum(share => share.amount(:samples))
}

proof fn has_samples(totals: [Group], shares: [Share]) {
  require adds_up(totals, shares), are_possible(shares)
  require every number in 0..totals.size {
    any share in shares { share.group == number }
  }

  claim are_totals(totals, shares)
}

proof fn counts_samples(members: [Member], pieces: [Piece]) {
  require members.size == pieces.size
  claim shares_of(members, pieces).sum(share => share.amount(:samples)) == sample_count(pieces)

  spec shares = shares_of(members, pieces)
  prove every count in 0..pieces.size + 1 {
    shares[..count].sum(share => share.amount(:samples)) == sample_count(pieces[..count])
  }
}

spec fn Survey.shares(self) -> List<Share> { shares_of(@members, @pieces) }

spec fn are_starts(starts: [Size], surveys: [Survey]) -> Bool {
  starts.size == surveys.size + 1
    and starts[0] == 0
    and (every index, survey in surveys { starts[index + 1] == starts[index] + survey.totals.size })
    and every start in starts { start <= starts[surveys.size] }
}

spec fn Numbering.covers(self, surveys: [Survey]) -> Bool {
  are_starts(@starts, surveys)
    and @labels.size == @starts[surveys.size] < 1 << 32
    and groups.are_labels(@labels)
}

// The event's number for a section's group.
spec fn Numbering.label(self, index: Int, own: Int) -> Int {
  @labels.get((@starts.get(index) else 0) + own) else 0
}

spec fn are_contacts(pairs: [(u32, u32)], above: Survey, below: Survey) -> Bool {
  (every pair in pairs { pair.0 < above.totals.size and pair.1 < below.totals.size })
    and if above.is_above(below, 1) {
      every upper in above.shares() {
        every lower in below.shares() {
          if upper.piece.touches(lower.piece) {
            any pair in pairs { pair.0 == upper.group and pair.1 == lower.group }
          }
        }
      }
    }
}

spec fn has_joined(forest: Forest, pairs: [(u32, u32)], above: Int, below: Int) -> Bool {
  every pair in pairs {
    max(above + pair.0, below + pair.1) < forest.size()
      and forest.root(above + pair.0) == forest.root(below + pair.1)
  }
}

proof fn only_ends_touch(above: Survey, below: Survey) {
  spec from = above.pieces.size - above.bottom.size
  claim if above.is_above(below, 1) {
    every i, upper in above.pieces {
      every j, lower in below.pieces {
        if upper.touches(lower) {
          i >= from and j < below.top.size and above.bottom[i - from].touches(below.top[j])
        }
      }
    }
  }
}

proof fn counts_fewer(surveys: [Survey], count: Int) {
  require 0 <= count <= surveys.size
  claim surveys[..count].sum(survey => sample_count(survey.pieces))
    <= surveys.sum(survey => sample_count(survey.pieces))

  prove every survey in surveys { sample_count(survey.pieces) >= 0 }
}
