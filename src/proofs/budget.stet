part of budget

spec fn are_in_order(some_groups: [Group]) -> Bool {
  every j, later in some_groups {
    every earlier in some_groups[..j] { earlier.number < later.number }
  }
}

spec fn is_ranked(some_groups: [Group]) -> Bool {
  every j, later in some_groups {
    every earlier in some_groups[..j] { outranks(earlier, later) }
  }
}

spec fn class_for(strength: Size) -> Int {
  opaque
  shift = max(strength.bit_width() - 5, 0)
  16 * shift + (strength >> shift)
}

proof fn class_rises(weaker: Size, stronger: Size) {
  require weaker <= stronger
  claim class_for(weaker) <= class_for(stronger)

  (less, more) = (max(weaker.bit_width() - 5, 0), max(stronger.bit_width() - 5, 0))
  prove less <= more by bits
  prove weaker >> less < 32 by bits
  prove more == 0 or stronger >> more >= 16 by bits
  prove weaker >> less <= stronger >> less by { cases less }
  unfold class_for(weaker)
  unfold class_for(stronger)
}

proof fn classes_rise() {
  claim every stronger: Size {
    every weaker: Size {
      if weaker <= stronger { class_for(weaker) <= class_for(stronger) }
    }
  } by {
    if weaker <= stronger { class_rises(weaker, stronger) }
  }
}

// Whether each group has a class, and one in a higher class is always stronger.
spec fn are_classes(classes: [u16], totals: [Group]) -> Bool {
  classes.size == totals.size and every i, one in totals {
    every j, other in totals { classes[i] <= classes[j] or one.strength > other.strength }
  }
}

spec fn class_in(classes: [u16], group: Group) -> Int { classes.get(group.number) else 0 }

spec fn in_class(totals: [Group], classes: [u16], class: Int) -> List<Group> {
  totals.filter(group => class_in(classes, group) == class)
}

// The bytes of the groups in the classes from `lowest` to `highest`.
spec fn size_between(totals: [Group], classes: [u16], lowest: Int, highest: Int) -> Int {
  totals.sum(group => if lowest <= class_in(classes, group) <= highest {
    group.byte_size
  } else {
    0
  })
}

// Sorting only the marginal class gives the choice that sorting every group would.
proof fn chooses_rightly(
  totals: [Group],
  classes: [u16],
  marginal: u16,
  ranked: [Group],
  kept: Int,
  is_lost: [Bool],
  room: Int,
) {
  spec left = room - size_between(totals, classes, marginal + 1, 65_535)
  spec candidates = in_class(totals, classes, marginal)

  require are_numbered(totals), are_classes(classes, totals), is_lost.size == totals.size
  require is_permutation(ranked, candidates), is_ranked(ranked), 0 <= kept <= ranked.size
  require marginal == 0 or size_between(totals, classes, marginal, marginal) > left
  require total_size(ranked[..kept]) <= left,
    kept == ranked.size or total_size(ranked[..kept + 1]) > left
  require every number, group in totals {
    is_lost[number] == (classes[number] < marginal or ranked[kept..].has(group))
  }

  claim is_right_choice(is_lost, totals, room)

  prove every group in ranked {
    totals.get(group.number) == group and classes[group.number] == marginal
  }

  prove every number, group in totals {
    if classes[number] == marginal { ranked.has(group) }
  }

  prove every place, group in ranked { is_flagged(is_lost, group.number) == (place >= kept) }

  prove kept_size(ranked[..kept], is_lost) == total_size(ranked[..kept])
  prove kept_size(ranked[kept..], is_lost) == 0
  prove kept_size(candidates, is_lost) == kept_size(ranked, is_lost)
  prove kept_size(totals, is_lost)
    == size_between(totals, classes, marginal + 1, 65_535) + kept_size(candidates, is_lost)
  prove kept_size(totals, is_lost) == room - left + total_size(ranked[..kept])

  prove total_size(ranked) == total_size(candidates)
    and total_size(candidates) == size_between(totals, classes, marginal, marginal)
  if kept < ranked.size {
    best = ranked[kept]
    prove totals[best.number] == best and is_flagged(is_lost, best.number)
    prove kept_size(totals, is_lost) + best.byte_size > room
    prove every gone in totals {
      if is_flagged(is_lost, gone.number) { not outranks(gone, best) }
    }
  } else {
    prove marginal == 0
  }
}
