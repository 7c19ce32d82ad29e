// Lemmas and invariants for budget.stet. Nothing here is compiled.
part of budget

spec fn are_in_order(some_groups: [Group]) -> Bool {
  every j, later in some_groups {
    every earlier in some_groups[..j] { earlier.number < later.number }
  }
}

spec fn is_ranked(some_groups: [Group]) -> Bool {
  every j, later in some_groups {
    every earlier in some_groups[..j] { outranks(earlier, later) }
  }
}

spec fn class_for(strength: Size) -> Int {
  opaque
  shift = max(strength.bit_width() - 5, 0)
  16 * shift + (strength >> shift)
}

proof fn class_rises(weaker: Size, stronger: Size) {
  require weaker <= stronger
  claim class_for(weaker) <= class_for(stronger)

  (less, more) = (max(weaker.bit_width() - 5, 0), max(stronger.bit_width() - 5, 0))
  prove less <= more by bits
  prove weaker >> less < 32 by bits
  prove more == 0 or stronger >> more >= 16 by bits
}

proof fn classes_rise() {
  claim every stronger: Size {
    every weaker: Size {
      if weaker <= stronger { class_for(weaker) <= class_for(stronger) }
    }
  } by {
    if weaker <= stronger { class_rises(weaker, stronger) }
  }
}

// Whether each group has a class. Class 0 has just the oversized ones, and of the others, one in a
// higher class is always stronger.
spec fn are_classes(classes: [u16], totals: [Group], room: Int) -> Bool {
  classes.size == totals.size
    and (every i, group in totals { (classes[i] == 0) == is_oversized(group, room) })
    and every i, one in totals {
      every j, other in totals {
        if classes[i] > classes[j] > 0 { one.strength > other.strength }
      }
    }
}

spec fn class_in(classes: [u16], group: Group) -> Int { classes.get(group.number) else 0 }

spec fn in_class(totals: [Group], classes: [u16], class: Int) -> List<Group> {
  totals.filter(group => class_in(classes, group) == class)
}

// The bytes of the groups in the classes from `lowest` to `highest`.
spec fn size_between(totals: [Group], classes: [u16], lowest: Int, highest: Int) -> Int {
  totals.sum(group => if lowest <= class_in(classes, group) <= highest {
    group.byte_size
  } else {
    0
  })
}

// Sorting only the marginal class gives the choice that sorting every group would.
proof fn chooses_rightly(
  totals: [Group],
  classes: [u16],
  marginal: u16,
  ranked: [Group],
  kept: Int,
  is_lost: [Bool],
  room: Int,
) {
  spec left = room - size_between(totals, classes, marginal + 1, 65_535)
  spec candidates = in_class(totals, classes, marginal)

  require are_numbered(totals), are_classes(classes, totals, room), is_lost.size == totals.size
  require is_permutation(ranked, candidates), is_ranked(ranked), 0 <= kept <= ranked.size
  require marginal >= 1, marginal == 1 or size_between(totals, classes, marginal, marginal) > left
  require total_size(ranked[..kept]) <= left,
    kept == ranked.size or total_size(ranked[..kept + 1]) > left
  require every number, group in totals {
    is_lost[number] == (classes[number] < marginal or ranked[kept..].has(group))
  }

  claim is_right_choice(is_lost, totals, room)

  prove every group in ranked {
    totals.get(group.number) == group and classes[group.number] == marginal
  }

  prove every place, group in ranked { is_flagged(is_lost, group.number) == (place >= kept) }

  prove kept_size(ranked[..kept], is_lost) == total_size(ranked[..kept])
  prove kept_size(totals, is_lost)
    == size_between(totals, classes, marginal + 1, 65_535) + kept_size(candidates, is_lost)
  prove kept_size(ranked[kept..], is_lost) == 0
  prove kept_size(totals, is_lost) == room - left + total_size(ranked[..kept])

  if kept < ranked.size {
    best = ranked[kept]
    prove every lost in totals {
      if is_crowded_out(lost, is_lost, room) { not outranks(lost, best) }
    }
  }
}

// The bytes of a group and of those that outrank it.
spec fn size_down_to(last: Group, some_groups: [Group]) -> Int {
  some_groups.sum(group => if outranks(last, group) { 0 } else { group.byte_size })
}

// A group that isn't oversized is kept just if it fits beside the others that outrank it.
proof fn goes_by_rank(is_lost: [Bool], totals: [Group], room: Int, group: Group) {
  spec others = not_oversized(totals, room)

  require are_numbered(totals), is_right_choice(is_lost, totals, room), others.has(group)

  claim is_flagged(is_lost, group.number) == (size_down_to(group, others) > room)

  if is_flagged(is_lost, group.number) {
    prove every best in totals {
      if is_crowded_out(best, is_lost, room) and not outranks(group, best) {
        size_down_to(group, others) >= kept_size(others, is_lost) + best.byte_size
      }
    }
  }
}

proof fn stays_in_order(totals: [Group], room: Int) {
  require are_numbered(totals)
  claim are_in_order(not_oversized(totals, room))
  claim every group in not_oversized(totals, room) { group.number < totals.size }
  decreases totals.size

  if totals.size > 0 { stays_in_order(totals[..totals.size - 1], room) }
}

proof fn ranks_alike(ours: [Group], theirs: [Group], k: Int, count: Int) {
  require are_alike(ours, theirs), are_in_order(ours), are_in_order(theirs)
  require 0 <= k < ours.size, 0 <= count <= ours.size
  claim size_down_to(ours[k], ours[..count]) == size_down_to(theirs[k], theirs[..count])
  decreases count

  if count > 0 { ranks_alike(ours, theirs, k, count - 1) }
}

spec fn are_members(members: [Member], pieces: [Piece]) -> Bool {
  members.size == pieces.size and every index, member in members {
    member.channel == pieces[index].channel and member.run_size == pieces[index].run_size
  }
}

spec fn shares_of(members: [Member], pieces: [Piece]) -> List<Share> {
  decreases members.size
  claim result.size == min(members.size, pieces.size)
  claim every index, share in result {
    share.group == members[index].group and identical(share.piece, pieces[index])
  }

  last = members.last() else return []
  earlier = shares_of(members[..members.size - 1], pieces)
  if pieces.get(members.size - 1) is some(piece) {
    earlier + [Share { group: last.group, piece }]
  } else {
    earlier
  }
}

// Whether `top` and `bottom` have the pieces of the first and the last channel.
spec fn are_ends(top: [Piece], bottom: [Piece], pieces: [Piece]) -> Bool {
  max(top.size, bottom.size) <= pieces.size
    and identical(top, pieces[..top.size])
    and identical(bottom, pieces[pieces.size - bottom.size..])
    and every index, piece in pieces {
      (index < top.size or piece.channel > pieces[0].channel)
        and (index >= pieces.size - bottom.size or piece.channel < pieces[pieces.size - 1].channel)
    }
}

spec fn are_possible(shares: [Share]) -> Bool {
  (every share in shares { share.piece.is_possible() })
    and shares.sum(share => share.amount(:samples)) < 1 << 32
}

// No sum of an event's shares comes near to overflowing.
proof fn total_is_possible(shares: [Share], count: Int, number: Int) {
  require are_possible(shares), 0 <= count <= shares.size

  spec samples = total_of(shares[..count], number, :samples)
  claim 0 <= samples < 1 << 32
  claim total_of(shares[..count], number, :strength) <= max_height * samples
  claim total_of(shares[..count], number, :byte_size) <= 10 * samples
}

proof fn has_samples(totals: [Group], shares: [Share]) {
  require adds_up(totals, shares), are_possible(shares)
  require every number in 0..totals.size {
    any share in shares { share.group == number }
  }

  claim are_totals(totals, shares)
}

proof fn counts_samples(members: [Member], pieces: [Piece]) {
  require members.size == pieces.size
  claim shares_of(members, pieces).sum(share => share.amount(:samples)) == sample_count(pieces)
}

spec fn Survey.shares(self) -> List<Share> { shares_of(@members, @pieces) }

spec fn are_starts(starts: [Size], surveys: [Survey]) -> Bool {
  starts.size == surveys.size + 1
    and starts[0] == 0
    and (every index, survey in surveys { starts[index + 1] == starts[index] + survey.totals.size })
    and every j, later in starts {
      every earlier in starts[..j] { earlier <= later }
    }
}

spec fn Numbering.covers(self, surveys: [Survey]) -> Bool {
  are_starts(@starts, surveys)
    and @labels.size == @starts[surveys.size] < 1 << 32
    and groups.are_labels(@labels)
}

// The event's number for a section's group.
spec fn Numbering.label(self, index: Int, own: Int) -> Int {
  @labels.get((@starts.get(index) else 0) + own) else 0
}

spec fn are_contacts(pairs: [(u32, u32)], above: Survey, below: Survey) -> Bool {
  (every pair in pairs { pair.0 < above.totals.size and pair.1 < below.totals.size })
    and (every pair in pairs { is_contact(pair.0, pair.1, above, below) })
    and if above.is_above(below, 1) {
      every upper in above.shares() {
        every lower in below.shares() {
          if upper.piece.touches(lower.piece) {
            any pair in pairs { pair.0 == upper.group and pair.1 == lower.group }
          }
        }
      }
    }
}

spec fn has_joined(forest: Forest, pairs: [(u32, u32)], above: Int, below: Int) -> Bool {
  every pair in pairs {
    max(above + pair.0, below + pair.1) < forest.size()
      and forest.root(above + pair.0) == forest.root(below + pair.1)
  }
}

proof fn only_ends_touch(above: Survey, below: Survey) {
  spec from = above.pieces.size - above.bottom.size
  claim if above.is_above(below, 1) {
    every i, upper in above.pieces {
      every j, lower in below.pieces {
        if upper.touches(lower) {
          i >= from and j < below.top.size and above.bottom[i - from].touches(below.top[j])
        }
      }
    }
  }
}

proof fn counts_fewer(surveys: [Survey], count: Int) {
  require 0 <= count <= surveys.size
  claim surveys[..count].sum(survey => sample_count(survey.pieces))
    <= surveys.sum(survey => sample_count(survey.pieces))

  prove every survey in surveys { sample_count(survey.pieces) >= 0 }
}

// The section's shares, with the event's numbers for their groups.
spec fn Survey.shares_in(self, labels: [Size]) -> List<Share> {
  @shares().map(share => Share { group: labels.get(share.group) else 0, piece: share.piece })
}

spec fn Numbering.own_labels(self, index: Int) -> [Size] {
  (start, end) = (@starts.get(index) else 0, @starts.get(index + 1) else 0)
  if start <= end <= @labels.size { @labels[start..end] } else { [] }
}

// The shares of the first `count` sections.
spec fn Numbering.shares(self, surveys: [Survey], count: Int) -> List<Share> {
  decreases max(count, 0)

  survey = surveys.get(count - 1) else return []
  @shares(surveys, count - 1) + survey.shares_in(@own_labels(count - 1))
}

// Adding up some of the groups is adding up their shares.
proof fn sums_by_group(
  totals: [Group],
  shares: [Share],
  measure: Measure,
  is_chosen: fn(Int) -> Bool,
  count: Int,
) {
  require adds_up(totals, shares), 0 <= count <= totals.size
  claim totals[..count].sum(group => if is_chosen(group.number) {
    group.amount(measure)
  } else {
    0
  })
    == shares.sum(share => if share.group < count and is_chosen(share.group) {
      share.amount(measure)
    } else {
      0
    })

  decreases count

  if count > 0 { sums_by_group(totals, shares, measure, is_chosen, count - 1) }
}

proof fn sums_lost(totals: [Group], shares: [Share], is_lost: [Bool], measure: Measure) {
  require adds_up(totals, shares)
  claim lost_total(totals, is_lost, measure) == lost_amount(shares, is_lost, measure)

  sums_by_group(totals, shares, measure, number => is_flagged(is_lost, number), totals.size)
}

proof fn sums_all(totals: [Group], shares: [Share], measure: Measure) {
  require adds_up(totals, shares)
  claim totals.sum(group => group.amount(measure)) == shares.sum(share => share.amount(measure))

  sums_by_group(totals, shares, measure, _ => true, totals.size)
}

proof fn totals_are_possible(totals: [Group], shares: [Share]) {
  require are_totals(totals, shares), are_possible(shares)
  claim total_size(totals) < 1 << 56 and totals.size < 1 << 32

  sums_all(totals, shares, :byte_size)
  sums_all(totals, shares, :samples)
  prove shares.sum(share => share.amount(:byte_size))
    <= 10 * shares.sum(share => share.amount(:samples))
}

proof fn counts_loss(totals: [Group], shares: [Share], is_lost: [Bool]) {
  require adds_up(totals, shares), are_possible(shares)
  claim lost_total(totals, is_lost, :samples) == lost_amount(shares, is_lost, :samples) < 1 << 32
  claim lost_total(totals, is_lost, :strength) == lost_amount(shares, is_lost, :strength) < 1 << 49
  claim kept_runs(shares, is_lost).size <= kept_size(totals, is_lost)

  sums_lost(totals, shares, is_lost, :samples)
  sums_lost(totals, shares, is_lost, :strength)
  sums_lost(totals, shares, is_lost, :byte_size)
  sums_all(totals, shares, :byte_size)
  prove lost_amount(shares, is_lost, :samples) <= shares.sum(share => share.amount(:samples))
  prove lost_amount(shares, is_lost, :strength)
    <= max_height * lost_amount(shares, is_lost, :samples)
  prove kept_size(totals, is_lost) + lost_total(totals, is_lost, :byte_size)
    == totals.sum(group => group.amount(:byte_size))
  prove every count in 0..shares.size + 1 {
    kept_runs(shares[..count], is_lost).size + lost_amount(shares[..count], is_lost, :byte_size)
      <= shares[..count].sum(share => share.amount(:byte_size))
  }
}

pub proof fn size_of_joined(bodies: [List<u8>]) {
  claim joined(bodies).size == bodies.sum(body => body.size)
}

// The total of those of a section's groups that are part of the event's group `number`.
spec fn labeled_total(totals: [Group], labels: [Size], number: Int, measure: Measure) -> Int {
  totals.sum(group => if (labels.get(group.number) else 0) == number {
    group.amount(measure)
  } else {
    0
  })
}

proof fn labeled_total_grows(totals: [Group], labels: [Size], number: Int, count: Int) {
  require 0 <= count <= totals.size
  claim every measure: Measure {
    labeled_total(totals[..count], labels, number, measure)
      <= labeled_total(totals, labels, number, measure)
  }
}

proof fn adds_measure(
  survey: Survey,
  labels: [Size],
  before: [Share],
  number: Int,
  measure: Measure,
) {
  claim total_of(before + survey.shares_in(labels), number, measure)
    == total_of(before, number, measure) + labeled_total(survey.totals, labels, number, measure)

  sums_by_group(
    survey.totals,
    survey.shares(),
    measure,
    own => (labels.get(own) else 0) == number,
    survey.totals.size,
  )
  prove total_of(survey.shares_in(labels), number, measure)
    == labeled_total(survey.totals, labels, number, measure)
}

proof fn adds_section(survey: Survey, totals: [Group], labels: [Size], before: [Share]) {
  spec after = before + survey.shares_in(labels)

  require adds_up(totals, before), are_possible(after)

  claim every number, group in totals {
    total_of(after, number, :strength)
        == group.strength + labeled_total(survey.totals, labels, number, :strength)
        < 1 << 49
      and total_of(after, number, :samples)
        == group.samples + labeled_total(survey.totals, labels, number, :samples)
        < 1 << 48
      and total_of(after, number, :byte_size)
        == group.byte_size + labeled_total(survey.totals, labels, number, :byte_size)
        < 1 << 48
  } by {
    adds_measure(survey, labels, before, number, :strength)
    total_is_possible(after, after.size, number)
  }
}

proof fn earlier_shares_are_possible(
  numbering: Numbering,
  surveys: [Survey],
  fewer: Int,
  count: Int,
) {
  require 0 <= fewer <= count <= surveys.size, are_possible(numbering.shares(surveys, count))
  claim are_possible(numbering.shares(surveys, fewer))
  decreases count

  if fewer < count {
    earlier_shares_are_possible(numbering, surveys, fewer, count - 1)
  }
}

// Whether a share of the event is the one that a section has for one of its own.
spec fn Numbering.is_from(self, share: Share, index: Int, own: Share) -> Bool {
  identical(share.piece, own.piece) and share.group == @label(index, own.group)
}

proof fn lists_shares(numbering: Numbering, surveys: [Survey], count: Int) {
  require numbering.covers(surveys), are_apart(surveys), 0 <= count <= surveys.size

  spec shares = numbering.shares(surveys, count)
  spec pieces = surveys[..count].flat_map(survey => survey.pieces)
  claim identical(shares.map(share => share.piece), pieces) and groups.are_in_order(pieces)
  claim shares.sum(share => share.amount(:samples))
    == surveys[..count].sum(survey => sample_count(survey.pieces))
  claim every share in shares {
    any index in 0..count {
      any own in surveys[index].shares() { numbering.is_from(share, index, own) }
    }
  }

  decreases count

  if count > 0 {
    survey = surveys[count - 1]
    earlier = surveys[..count - 1].flat_map(one => one.pieces)
    added = survey.shares_in(numbering.own_labels(count - 1))
    lists_shares(numbering, surveys, count - 1)
    counts_samples(survey.members, survey.pieces)
    prove identical(added.map(share => share.piece), survey.pieces)
    prove identical(pieces, earlier + survey.pieces)
    prove every k, share in added { numbering.is_from(share, count - 1, survey.shares()[k]) }
    prove every k, piece in earlier {
      every later in survey.pieces { piece.channel < later.channel }
    } by {
      prove identical(numbering.shares(surveys, count - 1)[k].piece, piece)
    }
  }
}

spec fn Numbering.joins_sections(self, surveys: [Survey]) -> Bool {
  every index in 1..surveys.size {
    every upper in surveys[index - 1].shares() {
      every lower in surveys[index].shares() {
        if upper.piece.touches(lower.piece) {
          @label(index - 1, upper.group) == @label(index, lower.group)
        }
      }
    }
  }
}

proof fn numbers_shares(numbering: Numbering, surveys: [Survey], crosses_channels: Bool) {
  require numbering.covers(surveys), are_surveys(surveys, crosses_channels)
  require not crosses_channels or numbering.joins_sections(surveys)

  spec shares = numbering.shares(surveys, surveys.size)
  spec pieces = surveys.flat_map(survey => survey.pieces)
  claim identical(shares.map(share => share.piece), pieces) and groups.are_in_order(pieces)
  claim are_possible(shares) and (not crosses_channels or are_joined(shares))

  lists_shares(numbering, surveys, surveys.size)
  if crosses_channels {
    prove every i in 0..surveys.size {
      every j in 0..surveys.size {
        every upper in surveys[i].shares() {
          every lower in surveys[j].shares() {
            if upper.piece.touches(lower.piece) {
              numbering.label(i, upper.group) == numbering.label(j, lower.group)
            }
          }
        }
      }
    } by {
      if upper.piece.touches(lower.piece) { prove i <= j <= i + 1 }
    }
  }
}

// A section loses the same shares by its own flags as by the event's.
proof fn loses_own(
  numbering: Numbering,
  surveys: [Survey],
  index: Int,
  is_lost: [Bool],
  own_lost: [Bool],
) {
  require numbering.covers(surveys), 0 <= index < surveys.size

  spec labels = numbering.own_labels(index)
  spec own = surveys[index].shares()
  spec added = surveys[index].shares_in(labels)

  require own_lost.size == labels.size,
    every k, label in labels { is_lost.get(label) == own_lost[k] }

  claim kept_runs(numbering.shares(surveys, index + 1), is_lost)
    == kept_runs(numbering.shares(surveys, index), is_lost) + kept_runs(own, own_lost)
  claim every channels: List<Size> {
    if are_lost_channels(channels, own, own_lost) { are_lost_channels(channels, added, is_lost) }
  }

  prove every count in 0..own.size + 1 {
    kept_runs(added[..count], is_lost) == kept_runs(own[..count], own_lost)
  }
}

proof fn adds_lost_channels(
  a: [Size],
  b: [Size],
  a_shares: [Share],
  b_shares: [Share],
  is_lost: [Bool],
) {
  require are_lost_channels(a, a_shares, is_lost), are_lost_channels(b, b_shares, is_lost)
  claim are_lost_channels(a + b, a_shares + b_shares, is_lost)
}

pub proof fn Choice.loses_groups_with_samples(
  self,
  pieces: [Piece],
  room: Int,
  crosses_channels: Bool,
  loss: Loss,
) {
  require @is_right(pieces, room, crosses_channels), @is_recorded_by(loss)
  claim (loss.groups == 0) == (loss.samples == 0)
}

pub proof fn Choice.keeps_what_fits(self, pieces: [Piece], room: Int, crosses_channels: Bool) {
  require @is_right(pieces, room, crosses_channels)
  claim @shares.sum(share => share.amount(:byte_size)) - lost_amount(@shares, @is_lost, :byte_size)
    <= room

  sums_lost(@totals, @shares, @is_lost, :byte_size)
  sums_all(@totals, @shares, :byte_size)
}

spec fn is_contact(upper: Int, lower: Int, above: Survey, below: Survey) -> Bool {
  any one in above.shares() {
    one.group == upper
      and any other in below.shares() { other.group == lower and one.piece.touches(other.piece) }
  }
}

spec fn cuts_no_survey(side: Side, surveys: [Survey]) -> Bool {
  every above in surveys {
    every below in surveys {
      every upper in above.pieces {
        every lower in below.pieces {
          if upper.touches(lower) { side.has(upper) == side.has(lower) }
        }
      }
    }
  }
}

// Whether the pieces of each tree are on one side.
spec fn respects(side: Side, forest: Forest, surveys: [Survey], starts: [Size]) -> Bool {
  starts.size > surveys.size and every i in 0..surveys.size {
    every j in 0..surveys.size {
      every one in surveys[i].shares() {
        every other in surveys[j].shares() {
          if forest.root(starts[i] + one.group) == forest.root(starts[j] + other.group) {
            side.has(one.piece) == side.has(other.piece)
          }
        }
      }
    }
  }
}

spec fn Numbering.is_respected_by(self, side: Side, surveys: [Survey]) -> Bool {
  every i in 0..surveys.size {
    every j in 0..surveys.size {
      every one in surveys[i].shares() {
        every other in surveys[j].shares() {
          if @label(i, one.group) == @label(j, other.group) {
            side.has(one.piece) == side.has(other.piece)
          }
        }
      }
    }
  }
}

proof fn starts_apart(forest: Forest, surveys: [Survey], starts: [Size], crosses_channels: Bool) {
  require are_starts(starts, surveys), every k in 0..starts[surveys.size] { forest.root(k) == k }
  require every survey in surveys { survey.crosses_channels == crosses_channels }
  claim every side: Side {
    if not crosses_channels or cuts_no_survey(side, surveys) {
      respects(side, forest, surveys, starts)
    }
  }
}

proof fn joins_one_side(
  side: Side,
  before: Forest,
  after: Forest,
  surveys: [Survey],
  starts: [Size],
  index: Int,
  upper: Int,
  lower: Int,
) {
  require are_starts(starts, surveys),
    before.size() == starts[surveys.size],
    0 <= index < surveys.size - 1
  require is_contact(upper, lower, surveys[index], surveys[index + 1])
  require cuts_no_survey(side, surveys), respects(side, before, surveys, starts)

  spec (a, b) = (before.root(starts[index] + upper), before.root(starts[index + 1] + lower))

  require every k in 0..before.size() {
    after.root(k) == if before.root(k) == max(a, b) { min(a, b) } else { before.root(k) }
  }

  claim respects(side, after, surveys, starts)

  prove any one in surveys[index].shares() {
    one.group == upper and any other in surveys[index + 1].shares() {
      other.group == lower and side.has(one.piece) == side.has(other.piece)
    }
  }
}

proof fn lists_pieces(surveys: [Survey]) {
  spec pieces = surveys.flat_map(survey => survey.pieces)
  claim every survey in surveys {
    every piece in survey.pieces {
      any one in pieces { identical(one, piece) }
    }
  }
}

proof fn connects_shares(numbering: Numbering, surveys: [Survey], crosses_channels: Bool) {
  require numbering.covers(surveys), are_apart(surveys)
  require every side: Side {
    if not crosses_channels or cuts_no_survey(side, surveys) {
      numbering.is_respected_by(side, surveys)
    }
  }

  spec pieces = surveys.flat_map(survey => survey.pieces)
  claim are_connected(numbering.shares(surveys, surveys.size), pieces, crosses_channels)

  lists_shares(numbering, surveys, surveys.size)
  lists_pieces(surveys)
  prove every side: Side {
    if side.cuts_nothing(pieces) { cuts_no_survey(side, surveys) }
  }
}
