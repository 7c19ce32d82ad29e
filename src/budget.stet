// Chooses what to drop from an event that's over its budget.
part proofs/budget

import parallel
import ./groups { Forest, Piece, Search, runs_of, sample_count }
import ./record { Loss }

data Group { number: Size, strength: Size = 0, samples: Size = 0, byte_size: Size = 0 }

fn Group.add(edit self, other: Group) {
  @strength += other.strength
  @samples += other.samples
  @byte_size += other.byte_size
}

// The groups of one section, some of which may carry on into other sections. There's a member for
// each piece, but only the pieces of the first and last channels that have any are kept whole.
pub type Survey {
  totals: List<Group> = [],
  members: List<Member> = [],
  top: List<Piece> = [],
  bottom: List<Piece> = [],
  pub readonly pieces: ProofOnly<List<Piece>> = proof_only([]),
  pub readonly crosses_channels: ProofOnly<Bool> = proof_only(false),
}
  claim groups.are_in_order(@pieces) and are_members(@members, @pieces)
  claim are_totals(@totals, shares_of(@members, @pieces)) and @totals.size <= @members.size
  claim are_ends(@top, @bottom, @pieces)
  claim if @crosses_channels { are_joined(shares_of(@members, @pieces)) }

type Member { channel: u32, group: u32, byte_size: Size }

pub fn Survey.new() -> Survey { Survey {} }

pub fn Survey.update(edit self, pieces: [Piece], crosses_channels: Bool) {
  proved require groups.are_in_order(pieces), sample_count(pieces) < 1 << 32
  claim never panics
  claim identical(@pieces, pieces) and @crosses_channels == crosses_channels

  labels = if crosses_channels {
    groups.label(pieces)
  } else {
    Forest.new(pieces.size).into_labels()
  }

  prove pieces.size <= sample_count(pieces)
  @members.clear()
  @members.reserve_exact(pieces.size)
  for index, piece in pieces {
    invariant are_members(@members, pieces[..index])
      and every k, member in @members { member.group == labels[k] }

    Piece { channel, byte_size, .. } = piece
    @members.push(Member { channel: u32(channel), group: u32(labels[index]), byte_size })
  }

  spec shares = shares_of(@members, pieces)
  proof counts_samples(@members, pieces)
  var totals = empty_groups(labels)
  for index, piece in pieces {
    invariant adds_up(totals, shares[..index])

    Piece { start, end, byte_size, strength, .. } = piece
    number = labels[index]
    proof total_is_possible(shares, index, number)
    totals[number].add(Group { number, strength, samples: end - start, byte_size })
  }

  proof has_samples(totals, shares)
  last = pieces.size - 1
  overwrite(edit @totals, totals)
  overwrite(
    edit @top,
    pieces[..pieces.partition_point(piece => piece.channel == pieces[0].channel)],
  )
  overwrite(
    edit @bottom,
    pieces[pieces.partition_point(piece => piece.channel < pieces[last].channel)..],
  )

  @pieces = proof_only(pieces)
  @crosses_channels = proof_only(crosses_channels)
}

fn overwrite<T: Plain>(edit list: List<T>, items: [T]) {
  list.clear()
  list.reserve_exact(items.size)
  list.extend(items)
}

fn empty_groups(labels: [Size]) -> List<Group> {
  proved require groups.are_labels(labels)
  claim never panics
  claim result.size <= labels.size and every label in labels { label < result.size }
  claim every number, group in result { group == Group { number } and labels.has(number) }

  var last = -1
  for index, label in labels {
    invariant every earlier in labels[..index] { earlier <= last }
    invariant last == -1 or labels.has(last)

    last = max(last, label)
  }

  List.filled_by(last + 1, number => Group { number })
}

// Drops the weakest groups' runs from the sections' bodies until they fit in `room` between them,
// and returns what was lost. There's a survey of each body.
pub fn trim(
  edit bodies: [List<u8>],
  surveys: [Survey],
  room: Size,
  crosses_channels: Bool,
) -> Loss {
  require not bodies.is_empty(), surveys.size == bodies.size
  proved require are_surveys(surveys, crosses_channels)

  Numbering { starts, labels } = number_groups(surveys, crosses_channels)
  var totals = empty_groups(labels)
  for index, survey in surveys {
    invariant are_numbered(totals)

    for own, group in survey.totals {
      invariant are_numbered(totals)

      totals[labels[starts[index] + own]].add(group)
    }
  }

  is_lost = choose_lost(totals, room)
  var channels = List.filled(surveys.size, List<Size>())
  parallel.each_index(surveys.size, index => {
    own_lost = labels[starts[index]..starts[index + 1]].map(number => is_lost[number])
    channels[index] = surveys[index].remove(edit bodies[index], own_lost)
  })

  Loss { ..count_loss(totals, is_lost), channels: channels.flatten() }
}

// The sections' groups are numbered one after another, with each section's from its item of
// `starts` on. `labels` turns those numbers into the event's.
type Numbering { starts: List<Size>, labels: List<Size> }

fn number_groups(surveys: [Survey], crosses_channels: Bool) -> Numbering {
  proved require surveys.size > 0, are_surveys(surveys, crosses_channels)
  claim never panics
  claim result.covers(surveys)
  claim if crosses_channels {
    every index in 1..surveys.size {
      every upper in surveys[index - 1].shares() {
        every lower in surveys[index].shares() {
          if upper.piece.touches(lower.piece) {
            result.label(index - 1, upper.group) == result.label(index, lower.group)
          }
        }
      }
    }
  }

  var starts: List<Size> = [0]
  for index, survey in surveys {
    invariant are_starts(starts, surveys[..index])
    invariant starts[index] <= surveys[..index].sum(earlier => sample_count(earlier.pieces))

    prove survey.pieces.size <= sample_count(survey.pieces)
    proof counts_fewer(surveys, index + 1)
    starts.push(starts[index] + survey.totals.size)
  }

  var forest = Forest.new(starts[surveys.size])
  if crosses_channels { join_sections(edit forest, surveys, starts) }
  Numbering { starts, labels: forest.into_labels() }
}

// Joins the groups that meet where one section ends and the next begins.
fn join_sections(edit forest: Forest, surveys: [Survey], starts: [Size]) {
  proved require surveys.size > 0, are_apart(surveys), are_starts(starts, surveys)
  proved require forest.size() == starts[surveys.size]
  claim never panics
  claim forest.size() == (old forest).size()
  claim every index in 1..surveys.size {
    every upper in surveys[index - 1].shares() {
      every lower in surveys[index].shares() {
        if upper.piece.touches(lower.piece) {
          forest.root(starts[index - 1] + upper.group) == forest.root(starts[index] + lower.group)
        }
      }
    }
  }

  contacts =
    parallel.filled_by(surveys.size - 1, index => surveys[index].contacts(surveys[index + 1]))
  prove every index, pairs in contacts { are_contacts(pairs, surveys[index], surveys[index + 1]) }
  for index, pairs in contacts {
    invariant forest.size() == starts[surveys.size]
    invariant every done in 0..index {
      has_joined(forest, contacts[done], starts[done], starts[done + 1])
    }

    for count, (upper, lower) in pairs {
      invariant forest.size() == starts[surveys.size]
      invariant every done in 0..index {
        has_joined(forest, contacts[done], starts[done], starts[done + 1])
      }

      invariant has_joined(forest, pairs[..count], starts[index], starts[index + 1])

      forest.join(starts[index] + upper, starts[index + 1] + lower)
    }
  }
}

// Returns the numbers of a group of this section and one of the next, wherever two touch.
fn Survey.contacts(self, next: Survey) -> List<(u32, u32)> {
  claim never panics
  claim terminates
  claim are_contacts(result, self, next)

  from = @members.size - @bottom.size
  var pairs = List<(u32, u32)>(), search = Search {}
  while search.has_more(@bottom, next.top) {
    invariant every pair in pairs { pair.0 < @totals.size and pair.1 < next.totals.size }
    invariant every i, one in @bottom {
      every j, other in next.top {
        if one.touches(other) and search.has_passed(i, j) {
          pairs.has((@members[from + i].group, next.members[j].group))
        }
      }
    }

    invariant pairs.size <= search.upper + search.lower
    decreases @bottom.size + next.top.size - search.upper - search.lower

    (upper, lower) = (search.upper, search.lower)
    if search.step(@bottom, next.top) {
      prove @shares()[from + upper].group < @totals.size
        and next.shares()[lower].group < next.totals.size
      pairs.push((@members[from + upper].group, next.members[lower].group))
    }
  }

  proof only_ends_touch(self, next)
  pairs
}

// Removes the lost groups' runs from the section's body, and returns the channels that lost any.
fn Survey.remove(self, edit body: List<u8>, is_lost: [Bool]) -> List<Size> {
  var channels = List<Size>(), from: Size = 0, to: Size = 0
  for piece in @members {
    if not is_lost[piece.group] {
      body.copy_items(from, to, piece.byte_size)
      to += piece.byte_size
    } else if channels.last() != piece.channel {
      channels.push(piece.channel)
    }

    from += piece.byte_size
  }

  body.truncate(to)
  channels
}

fn count_loss(totals: [Group], is_lost: [Bool]) -> Loss {
  var loss = Loss {}
  for number, group in totals {
    share = Int(is_lost[number])  // Multiplying is quicker than a branch that goes either way.
    loss.groups += u32(share)
    loss.samples += u32(share * group.samples)
    loss.strength += u64(share * group.strength)
    loss.strongest = max(loss.strongest, u64(share * group.strength))
  }

  loss
}

// Returns whether each group has to go. They're dealt into classes of about equal strength, so that
// only the class in which the room runs out has to be sorted.
fn choose_lost(totals: [Group], room: Size) -> List<Bool> {
  proved require are_numbered(totals)
  claim is_right_choice(result, totals, room)

  classes = totals.map(group => class_of(group.strength))
  prove are_classes(classes, totals) by { classes_rise() }
  var class_sizes = List.filled(Int(classes.max() else 0) + 1, 0)
  for number, group in totals {
    invariant every class, size in class_sizes {
      size == size_between(totals[..number], classes, class, class)
    }

    prove size_between(totals[..number], classes, classes[number], classes[number])
      <= total_size(totals[..number])
    prove total_size(totals[..number]) <= total_size(totals)
    class_sizes[classes[number]] += group.byte_size
  }

  var marginal = u16(class_sizes.size - 1), left = room
  while marginal > 0 and class_sizes[marginal] <= left {
    invariant marginal < class_sizes.size
    invariant left == room - size_between(totals, classes, marginal + 1, 65_535)

    prove size_between(totals, classes, marginal, 65_535)
      == size_between(totals, classes, marginal, marginal)
        + size_between(totals, classes, marginal + 1, 65_535)
    left -= class_sizes[marginal]
    marginal -= 1
  }

  var is_lost = classes.map(class => class < marginal), candidates = List<Group>()
  for number, class in classes {
    invariant candidates == in_class(totals[..number], classes, marginal)
    invariant are_in_order(candidates) and every group in candidates { group.number < number }

    if class == marginal { candidates.push(totals[number]) }
  }

  kept = rank(edit candidates, left)
  prove every group in candidates {
    totals.get(group.number) == group and classes[group.number] == marginal
  }

  prove every number, group in totals {
    if classes[number] == marginal { candidates.has(group) }
  }

  for index in kept..candidates.size {
    invariant is_lost.size == totals.size and every number, group in totals {
      is_lost[number] == (classes[number] < marginal or candidates[kept..index].has(group))
    }

    is_lost[candidates[index].number] = true
  }

  proof chooses_rightly(totals, classes, marginal, candidates, kept, is_lost, room)
  is_lost
}

// There are 16 classes for each doubling of strength, and a stronger group's is never lower.
fn class_of(strength: Size) -> u16 {
  claim never panics
  claim result == class_for(strength)

  shift = max(strength.bit_width() - 5, 0)
  u16(16 * shift + (strength >> shift))
}

// Sorts the groups, strongest first, and returns how many of them to keep. The sort is stable, so
// of two equal groups, the one that starts later goes first.
fn rank(edit candidates: List<Group>, room: Size) -> Size {
  proved require are_in_order(candidates)
  claim is_permutation(candidates, old candidates) and result <= candidates.size
  claim is_ranked(candidates)

  // No group that's lost is stronger than one that's kept.
  claim every kept in candidates[..result] {
    every lost in candidates[result..] { lost.strength <= kept.strength }
  }

  // The kept groups fit, and the strongest of the others wouldn't have.
  claim total_size(candidates[..result]) <= room
  claim every lost in candidates[result..] { lost.strength <= candidates[result].strength }
  claim if result < candidates.size { total_size(candidates[..result + 1]) > room }

  candidates.sort_by_int(group => -group.strength)
  var left = room
  for count, group in candidates {
    if group.byte_size > left { return count }
    left -= group.byte_size
  }

  candidates.size
}

spec fn total_size(some_groups: [Group]) -> Int { some_groups.sum(group => group.byte_size) }

// The rule for what's lost from an event whose groups have to fit in `room`.
spec fn is_right_choice(is_lost: [Bool], totals: [Group], room: Int) -> Bool {
  // The kept groups fit, and each of them outranks each lost one.
  is_lost.size == totals.size
    and kept_size(totals, is_lost) <= room
    and (every kept in totals {
      every lost in totals {
        if is_lost.get(kept.number) == false and is_flagged(is_lost, lost.number) {
          outranks(kept, lost)
        }
      }
    })
    // The best of the lost ones wouldn't have fit too.
    and if is_lost.has(true) {
      any best in totals {
        is_flagged(is_lost, best.number)
          and kept_size(totals, is_lost) + best.byte_size > room
          and every lost in totals {
            if is_flagged(is_lost, lost.number) { not outranks(lost, best) }
          }
      }
    }
}

spec fn kept_size(totals: [Group], is_lost: [Bool]) -> Int {
  totals.sum(group => if is_flagged(is_lost, group.number) { 0 } else { group.byte_size })
}

spec fn outranks(one: Group, other: Group) -> Bool {
  one.strength > other.strength or (one.strength == other.strength and one.number < other.number)
}

spec fn is_flagged(flags: [Bool], number: Int) -> Bool { flags.get(number) == true }

spec fn are_numbered(totals: [Group]) -> Bool {
  every number, group in totals { group.number == number }
}

// A piece, and the number of its group.
pub spec data Share { group: Int, piece: Piece }

pub spec type Measure = strength | samples | byte_size

pub spec fn Share.amount(self, measure: Measure) -> Int {
  match measure {
    :strength => @piece.strength
    :samples => @piece.end - @piece.start
    :byte_size => @piece.byte_size
  }
}

spec fn total_of(shares: [Share], number: Int, measure: Measure) -> Int {
  shares.sum(share => if share.group == number { share.amount(measure) } else { 0 })
}

// Whether each share is in a group, and each group's totals are those of its shares.
spec fn adds_up(totals: [Group], shares: [Share]) -> Bool {
  are_numbered(totals)
    and (every share in shares { 0 <= share.group < totals.size })
    and every number, group in totals {
      group.strength == total_of(shares, number, :strength)
        and group.samples == total_of(shares, number, :samples)
        and group.byte_size == total_of(shares, number, :byte_size)
    }
}

// The same, and no group is empty.
spec fn are_totals(totals: [Group], shares: [Share]) -> Bool {
  adds_up(totals, shares) and every group in totals { group.samples > 0 }
}

// Whether pieces that touch are in the same group.
spec fn are_joined(shares: [Share]) -> Bool {
  every upper in shares {
    every lower in shares {
      if upper.piece.touches(lower.piece) { upper.group == lower.group }
    }
  }
}

// Whether these are surveys of an event's sections, in order.
pub spec fn are_surveys(surveys: [Survey], crosses_channels: Bool) -> Bool {
  are_apart(surveys)
    and surveys.sum(survey => sample_count(survey.pieces)) < 1 << 32
    and every survey in surveys { survey.crosses_channels == crosses_channels }
}

// Each section has a channel at least, so only adjacent sections have adjacent channels.
pub spec fn are_apart(surveys: [Survey]) -> Bool {
  every j, later in surveys {
    every i in 0..j { surveys[i].is_above(later, j - i) }
  }
}

pub spec fn Survey.is_above(self, later: Survey, distance: Int) -> Bool {
  every upper in @pieces {
    every lower in later.pieces { upper.channel + distance <= lower.channel }
  }
}
