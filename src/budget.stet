// Chooses what to drop from an event that's over its budget.
part budget_rule, proofs/budget

import parallel
import ./groups { Forest, Piece, Search, Side, runs_of, sample_count }
import ./hits { max_height }
import ./record { Loss }

data Group { number: Size, strength: Size = 0, samples: Size = 0, byte_size: Size = 0 }

fn Group.add(edit self, other: Group) {
  @strength += other.strength
  @samples += other.samples
  @byte_size += other.byte_size
}

// The groups of one section, some of which may carry on into other sections. There's a member for
// each piece, but only the pieces of the first and last channels that have any are kept whole.
pub type Survey {
  totals: List<Group> = [],
  members: List<Member> = [],
  top: List<Piece> = [],
  bottom: List<Piece> = [],
  pub readonly pieces: ProofOnly<List<Piece>> = proof_only([]),
  pub readonly crosses_channels: ProofOnly<Bool> = proof_only(false),
}
  claim groups.are_in_order(@pieces) and are_members(@members, @pieces)
  claim are_totals(@totals, shares_of(@members, @pieces)) and @totals.size <= @members.size
  claim are_ends(@top, @bottom, @pieces)
  claim if @crosses_channels { are_joined(shares_of(@members, @pieces)) }
  claim are_connected(shares_of(@members, @pieces), @pieces, @crosses_channels)

type Member { channel: u32, group: u32, run_size: Size }

pub fn Survey.new() -> Survey { Survey {} }

internal fn Survey.update(edit self, pieces: [Piece], crosses_channels: Bool) {
  proved require groups.are_in_order(pieces), sample_count(pieces) < 1 << 32
  claim never panics
  claim identical(@pieces, pieces) and @crosses_channels == crosses_channels

  labels = if crosses_channels {
    groups.label(pieces)
  } else {
    Forest.new(pieces.size).into_labels()
  }

  prove pieces.size <= sample_count(pieces)
  @members.clear()
  @members.reserve_exact(pieces.size)
  for index, piece in pieces {
    invariant are_members(@members, pieces[..index])
      and every k, member in @members { member.group == labels[k] }

    Piece { channel, run_size, .. } = piece
    @members.push(Member { channel: u32(channel), group: u32(labels[index]), run_size })
  }

  spec shares = shares_of(@members, pieces)
  proof counts_samples(@members, pieces)
  var totals = empty_groups(labels)
  for index, piece in pieces {
    invariant adds_up(totals, shares[..index])

    Piece { start, end, byte_size, strength, .. } = piece
    number = labels[index]
    proof total_is_possible(shares, index, number)
    totals[number].add(Group { number, strength, samples: end - start, byte_size })
  }

  proof has_samples(totals, shares)
  last = pieces.size - 1
  overwrite(edit @totals, totals)
  overwrite(
    edit @top,
    pieces[..pieces.partition_point(piece => piece.channel == pieces[0].channel)],
  )
  overwrite(
    edit @bottom,
    pieces[pieces.partition_point(piece => piece.channel < pieces[last].channel)..],
  )

  @pieces = proof_only(pieces)
  @crosses_channels = proof_only(crosses_channels)
}

fn overwrite<T: Plain>(edit list: List<T>, items: [T]) {
  list.clear()
  list.reserve_exact(items.size)
  list.extend(items)
}

fn empty_groups(labels: [Size]) -> List<Group> {
  proved require groups.are_labels(labels)
  claim never panics
  claim result.size <= labels.size and every label in labels { label < result.size }
  claim every number, group in result { group == Group { number } and labels.has(number) }

  var last = -1
  for index, label in labels {
    invariant every earlier in labels[..index] { earlier <= last }
    invariant last == -1 or labels.has(last)

    last = max(last, label)
  }

  List.filled_by(last + 1, number => Group { number })
}

// Drops the oversized groups' runs from the sections' bodies, and then the weakest groups' until
// they fit in `room` between them, along with any shifts. Returns what was lost. There's a survey
// of each body.
internal fn trim(
  edit bodies: [List<u8>],
  surveys: [Survey],
  room: Size,
  crosses_channels: Bool,
) -> Loss {
  proved require 0 < surveys.size == bodies.size, are_surveys(surveys, crosses_channels)
  proved require every index, survey in surveys { runs_of(survey.pieces) == bodies[index] }
  spec pieces = surveys.flat_map(survey => survey.pieces)
  claim never panics
  claim bodies.sum(body => body.size) <= room
  claim every channel in result.channels {
    any piece in pieces { piece.channel == channel }
  }

  claim any choice: Choice {
    choice.is_right(pieces, room, crosses_channels)
      and joined(bodies) == kept_runs(choice.shares, choice.is_lost)
      and choice.is_recorded_by(result)
  }

  numbering = number_groups(surveys, crosses_channels)
  spec shares = numbering.shares(surveys, surveys.size)
  proof numbers_shares(numbering, surveys, crosses_channels)
  proof connects_shares(numbering, surveys, crosses_channels)
  totals = add_up(surveys, numbering)
  proof totals_are_possible(totals, shares)
  is_lost = choose_lost(totals, room)

  var channels = List.filled(surveys.size, List<Size>())
  parallel.each_index(surveys.size, index => {
    invariant joined(bodies[..index]) == kept_runs(numbering.shares(surveys, index), is_lost)
    invariant are_lost_channels(
      joined(channels[..index]),
      numbering.shares(surveys, index),
      is_lost,
    )
    invariant every later in index..surveys.size { bodies[later] == (old bodies)[later] }

    own_lost = numbering.labels_of(index).map(number => is_lost[number])
    proof loses_own(numbering, surveys, index, is_lost, own_lost)
    spec (bodies_before, channels_before) = (bodies[..index], channels[..index])
    channels[index] = surveys[index].remove(edit bodies[index], own_lost)
    prove joined(bodies[..index + 1]) == joined(bodies_before) + bodies[index]
    prove joined(channels[..index + 1]) == joined(channels_before) + channels[index]
    proof adds_lost_channels(
      joined(channels_before),
      channels[index],
      numbering.shares(surveys, index),
      surveys[index].shares_in(numbering.own_labels(index)),
      is_lost,
    )
  })

  prove joined(bodies) == kept_runs(shares, is_lost)
  proof counts_loss(totals, shares, is_lost)
  proof size_of_joined(bodies)
  loss = Loss { ..count_loss(totals, is_lost), channels: channels.flatten() }
  prove every k, share in shares { identical(share.piece, pieces[k]) }
  spec choice = Choice { shares, totals, is_lost }
  prove choice.is_right(pieces, room, crosses_channels) and choice.is_recorded_by(loss)
  loss
}

// Returns the totals of the event's groups.
fn add_up(surveys: [Survey], numbering: Numbering) -> List<Group> {
  spec shares = numbering.shares(surveys, surveys.size)
  proved require numbering.covers(surveys), are_possible(shares)
  claim never panics
  claim are_totals(result, shares) and every label in numbering.labels { label < result.size }

  var totals = empty_groups(numbering.labels)
  for index, survey in surveys {
    invariant adds_up(totals, numbering.shares(surveys, index))
    invariant every k in 0..numbering.starts[index] { totals[numbering.labels[k]].samples > 0 }

    labels = numbering.labels_of(index)
    proof earlier_shares_are_possible(numbering, surveys, index + 1, surveys.size)
    survey.add_to(edit totals, labels, proof_only(numbering.shares(surveys, index)))
    prove every k in numbering.starts[index]..numbering.starts[index + 1] {
      numbering.labels[k] == labels[k - numbering.starts[index]]
    }
  }

  totals
}

// Adds the section's groups to the event's, whose totals so far are those of `before`.
inline fn Survey.add_to(
  self,
  edit totals: [Group],
  labels: [Size],
  before: ProofOnly<List<Share>>,
) {
  spec after = before + @shares_in(labels)
  proved require labels.size == @totals.size, every label in labels { label < totals.size }
  proved require adds_up(totals, before), are_possible(after)
  claim never panics
  claim adds_up(totals, after)
  claim every number, group in totals { group.samples >= (old totals)[number].samples }
  claim every label in labels { totals[label].samples > 0 }

  proof adds_section(self, totals, labels, before)
  for own, group in @totals {
    invariant are_numbered(totals) and every label in labels[..own] { totals[label].samples > 0 }
    invariant every number, sum in totals {
      was = (old totals)[number]
      sum.strength == was.strength + labeled_total(@totals[..own], labels, number, :strength)
        and sum.samples == was.samples + labeled_total(@totals[..own], labels, number, :samples)
        and sum.byte_size
          == was.byte_size + labeled_total(@totals[..own], labels, number, :byte_size)
    }

    proof labeled_total_grows(@totals, labels, labels[own], own + 1)
    totals[labels[own]].add(group)
  }
}

// The sections' groups are numbered one after another, with each section's from its item of
// `starts` on. `labels` turns those numbers into the event's.
type Numbering { starts: List<Size>, labels: List<Size> }

// Returns the event's number for each group of a section.
fn Numbering.labels_of(self, index: Size) -> [Size] { @labels[@starts[index]..@starts[index + 1]] }

fn number_groups(surveys: [Survey], crosses_channels: Bool) -> Numbering {
  proved require surveys.size > 0, are_surveys(surveys, crosses_channels)
  claim never panics
  claim result.covers(surveys)
  claim if crosses_channels { result.joins_sections(surveys) }
  claim every side: Side {
    if not crosses_channels or cuts_no_survey(side, surveys) {
      result.is_respected_by(side, surveys)
    }
  }

  var starts: List<Size> = [0]
  for index, survey in surveys {
    invariant are_starts(starts, surveys[..index])
    invariant starts[index] <= surveys[..index].sum(earlier => sample_count(earlier.pieces))

    prove survey.pieces.size <= sample_count(survey.pieces)
    proof counts_fewer(surveys, index + 1)
    starts.push(starts[index] + survey.totals.size)
  }

  var forest = Forest.new(starts[surveys.size])
  proof starts_apart(forest, surveys, starts, crosses_channels)
  if crosses_channels { join_sections(edit forest, surveys, starts) }
  Numbering { starts, labels: forest.into_labels() }
}

// Joins the groups that meet where one section ends and the next begins.
fn join_sections(edit forest: Forest, surveys: [Survey], starts: [Size]) {
  proved require surveys.size > 0, are_apart(surveys), are_starts(starts, surveys)
  proved require forest.size() == starts[surveys.size]
  proved require every side: Side {
    if cuts_no_survey(side, surveys) { respects(side, forest, surveys, starts) }
  }

  claim never panics
  claim forest.size() == (old forest).size()
  claim every side: Side {
    if cuts_no_survey(side, surveys) { respects(side, forest, surveys, starts) }
  }

  claim every index in 1..surveys.size {
    every upper in surveys[index - 1].shares() {
      every lower in surveys[index].shares() {
        if upper.piece.touches(lower.piece) {
          forest.root(starts[index - 1] + upper.group) == forest.root(starts[index] + lower.group)
        }
      }
    }
  }

  contacts =
    parallel.filled_by(surveys.size - 1, index => surveys[index].contacts(surveys[index + 1]))
  prove every index, pairs in contacts { are_contacts(pairs, surveys[index], surveys[index + 1]) }
  for index, pairs in contacts {
    invariant every side: Side {
      if cuts_no_survey(side, surveys) { respects(side, forest, surveys, starts) }
    }

    invariant every done in 0..index {
      has_joined(forest, contacts[done], starts[done], starts[done + 1])
    }

    for (upper, lower) in pairs {
      spec before = forest
      forest.join(starts[index] + upper, starts[index + 1] + lower)
      prove every side: Side {
        if cuts_no_survey(side, surveys) { respects(side, forest, surveys, starts) }
      } by {
        if cuts_no_survey(side, surveys) {
          joins_one_side(side, before, forest, surveys, starts, index, upper, lower)
        }
      }
    }
  }
}

// Returns the numbers of a group of this section and one of the next, wherever two touch.
fn Survey.contacts(self, next: Survey) -> List<(u32, u32)> {
  claim never panics
  claim terminates
  claim are_contacts(result, self, next)

  from = @members.size - @bottom.size
  var pairs = List<(u32, u32)>(), search = Search {}
  while search.has_more(@bottom, next.top) {
    invariant every pair in pairs { pair.0 < @totals.size and pair.1 < next.totals.size }
    invariant every i, one in @bottom {
      every j, other in next.top {
        if one.touches(other) and search.has_passed(i, j) {
          pairs.has((@members[from + i].group, next.members[j].group))
        }
      }
    }

    invariant every pair in pairs { is_contact(pair.0, pair.1, self, next) }
    invariant pairs.size <= search.upper + search.lower
    decreases @bottom.size + next.top.size - search.upper - search.lower

    (upper, lower) = (search.upper, search.lower)
    if search.step(@bottom, next.top) {
      prove @shares()[from + upper].group < @totals.size
        and next.shares()[lower].group < next.totals.size
      prove @shares()[from + upper].piece.touches(next.shares()[lower].piece)
      pairs.push((@members[from + upper].group, next.members[lower].group))
    }
  }

  proof only_ends_touch(self, next)
  pairs
}

// Removes the lost groups' runs from the section's body, and returns the channels that lost any.
fn Survey.remove(self, edit body: List<u8>, is_lost: [Bool]) -> List<Size> {
  spec shares = @shares()
  proved require runs_of(@pieces) == body, is_lost.size == @totals.size
  claim never panics
  claim body == kept_runs(shares, is_lost) and are_lost_channels(result, shares, is_lost)

  var channels = List<Size>(), from: Size = 0, to: Size = 0
  for index, piece in @members {
    invariant to <= from <= body.size and body.size == (old body).size
    invariant body[..to] == kept_runs(shares[..index], is_lost)
    invariant body[from..] == runs_of(@pieces[index..])

    spec share = shares[index]
    prove runs_of(@pieces[index..]) == share.piece.runs + runs_of(@pieces[index + 1..])
    if not is_lost[piece.group] {
      body.copy_items(from, to, piece.run_size)
      to += piece.run_size
    } else if channels.last() != piece.channel {
      channels.push(piece.channel)
    }

    from += piece.run_size
  }

  body.truncate(to)
  channels
}

fn count_loss(totals: [Group], is_lost: [Bool]) -> Loss {
  proved require are_numbered(totals), is_lost.size == totals.size < 1 << 32
  proved require lost_total(totals, is_lost, :samples) < 1 << 32,
    lost_total(totals, is_lost, :strength) < 1 << 49
  claim never panics
  claim is_count_of(result, totals, is_lost)

  var loss = Loss {}
  for number, group in totals {
    invariant is_count_of(loss, totals[..number], is_lost) and loss.groups <= number

    share = Int(is_lost[number])  // Multiplying is quicker than a branch that goes either way.
    loss.groups += u32(share)
    loss.samples += u32(share * group.samples)
    loss.strength += u64(share * group.strength)
    loss.strongest = max(loss.strongest, u64(share * group.strength))
  }

  loss
}

// Returns whether each group has to go. They're dealt into classes of about equal strength, so that
// only the class in which the room runs out has to be sorted. Class 0 has the oversized groups.
// It's always below that one, so they're all lost, and take none of the room.
fn choose_lost(totals: [Group], room: Size) -> List<Bool> {
  proved require are_numbered(totals), total_size(totals) < 1 << 56
  claim never panics
  claim is_right_choice(result, totals, room)

  classes =
    totals.map(group => if group.byte_size > room { 0 } else { 1 + class_of(group.strength) })
  prove are_classes(classes, totals, room) by { classes_rise() }
  var class_sizes = List.filled(max(Int(classes.max() else 0), 1) + 1, 0)
  for number, group in totals {
    invariant every class, size in class_sizes {
      size == size_between(totals[..number], classes, class, class)
    }

    prove size_between(totals[..number], classes, classes[number], classes[number])
      <= total_size(totals[..number])
    prove total_size(totals[..number]) <= total_size(totals)
    class_sizes[classes[number]] += group.byte_size
  }

  var marginal = u16(class_sizes.size - 1), left = room
  while marginal > 1 and class_sizes[marginal] <= left {
    invariant 1 <= marginal < class_sizes.size
    invariant left == room - size_between(totals, classes, marginal + 1, 65_535)

    prove size_between(totals, classes, marginal, 65_535)
      == size_between(totals, classes, marginal, marginal)
        + size_between(totals, classes, marginal + 1, 65_535)
    left -= class_sizes[marginal]
    marginal -= 1
  }

  var is_lost = classes.map(class => class < marginal), candidates = List<Group>()
  for number, class in classes {
    invariant candidates == in_class(totals[..number], classes, marginal)
    invariant are_in_order(candidates) and every group in candidates { group.number < number }

    if class == marginal { candidates.push(totals[number]) }
  }

  kept = rank(edit candidates, left)
  prove every group in candidates {
    totals.get(group.number) == group and classes[group.number] == marginal
  }

  prove every number, group in totals {
    if classes[number] == marginal { candidates.has(group) }
  }

  for index in kept..candidates.size {
    invariant is_lost.size == totals.size and every number, group in totals {
      is_lost[number] == (classes[number] < marginal or candidates[kept..index].has(group))
    }

    is_lost[candidates[index].number] = true
  }

  proof chooses_rightly(totals, classes, marginal, candidates, kept, is_lost, room)
  is_lost
}

// There are 16 classes for each doubling of strength, and a stronger group's is never lower.
fn class_of(strength: Size) -> u16 {
  claim never panics
  claim result == class_for(strength)

  shift = max(strength.bit_width() - 5, 0)
  u16(16 * shift + (strength >> shift))
}

// Sorts the groups, strongest first, and returns how many of them to keep. The sort is stable, so
// of two equal groups, the one that starts later goes first.
fn rank(edit candidates: List<Group>, room: Size) -> Size {
  proved require are_in_order(candidates)
  claim is_permutation(candidates, old candidates) and result <= candidates.size
  claim is_ranked(candidates)

  // The kept groups fit, and the strongest of the others wouldn't have.
  claim total_size(candidates[..result]) <= room
  claim if result < candidates.size { total_size(candidates[..result + 1]) > room }

  candidates.sort_by_int(group => -group.strength)
  var left = room
  for count, group in candidates {
    if group.byte_size > left { return count }
    left -= group.byte_size
  }

  candidates.size
}
