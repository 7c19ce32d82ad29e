// Chooses what to drop from an event that's over its budget.
part proofs/budget

import parallel
import ./groups { Forest, Piece }
import ./record { Loss }

data Group { number: Size, strength: Size = 0, samples: Size = 0, byte_size: Size = 0 }

fn Group.add(edit self, other: Group) {
  @strength += other.strength
  @samples += other.samples
  @byte_size += other.byte_size
}

// The groups of one section, some of which may carry on into other sections. There's a member for
// each piece, but only the pieces of the first and last channels that have any are kept whole.
pub type Survey {
  totals: List<Group> = [],
  members: List<Member> = [],
  top: List<Piece> = [],
  bottom: List<Piece> = [],
}

type Member { channel: u32, group: u32, byte_size: Size }

pub fn Survey.new() -> Survey { Survey {} }

pub fn Survey.update(edit self, pieces: [Piece], crosses_channels: Bool) {
  labels = if crosses_channels {
    groups.label(pieces)
  } else {
    Forest.new(pieces.size).into_labels()
  }

  var totals = empty_groups(labels)
  for index, piece in pieces {
    Piece { start, end, byte_size, strength, .. } = piece
    number = labels[index]
    totals[number].add(Group { number, strength, samples: end - start, byte_size })
  }

  last = pieces.size - 1
  overwrite(edit @totals, totals)
  overwrite(
    edit @top,
    pieces[..pieces.partition_point(piece => piece.channel == pieces[0].channel)],
  )
  overwrite(
    edit @bottom,
    pieces[pieces.partition_point(piece => piece.channel < pieces[last].channel)..],
  )

  @members.clear()
  @members.reserve_exact(pieces.size)
  for index, piece in pieces {
    Piece { channel, byte_size, .. } = piece
    @members.push(Member { channel: u32(channel), group: u32(labels[index]), byte_size })
  }
}

fn overwrite<T: Plain>(edit list: List<T>, items: [T]) {
  list.clear()
  list.reserve_exact(items.size)
  list.extend(items)
}

fn empty_groups(labels: [Size]) -> List<Group> {
  claim every number, group in result { group == Group { number } }

  var last = -1
  for label in labels { last = max(last, label) }
  List.filled_by(last + 1, number => Group { number })
}

// Drops the weakest groups' runs from the sections' bodies until they fit in `room` between them,
// and returns what was lost. There's a survey of each body.
pub fn trim(
  edit bodies: [List<u8>],
  surveys: [Survey],
  room: Size,
  crosses_channels: Bool,
) -> Loss {
  require not bodies.is_empty(), surveys.size == bodies.size

  // The sections' groups are numbered one after another, and `labels` turns those numbers into the
  // event's.
  var starts: List<Size> = [0]
  for index, survey in surveys { starts.push(starts[index] + survey.totals.size) }
  var forest = Forest.new(starts[surveys.size])
  if crosses_channels { join_sections(edit forest, surveys, starts) }
  labels = forest.into_labels()

  var totals = empty_groups(labels)
  for index, survey in surveys {
    invariant are_numbered(totals)

    for own, group in survey.totals {
      invariant are_numbered(totals)

      totals[labels[starts[index] + own]].add(group)
    }
  }

  is_lost = choose_lost(totals, room)
  var channels = List.filled(surveys.size, List<Size>())
  parallel.each_index(surveys.size, index => {
    own_lost = labels[starts[index]..starts[index + 1]].map(number => is_lost[number])
    channels[index] = surveys[index].remove(edit bodies[index], own_lost)
  })

  Loss { ..count_loss(totals, is_lost), channels: channels.flatten() }
}

// Joins the groups that meet where one section ends and the next begins.
fn join_sections(edit forest: Forest, surveys: [Survey], starts: [Size]) {
  contacts =
    parallel.filled_by(surveys.size - 1, index => surveys[index].contacts(surveys[index + 1]))
  for index, pairs in contacts {
    for (upper, lower) in pairs {
      forest.join(starts[index] + upper, starts[index + 1] + lower)
    }
  }
}

// Returns the numbers of a group of this section and one of the next, wherever two touch.
fn Survey.contacts(self, next: Survey) -> List<(u32, u32)> {
  from = @members.size - @bottom.size
  var pairs = List<(u32, u32)>()
  groups.each_contact(@bottom, next.top, (upper, lower) => {
    pairs.push((@members[from + upper].group, next.members[lower].group))
  })

  pairs
}

// Removes the lost groups' runs from the section's body, and returns the channels that lost any.
fn Survey.remove(self, edit body: List<u8>, is_lost: [Bool]) -> List<Size> {
  var channels = List<Size>(), from: Size = 0, to: Size = 0
  for piece in @members {
    if not is_lost[piece.group] {
      body.copy_items(from, to, piece.byte_size)
      to += piece.byte_size
    } else if channels.last() != piece.channel {
      channels.push(piece.channel)
    }

    from += piece.byte_size
  }

  body.truncate(to)
  channels
}

fn count_loss(totals: [Group], is_lost: [Bool]) -> Loss {
  var loss = Loss {}
  for number, group in totals {
    share = Int(is_lost[number])  // Multiplying is quicker than a branch that goes either way.
    loss.groups += u32(share)
    loss.samples += u32(share * group.samples)
    loss.strength += u64(share * group.strength)
    loss.strongest = max(loss.strongest, u64(share * group.strength))
  }

  loss
}

// Returns whether each group has to go. They're dealt into classes of about equal strength, so that
// only the class in which the room runs out has to be sorted.
fn choose_lost(totals: [Group], room: Size) -> List<Bool> {
  proved require are_numbered(totals)
  claim is_right_choice(result, totals, room)

  classes = totals.map(group => class_of(group.strength))
  prove are_classes(classes, totals) by { classes_rise() }
  var class_sizes = List.filled(Int(classes.max() else 0) + 1, 0)
  for number, group in totals {
    invariant every class, size in class_sizes {
      size == size_between(totals[..number], classes, class, class)
    }

    prove size_between(totals[..number], classes, classes[number], classes[number])
      <= total_size(totals[..number])
    prove total_size(totals[..number]) <= total_size(totals)
    class_sizes[classes[number]] += group.byte_size
  }

  var marginal = u16(class_sizes.size - 1), left = room
  while marginal > 0 and class_sizes[marginal] <= left {
    invariant marginal < class_sizes.size
    invariant left == room - size_between(totals, classes, marginal + 1, 65_535)

    prove size_between(totals, classes, marginal, 65_535)
      == size_between(totals, classes, marginal, marginal)
        + size_between(totals, classes, marginal + 1, 65_535)
    left -= class_sizes[marginal]
    marginal -= 1
  }

  var is_lost = classes.map(class => class < marginal), candidates = List<Group>()
  for number, class in classes {
    invariant candidates == in_class(totals[..number], classes, marginal)
    invariant are_in_order(candidates) and every group in candidates { group.number < number }

    if class == marginal { candidates.push(totals[number]) }
  }

  kept = rank(edit candidates, left)
  prove every group in candidates {
    totals.get(group.number) == group and classes[group.number] == marginal
  }

  prove every number, group in totals {
    if classes[number] == marginal { candidates.has(group) }
  }

  for index in kept..candidates.size {
    invariant is_lost.size == totals.size and every number, group in totals {
      is_lost[number] == (classes[number] < marginal or candidates[kept..index].has(group))
    }

    is_lost[candidates[index].number] = true
  }

  proof chooses_rightly(totals, classes, marginal, candidates, kept, is_lost, room)
  is_lost
}

// There are 16 classes for each doubling of strength, and a stronger group's is never lower.
fn class_of(strength: Size) -> u16 {
  claim never panics
  claim result == class_for(strength)

  shift = max(strength.bit_width() - 5, 0)
  u16(16 * shift + (strength >> shift))
}

// Sorts the groups, strongest first, and returns how many of them to keep. The sort is stable, so
// of two equal groups, the one that starts later goes first.
fn rank(edit candidates: List<Group>, room: Size) -> Size {
  proved require are_in_order(candidates)
  claim is_permutation(candidates, old candidates) and result <= candidates.size
  claim is_ranked(candidates)

  // No group that's lost is stronger than one that's kept.
  claim every kept in candidates[..result] {
    every lost in candidates[result..] { lost.strength <= kept.strength }
  }

  // The kept groups fit, and the strongest of the others wouldn't have.
  claim total_size(candidates[..result]) <= room
  claim every lost in candidates[result..] { lost.strength <= candidates[result].strength }
  claim if result < candidates.size { total_size(candidates[..result + 1]) > room }

  candidates.sort_by_int(group => -group.strength)
  var left = room
  for count, group in candidates {
    if group.byte_size > left { return count }
    left -= group.byte_size
  }

  candidates.size
}

spec fn total_size(some_groups: [Group]) -> Int { some_groups.sum(group => group.byte_size) }

// The rule for what's lost from an event whose groups have to fit in `room`.
spec fn is_right_choice(is_lost: [Bool], totals: [Group], room: Int) -> Bool {
  // The kept groups fit, and each of them outranks each lost one.
  is_lost.size == totals.size
    and kept_size(totals, is_lost) <= room
    and (every kept in totals {
      every lost in totals {
        if is_lost.get(kept.number) == false and is_flagged(is_lost, lost.number) {
          outranks(kept, lost)
        }
      }
    })
    // The best of the lost ones wouldn't have fit too.
    and if is_lost.has(true) {
      any best in totals {
        is_flagged(is_lost, best.number)
          and kept_size(totals, is_lost) + best.byte_size > room
          and every lost in totals {
            if is_flagged(is_lost, lost.number) { not outranks(lost, best) }
          }
      }
    }
}

spec fn kept_size(totals: [Group], is_lost: [Bool]) -> Int {
  totals.sum(group => if is_flagged(is_lost, group.number) { 0 } else { group.byte_size })
}

spec fn outranks(one: Group, other: Group) -> Bool {
  one.strength > other.strength or (one.strength == other.strength and one.number < other.number)
}

spec fn is_flagged(flags: [Bool], number: Int) -> Bool { flags.get(number) == true }

spec fn are_numbered(totals: [Group]) -> Bool {
  every number, group in totals { group.number == number }
}
