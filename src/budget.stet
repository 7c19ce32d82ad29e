// Chooses what to drop from an event that's over its budget.
import ./groups { Piece }
import ./record { Loss }

pub data Group { number: Size, strength: Size = 0, samples: Size = 0, byte_size: Size = 0 }

// Drops the weakest groups' runs from `body` until it fits in `room`, and returns what was lost.
// `body` has the pieces' runs in order, and `labels` has the number of each piece's group.
pub fn trim(
  edit body: List<u8>,
  room: Size,
  pieces: [Piece],
  labels: [Size],
  strength_of: fn(Piece) -> Size,
) -> Loss {
  require labels.size == pieces.size
  claim body.size <= room

  var totals = add_up(pieces, labels, strength_of)
  var is_lost = List.filled(totals.size, false), loss = Loss {}
  kept = rank(edit totals, room)
  for index in kept..totals.size {
    invariant every group in totals[kept..index] { is_flagged(is_lost, group.number) }

    group = totals[index]
    is_lost[group.number] = true
    loss.groups += 1
    loss.samples += u32(group.samples)
    loss.strength += u64(group.strength)
    loss.strongest = max(loss.strongest, u64(group.strength))
  }

  // Only the kept groups are left, so they fit, and `add_up` says that their pieces do too.
  prove groups_left(totals[kept..], is_lost) == 0
  prove groups_left(totals[..kept], is_lost) <= total_size(totals[..kept])

  var from: Size = 0, to: Size = 0
  for index, piece in pieces {
    invariant to == pieces_left(pieces, labels, index, is_lost)

    if not is_lost[labels[index]] {
      body.copy_items(from, to, piece.byte_size)
      to += piece.byte_size
    } else if loss.channels.last() != piece.channel {
      loss.channels.push(piece.channel)
    }

    from += piece.byte_size
  }

  body.truncate(to)
  loss
}

// Returns each group's totals, in order of number.
fn add_up(pieces: [Piece], labels: [Size], strength_of: fn(Piece) -> Size) -> List<Group> {
  require labels.size == pieces.size
  claim every is_lost: List<Bool> {
    groups_left(result, is_lost) == pieces_left(pieces, labels, pieces.size, is_lost)
  }

  var totals = List<Group>()
  for index, piece in pieces {
    invariant every number, group in totals { group.number == number }

    number = labels[index]
    if number == totals.size { totals.push(Group { number }) }
    edit group = totals[number]
    group.strength += strength_of(piece)
    group.samples += piece.end - piece.start
    group.byte_size += piece.byte_size
  }

  totals
}

// Sorts the groups, strongest first, and returns how many of them to keep. The sort is stable, so
// of two equal groups, the one that starts later goes first.
fn rank(edit candidates: List<Group>, room: Size) -> Size {
  claim is_permutation(candidates, old candidates) and result <= candidates.size

  // No group that's lost is stronger than one that's kept.
  claim every kept in candidates[..result] {
    every lost in candidates[result..] { lost.strength <= kept.strength }
  }

  // The kept groups fit, and the strongest of the others wouldn't have.
  claim total_size(candidates[..result]) <= room
  claim every lost in candidates[result..] { lost.strength <= candidates[result].strength }
  claim if result < candidates.size { total_size(candidates[..result + 1]) > room }

  candidates.sort_by_int(group => -group.strength)
  var left = room
  for count, group in candidates {
    if group.byte_size > left { return count }
    left -= group.byte_size
  }

  candidates.size
}

spec fn total_size(some_groups: [Group]) -> Int { some_groups.sum(group => group.byte_size) }

spec fn is_flagged(flags: [Bool], number: Int) -> Bool { flags.get(number) == true }

// The bytes of the groups that aren't lost.
spec fn groups_left(totals: [Group], is_lost: [Bool]) -> Int {
  totals.sum(group => if is_flagged(is_lost, group.number) { 0 } else { group.byte_size })
}

// The bytes of those of the first `count` pieces that aren't lost.
spec fn pieces_left(pieces: [Piece], labels: [Size], count: Int, is_lost: [Bool]) -> Int {
  if count <= 0 or count > pieces.size or count > labels.size { return 0 }
  pieces_left(pieces, labels, count - 1, is_lost)
    + if is_flagged(is_lost, labels[count - 1]) { 0 } else { pieces[count - 1].byte_size }
}
