// Joins marked samples into pulse groups, which are kept or lost as a whole.

// The marked ticks `start..end` of one channel, and how many bytes their runs take.
pub data Piece { channel: Size, start: Size, end: Size, byte_size: Size }

// Returns the number of each piece's group. Pieces in adjacent channels are in the same group if
// they share a tick. The pieces have to be in order of position, and groups are numbered from 0 in
// the order of their first pieces.
pub fn label(pieces: [Piece]) -> List<Size> {
  // This is a union-find forest in which a parent always comes before its child.
  var parents: List<Size> = List.filled_by(pieces.size, index => index)
  var first: Size = 0  // The first piece that this one or a later one could touch.
  for index, piece in pieces {
    above = piece.channel - 1
    while (pieces[first].channel, pieces[first].end) <= (above, piece.start) { first += 1 }

    var other = first
    while pieces[other].channel == above and pieces[other].start < piece.end {
      (a, b) = (find_root(edit parents, other), find_root(edit parents, index))
      parents[max(a, b)] = min(a, b)
      other += 1
    }
  }

  var labels = List<Size>(), count: Size = 0
  for index, parent in parents {
    if parent == index {
      labels.push(count)
      count += 1
    } else {
      labels.push(labels[parent])
    }
  }

  labels
}

// Halves the path as it goes, which keeps later searches short.
fn find_root(edit parents: [Size], start: Size) -> Size {
  var at = start
  while parents[at] != at {
    parents[at] = parents[parents[at]]
    at = parents[at]
  }

  at
}
