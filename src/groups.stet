// Joins marked samples into pulse groups, which are kept or lost as a whole.

part proofs/groups

import ./hits { max_height }

// The marked ticks `start..end` of one channel, and the sum of the sizes of their hits' heights.
// They add `byte_size` bytes to a record, of which `run_size` are runs and the rest are shifts.
pub data Piece {
  channel: Size,
  start: Size,
  end: Size,
  byte_size: Size = 0,
  run_size: Size = 0,
  strength: Size = 0,
  runs: ProofOnly<List<u8>> = proof_only([]),
}

// Returns the number of each piece's group. Pieces in adjacent channels are in the same group if
// they share a tick. The pieces have to be in order of position, and groups are numbered from 0 in
// the order of their first pieces.
internal fn label(pieces: [Piece]) -> List<Size> {
  proved require are_in_order(pieces)
  claim never panics
  claim result.size == pieces.size and are_labels(result)
  claim every i, upper in pieces {
    every j, lower in pieces {
      if upper.touches(lower) { result[i] == result[j] }
    }
  }

  claim every side: Side {
    if side.cuts_nothing(pieces) {
      every i, one in pieces {
        every j, other in pieces {
          if result[i] == result[j] { side.has(one) == side.has(other) }
        }
      }
    }
  }

  var forest = Forest.new(pieces.size), search = Search {}
  while search.has_more(pieces, pieces) {
    invariant forest.size() == pieces.size
    invariant every i, upper in pieces {
      every j, lower in pieces {
        if upper.touches(lower) and search.has_passed(i, j) { forest.root(i) == forest.root(j) }
      }
    }

    invariant every side: Side {
      if side.cuts_nothing(pieces) {
        every i, one in pieces {
          every j, other in pieces {
            if forest.root(i) == forest.root(j) { side.has(one) == side.has(other) }
          }
        }
      }
    }

    decreases 2 * pieces.size - search.upper - search.lower

    (earlier, later) = (search.upper, search.lower)
    if search.step(pieces, pieces) { forest.join(earlier, later) }
  }

  forest.into_labels()
}

// A search for the pieces of `below` that touch pieces of `above`. It has got to these indexes.
pub data Search { upper: Size = 0, lower: Size = 0 }

pub inline fn Search.has_more(self, above: [Piece], below: [Piece]) -> Bool {
  @upper < above.size and @lower < below.size
}

// Returns whether the two current pieces touch, and moves on without passing any others that do.
internal inline fn Search.step(edit self, above: [Piece], below: [Piece]) -> Bool {
  proved require are_in_order(above), are_in_order(below), @upper < above.size, @lower < below.size
  claim never panics
  claim result == above[old @upper].touches(below[old @lower])
  claim @upper + @lower > old @upper + old @lower
  claim every i, one in above {
    every j, other in below {
      if one.touches(other) and @has_passed(i, j) {
        (old self).has_passed(i, j) or (i == old @upper and j == old @lower)
      }
    }
  }

  (upper, lower) = (above[@upper], below[@lower])
  (upper_start, upper_end) =
    (place(upper.channel + 1, upper.start), place(upper.channel + 1, upper.end))
  (lower_start, lower_end) = (place(lower.channel, lower.start), place(lower.channel, lower.end))
  @upper += Int(upper_end <= lower_end)
  @lower += Int(lower_end <= upper_end)
  (upper_start < lower_end) & (lower_start < upper_end)
}

// Returns a number that's in the order of channel and then tick.
fn place(channel: Size, tick: Size) -> u64 { (u64(channel) << 32) + u64(tick) }

// A union-find forest, in which a parent always comes before its child.
pub type Forest { parents: List<Size> }
  claim is_forest(@parents)

pub fn Forest.new(count: Size) -> Forest {
  claim result.size() == count and every i in 0..count { result.root(i) == i }

  Forest { parents: List.filled_by(count, index => index) }
}

internal inline fn Forest.join(edit self, one: Size, other: Size) {
  proved require one < @size(), other < @size()
  claim never panics
  claim @size() == (old self).size() and @root(one) == @root(other)
  claim every i in 0..@size() {
    every j in 0..@size() {
      if (old self).root(i) == (old self).root(j) { @root(i) == @root(j) }
    }
  }

  claim every i in 0..@size() {
    was = (old self).root(i)
    (a, b) = ((old self).root(one), (old self).root(other))
    @root(i) == if was == max(a, b) { min(a, b) } else { was }
  }

  (a, b) = (@find_root(one), @find_root(other))
  proof links_roots(@parents, max(a, b), min(a, b))
  @parents[max(a, b)] = min(a, b)
}

// Halves the path as it goes, which keeps later searches short.
inline fn Forest.find_root(edit self, start: Size) -> Size {
  proved require start < @size()
  claim never panics
  claim @size() == (old self).size() and result == @root(start)
  claim every i in 0..@size() { @root(i) == (old self).root(i) }

  var at = @parents[start]
  while @parents[at] != at {
    invariant root_in(@parents, at) == (old self).root(start)
    invariant every i in 0..@parents.size { root_in(@parents, i) == (old self).root(i) }
    decreases at

    proof skips_parent(@parents, at)
    @parents[at] = @parents[@parents[at]]
    at = @parents[at]
  }

  at
}

// Returns the number of each item's tree. Trees are numbered in the order of their first items.
pub fn Forest.into_labels(take self) -> List<Size> {
  claim never panics
  claim result.size == @size() and are_labels(result)
  claim every i in 0..@size() { result[i] == result[@root(i)] }
  claim every i in 0..@size() {
    every j in 0..@size() {
      if result[i] == result[j] { @root(i) == @root(j) }
    }
  }

  spec parents = @parents
  var labels = take @parents, count: Size = 0
  for index in 0..labels.size {
    invariant every i in 0..index {
      labels[i] < count and labels[i] == labels[root_in(parents, i)]
    }

    invariant every i in 0..index {
      every j in 0..index {
        if labels[i] == labels[j] { root_in(parents, i) == root_in(parents, j) }
      }
    }

    invariant every number in 0..count {
      any i in 0..index { labels[i] == number }
    }

    // A root is its own parent, so it reads the next number back. There's no branch to mispredict.
    parent = labels[index]
    labels[index] = count
    labels[index] = labels[parent]
    count += Int(parent == index)
  }

  labels
}

pub spec fn Forest.size(self) -> Int { @parents.size }

// The first item of an item's tree.
pub spec fn Forest.root(self, item: Int) -> Int { root_in(@parents, item) }

// Whether these number some groups from 0, and skip no number.
pub spec fn are_labels(labels: [Size]) -> Bool {
  every number in labels {
    number < labels.size and every less in 0..number { labels.has(less) }
  }
}

pub spec fn Search.has_passed(self, upper: Int, lower: Int) -> Bool {
  upper < @upper or lower < @lower
}

// Whether `lower` is in the next channel, and shares a tick with the piece.
pub spec fn Piece.touches(self, lower: Piece) -> Bool {
  lower.channel == @channel + 1 and @start < lower.end and lower.start < @end
}

// Whether the piece's numbers are ones that an event could give it.
pub spec fn Piece.is_possible(self) -> Bool {
  @channel + 1 < 1 << 32
    and @start < @end < 1 << 32
    and @run_size == @runs.size
    and @run_size <= @byte_size <= 10 * (@end - @start)
    and @strength <= max_height * (@end - @start)
}

// Whether there's a gap between the piece and a later one.
pub spec fn Piece.is_before(self, later: Piece) -> Bool {
  @channel < later.channel or (@channel == later.channel and @end < later.start)
}

pub spec fn are_in_order(pieces: [Piece]) -> Bool {
  every j, later in pieces {
    later.is_possible() and every earlier in pieces[..j] { earlier.is_before(later) }
  }
}

pub spec fn runs_of(pieces: [Piece]) -> List<u8> { pieces.flat_map(piece => piece.runs) }

pub spec fn sample_count(pieces: [Piece]) -> Int { pieces.sum(piece => piece.end - piece.start) }

// One side of a cut through some pieces, given by the channel and start of each piece that it has.
// Two pieces are connected if they're on the same side of every cut that parts none that touch.
pub spec data Side { starts: List<(Int, Int)> }

pub spec fn Side.has(self, piece: Piece) -> Bool {
  opaque
  any start in @starts { start.0 == piece.channel and start.1 == piece.start }
}

pub spec fn Side.cuts_nothing(self, pieces: [Piece]) -> Bool {
  every upper in pieces {
    every lower in pieces {
      if upper.touches(lower) { @has(upper) == @has(lower) }
    }
  }
}
