// Joins marked samples into pulse groups, which are kept or lost as a whole.

// The marked ticks `start..end` of one channel, how many bytes their runs take, and the sum of
// their hits' distances from the baseline.
pub data Piece {
  channel: Size,
  start: Size,
  end: Size,
  byte_size: Size = 0,
  strength: Size = 0,
  runs: ProofOnly<List<u8>> = proof_only([]),
}

// Returns the number of each piece's group. Pieces in adjacent channels are in the same group if
// they share a tick. The pieces have to be in order of position, and groups are numbered from 0 in
// the order of their first pieces.
pub fn label(pieces: [Piece]) -> List<Size> {
  var forest = Forest.new(pieces.size)
  each_contact(pieces, pieces, (earlier, later) => forest.join(earlier, later))
  forest.into_labels()
}

// Calls `visit` with the indexes of each piece of `above` and each of `below` that's in the next
// channel and shares a tick with it.
pub inline fn each_contact(above: [Piece], below: [Piece], visit: fn(Size, Size)) {
  var i: Size = 0, j: Size = 0
  while i < above.size and j < below.size {
    (upper, lower) = (above[i], below[j])
    (upper_start, upper_end) =
      (place(upper.channel + 1, upper.start), place(upper.channel + 1, upper.end))
    (lower_start, lower_end) = (place(lower.channel, lower.start), place(lower.channel, lower.end))
    if (upper_start < lower_end) & (lower_start < upper_end) { visit(i, j) }
    i += Int(upper_end <= lower_end)
    j += Int(lower_end <= upper_end)
  }
}

// Returns a number that's in the order of channel and then tick.
fn place(channel: Size, tick: Size) -> u64 { (u64(channel) << 32) + u64(tick) }

// A union-find forest, in which a parent always comes before its child.
pub type Forest { parents: List<Size> }

pub fn Forest.new(count: Size) -> Forest {
  Forest { parents: List.filled_by(count, index => index) }
}

pub inline fn Forest.join(edit self, one: Size, other: Size) {
  (a, b) = (@find_root(one), @find_root(other))
  @parents[max(a, b)] = min(a, b)
}

// Halves the path as it goes, which keeps later searches short.
inline fn Forest.find_root(edit self, start: Size) -> Size {
  var at = @parents[start]
  while @parents[at] != at {
    @parents[at] = @parents[@parents[at]]
    at = @parents[at]
  }

  at
}

// Returns the number of each item's tree. Trees are numbered in the order of their first items.
pub fn Forest.into_labels(take self) -> List<Size> {
  var labels = take @parents, count: Size = 0
  for index in 0..labels.size {
    // A root is its own parent, so it reads the next number back. There's no branch to mispredict.
    parent = labels[index]
    labels[index] = count
    labels[index] = labels[parent]
    count += Int(parent == index)
  }

  labels
}

// Whether the piece's numbers are ones that an event could give it.
pub spec fn Piece.is_possible(self) -> Bool {
  @channel + 1 < 1 << 32
    and @start < @end < 1 << 32
    and @byte_size == @runs.size
    and @byte_size <= 9 * (@end - @start)
    and @strength <= 65_535 * (@end - @start)
}

// Whether there's a gap between the piece and a later one.
pub spec fn Piece.is_before(self, later: Piece) -> Bool {
  @channel < later.channel or (@channel == later.channel and @end < later.start)
}

pub spec fn are_in_order(pieces: [Piece]) -> Bool {
  every j, later in pieces {
    later.is_possible() and every earlier in pieces[..j] { earlier.is_before(later) }
  }
}

pub spec fn runs_of(pieces: [Piece]) -> List<u8> { pieces.flat_map(piece => piece.runs) }

pub spec fn sample_count(pieces: [Piece]) -> Int { pieces.sum(piece => piece.end - piece.start) }
