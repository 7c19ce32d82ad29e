import random
import /test/plain
import ./mask { drawn }

fn pieces_of(marks: plain.Grid) -> List<Piece> {
  var pieces = List<Piece>()
  for channel, flags in marks {
    var start = 0
    for same in flags.chunks_by(flag => flag) {
      if same[0] {
        pieces.push(Piece { channel, start, end: start + same.size, byte_size: 0 })
      }

      start += same.size
    }
  }

  pieces
}

fn labels_of(lines: [Str]) -> List<Size> { label(pieces_of(drawn(lines))) }

test "a later piece can join groups that began apart" {
  expect labels_of([
    "#.#.#.#",
    "#.###.#",
    "###...#",
  ]) == [0, 0, 0, 1, 0, 0, 1, 0, 1]
}

test "a corner or an empty channel doesn't join pieces" {
  expect labels_of([
    ".#.",
    "#.#",
    "...",
    "#.#",
  ]) == [0, 1, 2, 3, 4]
}

test "groups match the plain version's flood fill" (seed: Int) {
  var rng = random.new(seed)
  density = rng.float()
  grid = List.filled_by(12, _ => List.filled_by(20, _ => rng.chance(density)))
  expected = plain.groups(grid, crosses_channels: true)
  pieces = pieces_of(grid)
  labels = label(pieces)
  for index, piece in pieces {
    expect expected[labels[index]].has((piece.channel, piece.start))
  }
}
