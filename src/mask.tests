import /test/plain

fn marks_of(hits: Mask, before: Size, after: Size, reach: Size) -> Mask {
  var marks = Mask.new(hits.channels, hits.ticks)
  marks.words.fill(u64.max_value())  // This stands for what an earlier event left.
  marks.set_to_windows(hits, before, after)
  marks.spread(reach)
  marks
}

test "a hit grows into a rectangle, which stops at the event's edges" {
  hits = drawn([
    "#.........",
    "..........",
    "..........",
    "........#.",
    "..........",
  ])

  expect marks_of(hits, 1, 2, 1) == drawn([
    "###.......",
    "###.......",
    ".......###",
    ".......###",
    ".......###",
  ])
}

test "windows can be far larger than the event" {
  expect marks_of(drawn(["...", ".#."]), 1 << 56, 1 << 56, 1 << 56) == drawn(["###", "###"])
}

test "a stretch can cross words, and end at the last tick" {
  ticks = each(191, 192, 193)
  mask = mask_of([List.filled_by(ticks, tick => tick == 0 or 60 <= tick < 130 or tick >= 190)])
  var stretches = List<(Int, Int)>()
  mask.each_stretch(0, (start, end) => stretches.push((start, end)))
  expect stretches == [(0, 1), (60, 130), (190, ticks)]
}

type Few = Int where 0 <= it <= 12
type Ticks = Int where 1 <= it <= 200

test "marks match the plain version" (
  points: List<(u8, u8)>,
  more_channels: Few,
  ticks: Ticks,
  before: u8,
  after: u8,
  reach: Few,
) {
  var hits = List.filled(more_channels + 1, List.filled(ticks, false))
  for (channel, tick) in points { hits[Int(channel) % hits.size][Int(tick) % ticks] = true }
  expected = plain.marks(hits, before, after, reach)
  expect marks_of(mask_of(hits), before, after, reach) == mask_of(expected)
}
