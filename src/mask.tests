import random

test "a stretch can cross words, and end at the last tick" {
  ticks = each(191, 192, 193)
  mask = mask_of([List.filled_by(ticks, tick => tick == 0 or 60 <= tick < 130 or tick >= 190)])
  expect edges(mask.used_words()) == [0, 1, 60, 130, 190, ticks]
}

test "the edges of any part of a mask are where its bits change" (seed: Int) {
  var rng = random.new(seed), flags = List<Bool>()
  for _ in 0..rng.between(1, 150) {
    flags.grow_by([1, 1, 2, 31, 64, 128][rng.below(6)], rng.chance(0.5))
  }

  start = rng.below(flags.size)
  end = rng.between(start, flags.size)
  kept = List.filled_by(flags.size + 1, at => start <= at < end and flags[at])
  changes = List.filled_by(kept.size, at => at).filter(at => kept[at] != (at > 0 and kept[at - 1]))

  var mask = mask_of([flags])
  mask.keep_only(start, end)
  expect edges(mask.used_words()) == changes
}
