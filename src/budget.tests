import random

test "sorting one class loses the same groups as sorting them all" (seed: Int) {
  var rng = random.new(seed)
  bits = [0, 3, 8, 48][rng.below(4)]
  totals = List.filled_by(rng.below(100), number => {
    Group { number, strength: rng.below(2 << rng.between(0, bits)), byte_size: rng.between(7, 12) }
  })

  room = rng.between(0, totals.sum(group => group.byte_size))
  var ranked = copy totals
  kept = rank(edit ranked, room)
  is_lost = choose_lost(totals, room)
  for place, group in ranked { expect is_lost[group.number] == (place >= kept) }
}
