import random

test "sorting one class loses the same groups as sorting them all" (seed: Int) {
  var rng = random.new(seed)
  bits = [0, 3, 8, 48][rng.below(4)]
  var totals = List.filled_by(rng.below(100), number => {
    Group { number, strength: rng.below(2 << rng.between(0, bits)), byte_size: rng.between(7, 12) }
  })

  room = rng.between(0, totals.sum(group => group.byte_size))
  for _ in 0..rng.below(min(totals.size, 5) + 1) {
    totals[rng.below(totals.size)].byte_size = room + rng.below(3)
  }

  var ranked = totals.filter(group => group.byte_size <= room)
  kept = rank(edit ranked, room)
  is_lost = choose_lost(totals, room)
  for place, group in ranked { expect is_lost[group.number] == (place >= kept) }
  for group in totals { expect is_lost[group.number] or group.byte_size <= room }
}
