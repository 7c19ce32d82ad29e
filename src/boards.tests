import random
import /test/plain

fn shifts_of(boards: Boards, baselines: [u16], samples: [u16]) -> List<List<Int>> {
  var shifts = Shifts.new(boards, baselines.size, samples.size / baselines.size)
  shifts.update(baselines, samples)
  List.filled_by(baselines.size, channel => shifts.of(channel).map(shift => Int(shift)))
}

// Returns the shift of a board with one tick, whose baselines are all 500.
fn shift_for(max_shift: MaxShift, samples: [u16]) -> Int {
  shifts_of(Boards { size: samples.size, max_shift }, samples.map(_ => u16(500)), samples)[0][0]
}

test "a shift is the median offset, or the lower of the middle two" {
  expect shift_for(20, [515, 515, 515, 515, 500, 500, 500, 500]) == 0
  expect shift_for(20, [515, 515, 515, 515, 515, 500, 500, 500]) == 15
  expect shift_for(20, [485, 485, 485, 485, 500, 500, 500, 500]) == -15
  expect shift_for(20, [0, 65_535, 497, 498, 503, 504, 505, 506, 499]) == 3
}

test "a shift is limited either way" {
  max_shift = each(0, 1, 20, 64, 127)
  expect shift_for(max_shift, List.filled(8, u16(65_535))) == max_shift
  expect shift_for(max_shift, List.filled(8, u16(0))) == -max_shift
}

test "a count doesn't wrap on a board of more than 65,535 channels" {
  expect shift_for(3, List.filled_by(131_073, channel => u16(501 + channel % 2))) == 1
}

test "shifts match the plain version, even at the ends of the range" (seed: Int) {
  var rng = random.new(seed)
  size = [8, 9, 32, 255, 256][rng.below(5)]
  boards = Boards { size, max_shift: [0, 1, 20, 63, 64, 127][rng.below(6)] }
  ticks = if size > 32 { rng.between(1, 3) } else { [1, 20, 63, 64, 65, 130][rng.below(6)] }
  spread = [1, 10, 200, 65_535][rng.below(4)]
  baselines = List.filled_by(size * rng.between(1, 3), _ => {
    [u16(0), 5, 500, 65_530, 65_535][rng.below(5)]
  })

  shared = List.filled_by(ticks, _ => rng.between(-150, 150))
  samples = List.filled_by(baselines.size * ticks, at => {
    value = baselines[at / ticks] + shared[at % ticks] + rng.between(-spread, spread)
    u16(value.clamp(0, 65_535))
  })

  expected = plain.shifts(boards, baselines, samples.chunks(ticks).list())
  expect shifts_of(boards, baselines, samples) == expected
}
