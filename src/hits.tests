import random
import /quiet { Settings }
import /test/plain
import ./mask { drawn, mask_of }

fn hits_of(waveform: [u16], band: Band, polarity: Polarity) -> List<u64> {
  var marks = Mask.new(waveform.size), row = List.filled(waveform.size.ceil_div(64), u64(0))
  trigger = Trigger { polarity, lead_in: 0, tail: 0 }
  mark(waveform, band, trigger, edit marks, 0)
  for word in marks.used_words() { row[word.start / 64] = word.bits }
  row
}

test "a sample at the threshold is quiet, and one beyond it is a hit" {
  band = Band { baseline: 100, threshold: 5 }
  waveform: List<u16> = [94, 95, 100, 105, 106]
  expect hits_of(waveform, band, :both) == [0b10001]
  expect hits_of(waveform, band, :positive) == [0b10000]
  expect hits_of(waveform, band, :negative) == [0b00001]
}

test "each bit follows its sample" (part: List<u16>, band: Band, polarity: Polarity) {
  waveform = part.repeat(16)
  row = hits_of(waveform, band, polarity)
  for tick in 0..row.size * 64 {
    is_hit = waveform.get(tick) is some(sample) and match polarity {
      :positive => Int(sample) - band.baseline > band.threshold
      :negative => Int(band.baseline) - sample > band.threshold
      :both => (Int(sample) - band.baseline).abs() > band.threshold
    }

    expect ((row[tick / 64] >> (tick % 64)) & 1 == 1) == is_hit
  }
}

test "on a board, hits and strengths match the plain version" (seed: Int) {
  var rng = random.new(seed)
  ends = [u16(0), 1, 20, 500, 65_515, 65_534, 65_535]
  band = Band { baseline: ends[rng.below(7)], threshold: ends[rng.below(7)] }
  (polarity, ceiling) = (Polarity.all[rng.below(3)], max(ends[rng.below(7)], band.threshold))
  trigger = Trigger { polarity, lead_in: 0, tail: 0, ceiling }
  ticks = [1, 63, 64, 65, 200][rng.below(5)]

  // Each sample is at the edge of one of the two rules, or as near to it as a u16 can be.
  shifts = List.filled_by(ticks, _ => i8(rng.between(-127, 127)))
  waveform = shifts.map(shift => {
    sign = 2 * rng.below(2) - 1
    edge = if rng.chance(0.5) { sign * band.threshold + shift } else { sign * ceiling }
    u16((edge + band.baseline + rng.between(-1, 1)).clamp(0, 65_535))
  })

  settings = Settings { channels: 1, ticks, budget: 0, polarity, max_threshold: ceiling }
  expected = List.filled_by(ticks, k => plain.is_hit(settings, band, waveform[k], shifts[k]))
  var marks = Mask.new(ticks)
  mark_shifted(waveform, shifts, band, trigger, edit marks, 0)
  expect marks == mask_of([expected])

  sizes = List.filled_by(min(ticks, 64), k => {
    if expected[k] { (Int(waveform[k]) - band.baseline - shifts[k]).abs() } else { 0 }
  })

  expect shifted_strength(waveform[..sizes.size], shifts, band, trigger) == sizes.sum()
}

test "marking counts the ignored samples in a waveform of any length" (seed: Int) {
  var rng = random.new(seed)
  ticks = [1, 63, 64, 65, 255, 256, 257, 600, 1024][rng.below(9)]
  (polarity, sign) = if rng.chance(0.5) { (Polarity.positive, 1) } else { (Polarity.negative, -1) }
  (band, trigger) =
    (Band { baseline: 100, threshold: 5 }, Trigger { polarity, lead_in: 0, tail: 0 })
  ignored = ticks.ceil_div(2) - rng.below(2)  // One more or less decides whether it's adrift.

  // The others are at the threshold, but for a few hits. Unshuffled, whole blocks are quiet.
  var heights = List.filled_by(ticks, tick => if tick < ignored {
    -6
  } else if rng.chance(0.01) {
    6
  } else {
    -5
  })

  if rng.chance(0.5) { rng.shuffle(edit heights) } else if rng.chance(0.5) { heights.reverse() }
  expected = mask_of([heights.map(height => height == 6)])

  var marks = Mask.new(ticks)
  waveform = heights.map(height => u16(100 + sign * height))
  expect mark_and_count_ignored(waveform, band, trigger, edit marks, 0) == ignored
  expect marks == expected

  marks = Mask.new(ticks)
  shifts = List.filled_by(ticks, _ => i8(rng.between(-20, 20)))
  shifted = List.filled_by(ticks, tick => u16(Int(waveform[tick]) + shifts[tick]))
  expect mark_shifted_and_count_ignored(shifted, shifts, band, trigger, edit marks, 0) == ignored
  expect marks == expected
}

fn marks_of(hits: plain.Grid, lead_in: Size, tail: Size, reach: Size) -> Mask {
  (ticks, trigger) = (hits[0].size, Trigger { polarity: :both, lead_in, tail })
  var marks = Mask.new(hits.size * ticks)
  band = Band { baseline: 0, threshold: 0 }
  for channel, row in hits {
    mark(row.map(flag => u16(Int(flag))), band, trigger, edit marks, channel * ticks)
  }

  marks.spread(ticks, reach)
  marks
}

test "a hit grows into a rectangle, which stops at the event's edges" {
  hits = drawn([
    "#.........",
    "..........",
    "..........",
    "........#.",
    "..........",
  ])

  expect marks_of(hits, 1, 2, 1) == mask_of(drawn([
    "###.......",
    "###.......",
    ".......###",
    ".......###",
    ".......###",
  ]))
}

test "windows can be far larger than the event" {
  expect marks_of(drawn(["...", ".#."]), 1 << 56, 1 << 56, 1 << 56)
    == mask_of(drawn(["###", "###"]))
}

type Few = Int where 0 <= it <= 12
type Ticks = Int where 1 <= it <= 600

test "marks match the plain version" (
  points: List<(u8, u16)>,
  more_channels: Few,
  ticks: Ticks,
  before: u8,
  after: u8,
  reach: Few,
) {
  var hits = List.filled(more_channels + 1, List.filled(ticks, false))
  for (channel, tick) in points { hits[Int(channel) % hits.size][Int(tick) % ticks] = true }
  expected = plain.marks(hits, before, after, reach)
  expect marks_of(hits, before, after, reach) == mask_of(expected)
}
