import ./mask { mask_of }

fn compacted(waveform: [u16], is_marked: [Bool]) -> List<u16> {
  out = compact(waveform, mask_of([copy is_marked]).used_words())
  out[..out.size - 64]
}

test "every mask of eight lanes gathers its own samples" {
  waveform = List.filled_by(256 * 8, tick => u16(tick * 31))
  is_marked = List.filled_by(256 * 8, tick => ((tick / 8) >> (tick % 8)) & 1 == 1)
  expected = waveform.filter(sample => is_marked[sample / 31])
  expect compacted(waveform, is_marked) == expected
}

test "compaction is a filter" (part: List<(u16, Bool)>) {
  pairs = part.repeat(16)
  expected = pairs.filter(pair => pair.1).map(pair => pair.0)
  expect compacted(pairs.map(pair => pair.0), pairs.map(pair => pair.1)) == expected
}
