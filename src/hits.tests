fn hits_of(waveform: [u16], band: Band, polarity: Polarity) -> List<u64> {
  var row = List.filled(waveform.size.ceil_div(64), u64.max_value())
  find_hits(waveform, band, polarity, edit row)
  row
}

test "a sample at the threshold is quiet, and one beyond it is a hit" {
  band = Band { baseline: 100, threshold: 5 }
  waveform: List<u16> = [94, 95, 100, 105, 106]
  expect hits_of(waveform, band, :both) == [0b10001]
  expect hits_of(waveform, band, :positive) == [0b10000]
  expect hits_of(waveform, band, :negative) == [0b00001]
}

test "each bit follows its sample" (part: List<u16>, band: Band, polarity: Polarity) {
  waveform = part.repeat(16)
  row = hits_of(waveform, band, polarity)
  for tick in 0..row.size * 64 {
    is_hit = waveform.get(tick) is some(sample) and match polarity {
      :positive => Int(sample) - band.baseline > band.threshold
      :negative => Int(band.baseline) - sample > band.threshold
      :both => (Int(sample) - band.baseline).abs() > band.threshold
    }

    expect ((row[tick / 64] >> (tick % 64)) & 1 == 1) == is_hit
  }
}
