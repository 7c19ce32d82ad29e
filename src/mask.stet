// One bit for each sample of an event.

// A channel's bits start at a new word, with its first tick in the lowest bit. The bits after its
// last tick are always zero.
pub type Mask {
  pub readonly channels: Size,
  pub readonly ticks: Size,
  row_size: Size,
  words: List<u64>,
}

pub fn Mask.new(channels: Size, ticks: Size) -> Mask {
  row_size = ticks.ceil_div(64)
  Mask { channels, ticks, row_size, words: List.filled(channels * row_size, u64(0)) }
}

pub fn Mask.row(self, channel: Size) -> edit [u64] { @words.chunk(channel, @row_size) }

// Calls `visit` with the start and end of each stretch of set bits in a channel, in order.
pub inline fn Mask.each_stretch(self, channel: Size, visit: fn(Size, Size)) {
  var start: Size = 0, carry = u64(0)
  for index, word in @row(channel) {
    var edges = word ^ ((word <<% 1) | carry)
    carry = word >> 63
    while edges != 0 {
      bit = edges.trailing_zeros()
      if (word >> bit) & 1 == 1 { start = index * 64 + bit } else { visit(start, index * 64 + bit) }
      edges &= edges - 1
    }
  }

  if carry == 1 { visit(start, @ticks) }
}

// Becomes a copy of `hits` in which each bit also covers the ticks before and after it.
pub fn Mask.set_to_windows(edit self, hits: Mask, before: Size, after: Size) {
  require hits.channels == @channels, hits.ticks == @ticks

  @words.fill(0)
  for channel in 0..@channels {
    // Starting where the last window ended keeps this linear, however long the windows are.
    var done = 0
    hits.each_stretch(channel, (start, end) => {
      from = max(start - before, done)
      done = min(end + after, hits.ticks)
      if from < done { set_bits(edit @row(channel), from, done) }
    })
  }
}

// Copies each bit to the `reach` channels on either side. Each pass doubles the distance covered.
pub simd fn Mask.spread(edit self, reach: Size) {
  wanted = min(reach, @channels - 1)
  var covered = 0
  while covered < wanted {
    // A longer step would skip hits that are near the first or last channel.
    step = min(covered + 1, wanted - covered)
    for channel in 0..@channels - step { @add_row(channel + step, to: channel) }
    for channel in reverse step..@channels { @add_row(channel - step, to: channel) }
    covered += step
  }
}

inline fn Mask.add_row(edit self, from: Size, to: Size) {
  size = @row_size
  for i in 0..size { @words[to * size + i] |= @words[from * size + i] }
}

fn set_bits(edit row: [u64], start: Size, end: Size) {
  require start < end

  (first, last) = (start / 64, (end - 1) / 64)
  from_start = u64.max_value() <<% (start % 64)
  up_to_end = u64.max_value() >> (63 - (end - 1) % 64)
  if first == last {
    row[first] |= from_start & up_to_end
  } else {
    row[first] |= from_start
    row[first + 1..last].fill(u64.max_value())
    row[last] |= up_to_end
  }
}
