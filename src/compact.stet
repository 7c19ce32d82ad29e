// Mask compaction, which gathers a waveform's marked samples so that they're side by side.

// Vector code may touch this many items after the last sample that was gathered.
pub const slack = 64

// For each mask of eight lanes, the positions of its set bits, lowest first.
const shuffles: [[u16; 8]; 256] = build_shuffles()

fn build_shuffles() -> [[u16; 8]; 256] {
  var orders = [[u16(0); 8]; 256]
  for mask in 0..256 {
    var count = 0
    for lane in 0..8 {
      if (mask >> lane) & 1 == 1 {
        orders[mask][count] = u16(lane)
        count += 1
      }
    }
  }

  orders
}

// Copies the samples whose bits are set to the start of `out`, and returns how many there are.
pub simd fn compact(waveform: [u16], marks: [u64], edit out: [u16]) -> Size {
  require marks.size == waveform.size.ceil_div(64), out.size >= waveform.size + slack

  var count: Size = 0
  for index, mask in marks {
    if mask == 0 { continue }
    start = index * 64
    if start + 64 <= waveform.size {
      compact_block(waveform[start..start + 64], mask, edit out[count..count + 64])
    } else {
      var padded = [u16(0); 64]
      padded[..waveform.size - start].copy_from(waveform[start..])
      compact_block(padded, mask, edit out[count..count + 64])
    }

    count += mask.count_ones()
  }

  count
}

// Shuffles eight samples at a time, and stores all eight lanes. The next store overwrites the ones
// that weren't marked, so there's no branch.
inline fn compact_block(block: [u16], mask: u64, edit out: [u16]) {
  require block.size == 64, out.size == 64

  var count: Size = 0
  for eighth in 0..8 {
    bits = u8.wrap(mask >> (8 * eighth))
    var lanes = [u16(0); 8], order = [u16(0); 8], packed = [u16(0); 8]
    for k in 0..8 { lanes[k] = block[8 * eighth + k] }
    for k in 0..8 { order[k] = shuffles[bits][k] }
    for k in 0..8 { packed[k] = lanes[Int(order[k] & 7)] }
    out[count..count + 8].copy_from(packed)
    count += bits.count_ones()
  }
}

// Starts loading the samples that `compact` will need. They're scattered, so the processor can't
// predict them. A block of 64 lies in up to three cache lines.
pub fn prefetch(waveform: [u16], marks: [u64]) {
  for index, mask in marks {
    if mask == 0 { continue }
    for offset in [0, 32, 63] { waveform.prefetch(index * 64 + offset) }
  }
}
