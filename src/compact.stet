// Mask compaction, which gathers the marked samples so that they're side by side.
import ./mask { Word }

// For each mask of eight lanes, the positions of its set bits, lowest first.
const shuffles: [[u16; 8]; 256] = build_shuffles()

fn build_shuffles() -> [[u16; 8]; 256] {
  var orders = [[u16(0); 8]; 256]
  for mask in 0..256 {
    var count = 0
    for lane in 0..8 {
      if (mask >> lane) & 1 == 1 {
        orders[mask][count] = u16(lane)
        count += 1
      }
    }
  }

  orders
}

// Returns the samples whose bits are set, and then 64 items of no meaning, so that the last of them
// can be stored and loaded as whole vectors.
pub simd fn compact(samples: [u16], marks: [Word]) -> List<u16> {
  var out = List.filled(marks.sum(word => word.bits.count_ones()) + 64, u16(0)), count: Size = 0
  for word in marks {
    if word.start + 64 <= samples.size {
      compact_block(samples[word.start..word.start + 64], word.bits, edit out[count..count + 64])
    } else {
      var padded = [u16(0); 64]
      padded[..samples.size - word.start].copy_from(samples[word.start..])
      compact_block(padded, word.bits, edit out[count..count + 64])
    }

    count += word.bits.count_ones()
  }

  out
}

// Shuffles eight samples at a time, and stores all eight lanes. The next store overwrites the ones
// that weren't marked, so there's no branch.
inline fn compact_block(block: [u16], mask: u64, edit out: [u16]) {
  require block.size == 64, out.size == 64

  var count: Size = 0
  for eighth in 0..8 {
    bits = u8.wrap(mask >> (8 * eighth))
    var lanes = [u16(0); 8], order = [u16(0); 8], packed = [u16(0); 8]
    for k in 0..8 { lanes[k] = block[8 * eighth + k] }
    for k in 0..8 { order[k] = shuffles[bits][k] }
    for k in 0..8 { packed[k] = lanes[Int(order[k] & 7)] }
    out[count..count + 8].copy_from(packed)
    count += bits.count_ones()
  }
}
