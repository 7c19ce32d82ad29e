// Mask compaction, which gathers the marked samples so that they're side by side.
import ./bits { counts_byte, counts_word, ones_below, set_bits }
import ./mask { Word, marked }

// For each mask of eight lanes, the positions of its set bits, lowest first.
const shuffles: [[u16; 8]; 256] = build_shuffles()

fn build_shuffles() -> [[u16; 8]; 256] {
  var orders = [[u16(0); 8]; 256]
  for mask in 0..256 {
    var count = 0
    for lane in 0..8 {
      if (mask >> lane) & 1 == 1 {
        orders[mask][count] = u16(lane)
        count += 1
      }
    }
  }

  orders
}

// Returns the samples whose bits are set, and then 64 items of no meaning, so that the last of them
// can be stored and loaded as whole vectors.
internal simd fn compact(samples: [u16], marks: [Word]) -> List<u16> {
  proved require every word in marks { word.start < samples.size }
  proved require marked(marks).size < 1 << 48
  claim never panics
  claim result.size == marked(marks).size + 64
  claim every index, at in marked(marks) { at >= samples.size or result[index] == samples[at] }

  proof counts_marks(marks)
  var out = List.filled(marks.sum(word => word.bits.count_ones()) + 64, u16(0)), count: Size = 0
  for done, word in marks {
    invariant count == marked(marks[..done]).size
    invariant count == marks[..done].sum(earlier => earlier.bits.count_ones())
    invariant every index, at in marked(marks[..done]) {
      at >= samples.size or out.get(index) == samples[at]
    }

    proof counts_word(word.bits)
    prove marked(marks[..done + 1]) == marked(marks[..done]) + set_bits(word.start, word.bits, 64)
    if word.start + 64 <= samples.size {
      compact_block(samples[word.start..word.start + 64], word.bits, edit out[count..count + 64])
    } else {
      var padded = [u16(0); 64]
      padded[..samples.size - word.start].copy_from(samples[word.start..])
      compact_block(padded, word.bits, edit out[count..count + 64])
    }

    count += word.bits.count_ones()
  }

  out
}

// Shuffles eight samples at a time, and stores all eight lanes. The next store overwrites the ones
// that weren't marked, so there's no branch.
inline fn compact_block(block: [u16], mask: u64, edit out: [u16]) {
  require block.size == 64, out.size == 64
  claim every k in 0..64 {
    if has_bit(mask, k) { out[ones_below(mask, k)] == block[k] }
  }

  var count: Size = 0
  for eighth in 0..8 {
    invariant count == ones_below(mask, 8 * eighth)
    invariant every k in 0..8 * eighth {
      if has_bit(mask, k) {
        ones_below(mask, k) < count and out[ones_below(mask, k)] == block[k]
      }
    }

    proof counts_byte(mask, eighth)
    bits = u8.wrap(mask >> (8 * eighth))
    var lanes = [u16(0); 8], order = [u16(0); 8], packed = [u16(0); 8]
    for k in 0..8 { lanes[k] = block[8 * eighth + k] }
    for k in 0..8 { order[k] = shuffles[bits][k] }
    for k in 0..8 { packed[k] = lanes[Int(order[k] & 7)] }
    prove every k in 0..8 {
      if has_bit(bits, k) {
        ones_below(bits, k) < ones_below(bits, 8) and packed[ones_below(bits, k)] == lanes[k]
      }
    } by {
      if has_bit(bits, k) { shuffle_is_right(bits, k) }
    }

    out[count..count + 8].copy_from(packed)
    count += bits.count_ones()
  }
}

proof fn counts_marks(marks: [Word]) {
  claim marks.sum(word => word.bits.count_ones()) == marked(marks).size
  decreases marks.size

  if marks.last() is some(last) {
    counts_marks(marks[..marks.size - 1])
    counts_word(last.bits)
  }
}

proof fn shuffle_is_right(bits: u8, lane: Int) {
  require 0 <= lane < 8, has_bit(bits, lane)
  claim ones_below(bits, lane) < ones_below(bits, 8)
  claim shuffles[bits][ones_below(bits, lane)] == lane

  spec below = (bits & ((u8(1) << lane) - 1)).count_ones()
  prove shuffles[bits][below] == lane by bits
  prove below == ones_below(bits, lane)
}
