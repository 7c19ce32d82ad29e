// One bit for each of a series of samples, with the first sample in the lowest bit.
import masks
import ./bits { is_ascending, set_bits }

// There are always some words after the last sample's, so that vectors needn't stop short.
pub type Mask { pub readonly size: Size, words: List<u64> }

// A word of a mask, and the position of its lowest bit.
pub data Word { start: Size, bits: u64 }

const all_ones = u64.max_value()

pub fn Mask.new(size: Size) -> Mask {
  Mask { size, words: List.filled(64 * size.ceil_div(4096) + 16, u64(0)) }
}

// Sets the bits `start..end`.
pub inline fn Mask.set(edit self, start: Size, end: Size) {
  var at = start
  while at < end {
    ones = all_ones >> (64 - min(end - at, 64))
    @words[at / 64] |= ones <<% (at % 64)
    @words[at / 64 + 1] |= (ones >> 1) >> (63 - at % 64)
    at += 64
  }
}

// Clears every bit outside `start..end`.
pub fn Mask.keep_only(edit self, start: Size, end: Size) {
  @words[..start / 64].fill(0)
  @words[start / 64] &= all_ones <<% (start % 64)
  @words[end / 64] &= ~(all_ones <<% (end % 64))
  @words[end / 64 + 1..].fill(0)
}

// Copies each bit to the `reach` channels on either side, where a channel has `ticks` samples. Each
// pass doubles the distance covered.
pub simd fn Mask.spread(edit self, ticks: Size, reach: Size) {
  wanted = min(reach, @size / ticks - 1)
  var covered = 0
  while covered < wanted {
    // A longer step would skip hits that are near the first or last channel.
    step = min(covered + 1, wanted - covered)
    @copy_down(step * ticks)
    @copy_up(step * ticks)
    covered += step
  }
}

// Copies each set bit to `distance` before it. No word is read after it has been changed.
inline fn Mask.copy_down(edit self, distance: Size) {
  (whole, shift) = (distance / 64, distance % 64)
  edit words = @words[..]
  for to in 0..(@size - distance).ceil_div(64) by 8 { add_eight(edit words, to + whole, shift, to) }
}

// Copies each set bit to `distance` after it, in the same way.
inline fn Mask.copy_up(edit self, distance: Size) {
  whole = distance.ceil_div(64)
  shift = 64 * whole - distance
  edit words = @words[..]
  first = words[0]
  for eight in reverse 0..(@size - distance).ceil_div(512) {
    add_eight(edit words, 8 * eight, shift, 8 * eight + whole)
  }

  words[whole - 1] |= (first <<% 1) <<% (63 - shift)
  @keep_only(0, @size)
}

// Adds 512 bits to the eight words at `to`. They start at bit `shift` of the word at `from`.
inline fn add_eight(edit words: [u64], from: Size, shift: masks.Lane64, to: Size) {
  var moved = [u64(0); 8]
  source = words[from..from + 9]
  for k in 0..8 {
    moved[k] = (source[k] >> shift) | ((source[k + 1] <<% 1) <<% (63 - shift))
  }

  edit target = words[to..to + 8]
  for k in 0..8 { target[k] |= moved[k] }
}

// Returns the words that have any bit set, in order. Most have none.
pub simd fn Mask.used_words(self) -> List<Word> {
  var used = List<Word>()
  used.reserve(min(@words.size, 256))
  for index in 0..@words.size / 64 {
    words = @words.chunk(index, 64)
    var left = u64(0)
    for eighth in 0..8 {
      var bits = u8(0)
      for k in 0..8 {
        bits |= if words[8 * eighth + k] != 0 { u8(1) << k } else { 0 }
      }

      left |= u64(bits) << (8 * eighth)
    }

    while left != 0 {
      k = masks.first_set_bit(left)
      used.push(Word { start: 64 * (64 * index + k), bits: words[k] })
      left = masks.clear_first_set_bit(left)
    }
  }

  used
}

// Returns the start and then the end of each stretch of set bits, in order.
pub simd fn edges(used: [Word]) -> List<Int> {
  var found = List<Int>(), open_end = -1
  found.reserve(2 * used.size + 4)
  for word in used {
    // If the last stretch carries on into this word, its end is taken back.
    joins = word.bits & u64(Int(word.start == open_end))
    found.truncate(found.size - Int(joins))
    open_end = word.start + 63 + Int(word.bits >> 63)

    // Few words have over three edges, so adding three at a time leaves little to mispredict. Once
    // no bits are left, the next is taken to be bit 64, which ends a stretch that's still open.
    var left = word.bits ^ (word.bits <<% 1) ^ joins
    count = found.size + left.count_ones() + Int(word.bits >> 63)
    while found.size < count {
      for _ in 0..3 {
        found.push(word.start + masks.first_set_bit(left))
        left = masks.clear_first_set_bit(left)
      }
    }

    found.truncate(count)
  }

  found
}

// The positions of the words' set bits.
pub spec fn marked(words: [Word]) -> List<Int> {
  decreases words.size

  last = words.last() else return []
  marked(words[..words.size - 1]) + set_bits(last.start, last.bits, 64)
}
