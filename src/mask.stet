// One bit for each of a series of samples, with the first sample in the lowest bit.
part proofs/mask

import masks
import ./bits {
  counts_word, first_bit_is_listed_first, is_ascending, ones_below, set_bit_is_listed, set_bits,
}

// There are always some words after the last sample's, so that vectors needn't stop short.
pub type Mask { pub readonly size: Size, words: List<u64> }
  claim @words.size == 64 * ((@size + 4095) / 4096) + 16
  claim @size < 1 << 32 and is_clear_from(@words, @size)

// A word of a mask, and the position of its lowest bit.
pub data Word { start: Size, bits: u64 }

const all_ones = u64.max_value()

internal fn Mask.new(size: Size) -> Mask {
  proved require size < 1 << 32
  claim result.size == size and every at in 0..size { not result.has(at) }

  Mask { size, words: List.filled(64 * size.ceil_div(4096) + 16, u64(0)) }
}

// Sets the bits `start..end`.
internal inline fn Mask.set(edit self, start: Size, end: Size) {
  proved require end <= @size
  claim never panics
  claim every at in 0..@size { @has(at) == (start <= at < end or (old self).has(at)) }

  var at = start
  while at < end {
    invariant every other in 0..64 * @words.size {
      is_set(@words, other) == (start <= other < min(at, end) or is_set(old @words, other))
    }

    ones = all_ones >> (64 - min(end - at, 64))
    proof sets_bits(@words[at / 64], @words[at / 64 + 1], at % 64, min(end - at, 64))
    @words[at / 64] |= ones <<% (at % 64)
    @words[at / 64 + 1] |= (ones >> 1) >> (63 - at % 64)
    at += 64
  }
}

internal inline fn Mask.is_marked(self, at: Size) -> Bool {
  proved require at < @size
  claim never panics
  claim result == @has(at)

  (@words[at / 64] >> (at % 64)) & 1 == 1
}

// Clears every bit outside `start..end`.
internal fn Mask.keep_only(edit self, start: Size, end: Size) {
  proved require start <= end <= @size
  claim every at in 0..@size { @has(at) == (start <= at < end and (old self).has(at)) }

  clear_outside(edit @words, start, end)
}

fn clear_outside(edit words: [u64], start: Size, end: Size) {
  proved require start <= end < 64 * words.size
  claim never panics
  claim every at in 0..64 * words.size {
    is_set(words, at) == (start <= at < end and is_set(old words, at))
  }

  words[..start / 64].fill(0)
  words[start / 64] &= all_ones <<% (start % 64)
  words[end / 64] &= ~(all_ones <<% (end % 64))
  words[end / 64 + 1..].fill(0)
}

// Copies each bit to the `reach` channels on either side, where a channel has `ticks` samples. Each
// pass doubles the distance covered.
internal simd fn Mask.spread(edit self, ticks: Size, reach: Size) {
  proved require 0 < ticks <= @size, @size % ticks == 0
  claim never panics
  claim every at in 0..@size { @has(at) == (old self).has_near(at, ticks, reach) }

  wanted = min(reach, @size / ticks - 1)
  var covered = 0
  proof near_nothing(self, ticks)
  while covered < wanted {
    // So far, each bit has reached `covered` channels on either side.
    invariant 0 <= covered <= wanted
    invariant every at in 0..@size { @has(at) == (old self).has_near(at, ticks, covered) }

    // A longer step would skip hits that are near the first or last channel.
    step = min(covered + 1, wanted - covered)
    spec before = self
    @copy_down(step * ticks)
    @copy_up(step * ticks)
    prove every at in 0..@size { @has(at) == (old self).has_near(at, ticks, covered + step) } by {
      prove @has(at)
        == (before.has(at) or before.has(at + step * ticks) or before.has(at - step * ticks))
      near_in_steps(old self, at, ticks, covered, step)
    }

    covered += step
  }
}

// Copies each set bit to `distance` before it. No word is read after it has been changed.
inline fn Mask.copy_down(edit self, distance: Size) {
  proved require distance < @size
  claim never panics
  claim every at in 0..@size {
    @has(at) == ((old self).has(at) or (old self).has(at + distance))
  }

  (whole, shift) = (distance / 64, distance % 64)
  edit words = @words[..]
  for eight in 0..(@size - distance).ceil_div(512) {
    invariant every index in 8 * eight..words.size { words[index] == (old @words)[index] }
    invariant every at in 0..512 * eight {
      is_set(words, at) == (is_set(old @words, at) or is_set(old @words, at + distance))
    }

    add_eight(edit words, 8 * eight + whole, shift, 8 * eight)
  }
}

// Copies each set bit to `distance` after it, in the same way.
inline fn Mask.copy_up(edit self, distance: Size) {
  proved require 0 < distance < @size
  claim never panics
  claim every at in 0..@size {
    @has(at) == ((old self).has(at) or (old self).has(at - distance))
  }

  whole = distance.ceil_div(64)
  shift = 64 * whole - distance
  size = @size
  edit words = @words[..]
  first = words[0]
  for eight in reverse 0..(size - distance).ceil_div(512) {
    invariant every index in 0..8 * eight + whole { words[index] == (old @words)[index] }
    invariant every at in 512 * eight + 64 * whole..size {
      is_set(words, at) == (is_set(old @words, at) or is_set(old @words, at - distance))
    }

    add_eight(edit words, 8 * eight, shift, 8 * eight + whole)
  }

  words[whole - 1] |= (first <<% 1) <<% (63 - shift)
  clear_outside(edit words, 0, size)
}

// Adds 512 bits to the eight words at `to`. They start at bit `shift` of the word at `from`.
inline fn add_eight(edit words: [u64], from: Size, shift: masks.Lane64, to: Size) {
  proved require from + 9 <= words.size, to + 8 <= words.size
  claim every index in 0..words.size { to <= index < to + 8 or words[index] == (old words)[index] }
  claim every at in 64 * to..64 * to + 512 {
    is_set(words, at) == (is_set(old words, at) or is_set(old words, at + 64 * (from - to) + shift))
  }

  var moved = [u64(0); 8]
  source = words[from..from + 9]
  for k in 0..8 {
    moved[k] = (source[k] >> shift) | ((source[k + 1] <<% 1) <<% (63 - shift))
  }

  edit target = words[to..to + 8]
  for k in 0..8 { target[k] |= moved[k] }
  prove every at in 64 * to..64 * to + 512 {
    is_set(words, at) == (is_set(old words, at) or is_set(old words, at + 64 * (from - to) + shift))
  } by {
    k = at / 64 - to
    joins_words((old words)[to + k], (old words)[from + k], (old words)[from + k + 1], shift)
  }
}

// Returns the words that have any bit set, in order. Most have none.
pub simd fn Mask.used_words(self) -> List<Word> {
  claim are_in_order(result) and every word in result { word.start < @size }
  claim is_ascending(marked(result))
  claim every at in marked(result) { @has(at) }
  claim every at in 0..@size {
    if @has(at) { marked(result).has(at) }
  }

  claim every word in result { word.bits != 0 }

  var used = List<Word>()
  used.reserve(min(@words.size, 256))
  for index in 0..@words.size / 64 {
    // The list has just the earlier words that aren't zero.
    invariant are_used_words(used, @words, 64 * index)

    words = @words.chunk(index, 64)
    var left = u64(0)
    for eighth in 0..8 {
      invariant every k in 0..64 { has_bit(left, k) == (k < 8 * eighth and words[k] != 0) }

      var bits = u8(0)
      for k in 0..8 {
        invariant every j in 0..8 { has_bit(bits, j) == (j < k and words[8 * eighth + j] != 0) }

        bits |= if words[8 * eighth + k] != 0 { u8(1) << k } else { 0 }
      }

      left |= u64(bits) << (8 * eighth)
    }

    spec var next = 0
    while left != 0 {
      invariant 0 <= next <= 64
      invariant every k in 0..64 { has_bit(left, k) == (k >= next and words[k] != 0) }
      invariant are_used_words(used, @words, 64 * index + next)

      k = masks.first_set_bit(left)
      used.push(Word { start: 64 * (64 * index + k), bits: words[k] })
      left = masks.clear_first_set_bit(left)
      spec next = k + 1
    }
  }

  proof lists_used_words(used, self)
  used
}

// Returns the start and then the end of each stretch of set bits, in order.
internal simd fn edges(used: [Word]) -> List<Int> {
  proved require are_in_order(used)
  claim result.size % 2 == 0 and spanned(result) == marked(used)
  claim result.size <= 65 * used.size

  var found = List<Int>(), open_end = -1
  found.reserve(2 * used.size + 4)
  for index, word in used {
    spec reached = if index == 0 { 0 } else { used[index - 1].start + 64 }

    invariant found.size % 2 == 0 and spanned(found) == marked(used[..index])
    invariant every edge in found { edge <= reached }
    invariant found.size <= 65 * index
    invariant open_end == reached - 1 or (open_end == reached and found.last() == reached)

    // If the last stretch carries on into this word, its end is taken back.
    joins = word.bits & u64(Int(word.start == open_end))
    found.truncate(found.size - Int(joins))
    open_end = word.start + 63 + Int(word.bits >> 63)

    // Once no bits are left, the next is taken to be bit 64, which ends a stretch that's still
    // open.
    changes = word.bits ^ (word.bits <<% 1) ^ joins
    proof adds_edges(found, word, joins, changes, 64)
    add_set_bits(edit found, word.start, changes, extra: Int(word.bits >> 63))
    prove marked(used[..index + 1]) == marked(used[..index]) + set_bits(word.start, word.bits, 64)
  }

  found
}

// Adds the positions of the set bits, and then `extra` times that of bit 64.
inline fn add_set_bits(edit found: List<Int>, start: Size, bits: u64, extra: Int) {
  proved require 0 <= extra <= 1
  spec added = set_bits(start, bits, 64)
  claim found == old found + added + if extra == 1 { [start + 64] } else { [] }

  // Few words have over three edges, so adding three at a time leaves little to mispredict.
  proof counts_word(bits)
  spec before = found
  var left = bits
  count = found.size + left.count_ones() + extra
  while found.size < count {
    invariant is_adding(before, added, found, start, left)
    decreases count - found.size

    spec size = found.size
    for pushed in 0..3 {
      invariant is_adding(before, added, found, start, left) and found.size == size + pushed

      proof if left != 0 {
        first_bit_is_listed_first(
          start,
          left,
          masks.clear_first_set_bit(left),
          masks.first_set_bit(left),
          64,
        )
      }

      found.push(start + masks.first_set_bit(left))
      left = masks.clear_first_set_bit(left)
    }
  }

  found.truncate(count)
}

pub spec fn Mask.has(self, at: Int) -> Bool { is_set(@words, at) }

// Whether a bit is set at the same tick as `at`, in a channel that's at most `reach` from its own.
pub spec fn Mask.has_near(self, at: Int, ticks: Int, reach: Int) -> Bool {
  ticks > 0 and any row in 0..@size / ticks {
    -reach <= row - at / ticks <= reach and @has(row * ticks + at % ticks)
  }
}

spec fn is_clear_from(words: [u64], start: Int) -> Bool {
  every at in start..64 * words.size { not is_set(words, at) }
}

spec fn is_set(words: [u64], at: Int) -> Bool {
  at >= 0 and has_bit(words.get(at / 64) else 0, at % 64)
}

pub spec fn are_in_order(words: [Word]) -> Bool {
  every j, later in words {
    later.start % 64 == 0 and every earlier in words[..j] { earlier.start + 64 <= later.start }
  }
}

// The positions from each start to its end.
pub spec fn spanned(edges: [Int]) -> List<Int> {
  decreases edges.size

  if edges.size < 2 { return [] }
  spanned(edges[..edges.size - 2]) + range_list(edges[edges.size - 2], edges[edges.size - 1])
}

// The positions of the words' set bits.
pub spec fn marked(words: [Word]) -> List<Int> {
  decreases words.size

  last = words.last() else return []
  marked(words[..words.size - 1]) + set_bits(last.start, last.bits, 64)
}
