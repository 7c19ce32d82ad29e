// Lemmas and invariants for mask.stet. Nothing here is compiled.
part of mask

// Whether `used` has just those of the first `count` words that aren't zero.
spec fn are_used_words(used: [Word], words: [u64], count: Int) -> Bool {
  are_in_order(used)
    and (every word in used {
      word.start < 64 * count and word.bits != 0 and words.get(word.start / 64) == word.bits
    })
    and every index in 0..min(count, words.size) {
      if words[index] != 0 {
        any word in used { word.start == 64 * index }
      }
    }
}

proof fn marked_is(words: [Word]) {
  require are_in_order(words)
  claim is_ascending(marked(words))
  claim every at in marked(words) {
    any word in words { has_bit(word.bits, at - word.start) }
  }

  claim every word in words {
    every k in 0..64 {
      if has_bit(word.bits, k) { marked(words).has(word.start + k) }
    }
  }

  decreases words.size

  if words.last() is some(last) {
    marked_is(words[..words.size - 1])
    prove every k in 0..64 {
      if has_bit(last.bits, k) { marked(words).has(last.start + k) }
    } by {
      if has_bit(last.bits, k) { set_bit_is_listed(last.start, last.bits, 64, k) }
    }
  }
}

proof fn lists_used_words(used: [Word], mask: Mask) {
  require are_used_words(used, mask.words, mask.words.size / 64 * 64)
  claim is_ascending(marked(used))
  claim every word in used { word.start < mask.size } by {
    prove is_set(mask.words, word.start + word.bits.trailing_zeros())
  }

  claim every at in marked(used) { mask.has(at) }
  claim every at in 0..mask.size {
    if mask.has(at) { marked(used).has(at) }
  }

  marked_is(used)
}

// Whether `found` has the first of `added` after `before`, and `left` has the bits for the rest.
spec fn is_adding(before: [Int], added: [Int], found: [Int], start: Int, left: u64) -> Bool {
  before.is_prefix_of(found)
    and (every k, edge in found[before.size..] { edge == (added.get(k) else start + 64) })
    and set_bits(start, left, 64) == added[min(found.size - before.size, added.size)..]
}

// What `spanned` would be if a stretch that's still open ended at `end`.
spec fn spanned_until(edges: [Int], end: Int) -> List<Int> {
  spanned(if edges.size % 2 == 1 { edges + [end] } else { edges })
}

// A stretch is open just where the word's bits are set.
proof fn adds_edges(found: [Int], word: Word, joins: u64, changes: u64, count: Int) {
  require 0 <= count <= 64, joins == found.size % 2, every edge in found { edge <= word.start }
  require changes == word.bits ^ (word.bits <<% 1) ^ joins

  spec all = found + set_bits(word.start, changes, count)
  claim all.size % 2 == if count == 0 { Int(joins) } else { Int(has_bit(word.bits, count - 1)) }
  claim spanned_until(all, word.start + count)
    == spanned_until(found, word.start) + set_bits(word.start, word.bits, count)

  decreases count

  if count > 0 {
    k = count - 1
    adds_edges(found, word, joins, changes, k)
    prove has_bit(changes, k)
      == (has_bit(word.bits, k)
        != if k == 0 { joins == 1 } else { has_bit(word.bits, k - 1) }) by bits
    passes_bit(found + set_bits(word.start, changes, k), word.start + k)
  }
}

proof fn passes_bit(edges: [Int], at: Int) {
  require every edge in edges { edge <= at }

  spec before = spanned_until(edges, at)
  spec is_open = edges.size % 2 == 1
  claim spanned_until(edges, at + 1) == if is_open { before + [at] } else { before }
  claim spanned_until(edges + [at], at + 1) == if is_open { before } else { before + [at] }
}

// The stretches up to any one of them span the first of the positions.
pub proof fn spanned_starts_with(edges: [Int], count: Int) {
  require 0 <= count <= edges.size, count % 2 == 0, edges.size % 2 == 0
  claim spanned(edges[..count]).is_prefix_of(spanned(edges))
  decreases edges.size

  if count < edges.size { spanned_starts_with(edges[..edges.size - 2], count) }
}

pub proof fn words_are_few(words: [Word], limit: Int) {
  require are_in_order(words), limit >= 0, every word in words { word.start < limit }
  claim 64 * words.size < limit + 64 and marked(words).size < limit + 64

  prove every index, word in words { 64 * index <= word.start }
  prove every count in 0..words.size + 1 { marked(words[..count]).size <= 64 * count }
}

proof fn sets_bits(low: u64, high: u64, lane: Int, count: Int) {
  require 0 <= lane < 64, 1 <= count <= 64

  spec ones = all_ones >> (64 - count)
  claim every k in 0..64 {
    has_bit(low | (ones <<% lane), k) == (has_bit(low, k) or lane <= k < lane + count)
  } by bits

  claim every k in 0..64 {
    has_bit(high | ((ones >> 1) >> (63 - lane)), k) == (has_bit(high, k) or k + 64 < lane + count)
  } by bits
}

proof fn joins_words(target: u64, low: u64, high: u64, shift: Int) {
  require 0 <= shift < 64
  claim every k in 0..64 {
    has_bit(target | ((low >> shift) | ((high <<% 1) <<% (63 - shift))), k)
      == (has_bit(target, k) or has_bit(low, k + shift) or has_bit(high, k + shift - 64))
  } by bits
}

proof fn near_nothing(mask: Mask, ticks: Int) {
  require ticks > 0, mask.size % ticks == 0
  claim every at in 0..mask.size { mask.has_near(at, ticks, 0) == mask.has(at) } by {
    prove at / ticks < mask.size / ticks
      and mask.has(at / ticks * ticks + at % ticks) == mask.has(at)
  }
}

// What's near a position is near it, or one step before or after it, by a shorter reach.
proof fn near_in_steps(mask: Mask, at: Int, ticks: Int, reach: Int, step: Int) {
  require ticks > 0, mask.size % ticks == 0, 0 <= at < mask.size, 0 <= reach, 1 <= step <= reach + 1

  spec after = at + step * ticks
  spec before = at - step * ticks
  claim mask.has_near(at, ticks, reach + step)
    == (mask.has_near(at, ticks, reach)
      or (after < mask.size and mask.has_near(after, ticks, reach))
      or (before >= 0 and mask.has_near(before, ticks, reach)))
}
