// What the set bits of a word stand for. Only claims and proofs use this.

// How many of the lowest `count` bits are set.
pub spec fn ones_below(bits: u64, count: Int) -> Int {
  decreases count
  claim 0 <= result <= max(count, 0)

  if count <= 0 { 0 } else { ones_below(bits, count - 1) + Int(has_bit(bits, count - 1)) }
}

// The positions of the set bits among the lowest `count`, if bit 0 is at `start`.
pub spec fn set_bits(start: Int, bits: u64, count: Int) -> List<Int> {
  decreases count
  claim result.size == ones_below(bits, count)
  claim every at in result { start <= at < start + count and has_bit(bits, at - start) }
  claim every index, at in result { ones_below(bits, at - start) == index }
  claim is_ascending(result)

  if count <= 0 { return [] }
  earlier = set_bits(start, bits, count - 1)
  if has_bit(bits, count - 1) { earlier + [start + count - 1] } else { earlier }
}

pub spec fn is_ascending(numbers: [Int]) -> Bool {
  every j in 0..numbers.size {
    every i in 0..j { numbers[i] < numbers[j] }
  }
}

pub proof fn set_bit_is_listed(start: Int, bits: u64, count: Int, k: Int) {
  require 0 <= k < count, has_bit(bits, k)
  claim set_bits(start, bits, count).get(ones_below(bits, k)) == start + k
}

pub proof fn counts_byte(bits: u64, eighth: Int) {
  require 0 <= eighth < 8

  spec byte = u8.wrap(bits >> (8 * eighth))
  claim ones_below(bits, 8 * eighth + 8) == ones_below(bits, 8 * eighth) + byte.count_ones()
  claim every k in 0..8 { has_bit(byte, k) == has_bit(bits, 8 * eighth + k) }
  claim every k in 0..=8 {
    ones_below(bits, 8 * eighth + k) == ones_below(bits, 8 * eighth) + ones_below(byte, k)
  }

  prove every k in 0..8 { has_bit(byte, k) == has_bit(bits, 8 * eighth + k) } by bits
}

pub proof fn counts_word(bits: u64) {
  claim bits.count_ones() == ones_below(bits, 64)

  prove bits.count_ones()
    == u8.wrap(bits).count_ones()
      + u8.wrap(bits >> 8).count_ones()
      + u8.wrap(bits >> 16).count_ones()
      + u8.wrap(bits >> 24).count_ones()
      + u8.wrap(bits >> 32).count_ones()
      + u8.wrap(bits >> 40).count_ones()
      + u8.wrap(bits >> 48).count_ones()
      + u8.wrap(bits >> 56).count_ones() by bits

  counts_byte(bits, 0)
  counts_byte(bits, 1)
  counts_byte(bits, 2)
  counts_byte(bits, 3)
  counts_byte(bits, 4)
  counts_byte(bits, 5)
  counts_byte(bits, 6)
  counts_byte(bits, 7)
}

// Taking away the lowest set bit takes away the first position.
pub proof fn first_bit_is_listed_first(start: Int, bits: u64, rest: u64, first: Int, count: Int) {
  require has_bit(bits, first), every k in 0..first { not has_bit(bits, k) }
  require every k in 0..64 { has_bit(rest, k) == (has_bit(bits, k) and k != first) }
  claim set_bits(start, bits, count)
    == if count <= first { [] } else { [start + first] + set_bits(start, rest, count) }
  claim if count <= first + 1 { set_bits(start, rest, count).size == 0 }
  decreases count

  if count > 0 {
    first_bit_is_listed_first(start, bits, rest, first, count - 1)
  }
}
