// Counting the bits of a word, one at a time.

// The number of bits that are set, among the lowest `count`.
pub spec fn ones_below(word: u32, count: Int) -> Int {
  claim 0 <= result <= max(count, 0)

  if count <= 0 {
    0
  } else {
    ones_below(word, count - 1) + Int(has_bit32(word, count - 1))
  }
}

pub spec fn low_bits(word: u32, count: Int) -> u32 {
  require 0 <= count <= 32

  if count == 32 { word } else { word & ((u32(1) << count) - 1) }
}

pub proof fn count_ones_adds_bits(word: u32, count: Int) {
  require 0 <= count <= 32
  claim low_bits(word, count).count_ones() == ones_below(word, count)

  if count > 0 {
    count_ones_adds_bits(word, count - 1)
    one_more_bit(word, count - 1)
  }
}

proof fn one_more_bit(word: u32, k: Int) {
  require 0 <= k < 32
  claim low_bits(word, k + 1).count_ones()
      == low_bits(word, k).count_ones() + Int(has_bit32(word, k)) by {
    cases k
  }
}
