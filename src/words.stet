// Steps on a word of 64 bits. Each says what it does to every bit, so that its callers' proofs
// needn't reason about arithmetic.

pub inline fn with_bit_if(word: u64, at: Int, is_wanted: Bool) -> u64 {
  require 0 <= at < 64
  claim every it in 0..64 {
    has_bit(result, it) == (has_bit(word, it) or (is_wanted and it == at))
  }

  word | (if is_wanted { u64(1) <<% at } else { 0 })
}

pub inline fn common_bits(a: u64, b: u64) -> u64 {
  claim every at in 0..64 { has_bit(result, at) == (has_bit(a, at) and has_bit(b, at)) }

  a & b
}

pub inline fn count_bits(word: u64) -> Int {
  claim 0 <= result <= 64
  claim every a in 0..64 {
    every b in 0..64 {
      if has_bit(word, a) and has_bit(word, b) { result > Int(a != b) }
    }
  }

  word.count_ones()
}

pub inline fn take_lowest_bit(edit word: u64) -> Int {
  require word != 0
  claim 0 <= result < 64 and has_bit(old word, result) and word < old word
  claim every at in 0..64 {
    has_bit(word, at) == (has_bit(old word, at) and at != result)
  }

  lowest = word.trailing_zeros()
  word &= word - 1
  lowest
}
