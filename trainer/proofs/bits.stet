// Lemmas about words of bits, and about counting a set's members.

part of bits

proof fn joined_words(low: u64, high: u64, shift: Int) {
  require 0 <= shift < 64

  claim every k in 0..64 {
    has_bit((low >> shift) | ((high <<% 1) <<% (63 - shift)), k)
      == (has_bit(low, k + shift) or has_bit(high, k + shift - 64))
  }
}

proof fn lowest_member(rest: u64, row: u64, from: Int) {
  spec at = rest.trailing_zeros()

  require 0 <= from <= 64, is_rest_of(rest, row, from)

  claim every k in from..at { not has_bit(row, k) }
  claim if rest == 0 {
    is_rest_of(rest, row, 64)
  } else {
    from <= at and has_bit(row, at) and is_rest_of(rest & (rest - 1), row, at + 1)
  }
}

spec fn low_bits(word: u64, count: Int) -> u64 {
  require 0 <= count

  if count >= 64 { word } else { word & ((u64(1) << count) - 1) }
}

proof fn count_in_word(bits: Bits, word: Int, count: Int) {
  require 0 <= word < bits.words.size, 0 <= count <= 64

  claim bits.count_below(64 * word + count)
    == bits.count_below(64 * word) + low_bits(bits.words[word], count).count_ones()

  if count > 0 {
    count_in_word(bits, word, count - 1)
    one_more_bit(bits.words[word], count - 1)
  }
}

proof fn one_more_bit(word: u64, k: Int) {
  require 0 <= k < 64

  claim low_bits(word, k + 1).count_ones()
      == low_bits(word, k).count_ones() + Int(has_bit(word, k)) by {
    cases k
  }
}

// The count never falls, and rises just where there's a member.
pub proof fn count_between(bits: Bits, from: Int, to: Int) {
  require 0 <= from <= to
  decreases to - from

  claim bits.count_below(from) + Int(from < to and bits.holds(from)) <= bits.count_below(to)
  claim if every at in from..to { not bits.holds(at) } {
    bits.count_below(to) == bits.count_below(from)
  }

  claim if to == from + 1 {
    bits.count_below(to) == bits.count_below(from) + Int(bits.holds(from))
  }

  if from < to { count_between(bits, from, to - 1) }
}

pub proof fn count_after_adding(bits: Bits, more: Bits, added: Int, end: Int) {
  require 0 <= added,
    every at in 0..end {
      if more.holds(at) { bits.holds(at) or at == added }
    }

  claim more.count_below(end) <= bits.count_below(end) + Int(added < end)

  if end > 0 { count_after_adding(bits, more, added, end - 1) }
}
