// A set of positions, which can be read and changed 64 at a time from any position.

pub const row_size = 64

// There's a spare word at the end, so that any row can be read from two.
pub type Bits { words: List<u64> }

pub fn Bits.new(size: Size) -> Bits { Bits { words: List.filled(size / 64 + 2, u64(0)) } }

pub fn Bits.inverted(self) -> Bits { Bits { words: @words.map(word => ~word) } }

pub fn Bits.count(self) -> Size { @words.sum(word => word.count_ones()) }

pub fn Bits.clear(edit self) { @words.fill(0) }

pub inline fn Bits.add(edit self, at: Size) { @words[at / 64] |= u64(1) << (at % 64) }

pub inline fn Bits.has(self, at: Size) -> Bool { (@words[at / 64] >> (at % 64)) & 1 == 1 }

pub inline fn Bits.prefetch(self, at: Size) { @words.prefetch(at / 64) }

// Returns a mask for the first `count` positions of a row, or for all of them.
pub inline fn first_of_row(count: Int) -> u64 {
  require count > 0

  u64.max_value() >> max(row_size - count, 0)
}

// Returns the bits of the row that starts at `first`.
pub inline fn Bits.row(self, first: Size) -> u64 {
  (word, shift) = (first / 64, first % 64)
  (@words[word] >> shift) | ((@words[word + 1] <<% 1) <<% (63 - shift))
}

pub inline fn Bits.remove_row(edit self, first: Size, row: u64) {
  (word, shift) = (first / 64, first % 64)
  @words[word] &= ~(row <<% shift)
  @words[word + 1] &= ~((row >> 1) >> (63 - shift))
}

// Calls `visit` with the offset of each member among the `count` positions from `first`.
pub inline fn Bits.each_in(self, first: Size, count: Size, visit: fn(Size)) {
  for done in 0..count by row_size {
    each_bit(@row(first + done) & first_of_row(count - done), at => visit(done + at))
  }
}

pub inline fn each_bit(row: u64, visit: fn(Size)) {
  var rest = row
  while rest != 0 {
    visit(rest.trailing_zeros())
    rest &= rest - 1
  }
}

// A set that can't change, and knows how many members come before any position.
pub type Ranked { pub readonly bits: Bits, before_word: List<u32> }

pub fn Ranked.new(take bits: Bits) -> Ranked {
  var rank: u32 = 0
  before_word = bits.words.map(word => replace(edit rank, rank + u32(word.count_ones())))
  Ranked { bits, before_word }
}

pub inline fn Ranked.rank(self, at: Size) -> u32 {
  @before_word[at / 64] + u32((@bits.words[at / 64] & ((u64(1) << (at % 64)) - 1)).count_ones())
}
