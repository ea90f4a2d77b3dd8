// A set of positions, which can be read and changed 64 at a time from any position.

part proofs/bits

pub const row_size = 64

// There's a spare word at the end, so that any row can be read from two.
pub type Bits { words: List<u64> }

pub spec fn Bits.size(self) -> Int { 64 * @words.size }

// Whether a row may start at any position up to this one.
pub spec fn Bits.reaches(self, at: Int) -> Bool { at + row_size < @size() }

pub spec fn Bits.holds(self, at: Int) -> Bool {
  opaque
  0 <= at < 64 * @words.size and has_bit(@words[at / 64], at % 64)
}

// How many members come before this position.
pub spec fn Bits.count_below(self, at: Int) -> Int {
  opaque

  claim 0 <= result <= max(at, 0)

  if at <= 0 { 0 } else { @count_below(at - 1) + Int(@holds(at - 1)) }
}

pub fn Bits.new(size: Size) -> Bits {
  claim result.reaches(size)
  claim every at in 0..result.size() { not result.holds(at) }

  Bits { words: List.filled(size / 64 + 2, u64(0)) }
}

pub fn Bits.inverted(self) -> Bits {
  claim result.size() == @size()
  claim every at in 0..@size() { result.holds(at) != @holds(at) }

  Bits { words: @words.map(word => ~word) }
}

pub fn Bits.clear(edit self) {
  claim @size() == (old self).size()
  claim every at in 0..@size() { not @holds(at) }

  @words.fill(0)
}

pub inline fn Bits.add(edit self, at: Size) {
  claim @size() == (old self).size()
  claim every other in 0..@size() { @holds(other) == (other == at or (old self).holds(other)) }

  @words[at / 64] |= u64(1) << (at % 64)
}

pub inline fn Bits.has(self, at: Size) -> Bool {
  claim result == @holds(at)

  (@words[at / 64] >> (at % 64)) & 1 == 1
}

pub inline fn Bits.prefetch(self, at: Size) { @words.prefetch(at / 64) }

// Returns a mask for the first `count` positions of a row, or for all of them.
pub inline fn first_of_row(count: Int) -> u64 {
  require count > 0

  claim every k in 0..64 { has_bit(result, k) == (k < count) }

  u64.max_value() >> max(row_size - count, 0)
}

// Returns the bits of the row that starts at `first`.
pub inline fn Bits.row(self, first: Size) -> u64 {
  claim every k in 0..64 { has_bit(result, k) == @holds(first + k) }

  (word, shift) = (first / 64, first % 64)
  proof if @reaches(first) { joined_words(@words[word], @words[word + 1], shift) }
  (@words[word] >> shift) | ((@words[word + 1] <<% 1) <<% (63 - shift))
}

pub inline fn Bits.remove_row(edit self, first: Size, row: u64) {
  claim @size() == (old self).size()
  claim every at in 0..@size() {
    @holds(at) == ((old self).holds(at) and not has_bit(row, at - first))
  }

  (word, shift) = (first / 64, first % 64)
  @words[word] &= ~(row <<% shift)
  @words[word + 1] &= ~((row >> 1) >> (63 - shift))
}

// The offsets of a row's members, in order. `from` is one past the last that was returned.
pub type Members { rest: u64, pub readonly row: ProofOnly<u64>, pub readonly from: ProofOnly<Int> }
  claim 0 <= @from <= 64 and is_rest_of(@rest, @row, @from)

spec fn is_rest_of(rest: u64, row: u64, from: Int) -> Bool {
  opaque
  every k in 0..64 { has_bit(rest, k) == (k >= from and has_bit(row, k)) }
}

// Returns the members among the `count` positions from `first`, or in a whole row if that's less.
pub inline fn Bits.members(self, first: Size, count: Int) -> Members {
  require count > 0

  claim result.from == 0
  claim every k in 0..64 { has_bit(result.row, k) == (k < count and @holds(first + k)) }

  row = @row(first) & first_of_row(count)
  prove is_rest_of(row, row, 0) by { unfold is_rest_of }
  Members { rest: row, row: proof_only(row), from: proof_only(0) }
}

pub inline fn Members.next(edit self) -> Size? {
  claim @row == old @row
  claim if result is some(at) {
    old @from <= at and @from == at + 1 and has_bit(@row, at)
  } else {
    @from == 64
  }

  claim every k in old @from..(result else 64) { not has_bit(@row, k) }

  proof lowest_member(@rest, @row, @from)
  if @rest == 0 {
    @from = proof_only(64)
    return none
  }

  at = @rest.trailing_zeros()
  @rest &= @rest - 1
  @from = proof_only(at + 1)
  at
}

// A set that can't change, and knows how many members come before any position.
pub type Ranked { pub readonly bits: Bits, before_word: List<u32> }
  claim @before_word.size == @bits.words.size
  claim every word, rank in @before_word { rank == @bits.count_below(64 * word) }

pub fn Ranked.new(take bits: Bits) -> Ranked {
  proved require bits.count_below(bits.size()) < 1 << 32

  claim never panics
  claim result.bits == bits

  var rank: u32 = 0, before_word = List<u32>()
  before_word.reserve_exact(bits.words.size)
  for index, word in bits.words {
    invariant before_word.size == index and rank == bits.count_below(64 * index)

    before_word.push(rank)
    proof count_in_word(bits, index, 64)
    proof count_between(bits, 64 * index + 64, bits.size())
    rank += u32(word.count_ones())
  }

  Ranked { bits, before_word }
}

pub inline fn Ranked.rank(self, at: Size) -> u32 {
  claim result == @bits.count_below(at)

  proof if at / 64 < @before_word.size { count_in_word(@bits, at / 64, at % 64) }
  @before_word[at / 64] + u32((@bits.words[at / 64] & ((u64(1) << (at % 64)) - 1)).count_ones())
}
