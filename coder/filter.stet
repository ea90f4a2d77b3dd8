// Marks the positions of a message where a copy may start.
//
// It's a Bloom filter of the dictionary's 4-byte substrings. Each sets two bits of one word, so a
// position takes one load, and a vector of them takes one gather. It never misses a substring that
// the dictionary has, and marks about one in fifty of the others.

import cpu/simd

// How many positions are marked at once.
pub const block = 32

// A position's mark is at least this if a copy may start there.
pub const marked: u8 = 0x80

const top_bit: u32 = 1 << 31

type Bits = Int where 1 <= it <= 30

pub type Filter { words: List<u32>, bits: Bits } where words.size == 1 << bits

// `distinct` is about how many different substrings there are. It only decides the size.
pub fn Filter.new(dictionary: [u8], distinct: u32) -> Filter {
  bits = u32(distinct / 2).bit_width().clamp(4, 30)
  var filter = Filter { words: List.filled(1 << bits, u32(0)), bits }
  for at in 0..dictionary.size - 3 {
    hash = hashed(dictionary.load_le32(at))
    filter.words[filter.word_of(hash)] |= (top_bit >> filter.first_bit(hash))
      | (top_bit >> filter.second_bit(hash))
  }

  filter
}

// Tests one position, by its 4 bytes.
pub inline fn Filter.may_have(self, key: u32) -> Bool {
  hash = hashed(key)
  @both_bits(@words[@word_of(hash)], hash) != 0
}

// Writes a mark for each of the first `block` positions of these bytes.
pub inline fn Filter.mark(self, bytes: [u8], edit marks: [u8]) {
  require bytes.size >= block + 3, marks.size >= block

  // Each lane holds the marks of four positions in a row, one in each of its bytes.
  var lanes = [u32(0); 8]
  @shift_in(bytes, edit lanes)
  @shift_in(bytes[1..], edit lanes)
  @shift_in(bytes[2..], edit lanes)
  @shift_in(bytes[3..], edit lanes)
  for k in 0..8 { marks.store_le32(4 * k, lanes[k]) }
}

// Tests every fourth position, and shifts each mark into the top byte of its lane.
inline fn Filter.shift_in(self, bytes: [u8], edit lanes: [u32; 8]) {
  require bytes.size >= block

  simd.enable_gathers()
  var hashes = [u32(0); 8], words = [u32(0); 8]
  for k in 0..8 { hashes[k] = hashed(bytes.load_le32(4 * k)) }
  for k in 0..8 { words[k] = @words[@word_of(hashes[k])] }
  for k in 0..8 { lanes[k] = (lanes[k] >> 8) | @both_bits(words[k], hashes[k]) }
}

// Returns the top bit if the word has both of the hash's bits, and otherwise 0.
inline fn Filter.both_bits(self, word: u32, hash: u32) -> u32 {
  (word <<% @first_bit(hash)) & (word <<% @second_bit(hash)) & top_bit
}

// The top of a hash chooses the word, and the next ten bits choose two of its bits, counted from
// the top.
inline fn Filter.word_of(self, hash: u32) -> Int { Int(hash >> (32 - @bits)) }

inline fn Filter.first_bit(self, hash: u32) -> Int { Int((hash <<% @bits) >> 27) }

inline fn Filter.second_bit(self, hash: u32) -> Int { Int(((hash <<% @bits) >> 22) & 31) }

inline fn hashed(key: u32) -> u32 { key *% 0x9e37_79b1 }
