// Finds where a dictionary has the bytes that come next in a message.
//
// There are two hash tables of positions. One is keyed by the 8 bytes at a position and keeps
// several positions in each bucket, since structured messages have many stretches that begin alike.
// The other is keyed by 4 bytes, and finds the short matches. Each position is only a guess that's
// compared with the message, so an empty slot can simply hold 0.

import ./wire { Span }

const long_key = 8
const short_key = 4
const ways = 4

type Shift = Int where 0 <= it < 64

pub type Index { long: List<[u32; ways]>, short: List<u32>, shift: Shift }

pub fn Index.new(dictionary: [u8]) -> Index {
  require dictionary.size < 1 << 32

  bits = u64(dictionary.size).bit_width() + 1
  shift = 64 - bits
  var long = List.filled(1 << bits, [u32(0); ways]), short = List.filled(1 << bits, u32(0))

  // The trainer puts its best stretches first. They're added last, so a full bucket keeps them.
  for at in reverse 0..dictionary.size {
    if dictionary.le32(at) is some(key) { short[slot(key, shift)] = u32(at) }
    if dictionary.le64(at) is some(key) {
      edit bucket = long[slot(key, shift)]
      for way in reverse 1..ways { bucket[way] = bucket[way - 1] }
      bucket[0] = u32(at)
    }
  }

  Index { long, short, shift }
}

// Returns a span of the dictionary that `rest` starts with, which may be empty. It's usually the
// longest.
pub inline fn Index.find(self, dictionary: [u8], rest: [u8]) -> Span {
  require rest.size >= short_key

  var best = Span { start: 0, size: 0 }
  if rest.le64(0) is some(key) {
    for start in @long[slot(key, @shift)] {
      if dictionary.le64(start) != key { continue }
      size = rest.common_prefix(dictionary[start..]).size
      if size > best.size { best = Span { start, size } }
    }
  }

  if best.size >= long_key { return best }
  start = @short[slot(rest.load_le32(0), @shift)]
  Span { start, size: rest.common_prefix(dictionary[start..]).size }
}

fn slot(key: u64, shift: Shift) -> Int { Int((key *% 0x9e37_79b9_7f4a_7c15) >> shift) }
