// Finds where a dictionary has the bytes that come next in a message.
//
// There are two hash tables of positions. One is keyed by the 8 bytes at a position and keeps
// several positions in each bucket, since structured messages have many stretches that begin alike.
// The other is keyed by 4 bytes, and finds the short matches. Each position is only a guess that's
// compared with the message, so an empty slot can simply hold 0.
//
// In front of both is a filter with a bit for each hash of 4 bytes. It's small enough to stay in
// the processor's cache, and passes over most leftover bytes without a look at either table.

import ./wire { Span }

const long_key = 8
const short_key = 4
const ways = 4

// These are logarithms: for each bucket there are 4 short slots, and 32 bits of the filter.
const short_extra_bits = 2
const filter_extra_bits = 5

// Shifting a hash right by this much gives its bucket.
type Shift = Int where 32 <= it < 64

pub type Index { long: List<[u32; ways]>, short: List<u32>, filter: List<u32>, shift: Shift }
  where long.size == 1 << (64 - shift)
    and short.size == long.size << short_extra_bits
    and filter.size == long.size

pub fn Index.new(dictionary: [u8]) -> Index {
  require dictionary.size < 1 << 32

  bits = u64(max((dictionary.size - 1) / 2, 1)).bit_width()
  var index = Index {
    long: List.filled(1 << bits, [u32(0); ways]),
    short: List.filled(1 << (bits + short_extra_bits), u32(0)),
    filter: List.filled(1 << bits, u32(0)),
    shift: 64 - bits,
  }

  // The trainer puts its best stretches first. They're added last, so a full bucket keeps them.
  for at in reverse 0..dictionary.size {
    if dictionary.le32(at) is some(key) {
      index.short[index.short_slot(key)] = u32(at)
      index.filter[index.slot(key)] |= index.filter_bit(key)
    }

    if dictionary.le64(at) is some(key) {
      edit bucket = index.long[index.slot(key)]
      for way in reverse 1..ways { bucket[way] = bucket[way - 1] }
      bucket[0] = u32(at)
    }
  }

  index
}

// Returns the first position in the message, at `from` or later, where a match may start.
pub inline fn Index.next_candidate(self, message: [u8], from: Size) -> Size? {
  for at in from..message.size - short_key + 1 {
    key = message.load_le32(at)
    if @filter[@slot(key)] & @filter_bit(key) != 0 { return at }
  }

  none
}

// Returns a span of the dictionary that `rest` starts with, which may be empty. It's usually the
// longest.
pub inline fn Index.find(self, dictionary: [u8], rest: [u8]) -> Span {
  require rest.size >= short_key

  var best = Span { start: 0, size: 0 }
  if rest.le64(0) is some(key) {
    for start in @long[@slot(key)] {
      // A longer match has to agree on the 8 bytes that end one past the best so far.
      probe = max(best.size - long_key + 1, 0)
      wanted = rest.le64(probe) else break
      if dictionary.le64(start + probe) != wanted { continue }
      size = rest.common_prefix(dictionary[start..]).size
      if size > best.size { best = Span { start, size } }
    }
  }

  if best.size >= long_key { return best }
  start = @short[@short_slot(rest.load_le32(0))]
  Span { start, size: rest.common_prefix(dictionary[start..]).size }
}

fn Index.slot(self, key: u64) -> Int { Int(hash(key) >> @shift) }

fn Index.short_slot(self, key: u32) -> Int { Int(hash(key) >> (@shift - short_extra_bits)) }

fn Index.filter_bit(self, key: u32) -> u32 {
  u32(1) << Int((hash(key) >> (@shift - filter_extra_bits)) & 31)
}

fn hash(key: u64) -> u64 { key *% 0x9e37_79b9_7f4a_7c15 }
