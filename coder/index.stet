// Finds where a dictionary has the bytes that come next in a message.
//
// There are two hash tables of positions. One is keyed by the 8 bytes at a position and keeps
// several positions in each bucket, since structured messages have many stretches that begin alike.
// The other is keyed by 4 bytes, and finds the short matches. Each position is only a guess that's
// compared with the message, so an empty slot can simply hold 0.

import masks
import ./filter { Filter }
import ./wire { Span }

const long_key = 8
const short_key = 4
const ways = 4

// This is a logarithm: for each bucket there are 4 short slots.
const short_extra_bits = 2

// How many bytes of a message `glance` compares.
pub const row_size = 32

// Shifting a hash right by this much gives its bucket.
type Shift = Int where 32 <= it < 64

// The type that a table keeps a position in. A narrow one halves the tables.
pub trait Position: Plain {
  from_offset(offset: Size) -> Self
  offset(self) -> u32
}

pub u16 is Position {
  fn from_offset(offset: Size) -> u16 { u16(offset) }
  fn offset(self) -> u32 { self }
}

pub u32 is Position {
  fn from_offset(offset: Size) -> u32 { u32(offset) }
  fn offset(self) -> u32 { self }
}

pub type Index<P: Position> {
  pub readonly filter: Filter,
  long: List<[P; ways]>,
  short: List<P>,
  shift: Shift,
} where long.size == 1 << (64 - shift) and short.size == long.size << short_extra_bits

// A long guess is compared before it's used, but a short one has to be inside the dictionary.
pub spec fn Index.is_inside(self, dictionary: [u8]) -> Bool {
  every position in @short { position.offset() <= dictionary.size }
}

// Whether the text starts with the bytes that the dictionary has at this span.
pub spec fn starts_with_copy(text: [u8], dictionary: [u8], span: Span) -> Bool {
  opaque
  span.size <= text.size
    and span.start + span.size <= dictionary.size
    and every k in 0..span.size { text[k] == dictionary[span.start + k] }
}

pub fn Index.new(dictionary: [u8]) -> Index<P> {
  require dictionary.size < 1 << 32

  claim result.is_inside(dictionary)

  bits = u64(max((dictionary.size - 1) / 2, 1)).bit_width()
  shift = 64 - bits
  var long = List.filled(1 << bits, [P.from_offset(0); ways])
  var short = List.filled(1 << (bits + short_extra_bits), P.from_offset(0))

  // The trainer puts its best stretches first. They're added last, so a full bucket keeps them.
  for at in reverse 0..dictionary.size - short_key + 1 {
    invariant short.count(position => position.offset() != 0) <= dictionary.size - at

    short[short_slot(dictionary.load_le32(at), shift)] = P.from_offset(at)
  }

  for at in reverse 0..dictionary.size - long_key + 1 {
    edit bucket = long[long_slot(dictionary.load_le64(at), shift)]
    for way in reverse 1..ways { bucket[way] = bucket[way - 1] }
    bucket[0] = P.from_offset(at)
  }

  distinct = u32(short.count(position => position.offset() != 0))
  Index { filter: Filter.new(dictionary, distinct), long, short, shift }
}

// Returns a span of the dictionary that `rest` starts with, which may be empty. It's usually the
// longest.
pub fn Index.find(self, dictionary: [u8], rest: [u8]) -> Span {
  require rest.size >= short_key

  claim starts_with_copy(rest, dictionary, result)

  var best = Span { start: 0, size: 0 }
  if rest.le64(0) is some(key) {
    for position in @long[long_slot(key, @shift)] {
      // A longer match has to agree on the 8 bytes that end one past the best so far.
      start = Int(position.offset())
      probe = max(best.size - long_key + 1, 0)
      wanted = rest.le64(probe) else break
      if dictionary.le64(start + probe) != wanted { continue }
      size = rest.common_prefix(dictionary[start..]).size
      if size > best.size { best = Span { start, size } }
    }
  }

  if best.size >= long_key { return best }
  start = @short[short_slot(rest.load_le32(0), @shift)].offset()
  Span { start, size: rest.common_prefix(dictionary[start..]).size }
}

// The longest match among a row's guesses. `run` has a low bit set for each byte of it.
//
// It's what `find` returns, if it has at least `min_size` bytes and ends before the row does. If
// it's shorter than a key, so is what `find` returns.
pub data Glance { start: u32, run: u32, min_size: Size }

// Compares all five guesses with a row of the message, with no branch that depends on their bytes.
// Returns none if one is too near the end of the dictionary.
pub inline fn Index.glance(self, dictionary: [u8], row: [u8]) -> Glance? {
  require row.size == row_size

  claim if result is some(glance) {
    is_run(glance.run, dictionary, glance.start, row) and glance.min_size >= short_key
  }

  bucket = @long[long_slot(row.load_le64(0), @shift)]
  short = @short[short_slot(row.load_le32(0), @shift)].offset()
  first = try run_at(dictionary, bucket[0].offset(), row)
  second = try run_at(dictionary, bucket[1].offset(), row)
  third = try run_at(dictionary, bucket[2].offset(), row)
  fourth = try run_at(dictionary, bucket[3].offset(), row)
  short_run = try run_at(dictionary, short, row)
  run = (first | second) | (third | fourth) | short_run
  proof {
    longer_run(first, second)
    longer_run(third, fourth)
    longer_run(first | second, third | fourth)
    longer_run((first | second) | (third | fourth), short_run)
  }

  // The earliest position wins a tie, and that's the short guess if it matches at all.
  var start = bucket[3].offset()
  if third == run { start = bucket[2].offset() }
  if second == run { start = bucket[1].offset() }
  if first == run { start = bucket[0].offset() }
  if short_run == run { start = short }
  Glance { start, run, min_size: if short_run == run { short_key } else { long_key } }
}

// Returns the longest match in the bucket for `rest`, however many rows it takes. It's what `find`
// returns, if it's as long as a key. Returns none if a row would pass the end of either text.
pub inline fn Index.follow(self, dictionary: [u8], rest: [u8]) -> Span? {
  claim if result is some(span) { starts_with_copy(rest, dictionary, span) }

  bucket = @long[long_slot(try rest.le64(0), @shift)]
  var a = bucket[0].offset(), b = bucket[1].offset(), c = bucket[2].offset(), d = bucket[3].offset()
  for done in 0..=rest.size - row_size by row_size {
    invariant done == 0 or starts_with_copy(rest, dictionary, Span { start: a, size: done })
    invariant done == 0 or starts_with_copy(rest, dictionary, Span { start: b, size: done })
    invariant done == 0 or starts_with_copy(rest, dictionary, Span { start: c, size: done })
    invariant done == 0 or starts_with_copy(rest, dictionary, Span { start: d, size: done })

    row = rest[done..done + row_size]
    first = try run_at(dictionary, done + a, row)
    second = try run_at(dictionary, done + b, row)
    third = try run_at(dictionary, done + c, row)
    fourth = try run_at(dictionary, done + d, row)
    run = (first | second) | (third | fourth)
    proof {
      longer_run(first, second)
      longer_run(third, fourth)
      longer_run(first | second, third | fourth)
      run_goes_on(rest, dictionary, a, done, first)
      run_goes_on(rest, dictionary, b, done, second)
      run_goes_on(rest, dictionary, c, done, third)
      run_goes_on(rest, dictionary, d, done, fourth)
    }

    var start = d
    if third == run { start = c }
    if second == run { start = b }
    if first == run { start = a }
    if run != u32.max_value() { return Span { start, size: done + run.count_ones() } }

    // A guess that has dropped out becomes a second copy of the leader.
    a = start
    if second != run { b = start }
    if third != run { c = start }
    if fourth != run { d = start }
  }

  none
}

// Whether `run` has just its low bits set, and the row has a matching byte for each.
pub spec fn is_run(run: u32, dictionary: [u8], start: Size, row: [u8]) -> Bool {
  is_low(run) and starts_with_copy(row, dictionary, Span { start, size: run.count_ones() })
}

// Returns a low bit for each leading byte that the row shares with the dictionary at `start`.
inline fn run_at(dictionary: [u8], start: Size, row: [u8]) -> u32? {
  require row.size == row_size

  claim if result is some(run) { is_run(run, dictionary, start, row) }

  if start > dictionary.size - row_size { return none }

  // A load that crosses two cache lines would otherwise wait for one and then for the other.
  dictionary.prefetch(start + row_size - 1)
  same = masks.bitmask_x32(k => dictionary[start + k] == row[k])
  same & ~(same +% 1)
}

inline fn long_slot(key: u64, shift: Shift) -> Int { Int(hash(key) >> shift) }

inline fn short_slot(key: u32, shift: Shift) -> Int { Int(hash(key) >> (shift - short_extra_bits)) }

inline fn hash(key: u64) -> u64 { key *% 0x9e37_79b9_7f4a_7c15 }

pub spec fn is_low(run: u32) -> Bool {
  opaque
  run & (run +% 1) == 0
}

// The union of two runs is the longer one.
proof fn longer_run(a: u32, b: u32) {
  require is_low(a), is_low(b)

  claim a | b == a or a | b == b
}

proof fn run_goes_on(rest: [u8], dictionary: [u8], start: u32, done: Size, run: u32) {
  require done + row_size <= rest.size <= 1 << 48,
    is_run(run, dictionary, done + start, rest[done..done + row_size])
  require done == 0 or starts_with_copy(rest, dictionary, Span { start, size: done })

  claim starts_with_copy(rest, dictionary, Span { start, size: done + run.count_ones() })
}
