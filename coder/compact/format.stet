// What any bytes mean as a compact message, read one field at a time. The decoder is proved to
// follow this. It's never compiled, and shares only the codes' tables with the decoder.

part proofs/format

import cursor/low_bits { number_at }
import ../wire { DecodeError }
import ./code { Code }
import ./codebook { Codebook }

pub spec fn meaning(book: Codebook, stretches: [u8], encoded: [u8], max_bytes: Int) -> List<u8>
    fails DecodeError {
  if encoded.size == 0 { fail :truncated }
  if encoded[0] % 2 == 0 { return unpacked(book, stretches, encoded, max_bytes) }
  if wire.stated_leftovers(encoded[1..]) is some(size) and size > max_bytes { fail :over_limit }
  stored = wire.reading([], encoded[1..])
  if stored.refusal(max_bytes) is some(problem) { fail problem }
  stored.message
}

// The size that a message of either form starts with, if enough of it is there to give one.
pub spec fn stated_size(book: Codebook, encoded: [u8]) -> Int? {
  if encoded.size == 0 { return none }
  if encoded[0] % 2 == 1 { return wire.stated_leftovers(encoded[1..]) }
  if number_in(book.code(:message_size), encoded, 1) returns size { size.value } else { none }
}

pub spec fn unpacked(book: Codebook, stretches: [u8], encoded: [u8], max_bytes: Int) -> List<u8>
    fails DecodeError {
  size = number_in(book.code(:message_size), encoded, 1)
  if size.value > max_bytes { fail :over_limit }
  whole = finished(book, stretches, encoded, size.value, Part { bytes: [], end: size.end })
  if (whole.end + 7) / 8 < encoded.size { fail :trailing_bytes }
  whole.bytes
}

// The start of a message, and the bit where its fields end.
pub spec data Part { bytes: List<u8>, end: Int }

// Reads the rest of a message that has `size` bytes in all.
pub spec fn finished(book: Codebook, stretches: [u8], encoded: [u8], size: Int, done: Part) -> Part
    fails DecodeError {
  decreases max(size - done.bytes.size, 0)

  claim never fails :over_limit
  claim if succeeds and done.bytes.size <= size { result.bytes.size == size }
  claim if succeeds { done.end <= result.end <= max(done.end, 8 * encoded.size) }

  if done.bytes.size >= size { return done }
  more = with_leftovers(book, encoded, size, done)
  if more.bytes.size == size { return more }
  finished(book, stretches, encoded, size, with_copy(book, stretches, encoded, size, more))
}

pub spec fn with_leftovers(book: Codebook, encoded: [u8], size: Int, done: Part) -> Part
    fails DecodeError {
  opaque

  claim if succeeds { done.bytes.size <= result.bytes.size <= size }
  claim if succeeds { done.end <= result.end <= max(done.end, 8 * encoded.size) }

  count = number_in(book.code(:leftover_count), encoded, done.end)
  if done.bytes.size + count.value > size { fail :bad_count }
  more =
    with_symbols(book.code(:leftover), encoded, count.value, Part { bytes: [], end: count.end })
  Part { bytes: done.bytes + more.bytes, end: more.end }
}

pub spec fn with_copy(book: Codebook, stretches: [u8], encoded: [u8], size: Int, done: Part) -> Part
    fails DecodeError {
  opaque

  claim if succeeds { done.bytes.size < result.bytes.size <= size }
  claim if succeeds { done.end <= result.end <= max(done.end, 8 * encoded.size) }

  excess = number_in(book.code(:copy_size), encoded, done.end)
  count = excess.value + 4
  if done.bytes.size + count > size { fail :bad_count }
  source = number_in(book.code(:source), encoded, excess.end)
  if source.value > 0 {
    start = source.value - 1
    if start + count > stretches.size { fail :outside_dictionary }
    return Part { bytes: done.bytes + stretches[start..start + count], end: source.end }
  }

  gap = number_in(book.code(:distance), encoded, source.end)
  if gap.value >= done.bytes.size { fail :outside_dictionary }
  Part { bytes: repeated(done.bytes, gap.value + 1, count), end: gap.end }
}

// Adds `count` bytes, one at a time, each of which is the one `distance` before it.
pub spec fn repeated(bytes: [u8], distance: Int, count: Int) -> List<u8> {
  require 1 <= distance <= bytes.size, 0 <= count

  claim result.size == bytes.size + count

  if count == 0 { return bytes }
  before = repeated(bytes, distance, count - 1)
  before + [before[before.size - distance]]
}

pub spec fn with_symbols(code: Code, encoded: [u8], count: Int, done: Part) -> Part
    fails DecodeError {
  require 0 <= count
  decreases count

  claim never fails :over_limit
  claim if succeeds { result.bytes.size == done.bytes.size + count }
  claim if succeeds { done.end <= result.end <= max(done.end, 8 * encoded.size) }

  if count == 0 { return done }
  symbol = symbol_in(code, encoded, done.end)
  with_symbols(code, encoded, count - 1, Part {
    bytes: done.bytes + [u8(symbol.value)],
    end: symbol.end,
  })
}

// A field's value, and the bit where it ends.
pub spec data Value { value: Int, end: Int }

pub spec fn number_in(code: Code, encoded: [u8], at: Int) -> Value fails DecodeError {
  opaque

  claim if succeeds { 0 <= result.value and at <= result.end <= 8 * encoded.size }

  symbol = symbol_in(code, encoded, at)
  if symbol.value < 16 { return symbol }
  (top, extra) = (8 + symbol.value % 8, symbol.value / 8 - 1)
  end = symbol.end + extra
  if end > 8 * encoded.size { fail :truncated }
  Value { value: (top << extra) + number_at(encoded, symbol.end, extra), end }
}

// Bits past the end count as 0s here, but a word that needs them is refused.
pub spec fn symbol_in(code: Code, encoded: [u8], at: Int) -> Value fails DecodeError {
  opaque

  claim if succeeds {
    0 <= result.value < 256 and at <= result.end <= 8 * encoded.size
  }

  entry = code.slots[number_at(encoded, at, 12)]
  if at + entry.length > 8 * encoded.size { fail :truncated }
  Value { value: entry.symbol, end: at + entry.length }
}
