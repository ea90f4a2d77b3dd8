// Lemmas about reading: a field depends only on its own bits, so a cut is always noticed, and so
// are bytes after the end.

part of format

// A symbol is read just where its word is.
pub proof fn word_is_symbol(table: Code, encoded: [u8], at: Int, symbol: u8) {
  spec word = table.words[symbol]
  spec entry = table.slots[number_at(encoded, at, 12)]

  claim (number_at(encoded, at, word.length) == word.bits) == (entry.symbol == symbol)
  claim entry.length == table.words[entry.symbol].length

  slot = number_at(encoded, at, 12)
  low_bits.number_splits(encoded, at, word.length, 12 - word.length)
  prove slot % (1 << word.length) == number_at(encoded, at, word.length) by { cases word.length }
}

pub proof fn is_repeated(longer: [u8], size: Int, distance: Int, count: Int) {
  require 1 <= distance <= size, 0 <= count, size + count <= longer.size
  require every at in size..size + count { longer[at] == longer[at - distance] }
  decreases count

  claim repeated(longer[..size], distance, count) == longer[..size + count]

  if count > 0 { is_repeated(longer, size, distance, count - 1) }
}

// Whether one of these is the start of the other.
pub spec fn agree(a: [u8], b: [u8]) -> Bool {
  opaque
  every at in 0..min(a.size, b.size) { a[at] == b[at] }
}

proof fn bits_are_local(encoded: [u8], other: [u8], at: Int, count: Int) {
  require agree(encoded, other)

  claim if at + count <= 8 * min(encoded.size, other.size) {
    number_at(encoded, at, count) == number_at(other, at, count)
  }
}

proof fn symbol_is_local(table: Code, encoded: [u8], other: [u8], at: Int) {
  spec found = symbol_in(table, other, at)

  require agree(encoded, other)

  claim if symbol_in(table, encoded, at) returns symbol {
    if symbol.end <= 8 * other.size { found == symbol } else { found fails :truncated }
  }

  (ours, theirs) = (table.slots[number_at(encoded, at, 12)], table.slots[number_at(other, at, 12)])
  word_is_symbol(table, encoded, at, ours.symbol)
  word_is_symbol(table, other, at, ours.symbol)
  word_is_symbol(table, encoded, at, theirs.symbol)
  word_is_symbol(table, other, at, theirs.symbol)
  bits_are_local(encoded, other, at, ours.length)
}

proof fn number_is_local(table: Code, encoded: [u8], other: [u8], at: Int) {
  spec found = number_in(table, other, at)

  require agree(encoded, other)

  claim if number_in(table, encoded, at) returns number {
    if number.end <= 8 * other.size { found == number } else { found fails :truncated }
  }

  symbol_is_local(table, encoded, other, at)
  if symbol_in(table, encoded, at) returns symbol {
    bits_are_local(encoded, other, symbol.end, symbol.value / 8 - 1)
  }
}

proof fn symbols_are_local(table: Code, encoded: [u8], other: [u8], count: Int, done: Part) {
  spec found = with_symbols(table, other, count, done)

  require agree(encoded, other), 0 <= count, done.end <= 8 * min(encoded.size, other.size)
  decreases count

  claim if with_symbols(table, encoded, count, done) returns more {
    if more.end <= 8 * other.size { found == more } else { found fails :truncated }
  }

  symbol_is_local(table, encoded, other, done.end)
  if count > 0
      and symbol_in(table, encoded, done.end) returns symbol
      and symbol.end <= 8 * other.size {
    next = Part { bytes: done.bytes + [u8(symbol.value)], end: symbol.end }
    symbols_are_local(table, encoded, other, count - 1, next)
  }
}

proof fn leftovers_are_local(book: Codebook, encoded: [u8], other: [u8], size: Int, done: Part) {
  spec found = with_leftovers(book, other, size, done)

  require agree(encoded, other)

  claim if with_leftovers(book, encoded, size, done) returns more {
    if more.end <= 8 * other.size { found == more } else { found fails :truncated }
  }

  if number_in(book.code(:leftover_count), encoded, done.end) returns count
      and count.end <= 8 * other.size {
    symbols_are_local(book.code(:leftover), encoded, other, count.value, Part {
      bytes: [],
      end: count.end,
    })
  }
}

proof fn copy_is_local(
  book: Codebook,
  stretches: [u8],
  encoded: [u8],
  other: [u8],
  size: Int,
  done: Part,
) {
  spec found = with_copy(book, stretches, other, size, done)

  require agree(encoded, other)

  claim if with_copy(book, stretches, encoded, size, done) returns more {
    if more.end <= 8 * other.size { found == more } else { found fails :truncated }
  }

  number_is_local(book.code(:copy_size), encoded, other, done.end)
}

proof fn rest_is_local(
  book: Codebook,
  stretches: [u8],
  encoded: [u8],
  other: [u8],
  size: Int,
  done: Part,
) {
  spec found = finished(book, stretches, other, size, done)

  require agree(encoded, other), done.end <= 8 * min(encoded.size, other.size)
  decreases max(size - done.bytes.size, 0)

  claim if finished(book, stretches, encoded, size, done) returns whole {
    if whole.end <= 8 * other.size { found == whole } else { found fails :truncated }
  }

  leftovers_are_local(book, encoded, other, size, done)
  if with_leftovers(book, encoded, size, done) returns more {
    copy_is_local(book, stretches, encoded, other, size, more)
    if with_copy(book, stretches, encoded, size, more) returns next and next.end <= 8 * other.size {
      rest_is_local(book, stretches, encoded, other, size, next)
    }
  }
}

// No valid message is the start of another.
pub proof fn only_one_end(
  book: Codebook,
  stretches: [u8],
  encoded: [u8],
  other: [u8],
  max_bytes: Int,
) {
  spec found = meaning(book, stretches, other, max_bytes)

  require meaning(book, stretches, encoded, max_bytes) succeeds, agree(encoded, other)

  claim if other.size < encoded.size { found fails :truncated }
  claim if other.size > encoded.size { found fails :trailing_bytes }

  if other.size == 0 { return }
  if other.size < encoded.size and stated_size(book, other) is not none {
    stated_size_is_local(book, other, encoded)
  }

  if encoded[0] % 2 == 0 {
    size = number_in(book.code(:message_size), encoded, 1)
    if size.end <= 8 * other.size {
      rest_is_local(book, stretches, encoded, other, size.value, Part { bytes: [], end: size.end })
    }
  } else if other.size < encoded.size {
    wire.cut_is_truncated([], encoded[1..], other.size - 1)
  } else if other.size > encoded.size {
    wire.more_is_trailing(encoded[1..], other[1..])
  }
}

pub proof fn stated_size_is_local(book: Codebook, start: [u8], encoded: [u8]) {
  require start.is_prefix_of(encoded), stated_size(book, start) is not none

  claim stated_size(book, encoded) == stated_size(book, start)

  if start[0] % 2 == 0 {
    number_is_local(book.code(:message_size), start, encoded, 1)
  } else {
    wire.stated_leftovers_are_local(start[1..], encoded[1..])
  }
}
