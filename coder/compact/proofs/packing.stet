// What a reader will have read so far, and how each write adds to it.

part of packing

spec fn part_at(message: [u8], written: Int, writer: Writer) -> Part {
  require 0 <= written <= message.size

  Part { bytes: message[..written], end: writer.position() }
}

// Whether a reader gets from one part to the other by some leftovers, or by a copy.
spec fn has_leftovers(book: Codebook, encoded: [u8], size: Int, from: Part, to: Part) -> Bool {
  opaque
  with_leftovers(book, encoded, size, from) returns read and read == to
}

spec fn has_copy(
  book: Codebook,
  stretches: [u8],
  encoded: [u8],
  size: Int,
  from: Part,
  to: Part,
) -> Bool {
  opaque
  with_copy(book, stretches, encoded, size, from) returns read and read == to
}

// Whether these are the symbols that start at this bit.
spec fn has_symbols(table: Code, encoded: [u8], at: Int, done: Part) -> Bool {
  opaque
  with_symbols(table, encoded, done.bytes.size, Part { bytes: [], end: at }) returns read
    and read == done
}

proof fn symbols_go_on(table: Code, encoded: [u8], count: Int, from: Part) {
  require 0 <= count
  decreases count

  claim if with_symbols(table, encoded, count, from) returns done
      and format.symbol_in(table, encoded, done.end) returns symbol {
    with_symbols(table, encoded, count + 1, from)
      == Part { bytes: done.bytes + [u8(symbol.value)], end: symbol.end }
  }

  if count > 0 and format.symbol_in(table, encoded, from.end) returns first {
    symbols_go_on(table, encoded, count - 1, Part {
      bytes: from.bytes + [u8(first.value)],
      end: first.end,
    })
  }
}

proof fn one_more_symbol(
  table: Code,
  at: Int,
  symbols: [u8],
  done: Int,
  before: Writer,
  after: Writer,
) {
  require 0 <= done < symbols.size

  claim every all: Encoded {
    if has_symbols(table, all.bytes, at, part_at(symbols, done, before))
        and fields.has_symbol(
          table,
          all.bytes,
          before.position(),
          after.position(),
          symbols[done],
        ) {
      has_symbols(table, all.bytes, at, part_at(symbols, done + 1, after))
    }
  } by {
    symbols_go_on(table, all.bytes, done, Part { bytes: [], end: at })
  }
}

// Whether these bytes are packed, give this size, and end as they would if they were read from
// `done`.
spec fn reaches(book: Codebook, stretches: [u8], encoded: [u8], size: Int, done: Part) -> Bool {
  opaque
  low_bits.number_at(encoded, 0, 1) == 0
    and format.number_in(book.code(:message_size), encoded, 1) returns first
    and first.value == size
    and if finished(book, stretches, encoded, size, done) returns whole {
      finished(book, stretches, encoded, size, Part { bytes: [], end: first.end }) returns read
        and read == whole
    }
}

proof fn last_step(book: Codebook, stretches: [u8], encoded: [u8], before: Part, whole: Part) {
  spec size = whole.bytes.size

  require reaches(book, stretches, encoded, size, before), encoded.size == (whole.end + 7) / 8
  require before == whole
    or (has_leftovers(book, encoded, size, before, whole) and before.bytes.size < size)

  claim spells(book, stretches, encoded, whole.bytes)
}
