// Lemmas about the bits that are loaded, and those that have been written.

part of fields

// One load has any field that ends within 57 bits.
proof fn peeked(encoded: [u8], at: Size, skipped: Int, count: Int) {
  spec bits = low_bits.peek_at(encoded, at)

  require 0 <= skipped, 0 <= count, skipped + count <= 57

  claim (bits >> skipped) & low_bits.low_mask(count)
    == low_bits.number_at(encoded, at + skipped, count)

  low_bits.shift_keeps_buffer(bits, encoded, at, 64 - (at & 7), skipped)
  low_bits.buffer_has_number(bits >> skipped, encoded, at + skipped, 64 - (at & 7) - skipped, count)
}

pub proof fn reads_back(before: Writer, after: Writer) {
  spec at = before.position()
  spec count = after.position() - at

  require after.extends(before)

  claim every all: Encoded {
    if begins(after, all) {
      begins(before, all) and low_bits.number_at(all.bytes, at, count) == after.number_at(at, count)
    }
  } by {
    if begins(after, all) {
      low_bits.written_number_reads_back(
        all.bytes, after.out, after.out.size, after.buffer, at, count,
      )
    }
  }
}

proof fn number_from_parts(number: Number) {
  spec symbol = Int(symbol_of(number))
  spec extra = extra_bits(number)

  claim if symbol < 16 {
    extra == 0 and symbol == number
  } else {
    extra == symbol / 8 - 1 and ((8 + symbol % 8) << extra) + number % pow2(extra) == number
  } by {
    cases extra
  }
}

proof fn symbol_reads_back(table: Code, symbol: u8, before: Writer, after: Writer) {
  spec word = table.words[symbol]
  spec from = before.position()

  require after.extends(before), after.position() == from + word.length
  require after.number_at(from, word.length) == word.bits % pow2(word.length)

  claim every all: Encoded {
    if begins(after, all) {
      begins(before, all) and has_symbol(table, all.bytes, from, after.position(), symbol)
    }
  } by {
    prove word.bits % pow2(word.length) == word.bits
    reads_back(before, after)
    format.word_is_symbol(table, all.bytes, from, symbol)
  }
}

// `before` has written the number's symbol, and `after` its other bits too.
proof fn number_reads_back(table: Code, number: Number, from: Int, before: Writer, after: Writer) {
  spec extra = extra_bits(number)

  require after.extends(before), after.position() == before.position() + extra
  require after.number_at(before.position(), extra) == number % pow2(extra)

  claim every all: Encoded {
    if begins(after, all) {
      begins(before, all)
        and if has_symbol(table, all.bytes, from, before.position(), symbol_of(number)) {
          has_number(table, all.bytes, from, after.position(), number)
        }
    }
  } by {
    reads_back(before, after)
    number_from_parts(number)
  }
}
