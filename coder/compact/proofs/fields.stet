// Lemmas about the bits that are loaded, and those that have been written.

part of fields

// One load has the bits of a word, and at least 45 more.
proof fn peeked(table: Code, encoded: [u8], at: Size) {
  spec bits = low_bits.peek_at(encoded, at)
  spec length = table.slots[low_bits.number_at(encoded, at, 12)].length

  claim bits & (slot_count - 1) == low_bits.number_at(encoded, at, 12)
  claim length <= 12
  claim low_bits.is_buffer_at(bits >> length, encoded, at + length, 45)
  claim (bits >> length) & (slot_count - 1) == low_bits.number_at(encoded, at + length, 12)

  format.word_is_symbol(table, encoded, at, 0)
  low_bits.buffer_has_number(bits, encoded, at, 64 - (at & 7), 12)
  low_bits.shift_keeps_buffer(bits, encoded, at, 64 - (at & 7), length)
  low_bits.buffer_has_fewer_bits(bits >> length, encoded, at + length, 64 - (at & 7) - length, 45)
  low_bits.buffer_has_number(bits >> length, encoded, at + length, 45, 12)
}

pub proof fn reads_back(before: Writer, after: Writer) {
  spec at = before.position()
  spec count = after.position() - at

  require after.extends(before)

  claim every all: Encoded {
    if begins(after, all) {
      begins(before, all) and low_bits.number_at(all.bytes, at, count) == after.number_at(at, count)
    }
  } by {
    if begins(after, all) {
      low_bits.written_number_reads_back(
        all.bytes, after.out, after.out.size, after.buffer, at, count,
      )
    }
  }
}

proof fn number_from_parts(number: Number) {
  spec symbol = Int(symbol_of(number))
  spec extra = extra_bits(number)

  claim if symbol < 16 {
    extra == 0 and symbol == number
  } else {
    extra == symbol / 8 - 1 and ((8 + symbol % 8) << extra) + number % pow2(extra) == number
  } by {
    cases extra
  }
}

proof fn symbol_reads_back(table: Code, symbol: u8, before: Writer, after: Writer) {
  spec word = table.words[symbol]
  spec from = before.position()

  require after.extends(before), after.position() == from + word.length
  require after.number_at(from, word.length) == word.bits % pow2(word.length)

  claim every all: Encoded {
    if begins(after, all) {
      begins(before, all) and has_symbol(table, all.bytes, from, after.position(), symbol)
    }
  } by {
    prove word.bits % pow2(word.length) == word.bits by { cases word.length }
    reads_back(before, after)
    format.word_is_symbol(table, all.bytes, from, symbol)
  }
}

// `before` has written the number's symbol, and `after` its other bits too.
proof fn number_reads_back(table: Code, number: Number, from: Int, before: Writer, after: Writer) {
  spec extra = extra_bits(number)

  require after.extends(before), after.position() == before.position() + extra
  require after.number_at(before.position(), extra) == number % pow2(extra)

  claim every all: Encoded {
    if begins(after, all) {
      begins(before, all)
        and if has_symbol(table, all.bytes, from, before.position(), symbol_of(number)) {
          has_number(table, all.bytes, from, after.position(), number)
        }
    }
  } by {
    reads_back(before, after)
    number_from_parts(number)
  }
}
