// Lemmas about the bits that are loaded, and those that have been written.

part of fields

// One load has the bits of a word, and at least 45 more.
proof fn peeked(table: Code, encoded: [u8], at: Size) {
  spec bits = low_bits.peek_at(encoded, at)
  spec length = table.slots[low_bits.number_at(encoded, at, 12)].length

  claim bits & (slot_count - 1) == low_bits.number_at(encoded, at, 12)
  claim length <= 12
  claim low_bits.is_buffer_at(bits >> length, encoded, at + length, 45)
  claim (bits >> length) & (slot_count - 1) == low_bits.number_at(encoded, at + length, 12)

  format.word_is_symbol(table, encoded, at, 0)
  low_bits.buffer_has_number(bits, encoded, at, 64 - (at & 7), 12)
  low_bits.shift_keeps_buffer(bits, encoded, at, 64 - (at & 7), length)
  low_bits.buffer_has_fewer_bits(bits >> length, encoded, at + length, 64 - (at & 7) - length, 45)
  low_bits.buffer_has_number(bits >> length, encoded, at + length, 45, 12)
}
