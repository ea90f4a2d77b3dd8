// Writes and reads the fields of a compact message. Bits go from the lowest of each byte up.
//
// A leftover byte is a symbol. A number is a symbol that gives its size and its top four bits, and
// then its other bits as they are. So each number below 16 is its own symbol, and after that each
// doubling takes eight symbols.

import cursor/low_bits { Writer }
import /coder/wire { DecodeError }
import ./code { Code, slot_count }

// The numbers that the 256 symbols reach.
pub type Number = Int where 0 <= it < 1 << 34

type ExtraBits = Int where 0 <= it <= 30

inline fn extra_bits(number: Number) -> ExtraBits { (u64(number) | 8).bit_width() - 4 }

pub inline fn symbol_of(number: Number) -> u8 {
  extra = extra_bits(number)
  u8(8 * extra + (number >> extra))
}

// Returns how many bits `put_number` writes.
pub inline fn number_cost(code: Code, number: Number) -> Int {
  Int(code.words[symbol_of(number)].length) + extra_bits(number)
}

pub inline fn put_symbol(edit writer: Writer, code: Code, symbol: u8) {
  word = code.words[symbol]
  writer.put(word.bits, word.length)
}

pub inline fn put_number(edit writer: Writer, code: Code, number: Number) {
  put_symbol(edit writer, code, symbol_of(number))
  writer.put(number, extra_bits(number))
}

// Appends `count` symbols to output. `at` counts bits.
pub inline fn read_symbols(
  code: Code,
  encoded: [u8],
  edit at: Size,
  count: Size,
  edit output: List<u8>,
) fails DecodeError {
  var bits = low_bits.peek_at(encoded, at)
  for _ in 0..count {
    // The next symbol's bits are loaded from this one's position, so the load needn't wait for it.
    entry = code.slots[bits & (slot_count - 1)]
    bits = low_bits.peek_at(encoded, at) >> entry.length
    at += entry.length
    if at > 8 * encoded.size { fail :truncated }
    output.push(entry.symbol)
  }
}

pub inline fn read_number(code: Code, encoded: [u8], edit at: Size) -> Number fails DecodeError {
  bits = low_bits.peek_at(encoded, at)
  entry = code.slots[bits & (slot_count - 1)]
  extra = max(Int(entry.symbol) / 8 - 1, 0)
  at += entry.length + extra
  if at > 8 * encoded.size { fail :truncated }
  ((entry.symbol - 8 * extra) << extra) + Int((bits >> entry.length) & ((u64(1) << extra) - 1))
}
