// Writes and reads the fields of a compact message. Bits go from the lowest of each byte up.
//
// A leftover byte is a symbol. A number is a symbol that gives its size and its top four bits, and
// then its other bits as they are. So each number below 16 is its own symbol, and after that each
// doubling takes eight symbols.

part proofs/fields

import cursor/low_bits { Writer }
import /coder/wire { DecodeError }
import ./code { Code, slot_count }
import ./format { Part, Value, number_in, symbol_in, with_symbols }

// The numbers that the 256 symbols reach.
pub type Number = Int where 0 <= it < 1 << 34

type ExtraBits = Int where 0 <= it <= 30

inline fn extra_bits(number: Number) -> ExtraBits { (u64(number) | 8).bit_width() - 4 }

pub inline fn symbol_of(number: Number) -> u8 {
  extra = extra_bits(number)
  u8(8 * extra + (number >> extra))
}

// Returns how many bits `put_number` writes.
pub inline fn number_cost(code: Code, number: Number) -> Int {
  Int(code.words[symbol_of(number)].length) + extra_bits(number)
}

pub spec data Encoded { bytes: List<u8> }

// Whether some bytes begin with the bits that have been written. Each write claims what a reader
// will find in any such bytes.
pub spec fn begins(writer: Writer, all: Encoded) -> Bool {
  opaque

  claim if result { writer.position() <= 8 * all.bytes.size }

  writer.position() <= 8 * all.bytes.size and every at in 0..writer.position() {
    low_bits.bit_at(all.bytes, at)
      == low_bits.written_bit(writer.out, writer.out.size, writer.buffer, at)
  }
}

// Whether a reader finds this symbol, or this number, in the bits `from..to`.
pub spec fn has_symbol(code: Code, encoded: [u8], from: Int, to: Int, symbol: Int) -> Bool {
  opaque
  symbol_in(code, encoded, from) returns read and read == Value { value: symbol, end: to }
}

pub spec fn has_number(code: Code, encoded: [u8], from: Int, to: Int, number: Int) -> Bool {
  opaque
  number_in(code, encoded, from) returns read and read == Value { value: number, end: to }
}

pub inline fn put_symbol(edit writer: Writer, code: Code, symbol: u8) {
  spec from = (old writer).position()
  claim never panics
  claim every all: Encoded {
    if begins(writer, all) {
      begins(old writer, all) and has_symbol(code, all.bytes, from, writer.position(), symbol)
    }
  }

  word = code.words[symbol]
  writer.put(word.bits, word.length)
  proof symbol_reads_back(code, symbol, old writer, writer)
}

pub inline fn put_number(edit writer: Writer, code: Code, number: Number) {
  spec from = (old writer).position()
  claim never panics
  claim every all: Encoded {
    if begins(writer, all) {
      begins(old writer, all) and has_number(code, all.bytes, from, writer.position(), number)
    }
  }

  put_symbol(edit writer, code, symbol_of(number))
  spec middle = writer
  writer.put(number, extra_bits(number))
  proof number_reads_back(code, number, from, middle, writer)
}

// The message so far, if it starts at `base` in the buffer.
pub spec fn part_in(output: [u8], base: Int, at: Int) -> Part {
  require 0 <= base <= output.size

  Part { bytes: output[base..], end: at }
}

// Appends `count` symbols to output. `at` counts bits.
pub inline fn read_symbols(
  code: Code,
  encoded: [u8],
  edit at: Size,
  count: Size,
  edit output: List<u8>,
) fails DecodeError {
  proved require at <= 8 * encoded.size

  spec whole = with_symbols(code, encoded, count, Part { bytes: [], end: old at })
  claim never panics
  claim (old output).is_prefix_of(output) and output.size <= old output.size + count
  claim if succeeds { whole == part_in(output, old output.size, at) }
  claim if fails problem { problem == :truncated and (whole fails problem) }

  proof peeked(code, encoded, at)
  var bits = low_bits.peek_at(encoded, at)
  for done in 0..count {
    spec rest = with_symbols(code, encoded, count - done, part_in(output, old output.size, at))

    invariant at <= 8 * encoded.size
      and bits & (slot_count - 1) == low_bits.number_at(encoded, at, 12)
    invariant (old output).is_prefix_of(output) and output.size == old output.size + done
    invariant if rest succeeds { whole == rest }
    invariant if rest fails problem { whole fails problem }

    proof peeked(code, encoded, at)

    // The next symbol's bits are loaded from this one's position, so the load needn't wait for it.
    entry = code.slots[bits & (slot_count - 1)]
    bits = low_bits.peek_at(encoded, at) >> entry.length
    at += entry.length
    if at > 8 * encoded.size { fail :truncated }
    output.push(entry.symbol)
  }
}

pub inline fn read_number(code: Code, encoded: [u8], edit at: Size) -> Number fails DecodeError {
  proved require at <= 8 * encoded.size

  claim never panics
  claim if succeeds {
    number_in(code, encoded, old at) == Value { value: result, end: at }
  }

  claim if fails problem {
    problem == :truncated and (number_in(code, encoded, old at) fails problem)
  }

  bits = low_bits.peek_at(encoded, at)
  entry = code.slots[bits & (slot_count - 1)]
  extra = max(Int(entry.symbol) / 8 - 1, 0)
  proof peeked(code, encoded, at)
  proof low_bits.buffer_has_number(bits >> entry.length, encoded, at + entry.length, 45, extra)
  at += entry.length + extra
  if at > 8 * encoded.size { fail :truncated }
  ((entry.symbol - 8 * extra) << extra) + Int((bits >> entry.length) & ((u64(1) << extra) - 1))
}
