// Writes and reads the fields of a compact message. Bits go from the lowest of each byte up.
//
// A leftover byte is a symbol. A number is a symbol that gives its size and its top four bits, and
// then its other bits as they are. So each number below 16 is its own symbol, and after that each
// doubling takes eight symbols.

part proofs/fields

import cursor/low_bits { Writer }
import ../wire { DecodeError }
import ./code { Code, slot_count }
import ./format { Part, Value, number_in, symbol_in, with_symbols }

// The numbers that the 256 symbols reach.
pub type Number = Int where 0 <= it < 1 << 34

type ExtraBits = Int where 0 <= it <= 30

inline fn extra_bits(number: Number) -> ExtraBits { (u64(number) | 8).bit_width() - 4 }

pub inline fn symbol_of(number: Number) -> u8 {
  extra = extra_bits(number)
  u8(8 * extra + (number >> extra))
}

// Returns how many bits `put_number` writes.
pub inline fn number_cost(code: Code, number: Number) -> Int {
  Int(code.words[symbol_of(number)].length) + extra_bits(number)
}

pub spec data Encoded { bytes: List<u8> }

// Whether some bytes begin with the bits that have been written. Each write claims what a reader
// will find in any such bytes.
pub spec fn begins(writer: Writer, all: Encoded) -> Bool {
  opaque

  claim if result { writer.position() <= 8 * all.bytes.size }

  writer.position() <= 8 * all.bytes.size and every at in 0..writer.position() {
    low_bits.bit_at(all.bytes, at)
      == low_bits.written_bit(writer.out, writer.out.size, writer.buffer, at)
  }
}

// Whether a reader finds this symbol, or this number, in the bits `from..to`.
pub spec fn has_symbol(code: Code, encoded: [u8], from: Int, to: Int, symbol: Int) -> Bool {
  opaque
  symbol_in(code, encoded, from) returns read and read == Value { value: symbol, end: to }
}

pub spec fn has_number(code: Code, encoded: [u8], from: Int, to: Int, number: Int) -> Bool {
  opaque
  number_in(code, encoded, from) returns read and read == Value { value: number, end: to }
}

pub inline fn put_symbol(edit writer: Writer, code: Code, symbol: u8) {
  spec from = (old writer).position()
  claim never panics
  claim every all: Encoded {
    if begins(writer, all) {
      begins(old writer, all) and has_symbol(code, all.bytes, from, writer.position(), symbol)
    }
  }

  word = code.words[symbol]
  writer.put(word.bits, word.length)
  proof symbol_reads_back(code, symbol, old writer, writer)
}

pub inline fn put_number(edit writer: Writer, code: Code, number: Number) {
  spec from = (old writer).position()
  claim never panics
  claim every all: Encoded {
    if begins(writer, all) {
      begins(old writer, all) and has_number(code, all.bytes, from, writer.position(), number)
    }
  }

  put_symbol(edit writer, code, symbol_of(number))
  spec middle = writer
  writer.put(number, extra_bits(number))
  proof number_reads_back(code, number, from, middle, writer)
}

// The message so far, if it starts at `base` in the buffer.
pub spec fn part_in(output: [u8], base: Int, at: Int) -> Part {
  require 0 <= base <= output.size

  Part { bytes: output[base..], end: at }
}

// How many bits have been read, and the slot for the next few. Each read gets the next slot from a
// load at its own position, so that the load needn't wait to learn how long this field is.
pub data Cursor { at: Size, slot: Int where 0 <= it < slot_count }

pub spec fn Cursor.is_in(self, encoded: [u8]) -> Bool {
  @at <= 8 * encoded.size and @slot == low_bits.number_at(encoded, @at, 12)
}

pub inline fn Cursor.new(encoded: [u8], at: Size) -> Cursor {
  proved require at <= 8 * encoded.size

  claim result.at == at and result.is_in(encoded)

  bits = low_bits.peek_at(encoded, at)
  proof low_bits.buffer_has_number(bits, encoded, at, 64 - (at & 7), 12)
  Cursor { at, slot: Int(bits & (slot_count - 1)) }
}

// Moves past a field of `count` bits, and returns the bits from its start on.
inline fn Cursor.advance(edit self, encoded: [u8], count: Int) -> u64 fails DecodeError {
  proved require @at <= 8 * encoded.size and 0 <= count <= 42

  claim (fails :truncated) == (old @at + count > 8 * encoded.size)
    and (succeeds or fails :truncated)
  claim if succeeds { @at == old @at + count and @is_in(encoded) }
  claim if succeeds { result == low_bits.peek_at(encoded, old @at) }

  bits = low_bits.peek_at(encoded, @at)
  if @at + count > 8 * encoded.size { fail :truncated }
  proof peeked(encoded, @at, count, 12)
  self = Cursor { at: @at + count, slot: Int((bits >> count) & (slot_count - 1)) }
  bits
}

// Appends `count` symbols to output.
pub inline fn read_symbols(
  code: Code,
  encoded: [u8],
  edit cursor: Cursor,
  count: Size,
  edit output: List<u8>,
) fails DecodeError {
  proved require cursor.is_in(encoded)

  spec whole = with_symbols(code, encoded, count, Part { bytes: [], end: old cursor.at })
  claim never panics
  claim (old output).is_prefix_of(output) and output.size <= old output.size + count
  claim if succeeds {
    whole == part_in(output, old output.size, cursor.at) and cursor.is_in(encoded)
  }

  claim if fails problem { problem == :truncated and (whole fails problem) }

  for done in 0..count {
    spec rest =
      with_symbols(code, encoded, count - done, part_in(output, old output.size, cursor.at))

    invariant cursor.is_in(encoded)
    invariant (old output).is_prefix_of(output) and output.size == old output.size + done
    invariant if rest succeeds { whole == rest }
    invariant if rest fails problem { whole fails problem }

    entry = code.slots[cursor.slot]
    _ = cursor.advance(encoded, entry.length)
    output.push(entry.symbol)
  }
}

pub inline fn read_number(code: Code, encoded: [u8], edit cursor: Cursor) -> Number
    fails DecodeError {
  proved require cursor.is_in(encoded)

  spec read = number_in(code, encoded, old cursor.at)
  claim never panics
  claim if succeeds {
    read == Value { value: result, end: cursor.at } and cursor.is_in(encoded)
  }

  claim if fails problem { problem == :truncated and (read fails problem) }

  entry = code.slots[cursor.slot]
  extra = max(Int(entry.symbol) / 8 - 1, 0)
  proof peeked(encoded, cursor.at, entry.length, extra)
  bits = cursor.advance(encoded, entry.length + extra)
  ((entry.symbol - 8 * extra) << extra) + Int((bits >> entry.length) & ((u64(1) << extra) - 1))
}
