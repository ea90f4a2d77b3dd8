// A dictionary with its index.

import system
import ./encoder
import ./index { Index, starts_with_copy }
import ./wire { Addressing, DecodeError, Span }

// Positions are kept in 32 bits, both in an address and in the index.
pub const max_size = (1 << 32) - 1

pub data TooLarge {}

pub TooLarge is Shown {
  fn text(self) -> Text {
    "a dictionary, and the samples that it's trained on, must be under 4 GiB"
  }
}

type AnyIndex = narrow(Index<u16>) | wide(Index<u32>)

// The index is built once and never changes, so a call has nothing to set up or clear.
pub type Dictionary { pub readonly bytes: List<u8>, addressing: Addressing, index: AnyIndex }
  where bytes.size <= max_size
  claim @addressing == wire.addressing_for(@bytes.size)
  claim match @index {
    :narrow(index) => index.is_inside(@bytes)
    :wide(index) => index.is_inside(@bytes)
  }

// Indexes a dictionary's bytes, which may be any bytes at all.
pub fn Dictionary.new(bytes: [u8]) -> Dictionary fails TooLarge {
  claim never panics
  claim terminates
  claim fails == (bytes.size > max_size)
  claim if succeeds { result.bytes == bytes }

  if bytes.size > max_size { fail TooLarge {} }
  index: AnyIndex = if bytes.size <= 1 << 16 {
    :narrow(Index.new(bytes))
  } else {
    :wide(Index.new(bytes))
  }

  Dictionary { bytes, addressing: Addressing.new(u32(bytes.size)), index }
}

pub fn Dictionary.encode(self, message: [u8]) -> List<u8> {
  claim never panics
  claim terminates
  claim encoder.encodes(@bytes, result, message)

  var output = List<u8>()
  @encode_into(message, edit output)
  output
}

// Appends the encoded message to output, so that one buffer can serve many calls.
pub fn Dictionary.encode_into(self, message: [u8], edit output: List<u8>) {
  claim never panics
  claim terminates
  claim (old output).is_prefix_of(output)
  claim encoder.encodes(@bytes, output[old output.size..], message)

  match @index {
    :narrow(index) => encoder.encode(index, @bytes, @addressing, message, edit output)
    :wide(index) => encoder.encode(index, @bytes, @addressing, message, edit output)
  }
}

// A few encoded bytes can copy the whole dictionary, so pass max_bytes for input that you don't
// trust.
pub fn Dictionary.decode(
  self,
  encoded: [u8],
  max_bytes: Size = system.default_decode_limit,
) -> List<u8> fails DecodeError {
  claim never panics
  claim terminates
  claim if succeeds { result.size <= max_bytes }

  // It accepts just the valid messages that fit, and returns what the format says they mean.
  spec read = wire.reading(@bytes, encoded)
  claim if succeeds { read.refusal(max_bytes) is none and result == read.message }
  claim if fails problem { read.refusal(max_bytes) == problem }

  var output = List<u8>()
  @decode_into(encoded, edit output, max_bytes)
  output
}

// Appends the decoded message to output. If it fails, output is left as it was.
pub fn Dictionary.decode_into(
  self,
  encoded: [u8],
  edit output: List<u8>,
  max_bytes: Size = system.default_decode_limit,
) fails DecodeError {
  claim never panics
  claim terminates
  claim output.size <= old output.size + max_bytes
  claim if fails { output == old output }

  // It does what `decode` does, and keeps what the buffer had.
  spec read = wire.reading(@bytes, encoded)
  claim if succeeds {
    read.refusal(max_bytes) is none and output == old output + read.message
  }

  claim if fails problem { read.refusal(max_bytes) == problem }

  size_before = output.size
  wire.decode(@bytes, encoded, edit output, max_bytes) catch problem {
    output.truncate(size_before)
    fail problem
  }
}

// Returns false if no copy can start with these 4 bytes.
internal inline fn Dictionary.may_have(self, key: u32) -> Bool {
  match @index {
    :narrow(index) => index.filter.may_have(key)
    :wide(index) => index.filter.may_have(key)
  }
}

// Returns a span of the dictionary that `rest` starts with, which may be empty.
internal inline fn Dictionary.find(self, rest: [u8]) -> Span {
  require rest.size >= wire.min_copy

  claim starts_with_copy(rest, @bytes, result)

  match @index {
    :narrow(index) => index.find(@bytes, rest)
    :wide(index) => index.find(@bytes, rest)
  }
}
