// A dictionary with its index, and the encoder that searches it.

import system
import ./index { Index }
import ./wire { Addressing, DecodeError, Span }

// Positions are kept in 32 bits, both in an address and in the index.
pub const max_size = (1 << 32) - 1

pub data TooLarge {}

pub TooLarge is Shown {
  fn text(self) -> Text {
    "a dictionary, and the samples that it's trained on, must be under 4 GiB"
  }
}

// The index is built once and never changes, so a call has nothing to set up or clear.
pub type Dictionary { pub readonly bytes: List<u8>, index: Index } where bytes.size <= max_size

// Indexes a dictionary's bytes, which may be any bytes at all.
pub fn Dictionary.new(bytes: [u8]) -> Dictionary fails TooLarge {
  claim fails == (bytes.size > max_size)
  claim if succeeds { result.bytes == bytes }

  if bytes.size > max_size { fail TooLarge {} }
  Dictionary { bytes, index: Index.new(bytes) }
}

pub fn Dictionary.encode(self, message: [u8]) -> List<u8> {
  tested claim decodes_to(@bytes, result, message)
  tested claim result.size <= message.size + if message.size <= 16_384 { 3 } else { 10 }

  var output = List<u8>()
  @encode_into(message, edit output)
  output
}

// Whether a receiver that has only the dictionary's bytes gets the message back.
fn decodes_to(bytes: [u8], encoded: [u8], message: [u8]) -> Bool {
  var decoded = List<u8>()
  wire.decode(bytes, encoded, edit decoded, message.size) catch _ { return false }
  decoded == message
}

// Appends the encoded message to output, so that one buffer can serve many calls.
pub fn Dictionary.encode_into(self, message: [u8], edit output: List<u8>) {
  addressing = Addressing.new(u32(@bytes.size))
  var written = 0, at = 0
  loop {
    at = @index.next_candidate(message, at) else break
    found = @index.find(@bytes, message[at..])
    if found.size < wire.min_copy {
      at += 1
      continue
    }

    // The index can miss the first bytes of a match, so the copy may start earlier.
    var back = 0
    while back < min(at - written, found.start)
        and message[at - back - 1] == @bytes[found.start - back - 1] {
      back += 1
    }

    span = Span { start: found.start - back, size: found.size + back }
    leftovers = message[written..at - back]

    // Each copy pays for its own step, so only the last step can make a message longer.
    if span.size < wire.step_cost(leftovers.size, span, addressing) {
      at += 1
      continue
    }

    wire.put_step(edit output, leftovers, span, addressing)
    at += found.size
    written = at
  }

  wire.put_last_step(edit output, message[written..])
}

// A few encoded bytes can copy the whole dictionary, so pass max_bytes for input that you don't
// trust.
pub fn Dictionary.decode(
  self,
  encoded: [u8],
  max_bytes: Size = system.default_decode_limit,
) -> List<u8> fails DecodeError {
  claim never panics
  claim terminates
  claim if succeeds { result.size <= max_bytes }

  var output = List<u8>()
  @decode_into(encoded, edit output, max_bytes)
  output
}

// Appends the decoded message to output. If it fails, output is left as it was.
pub fn Dictionary.decode_into(
  self,
  encoded: [u8],
  edit output: List<u8>,
  max_bytes: Size = system.default_decode_limit,
) fails DecodeError {
  claim never panics
  claim terminates
  claim output.size <= old output.size + max_bytes
  claim if fails { output == old output }

  size_before = output.size
  wire.decode(@bytes, encoded, edit output, max_bytes) catch problem {
    output.truncate(size_before)
    fail problem
  }
}
