// A compact dictionary, with its index and its codes.

import ../dictionary as plain { Dictionary, TooLarge }
import ../wire { DecodeError }
import ./codebook { Codebook }
import ./format
import ./header { LoadError }
import ./matcher
import ./packing

// `bytes` is what you save or send. The rest is worked out from them once, and never changes.
pub type CompactDictionary { pub readonly bytes: List<u8>, stretches: Dictionary, book: Codebook }
  claim header.parse(@bytes) returns parsed
    and @stretches.bytes == @bytes[parsed.size..]
    and Codebook.new(parsed.learned) == some(@book)

pub spec fn CompactDictionary.stretch_bytes(self) -> List<u8> { @stretches.bytes }

// What the format says these bytes mean, or why they're refused.
pub spec fn CompactDictionary.meaning(self, encoded: [u8], max_bytes: Int) -> List<u8>
    fails DecodeError {
  format.meaning(@book, @stretches.bytes, encoded, max_bytes)
}

pub spec fn CompactDictionary.stated_size(self, encoded: [u8]) -> Int? {
  format.stated_size(@book, encoded)
}

// Whether these bytes are a valid message that reads as this one, and are at most a few bytes
// longer.
pub spec fn CompactDictionary.encodes(self, encoded: [u8], message: [u8]) -> Bool {
  packing.spells(@book, @stretches.bytes, encoded, message)
    and encoded.size <= message.size + if message.size <= 16_384 { 4 } else { 10 }
}

// Loads the bytes of a compact dictionary. Damage may go unnoticed, and then it's another
// dictionary.
pub fn CompactDictionary.new(bytes: [u8]) -> CompactDictionary fails LoadError | TooLarge {
  claim never panics
  claim terminates
  claim if succeeds { result.bytes == bytes }

  // It accepts any header of complete codes, with any stretches after it that aren't too large.
  claim every first: header.Header {
    if header.starts_with(bytes, first)
        and codebook.are_codes(first.learned)
        and bytes.size - first.size < 1 << 32 {
      succeeds and result.stretch_bytes() == bytes[first.size..]
    }
  }

  parsed = header.parse(bytes)
  book = Codebook.new(parsed.learned) else fail LoadError.bad_code
  stretches = Dictionary.new(bytes[parsed.size..])
  CompactDictionary { bytes, stretches, book }
}

pub fn CompactDictionary.encode(self, message: [u8]) -> List<u8> {
  claim never panics
  claim terminates
  claim @encodes(result, message)

  var output = List<u8>()
  @encode_into(message, edit output)
  output
}

// Appends the encoded message to output, so that one buffer can serve many calls.
pub fn CompactDictionary.encode_into(self, message: [u8], edit output: List<u8>) {
  claim never panics
  claim terminates
  claim (old output).is_prefix_of(output)
  claim @encodes(output[old output.size..], message)

  // The matcher keeps a message's positions in 32 bits, as the index does a dictionary's.
  if message.size <= plain.max_size {
    packed = packing.pack(
      @book,
      @stretches.bytes,
      message,
      matcher.find_matches(@book, @stretches, message),
    )

    // Storing would add at least 2 bytes.
    if packed.size <= message.size + 2 {
      output.extend(packed)
      return
    }
  }

  packing.store(message, edit output)
}

// A few encoded bytes can stand for gigabytes, so max_bytes has no default.
pub fn CompactDictionary.decode(self, encoded: [u8], max_bytes: Size) -> List<u8>
    fails DecodeError {
  claim never panics
  claim terminates
  claim if succeeds { result.size <= max_bytes }

  // It accepts just the valid messages that fit, and returns what the format says they mean.
  claim if succeeds { result == @meaning(encoded, max_bytes) }
  claim if fails problem { @meaning(encoded, max_bytes) fails problem }

  // A receiver is never left to wait for a message that it's bound to refuse.
  claim if succeeds { @stated_size(encoded) == result.size }
  claim (fails :over_limit) == (@stated_size(encoded) is some(size) and size > max_bytes)

  var output = List<u8>()
  @decode_into(encoded, edit output, max_bytes)
  output
}

// Appends the decoded message to output. If it fails, output is left as it was.
pub fn CompactDictionary.decode_into(self, encoded: [u8], edit output: List<u8>, max_bytes: Size)
    fails DecodeError {
  claim never panics
  claim terminates
  claim output.size <= old output.size + max_bytes
  claim if fails { output == old output }

  // It does what `decode` does, and keeps what the buffer had.
  claim if succeeds { output == old output + @meaning(encoded, max_bytes) }
  claim if fails problem { @meaning(encoded, max_bytes) fails problem }

  size_before = output.size
  packing.decode(@book, @stretches.bytes, encoded, edit output, max_bytes) catch problem {
    output.truncate(size_before)
    fail problem
  }
}

pub proof fn only_one_end(
  dictionary: CompactDictionary,
  encoded: [u8],
  other: [u8],
  max_bytes: Int,
) {
  require dictionary.meaning(encoded, max_bytes) succeeds, format.agree(encoded, other)

  claim if other.size < encoded.size { dictionary.meaning(other, max_bytes) fails :truncated }
  claim if other.size > encoded.size { dictionary.meaning(other, max_bytes) fails :trailing_bytes }

  format.only_one_end(dictionary.book, dictionary.stretches.bytes, encoded, other, max_bytes)
}

pub proof fn size_comes_first(dictionary: CompactDictionary, start: [u8], encoded: [u8]) {
  require start.is_prefix_of(encoded), dictionary.stated_size(start) is not none

  claim dictionary.stated_size(encoded) == dictionary.stated_size(start)

  format.stated_size_is_local(dictionary.book, start, encoded)
}
