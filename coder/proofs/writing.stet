// Lemmas about writing: each step reads back whatever follows it, and has its stated size.

part of wire

// Whether the dictionary has this text at this span.
pub spec fn is_copy(dictionary: [u8], span: Span, text: [u8]) -> Bool {
  span.start + span.size <= dictionary.size
    and dictionary[span.start..span.start + span.size] == text
}

pub proof fn step_reads_back(
  dictionary: [u8],
  leftovers: [u8],
  span: Span,
  copied: [u8],
  rest: [u8],
) {
  spec addressing = addressing_for(dictionary.size)
  spec encoded = step_bytes(leftovers, span, addressing) + rest

  require dictionary.size < 1 << 32, leftovers.size <= 1 << 56
  require span.size >= min_copy, is_copy(dictionary, span, copied)

  claim reading(dictionary, encoded).problem == reading(dictionary, rest).problem
  claim reading(dictionary, encoded).message
    == leftovers + copied + reading(dictionary, rest).message

  (excess, address) = (excess_bytes(span.size - 3, 31), address_bytes(span.start, addressing))
  from = 1 + excess_bytes(leftovers.size, 7).size
  at = from + leftovers.size
  count_reads_back(leftovers.size, 7, leftovers + excess + address + rest)
  count_reads_back(span.size - 3, 31, address + rest)
  address_reads_back(dictionary.size, span.start, rest)
  prove encoded[1..] == excess_bytes(leftovers.size, 7) + (leftovers + excess + address + rest)
  prove encoded[at..] == excess + (address + rest)
  prove encoded[at + excess.size..] == address + rest
  size = at + excess.size + address.size
  prove first_step(dictionary.size, encoded)
    == Step { size, from, count: leftovers.size, start: span.start, copied: span.size }
}

pub proof fn last_step_reads_back(dictionary: [u8], leftovers: [u8]) {
  spec encoded = leftover_bytes(leftovers, 0)

  require leftovers.size <= 1 << 56

  claim reading(dictionary, encoded) == Reading { message: leftovers, problem: none }
}

proof fn count_reads_back(count: Int, long: Int, rest: [u8]) {
  spec excess = excess_bytes(count, long)

  require 0 <= count <= 1 << 56, 0 <= long

  claim count_in(excess + rest, min(count, long), long) == Field { value: count, size: excess.size }
}

proof fn address_reads_back(dictionary_size: Int, start: Int, rest: [u8]) {
  spec addressing = addressing_for(dictionary_size)
  spec bytes = address_bytes(start, addressing)

  require 0 <= start < dictionary_size < 1 << 32

  claim address_in(bytes + rest, addressing) == Field { value: start, size: bytes.size }
}

pub proof fn varint_sizes(n: Int) {
  require 0 <= n <= 1 << 56

  claim leb128.encoding(n).size
    == 1
      + Int(n >= 1 << 7)
      + Int(n >= 1 << 14)
      + Int(n >= 1 << 21)
      + Int(n >= 1 << 28)
      + Int(n >= 1 << 35)
      + Int(n >= 1 << 42)
      + Int(n >= 1 << 49)
      + Int(n >= 1 << 56)
}
