// Writes and reads what a compact dictionary has learned. Its saved bytes are:
//
//   1 byte     0xf8, plus the number of codes that were learned, from 0 to 6
//   lengths    those of the 256 words of each learned code, in the order of codebook.Field
//   stretches  all the rest
//
// The lengths come in pairs. A byte below 144 is 12 * (first - 1) + (second - 1), and 143 + n is
// n + 1 pairs of 12s, which is the length for a symbol that training never saw.
//
// No bytes at all are a dictionary too, which has no stretches and has learned nothing.

part proofs/header

import ./code { Length, max_length, symbol_count }
import ./codebook { field_count }

// No UTF-8 text has a byte this high, so a plain dictionary of text is never taken for a compact
// one.
const tag = 0xf8

pub const size_without_codes = 1

const longest_pair = max_length * max_length - 1

pub type LoadError = not_compact | truncated | bad_code

pub LoadError is Shown {
  fn text(self) -> Text {
    match self {
      :not_compact => "these bytes don't start as a compact dictionary does"
      :truncated => "the compact dictionary is incomplete"
      :bad_code => "the compact dictionary's codes are damaged"
    }
  }
}

// `size` is how many of the saved bytes come before the stretches.
pub data Header { learned: List<Length>, size: Size }

spec fn lengths_of(byte: u8) -> List<Length> {
  claim result.size >= 2

  if byte < 144 {
    [byte / 12 + 1, byte % 12 + 1]
  } else {
    List<Length>.filled(2 * (byte - 142), 12)
  }
}

spec fn lengths_in(packed: [u8]) -> List<Length> { packed.flat_map(byte => lengths_of(byte)) }

// Whether saved bytes start with this header.
pub spec fn starts_with(saved: [u8], header: Header) -> Bool {
  if saved.size == 0 { return header.size == 0 and header.learned.size == 0 }
  1 <= header.size <= saved.size
    and header.learned.size == (saved[0] - 0xf8) * symbol_count
    and header.learned.size <= field_count * symbol_count
    and header.learned == lengths_in(saved[1..][..header.size - 1])
}

pub fn write(learned: [Length]) -> List<u8> {
  require learned.size % symbol_count == 0, learned.size <= field_count * symbol_count

  claim never panics
  claim terminates
  claim result.size >= 1 and starts_with(result, Header { learned, size: result.size })
  claim if learned.size == 0 { result.size == size_without_codes }

  var packed = List<u8>()
  for index in 0..learned.size / 2 {
    invariant lengths_in(packed) == learned[..2 * index] and packed.size <= index

    pair = max_length * (learned[2 * index] - 1) + (learned[2 * index + 1] - 1)
    if pair == longest_pair and packed.last() is some(run) and longest_pair <= run < 255 {
      proof one_more_byte(packed, packed.size - 1)
      packed[packed.size - 1] = run + 1
      proof one_more_byte(packed, packed.size - 1)
    } else {
      packed.push(pair)
    }
  }

  packed.insert(0, u8(tag + learned.size / symbol_count))
  packed
}

pub fn parse(saved: [u8]) -> Header fails LoadError {
  claim never panics
  claim terminates
  claim if succeeds { starts_with(saved, result) }
  claim every header: Header {
    if starts_with(saved, header) { succeeds and result == header }
  }

  first = saved.first() else return Header { learned: [], size: 0 }
  if not tag <= first <= tag + field_count { fail :not_compact }

  wanted = (Int(first) - tag) * symbol_count
  var learned = List<Length>(), size: Size = 1
  while learned.size < wanted {
    invariant 1 <= size <= saved.size and learned == lengths_in(saved[1..][..size - 1])

    decreases saved.size - size

    byte = saved.get(size) else fail :truncated
    size += 1
    if byte < longest_pair {
      learned.push(byte / max_length + 1)
      learned.push(byte % max_length + 1)
    } else {
      learned.grow_by(2 * (Int(byte) - longest_pair + 1), max_length)
    }
  }

  prove every header: Header {
    if starts_with(saved, header) { size == header.size }
  } by {
    more_bytes(saved[1..], size - 1, header.size - 1)
  }

  if learned.size > wanted { fail :bad_code }
  Header { learned, size }
}
