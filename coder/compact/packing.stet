// Writes and reads the compact form of a message. Its first bit says how the rest is written.
//
// After a 0 the message is packed, as fields that each have a code of their own:
//
//   message size
//   leftover count   these repeat until the message has its size, which may be after the
//   leftovers        leftovers or after a copy
//   copy size        less 4
//   source           1 more than where the copy starts in the stretches, or else 0
//   distance         only if the source is 0: how far back in the message it starts, less 1
//
// After a 1 the message is stored. From the next byte on, it's as an empty plain dictionary would
// encode it. In both forms, the bits that fill up a byte are written as 0s and never read.

import cursor/low_bits { Writer }
import /coder/wire { DecodeError, min_copy }
import ./codebook { Codebook }
import ./fields { number_cost, put_number, put_symbol, read_number, read_symbols }

const usual_count_cost = 4

// A copy from earlier in the message overlaps itself if its distance is less than its size.
pub type Source = start(Size) | distance(Size)

// The `size` bytes of a message that begin `at` a position, and where else they can be found.
pub data Match { at: Size, size: Size, source: Source }

// The matches have to be in order, and apart. All other bytes are leftovers.
pub simd fn pack(book: Codebook, message: [u8], matches: [Match]) -> List<u8> {
  var bytes = List<u8>()
  bytes.reserve(min(message.size, 256))
  var writer = Writer.append_to(bytes), written: Size = 0
  writer.put(0, 1)
  put_number(edit writer, book.code(:message_size), message.size)
  for one in matches {
    put_leftovers(edit writer, book, message[written..one.at])
    put_copy(edit writer, book, one)
    written = one.at + one.size
  }

  if written < message.size { put_leftovers(edit writer, book, message[written..]) }
  writer.finish()
}

inline fn put_leftovers(edit writer: Writer, book: Codebook, leftovers: [u8]) {
  put_number(edit writer, book.code(:leftover_count), leftovers.size)
  for byte in leftovers { put_symbol(edit writer, book.code(:leftover), byte) }
}

inline fn put_copy(edit writer: Writer, book: Codebook, one: Match) {
  put_number(edit writer, book.code(:copy_size), one.size - min_copy)
  match one.source {
    :start(start) => put_number(edit writer, book.code(:source), start + 1)
    :distance(distance) => {
      put_number(edit writer, book.code(:source), 0)
      put_number(edit writer, book.code(:distance), distance - 1)
    }
  }
}

// Returns about how many bits a copy takes, with the count of leftovers that has to follow it.
pub inline fn copy_cost(book: Codebook, one: Match) -> Int {
  usual_count_cost + number_cost(book.code(:copy_size), one.size - min_copy) + match one.source {
    :start(start) => number_cost(book.code(:source), start + 1)
    :distance(distance) =>
      number_cost(book.code(:source), 0) + number_cost(book.code(:distance), distance - 1)
  }
}

pub fn store(message: [u8], edit output: List<u8>) {
  output.push(1)
  wire.put_last_step(edit output, message)
}

// Appends the message to output. If it fails, a part of the message may have been appended.
pub fn decode(
  book: Codebook,
  stretches: [u8],
  encoded: [u8],
  edit output: List<u8>,
  max_bytes: Size,
) fails DecodeError {
  first = encoded.first() else fail :truncated
  if first % 2 == 1 {
    wire.decode([], encoded[1..], edit output, max_bytes)
  } else {
    unpack(book, stretches, encoded, edit output, max_bytes)
  }
}

simd fn unpack(
  book: Codebook,
  stretches: [u8],
  encoded: [u8],
  edit output: List<u8>,
  max_bytes: Size,
) fails DecodeError {
  var at: Size = 1
  size = read_number(book.code(:message_size), encoded, edit at)
  if size > max_bytes { fail :over_limit }

  // The size may be a lie, so a long message only gets memory as its bytes turn up.
  output.reserve(min(size, 4096))
  base = output.size
  while output.size < base + size {
    read_leftovers(book, encoded, edit at, edit output, base + size - output.size)
    if output.size == base + size { break }
    read_copy(book, stretches, encoded, edit at, edit output, base, base + size - output.size)
  }

  if at + 8 <= 8 * encoded.size { fail :trailing_bytes }
}

inline fn read_leftovers(
  book: Codebook,
  encoded: [u8],
  edit at: Size,
  edit output: List<u8>,
  room: Size,
) fails DecodeError {
  count = read_number(book.code(:leftover_count), encoded, edit at)
  if count > room { fail :bad_count }
  read_symbols(book.code(:leftover), encoded, edit at, count, edit output)
}

// The message so far is `output[base..]`. What's before it is the caller's, and can't be copied.
inline fn read_copy(
  book: Codebook,
  stretches: [u8],
  encoded: [u8],
  edit at: Size,
  edit output: List<u8>,
  base: Size,
  room: Size,
) fails DecodeError {
  size = read_number(book.code(:copy_size), encoded, edit at) + min_copy
  if size > room { fail :bad_count }
  source = read_number(book.code(:source), encoded, edit at)
  if source > 0 {
    start = source - 1
    if start + size > stretches.size { fail :outside_dictionary }
    output.extend(stretches[start..start + size])
  } else {
    distance = read_number(book.code(:distance), encoded, edit at) + 1
    if distance > output.size - base { fail :outside_dictionary }
    repeat(edit output, distance, size)
  }
}

// Appends `size` bytes, each of which is the same as the one `distance` before it.
fn repeat(edit output: List<u8>, distance: Size, size: Size) {
  (from, end) = (output.size - distance, output.size + size)
  var to = output.size
  output.grow_by(size, 0)

  // Each pass copies all that's there so far, so a long run takes few.
  while to < end {
    count = min(to - from, end - to)
    output.copy_items(from, to, count)
    to += count
  }
}
