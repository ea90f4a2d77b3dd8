// Writes and reads the compact form of a message. Its first bit says how the rest is written.
//
// After a 0 the message is packed, as fields that each have a code of their own:
//
//   message size
//   leftover count   these repeat until the message has its size, which may be after the
//   leftovers        leftovers or after a copy
//   copy size        less 4
//   source           1 more than where the copy starts in the stretches, or else 0
//   distance         only if the source is 0: how far back in the message it starts, less 1
//
// After a 1 the message is stored. From the next byte on, it's as an empty plain dictionary would
// encode it. In both forms, the bits that fill up a byte are written as 0s and never read.

import cursor/low_bits { Writer }
import /coder/wire { DecodeError, min_copy }
import ./codebook { Codebook }
import ./fields { number_cost, part_in, put_number, put_symbol, read_number, read_symbols }
import ./format { Part, finished, meaning, unpacked, with_copy, with_leftovers }

const usual_count_cost = 4

// A copy from earlier in the message overlaps itself if its distance is less than its size.
pub type Source = start(Size) | distance(Size)

// The `size` bytes of a message that begin `at` a position, and where else they can be found.
pub data Match { at: Size, size: Size, source: Source }

// The matches have to be in order, and apart. All other bytes are leftovers.
pub simd fn pack(book: Codebook, message: [u8], matches: [Match]) -> List<u8> {
  var bytes = List<u8>()
  bytes.reserve(min(message.size, 256))
  var writer = Writer.append_to(bytes), written: Size = 0
  writer.put(0, 1)
  put_number(edit writer, book.code(:message_size), message.size)
  for one in matches {
    put_leftovers(edit writer, book, message[written..one.at])
    put_copy(edit writer, book, one)
    written = one.at + one.size
  }

  if written < message.size { put_leftovers(edit writer, book, message[written..]) }
  writer.finish()
}

inline fn put_leftovers(edit writer: Writer, book: Codebook, leftovers: [u8]) {
  put_number(edit writer, book.code(:leftover_count), leftovers.size)
  for byte in leftovers { put_symbol(edit writer, book.code(:leftover), byte) }
}

inline fn put_copy(edit writer: Writer, book: Codebook, one: Match) {
  put_number(edit writer, book.code(:copy_size), one.size - min_copy)
  match one.source {
    :start(start) => put_number(edit writer, book.code(:source), start + 1)
    :distance(distance) => {
      put_number(edit writer, book.code(:source), 0)
      put_number(edit writer, book.code(:distance), distance - 1)
    }
  }
}

// Returns about how many bits a copy takes, with the count of leftovers that has to follow it.
pub inline fn copy_cost(book: Codebook, one: Match) -> Int {
  usual_count_cost + number_cost(book.code(:copy_size), one.size - min_copy) + match one.source {
    :start(start) => number_cost(book.code(:source), start + 1)
    :distance(distance) =>
      number_cost(book.code(:source), 0) + number_cost(book.code(:distance), distance - 1)
  }
}

pub fn store(message: [u8], edit output: List<u8>) {
  output.push(1)
  wire.put_last_step(edit output, message)
}

// Appends the message to output. If it fails, a part of the message may have been appended.
pub fn decode(
  book: Codebook,
  stretches: [u8],
  encoded: [u8],
  edit output: List<u8>,
  max_bytes: Size,
) fails DecodeError {
  spec read = meaning(book, stretches, encoded, max_bytes)
  claim never panics
  claim terminates
  claim (old output).is_prefix_of(output)
  claim output.size <= old output.size + max_bytes
  claim if succeeds { output == old output + read }
  claim if fails problem { read fails problem }

  first = encoded.first() else fail :truncated
  if first % 2 == 1 {
    wire.decode([], encoded[1..], edit output, max_bytes)
  } else {
    unpack(book, stretches, encoded, edit output, max_bytes)
  }
}

simd fn unpack(
  book: Codebook,
  stretches: [u8],
  encoded: [u8],
  edit output: List<u8>,
  max_bytes: Size,
) fails DecodeError {
  proved require encoded.size > 0

  spec read = unpacked(book, stretches, encoded, max_bytes)
  claim never panics
  claim terminates
  claim (old output).is_prefix_of(output)
  claim output.size <= old output.size + max_bytes
  claim if succeeds { output == old output + read }
  claim if fails problem { read fails problem }
  claim if fails :over_limit { output == old output }

  var at: Size = 1
  size = read_number(book.code(:message_size), encoded, edit at)
  if size > max_bytes { fail :over_limit }

  // The size may be a lie, so a long message only gets memory as its bytes turn up.
  output.reserve(min(size, 4096))
  base = output.size
  spec first = Part { bytes: [], end: at }
  while output.size < base + size {
    spec whole = finished(book, stretches, encoded, size, first)
    spec rest = finished(book, stretches, encoded, size, part_in(output, base, at))

    invariant (old output).is_prefix_of(output) and at <= 8 * encoded.size
    invariant if rest succeeds { whole == rest }
    invariant if rest fails problem { whole fails problem }
    decreases base + size - output.size

    read_leftovers(book, encoded, edit at, edit output, base, size)
    if output.size == base + size { break }
    read_copy(book, stretches, encoded, edit at, edit output, base, size)
  }

  if at + 8 <= 8 * encoded.size { fail :trailing_bytes }
}

// The message so far is `output[base..]`.
inline fn read_leftovers(
  book: Codebook,
  encoded: [u8],
  edit at: Size,
  edit output: List<u8>,
  base: Size,
  message_size: Size,
) fails DecodeError {
  proved require at <= 8 * encoded.size and base <= output.size <= base + message_size

  spec read = with_leftovers(book, encoded, message_size, part_in(old output, base, old at))
  claim never panics
  claim terminates
  claim (old output).is_prefix_of(output)
  claim if succeeds { read == part_in(output, base, at) and at <= 8 * encoded.size }
  claim if fails problem { read fails problem }
  claim never fails :over_limit

  count = read_number(book.code(:leftover_count), encoded, edit at)
  if output.size + count > base + message_size { fail :bad_count }
  read_symbols(book.code(:leftover), encoded, edit at, count, edit output)
}

// What's before the message in output is the caller's, and can't be copied.
inline fn read_copy(
  book: Codebook,
  stretches: [u8],
  encoded: [u8],
  edit at: Size,
  edit output: List<u8>,
  base: Size,
  message_size: Size,
) fails DecodeError {
  proved require at <= 8 * encoded.size and base <= output.size <= base + message_size

  spec read = with_copy(book, stretches, encoded, message_size, part_in(old output, base, old at))
  claim never panics
  claim terminates
  claim (old output).is_prefix_of(output)
  claim if succeeds { read == part_in(output, base, at) and at <= 8 * encoded.size }
  claim if fails problem { read fails problem }
  claim never fails :over_limit

  size = read_number(book.code(:copy_size), encoded, edit at) + min_copy
  if output.size + size > base + message_size { fail :bad_count }
  source = read_number(book.code(:source), encoded, edit at)
  if source > 0 {
    start = source - 1
    if start + size > stretches.size { fail :outside_dictionary }
    output.extend(stretches[start..start + size])
  } else {
    distance = read_number(book.code(:distance), encoded, edit at) + 1
    if distance > output.size - base { fail :outside_dictionary }
    repeat(edit output, distance, size)
    proof format.is_repeated(output[base..], old output.size - base, distance, size)
    prove output[base..][..old output.size - base] == (old output)[base..]
  }
}

// Appends `size` bytes, each of which is the same as the one `distance` before it.
fn repeat(edit output: List<u8>, distance: Size, size: Size) {
  require 1 <= distance <= output.size

  claim never panics
  claim terminates
  claim (old output).is_prefix_of(output) and output.size == old output.size + size
  claim every k in old output.size..output.size { output[k] == output[k - distance] }

  (from, end) = (output.size - distance, output.size + size)
  var to = output.size
  output.grow_by(size, 0)

  // Each pass copies all that's there so far, so a long run takes few.
  while to < end {
    invariant old output.size <= to <= end
      and output.size == end
      and (old output).is_prefix_of(output)
    invariant every k in old output.size..to { output[k] == output[k - distance] }
    invariant to == end
      or every k in from..from + distance { output[k] == output[k + to - old output.size] }
    decreases end - to

    count = min(to - from, end - to)
    output.copy_items(from, to, count)
    to += count
  }
}
