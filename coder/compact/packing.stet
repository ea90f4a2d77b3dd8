// Writes and reads the compact form of a message. Its first bit says how the rest is written.
//
// After a 0 the message is packed, as fields that each have a code of their own:
//
//   message size
//   leftover count   these repeat until the message has its size, which may be after the
//   leftovers        leftovers or after a copy
//   copy size        less 4
//   source           1 more than where the copy starts in the stretches, or else 0
//   distance         only if the source is 0: how far back in the message it starts, less 1
//
// After a 1 the message is stored. From the next byte on, it's as an empty plain dictionary would
// encode it. In both forms, the bits that fill up a byte are written as 0s and never read.

part proofs/packing

import cursor/low_bits { Writer }
import ../wire { DecodeError, min_copy }
import ./code { Code }
import ./codebook { Codebook }
import ./fields {
  Cursor, Encoded, begins, number_cost, part_in, put_number, put_symbol, read_number, read_symbols,
}
import ./format { Part, finished, meaning, unpacked, with_copy, with_leftovers, with_symbols }

const usual_count_cost = 4

// A copy from earlier in the message overlaps itself if its distance is less than its size.
pub type Source = start(Size) | distance(Size)

// The `size` bytes of a message that begin `at` a position, and where else they can be found.
pub data Match { at: Size, size: Size, source: Source }

// Whether these bytes mean this message, with any limit that it fits, and are refused with any
// other.
pub spec fn spells(book: Codebook, stretches: [u8], encoded: [u8], message: [u8]) -> Bool {
  encoded.size > 0 and every limit: Int {
    if message.size <= limit {
      meaning(book, stretches, encoded, limit) returns read and read == message
    } else {
      meaning(book, stretches, encoded, limit) fails :over_limit
    }
  }
}

// Whether the source really has the match's bytes.
pub spec fn is_match(stretches: [u8], message: [u8], one: Match) -> Bool {
  end = one.at + one.size
  one.size >= min_copy and end <= message.size and match one.source {
    :start(start) => start + one.size <= stretches.size
      and every k in one.at..end { message[k] == stretches[k - one.at + start] }
    :distance(distance) => 1 <= distance <= one.at
      and every k in one.at..end { message[k] == message[k - distance] }
  }
}

// Whether they're all real, in order and apart.
pub spec fn are_matches(stretches: [u8], message: [u8], matches: [Match]) -> Bool {
  every index, one in matches {
    is_match(stretches, message, one) and end_of(matches, index) <= one.at
  }
}

// Where the first `count` matches end.
pub spec fn end_of(matches: [Match], count: Int) -> Int {
  if 0 < count <= matches.size { matches[count - 1].at + matches[count - 1].size } else { 0 }
}

// Every byte that's outside the matches is a leftover.
pub simd fn pack(book: Codebook, stretches: [u8], message: [u8], matches: [Match]) -> List<u8> {
  require matches.last_items(1).all(last => last.at + last.size <= message.size)
  proved require max(message.size, stretches.size) < 1 << 32
  proved require are_matches(stretches, message, matches)

  claim never panics
  claim terminates
  claim spells(book, stretches, result, message)

  var bytes = List<u8>()
  bytes.reserve(min(message.size, 256))
  var writer = Writer.append_to(bytes), written: Size = 0
  writer.put(0, 1)
  put_number(edit writer, book.code(:message_size), message.size)

  for one in matches {
    invariant every all: Encoded {
      if begins(writer, all) {
        reaches(book, stretches, all.bytes, message.size, part_at(message, written, writer))
      }
    }

    put_leftovers(edit writer, book, message, written, one.at)
    put_copy(edit writer, book, stretches, message, one)
    written = one.at + one.size
  }

  spec before = part_at(message, written, writer)
  if written < message.size {
    put_leftovers(edit writer, book, message, written, message.size)
  }

  spec unaligned = writer
  writer.align()
  prove begins(unaligned, Encoded { bytes: writer.out })
  proof last_step(book, stretches, writer.out, before, part_at(message, message.size, unaligned))
  writer.finish()
}

inline fn put_leftovers(edit writer: Writer, book: Codebook, message: [u8], from: Size, to: Size) {
  proved require from <= to <= message.size < 1 << 32

  spec before = part_at(message, from, old writer)
  claim never panics
  claim every all: Encoded {
    if begins(writer, all) {
      begins(old writer, all)
        and has_leftovers(book, all.bytes, message.size, before, part_at(message, to, writer))
    }
  }

  leftovers = message[from..to]
  put_number(edit writer, book.code(:leftover_count), leftovers.size)
  table = book.code(:leftover)
  spec counted = writer
  for done, byte in leftovers {
    invariant every all: Encoded {
      if begins(writer, all) {
        begins(counted, all)
          and has_symbols(table, all.bytes, counted.position(), part_at(leftovers, done, writer))
      }
    }

    spec last = writer
    put_symbol(edit writer, table, byte)
    proof one_more_symbol(table, counted.position(), leftovers, done, last, writer)
  }
}

inline fn put_copy(
  edit writer: Writer,
  book: Codebook,
  stretches: [u8],
  message: [u8],
  one: Match,
) {
  proved require max(message.size, stretches.size) < 1 << 32 and is_match(stretches, message, one)

  spec before = part_at(message, one.at, old writer)
  claim never panics
  claim every all: Encoded {
    if begins(writer, all) {
      begins(old writer, all)
        and has_copy(
          book,
          stretches,
          all.bytes,
          message.size,
          before,
          part_at(message, one.at + one.size, writer),
        )
    }
  }

  put_number(edit writer, book.code(:copy_size), one.size - min_copy)
  match one.source {
    :start(start) => put_number(edit writer, book.code(:source), start + 1)
    :distance(distance) => {
      put_number(edit writer, book.code(:source), 0)
      put_number(edit writer, book.code(:distance), distance - 1)
      proof format.is_repeated(message, one.at, distance, one.size)
    }
  }
}

// Returns about how many bits a copy takes, with the count of leftovers that has to follow it.
pub inline fn copy_cost(book: Codebook, one: Match) -> Int {
  usual_count_cost + number_cost(book.code(:copy_size), one.size - min_copy) + match one.source {
    :start(start) => number_cost(book.code(:source), start + 1)
    :distance(distance) =>
      number_cost(book.code(:source), 0) + number_cost(book.code(:distance), distance - 1)
  }
}

pub fn store(message: [u8], edit output: List<u8>) {
  claim never panics
  claim (old output).is_prefix_of(output)
  claim every book: Codebook {
    every stretches: Encoded {
      spells(book, stretches.bytes, output[old output.size..], message)
    }
  }

  claim output.size - old output.size <= message.size + if message.size <= 16_384 { 4 } else { 10 }

  output.push(1)
  wire.put_last_step(edit output, message)
  proof if message.size >= 7 { wire.varint_sizes(message.size - 7) }
}

// Appends the message to output. If it fails, a part of the message may have been appended.
pub fn decode(
  book: Codebook,
  stretches: [u8],
  encoded: [u8],
  edit output: List<u8>,
  max_bytes: Size,
) fails DecodeError {
  spec read = meaning(book, stretches, encoded, max_bytes)
  claim never panics
  claim terminates
  claim (old output).is_prefix_of(output)
  claim output.size <= old output.size + max_bytes
  claim if succeeds { output == old output + read }
  claim if fails problem { read fails problem }

  first = encoded.first() else fail :truncated
  if first % 2 == 1 {
    // The plain decoder would wait for all the leftovers before it looked at the limit.
    if wire.states_more_than(encoded[1..], max_bytes) { fail :over_limit }
    wire.decode([], encoded[1..], edit output, max_bytes)
  } else {
    unpack(book, stretches, encoded, edit output, max_bytes)
  }
}

simd fn unpack(
  book: Codebook,
  stretches: [u8],
  encoded: [u8],
  edit output: List<u8>,
  max_bytes: Size,
) fails DecodeError {
  proved require encoded.size > 0

  spec read = unpacked(book, stretches, encoded, max_bytes)
  claim never panics
  claim terminates
  claim (old output).is_prefix_of(output)
  claim output.size <= old output.size + max_bytes
  claim if succeeds { output == old output + read }
  claim if fails problem { read fails problem }
  claim if fails :over_limit { output == old output }

  var cursor = Cursor.new(encoded, 1)
  size = read_number(book.code(:message_size), encoded, edit cursor)
  if size > max_bytes { fail :over_limit }

  // The size may be a lie, so a long message only gets memory as its bytes turn up.
  output.reserve(min(size, 4096))
  base = output.size
  spec first = Part { bytes: [], end: cursor.at }
  while output.size < base + size {
    spec whole = finished(book, stretches, encoded, size, first)
    spec rest = finished(book, stretches, encoded, size, part_in(output, base, cursor.at))

    invariant if rest succeeds { whole == rest }
    invariant if rest fails problem { whole fails problem }
    decreases base + size - output.size

    read_leftovers(book, encoded, edit cursor, edit output, base, size)
    if output.size == base + size { break }
    read_copy(book, stretches, encoded, edit cursor, edit output, base, size)
  }

  if cursor.at + 8 <= 8 * encoded.size { fail :trailing_bytes }
}

// The message so far is `output[base..]`.
inline fn read_leftovers(
  book: Codebook,
  encoded: [u8],
  edit cursor: Cursor,
  edit output: List<u8>,
  base: Size,
  message_size: Size,
) fails DecodeError {
  proved require cursor.is_in(encoded) and base <= output.size <= base + message_size

  spec read = with_leftovers(book, encoded, message_size, part_in(old output, base, old cursor.at))
  claim never panics
  claim terminates
  claim (old output).is_prefix_of(output)
  claim if succeeds {
    read == part_in(output, base, cursor.at) and cursor.is_in(encoded)
  }

  claim if fails problem { read fails problem }
  claim never fails :over_limit

  count = read_number(book.code(:leftover_count), encoded, edit cursor)
  if output.size + count > base + message_size { fail :bad_count }
  read_symbols(book.code(:leftover), encoded, edit cursor, count, edit output)
}

// What's before the message in output is the caller's, and can't be copied.
inline fn read_copy(
  book: Codebook,
  stretches: [u8],
  encoded: [u8],
  edit cursor: Cursor,
  edit output: List<u8>,
  base: Size,
  message_size: Size,
) fails DecodeError {
  proved require cursor.is_in(encoded) and base <= output.size <= base + message_size

  spec read =
    with_copy(book, stretches, encoded, message_size, part_in(old output, base, old cursor.at))
  claim never panics
  claim terminates
  claim (old output).is_prefix_of(output)
  claim if succeeds {
    read == part_in(output, base, cursor.at) and cursor.is_in(encoded)
  }

  claim if fails problem { read fails problem }
  claim never fails :over_limit

  size = read_number(book.code(:copy_size), encoded, edit cursor) + min_copy
  if output.size + size > base + message_size { fail :bad_count }
  source = read_number(book.code(:source), encoded, edit cursor)
  if source > 0 {
    start = source - 1
    if start + size > stretches.size { fail :outside_dictionary }
    output.extend(stretches[start..start + size])
  } else {
    distance = read_number(book.code(:distance), encoded, edit cursor) + 1
    if distance > output.size - base { fail :outside_dictionary }
    repeat(edit output, distance, size)
    proof format.is_repeated(output[base..], old output.size - base, distance, size)
  }
}

// Appends `size` bytes, each of which is the same as the one `distance` before it.
fn repeat(edit output: List<u8>, distance: Size, size: Size) {
  require 1 <= distance <= output.size

  claim never panics
  claim terminates
  claim (old output).is_prefix_of(output) and output.size == old output.size + size
  claim every k in old output.size..output.size { output[k] == output[k - distance] }

  (from, end) = (output.size - distance, output.size + size)
  var to = output.size
  output.grow_by(size, 0)

  // Each pass copies all that's there so far, so a long run takes few.
  while to < end {
    invariant old output.size <= to <= end
      and output.size == end
      and (old output).is_prefix_of(output)

    // What's been copied repeats, and is a whole number of periods until the last pass.
    invariant every k in old output.size..to { output[k] == output[k - distance] }
    invariant to == end
      or every k in from..from + distance { output[k] == output[k + to - old output.size] }
    decreases end - to

    count = min(to - from, end - to)
    output.copy_items(from, to, count)
    to += count
  }
}
