// Writes a message as copies and leftover bytes. At each position it takes the match that the index
// finds, if that pays for its step, and otherwise moves on by a byte.
//
// Each step has to wait for the one before to end, and a processor can't predict where that will
// be. So the usual step has no branch that depends on the message: it glances at all the guesses,
// and the filter's marks give the next position that's worth a look. The marks are worked out
// meanwhile, a little way ahead. Any step that a glance can't settle is done by `careful_step`.

part proofs/progress

import masks
import ./filter { block, marked }
import ./index { Index, Position, is_low, row_size, starts_with_copy }
import ./wire { Addressing, Pending, Span, min_copy }

// A message is copied to the stack a window at a time, so that whole rows can be read at its end.
const window_size = 320
const padded_size = window_size + 2 * block

// Fewer bytes than this don't repay setting up a window.
const min_window_size = 24

// The bytes before `written` are encoded, and those from there to `at` are leftovers.
data Cursor { written: Size, at: Size }

// Whether these bytes are a valid message that reads as this one, and are at most a few bytes
// longer.
pub spec fn encodes(dictionary: [u8], encoded: [u8], message: [u8]) -> Bool {
  wire.reading(dictionary, encoded).problem is none
    and wire.reading(dictionary, encoded).message == message
    and encoded.size <= message.size + if message.size <= 16_384 { 3 } else { 10 }
}

spec fn is_for(dictionary: [u8], addressing: Addressing) -> Bool {
  dictionary.size < 1 << 32 and addressing == wire.addressing_for(dictionary.size)
}

pub simd fn encode<P: Position>(
  index: Index<P>,
  dictionary: [u8],
  addressing: Addressing,
  message: [u8],
  edit output: List<u8>,
) {
  proved require is_for(dictionary, addressing) and index.is_inside(dictionary)

  claim never panics
  claim terminates
  claim (old output).is_prefix_of(output)
    and encodes(dictionary, output[old output.size..], message)

  var pending = Pending.new(addressing), cursor = Cursor { written: 0, at: 0 }
  spec start = Progress { bytes: output, written: 0 }
  while message.size - cursor.at >= min_window_size {
    // What's been written always spells the message up to the cursor, in no more bytes than it.
    invariant advances(dictionary, message, start, progress(pending, output, cursor.written))
    decreases message.size - cursor.at

    cursor = encode_window(index, dictionary, message, cursor, edit pending, edit output)
  }

  while message.le32(cursor.at) is some(key) {
    invariant cursor.written <= min(cursor.at, message.size) and pending.addressing == addressing
    decreases message.size - cursor.at

    if index.filter.may_have(key) {
      cursor = careful_step(index, dictionary, message, cursor, edit pending, edit output)
    } else {
      cursor.at += 1
    }
  }

  proof last_step(dictionary, message, start, progress(pending, output, cursor.written))
  pending.finish(message[cursor.written..], edit output)
}

// Encodes the steps that start in the next window, and returns where that leaves the cursor.
inline fn encode_window<P: Position>(
  index: Index<P>,
  dictionary: [u8],
  message: [u8],
  from: Cursor,
  edit pending: Pending,
  edit output: List<u8>,
) -> Cursor {
  proved require is_for(dictionary, pending.addressing) and index.is_inside(dictionary)
  proved require from.written <= from.at <= message.size - min_window_size

  spec start = progress(old pending, old output, from.written)
  claim never panics
  claim terminates
  claim result.written <= min(result.at, message.size) and result.at > from.at
  claim pending.addressing == old pending.addressing
  claim advances(dictionary, message, start, progress(pending, output, result.written))

  proof no_steps(dictionary, message, start)
  base = from.at
  size = min(message.size - base, window_size)
  var bytes = [u8(0); padded_size], marks = [u8(0); padded_size], marked_to: Size = 0
  bytes[..size].copy_from(message[base..base + size])

  // A match that ends after `settled` may owe its size to the padding. If the message goes on, the
  // positions whose rows or marks would reach the padding are left to the next window.
  goes_on = base + size < message.size
  settled = size - Int(goes_on)
  last = size - min_copy - if goes_on { row_size } else { 0 }

  // These count from the start of the window, so `written` may be negative.
  var written = from.written - base, at: Size = 0
  while at <= last {
    invariant 0 <= base + written <= message.size and written <= at
    invariant pending.addressing == old pending.addressing
    invariant advances(dictionary, message, start, progress(pending, output, base + written))
    decreases last - at

    spec first = at

    // A match can only start earlier than it's found if the position before was tried and failed.
    var after_failure = if written < at { at } else { -1 }

    // Each `break` leaves one step to `careful_step`.
    while at <= last {
      invariant 0 <= base + written <= message.size and written <= at and first <= at
      invariant pending.addressing == old pending.addressing
      invariant advances(dictionary, message, start, progress(pending, output, base + written))
      decreases last - at

      glance = index.glance(dictionary, bytes[at..at + row_size]) else break
      span = Span { start: glance.start, size: glance.run.count_ones() }
      if span.size == row_size {
        if at == after_failure or not 0 <= written <= at { break }
        long = index.follow(dictionary, bytes[at..]) else break
        if long.size < row_size or at + long.size > settled { break }
        spec before = progress(pending, output, base + written)
        if not pending.try_add(bytes[written..], at - written, long) { break }
        proof window_step(dictionary, message, bytes, base, before, at, long, bytes.size)
        at += long.size
        written = at

        // A message of long matches is quicker without marks, since it passes over most of them.
        while at <= last and not index.filter.may_have(bytes.load_le32(at)) { at += 1 }
        continue
      }

      if marked_to < min(at + block, size) {
        index.filter.mark(bytes[at..], edit marks[at..])
        marked_to = at + block
      }

      // This has a bit for each position of the row that's worth a look, and one for its end.
      ahead = u64(masks.bitmask_x32(k => marks[at + k] >= marked)) | (1 << row_size)
      if marked_to < size {
        index.filter.mark(bytes[marked_to..], edit marks[marked_to..])
        marked_to += block
      }

      if span.size < glance.min_size {
        if span.size >= min_copy { break }
        after_failure = at + 1
        prove 1 <= (ahead & ~1).trailing_zeros() <= row_size
        at += (ahead & ~1).trailing_zeros()
        continue
      }

      if at == after_failure or not 0 <= written <= at or at + span.size > settled { break }
      spec before = progress(pending, output, base + written)
      if not pending.try_add(bytes[written..], at - written, span) { break }
      proof window_step(dictionary, message, bytes, base, before, at, span, at + row_size)
      written = at + span.size
      proof next_mark(ahead, glance.run)
      at += (ahead & ~u64(glance.run)).trailing_zeros()
    }

    if at > last { break }
    cursor = Cursor { written: base + written, at: base + at }
    next = careful_step(index, dictionary, message, cursor, edit pending, edit output)
    (written, at) = (next.written - base, next.at - base)
  }

  Cursor { written: base + written, at: base + at }
}

// Writes the step whose match is found at the cursor, or else moves on by a byte.
fn careful_step<P: Position>(
  index: Index<P>,
  dictionary: [u8],
  message: [u8],
  cursor: Cursor,
  edit pending: Pending,
  edit output: List<u8>,
) -> Cursor {
  proved require is_for(dictionary, pending.addressing) and index.is_inside(dictionary)
  proved require cursor.written <= cursor.at <= message.size - min_copy

  spec start = progress(old pending, old output, cursor.written)
  claim never panics
  claim terminates
  claim result.written <= result.at and cursor.at < result.at <= message.size
  claim pending.addressing == old pending.addressing
  claim advances(dictionary, message, start, progress(pending, output, result.written))

  Cursor { written, at } = cursor
  found = index.find(dictionary, message[at..])
  if found.size < min_copy { return Cursor { written, at: at + 1 } }

  // The index can miss the first bytes of a match, so the copy may start earlier.
  back = message[written..at].common_suffix(dictionary[..found.start]).size
  span = Span { start: found.start - back, size: found.size + back }
  count = at - back - written

  // Each copy pays for its own step, so only the last step can make a message longer.
  if span.size < wire.step_cost(count, span, pending.addressing) {
    return Cursor { written, at: at + 1 }
  }

  proof one_step(dictionary, message, start, count, span)
  pending.add(message[written..], count, span, edit output)
  Cursor { written: at + found.size, at: at + found.size }
}
