// Decodes a run of ordinary steps on the stack. It's faster to copy a fixed number of bytes and
// overwrite the excess than to branch on a size that the processor can't predict.

part of wire

// The most bytes that a batch reads, and the most that it decodes.
const batch_input = 160
const batch_output = 384

// Leftovers are always copied `few_leftovers` at a time, and most copies this many.
const fixed_copy = 64
const batch_room = batch_output + few_leftovers + fixed_copy

data Batch { consumed: Size, written: Size, has_last_step: Bool }

// Decodes as many whole steps as it can into `bytes`. It stops before one that's large or invalid,
// or that would take it past max_bytes.
inline fn read_batch(
  dictionary: [u8],
  addressing: Addressing,
  encoded: [u8],
  edit bytes: [u8; batch_room],
  max_bytes: Size,
) -> Batch {
  proved require addressing == addressing_for(dictionary.size)

  claim result.consumed <= encoded.size
  claim result.written <= min(max_bytes, batch_output)

  spec whole = reading(dictionary, encoded)
  spec rest = reading(dictionary, encoded[result.consumed..])
  claim if result.has_last_step {
    whole.message == bytes[..result.written]
      and whole.problem == if result.consumed < encoded.size { some(:trailing_bytes) } else { none }
  } else {
    whole.message == bytes[..result.written] + rest.message and whole.problem == rest.problem
  }

  (size, limit) = (min(encoded.size, batch_input), min(max_bytes, batch_output))
  var input = [u8(0); batch_input + 2 * few_leftovers]
  copy_start(edit input, encoded[..size])

  var consumed: Size = 0, written: Size = 0
  while consumed < size {
    invariant consumed <= size and written <= limit
    invariant whole.problem == reading(dictionary, encoded[consumed..]).problem
    invariant whole.message == bytes[..written] + reading(dictionary, encoded[consumed..]).message

    codes = Int(input[consumed])
    (leftover_code, copy_code) = (codes & long_leftovers, codes >> leftover_bits)

    // This is -1 if the leftovers have a varint, and otherwise 0. One of several bytes makes the
    // count too large.
    varint_mask = (long_leftovers - 1 - leftover_code) >> 63
    varint_and_excess = (Int(input[consumed + 1]) + 1) & varint_mask
    count = leftover_code + varint_and_excess + varint_mask
    if count > few_leftovers { break }
    from = consumed + 1 - varint_mask
    bytes[written..written + few_leftovers].copy_from(input[from..from + few_leftovers])

    (at, to) = (from + count, written + count)
    if copy_code == 0 {
      if at > size or to > limit { break }
      return Batch { consumed: at, written: to, has_last_step: true }
    }

    copy_varint = Int(copy_code == long_copy)
    copy_excess = Int(input[at]) & -copy_varint
    copy_size = copy_code + copy_bias + copy_excess
    (start, address_size) = addressing.peek(input[at + copy_varint..])

    // The next step waits for this sum, so the terms that are known last are added last.
    next = consumed + 1 + address_size + copy_varint + leftover_code + varint_and_excess
    if next > size or to + copy_size > limit { break }
    if copy_size <= fixed_copy and start <= dictionary.size - fixed_copy {
      bytes[to..to + fixed_copy].copy_from(dictionary[start..start + fixed_copy])
    } else {
      if copy_excess >= 0x80 or start > dictionary.size - copy_size { break }
      bytes[to..to + copy_size].copy_from(dictionary[start..start + copy_size])
    }

    (consumed, written) = (next, to + copy_size)
  }

  Batch { consumed, written, has_last_step: false }
}

// Copies `from` over the start of `to`, in pieces that overlap as much as they need to.
inline fn copy_start(edit to: [u8], from: [u8]) {
  require from.size <= batch_input <= to.size

  claim to[..from.size] == from

  piece = 32
  if from.size < piece {
    to[..from.size].copy_from(from)
    return
  }

  for k in 0..batch_input / piece {
    at = min(k * piece, from.size - piece)
    to[at..at + piece].copy_from(from[at..at + piece])
  }
}
