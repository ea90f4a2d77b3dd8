// What the encoder has done so far, and how each step adds to it.

part of encoder

spec data Rest { bytes: List<u8> }

// Whether these are whole steps that add this text to a message, whatever follows them.
spec fn spells(dictionary: [u8], steps: [u8], text: [u8]) -> Bool {
  every rest: Rest {
    wire.reading(dictionary, steps + rest.bytes).problem
        == wire.reading(dictionary, rest.bytes).problem
      and wire.reading(dictionary, steps + rest.bytes).message
        == text + wire.reading(dictionary, rest.bytes).message
  }
}

// The bytes that have been written, and how much of the message they stand for.
spec data Progress { bytes: List<u8>, written: Int }

spec fn progress(pending: Pending, output: [u8], written: Int) -> Progress {
  Progress { bytes: pending.after(output), written }
}

// Whether `to` only adds steps for the next part of the message, which are no longer than it.
spec fn advances(dictionary: [u8], message: [u8], from: Progress, to: Progress) -> Bool {
  opaque
  0 <= from.written <= to.written <= message.size
    and from.bytes.is_prefix_of(to.bytes)
    and to.bytes.size - from.bytes.size <= to.written - from.written
    and spells(dictionary, to.bytes[from.bytes.size..], message[from.written..to.written])
}

proof fn no_steps(dictionary: [u8], message: [u8], from: Progress) {
  require 0 <= from.written <= message.size

  claim advances(dictionary, message, from, from)
}

proof fn one_step(dictionary: [u8], message: [u8], from: Progress, count: Int, span: Span) {
  spec at = from.written + count
  spec step = wire.step_bytes(message[from.written..at], span, wire.addressing_for(dictionary.size))

  require dictionary.size < 1 << 32, message.size <= 1 << 56, span.size >= min_copy
  require 0 <= from.written <= at <= message.size
  require starts_with_copy(message[at..], dictionary, span), step.size <= count + span.size

  claim advances(dictionary, message, from, Progress {
    bytes: from.bytes + step,
    written: at + span.size,
  })

  (leftovers, copied) = (message[from.written..at], message[at..at + span.size])
  prove every rest: Rest {
    wire.reading(dictionary, step + rest.bytes).problem
        == wire.reading(dictionary, rest.bytes).problem
      and wire.reading(dictionary, step + rest.bytes).message
        == leftovers + copied + wire.reading(dictionary, rest.bytes).message
  } by {
    wire.step_reads_back(dictionary, leftovers, span, copied, rest.bytes)
  }
}

proof fn more_steps(
  dictionary: [u8],
  message: [u8],
  from: Progress,
  middle: Progress,
  to: Progress,
) {
  require advances(dictionary, message, from, middle), advances(dictionary, message, middle, to)

  about advances(dictionary, message, from, middle), advances(dictionary, message, middle, to)

  claim advances(dictionary, message, from, to)
}

proof fn last_step(dictionary: [u8], message: [u8], from: Progress, to: Progress) {
  spec all = to.bytes + wire.leftover_bytes(message[to.written..], 0)

  require message.size <= 1 << 56, from.written == 0, 0 <= to.written <= message.size
  require advances(dictionary, message, from, to)

  claim from.bytes.is_prefix_of(all) and encodes(dictionary, all[from.bytes.size..], message)

  (steps, leftovers) = (to.bytes[from.bytes.size..], message[to.written..])
  wire.last_step_reads_back(dictionary, leftovers)
  if leftovers.size >= 7 { wire.varint_sizes(leftovers.size - 7) }
}

// The same as `one_step`, for a match that was found in `window[at..end]`, where the window is a
// copy of the message from `base` on.
proof fn window_step(
  dictionary: [u8],
  message: [u8],
  window: [u8],
  base: Int,
  from: Progress,
  at: Int,
  span: Span,
  end: Int,
) {
  spec step = wire.step_bytes(
    window[from.written - base..][..base + at - from.written],
    span,
    wire.addressing_for(dictionary.size),
  )

  require dictionary.size < 1 << 32, message.size <= 1 << 56, span.size >= min_copy
  require 0 <= base <= from.written <= base + at,
    at + span.size <= end <= window.size,
    base + at + span.size <= message.size
  require every k in 0..at + span.size { window[k] == message[base + k] }
  require starts_with_copy(window[at..end], dictionary, span),
    step.size <= base + at - from.written + span.size

  claim advances(dictionary, message, from, Progress {
    bytes: from.bytes + step,
    written: base + at + span.size,
  })

  one_step(dictionary, message, from, base + at - from.written, span)
}

// The next mark that's outside a run is past its end, and no further than the row's.
proof fn next_mark(ahead: u64, run: u32) {
  require is_low(run), ahead & (1 << row_size) != 0

  claim run.count_ones() <= (ahead & ~u64(run)).trailing_zeros() <= row_size
}
