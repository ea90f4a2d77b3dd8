// Lemmas about reading: a step depends only on its own bytes, so a cut is always noticed.

part of wire

pub proof fn cut_is_truncated(dictionary: [u8], encoded: [u8], size: Int) {
  require reading(dictionary, encoded).problem is none, 0 <= size < encoded.size
  decreases encoded.size

  claim reading(dictionary, encoded[..size]).problem == :truncated
  claim reading(dictionary, encoded[..size]).message.size
    <= reading(dictionary, encoded).message.size

  step = first_step(dictionary.size, encoded)
  step_is_local(dictionary.size, encoded, encoded[..size])
  if step.size <= size {
    cut_is_truncated(dictionary, encoded[step.size..], size - step.size)
  }
}

// With an empty dictionary, as for a compact message that's stored, there's only a last step.
pub proof fn more_is_trailing(encoded: [u8], longer: [u8]) {
  require reading([], encoded).problem is none
  require encoded.size < longer.size, encoded.is_prefix_of(longer)

  claim reading([], longer).problem == :trailing_bytes
  claim reading([], longer).message.size == reading([], encoded).message.size

  step_is_local(0, encoded, longer)
}

// Whether two texts have the same first `size` bytes, as far as both go.
spec fn agree(a: [u8], b: [u8], size: Int) -> Bool {
  every i in 0..min(size, min(a.size, b.size)) { a[i] == b[i] }
}

proof fn step_is_local(dictionary_size: Int, encoded: [u8], other: [u8]) {
  spec step = first_step(dictionary_size, encoded)
  spec found = first_step(dictionary_size, other)

  require 0 <= dictionary_size, step.problem is none, agree(encoded, other, step.size)

  claim if other.size >= step.size {
    found == step
  } else {
    found.problem == :truncated and found.count <= step.count and found.copied == 0
  }

  if other.size > 0 {
    (leftover_code, copy_code) = (Int(encoded[0]) % 8, Int(encoded[0]) / 8)
    count = count_in(encoded[1..], leftover_code, 7)
    count_is_local(encoded[1..], other[1..], leftover_code, 7)
    at = 1 + count.size + count.value
    if at <= other.size and copy_code > 0 {
      count_is_local(encoded[at..], other[at..], copy_code, 31)
    }
  }
}

proof fn count_is_local(bytes: [u8], other: [u8], code: Int, long: Int) {
  spec count = count_in(bytes, code, long)

  require 0 <= code, count.problem is none, agree(bytes, other, count.size)

  claim count_in(other, code, long)
    == if other.size >= count.size { count } else { Field { problem: :truncated } }

  if code >= long {
    end_is_local(bytes, other, 0)
    if other.size >= count.size { value_is_local(bytes, other, count.size) }
  }
}

proof fn end_is_local(bytes: [u8], other: [u8], at: Int) {
  spec end = leb128.end(bytes, at)

  require end > 0, agree(bytes, other, end)
  decreases 10 - at

  claim end > at and leb128.end(other, at) == if other.size >= end { end } else { 0 }

  if bytes[at] >= 128 { end_is_local(bytes, other, at + 1) }
}

proof fn value_is_local(bytes: [u8], other: [u8], size: Int) {
  require 0 <= size <= min(bytes.size, other.size), agree(bytes, other, size)

  claim leb128.value(other, size) == leb128.value(bytes, size)

  if size > 0 { value_is_local(bytes, other, size - 1) }
}

pub proof fn stated_leftovers_are_local(start: [u8], encoded: [u8]) {
  require start.is_prefix_of(encoded), stated_leftovers(start) is not none

  claim stated_leftovers(encoded) == stated_leftovers(start)

  if start[0] % 8 == 7 {
    end_is_local(start[1..], encoded[1..], 0)
    value_is_local(start[1..], encoded[1..], leb128.end(start[1..], 0))
  }
}
