// Lemmas about the bytes that lengths are saved in.

part of header

proof fn one_more_byte(packed: [u8], size: Int) {
  require 0 <= size < packed.size

  claim lengths_in(packed[..size + 1]) == lengths_in(packed[..size]) + lengths_of(packed[size])
}

// Each byte adds some lengths, so a header can only end in one place.
proof fn more_bytes(packed: [u8], size: Int, more: Int) {
  require 0 <= size <= more <= packed.size
  decreases more

  claim lengths_in(packed[..size]).size + (more - size) <= lengths_in(packed[..more]).size

  if size < more { more_bytes(packed, size, more - 1) }
}

pub proof fn stretches_may_follow(saved: [u8], stretches: [u8]) {
  require saved.size > 0 or stretches.size == 0

  claim every header: Header {
    if starts_with(saved, header) { starts_with(saved + stretches, header) }
  }
}
