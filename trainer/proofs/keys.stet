// Lemmas about keys: each depends on just its substring's bytes, and on all of them.

part of keys

pub proof fn keys_are_substrings(keys: Keys, bytes: [u8], substring: [u8]) {
  require substring.size == keys.size

  claim keys.all_in(bytes).has(keys.of(substring)) == has_part(bytes, substring)

  prove every at, key in keys.all_in(bytes) {
    (key == keys.of(substring)) == (bytes[at..at + keys.size] == substring)
  } by {
    only_equal_substrings_share_a_key(keys, bytes[at..at + keys.size], substring)
  }
}

pub proof fn keys_of_part(keys: Keys, bytes: [u8], from: Int, to: Int) {
  require 0 <= from, from + keys.size - 1 <= to <= bytes.size

  claim keys.all_in(bytes[from..to]) == keys.all_in(bytes)[from..to - keys.size + 1]
}

proof fn key_is_loaded(keys: Keys, bytes: [u8], at: Int) {
  require 0 <= at <= bytes.size - keys.size

  spec key = keys.all_in(bytes)[at]
  claim key == u64.wrap(little_endian(bytes[at..min(at + 8, bytes.size)])) *% keys.multiplier
  claim if at + 8 <= bytes.size { key == bytes.load_le64(at) *% keys.multiplier }

  word = bytes[at..min(at + 8, bytes.size)]
  number_splits(word, keys.size)
  rest_is_pushed_out(keys, little_endian(word[..keys.size]), little_endian(word[keys.size..]))
}

proof fn rest_is_pushed_out(keys: Keys, low: Int, high: Int) {
  spec word = low + pow256(keys.size) * high

  require 0 <= low, 0 <= high, word < 1 << 64

  claim u64(word) *% keys.multiplier == u64.wrap(low * Int(keys.multiplier))

  odd = Int(keys.multiplier) / pow256(8 - keys.size)
  prove word * Int(keys.multiplier) == low * Int(keys.multiplier) + (1 << 64) * (high * odd)
}

proof fn number_splits(bytes: [u8], at: Int) {
  require 0 <= at <= bytes.size

  claim little_endian(bytes) == little_endian(bytes[..at]) + pow256(at) * little_endian(bytes[at..])

  if at > 0 { number_splits(bytes[1..], at - 1) }
}

// An odd number has an inverse.
proof fn key_is_undone(keys: Keys, substring: [u8]) {
  require substring.size == keys.size

  claim Int(keys.of(substring)) * 0xf1de_83e1_9937_733d % (1 << 64)
    == little_endian(substring) * pow256(8 - keys.size)
}

proof fn same_number(a: [u8], b: [u8]) {
  require a.size == b.size, little_endian(a) == little_endian(b)

  claim a == b

  if a.size > 0 { same_number(a[1..], b[1..]) }
}
