// Turns short substrings into keys, and picks the frequent ones that get a slot of their own.

part proofs/keys

import random

// A substring fits in a u64, so that two different ones are never confused. One that's shorter than
// the coder's shortest copy would save nothing.
pub type SubstringSize = Int where 4 <= it <= 8

// A key is a substring times an odd number. Nothing is lost by that, and its top bits make a hash.
pub type Keys { pub readonly size: SubstringSize, multiplier: u64 }
  claim @multiplier == u64(0x9e37_79b9_7f4a_7c15) <<% (64 - 8 * @size)

pub fn Keys.new(size: SubstringSize) -> Keys {
  claim result.size == size

  // The shift pushes out the bytes that follow a substring in its word.
  Keys { size, multiplier: u64(0x9e37_79b9_7f4a_7c15) <<% (64 - 8 * size) }
}

pub spec fn Keys.of(self, substring: [u8]) -> u64 {
  opaque
  u64.wrap(little_endian(substring) * Int(@multiplier))
}

// The key of each substring of these bytes, in order.
pub spec fn Keys.all_in(self, bytes: [u8]) -> List<u64> {
  opaque

  claim result.size == max(bytes.size - @size + 1, 0)

  range_list(0, max(bytes.size - @size + 1, 0)).map(at => @of(bytes[at..at + @size]))
}

pub spec fn has_part(bytes: [u8], part: [u8]) -> Bool {
  any at in 0..bytes.size - part.size + 1 { bytes[at..at + part.size] == part }
}

// So whatever is proved about keys is true of the substrings themselves.
pub proof fn only_equal_substrings_share_a_key(keys: Keys, a: [u8], b: [u8]) {
  require a.size == keys.size, b.size == keys.size

  claim (keys.of(a) == keys.of(b)) == (a == b)

  key_is_undone(keys, a)
  key_is_undone(keys, b)
  if little_endian(a) == little_endian(b) { same_number(a, b) }
}

pub fn Keys.count_in(self, bytes: [u8]) -> Size { max(bytes.size - @size + 1, 0) }

pub inline fn Keys.at(self, bytes: [u8], at: Size) -> u64 {
  claim if at < @count_in(bytes) { result == @all_in(bytes)[at] }

  proof if at < @count_in(bytes) { key_is_loaded(self, bytes, at) }
  (bytes.le64(at) else bytes[at..].load_le64_padded()) *% @multiplier
}

// Calls `visit` with the offset and the key of each substring.
pub inline fn Keys.each_in(self, bytes: [u8], visit: fn(Int, u64)) {
  whole = max(bytes.size - 7, 0)
  for at in 0..whole {
    proof key_is_loaded(self, bytes, at)
    visit(at, bytes.load_le64(at) *% @multiplier)
  }

  for at in whole..@count_in(bytes) {
    proof key_is_loaded(self, bytes, at)
    visit(at, bytes[at..].load_le64_padded() *% @multiplier)
  }
}

// Larger tables would fall out of a core's own cache.
const max_slot_bits = 17

// The table is chosen by a look at about this many substrings for each slot, in pieces of this
// size. They're drawn at random, since taking every tenth, say, could miss a field of every record.
const votes_per_slot = 8
const piece_size = 256

type Shift = Int where 64 - max_slot_bits <= it < 64

// A table in which each slot belongs to one key: usually the most frequent that hashes to it. The
// choice only affects speed and memory.
pub type Frequent { pub readonly owners: List<u64>, shift: Shift }
  where owners.size == 1 << (64 - shift)

pub fn Frequent.choose(samples: [[u8]], keys: Keys) -> Frequent {
  proved require samples.sum(sample => sample.size) < 1 << 32

  claim never panics
  claim terminates

  total = samples.sum(sample => sample.size)
  bits = u64(total / votes_per_slot).bit_width().clamp(1, max_slot_bits)
  var table = Frequent { owners: List.filled(1 << bits, u64(0)), shift: 64 - bits }
  var leads = List.filled(1 << bits, u32(0)), rng = random.new(0)
  rarity = max(total / (votes_per_slot << bits), 1)
  for index, sample in samples {
    spec before = samples[..index].sum(one => one.size)

    invariant every lead in leads { lead <= before }

    prove before + sample.size <= total
    for piece in 0..sample.size.ceil_div(piece_size) {
      spec from = piece * piece_size

      invariant every lead in leads { lead <= before + min(from, sample.size) }

      if rng.below(rarity) != 0 { continue }

      // This is a majority vote: another key cancels one vote for the owner.
      keys.each_in(sample.chunk_up_to(piece, piece_size), (at, key) => {
        invariant every lead in leads { lead <= before + from + at }

        slot = table.slot_of(key)
        if leads[slot] == 0 { table.owners[slot] = key }
        leads[slot] = u32(Int(leads[slot]) + if table.owners[slot] == key { 1 } else { -1 })
      })
    }
  }

  table
}

pub spec fn Frequent.owns(self, key: u64) -> Bool { @owners[@slot_of(key)] == key }

pub inline fn Frequent.slot_of(self, key: u64) -> Size { Int(key >> @shift) }
