// Counts the rare substrings. They're too many for one table that stays in a cache, so they're
// sorted by their keys into bins, and each bin is counted by itself.

part proofs/bins

import ./tally { Repeat, Tally, worth_of }

pub inline fn bin_of(key: u64, bin_count: Size) -> Size {
  claim result == bin_for(key, bin_count)

  Int(key.mul_high(u64(bin_count)))
}

// A substring at a position of a section, in the sample that starts at `base`.
pub data Entry { key: u64, position: u32, base: u32 }

// A position of a section, and the id of the shared substring that's there.
pub data Hit { position: u32, id: u32 }

pub data Found { hits: List<Hit> = [], repeats: List<Repeat> = [] }

// A bin's shared substrings, and what was found in each section. An id is an index into `keys`,
// which are sorted, and into `worth`.
pub data Counted { keys: List<u64>, worth: List<u32>, found: List<Found> }

// `section` is the last one that had the substring.
data Seen { key: u64, tally: Tally = Tally {}, section: u32 = 0, id: u32 = 0 }

// Numbers a bin's substrings from 1. A slot belongs to the first key that hashes to it, and any
// others go in a Map, so that no choice of samples can make a lookup slow.
type Numbering {
  slots: List<u32>,
  shift: Size,
  others: Map<u64, u32>,
  seen: List<Seen>,

  // The key of each number from 1 on.
  keys: ProofOnly<List<u64>> = proof_only([]),
}

fn Numbering.new(entries: Size) -> Numbering {
  claim result.is_valid() and result.keys == []

  bits = u64(2 * entries).bit_width().clamp(1, 17)
  slots = List.filled(1 << bits, u32(0))
  Numbering { slots, shift: 64 - bits, others: Map(), seen: [Seen { key: 0 }] }
}

inline fn Numbering.number(edit self, key: u64) -> u32 {
  proved require @is_valid() and @seen.size < 1 << 32

  claim never panics
  claim @is_valid() and 1 <= result < @seen.size and @keys[result - 1] == key
  claim if (old @keys).has(key) {
    @seen == old @seen and @keys == old @keys
  } else {
    @seen == old @seen + [Seen { key }] and @keys == old @keys + [key]
  }

  proof unfold finds_keys
  edit slot = @slots[slot_of(key, @shift)]
  fresh = u32(@seen.size)
  if slot == 0 { slot = fresh }
  var number = slot
  if number != fresh and @seen[number].key != key { number = @others.get_or_insert(key, fresh) }
  if number == fresh {
    @seen.push(Seen { key })
    @keys = proof_only(@keys + [key])
  }

  number
}

// The keys of a bin all begin alike, so they're hashed again.
inline fn slot_of(key: u64, shift: Size) -> Int {
  claim result == slot_for(key, shift)

  Int(((key ^ (key >> 32)) *% 0xd6e8_feb8_6659_fd93) >> shift)
}

// Tallies one section's entries, and appends their numbers. Returns their repeats.
inline fn Numbering.tally(
  edit self,
  sections: [[Entry]],
  section: Size,
  reach: Size,
  edit numbers: List<u32>,
) -> List<Repeat> {
  proved require section < sections.size < 1 << 32 and is_in_order(sections[section])
  proved require joined(sections[..section + 1]).size < 1 << 32
  proved require @is_valid() and has_tallies(@seen, @keys, sections[..section], [])
  proved require are_numbers_of(numbers, joined(sections[..section]), @keys)

  claim never panics
  claim @is_valid() and has_tallies(@seen, @keys, sections[..section + 1], [])
  claim are_numbers_of(numbers, joined(sections[..section + 1]), @keys)
  claim result == repeats_in(sections[section], reach)

  entries = sections[section]
  spec earlier = sections[..section]

  var repeats = List<Repeat>()
  for at, entry in entries {
    invariant @is_valid() and has_tallies(@seen, @keys, earlier, entries[..at])

    spec (seen_before, keys_before) = (@seen, @keys)
    number = @number(entry.key)
    proof one_more_number(
      numbers,
      joined(earlier) + entries[..at],
      keys_before,
      @keys,
      number,
      entry,
    )
    proof one_more_key(seen_before, keys_before, @seen, @keys, earlier, entries[..at], entry.key)
    proof before_entry(@seen, @keys, earlier, entries, at, number)
    spec numbered = @seen
    numbers.push(number)

    // Positions start again in each section.
    edit seen = @seen[number]
    seen.tally.after_last *= u32(seen.section == section)
    seen.section = u32(section)
    if seen.tally.add(entry.position, entry.base, reach) is some(repeat) { repeats.push(repeat) }

    proof one_more_tally(numbered, @seen, @keys, earlier, entries[..at], number, entry)
    prove entries[..at + 1] == entries[..at] + [entry]
  }

  proof next_section(@seen, @keys, earlier, entries)
  repeats
}

// Counts one bin, from each section's entries for it, which are in order of position.
pub simd fn count(sections: [[Entry]], reach: Size) -> Counted {
  proved require sections.size < 1 << 32 and sections.sum(entries => entries.size) < 1 << 32
  proved require every entries in sections { is_in_order(entries) }

  claim never panics
  claim terminates
  claim result.is_of(sections, reach) and result.keys.size <= sections.sum(entries => entries.size)

  total = sections.sum(entries => entries.size)
  var numbering = Numbering.new(total), numbers = List<u32>()
  var found = List.filled(sections.size, Found {})
  numbers.reserve_exact(total)
  proof no_tallies(numbering.seen)
  for section in 0..sections.size {
    invariant numbering.is_valid()
      and has_tallies(numbering.seen, numbering.keys, sections[..section], [])
    invariant are_numbers_of(numbers, joined(sections[..section]), numbering.keys)
    invariant every done in 0..section { found[done].repeats == repeats_in(sections[done], reach) }

    proof joined_has(sections, section)
    found[section].repeats = numbering.tally(sections, section, reach, edit numbers)
  }

  proof tallies_are_few(numbering.seen, numbering.keys, sections, [])
  proof tallies_are_final(numbering.seen, numbering.keys, sections)
  edit seen = numbering.seen[..]
  shared = give_ids(edit seen)
  keys = shared.map(number => seen[number].key)
  prove is_rising(keys)
  prove every id, number in shared { keys[id] == seen[number].key }
  prove every key: u64 { keys.has(key) == (sharers_in(sections, key) > 1) } by {
    if numbering.keys.find(key) is some(at) { prove seen[at + 1].key == key }
  }

  var done = 0
  for section, entries in sections {
    invariant done == joined(sections[..section]).size
    invariant every index, one in sections { found[index].repeats == repeats_in(one, reach) }
    invariant every index in 0..section { found[index].hits == hits_in(sections[index], keys) }

    proof joined_has(sections, section)
    prove every at, entry in entries {
      1 <= numbers[done + at] < seen.size and seen[numbers[done + at]].key == entry.key
    } by {
      unfold are_numbers_of
      prove joined(sections)[done + at] == entry
    }

    found[section].hits =
      hits_of(entries, numbers[done..done + entries.size], seen, proof_only(keys))
    done += entries.size
  }

  Counted { keys, worth: shared.map(number => worth_of(seen[number].tally.samples)), found }
}

// Gives each shared substring its id, and returns their numbers in that order.
inline fn give_ids(edit seen: [Seen]) -> List<u32> {
  proved require 1 <= seen.size <= 1 << 32 and seen[0].tally.samples == 0
  proved require every b in 1..seen.size {
    every a in 1..b { seen[a].key != seen[b].key }
  }

  claim never panics
  claim result.size < seen.size
  claim every number, one in seen {
    one.key == (old seen)[number].key and one.tally == (old seen)[number].tally
  }

  claim every number in result { 1 <= number < seen.size and seen[number].tally.samples > 1 }
  claim every number, one in seen {
    if one.tally.samples > 1 { result.get(one.id) == u32(number) }
  }

  claim every b in 0..result.size {
    every a in 0..b { seen[result[a]].key < seen[result[b]].key }
  }

  var shared = List<u32>()
  for number, one in seen {
    invariant shared.size <= max(number - 1, 0)
    invariant every earlier in shared { 1 <= earlier < number and seen[earlier].tally.samples > 1 }
    invariant every earlier in 0..number {
      if seen[earlier].tally.samples > 1 { shared.has(u32(earlier)) }
    }

    invariant every b in 0..shared.size {
      every a in 0..b { shared[a] != shared[b] }
    }

    if worth_of(one.tally.samples) > 0 { shared.push(u32(number)) }
  }

  shared.sort_by_int(number => in_order(seen[number].key))

  for id, number in shared {
    invariant every earlier in 0..id { seen[shared[earlier]].id == earlier }

    seen[number].id = u32(id)
  }

  shared
}

// An Int that sorts as the key does.
inline fn in_order(key: u64) -> Int {
  claim result == Int(key) - (1 << 63)

  Int.wrap(key ^ (1 << 63))
}

// Every entry is written, and an unshared one is overwritten, which saves a branch.
inline fn hits_of(
  entries: [Entry],
  numbers: [u32],
  seen: [Seen],
  keys: ProofOnly<List<u64>>,
) -> List<Hit> {
  require numbers.size == entries.size
  proved require is_rising(keys)
  proved require every at, number in numbers {
    number < seen.size
      and if seen[number].tally.samples > 1 {
        keys.get(seen[number].id) == entries[at].key
      } else {
        not keys.has(entries[at].key)
      }
  }

  claim never panics
  claim result == hits_in(entries, keys)

  var hits = List.filled(entries.size, Hit { position: 0, id: 0 }), size = 0
  for at, entry in entries {
    hits[size] = Hit { position: entry.position, id: seen[numbers[at]].id }
    size += Int(seen[numbers[at]].tally.samples > 1)
  }

  copy hits[..size]
}
