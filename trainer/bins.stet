// Counts the rare substrings. They're too many for one table that stays in a cache, so they're
// sorted by their keys into bins, and each bin is counted by itself.

import ./tally { Repeat, Tally, worth_of }

pub inline fn bin_of(key: u64, bin_count: Size) -> Size { Int(key.mul_high(u64(bin_count))) }

// A substring at a position of a section, in the sample that starts at `base`.
pub data Entry { key: u64, position: u32, base: u32 }

// A position of a section, and the id of the shared substring that's there.
pub type Hit = (u32, u32)

pub data Found { hits: List<Hit> = [], repeats: List<Repeat> = [] }

// A bin's shared substrings, and what was found in each section. An id is an index into `keys`,
// which are sorted, and into `worth`.
pub data Counted { keys: List<u64>, worth: List<u32>, found: List<Found> }

// `section` is the last one that had the substring.
data Seen { key: u64, tally: Tally = Tally {}, section: u32 = 0, id: u32 = 0 }

// Numbers a bin's substrings from 1. A slot belongs to the first key that hashes to it, and any
// others go in a Map, so that no choice of samples can make a lookup slow.
type Numbering { slots: List<u32>, shift: Size, others: Map<u64, u32>, seen: List<Seen> }

fn Numbering.new(entries: Size) -> Numbering {
  bits = u64(2 * entries).bit_width().clamp(1, 17)
  slots = List.filled(1 << bits, u32(0))
  Numbering { slots, shift: 64 - bits, others: Map(), seen: [Seen { key: 0 }] }
}

inline fn Numbering.number(edit self, key: u64) -> u32 {
  // The keys of a bin all begin alike, so they're hashed again.
  edit slot = @slots[Int(((key ^ (key >> 32)) *% 0xd6e8_feb8_6659_fd93) >> @shift)]
  fresh = u32(@seen.size)
  if slot == 0 { slot = fresh }
  var number = slot
  if number != fresh and @seen[number].key != key { number = @others.get_or_insert(key, fresh) }
  if number == fresh { @seen.push(Seen { key }) }
  number
}

// Counts one bin, from each section's entries for it, which are in order of position.
pub simd fn count(sections: [[Entry]], reach: Size) -> Counted {
  total = sections.sum(entries => entries.size)
  var numbering = Numbering.new(total), numbers = List<u32>()
  var found = List.filled(sections.size, Found {})
  numbers.reserve_exact(total)
  for section, entries in sections {
    for entry in entries {
      number = numbering.number(entry.key)
      numbers.push(number)

      // Positions start again in each section.
      edit seen = numbering.seen[number]
      seen.tally.after_last *= u32(seen.section == section)
      seen.section = u32(section)
      if seen.tally.add(entry.position, entry.base, reach) is some(repeat) {
        found[section].repeats.push(repeat)
      }
    }
  }

  edit seen = numbering.seen[..]
  var shared = List<u32>()
  for number, one in seen {
    if worth_of(one.tally.samples) > 0 { shared.push(u32(number)) }
  }

  shared.sort_by_int(number => Int.wrap(seen[number].key ^ (1 << 63)))
  for id, number in shared { seen[number].id = u32(id) }

  var done = 0
  for section, entries in sections {
    found[section].hits = hits_of(entries, numbers[done..done + entries.size], seen)
    done += entries.size
  }

  keys = shared.map(number => seen[number].key)
  Counted { keys, worth: shared.map(number => worth_of(seen[number].tally.samples)), found }
}

// Every entry is written, and an unshared one is overwritten, which saves a branch.
inline fn hits_of(entries: [Entry], numbers: [u32], seen: [Seen]) -> List<Hit> {
  require numbers.size == entries.size

  var hits = List.filled(entries.size, (u32(0), u32(0))), size = 0
  for at, entry in entries {
    hits[size] = (entry.position, seen[numbers[at]].id)
    size += Int(seen[numbers[at]].tally.samples > 1)
  }

  copy hits[..size]
}
