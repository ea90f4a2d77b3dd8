// What a bin's entries add up to, and the state of a count that's under way.

part of bins

pub spec fn bin_for(key: u64, bin_count: Int) -> Int {
  opaque

  claim if bin_count > 0 { 0 <= result < bin_count }

  Int(key) * bin_count / (1 << 64)
}

// How many samples have had a substring so far, and one past where it last was.
pub spec data Count { samples: Int = 0, after_last: Int = 0 }

pub spec fn Count.adding(self, entry: Entry) -> Count {
  Count { samples: @samples + Int(@after_last <= entry.base), after_last: entry.position + 1 }
}

pub spec fn Count.repeat_at(self, entry: Entry, reach: Int) -> Repeat? {
  if @after_last <= entry.base or entry.position - (@after_last - 1) >= reach { return none }
  Repeat { position: entry.position, previous: u32.wrap(@after_last - 1) }
}

pub spec fn tallied(entries: [Entry], key: u64) -> Count {
  claim 0 <= result.samples <= entries.size and 0 <= result.after_last

  last = entries.last() else return Count {}
  before = tallied(entries[..entries.size - 1], key)
  if last.key == key { before.adding(last) } else { before }
}

pub spec fn repeats_in(entries: [Entry], reach: Int) -> List<Repeat> {
  last = entries.last() else return []
  before = entries[..entries.size - 1]
  repeats_in(before, reach)
    + if tallied(before, last.key).repeat_at(last, reach) is some(repeat) { [repeat] } else { [] }
}

pub spec fn hits_in(entries: [Entry], keys: [u64]) -> List<Hit> {
  last = entries.last() else return []
  hits_in(entries[..entries.size - 1], keys)
    + if keys.find(last.key) is some(id) {
      [Hit { position: last.position, id: u32.wrap(id) }]
    } else {
      []
    }
}

pub spec fn sharers_in(sections: [[Entry]], key: u64) -> Int {
  claim 0 <= result <= joined(sections).size

  if sections.size == 0 { return 0 }
  sharers_in(sections[..sections.size - 1], key) + tallied(sections[sections.size - 1], key).samples
}

spec fn joined(sections: [[Entry]]) -> List<Entry> {
  claim result.size == sections.sum(entries => entries.size)

  if sections.size == 0 {
    []
  } else {
    joined(sections[..sections.size - 1]) + sections[sections.size - 1]
  }
}

pub spec fn is_rising(keys: [u64]) -> Bool {
  every b in 0..keys.size {
    every a in 0..b { keys[a] < keys[b] }
  }
}

pub spec fn is_in_order(entries: [Entry]) -> Bool {
  opaque
  every at, entry in entries {
    entry.position < u32.max_value() and (at == 0 or entries[at - 1].position < entry.position)
  }
}

pub spec fn Counted.is_of(self, sections: [[Entry]], reach: Int) -> Bool {
  is_rising(@keys)
    and @worth.size == @keys.size
    and @found.size == sections.size
    and (every key: u64 { @keys.has(key) == (sharers_in(sections, key) > 1) })
    and (every id, key in @keys { @worth[id] == sharers_in(sections, key) })
    and every at, entries in sections {
      @found[at].hits == hits_in(entries, @keys)
        and @found[at].repeats == repeats_in(entries, reach)
    }
}

// ## A count that's under way

spec fn slot_for(key: u64, shift: Int) -> Int {
  opaque

  claim if 0 < shift < 64 { 0 <= result < 1 << (64 - shift) }

  if 0 <= shift < 64 { Int(((key ^ (key >> 32)) *% 0xd6e8_feb8_6659_fd93) >> shift) } else { 0 }
}

spec fn Numbering.is_valid(self) -> Bool {
  0 < @shift < 64
    and @slots.size == 1 << (64 - @shift)
    and @others.size <= @keys.size
    and has_keys(@seen, @keys)
    and finds_keys(@slots, @shift, @others, @keys)
}

spec fn has_keys(seen: [Seen], keys: [u64]) -> Bool {
  seen.size == keys.size + 1
    and seen[0].tally.samples == 0
    and (every at, key in keys { seen[at + 1].key == key })
    and every b in 0..keys.size {
      every a in 0..b { keys[a] != keys[b] }
    }
}

spec fn finds_keys(slots: [u32], shift: Int, others: Map<u64, u32>, keys: [u64]) -> Bool {
  opaque
  (every number in slots { number <= keys.size })
    and (every key, number in others { keys.get(number - 1) == key })
    and every at, key in keys {
      slots.get(slot_for(key, shift)) is some(number)
        and number != 0
        and (number == at + 1 or (others.get(key) is some(other) and other == at + 1))
    }
}

// Whether these are the tallies after some whole sections, and some entries of the next.
spec fn has_tallies(seen: [Seen], keys: [u64], earlier: [[Entry]], entries: [Entry]) -> Bool {
  opaque
  keys.size <= joined(earlier).size + entries.size
    and (every number in 1..seen.size { seen[number].is_after(earlier, entries) })
    and every key: u64 {
      keys.has(key) or (sharers_in(earlier, key) == 0 and tallied(entries, key) == Count {})
    }
}

spec fn Seen.is_after(self, earlier: [[Entry]], entries: [Entry]) -> Bool {
  count = tallied(entries, @key)
  @tally.samples == sharers_in(earlier, @key) + count.samples
    and @section <= earlier.size
    and count.after_last == if @section == earlier.size { Int(@tally.after_last) } else { 0 }
}

spec fn are_numbers_of(numbers: [u32], entries: [Entry], keys: [u64]) -> Bool {
  numbers.size == entries.size
    and every at, number in numbers { keys.get(number - 1) == entries[at].key }
}

proof fn no_tallies(seen: [Seen]) {
  require seen.size == 1

  claim has_tallies(seen, [], [], [])
}

proof fn tallies_are_few(seen: [Seen], keys: [u64], earlier: [[Entry]], entries: [Entry]) {
  require has_tallies(seen, keys, earlier, entries)

  claim keys.size <= joined(earlier).size + entries.size
}

proof fn one_more_number(
  numbers: [u32],
  entries: [Entry],
  keys: [u64],
  more_keys: [u64],
  number: u32,
  entry: Entry,
) {
  require are_numbers_of(numbers, entries, keys),
    keys.is_prefix_of(more_keys),
    more_keys.get(number - 1) == entry.key

  claim are_numbers_of(numbers + [number], entries + [entry], more_keys)
}

// The same as `has_tallies`, except that there may be one key more than there are entries.
spec fn has_next_tallies(seen: [Seen], keys: [u64], earlier: [[Entry]], entries: [Entry]) -> Bool {
  opaque
  keys.size <= joined(earlier).size + entries.size + 1
    and (every number in 1..seen.size { seen[number].is_after(earlier, entries) })
    and every key: u64 {
      keys.has(key) or (sharers_in(earlier, key) == 0 and tallied(entries, key) == Count {})
    }
}

proof fn one_more_key(
  seen: [Seen],
  keys: [u64],
  more_seen: [Seen],
  more_keys: [u64],
  earlier: [[Entry]],
  entries: [Entry],
  key: u64,
) {
  require has_tallies(seen, keys, earlier, entries)
  require if keys.has(key) {
    more_seen == seen and more_keys == keys
  } else {
    more_seen == seen + [Seen { key }] and more_keys == keys + [key]
  }

  claim has_next_tallies(more_seen, more_keys, earlier, entries)
}

proof fn before_entry(
  seen: [Seen],
  keys: [u64],
  earlier: [[Entry]],
  entries: [Entry],
  at: Int,
  number: Int,
) {
  require 0 <= at < entries.size, is_in_order(entries), 1 <= number < seen.size
  require has_next_tallies(seen, keys, earlier, entries[..at])

  claim seen[number].is_after(earlier, entries[..at])
  claim tallied(entries[..at], seen[number].key).after_last
    <= entries[at].position
    < u32.max_value()

  last_is_earlier(entries, at, seen[number].key)
}

pub proof fn last_is_earlier(entries: [Entry], at: Int, key: u64) {
  require 0 <= at < entries.size, is_in_order(entries)

  claim tallied(entries[..at], key).after_last <= entries[at].position < u32.max_value()

  if at > 0 { last_is_earlier(entries, at - 1, key) }
}

proof fn one_more_tally(
  seen: [Seen],
  next: [Seen],
  keys: [u64],
  earlier: [[Entry]],
  entries: [Entry],
  number: Int,
  entry: Entry,
) {
  require has_keys(seen, keys),
    has_next_tallies(seen, keys, earlier, entries),
    keys.get(number - 1) == entry.key
  require next.size == seen.size,
    next == seen.with_item_at(number, next[number]),
    next[number].key == entry.key
  require next[number].section == earlier.size, next[number].tally.after_last == entry.position + 1
  require next[number].tally.samples
    == sharers_in(earlier, entry.key) + tallied(entries, entry.key).adding(entry).samples

  claim has_keys(next, keys) and has_tallies(next, keys, earlier, entries + [entry])
}

proof fn next_section(seen: [Seen], keys: [u64], earlier: [[Entry]], entries: [Entry]) {
  require has_tallies(seen, keys, earlier, entries)

  claim has_tallies(seen, keys, earlier + [entries], [])
}

proof fn tallies_are_final(seen: [Seen], keys: [u64], sections: [[Entry]]) {
  require has_keys(seen, keys), has_tallies(seen, keys, sections, [])

  claim every number in 1..seen.size {
    seen[number].tally.samples == sharers_in(sections, seen[number].key)
  }

  claim every key: u64 { keys.has(key) or sharers_in(sections, key) == 0 }
  claim every b in 1..seen.size {
    every a in 1..b { seen[a].key != seen[b].key }
  }
}

proof fn joined_has(sections: [[Entry]], at: Int) {
  spec (from, to) = (joined(sections[..at]).size, joined(sections[..at + 1]).size)

  require 0 <= at < sections.size
  decreases sections.size

  claim to == from + sections[at].size and to <= joined(sections).size
  claim joined(sections)[from..to] == sections[at]

  if at + 1 < sections.size { joined_has(sections[..sections.size - 1], at) }
}
