// How the counted bins give each shared substring an id, and each section its finished tables.

part of substrings

spec fn are_sections_of(plan: Plan, layouts: [Layout]) -> Bool {
  layouts.size <= max_sections + 1
    and all_samples(layouts) == plan.samples
    and total_size(plan.samples) < 1 << 32
    and every here in layouts { here.plan == plan }
}

// Whether a draft has had the turns before this one.
spec fn Draft.is_ready(self, turn: Int, done: [Bin]) -> Bool {
  @is_marked() and @has_found(done) and (turn == 0 or has_room(@layout(), @entries.size))
}

// How many entries the first few bins have in all.
spec fn entry_count(layouts: [Layout], bin_count: Int) -> Int {
  claim 0 <= result <= total_size(all_samples(layouts))

  last = layouts.last() else return 0
  entry_count(layouts[..layouts.size - 1], bin_count) + last.picked(0, bin_count, last.size()).size
}

proof fn entries_add_up(layouts: [Layout], sections: [[Entry]], bin: Int) {
  require 0 <= bin,
    sections.size == layouts.size,
    every k, entries in sections { entries == layouts[k].bin(bin) }
  decreases layouts.size

  claim entry_count(layouts, bin + 1)
    == entry_count(layouts, bin) + sections.sum(entries => entries.size)

  if layouts.last() is some(last) {
    entries_add_up(layouts[..layouts.size - 1], sections[..sections.size - 1], bin)
    layout.picked_adds_up(last, 0, bin, bin + 1, last.size())
  }
}

// ## Bins

// Whether these are just the shared substrings of a bin, in order.
spec fn are_keys_of(plan: Plan, bin: Int, keys: [u64]) -> Bool {
  is_rising(keys) and every key: u64 {
    keys.has(key) == (plan.group(key) == bin and plan.sharers(key) > 1)
  }
}

spec fn is_count_of(counted: Counted, plan: Plan, layouts: [Layout], bin: Int) -> Bool {
  opaque
  are_keys_of(plan, bin, counted.keys)
    and counted.keys.size <= entry_count(layouts, bin + 1) - entry_count(layouts, bin)
    and counted.worth.size == counted.keys.size
    and (every id, key in counted.keys { counted.worth[id] == plan.sharers(key) })
    and counted.found.size == layouts.size
    and every k, here in layouts {
      counted.found[k].hits == hits_in(here.bin(bin), counted.keys)
        and counted.found[k].repeats == repeats_in(here.bin(bin), plan.reach)
    }
}

proof fn bin_is_counted(
  plan: Plan,
  layouts: [Layout],
  sections: [[Entry]],
  bin: Int,
  counted: Counted,
) {
  require are_sections_of(plan, layouts),
    sections.size == layouts.size,
    every k, entries in sections { entries == layouts[k].bin(bin) }
  require counted.is_of(sections, plan.reach),
    counted.keys.size <= entry_count(layouts, bin + 1) - entry_count(layouts, bin)

  claim is_count_of(counted, plan, layouts, bin)

  prove every key: u64 {
    bins.sharers_in(sections, key) == if plan.group(key) == bin { plan.sharers(key) } else { 0 }
  } by {
    layout.bin_counts_samples(layouts, plan, sections, bin, key)
  }
}

// Whether these are the first bins, and `worth` has that of each of their ids.
spec fn are_bins_of(plan: Plan, done: [Bin], worth: [u32]) -> Bool {
  opaque
  worth.size < 1 << 32
    and (every number, bin in done { is_bin_of(plan, number, bin, worth) })
    and every b in 0..done.size {
      every a in 0..b { done[a].first_id + done[a].keys.size <= done[b].first_id }
    }
}

spec fn is_bin_of(plan: Plan, number: Int, bin: Bin, worth: [u32]) -> Bool {
  are_keys_of(plan, number, bin.keys)
    and bin.first_id + bin.keys.size <= worth.size
    and every at, key in bin.keys { worth[bin.first_id + at] == plan.sharers(key) }
}

spec fn is_found_in(found: bins.Found, here: Layout, bin: Bin, number: Int) -> Bool {
  opaque
  found.hits == hits_in(here.bin(number), bin.keys)
    and found.repeats == repeats_in(here.bin(number), here.plan.reach)
    and every hit in found.hits { bin.first_id + hit.id < 1 << 32 }
}

proof fn found_is_in_bin(
  plan: Plan,
  layouts: [Layout],
  done: [Bin],
  worth: [u32],
  counted: Counted,
  number: Int,
  k: Int,
) {
  require 0 <= k < layouts.size,
    layouts[k].plan == plan,
    0 <= number < done.size,
    done[number].keys == counted.keys
  require are_bins_of(plan, done, worth), is_count_of(counted, plan, layouts, number)

  claim counted.found.size == layouts.size
    and is_found_in(counted.found[k], layouts[k], done[number], number)

  bin_hits_are_right(layouts[k], number, counted.keys, layouts[k].size())
}

// ## Hits and repeats

spec fn id_in(plan: Plan, done: [Bin], key: u64) -> Int? {
  bin = try done.get(plan.group(key))
  bin.first_id + try bin.keys.find(key)
}

spec fn id_at(here: Layout, done: [Bin], position: Int) -> Int? {
  id_in(here.plan, done, (try here.spot(position)).key)
}

proof fn bin_hits_are_right(here: Layout, bin: Int, keys: [u64], end: Int) {
  spec hits = hits_in(here.picked(bin, bin + 1, end), keys)

  require keys.size < 1 << 32

  claim hits.size <= here.picked(bin, bin + 1, end).size
  claim every hit in hits {
    here.spot(hit.position) is some(entry)
      and here.plan.group(entry.key) == bin
      and keys.find(entry.key) == Int(hit.id)
  }

  claim every position in 0..end {
    if here.spot(position) is some(entry)
        and here.plan.group(entry.key) == bin
        and keys.find(entry.key) is some(id) {
      hits.has(Hit { position: u32(position), id: u32(id) })
    }
  }

  if end > 0 { bin_hits_are_right(here, bin, keys, end - 1) }
}

// Whether these are the hits of the first `count` bins.
spec fn are_hits_of(here: Layout, done: [Bin], hits: [Hit], count: Int) -> Bool {
  (every hit in hits { id_at(here, done, hit.position) == Int(hit.id) })
    and every position in 0..here.size() {
      if here.is_in(position, 0, count) and id_at(here, done, position) is some(id) {
        hits.has(Hit { position: u32.wrap(position), id: u32.wrap(id) })
      }
    }
}

proof fn hits_are_right(here: Layout, done: [Bin], worth: [u32], count: Int) {
  spec hits = hits_until(here, done[..count])

  require are_bins_of(here.plan, done, worth), 0 <= count <= done.size

  claim are_hits_of(here, done, hits, count)
    and hits.size <= here.picked(0, count, here.size()).size
  claim every hit in hits { hit.id < worth.size }

  if count > 0 {
    hits_are_right(here, done, worth, count - 1)
    bin = done[count - 1]
    prove bin.first_id + bin.keys.size <= worth.size < 1 << 32 by { unfold are_bins_of }
    bin_hits_are_right(here, count - 1, bin.keys, here.size())
    layout.picked_adds_up(here, 0, count - 1, count, here.size())
    prove done[..count][..count - 1] == done[..count - 1]
    own = hits_in(here.bin(count - 1), bin.keys)
    added = with_ids(own, bin.first_id)
    prove hits == hits_until(here, done[..count - 1]) + added
    prove every at, hit in added {
      id_at(here, done, hit.position) == Int(hit.id) and hit.id < worth.size
    } by {
      prove hit == Hit { position: own[at].position, id: own[at].id +% bin.first_id }
    }

    prove every hit in own {
      added.has(Hit { position: hit.position, id: hit.id +% bin.first_id })
    }
  }
}

spec fn are_apart(repeats: [Repeat]) -> Bool {
  every b in 0..repeats.size {
    every a in 0..b { repeats[a].position != repeats[b].position }
  }
}

proof fn repeats_are_right(here: Layout, count: Int) {
  require 0 <= count

  claim are_apart(repeats_until(here, count))
    and here.has_repeats(repeats_until(here, count), 0, count, here.size())

  if count > 0 {
    repeats_are_right(here, count - 1)
    layout.picked_repeats(here, count - 1, count, here.size())
  }
}

// Whether `tail` is what's left of two lists, merged, and comes after all the rest.
spec fn is_merged(first: [Repeat], second: [Repeat], a: Int, b: Int, tail: [Repeat]) -> Bool {
  opaque
  0 <= a <= first.size
    and 0 <= b <= second.size
    and are_rising(tail)
    and (every repeat: Repeat {
      tail.has(repeat) == (first[a..].has(repeat) or second[b..].has(repeat))
    })
    and every repeat in tail {
      (a == 0 or first[a - 1].position < repeat.position)
        and (b == 0 or second[b - 1].position < repeat.position)
    }
}

proof fn one_is_merged(first: [Repeat], second: [Repeat], a: Int, b: Int, tail: [Repeat]) {
  require 0 <= a <= first.size,
    0 < b <= second.size,
    are_rising(first),
    are_rising(second),
    is_merged(first, second, a, b, tail)
  require a == 0 or first[a - 1].position != second[b - 1].position

  claim if a > 0 and first[a - 1].position > second[b - 1].position {
    is_merged(first, second, a - 1, b, [first[a - 1]] + tail)
  } else {
    is_merged(first, second, a, b - 1, [second[b - 1]] + tail)
  }
}

// ## The finished tables

spec fn are_all_repeats(here: Layout, repeats: [Repeat]) -> Bool {
  opaque
  are_rising(repeats)
    and (every repeat in repeats { here.repeat_at(repeat.position) == repeat })
    and every position in 0..here.size() {
      if here.repeat_at(position) is some(repeat) { repeats.has(repeat) }
    }
}

pub spec fn worth_for(plan: Plan, covered: [u64], key: u64) -> Int {
  if covered.has(key) or plan.sharers(key) < 2 { 0 } else { plan.sharers(key) }
}

// Each shared rare substring has an id of its own.
spec fn has_ids(plan: Plan, all: [Bin]) -> Bool {
  opaque

  claim if result { all.size == plan.bin_count > 0 }

  all.size == plan.bin_count > 0
    and (every bin in all {
      is_rising(bin.keys) and bin.first_id + bin.keys.size < 1 << 32
    })
    and (every key: u64 {
      (id_in(plan, all, key) is not none) == (not plan.frequent.owns(key) and plan.sharers(key) > 1)
    })
    and every a: u64 {
      every b: u64 {
        if id_in(plan, all, a) is some(id) and id_in(plan, all, b) == id { a == b }
      }
    }
}

spec fn has_worth(plan: Plan, covered: [u64], worth: [u32]) -> Bool {
  opaque

  claim if result { worth.size == plan.frequent.owners.size }

  worth.size == plan.frequent.owners.size and every key: u64 {
    if plan.frequent.owns(key) {
      worth[plan.frequent.slot_of(key)] == worth_for(plan, covered, key)
    }
  }
}

spec fn has_covered(plan: Plan, covered: [u64], all: [Bin], ids: Bits) -> Bool {
  opaque
  every key: u64 {
    if id_in(plan, all, key) is some(id) { id < ids.size() and ids.holds(id) == covered.has(key) }
  }
}

// Only frequent substrings are live, and those that aren't are worth nothing.
spec fn has_live(here: Layout, covered: [u64], live: Bits) -> Bool {
  opaque
  every position in 0..here.size() {
    if here.spot(position) is some(entry) {
      if live.holds(position) {
        here.plan.frequent.owns(entry.key)
      } else {
        not here.plan.frequent.owns(entry.key) or worth_for(here.plan, covered, entry.key) == 0
      }
    }
  }
}

spec fn has_occurrences(here: Layout, all: [Bin], rare: Bits, occurrences: [Occurrence]) -> Bool {
  opaque

  claim if result { rare.count_below(rare.size()) <= occurrences.size < 1 << 32 }

  rare.count_below(rare.size()) <= occurrences.size < 1 << 32 and every position in 0..here.size() {
    rare.holds(position) == (id_at(here, all, position) is not none)
      and if here.spot(position) is some(entry) and id_in(here.plan, all, entry.key) is some(id) {
        occurrences.get(rare.count_below(position)) is some(found)
          and found.id == id
          and found.worth == here.plan.sharers(entry.key)
      }
  }
}

spec fn Section.has_tables(self, all: [Bin], covered: [u64]) -> Bool {
  has_live(@layout, covered, @live) and has_occurrences(@layout, all, @rare.bits, @occurrences)
}

// Whether a section was counted with these substrings.
pub spec fn Substrings.fits(self, section: Section) -> Bool {
  section.layout.plan == @plan and section.has_tables(@bins, @covered_keys)
}

proof fn occurrences_are_right(
  here: Layout,
  all: [Bin],
  worth: [u32],
  hits: [Hit],
  rare: Bits,
  occurrences: [Occurrence],
) {
  require are_bins_of(here.plan, all, worth),
    are_hits_of(here, all, hits, all.size),
    here.size() <= rare.size()
  require rare.count_below(rare.size()) <= occurrences.size < 1 << 32
  require every at in 0..rare.size() { rare.holds(at) == hits.any(hit => hit.position == at) }
  require every hit in hits {
    hit.id < worth.size
      and occurrences.get(rare.count_below(hit.position))
        == Occurrence { id: hit.id, worth: worth[hit.id] }
  }

  claim has_occurrences(here, all, rare, occurrences)
}

proof fn tables_are_ready(plan: Plan, worth: [u32], all: [Bin], rare_worth: [u32], covered: Bits) {
  require all.size == plan.bin_count > 0,
    are_bins_of(plan, all, rare_worth),
    worth.size == plan.frequent.owners.size
  require every key: u64 {
    if plan.frequent.owns(key) {
      worth[plan.frequent.slot_of(key)] == first_worth(plan.keys, plan.samples, key)
    }
  }

  require rare_worth.size <= covered.size(), every id in 0..covered.size() { not covered.holds(id) }

  claim has_ids(plan, all)

  claim has_worth(plan, [], worth)
  claim has_covered(plan, [], all, covered)
}
