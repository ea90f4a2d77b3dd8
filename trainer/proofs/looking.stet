// How the tables give a substring's worth, and stay right as more is covered.

part of substrings

pub spec fn Substrings.scoring(self) -> Scoring {
  Scoring { samples: @plan.samples.map(sample => @keys.all_in(sample)), covered: @covered_keys }
}

// Whether these are the earlier substrings, with some more of them covered.
pub spec fn Substrings.is_after(self, earlier: Substrings, more: [u64]) -> Bool {
  @plan == earlier.plan and @bins == earlier.bins and @covered_keys == earlier.covered_keys + more
}

// The parts of a section that never change.
pub spec type Shape { pub readonly layout: Layout, rare: Bits, repeats: List<Repeat> }

pub spec fn Section.shape(self) -> Shape {
  Shape { layout: @layout, rare: @rare.bits, repeats: @repeats }
}

pub spec fn Shape.has_place(self, place: Place) -> Bool {
  place.position <= @layout.size()
    and place.occurrence == @rare.count_below(place.position)
    and place.repeat <= @repeats.size
    and every at, repeat in @repeats { (at < place.repeat) == (repeat.position < place.position) }
}

proof fn rises_from_zero(repeats: [Repeat], at: Int) {
  require are_rising(repeats), 0 <= at < repeats.size

  claim repeats[at].position >= at

  if at > 0 { rises_from_zero(repeats, at - 1) }
}

// ## Repeats

// Whether these are the repeats from `first` on, where these keys are.
pub spec fn are_repeats_of(repeats: [Repeat], first: Int, keys: [u64], reach: Int) -> Bool {
  opaque
  are_rising(repeats)
    and (every repeat in repeats {
      repeat.position >= first
        and (repeat.position >= first + keys.size
          or previous_of(keys, repeat.position - first, reach) == max(repeat.previous - first, -1))
    })
    and every at in 0..keys.size {
      previous_of(keys, at, reach) < 0 or repeats.any(repeat => repeat.position == first + at)
    }
}

pub proof fn section_has_repeats(section: Section, place: Place, keys: [u64]) {
  spec (here, first) = (section.layout, Int(place.position))

  require section.shape().has_place(place), here.has_keys(first, keys)

  claim are_repeats_of(section.repeats_from(place), first, keys, here.plan.reach)

  repeats = section.repeats_from(place)
  prove every repeat in repeats {
    repeat.position >= first
      and (repeat.position >= first + keys.size
        or previous_of(keys, repeat.position - first, here.plan.reach)
          == max(repeat.previous - first, -1))
  } by {
    if first <= repeat.position < first + keys.size {
      layout.repeat_is_previous(here, first, keys, repeat.position - first)
    }
  }
}

// ## Looking up

spec fn Substrings.live_worth(self, section: Section, position: Int, key: u64) -> u32 {
  if section.live.holds(position) { @worth[@frequent.slot_of(key)] } else { 0 }
}

// Whether `worth` is as it was, except that it has that of each rare substring before `end`.
spec fn Substrings.has_rare_worth(
  self,
  section: Section,
  first: Int,
  keys: [u64],
  end: Int,
  before: [u32],
  worth: [u32],
) -> Bool {
  keys.size <= worth.size == before.size and every at, key in keys {
    Int(worth[at])
      == if at < end and section.rare.bits.holds(first + at) {
        worth_for(@plan, @covered_keys, key)
      } else {
        Int(before[at])
      }
  }
}

proof fn occurrence_has_it(counts: Substrings, section: Section, position: Int, key: u64) {
  spec index = section.rare.bits.count_below(position)

  require counts.fits(section),
    section.layout.spot(position) is some(entry) and entry.key == key,
    section.rare.bits.holds(position)

  claim section.rare.bits.count_below(position + 1) == index + 1
  claim section.occurrences.get(index) is some(Occurrence { id, worth })
    and id < counts.covered.size()
    and worth_for(counts.plan, counts.covered_keys, key)
      == if counts.covered.holds(id) { 0 } else { Int(worth) }
}

proof fn one_table_has_it(counts: Substrings, section: Section, position: Int, key: u64) {
  require counts.fits(section), section.layout.spot(position) is some(entry) and entry.key == key

  claim section.rare.bits.holds(position)
    or counts.live_worth(section, position, key) == worth_for(counts.plan, counts.covered_keys, key)
}

proof fn worth_is_scored(counts: Substrings, key: u64) {
  claim worth_for(counts.plan, counts.covered_keys, key) == counts.scoring().worth(key) < 1 << 30

  sharers_are_few(counts.keys, counts.plan.samples, key)
}

pub proof fn score_fits(counts: Substrings, stretch: [u64]) {
  claim counts.scoring().score(stretch) < 1 << 32

  scoring.score_is_at_most_total(counts.scoring(), stretch)
  keys_are_few(counts.keys, counts.plan.samples)
}

proof fn keys_are_few(keys: Keys, samples: [[u8]]) {
  claim samples.map(sample => keys.all_in(sample)).sum(all => all.size) <= total_size(samples)

  if samples.size > 0 { keys_are_few(keys, samples[..samples.size - 1]) }
}

spec fn is_less_worthless(before: Bits, live: Bits, first: Int, worth: [u32]) -> Bool {
  live.size() == before.size() and every at in 0..live.size() {
    live.holds(at) == before.holds(at) or (before.holds(at) and worth.get(at - first) == 0)
  }
}

// ## Covering

pub proof fn still_fits(earlier: Substrings, later: Substrings, more: [u64], section: Section) {
  require earlier.fits(section), later.is_after(earlier, more)

  claim later.fits(section)
}

proof fn one_is_covered(plan: Plan, covered: [u64], all: [Bin], worth: [u32], ids: Bits, key: u64) {
  require has_ids(plan, all), has_worth(plan, covered, worth), has_covered(plan, covered, all, ids)

  claim has_worth(
    plan,
    covered + [key],
    if plan.frequent.owns(key) { worth.with_item_at(plan.frequent.slot_of(key), 0) } else { worth },
  ) by {
    unfold has_worth
  }

  claim if id_in(plan, all, key) is some(id) {
    id < ids.size() and not plan.frequent.owns(key)
  } else {
    has_covered(plan, covered + [key], all, ids)
  }
}

proof fn id_is_covered(plan: Plan, covered: [u64], all: [Bin], ids: Bits, more: Bits, key: u64) {
  require has_ids(plan, all), has_covered(plan, covered, all, ids), more.size() == ids.size()
  require id_in(plan, all, key) is some(id)
    and every other in 0..ids.size() { more.holds(other) == (other == id or ids.holds(other)) }

  claim has_covered(plan, covered + [key], all, more)
}

proof fn dead_are_covered(
  section: Section,
  covered: [u64],
  worth: [u32],
  first: Int,
  keys: [u64],
  from: Int,
  to: Int,
) {
  spec plan = section.layout.plan

  require has_live(section.layout, covered, section.live),
    section.layout.has_keys(first, keys),
    0 <= from <= to <= keys.size
  require has_worth(plan, covered + keys[..from], worth),
    every position in first + from..first + to { not section.live.holds(position) }

  claim has_worth(plan, covered + keys[..to], worth)
}

proof fn live_is_covered(
  section: Section,
  covered: [u64],
  worth: [u32],
  first: Int,
  keys: [u64],
  at: Int,
) {
  spec plan = section.layout.plan

  require has_live(section.layout, covered, section.live),
    section.layout.has_keys(first, keys),
    0 <= at < keys.size
  require has_worth(plan, covered + keys[..at], worth), section.live.holds(first + at)

  claim has_worth(
    plan,
    covered + keys[..at + 1],
    worth.with_item_at(plan.frequent.slot_of(keys[at]), 0),
  )
}

// The occurrences between two positions have the ids of just the substrings there.
proof fn occurrences_have_ids(section: Section, all: [Bin], first: Int, keys: [u64], count: Int) {
  spec (plan, rare) = (section.layout.plan, section.rare.bits)
  spec (from, to) = (rare.count_below(first), rare.count_below(first + count))

  require has_ids(plan, all), has_occurrences(section.layout, all, rare, section.occurrences)
  require section.layout.has_keys(first, keys), 0 <= count <= keys.size

  claim from <= to <= section.occurrences.size
    and (every one in section.occurrences[from..to] {
      keys.any(key => id_in(plan, all, key) == Int(one.id))
    })
    and every key: u64 {
      if id_in(plan, all, key) is some(id) {
        section.occurrences[from..to].any(one => one.id == id) == keys[..count].has(key)
      }
    }

  if count > 0 {
    occurrences_have_ids(section, all, first, keys, count - 1)
    (position, last) = (first + count - 1, keys[count - 1])
    bits.count_between(rare, position, position + 1)
    prove id_at(section.layout, all, position) == id_in(plan, all, last)
    prove rare.holds(position) == (id_in(plan, all, last) is not none)
    if id_in(plan, all, last) is some(id) { prove section.occurrences[to - 1].id == id }
  }
}
