// What is true of a draft after each pass of the count, and the lemmas that get it there.

part of substrings

spec fn Draft.layout(self) -> Layout {
  Layout { plan: @plan, samples: @samples.map(sample => copy sample) }
}

spec fn layouts_of(drafts: [Draft]) -> List<Layout> { drafts.map(draft => draft.layout()) }

spec fn first_worth(keys: Keys, samples: [[u8]], key: u64) -> Int {
  if sharers(keys, samples, key) < 2 { 0 } else { sharers(keys, samples, key) }
}

// ## Counting the frequent substrings

spec fn Draft.is_blank(self) -> Bool {
  @layout().size() < 1 << 32
    and @rare.reaches(@layout().size())
    and (every at in 0..@rare.size() { not @rare.holds(at) })
    and @bin_sizes.size == @plan.bin_count
    and (every size in @bin_sizes { size == 0 })
    and @hits.is_empty()
    and @frequent_repeats.is_empty()
    and @rare_repeats.is_empty()
}

spec fn Draft.is_marked(self) -> Bool {
  has_marks(@layout(), @rare, @bin_sizes, @frequent_repeats, @layout().size())
}

// Whether the positions before `end` have been sorted into frequent and rare.
spec fn has_marks(here: Layout, rare: Bits, bin_sizes: [u32], repeats: [Repeat], end: Int) -> Bool {
  opaque

  claim if result {
    here.size() < 1 << 32
      and rare.reaches(here.size())
      and bin_sizes.size == here.plan.bin_count > 0
  }

  here.size() < 1 << 32
    and rare.reaches(here.size())
    and bin_sizes.size == here.plan.bin_count > 0
    and (every at in 0..rare.size() {
      rare.holds(at) == (at < end and here.is_in(at, 0, here.plan.bin_count))
    })
    and (every bin, size in bin_sizes { size == here.picked(bin, bin + 1, end).size })
    and repeats == repeats_in(here.picked(-1, 0, end), here.plan.reach)
}

// A slot whose owner doesn't hash to it is never used.
spec fn is_used(frequent: Frequent, slot: Int) -> Bool {
  frequent.owners.get(slot) is some(key) and frequent.slot_of(key) == slot
}

spec fn slot_count(here: Layout, slot: Int, end: Int) -> Count {
  if is_used(here.plan.frequent, slot) {
    here.count_before(here.plan.frequent.owners[slot], end)
  } else {
    Count {}
  }
}

spec fn slot_total(samples: [[u8]], plan: Plan, slot: Int) -> Int {
  if is_used(plan.frequent, slot) {
    sharers(plan.keys, samples, plan.frequent.owners[slot])
  } else {
    0
  }
}

spec fn slot_counts(here: Layout) -> List<u32> {
  range_list(0, here.plan.frequent.owners.size)
    .map(slot => u32.wrap(slot_count(here, slot, here.size()).samples))
}

spec fn is_marking(
  here: Layout,
  rare: Bits,
  bin_sizes: [u32],
  repeats: [Repeat],
  tallies: [Tally],
  end: Int,
) -> Bool {
  opaque

  claim if result {
    has_marks(here, rare, bin_sizes, repeats, end)
      and tallies.size == here.plan.frequent.owners.size
  }

  has_marks(here, rare, bin_sizes, repeats, end)
    and tallies.size == here.plan.frequent.owners.size
    and every slot, tally in tallies {
      slot_count(here, slot, end) == Count { samples: tally.samples, after_last: tally.after_last }
    }
}

proof fn nothing_is_marked(draft: Draft, tallies: [Tally]) {
  require draft.is_blank(), draft.plan.bin_count > 0
  require tallies.size == draft.plan.frequent.owners.size,
    every tally in tallies { tally == Tally {} }

  claim is_marking(draft.layout(), draft.rare, draft.bin_sizes, draft.frequent_repeats, tallies, 0)
}

proof fn before_marking(
  here: Layout,
  rare: Bits,
  bin_sizes: [u32],
  repeats: [Repeat],
  tallies: [Tally],
  position: Int,
  key: u64,
) {
  spec tally = tallies[here.plan.frequent.slot_of(key)]

  require 0 <= position, is_marking(here, rare, bin_sizes, repeats, tallies, position)

  claim bin_sizes[bin_for(key, here.plan.bin_count)] <= position
  claim if here.plan.frequent.owns(key) {
    here.count_before(key, position)
      == Count { samples: tally.samples, after_last: tally.after_last }
  }
}

proof fn rare_is_marked(
  here: Layout,
  rare: Bits,
  bin_sizes: [u32],
  repeats: [Repeat],
  tallies: [Tally],
  position: Int,
  key: u64,
  next_rare: Bits,
  next_sizes: [u32],
) {
  spec bin = bin_for(key, here.plan.bin_count)

  require is_marking(here, rare, bin_sizes, repeats, tallies, position)
  require here.spot(position) is some(entry) and entry.key == key, not here.plan.frequent.owns(key)
  require next_rare.size() == rare.size(),
    every at in 0..rare.size() { next_rare.holds(at) == (at == position or rare.holds(at)) }
  require next_sizes.size == bin_sizes.size,
    every at, size in next_sizes { size == bin_sizes[at] + Int(at == bin) }

  claim is_marking(here, next_rare, next_sizes, repeats, tallies, position + 1)
}

proof fn frequent_is_marked(
  here: Layout,
  rare: Bits,
  bin_sizes: [u32],
  repeats: [Repeat],
  tallies: [Tally],
  position: Int,
  key: u64,
  next_repeats: [Repeat],
  next_tallies: [Tally],
) {
  spec slot = here.plan.frequent.slot_of(key)

  require is_marking(here, rare, bin_sizes, repeats, tallies, position)
  require here.spot(position) is some(entry) and entry.key == key, here.plan.frequent.owns(key)
  require next_repeats
    == repeats + if here.repeat_at(position) is some(repeat) { [repeat] } else { [] }
  require next_tallies.size == tallies.size,
    next_tallies == tallies.with_item_at(slot, next_tallies[slot])
  require here.count_before(key, position + 1)
    == Count { samples: next_tallies[slot].samples, after_last: next_tallies[slot].after_last }

  claim is_marking(here, rare, bin_sizes, next_repeats, next_tallies, position + 1)

  layout.one_more_repeat(here, -1, 0, position)
}

// No substring starts in the last few bytes of a sample.
proof fn gap_is_marked(
  here: Layout,
  rare: Bits,
  bin_sizes: [u32],
  repeats: [Repeat],
  tallies: [Tally],
  from: Int,
  to: Int,
) {
  require 0 <= from <= to, is_marking(here, rare, bin_sizes, repeats, tallies, from)
  require every position in from..to { here.spot(position) is none }
  decreases to - from

  claim is_marking(here, rare, bin_sizes, repeats, tallies, to)

  if from < to {
    gap_is_marked(here, rare, bin_sizes, repeats, tallies, from, to - 1)
  }
}

proof fn all_is_marked(
  here: Layout,
  rare: Bits,
  bin_sizes: [u32],
  repeats: [Repeat],
  tallies: [Tally],
) {
  require is_marking(here, rare, bin_sizes, repeats, tallies, here.size())

  claim every slot, tally in tallies { tally.samples == slot_counts(here)[slot] }
}

proof fn slot_total_adds_up(earlier: [[u8]], here: Layout, slot: Int) {
  spec total = slot_total(earlier + here.samples, here.plan, slot)

  require 0 <= slot < here.plan.frequent.owners.size, here.size() < 1 << 32

  claim total == slot_total(earlier, here.plan, slot) + slot_counts(here)[slot]
  claim total <= total_size(earlier + here.samples)

  key = here.plan.frequent.owners[slot]
  layout.tally_counts_samples(here, key, here.samples.size)
  sharers_are_few(here.plan.keys, earlier + here.samples, key)
}

proof fn sharers_are_few(keys: Keys, samples: [[u8]], key: u64) {
  claim 4 * sharers(keys, samples, key) <= total_size(samples)

  if samples.size > 0 { sharers_are_few(keys, samples[..samples.size - 1], key) }
}

// ## Counting the rare substrings

// Whether the draft has the hits and the repeats of just these bins.
spec fn Draft.has_found(self, done: [Bin]) -> Bool {
  @hits == hits_until(@layout(), done) and @rare_repeats == repeats_until(@layout(), done.size)
}

spec fn hits_until(here: Layout, done: [Bin]) -> List<Hit> {
  last = done.last() else return []
  hits_until(here, done[..done.size - 1])
    + with_ids(hits_in(here.bin(done.size - 1), last.keys), last.first_id)
}

spec fn with_ids(hits: [Hit], first_id: u32) -> List<Hit> {
  hits.map(hit => Hit { position: hit.position, id: hit.id +% first_id })
}

spec fn repeats_until(here: Layout, end: Int) -> List<Repeat> {
  if end <= 0 {
    []
  } else {
    repeats_until(here, end - 1) + repeats_in(here.bin(end - 1), here.plan.reach)
  }
}
