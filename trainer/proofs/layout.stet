// For proofs only: a section's samples as one row of positions, and what counting should find
// there.

import ../bins { Count, Entry, bin_for, is_in_order, repeats_in, sharers_in, tallied }
import ../keys { Frequent, Keys }
import ../tally { Repeat }

// What all the sections share.
pub spec data Plan {
  samples: List<List<u8>>,
  keys: Keys,
  frequent: Frequent,
  bin_count: Int,
  reach: Size,
}

pub spec fn Plan.sharers(self, key: u64) -> Int {
  opaque

  claim result == sharers(@keys, @samples, key)

  sharers(@keys, @samples, key)
}

// A frequent key is in group -1, and any other is in the group of its bin.
pub spec fn Plan.group(self, key: u64) -> Int {
  claim if @bin_count > 0 { -1 <= result < @bin_count }

  if @frequent.owns(key) { -1 } else { bin_for(key, @bin_count) }
}

pub spec data Layout { plan: Plan, samples: List<List<u8>> }

pub spec fn total_size(samples: [[u8]]) -> Int {
  claim result >= 0

  samples.sum(sample => sample.size)
}

pub spec fn Layout.size(self) -> Int { total_size(@samples) }

// The substring that starts at each position, if one does.
pub spec fn spots_of(keys: Keys, samples: [[u8]]) -> List<Entry?> {
  opaque

  claim result.size == total_size(samples)

  if samples.size == 0 { return [] }
  before = spots_of(keys, samples[..samples.size - 1])
  last = samples[samples.size - 1]
  before + range_list(0, last.size).map(at => spot_in(keys.all_in(last), before.size, at))
}

pub spec fn spot_in(sample: [u64], base: Int, at: Int) -> Entry? {
  if not 0 <= at < sample.size { return none }
  Entry { key: sample[at], position: u32.wrap(base + at), base: u32.wrap(base) }
}

pub spec fn Layout.spot(self, position: Int) -> Entry? {
  opaque

  claim if result is some(entry) {
    0 <= position < @size()
      and entry.position == position
      and entry.base <= position
      and position < u32.max_value()
  }

  entry = try (spots_of(@plan.keys, @samples).get(position) else none)
  if entry.position == position and entry.base <= position < u32.max_value() { entry } else { none }
}

pub spec fn Layout.has_sample(self, sample: [u8], base: Int) -> Bool {
  0 <= base <= @size() - sample.size and every position in base..base + sample.size {
    @spot(position) == spot_in(@plan.keys.all_in(sample), base, position - base)
  }
}

pub proof fn spots_of_sample(layout: Layout, index: Int) {
  spec base = total_size(layout.samples[..index])
  spec sample = layout.samples[index]

  require 0 <= index < layout.samples.size, layout.size() < 1 << 32

  claim total_size(layout.samples[..index + 1]) == base + sample.size <= layout.size()
  claim layout.has_sample(sample, base)

  sample_is_laid_out(layout.plan.keys, layout.samples, index)
}

proof fn sample_is_laid_out(keys: Keys, samples: [[u8]], index: Int) {
  spec base = total_size(samples[..index])

  require 0 <= index < samples.size
  decreases samples.size

  claim base + samples[index].size <= total_size(samples)
  claim every position in base..base + samples[index].size {
    spots_of(keys, samples)[position] == spot_in(keys.all_in(samples[index]), base, position - base)
  }

  if index + 1 < samples.size { sample_is_laid_out(keys, samples[..samples.size - 1], index) }
}

// ## One substring

pub spec fn Layout.count_before(self, key: u64, end: Int) -> Count {
  claim 0 <= result.samples <= result.after_last <= max(end, 0)

  if end <= 0 { return Count {} }
  before = @count_before(key, end - 1)
  if @spot(end - 1) is some(entry) and entry.key == key { before.adding(entry) } else { before }
}

pub spec fn Layout.repeat_at(self, position: Int) -> Repeat? {
  claim if result is some(repeat) { repeat.previous < repeat.position == position }

  entry = try @spot(position)
  @count_before(entry.key, position).repeat_at(entry, @plan.reach)
}

pub spec fn sharers(keys: Keys, samples: [[u8]], key: u64) -> Int {
  samples.count(sample => keys.all_in(sample).has(key))
}

// A tally counts each sample that has the substring once.
pub proof fn tally_counts_samples(layout: Layout, key: u64, count: Int) {
  spec first = layout.samples[..count]

  require 0 <= count <= layout.samples.size, layout.size() < 1 << 32

  claim layout.count_before(key, total_size(first)).samples == sharers(layout.plan.keys, first, key)

  if count > 0 {
    tally_counts_samples(layout, key, count - 1)
    spots_of_sample(layout, count - 1)
    (sample, base) = (layout.samples[count - 1], total_size(layout.samples[..count - 1]))
    tally_in_sample(layout, key, layout.plan.keys.all_in(sample), base, sample.size)
  }
}

proof fn tally_in_sample(layout: Layout, key: u64, sample: [u64], base: Int, size: Int) {
  spec count = layout.count_before(key, base + size)
  spec has_key = sample[..min(size, sample.size)].has(key)

  require 0 <= base, 0 <= size, base + size < 1 << 32
  require every position in base..base + size {
    layout.spot(position) == spot_in(sample, base, position - base)
  }

  claim count.samples == layout.count_before(key, base).samples + Int(has_key)
  claim (count.after_last > base) == has_key

  if size > 0 { tally_in_sample(layout, key, sample, base, size - 1) }
}

// ## A part of one sample

// Whether these substrings of one sample start at this position.
pub spec fn Layout.has_keys(self, first: Int, keys: [u64]) -> Bool {
  0 <= first <= @size() - keys.size and every position in first..first + keys.size {
    @spot(position) is some(entry) and entry.key == keys[position - first] and entry.base <= first
  }
}

// Where a key last is before `end`, or else -1.
pub spec fn last_before(keys: [u64], key: u64, end: Int) -> Int {
  require 0 <= end <= keys.size

  claim -1 <= result < end and (result < 0 or keys[result] == key)
  claim every at in result + 1..end { keys[at] != key }

  if end == 0 {
    -1
  } else if keys[end - 1] == key {
    end - 1
  } else {
    last_before(keys, key, end - 1)
  }
}

// Where the key at `at` last was, if that's within reach, or else -1.
pub spec fn previous_of(keys: [u64], at: Int, reach: Int) -> Int {
  claim -1 <= result < max(at, 0)

  if not 0 <= at < keys.size { return -1 }
  previous = last_before(keys, keys[at], at)
  if at - previous < reach { previous } else { -1 }
}

pub proof fn repeat_is_previous(layout: Layout, first: Int, keys: [u64], at: Int) {
  require layout.has_keys(first, keys), 0 <= at < keys.size

  claim previous_of(keys, at, layout.plan.reach)
    == if layout.repeat_at(first + at) is some(repeat) {
      max(repeat.previous - first, -1)
    } else {
      -1
    }

  tally_has_last(layout, first, keys, keys[at], at)
}

proof fn tally_has_last(layout: Layout, first: Int, keys: [u64], key: u64, end: Int) {
  require layout.has_keys(first, keys), 0 <= end <= keys.size

  claim last_before(keys, key, end)
    == max(layout.count_before(key, first + end).after_last - 1 - first, -1)

  if end > 0 { tally_has_last(layout, first, keys, key, end - 1) }
}

// ## Groups of substrings

pub spec fn Layout.is_in(self, position: Int, low: Int, high: Int) -> Bool {
  @spot(position) is some(entry) and low <= @plan.group(entry.key) < high
}

// The entries before `end` whose groups are in `low..high`.
pub spec fn Layout.picked(self, low: Int, high: Int, end: Int) -> List<Entry> {
  claim result.size <= max(end, 0)

  if end <= 0 { return [] }
  before = @picked(low, high, end - 1)
  if @spot(end - 1) is some(entry) and low <= @plan.group(entry.key) < high {
    before + [entry]
  } else {
    before
  }
}

pub spec fn Layout.bin(self, bin: Int) -> List<Entry> { @picked(bin, bin + 1, @size()) }

pub proof fn picked_grows(layout: Layout, low: Int, high: Int, from: Int, to: Int) {
  require 0 <= from <= to
  decreases to - from

  claim layout.picked(low, high, from).is_prefix_of(layout.picked(low, high, to))
  claim if every position in from..to { not layout.is_in(position, low, high) } {
    layout.picked(low, high, to) == layout.picked(low, high, from)
  }

  if from < to { picked_grows(layout, low, high, from, to - 1) }
}

pub proof fn picked_adds_up(layout: Layout, low: Int, middle: Int, high: Int, end: Int) {
  require low <= middle <= high

  claim layout.picked(low, high, end).size
    == layout.picked(low, middle, end).size + layout.picked(middle, high, end).size

  if end > 0 { picked_adds_up(layout, low, middle, high, end - 1) }
}

pub proof fn picked_is_in_order(layout: Layout, low: Int, high: Int, end: Int) {
  claim is_in_order(layout.picked(low, high, end))
  claim every entry in layout.picked(low, high, end) {
    entry.position < end and low <= layout.plan.group(entry.key) < high
  }

  if end > 0 { picked_is_in_order(layout, low, high, end - 1) }
}

pub proof fn picked_tally(layout: Layout, low: Int, high: Int, end: Int, key: u64) {
  claim tallied(layout.picked(low, high, end), key)
    == if low <= layout.plan.group(key) < high { layout.count_before(key, end) } else { Count {} }

  if end > 0 { picked_tally(layout, low, high, end - 1, key) }
}

// Whether these are just the repeats before `end` in some groups.
pub spec fn Layout.has_repeats(self, repeats: [Repeat], low: Int, high: Int, end: Int) -> Bool {
  (every repeat in repeats {
    repeat.position < end
      and @repeat_at(repeat.position) == repeat
      and @is_in(repeat.position, low, high)
  })
    and every position in 0..end {
      if @repeat_at(position) is some(repeat) and @is_in(position, low, high) {
        repeats.has(repeat)
      }
    }
}

pub spec fn are_rising(repeats: [Repeat]) -> Bool {
  every b in 0..repeats.size {
    every a in 0..b { repeats[a].position < repeats[b].position }
  }
}

pub proof fn one_more_repeat(layout: Layout, low: Int, high: Int, position: Int) {
  require position >= 0

  claim repeats_in(layout.picked(low, high, position + 1), layout.plan.reach)
    == repeats_in(layout.picked(low, high, position), layout.plan.reach)
      + if layout.repeat_at(position) is some(repeat) and layout.is_in(position, low, high) {
        [repeat]
      } else {
        []
      }

  if layout.spot(position) is some(entry) { picked_tally(layout, low, high, position, entry.key) }
}

pub proof fn picked_repeats(layout: Layout, low: Int, high: Int, end: Int) {
  spec repeats = repeats_in(layout.picked(low, high, end), layout.plan.reach)

  claim are_rising(repeats) and layout.has_repeats(repeats, low, high, end)

  if end > 0 {
    picked_repeats(layout, low, high, end - 1)
    one_more_repeat(layout, low, high, end - 1)
  }
}

// ## All the sections

pub spec fn all_samples(layouts: [Layout]) -> List<List<u8>> {
  if layouts.size == 0 { return [] }
  all_samples(layouts[..layouts.size - 1]) + layouts[layouts.size - 1].samples
}

pub proof fn section_is_part(layouts: [Layout], index: Int) {
  spec (before, after) = (all_samples(layouts[..index]), all_samples(layouts[..index + 1]))

  require 0 <= index < layouts.size
  decreases layouts.size

  claim after == before + layouts[index].samples and after.is_prefix_of(all_samples(layouts))
  claim total_size(after)
    == total_size(before) + layouts[index].size()
    <= total_size(all_samples(layouts))

  if index + 1 < layouts.size { section_is_part(layouts[..layouts.size - 1], index) }
}

pub proof fn bin_counts_samples(
  layouts: [Layout],
  plan: Plan,
  sections: [[Entry]],
  bin: Int,
  key: u64,
) {
  require sections.size == layouts.size, total_size(all_samples(layouts)) < 1 << 32
  require every at, layout in layouts { layout.plan == plan and sections[at] == layout.bin(bin) }
  decreases layouts.size

  claim sharers_in(sections, key)
    == if plan.group(key) == bin { sharers(plan.keys, all_samples(layouts), key) } else { 0 }

  if layouts.last() is some(last) {
    bin_counts_samples(layouts[..layouts.size - 1], plan, sections[..sections.size - 1], bin, key)
    picked_tally(last, bin, bin + 1, last.size(), key)
    tally_counts_samples(last, key, last.samples.size)
  }
}
