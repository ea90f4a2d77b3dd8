// The state of a turn's bins while they're filled, and the lemmas about each step.

part of substrings

// Where a bin starts among the entries, if the turn's first bin is `low`.
spec fn start_of(here: Layout, low: Int, bin: Int) -> Int {
  here.picked(low, low + bin, here.size()).size
}

spec fn turn_size(here: Layout, turn: Int) -> Int {
  start_of(here, turn * (here.plan.bin_count / turns), here.plan.bin_count / turns)
}

spec fn has_room(here: Layout, size: Int) -> Bool {
  every turn in 0..turns { turn_size(here, turn) <= size }
}

spec fn Draft.has_bins(self, turn: Int) -> Bool {
  @ends.size == @plan.bin_count / turns and are_bins(@layout(), turn * @ends.size, @entries, @ends)
}

spec fn are_bins(here: Layout, low: Int, entries: [Entry], ends: [Size]) -> Bool {
  opaque
  every bin, end in ends {
    start = if bin == 0 { 0 } else { ends[bin - 1] }
    start <= end <= entries.size and entries[start..end] == here.bin(low + bin)
  }
}

proof fn sizes_add_up(here: Layout, rare: Bits, bin_sizes: [u32], repeats: [Repeat]) {
  require has_marks(here, rare, bin_sizes, repeats, here.size())

  claim every high in 0..=bin_sizes.size {
    every low in 0..=high {
      bin_sizes[low..high].sum(size => Int(size)) == start_of(here, low, high - low)
    }
  } by {
    range_adds_up(here, bin_sizes, low, high)
  }
}

proof fn range_adds_up(here: Layout, bin_sizes: [u32], low: Int, high: Int) {
  require 0 <= low <= high <= bin_sizes.size,
    every bin, size in bin_sizes { size == here.bin(bin).size }
  decreases high - low

  claim bin_sizes[low..high].sum(size => Int(size)) == start_of(here, low, high - low)

  layout.picked_adds_up(here, low, max(low, high - 1), high, here.size())
  if low < high { range_adds_up(here, bin_sizes, low, high - 1) }
}

// ## Collecting entries

spec fn is_gap(here: Layout, low: Int, high: Int, from: Int, to: Int) -> Bool {
  from <= to and every position in from..to { not here.is_in(position, low, high) }
}

// Whether this is the first entry of these bins from a position on.
spec fn is_next(here: Layout, low: Int, high: Int, entry: Entry, from: Int) -> Bool {
  here.spot(entry.position) == entry
    and low <= here.plan.group(entry.key) < high
    and is_gap(here, low, high, from, entry.position)
}

spec fn after(entries: [Entry], from: Int) -> Int {
  if entries.last() is some(last) { last.position + 1 } else { from }
}

// Whether these are all the entries of these bins in `from..to`, in order.
spec fn are_next(here: Layout, low: Int, high: Int, entries: [Entry], from: Int, to: Int) -> Bool {
  opaque
  (every at, entry in entries {
    entry.position < to and is_next(here, low, high, entry, after(entries[..at], from))
  }) and is_gap(here, low, high, after(entries, from), to)
}

proof fn none_are_next(here: Layout, low: Int, high: Int, from: Int) {
  claim are_next(here, low, high, [], from, from)
}

proof fn gap_is_next(
  here: Layout,
  low: Int,
  high: Int,
  entries: [Entry],
  from: Int,
  middle: Int,
  to: Int,
) {
  require are_next(here, low, high, entries, from, middle), is_gap(here, low, high, middle, to)

  claim are_next(here, low, high, entries, from, to)
}

proof fn one_is_next(here: Layout, low: Int, high: Int, entries: [Entry], from: Int, entry: Entry) {
  require are_next(here, low, high, entries, from, entry.position),
    here.spot(entry.position) == entry

  claim if low <= here.plan.group(entry.key) < high {
    are_next(here, low, high, entries + [entry], from, entry.position + 1)
  } else {
    are_next(here, low, high, entries, from, entry.position + 1)
  }
}

// ## Placing them

// Whether each bin has its entries from before `end`.
spec fn is_placed(here: Layout, low: Int, entries: [Entry], ends: [Size], end: Int) -> Bool {
  opaque
  start_of(here, low, ends.size) <= entries.size and every bin, stop in ends {
    start_of(here, low, bin) <= stop <= entries.size
      and entries[start_of(here, low, bin)..stop] == here.picked(low + bin, low + bin + 1, end)
  }
}

// A bin ends before any later one starts.
proof fn bins_are_apart(here: Layout, low: Int, bin: Int, later: Int, end: Int) {
  require 0 <= bin < later, 0 <= end <= here.size()

  claim start_of(here, low, bin) + here.picked(low + bin, low + bin + 1, end).size
    <= start_of(here, low, later)

  layout.picked_grows(here, low + bin, low + bin + 1, end, here.size())
  layout.picked_adds_up(here, low, low + bin, low + bin + 1, here.size())
  layout.picked_adds_up(here, low, low + bin + 1, low + later, here.size())
}

proof fn nothing_is_placed(here: Layout, low: Int, entries: [Entry], ends: [Size]) {
  require start_of(here, low, ends.size) <= entries.size,
    every bin, end in ends { end == start_of(here, low, bin) }

  claim is_placed(here, low, entries, ends, 0)

  prove every bin, end in ends { end <= entries.size } by {
    bins_are_apart(here, low, bin, ends.size, 0)
  }
}

proof fn gap_is_placed(here: Layout, low: Int, entries: [Entry], ends: [Size], from: Int, to: Int) {
  require 0 <= from,
    is_placed(here, low, entries, ends, from),
    is_gap(here, low, low + ends.size, from, to)

  claim is_placed(here, low, entries, ends, to)
}

proof fn one_is_placed(here: Layout, low: Int, entries: [Entry], ends: [Size], entry: Entry) {
  spec bin = here.plan.group(entry.key) - low

  require is_placed(here, low, entries, ends, entry.position),
    here.spot(entry.position) == entry,
    0 <= bin < ends.size,
    entries.size <= 1 << 48

  claim ends[bin] < entries.size
    and is_placed(
      here,
      low,
      entries.with_item_at(ends[bin], entry),
      ends.with_item_at(bin, ends[bin] + 1),
      entry.position + 1,
    )

  end = entry.position + 1
  bins_are_apart(here, low, bin, ends.size, end)
  next = entries.with_item_at(ends[bin], entry)
  prove every other, stop in ends {
    other == bin
      or next[start_of(here, low, other)..stop] == here.picked(low + other, low + other + 1, end)
  } by {
    if other < bin { bins_are_apart(here, low, other, bin, entry.position) }
    if other > bin { bins_are_apart(here, low, bin, other, end) }
  }
}

proof fn all_is_placed(here: Layout, low: Int, entries: [Entry], ends: [Size]) {
  require is_placed(here, low, entries, ends, here.size())

  claim are_bins(here, low, entries, ends)

  prove every bin, end in ends { end == start_of(here, low, bin + 1) } by {
    layout.picked_adds_up(here, low, low + bin, low + bin + 1, here.size())
  }
}
