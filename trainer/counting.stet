// The passes over the samples that count their substrings, and build the sections.

part of substrings

// How finely the work is divided, which never changes an answer. Tests pass smaller sizes.
pub data Grain { section_bytes: Size = 1 << 18, bin_bytes: Size = 1 << 16, block_bytes: Size = 256 }
  where section_bytes > 0 and bin_bytes > 0 and block_bytes > 0

// Each section needs its own tallies of the frequent substrings.
const max_sections = 24

// The bins are filled in this many turns, since holding them all would take the most memory.
const turns = 4

// A turn's entries are collected this many positions at a time.
const wanted_size = 256

// A section that's being counted. `rare` has all of its rare substrings, shared or not.
type Draft {
  samples: [[u8]],
  plan: ProofOnly<Plan>,
  rare: Bits,

  // How many of those are in each bin.
  bin_sizes: List<u32>,

  // Those of the current turn, bin by bin, and where each bin ends.
  entries: List<Entry> = [],
  ends: List<Size> = [],

  hits: List<Hit> = [],
  frequent_repeats: List<Repeat> = [],
  rare_repeats: List<Repeat> = [],
}

// `reach` is the most substrings that a stretch can have.
pub fn count(
  samples: [[u8]],
  size: SubstringSize,
  reach: Size,
  grain: Grain,
) -> (Substrings, List<Section>) {
  proved require total_size(samples) < 1 << 32

  claim never panics
  claim terminates
  claim result.0.keys.size == size
    and result.0.plan.samples == samples
    and result.0.plan.reach == reach
  claim result.0.covered_keys == []
  claim all_samples(result.1.map(section => section.layout)) == samples
  claim every section in result.1 { result.0.fits(section) }

  keys = Keys.new(size)
  frequent = Frequent.choose(samples, keys)
  total = samples.sum(sample => sample.size)
  per_turn = max(total.ceil_div(grain.bin_bytes).ceil_div(turns), 1)
  bin_count = turns * per_turn
  spec plan = Plan { samples: samples.map(sample => copy sample), keys, frequent, bin_count, reach }
  prove plan.samples == samples
  share = max(total.ceil_div(max_sections), grain.section_bytes)
  var drafts = drafts_of(samples, share, bin_count, proof_only(plan))
  spec layouts = layouts_of(drafts)
  worth = count_frequent(edit drafts, keys, frequent, reach, proof_only(plan))

  var rare_bins = List<Bin>(), rare_worth = List<u32>()
  for turn in 0..turns {
    invariant drafts.size == layouts.size and rare_bins.size == turn * per_turn
    invariant are_bins_of(plan, rare_bins, rare_worth)
      and rare_worth.size <= entry_count(layouts, rare_bins.size)

    count_rare(
      edit drafts,
      keys,
      turn,
      per_turn,
      reach,
      edit rare_bins,
      edit rare_worth,
      proof_only(plan),
      proof_only(layouts),
    )
  }

  var sections = List.filled(drafts.size, Section.empty(proof_only(plan)))
  all_bins: ProofOnly<List<Bin>> = proof_only(rare_bins)
  parallel.each_index(drafts.size, k => { sections[k] = drafts[k].finish(rare_worth, all_bins) })

  covered = Bits.new(rare_worth.size)
  proof tables_are_ready(plan, worth, rare_bins, rare_worth, covered)
  counts = Substrings {
    keys,
    frequent,
    worth,
    bins: rare_bins,
    covered,
    plan: proof_only(plan),
    covered_keys: proof_only([]),
  }

  (counts, sections)
}

fn drafts_of(samples: [[u8]], share: Size, bin_count: Size, plan: ProofOnly<Plan>) -> List<Draft> {
  proved require share > 0
    and total_size(samples) <= max_sections * share
    and total_size(samples) < 1 << 32
  proved require bin_count == plan.bin_count and bin_count < 1 << 40

  claim never panics
  claim result.size <= max_sections + 1 and all_samples(layouts_of(result)) == samples
  claim every draft in result { draft.plan == plan and draft.is_blank() }

  var drafts = List<Draft>(), from = 0, size = 0
  for index, sample in samples {
    invariant 0 <= from <= index
      and size == total_size(samples[from..index])
      and (index < samples.size or from == index)
    invariant all_samples(layouts_of(drafts)) == samples[..from]
    invariant (drafts.size - Int(index == samples.size)) * share <= total_size(samples[..from])
    invariant every draft in drafts { draft.plan == plan and draft.is_blank() }

    prove total_size(samples[..from]) + total_size(samples[from..index + 1]) <= total_size(samples)
    size += sample.size
    if size < share and index + 1 < samples.size { continue }
    bin_sizes = List.filled(bin_count, u32(0))
    spec before = layouts_of(drafts)
    drafts.push(Draft { samples: samples[from..index + 1], plan, rare: Bits.new(size), bin_sizes })
    prove layouts_of(drafts)[..before.size] == before
    (from, size) = (index + 1, 0)
  }

  drafts
}

// Returns the worth of each slot, and marks where the rare substrings are.
fn count_frequent(
  edit drafts: [Draft],
  keys: Keys,
  frequent: Frequent,
  reach: Size,
  plan: ProofOnly<Plan>,
) -> List<u32> {
  spec layouts = layouts_of(old drafts)
  proved require plan.keys == keys
    and plan.frequent == frequent
    and plan.reach == reach
    and plan.bin_count > 0
  proved require drafts.size <= max_sections + 1 and total_size(all_samples(layouts)) < 1 << 32
  proved require every draft in drafts { draft.plan == plan and draft.is_blank() }

  claim never panics
  claim terminates
  claim every k, draft in drafts {
    draft.layout() == layouts[k] and draft.is_marked() and draft.has_found([])
  }

  claim result.size == frequent.owners.size
  claim every key: u64 {
    if frequent.owns(key) {
      result[frequent.slot_of(key)] == first_worth(keys, all_samples(layouts), key)
    }
  }

  slots = frequent.owners.size
  var counts = List.filled(drafts.size * slots, u32(0)), totals = List.filled(slots, u32(0))
  parallel.each_index(drafts.size, k => {
    invariant every at in k..drafts.size { identical(drafts[at], (old drafts)[at]) }
    invariant every at in 0..k {
      drafts[at].layout() == layouts[at] and drafts[at].is_marked() and drafts[at].has_found([])
    }

    invariant every at in 0..k {
      counts[at * slots..(at + 1) * slots] == slot_counts(layouts[at])
    }

    drafts[k].count_frequent(keys, frequent, reach, edit counts.chunk(k, slots))
  })

  for k in 0..drafts.size {
    invariant totals.size == slots
    invariant every slot, total in totals {
      total == slot_total(all_samples(layouts[..k]), plan, slot)
    }

    proof layout.section_is_part(layouts, k)
    prove counts.chunk(k, slots) == slot_counts(layouts[k])
    for slot, samples in counts.chunk(k, slots) {
      invariant totals.size == slots
      invariant every at, total in totals {
        total == slot_total(all_samples(layouts[..k + Int(at < slot)]), plan, at)
      }

      proof slot_total_adds_up(all_samples(layouts[..k]), layouts[k], slot)
      totals[slot] += samples
    }
  }

  totals.map(samples => worth_of(samples))
}

simd fn Draft.count_frequent(
  edit self,
  keys: Keys,
  frequent: Frequent,
  reach: Size,
  edit counts: [u32],
) {
  spec here = (old self).layout()
  proved require @plan.keys == keys
    and @plan.frequent == frequent
    and @plan.reach == reach
    and @plan.bin_count > 0
  proved require @is_blank() and counts.size == frequent.owners.size

  claim never panics
  claim terminates
  claim @layout() == here and @is_marked() and @has_found([])
  claim counts == slot_counts(here)

  var tallies = List.filled(frequent.owners.size, Tally {}), base: u32 = 0
  proof nothing_is_marked(self, tallies)
  for index, sample in @samples {
    invariant base == total_size(here.samples[..index])
      and is_marking(here, @rare, @bin_sizes, @frequent_repeats, tallies, base)

    proof layout.spots_of_sample(here, index)
    keys.each_in(sample, (at, key) => {
      invariant is_marking(here, @rare, @bin_sizes, @frequent_repeats, tallies, base + at)

      (slot, position) = (frequent.slot_of(key), u32(base + at))
      prove here.spot(position) == Entry { key, position, base }
      spec (rare, bin_sizes, repeats, before) = (@rare, @bin_sizes, @frequent_repeats, tallies)
      proof before_marking(here, rare, bin_sizes, repeats, before, position, key)
      if frequent.owners[slot] != key {
        @rare.add(position)
        @bin_sizes[bins.bin_of(key, @bin_sizes.size)] += 1
        proof rare_is_marked(
          here, rare, bin_sizes, repeats, tallies, position, key, @rare, @bin_sizes,
        )
      } else {
        if tallies[slot].add(position, base, reach) is some(repeat) {
          @frequent_repeats.push(repeat)
        }

        proof frequent_is_marked(
          here, rare, bin_sizes, repeats, before, position, key, @frequent_repeats, tallies,
        )
      }
    })

    proof gap_is_marked(
      here,
      @rare,
      @bin_sizes,
      @frequent_repeats,
      tallies,
      base + keys.count_in(sample),
      base + sample.size,
    )
    base += u32(sample.size)
  }

  proof all_is_marked(here, @rare, @bin_sizes, @frequent_repeats, tallies)
  for slot, tally in tallies {
    invariant every at in 0..slot { counts[at] == tallies[at].samples }

    counts[slot] = tally.samples
  }
}

// Adds one turn's bins, with the worth of their ids, and gives each draft its hits and repeats.
fn count_rare(
  edit drafts: [Draft],
  keys: Keys,
  turn: Size,
  per_turn: Size,
  reach: Size,
  edit rare_bins: List<Bin>,
  edit rare_worth: List<u32>,
  plan: ProofOnly<Plan>,
  layouts: ProofOnly<List<Layout>>,
) {
  proved require plan.keys == keys
    and plan.reach == reach
    and plan.bin_count == turns * per_turn
    and per_turn > 0
  proved require are_sections_of(plan, layouts) and drafts.size == layouts.size
  proved require turn < turns and rare_bins.size == turn * per_turn
  proved require are_bins_of(plan, rare_bins, rare_worth)
    and rare_worth.size <= entry_count(layouts, rare_bins.size)
  proved require every k, draft in drafts {
    draft.layout() == layouts[k] and draft.is_ready(turn, rare_bins)
  }

  claim never panics
  claim terminates
  claim rare_bins.size == old rare_bins.size + per_turn
  claim are_bins_of(plan, rare_bins, rare_worth)
    and rare_worth.size <= entry_count(layouts, rare_bins.size)
  claim every k, draft in drafts {
    draft.layout() == layouts[k] and draft.is_ready(turn + 1, rare_bins)
  }

  low: ProofOnly<Int> = proof_only(rare_bins.size)
  drafts.parallel_each((k, edit draft) => {
    invariant every at in 0..k {
      drafts[at].layout() == layouts[at]
        and drafts[at].is_ready(turn + 1, rare_bins)
        and drafts[at].has_bins(turn)
    }

    draft.fill_bins(keys, turn)
  })

  prove every k, draft in drafts {
    draft.ends.size == per_turn and are_bins(layouts[k], low, draft.entries, draft.ends)
  }

  var counted =
    parallel.filled_by(per_turn, bin => count_bin(drafts, bin, reach, plan, layouts, low))
  spec counts = counted
  for index in 0..per_turn {
    invariant counted.size == per_turn
      and rare_bins.size == low + index
      and rare_bins[..low] == old rare_bins
    invariant are_bins_of(plan, rare_bins, rare_worth)
      and rare_worth.size <= entry_count(layouts, low + index)

    rare_bins.push(Bin { first_id: u32(rare_worth.size), keys: counted[index].keys.take() })
    rare_worth.extend(counted[index].worth)
  }

  prove every k in 0..drafts.size {
    every index, bin in counted {
      bin.found.size == drafts.size
        and is_found_in(bin.found[k], layouts[k], rare_bins[low + index], low + index)
    }
  } by {
    found_is_in_bin(plan, layouts, rare_bins, rare_worth, counts[index], low + index, k)
  }

  // These steps say where each draft starts from, which makes the proof much quicker.
  spec filled = drafts
  prove rare_bins[..rare_bins.size - counted.size] == old rare_bins
  prove every k, draft in filled {
    draft.has_found(old rare_bins) and draft.layout() == layouts[k]
  }

  drafts.parallel_each((section, edit draft) => {
    invariant every at in section..drafts.size { identical(drafts[at], filled[at]) }
    invariant every at in 0..section {
      drafts[at].layout() == layouts[at] and drafts[at].is_ready(turn + 1, rare_bins)
    }

    // This pass's draft hasn't been touched yet.
    prove identical(draft, filled[section])
    draft.add_found(section, counted, rare_bins)
  })
}

fn count_bin(
  drafts: [Draft],
  bin: Size,
  reach: Size,
  plan: ProofOnly<Plan>,
  layouts: ProofOnly<List<Layout>>,
  low: ProofOnly<Int>,
) -> Counted {
  proved require plan.reach == reach
    and are_sections_of(plan, layouts)
    and drafts.size == layouts.size
    and 0 <= low
  proved require every k, draft in drafts {
    bin < draft.ends.size and are_bins(layouts[k], low, draft.entries, draft.ends)
  }

  claim never panics
  claim terminates
  claim is_count_of(result, plan, layouts, low + bin)

  prove every k, draft in drafts { draft.entries_in(bin) == layouts[k].bin(low + bin) }

  sections = drafts.map(draft => draft.entries_in(bin))
  proof entries_add_up(layouts, sections, low + bin)
  prove every k, entries in sections { bins.is_in_order(entries) } by {
    layout.picked_is_in_order(layouts[k], low + bin, low + bin + 1, layouts[k].size())
  }

  counted = bins.count(sections, reach)
  proof bin_is_counted(plan, layouts, sections, low + bin, counted)
  counted
}

// Adds what was found in this section for the last few bins.
inline fn Draft.add_found(edit self, section: Size, counted: [Counted], rare_bins: [Bin]) {
  spec here = (old self).layout()
  spec first = rare_bins.size - counted.size
  proved require first >= 0 and @has_found(rare_bins[..first])
  proved require every index, bin in counted {
    section < bin.found.size
      and is_found_in(bin.found[section], here, rare_bins[first + index], first + index)
  }

  claim never panics
  claim @has_found(rare_bins)
    and identical(self, Draft { ..old self, hits: @hits, rare_repeats: @rare_repeats })

  low = rare_bins.size - counted.size
  for index, bin in counted {
    first_id = rare_bins[low + index].first_id
    hits = bin.found[section].hits
    spec before = @hits
    prove is_found_in(bin.found[section], here, rare_bins[low + index], low + index)
    for at, (position, id) in hits {
      invariant @hits == before + with_ids(hits[..at], first_id)

      @hits.push((position, first_id + id))
    }

    @rare_repeats.extend(bin.found[section].repeats)
  }
}

// Sets the entries to those of this turn's bins.
simd fn Draft.fill_bins(edit self, keys: Keys, turn: Size) {
  spec here = (old self).layout()
  proved require @plan.keys == keys and @plan.bin_count % turns == 0 and @is_marked()
  proved require turn < turns and (turn == 0 or has_room(here, @entries.size))

  claim never panics
  claim terminates
  claim @layout() == here and @is_marked() and has_room(here, @entries.size) and @has_bins(turn)
  claim @hits == old @hits and @rare_repeats == old @rare_repeats

  per_turn = @bin_sizes.size / turns
  low = turn * per_turn
  blank = Entry { key: 0, position: 0, base: 0 }
  proof sizes_add_up(here, @rare, @bin_sizes, @frequent_repeats)
  if turn == 0 {
    sizes = List.filled_by(turns, part => @bin_sizes.chunk(part, per_turn).sum(size => Int(size)))
    prove every part in 0..turns { sizes[part] == turn_size(here, part) } by { cases part }
    @entries = List.filled(sizes.max() else 0, blank)

    // The room that isn't needed is never touched, and so takes no memory.
    @hits.reserve_exact(sizes.sum())
  }

  // Each bin's end begins at its start.
  prove has_room(here, @entries.size)
      and low + per_turn <= @bin_sizes.size
      and start_of(here, low, per_turn) <= @entries.size by {
    cases turn
  }

  @ends = starts_of(@bin_sizes[low..low + per_turn])
  prove every bin in 0..per_turn { @ends[bin] == start_of(here, low, bin) } by {
    prove @bin_sizes[low..low + per_turn][..bin] == @bin_sizes[low..low + bin]
  }

  proof nothing_is_placed(here, low, @entries, @ends)

  var base: u32 = 0, wanted = [blank; wanted_size]
  spec room = @entries.size
  for index, sample in @samples {
    invariant base == total_size(here.samples[..index])
      and @ends.size == per_turn
      and @entries.size == room
    invariant is_placed(here, low, @entries, @ends, base)

    proof layout.spots_of_sample(here, index)
    for batch in 0..sample.size.ceil_div(wanted_size) {
      invariant @ends.size == per_turn and @entries.size == room
      invariant is_placed(here, low, @entries, @ends, base + min(batch * wanted_size, sample.size))

      done = batch * wanted_size
      size = @collect(keys, sample, base, done, low, per_turn, edit wanted)
      place(
        wanted[..size],
        @bin_sizes.size,
        low,
        edit @entries,
        edit @ends,
        proof_only(here),
        proof_only(base + done),
        proof_only(base + min(done + wanted_size, sample.size)),
      )
    }

    base += u32(sample.size)
  }

  proof all_is_placed(here, low, @entries, @ends)
}

inline fn starts_of(sizes: [u32]) -> List<Size> {
  proved require sizes.sum(size => Int(size)) < 1 << 32

  claim never panics
  claim result.size == sizes.size
  claim every at, start in result { start == sizes[..at].sum(size => Int(size)) }

  var starts = List<Size>(), start = 0
  for at, size in sizes {
    invariant starts.size == at and start == sizes[..at].sum(one => Int(one))

    starts.push(start)
    start += size
  }

  starts
}

// Collects the entries of `count` bins from the next positions of a sample, and returns how many.
// Every entry is written, and one for another bin is overwritten, which saves a branch.
inline fn Draft.collect(
  self,
  keys: Keys,
  sample: [u8],
  base: u32,
  done: Size,
  low: Size,
  count: Size,
  edit wanted: [Entry; wanted_size],
) -> Size {
  spec here = @layout()
  proved require @plan.keys == keys and @is_marked() and here.has_sample(sample, base)
  proved require done < sample.size and low + count <= @plan.bin_count

  claim never panics
  claim terminates
  claim result <= wanted_size
    and are_next(
      here,
      low,
      low + count,
      wanted[..result],
      base + done,
      base + min(done + wanted_size, sample.size),
    )

  var size = 0
  end = min(done + wanted_size, sample.size)
  proof none_are_next(here, low, low + count, base + done)
  prove every at in 0..@rare.size() {
    @rare.holds(at) == here.is_in(at, 0, here.plan.bin_count)
  } by {
    unfold has_marks
  }

  for row in 0..(end - done).ceil_div(row_size) {
    invariant 0 <= size <= row * row_size
    invariant are_next(
      here,
      low,
      low + count,
      wanted[..size],
      base + done,
      base + min(done + row * row_size, end),
    )

    first = done + row * row_size
    var rare = @rare.members(base + first, sample.size - first)
    spec members = rare.row
    loop {
      invariant rare.row == members
        and 0 <= size <= row * row_size + rare.from
        and first + rare.from <= end
      invariant are_next(
        here,
        low,
        low + count,
        wanted[..size],
        base + done,
        base + first + rare.from,
      )

      spec left = row_size - rare.from

      decreases left

      spec (from, before) = (base + first + rare.from, wanted[..size])
      at = rare.next() else {
        prove every position in from..base + min(first + row_size, end) {
          not here.is_in(position, low, low + count)
        } by {
          prove not has_bit(members, position - base - first)
        }

        proof gap_is_next(
          here,
          low,
          low + count,
          before,
          base + done,
          from,
          base + min(first + row_size, end),
        )
        break
      }

      prove every position in from..base + first + at {
        not here.is_in(position, low, low + count)
      } by {
        prove not has_bit(members, position - base - first)
      }

      proof gap_is_next(here, low, low + count, before, base + done, from, base + first + at)
      prove here.is_in(base + first + at, 0, here.plan.bin_count)
      key = keys.at(sample, first + at)
      bin = bins.bin_of(key, @bin_sizes.size) - low
      wanted[size] = Entry { key, position: u32(base + first + at), base }
      prove here.spot(base + first + at) == wanted[size]
      proof one_is_next(here, low, low + count, before, base + done, wanted[size])
      prove wanted[..size] == before and wanted[..size + 1] == before + [wanted[size]]
      size += Int((bin >= 0) & (bin < count))
    }
  }

  size
}

// Adds each entry at the end of its bin. The first of the bins is `low`.
inline fn place(
  wanted: [Entry],
  bin_count: Size,
  low: Size,
  edit entries: [Entry],
  edit ends: [Size],
  here: ProofOnly<Layout>,
  from: ProofOnly<Int>,
  to: ProofOnly<Int>,
) {
  proved require bin_count == here.plan.bin_count > 0 and 0 <= from and to <= here.size()
  proved require is_placed(here, low, entries, ends, from)
    and are_next(here, low, low + ends.size, wanted, from, to)

  claim never panics
  claim is_placed(here, low, entries, ends, to)

  for index, entry in wanted {
    proof gap_is_placed(here, low, entries, ends, after(wanted[..index], from), entry.position)
    proof one_is_placed(here, low, entries, ends, entry)
    edit next = ends[bins.bin_of(entry.key, bin_count) - low]
    entries[next] = entry
    next += 1
  }

  proof gap_is_placed(here, low, entries, ends, after(wanted, from), to)
}

fn Draft.entries_in(self, bin: Size) -> [Entry] {
  @entries[(@ends.get(bin - 1) else 0)..@ends[bin]]
}

fn Section.empty(plan: ProofOnly<Plan>) -> Section {
  spec here = Layout { plan, samples: [] }
  Section {
    sample_count: 0,
    live: Bits.new(0),
    rare: ranked([], Bits.new(0)),
    occurrences: [],
    repeats: [],
    layout: proof_only(here),
  }
}

simd fn Draft.finish(edit self, rare_worth: [u32], rare_bins: ProofOnly<List<Bin>>) -> Section {
  spec here = (old self).layout()
  proved require @is_marked() and @has_found(rare_bins)
  proved require rare_bins.size == @plan.bin_count and are_bins_of(@plan, rare_bins, rare_worth)

  claim never panics
  claim terminates
  claim result.layout == here and result.has_tables(rare_bins, [])

  proof hits_are_right(here, rare_bins, rare_worth, rare_bins.size)
  proof repeats_are_right(here, rare_bins.size)
  proof layout.picked_repeats(here, -1, 0, here.size())
  prove @frequent_repeats == repeats_in(here.picked(-1, 0, here.size()), here.plan.reach)

  live = @rare.inverted()
  prove has_live(here, [], live)

  // The occurrences take the hits' place in memory.
  var occurrences = @hits.take()
  spec hits = occurrences
  rare = ranked(occurrences, replace(edit @rare, Bits.new(0)))
  ids = ids_in_order(occurrences, rare, rare_worth.size)
  for at, id in ids { occurrences[at] = (id, rare_worth[id]) }

  proof occurrences_are_right(here, rare_bins, rare_worth, hits, rare.bits, occurrences)
  repeats = merged(@frequent_repeats.take(), @rare_repeats.take())
  prove are_all_repeats(here, repeats) by { unfold are_all_repeats }
  Section {
    sample_count: @samples.size,
    live,
    rare,
    occurrences,
    repeats,
    layout: proof_only(here),
  }
}

// Returns the set of the hits' positions, in the memory of `spare`.
inline fn ranked(hits: [Hit], take spare: Bits) -> Ranked {
  proved require hits.size < 1 << 32 and every hit in hits { hit.0 < spare.size() }

  claim never panics
  claim result.bits.size() == spare.size()
    and result.bits.count_below(result.bits.size()) <= hits.size
  claim every at in 0..result.bits.size() { result.bits.holds(at) == hits.any(hit => hit.0 == at) }

  spec size = spare.size()
  var shared = spare
  shared.clear()
  for index, (position, _) in hits {
    invariant shared.size() == size and shared.count_below(size) <= index

    spec before = shared
    shared.add(position)
    proof bits.count_after_adding(before, shared, position, size)
  }

  Ranked.new(shared)
}

// Returns the hits' ids, which are all below `id_count`, in order of position.
inline fn ids_in_order(hits: [Hit], rare: Ranked, id_count: Size) -> List<u32> {
  proved require rare.bits.count_below(rare.bits.size()) <= hits.size < 1 << 32
  proved require every hit in hits {
    hit.0 < rare.bits.size() and rare.bits.holds(hit.0) and hit.1 < id_count
  }

  proved require every a in hits {
    every b in hits { a.0 != b.0 or a.1 == b.1 }
  }

  claim never panics
  claim result.size == hits.size and every id in result { id < id_count }
  claim every hit in hits { result.get(rare.bits.count_below(hit.0)) == hit.1 }

  var ids = List.filled(hits.size, u32(0))
  for index, (position, id) in hits {
    invariant every hit in hits[..index] { ids.get(rare.bits.count_below(hit.0)) == hit.1 }

    proof bits.count_between(rare.bits, position, rare.bits.size())
    prove every hit in hits {
      hit.0 == position or rare.bits.count_below(hit.0) != rare.bits.count_below(position)
    } by {
      bits.count_between(rare.bits, min(hit.0, position), max(hit.0, position))
    }

    ids[rare.rank(position)] = id
  }

  ids
}

// Repetitive samples have a repeat at nearly every position, so the sorted ones aren't copied.
fn merged(take sorted: List<Repeat>, take others: List<Repeat>) -> List<Repeat> {
  proved require are_rising(sorted) and are_apart(others)
  proved require every a in sorted {
    every b in others { a.position != b.position }
  }

  claim never panics
  claim terminates
  claim are_rising(result)
  claim every repeat: Repeat {
    result.has(repeat) == (sorted.has(repeat) or others.has(repeat))
  }

  spec (first, second) = (sorted, others)
  var all = sorted, rest = others, unmoved = all.size
  rest.sort_by_int(repeat => repeat.position)
  prove are_rising(rest)

  all.extend(rest)
  for index, repeat in reverse rest {
    invariant 0 <= unmoved <= first.size
      and all.size == first.size + rest.size
      and all[..unmoved] == first[..unmoved]
    invariant is_merged(first, rest, unmoved, index, all[unmoved + index..])

    while unmoved > 0 and all[unmoved - 1].position > repeat.position {
      invariant 0 <= unmoved <= first.size
        and all.size == first.size + rest.size
        and all[..unmoved] == first[..unmoved]
      invariant is_merged(first, rest, unmoved, index + 1, all[unmoved + index + 1..])

      spec tail = all[unmoved + index + 1..]
      proof one_is_merged(first, rest, unmoved, index + 1, tail)
      all[unmoved + index] = all[unmoved - 1]
      unmoved -= 1
    }

    all[unmoved + index] = repeat
  }

  all
}
