// The passes over the samples that count their substrings, and build the sections.

part of substrings

// How finely the work is divided, which never changes an answer. Tests pass smaller sizes.
pub data Grain { section_bytes: Size = 1 << 18, bin_bytes: Size = 1 << 16 }
  where section_bytes > 0 and bin_bytes > 0

// Each section needs its own tallies of the frequent substrings.
const max_sections = 24

// The bins are filled in this many turns, since holding them all would take the most memory.
const turns = 4

// A section that's being counted. `rare` has all of its rare substrings, shared or not.
type Draft {
  samples: [[u8]],
  rare: Bits,

  // How many of those are in each bin.
  bin_sizes: List<u32>,

  // Those of the current turn, bin by bin, and where each bin ends.
  entries: List<Entry> = [],
  ends: List<Size> = [],

  hits: List<Hit> = [],
  frequent_repeats: List<Repeat> = [],
  rare_repeats: List<Repeat> = [],
}

// `reach` is the most substrings that a stretch can have.
pub fn count(
  samples: [[u8]],
  size: SubstringSize,
  reach: Size,
  grain: Grain,
) -> (Substrings, List<Section>) {
  keys = Keys.new(size)
  frequent = Frequent.choose(samples, keys)
  total = samples.sum(sample => sample.size)
  per_turn = max(total.ceil_div(grain.bin_bytes).ceil_div(turns), 1)
  var drafts =
    drafts_of(samples, max(total.ceil_div(max_sections), grain.section_bytes), turns * per_turn)
  worth = count_frequent(edit drafts, keys, frequent, reach)

  var rare_bins = List<Bin>(), rare_worth = List<u32>()
  for turn in 0..turns {
    count_rare(edit drafts, keys, turn, per_turn, reach, edit rare_bins, edit rare_worth)
  }

  var sections = List.filled(drafts.size, Section.empty())
  parallel.each_index(drafts.size, k => { sections[k] = drafts[k].finish(rare_worth) })
  covered = Bits.new(rare_worth.size)
  (Substrings { keys, frequent, worth, bins: rare_bins, covered }, sections)
}

fn drafts_of(samples: [[u8]], share: Size, bin_count: Size) -> List<Draft> {
  var drafts = List<Draft>(), from = 0, size = 0
  for index, sample in samples {
    size += sample.size
    if size < share and index + 1 < samples.size { continue }
    bin_sizes = List.filled(bin_count, u32(0))
    drafts.push(Draft { samples: samples[from..index + 1], rare: Bits.new(size), bin_sizes })
    (from, size) = (index + 1, 0)
  }

  drafts
}

// Returns the worth of each slot, and marks where the rare substrings are.
fn count_frequent(edit drafts: [Draft], keys: Keys, frequent: Frequent, reach: Size) -> List<u32> {
  slots = frequent.owners.size
  var counts = List.filled(drafts.size * slots, u32(0)), totals = List.filled(slots, u32(0))
  parallel.each_index(drafts.size, k => {
    drafts[k].count_frequent(keys, frequent, reach, edit counts.chunk(k, slots))
  })

  for section in counts.chunks(slots) {
    for slot, samples in section { totals[slot] += samples }
  }

  totals.map(samples => worth_of(samples))
}

simd fn Draft.count_frequent(
  edit self,
  keys: Keys,
  frequent: Frequent,
  reach: Size,
  edit counts: [u32],
) {
  var tallies = List.filled(frequent.owners.size, Tally {}), base: u32 = 0
  for sample in @samples {
    keys.each_in(sample, (at, key) => {
      (slot, position) = (frequent.slot_of(key), u32(base + at))
      if frequent.owners[slot] != key {
        @rare.add(position)
        @bin_sizes[bins.bin_of(key, @bin_sizes.size)] += 1
      } else if tallies[slot].add(position, base, reach) is some(repeat) {
        @frequent_repeats.push(repeat)
      }
    })

    base += u32(sample.size)
  }

  for slot, tally in tallies { counts[slot] = tally.samples }
}

// Adds one turn's bins, with the worth of their ids, and gives each draft its hits and repeats.
fn count_rare(
  edit drafts: [Draft],
  keys: Keys,
  turn: Size,
  per_turn: Size,
  reach: Size,
  edit rare_bins: List<Bin>,
  edit rare_worth: List<u32>,
) {
  drafts.parallel_each((_, edit draft) => draft.fill_bins(keys, turn))
  var counted = parallel.filled_by(
    per_turn,
    bin => bins.count(drafts.map(draft => draft.entries_in(bin)), reach),
  )
  for edit bin in counted {
    rare_bins.push(Bin { first_id: u32(rare_worth.size), keys: bin.keys.take() })
    rare_worth.extend(bin.worth)
  }

  drafts.parallel_each((section, edit draft) => {
    for index, bin in counted {
      first_id = rare_bins[turn * per_turn + index].first_id
      for (position, id) in bin.found[section].hits { draft.hits.push((position, first_id + id)) }
      draft.rare_repeats.extend(bin.found[section].repeats)
    }
  })
}

// Sets the entries to those of this turn's bins.
simd fn Draft.fill_bins(edit self, keys: Keys, turn: Size) {
  (total, per_turn) = (@bin_sizes.size, @bin_sizes.size / turns)
  blank = Entry { key: 0, position: 0, base: 0 }
  if turn == 0 {
    sizes = @bin_sizes.chunks(per_turn).map(part => part.sum(size => Int(size)))
    @entries = List.filled(sizes.max() else 0, blank)

    // The room that isn't needed is never touched, and so takes no memory.
    @hits.reserve_exact(sizes.sum())
  }

  // Each bin's end begins at its start.
  var end = 0, base: u32 = 0, wanted = [blank; 256]
  @ends = @bin_sizes.chunk(turn, per_turn).map(size => replace(edit end, end + size))
  for sample in @samples {
    for done in 0..sample.size by wanted.size {
      // Every entry is written, and one for another turn is overwritten, which saves a branch.
      var size = 0
      for first in done..min(done + wanted.size, sample.size) by row_size {
        var rare = @rare.members(base + first, sample.size - first)
        while rare.next() is some(at) {
          key = keys.at(sample, first + at)
          bin = bins.bin_of(key, total) - turn * per_turn
          wanted[size] = Entry { key, position: u32(base + first + at), base }
          size += Int((bin >= 0) & (bin < per_turn))
        }
      }

      for entry in wanted[..size] {
        edit next = @ends[bins.bin_of(entry.key, total) - turn * per_turn]
        @entries[next] = entry
        next += 1
      }
    }

    base += u32(sample.size)
  }
}

fn Draft.entries_in(self, bin: Size) -> [Entry] {
  @entries[(@ends.get(bin - 1) else 0)..@ends[bin]]
}

fn Section.empty() -> Section {
  Section {
    sample_count: 0,
    live: Bits.new(0),
    rare: Ranked.new(Bits.new(0)),
    occurrences: [],
    repeats: [],
  }
}

simd fn Draft.finish(edit self, rare_worth: [u32]) -> Section {
  live = @rare.inverted()
  var shared = replace(edit @rare, Bits.new(0)), occurrences = @hits.take()
  shared.clear()
  for (position, _) in occurrences { shared.add(position) }

  // The occurrences take the hits' place in memory.
  rare = Ranked.new(shared)
  var ids = List.filled(occurrences.size, u32(0))
  for (position, id) in occurrences { ids[rare.rank(position)] = id }
  for at, id in ids { occurrences[at] = (id, rare_worth[id]) }

  repeats = merged(@frequent_repeats.take(), @rare_repeats.take())
  Section { sample_count: @samples.size, live, rare, occurrences, repeats }
}

// Repetitive samples have a repeat at nearly every position, so the sorted ones aren't copied.
fn merged(take sorted: List<Repeat>, take others: List<Repeat>) -> List<Repeat> {
  var all = sorted, rest = others, unmoved = all.size
  rest.sort_by_int(repeat => repeat.position)
  all.extend(rest)
  for index, repeat in reverse rest {
    while unmoved > 0 and all[unmoved - 1].position > repeat.position {
      all[unmoved + index] = all[unmoved - 1]
      unmoved -= 1
    }

    all[unmoved + index] = repeat
  }

  all
}
