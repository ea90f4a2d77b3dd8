// The passes over the samples that count their substrings, and build the sections.

part of substrings

// How finely the work is divided, which never changes an answer. Tests pass smaller sizes.
pub data Grain { section_bytes: Size = 1 << 18, bin_entries: Size = 1 << 14 }
  where section_bytes > 0 and bin_entries > 0

// Each section needs its own tallies of the frequent substrings.
const max_sections = 24

// The bins are filled in this many turns, since holding them all would take the most memory.
const turns = 4

// A section that's being counted. `rare` has all of its rare substrings, shared or not.
type Draft {
  samples: [[u8]],
  rare: Bits,
  rare_count: Size = 0,
  hits: List<Hit> = [],
  frequent_repeats: List<Repeat> = [],
  rare_repeats: List<Repeat> = [],
}

// `reach` is the most substrings that a stretch can have.
pub fn count(
  samples: [[u8]],
  size: SubstringSize,
  reach: Size,
  grain: Grain,
) -> (Substrings, List<Section>) {
  keys = Keys.new(size)
  frequent = Frequent.choose(samples, keys)
  var drafts = drafts_of(samples, grain)
  worth = count_frequent(edit drafts, keys, frequent, reach)

  per_turn = max(drafts.sum(draft => draft.rare_count).ceil_div(grain.bin_entries * turns), 1)
  var rare_bins = List<Bin>(), rare_worth = List<u32>()
  for turn in 0..turns {
    range = BinRange { first: turn * per_turn, size: per_turn, total: turns * per_turn }
    count_rare(edit drafts, keys, range, reach, edit rare_bins, edit rare_worth)
  }

  var sections = List.filled(drafts.size, Section.empty())
  parallel.each_index(drafts.size, k => { sections[k] = drafts[k].finish(rare_worth) })
  covered = Bits.new(rare_worth.size)
  (Substrings { keys, frequent, worth, bins: rare_bins, covered }, sections)
}

fn drafts_of(samples: [[u8]], grain: Grain) -> List<Draft> {
  share = max(samples.sum(sample => sample.size).ceil_div(max_sections), grain.section_bytes)
  var drafts = List<Draft>(), from = 0, size = 0
  for index, sample in samples {
    size += sample.size
    if size < share and index + 1 < samples.size { continue }
    drafts.push(Draft { samples: samples[from..index + 1], rare: Bits.new(size) })
    (from, size) = (index + 1, 0)
  }

  drafts
}

// Returns the worth of each slot, and marks where the rare substrings are.
fn count_frequent(edit drafts: [Draft], keys: Keys, frequent: Frequent, reach: Size) -> List<u32> {
  var counts = List.filled(drafts.size, List<u32>())
  parallel.each_index(drafts.size, k => {
    counts[k] = drafts[k].count_frequent(keys, frequent, reach)
  })

  var totals = List.filled(frequent.owners.size, u32(0))
  for section in counts {
    for slot, samples in section { totals[slot] += samples }
  }

  totals.map(samples => worth_of(samples))
}

simd fn Draft.count_frequent(edit self, keys: Keys, frequent: Frequent, reach: Size) -> List<u32> {
  var tallies = List.filled(frequent.owners.size, Tally {}), base: u32 = 0
  for sample in @samples {
    keys.each_in(sample, (at, key) => {
      (slot, position) = (frequent.slot_of(key), u32(base + at))
      if frequent.owners[slot] != key {
        @rare.add(position)
      } else if tallies[slot].add(position, base, reach) is some(repeat) {
        @frequent_repeats.push(repeat)
      }
    })

    base += u32(sample.size)
  }

  // The room that isn't needed is never touched, and so takes no memory.
  @rare_count = @rare.count()
  @hits.reserve_exact(@rare_count)
  tallies.map(tally => tally.samples)
}

// The bins that one turn counts, out of `total`.
data BinRange { first: Size, size: Size, total: Size }

// Adds the range's bins, with the worth of their ids, and gives each draft its hits and repeats.
fn count_rare(
  edit drafts: [Draft],
  keys: Keys,
  range: BinRange,
  reach: Size,
  edit rare_bins: List<Bin>,
  edit rare_worth: List<u32>,
) {
  entries = parallel.map(drafts, draft => draft.entries(keys, range))
  var counted = parallel.filled_by(
    range.size,
    bin => bins.count(entries.map(section => section[bin][..]), reach),
  )
  for edit bin in counted {
    rare_bins.push(Bin { first_id: u32(rare_worth.size), keys: bin.keys.take() })
    rare_worth.extend(bin.worth)
  }

  drafts.parallel_each((section, edit draft) => {
    for index, bin in counted {
      first_id = rare_bins[range.first + index].first_id
      for hit in bin.found[section].hits { draft.hits.push(Hit { ..hit, id: first_id + hit.id }) }
      draft.rare_repeats.extend(bin.found[section].repeats)
    }
  })
}

// Returns this section's entries for each bin of the range.
simd fn Draft.entries(self, keys: Keys, range: BinRange) -> List<List<Entry>> {
  var entries = List.filled(range.size, List<Entry>()), base: u32 = 0
  var wanted = [Entry { key: 0, position: 0, base: 0 }; 256]
  for edit bin in entries { bin.reserve_exact(@rare_count / range.total) }
  for sample in @samples {
    for done in 0..sample.size by wanted.size {
      // Every entry is written, and one for another turn is overwritten, which saves a branch.
      var size = 0
      @rare.each_in(base + done, min(sample.size - done, wanted.size), at => {
        key = keys.at(sample, done + at)
        bin = bins.bin_of(key, range.total) - range.first
        wanted[size] = Entry { key, position: u32(base + done + at), base }
        size += Int((bin >= 0) & (bin < range.size))
      })

      for entry in wanted[..size] {
        entries[bins.bin_of(entry.key, range.total) - range.first].push(entry)
      }
    }

    base += u32(sample.size)
  }

  entries
}

fn Section.empty() -> Section {
  Section {
    sample_count: 0,
    live: Bits.new(0),
    rare: Ranked.new(Bits.new(0)),
    occurrences: [],
    repeats: [],
  }
}

simd fn Draft.finish(edit self, rare_worth: [u32]) -> Section {
  live = @rare.inverted()
  hits = @hits.take()
  var shared = replace(edit @rare, Bits.new(0))
  shared.clear()
  for hit in hits { shared.add(hit.position) }

  rare = Ranked.new(shared)
  var occurrences = List.filled(hits.size, Rare { id: 0, worth: 0 })
  for hit in hits {
    occurrences[rare.rank(hit.position)] = Rare { id: hit.id, worth: rare_worth[hit.id] }
  }

  repeats = merged(@frequent_repeats.take(), @rare_repeats.take())
  Section { sample_count: @samples.size, live, rare, occurrences, repeats }
}

// Repetitive samples have a repeat at nearly every position, so the sorted ones aren't copied.
fn merged(take sorted: List<Repeat>, take others: List<Repeat>) -> List<Repeat> {
  var all = sorted, rest = others, unmoved = all.size
  rest.sort_by_int(repeat => repeat.position)
  all.extend(rest)
  for index, repeat in reverse rest {
    while unmoved > 0 and all[unmoved - 1].position > repeat.position {
      all[unmoved + index] = all[unmoved - 1]
      unmoved -= 1
    }

    all[unmoved + index] = repeat
  }

  all
}
