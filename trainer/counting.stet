// Counts the samples' substrings, and builds the sections.
//
// `count` divides the samples into drafts, one for each section, and takes them through four
// stages. Each stage uses every core, and has its own file in counting/:
//
//   frequent   tallies the frequent substrings, and marks the positions of the rare ones
//   filling    sorts the marked positions into bins, by their keys
//   rare       counts each bin across all the drafts, and tells each where its shared ones are
//   finishing  puts what a draft was told in order of position, which makes it a section
//
// The middle two are repeated in turns, each time for some of the bins.

part of substrings

// How finely the work is divided, which never changes an answer. Tests pass smaller sizes.
pub data Grain { section_bytes: Size = 1 << 18, bin_bytes: Size = 1 << 16, block_bytes: Size = 256 }
  where section_bytes > 0 and bin_bytes > 0 and block_bytes > 0

// Each section needs its own tallies of the frequent substrings.
const max_sections = 24

// The bins are filled in this many turns, since holding them all would take the most memory.
const turns = 4

// A section that's being counted. `rare` has all of its rare substrings, shared or not.
type Draft {
  samples: [[u8]],
  plan: ProofOnly<Plan>,
  rare: Bits,

  // How many of those are in each bin.
  bin_sizes: List<u32>,

  // Those of the current turn, bin by bin, and where each bin ends.
  entries: List<Entry> = [],
  ends: List<Size> = [],

  // The shared rare substrings that have been found so far, bin by bin.
  hits: List<Hit> = [],

  frequent_repeats: List<Repeat> = [],
  rare_repeats: List<Repeat> = [],
}

// `reach` is the most substrings that a stretch can have.
pub fn count(
  samples: [[u8]],
  size: SubstringSize,
  reach: Size,
  grain: Grain,
) -> (Substrings, List<Section>) {
  proved require total_size(samples) < 1 << 32

  claim never panics
  claim terminates
  claim result.0.keys.size == size
    and result.0.plan.samples == samples
    and result.0.plan.reach == reach
  claim result.0.covered_keys == []
  claim all_samples(result.1.map(section => section.layout)) == samples
  claim every section in result.1 { result.0.fits(section) }

  keys = Keys.new(size)
  frequent = Frequent.choose(samples, keys)
  total = samples.sum(sample => sample.size)
  per_turn = max(total.ceil_div(grain.bin_bytes).ceil_div(turns), 1)
  bin_count = turns * per_turn
  spec plan = Plan { samples: samples.map(sample => copy sample), keys, frequent, bin_count, reach }
  prove plan.samples == samples
  share = max(total.ceil_div(max_sections), grain.section_bytes)
  var drafts = drafts_of(samples, share, bin_count, proof_only(plan))
  spec layouts = layouts_of(drafts)
  worth = count_frequent(edit drafts, keys, frequent, reach, proof_only(plan))

  var rare_bins = List<Bin>(), rare_worth = List<u32>()
  for turn in 0..turns {
    invariant drafts.size == layouts.size and rare_bins.size == turn * per_turn
    invariant are_bins_of(plan, rare_bins, rare_worth)
      and rare_worth.size <= entry_count(layouts, rare_bins.size)

    count_rare(
      edit drafts,
      keys,
      turn,
      per_turn,
      reach,
      edit rare_bins,
      edit rare_worth,
      proof_only(plan),
      proof_only(layouts),
    )
  }

  var sections = List.filled(drafts.size, Section.empty(proof_only(plan)))
  all_bins: ProofOnly<List<Bin>> = proof_only(rare_bins)
  parallel.each_index(drafts.size, k => { sections[k] = drafts[k].finish(rare_worth, all_bins) })

  covered = Bits.new(rare_worth.size)
  proof tables_are_ready(plan, worth, rare_bins, rare_worth, covered)
  counts = Substrings {
    keys,
    frequent,
    worth,
    bins: rare_bins,
    covered,
    plan: proof_only(plan),
    covered_keys: proof_only([]),
  }

  (counts, sections)
}

fn drafts_of(samples: [[u8]], share: Size, bin_count: Size, plan: ProofOnly<Plan>) -> List<Draft> {
  proved require share > 0
    and total_size(samples) <= max_sections * share
    and total_size(samples) < 1 << 32
  proved require bin_count == plan.bin_count and bin_count < 1 << 40

  claim never panics
  claim result.size <= max_sections + 1 and all_samples(layouts_of(result)) == samples
  claim every draft in result { draft.plan == plan and draft.is_blank() }

  var drafts = List<Draft>(), from = 0, size = 0
  for index, sample in samples {
    invariant 0 <= from <= index
      and size == total_size(samples[from..index])
      and (index < samples.size or from == index)
    invariant all_samples(layouts_of(drafts)) == samples[..from]
    invariant (drafts.size - Int(index == samples.size)) * share <= total_size(samples[..from])
    invariant every draft in drafts { draft.plan == plan and draft.is_blank() }

    prove total_size(samples[..from]) + total_size(samples[from..index + 1]) <= total_size(samples)
    size += sample.size
    if size < share and index + 1 < samples.size { continue }
    bin_sizes = List.filled(bin_count, u32(0))
    spec before = layouts_of(drafts)
    drafts.push(Draft { samples: samples[from..index + 1], plan, rare: Bits.new(size), bin_sizes })
    prove layouts_of(drafts)[..before.size] == before
    (from, size) = (index + 1, 0)
  }

  drafts
}
