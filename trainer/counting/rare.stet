// The third stage of counting: counts the bins that a turn has filled, and gives each shared
// substring an id.

part of substrings

// Adds one turn's bins, with the worth of their ids, and gives each draft its hits and repeats.
fn count_rare(
  edit drafts: [Draft],
  keys: Keys,
  turn: Size,
  per_turn: Size,
  reach: Size,
  edit rare_bins: List<Bin>,
  edit rare_worth: List<u32>,
  plan: ProofOnly<Plan>,
  layouts: ProofOnly<List<Layout>>,
) {
  proved require plan.keys == keys
    and plan.reach == reach
    and plan.bin_count == turns * per_turn
    and per_turn > 0
  proved require are_sections_of(plan, layouts) and drafts.size == layouts.size
  proved require turn < turns and rare_bins.size == turn * per_turn
  proved require are_bins_of(plan, rare_bins, rare_worth)
    and rare_worth.size <= entry_count(layouts, rare_bins.size)
  proved require every k, draft in drafts {
    draft.layout() == layouts[k] and draft.is_ready(turn, rare_bins)
  }

  claim never panics
  claim terminates
  claim rare_bins.size == old rare_bins.size + per_turn
  claim are_bins_of(plan, rare_bins, rare_worth)
    and rare_worth.size <= entry_count(layouts, rare_bins.size)
  claim every k, draft in drafts {
    draft.layout() == layouts[k] and draft.is_ready(turn + 1, rare_bins)
  }

  low: ProofOnly<Int> = proof_only(rare_bins.size)
  drafts.parallel_each((k, edit draft) => {
    invariant every at in 0..k {
      drafts[at].layout() == layouts[at]
        and drafts[at].is_ready(turn + 1, rare_bins)
        and drafts[at].has_bins(turn)
    }

    draft.fill_bins(keys, turn)
  })

  prove every k, draft in drafts {
    draft.ends.size == per_turn and are_bins(layouts[k], low, draft.entries, draft.ends)
  }

  var counted =
    parallel.filled_by(per_turn, bin => count_bin(drafts, bin, reach, plan, layouts, low))
  spec counts = counted
  for index in 0..per_turn {
    invariant counted.size == per_turn
      and rare_bins.size == low + index
      and rare_bins[..low] == old rare_bins
    invariant are_bins_of(plan, rare_bins, rare_worth)
      and rare_worth.size <= entry_count(layouts, low + index)

    rare_bins.push(Bin { first_id: u32(rare_worth.size), keys: counted[index].keys.take() })
    rare_worth.extend(counted[index].worth)
  }

  prove every k in 0..drafts.size {
    every index, bin in counted {
      bin.found.size == drafts.size
        and is_found_in(bin.found[k], layouts[k], rare_bins[low + index], low + index)
    }
  } by {
    found_is_in_bin(plan, layouts, rare_bins, rare_worth, counts[index], low + index, k)
  }

  // These steps say where each draft starts from, which makes the proof much quicker.
  spec filled = drafts
  prove rare_bins[..rare_bins.size - counted.size] == old rare_bins
  prove every k, draft in filled {
    draft.has_found(old rare_bins) and draft.layout() == layouts[k]
  }

  drafts.parallel_each((section, edit draft) => {
    invariant every at in section..drafts.size { identical(drafts[at], filled[at]) }
    invariant every at in 0..section {
      drafts[at].layout() == layouts[at] and drafts[at].is_ready(turn + 1, rare_bins)
    }

    // This pass's draft hasn't been touched yet.
    prove identical(draft, filled[section])
    draft.add_found(section, counted, rare_bins)
  })
}

fn count_bin(
  drafts: [Draft],
  bin: Size,
  reach: Size,
  plan: ProofOnly<Plan>,
  layouts: ProofOnly<List<Layout>>,
  low: ProofOnly<Int>,
) -> Counted {
  proved require plan.reach == reach
    and are_sections_of(plan, layouts)
    and drafts.size == layouts.size
    and 0 <= low
  proved require every k, draft in drafts {
    bin < draft.ends.size and are_bins(layouts[k], low, draft.entries, draft.ends)
  }

  claim never panics
  claim terminates
  claim is_count_of(result, plan, layouts, low + bin)

  prove every k, draft in drafts { draft.entries_in(bin) == layouts[k].bin(low + bin) }

  sections = drafts.map(draft => draft.entries_in(bin))
  proof entries_add_up(layouts, sections, low + bin)
  prove every k, entries in sections { bins.is_in_order(entries) } by {
    layout.picked_is_in_order(layouts[k], low + bin, low + bin + 1, layouts[k].size())
  }

  counted = bins.count(sections, reach)
  proof bin_is_counted(plan, layouts, sections, low + bin, counted)
  counted
}

// Adds what was found in this section for the last few bins.
inline fn Draft.add_found(edit self, section: Size, counted: [Counted], rare_bins: [Bin]) {
  spec here = (old self).layout()
  spec first = rare_bins.size - counted.size
  proved require first >= 0 and @has_found(rare_bins[..first])
  proved require every index, bin in counted {
    section < bin.found.size
      and is_found_in(bin.found[section], here, rare_bins[first + index], first + index)
  }

  claim never panics
  claim @has_found(rare_bins)
    and identical(self, Draft { ..old self, hits: @hits, rare_repeats: @rare_repeats })

  low = rare_bins.size - counted.size
  for index, bin in counted {
    first_id = rare_bins[low + index].first_id
    hits = bin.found[section].hits
    spec before = @hits
    prove is_found_in(bin.found[section], here, rare_bins[low + index], low + index)
    for at, hit in hits {
      invariant @hits == before + with_ids(hits[..at], first_id)

      @hits.push(Hit { position: hit.position, id: first_id + hit.id })
    }

    @rare_repeats.extend(bin.found[section].repeats)
  }
}

fn Draft.entries_in(self, bin: Size) -> [Entry] {
  @entries[(@ends.get(bin - 1) else 0)..@ends[bin]]
}
