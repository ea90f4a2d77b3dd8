// The last stage of counting: turns a draft into a section, whose tables are in order of position.

part of substrings

fn Section.empty(plan: ProofOnly<Plan>) -> Section {
  spec here = Layout { plan, samples: [] }
  Section {
    sample_count: 0,
    live: Bits.new(0),
    rare: ranked([], Bits.new(0)),
    occurrences: [],
    repeats: [],
    layout: proof_only(here),
  }
}

simd fn Draft.finish(edit self, rare_worth: [u32], rare_bins: ProofOnly<List<Bin>>) -> Section {
  spec here = (old self).layout()
  proved require @is_marked() and @has_found(rare_bins)
  proved require rare_bins.size == @plan.bin_count and are_bins_of(@plan, rare_bins, rare_worth)

  claim never panics
  claim terminates
  claim result.layout == here and result.has_tables(rare_bins, [])

  proof hits_are_right(here, rare_bins, rare_worth, rare_bins.size)
  proof repeats_are_right(here, rare_bins.size)
  proof layout.picked_repeats(here, -1, 0, here.size())
  prove @frequent_repeats == repeats_in(here.picked(-1, 0, here.size()), here.plan.reach)

  live = @rare.inverted()
  prove has_live(here, [], live)

  spec hits = @hits
  rare = ranked(@hits, replace(edit @rare, Bits.new(0)))
  ids = ids_in_order(@hits, rare, rare_worth.size)

  // The hits are freed first, so that they and the occurrences never take memory together.
  @hits = []
  occurrences = ids.map(id => Occurrence { id, worth: rare_worth[id] })

  proof occurrences_are_right(here, rare_bins, rare_worth, hits, rare.bits, occurrences)
  repeats = merged(@frequent_repeats.take(), @rare_repeats.take())
  prove are_all_repeats(here, repeats) by { unfold are_all_repeats }
  Section {
    sample_count: @samples.size,
    live,
    rare,
    occurrences,
    repeats,
    layout: proof_only(here),
  }
}

// Returns the set of the hits' positions, in the memory of `spare`.
inline fn ranked(hits: [Hit], take spare: Bits) -> Ranked {
  proved require hits.size < 1 << 32 and every hit in hits { hit.position < spare.size() }

  claim never panics
  claim result.bits.size() == spare.size()
    and result.bits.count_below(result.bits.size()) <= hits.size
  claim every at in 0..result.bits.size() {
    result.bits.holds(at) == hits.any(hit => hit.position == at)
  }

  spec size = spare.size()
  var shared = spare
  shared.clear()
  for index, hit in hits {
    invariant shared.size() == size and shared.count_below(size) <= index

    spec before = shared
    shared.add(hit.position)
    proof bits.count_after_adding(before, shared, hit.position, size)
  }

  Ranked.new(shared)
}

// Returns the hits' ids, which are all below `id_count`, in order of position.
inline fn ids_in_order(hits: [Hit], rare: Ranked, id_count: Size) -> List<u32> {
  proved require rare.bits.count_below(rare.bits.size()) <= hits.size < 1 << 32
  proved require every hit in hits {
    hit.position < rare.bits.size() and rare.bits.holds(hit.position) and hit.id < id_count
  }

  proved require every a in hits {
    every b in hits { a.position != b.position or a.id == b.id }
  }

  claim never panics
  claim result.size == hits.size and every id in result { id < id_count }
  claim every hit in hits { result.get(rare.bits.count_below(hit.position)) == hit.id }

  var ids = List.filled(hits.size, u32(0))
  for index, Hit { position, id } in hits {
    invariant every hit in hits[..index] { ids.get(rare.bits.count_below(hit.position)) == hit.id }

    proof bits.count_between(rare.bits, position, rare.bits.size())
    prove every hit in hits {
      hit.position == position
        or rare.bits.count_below(hit.position) != rare.bits.count_below(position)
    } by {
      bits.count_between(rare.bits, min(hit.position, position), max(hit.position, position))
    }

    ids[rare.rank(position)] = id
  }

  ids
}

// Repetitive samples have a repeat at nearly every position, so the sorted ones aren't copied.
fn merged(take sorted: List<Repeat>, take others: List<Repeat>) -> List<Repeat> {
  proved require are_rising(sorted) and are_apart(others)
  proved require every a in sorted {
    every b in others { a.position != b.position }
  }

  claim never panics
  claim terminates
  claim are_rising(result)
  claim every repeat: Repeat {
    result.has(repeat) == (sorted.has(repeat) or others.has(repeat))
  }

  spec (first, second) = (sorted, others)
  var all = sorted, rest = others, unmoved = all.size
  rest.sort_by_int(repeat => repeat.position)
  prove are_rising(rest)

  all.extend(rest)
  for index, repeat in reverse rest {
    invariant 0 <= unmoved <= first.size
      and all.size == first.size + rest.size
      and all[..unmoved] == first[..unmoved]
    invariant is_merged(first, rest, unmoved, index, all[unmoved + index..])

    while unmoved > 0 and all[unmoved - 1].position > repeat.position {
      invariant 0 <= unmoved <= first.size
        and all.size == first.size + rest.size
        and all[..unmoved] == first[..unmoved]
      invariant is_merged(first, rest, unmoved, index + 1, all[unmoved + index + 1..])

      spec tail = all[unmoved + index + 1..]
      proof one_is_merged(first, rest, unmoved, index + 1, tail)
      all[unmoved + index] = all[unmoved - 1]
      unmoved -= 1
    }

    all[unmoved + index] = repeat
  }

  all
}
