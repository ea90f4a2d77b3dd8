// The first stage of counting: tallies the frequent substrings, and marks where the rare ones are.

part of substrings

// Returns the worth of each slot, and marks where the rare substrings are.
fn count_frequent(
  edit drafts: [Draft],
  keys: Keys,
  frequent: Frequent,
  reach: Size,
  plan: ProofOnly<Plan>,
) -> List<u32> {
  spec layouts = layouts_of(old drafts)
  proved require plan.keys == keys
    and plan.frequent == frequent
    and plan.reach == reach
    and plan.bin_count > 0
  proved require drafts.size <= max_sections + 1 and total_size(all_samples(layouts)) < 1 << 32
  proved require every draft in drafts { draft.plan == plan and draft.is_blank() }

  claim never panics
  claim terminates
  claim every k, draft in drafts {
    draft.layout() == layouts[k] and draft.is_marked() and draft.has_found([])
  }

  claim result.size == frequent.owners.size
  claim every key: u64 {
    if frequent.owns(key) {
      result[frequent.slot_of(key)] == first_worth(keys, all_samples(layouts), key)
    }
  }

  slots = frequent.owners.size
  var counts = List.filled(drafts.size * slots, u32(0)), totals = List.filled(slots, u32(0))
  parallel.each_index(drafts.size, k => {
    invariant every at in k..drafts.size { identical(drafts[at], (old drafts)[at]) }
    invariant every at in 0..k {
      drafts[at].layout() == layouts[at] and drafts[at].is_marked() and drafts[at].has_found([])
    }

    invariant every at in 0..k {
      counts[at * slots..(at + 1) * slots] == slot_counts(layouts[at])
    }

    drafts[k].count_frequent(keys, frequent, reach, edit counts.chunk(k, slots))
  })

  for k in 0..drafts.size {
    invariant totals.size == slots
    invariant every slot, total in totals {
      total == slot_total(all_samples(layouts[..k]), plan, slot)
    }

    proof layout.section_is_part(layouts, k)
    prove counts.chunk(k, slots) == slot_counts(layouts[k])
    for slot, samples in counts.chunk(k, slots) {
      invariant totals.size == slots
      invariant every at, total in totals {
        total == slot_total(all_samples(layouts[..k + Int(at < slot)]), plan, at)
      }

      proof slot_total_adds_up(all_samples(layouts[..k]), layouts[k], slot)
      totals[slot] += samples
    }
  }

  totals.map(samples => worth_of(samples))
}

simd fn Draft.count_frequent(
  edit self,
  keys: Keys,
  frequent: Frequent,
  reach: Size,
  edit counts: [u32],
) {
  spec here = (old self).layout()
  proved require @plan.keys == keys
    and @plan.frequent == frequent
    and @plan.reach == reach
    and @plan.bin_count > 0
  proved require @is_blank() and counts.size == frequent.owners.size

  claim never panics
  claim terminates
  claim @layout() == here and @is_marked() and @has_found([])
  claim counts == slot_counts(here)

  var tallies = List.filled(frequent.owners.size, Tally {}), base: u32 = 0
  proof nothing_is_marked(self, tallies)
  for index, sample in @samples {
    invariant base == total_size(here.samples[..index])
      and is_marking(here, @rare, @bin_sizes, @frequent_repeats, tallies, base)

    proof layout.spots_of_sample(here, index)
    keys.each_in(sample, (at, key) => {
      invariant is_marking(here, @rare, @bin_sizes, @frequent_repeats, tallies, base + at)

      (slot, position) = (frequent.slot_of(key), u32(base + at))
      prove here.spot(position) == Entry { key, position, base }
      spec (rare, bin_sizes, repeats, before) = (@rare, @bin_sizes, @frequent_repeats, tallies)
      proof before_marking(here, rare, bin_sizes, repeats, before, position, key)
      if frequent.owners[slot] != key {
        @rare.add(position)
        @bin_sizes[bins.bin_of(key, @bin_sizes.size)] += 1
        proof rare_is_marked(
          here, rare, bin_sizes, repeats, tallies, position, key, @rare, @bin_sizes,
        )
      } else {
        if tallies[slot].add(position, base, reach) is some(repeat) {
          @frequent_repeats.push(repeat)
        }

        proof frequent_is_marked(
          here, rare, bin_sizes, repeats, before, position, key, @frequent_repeats, tallies,
        )
      }
    })

    proof gap_is_marked(
      here,
      @rare,
      @bin_sizes,
      @frequent_repeats,
      tallies,
      base + keys.count_in(sample),
      base + sample.size,
    )
    base += u32(sample.size)
  }

  proof all_is_marked(here, @rare, @bin_sizes, @frequent_repeats, tallies)
  for slot, tally in tallies {
    invariant every at in 0..slot { counts[at] == tallies[at].samples }

    counts[slot] = tally.samples
  }
}
