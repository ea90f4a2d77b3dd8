// The second stage of counting: sorts a draft's rare substrings into the bins of one turn.

part of substrings

// A turn's entries are collected this many positions at a time.
const wanted_size = 256

// Sets the entries to those of this turn's bins.
simd fn Draft.fill_bins(edit self, keys: Keys, turn: Size) {
  spec here = (old self).layout()
  proved require @plan.keys == keys and @plan.bin_count % turns == 0 and @is_marked()
  proved require turn < turns and (turn == 0 or has_room(here, @entries.size))

  claim never panics
  claim terminates
  claim @layout() == here and @is_marked() and has_room(here, @entries.size) and @has_bins(turn)
  claim @hits == old @hits and @rare_repeats == old @rare_repeats

  per_turn = @bin_sizes.size / turns
  low = turn * per_turn
  blank = Entry { key: 0, position: 0, base: 0 }
  proof sizes_add_up(here, @rare, @bin_sizes, @frequent_repeats)
  if turn == 0 {
    sizes = List.filled_by(turns, part => @bin_sizes.chunk(part, per_turn).sum(size => Int(size)))
    prove every part in 0..turns { sizes[part] == turn_size(here, part) } by { cases part }
    @entries = List.filled(sizes.max() else 0, blank)

    // The room that isn't needed is never touched, and so takes no memory.
    @hits.reserve_exact(sizes.sum())
  }

  // Each bin's end begins at its start.
  prove has_room(here, @entries.size)
      and low + per_turn <= @bin_sizes.size
      and start_of(here, low, per_turn) <= @entries.size by {
    cases turn
  }

  @ends = starts_of(@bin_sizes[low..low + per_turn])
  prove every bin in 0..per_turn { @ends[bin] == start_of(here, low, bin) } by {
    prove @bin_sizes[low..low + per_turn][..bin] == @bin_sizes[low..low + bin]
  }

  proof nothing_is_placed(here, low, @entries, @ends)

  var base: u32 = 0, wanted = [blank; wanted_size]
  spec room = @entries.size
  for index, sample in @samples {
    invariant base == total_size(here.samples[..index])
      and @ends.size == per_turn
      and @entries.size == room
    invariant is_placed(here, low, @entries, @ends, base)

    proof layout.spots_of_sample(here, index)
    for batch in 0..sample.size.ceil_div(wanted_size) {
      invariant @ends.size == per_turn and @entries.size == room
      invariant is_placed(here, low, @entries, @ends, base + min(batch * wanted_size, sample.size))

      done = batch * wanted_size
      size = @collect(keys, sample, base, done, low, per_turn, edit wanted)
      place(
        wanted[..size],
        @bin_sizes.size,
        low,
        edit @entries,
        edit @ends,
        proof_only(here),
        proof_only(base + done),
        proof_only(base + min(done + wanted_size, sample.size)),
      )
    }

    base += u32(sample.size)
  }

  proof all_is_placed(here, low, @entries, @ends)
}

inline fn starts_of(sizes: [u32]) -> List<Size> {
  proved require sizes.sum(size => Int(size)) < 1 << 32

  claim never panics
  claim result.size == sizes.size
  claim every at, start in result { start == sizes[..at].sum(size => Int(size)) }

  var starts = List<Size>(), start = 0
  for at, size in sizes {
    invariant starts.size == at and start == sizes[..at].sum(one => Int(one))

    starts.push(start)
    start += size
  }

  starts
}

// Collects the entries of `count` bins from the next positions of a sample, and returns how many.
// Every entry is written, and one for another bin is overwritten, which saves a branch.
inline fn Draft.collect(
  self,
  keys: Keys,
  sample: [u8],
  base: u32,
  done: Size,
  low: Size,
  count: Size,
  edit wanted: [Entry; wanted_size],
) -> Size {
  spec here = @layout()
  proved require @plan.keys == keys and @is_marked() and here.has_sample(sample, base)
  proved require done < sample.size and low + count <= @plan.bin_count

  claim never panics
  claim terminates
  claim result <= wanted_size
    and are_next(
      here,
      low,
      low + count,
      wanted[..result],
      base + done,
      base + min(done + wanted_size, sample.size),
    )

  var size = 0
  end = min(done + wanted_size, sample.size)
  proof none_are_next(here, low, low + count, base + done)
  prove every at in 0..@rare.size() {
    @rare.holds(at) == here.is_in(at, 0, here.plan.bin_count)
  } by {
    unfold has_marks
  }

  for row in 0..(end - done).ceil_div(row_size) {
    invariant 0 <= size <= row * row_size
    invariant are_next(
      here,
      low,
      low + count,
      wanted[..size],
      base + done,
      base + min(done + row * row_size, end),
    )

    first = done + row * row_size
    var rare = @rare.members(base + first, sample.size - first)
    spec members = rare.row
    loop {
      invariant rare.row == members
        and 0 <= size <= row * row_size + rare.from
        and first + rare.from <= end
      invariant are_next(
        here,
        low,
        low + count,
        wanted[..size],
        base + done,
        base + first + rare.from,
      )

      spec left = row_size - rare.from

      decreases left

      spec (from, before) = (base + first + rare.from, wanted[..size])
      at = rare.next() else {
        prove every position in from..base + min(first + row_size, end) {
          not here.is_in(position, low, low + count)
        } by {
          prove not has_bit(members, position - base - first)
        }

        proof gap_is_next(
          here,
          low,
          low + count,
          before,
          base + done,
          from,
          base + min(first + row_size, end),
        )
        break
      }

      prove every position in from..base + first + at {
        not here.is_in(position, low, low + count)
      } by {
        prove not has_bit(members, position - base - first)
      }

      proof gap_is_next(here, low, low + count, before, base + done, from, base + first + at)
      prove here.is_in(base + first + at, 0, here.plan.bin_count)
      key = keys.at(sample, first + at)
      bin = bins.bin_of(key, @bin_sizes.size) - low
      wanted[size] = Entry { key, position: u32(base + first + at), base }
      prove here.spot(base + first + at) == wanted[size]
      proof one_is_next(here, low, low + count, before, base + done, wanted[size])
      prove wanted[..size] == before and wanted[..size + 1] == before + [wanted[size]]
      size += Int((bin >= 0) & (bin < count))
    }
  }

  size
}

// Adds each entry at the end of its bin. The first of the bins is `low`.
inline fn place(
  wanted: [Entry],
  bin_count: Size,
  low: Size,
  edit entries: [Entry],
  edit ends: [Size],
  here: ProofOnly<Layout>,
  from: ProofOnly<Int>,
  to: ProofOnly<Int>,
) {
  proved require bin_count == here.plan.bin_count > 0 and 0 <= from and to <= here.size()
  proved require is_placed(here, low, entries, ends, from)
    and are_next(here, low, low + ends.size, wanted, from, to)

  claim never panics
  claim is_placed(here, low, entries, ends, to)

  for index, entry in wanted {
    proof gap_is_placed(here, low, entries, ends, after(wanted[..index], from), entry.position)
    proof one_is_placed(here, low, entries, ends, entry)
    edit next = ends[bins.bin_of(entry.key, bin_count) - low]
    entries[next] = entry
    next += 1
  }

  proof gap_is_placed(here, low, entries, ends, after(wanted, from), to)
}
