// Counts how many samples share each short substring, and keeps what each one is still worth.
//
// Most positions of the samples begin a frequent substring, whose worth is found from its bytes by
// its slot, so only a bit is stored for those. The others are rare. A rare substring has an id if
// it's shared, and each of its occurrences is listed.
//
// The samples are divided into sections, so that each core can work on its own.

part counting, counting/frequent, counting/filling, counting/rare, counting/finishing
part proofs/counting, proofs/filling, proofs/sections, proofs/looking

import masks
import parallel
import ./bins { Count, Counted, Entry, Hit, bin_for, hits_in, is_rising, repeats_in }
import ./bits { Bits, Ranked, first_of_row, row_size }
import ./keys { Frequent, Keys, SubstringSize }
import ./proofs/layout { Layout, Plan, all_samples, are_rising, previous_of, sharers, total_size }
import ./scoring { Scoring }
import ./tally { Repeat, Tally, worth_of }

pub type Substrings {
  pub readonly keys: Keys,
  frequent: Frequent,
  worth: List<u32>,  // By slot.
  bins: List<Bin>,
  covered: Bits,  // By id.

  pub readonly plan: ProofOnly<Plan>,
  pub readonly covered_keys: ProofOnly<List<u64>>,
}
  claim @plan.keys == @keys and @plan.frequent == @frequent and has_ids(@plan, @bins)
  claim total_size(@plan.samples) < 1 << 32
  claim has_worth(@plan, @covered_keys, @worth)
    and has_covered(@plan, @covered_keys, @bins, @covered)

// The sorted keys of a bin's shared substrings, whose ids follow on from `first_id`.
data Bin { first_id: u32, keys: List<u64> }

// A shared rare substring, and what it's worth until it's covered. The worth is repeated at each
// position, since a table by id wouldn't stay in the cache.
data Occurrence { id: u32, worth: u32 }

// A run of whole samples. A position is an offset into them, as if they were joined end to end.
pub type Section {
  pub readonly sample_count: Size,

  // The positions of frequent substrings, less some that are known to be worth nothing.
  live: Bits,

  // The positions of shared rare substrings, and what's at each.
  rare: Ranked,
  occurrences: List<Occurrence>,

  // These are in order of position.
  repeats: List<Repeat>,

  pub readonly layout: ProofOnly<Layout>,
}
  claim @sample_count == @layout.samples.size and @layout.size() < 1 << 32
  claim @live.reaches(@layout.size()) and @rare.bits.reaches(@layout.size())
  claim are_all_repeats(@layout, @repeats)

// A position, with where the occurrences and the repeats from there on begin.
pub type Place { pub readonly position: u32, occurrence: u32, repeat: u32 }

pub fn Section.place(self, position: u32) -> Place {
  proved require position <= @layout.size() and @rare.bits.count_below(@rare.bits.size()) < 1 << 32

  claim never panics
  claim result.position == position and @shape().has_place(result)

  repeat = @repeats.partition_point(repeat => repeat.position < position)
  proof if repeat > 0 { rises_from_zero(@repeats, repeat - 1) }
  Place { position, occurrence: @rare.rank(position), repeat: u32(repeat) }
}

// Returns the repeats from this place to the end of the section.
pub inline fn Section.repeats_from(self, place: Place) -> [Repeat] { @repeats[place.repeat..] }

// Starts loading what `look_up` and `repeats_from` will need first.
pub inline fn Section.prefetch(self, place: Place) {
  @live.prefetch(place.position)
  @rare.bits.prefetch(place.position)
  for line in 0..3 { @occurrences.prefetch(place.occurrence + 8 * line) }
  @repeats.prefetch(place.repeat)
}

// Sets `worth` to that of the first `count` substrings of `bytes`, which are at this place. It may
// write on to the end of a row.
pub inline fn Substrings.look_up(
  self,
  edit section: Section,
  place: Place,
  bytes: [u8],
  count: Size,
  edit worth: [u32],
) {
  require worth.size >= count.round_up(row_size)
  spec keys = @keys.all_in(bytes)
  proved require @fits(section)
    and section.shape().has_place(place)
    and section.layout.has_keys(place.position, keys)
    and count <= keys.size

  claim never panics
  claim terminates
  claim @fits(section) and section.shape() == (old section).shape()
  claim every at in 0..count { worth[at] == @scoring().worth(keys[at]) < 1 << 30 }

  @look_up_frequent(section, place.position, bytes, count, edit worth)
  @look_up_rare(section, place, count, edit worth, proof_only(keys))
  prove every at in 0..count { worth[at] == worth_for(@plan, @covered_keys, keys[at]) } by {
    one_table_has_it(self, section, place.position + at, keys[at])
  }

  // Worth never comes back, so later calls can pass over these.
  drop_worthless(edit section.live, place.position, count, worth)
  prove every at in 0..count {
    worth_for(@plan, @covered_keys, keys[at]) == @scoring().worth(keys[at]) < 1 << 30
  } by {
    worth_is_scored(self, keys[at])
  }
}

inline fn Substrings.look_up_frequent(
  self,
  section: Section,
  position: u32,
  bytes: [u8],
  count: Size,
  edit worth: [u32],
) {
  spec keys = @keys.all_in(bytes)
  proved require worth.size >= count.round_up(row_size)
    and count <= keys.size
    and section.layout.has_keys(position, keys)

  claim never panics
  claim terminates
  claim every at in 0..count { worth[at] == @live_worth(section, position + at, keys[at]) }

  for done in 0..count by row_size {
    invariant every at in 0..min(done, count) {
      worth[at] == @live_worth(section, position + at, keys[at])
    }

    edit row = worth[done..done + row_size]
    row.fill(0)
    var live = section.live.members(position + done, count - done)
    spec members = live.row
    loop {
      invariant live.row == members
      invariant every at in 0..min(row_size, count - done) {
        row[at]
          == if at < live.from {
            @live_worth(section, position + done + at, keys[done + at])
          } else {
            0
          }
      }

      spec left = row_size - live.from

      decreases left

      at = live.next() else break
      row[at] = @worth[@frequent.slot_of(@keys.at(bytes, done + at))]
    }

    prove every at in done..min(done + row_size, count) {
      row[at - done] == @live_worth(section, position + at, keys[at])
    }
  }
}

inline fn Substrings.look_up_rare(
  self,
  section: Section,
  place: Place,
  count: Size,
  edit worth: [u32],
  keys: ProofOnly<List<u64>>,
) {
  spec first = Int(place.position)
  proved require @fits(section)
    and section.shape().has_place(place)
    and section.layout.has_keys(first, keys)
  proved require count <= min(keys.size, worth.size)

  claim never panics
  claim terminates
  claim @has_rare_worth(section, first, keys[..count], count, old worth, worth)

  var next = Int(place.occurrence)
  for done in 0..count by row_size {
    invariant next == section.rare.bits.count_below(first + min(done, count))
    invariant @has_rare_worth(section, first, keys[..count], min(done, count), old worth, worth)

    var rare = section.rare.bits.members(place.position + done, count - done)
    spec (members, end) = (rare.row, min(done + row_size, count))
    loop {
      invariant rare.row == members
        and done + rare.from <= end
        and next == section.rare.bits.count_below(first + done + rare.from)
      invariant @has_rare_worth(section, first, keys[..count], done + rare.from, old worth, worth)

      spec left = row_size - rare.from

      decreases left

      spec from = first + done + rare.from
      at = rare.next() else {
        prove every position in from..first + end { not section.rare.bits.holds(position) } by {
          prove not has_bit(members, position - first - done)
        }

        proof bits.count_between(section.rare.bits, from, first + end)
        break
      }

      prove every position in from..first + done + at { not section.rare.bits.holds(position) } by {
        prove not has_bit(members, position - first - done)
      }

      proof bits.count_between(section.rare.bits, from, first + done + at)
      proof occurrence_has_it(self, section, first + done + at, keys[done + at])
      occurrence = section.occurrences[next]
      worth[done + at] = occurrence.worth * u32(not @covered.has(occurrence.id))
      next += 1
    }
  }
}

inline fn drop_worthless(edit live: Bits, position: u32, count: Size, worth: [u32]) {
  proved require worth.size >= count.round_up(row_size) and live.reaches(position + count)

  claim never panics
  claim is_less_worthless(old live, live, position, worth[..count])

  for done in 0..count by row_size {
    row = worth[done..done + row_size]
    worthless = masks.bitmask_x64(k => row[k] == 0) & first_of_row(count - done)

    live.remove_row(position + done, worthless)
  }
}

// Makes every substring of these bytes worth nothing from now on.
pub fn Substrings.cover(edit self, bytes: [u8]) {
  spec keys = (old @keys).all_in(bytes)
  claim never panics
  claim terminates
  claim @is_after(old self, keys)

  for at in 0..@keys.count_in(bytes) {
    invariant @is_after(old self, keys[..at])

    key = @keys.at(bytes, at)
    slot = @frequent.slot_of(key)
    spec ids = @covered
    proof one_is_covered(@plan, @covered_keys, @bins, @worth, @covered, key)
    if @frequent.owners[slot] == key {
      @worth[slot] = 0
    } else if @id_of(key) is some(id) {
      @covered.add(id)
      proof id_is_covered(@plan, @covered_keys, @bins, ids, @covered, key)
    }

    @covered_keys = proof_only(@covered_keys + [key])
  }
}

fn Substrings.id_of(self, key: u64) -> Size? {
  proved require not @frequent.owns(key)

  claim never panics
  claim result == id_in(@plan, @bins, key)

  bin = @bins[bins.bin_of(key, @bins.size)]
  prove is_rising(bin.keys)
  index = bin.keys.partition_point(other => other < key)
  if bin.keys.get(index) == key { bin.first_id + index } else { none }
}

// Does the same as `cover`, with no search, for bytes that are at this position of a section.
pub fn Substrings.cover_at(edit self, section: Section, position: Size, bytes: [u8]) {
  spec keys = (old @keys).all_in(bytes)
  proved require @fits(section) and section.layout.has_keys(position, keys)

  claim never panics
  claim terminates
  claim @is_after(old self, keys)

  count = @keys.count_in(bytes)
  for done in 0..count by row_size {
    invariant has_worth(@plan, @covered_keys + keys[..min(done, count)], @worth)

    var live = section.live.members(position + done, count - done)
    spec (members, end) = (live.row, min(done + row_size, count))
    loop {
      invariant live.row == members
        and done + live.from <= end
        and has_worth(@plan, @covered_keys + keys[..done + live.from], @worth)

      spec left = row_size - live.from

      decreases left

      spec from = done + live.from
      at = live.next() else {
        prove every dead in position + from..position + end { not section.live.holds(dead) } by {
          prove not has_bit(members, dead - position - done)
        }

        proof dead_are_covered(section, @covered_keys, @worth, position, keys, from, end)
        break
      }

      prove every dead in position + from..position + done + at {
        not section.live.holds(dead)
      } by {
        prove not has_bit(members, dead - position - done)
      }

      proof dead_are_covered(section, @covered_keys, @worth, position, keys, from, done + at)
      proof live_is_covered(section, @covered_keys, @worth, position, keys, done + at)
      prove @worth.size == @frequent.owners.size and done + at < count
      @worth[@frequent.slot_of(@keys.at(bytes, done + at))] = 0
    }
  }

  proof occurrences_have_ids(section, @bins, position, keys, count)
  proof bits.count_between(section.rare.bits, position + count, section.rare.bits.size())
  occurrences =
    section.occurrences[section.rare.rank(position)..section.rare.rank(position + count)]
  spec ids = @covered
  prove every one in occurrences { one.id < ids.size() } by { unfold has_covered }
  for index, occurrence in occurrences {
    invariant @covered.size() == ids.size() and every other in 0..ids.size() {
      @covered.holds(other)
        == (ids.holds(other) or occurrences[..index].any(one => one.id == other))
    }

    @covered.add(occurrence.id)
  }

  prove has_covered(@plan, @covered_keys + keys, @bins, @covered) by { unfold has_covered }
  @covered_keys = proof_only(@covered_keys + keys)
}
