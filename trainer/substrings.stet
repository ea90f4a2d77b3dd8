// Counts how many samples share each short substring, and keeps what each one is still worth.
//
// Most positions of the samples begin a frequent substring, whose worth is found from its bytes by
// its slot, so only a bit is stored for those. The others are rare. A rare substring has an id if
// it's shared, and each of its occurrences is listed.
//
// The samples are divided into sections, so that each core can work on its own.

part counting, proofs/counting, proofs/filling, proofs/sections

import masks
import parallel
import ./bins { Count, Counted, Entry, Hit, bin_for, hits_in, is_rising, repeats_in }
import ./bits { Bits, Ranked, first_of_row, row_size }
import ./keys { Frequent, Keys, SubstringSize }
import ./layout { Layout, Plan, all_samples, are_rising, sharers, total_size }
import ./tally { Repeat, Tally, worth_of }

pub type Substrings {
  pub readonly keys: Keys,
  frequent: Frequent,
  worth: List<u32>,  // By slot.
  bins: List<Bin>,
  covered: Bits,  // By id.

  pub readonly plan: ProofOnly<Plan>,
  pub readonly covered_keys: ProofOnly<List<u64>>,
}
  claim @plan.keys == @keys and @plan.frequent == @frequent and has_ids(@plan, @bins)
  claim has_worth(@plan, @covered_keys, @worth)
    and has_covered(@plan, @covered_keys, @bins, @covered)

// The sorted keys of a bin's shared substrings, whose ids follow on from `first_id`.
data Bin { first_id: u32, keys: List<u64> }

// A run of whole samples. A position is an offset into them, as if they were joined end to end.
pub type Section {
  pub readonly sample_count: Size,

  // The positions of frequent substrings, less some that are known to be worth nothing.
  live: Bits,

  // The positions of shared rare substrings, and the id and the first worth at each. The worth is
  // repeated, since a table by id wouldn't stay in the cache.
  rare: Ranked,
  occurrences: List<(u32, u32)>,

  // These are in order of position.
  repeats: List<Repeat>,

  pub readonly layout: ProofOnly<Layout>,
}
  claim @sample_count == @layout.samples.size and @layout.size() < 1 << 32
  claim @live.reaches(@layout.size()) and @rare.bits.reaches(@layout.size())
  claim are_all_repeats(@layout, @repeats)

// A position, with where the occurrences and the repeats from there on begin.
pub type Place { pub readonly position: u32, occurrence: u32, repeat: u32 }

pub fn Section.place(self, position: u32) -> Place {
  repeat = u32(@repeats.partition_point(repeat => repeat.position < position))
  Place { position, occurrence: @rare.rank(position), repeat }
}

// Calls `visit` with the offset of each repeat among the `count` substrings from this place, and
// that of its previous occurrence, which may be negative.
pub inline fn Section.each_repeat(self, place: Place, count: Size, visit: fn(Int, Int)) {
  for repeat in @repeats[place.repeat..] {
    at = Int(repeat.position) - place.position
    if at >= count { break }
    visit(at, Int(repeat.previous) - place.position)
  }
}

// Starts loading what `look_up` and `each_repeat` will need first.
pub inline fn Section.prefetch(self, place: Place) {
  @live.prefetch(place.position)
  @rare.bits.prefetch(place.position)
  for line in 0..3 { @occurrences.prefetch(place.occurrence + 8 * line) }
  @repeats.prefetch(place.repeat)
}

// Sets `worth` to that of the first `count` substrings of `bytes`, which are at this place. It may
// write on to the end of a row.
pub inline fn Substrings.look_up(
  self,
  edit section: Section,
  place: Place,
  bytes: [u8],
  count: Size,
  edit worth: [u32],
) {
  require worth.size >= count.round_up(row_size)

  for done in 0..count by row_size {
    edit row = worth[done..done + row_size]
    row.fill(0)
    rest = bytes[done..]
    var live = section.live.members(place.position + done, count - done)
    while live.next() is some(at) { row[at] = @worth[@frequent.slot_of(@keys.at(rest, at))] }
  }

  var next = Int(place.occurrence)
  for done in 0..count by row_size {
    var rare = section.rare.bits.members(place.position + done, count - done)
    while rare.next() is some(at) {
      (id, first_worth) = section.occurrences[next]
      worth[done + at] = first_worth * u32(not @covered.has(id))
      next += 1
    }
  }

  // Worth never comes back, so later calls can pass over these.
  for done in 0..count by row_size {
    row = worth[done..done + row_size]
    worthless = masks.bitmask_x64(k => row[k] == 0) & first_of_row(count - done)
    section.live.remove_row(place.position + done, worthless)
  }
}

// Makes every substring of these bytes worth nothing from now on.
pub fn Substrings.cover(edit self, bytes: [u8]) {
  for at in 0..@keys.count_in(bytes) {
    key = @keys.at(bytes, at)
    slot = @frequent.slot_of(key)
    if @frequent.owners[slot] == key {
      @worth[slot] = 0
    } else if @id_of(key) is some(id) {
      @covered.add(id)
    }
  }
}

fn Substrings.id_of(self, key: u64) -> Size? {
  bin = @bins[bins.bin_of(key, @bins.size)]
  index = bin.keys.partition_point(other => other < key)
  if bin.keys.get(index) == key { bin.first_id + index } else { none }
}

// Does the same as `cover`, with no search, for bytes that are at this position of a section.
pub fn Substrings.cover_at(edit self, section: Section, position: Size, bytes: [u8]) {
  count = @keys.count_in(bytes)
  for done in 0..count by row_size {
    var live = section.live.members(position + done, count - done)
    while live.next() is some(at) { @worth[@frequent.slot_of(@keys.at(bytes, done + at))] = 0 }
  }

  for (id, _) in section.occurrences[
    section.rare.rank(position)..section.rare.rank(position + count)
  ] {
    @covered.add(id)
  }
}
