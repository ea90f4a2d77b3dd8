// Finds the best stretch among those that begin in one block of a sample.

part proofs/blocks

import ./bits { row_size }
import ./proofs/layout { previous_of }
import ./scoring { Scoring, part_scores_no_more, scores_only_fall, without_first }
import ./substrings {
  Place, Section, Shape, Substrings, are_repeats_of, score_fits, section_has_repeats,
}
import ./tally { Repeat }

// The stretches that begin in the first `starts` bytes of `bytes`, which is the rest of a sample.
pub data Block { bytes: [u8], place: Place, starts: u32 }

// The stretch whose substrings start at offsets `from..to` of a block. A score fits in 32 bits,
// since it's at most the number of substrings in the samples.
pub data Stretch { from: Size, to: Size, score: u32 }

pub type Scratch { worth: List<u32>, changes: List<Int> }

pub fn Scratch.new() -> Scratch { Scratch { worth: [], changes: [] } }

// Starts loading what `best_in` will need first.
pub inline fn Block.prefetch(self, section: Section) {
  section.prefetch(@place)
  for line in 0..4 { @bytes.prefetch(64 * line) }
}

pub spec fn Block.keys(self, substrings: Substrings) -> List<u64> {
  substrings.plan.keys.all_in(@bytes)
}

// Whether the block's bytes really are at its place.
pub spec fn Block.is_in(self, shape: Shape) -> Bool {
  opaque
  keys = shape.layout.plan.keys.all_in(@bytes)
  1 <= @starts <= keys.size
    and shape.has_place(@place)
    and shape.layout.has_keys(@place.position, keys)
}

// Whether none of the block's stretches of up to `width` substrings scores more than `limit`.
pub spec fn Block.is_within(self, substrings: Substrings, width: Int, limit: Int) -> Bool {
  scores_at_most(substrings.scoring(), @keys(substrings), @starts, width, limit)
}

pub spec fn scores_at_most(
  scoring: Scoring,
  keys: [u64],
  starts: Int,
  width: Int,
  limit: Int,
) -> Bool {
  opaque
  every from in 0..starts {
    every to in from..min(from + width, keys.size) + 1 { scoring.score(keys[from..to]) <= limit }
  }
}

// Whether this is a stretch of the block's sample, and has the score that it says.
pub spec fn Stretch.is_of(self, block: Block, substrings: Substrings, width: Int) -> Bool {
  @from < @to <= block.keys(substrings).size
    and @to - @from <= width
    and @score == substrings.scoring().score(block.keys(substrings)[@from..@to])
}

// Returns the block's best stretch of at most `width` substrings.
//
// `changes` has each stretch's score less that of the one before: it gains a substring and loses
// one. A repeat is taken off again for the stretches that also have its previous occurrence.
pub inline fn best_in(
  block: Block,
  edit section: Section,
  substrings: Substrings,
  width: Size,
  edit scratch: Scratch,
) -> Stretch {
  spec keys = block.keys(substrings)
  proved require substrings.fits(section)
    and block.is_in(section.shape())
    and 1 <= width <= substrings.plan.reach

  claim never panics
  claim terminates
  claim substrings.fits(section) and section.shape() == (old section).shape()
  claim result.is_of(block, substrings, width) and result.from < block.starts
  claim block.is_within(substrings, width, result.score)
  claim scratch.has_worth(substrings.scoring(), keys[..result.to])

  // A stretch that the end of its sample cuts short is part of an earlier one, so it can't win.
  proof unfold Block.is_in
  available = substrings.keys.count_in(block.bytes)
  size = min(width, available)
  starts = min(Int(block.starts), available - size + 1)
  count = starts + size - 1

  scratch.worth.grow_to(count.round_up(row_size), 0)
  substrings.look_up(edit section, block.place, block.bytes, count, edit scratch.worth)
  worth = scratch.worth[..count]
  spec row = Row { keys, worth: copy worth, reach: substrings.plan.reach }

  scratch.changes.grow_to(starts + 1, 0)
  edit changes = scratch.changes[..starts + 1]
  slide(worth, size, edit changes, proof_only(row))
  proof section_has_repeats(section, block.place, keys)
  take_off_repeats(
    section.repeats_from(block.place),
    block.place.position,
    worth,
    size,
    edit changes,
    proof_only(row),
  )
  (from, score) = highest_total(changes[..starts], proof_only(row), proof_only(size))

  prove every start in 0..starts {
    row.net(start, start + size, count) == substrings.scoring().score(keys[start..start + size])
  } by {
    net_is_score(row, substrings.scoring(), start, start + size)
  }

  proof whole_stretches_suffice(substrings.scoring(), keys, block.starts, width, score)
  proof score_fits(substrings, keys[from..from + size])
  Stretch { from, to: from + size, score: u32(score) }
}

// Sets the changes for stretches of `size` substrings, as if none of those came twice.
inline fn slide(worth: [u32], size: Size, edit changes: [Int], row: ProofOnly<Row>) {
  proved require row.worth == worth
    and row.is_small()
    and 1 <= size <= worth.size
    and changes.size == worth.size - size + 2

  claim never panics
  claim row.has_changes(changes, size, 0)

  starts = changes.size - 1
  changes[0] = worth[..size].sum(one => Int(one))
  for at in 1..starts {
    invariant every start in 0..at { changes[start] == row.change(start, size, 0) }

    changes[at] = Int(worth[at + size - 1]) - worth[at - 1]
  }

  // Nothing reads this last one, but a repeat may add to it.
  changes[starts] = 0
}

inline fn take_off_repeats(
  repeats: [Repeat],
  first: u32,
  worth: [u32],
  size: Size,
  edit changes: [Int],
  row: ProofOnly<Row>,
) {
  proved require row.worth == worth
    and row.is_small()
    and 1 <= size <= worth.size
    and changes.size == worth.size - size + 2
  proved require row.has_changes(changes, size, 0)
    and are_repeats_of(repeats, first, row.keys, row.reach)

  claim never panics
  claim row.has_changes(changes, size, worth.size)

  starts = changes.size - 1
  spec var done = 0
  for index, repeat in repeats {
    invariant 0 <= done <= worth.size
      and done == after_repeats(repeats[..index], first)
      and row.has_changes(changes, size, done)

    proof next_repeat(repeats, first, row.keys, row.reach, index)
    (at, previous) = (Int(repeat.position) - first, Int(repeat.previous) - first)
    if at >= worth.size {
      proof no_repeats_change_nothing(row, changes, size, done, worth.size)
      return
    }

    (from, to) = (max(at - size + 1, 0), min(previous + 1, starts))
    proof one_repeat(row, changes, size, at, from, to)
    spec done = at + 1
    if from >= to { continue }
    changes[from] -= worth[at]
    changes[to] += worth[at]
  }
}

// Returns where the running total of the changes is first at its highest, and that total.
inline fn highest_total(changes: [Int], row: ProofOnly<Row>, size: ProofOnly<Int>) -> (Size, Int) {
  spec count = row.worth.size
  proved require row.is_small() and 1 <= size and changes.size == count - size + 1 > 0
  proved require every start, change in changes { change == row.change(start, size, count) }

  claim never panics
  claim result.0 < changes.size and result.1 == row.net(result.0, result.0 + size, count)
  claim every start in 0..changes.size { row.net(start, start + size, count) <= result.1 }

  var score = 0, best_score = 0, best_at = 0
  for at, change in changes {
    invariant 0 <= best_at < changes.size
      and score == if at == 0 { 0 } else { row.net(at - 1, at - 1 + size, count) }
    invariant (at > 0 or best_at == 0)
      and every start in 0..at { row.net(start, start + size, count) <= best_score }

    score += change
    if score > best_score { (best_score, best_at) = (score, at) }
  }

  (best_at, best_score)
}

// Returns the block's best stretch, trimmed. It has to score something.
pub fn trimmed_best_in(
  block: Block,
  edit section: Section,
  substrings: Substrings,
  width: Size,
  edit scratch: Scratch,
) -> Stretch {
  proved require substrings.fits(section)
    and block.is_in(section.shape())
    and 1 <= width <= substrings.plan.reach
  proved require not block.is_within(substrings, width, 0)

  claim never panics
  claim terminates
  claim substrings.fits(section) and section.shape() == (old section).shape()
  claim result.is_of(block, substrings, width) and block.is_within(substrings, width, result.score)

  stretch = best_in(block, edit section, substrings, width, edit scratch)
  spec keys = block.keys(substrings)
  proof section_has_repeats(section, block.place, keys)
  previous = previous_in(
    stretch,
    section.repeats_from(block.place),
    block.place.position,
    proof_only(keys),
    proof_only(substrings.plan.reach),
  )
  trimmed(stretch, scratch.worth, previous, proof_only(keys), proof_only(substrings.scoring()))
}

// Returns where each of a stretch's substrings last was, if that's in the stretch too.
fn previous_in(
  stretch: Stretch,
  repeats: [Repeat],
  first: u32,
  keys: ProofOnly<List<u64>>,
  reach: ProofOnly<Int>,
) -> List<Size?> {
  proved require stretch.to <= keys.size < 1 << 32 and are_repeats_of(repeats, first, keys, reach)

  claim never panics
  claim are_earlier_copies(result, stretch, keys)

  var previous = List<Size?>.filled(stretch.to, none)
  for repeat in repeats {
    (at, before) = (Int(repeat.position) - first, Int(repeat.previous) - first)
    if at >= stretch.to { break }
    if before >= stretch.from { previous[at] = before }
  }

  previous
}

// Drops the substrings at each end that are worth nothing, or that the rest of the stretch has too.
fn trimmed(
  stretch: Stretch,
  worth: [u32],
  previous: [Size?],
  keys: ProofOnly<List<u64>>,
  scoring: ProofOnly<Scoring>,
) -> Stretch {
  proved require stretch.from < stretch.to <= min(keys.size, worth.size)
    and stretch.score == scoring.score(keys[stretch.from..stretch.to]) > 0
  proved require are_earlier_copies(previous, stretch, keys)
    and every at in 0..stretch.to { worth[at] == scoring.worth(keys[at]) }

  claim never panics
  claim terminates

  // What's left lies inside the stretch that won, and scores as much.
  claim stretch.from <= result.from < result.to <= stretch.to
  claim result.score == stretch.score == scoring.score(keys[result.from..result.to])

  var from = stretch.from, to = stretch.to
  while worth[to - 1] == 0 or previous[to - 1] is not none {
    invariant from < to <= stretch.to and scoring.score(keys[from..to]) == stretch.score

    to -= 1
  }

  var comes_again = List.filled(to, false)
  for before in previous[..to] {
    invariant comes_again.size == to and every at in 0..to {
      if comes_again[at] { keys[at + 1..to].has(keys[at]) }
    }

    if before is some(at) { comes_again[at] = true }
  }

  while worth[from] == 0 or comes_again[from] {
    // Neither end ever loses a point of the score, so something is always left.
    invariant stretch.from <= from < to and scoring.score(keys[from..to]) == stretch.score

    proof without_first(scoring, keys[from..to])
    from += 1
  }

  Stretch { ..stretch, from, to }
}
