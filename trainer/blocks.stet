// Finds the best stretch among those that begin in one block of a sample.

import ./bits { row_size }
import ./substrings { Place, Section, Substrings }

// The stretches that begin in the first `starts` bytes of `bytes`, which is the rest of a sample.
pub data Block { bytes: [u8], place: Place, starts: u32 }

// The stretch whose substrings start at offsets `from..to` of a block. A score fits in 32 bits,
// since it's at most the number of substrings in the samples.
pub data Stretch { from: Size, to: Size, score: u32 }

pub type Scratch { worth: List<u32>, changes: List<Int> }

pub fn Scratch.new() -> Scratch { Scratch { worth: [], changes: [] } }

// Starts loading what `best_in` will need first.
pub inline fn Block.prefetch(self, section: Section) {
  section.prefetch(@place)
  for line in 0..4 { @bytes.prefetch(64 * line) }
}

// Returns the block's best stretch of at most `width` substrings.
//
// `changes` has each stretch's score less that of the one before: it gains a substring and loses
// one. A repeat is taken off again for the stretches that also have its previous occurrence.
pub inline fn best_in(
  block: Block,
  edit section: Section,
  substrings: Substrings,
  width: Size,
  edit scratch: Scratch,
) -> Stretch {
  claim result.to - result.from <= width

  // A stretch that the end of its sample cuts short is part of an earlier one, so it can't win.
  available = substrings.keys.count_in(block.bytes)
  size = min(width, available)
  starts = min(Int(block.starts), available - size + 1)
  count = starts + size - 1

  scratch.worth.grow_to(count.round_up(row_size), 0)
  substrings.look_up(edit section, block.place, block.bytes, count, edit scratch.worth)
  worth = scratch.worth[..count]

  scratch.changes.grow_to(starts + 1, 0)
  edit changes = scratch.changes[..starts + 1]
  changes[0] = worth[..size].sum(one => Int(one))
  for at in 1..starts { changes[at] = Int(worth[at + size - 1]) - worth[at - 1] }

  // Nothing reads this last one, but a repeat may add to it.
  changes[starts] = 0
  for repeat in section.repeats_from(block.place) {
    (at, previous) =
      (Int(repeat.position) - block.place.position, Int(repeat.previous) - block.place.position)
    if at >= count { break }
    (from, to) = (max(at - size + 1, 0), min(previous + 1, starts))
    if from >= to { continue }
    changes[from] -= worth[at]
    changes[to] += worth[at]
  }

  var score = 0, best_score = 0, best_at = 0
  for at, change in changes[..starts] {
    score += change
    if score > best_score { (best_score, best_at) = (score, at) }
  }

  Stretch { from: best_at, to: best_at + size, score: u32(best_score) }
}

// Returns the block's best stretch, less the substrings at each end that are worth nothing, or that
// the rest of the stretch has too. It has to score something.
pub fn trimmed_best_in(
  block: Block,
  edit section: Section,
  substrings: Substrings,
  width: Size,
  edit scratch: Scratch,
) -> Stretch {
  claim result.to - result.from <= width

  stretch = best_in(block, edit section, substrings, width, edit scratch)
  var previous = List<Size?>.filled(stretch.to, none)
  for repeat in section.repeats_from(block.place) {
    (at, before) =
      (Int(repeat.position) - block.place.position, Int(repeat.previous) - block.place.position)
    if at >= stretch.to { break }
    if before >= stretch.from { previous[at] = before }
  }

  var from = stretch.from, to = stretch.to
  while scratch.worth[to - 1] == 0 or previous[to - 1] is not none { to -= 1 }

  var comes_again = List.filled(to, false)
  for before in previous[..to] {
    if before is some(at) { comes_again[at] = true }
  }

  while scratch.worth[from] == 0 or comes_again[from] { from += 1 }
  Stretch { ..stretch, from, to }
}
