// Gathers the best stretches of the samples, one at a time, until the budget is spent.
//
// A stretch's score is the total worth of its distinct substrings. Each round takes the stretch
// with the highest score, or the earliest if several tie, and trims the ends that earn nothing.
//
// Scores only ever fall, as substrings are covered and the room runs out. So the stretches wait in
// a heap, in blocks, under the best score that each block last had. Only the top block is scored
// again, and if its score hasn't fallen, no other can beat it.

import ./substrings { SubstringSize, Substrings }

const min_block_size = 256

// The stretches that start at offsets `from..to` of one sample, whose first byte has position
// `base`.
data Block { sample: Size, base: Size, from: Size, to: Size }

// No stretch of this block scores more than `bound`.
data Candidate { bound: Int, block: Size }

// The stretch whose substrings start at positions `from..to`.
data Stretch { from: Size, to: Size, score: Int }

pub fn gather(
  samples: [[u8]],
  budget: Size,
  stretch_size: Size,
  substring_size: SubstringSize,
) -> List<u8> {
  require stretch_size >= substring_size

  claim result.size <= budget

  var substrings = Substrings.count(samples, substring_size)
  blocks = blocks_of(samples, substring_size, max(stretch_size, min_block_size))
  unscored = List.filled_by(blocks.size, block => Candidate { bound: Int.max_value(), block })
  var heap = Heap.of(unscored, is_better), gathered = List<u8>(), scratch = List<Int>()
  while budget - gathered.size >= substring_size {
    top = heap.pop(is_better) else break
    block = blocks[top.block]
    longest = min(stretch_size, budget - gathered.size)
    best = best_in(block, samples[block.sample].size, substrings, longest, edit scratch)
    if best.score == 0 { continue }
    heap.push(Candidate { ..top, bound: best.score }, is_better)
    if best.score < top.bound { continue }

    stretch = trimmed(best, substrings)
    bytes =
      samples[block.sample][stretch.from - block.base..stretch.to - block.base + substring_size - 1]
    gathered.extend(bytes)

    // The coder can copy across the join with the stretch before, so those substrings count too.
    substrings.cover(gathered.last_items(bytes.size + substring_size - 1))
  }

  gathered
}

fn is_better(a: Candidate, b: Candidate) -> Bool {
  a.bound > b.bound or (a.bound == b.bound and a.block < b.block)
}

fn blocks_of(samples: [[u8]], substring_size: SubstringSize, block_size: Size) -> List<Block> {
  var blocks = List<Block>(), base = 0
  for sample, bytes in samples {
    starts = bytes.size - substring_size + 1
    for from in 0..starts by block_size {
      blocks.push(Block { sample, base, from, to: min(from + block_size, starts) })
    }

    base += bytes.size
  }

  blocks
}

// Returns the block's best stretch of at most `longest` bytes.
//
// An occurrence adds its worth to each stretch that has it and doesn't have the one before. Those
// stretches are neighbors, so `changes` records just where the score rises and where it falls
// again.
fn best_in(
  block: Block,
  sample_size: Size,
  substrings: Substrings,
  longest: Size,
  edit changes: List<Int>,
) -> Stretch {
  claim result.to - result.from + substrings.size - 1 <= longest

  width = longest - substrings.size + 1
  first = block.base + block.from
  end = block.base + min(block.to + width - 1, sample_size - substrings.size + 1)
  changes.clear()
  changes.grow_by(end - first + 1, 0)
  for at, occurrence in substrings.occurrences[first..end] {
    worth = substrings.worth[occurrence.id]
    changes[max(max(at - width + 1, occurrence.after_previous - first), 0)] += worth
    changes[at + 1] -= worth
  }

  var score = 0, best_score = 0, best_at = 0
  for at, change in changes[..block.to - block.from] {
    score += change
    if score > best_score { (best_score, best_at) = (score, at) }
  }

  Stretch { from: first + best_at, to: min(first + best_at + width, end), score: best_score }
}

// Drops the substrings at each end that are worth nothing, or that the rest of the stretch has too.
fn trimmed(stretch: Stretch, substrings: Substrings) -> Stretch {
  require stretch.score > 0

  claim stretch.from <= result.from and result.to <= stretch.to

  var from = stretch.from, to = stretch.to
  while substrings.worth_at(to - 1) == 0 or substrings.occurrences[to - 1].after_previous > from {
    to -= 1
  }

  var comes_again = List.filled(to - from, false)
  for occurrence in substrings.occurrences[from..to] {
    if occurrence.after_previous > from { comes_again[occurrence.after_previous - from - 1] = true }
  }

  while substrings.worth_at(from) == 0 or comes_again[from - stretch.from] { from += 1 }
  Stretch { ..stretch, from, to }
}
