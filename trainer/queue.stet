// Keeps a section's blocks under the best score that each last had.
//
// Scores only ever fall, as substrings are covered and the room runs out. So a block is only scored
// again if its last score could beat the best that the round has found. They aren't kept in a heap,
// since it's quicker to sweep for the high ones, and to score those in the order of their memory.

import ./blocks { Block, Scratch }
import ./substrings { Section, Substrings }

// A block's score in the high half, and its number, inverted, in the low half. So the higher of two
// ranks wins, even in a tie. A block that scores nothing has rank 0.
pub type Rank = u64

fn rank_of(score: u32, number: u32) -> Rank {
  if score == 0 { 0 } else { (u64(score) << 32) | ~number }
}

const group_size = 16

// Blocks are scored about this many at a time, so that their waits for memory overlap.
const batch_size = 16

pub type Queue {
  pub section: Section,

  // The blocks are numbered on from those of the sections before.
  blocks: List<Block>,
  first_number: u32,

  // One for each block, then the highest of each group of those, and the highest of all.
  ranks: List<Rank>,
  peaks: List<Rank>,
  pub readonly top: Rank,
}

pub fn Queue.new(take section: Section, take blocks: List<Block>, first_number: u32) -> Queue {
  ranks = List.filled_by(blocks.size.round_up(group_size), index => {
    if index < blocks.size { rank_of(u32.max_value(), u32(first_number + index)) } else { 0 }
  })

  peaks = ranks.chunks(group_size).map(group => highest(group))
  Queue { section, blocks, first_number, ranks, top: highest(peaks), peaks }
}

inline fn highest(ranks: [Rank]) -> Rank {
  var best: Rank = 0
  for rank in ranks { best = max(best, rank) }
  best
}

pub fn Queue.top_block(self) -> Block { @blocks[~u32.wrap(@top) - @first_number] }

// Scores blocks again until none can beat the best, which is at first `floor`.
pub fn Queue.settle(edit self, substrings: Substrings, width: Size, floor: Rank) {
  var best = floor, scratch = Scratch.new()
  while @top > best {
    // Taking the highest first raises the best, which spares most of the others.
    best = @rescore(substrings, width, best, @top - @top / 16, edit scratch)
  }
}

// Scores the blocks whose ranks are at least `lowest` and above the best so far. Returns the best.
pub simd fn Queue.rescore(
  edit self,
  substrings: Substrings,
  width: Size,
  floor: Rank,
  lowest: Rank,
  edit scratch: Scratch,
) -> Rank {
  var batch = [u32(0); batch_size + group_size], best = floor, group = 0
  while group < @peaks.size {
    bar = max(lowest - 1, best)
    var size = 0
    while size < batch_size {
      group += @peaks[group..].find_where(peak => peak > bar) else @peaks.size - group
      if group == @peaks.size { break }
      for k, rank in @ranks.chunk(group, group_size) {
        batch[size] = u32(group * group_size + k)
        size += Int(rank > bar)
      }

      group += 1
    }

    for index in batch[..size] { @blocks.prefetch(index) }
    for index in batch[..size] { @blocks[index].prefetch(@section) }
    for index in batch[..size] {
      score = blocks.best_in(@blocks[index], edit @section, substrings, width, edit scratch).score
      @ranks[index] = rank_of(score, @first_number + index)
      best = max(best, @ranks[index])
    }

    for index in batch[..size] {
      @peaks[index / group_size] = highest(@ranks.chunk(index / group_size, group_size))
    }
  }

  @top = highest(@peaks)
  best
}
