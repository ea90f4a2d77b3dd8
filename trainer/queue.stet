// Keeps a section's blocks under the best score that each last had.
//
// Scores only ever fall, as substrings are covered and the room runs out. So a block is only scored
// again if its last score could beat the best that the round has found. They aren't kept in a heap,
// since it's quicker to sweep for the high ones, and to score those in the order of their memory.

part proofs/queue

import ./blocks { Block, Scratch, Stretch }
import ./substrings { Section, Shape, Substrings, still_fits }

// A block's score in the high half, and its number, inverted, in the low half. So the higher of two
// ranks wins, even in a tie. A block that scores nothing has rank 0.
pub type Rank = u64

fn rank_of(score: u32, number: u32) -> Rank {
  claim if score == 0 {
    result == 0
  } else {
    score_in(result) == score and number_in(result) == number
  }

  if score == 0 { 0 } else { (u64(score) << 32) | ~number }
}

const group_size = 16

// Blocks are scored about this many at a time, so that their waits for memory overlap.
const batch_size = 16

pub type Queue {
  pub readonly section: Section,

  // The blocks are numbered on from those of the sections before.
  pub readonly blocks: List<Block>,
  pub readonly first_number: u32,

  // One for each block, then the highest of each group of those, and the highest of all.
  ranks: List<Rank>,
  peaks: List<Rank>,
  pub readonly top: Rank,
}
  claim @first_number + @blocks.size < 1 << 32 and are_ranks_of(@ranks, @blocks.size, @first_number)
  claim are_peaks_of(@peaks, @ranks) and is_highest(@top, @peaks)

pub fn Queue.new(take section: Section, take blocks: List<Block>, first_number: u32) -> Queue {
  proved require first_number + blocks.size < 1 << 32

  claim never panics
  claim identical(result.section, section)
    and result.blocks == blocks
    and result.first_number == first_number
  claim result.is_unscored()

  ranks = List.filled_by(blocks.size.round_up(group_size), index => {
    if index < blocks.size { rank_of(u32.max_value(), u32(first_number + index)) } else { 0 }
  })

  peaks = List.filled_by(ranks.size / group_size, group => highest(ranks.chunk(group, group_size)))
  Queue { section, blocks, first_number, ranks, top: highest(peaks), peaks }
}

pub fn Queue.into_section(take self) -> Section { @section }

inline fn highest(ranks: [Rank]) -> Rank {
  claim is_highest(result, ranks)

  var best: Rank = 0
  for rank in ranks { best = max(best, rank) }
  best
}

pub fn Queue.top_block(self) -> Block {
  proved require @top != 0

  claim never panics
  claim @block_of(@top) == result

  @blocks[~u32.wrap(@top) - @first_number]
}

// Returns the top block's best stretch, trimmed.
pub fn Queue.trimmed_top(
  edit self,
  substrings: Substrings,
  width: Size,
  edit scratch: Scratch,
) -> Stretch {
  proved require @is_sound(substrings, width)
    and @earns(@top, substrings, width)
    and 1 <= width <= substrings.plan.reach

  claim never panics
  claim terminates
  claim @is_sound(substrings, width)
    and @has_blocks_of(old self)
    and @section.shape() == (old @section).shape()
  claim (old self).block_of(old @top) is some(block)
    and result.is_of(block, substrings, width)
    and result.score >= score_in(old @top)

  block = @top_block()
  spec score = score_in(@top)

  stretch = blocks.trimmed_best_in(block, edit @section, substrings, width, edit scratch)
  proof if stretch.score < score {
    blocks.limit_is_raised(block, substrings, width, stretch.score, score - 1)
  }

  stretch
}

// Scores blocks again until none can beat the best, which is at first `floor`.
pub fn Queue.settle(edit self, substrings: Substrings, width: Size, floor: Rank) {
  proved require @is_sound(substrings, width) and 1 <= width <= substrings.plan.reach

  claim never panics
  claim terminates
  claim @is_sound(substrings, width) and @has_blocks_of(old self)
  claim @top <= floor or @earns(@top, substrings, width)

  var best = floor, scratch = Scratch.new()
  while @top > best {
    // Any best that's above the floor is a score that one of these blocks really has.
    invariant best == floor or @earns(best, substrings, width)
    decreases if @top > best { @top } else { 0 }

    // Taking the highest first raises the best, which spares most of the others.
    best = @rescore(substrings, width, best, @top - @top / 16, edit scratch)
  }

  proof if best != floor { top_is_at_least(self, best, substrings, width) }
}

// Scores the blocks whose ranks are at least `lowest` and above the best so far. Returns the best.
pub simd fn Queue.rescore(
  edit self,
  substrings: Substrings,
  width: Size,
  floor: Rank,
  lowest: Rank,
  edit scratch: Scratch,
) -> Rank {
  proved require @is_sound(substrings, width) and 1 <= width <= substrings.plan.reach and lowest > 0

  claim never panics
  claim terminates
  claim @is_sound(substrings, width) and @has_blocks_of(old self)
  claim result == floor or @earns(result, substrings, width)
  claim @top <= max(lowest - 1, result)

  var batch = [u32(0); batch_size + group_size], best = floor, group = 0
  while group < @peaks.size {
    invariant 0 <= group <= @peaks.size
      and are_peaks_of(@peaks, @ranks)
      and are_ranks_of(@ranks, @blocks.size, @first_number)
    invariant substrings.fits(@section)
      and are_limits_of(@ranks, @blocks, @section.shape(), substrings, width)
    invariant best == floor or is_earned(best, @blocks, @first_number, substrings, width)
    invariant every index in 0..group * group_size { @ranks[index] <= max(lowest - 1, best) }
    decreases @peaks.size - group

    bar = max(lowest - 1, best)
    spec (ranks, least) = (@ranks, best)
    size = next_batch(@ranks, @peaks, bar, edit group, edit batch)
    indexes = batch[..size]
    prove every index in indexes { index < @blocks.size } by { unfold are_ranks_of }
    for index in indexes { @blocks.prefetch(index) }
    for index in indexes { @blocks[index].prefetch(@section) }
    for done, index in indexes {
      invariant are_ranks_of(@ranks, @blocks.size, @first_number) and @ranks.size == ranks.size
      invariant substrings.fits(@section)
        and are_limits_of(@ranks, @blocks, @section.shape(), substrings, width)
      invariant best >= least
        and (best == floor or is_earned(best, @blocks, @first_number, substrings, width))
      invariant every at, rank in @ranks {
        if indexes[..done].has(u32.wrap(at)) { rank <= best } else { rank == ranks[at] }
      }

      spec before = @ranks
      prove @blocks[index].is_in(@section.shape()) by { unfold are_limits_of }
      stretch = blocks.best_in(@blocks[index], edit @section, substrings, width, edit scratch)
      @ranks[index] = rank_of(stretch.score, @first_number + index)
      proof one_is_rescored(
        before,
        @blocks,
        @first_number,
        @section.shape(),
        substrings,
        width,
        index,
        stretch,
        @ranks[index],
      )
      best = max(best, @ranks[index])
    }

    update_peaks(edit @peaks, @ranks, indexes, proof_only(ranks))
  }

  @top = highest(@peaks)
  proof unfold are_peaks_of
  best
}

// Lists the ranks that are above the bar, from this group on, until the batch is about full.
// Returns how many there are.
inline fn next_batch(
  ranks: [Rank],
  peaks: [Rank],
  bar: Rank,
  edit group: Int,
  edit batch: [u32; batch_size + group_size],
) -> Size {
  proved require 0 <= group < peaks.size and are_peaks_of(peaks, ranks) and ranks.size <= 1 << 32

  claim never panics
  claim terminates
  claim old group < group <= peaks.size and result <= batch.size
  claim lists_those_above(batch[..result], ranks, bar, old group * group_size, group * group_size)

  var size = 0
  while size < batch_size {
    invariant old group <= group <= peaks.size
      and 0 <= size <= batch.size
      and (size == 0 or group > old group)
    invariant lists_those_above(
      batch[..size],
      ranks,
      bar,
      old group * group_size,
      group * group_size,
    )
    decreases peaks.size - group

    spec from = group
    group += peaks[group..].find_where(peak => peak > bar) else peaks.size - group
    prove every index in from * group_size..group * group_size { ranks[index] <= bar } by {
      peak_is_above(peaks, ranks, index)
    }

    if group == peaks.size { break }
    for k, rank in ranks.chunk(group, group_size) {
      invariant lists_those_above(
        batch[..size],
        ranks,
        bar,
        old group * group_size,
        group * group_size + k,
      )

      batch[size] = u32(group * group_size + k)
      size += Int(rank > bar)
    }

    group += 1
  }

  size
}

// Works out the peaks again, when just the ranks at these indexes have changed.
inline fn update_peaks(
  edit peaks: [Rank],
  ranks: [Rank],
  indexes: [u32],
  before: ProofOnly<List<Rank>>,
) {
  proved require are_peaks_of(peaks, before)
    and ranks.size == before.size <= 1 << 32
    and every index in indexes { index < ranks.size }
  proved require every at, rank in ranks { indexes.has(u32.wrap(at)) or rank == before[at] }

  claim never panics
  claim are_peaks_of(peaks, ranks)

  for done, index in indexes {
    invariant every group, peak in peaks {
      is_highest(peak, group_of(ranks, group))
        or (peak == (old peaks)[group]
          and not indexes[..done].any(one => one / group_size == group))
    }

    peaks[index / group_size] = highest(ranks.chunk(index / group_size, group_size))
  }

  proof unfold are_peaks_of
  prove every group in 0..peaks.size {
    indexes.any(one => one / group_size == group)
      or group_of(ranks, group) == group_of(before, group)
  }
}
