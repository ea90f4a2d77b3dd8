// What a queue's ranks mean: each is a limit on its block's scores, and a fresh one is reached.

part of queue

pub spec fn score_in(rank: Rank) -> Int { Int(rank) / (1 << 32) }

spec fn number_in(rank: Rank) -> Int { (1 << 32) - 1 - Int(rank) % (1 << 32) }

spec fn are_ranks_of(ranks: [Rank], count: Int, first_number: Int) -> Bool {
  opaque

  claim if result { count <= ranks.size < count + group_size }

  count <= ranks.size < count + group_size and every index, rank in ranks {
    rank == 0 or (index < count and score_in(rank) > 0 and number_in(rank) == first_number + index)
  }
}

spec fn is_highest(peak: Rank, ranks: [Rank]) -> Bool {
  (peak == 0 or ranks.has(peak)) and every rank in ranks { rank <= peak }
}

spec fn group_of(ranks: [Rank], group: Int) -> List<Rank> {
  require 0 <= group < ranks.size / group_size

  copy ranks[group * group_size..(group + 1) * group_size]
}

spec fn are_peaks_of(peaks: [Rank], ranks: [Rank]) -> Bool {
  opaque

  claim if result { ranks.size == peaks.size * group_size }

  ranks.size == peaks.size * group_size
    and every group, peak in peaks { is_highest(peak, group_of(ranks, group)) }
}

proof fn peak_is_above(peaks: [Rank], ranks: [Rank], index: Int) {
  require are_peaks_of(peaks, ranks), 0 <= index < ranks.size

  claim ranks[index] <= peaks[index / group_size]
}

// Whether these are the indexes in `from..to` whose ranks are above the bar.
spec fn lists_those_above(indexes: [u32], ranks: [Rank], bar: Rank, from: Int, to: Int) -> Bool {
  0 <= from <= to <= ranks.size
    and (every index in indexes { index < to and ranks[index] > bar })
    and every index in from..to { ranks[index] <= bar or indexes.has(u32.wrap(index)) }
}

spec fn are_limits_of(
  ranks: [Rank],
  all: [Block],
  shape: Shape,
  counts: Substrings,
  width: Int,
) -> Bool {
  opaque
  all.size <= ranks.size and every index, block in all {
    block.is_in(shape) and block.is_within(counts, width, score_in(ranks[index]))
  }
}

// Whether no block has a stretch that scores more than its rank says.
pub spec fn Queue.is_sound(self, counts: Substrings, width: Int) -> Bool {
  counts.fits(@section) and are_limits_of(@ranks, @blocks, @section.shape(), counts, width)
}

pub spec fn Queue.is_unscored(self) -> Bool {
  every index in 0..@blocks.size { score_in(@ranks[index]) == u32.max_value() }
}

pub spec fn Queue.has_blocks_of(self, other: Queue) -> Bool {
  @blocks == other.blocks
    and @first_number == other.first_number
    and @section.layout == other.section.layout
}

pub spec fn Queue.block_of(self, rank: Rank) -> Block? {
  @blocks.get(number_in(rank) - @first_number)
}

spec fn is_earned(
  rank: Rank,
  all: [Block],
  first_number: Int,
  counts: Substrings,
  width: Int,
) -> Bool {
  score_in(rank) > 0
    and all.get(number_in(rank) - first_number) is some(block)
    and not block.is_within(counts, width, score_in(rank) - 1)
}

// Whether this is the rank of one of the blocks, which has a stretch that scores that much.
pub spec fn Queue.earns(self, rank: Rank, counts: Substrings, width: Int) -> Bool {
  is_earned(rank, @blocks, @first_number, counts, width)
}

proof fn one_is_rescored(
  ranks: [Rank],
  all: [Block],
  first_number: Int,
  shape: Shape,
  counts: Substrings,
  width: Int,
  index: Int,
  stretch: Stretch,
  rank: Rank,
) {
  require 0 <= index < all.size,
    are_ranks_of(ranks, all.size, first_number),
    are_limits_of(ranks, all, shape, counts, width)
  require stretch.is_of(all[index], counts, width),
    stretch.from < all[index].starts,
    all[index].is_within(counts, width, stretch.score)
  require if stretch.score == 0 {
    rank == 0
  } else {
    score_in(rank) == stretch.score and number_in(rank) == first_number + index
  }

  claim are_ranks_of(ranks.with_item_at(index, rank), all.size, first_number)

  claim are_limits_of(ranks.with_item_at(index, rank), all, shape, counts, width)

  claim rank == 0 or is_earned(rank, all, first_number, counts, width)
}

pub proof fn top_is_ranked(queue: Queue) {
  require queue.top != 0

  claim score_in(queue.top) > 0 and queue.block_of(queue.top) is not none
}

proof fn top_is_above(queue: Queue, index: Int) {
  require 0 <= index < queue.ranks.size

  claim queue.ranks[index] <= queue.top

  peak_is_above(queue.peaks, queue.ranks, index)
}

pub proof fn top_is_at_least(queue: Queue, rank: Rank, counts: Substrings, width: Int) {
  require queue.is_sound(counts, width), queue.earns(rank, counts, width)

  claim queue.top >= rank

  index = number_in(rank) - queue.first_number
  top_is_above(queue, index)
}

// No block of a queue scores more than its top says.
pub proof fn top_is_a_limit(queue: Queue, counts: Substrings, width: Int, limit: Int) {
  require queue.is_sound(counts, width), score_in(queue.top) <= limit

  claim every index, block in queue.blocks {
    block.is_in(queue.section.shape()) and block.is_within(counts, width, limit)
  } by {
    unfold are_limits_of
    top_is_above(queue, index)
  }
}

pub proof fn starts_sound(queue: Queue, counts: Substrings, width: Int) {
  require queue.is_unscored(),
    counts.fits(queue.section),
    every block in queue.blocks { block.is_in(queue.section.shape()) }

  claim queue.is_sound(counts, width)

  prove every block in queue.blocks { block.is_within(counts, width, u32.max_value()) } by {
    blocks.any_score_fits(block, counts, width)
  }
}

// Scores only ever fall, so the ranks are still limits in the next round.
pub proof fn stays_sound(
  queue: Queue,
  counts: Substrings,
  later: Substrings,
  more: [u64],
  width: Int,
  narrower: Int,
) {
  require queue.is_sound(counts, width), later.is_after(counts, more), narrower <= width

  claim queue.is_sound(later, narrower)

  still_fits(counts, later, more, queue.section)
  prove every index, block in queue.blocks {
    block.is_within(later, narrower, score_in(queue.ranks[index]))
  } by {
    limit = score_in(queue.ranks[index])
    blocks.limit_lasts(
      counts.scoring(),
      later.scoring(),
      block.keys(counts),
      block.starts,
      width,
      narrower,
      limit,
      limit,
    )
  }
}
