// How the changes of a block add up to its stretches' scores.

part of blocks

pub spec fn Scratch.has_worth(self, scoring: Scoring, keys: [u64]) -> Bool {
  keys.size <= @worth.size and every at, key in keys { @worth[at] == scoring.worth(key) }
}

// A block's substrings, and the worth of as many as its stretches reach.
spec data Row { keys: List<u64>, worth: List<u32>, reach: Int }

// No sum of these overflows.
spec fn Row.is_small(self) -> Bool {
  @worth.size <= @keys.size < 1 << 32 and every one in @worth { one < 1 << 30 }
}

// A stretch's total worth, less that of its repeats before `done`.
spec fn Row.net(self, from: Int, to: Int, done: Int) -> Int {
  decreases to - from
  claim result >= 0
  claim if @is_small() { result <= max(to - from, 0) * (1 << 30) }

  if to <= from { return 0 }
  is_repeat = to <= done and previous_of(@keys, to - 1, @reach) >= from
  @net(from, to - 1, done) + if is_repeat { 0 } else { Int(@worth.get(to - 1) else 0) }
}

spec fn Row.change(self, start: Int, size: Int, done: Int) -> Int {
  @net(start, start + size, done)
    - if start == 0 { 0 } else { @net(start - 1, start - 1 + size, done) }
}

spec fn Row.has_changes(self, changes: [Int], size: Int, done: Int) -> Bool {
  changes.last() is some(last)
    and 0 <= last <= done * (1 << 30)
    and every start in 0..changes.size - 1 { changes[start] == @change(start, size, done) }
}

proof fn net_is_score(row: Row, scoring: Scoring, from: Int, to: Int) {
  require 0 <= from <= to <= row.worth.size <= row.keys.size, to - from <= row.reach
  require every at, one in row.worth { one == scoring.worth(row.keys[at]) }
  decreases to - from

  claim row.net(from, to, row.worth.size) == scoring.score(row.keys[from..to])

  if from < to { net_is_score(row, scoring, from, to - 1) }
}

// ## Repeats

spec fn after_repeats(repeats: [Repeat], first: Int) -> Int {
  if repeats.last() is some(last) { last.position + 1 - first } else { 0 }
}

// The repeat at `index` is right, and there's none between it and the one before.
proof fn next_repeat(repeats: [Repeat], first: Int, keys: [u64], reach: Int, index: Int) {
  spec from = after_repeats(repeats[..index], first)
  spec to = if repeats.get(index) is some(repeat) { repeat.position - first } else { keys.size }

  require are_repeats_of(repeats, first, keys, reach), 0 <= index <= repeats.size

  claim every at in from..min(to, keys.size) { previous_of(keys, at, reach) < 0 }
  claim if repeats.get(index) is some(repeat) {
    0 <= from <= to
      and (to >= keys.size or previous_of(keys, to, reach) == max(repeat.previous - first, -1))
  }
}

proof fn net_takes_off(row: Row, from: Int, to: Int, at: Int) {
  require 0 <= from, 0 <= at < row.worth.size
  decreases to - from

  claim row.net(from, to, at + 1)
    == row.net(from, to, at)
      - if at < to and previous_of(row.keys, at, row.reach) >= from {
        Int(row.worth[at])
      } else {
        0
      }

  if from < to { net_takes_off(row, from, to - 1, at) }
}

proof fn one_repeat(row: Row, changes: [Int], size: Int, at: Int, from: Int, to: Int) {
  spec starts = changes.size - 1
  spec worth = Int(row.worth[at])

  require row.is_small(),
    0 <= at < row.worth.size,
    1 <= size <= row.worth.size,
    row.has_changes(changes, size, at)
  require from == max(at - size + 1, 0),
    max(to, 0) == min(previous_of(row.keys, at, row.reach) + 1, starts)

  claim if from >= to {
    row.has_changes(changes, size, at + 1)
  } else {
    row.has_changes(
      changes.with_item_at(from, changes[from] - worth).with_item_at(to, changes[to] + worth),
      size,
      at + 1,
    )
      and changes[from] >= -(1 << 62)
      and changes[to] <= 1 << 62
  }

  prove every start in 0..starts {
    row.change(start, size, at + 1)
      == row.change(start, size, at)
        + if from < to { worth * Int(start == to) - worth * Int(start == from) } else { 0 }
  } by {
    net_takes_off(row, start, start + size, at)
  }
}

proof fn no_repeats_change_nothing(row: Row, changes: [Int], size: Int, from: Int, to: Int) {
  require row.is_small(),
    0 <= from <= to <= row.worth.size,
    1 <= size <= row.worth.size,
    row.has_changes(changes, size, from)
  require every at in from..to { previous_of(row.keys, at, row.reach) < 0 }
  decreases to - from

  claim row.has_changes(changes, size, to)

  if from < to { no_repeats_change_nothing(row, changes, size, from, to - 1) }
}

spec fn are_earlier_copies(previous: [Size?], stretch: Stretch, keys: [u64]) -> Bool {
  previous.size == stretch.to <= keys.size and every at, one in previous {
    if one is some(before) { stretch.from <= before < at and keys[before] == keys[at] }
  }
}

// ## Limits on a block's scores

// Any stretch is part of one that has the full size.
proof fn whole_stretches_suffice(
  scoring: Scoring,
  keys: [u64],
  starts: Int,
  width: Int,
  limit: Int,
) {
  spec size = min(width, keys.size)

  require 1 <= width,
    every start in 0..min(starts, keys.size - size + 1) {
      scoring.score(keys[start..start + size]) <= limit
    }

  claim scores_at_most(scoring, keys, starts, width, limit)

  prove every from in 0..starts {
    every to in from..min(from + width, keys.size) + 1 { scoring.score(keys[from..to]) <= limit }
  } by {
    start = min(from, keys.size - size)
    part_scores_no_more(scoring, keys[start..start + size], from - start, to - start)
  }
}

// A limit still holds when more is covered, when there's less room, and when it's raised.
pub proof fn limit_lasts(
  scoring: Scoring,
  later: Scoring,
  keys: [u64],
  starts: Int,
  width: Int,
  narrower: Int,
  limit: Int,
  higher: Int,
) {
  require scores_at_most(scoring, keys, starts, width, limit),
    scoring.leads_to(later),
    narrower <= width,
    limit <= higher

  claim scores_at_most(later, keys, starts, narrower, higher)
}

pub proof fn limit_is_raised(
  block: Block,
  substrings: Substrings,
  width: Int,
  limit: Int,
  higher: Int,
) {
  require block.is_within(substrings, width, limit), limit <= higher

  claim block.is_within(substrings, width, higher)
}

pub proof fn any_score_fits(block: Block, substrings: Substrings, width: Int) {
  spec keys = block.keys(substrings)

  claim block.is_within(substrings, width, u32.max_value())

  prove every from in 0..block.starts {
    every to in from..min(from + width, keys.size) + 1 {
      substrings.scoring().score(keys[from..to]) <= u32.max_value()
    }
  } by {
    score_fits(substrings, keys[from..to])
  }
}
