// The blocks have every stretch of the samples, so the best block has the best stretch.

part of greedy

// ## Blocks and samples

// Whether the block is the rest of this sample, and begins a stretch at this offset of it.
spec fn has_start(block: Block, sample: [u8], start: Int) -> Bool {
  from = sample.size - block.bytes.size
  0 <= from <= start < from + block.starts and block.bytes == sample[from..]
}

spec fn have_starts(all: [Block], sample: [u8], count: Int) -> Bool {
  opaque
  every start in 0..count {
    any block in all { has_start(block, sample, start) }
  }
}

spec fn is_from(block: Block, samples: [[u8]]) -> Bool {
  opaque
  any sample in samples {
    block.bytes.size <= sample.size and block.bytes == sample[sample.size - block.bytes.size..]
  }
}

spec fn are_blocks_of(all: [Block], keys: Keys, samples: [[u8]]) -> Bool {
  (every block in all { is_from(block, samples) })
    and every sample in samples { have_starts(all, sample, keys.all_in(sample).size) }
}

spec fn have_samples(queues: [Queue], keys: Keys, samples: [[u8]]) -> Bool {
  opaque
  (every one in queues {
    every block in one.blocks { is_from(block, samples) }
  })
    and every sample in samples {
      any one in queues { have_starts(one.blocks, sample, keys.all_in(sample).size) }
    }
}

proof fn no_starts(all: [Block], sample: [u8]) { claim have_starts(all, sample, 0) }

proof fn more_blocks(all: [Block], more: [Block], sample: [u8], count: Int) {
  require all.is_prefix_of(more), have_starts(all, sample, count)

  claim have_starts(more, sample, count)
}

proof fn block_is_in(shape: substrings.Shape, sample: [u8], base: Int, from: Int, block: Block) {
  spec keys = shape.layout.plan.keys

  require shape.layout.has_sample(sample, base),
    shape.layout.size() < 1 << 32,
    0 <= from,
    1 <= block.starts <= keys.all_in(sample).size - from
  require block.bytes == sample[from..],
    block.place.position == base + from,
    shape.has_place(block.place)

  claim block.is_in(shape)
}

proof fn no_queues(keys: Keys) { claim have_samples([], keys, []) }

proof fn one_more_queue(queues: [Queue], one: Queue, keys: Keys, samples: [[u8]], own: [[u8]]) {
  require have_samples(queues, keys, samples), are_blocks_of(one.blocks, keys, own)

  claim have_samples(queues + [one], keys, samples + own)
}

// ## Queues

// No two blocks have the same number.
spec fn are_apart(queues: [Queue]) -> Bool {
  every b in 0..queues.size {
    every a in 0..b {
      queues[a].first_number + queues[a].blocks.size <= queues[b].first_number
    }
  }
}

spec fn are_sound(queues: [Queue], counted: Substrings, width: Int) -> Bool {
  every one in queues { one.is_sound(counted, width) }
}

spec fn have_blocks_of(queues: [Queue], others: [Queue]) -> Bool {
  queues.size == others.size and every at, one in queues { one.has_blocks_of(others[at]) }
}

spec fn layouts_of(queues: [Queue]) -> List<layout.Layout> { queues.map(one => one.section.layout) }

spec fn is_leader(index: Size?, queues: [Queue]) -> Bool {
  if index is some(at) {
    at < queues.size and queues[at].top != 0 and every one in queues { one.top <= queues[at].top }
  } else {
    every one in queues { one.top == 0 }
  }
}

proof fn less_room(queues: [Queue], counted: Substrings, width: Int) {
  require are_sound(queues, counted, counted.plan.reach), width <= counted.plan.reach

  claim every one in queues { one.is_sound(counted, width) } by {
    queue.stays_sound(one, counted, counted, [], counted.plan.reach, width)
  }
}

// ## A round

// Whether the substrings that are worth nothing now are just those of the dictionary.
spec fn covers_just(counted: Substrings, dictionary: [u8]) -> Bool {
  every key: u64 {
    counted.covered_keys.has(key) == counted.keys.all_in(dictionary).has(key)
  }
}

spec fn is_for(counted: Substrings, task: Task, dictionary: [u8]) -> Bool {
  counted.keys == task.keys
    and counted.plan.samples == task.samples
    and covers_just(counted, dictionary)
}

// The score that the tables give a part of a block is its true score.
proof fn score_is_true(
  task: Task,
  dictionary: [u8],
  counted: Substrings,
  block: Block,
  from: Int,
  to: Int,
) {
  require is_for(counted, task, dictionary), 0 <= from < to <= block.keys(counted).size

  claim task.score(dictionary, block.bytes[from..to + task.keys.size - 1])
    == counted.scoring().score(block.keys(counted)[from..to])

  keys_of_part(task.keys, block.bytes, from, to + task.keys.size - 1)
}

proof fn tops_are_limits(
  task: Task,
  dictionary: [u8],
  first: [Queue],
  queues: [Queue],
  counted: Substrings,
  limit: Int,
) {
  spec width = task.room(dictionary) - task.keys.size + 1

  require is_for(counted, task, dictionary),
    have_samples(first, task.keys, task.samples),
    have_blocks_of(queues, first)
  require are_sound(queues, counted, width),
    0 <= limit,
    every one in queues { score_in(one.top) <= limit }

  claim task.nothing_beats(dictionary, limit)

  prove every sample in task.samples {
    every from in 0..sample.size {
      every to in from..min(from + task.room(dictionary), sample.size) + 1 {
        task.score(dictionary, sample[from..to]) <= limit
      }
    }
  } by {
    count = task.keys.all_in(sample).size
    if to - from >= task.keys.size
        and first.find_where(one => have_starts(one.blocks, sample, count)) is some(at) {
      queue.top_is_a_limit(queues[at], counted, width, limit)
      blocks_are_limits(task, dictionary, counted, queues[at].blocks, sample, from, to, limit)
    }
  }
}

proof fn blocks_are_limits(
  task: Task,
  dictionary: [u8],
  counted: Substrings,
  all: [Block],
  sample: [u8],
  from: Int,
  to: Int,
  limit: Int,
) {
  spec overhang = task.keys.size - 1

  require is_for(counted, task, dictionary), have_starts(all, sample, task.keys.all_in(sample).size)
  require every block in all {
    block.is_within(counted, task.room(dictionary) - overhang, limit)
  }

  require 0 <= from, from + overhang < to <= min(from + task.room(dictionary), sample.size)

  claim task.score(dictionary, sample[from..to]) <= limit

  if all.first_where(block => has_start(block, sample, from)) is some(block) {
    skipped = sample.size - block.bytes.size
    score_is_true(task, dictionary, counted, block, from - skipped, to - skipped - overhang)
    prove block.is_within(counted, task.room(dictionary) - overhang, limit)
  }
}

proof fn winner_is_best(
  task: Task,
  dictionary: [u8],
  first: [Queue],
  queues: [Queue],
  counted: Substrings,
  index: Size,
  block: Block,
  stretch: Stretch,
) {
  spec width = task.room(dictionary) - task.keys.size + 1
  spec bytes = block.bytes[stretch.from..stretch.to + task.keys.size - 1]

  require is_for(counted, task, dictionary),
    have_samples(first, task.keys, task.samples),
    have_blocks_of(queues, first)
  require are_sound(queues, counted, width),
    is_leader(index, queues),
    queues[index].block_of(queues[index].top) == block
  require stretch.is_of(block, counted, width),
    stretch.score >= score_in(queues[index].top) > 0,
    task.is_greedy(dictionary)

  claim task.is_greedy(dictionary + bytes)

  score_is_true(task, dictionary, counted, block, stretch.from, stretch.to)
  tops_are_limits(task, dictionary, first, queues, counted, stretch.score)
  prove is_from(block, task.samples)
  if task.samples.first_where(
    sample => block.bytes.size <= sample.size
      and block.bytes == sample[sample.size - block.bytes.size..]
  ) is some(sample) {
    prove appears_at(sample, bytes, sample.size - block.bytes.size + stretch.from)
  }

  one_more_stretch(task, dictionary, bytes)
}

proof fn one_more_stretch(task: Task, dictionary: [u8], stretch: [u8]) {
  require task.is_greedy(dictionary), task.is_best_next(dictionary, stretch), stretch.size > 0

  claim task.is_greedy(dictionary + stretch)

  prove (dictionary + stretch)[..dictionary.size] == dictionary
    and (dictionary + stretch)[dictionary.size..] == stretch
}

proof fn stretch_is_in(
  section: Section,
  counted: Substrings,
  block: Block,
  stretch: Stretch,
  width: Int,
) {
  spec end = stretch.to + counted.keys.size - 1

  require section.layout.plan == counted.plan,
    block.is_in(section.shape()),
    stretch.is_of(block, counted, width)

  claim section.layout.has_keys(
    block.place.position + stretch.from,
    counted.keys.all_in(block.bytes[stretch.from..end]),
  )

  keys_of_part(counted.keys, block.bytes, stretch.from, end)
}

proof fn next_round(
  earlier: Substrings,
  later: Substrings,
  queues: [Queue],
  dictionary: [u8],
  bytes: [u8],
  join: [u8],
  width: Int,
  narrower: Int,
) {
  spec (keys, overhang) = (earlier.keys, earlier.keys.size - 1)
  spec more = keys.all_in(bytes) + keys.all_in(join)

  require bytes.size > overhang,
    join == dictionary[max(dictionary.size - overhang, 0)..] + bytes[..overhang]
  require later.is_after(earlier, more),
    covers_just(earlier, dictionary),
    are_sound(queues, earlier, width),
    narrower <= width

  claim covers_just(later, dictionary + bytes) by { keys_of_join(keys, dictionary, bytes) }
  claim every one in queues { one.is_sound(later, narrower) } by {
    queue.stays_sound(one, earlier, later, more, width, narrower)
  }
}

// Joining two texts makes no new substrings but those across the join.
proof fn keys_of_join(keys: Keys, a: [u8], b: [u8]) {
  spec overhang = keys.size - 1
  spec from = max(a.size - overhang, 0)

  require b.size > overhang

  claim keys.all_in(a + b)
    == keys.all_in(a) + keys.all_in(a[from..] + b[..overhang]) + keys.all_in(b)
}
