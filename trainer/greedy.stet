// Gathers the best stretches of the samples, one at a time, until the budget is spent.
//
// A stretch's score is the total worth of its distinct substrings. Each round takes the stretch
// with the highest score, or the earliest if several tie, and trims the ends that earn nothing.
//
// Each section of the samples has a queue of its own, so that the cores can share a round.

import ./blocks { Block, Scratch }
import ./keys { Keys, SubstringSize }
import ./queue { Queue, Rank }
import ./substrings { Grain, Section, Substrings }

const min_block_size = 256

// A round that needs only this many blocks scored isn't worth handing to other cores.
const tries_alone = 8

pub fn gather(
  samples: [[u8]],
  budget: Size,
  stretch_size: Size,
  substring_size: SubstringSize,
  grain: Grain = Grain {},
) -> List<u8> {
  require stretch_size >= substring_size

  claim result.size <= budget

  // A stretch has this many more bytes than substrings.
  overhang = substring_size - 1
  var (counted, sections) =
    substrings.count(samples, substring_size, stretch_size - overhang, grain)
  var queues = queues_of(samples, sections, counted.keys, max(stretch_size, min_block_size))
  var gathered = List<u8>(), scratch = Scratch.new()
  while budget - gathered.size >= substring_size {
    width = min(stretch_size, budget - gathered.size) - overhang
    edit winner = queues[best_queue(edit queues, counted, width, edit scratch) else break]
    block = winner.top_block()
    stretch = blocks.trimmed_best_in(block, edit winner.section, counted, width, edit scratch)
    bytes = block.bytes[stretch.from..stretch.to + overhang]
    counted.cover_at(winner.section, block.place.position + stretch.from, bytes)

    // The coder can copy across the join with the stretch before, so those substrings count too.
    counted.cover(gathered.last_items(overhang) + bytes[..overhang])
    gathered.extend(bytes)
  }

  gathered
}

fn queues_of(
  samples: [[u8]],
  take sections: List<Section>,
  keys: Keys,
  block_size: Size,
) -> List<Queue> {
  var queues = List<Queue>(), rest = samples, numbered: u32 = 0
  for section in take sections {
    own = rest[..section.sample_count]
    rest = rest[own.size..]
    section_blocks = blocks_of(own, section, keys, block_size)
    first_number = replace(edit numbered, numbered + u32(section_blocks.size))
    queues.push(Queue.new(section, section_blocks, first_number))
  }

  queues
}

fn blocks_of(samples: [[u8]], section: Section, keys: Keys, block_size: Size) -> List<Block> {
  var all = List<Block>(), base = 0
  all.reserve_exact(samples.sum(sample => keys.count_in(sample).ceil_div(block_size)))
  for sample in samples {
    count = keys.count_in(sample)
    for from in 0..count by block_size {
      place = section.place(u32(base + from))
      all.push(Block { bytes: sample[from..], place, starts: u32(min(block_size, count - from)) })
    }

    base += sample.size
  }

  all
}

// Returns the queue whose top block has the best stretch of `width` substrings, if any scores.
fn best_queue(
  edit queues: [Queue],
  counted: Substrings,
  width: Size,
  edit scratch: Scratch,
) -> Size? {
  var best: Rank = 0
  for _ in 0..tries_alone {
    index = try leader(queues)
    top = queues[index].top
    if top == best { return index }
    best = queues[index].rescore(counted, width, best, top, edit scratch)
  }

  floor = best
  queues.parallel_each((_, edit one) => one.settle(counted, width, floor))
  leader(queues)
}

fn leader(queues: [Queue]) -> Size? {
  index = try queues.find_max_by(one => one.top)
  if queues[index].top == 0 { none } else { index }
}
