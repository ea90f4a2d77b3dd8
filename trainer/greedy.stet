// Gathers the best stretches of the samples, one at a time, until the budget is spent.
//
// A stretch's score is the total worth of its distinct substrings. Each round takes the stretch
// with the highest score, or the earliest if several tie, and trims the ends that earn nothing.
//
// Each section of the samples has a queue of its own, so that the cores can share a round.

part proofs/greedy

import ./blocks { Block, Scratch, Stretch }
import ./keys { Keys, SubstringSize, keys_of_part }
import ./proofs/layout { all_samples, total_size }
import ./queue { Queue, Rank, score_in }
import ./scoring { Task, scores_only_fall, scoring_of }
import ./substrings { Grain, Section, Substrings }

// A block is scored as a whole, so the samples are divided again once their blocks are this many
// times too long for the room that's left.
const max_oversize = 4

// A round that needs only this many blocks scored isn't worth handing to other cores.
const tries_alone = 8

pub fn gather(
  samples: [[u8]],
  budget: Size,
  stretch_size: Size,
  substring_size: SubstringSize,
  grain: Grain = Grain {},
) -> List<u8> {
  require stretch_size >= substring_size
  proved require total_size(samples) < 1 << 32

  spec task = task_of(samples, budget, stretch_size, substring_size)
  claim never panics
  claim terminates
  claim result.size <= budget
  claim task.is_done_by(result)

  // A stretch has this many more bytes than substrings.
  overhang = substring_size - 1
  var (counted, sections) =
    substrings.count(samples, substring_size, stretch_size - overhang, grain)
  longest = samples.max_by(sample => sample.size)?.size else 0
  var block_size = max(min(min(stretch_size, budget), longest), grain.block_bytes)
  var queues = queues_of(samples, sections, counted, block_size)
  var gathered = List<u8>(), scratch = Scratch.new()
  spec plan = counted.plan
  spec var first = queues
  loop {
    invariant gathered.size <= budget
      and task.is_greedy(gathered)
      and counted.plan == plan
      and covers_just(counted, gathered)
    invariant have_blocks_of(queues, first)
      and are_sound(queues, counted, task.room(gathered) - overhang)
    invariant are_apart(first)
      and have_samples(first, counted.keys, samples)
      and all_samples(layouts_of(first)) == samples
    decreases budget - gathered.size

    room = min(stretch_size, budget - gathered.size)
    if room < substring_size { break }

    if block_size > max_oversize * max(room, grain.block_bytes) {
      block_size = max(room, grain.block_bytes)
      prove layouts_of(queues) == layouts_of(first)
      queues = queues_of(samples, sections_of(queues), counted, block_size)
      spec first = queues
      proof less_room(queues, counted, room - overhang)
    }

    width = room - overhang
    index = best_queue(edit queues, counted, width, edit scratch) else {
      proof tops_are_limits(task, gathered, first, queues, counted, 0)
      break
    }

    block = queues[index].top_block()
    spec (earlier, ranked) = (counted, queues)
    stretch = queues[index].trimmed_top(counted, width, edit scratch)
    bytes = block.bytes[stretch.from..stretch.to + overhang]
    proof winner_is_best(task, gathered, first, ranked, counted, index, block, stretch)
    proof stretch_is_in(queues[index].section, counted, block, stretch, width)
    counted.cover_at(queues[index].section, block.place.position + stretch.from, bytes)

    // The coder can copy across the join with the stretch before, so those substrings count too.
    join = gathered.last_items(overhang) + bytes[..overhang]
    counted.cover(join)
    proof next_round(
      earlier,
      counted,
      queues,
      gathered,
      bytes,
      join,
      width,
      task.room(gathered + bytes) - overhang,
    )
    gathered.extend(bytes)
  }

  gathered
}

pub spec fn task_of(
  samples: [[u8]],
  budget: Int,
  stretch_size: Int,
  substring_size: SubstringSize,
) -> Task {
  Task {
    keys: Keys.new(substring_size),
    samples: samples.map(sample => copy sample),
    budget,
    stretch_size,
  }
}

fn queues_of(
  samples: [[u8]],
  take sections: List<Section>,
  counted: Substrings,
  block_size: Size,
) -> List<Queue> {
  spec layouts = (old sections).map(section => section.layout)
  proved require all_samples(layouts) == samples
    and total_size(samples) < 1 << 32
    and block_size > 0
  proved require every section in sections { counted.fits(section) }

  claim never panics
  claim terminates
  claim are_apart(result)
    and have_samples(result, counted.keys, samples)
    and are_sound(result, counted, counted.plan.reach)
  claim layouts_of(result) == layouts

  var queues = List<Queue>(), done = 0, numbered: u32 = 0
  proof no_queues(counted.keys)
  for index, section in take sections {
    invariant done == all_samples(layouts[..index]).size <= samples.size
      and numbered <= total_size(samples[..done])
    invariant are_apart(queues)
      and every one in queues { one.first_number + one.blocks.size <= numbered }
    invariant have_samples(queues, counted.keys, samples[..done])
      and are_sound(queues, counted, counted.plan.reach)
    invariant layouts_of(queues) == layouts[..index]

    proof layout.section_is_part(layouts, index)
    own = samples[done..done + section.sample_count]
    prove own == section.layout.samples and samples[..done + own.size] == samples[..done] + own
    section_blocks = blocks_of(own, section, counted, block_size)
    first_number = replace(edit numbered, numbered + u32(section_blocks.size))
    one = Queue.new(section, section_blocks, first_number)
    proof queue.starts_sound(one, counted, counted.plan.reach)
    proof one_more_queue(queues, one, counted.keys, samples[..done], own)
    queues.push(one)
    done += own.size
  }

  queues
}

fn sections_of(take queues: List<Queue>) -> List<Section> {
  claim result.size == (old queues).size
  claim every at, section in result { identical(section, (old queues)[at].section) }

  var sections = List<Section>()
  for one in take queues { sections.push(one.into_section()) }
  sections
}

fn blocks_of(
  samples: [[u8]],
  section: Section,
  counted: Substrings,
  block_size: Size,
) -> List<Block> {
  proved require samples == section.layout.samples and counted.fits(section) and block_size > 0

  claim never panics
  claim terminates
  claim result.size <= total_size(samples) and are_blocks_of(result, counted.keys, samples)
  claim every block in result { block.is_in(section.shape()) }

  keys = counted.keys
  var all = List<Block>(), base = 0
  all.reserve_exact(block_count(samples, keys, block_size))
  for index, sample in samples {
    invariant base == total_size(samples[..index]) and all.size <= base
    invariant every earlier in samples[..index] {
      have_starts(all, earlier, keys.count_in(earlier))
    }

    proof layout.spots_of_sample(section.layout, index)
    count = keys.count_in(sample)
    var from = 0
    spec before = all
    proof no_starts(all, sample)
    while from < count {
      invariant 0 <= from <= count
        and all.size <= base + from
        and before.is_prefix_of(all)
        and have_starts(all, sample, from)
      invariant every block in all { block.is_in(section.shape()) and is_from(block, samples) }

      starts = min(block_size, count - from)
      block = Block {
        bytes: sample[from..],
        place: section.place(u32(base + from)),
        starts: u32(starts),
      }

      proof block_is_in(section.shape(), sample, base, from, block)
      all.push(block)
      from += starts
    }

    prove every earlier in samples[..index] {
      have_starts(all, earlier, keys.count_in(earlier))
    } by {
      more_blocks(before, all, earlier, keys.count_in(earlier))
    }

    base += sample.size
  }

  all
}

fn block_count(samples: [[u8]], keys: Keys, block_size: Size) -> Size {
  proved require total_size(samples) < 1 << 32 and block_size > 0

  claim never panics

  var count = 0
  for index, sample in samples {
    invariant 0 <= count <= total_size(samples[..index])

    count += keys.count_in(sample).ceil_div(block_size)
  }

  count
}

// Returns the queue whose top block has the best stretch of `width` substrings, if any scores.
fn best_queue(
  edit queues: [Queue],
  counted: Substrings,
  width: Size,
  edit scratch: Scratch,
) -> Size? {
  proved require are_apart(queues)
    and are_sound(queues, counted, width)
    and 1 <= width <= counted.plan.reach

  claim never panics
  claim terminates
  claim have_blocks_of(queues, old queues)
    and are_sound(queues, counted, width)
    and is_leader(result, queues)
  claim if result is some(index) { queues[index].earns(queues[index].top, counted, width) }

  var best: Rank = 0
  spec var owner = 0
  for _ in 0..tries_alone {
    invariant have_blocks_of(queues, old queues) and are_sound(queues, counted, width)
    invariant best == 0
      or (0 <= owner < queues.size and (old queues)[owner].earns(best, counted, width))

    index = try leader(queues)
    top = queues[index].top
    proof queue.top_is_ranked(queues[index])
    if top == best { return index }
    spec before = best
    best = queues[index].rescore(counted, width, best, top, edit scratch)
    spec owner = if best == before { owner } else { index }
  }

  floor = best
  spec tried = queues
  queues.parallel_each((k, edit one) => {
    invariant have_blocks_of(queues, tried) and are_sound(queues, counted, width)
    invariant every at in 0..k {
      queues[at].top <= floor or queues[at].earns(queues[at].top, counted, width)
    }

    one.settle(counted, width, floor)
  })

  proof if floor != 0 { queue.top_is_at_least(queues[owner], floor, counted, width) }
  index = try leader(queues)
  proof queue.top_is_ranked(queues[index])
  index
}

fn leader(queues: [Queue]) -> Size? {
  claim is_leader(result, queues)

  index = try queues.find_max_by(one => one.top)
  if queues[index].top == 0 { none } else { index }
}
