// Splits the samples into those that train a dictionary and those that measure it.

import random

pub type Percent = Int where 1 <= it <= 99

// The indexes of the samples on each side, in rising order.
pub data Split { training: List<Size>, held_out: List<Size> }

// Holds out a share of the samples, rounded down, but always at least one. They're drawn at random,
// since taking every tenth, say, could take all of one kind from a log that repeats in a cycle.
pub fn split(count: Size, percent: Percent, seed: Int) -> Split {
  require count >= 2

  claim every index in 0..count { result.training.has(index) != result.held_out.has(index) }
  claim result.training.size + result.held_out.size == count
  claim result.held_out.size == max(count * percent / 100, 1)
  claim result.training.size >= 1
  claim rise_below(result.training, count) and rise_below(result.held_out, count)

  wanted = max(count * percent / 100, 1)
  var rng = random.new(seed), training = List<Size>(), held_out = List<Size>()
  for index in 0..count {
    invariant 0 <= wanted - held_out.size <= count - index
    invariant rise_below(training, index) and rise_below(held_out, index)

    if rng.below(count - index) < wanted - held_out.size {
      held_out.push(index)
    } else {
      training.push(index)
    }
  }

  Split { training, held_out }
}

// The indexes of the training samples on each side of the trials, in rising order.
pub data TrialSplit { built_from: List<Size>, compared_on: List<Size> }

// Splits the training samples into those that the trials of each budget are built from, and those
// that they're compared on. That's a tenth whatever share was held out, since a large one would
// leave the trials little to be built from. If the tenth has under a twentieth of the bytes, the
// longest of the others join it until it has that much.
pub fn trial_split(samples: [[u8]], seed: Int) -> TrialSplit {
  require samples.size >= 2
  proved require samples.sum(sample => sample.size) < 1 << 32

  claim never panics except [prelude.Slice.sum]
  claim terminates
  claim every index in 0..samples.size {
    result.built_from.has(index) != result.compared_on.has(index)
  }

  claim result.built_from.size >= 1
  claim rise_below(result.built_from, samples.size) and rise_below(result.compared_on, samples.size)

  // Budgets are never compared on a sliver of the bytes, while there's a sample to spare.
  claim result.built_from.size == 1
    or 20 * bytes_at(samples, result.compared_on) >= samples.sum(sample => sample.size)

  // The tenth stays, and others only join it if it's short: the longest first, and then the
  // earliest.
  spec drawn = split(samples.size, 10, seed)
  claim every index in drawn.held_out { result.compared_on.has(index) }
  claim if 20 * bytes_at(samples, drawn.held_out) >= samples.sum(sample => sample.size) {
    result.built_from == drawn.training and result.compared_on == drawn.held_out
  }

  claim every joined in result.compared_on {
    drawn.held_out.has(joined) or every left in result.built_from {
      (-samples[joined].size, joined) < (-samples[left].size, left)
    }
  }

  tenth = split(samples.size, 10, seed)
  prove every index in tenth.held_out { index < samples.size }
  wanted = samples.sum(sample => sample.size).ceil_div(20)
  var bytes = tenth.held_out.sum(index => samples[index].size), joined = 0
  if bytes >= wanted {
    return TrialSplit { built_from: tenth.training, compared_on: tenth.held_out }
  }

  others = tenth.training.sorted_by(index => (-samples[index].size, index))
  prove every index in others { index < samples.size }
  while bytes < wanted and joined < others.size - 1 {
    bytes += samples[others[joined]].size
    joined += 1
  }

  // No sample is counted twice.
  compared_on = tenth.held_out + others[..joined]
  prove every at in 0..others.size {
    every earlier in 0..at { others[earlier] != others[at] }
  }

  prove every index in others { not drawn.held_out.has(index) }
  prove every at in 0..compared_on.size {
    every earlier in 0..at { compared_on[earlier] != compared_on[at] }
  }

  TrialSplit { built_from: others[joined..].sorted(), compared_on: compared_on.sorted() }
}

spec fn bytes_at(samples: [[u8]], indexes: [Size]) -> Int {
  indexes.sum(index => samples.get(index)?.size else 0)
}

pub spec fn rise_below(indexes: [Size], limit: Int) -> Bool {
  every at, index in indexes {
    index < limit and every earlier in 0..at { indexes[earlier] < index }
  }
}
