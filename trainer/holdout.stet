// Splits the samples into those that train a dictionary and those that measure it.

import random

pub type Percent = Int where 1 <= it <= 99

// The indexes of the samples on each side, in rising order.
pub data Split { training: List<Size>, held_out: List<Size> }

// Holds out a share of the samples, rounded down, but always at least one. They're drawn at random,
// since taking every tenth, say, could take all of one kind from a log that repeats in a cycle.
pub fn split(count: Size, percent: Percent, seed: Int) -> Split {
  require count >= 2

  claim every index in 0..count { result.training.has(index) != result.held_out.has(index) }
  claim result.training.size + result.held_out.size == count
  claim result.held_out.size == max(count * percent / 100, 1)
  claim result.training.size >= 1
  claim rise_below(result.training, count) and rise_below(result.held_out, count)

  wanted = max(count * percent / 100, 1)
  var rng = random.new(seed), training = List<Size>(), held_out = List<Size>()
  for index in 0..count {
    invariant 0 <= wanted - held_out.size <= count - index
    invariant rise_below(training, index) and rise_below(held_out, index)

    if rng.below(count - index) < wanted - held_out.size {
      held_out.push(index)
    } else {
      training.push(index)
    }
  }

  Split { training, held_out }
}

// Returns the samples that have these indexes.
pub fn samples_at(samples: [[u8]], indexes: [Size]) -> List<[u8]> {
  claim result.size == indexes.size
  claim every at, index in indexes { result[at] == samples[index] }

  indexes.map(index => samples[index])
}

pub spec fn rise_below(indexes: [Size], limit: Int) -> Bool {
  every at, index in indexes {
    index < limit and every earlier in 0..at { indexes[earlier] < index }
  }
}
