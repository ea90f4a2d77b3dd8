// Chooses a budget, when training is asked to.
//
// Each candidate budget gets a trial, which builds a dictionary from most of the training samples
// and encodes the rest. The candidate whose trial takes the fewest bytes is chosen.

part proofs/choosing

import ../smalldict { Options, TooLarge, measure }
import ./building
import ./holdout { rise_below, samples_at }

pub type Kind = plain | compact

// Returns the budget to train with. It mustn't see the held-out samples, or the savings on them
// would be the luckiest of several. So it sets aside some of the training samples in their place.
pub fn budget_for(kind: Kind, training: [[u8]], budget: Size, options: Options) -> Size
    fails TooLarge {
  proved require training.sum(sample => sample.size) < 1 << 32

  claim never panics except [smalldict.too_many_bytes, prelude.Slice.sum]
  claim terminates
  claim if not options.choose_budget { succeeds and result == budget }
  claim if succeeds { is_candidate(result, budget) }
  claim if fails { budget >= 1 << 32 }

  // No candidate does better on the samples that the trials are compared on, and no smaller one
  // does as well.
  claim if succeeds and options.choose_budget and training.size >= 2 {
    spec split = trial_split(training, options.seed)
    spec (built_from, compared_on) =
      (samples_at(training, split.built_from), samples_at(training, split.compared_on))
    every other: Size {
      if is_candidate(other, budget) and other != result {
        (trial_bytes(kind, built_from, compared_on, result, options), result)
          < (trial_bytes(kind, built_from, compared_on, other, options), other)
      }
    }
  }

  claim if options.choose_budget and training.size < 2 { succeeds and result == min(budget, 64) }

  if not options.choose_budget { return budget }
  candidates = candidates_up_to(budget)
  if candidates.size == 1 or training.size < 2 { return candidates[0] }

  sides = trial_split(training, options.seed)
  built_from = samples_at(training, sides.built_from)
  compared_on = samples_at(training, sides.compared_on)
  proof part_is_smaller(training, sides.built_from, built_from)
  best_candidate(kind, built_from, compared_on, candidates, options)
}

fn best_candidate(
  kind: Kind,
  built_from: [[u8]],
  compared_on: [[u8]],
  candidates: [Size],
  options: Options,
) -> Size fails TooLarge {
  proved require built_from.sum(sample => sample.size) < 1 << 32
  proved require candidates.size >= 1 and candidates.is_sorted()

  claim never panics except [smalldict.too_many_bytes, prelude.Slice.sum]
  claim terminates
  claim if fails { candidates.any(candidate => candidate >= 1 << 32) }
  claim if succeeds { candidates.has(result) }
  claim if succeeds {
    trial_bytes(kind, built_from, compared_on, result, options) returns fewest
      and every other: Size {
        if candidates.has(other) {
          trial_bytes(kind, built_from, compared_on, other, options) returns bytes
            and (fewest, result) <= (bytes, other)
        }
      }
  }

  // The candidates rise, and min_by returns the first of those that tie.
  candidates.min_by(candidate => trial_bytes(kind, built_from, compared_on, candidate, options))
    else panic("there was no budget to try")
}

// Returns the encoded size of `compared_on`, with a dictionary that's built from `built_from`.
fn trial_bytes(
  kind: Kind,
  built_from: [[u8]],
  compared_on: [[u8]],
  budget: Size,
  options: Options,
) -> Size fails TooLarge {
  proved require built_from.sum(sample => sample.size) < 1 << 32

  claim never panics except [smalldict.too_many_bytes, prelude.Slice.sum]
  claim terminates
  claim if fails { budget >= 1 << 32 }

  match kind {
    :plain => measure(building.plain_from(built_from, budget, options), compared_on).encoded_bytes
    :compact =>
      measure(building.compact_from(built_from, budget, options), compared_on).encoded_bytes
  }
}

// ## The candidates

const smallest = 64

pub spec fn is_candidate(budget: Size, limit: Size) -> Bool {
  budget == limit or (64 <= budget < limit and budget.is_power_of_two())
}

// Returns each power of two from 64 up that's below the limit, and then the limit itself.
fn candidates_up_to(limit: Size) -> List<Size> {
  claim never panics
  claim terminates
  claim every budget: Size { result.has(budget) == is_candidate(budget, limit) }
  claim result.size >= 1 and result[0] == min(limit, 64) and result.is_sorted()

  var budgets = List<Size>(), power = smallest
  while power < limit {
    invariant power >= 64 and power.is_power_of_two() and budgets.is_sorted()
    invariant every budget: Size {
      budgets.has(budget) == (budget < power and budget < limit and is_candidate(budget, limit))
    }

    invariant (budgets.first() else power) == 64
    decreases limit - power

    budgets.push(power)
    power *= 2
  }

  budgets.push(limit)
  budgets
}

// ## The trials' samples

// The indexes of the training samples on each side of the trials, in rising order.
data TrialSplit { built_from: List<Size>, compared_on: List<Size> }

// Splits the training samples into those that the trials of each budget are built from, and those
// that they're compared on. That's a tenth whatever share was held out, since a large one would
// leave the trials little to be built from. If the tenth has under a twentieth of the bytes, the
// longest of the others join it until it has that much.
fn trial_split(samples: [[u8]], seed: Int) -> TrialSplit {
  require samples.size >= 2
  proved require samples.sum(sample => sample.size) < 1 << 32

  claim never panics except [prelude.Slice.sum]
  claim terminates
  claim every index in 0..samples.size {
    result.built_from.has(index) != result.compared_on.has(index)
  }

  claim result.built_from.size >= 1
  claim rise_below(result.built_from, samples.size) and rise_below(result.compared_on, samples.size)

  // Budgets are never compared on a sliver of the bytes, while there's a sample to spare.
  claim result.built_from.size == 1
    or 20 * bytes_at(samples, result.compared_on) >= samples.sum(sample => sample.size)

  // The tenth stays, and others only join it if it's short: the longest first, and then the
  // earliest.
  spec drawn = holdout.split(samples.size, 10, seed)
  claim every index in drawn.held_out { result.compared_on.has(index) }
  claim if 20 * bytes_at(samples, drawn.held_out) >= samples.sum(sample => sample.size) {
    result.built_from == drawn.training and result.compared_on == drawn.held_out
  }

  claim every joined in result.compared_on {
    drawn.held_out.has(joined) or every left in result.built_from {
      (-samples[joined].size, joined) < (-samples[left].size, left)
    }
  }

  tenth = holdout.split(samples.size, 10, seed)
  prove every index in tenth.held_out { index < samples.size }
  wanted = samples.sum(sample => sample.size).ceil_div(20)
  var bytes = tenth.held_out.sum(index => samples[index].size), joined = 0
  if bytes >= wanted {
    return TrialSplit { built_from: tenth.training, compared_on: tenth.held_out }
  }

  others = tenth.training.sorted_by(index => (-samples[index].size, index))
  prove every index in others { index < samples.size }
  while bytes < wanted and joined < others.size - 1 {
    bytes += samples[others[joined]].size
    joined += 1
  }

  // No sample is counted twice.
  compared_on = tenth.held_out + others[..joined]
  prove every at in 0..others.size {
    every earlier in 0..at { others[earlier] != others[at] }
  }

  prove every index in others { not drawn.held_out.has(index) }
  prove every at in 0..compared_on.size {
    every earlier in 0..at { compared_on[earlier] != compared_on[at] }
  }

  TrialSplit { built_from: others[joined..].sorted(), compared_on: compared_on.sorted() }
}

spec fn bytes_at(samples: [[u8]], indexes: [Size]) -> Int {
  indexes.sum(index => samples.get(index)?.size else 0)
}
