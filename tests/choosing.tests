// Asks training to choose the budget, as a user of the package would.

import random
import smalldict {
  CompactDictionary, Options, Savings, TooFewSamples, measure, train, train_compact,
}
import /demo/events { events }
import ./samples { binary_readings, byte_values, few_long_samples, id_messages, views }

const choosing = Options { choose_budget: true }

type Kind = plain | compact

// What either kind of training returns.
data Outcome { saved: List<u8>, held_out: List<Size>, savings: Savings, budget: Size }

fn outcome(kind: Kind, samples: [List<u8>], budget: Size, options: Options) -> Outcome {
  match kind {
    :plain => {
      one = train(views(samples), budget, options)
      Outcome {
        saved: one.dictionary.bytes,
        held_out: one.held_out,
        savings: one.savings,
        budget: one.budget,
      }
    }
    :compact => {
      one = train_compact(views(samples), budget, options)
      Outcome {
        saved: one.dictionary.bytes,
        held_out: one.held_out,
        savings: one.savings,
        budget: one.budget,
      }
    }
  }
}

fn phrases() -> List<List<u8>> {
  var rng = random.new(1)
  List.filled_by(300, _ => List.filled_by(100, _ => u8('a' + rng.below(26)))).repeat(20)
}

fn copies(count: Size) -> List<List<u8>> { List.filled(count, byte_values(100)) }

test "ids get a small compact dictionary, which saves more than the whole budget would" {
  trained = train_compact(views(id_messages(5000, 1)), 65_536, choosing)
  receiver = CompactDictionary.new(trained.dictionary.bytes)
  messages = id_messages(500, 2)
  expect trained.budget <= 512
  expect messages.sum(message => trained.dictionary.encode(message).size) < 20 * 500
  for message in messages {
    expect receiver.decode(trained.dictionary.encode(message), 53) == message
  }
}

test "the smallest budget that holds every phrase wins its tie with the larger ones" {
  expect outcome(each(Kind.all), phrases(), 1_048_576, choosing).budget == 32_768
}

test "the budget that was given is chosen if all of it helps" {
  expect outcome(each(Kind.all), phrases(), 20_000, choosing).budget == 20_000
}

test "one repeated message gets the first budget that it fits" {
  trained = train(views(copies(1000)), 4096, choosing)
  expect trained.budget == 128 and trained.dictionary.bytes == copies(1)[0]
}

// With this seed, the trials' tenth has none of the long samples. test/long_samples.stet tries
// others.
test "a few long samples that hold most of the bytes get a budget that they fit" {
  options = Options { ..choosing, seed: 4 }
  expect outcome(each(Kind.all), few_long_samples(), 65_536, options).budget == 32_768
}

test "samples of one size are compared on just the tenth" {
  (kind, budget) = each((Kind.plain, 65_536), (Kind.compact, 128))
  expect outcome(kind, id_messages(5000, 1), 65_536, choosing).budget == budget
}

// Only a trial's second dictionary has a code for these.
test "the trials keep room for the codes of binary messages" {
  trained = train_compact(views(binary_readings(5000, 1)), 256, choosing)
  expect trained.budget == 256 and trained.savings.encoded_bytes < 44 * 500
}

test "ordinary training with the chosen budget gives the same result" {
  options = each(Options {}, Options { stretch_size: 32, held_out_percent: 50, seed: 7 })
  (kind, samples, budget) = match each(0..4) {
    0 => (Kind.compact, id_messages(5000, 1), 65_536)
    1 => (each(Kind.all), phrases(), 1_048_576)
    2 => (each(Kind.all), phrases(), 20_000)
    else => (Kind.plain, copies(1000), 4096)
  }

  best = outcome(kind, samples, budget, Options { ..options, choose_budget: true })
  expect best == outcome(kind, samples, best.budget, options)
}

test "a budget of 64 or less is used as it is" {
  budget: Size = each(0, 1, 63, 64)
  expect outcome(each(Kind.all), id_messages(5000, 1), budget, choosing).budget == budget
}

test "two samples are enough, and get the smallest budget" {
  expect outcome(each(Kind.all), id_messages(2, 1), 4096, choosing).budget == 64
  expect train(views(id_messages(2, 1)), 4096, choosing).dictionary.bytes.is_empty()
}

test "one sample is too few to choose a budget, and so is none" {
  expect outcome(each(Kind.all), id_messages(each(0, 1), 1), 4096, choosing) fails TooFewSamples {}
}

test "a user who doesn't ask keeps the budget that they gave" {
  expect outcome(each(Kind.all), copies(10), 4096, Options {}).budget == 4096
}

// Every budget does as badly on these held-out samples, so a choice that looked at them would
// be 64.
test "the held-out samples have no part in the choice" {
  kind = each(Kind.all)
  var samples = copies(1000)
  before = outcome(kind, samples, 4096, choosing)
  for index in before.held_out { samples[index] = List.filled(100, u8(255)) }
  after = outcome(kind, samples, 4096, choosing)
  expect before.budget > 64
  expect after.budget == before.budget and after.saved == before.saved
}

// Returns the samples that the trials are built from, and those that they're compared on.
fn trial_sides(training: [List<u8>], seed: Int) -> (List<List<u8>>, List<List<u8>>) {
  tenth = train(views(training), 0, Options { seed }).held_out
  var built_from = List<List<u8>>(), compared_on = List<List<u8>>()
  for index, sample in training {
    if tenth.has(index) { compared_on.push(sample) } else { built_from.push(sample) }
  }

  total = training.sum(sample => sample.size)
  while 20 * compared_on.sum(sample => sample.size) < total and built_from.size > 1 {
    var longest = 0
    for index, sample in built_from {
      if sample.size > built_from[longest].size { longest = index }
    }

    compared_on.push(built_from.remove(longest))
  }

  (built_from, compared_on)
}

// Trains on just `built_from`, by adding a sample at the one place that's held out.
fn bytes_by_hand(
  kind: Kind,
  built_from: [List<u8>],
  compared_on: [List<u8>],
  budget: Size,
  options: Options,
) -> Size {
  trial = Options { ..options, held_out_percent: 1, choose_budget: false }
  [spare] = train(List.filled(built_from.size + 1, "".bytes), 0, trial).held_out
    else panic("more than one sample was held out")
  var samples = views(built_from)
  samples.insert(spare, "".bytes)
  match kind {
    :plain => measure(train(samples, budget, trial).dictionary, views(compared_on)).encoded_bytes
    :compact =>
      measure(train_compact(samples, budget, trial).dictionary, views(compared_on)).encoded_bytes
  }
}

// Chooses as a user would by hand: trains at each budget without the held-out samples, and compares
// the savings.
fn chosen_by_hand(kind: Kind, samples: [List<u8>], limit: Size, options: Options) -> Size {
  held_out = outcome(kind, samples, limit, Options { ..options, choose_budget: false }).held_out
  var rest = List<List<u8>>()
  for index, sample in samples {
    if not held_out.has(index) { rest.push(sample) }
  }

  if rest.size == 1 { return min(limit, 64) }
  (built_from, compared_on) = trial_sides(rest, options.seed)
  var best = limit, fewest = bytes_by_hand(kind, built_from, compared_on, limit, options)
  for exponent in reverse 6..56 {
    if 1 << exponent >= limit { continue }
    bytes = bytes_by_hand(kind, built_from, compared_on, 1 << exponent, options)
    if bytes <= fewest { (best, fewest) = (1 << exponent, bytes) }
  }

  best
}

type SampleCount = Int where 2 <= it <= 60

test "the choice is the one that a user would make by hand" (
  kind: Kind,
  count: SampleCount,
  limit: u16,
  options: Options,
  is_uneven: Bool,
) {
  var samples = events(count, options.seed).map(text => copy text.bytes)
  for index, edit sample in samples {
    if is_uneven and index % 7 != 0 { sample.truncate(index % 3 * 5) }
  }

  expect outcome(kind, samples, limit, Options { ..options, choose_budget: true }).budget
    == chosen_by_hand(kind, samples, limit, options)
}
