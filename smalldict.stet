// Trains a shared dictionary on sample messages, and encodes small messages as copies from it.
//
//     trained = smalldict.train(samples, budget: 4096)
//     encoded = trained.dictionary.encode(message)
//
//     receiver = smalldict.Dictionary.new(trained.dictionary.bytes)
//     decoded = receiver.decode(encoded, max_bytes: 10_000)
//
// `train_compact` and `CompactDictionary` are used in the same way. They take longer to code a
// message, and make ids, digits and repeats much cheaper.

pub module

import ./coder/compact/dictionary as compact
import ./coder/compact/header
import ./coder/dictionary as coder
import ./coder/wire
import ./trainer/building
import ./trainer/choosing
import ./trainer/greedy
import ./trainer/holdout { samples_at }
import ./trainer/keys

pub type Dictionary = coder.Dictionary
pub type CompactDictionary = compact.CompactDictionary
pub type DecodeError = wire.DecodeError
pub type LoadError = header.LoadError
pub type TooLarge = coder.TooLarge
pub type Percent = holdout.Percent
pub type SubstringSize = keys.SubstringSize

pub data Options {
  // The most bytes that are gathered in one piece.
  stretch_size: Size = 128,

  // The length of the substrings that stretches are scored by.
  substring_size: SubstringSize = 6,

  // The share of the samples that's kept out of training, to measure the savings on.
  held_out_percent: Percent = 10,

  // Decides which samples those are.
  seed: Int = 0,

  // Makes the budget an upper limit, since a larger dictionary can save less. Training then tries
  // it and each smaller power of two from 64 up, and uses the one that encodes to the fewest bytes.
  choose_budget: Bool = false,
} where stretch_size >= substring_size

pub data Trained {
  dictionary: Dictionary,

  // The indexes of the samples that had no part in training, in rising order.
  held_out: List<Size>,

  // What the dictionary saves on those samples.
  savings: Savings,

  // The budget that it was trained with, which is the one given unless `choose_budget` was set.
  budget: Size,
}

// The same as Trained, for the compact kind.
pub data CompactTrained {
  dictionary: CompactDictionary,
  held_out: List<Size>,
  savings: Savings,
  budget: Size,
}

pub data TooFewSamples {}

pub TooFewSamples is Shown {
  fn text(self) -> Text {
    "training needs at least two samples, since one has to be held out"
  }
}

// Builds a dictionary of at most `budget` bytes. It's smaller if the samples run out of shared
// substrings first. The same arguments always give the same result.
pub fn train(samples: [[u8]], budget: Size, options: Options = Options {}) -> Trained
    fails TooFewSamples | TooLarge {
  spec split = holdout.split(samples.size, options.held_out_percent, options.seed)
  spec used = samples_at(samples, split.training)
  spec budget_used = choosing.budget_for(:plain, used, budget, options)

  // Only a total of sizes can overflow, and that takes over 2^55 bytes of samples.
  claim never panics except [too_many_bytes, prelude.Slice.sum]
  claim terminates
  claim if succeeds { result.dictionary.bytes.size <= result.budget <= budget }

  // The budget is the given one unless it's asked to choose, and no held-out sample affects it.
  claim if succeeds and not options.choose_budget { result.budget == budget }
  claim if succeeds {
    choosing.is_candidate(result.budget, budget) and result.budget == budget_used
  }

  // Each stretch was a best one when it was added, and none that's left would earn anything.
  claim if succeeds {
    are_gathered(result.dictionary.bytes, used, result.budget, options)
  }

  // It refuses just too few samples, or 4 GiB of them or of what it really gathered.
  claim (fails TooFewSamples) == (samples.size < 2)
  claim if samples.size >= 2 {
    (fails TooLarge)
      == (used.sum(sample => sample.size) >= 1 << 32
        or (budget_used fails)
        or greedy.gather(used, budget_used, options.stretch_size, options.substring_size).size
          >= 1 << 32)
  }

  // The dictionary comes from one side of the split, and the savings from the other.
  claim if succeeds {
    result.dictionary.bytes
      == greedy.gather(used, result.budget, options.stretch_size, options.substring_size)
  }

  claim if succeeds { result.held_out == split.held_out }
  claim if succeeds {
    result.savings == measure(result.dictionary, samples_at(samples, result.held_out))
  }

  (training, held_out) = divided(samples, options)
  final_budget = choosing.budget_for(:plain, training, budget, options)
  dictionary = building.plain_from(training, final_budget, options)
  savings = measure(dictionary, samples_at(samples, held_out))
  Trained { dictionary, held_out, savings, budget: final_budget }
}

// Builds a compact dictionary that's saved in at most `budget` bytes. It keeps 48 bytes and an
// eighth of the budget, but no more than 384 bytes, for the codes that it learns. The stretches are
// those that `train` gathers with the rest. If no code fits, it also tries keeping 160 bytes, and
// returns whichever does better. The same arguments always give the same result.
pub fn train_compact(samples: [[u8]], budget: Size, options: Options = Options {}) -> CompactTrained
    fails TooFewSamples | TooLarge {
  spec split = holdout.split(samples.size, options.held_out_percent, options.seed)
  spec used = samples_at(samples, split.training)
  spec budget_used = choosing.budget_for(:compact, used, budget, options)
  spec share = left_for_stretches(budget_used)

  claim never panics except [too_many_bytes, prelude.Slice.sum]
  claim terminates
  claim if succeeds { result.dictionary.bytes.size <= result.budget <= budget }

  // The budget is the given one unless it's asked to choose, and no held-out sample affects it.
  claim if succeeds and not options.choose_budget { result.budget == budget }
  claim if succeeds {
    choosing.is_candidate(result.budget, budget) and result.budget == budget_used
  }

  // The stretches are gathered as in `train`, with their share of the budget.
  claim if succeeds {
    spec stretches = result.dictionary.stretch_bytes()
    are_gathered(stretches, used, left_for_stretches(result.budget), options)
      or (result.budget >= 160 and are_gathered(stretches, used, result.budget - 160, options))
  }

  // It fails in the same cases as `train`.
  claim (fails TooFewSamples) == (samples.size < 2)
  claim if samples.size >= 2 {
    (fails TooLarge)
      == (used.sum(sample => sample.size) >= 1 << 32
        or (budget_used fails)
        or greedy.gather(used, share, options.stretch_size, options.substring_size).size >= 1 << 32)
  }

  // All of the saved bytes come from one side of the split, and the savings from the other.
  claim if succeeds {
    result.dictionary.bytes == building.compact_from(used, result.budget, options).bytes
  }

  claim if succeeds { result.held_out == split.held_out }
  claim if succeeds {
    result.savings == measure(result.dictionary, samples_at(samples, result.held_out))
  }

  (training, held_out) = divided(samples, options)
  final_budget = choosing.budget_for(:compact, training, budget, options)
  dictionary = building.compact_from(training, final_budget, options)
  savings = measure(dictionary, samples_at(samples, held_out))
  CompactTrained { dictionary, held_out, savings, budget: final_budget }
}

spec fn left_for_stretches(budget: Int) -> Int { max(budget - min(48 + budget / 8, 384), 0) }

spec fn are_gathered(stretches: [u8], training: [[u8]], budget: Int, options: Options) -> Bool {
  greedy.task_of(training, budget, options.stretch_size, options.substring_size)
    .is_done_by(stretches)
}

// Returns the samples to train on, and the indexes of the others.
inline fn divided(samples: [[u8]], options: Options) -> (List<[u8]>, List<Size>)
    fails TooFewSamples | TooLarge {
  if samples.size < 2 { fail TooFewSamples {} }
  sides = holdout.split(samples.size, options.held_out_percent, options.seed)
  training = samples_at(samples, sides.training)
  if training.sum(sample => sample.size) > coder.max_size { fail TooLarge {} }
  (training, sides.held_out)
}

// The total size of some messages, before and after each was encoded on its own. It doesn't count
// the dictionary.
pub data Savings { messages: Size, original_bytes: Size, encoded_bytes: Size }

// Returns the share of the bytes that's saved, which is negative if the messages grew. Returns none
// if there were no bytes to save.
pub fn Savings.percent(self) -> F64? {
  claim (result is none) == (@original_bytes == 0)

  if @original_bytes == 0 { return none }
  100.0 * F64(@original_bytes - @encoded_bytes) / F64(@original_bytes)
}

pub Savings is Shown {
  fn text(self) -> Text {
    sizes =
      "{@messages.with_noun("message", "messages")}, {@original_bytes} -> {@encoded_bytes} bytes"
    if @percent() is some(percent) { "{sizes} ({percent.to_fixed(1)}% saved)" } else { sizes }
  }
}

// What `measure` takes: a dictionary of either kind, or an encoder of your own to compare it with.
pub trait Encoder { encode(self, message: [u8]) -> List<u8> }

pub coder.Dictionary is Encoder {
  fn encode(self, message: [u8]) -> List<u8> { @encode(message) }
}

pub compact.CompactDictionary is Encoder {
  fn encode(self, message: [u8]) -> List<u8> { @encode(message) }
}

// Measures a dictionary on any messages, as when you want to know whether it has gone stale.
pub fn measure(dictionary: any Encoder, messages: [[u8]]) -> Savings {
  claim never panics except [too_many_bytes, prelude.Slice.sum]
  claim terminates
  claim result.messages == messages.size
  claim result.original_bytes == messages.sum(message => message.size)
  claim result.encoded_bytes == messages.sum(message => dictionary.encode(message).size)

  Savings {
    messages: messages.size,
    original_bytes: total(messages, message => message.size),
    encoded_bytes: total(messages, message => dictionary.encode(message).size),
  }
}

inline fn total(messages: [[u8]], size_of: fn([u8]) -> Size) -> Size {
  sum = messages.sum(size_of)
  Size.of(sum) else too_many_bytes(sum)
}

fn too_many_bytes(count: Int) -> never {
  proved require count > 1 << 56

  panic("the messages total more than 64 PiB")
}
