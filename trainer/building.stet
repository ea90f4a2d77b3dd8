// Builds a dictionary of either kind for one budget, from all of the samples that it's given.

import ../coder/compact/header
import ../smalldict { CompactDictionary, Dictionary, Options, TooLarge, measure }
import ./greedy
import ./learning

// The code for leftovers always fits in this many bytes. For binary messages it takes up to 129.
const ample_room = 160

pub fn plain_from(training: [[u8]], budget: Size, options: Options) -> Dictionary fails TooLarge {
  proved require training.sum(sample => sample.size) < 1 << 32

  Dictionary.new(greedy.gather(training, budget, options.stretch_size, options.substring_size))
}

// Stretches and codes share the budget. The first attempt gives the stretches their usual share. If
// that leaves no room for any code, a second gives them less, and the better of the two is kept.
pub fn compact_from(training: [[u8]], budget: Size, options: Options) -> CompactDictionary
    fails TooLarge {
  proved require training.sum(sample => sample.size) < 1 << 32

  spec usual = plain_from(training, stretch_budget(budget), options)
  claim never panics except [smalldict.too_many_bytes, prelude.Slice.sum]
  claim terminates
  claim fails == (usual fails)
  claim if succeeds { result.bytes.size <= budget }

  // The usual stretches give way just if they left no code, and the others take fewer bytes.
  claim if succeeds {
    spec before = with_codes(usual, training, budget).dictionary
    if before.bytes.size == 1 + usual.bytes.size and 160 <= budget < 160 + usual.bytes.size {
      spec fewer = plain_from(training, budget - 160, options)
      spec after = with_codes(fewer, training, budget).dictionary
      spec (was, now) = (measure(before, training), measure(after, training))
      identical(result, if now.encoded_bytes < was.encoded_bytes { after } else { before })
    } else {
      identical(result, before)
    }
  }

  stretches = plain_from(training, stretch_budget(budget), options)
  first = with_codes(stretches, training, budget)
  if first.has_codes or not can_make_room(budget, stretches.bytes.size) { return first.dictionary }

  second = with_codes(plain_from(training, budget - ample_room, options), training, budget)
  is_better = measure(second.dictionary, training).encoded_bytes
    < measure(first.dictionary, training).encoded_bytes
  if is_better { second.dictionary } else { first.dictionary }
}

// How much of a budget the stretches usually take. The codes get all that they leave. For text, the
// first code takes about 50 bytes, and all six about 150.
fn stretch_budget(budget: Size) -> Size { max(budget - min(48 + budget / 8, 384), 0) }

// Whether fewer stretches would give the codes ample room that they lack now. A smaller budget has
// no such room to give. And if the stretches already leave it, a second attempt would gain none.
fn can_make_room(budget: Size, stretch_bytes: Size) -> Bool {
  budget >= ample_room and budget - stretch_bytes < ample_room
}

data Attempt { dictionary: CompactDictionary, has_codes: Bool }

// Learns as many codes as fit in what the stretches leave of the budget.
fn with_codes(stretches: Dictionary, training: [[u8]], budget: Size) -> Attempt {
  proved require training.sum(sample => sample.size) < 1 << 32
  proved require stretches.bytes.size < max(budget, 1)

  claim never panics
  claim terminates
  claim result.dictionary.bytes.size <= budget
  claim result.dictionary.stretch_bytes() == stretches.bytes

  learned = learning.learn(training, stretches, budget - stretches.bytes.size)
  proof header.stretches_may_follow(learned.saved, stretches.bytes)

  // The sender loads the saved bytes too, so it can't know anything that a receiver doesn't.
  dictionary = CompactDictionary.new(learned.saved + stretches.bytes) catch _ {
    panic("a trained dictionary didn't load")
  }

  Attempt { dictionary, has_codes: learned.has_codes }
}
