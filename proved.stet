// The rules that take more than one call to state. The package's users can't import this file.

import ./coder/compact/dictionary as compact
import ./coder/wire
import ./smalldict { CompactDictionary, Dictionary, Options, measure, train, train_compact }
import ./trainer/keys { has_part, keys_are_substrings, keys_of_part }
import ./trainer/scoring { Task, covered_scores_nothing, scoring_of }

// A message comes back exactly, to a receiver that has only the dictionary's bytes, and any limit
// that the message fits.
pub fn comes_back(sender: Dictionary, message: [u8], max_bytes: Size) -> Bool {
  require message.size <= max_bytes

  claim never panics
  claim terminates
  claim succeeds and result

  receiver = Dictionary.new(sender.bytes)
  receiver.decode(sender.encode(message), max_bytes) == message
}

// It does so through buffers too, and they keep what they had.
pub fn comes_back_in_buffers(
  sender: Dictionary,
  message: [u8],
  sent: [u8],
  received: [u8],
) -> Bool {
  claim never panics
  claim terminates
  claim succeeds and result

  var encoded = copy sent, decoded = copy received
  sender.encode_into(message, edit encoded)
  Dictionary.new(sender.bytes).decode_into(encoded[sent.size..], edit decoded, message.size)
  encoded[..sent.size] == sent
    and decoded[..received.size] == received
    and decoded[received.size..] == message
}

// If some bytes decode, then they're refused wherever they're cut short.
pub proof fn cut_is_refused(dictionary: Dictionary, encoded: [u8], max_bytes: Size, size: Size) {
  require dictionary.decode(encoded, max_bytes) succeeds, size < encoded.size

  claim dictionary.decode(encoded[..size], max_bytes) fails :truncated

  wire.cut_is_truncated(dictionary.bytes, encoded, size)
}

// A compact dictionary's bytes always load, and the receiver gets each message back, with any limit
// that it fits. That goes for every dictionary, whether it was trained or loaded from any bytes at
// all.
pub fn compact_comes_back(sender: CompactDictionary, message: [u8], max_bytes: Size) -> Bool {
  require message.size <= max_bytes

  claim never panics
  claim terminates
  claim succeeds and result

  receiver = CompactDictionary.new(sender.bytes)
  receiver.decode(sender.encode(message), max_bytes) == message
}

pub fn compact_comes_back_in_buffers(
  sender: CompactDictionary,
  message: [u8],
  sent: [u8],
  received: [u8],
) -> Bool {
  claim never panics
  claim terminates
  claim succeeds and result

  var encoded = copy sent, decoded = copy received
  sender.encode_into(message, edit encoded)
  CompactDictionary.new(sender.bytes).decode_into(encoded[sent.size..], edit decoded, message.size)
  encoded[..sent.size] == sent
    and decoded[..received.size] == received
    and decoded[received.size..] == message
}

pub proof fn compact_keeps_the_limit(
  dictionary: CompactDictionary,
  message: [u8],
  max_bytes: Size,
) {
  require message.size > max_bytes

  claim dictionary.decode(dictionary.encode(message), max_bytes) fails :over_limit
}

// Once enough of a message that's over the limit has come to give its size, it's refused as over
// the limit, wherever it's cut and whatever follows.
pub proof fn compact_is_refused_by_its_start(
  dictionary: CompactDictionary,
  message: [u8],
  start: [u8],
  received: [u8],
  max_bytes: Size,
) {
  spec encoded = dictionary.encode(message)

  require message.size > max_bytes, dictionary.stated_size(start) is not none
  require start.is_prefix_of(encoded), start.is_prefix_of(received)

  claim dictionary.decode(received, max_bytes) fails :over_limit

  prove dictionary.decode(encoded, max_bytes) fails :over_limit
  compact.size_comes_first(dictionary, start, encoded)
  compact.size_comes_first(dictionary, start, received)
}

// If some bytes decode as a compact message, then they're refused wherever they're cut short, and
// whatever is added to them.
pub proof fn compact_has_one_end(
  dictionary: CompactDictionary,
  encoded: [u8],
  other: [u8],
  max_bytes: Size,
) {
  require dictionary.decode(encoded, max_bytes) succeeds, other != encoded

  claim if other.is_prefix_of(encoded) { dictionary.decode(other, max_bytes) fails :truncated }
  claim if encoded.is_prefix_of(other) { dictionary.decode(other, max_bytes) fails :trailing_bytes }

  if other.is_prefix_of(encoded) or encoded.is_prefix_of(other) {
    compact.only_one_end(dictionary, encoded, other, max_bytes)
  }
}

// With either kind of dictionary, no message is counted as free, or as much longer than it was.
// `measure` can't claim that itself, since it also takes a caller's own encoder.
pub proof fn savings_are_bounded(dictionary: Dictionary, messages: [[u8]]) {
  claim if measure(dictionary, messages) returns savings {
    savings.messages <= savings.encoded_bytes <= savings.original_bytes + 10 * savings.messages
  }
}

pub proof fn compact_savings_are_bounded(dictionary: CompactDictionary, messages: [[u8]]) {
  claim if measure(dictionary, messages) returns savings {
    savings.messages <= savings.encoded_bytes <= savings.original_bytes + 10 * savings.messages
  }
}

// Ordinary training with the budget that was chosen gives the same result.
pub proof fn choosing_is_ordinary_training(samples: [[u8]], budget: Size, options: Options) {
  require train(samples, budget, options) succeeds

  spec best = train(samples, budget, options)
  claim train(samples, best.budget, Options { ..options, choose_budget: false }) returns again
    and again.dictionary.bytes == best.dictionary.bytes
    and again.held_out == best.held_out
    and again.savings == best.savings
}

pub proof fn compact_choosing_is_ordinary_training(
  samples: [[u8]],
  budget: Size,
  options: Options,
) {
  require train_compact(samples, budget, options) succeeds

  spec best = train_compact(samples, budget, options)
  claim train_compact(samples, best.budget, Options {
    ..options,
    choose_budget: false,
  }) returns again
    and again.dictionary.bytes == best.dictionary.bytes
    and again.held_out == best.held_out
    and again.savings == best.savings
}

// `train` claims that each stretch has the best score, which it states by keys. In terms of bytes,
// a substring scores the number of samples that have it, unless it's covered or only one does.
pub proof fn substring_scores_its_sharers(task: Task, dictionary: [u8], substring: [u8]) {
  spec sharers = task.samples.count(sample => has_part(sample, substring))

  require substring.size == task.keys.size

  claim task.score(dictionary, substring)
    == if has_part(dictionary, substring) or sharers < 2 { 0 } else { sharers }

  key = task.keys.of(substring)
  prove task.keys.all_in(substring) == [key]
  keys_are_substrings(task.keys, dictionary, substring)
}

// No budget goes to a stretch that the dictionary already has.
pub proof fn nothing_is_gathered_twice(task: Task, dictionary: [u8], from: Size, to: Size) {
  require from <= to <= dictionary.size

  claim not task.is_best_next(dictionary, dictionary[from..to])

  if to - from >= task.keys.size { keys_of_part(task.keys, dictionary, from, to) }
}
