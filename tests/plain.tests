// Trains and uses plain dictionaries, as a user of the package would.

import random
import smalldict { Dictionary, Options, Percent, Savings, TooFewSamples, TooLarge, train }
import ./samples { text_readings, views }

test "new messages shrink, and a receiver needs only the dictionary's bytes" {
  samples = text_readings(300, 1)
  trained = train(views(samples), 512)
  receiver = Dictionary.new(trained.dictionary.bytes)
  for message in text_readings(50, 2) {
    encoded = trained.dictionary.encode(message)
    expect encoded.size <= message.size / 4
    expect receiver.decode(encoded) == message
  }
}

test "any samples can be trained on" (samples: List<List<u8>>, budget: Size, options: Options) {
  twice = views(samples) + views(samples)
  if twice.size < 2 {
    expect train(twice, budget, options) fails TooFewSamples {}
    return
  }

  dictionary = train(twice, budget, options).dictionary
  expect dictionary.bytes.size <= budget
  for sample in samples {
    expect dictionary.decode(dictionary.encode(sample)) == sample
  }
}

test "held-out samples decide the savings, and have no effect on the dictionary" (
  seed: Int,
  percent: Percent,
) {
  options = Options { seed, held_out_percent: percent }
  var samples = text_readings(100, seed)
  before = train(views(samples), 4096, options)
  for index in before.held_out { samples[index] = concat(["NEVER SEEN IN TRAINING"]) }
  after = train(views(samples), 4096, options)
  expect after.dictionary.bytes == before.dictionary.bytes
  expect after.savings
    == Savings { messages: percent, original_bytes: 22 * percent, encoded_bytes: 24 * percent }
}

test "noise is reported as a loss" {
  var rng = random.new(1)
  samples = List.filled_by(100, _ => rng.bytes(100))
  expect "{train(views(samples), 1 << 20).savings}"
    == "10 messages, 1000 -> 1020 bytes (-2.0% saved)"
}

test "the percentage is of the original bytes" {
  (encoded_bytes, percent) = each((50, 75.0), (200, 0.0), (300, -50.0))
  expect Savings { messages: 1, original_bytes: 200, encoded_bytes }.percent() == percent
}

test "empty messages have no percentage" {
  expect "{train(["", ""], 10).savings}" == "1 message, 0 -> 1 bytes"
}

test "one sample is too few" { expect train(["alone"], 100) fails TooFewSamples {} }

test "4 GiB of samples is too much for a plain dictionary" {
  megabyte = List.filled(1 << 20, u8(0))
  expect train(List.filled(8192, megabyte[..]), 100, Options {
    held_out_percent: 50,
  }) fails TooLarge {}
}
