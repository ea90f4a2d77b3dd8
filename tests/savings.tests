// Measures and shows savings, as a user of the package would.

import random
import smalldict { CompactDictionary, Dictionary, Encoder, Savings, measure, train }
import ./samples { views }

test "noise is reported as a loss" {
  var rng = random.new(1)
  samples = List.filled_by(100, _ => rng.bytes(100))
  expect "{train(views(samples), 1 << 20).savings}"
    == "10 messages, 1000 -> 1020 bytes (-2.0% saved)"
}

test "the percentage is of the original bytes" {
  (encoded_bytes, percent) = each((50, 75.0), (200, 0.0), (300, -50.0))
  expect Savings { messages: 1, original_bytes: 200, encoded_bytes }.percent() == percent
}

test "empty messages have no percentage" {
  expect "{train(["", ""], 10).savings}" == "1 message, 0 -> 1 bytes"
}

test "no messages measure as nothing, with either kind of dictionary" {
  expect "{measure(Dictionary.new("hello"), [])}" == "0 messages, 0 -> 0 bytes"
  expect "{measure(CompactDictionary.new([]), [])}" == "0 messages, 0 -> 0 bytes"
}

type Unchanged {}

Unchanged is Encoder {
  fn encode(self, message: [u8]) -> List<u8> { copy message }
}

test "a caller's own encoder can be measured, and its messages may take no bytes" {
  expect "{measure(Unchanged {}, List.filled(5, "".bytes))}" == "5 messages, 0 -> 0 bytes"
}
