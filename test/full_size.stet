// Uses the package as another program would, at sizes that are too large for the other tests.

import random
import smalldict { Dictionary }
import /demo/events { events }
import /demo/hashing { hash_of }
import /demo/traffic { Traffic }

fn main() {
  check_thousands_of_samples()
  check_traffic_on_every_core()
  check_widest_addresses()
}

fn check_thousands_of_samples() {
  texts = events(20_000, 1)
  trained = smalldict.train(texts.map(text => text.bytes), 100_000)
  if not (99_990 <= trained.dictionary.bytes.size <= 100_000) { panic("the budget wasn't met") }

  unseen = events(5000, 2)
  receiver = Dictionary.new(trained.dictionary.bytes)
  var original = 0, sent = 0
  for message in unseen {
    encoded = trained.dictionary.encode(message)
    if receiver.decode(encoded) != message.bytes { panic("a message didn't come back") }
    original += message.size
    sent += encoded.size
  }

  actual = 100.0 - 100.0 * F64(sent) / F64(original)
  reported = trained.savings.percent() else panic("no savings were reported")
  if actual < 84.0 { panic("the savings have fallen") }
  if (actual - reported).abs() > 0.2 { panic("the report doesn't match what new messages save") }
}

// The other tests run parallel loops in order. These numbers came from the trainer and the encoder
// as they were before they were tuned, on one core.
fn check_traffic_on_every_core() {
  var traffic = Traffic.new(1)
  texts = traffic.messages(200_000)
  trained = smalldict.train(texts.map(text => text.bytes), 65_536)
  hash = hash_of(trained.dictionary.bytes)
  if hash != 0x62b7_7dab_145d_ea98 { panic("the dictionary has changed") }
  if trained.savings.encoded_bytes != 1_303_498 { panic("the encoded messages have changed") }
}

fn check_widest_addresses() {
  var rng = random.new(1)
  dictionary = Dictionary.new(rng.bytes((1 << 24) + 100))
  message = dictionary.bytes.last_items(30)
  encoded = dictionary.encode(message)
  if encoded != [0b11011_000, 255, 255, 255, 71, 0] {
    panic("the end of the dictionary wasn't copied")
  }

  if dictionary.decode(encoded) != message { panic("a far copy didn't come back") }
}
