// Uses compact dictionaries as another program would, at sizes that are too large for the other
// tests.

import smalldict { CompactDictionary }
import /demo/hashing { hash_of }
import /demo/traffic { Traffic }
import /tests/samples { byte_values, id_messages, views }

fn main() {
  check_damaged_dictionaries()
  check_traffic_on_every_core()
  check_long_message()
}

// Each of the first 200 bytes, which include all the codes, takes every value. Each later one takes
// two others.
fn check_damaged_dictionaries() {
  ids = id_messages(5001, 1)
  saved = smalldict.train_compact(views(ids[1..]), 4096).dictionary.bytes
  for at, byte in saved {
    check_refused_or_exact(saved[..at], ids[0])
    var damaged = copy saved
    for flipped in 1..256 {
      if at >= 200 and flipped is 2..=254 { continue }
      damaged[at] = byte ^ u8(flipped)
      check_refused_or_exact(damaged, ids[0])
    }
  }
}

fn check_refused_or_exact(saved: [u8], id_message: [u8]) {
  dictionary = CompactDictionary.new(saved) catch _ { return }
  all_bytes = byte_values()
  for message in [id_message, all_bytes[..]] {
    if dictionary.decode(dictionary.encode(message), message.size) != message {
      panic("a damaged dictionary changed a message")
    }
  }
}

// The other tests run parallel loops in order. These numbers came from a run on one core.
fn check_traffic_on_every_core() {
  var traffic = Traffic.new(1)
  texts = traffic.messages(200_000)
  trained = smalldict.train_compact(texts.map(text => text.bytes), 65_536)
  hash = hash_of(trained.dictionary.bytes)
  if hash != 0xde03_22d4_40ce_28ea { panic("the dictionary has changed") }
  if trained.savings.encoded_bytes != 997_456 { panic("the encoded messages have changed") }
}

fn check_long_message() {
  var traffic = Traffic.new(1)
  texts = traffic.messages(2000)
  dictionary = smalldict.train_compact(texts.map(text => text.bytes), 4096).dictionary
  text = traffic.messages(100_000).join("\n")
  message = concat([text, List.filled(1 << 27, u8(0))])
  encoded = dictionary.encode(message)
  if encoded.size > text.size / 2 { panic("a long message didn't shrink") }
  if dictionary.decode(encoded, message.size) != message {
    panic("a long message didn't come back")
  }
}
