import random
import /demo/events { events }
import /demo/traffic { Traffic }
import /trainer/greedy { gather }
import ./model { ModelEncoder }
import ./wire { Span }

// Few letters give many overlapping matches, and full buckets.
type Letter = u8 where 0 <= it <= 2

test "a message is written as copies and leftover bytes" {
  dictionary = Dictionary.new("temperature=;humidity=")
  encoded = dictionary.encode("temperature=21;humidity=40")
  expect encoded == concat([[0b01001_000, 0, 0b00111_010], "21", [12, 2], "40"])
  expect dictionary.decode(encoded) == "temperature=21;humidity=40".bytes
}

test "the longest of several matches is copied" {
  dictionary = Dictionary.new("GET /api/users GET /api/orders/recent GET /api/items")
  expect dictionary.encode("GET /api/orders/recent") == [0b10011_000, 15, 0]
}

test "any message comes back from the dictionary's bytes alone" (
  bytes: List<u8>,
  message: List<u8>,
) {
  encoded = Dictionary.new(bytes).encode(message)
  expect Dictionary.new(bytes).decode(encoded) == message
}

test "a message with many matches comes back" (bytes: List<Letter>, letters: List<Letter>) {
  dictionary = Dictionary.new(bytes.map(letter => u8(letter)))
  message = letters.map(letter => u8(letter))
  expect dictionary.decode(dictionary.encode(message)) == message
}

test "a message made of pieces of the dictionary and noise comes back" (seed: u32, size: u16) {
  var rng = random.new(seed), message = List<u8>()
  dictionary = Dictionary.new(rng.bytes(2 * Int(size)))
  for _ in 0..rng.below(12) {
    message.extend(rng.bytes(rng.below(1 << rng.below(9))))
    start = rng.below(dictionary.bytes.size + 1)
    message.extend(dictionary.bytes[start..].first_items(rng.below(1 << rng.below(10))))
  }

  encoded = dictionary.encode(message)
  expect dictionary.decode(encoded, message.size) == message
  expect encoded.size <= message.size + 3
  expect dictionary.decode(encoded[..rng.below(encoded.size)]) fails :truncated
}

test "short matches between long runs of noise don't make a message grow" {
  var rng = random.new(1), message = List<u8>()
  dictionary = Dictionary.new(rng.bytes(70_000))
  for piece in 0..40 {
    message.extend(rng.bytes(200))
    message.extend(dictionary.bytes[10 * piece..10 * piece + 4])
  }

  expect dictionary.encode(message).size <= message.size + 3
}

test "a message with nothing to copy grows by a few bytes" {
  (size, growth) = each((0, 1), (6, 1), (7, 2), (134, 2), (135, 3), (16_390, 3), (16_391, 4))
  expect Dictionary.new("").encode(List.filled(size, u8(0))).size == size + growth
}

test "a buffer keeps what it had, and a failure adds nothing to it" {
  dictionary = Dictionary.new("hello, world")
  var encoded = copy "> ".bytes, decoded = copy "< ".bytes
  dictionary.encode_into("hello, you", edit encoded)
  dictionary.decode_into(encoded[2..], edit decoded, max_bytes: 10)
  expect encoded.starts_with("> ") and decoded == "< hello, you".bytes
  expect dictionary.decode_into(encoded[2..], edit decoded, max_bytes: 9) fails :over_limit
  expect decoded == "< hello, you".bytes
}

// This searches the whole dictionary for the longest match at each position.
fn full_search_encode(dictionary: [u8], message: [u8]) -> List<u8> {
  var output = List<u8>(), written = 0, at = 0
  while at < message.size {
    var best = Span { start: 0, size: 0 }
    for start in 0..dictionary.size {
      size = message[at..].common_prefix(dictionary[start..]).size
      if size > best.size { best = Span { start, size } }
    }

    if best.size < 4 {
      at += 1
      continue
    }

    wire.put_step(edit output, message[written..at], best, Addressing.new(u32(dictionary.size)))
    at += best.size
    written = at
  }

  wire.put_last_step(edit output, message[written..])
  output
}

test "the index comes within 5% of a full search, on a trained dictionary" {
  samples = events(500, 1)
  dictionary = Dictionary.new(gather(samples.map(sample => sample.bytes), each(512, 4096), 128, 6))
  messages = events(50, 2)
  indexed = messages.sum(message => dictionary.encode(message).size)
  searched = messages.sum(message => full_search_encode(dictionary.bytes, message).size)
  expect 100 * indexed <= 105 * searched
}

fn expect_model_bytes(bytes: [u8], messages: [[u8]]) {
  (dictionary, model) = (Dictionary.new(bytes), ModelEncoder.new(bytes))
  for message in messages {
    var buffer = copy "> ".bytes
    dictionary.encode_into(message, edit buffer)
    encoded = dictionary.encode(message)
    expect encoded == model.encode(message)
    expect buffer == concat(["> ", encoded])
    expect dictionary.decode(encoded, message.size) == message
  }
}

test "traffic is encoded as the model does it, singly and joined" {
  var traffic = Traffic.new(1)
  bytes = traffic.messages(400).join("").first_bytes(each(20, 256, 4000, 65_536, 70_000))
  texts = traffic.messages(100)
  joined = texts.join("\n")
  expect_model_bytes(bytes, texts.map(text => text.bytes) + [joined.bytes])
}

test "a message that ends anywhere is encoded as the model does it" {
  var traffic = Traffic.new(2)
  bytes = traffic.messages(100).join("")
  message = traffic.messages(4).join("")
  expect_model_bytes(bytes, List.filled_by(message.size, size => message.bytes[..size]))
}

// Few letters give ties and full buckets, and zeros look like the padding after a message.
test "pieces and noise in any alphabet are encoded as the model does it" (seed: u32) {
  var rng = random.new(seed), message = List<u8>()
  letters = [2, 3, 6, 16, 256][rng.below(5)]
  bytes = List.filled_by(rng.below(1 << rng.below(14)), _ => u8(rng.below(letters)))
  for _ in 0..rng.below(40) {
    for _ in 0..rng.below(1 << rng.below(9)) { message.push(u8(rng.below(letters))) }
    message.extend(bytes[rng.below(bytes.size + 1)..].first_items(rng.below(1 << rng.below(9))))
  }

  expect_model_bytes(bytes, [message[..]])
}
