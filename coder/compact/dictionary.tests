import random
import ./code

// It has learned a few codes, from weights that have nothing to do with any message.
fn odd_dictionary(edit rng: random.Rng, stretches: [u8]) -> CompactDictionary {
  var learned = List<code.Length>()
  for _ in 0..rng.below(7) {
    var weights = List.filled(256, 0.0)
    for _ in 0..1 << rng.below(7) { weights[rng.below(1 << rng.below(9))] += 1.0 }
    learned.extend(code.lengths_for(weights))
  }

  CompactDictionary.new(header.write(learned) + stretches)
}

fn with_stretches(stretches: [u8]) -> CompactDictionary {
  CompactDictionary.new(header.write([]) + stretches)
}

fn noise(edit rng: random.Rng, size_bits: Int, letters: Int) -> List<u8> {
  List.filled_by(rng.below(1 << rng.below(size_bits)), _ => u8(rng.below(letters)))
}

// Noise, pieces of the stretches, and repeats of the message so far.
fn mixture(edit rng: random.Rng, stretches: [u8], letters: Int) -> List<u8> {
  var message = List<u8>()
  for _ in 0..rng.below(10) {
    message.extend(noise(edit rng, 8, letters))
    message.extend(stretches[rng.below(stretches.size + 1)..].first_items(rng.below(100)))
    if message.is_empty() { continue }
    distance = rng.between(1, message.size)
    for _ in 0..rng.below(1 << rng.below(9)) { message.push(message[message.size - distance]) }
  }

  message
}

test "any message comes back with any codes, and is refused if it's cut or extended" (seed: u32) {
  var rng = random.new(seed)
  letters = [2, 3, 16, 256][rng.below(4)]
  stretches = noise(edit rng, 13, letters)
  sender = odd_dictionary(edit rng, stretches)
  receiver = CompactDictionary.new(sender.bytes)
  message = mixture(edit rng, stretches, letters)
  encoded = sender.encode(message)
  expect encoded.size <= message.size + 4
  expect receiver.decode(encoded, message.size) == message
  expect receiver.decode(encoded[..rng.below(encoded.size)], message.size) fails :truncated
  expect receiver.decode(encoded + [0], message.size) fails :trailing_bytes
  if message.size > 0 {
    expect receiver.decode(encoded, message.size - 1) fails :over_limit
  }
}

test "a damaged message is refused and adds nothing, or keeps to the limit" (seed: u32) {
  var rng = random.new(seed)
  stretches = noise(edit rng, 10, 4)
  dictionary = odd_dictionary(edit rng, stretches)
  var encoded = dictionary.encode(mixture(edit rng, stretches, 4))
  for _ in 0..20 {
    encoded[rng.below(encoded.size)] ^= u8(1 << rng.below(8))
    var buffer = copy "abc".bytes
    dictionary.decode_into(encoded, edit buffer, 1000) catch _ { expect buffer.size == 3 }
    expect buffer.starts_with("abc") and buffer.size <= 1003
  }
}

test "copies come from the stretches, from earlier bytes and from a run" {
  dictionary = with_stretches("parent=;child=")
  message = "parent=4f9c27e1;child=4f9c27e1!!!!!!!!!!"
  expect matcher.find_matches(dictionary.book, dictionary.stretches, message) == [
    packing.Match { at: 0, size: 7, source: :start(0) },
    packing.Match { at: 15, size: 7, source: :start(7) },
    packing.Match { at: 22, size: 8, source: :distance(15) },
    packing.Match { at: 31, size: 9, source: :distance(1) },
  ]
}

test "stretches past 64 KiB are copied too" {
  var rng = random.new(1)
  stretches = rng.bytes(70_000)
  (dictionary, message) = (with_stretches(stretches), stretches.last_items(100))
  expect dictionary.encode(message).size <= 6
  expect dictionary.decode(dictionary.encode(message), 100) == message
}

test "a buffer keeps what it had, and isn't copied from" {
  dictionary = with_stretches("")
  message = each("hello, hello, hello", "")
  var encoded = copy "hello, ".bytes, decoded = copy "< ".bytes
  dictionary.encode_into(message, edit encoded)
  dictionary.decode_into(encoded[7..], edit decoded, message.size)
  expect encoded == concat(["hello, ", dictionary.encode(message)])
  expect decoded == concat(["< ", message])
}

test "bytes that aren't a compact dictionary are refused with a reason" {
  expect CompactDictionary.new("a plain dictionary") fails LoadError.not_compact
  expect CompactDictionary.new([0xf9, 255]) fails LoadError.truncated
  expect CompactDictionary.new([0xf9, 255, 157]) fails LoadError.bad_code
}
