// Trains and uses compact dictionaries, as a user of the package would.

import codec
import random
import smalldict { CompactDictionary, CompactTrained, Options, measure, train, train_compact }
import /demo/events { events }
import /demo/traffic { Traffic }
import ./samples { binary_readings, byte_values, id_messages, views }

fn records(count: Size, seed: Int) -> List<List<u8>> {
  var rng = random.new(seed)
  List.filled_by(count, _ => concat(["record={codec.hex(rng.bytes(8))};", [u8(0); 176]]))
}

fn trained_on_ids(budget: Size = 4096) -> CompactTrained {
  train_compact(views(id_messages(5000, 1)), budget)
}

fn trained_on_records() -> CompactTrained { train_compact(views(records(5000, 1)), 4096) }

fn carries(dictionary: CompactDictionary, message: [u8]) -> Bool {
  dictionary.decode(dictionary.encode(message), message.size) == message
}

test "ids take about half a byte a digit, and a receiver needs only the saved bytes" {
  sender = trained_on_ids().dictionary
  receiver = CompactDictionary.new(sender.bytes)
  messages = id_messages(500, 2)
  expect sender.bytes.size <= 4096
  expect measure(sender, views(messages)).encoded_bytes <= 27 * 500
  for message in messages {
    encoded = sender.encode(message)
    expect receiver.decode(encoded, 53) == message
    expect receiver.encode(message) == encoded
  }
}

test "the same samples are held out as for a plain dictionary, and have no part in it" {
  var samples = id_messages(5000, 1)
  before = train_compact(views(samples), 4096)
  expect before.held_out == train(views(samples), 4096).held_out
  expect before.savings.encoded_bytes
    == before.held_out.sum(index => before.dictionary.encode(samples[index]).size)

  for index in before.held_out { samples[index] = List.filled(53, u8('Z')) }
  expect train_compact(views(samples), 4096).dictionary.bytes == before.dictionary.bytes
}

test "padding costs little" {
  expect measure(trained_on_records().dictionary, views(records(500, 2))).encoded_bytes <= 20 * 500
}

test "a message that's unlike the samples grows by a few bytes, or shrinks if it repeats" {
  var rng = random.new(1)
  dictionary = trained_on_ids().dictionary
  for (message, most) in [
    (rng.bytes(40).repeat(10), 100),
    (List<u8>(), 4),
    (byte_values(), 260),
    (rng.bytes(16_384), 16_388),
    (rng.bytes(1_000_000), 1_000_010),
  ] {
    encoded = dictionary.encode(message)
    expect encoded.size <= most
    expect dictionary.decode(encoded, message.size) == message
  }
}

test "a million zeros are tiny, and need a limit of a million" {
  dictionary = trained_on_ids().dictionary
  zeros = List.filled(1_000_000, u8(0))
  encoded = dictionary.encode(zeros)
  expect encoded.size <= 20
  expect dictionary.decode(encoded, 1_000_000) == zeros

  var buffer = copy "abc".bytes
  expect dictionary.decode_into(encoded, edit buffer, 999_999) fails :over_limit
  expect buffer == "abc".bytes
}

test "a message is refused if it's cut short anywhere, or has a byte added" {
  (dictionary, messages) = if each(true, false) {
    (trained_on_ids().dictionary, id_messages(20, 2))
  } else {
    (trained_on_records().dictionary, records(20, 2))
  }

  for message in messages {
    encoded = dictionary.encode(message)
    for size in 0..encoded.size {
      expect dictionary.decode(encoded[..size], 200) fails :truncated
    }

    expect dictionary.decode(encoded + [0], 200) fails :trailing_bytes
  }
}

test "a message that didn't shrink is over the limit as soon as its size is there" {
  dictionary = CompactDictionary.new([])
  encoded = dictionary.encode(byte_values())
  (limit, size) = (each(100, 255), each(4, 200, 259))
  expect encoded.size == 260
  expect dictionary.decode(encoded[..size], limit) fails :over_limit
  expect dictionary.decode(encoded[..3], limit) fails :truncated
  expect dictionary.decode(encoded[..size], 256) fails :truncated
  expect dictionary.decode(encoded[..3], 256) fails :truncated
  expect dictionary.decode(encoded, 256) == byte_values()
}

test "a small budget is kept, and still gives a dictionary" {
  budget = each(0, 1, 100, 300, 1000)
  saved = trained_on_ids(budget).dictionary.bytes
  expect saved.size <= budget
  expect carries(CompactDictionary.new(saved), id_messages(1, 2)[0])
}

test "any samples can be trained on, and the stretches are those of a smaller plain dictionary" (
  samples: List<List<u8>>,
  budget: Size,
  options: Options,
) {
  twice = views(samples) + views(samples)
  if twice.size < 2 {
    expect train_compact(twice, budget, options) fails smalldict.TooFewSamples {}
    return
  }

  compact = train_compact(twice, budget, options)
  left = max(compact.budget - min(48 + compact.budget / 8, 384), 0)
  plain = train(twice, left, Options { ..options, choose_budget: false })
  expect options.choose_budget or compact.budget == budget
  expect compact.dictionary.bytes.size <= budget
  expect compact.held_out == plain.held_out
  for sample in samples { expect carries(compact.dictionary, sample) }
  if compact.dictionary.bytes.ends_with(plain.dictionary.bytes) { return }

  // Those only give way to fewer stretches, which do better than they would with no codes.
  expect compact.budget >= 160 and compact.budget - plain.dictionary.bytes.size < 129
  fewer = train(twice, compact.budget - 160, Options { ..options, choose_budget: false })
  expect compact.dictionary.bytes.ends_with(fewer.dictionary.bytes)
  var training = copy twice
  for index in reverse plain.held_out { training.remove(index) }
  without_codes = CompactDictionary.new(concat([[0xf8], plain.dictionary.bytes]))
  expect measure(compact.dictionary, training).encoded_bytes
    < measure(without_codes, training).encoded_bytes
}

test "4 GiB of samples is too much for a compact dictionary" {
  megabyte = List.filled(1 << 20, u8(0))
  options = Options { held_out_percent: 50 }
  expect train_compact(List.filled(8192, megabyte[..]), 100, options) fails smalldict.TooLarge {}
}

test "an id that comes four times is paid for about once" {
  var rng = random.new(1)
  (dictionary, id) = (trained_on_ids().dictionary, codec.hex(rng.bytes(16)))
  once = dictionary.encode("request_id={id} a= b= c= status=ok")
  expect dictionary.encode("request_id={id} a={id} b={id} c={id} status=ok").size <= once.size + 15
}

test "JSON takes at most three quarters of what it does with a plain dictionary" {
  var traffic = Traffic.new(1)
  texts = if each(true, false) { events(1000, 1) } else { traffic.messages(1000) }
  samples = texts.map(text => text.bytes)
  expect 4 * train_compact(samples, 4096).savings.encoded_bytes
    <= 3 * train(samples, 4096).savings.encoded_bytes
}

test "a dictionary that quotes every sample whole still makes new ids cheap" {
  dictionary = train_compact(views(id_messages(30, 1).repeat(4)), 4096).dictionary
  expect measure(dictionary, views(id_messages(100, 2))).encoded_bytes <= 27 * 100
}

fn numerals(digits: Size) -> List<List<u8>> {
  List.filled_by(10.pow(digits), n => concat([n.zero_pad(digits)]))
}

test "PINs have no copies and still shrink, and so does a message that has one" {
  trained = train_compact(views(numerals(4)), each(4096, 40))
  zeros = List.filled(200, u8(0))
  expect 100 * trained.savings.encoded_bytes <= 70 * trained.savings.original_bytes
  expect trained.dictionary.encode(zeros).size <= 20
  expect carries(trained.dictionary, zeros)
}

fn from_hex(spaced: Str) -> List<u8> {
  codec.from_hex(spaced.replace(" ", "")) else panic("the test's hex is mistyped")
}

test "a budget of 0 or 1 learns nothing from PINs, and writes messages in the default codes" {
  (budget, saved) = each((0, ""), (1, "f8"))
  dictionary = train_compact(views(numerals(4)), budget).dictionary
  zeros = List.filled(200, u8(0))
  expect dictionary.bytes == from_hex(saved)
  expect dictionary.encode("2027") == from_hex("08 44 06 46 e6 06")
  expect dictionary.encode(zeros) == from_hex("58 18 00 78 06 00 00")
  expect carries(dictionary, "2027") and carries(dictionary, zeros)
}

const pin_dictionary =
  "fd 69 a5 1a 27 1b 1b 1b f1 01 1b 76 ff 9a 0e 2d 0a ff 9a 01 1b 76 ff 9a 0e 2d 0a ff 9a"

test "a budget of 40 saves the codes for PINs in 29 known bytes" {
  expect train_compact(views(numerals(4)), 40).dictionary.bytes == from_hex(pin_dictionary)
}

test "a receiver that never trains decodes known messages with a known dictionary" {
  receiver = CompactDictionary.new(from_hex(pin_dictionary))
  expect receiver.decode(from_hex("28 54 03"), 200) == "2027".bytes
  expect receiver.decode(from_hex("1e 05 f7 e0 51 06 00"), 200) == List.filled(200, u8(0))
}

test "codes of three digits have no copies and still shrink" {
  savings = train_compact(views(numerals(3)), 4096).savings
  expect 10 * savings.encoded_bytes <= 22 * savings.messages
}

test "random tokens have no copies and still shrink" {
  var rng = random.new(each(0..5))
  tokens = List.filled_by(5000, _ => concat([codec.base64(rng.bytes(12))]))
  savings = train_compact(views(tokens), 4096).savings
  expect 10 * savings.encoded_bytes <= 133 * savings.messages
}

test "binary readings shrink with a small budget" {
  budget = each(256, 512)
  dictionary = train_compact(views(binary_readings(5000, 1)), budget).dictionary
  expect dictionary.bytes.size <= budget
  expect measure(dictionary, views(binary_readings(500, 2))).encoded_bytes < 44 * 500
}

test "under 160 bytes, the stretches of binary readings keep the room and nothing is learned" {
  samples = binary_readings(5000, 1)
  expect train_compact(views(samples), 159).dictionary.bytes
    == concat([[0xf8], train(views(samples), 92).dictionary.bytes])
}

test "stretches that save more than the codes would are kept" {
  var rng = random.new(1)
  message = rng.bytes(100)
  dictionary = train_compact(List.filled(1000, message[..]), 180).dictionary
  expect dictionary.bytes == concat([[0xf8], message])
  expect dictionary.encode(message).size <= 4
}

type SmallBudget = Int where 160 <= it <= 700

// Half of their bytes are always the same, so a code for leftovers saves about three tenths.
test "binary records shrink by a fifth, with any budget from 160 up" (
  budget: SmallBudget,
  seed: u32,
) {
  var rng = random.new(seed)
  (name, high_bytes, numbers) = (rng.bytes(6), rng.bytes(2), rng.between(8, 16))
  samples = List.filled_by(500, _ => {
    name + List.filled_by(numbers, _ => rng.bytes(2) + high_bytes).flat_map(number => number)
  })

  savings = train_compact(views(samples), budget).savings
  expect 5 * savings.encoded_bytes <= 4 * savings.original_bytes
}
