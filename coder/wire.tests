import random
import /tests/samples { byte_values }

const letters = "abcdefghijklmnopqrstuvwxyzABCDEFGHIJKLMNOPQRSTUVWXYZ"

fn decoded(dictionary: [u8], encoded: [u8], max_bytes: Size = 1 << 20) -> List<u8> {
  var output = List<u8>()
  decode(dictionary, encoded, edit output, max_bytes)
  output
}

// This has every part of the format.
fn sample() -> List<u8> {
  var output = List<u8>()
  put_step(edit output, "12", Span { start: 2, size: 4 }, Addressing.new(u32(letters.size)))
  put_step(edit output, "34567890", Span { start: 1, size: 36 }, Addressing.new(u32(letters.size)))
  put_last_step(edit output, "!")
  output
}

test "the format, worked by hand" {
  expect sample()
    == concat([[0b00001_010], "12", [2], [0b11111_111, 1], "34567890", [2, 1], [1], "!"])
  expect decoded(letters, sample()) == "12cdef34567890bcdefghijklmnopqrstuvwxyzABCDEFGHIJK!".bytes
  expect decoded("", [0]) == []
}

test "a step reads back and has its stated cost, on each side of every change of form" {
  dictionary = List.filled_by(17_000, i => u8(i % 251))
  leftovers = List.filled(each(0, 6, 7, 134, 135, 16_390, 16_391), u8(255))
  size = each(4, 33, 34, 161, 162, 16_417, 16_418)
  var encoded = List<u8>()
  (span, addressing) = (Span { start: 300, size }, Addressing.new(u32(dictionary.size)))
  put_step(edit encoded, leftovers, span, addressing)
  expect encoded.size == leftovers.size + step_cost(leftovers.size, span, addressing)
  put_last_step(edit encoded, "")
  expect decoded(dictionary, encoded) == concat([leftovers, dictionary[300..300 + size]])
}

test "pending steps come out as the same bytes" (
  size: u32,
  steps: List<(u8, u8, u32)>,
  last: List<u8>,
) {
  if size == 0 { return }
  (addressing, source) = (Addressing.new(size), byte_values())
  var pending = Pending.new(addressing), output = List<u8>(), expected = List<u8>()
  for (count, extra, position) in steps {
    span = Span { start: position % size, size: min_copy + Int(extra) }
    pending.add(source, count, span, edit output)
    put_step(edit expected, source[..count], span, addressing)
  }

  pending.finish(last, edit output)
  put_last_step(edit expected, last)
  expect output == expected
}

test "an address reaches the end of a dictionary of any size" {
  (size, width) = each(
    (256, 1),
    (257, 1),
    (259, 2),
    (65_536, 2),
    (65_537, 2),
    (65_539, 3),
    (70_000, 3),
    (1 << 24, 3),
    ((1 << 24) + 9, 4),
  )
  var dictionary = List.filled(size - 4, u8(0)), encoded = List<u8>()
  dictionary.extend("last")
  put_step(edit encoded, "", Span { start: size - 4, size: 4 }, Addressing.new(u32(size)))
  put_last_step(edit encoded, "")
  expect encoded.size == width + 2
  expect decoded(dictionary, encoded) == "last".bytes
}

fn address(dictionary_size: u32, start: Size) -> List<u8> {
  var output = List<u8>()
  Addressing.new(dictionary_size).put(edit output, start)
  output
}

test address {
  256, 255                 => [255]
  257, 254                 => [254]
  257, 256                 => [255, 1]
  4096, 239                => [239]
  4096, 240                => [240, 0]
  4096, 4095               => [255, 15]
  65_536, 0x1234           => [0x12, 0x34]
  65_537, 0x1234           => [0x34, 0x12]
  65_537, 65_536           => [255, 255, 1]
  0xffff_ffff, 0xffff_fffe => [255, 255, 255, 254]
}

test "any address reads back, whatever follows it" (size: u32, position: u32, after: List<u8>) {
  if size == 0 { return }
  start = Int(each(position % size, size - 1))
  bytes = address(size, start)
  expect Addressing.new(size).peek(bytes + after) == (start, bytes.size)
}

test "a message that's cut short anywhere, or has more after it, is refused" {
  encoded = sample()
  for size in 0..encoded.size { expect decoded(letters, encoded[..size]) fails :truncated }
  expect decoded(letters, encoded + [0]) fails :trailing_bytes
}

test "a copy has to end inside the dictionary" {
  expect decoded("abcde", [0b00001_000, 1, 0]) == "bcde".bytes
  expect decoded("abcde", [0b00001_000, 2, 0]) fails :outside_dictionary
  expect decoded("", [0b00001_000, 0, 0]) fails :outside_dictionary
}

test "the largest counts are refused" {
  largest: [u8] = [255, 255, 255, 255, 255, 255, 255, 255, 255, 1]
  expect decoded(letters, concat([[0b00000_111], largest])) fails :bad_count
  expect decoded(letters, concat([[0b11111_000], largest, [0, 0]])) fails :bad_count
  expect decoded(letters, List.filled(20, u8(255))) fails :bad_count
  expect decoded(letters, concat([[0b00000_111], largest[3..]])) fails :truncated
  expect decoded(letters, concat([[0b11111_000], largest[3..], [0, 0]])) fails :outside_dictionary
}

test "a message may be as long as the limit, and no longer" {
  expect decoded(letters, sample(), 51).size == 51
  for limit in 0..51 { expect decoded(letters, sample(), limit) fails :over_limit }
}

// This slow model reads one step at a time, straight into the output.
fn model_decoded(dictionary: [u8], encoded: [u8], max_bytes: Size) -> List<u8> fails DecodeError {
  addressing = Addressing.new(u32(dictionary.size))
  var output = List<u8>(), at = 0
  loop {
    codes = Int(encoded.get(at) else fail :truncated)
    at += 1
    count = read_count(encoded, edit at, codes % 8, 7)
    output.extend(encoded.slice(at, at + count) else fail :truncated)
    at += count
    if output.size > max_bytes { fail :over_limit }
    if codes / 8 == 0 { break }

    size = read_count(encoded, edit at, codes / 8, 31) + 3
    var start = 0
    for k in 0..addressing.prefix_size {
      start += Int(encoded.get(at) else fail :truncated) << (8 * k)
      at += 1
    }

    if start >= addressing.near {
      start += 255 * (start - addressing.near) + (encoded.get(at) else fail :truncated)
      at += 1
    }

    output.extend(dictionary.slice(start, start + size) else fail :outside_dictionary)
    if output.size > max_bytes { fail :over_limit }
  }

  if at < encoded.size { fail :trailing_bytes }
  output
}

fn expect_model_outcome(dictionary: [u8], encoded: [u8], max_bytes: Size) {
  expected = model_decoded(dictionary, encoded, max_bytes) catch problem {
    _ = decoded(dictionary, encoded, max_bytes) catch found {
      expect found == problem
      return
    }

    panic("it should have failed with: {problem}")
  }

  expect decoded(dictionary, encoded, max_bytes) == expected
}

test "any bytes decode, or fail, as in the model" (encoded: List<u8>, max_bytes: u16) {
  expect_model_outcome(letters.repeat(each(0, 1, 10)), encoded, max_bytes)
}

test "steps of every size decode as in the model, even damaged, cut or over the limit" (seed: u32) {
  var rng = random.new(seed), encoded = List<u8>(), total = 0
  dictionary = rng.bytes([40, 256, 3000, 65_400, 65_536, 70_000][rng.below(6)])
  scale = rng.between(3, 9)
  for _ in 0..rng.below(60) {
    leftovers = rng.bytes(rng.below(1 << rng.below(scale)))
    size = min(min_copy + rng.below(2 << rng.below(scale)), dictionary.size)
    start = dictionary.size - size - rng.below(min(1 << rng.below(18), dictionary.size - size + 1))
    put_step(edit encoded, leftovers, Span { start, size }, Addressing.new(u32(dictionary.size)))
    total += leftovers.size + size
  }

  last = rng.bytes(rng.below(1 << rng.below(scale)))
  put_last_step(edit encoded, last)
  total += last.size
  expect decoded(dictionary, encoded, total) == model_decoded(dictionary, encoded, total)
  expect_model_outcome(dictionary, encoded, max(total - 1, 0))
  expect_model_outcome(dictionary, encoded, rng.below(total + 1))
  expect_model_outcome(dictionary, encoded[..rng.below(encoded.size)], total)
  expect_model_outcome(dictionary, encoded + [0], total)
  for _ in 0..5 {
    encoded[rng.below(encoded.size)] = u8(rng.below(256))
    expect_model_outcome(dictionary, encoded, 2 * total)
  }
}
