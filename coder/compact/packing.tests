import ./code { Length }

// In these codes a symbol is written as its own 8 bits, so messages can be worked out by hand.
fn flat_book() -> Codebook {
  Codebook.new(List<Length>.filled(6 * 256, 8)) else panic("the lengths were refused")
}

// A 0 bit, and then these symbols.
fn packed(symbols: [u8]) -> List<u8> {
  var writer = Writer.new()
  writer.put(0, 1)
  for symbol in symbols { writer.put(symbol, 8) }
  writer.finish()
}

// The buffer isn't empty, so a copy from before the message would have something to find.
fn decoded(encoded: [u8], max_bytes: Size = 100) -> Text fails DecodeError {
  var output = copy "secret".bytes
  decode(flat_book(), "hello world", encoded, edit output, max_bytes)
  output[6..].utf8_lossy()
}

test "a message is its size, and then leftovers and copies in turn" {
  encoded = packed([8, 2, 'a', ' ', 1, 7, 1, '!'])
  expect pack(flat_book(), "hello world", "a world!", [Match { at: 2, size: 5, source: :start(6) }])
    == encoded
  expect decoded(encoded) == "a world!"
}

test "a copy may overlap itself, and may end the message" {
  encoded = packed([13, 3, 'a', 'b', 'c', 6, 0, 2])
  matches = [Match { at: 3, size: 10, source: :distance(3) }]
  expect pack(flat_book(), "hello world", "abcabcabcabca", matches) == encoded
  expect decoded(encoded) == "abcabcabcabca"
}

test "a number's low bits follow its symbol" {
  // 0, then 21 as 18 and a 1, no leftovers, 7 more than 4 from source 1, and the same with 6.
  expect decoded([0x24, 0x02, 0x1c, 0x04, 0x00, 0x18, 0x04, 0x00]) == "hello worldhello worl"
}

test "the empty message is just its size" {
  expect pack(flat_book(), "hello world", "", []) == [0, 0]
  expect decoded([0, 0], max_bytes: 0) == ""
}

test "a stored message is a 1, and then a plain one" {
  var encoded = List<u8>()
  store("hi", edit encoded)
  expect encoded == [1, 2, 'h', 'i']
  expect decoded(encoded, max_bytes: 2) == "hi"
  expect decoded(encoded, max_bytes: 1) fails :over_limit
}

test "either form is refused if it's cut short, or if it goes on" {
  encoded = each(packed([13, 1, 'a', 1, 7, 0, 2, 0, 2, 1, '!']), concat([[1, 2], "hi"]))
  expect decoded(encoded) succeeds
  for size in 0..encoded.size { expect decoded(encoded[..size]) fails :truncated }
  expect decoded(encoded + [0]) fails :trailing_bytes
}

test "a copy of bytes that aren't there is refused" {
  expect decoded(packed([5, 0, 1, 8])) fails :outside_dictionary
  expect decoded(packed([4, 0, 0, 0, 0])) fails :outside_dictionary
  expect decoded(packed([5, 1, 'a', 0, 0, 1])) fails :outside_dictionary
}

test "a message that's longer than it said is refused" {
  expect decoded(packed([1, 2, 'a', 'b'])) fails :bad_count
  expect decoded(packed([4, 0, 1, 1])) fails :bad_count
}

test "either form is over the limit once its size is there, whatever follows" (rest: List<u8>) {
  start = each(packed([5]), concat([[1, 5]]), concat([[1, 7, 0x80, 1]]), concat([[1, 0b1000_0101]]))
  expect decoded(start + rest, max_bytes: 4) fails :over_limit
  expect decoded(start[..start.size - 1], max_bytes: 4) fails :truncated
}

test "a stored size that no message could have is over the limit, unless it isn't a number" {
  expect decoded(concat([[1, 7], [u8(0xff); 9], [1]])) fails :over_limit
  expect decoded(concat([[1, 7], [u8(0xff); 10]])) fails :bad_count
}

test "none of a message that's over the limit is built, in either form" {
  zeros = List.filled(1000, u8(0))
  var encoded =
    pack(flat_book(), "hello world", zeros, [Match { at: 1, size: 998, source: :distance(1) }])
  if each(false, true) {
    encoded.clear()
    store(zeros, edit encoded)
  }

  var output = List<u8>()
  expect decode(flat_book(), "", encoded, edit output, 999) fails :over_limit
  expect output == []
  decode(flat_book(), "", encoded, edit output, 1000)
  expect output == zeros
}
