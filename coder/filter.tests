import random

fn marks_of(filter: Filter, bytes: [u8]) -> List<Bool> {
  var marks = [u8(0); block]
  filter.mark(bytes, edit marks)
  marks.map(mark => mark >= marked)
}

test "no substring of the dictionary is missed, whatever the size" (seed: u32, distinct: u16) {
  var rng = random.new(seed)
  dictionary = rng.bytes(block + 3)
  expect marks_of(Filter.new(dictionary, distinct), dictionary).all(is_marked => is_marked)
}

test "few substrings that the dictionary lacks are marked, and a block agrees with its single positions" {
  var rng = random.new(1), count = 0
  filter = Filter.new(rng.bytes(4000), 4000)
  for _ in 0..100 {
    bytes = rng.bytes(block + 3)
    marks = marks_of(filter, bytes)
    expect marks == List.filled_by(block, at => filter.may_have(bytes.load_le32(at)))
    count += marks.count(is_marked => is_marked)
  }

  expect count < 100 * block / 40
}
