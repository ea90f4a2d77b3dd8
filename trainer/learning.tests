import random
import /demo/events { events }
import /tests/samples { views }

fn book_for(samples: [[u8]], stretches: [u8], room: Size = 1000) -> Codebook {
  saved = learn(samples, Dictionary.new(stretches), room).saved
  Codebook.new(header.parse(saved).learned) else panic("the learned codes were refused")
}

test "as many codes are saved as there's room for" {
  texts = events(5, 1)
  (samples, stretches) = (texts.map(text => text.bytes), Dictionary.new(texts[0].first_bytes(80)))
  var saved = learn(samples, stretches, 1000).saved
  expect saved[0] >= 0xfd
  while not saved.is_empty() {
    smaller = learn(samples, stretches, saved.size - 1).saved
    expect smaller.size < saved.size and (smaller.first() else 0xf7) >= saved[0] - 1
    saved = smaller
  }
}

test "a common copy costs fewer bits than a rare one, in its size and in its source" {
  samples = List.filled(50, "common".bytes) + ["uncertain".bytes]
  book = book_for(samples, "uncertain, common")
  expect fields.number_cost(book.code(:copy_size), 2) == 1
  expect fields.number_cost(book.code(:source), 12) == 1
  expect fields.number_cost(book.code(:copy_size), 5) == 2
  expect fields.number_cost(book.code(:source), 1) == 2
}

test "a field that no sample used keeps its default code" {
  expect book_for(["abcdef"], "abcdef").code(:distance).words[5].length == 7
}

test "an unused field keeps its default code even if later fields have codes to save" {
  (book, defaults) = (book_for(["abc"], ""), Codebook.new([]) else panic("they were refused"))
  field = each(Field.copy_size, Field.source, Field.distance)
  expect book.code(field).words == defaults.code(field).words
}

type Few = Int where 0 <= it <= 12
type Room = Int where 60 <= it <= 500

// These samples need under 60 bytes for their codes. They may have no copies, no leftovers, or
// neither.
test "the size that every sample has takes one bit, whichever other fields they use" (
  size: Few,
  letters: Few,
  is_quoted: Bool,
  room: Room,
  seed: u32,
) {
  var rng = random.new(seed)
  owned = List.filled_by(20, _ => List.filled_by(size, _ => u8(rng.below(letters + 1))))
  book = book_for(views(owned), owned[0][..size * Int(is_quoted)], room)
  expect fields.number_cost(book.code(:message_size), size) == 1
}
