import /demo/events { events }

fn book_for(samples: [[u8]], stretches: [u8]) -> Codebook {
  saved = learn(samples, Dictionary.new(stretches), 1000)
  Codebook.new(header.parse(saved).learned) else panic("the learned codes were refused")
}

test "the codes keep 48 bytes and an eighth of the budget, up to 384" {
  (budget, left) = each((0, 0), (54, 0), (55, 1), (100, 40), (1000, 827), (4096, 3712))
  expect stretch_budget(budget) == left
}

test "as many codes are saved as there's room for" {
  texts = events(5, 1)
  (samples, stretches) = (texts.map(text => text.bytes), Dictionary.new(texts[0].first_bytes(80)))
  var saved = learn(samples, stretches, 1000)
  expect saved[0] >= 0xfd
  while not saved.is_empty() {
    smaller = learn(samples, stretches, saved.size - 1)
    expect smaller.size < saved.size and (smaller.first() else 0xf7) >= saved[0] - 1
    saved = smaller
  }
}

test "a common copy costs fewer bits than a rare one, in its size and in its source" {
  samples = List.filled(50, "common".bytes) + ["uncertain".bytes]
  book = book_for(samples, "uncertain, common")
  expect fields.number_cost(book.code(:copy_size), 2) == 1
  expect fields.number_cost(book.code(:source), 12) == 1
  expect fields.number_cost(book.code(:copy_size), 5) == 2
  expect fields.number_cost(book.code(:source), 1) == 2
}

test "a field that no sample used keeps its default code" {
  expect book_for(["abcdef"], "abcdef").code(:distance).words[5].length == 7
}
