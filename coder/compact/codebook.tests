test "a code that wasn't learned has its default lengths" {
  book = Codebook.new(List<Length>.filled(2 * symbol_count, 8)) else panic("it was refused")
  expect Field.all.map(field => Int(book.code(field).words[0].length)) == [8, 8, 5, 7, 7, 7]
}

test "with nothing learned, a leftover is written as itself" {
  book = Codebook.new([]) else panic("the defaults were refused")
  for byte, word in book.code(:leftover).words { expect word.bits == byte and word.length == 8 }
}

test "one bad code spoils the book" {
  var learned = List<Length>.filled(field_count * symbol_count, 8)
  lengths_of(edit learned, each(Field.all))[0] = 9
  expect Codebook.new(learned) is none
}
