import ./code { Length }

test "a number's symbol has its size and its top four bits" {
  (number, symbol) = each((0, 0), (15, 15), (16, 16), (17, 16), (31, 23), (32, 24), (200, 44))
  expect symbol_of(number) == symbol
}

test "a number of any size reads back, and takes the bits that it's said to cost" {
  code = Code.new(List<Length>.filled(256, 8)) else panic("the lengths were refused")
  power = 1 << each(0..34)
  for number in [power - 1, power, power + power / 3, 2 * power - 1] {
    var writer = Writer.new()
    writer.put(-1, 7)
    put_number(edit writer, code, number)
    writer.put(-1, 32)
    encoded = writer.finish()
    var cursor = Cursor.new(encoded, 7)
    expect read_number(code, encoded, edit cursor) == number
    expect cursor.at == 7 + number_cost(code, number)
  }
}
