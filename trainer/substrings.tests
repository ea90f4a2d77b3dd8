fn Substrings.worth_by_position(self) -> List<u32> {
  @occurrences.map(occurrence => @worth[occurrence.id])
}

test "a substring is worth the number of samples that share it" {
  substrings = Substrings.count(["abcde", "abcdx", "", "abc", "abcde"], 4)
  expect substrings.worth_by_position() == [3, 2, 0, 0, 0, 3, 0, 0, 0, 0, 0, 0, 0, 3, 2, 0, 0, 0]
}

test "repeats inside one sample count once" {
  expect Substrings.count(["aaaaaa"], 4).worth_by_position() == [0, 0, 0, 0, 0, 0]
  expect Substrings.count(["aaaaa", "aaaa"], 4).worth_by_position() == [2, 2, 0, 0, 0, 2, 0, 0, 0]
}

test "zero bytes are like any others" {
  size = each(4..=8)
  zeros = List.filled(size, u8(0))
  worth = Substrings.count([zeros, zeros[1..], zeros], size).worth_by_position()
  expect worth[0] == 2 and worth.sum() == 4
}

test "a covered substring is worth nothing, and the others keep their worth" {
  var substrings = Substrings.count(["abcdef", "abcdef"], 4)
  substrings.cover("xbcdex")
  expect substrings.worth_by_position()[..3] == [2, 0, 2]
}
