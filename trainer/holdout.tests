test "each side gets a sample, whatever the share" {
  sides = split(2, each(1, 50, 99), 0)
  expect sides.training.size == 1 and sides.held_out.size == 1
}

test "the held-out samples come from all over, and from every phase of a cycle" {
  held_out = split(10_000, 10, 0).held_out
  expect held_out.size == 1000 and held_out.is_sorted()
  for digit in 0..10 {
    expect 70 <= held_out.count(index => index % 10 == digit) <= 130
    expect 70 <= held_out.count(index => index / 1000 == digit) <= 130
  }
}

test "another seed holds out other samples" { expect split(100, 10, 1) != split(100, 10, 2) }
