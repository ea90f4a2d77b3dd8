import /tests/samples { views }

test "each side gets a sample, whatever the share" {
  sides = split(2, each(1, 50, 99), 0)
  expect sides.training.size == 1 and sides.held_out.size == 1
}

test "the held-out samples come from all over, and from every phase of a cycle" {
  held_out = split(10_000, 10, 0).held_out
  expect held_out.size == 1000 and held_out.is_sorted()
  for digit in 0..10 {
    expect 70 <= held_out.count(index => index % 10 == digit) <= 130
    expect 70 <= held_out.count(index => index / 1000 == digit) <= 130
  }
}

test "another seed holds out other samples" { expect split(100, 10, 1) != split(100, 10, 2) }

// Returns which samples join the tenth, if it has `drawn` bytes and the others have these sizes.
fn joining(drawn: Size, sizes: [Size]) -> List<Int> {
  tenth = split(sizes.size + 1, 10, 0)
  var owned = sizes.map(size => List.filled(size, u8(0)))
  owned.insert(tenth.held_out[0], List.filled(drawn, u8(0)))
  sides = trial_split(views(owned), 0)
  sides.compared_on.filter_map(index => tenth.training.find(index))
}

test "no sample joins a tenth that has a twentieth of the bytes" {
  expect joining(5, [45, 50]) == []
  expect joining(0, [0, 0]) == []
}

test "the longest sample joins a tenth that has too few bytes, or the earliest on a tie" {
  expect joining(5, [45, 51]) == [1]
  expect joining(0, [1, 9, 9, 2]) == [1]
}

test "one sample is always left to build from" { expect joining(0, [100]) == [] }

test "samples join until there's a twentieth, and no longer" {
  (count, joined) = each((100, 5), (101, 6))
  tenth = split(1000, 10, 0)
  var samples = List.filled(1000, "".bytes)
  for index in tenth.training.last_items(count) { samples[index] = "x".bytes }
  expect trial_split(samples, 0).compared_on
    == (tenth.held_out + tenth.training.last_items(count)[..joined]).sorted()
}
