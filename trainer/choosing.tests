import /tests/samples { views }

expect candidates_up_to(1000) == [64, 128, 256, 512, 1000]
expect candidates_up_to(65) == [64, 65]

test "a limit that's a power of two is tried once" {
  expect candidates_up_to(256) == [64, 128, 256]
}

test "a limit of 64 or less is the only one to try" {
  limit: Size = each(0..=64)
  expect candidates_up_to(limit) == [limit]
}

test "the largest limit doesn't overflow" {
  expect candidates_up_to(1 << 56) == List.filled_by(51, doublings => 64 << doublings)
}

// Returns which samples join the tenth, if it has `drawn` bytes and the others have these sizes.
fn joining(drawn: Size, sizes: [Size]) -> List<Int> {
  tenth = holdout.split(sizes.size + 1, 10, 0)
  var owned = sizes.map(size => List.filled(size, u8(0)))
  owned.insert(tenth.held_out[0], List.filled(drawn, u8(0)))
  sides = trial_split(views(owned), 0)
  sides.compared_on.filter_map(index => tenth.training.find(index))
}

test "no sample joins a tenth that has a twentieth of the bytes" {
  expect joining(5, [45, 50]) == []
  expect joining(0, [0, 0]) == []
}

test "the longest sample joins a tenth that has too few bytes, or the earliest on a tie" {
  expect joining(5, [45, 51]) == [1]
  expect joining(0, [1, 9, 9, 2]) == [1]
}

test "one sample is always left to build from" { expect joining(0, [100]) == [] }

test "samples join until there's a twentieth, and no longer" {
  (count, joined) = each((100, 5), (101, 6))
  tenth = holdout.split(1000, 10, 0)
  var samples = List.filled(1000, "".bytes)
  for index in tenth.training.last_items(count) { samples[index] = "x".bytes }
  expect trial_split(samples, 0).compared_on
    == (tenth.held_out + tenth.training.last_items(count)[..joined]).sorted()
}
