test "the codes keep 48 bytes and an eighth of the budget, up to 384" {
  (budget, left) = each((0, 0), (54, 0), (55, 1), (100, 40), (1000, 827), (4096, 3712))
  expect stretch_budget(budget) == left
}

test "fewer stretches are only tried if they'd leave more room, and the budget can spare it" {
  expect can_make_room(160, 1) and can_make_room(200, 41)
  expect not can_make_room(159, 92)
  expect not can_make_room(200, 40)
}
