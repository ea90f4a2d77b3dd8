expect up_to(1000) == [64, 128, 256, 512, 1000]
expect up_to(65) == [64, 65]

test "a limit that's a power of two is tried once" { expect up_to(256) == [64, 128, 256] }

test "a limit of 64 or less is the only one to try" {
  limit: Size = each(0..=64)
  expect up_to(limit) == [limit]
}

test "the largest limit doesn't overflow" {
  expect up_to(1 << 56) == List.filled_by(51, doublings => 64 << doublings)
}
