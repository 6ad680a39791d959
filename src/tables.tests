type Height = Decimal(2)

const heights: List<(Int, Height)> = [(0, 1), (30, 2), (40, -2)]

fn height_at(key: Int, rounding: Round = :half_even) -> Height? {
  point = try locate(heights, row => row.0, key)
  point.value(row => row.1, rounding)
}

test "a row's own key gives that row's value" {
  for (key, height) in heights { expect height_at(key) == height }
}

test "values between rows lie on a straight line" {
  expect height_at(15) == 1.5
  expect height_at(39) == -1.6
  expect height_at(10, :floor) == 1.33
  expect height_at(10, :ceiling) == 1.34
}

test "nothing is extrapolated" {
  expect height_at(-1) is none
  expect height_at(41) is none
}

test "a repeated key isn't rising" {
  expect is_rising([1, 2, 5], key => key)
  expect not is_rising([1, 2, 2], key => key)
  expect not is_rising([2, 1, 5], key => key)
}
