test "a cost is rounded to the nearest cent, and half a cent goes up" {
  expect cost(0, 9.99) == 0
  expect cost(3, 9.99) == 29.97
  expect cost(1, 0.0049999999) == 0
  expect cost(1, 0.005) == 0.01
  expect cost(5, 0.005) == 0.03
}

test "a tiny price isn't rounded before it's multiplied" {
  expect cost(1_000_000_000, 0.0000166667) == 16_666.70
}

test "an amount that doesn't fit is refused" {
  most = cost(Int.max_value(), 0.01)
  expect most.units == Int.max_value()
  expect add(most, 0) == most
  expect add(most, 0.01) fails AmountTooLarge {}
  expect cost(Int.max_value(), 0.02) fails AmountTooLarge {}
}
