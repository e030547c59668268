test "a cost is rounded to the nearest cent, and half a cent goes up" {
  expect cost(0, 9.99) == 0
  expect cost(3, 9.99) == 29.97
  expect cost(1, 0.0049999999) == 0
  expect cost(1, 0.005) == 0.01
  expect cost(5, 0.005) == 0.03
}

test "a tiny price isn't rounded before it's multiplied" {
  expect cost(1_000_000_000, 0.0000166667) == 16_666.70
}

test "an amount that doesn't fit is refused" {
  most = cost(Int.max_value(), 0.01)
  expect most.units == Int.max_value()
  expect add(most, 0) == most
  expect add(most, 0.01) fails AmountTooLarge {}
  expect cost(Int.max_value(), 0.02) fails AmountTooLarge {}
}

test "a cost is only too large if it still is after rounding" {
  // These come to 0.21 and 1.21 of a cent over the largest amount.
  expect cost(9_223_371_944_621_056_361, 0.0100000001).units == Int.max_value()
  expect cost(9_223_371_944_621_056_362, 0.0100000001) fails AmountTooLarge {}
}
