const day = time.Date { year: 2027, month: 1, day: 15 }

fn reading(quantity: Quantity, take user: Name? = none) -> Reading {
  Reading { date: day, product: "seats", quantity, user }
}

fn used(meter: Meter, readings: [Reading]) -> Int {
  var tally = Tally(meter)
  for one in readings { tally.add(one) }
  tally.used()
}

test "each meter counts the same readings in its own way" {
  readings = [reading(3, "ann"), reading(7, "bob"), reading(5, "ann")]
  expect used(:sum, readings) == 15
  expect used(:peak, readings) == 7
  expect used(:distinct_users, readings) == 2
}

test "a meter with no readings counts nothing" { expect used(each(Meter.all), []) == 0 }

test "a user who used nothing isn't counted" {
  expect used(:distinct_users, [reading(0, "ann"), reading(1, "bob"), reading(0, "bob")]) == 1
}

test "users are compared exactly" {
  expect used(:distinct_users, [reading(1, "ann"), reading(1, "Ann")]) == 2
}

test "only a meter of distinct users needs a user" {
  expect used(each(Meter.sum, Meter.peak), [reading(4)]) == 4
  expect used(:distinct_users, [reading(4)]) fails :no_user
}

test "a sum that doesn't fit is refused" {
  expect used(:sum, [reading(Int.max_value()), reading(1)]) fails :sum_too_large
}
