import ./meters { Meter, Name }
import ./plans { Products }
import ./pricing { Block }

const january = time.YearMonth { year: 2027, month: 1 }

fn product(take name: Name, meter: Meter) -> Product {
  Product { name, meter, pricing: :block(Block { size: 1, price: 1 }) }
}

const plan = Plan {
  products: [
    product("messages", :sum),
    product("storage", :peak),
    product("seats", :distinct_users),
  ],
}

fn reading(date: Str, take name: Name, quantity: Quantity, take user: Name? = none) -> Reading {
  Reading { date: time.Date.parse(date) else panic("not a date"), product: name, quantity, user }
}

fn Usage.all_used(self) -> List<Int> { @plan.products.map(one => @used(one)) }

test "each product counts only its own readings" {
  var usage = Usage(plan, january)
  usage.record(reading("2027-01-31", "messages", 10, "bob"))
  usage.record(reading("2027-01-02", "storage", 8))
  usage.record(reading("2027-01-09", "seats", 1, "ann"))
  usage.record(reading("2027-01-01", "messages", 5))
  usage.record(reading("2027-01-03", "storage", 6))
  expect usage.all_used() == [15, 8, 1]
}

test "a reading from another month is refused" {
  var usage = Usage(plan, january)
  date = each("2026-12-31", "2027-02-01", "2026-01-15", "9999-01-15")
  expect usage.record(reading(date, "messages", 1)) fails :outside_month
  expect usage.all_used() == [0, 0, 0]
}

test "a reading that no meter can count is refused" {
  var usage = Usage(plan, january)
  expect usage.record(reading("2027-01-05", "Messages", 1)) fails :unknown_product
  expect usage.record(reading("2027-01-05", "seats", 1)) fails :not_counted(:no_user)
  expect usage.all_used() == [0, 0, 0]
}

test "a plan can't name a product twice" {
  expect Products.of([product("a", :sum), product("b", :sum), product("a", :peak)]) is none
}
