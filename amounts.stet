// The numbers that billing works with. All of them are exact, and none can be negative.
pub module
must only panic explicitly

pub type Quantity = Int where it >= 0

pub type Cents = Decimal(2)
pub type Money = Cents where it >= 0

// One message or request often costs a small fraction of a cent.
pub type FineDecimal = Decimal(10)
pub type Price = FineDecimal where it >= 0

// An amount of money is more than a Money can hold.
pub data AmountTooLarge {}

const price_units_per_cent = 100_000_000

// Whether `amount` is `count` times `price` to the nearest cent, with half a cent rounded up.
pub spec fn is_cost(amount: Money, count: Int, price: Price) -> Bool {
  -50_000_000 < amount.units * 100_000_000 - count * price.units <= 50_000_000
}

// What `count` at `price` comes to in cents, however large that is.
pub spec fn cost_in_cents(count: Int, price: Price) -> Int {
  claim if count >= 0 { result >= 0 }

  (count * price.units + 50_000_000) / 100_000_000
}

// This is the only place where money is rounded.
pub fn cost(count: Quantity, price: Price) -> Money fails AmountTooLarge {
  claim if succeeds { is_cost(result, count, price) }
  claim if succeeds { result.units == cost_in_cents(count, price) }
  claim fails == (cost_in_cents(count, price) > Int.max_value())

  cents = count.mul_div(price.units, price_units_per_cent, :half_up) else fail AmountTooLarge {}
  Cents.units(cents)
}

pub fn add(a: Money, b: Money) -> Money fails AmountTooLarge {
  claim if succeeds { result == a + b }
  claim fails == (a.units + b.units > Int.max_value())

  a.checked_add(b) else fail AmountTooLarge {}
}
