// Makes up valid months for other tests, with numbers of every size and names that need escaping.
import json
import random { Rng }
import time
import ./amounts { AmountTooLarge, Cents, FineDecimal, Money, Price, Quantity }
import ./credits { Credit, Credits }
import ./invoices { Invoice }
import ./meters { Meter, Name, Reading }
import ./plans { Plan, Product }
import ./pricing { Block, Pricing, Tier }
import ./usage { Usage }

pub data Month { period: time.YearMonth, plan: Plan, readings: List<Reading>, opening: Credits }

pub fn Month.new(seed: Int) -> Month {
  var rng = random.new(seed)
  var dice = Dice { digits: rng.between(1, 19), rng }
  period = dice.period()
  plan = Plan { products: dice.names(4).map(name => dice.product(name)), commitment: dice.money() }
  readings = dice.readings(plan, period)
  opening = dice.names(4).map(id => dice.credit(id, plan, period))
  Month { period, plan, readings, opening }
}

pub fn Month.invoice(self) -> Invoice {
  var usage = Usage(@plan, @period)
  for reading in @readings {
    usage.record(reading) catch e { panic("a reading was refused: {e}") }
  }

  invoices.rate(usage, @opening)
}

// Tests write JSON with these, so that they notice if the format of one of our types changes.
// A member that's none is left out.
pub fn json_object(members: [(Text, Text?)]) -> Text {
  written = members.filter_map(((name, value)) => "{json.quote(name)}:{try value}")
  "\{{written.join(",")}}"
}

pub fn json_list(items: [Text]) -> Text { "[{items.join(",")}]" }

pub fn json_money(amount: Money) -> Text { with_places(amount.units, 2) }
pub fn json_price(price: Price) -> Text { with_places(price.units, 10) }

fn with_places(units: Int, places: Int) -> Text {
  "{units / 10.pow(places)}.{(units % 10.pow(places)).zero_pad(places)}"
}

pub fn json_credit(credit: Credit) -> Text {
  covers = match credit.covers {
    :all_products => json.quote("all_products")
    :only(covered) => json_object([("only", json_list(covered.map(name => json.quote(name))))])
  }

  json_object([
    ("id", json.quote(credit.id)),
    ("balance", json_money(credit.balance)),
    ("covers", covers),
    ("expires", credit.expires.map(day => json.quote("{day}"))),
  ])
}

// Many of these would be the same name if they were trimmed, folded or read as numbers.
const names: List<Name> = [
  "seats",
  "Seats",
  " seats",
  "seats ",
  "7",
  "007",
  "null",
  "a,b",
  `say "hi"`,
  `back\slash`,
  "\u{e9}t\u{e9}",
  "e\u{301}te\u{301}",
  "座席",
  "two\nlines",
  "two\tlines",
  "two\r\nlines",
]

// `digits` is the most that one of this month's numbers can have.
type Dice { digits: Int, rng: Rng }

// Every length is as likely as any other, and some numbers are round.
fn Dice.number(edit self, digits: Int) -> Quantity {
  length = @rng.between(0, digits)
  number = @rng.below(10.checked_pow(length) else Int.max_value())
  if @rng.chance(0.3) { number - number % 10.pow(@rng.below(max(length, 1))) } else { number }
}

fn Dice.quantity(edit self) -> Quantity { @number(@digits) }
fn Dice.money(edit self) -> Money { Cents.units(@number(min(@digits + 4, 19))) }
fn Dice.price(edit self) -> Price { FineDecimal.units(@number(min(@digits + 10, 19))) }
fn Dice.names(edit self, most: Int) -> List<Name> { @rng.sample(names, @rng.between(0, most)) }

fn Dice.period(edit self) -> time.YearMonth {
  year = @rng.choice([0, 999, 1969, 2027, 2028, 2100, 9999]) else panic("there are years")
  time.YearMonth { year, month: @rng.between(1, 12) }
}

fn Dice.date_in(edit self, period: time.YearMonth) -> time.Date {
  time.Date.of(period.year, period.month, max(@rng.between(-5, 36), 1)) else period.last_day()
}

fn Dice.tiers(edit self) -> List<Tier> {
  var ends = List.filled_by(@rng.below(4), _ => Quantity(max(@quantity(), 1))).sorted()
  ends.dedup()
  var tiers = ends.map(up_to => Tier { up_to, unit_price: @price() })
  tiers.push(Tier { up_to: none, unit_price: @price() })
  tiers
}

fn Dice.product(edit self, take name: Name) -> Product {
  pricing: Pricing = match @rng.below(3) {
    0 => :graduated(@tiers())
    1 => :volume(@tiers())
    else => :block(Block { size: max(@quantity(), 1), price: @price() })
  }

  meter = Meter.all[@rng.below(3)]
  Product { name, meter, free_units: if @rng.chance(0.5) { @quantity() } else { 0 }, pricing }
}

fn Dice.readings(edit self, plan: Plan, period: time.YearMonth) -> List<Reading> {
  var readings = List<Reading>()
  for product in plan.products {
    var room = Int.max_value()
    for _ in 0..@rng.below(8) {
      quantity = min(@quantity(), room)
      if product.meter is :sum { room -= quantity }
      has_user = product.meter is :distinct_users or @rng.chance(0.2)
      user = if has_user { @rng.choice(names) } else { none }
      readings.push(Reading { date: @date_in(period), product: product.name, quantity, user })
    }
  }

  @rng.shuffle(edit readings)
  readings
}

fn Dice.credit(edit self, take id: Name, plan: Plan, period: time.YearMonth) -> Credit {
  covered = plan.products.map(product => product.name).filter(_ => @rng.chance(0.5)) + @names(1)
  last_month = if @rng.chance(0.7) { period.plus_months(@rng.between(-2, 2)) } else { none }
  Credit {
    id,
    balance: @money(),
    covers: if @rng.chance(0.4) { :all_products } else { :only(covered) },
    expires: last_month.map(month => @date_in(month)),
  }
}

// The tests that use these months try at least the seeds below this.
pub const sample_size = 200

// A test that passes on these months has only shown something if they hold the hard cases.
test "the months include each thing that an invoice can show" {
  var billed = List<Invoice>()
  for seed in 0..sample_size {
    billed.push(Month(seed).invoice() catch AmountTooLarge(_) { continue })
  }

  expect sample_size * 3 / 4 < billed.size < sample_size

  products = billed.flat_map(invoice => invoice.products)
  credits = billed.flat_map(invoice => invoice.credits)
  expect billed.any(invoice => invoice.subtotal.units > 1 << 53)
  expect billed.any(invoice => invoice.shortfall > 0 and invoice.credit_spent > 0)
  expect billed.any(invoice => invoice.credits.any(line => line.credit.is_expired(invoice.month)))
  expect products.any(line => line.used > 1 << 53)
  expect products.any(line => line.free > 1000 and line.billable > 0)
  expect products.any(line => line.tiers.count(tier => tier.amount > 0) > 2)
  expect products.any(line => line.tiers.any(tier => tier.blocks?.count == 1))
  expect credits.any(line => line.paid.size > 1 and line.remaining > 0)
}
