// Compares whole invoices with a slow model that's written from the spec. It prices one unit at a
// time and pays one cent at a time, and calls none of the library's logic.
import time
import ./amounts { Cents, FineDecimal, Price }
import ./credits { Credit }
import ./invoices
import ./meters { Meter, Reading }
import ./plans { Plan, Product }
import ./pricing { Block, Pricing, Tier }
import ./usage { Usage }

// There are few of each thing, so that readings, credits and tiers often meet.
type Item = messages | seats | requests
type User = ann | bob | cy
type Scheme = graduated | volume | block
type Small = Int where 0 <= it <= 12
type Width = Int where 1 <= it <= 6
type Mills = Int where 0 <= it <= 60  // Tenths of a cent.
type FewCents = Int where 0 <= it <= 90

// There's a year on each side of it for credits to expire in.
type BilledMonth = time.YearMonth where 1 <= it.year <= 9998
type Day = Int where 1 <= it <= 31  // In a shorter month, the last few mean its last day.

// These are in order, and count from the month that's billed.
table Expiry | months_ahead: Int? | day: Day {
  long_ago   | -11                | 1
  last_month | -1                 | 31
  first_day  | 0                  | 1
  last_day   | 0                  | 31
  next_month | 1                  | 1
  much_later | 11                 | 1
  no_expiry  | none               | 1
}

// `steps` has the width and price of each tier but the last. `price` is the last tier's or a
// block's.
data Offer {
  meter: Meter,
  free: Width?,
  scheme: Scheme,
  steps: List<(Width, Mills)>,
  price: Mills,
  block_size: Width,
}

data Use { item: Item, quantity: Small, user: User, day: Day }
data Grant { cents: FewCents, covers: [Bool; 3]?, expiry: Expiry }

fn counted(meter: Meter, readings: [Use]) -> Int {
  match meter {
    :sum => readings.sum(one => Int(one.quantity))
    :peak => readings.map(one => Int(one.quantity)).max() else 0
    :distinct_users =>
      User.all.count(user => readings.any(one => one.user == user and one.quantity > 0))
  }
}

fn Offer.tier_of(self, unit: Int) -> Int {
  var left = unit
  for index, (width, _) in @steps {
    left -= width
    if left <= 0 { return index }
  }

  @steps.size
}

// Returns each tier's units and cents.
fn Offer.tier_charges(self, used: Int) -> List<(Int, Int)> {
  billable = max(used - (@free else 0), 0)
  prices: List<Mills> = if @scheme is :block {
    [@price]
  } else {
    @steps.map(step => step.1) + [@price]
  }

  var units = List.filled(prices.size, 0), mills = List.filled(prices.size, 0)
  for unit in 1..=billable {
    tier = match @scheme {
      :graduated => @tier_of(unit)
      :volume => @tier_of(billable)
      :block => 0
    }

    units[tier] += 1
    if @scheme is not :block or (unit - 1) % @block_size == 0 { mills[tier] += prices[tier] }
  }

  List.filled_by(prices.size, tier => (units[tier], (mills[tier] + 5) / 10))
}

fn Grant.may_pay(self, item: Item) -> Bool {
  (@expiry is not :long_ago | :last_month)
    and (if @covers is some(flags) { flags[Int(item)] } else { true })
}

fn Grant.breadth(self) -> Int {
  if @covers is some(flags) { flags.count(flag => flag) } else { 4 }
}

// Returns the cents that each grant pays for each item.
fn payments(grants: [Grant], charges: [Int]) -> List<List<Int>> {
  var paid = List.filled(grants.size, List.filled(3, 0))
  for item in Item.all {
    for _ in 0..charges[Int(item)] {
      able = List
        .filled_by(grants.size, at => at)
        .filter(at => grants[at].may_pay(item) and paid[at].sum() < grants[at].cents)
      payer = able.min_by(at => (Int(grants[at].expiry), grants[at].breadth(), at)) else break
      paid[payer][Int(item)] += 1
    }
  }

  paid
}

fn price_of(mills: Mills) -> Price { FineDecimal.units(mills * 10_000_000) }

fn Offer.product(self, item: Item) -> Product {
  var tiers = List<Tier>(), end = 0
  for (width, mills) in @steps {
    end += width
    tiers.push(Tier { up_to: end, unit_price: price_of(mills) })
  }

  tiers.push(Tier { up_to: none, unit_price: price_of(@price) })
  pricing: Pricing = match @scheme {
    :graduated => :graduated(tiers)
    :volume => :volume(tiers)
    :block => :block(Block { size: @block_size, price: price_of(@price) })
  }

  Product { name: item.name, meter: @meter, free_units: @free else 0, pricing }
}

fn date_in(month: time.YearMonth, day: Day) -> time.Date {
  time.Date.of(month.year, month.month, day) else month.last_day()
}

fn Grant.credit(self, index: Int, month: BilledMonth) -> Credit {
  Credit {
    id: "{index}",
    balance: Cents.units(@cents),
    covers: if @covers is some(flags) {
      :only(Item.all.filter(item => flags[Int(item)]).map(item => item.name))
    } else {
      :all_products
    },
    expires: @expiry.months_ahead.map(ahead => {
      date_in(month.plus_months(ahead) else panic("it's within a year"), @expiry.day)
    }),
  }
}

test "an invoice agrees with the model" (
  month: BilledMonth,
  offers: [Offer; 3],
  readings: List<Use>,
  grants: List<Grant>,
  promised: FewCents,
) {
  products = Item.all.map(item => offers[Int(item)].product(item))
  var usage = Usage(Plan { products, commitment: Cents.units(promised) }, month)
  for one in readings {
    usage.record(Reading {
      date: date_in(month, one.day),
      product: one.item.name,
      quantity: one.quantity,
      user: one.user.name,
    })
  }

  invoice = invoices.rate(usage, List.filled_by(grants.size, at => grants[at].credit(at, month)))

  var charges = List<Int>()
  for index, item in Item.all {
    used = counted(offers[index].meter, readings.filter(one => one.item == item))
    tiers = offers[index].tier_charges(used)
    expect invoice.products[index].used == used
    expect invoice.products[index].tiers.map(tier => (Int(tier.units), tier.amount.units)) == tiers
    charges.push(tiers.sum(tier => tier.1))
  }

  paid = payments(grants, charges)
  expect invoice.credits.size == grants.size
  for index, grant in grants {
    line =
      invoice.credits.first_where(one => one.credit.id == "{index}") else panic("a credit is lost")
    expect Item.all.map(item => line.paid.get(item.name)?.units else 0) == paid[index]
    expect line.remaining.units == grant.cents - paid[index].sum()
  }

  expect invoice.amount_due.units == max(charges.sum(), promised) - paid.sum(row => row.sum())
}
