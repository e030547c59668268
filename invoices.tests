import ./amounts { AmountTooLarge, Cents }
import ./credits { Credit }
import ./meters { Reading }
import ./plans { Plan }
import ./pricing { Block, Tier }

const january = time.YearMonth { year: 2027, month: 1 }

const messages = Product {
  name: "messages",
  meter: :sum,
  free_units: 100,
  pricing: :graduated([Tier { up_to: 50, unit_price: 1 }, Tier { up_to: none, unit_price: 0.50 }]),
}

// Rates a month in which each of the plan's products has one reading of `used`.
fn invoice_for(take plan: Plan, used: Quantity, opening: Credits = []) -> Invoice {
  var month = Usage(plan, january)
  for product in plan.products {
    month.record(Reading { date: january.first_day(), product: product.name, quantity: used })
  }

  rate(month, opening)
}

fn credit(balance: Money) -> Credit { Credit { id: "promo", balance, covers: :all_products } }

test "free units come off first, and tiers count from the next unit" {
  line = invoice_for(Plan { products: [messages] }, 210).products[0]
  expect (line.used, line.free, line.billable) == (210, 100, 110)
  expect line.tiers.map(tier => tier.units) == [50, 60]
  expect line.amount == 80
}

test "an allowance that isn't used up is worth nothing" {
  invoice = invoice_for(Plan { products: [messages] }, 40)
  expect invoice.products[0].free == 40
  expect invoice.amount_due == 0
}

test "a shortfall brings spending up to the commitment, and no further" {
  (commitment, shortfall, due) = each((100, 20, 100), (80, 0, 80), (79, 0, 80))
  invoice = invoice_for(Plan { products: [messages], commitment: Money(commitment) }, 210)
  expect invoice.shortfall == Money(shortfall) and invoice.amount_due == Money(due)
}

test "usage that a credit paid for counts toward the commitment" {
  invoice = invoice_for(Plan { products: [messages], commitment: 100 }, 210, [credit(30)])
  expect invoice.subtotal == 80 and invoice.credit_spent == 30 and invoice.shortfall == 20
  expect invoice.amount_due == 70
}

test "no credit pays for a shortfall" {
  invoice = invoice_for(Plan { products: [messages], commitment: 100 }, 210, [credit(500)])
  expect invoice.credits[0].remaining == 420
  expect invoice.amount_due == 20
}

test "a plan with no products bills just its commitment" {
  expect invoice_for(Plan { products: [], commitment: 25 }, 0).amount_due == 25
}

test "a subtotal that doesn't fit is refused" {
  first = Product { name: "a", meter: :sum, pricing: :block(Block { size: 1, price: 0.01 }) }
  second = Product { ..first, name: "b" }
  expect invoice_for(Plan { products: [first] }, Int.max_value()).subtotal.units == Int.max_value()
  expect invoice_for(Plan { products: [first, second] }, Int.max_value()) fails AmountTooLarge {}
}

test "the largest charges, credits and commitment can all be on one invoice" {
  most = Money(Cents.units(Int.max_value()))
  product = Product { name: "a", meter: :sum, pricing: :block(Block { size: 1, price: 0.01 }) }
  opening: Credits = [credit(most), Credit { ..credit(most), id: "spare" }]
  invoice = invoice_for(Plan { products: [product], commitment: most }, Int.max_value(), opening)
  expect invoice.credit_spent == most and invoice.amount_due == 0
  expect invoice.credits[1].remaining == most
}
