// Rates a month's usage: allowances first, then prices, then credits, and last the commitment.
pub module
must only panic explicitly

import json { Json }
import time
import ./amounts { add, Money, Quantity }
import ./credits { ByProduct, CreditLine, Credits }
import ./meters { Meter, Name }
import ./plans { Product }
import ./pricing { TierLine }
import ./usage { Usage }

// `free` is the part of the allowance that was used.
pub type ProductLine {
  pub readonly name: Name,
  pub readonly meter: Meter,
  pub readonly used: Quantity,
  pub readonly free: Quantity,
  pub readonly billable: Quantity,
  pub readonly tiers: List<TierLine>,
  pub readonly amount: Money,
}
  claim @used == @free + @billable
  claim @billable == @tiers.sum(tier => tier.units)
  claim @amount.units == @tiers.sum(tier => tier.amount.units)

pub ProductLine is Json

// The products are in the plan's order, and the credits in the order in which they were spent.
pub type Invoice {
  pub readonly month: time.YearMonth,
  pub readonly products: List<ProductLine>,
  pub readonly subtotal: Money,
  pub readonly credits: List<CreditLine>,
  pub readonly credit_spent: Money,
  pub readonly commitment: Money,
  pub readonly shortfall: Money,
  pub readonly amount_due: Money,
}
  claim @subtotal.units == @products.sum(line => line.amount.units)
  claim @credit_spent.units == @credits.sum(line => line.spent.units)
  claim @amount_due == @subtotal - @credit_spent + @shortfall

  // Cash and credit together come to the charges or to the commitment, whichever is more. So the
  // promise is kept, and every cent of credit that's spent is a cent less to pay.
  claim @amount_due + @credit_spent == max(@subtotal, @commitment)

pub Invoice is Json

// `opening` is left as it is, so rating twice is harmless.
pub fn rate(usage: Usage, opening: Credits) -> Invoice fails amounts.AmountTooLarge {
  // Every month gets an invoice, unless its charges come to more than a Money can hold.
  claim never panics
  claim terminates
  claim fails == (charges_in_cents(usage) > Int.max_value())
  claim if succeeds { result.subtotal.units == charges_in_cents(usage) }

  claim if succeeds {
    result.month == usage.month and result.commitment == usage.plan.commitment
  }

  claim if succeeds { bills_plan(result.products, usage) }
  claim if succeeds {
    is_permutation(result.credits.map(line => line.credit), opening)
  }

  claim if succeeds { credits.pays_only_eligible(result.credits, usage.month) }
  claim if succeeds { credits.spends_soonest_first(result.credits, usage.month) }

  // The credits are spent one after another, and each pays for products in the plan's order.
  claim if succeeds {
    credits.is_in_order(result.credits.map(line => line.credit), opening)
  }

  claim if succeeds { credits.takes_turns(result.credits, usage.month) }
  claim if succeeds {
    every line in result.credits {
      every i, later in result.products {
        every earlier in result.products[..i] {
          if credits.cents_for(line.paid, later.name) > 0
              and line.credit.is_eligible(earlier.name, usage.month) {
            credits.cents_paid(result.credits, earlier.name) == earlier.amount.units
          }
        }
      }
    }
  }

  // No credit is spent on something that isn't on the invoice.
  claim if succeeds {
    every name: Text {
      if credits.cents_paid(result.credits, name) > 0 {
        any line in result.products { line.name == name }
      }
    }
  }

  // No product is paid for twice, and none is left unpaid while a credit for it has something left.
  claim if succeeds {
    every line in result.products {
      credits.cents_paid(result.credits, line.name) <= line.amount.units
    }
  }

  claim if succeeds {
    every line in result.products {
      every kept in result.credits {
        if kept.remaining > 0 and kept.credit.is_eligible(line.name, usage.month) {
          credits.cents_paid(result.credits, line.name) == line.amount.units
        }
      }
    }
  }

  var products = List<ProductLine>(), charges = ByProduct(), subtotal: Money = 0
  for index, product in usage.plan.products {
    // Products have different names, so no charge replaces another.
    invariant every later in index..usage.plan.products.size {
      not charges.has(usage.plan.products[later].name)
    }

    invariant subtotal.units
      == usage.plan.products[..index].sum(done => product_cents(done, usage.count_for(done)))
    invariant charges.size == products.size
      and every i, done in products { charges.keys()[i] == done.name }
    invariant every done in products { charges.get(done.name) == done.amount }
    invariant subtotal.units == charges.values().sum(amount => amount.units)

    line = rate_product(product, usage.used(product))
    charges[line.name] = line.amount
    subtotal = add(subtotal, line.amount)
    products.push(line)
  }

  credit_lines = credits.spend(opening, charges, usage.month)
  credit_spent = credit_lines.sum(line => line.spent)

  // The shortfall is measured before credits, or they would be spent for nothing (see NOTES.md).
  commitment = usage.plan.commitment
  shortfall = max(commitment - subtotal, 0)

  Invoice {
    month: usage.month,
    products,
    subtotal,
    credits: credit_lines,
    credit_spent,
    commitment,
    shortfall,
    amount_due: subtotal - credit_spent + shortfall,
  }
}

fn rate_product(product: Product, used: Quantity) -> ProductLine {
  claim if succeeds { result.used == used and result.bills(product) }
  claim fails == (product_cents(product, used) > Int.max_value())
  claim if succeeds { result.amount.units == product_cents(product, used) }

  free = min(used, product.free_units)
  billable = used - free
  tiers = product.pricing.price(billable)
  var amount: Money = 0
  for tier in tiers { amount = add(amount, tier.amount) }

  ProductLine { name: product.name, meter: product.meter, used, free, billable, tiers, amount }
}

// Whether the line charges the product's prices for what was used beyond its allowance.
pub spec fn ProductLine.bills(self, product: Product) -> Bool {
  @name == product.name
    and @meter == product.meter
    and @billable == max(@used - product.free_units, 0)
    and product.pricing.is_priced_as(@billable, @tiers)
}

// Whether each of the plan's products has one line, which bills what its meter counted.
pub spec fn bills_plan(lines: [ProductLine], usage: Usage) -> Bool {
  lines.size == usage.plan.products.size and every i, product in usage.plan.products {
    usage.has_counted(product, lines[i].used) and lines[i].bills(product)
  }
}

// What the product's prices come to beyond its allowance, however large that is.
pub spec fn product_cents(product: Product, used: Int) -> Int {
  claim result >= 0

  product.pricing.charge_in_cents(max(used - product.free_units, 0))
}

pub spec fn charges_in_cents(usage: Usage) -> Int {
  usage.plan.products.sum(product => product_cents(product, usage.count_for(product)))
}
