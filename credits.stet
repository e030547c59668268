// Spends a customer's credits on one month's charges.
pub module
must only panic explicitly

import json { Json }
import time
import ./amounts { Money }
import ./meters { Name }

// A credit may name a product that the plan doesn't have, since credits outlast changes of plan.
pub type Coverage = all_products | only(List<Name>)

// `expires` is the credit's last valid day.
pub data Credit { id: Name, balance: Money, covers: Coverage, expires: time.Date? = none }
pub Credit is Json

pub type Credits = List<Credit>
  where Set.of(it.map(credit => credit.id)).size == it.size, "must all have different ids"

// An amount for each product, in the plan's order.
pub type ByProduct = Map<Text, Money>

// What became of one credit. Its `credit.balance` is the opening balance.
pub type CreditLine {
  pub readonly credit: Credit,
  pub readonly paid: ByProduct,
  pub readonly spent: Money,
  pub readonly remaining: Money,
}
  claim @credit.balance == @spent + @remaining
  claim @spent.units == @paid.values().sum(amount => amount.units)

pub CreditLine is Json

// A credit that's valid on any day of the month can pay for all of that month.
pub fn Credit.is_expired(self, month: time.YearMonth) -> Bool {
  @expires is some(last_day) and last_day.year_month() < month
}

// The products that the credit is limited to in this month, or none if it can pay for any.
fn Credit.limited_to(self, month: time.YearMonth) -> Set<Text>? {
  claim every product: Text {
    @is_eligible(product, month) == if result is some(names) { names.has(product) } else { true }
  }

  if @is_expired(month) { return Set() }
  match @covers {
    :all_products => none
    :only(names) => Set.of(names)
  }
}

pub spec fn Credit.is_eligible(self, product: Str, month: time.YearMonth) -> Bool {
  (if @covers is :only(names) {
    any name in names { name == product }
  }) and (if @expires is some(day) { day.year * 12 + day.month >= month.year * 12 + month.month })
}

pub spec fn cents_for(amounts: ByProduct, product: Str) -> Int {
  if amounts.get(product) is some(amount) { amount.units } else { 0 }
}

// Pays as much of the unpaid charges as this credit can, in their order.
fn Credit.spend(self, edit unpaid: ByProduct, month: time.YearMonth) -> CreditLine {
  claim result.credit == self
  claim every product, _ in result.paid { @is_eligible(product, month) }
  claim every product: Text {
    cents_for(unpaid, product) == cents_for(old unpaid, product) - cents_for(result.paid, product)
  }

  claim unpaid.values().sum(amount => amount.units)
    == (old unpaid).values().sum(amount => amount.units) - result.spent.units
  claim every product: Text {
    if result.remaining > 0 and @is_eligible(product, month) { cents_for(unpaid, product) == 0 }
  }

  spec products = (old unpaid).keys()
  claim every i in 0..products.size {
    every j in 0..i {
      if cents_for(result.paid, products[i]) > 0 and @is_eligible(products[j], month) {
        cents_for(unpaid, products[j]) == 0
      }
    }
  }

  claim unpaid.keys() == (old unpaid).keys()

  limit = @limited_to(month)
  var paid = ByProduct(), remaining = @balance
  for product, edit owed in unpaid {
    amount = min(owed, remaining)
    if amount > 0 and (limit?.has(product) else true) {
      paid[product] = amount
      owed -= amount
      remaining -= amount
    }
  }

  CreditLine { credit: self, paid, spent: @balance - remaining, remaining }
}

// Returns a line for each credit, in the order in which they were spent. Users go through
// `invoices.rate`, whose `Credits` can't hold the same credit twice.
internal fn spend(
  credits: [Credit],
  charges: ByProduct,
  month: time.YearMonth,
) -> List<CreditLine> {
  claim is_permutation(result.map(line => line.credit), credits)
  claim pays_only_eligible(result, month)
  claim never_overpays(result, charges)
  claim spends_soonest_first(result, month)
  claim leaves_nothing_payable(result, charges, month)
  claim is_in_order(result.map(line => line.credit), credits)
  claim takes_turns(result, month)
  claim pays_in_order(result, charges, month)
  claim result.sum(line => line.spent.units) <= charges.values().sum(amount => amount.units)

  var lines = List<CreditLine>(), unpaid = copy charges
  queue = credits.sorted_by(credit => credit.priority())
  for index, credit in queue {
    invariant lines.size == index and every i, line in lines { line.credit == queue[i] }
    invariant unpaid.keys() == charges.keys()

    // Every cent that was charged has either been paid by a credit or is still unpaid.
    invariant every product: Text {
      cents_paid(lines, product) + cents_for(unpaid, product) == cents_for(charges, product)
    }

    invariant lines.sum(line => line.spent.units) + unpaid.values().sum(amount => amount.units)
      == charges.values().sum(amount => amount.units)
    invariant every line in lines {
      every product: Text {
        if line.remaining > 0 and line.credit.is_eligible(product, month) {
          cents_for(unpaid, product) == 0
        }
      }
    }

    invariant takes_turns(lines, month)

    lines.push(credit.spend(edit unpaid, month))
  }

  lines
}

// The lowest is spent first. Of two credits that expire together, the narrower one goes first,
// which keeps the broader one for charges that only it can pay.
fn Credit.priority(self) -> (Int, Int) {
  last_day = if @expires is some(day) { day.day_number() } else { Int.max_value() }
  breadth = match @covers {
    :all_products => Int.max_value()
    :only(names) => Set.of(names).size
  }

  (last_day, breadth)
}

pub spec fn pays_only_eligible(lines: [CreditLine], month: time.YearMonth) -> Bool {
  every line in lines {
    every product, _ in line.paid { line.credit.is_eligible(product, month) }
  }
}

pub spec fn cents_paid(lines: [CreditLine], product: Str) -> Int {
  lines.sum(line => cents_for(line.paid, product))
}

// Between them, the credits pay no more for a product than it was charged.
pub spec fn never_overpays(lines: [CreditLine], charges: ByProduct) -> Bool {
  every product: Text { cents_paid(lines, product) <= cents_for(charges, product) }
}

pub spec fn Credit.expires_before(self, other: Credit) -> Bool {
  @expires is some(day) and if other.expires is some(other_day) { day < other_day }
}

// A credit pays for nothing that one which expires sooner, and isn't used up, could have paid for.
pub spec fn spends_soonest_first(lines: [CreditLine], month: time.YearMonth) -> Bool {
  every sooner in lines {
    every later in lines {
      if sooner.credit.expires_before(later.credit) and sooner.remaining > 0 {
        every product: Text {
          if sooner.credit.is_eligible(product, month) { cents_for(later.paid, product) == 0 }
        }
      }
    }
  }
}

// While a credit has something left, every product that it's eligible for is paid in full.
pub spec fn leaves_nothing_payable(
  lines: [CreditLine],
  charges: ByProduct,
  month: time.YearMonth,
) -> Bool {
  every line in lines {
    every product: Text {
      if line.remaining > 0 and line.credit.is_eligible(product, month) {
        cents_paid(lines, product) == cents_for(charges, product)
      }
    }
  }
}

// A credit pays for a product only if each earlier one that it's eligible for is paid in full.
pub spec fn pays_in_order(lines: [CreditLine], charges: ByProduct, month: time.YearMonth) -> Bool {
  products = charges.keys()
  every line in lines {
    every i in 0..products.size {
      every j in 0..i {
        if cents_for(line.paid, products[i]) > 0 and line.credit.is_eligible(products[j], month) {
          cents_paid(lines, products[j]) == cents_for(charges, products[j])
        }
      }
    }
  }
}

// A credit pays for nothing that one on an earlier line, which isn't used up, could have paid for.
pub spec fn takes_turns(lines: [CreditLine], month: time.YearMonth) -> Bool {
  every i in 0..lines.size {
    every j in 0..i {
      every product: Text {
        if lines[j].remaining > 0 and lines[j].credit.is_eligible(product, month) {
          cents_for(lines[i].paid, product) == 0
        }
      }
    }
  }
}

pub spec fn Credit.is_narrower_than(self, other: Credit) -> Bool {
  @covers is :only(names)
    and if other.covers is :only(others) { Set.of(names).size < Set.of(others).size }
}

pub spec fn Credit.goes_before(self, other: Credit) -> Bool {
  @expires_before(other) or (@expires == other.expires and @is_narrower_than(other))
}

// Credits go by their expiry, then by how many products they name, and then as they were listed.
pub spec fn is_in_order(queue: [Credit], listed: [Credit]) -> Bool {
  every i in 0..queue.size {
    every j in 0..i {
      not queue[i].goes_before(queue[j])
        and (queue[j].goes_before(queue[i]) or any b in 0..listed.size {
          any a in 0..b { listed[a] == queue[j] and listed[b] == queue[i] }
        })
    }
  }
}
