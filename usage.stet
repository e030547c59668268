// Collects one month's readings for the products of a plan.
pub module
must only panic explicitly

import time
import ./amounts { Quantity }
import ./meters { Reading, Tally, TallyError }
import ./plans { Plan, Product }

// A reading that can't be billed is refused. To skip it would hide a wrong file or a misspelling.
pub type ReadingError = outside_month | unknown_product | not_counted(TallyError)

pub ReadingError is Shown {
  fn text(self) -> Text {
    match self {
      :outside_month => "the date isn't in the month that's being billed"
      :unknown_product => "the plan has no such product"
      :not_counted(reason) => reason.message
    }
  }
}

pub type Usage {
  pub readonly plan: Plan,
  pub readonly month: time.YearMonth,
  tallies: Map<Text, Tally>,
  pub readonly recorded: ProofOnly<List<Reading>> = proof_only([]),
}
  // Each product's meter has counted all of that product's readings, and no others.
  claim every product in @plan.products {
    @tallies.get(product.name) is some(tally)
      and tally.counts(product.meter, @recorded.filter(reading => reading.product == product.name))
  }
  claim every name, _ in @tallies { @plan.products.any(product => product.name == name) }

  // Nothing from another month, or for a product that I don't have, is ever counted.
  claim every reading in @recorded {
    reading.date.year == @month.year
      and reading.date.month == @month.month
      and @plan.products.any(product => product.name == reading.product)
  }

pub fn Usage.new(take plan: Plan, month: time.YearMonth) -> Usage {
  claim never panics
  claim terminates
  claim result.plan == old plan and result.month == month and result.recorded.size == 0

  var tallies = Map<Text, Tally>()
  for product in plan.products { tallies[product.name] = Tally(product.meter) }
  Usage { plan, month, tallies }
}

// Readings may come in any order. One that's refused changes nothing.
pub fn Usage.record(edit self, reading: Reading) fails ReadingError {
  claim @recorded == if succeeds { old @recorded + [reading] } else { old @recorded }
  claim @plan == old @plan and @month == old @month
  claim (fails ReadingError.outside_month)
    == (reading.date.year != @month.year or reading.date.month != @month.month)
  claim if succeeds {
    @plan.products.any(product => product.name == reading.product)
  }

  // Every reading that can be billed is accepted.
  claim never panics
  claim terminates
  claim succeeds == (old self).can_bill(reading)
  claim if fails { identical(self, old self) }

  if reading.date.year_month() != @month { fail ReadingError.outside_month }
  edit tally = @tallies.get(reading.product) else fail ReadingError.unknown_product
  tally.add(reading) catch reason { fail ReadingError.not_counted(reason) }
  @recorded = proof_only(@recorded + [reading])
}

// Whether the reading is from this month, and one of the plan's meters can count it.
pub spec fn Usage.can_bill(self, reading: Reading) -> Bool {
  reading.date.year == @month.year
    and reading.date.month == @month.month
    and any product in @plan.products {
      product.name == reading.product and match product.meter {
        :sum => @count_for(product) + reading.quantity <= Int.max_value()
        :peak => true
        :distinct_users => reading.user is not none
      }
    }
}

// What the product's meter has counted so far. The product has to be one of the plan's.
pub fn Usage.used(self, product: Product) -> Quantity {
  proved require @plan.products.has(product)

  claim @has_counted(product, result)

  @tallies[product.name].used()
}

// Whether `used` is what the product's meter makes of the readings that were recorded for it.
pub spec fn Usage.has_counted(self, product: Product, used: Int) -> Bool {
  @tallies.get(product.name) is some(tally)
    and tally.counts(product.meter, @recorded.filter(reading => reading.product == product.name))
    and used == @count_for(product)
}

// The number on the product's meter.
pub spec fn Usage.count_for(self, product: Product) -> Int {
  tally = @tallies.get(product.name) else return 0
  match tally {
    :sum(total) => total
    :peak(highest) => highest
    :distinct_users(users) => users.size
  }
}
