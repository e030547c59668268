// Turns a number of billable units into one priced line for each tier.
import ./amounts { cost, is_cost, Money, Price, Quantity }

// A tier starts where the one before it ends, and includes unit number `up_to`.
pub data Tier { up_to: Quantity?, unit_price: Price }

pub type Tiers = List<Tier>
  where it.size > 0 and it[it.size - 1].up_to is none, "must end with a tier that has no up_to",
    every i in 0..it.size - 1 { it[i].up_to is some(end) and start_of(it, i) < end },
    "must have an up_to on every tier but the last, each above 0 and above the one before"

// How many units come before this tier.
fn start_of(tiers: [Tier], index: Int) -> Int {
  if index == 0 { 0 } else { tiers[index - 1].up_to else 0 }
}

pub type Pricing =
  | graduated(Tiers)  // Each slice of the units has its own tier's price.

// What one tier charges. The tier runs from unit number `above + 1` to `up_to`.
pub data TierLine {
  above: Quantity,
  up_to: Quantity?,
  units: Quantity,
  price: Price,
  amount: Money,
}

// Returns a line for every tier, including those that no unit landed in.
pub fn Pricing.price(self, billable: Quantity) -> List<TierLine> {
  // No unit is lost, and none is billed twice.
  claim if succeeds { result.sum(line => line.units) == billable }

  match self {
    :graduated(tiers) => price_graduated(tiers, billable)
  }
}

// Whether unit number `unit` is in the line's range. The first unit is number 1.
pub spec fn TierLine.spans(self, unit: Int) -> Bool {
  @above < unit and (@up_to is none or @up_to is some(end) and unit <= end)
}

// Whether there's a line for each tier, with that tier's range, which charges that tier's price.
pub spec fn shows_tiers(lines: [TierLine], tiers: [Tier]) -> Bool {
  lines.size == tiers.size and every i, line in lines {
    (if i == 0 { line.above == 0 } else { tiers[i - 1].up_to == line.above })
      and line.up_to == tiers[i].up_to
      and line.price == tiers[i].unit_price
      and is_cost(line.amount, line.units, line.price)
  }
}

fn price_graduated(tiers: Tiers, billable: Quantity) -> List<TierLine> {
  claim if succeeds { shows_tiers(result, tiers) }
  claim if succeeds { result.sum(line => line.units) == billable }

  // A tier holds the billable units whose numbers are in its range, and no others.
  claim if succeeds {
    every line in result {
      every unit: Int {
        (line.above < unit <= line.above + line.units) == (line.spans(unit) and unit <= billable)
      }
    }
  }

  var lines = List<TierLine>()
  for index, tier in tiers {
    invariant lines.sum(line => line.units)
      == if index < tiers.size { min(billable, start_of(tiers, index)) } else { billable }

    above = start_of(tiers, index)
    units = max(min(billable, tier.up_to else billable) - above, 0)
    price = tier.unit_price
    lines.push(TierLine { above, up_to: tier.up_to, units, price, amount: cost(units, price) })
  }

  lines
}
