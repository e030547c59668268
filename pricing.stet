// Turns a number of billable units into one priced line for each tier.
pub module
must only panic explicitly

import ./amounts { cost, cost_in_cents, is_cost, Money, Price, Quantity }

// A tier starts where the one before it ends, and includes unit number `up_to`.
pub data Tier { up_to: Quantity?, unit_price: Price }

pub type Tiers = List<Tier>
  where it.size > 0 and it[it.size - 1].up_to is none, "must end with a tier that has no up_to",
    every i in 0..it.size - 1 { it[i].up_to is some(end) and start_of(it, i) < end },
    "must have an up_to on every tier but the last, each above 0 and above the one before"

// How many units come before this tier.
fn start_of(tiers: [Tier], index: Size) -> Quantity {
  require index < tiers.size

  if index == 0 { 0 } else { tiers[index - 1].up_to else 0 }
}

pub type BlockSize = Int where it >= 1
pub data Block { size: BlockSize, price: Price }

pub type Pricing =
  | graduated(Tiers)  // Each slice of the units has its own tier's price.
  | volume(Tiers)     // Every unit has the price of the tier that the last one reaches.
  | block(Block)      // Each block that's started is charged in full.

// What one tier charges. The tier runs from unit number `above + 1` to `up_to`. A block price has
// a single tier, whose `price` is for each of its `blocks` and not for each unit.
pub data TierLine {
  above: Quantity,
  up_to: Quantity?,
  units: Quantity,
  blocks: Blocks? = none,
  price: Price,
  amount: Money,
} where if up_to is some(end) { above < end }

pub data Blocks { count: Quantity, size: BlockSize }

// Returns a line for every tier, including those that no unit landed in.
pub fn Pricing.price(self, billable: Quantity) -> List<TierLine> fails amounts.AmountTooLarge {
  claim if succeeds { @is_priced_as(billable, result) }

  // It only refuses a charge that's too large to hold.
  claim if succeeds {
    result.sum(line => line.amount.units) == @charge_in_cents(billable)
  } else {
    @charge_in_cents(billable) > Int.max_value()
  }

  // No unit is lost, and none is billed twice.
  claim if succeeds { result.sum(line => line.units) == billable }

  // The tiers leave no gap and don't overlap, so each unit's number is in exactly one of them.
  claim if succeeds {
    every unit in 1..=billable {
      any line in result { line.spans(unit) }
    }
  }

  claim if succeeds {
    every i in 0..result.size {
      every j in 0..i { result[j].up_to is some(end) and end <= result[i].above }
    }
  }

  match self {
    :graduated(tiers) => price_graduated(tiers, billable)
    :volume(tiers) => price_by_volume(tiers, billable)
    :block(block) => [price_in_blocks(block, billable)]
  }
}

pub spec fn Pricing.is_priced_as(self, billable: Int, lines: [TierLine]) -> Bool {
  match self {
    :graduated(tiers) => shows_tiers(lines, tiers)
      and every line in lines { line.has_slice(billable) }
    :volume(tiers) => shows_tiers(lines, tiers) and every line in lines {
      line.units == if line.spans(billable) { billable } else { 0 }
    }
    :block(block) => lines.size == 1 and lines[0].has_blocks(block, billable)
  }
}

// What the billable units come to, however large that is.
pub spec fn Pricing.charge_in_cents(self, billable: Int) -> Int {
  claim if billable >= 0 { result >= 0 }

  match self {
    :graduated(tiers) => range_list(0, tiers.size).sum(i => graduated_cents(tiers, i, billable))
    :volume(tiers) => range_list(0, tiers.size).sum(i => volume_cents(tiers, i, billable))
    :block(block) => cost_in_cents((billable + block.size - 1) / block.size, block.price)
  }
}

// How many of the billable units fit in the first `count` tiers.
pub spec fn units_within(tiers: [Tier], count: Int, billable: Int) -> Int {
  last = tiers.get(count - 1) else return 0
  if last.up_to is some(end) { min(end, billable) } else { billable }
}

pub spec fn graduated_cents(tiers: [Tier], index: Int, billable: Int) -> Int {
  claim result >= 0

  tier = tiers.get(index) else return 0
  units = units_within(tiers, index + 1, billable) - units_within(tiers, index, billable)
  if units > 0 { cost_in_cents(units, tier.unit_price) } else { 0 }
}

pub spec fn volume_cents(tiers: [Tier], index: Int, billable: Int) -> Int {
  claim if billable >= 0 { result >= 0 }

  tier = tiers.get(index) else return 0
  is_reached = units_within(tiers, index, billable) < billable
    and units_within(tiers, index + 1, billable) == billable
  if is_reached { cost_in_cents(billable, tier.unit_price) } else { 0 }
}

// Whether unit number `unit` is in the line's range. The first unit is number 1.
pub spec fn TierLine.spans(self, unit: Int) -> Bool {
  @above < unit and (@up_to is none or @up_to is some(end) and unit <= end)
}

// Whether there's a line for each tier, with that tier's range, which charges that tier's price.
pub spec fn shows_tiers(lines: [TierLine], tiers: [Tier]) -> Bool {
  lines.size == tiers.size and every i, line in lines {
    (if i == 0 { line.above == 0 } else { tiers[i - 1].up_to == line.above })
      and line.up_to == tiers[i].up_to
      and line.blocks is none
      and line.price == tiers[i].unit_price
      and is_cost(line.amount, line.units, line.price)
  }
}

// Whether the line holds the billable units whose numbers are in its range, and no others.
pub spec fn TierLine.has_slice(self, billable: Int) -> Bool {
  every unit: Int {
    (@above < unit <= @above + @units) == (@spans(unit) and unit <= billable)
  }
}

// Whether the line charges for the fewest blocks that hold all the billable units.
pub spec fn TierLine.has_blocks(self, block: Block, billable: Int) -> Bool {
  @above == 0
    and @up_to is none
    and @units == billable
    and @price == block.price
    and @blocks is some(blocks)
    and blocks.size == block.size
    and (blocks.count - 1) * block.size < billable <= blocks.count * block.size
    and is_cost(@amount, blocks.count, block.price)
}

fn price_graduated(tiers: Tiers, billable: Quantity) -> List<TierLine> {
  claim if succeeds { shows_tiers(result, tiers) }
  claim if succeeds {
    every line in result { line.has_slice(billable) }
  }

  claim if succeeds { result.sum(line => line.units) == billable }

  spec cents = range_list(0, tiers.size).sum(i => graduated_cents(tiers, i, billable))
  claim if succeeds {
    result.sum(line => line.amount.units) == cents
  } else {
    cents > Int.max_value()
  }

  var lines = List<TierLine>()
  for index, tier in tiers {
    invariant lines.sum(line => line.amount.units)
      == range_list(0, index).sum(i => graduated_cents(tiers, i, billable))
    invariant lines.sum(line => line.units)
      == if index < tiers.size { min(billable, start_of(tiers, index)) } else { billable }

    above = start_of(tiers, index)
    lines.push(tier.line(above, max(tier.last_unit(billable) - above, 0)))
  }

  lines
}

fn price_by_volume(tiers: Tiers, billable: Quantity) -> List<TierLine> {
  claim if succeeds { shows_tiers(result, tiers) }
  claim if succeeds {
    every line in result {
      line.units == if line.spans(billable) { billable } else { 0 }
    }
  }

  claim if succeeds { result.sum(line => line.units) == billable }

  spec cents = range_list(0, tiers.size).sum(i => volume_cents(tiers, i, billable))
  claim if succeeds {
    result.sum(line => line.amount.units) == cents
  } else {
    cents > Int.max_value()
  }

  var lines = List<TierLine>()
  for index, tier in tiers {
    invariant lines.sum(line => line.amount.units)
      == range_list(0, index).sum(i => volume_cents(tiers, i, billable))
    invariant lines.sum(line => line.units)
      == if index < tiers.size and billable > start_of(tiers, index) { 0 } else { billable }

    above = start_of(tiers, index)
    is_reached = above < billable and tier.last_unit(billable) == billable
    lines.push(tier.line(above, if is_reached { billable } else { 0 }))
  }

  lines
}

fn price_in_blocks(block: Block, billable: Quantity) -> TierLine {
  count = billable.ceil_div(block.size)
  TierLine {
    above: 0,
    up_to: none,
    units: billable,
    blocks: Blocks { count, size: block.size },
    price: block.price,
    amount: cost(count, block.price),
  }
}

// The number of the last billable unit that isn't past this tier.
fn Tier.last_unit(self, billable: Quantity) -> Quantity {
  if @up_to is some(end) { min(end, billable) } else { billable }
}

fn Tier.line(self, above: Quantity, units: Quantity) -> TierLine {
  require if @up_to is some(end) { above < end }

  TierLine { above, up_to: @up_to, units, price: @unit_price, amount: cost(units, @unit_price) }
}
