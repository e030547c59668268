import ./amounts { AmountTooLarge }

const tiers: Tiers = [
  Tier { up_to: 100, unit_price: 0.10 },
  Tier { up_to: 500, unit_price: 0.05 },
  Tier { up_to: none, unit_price: 0.01 },
]

fn units(pricing: Pricing, billable: Quantity) -> List<Int> {
  pricing.price(billable).map(line => line.units)
}

test "graduated tiers price each slice separately" {
  expect Pricing.graduated(tiers).price(650) == [
    TierLine { above: 0, up_to: 100, units: 100, price: 0.10, amount: 10 },
    TierLine { above: 100, up_to: 500, units: 400, price: 0.05, amount: 20 },
    TierLine { above: 500, up_to: none, units: 150, price: 0.01, amount: 1.50 },
  ]
}

test "a graduated tier includes its last unit" {
  expect units(:graduated(tiers), 0) == [0, 0, 0]
  expect units(:graduated(tiers), 100) == [100, 0, 0]
  expect units(:graduated(tiers), 101) == [100, 1, 0]
  expect units(:graduated(tiers), 500) == [100, 400, 0]
  expect units(:graduated(tiers), 501) == [100, 400, 1]
}

test "volume tiers reprice everything at the tier reached" {
  expect Pricing.volume(tiers).price(101) == [
    TierLine { above: 0, up_to: 100, units: 0, price: 0.10, amount: 0 },
    TierLine { above: 100, up_to: 500, units: 101, price: 0.05, amount: 5.05 },
    TierLine { above: 500, up_to: none, units: 0, price: 0.01, amount: 0 },
  ]
}

test "a volume tier includes its last unit" {
  expect units(:volume(tiers), 0) == [0, 0, 0]
  expect units(:volume(tiers), 100) == [100, 0, 0]
  expect units(:volume(tiers), 500) == [0, 500, 0]
  expect units(:volume(tiers), 501) == [0, 0, 501]
}

test "a block that's started is charged in full" {
  per_thousand = Pricing.block(Block { size: 1000, price: 2.50 })
  expect per_thousand.price(0)[0].amount == 0
  expect per_thousand.price(1)[0].amount == 2.50
  expect per_thousand.price(1000)[0].amount == 2.50
  expect per_thousand.price(1001) == [
    TierLine {
      above: 0,
      up_to: none,
      units: 1001,
      blocks: Blocks { count: 2, size: 1000 },
      price: 2.50,
      amount: 5,
    },
  ]
}

test "a tier whose amount doesn't fit is refused" {
  dear: Tiers = [Tier { up_to: none, unit_price: 1 }]
  expect Pricing.graduated(dear).price(Int.max_value()) fails AmountTooLarge {}
}

fn are_tiers(ends: List<Quantity?>) -> Bool {
  Tiers.of(ends.map(up_to => Tier { up_to, unit_price: 1 })) is not none
}

test "tiers can't overlap, be empty or leave units out" {
  expect are_tiers([none])
  expect are_tiers([1, 2, none])
  expect not are_tiers([])
  expect not are_tiers([10])
  expect not are_tiers([0, none])
  expect not are_tiers([10, 10, none])
  expect not are_tiers([10, 5, none])
  expect not are_tiers([none, 10, none])
}
