const january = time.YearMonth { year: 2027, month: 1 }

fn credit(
  take id: Name,
  balance: Money,
  take covers: Coverage = :all_products,
  expires: Str? = none,
) -> Credit {
  last_day = expires.map(text => time.Date.parse(text) else panic("not a date"))
  Credit { id, balance, covers, expires: last_day }
}

// Spends the credits on 30.00 of messages and 50.00 of seats, and describes each line.
fn outcome(credits: [Credit]) -> List<Text> {
  var charges = ByProduct()
  charges["messages"] = 30
  charges["seats"] = 50
  spend(credits, charges, january).map(line => {
    payments = line.paid.map((product, amount) => "{product} {amount}, ").join("")
    "{line.credit.id}: {payments}left {line.remaining}"
  })
}

test "a credit pays for the products in order, until it runs out" {
  expect outcome([credit("a", 45)]) == ["a: messages 30.00, seats 15.00, left 0.00"]
  expect outcome([credit("a", 100)]) == ["a: messages 30.00, seats 50.00, left 20.00"]
}

test "a credit pays only for the products it covers" {
  expect outcome([credit("a", 70, :only(["seats"]))]) == ["a: seats 50.00, left 20.00"]
  expect outcome([credit("a", 70, :only(["storage"]))]) == ["a: left 70.00"]
  expect outcome([credit("a", 70, :only([]))]) == ["a: left 70.00"]
}

test "the credit that expires soonest is spent first" {
  expect outcome([
    credit("never", 40),
    credit("far", 40, expires: "9999-12-31"),
    credit("soon", 50, expires: "2027-03-01"),
  ])
    == [
      "soon: messages 30.00, seats 20.00, left 0.00",
      "far: seats 30.00, left 10.00",
      "never: left 40.00",
    ]
}

test "a credit can pay for the month in which it expires, and no later one" {
  expect outcome([credit("a", 10, expires: "2027-01-01")]) == ["a: messages 10.00, left 0.00"]
  expect outcome([credit("a", 10, expires: "2026-12-31")]) == ["a: left 10.00"]
}

test "of credits that expire together, the narrower goes first, and then the one listed first" {
  expect outcome([credit("broad", 50), credit("narrow", 30, :only(["messages"]))])
    == ["narrow: messages 30.00, left 0.00", "broad: seats 50.00, left 0.00"]
  expect outcome([credit("z", 80), credit("a", 80)])
    == ["z: messages 30.00, seats 50.00, left 0.00", "a: left 80.00"]
}

// This is the third open question in NOTES.md.
test "a credit doesn't skip a product to leave it for a later credit" {
  expect outcome([
    credit("broad", 50, expires: "2027-02-01"),
    credit("narrow", 30, :only(["messages"])),
  ]) == ["broad: messages 30.00, seats 20.00, left 0.00", "narrow: left 30.00"]
}

test "a credit can't be listed twice" {
  expect Credits.of([credit("a", 1), credit("b", 1), credit("a", 1)]) is none
}
