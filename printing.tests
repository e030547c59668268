import ./amounts { AmountTooLarge }
import ./invoices
import ./meters { Name, Reading }
import ./months { json_credit, json_list, json_money, json_object, json_price, Month, sample_size }
import ./plans { Plan, Product }
import ./pricing { Tier }
import ./usage { Usage }

fn flat_rate_text(take name: Name) -> Text {
  january = time.YearMonth { year: 2027, month: 1 }
  product = Product { name, meter: :sum, pricing: :volume([Tier { up_to: none, unit_price: 2 }]) }
  var month = Usage(Plan { products: [product] }, january)
  month.record(Reading { date: january.first_day(), product: name, quantity: 1500 })
  invoice_text(invoices.rate(month, []))
}

test "an invoice with no allowance, credit or commitment doesn't mention them" {
  expect flat_rate_text("calls").lines() == [
    "Invoice for 2027-01",
    "",
    "Charges      Units  Price    Amount",
    "calls (sum)  1,500",
    "  Each unit  1,500   2.00  3,000.00",
    "  Total                    3,000.00",
    "",
    "Subtotal                   3,000.00",
    "Amount due                 3,000.00",
  ]
}

test "a name can't add a line to the invoice" {
  expect flat_rate_text("calls\nAmount due 0.00").lines().size
    == flat_rate_text("calls").lines().size
}

test "a price is shown exactly" {
  expect price(0) == "0.00"
  expect price(1200) == "1,200.00"
  expect price(0.5) == "0.50"
  expect price(0.0000000001) == "0.0000000001"
}

// What follows says what a customer should read, and calls none of the code that prints it.

fn grouped(number: Int) -> Text {
  if number < 1000 { "{number}" } else { "{grouped(number / 1000)},{(number % 1000).zero_pad(3)}" }
}

// Writes a number that counts in `places` decimal places, with no zeros to spare after the cents.
fn figure(units: Int, places: Int = 2) -> Text {
  if places > 2 and units % 10 == 0 { return figure(units / 10, places - 1) }
  "{grouped(units / 10.pow(places))}.{(units % 10.pow(places)).zero_pad(places)}"
}

fn shown(name: Str) -> Text {
  name.replace("\n", "\u{fffd}").replace("\r", "\u{fffd}").replace("\t", "\u{fffd}")
}

fn expected_product(product: ProductLine) -> List<Text> {
  meter = product.meter.name.replace("_", " ")
  var lines: List<Text> = ["{shown(product.name)} ({meter}) {grouped(product.used)}"]
  if product.free != 0 { lines.push("Free {grouped(product.free)}") }
  for tier in product.tiers {
    label = if tier.blocks is some(blocks) {
      noun = if blocks.count == 1 { "block" } else { "blocks" }
      "{grouped(blocks.count)} {noun} of {grouped(blocks.size)}"
    } else if product.tiers.size == 1 {
      "Each unit"
    } else if tier.up_to is some(end) {
      "{grouped(tier.above + 1)} to {grouped(end)}"
    } else {
      "Over {grouped(tier.above)}"
    }

    unit_price = figure(tier.price.units, 10)
    lines.push("{label} {grouped(tier.units)} {unit_price} {figure(tier.amount.units)}")
  }

  lines + ["Total {figure(product.amount.units)}", ""]
}

fn expected_credit(line: CreditLine, month: time.YearMonth) -> List<Text> {
  expiry = match line.credit.expires {
    none => "never"
    some(day) => if day < month.first_day() { "{day} (expired)" } else { "{day}" }
  }

  sums = [line.credit.balance, line.spent, line.remaining].map(sum => figure(sum.units)).join(" ")
  payments = line.paid.map((product, amount) => "for {shown(product)} {figure(amount.units)}")
  ["{shown(line.credit.id)} {expiry} {sums}"] + payments
}

fn expected_lines(invoice: Invoice) -> List<Text> {
  month = "{invoice.month.year.zero_pad(4)}-{invoice.month.month.zero_pad(2)}"
  var lines: List<Text> = ["Invoice for {month}", "", "Charges Units Price Amount"]
  lines += invoice.products.flat_map(product => expected_product(product))
  lines.push("Subtotal {figure(invoice.subtotal.units)}")
  if invoice.credits.size != 0 {
    lines.push("Less credit {figure(invoice.credit_spent.units)}")
  }

  if invoice.commitment != 0 {
    promised = figure(invoice.commitment.units)
    lines.push("Shortfall against {promised} {figure(invoice.shortfall.units)}")
  }

  lines.push("Amount due {figure(invoice.amount_due.units)}")
  if invoice.credits.size != 0 { lines += ["", "Credits Expires Opening Spent Remaining"] }
  lines + invoice.credits.flat_map(line => expected_credit(line, invoice.month))
}

// The examples above and in example/ check the spaces between the columns.
fn without_padding(line: Str) -> Text { line.words().list().join(" ") }

test "the text shows every figure on a generated invoice, and nothing else" {
  invoice = Month(each(0..sample_size)).invoice() catch AmountTooLarge(_) { return }
  expect invoice_text(invoice).lines().map(line => without_padding(line))
    == expected_lines(invoice).map(line => without_padding(line))
}

fn json_tier(tier: TierLine) -> Text {
  json_object([
    ("above", "{tier.above}"),
    ("up_to", tier.up_to.map(end => "{end}")),
    ("units", "{tier.units}"),
    (
      "blocks",
      tier.blocks.map(blocks => json_object([
        ("count", "{blocks.count}"),
        ("size", "{blocks.size}"),
      ])),
    ),
    ("price", json_price(tier.price)),
    ("amount", json_money(tier.amount)),
  ])
}

fn json_product(product: ProductLine) -> Text {
  json_object([
    ("name", json.quote(product.name)),
    ("meter", json.quote(product.meter.name)),
    ("used", "{product.used}"),
    ("free", "{product.free}"),
    ("billable", "{product.billable}"),
    ("tiers", json_list(product.tiers.map(tier => json_tier(tier)))),
    ("amount", json_money(product.amount)),
  ])
}

fn json_credit_line(line: CreditLine) -> Text {
  json_object([
    ("credit", json_credit(line.credit)),
    ("paid", json_object(line.paid.map((product, amount) => (product, some(json_money(amount)))))),
    ("spent", json_money(line.spent)),
    ("remaining", json_money(line.remaining)),
  ])
}

// The claim on `invoice_json` would still hold if a field were renamed, but its readers would
// break.
test "the JSON has every figure on a generated invoice, under its own name" {
  invoice = Month(each(0..sample_size)).invoice() catch AmountTooLarge(_) { return }
  expect json.parse(invoice_json(invoice)).root().json() == json_object([
    ("month", json.quote("{invoice.month}")),
    ("products", json_list(invoice.products.map(product => json_product(product)))),
    ("subtotal", json_money(invoice.subtotal)),
    ("credits", json_list(invoice.credits.map(line => json_credit_line(line)))),
    ("credit_spent", json_money(invoice.credit_spent)),
    ("commitment", json_money(invoice.commitment)),
    ("shortfall", json_money(invoice.shortfall)),
    ("amount_due", json_money(invoice.amount_due)),
  ])
}
