// Lays an invoice out as plain text or as JSON.
pub module
must only panic explicitly

import json
import time
import unicode
import ./amounts { Money, Price }
import ./credits { CreditLine }
import ./invoices { Invoice, ProductLine }
import ./meters { Meter }
import ./pricing { TierLine }

type Row = List<Text>

pub fn invoice_json(invoice: Invoice) -> Text {
  // Whoever reads it gets this very invoice, with nothing left out or rounded.
  claim json.means(result, invoice)

  "{json.pretty(json.encode(invoice))}\n"
}

pub fn invoice_text(invoice: Invoice) -> Text {
  var text = "Invoice for {invoice.month}\n\n{charges_table(invoice)}"
  if not invoice.credits.is_empty() { text += "\n{credits_table(invoice)}" }
  text
}

fn charges_table(invoice: Invoice) -> Text {
  var rows: List<Row> = [["Charges", "Units", "Price", "Amount"]]
  for product in invoice.products { rows.append(product_rows(product)) }

  rows.push(total_row("Subtotal", invoice.subtotal))
  if not invoice.credits.is_empty() { rows.push(total_row("Less credit", invoice.credit_spent)) }
  if invoice.commitment > 0 {
    rows.push(total_row("Shortfall against {money(invoice.commitment)}", invoice.shortfall))
  }

  rows.push(total_row("Amount due", invoice.amount_due))
  unicode.format_table(rows, [:left, :right, :right, :right])
}

fn product_rows(product: ProductLine) -> List<Row> {
  var rows: List<Row> = [
    ["{product.name} ({meter_label(product.meter)})", product.used.with_commas()],
  ]
  if product.free > 0 { rows.push(["  Free", product.free.with_commas()]) }
  for tier in product.tiers {
    rows.push([
      "  {tier_label(tier)}",
      tier.units.with_commas(),
      price(tier.price),
      money(tier.amount),
    ])
  }

  rows.push(total_row("  Total", product.amount))
  rows.push([])
  rows
}

table meter_label(meter: Meter) -> Str {
  :sum            => "sum"
  :peak           => "peak"
  :distinct_users => "distinct users"
}

fn tier_label(tier: TierLine) -> Text {
  if tier.blocks is some(blocks) {
    "{blocks.count.with_noun("block", "blocks")} of {blocks.size.with_commas()}"
  } else if tier.up_to is some(end) {
    "{(tier.above + 1).with_commas()} to {end.with_commas()}"
  } else if tier.above > 0 {
    "Over {tier.above.with_commas()}"
  } else {
    "Each unit"
  }
}

fn total_row(label: Str, amount: Money) -> Row { [label, "", "", money(amount)] }

fn credits_table(invoice: Invoice) -> Text {
  var rows: List<Row> = [["Credits", "Expires", "Opening", "Spent", "Remaining"]]
  for line in invoice.credits { rows.append(credit_rows(line, invoice.month)) }
  unicode.format_table(rows, [:left, :left, :right, :right, :right])
}

fn credit_rows(line: CreditLine, month: time.YearMonth) -> List<Row> {
  credit = line.credit
  expiry = if credit.expires is some(day) { "{day}" } else { "never" }
  note = if credit.is_expired(month) { " (expired)" } else { "" }
  var rows: List<Row> = [
    [credit.id, expiry + note, money(credit.balance), money(line.spent), money(line.remaining)],
  ]
  for product, amount in line.paid { rows.push(["  for {product}", "", "", money(amount)]) }
  rows
}

fn money(amount: Money) -> Text { amount.text().with_commas() }

// Shows the cents, and any further places that aren't zero.
fn price(value: Price) -> Text {
  digits = value.text().with_commas().without_trailing_zeros()
  (whole, fraction) = digits.cut('.')
  "{whole}.{(fraction else "").pad_end(2, '0')}"
}
