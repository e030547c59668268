// Writes a generated month as the three files that the command reads, in the ways that people do.
import json
import random { Rng }
import invoices/amounts { Price }
import invoices/meters { Reading }
import invoices/plans { Product }
import invoices/pricing { Pricing, Tier }
import /months { json_credit, json_list, json_money, json_object, json_price, Month }

pub data MonthFiles { plan: Text, credits: Text, readings: Text }

pub fn MonthFiles.new(month: Month, seed: Int) -> MonthFiles {
  var rng = random.stream(seed, 1)
  commitment = month.plan.commitment
  plan = json_object([
    ("products", json_list(month.plan.products.map(product => json_product(product)))),
    ("commitment", if commitment > 0 { json_money(commitment) } else { none }),
  ])

  MonthFiles {
    plan,
    credits: json_list(month.opening.map(credit => json_credit(credit))),
    readings: readings_csv(month.readings, edit rng),
  }
}

fn json_product(product: Product) -> Text {
  json_object([
    ("name", json.quote(product.name)),
    ("meter", json.quote(product.meter.name)),
    ("free_units", if product.free_units > 0 { "{product.free_units}" } else { none }),
    ("pricing", json_pricing(product.pricing)),
  ])
}

fn json_pricing(pricing: Pricing) -> Text {
  json_object([
    match pricing {
      :graduated(tiers) => ("graduated", json_tiers(tiers))
      :volume(tiers) => ("volume", json_tiers(tiers))
      :block(block) =>
        ("block", json_object([("size", "{block.size}"), ("price", short(block.price))]))
    },
  ])
}

fn json_tiers(tiers: [Tier]) -> Text {
  json_list(tiers.map(tier => {
    json_object([("up_to", tier.up_to.map(end => "{end}")), ("unit_price", short(tier.unit_price))])
  }))
}

fn short(price: Price) -> Text { json_price(price).without_trailing_zeros() }

type Column = date | product | quantity | user | note

fn readings_csv(readings: [Reading], edit rng: Rng) -> Text {
  var columns: List<Column> = [:date, :product, :quantity]
  if readings.any(reading => reading.user is not none) or rng.chance(0.5) { columns.push(:user) }
  if rng.chance(0.5) { columns.push(:note) }
  rng.shuffle(edit columns)

  var rows: List<List<Text>> = [columns.map(column => column.name)]
  for reading in readings { rows.push(columns.map(column => cell(reading, column))) }

  quotes_all = rng.chance(0.3)
  mark = if rng.chance(0.3) { "\u{feff}" } else { "" }
  ending = if rng.chance(0.5) { "\r\n" } else { "\n" }
  lines = rows.map(row => row.map(text => escaped(text, quotes_all)).join(","))
  "{mark}{lines.join(ending)}{if rng.chance(0.7) { ending } else { "" }}"
}

fn cell(reading: Reading, column: Column) -> Text {
  match column {
    :date => "{reading.date}"
    :product => reading.product
    :quantity => "{reading.quantity}"
    :user => reading.user else ""
    :note => "not a reading:\n{reading.date},1"
  }
}

fn escaped(text: Str, quotes_all: Bool) -> Text {
  needs_quotes = text.bytes.any(byte => byte is ',' | '"' | '\r' | '\n')
  if quotes_all or needs_quotes { "\"{text.replace("\"", "\"\"")}\"" } else { text }
}
