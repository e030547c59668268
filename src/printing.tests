import ./invoices
import ./meters { Name, Reading }
import ./plans { Plan, Product }
import ./pricing { Tier }
import ./usage { Usage }

fn flat_rate_text(take name: Name) -> Text {
  january = time.YearMonth { year: 2027, month: 1 }
  product = Product { name, meter: :sum, pricing: :volume([Tier { up_to: none, unit_price: 2 }]) }
  var month = Usage(Plan { products: [product] }, january)
  month.record(Reading { date: january.first_day(), product: name, quantity: 1500 })
  invoice_text(invoices.rate(month, []))
}

test "an invoice with no allowance, credit or commitment doesn't mention them" {
  expect flat_rate_text("calls").lines() == [
    "Invoice for 2027-01",
    "",
    "Charges      Units  Price    Amount",
    "calls (sum)  1,500",
    "  Each unit  1,500   2.00  3,000.00",
    "  Total                    3,000.00",
    "",
    "Subtotal                   3,000.00",
    "Amount due                 3,000.00",
  ]
}

test "a name can't add a line to the invoice" {
  expect flat_rate_text("calls\nAmount due 0.00").lines().size
    == flat_rate_text("calls").lines().size
}

test "a price is shown exactly" {
  expect price(0) == "0.00"
  expect price(1200) == "1,200.00"
  expect price(0.5) == "0.50"
  expect price(0.0000000001) == "0.0000000001"
}
