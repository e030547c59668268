// The library example from README.md.
import time
import ./credits { Credit }
import ./invoices
import ./meters { Reading }
import ./plans { Plan, Product }
import ./pricing { Tier }
import ./usage { Usage }

test "150 messages, less a credit" {
  messages = Product {
    name: "messages",
    meter: :sum,
    pricing: :graduated([
      Tier { up_to: 100, unit_price: 0.10 },
      Tier { up_to: none, unit_price: 0.05 },
    ]),
  }

  january = time.YearMonth { year: 2027, month: 1 }
  var usage = Usage(Plan { products: [messages] }, january)
  usage.record(Reading { date: january.first_day(), product: "messages", quantity: 150 })

  invoice = invoices.rate(usage, [Credit { id: "promo", balance: 5, covers: :only(["messages"]) }])
  expect invoice.subtotal == 12.50 and invoice.amount_due == 7.50
}
