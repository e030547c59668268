# Tiered Usage Invoice

A Stet library that rates one month of metered service through graduated, volume and block prices,
and then applies restricted credits and a minimum commitment. A small command drives it.

## The command

Build it with `stet build src/invoice/main.stet -o tmp/invoice`. Then:

    tmp/invoice example/plan.json example/readings.csv --month 2027-01 --credits example/credits.json

```
Invoice for 2027-01

Charges                    Units   Price  Amount
messages (sum)            24,500
  Free                     1,000
  1 to 10,000             10,000    0.01  100.00
  10,001 to 100,000       13,500  0.0075  101.25
  Over 100,000                 0   0.005    0.00
  Total                                   201.25

seats (distinct users)         3
  1 to 2                       0   30.00    0.00
  Over 2                       3   25.00   75.00
  Total                                    75.00

requests (peak)            3,200
  Free                       500
  3 blocks of 1,000        2,700   12.50   37.50
  Total                                    37.50

Subtotal                                  313.75
Less credit                               241.25
Shortfall against 500.00                  186.25
Amount due                                258.75

Credits         Expires               Opening   Spent  Remaining
trial           2026-12-31 (expired)    20.00    0.00      20.00
launch          2027-03-31             250.00  201.25      48.75
  for messages                                 201.25
goodwill        never                   40.00   40.00       0.00
  for seats                                     40.00
```

Add `--json` for [the same invoice as JSON](example/invoice.json), and give `-` for the readings to
take them from standard input. It changes no file, so next month's opening balances are yours to
copy from the Remaining column. It exits with 1 for input that can't be billed, with 2 for a wrong
option or a file that can't be read, and with 3 if the output was lost.

**[The plan](example/plan.json)** has `products`, and may have a `commitment`. Each product has a
`name`, a `meter` and a `pricing`, and may have `free_units`.

| `meter` | It counts |
|-|-|
| `sum` | All the readings, added up |
| `peak` | The largest single reading |
| `distinct_users` | The different users who have a reading above 0 |

| `pricing` | It charges |
|-|-|
| `graduated` | Each slice of the billable units at its own tier's `unit_price` |
| `volume` | Every billable unit at the `unit_price` of the tier reached |
| `block` | A `price` for each started block of `size` units |

A tier includes unit number `up_to`. The last tier has no `up_to`, so that no unit is left out.

**[The readings](example/readings.csv)** have the columns `date`, `product` and `quantity`, and
`user` where a meter counts users. Other columns are ignored.

**[The credits](example/credits.json)** each have an `id`, a `balance` and what each `covers`. One
that `expires` can pay for the month of that date, and no later month.

[NOTES.md](NOTES.md) has the choices that the spec left open, and the smaller rules.

## The library

The modules at the top of this folder are the library, and none of them reads or writes anything.
Add it to your project with `stet add FOLDER acme/invoices`, where any scope will do for `acme`.
Then record the month's readings in a `Usage`, and pass it to `invoices.rate`:

```stet
import time
import acme/invoices/credits { Credit }
import acme/invoices
import acme/invoices/meters { Reading }
import acme/invoices/plans { Plan, Product }
import acme/invoices/pricing { Tier }
import acme/invoices/usage { Usage }

test "150 messages, less a credit" {
  messages = Product {
    name: "messages",
    meter: :sum,
    pricing: :graduated([
      Tier { up_to: 100, unit_price: 0.10 },
      Tier { up_to: none, unit_price: 0.05 },
    ]),
  }

  january = time.YearMonth { year: 2027, month: 1 }
  var usage = Usage(Plan { products: [messages] }, january)
  usage.record(Reading { date: january.first_day(), product: "messages", quantity: 150 })

  invoice = invoices.rate(usage, [Credit { id: "promo", balance: 5, covers: :only(["messages"]) }])
  expect invoice.subtotal == 12.50 and invoice.amount_due == 7.50
}
```

`inputs` parses the three files, and `printing` lays an invoice out as text.

## What's proved

What the library accepts:

- `Usage.record` accepts a reading exactly if it's from the month, is for a product in the plan, has
  a user where the meter counts users, and keeps a sum within 2^63 - 1. One that's refused changes
  nothing.
- `invoices.rate` returns an invoice exactly if the month's charges come to at most 2^63 - 1 cents.
  No credit or commitment can make it fail.
- Neither of them, nor making a `Usage`, can panic or run forever.

For every invoice that it returns:

- Each meter counts the sum, peak or distinct users of its own product's accepted readings.
- What's billable is what was counted, less the free allowance.
- Every tier is shown, and every billable unit lands in exactly one: its own slice's for graduated
  prices, and the tier reached for volume prices. A block price charges for the fewest blocks that
  hold the units. Each tier's amount is its units or blocks times its price, to the nearest cent.
- A credit pays only for products that it covers and that are on the invoice, and not for a month
  after it has expired.
- A credit pays for nothing that one which expires sooner, and has something left, could have paid
  for. No product is left unpaid while an eligible credit has something left, or is paid for twice.
- Of credits that expire on the same day, or never, the one that names fewer products is spent
  first, and then the one that's listed first. Each pays for products in the plan's order.
- Every credit appears once, and its opening balance equals what's spent plus what remains.
- The totals are the sums of their lines. What's due is never negative, and together with the
  credit that's spent, it equals the charges or the commitment, whichever is more.
- The JSON from `printing.invoice_json` stands for that invoice, with nothing left out or rounded.

It's also proved that no sum or index in this project's code overflows or goes out of range.

The proofs start from a plan, readings and credits that are already values, and end at the invoice
and its JSON. They show that the choices in NOTES.md are followed, and not that they're the right
ones. They don't say how long a call takes, or how much memory it needs.

## What's only tested

- **Reading the files, and that the command hands them to the library and prints its answer.** 200
  generated months are written as the three files, and the command has to print the library's
  invoice, as text and as JSON. They have numbers of up to 19 digits, years from 0 to 9999, names
  that need escaping and several styles of CSV. One stray reading has to refuse the whole month.
- **The printed text, and the JSON's field names.** For the same months, each line and each field is
  set beside the invoice. The spacing of the columns is only checked on two examples.
- **Which headers are accepted,** on generated ones.
- **Bad files, the error messages and the exit codes,** on examples and on damaged copies of them.
- **Size.** A test rates three million readings, a million users, 1,000 products and 2,000 credits.
  Another rates 300,000 products, credits or tiers against a time limit. With many products and many
  credits at once, the time grows with the one times the other. The readings are streamed, so memory
  grows with the distinct users and the longest row. A quote that's never closed makes the rest of
  the file one row. No test measures memory.
- **That another project can add the library,** and run the example above.

As a check on the claims themselves, small generated months are also compared with a model that
prices one unit and pays one cent at a time.

## What's checked at run time

Tiers must rise and end open, product names and credit ids must be different, and no number may be
negative. A file that breaks one of these rules is refused. Code that builds such a value panics, so
use `Tiers.of`, `Products.of` or `Credits.of`, which return none, for lists from elsewhere.
