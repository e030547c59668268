import time
import ./credits { Credit }
import ./pricing { Block, Tier }

const plan_json: [u8] = embed "example/plan.json"
const credits_json: [u8] = embed "example/credits.json"

test "a plan is read with its exact prices" {
  plan = parse_plan(plan_json)
  expect plan.commitment == 500
  expect plan.products.map(product => product.meter) == [:sum, :distinct_users, :peak]
  expect plan.products.map(product => Int(product.free_units)) == [1000, 0, 500]
  expect plan.products[0].pricing is :graduated(tiers)
    and tiers[1] == Tier { up_to: 100_000, unit_price: 0.0075 }
  expect plan.products[2].pricing == :block(Block { size: 1000, price: 12.50 })
}

test "the largest count, amount and price are read exactly" {
  plan = parse_plan(
    plan_json
      .replace("500.00", "92233720368547758.07")
      .replace(`"free_units": 500`, `"free_units": 9223372036854775807`)
      .replace("12.50", "922337203.6854775807")
  )
  expect plan.commitment.units == Int.max_value()
  expect plan.products[2].free_units == Int.max_value()
  expect plan.products[2].pricing is :block(block) and block.price.units == Int.max_value()
}

test "a bad plan is refused, and the error says where" {
  (good, bad, path) = each(
    ("500.00", "-1", "commitment"),
    ("500.00", "500.001", "commitment"),
    (`"seats"`, `"messages"`, "products"),
    (`"seats"`, `" "`, "products[1].name"),
    (`"peak"`, `"mean"`, "products[2].meter"),
    (`"free_units": 500`, `"free_unit": 500`, "products[2].free_unit"),
    ("100000", "10000", "products[0].pricing.graduated"),
    ("0.0075", "-0.0075", "products[0].pricing.graduated[1].unit_price"),
    ("0.0075", "0.00000000001", "products[0].pricing.graduated[1].unit_price"),
    (`"size": 1000`, `"size": 0`, "products[2].pricing.block.size"),
    (`"free_units": 500`, `"free_units": -1`, "products[2].free_units"),
    (`"free_units": 500`, `"free_units": 9223372036854775808`, "products[2].free_units"),
    ("500.00", "92233720368547758.08", "commitment"),
    ("12.50", "922337203.6854775808", "products[2].pricing.block.price"),
  )
  _ = parse_plan(plan_json.replace(good, bad)) catch e {
    expect e.path == path
    return
  }

  panic("the plan was accepted")
}

test "credits are read with what they cover and when they expire" {
  expect parse_credits(credits_json)[..2] == [
    Credit { id: "goodwill", balance: 40, covers: :all_products },
    Credit {
      id: "launch",
      balance: 250,
      covers: :only(["messages"]),
      expires: time.Date.of(2027, 3, 31),
    },
  ]
}

test "bad credits are refused" {
  (good, bad) = each(
    ("40.00", "-40.00"),
    ("40.00", "40.001"),
    ("40.00", `40.00, "balance": 400.00`),
    ("trial", "launch"),
    ("2027-03-31", "2027-02-30"),
    ("expires", "expiry"),
    (`, "covers": "all_products"`, ""),
  )
  expect parse_credits(credits_json.replace(good, bad)) fails json.Error { .. }
}

// Returns what the meters for messages, seats and requests count.
fn used(text: Str) -> List<Int> {
  var file = ReadingsFile(Usage(parse_plan(plan_json), time.YearMonth { year: 2027, month: 1 }))
  for line in text.lines() { file.add_line(line) }
  month = file.finish()
  month.plan.products.map(product => month.used(product))
}

const header = "date,product,quantity,user\n"

test "columns are found by name, and the user's can be left out" {
  expect used("note,quantity,product,date\nhi,7,messages,2027-01-02\n") == [7, 0, 0]
}

test "columns that aren't read may share a name" {
  expect used("id,date,product,id,quantity\n1,2027-01-02,messages,2,7\n") == [7, 0, 0]
}

test "a quoted cell may hold a comma or a line break" {
  expect used(
    "{header}2027-01-02,seats,1,\"a,b\"\n2027-01-02,seats,1,\"a\nb\"\n2027-01-02,seats,1,ab"
  ) == [0, 3, 0]
}

test "a file needs its header, even with no readings" {
  expect used(header) == [0, 0, 0]
  expect used(each("", "2027-01-02,messages,7\n")) fails BadLine { line: 1, .. }
}

test "a header can't lack a column or have one twice" {
  names =
    each("product,quantity", "date,quantity", "date,product", "date,product,quantity,quantity")
  expect used(names) fails BadLine { line: 1, .. }
}

// The first four are read. The others' cells would change the count if they were read.
table Column | heading: Str | cell: Str {
  date       | "date"       | "2027-01-02"
  product    | "product"    | "messages"
  quantity   | "quantity"   | "7"
  user       | "user"       | "ann"
  id         | "id"         | "8"
  capital    | "Quantity"   | "9"
  unnamed    | ""           | "10"
}

test "a header is refused only if it lacks or repeats a column that's read" (
  before: List<Column>,
  after: List<Column>,
  left_out: Column?,
) {
  columns = (before + [:date, :product, :quantity] + after).filter(column => column != left_out)
  counts = Column.all.map(wanted => columns.count(column => column == wanted))
  names = columns.map(column => column.heading).join(",")
  text = "{names}\n{columns.map(column => column.cell).join(",")}\n"
  if counts[..3] == [1, 1, 1] and counts[3] <= 1 {
    expect used(text) == [7, 0, 0]
  } else {
    expect used(text) fails BadLine { line: 1, .. }
  }
}

test "a row that's repeated counts twice" {
  expect used(header + "2027-01-02,messages,7,\n".repeat(2)) == [14, 0, 0]
}

test "a bad row is refused with its line number" {
  row = each(
    "2027-01-02,messages,-1,",
    "2027-01-02,messages,1.5,",
    "2027-01-02,messages,,",
    "2027-01-02,messages,9,000,",
    "2027-01-02,requests,9223372036854775808,",
    "2027-01-02,messages,9223372036854775807,",
    "2027-01-32,messages,1,",
    "2027-02-01,messages,1,",
    "2027-01-02,faxes,1,",
    "2027-01-02,seats,1,",
    "2027-01-02,seats,1, ",
    "2027-01-02,messages",
    "2027-01-02,seats,1,\"ann",
  )
  expect used("{header}2027-01-02,messages,1,\n{row}") fails BadLine { line: 3, .. }
}
