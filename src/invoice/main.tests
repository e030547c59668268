// These tests run the real main on a simulated machine.
import server/scenarios { CommandResult, run_command, write_file }
import ./month_files { MonthFiles }
import /months { Month, sample_size }

const plan: [u8] = embed "../../example/plan.json"
const opening: [u8] = embed "../../example/credits.json"
const readings: [u8] = embed "../../example/readings.csv"
const invoice_txt: Str = embed "../../example/invoice.txt"
const invoice_json: Str = embed "../../example/invoice.json"

const header = "date,product,quantity\n"
const example = "plan.json readings.csv --month 2027-01 --credits credits.json"
const from_stdin = "plan.json - --month 2027-01"

// Runs a test's commands on a machine that has the example's files.
fn with_example(scene: fn()) {
  scenarios.run(main, autostart: false, () => {
    write_file("plan.json", plan)
    write_file("credits.json", opening)
    write_file("readings.csv", readings)
    scene()
  })
}

fn failure(exit_code: u8, message: Str) -> CommandResult {
  CommandResult { exit_code, stderr: "invoice: {message}\n" }
}

test "the example's invoice, as text" with scenarios {
  with_example(() => {
    expect run_command(example) == CommandResult { stdout: invoice_txt }
  })
}

test "the example's invoice, as JSON" with scenarios {
  with_example(() => {
    expect run_command("{example} --json") == CommandResult { stdout: invoice_json }
  })
}

test "readings can come from standard input, with a byte-order mark and CR LF" with scenarios {
  with_example(() => {
    input = "\u{feff}{readings.utf8_lossy().replace("\n", "\r\n")}"
    expect run_command("{from_stdin} --credits credits.json", input: input) == run_command(example)
  })
}

test "users whose ids differ only in a line ending are counted separately" with scenarios {
  with_example(() => {
    input =
      "date,product,quantity,user\n2027-01-01,seats,1,\"a\nb\"\n2027-01-01,seats,1,\"a\r\nb\"\n"
    expect run_command("{from_stdin} --json", input: input).stdout.contains(`"used": 2,`)
  })
}

test "a row may be longer than the CSV reader's usual limit of 1 MiB" with scenarios {
  with_example(() => {
    input = "date,product,quantity,note\n2027-01-01,messages,7,{"x".repeat(1 << 20)}\n"
    expect run_command("{from_stdin} --json", input: input).stdout.contains(`"used": 7,`)
  })
}

test "input that can't be billed exits with 1, and prints no invoice" with scenarios {
  with_example(() => {
    expect run_command("plan.json readings.csv --month 2027-02") == failure(
      1,
      "readings.csv: line 2: messages: the date isn't in the month that's being billed",
    )
    expect run_command(from_stdin, input: "{header}2027-01-01,faxes,1\n")
      == failure(1, "-: line 2: faxes: the plan has no such product")
    expect run_command(from_stdin, input: "{header}2027-01-01,requests,{Int.max_value()}\n")
      == failure(1, "an amount is too large to bill")

    write_file("plan.json", plan.replace("peak", "mean"))
    expect run_command(example)
      == failure(1, `plan.json: "products[2].meter": must be sum, peak or distinct_users`)
    write_file("credits.json", opening.replace("trial", "launch"))
    expect run_command(example) == failure(1, "credits.json: must all have different ids")
  })
}

test "a missing file or a wrong option exits with 2" with scenarios {
  with_example(() => {
    expect run_command("plan.json x --month 2027-01") == failure(2, "x: no such file or folder")
    expect run_command("plan.json readings.csv --month 2027-01 --credits x")
      == failure(2, "x: no such file or folder")
    expect run_command("plan.json readings.csv").exit_code == 2
    expect run_command("plan.json readings.csv --month 2027-13").exit_code == 2
  })
}

test "a second file of credits, or a second month, doesn't replace the first" with scenarios {
  (option, value) = each(("--credits", "none.json"), ("--month", "2027-02"))
  with_example(() => {
    write_file("none.json", "[]")
    expect run_command("{example} {option} {value}")
      == failure(2, "{option} was given twice (see --help)")
  })
}

type FileIndex = Int where 0 <= it < 3

// Changes one byte of one of the example's files, or cuts the file there.
test "damaged input gets an invoice or a refusal" (which: FileIndex, position: u16, new_byte: u8?)
    with scenarios {
  (name, intact) =
    [("plan.json", plan), ("credits.json", opening), ("readings.csv", readings)][which]
  var damaged = copy intact
  index = Int(position) % damaged.size
  if new_byte is some(byte) { damaged[index] = byte } else { damaged.truncate(index) }

  with_example(() => {
    write_file(name, damaged)
    outcome = run_command(example)
    expect outcome.exit_code == if outcome.stdout.is_empty() { 1 } else { 0 }
  })
}

// The library gets the month as values, and the command gets it as files.
test "the command prints the library's invoice for a generated month" with scenarios {
  seed = each(0..sample_size)
  month = Month(seed)
  files = MonthFiles(month, seed)
  (as_text, as_json) = {
    invoice = month.invoice()
    (
      CommandResult { stdout: printing.invoice_text(invoice) },
      CommandResult { stdout: printing.invoice_json(invoice) },
    )
  } catch AmountTooLarge(_) {
    refusal = failure(1, "an amount is too large to bill")
    (refusal, refusal)
  }

  scenarios.run(main, autostart: false, () => {
    write_file("plan.json", files.plan)
    write_file("credits.json", files.credits)
    write_file("readings.csv", files.readings)
    options = "--month {month.period} --credits credits.json"
    expect run_command("plan.json readings.csv {options}") == as_text
    expect run_command("plan.json - {options} --json", input: files.readings) == as_json
  })
}

// To skip it would leave a reading unbilled, and to keep it would bill one that isn't this month's.
test "one stray reading anywhere in a generated month refuses the whole month" with scenarios {
  seed = each(0..sample_size)
  var month = Month(seed)
  var stray = copy (month.readings.first() else return)
  if seed % 5 == 0 {
    stray.product = "{stray.product}?"
  } else {
    stray.date = stray.date.plus_months([-12, -1, 1, 12][seed % 4]) else return
  }

  month.readings.insert(seed % (month.readings.size + 1), stray)
  files = MonthFiles(month, seed)
  reason = if seed % 5 == 0 { "has no such product" } else { "isn't in the month" }

  scenarios.run(main, autostart: false, () => {
    write_file("plan.json", files.plan)
    outcome = run_command("plan.json - --month {month.period}", input: files.readings)
    expect outcome.exit_code == 1 and outcome.stdout == "" and outcome.stderr.contains(reason)
  })
}
