// The command. It reads the files, hands them to the library and prints the invoice.
must only panic explicitly

import cli
import invoices
import io
import json
import streams
import system
import time
import invoices/amounts { AmountTooLarge }
import invoices/credits { Credits }
import invoices/inputs { BadLine, ReadingsFile }
import invoices/printing
import invoices/usage { Usage }

// Rates one month of metered usage, and prints the invoice.
data Options {
  plan: cli.File,            // the plan, as JSON
  readings: cli.FileOrDash,  // the month's readings, as CSV, or - for standard input
  month: time.YearMonth,     // the month to bill, such as 2027-01
  credits: cli.File?,        // the opening credits, as JSON
  as_json: Bool,             // print the invoice as JSON
}

Options is cli.Cli {
  plan as "PLAN", readings as "READINGS", month as "--month YYYY-MM", as_json as "--json"
}

// Input that was read, but can't be billed.
data Refused { message: Text }

// Each line keeps its ending, which is part of a name if it's inside quotes.
fn add_lines(edit file: ReadingsFile, take source: io.Reader) {
  var lines = streams.LineReader.new(system.no_limit)
  {
    while lines.next(() => source.next()) { file.add_line(lines.line_with_ending()) }
  } catch streams.LineTooLong(_) {
    panic("a line has no limit")
  }
}

fn read_usage(options: Options) -> Usage {
  plan = inputs.parse_plan(io.read(options.plan.path())) catch json.Error(e) {
    fail Refused { message: "{options.plan.text()}: {e}" }
  }

  var file = ReadingsFile(Usage(plan, options.month))
  {
    add_lines(edit file, io.reader_or_stdin(options.readings.path()))
    file.finish()
  } catch BadLine(e) {
    fail Refused { message: "{options.readings.text()}: {e}" }
  }
}

const no_credits: Credits = []

fn read_credits(named: cli.File?) -> Credits {
  file = named else return no_credits
  inputs.parse_credits(io.read(file.path())) catch json.Error(e) {
    fail Refused { message: "{file.text()}: {e}" }
  }
}

fn invoice_text(options: Options) -> Text {
  opening = read_credits(options.credits)
  invoice = invoices.rate(read_usage(options), opening)
  if options.as_json { printing.invoice_json(invoice) } else { printing.invoice_text(invoice) }
}

// Prints the message on standard error, with any control characters escaped, and returns the code.
fn report(exit_code: u8, message: Str) -> u8 {
  io.report(exit_code, "invoice: {system.unquoted_line(message)}")
}

fn main() -> u8 {
  // Otherwise a second --credits would silently replace the first.
  options = cli.read<Options>("invoice", reject_repeats: true) catch e { return cli.report(e) }
  text = invoice_text(options) catch e {
    return match e {
      Refused(refused) => report(1, refused.message)
      AmountTooLarge(_) => report(1, "an amount is too large to bill")
      io.Error(reason) => report(2, "{reason.unquoted()}")
    }
  }

  io.with_stdout(add => add(text)) catch e { return report(3, "the output is incomplete: {e}") }

  0
}
