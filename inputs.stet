// Reads plans and credits from JSON, and readings from CSV.
pub module
must only panic explicitly

import csv
import json
import system
import ./credits { Credits }
import ./meters { Reading }
import ./plans { Plan }
import ./usage { Usage }

// An unknown field is refused, since a misspelled allowance or expiry would change the bill.
pub fn parse_plan(source: [u8]) -> Plan fails json.Error { json.decode_strict<Plan>(source) }

pub fn parse_credits(source: [u8]) -> Credits fails json.Error {
  json.decode_strict<Credits>(source)
}

pub data BadLine { line: Int, reason: Text }

pub BadLine is Shown {
  fn text(self) -> Text { "line {@line}: {@reason}" }
}

// Takes a CSV file of readings a line at a time, so that it never has to be held in memory.
pub type ReadingsFile { rows: csv.LineReader, usage: Usage }

pub fn ReadingsFile.new(take usage: Usage) -> ReadingsFile {
  // Columns that are ignored may share a name. `check_header` sees that the others don't.
  rows = csv.named_line_reader_with(csv.Options {
    header_rules: csv.HeaderRules { duplicate_names: :first },
    max_row_bytes: system.no_limit,
  })

  ReadingsFile { rows, usage }
}

// Pass the line with its ending. Without one, a line break inside quotes is read as LF.
pub fn ReadingsFile.add_line(edit self, line: [u8]) fails BadLine {
  had_header = not @rows.names.is_empty()
  step = @rows.add_line(line)
  @handle(step)
  if not had_header and not @rows.names.is_empty() { @check_header() }
}

// Returns the usage with every reading recorded.
pub fn ReadingsFile.finish(take self) -> Usage fails BadLine {
  step = @rows.end()
  @handle(step)

  // A month with no readings still has a header, so that a failed export isn't billed as no usage.
  @check_header()
  take @usage
}

const optional_columns: [Str] = ["user"]

fn ReadingsFile.check_header(self) {
  for column in csv.column_names<Reading>() {
    count = @rows.names.count(name => name == column)
    if count > 1 {
      fail BadLine { line: 1, reason: "two columns are named {column}" }
    }

    if count == 0 and not optional_columns.has(column) {
      fail BadLine { line: 1, reason: "expected a header with the column {column}" }
    }
  }
}

fn ReadingsFile.handle(edit self, step: csv.LineResult) {
  match step {
    :need_input => {}
    :invalid(kind) => fail BadLine { line: @rows.error_line(), reason: "{kind.message()}" }
    :row => {
      reading = @rows.decode<Reading>(csv.RecordOptions {
        allow_missing: optional_columns,
      }) catch e {
        fail BadLine { line: @rows.line, reason: "{e.column}: {e.message}" }
      }

      @usage.record(reading) catch e {
        fail BadLine { line: @rows.line, reason: "{reading.product}: {e}" }
      }
    }
  }
}
