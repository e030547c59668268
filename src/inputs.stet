// Reads plans and credits from JSON, and readings from CSV.
import csv
import json
import system
import ./credits { Credits }
import ./meters { Reading }
import ./plans { Plan }
import ./usage { Usage }

// An unknown field is refused, since a misspelled allowance or expiry would change the bill.
pub fn parse_plan(source: [u8]) -> Plan { json.decode_strict<Plan>(source) }

pub fn parse_credits(source: [u8]) -> Credits { json.decode_strict<Credits>(source) }

pub data BadLine { line: Int, reason: Text }

pub BadLine is Shown {
  fn text(self) -> Text { "line {@line}: {@reason}" }
}

// Takes a CSV file of readings a line at a time, so that it never has to be held in memory.
pub type ReadingsFile { rows: csv.LineReader, usage: Usage }

pub fn ReadingsFile.new(take usage: Usage) -> ReadingsFile {
  var rows = csv.named_line_reader(',')
  rows.max_row_bytes = system.no_limit
  ReadingsFile { rows, usage }
}

// Pass the line with its ending. Without one, a line break inside quotes is read as LF.
pub fn ReadingsFile.add_line(edit self, line: [u8]) {
  step = @rows.add_line(line)
  @handle(step)
}

// Returns the usage with every reading recorded.
pub fn ReadingsFile.finish(take self) -> Usage {
  step = @rows.end()
  @handle(step)

  // A month with no readings still has a header, so that a failed export isn't billed as no usage.
  for column in ["date", "product", "quantity"] {
    if not @rows.names.any(name => name == column) {
      fail BadLine { line: 1, reason: "expected a header with the column {column}" }
    }
  }

  take @usage
}

fn ReadingsFile.handle(edit self, step: csv.LineResult) {
  match step {
    :need_input => {}
    :invalid(kind) => fail BadLine { line: @rows.error_line(), reason: "{kind.message()}" }
    :row => {
      reading = @rows.decode<Reading>(csv.RecordOptions { allow_missing: ["user"] }) catch e {
        fail BadLine { line: @rows.line, reason: "{e.column}: {e.message}" }
      }

      @usage.record(reading) catch e {
        fail BadLine { line: @rows.line, reason: "{reading.product}: {e}" }
      }
    }
  }
}
