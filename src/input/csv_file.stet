// Reads any of the CSV files. One bad row refuses the whole file, since a skipped scan could leave
// a keg charged as lost.
import cli
import csv
import io
import ../refusals { bad_line, unreadable }
import ./quotes

pub data BadRow { reason: Text }

// Holds one row in memory at a time.
pub fn each_row<T: csv.Csv + Owned>(file: cli.File, handle: fn(T) fails BadRow) {
  header_rules = csv.HeaderRules { duplicate_names: :first }
  var rows = csv.named_line_reader_with(csv.Options { header_rules })
  io.reader(file.path()).each_line(line => {
    is_header = rows.names.is_empty()
    outcome = rows.add_line(line)
    if quotes.may_hide_a_row(rows, outcome, is_header) {
      fail bad_line(file, rows.line, quotes.hidden_row_reason)
    }

    match outcome {
      :need_input => {}
      :invalid(kind) => fail bad_line(file, rows.error_line(), "{kind.message()}")
      :row => {
        row = rows.decode<T>(csv.RecordOptions { trim_cells: true }) catch e {
          fail bad_line(file, e.line, "{e.column}: {e.message}")
        }

        handle(row) catch e { fail bad_line(file, rows.line, e.reason) }
      }
    }
  }) catch io.Error(e) {
    fail unreadable(e)
  }

  if rows.end() is :invalid(kind) { fail bad_line(file, rows.error_line(), "{kind.message()}") }

  // Each column that's read has to be there just once, even in a file with no rows.
  for column in csv.column_names<T>() {
    copies = rows.names.count(name => name == column)
    if copies == 0 { fail bad_line(file, 1, "there's no column named {column}") }
    if copies > 1 { fail bad_line(file, 1, "two columns have the same name") }
  }
}
