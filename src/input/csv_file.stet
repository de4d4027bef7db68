// Reads any of the CSV files. One bad row refuses the whole file, since a skipped scan could leave
// a keg charged as lost.
import cli
import csv
import io
import ../refusals { Refusal, bad_line }

pub data BadRow { reason: Text }

const line_breaks = ascii_set("\r\n")

// Holds one row in memory at a time.
pub fn each_row<T: csv.Csv + Owned>(file: cli.File, handle: fn(T) fails BadRow) {
  header_rules = csv.HeaderRules { duplicate_names: :first }
  var rows = csv.named_line_reader_with(csv.Options { header_rules })
  io.reader(file.path()).each_line(line => {
    is_header = rows.names.is_empty()
    match rows.add_line(line) {
      :need_input => if is_header { refuse_hidden_row(file, rows, rows.names) }
      :invalid(kind) => {
        if kind is :wrong_cell_count { refuse_hidden_row(file, rows, miscounted_cells(rows)) }
        fail bad_line(file, rows.error_line(), "{kind.message()}")
      }
      :row => {
        refuse_hidden_row(file, rows, rows.row)
        record = rows.decode<T>(csv.RecordOptions { trim_cells: true }) catch e {
          fail bad_line(file, e.line, "{e.column}: {e.message}")
        }

        handle(record) catch e { fail bad_line(file, rows.line, e.reason) }
      }
    }
  }) catch io.Error(e) {
    fail Refusal { message: "{e.unquoted()}" }
  }

  if rows.end() is :invalid(kind) { fail bad_line(file, rows.error_line(), "{kind.message()}") }

  // Each column that's read has to be there just once, even in a file with no rows.
  for column in csv.column_names<T>() {
    copies = rows.names.count(name => name == column)
    if copies == 0 { fail bad_line(file, 1, "there's no column named {column}") }
    if copies > 1 { fail bad_line(file, 1, "two columns have the same name") }
  }
}

// Two stray quote marks, such as ditto marks, make one cell of all that's between them. If they're
// in one column, the rows that they join pass for a single good one.
fn refuse_hidden_row(file: cli.File, rows: csv.LineReader, cells: [Text]) {
  for cell in cells {
    if cell.find_in(line_breaks) is none or cell.count(",") < rows.names.size - 1 { continue }
    reason = "a cell has a line break and enough commas for a row, so a quote mark may be to blame"
    fail bad_line(file, rows.line, reason)
  }
}

// The reader keeps no cells for a row of the wrong length. There are none if it's malformed too.
fn miscounted_cells(rows: csv.LineReader) -> List<Text> {
  parsed = csv.rows(rows.raw_lines().utf8_lossy(), ',') catch csv.ParseError(_) { return [] }
  parsed.flat_map(cells => cells)
}
