// Two stray quote marks, such as ditto marks, make one cell of all that's between them. If they're
// in one column, the rows that they join pass for a single good one.
import csv

const line_breaks = ascii_set("\r\n")

pub const hidden_row_reason =
  "a cell has a line break and enough commas for a row, so a quote mark may be to blame"

// Whether the line that was just read ends a row, or the header, with such a cell in it.
pub fn may_hide_a_row(rows: csv.LineReader, outcome: csv.LineResult, is_header: Bool) -> Bool {
  columns = rows.names.size
  match outcome {
    :row => has_room_for_a_row(rows.row, columns)
    :need_input => is_header and has_room_for_a_row(rows.names, columns)
    :invalid(:wrong_cell_count) => has_room_for_a_row(miscounted_cells(rows), columns)
    :invalid(_) => false
  }
}

// The commas are counted cell by cell.
fn has_room_for_a_row(cells: [Text], columns: Size) -> Bool {
  cells.any(cell => cell.find_in(line_breaks) is not none and cell.count(",") >= columns - 1)
}

// The reader keeps no cells for a row of the wrong length. There are none if it's malformed too.
fn miscounted_cells(rows: csv.LineReader) -> List<Text> {
  parsed = csv.rows(rows.raw_lines().utf8_lossy(), ',') catch csv.ParseError(_) { return [] }
  parsed.flat_map(cells => cells)
}
