// Quote marks that span lines, in any of the four files.
import server/scenarios { CommandResult, run_command, write_file }
import ./harness { Input, bill_header, february, listing, refusal, sheet_of, with_tool }
import ./samples { plain_rates }

const bill_february = "bill scans rates ledger {february}"

fn hidden_row(file: Str, line: Int) -> CommandResult {
  reason = "a cell has a line break and enough commas for a row, so a quote mark may be to blame"
  refusal("{file}: line {line}: {reason}")
}

fn bill_with_notes(ledger: [Str]) -> CommandResult {
  Input.scans.write(["K1,2026-01-05,08:00,ship,North", "K9,2026-03-02,06:00,fill,"])
  Input.rates.write(plain_rates)
  write_file("ledger", sheet_of("{Input.ledger.header},note", ledger))
  run_command(bill_february)
}

test "ditto marks don't drop a payment" with scenarios {
  with_tool(() => {
    expect bill_with_notes([
      "North,2026-02-01,payment,30,cheque",
      `North,2026-02-02,payment,30,"`,
      `North,2026-02-03,payment,30,"`,
    ]) == hidden_row("ledger", 3)
  })
}

test "ditto marks don't give one keg another's shipment" with scenarios {
  rows: List<Str> = [`K1,",2026-01-05,08:00,ship,North`, `K2,",2026-01-06,08:00,ship,South`]
  with_tool(() => {
    write_file("scans", sheet_of("serial,note,date,time,event,distributor", rows))
    expect run_command("trips scans") == hidden_row("scans", 2)
  })
}

test "a note may have several lines, or many commas" with scenarios {
  with_tool(() => {
    expect bill_with_notes([
      "North,2026-01-31,bill,30,",
      "North,2026-02-02,payment,10,\"cheque 41, late,\nby post, signed\"",
      `North,2026-02-03,payment,15,"cheques 42, 43, 44, 45, 46"`,
    ])
      == CommandResult {
        stdout: sheet_of(bill_header, ["North,0,0.00,0,0.00,0,0.00,0.00,0.00,30.00,25.00,5.00"]),
      }
  })
}

// Each row of these files counts in what its command prints.
fn rows_of(input: Input) -> List<Text> {
  days: List<Int> = [1, 2, 3]
  days.map(n => match input {
    :scans => "K{n},2026-02-0{n},08:00,ship,North"
    :statements => "North,2026-02-0{n},2026-02-0{n},1,0,{n}"
    :rates => "2026-02-0{n},,3{n},90"
    :ledger => "North,2026-02-0{n},payment,{n}"
  })
}

// Runs a command that reads the file. It has these lines, and the other files are plain.
fn run_with(input: Input, lines: [Text], ending: Str = "\n") -> CommandResult {
  for other in Input.all { other.write([rows_of(other).join("\n")]) }
  write_file(input.name, lines.join(ending))
  run_command(
    if input is :statements { "reconcile scans statements --rates rates" } else { bill_february }
  )
}

fn plain_lines(input: Input) -> List<Text> { ["{input.header}"] + rows_of(input) }

// Adds a column, with a note for each line, including the header.
fn with_notes(lines: [Text], position: u8, notes: [Str]) -> List<Text> {
  List.filled_by(lines.size, at => {
    var cells: List<Str> = lines[at].split(',').list()
    cells.insert(Int(position) % (cells.size + 1), notes[at])
    cells.join(",")
  })
}

test "whichever lines have ditto marks, every row is read or the run is refused" (
  input: Input,
  position: u8,
  is_ditto: [Bool; 4],
  is_crlf: Bool,
) with scenarios {
  notes: List<Str> = is_ditto.map(ditto => if ditto { `"` } else { "note" })
  with_tool(() => {
    lines = with_notes(plain_lines(input), position, notes)
    ran = run_with(input, lines, if is_crlf { "\r\n" } else { "\n" })
    match is_ditto.count(ditto => ditto) {
      0 => expect ran == run_with(input, plain_lines(input))
      1 => expect ran.exit_code == 2 and ran.stdout.is_empty()
      else =>
        expect ran == hidden_row(input.name, 1 + (is_ditto.find(true) else panic("there are two")))
    }
  })
}

type Line = Int where 0 <= it <= 3
type Few = Int where 0 <= it <= 8

table Gap | text: Str {
  space   | " "
  lf      | "\n"
  crlf    | "\r\n"
  cr      | "\r"
}

data Note { line: Line, position: u8, commas: Few, gap: Gap, gap_at: Few }

test "a quoted note is refused exactly if it has a line break and a row's commas" (
  input: Input,
  note: Note,
  blank_lines: Few,
) with scenarios {
  before = min(note.gap_at, note.commas)
  cell = "\"{",".repeat(before)}{note.gap.text}{",".repeat(note.commas - before)}\""
  var notes: List<Str> = ["note", "", "", ""]
  notes[note.line] = cell
  lines = List.filled(blank_lines, Text()) + with_notes(plain_lines(input), note.position, notes)
  columns = input.header.split(',').count() + 1
  with_tool(() => {
    expect run_with(input, lines)
      == if note.gap is not :space and note.commas >= columns - 1 {
        hidden_row(input.name, blank_lines + note.line + 1)
      } else {
        run_with(input, plain_lines(input))
      }
  })
}

test "ditto marks are blamed in a column that's read, and in two different columns" with scenarios {
  input = each(Input.all)
  (opening, closing) = each((0, 0), (1, 1), (3, 3), (0, 3))
  var lines = plain_lines(input)
  for (line, column) in [(1, opening), (2, closing)] {
    var cells: List<Str> = lines[line].split(',').list()
    cells[column] = `"`
    marked = cells.join(",")
    lines[line] = marked
  }

  with_tool(() => { expect run_with(input, lines) == hidden_row(input.name, 2) })
}

// README.md warns of this.
test "commas are counted cell by cell, so ditto marks in three columns can hide a row"
    with scenarios {
  rows: List<Str> = [`K1,2026-01-05,08:00,ship,North,",","`, `K2,2026-01-06,08:00,ship,North,",","`]
  with_tool(() => {
    write_file("scans", sheet_of("{Input.scans.header},site,truck,note", rows))
    expect run_command("trips scans") == listing(["K1,North,2026-01-05,out,,,"])
  })
}
