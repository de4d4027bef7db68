// Which files are read, and which are refused. quotes.tests has the quote marks that span lines.
import server/scenarios { CommandResult, run_command, write_file }
import ./harness {
  Input, bill_with, june, listing, reconcile_at, reconcile_with, refusal, with_example, with_tool,
}
import ./samples {
  example_output, example_scans, example_scans_file, example_statements, example_statements_file,
  summer_rates, summer_scans, winter_rates, winter_scans, winter_statements,
}

test "a spreadsheet's export is read, whatever its case, spaces and order" with scenarios {
  with_tool(() => {
    write_file(
      "export",
      [
        "\u{feff}event,site,distributor,serial,time,date",
        "FILL,Leeds,, k1 ,07:00:30,2026-02-01",
        `Ship,Leeds,"Hill, Dale",K1,08:00,2026-01-05`,
        "return,Leeds,=1+1,K1,08:00,2026-01-02",
      ].join("\r\n"),
    )

    expect run_command("trips export") == listing([
      `"K1","","","unmatched","2026-01-02","2026-01-02","'=1+1"`,
      `K1,"Hill, Dale",2026-01-05,inferred,2026-01-05,2026-02-01,`,
    ])
  })
}

test "a file needs its header, but needn't have rows" with scenarios {
  with_tool(() => {
    expect run_command("trips other") == refusal("other: no such file or folder")
    write_file("other", "")
    expect run_command("trips other") == refusal("other: line 1: there's no column named serial")
    write_file("other", "{Input.scans.header}\n")
    expect run_command("trips other") == listing([])
  })
}

test "two columns that aren't read may have the same name" with scenarios {
  with_tool(() => {
    write_file(
      "export",
      "serial,date,time,event,note,distributor,note\nK1,2026-01-05,08:00,ship,dented,North,late",
    )
    expect run_command("trips export") == listing(["K1,North,2026-01-05,out,,,"])
  })
}

type OtherColumn = unnamed | note | site
data Insertion { column: OtherColumn, position: u8 }

fn with_columns(file: Str, insertions: [Insertion]) -> Text {
  var lines = List<Text>()
  for at, line in file.lines() {
    var cells: List<Str> = line.split(',').list()
    for Insertion { column, position } in insertions {
      cell = if at > 0 { "7" } else if column is :unnamed { "" } else { column.name }
      cells.insert(Int(position) % (cells.size + 1), cell)
    }

    lines.push(cells.join(","))
  }

  lines.join("\n")
}

test "other columns never change the reconciliation" (insertions: List<Insertion>) with scenarios {
  with_tool(() => {
    write_file("scans", with_columns(example_scans_file, insertions))
    write_file("statements", with_columns(example_statements_file, insertions))
    expect run_command("reconcile scans statements --deposit 30")
      == CommandResult { exit_code: 1, stdout: example_output }
  })
}

test "a column that's read can't be given twice" with scenarios {
  column = each("serial", "date", "time", "event", "distributor")
  with_tool(() => {
    write_file("bad", "{Input.scans.header},{column}\nK1,2026-01-05,08:00,ship,North,other")
    expect run_command("trips bad") == refusal("bad: line 1: two columns have the same name")
  })
}

// Changes one byte of a file, or cuts the file off there.
test "a damaged file is reconciled or refused" (in_scans: Bool, position: u16, new_byte: u8?)
    with scenarios {
  var damaged = copy (if in_scans { example_scans_file } else { example_statements_file }).bytes
  at = Int(position) % damaged.size
  if new_byte is some(byte) { damaged[at] = byte } else { damaged.truncate(at) }
  with_example(() => {
    write_file(if in_scans { "scans" } else { "statements" }, damaged)
    ran = run_command("reconcile scans statements --deposit 30")
    expect ran.exit_code <= 2 and ran.stdout.is_empty() == (ran.exit_code == 2)
  })
}

table BadScan | row: Str                     | reason: Str {
  event       | "K1,2026-01-05,08:00,wash,"  | "the event must be fill, ship, return or lost"
  nobody      | "K1,2026-01-05,08:00,ship, " | "a ship scan needs a distributor"
  serial      | " ,2026-01-05,08:00,fill,"   | "serial: can't be blank"
  date        | "K1,2026-02-30,08:00,fill,"  | "date: must be a date, such as 2026-01-02"
  time        | "K1,2026-01-05,25:00,fill,"  | "time: must be a time of day, such as 09:30"
  one_digit   | "K1,2026-01-05,8:00,fill,"   | "time: must be a time of day, such as 09:30"
  commas      | ",,,,"                       | "serial: can't be blank"
  short       | "K1,2026-01-05"              | "a row has a different number of cells than the header"
  quote       | `K1,"2026`                   | "a quote isn't closed"
}

test "a bad scan is refused, with its line" with scenarios {
  bad = each(BadScan.all)
  with_tool(() => {
    write_file("bad", "{Input.scans.header}\n{bad.row}")
    expect run_command("trips bad") == refusal("bad: line 2: {bad.reason}")
  })
}

test "statements may come in any order" with scenarios {
  with_tool(() => {
    expect reconcile_with(example_scans, example_statements.reversed()).stdout == example_output
  })
}

test "two statements are refused exactly when they share a day" with scenarios {
  (first, last) = (each(1..=6), each(1..=6))
  with_tool(() => {
    ran = reconcile_with(example_scans, [
      "North,2025-01-03,2025-01-04,0,0,0",
      "North,2025-01-0{first},2025-01-0{last},0,0,0",
    ])
    is_allowed = first <= last and (last < 3 or first > 4)
    expect ran.exit_code == if is_allowed { 0 } else { 2 }
  })
}

test "a bad statement is refused, with its line" with scenarios {
  with_tool(() => {
    expect reconcile_with(example_scans, ["North,2026-02-01,2026-01-31,0,0,0"])
      == refusal("statements: line 2: the period ends before it starts")
    expect reconcile_with(example_scans, ["North,2026-01-01,2026-01-31,0,0,-1"])
      == refusal("statements: line 2: held: must be from 0 to 4294967295")
    expect reconcile_with(example_scans, [
      "North,2026-01-01,2026-01-31,0,0,0", "NORTH,2026-01-31,2026-02-28,0,0,0",
    ]) == refusal("statements: line 3: NORTH already has a statement for 2026-01-01 to 2026-01-31")
  })
}

const not_an_amount = "must be an amount with at most two decimals, such as 30.50"

table BadRate   | row: Str                          | reason: Text {
  date          | "2026-02-30,,30,90"               | "from: must be a date, such as 2026-01-02"
  negative      | "2026-03-01,,-0.01,90"            | "deposit: can't be negative"
  negative_fee  | "2026-03-01,Nort,30,-1"           | "lost_fee: can't be negative"
  no_fee        | "2026-03-01,,30,"                 | "lost_fee: {not_an_amount}"
  fraction      | "2026-03-01,,30.005,90"           | "deposit: {not_an_amount}"
  thousands     | "2026-03-01,,30,1.500"            | "lost_fee: {not_an_amount}"
  twice         | "2026-01-01,\u{a0}\u{200b},30,90" | "there's already a rate for everyone from 2026-01-01"
  twice_own     | "2026-01-15, SOUTH,1,1"           | "there's already a rate for SOUTH from 2026-01-15"
  twice_unknown | "2026-01-01,nort,1,1"             | "there's already a rate for nort from 2026-01-01"
}

test "a bad rate is refused, with its line" with scenarios {
  bad = each(BadRate.all)
  with_tool(() => {
    expect reconcile_at(
      winter_scans,
      winter_statements,
      winter_rates + ["2026-01-01,Nort,1,1", bad.row],
    ) == refusal("rates: line 6: {bad.reason}")
  })
}

table BadPosting | row: Str                          | reason: Text {
  nobody         | " ,2026-01-01,bill,1"             | "distributor: can't be blank"
  date           | "North,2026-02-30,bill,1"         | "date: must be a date, such as 2026-01-02"
  kind           | "North,2026-01-01,refund,1"       | "the kind must be bill or payment"
  blank          | "North,2026-01-01,bill,"          | "amount: {not_an_amount}"
  fraction       | "South,2027-01-01,payment,-0.001" | "amount: {not_an_amount}"
}

test "a bad row in the ledger is refused, even one that wouldn't be used" with scenarios {
  bad = each(BadPosting.all)
  with_tool(() => {
    expect bill_with(summer_scans, summer_rates, [bad.row], "{june} --distributor North")
      == refusal("ledger: line 2: {bad.reason}")
  })
}
