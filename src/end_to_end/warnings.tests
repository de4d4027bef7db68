// The warnings that the files aren't good enough to rely on.
import server/scenarios { CommandResult, run_command }
import ../days { date_of }
import ../money { Money }
import ./harness {
  bill_header, bill_with, february, has_line, june, listing, reconcile_at, reconcile_with, refusal,
  sheet_of, trips_with, with_tool,
}
import ./samples {
  DrawnRow, DrawnRows, example_scans, example_statements, plain_rates, scans_from, summer_rates,
}

fn old_bill_warning(date: Str) -> Text {
  "kegs: warning: the ledger has a bill dated {date}, before the earliest scan, "
    + "so old scans may be missing.\n"
}

test "one month's scans don't credit back the old bills without a warning" with scenarios {
  scans: List<Str> = ["K1,2026-02-05,08:00,return,North", "K9,2026-03-02,06:00,fill,"]
  with_tool(() => {
    expect bill_with(scans, plain_rates, ["North,2026-01-31,bill,60"], february) == CommandResult {
      stdout: sheet_of(bill_header, ["North,0,0.00,0,0.00,0,0.00,-60.00,-60.00,60.00,0.00,0.00"]),
      stderr: old_bill_warning("2026-01-31"),
    }
  })
}

test "a bill on the day of the earliest scan gets no warning, and one the day before does"
    with scenarios {
  scans: List<Str> = ["K1,2026-01-31,23:59,fill,", "K1,2026-03-02,06:00,ship,North"]
  with_tool(() => {
    expect bill_with(scans, plain_rates, ["North,2026-01-31,bill,0.01"], february).stderr == ""
    expect bill_with(scans, plain_rates, ["North,2026-01-30,bill,0.01"], february).stderr
      == old_bill_warning("2026-01-30")
  })
}

// There are so few days that a bill is often on the day of the earliest scan, or next to it.
type Date = Int where 0 <= it <= 5
type Cents = Int where -1 <= it <= 1
type Event = fill | ship | back | lost

table Party | spelled: Str {
  north     | "North"
  south     | "South"
  west      | "West"
}

data ScanRow { keg: Bool, day: Date, event: Event, party: Party }
data LedgerRow { party: Party, day: Date, is_bill: Bool, cents: Cents, is_in_capitals: Bool }
type ScanRows = List<ScanRow> where it.size <= 5
type LedgerRows = List<LedgerRow> where it.size <= 5

fn LedgerRow.name(self) -> Text {
  if @is_in_capitals { @party.spelled.upper_ascii() } else { @party.spelled }
}

// The period is one day long, so that no bill in the ledger can be inside it.
data Run { scans: ScanRows, ledger: LedgerRows, day: Date, is_detail: Bool, is_for_one: Bool }

// The warnings that have these words.
fn Run.warnings(self, words: Str) -> Text {
  scans = @scans.map(row => {
    event: Str = if row.event is :back { "return" } else { row.event.name }
    "K{row.keg},{date_of(row.day)},08:00,{event},{row.party.spelled}"
  })

  ledger = @ledger.map(row => {
    kind = if row.is_bill { "bill" } else { "payment" }
    "{row.name()},{date_of(row.day)},{kind},{Money.units(row.cents)}"
  })

  var options = "--from {date_of(@day)} --to {date_of(@day)}"
  if @is_detail { options.add(" --detail") }
  if @is_for_one and @ledger.last() is some(row) {
    options.add(" --distributor {row.party.spelled}")
  }

  ran = bill_with(scans, ["1970-01-01,,30,90"], ledger, options)
  expect ran.exit_code == 0
  ran.stderr.lines().filter(line => line.contains(words)).map(line => "{line}\n").join("")
}

test "the earliest bill that's older than every scan gets one warning, on any run" (run: Run)
    with scenarios {
  seen = run.scans.filter(scan => scan.event is not :lost)
  old_bills = run.ledger.filter(
    row => row.is_bill and row.cents != 0 and seen.all(scan => row.day < scan.day)
  )

  earliest = if seen.is_empty() { none } else { old_bills.map(row => row.day).min() }
  expected = earliest.map(day => old_bill_warning(date_of(day))) else ""
  with_tool(() => { expect run.warnings("old scans") == expected })
}

fn unscanned_warning(name: Str) -> Text {
  "kegs: warning: {name} is in the ledger, but on no shipment or return in the scans, "
    + "so it may be mistyped.\n"
}

test "a mistyped name in the ledger doesn't bill an account twice without a warning"
    with scenarios {
  (name, mistyped) = each(("North", "Nroth"), ("O'Neil", "O’Neil"))
  scans: List<Str> = ["K1,2026-01-05,08:00,ship,{name}", "K9,2026-03-02,06:00,fill,"]
  ledger: List<Str> = ["{mistyped},2026-01-31,bill,30"]
  billed_again = "{name},0,0.00,0,0.00,0,0.00,30.00,30.00,0.00,0.00,30.00"
  credited = "{mistyped},0,0.00,0,0.00,0,0.00,-30.00,-30.00,30.00,0.00,0.00"
  with_tool(() => {
    stderr = unscanned_warning(mistyped)
    expect bill_with(scans, plain_rates, ledger, "{february} --distributor \"{name}\"")
      == CommandResult { stdout: sheet_of(bill_header, [billed_again]), stderr }
    expect bill_with(scans, plain_rates, ledger, february)
      == CommandResult { stdout: sheet_of(bill_header, [billed_again, credited]), stderr }
  })
}

test "each ledger name that no keg went to or came from gets one warning, on any run" (run: Run)
    with scenarios {
  var expected = ""
  for at, row in run.ledger {
    is_first = run.ledger[..at].all(earlier => earlier.party != row.party)
    is_scanned = run.scans.any(scan => scan.party == row.party and scan.event is :ship | :back)
    if is_first and not is_scanned { expected.add(unscanned_warning(row.name())) }
  }

  with_tool(() => { expect run.warnings("is in the ledger") == expected })
}

test "a rate doesn't vouch for a ledger name, which can't add lines to its warning" with scenarios {
  scans: List<Str> = ["K9,2026-03-02,06:00,fill,"]
  ledger: List<Str> = ["\" We\ns\u{1b}t \",2026-01-31,payment,30"]
  with_tool(() => {
    ran = bill_with(scans, ["2026-01-01,\"We\nst\",30,90"], ledger, february)
    expect ran.stderr == unscanned_warning("We\u{fffd}s\u{fffd}t")
  })
}

fn results_for(rows: [DrawnRow]) -> List<CommandResult> {
  [trips_with(scans_from(rows)), reconcile_with(scans_from(rows), example_statements)]
}

test "the order of the rows never matters without a warning" (rows: DrawnRows) with scenarios {
  is_ambiguous = rows.any(
    one => rows.any(
      other => one.day == other.day and one.minute == other.minute and one.event != other.event
    )
  )

  with_tool(() => {
    as_drawn = results_for(rows)
    for at, shuffled in results_for(rows.sorted_by(row => row.rank)) {
      is_warned = (shuffled.stdout + shuffled.stderr).contains("the order of the file")
      expect shuffled == as_drawn[at] or is_warned
      expect is_warned == is_ambiguous
    }
  })
}

test "both commands warn when the order of the rows decides a deposit" with scenarios {
  (fill, ship) = ("K1,2026-01-05,00:00,fill,", "K1,2026-01-05,00:00,ship,North")
  warning = "different scans of K1 have the same date and time, so they're taken in the order of "
    + "the file, which has to be oldest first. This affects 1 keg."
  (rows, account) =
    each(([fill, ship], "North 1 0 30.00 none"), ([ship, fill], "North 0 0 0.00 none"))
  with_tool(() => {
    scans = [rows[0], rows[1], "K2,2026-01-05,00:00,fill,"]
    ran = reconcile_with(scans, [], "--as-of 2026-01-05")
    expect has_line(ran, account) and has_line(ran, "Warning: {warning}")
    expect run_command("trips scans").stderr == "kegs: warning: {warning}\n"
    expect run_command("trips scans --keg K2") == listing([])
  })
}

test "reconcile warns when the scans stop before the settlement" with scenarios {
  with_tool(() => {
    expect not reconcile_with(example_scans, [], "--as-of 2026-10-02").stdout.contains("Warning")
    expect reconcile_with(example_scans, [], "--as-of 2026-10-03").stdout
      .contains("the scans end on 2026-10-02")
    expect has_line(reconcile_with([], [], "--as-of 2026-10-03"), "Warning: there are no scans.")
  })
}

test "reconcile warns when a keg may still be on its way home" with scenarios {
  with_tool(() => {
    scans = ["K1,2026-01-05,08:00,ship,North", "K2,2026-01-31,08:00,fill,"]
    ran = reconcile_with(scans, ["North,2026-01-01,2026-01-31,1,1,0"])
    expect has_line(ran, "North 1 0 30.00 UNEXPLAINED")
    expect has_line(
      ran,
      "Warning: the scans end on 2026-01-31, so a keg that was on its way home on 2026-01-31 "
        + "may show as unexplained.",
    )
  })
}

test "a bill warns of ties and of scans that end too soon, on standard error" with scenarios {
  scans: List<Str> = ["K1,2026-06-29,08:00,fill,", "K1,2026-06-29,08:00,ship,North"]
  with_tool(() => {
    short = bill_with(scans, summer_rates, [], june)
    expect short.stderr.contains("warning: the scans end on 2026-06-29")
    expect short.stderr.contains("warning: different scans of K1 have the same date and time")
    expect bill_with([scans[1], "K2,2026-06-30,08:00,fill,"], summer_rates, [], june)
      == CommandResult { stdout: short.stdout }
    expect bill_with([], [], [], june) == CommandResult {
      stdout: sheet_of(bill_header, []),
      stderr: "kegs: warning: there are no scans.\n",
    }
  })
}

// Checks that each line has its own words, in this order.
fn expect_lines(lines: [Str], words: [Str]) {
  expect lines.size == words.size
  for at, line in lines { expect line.contains(words[at]) }
}

test "the warnings come in a fixed order, and a refusal leaves only that of the rates"
    with scenarios {
  scans = [
    "K1,2026-02-05,08:00,fill,", "K1,2026-02-05,08:00,ship,North", "K2,2026-02-06,08:00,lost,",
  ]
  rates = plain_rates + ["2026-01-01,Nort,1,1"]
  ledger = ["Nroth,2026-01-31,bill,30"]
  with_tool(() => {
    expect_lines(bill_with(scans, rates, ledger, february).stderr.lines(), [
      "but the rates", "the scans end", "old scans", "mistyped", "same date", "wasn't out",
    ])
    expect_lines(bill_with(scans, rates, ledger, "{february} --distributor Nort").stderr.lines(), [
      "but the rates",
      "no distributor is named",
    ])

    ran = reconcile_at(scans, ["North,2026-02-01,2026-02-28,1,0,1"], rates)
    expect_lines(ran.stderr.lines(), ["but the rates", "wasn't out"])
    expect_lines(ran.stdout.lines().filter(line => line.starts_with("Warning: ")), [
      "out or lost", "on its way home", "same date",
    ])
  })
}
