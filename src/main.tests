// These tests run the real main on a simulated machine.
import server/scenarios { CommandResult, run_command, start_command, write_file }
import ./days { Span, date_of }
import ./end_to_end/harness { has_line }
import ./trips { Record }
import ./truthful { Method, Outing, Plan, party_count }

const example_scans: Str = embed "../example/scans.csv"
const example_statements: Str = embed "../example/statements.csv"
const example_output: Str = embed "../example/reconciliation.txt"
const statements_header = "distributor,from,to,received,returned,held\n"
const scans_header = "serial,date,time,event,distributor\n"
const trips_header = "serial,distributor,shipped,status,back_earliest,back_latest,back_via\n"

fn with_tool(scene: fn()) {
  scenarios.run(
    main,
    autostart: false,
    files: [("scans", example_scans), ("statements", example_statements)],
    scene,
  )
}

fn refusal(message: Str) -> CommandResult {
  CommandResult { exit_code: 2, stderr: "kegs: {message}\n" }
}

fn listing(rows: [Str]) -> CommandResult {
  CommandResult { stdout: trips_header + rows.map(row => "{row}\n").join("") }
}

test "a name or a serial can't send control characters to the terminal" with scenarios {
  with_tool(() => {
    (serial, name) = ("K\u{1b}[2J", "North\u{1b}[1A\u{202e}")
    write_file(
      "scans",
      scans_header
        + [
          "{serial},2026-01-02,08:00,return,{name}",
          "{serial},2026-01-05,08:00,ship,{name}",
          "{serial},2026-01-06,08:00,return,{name}",
          "{serial},2026-01-07,08:00,ship,{name}",
        ].join("\n"),
    )

    ran = run_command(each("trips scans", "reconcile scans statements --deposit 30"))
    expect ran.stdout.contains("[2J") and ran.stdout.contains("[1A")
    expect ran.stdout.chars.all(c => c == '\n' or not c.is_unsafe_to_print())
  })
}

test "a reader that goes away ends the tool with 141" with scenarios {
  with_tool(() => {
    process = start_command("trips scans")
    process.close_output()
    expect process.wait_for_exit(1m) == 141
  })
}

// Reconciles the example's scans with these statements.
fn reconcile_with(rows: [Str], options: Str = "") -> CommandResult {
  write_file("filed", statements_header + rows.join("\n"))
  run_command("reconcile scans filed --deposit 30 {options}")
}

test "the example's reconciliation, which has an unexplained difference" with scenarios {
  with_tool(() => {
    expect run_command("reconcile scans statements --deposit 30")
      == CommandResult { exit_code: 1, stdout: example_output }
  })
}

test "the exit code is for the chosen account, under the chosen limits" with scenarios {
  with_tool(() => {
    north = "reconcile scans statements --deposit 30 --distributor north"
    expect run_command(north).exit_code == 0
    expect run_command("{north} --lost-after 365").exit_code == 1
    expect reconcile_with(["South,2026-01-01,2026-03-31,1,1,0"]).exit_code == 0
    expect reconcile_with(["South,2026-01-01,2026-03-31,1,1,0"], "--transit 0").exit_code == 1
  })
}

test "the settlement is at the end of the last statement, whoever sent it" with scenarios {
  with_tool(() => {
    ran = reconcile_with(["North,2026-01-01,2026-01-31,4,0,4", "South,2026-01-01,2026-09-30,2,1,1"])
    expect ran.stdout.starts_with("Settled as of 2026-09-30,")
    expect has_line(ran, "North 0 1 30.00 incomplete") and ran.exit_code == 0
    expect ran.stdout.contains("on its way home on 2026-09-30")
  })
}

test "an account's partners are listed by name" with scenarios {
  with_tool(() => {
    rows = [
      "K1,2026-01-05,08:00,ship,North",
      "K1,2026-01-09,08:00,return,West",
      "K2,2026-01-05,08:00,ship,North",
      "K2,2026-01-09,08:00,return,east",
    ]
    write_file("scans", scans_header + rows.join("\n"))
    ran = reconcile_with([], "--as-of 2026-01-09 --distributor North")
    expect ran.stdout.words().list().join(" ").contains("east 1 0 West 1 0")
  })
}

test "a journey takes three days at most, unless --transit is given" with scenarios {
  with_tool(() => {
    expect reconcile_with(["North,2026-01-01,2026-01-07,0,0,0"]).exit_code == 0
    expect reconcile_with(["North,2026-01-01,2026-01-08,0,0,0"]).exit_code == 1
  })
}

test "each run of statements has its total printed" with scenarios {
  with_tool(() => {
    rows = [1, 2, 4, 5].map(day => "North,2025-01-0{day},2025-01-0{day},0,0,0")
    ran = reconcile_with([rows.join("\n")])
    for dates in ["2025-01-01 to 2025-01-02", "2025-01-04 to 2025-01-05"] {
      expect ran.stdout.contains("Statements added together\n{dates}")
    }
  })
}

test "a later scan takes back a loss, and then releases the deposit" with scenarios {
  with_tool(() => {
    expect has_line(reconcile_with([], "--as-of 2026-09-30"), "North 0 1 30.00 none")
    write_file("scans", example_scans + "k4,2026-12-01,06:00,fill,\n")
    expect has_line(reconcile_with([], "--as-of 2026-09-30"), "North 1 0 30.00 none")
    expect has_line(reconcile_with([], "--as-of 2026-12-01"), "North 0 0 0.00 none")
  })
}

test "an earlier settlement leaves out later statements and returns" with scenarios {
  with_tool(() => {
    ran = run_command("reconcile scans statements --deposit 1000.25 --as-of 2026-02-19")
    expect ran.exit_code == 0 and has_line(ran, "North 3 0 3,000.75 none")
    expect not ran.stdout.contains("Returns credited elsewhere")
  })
}

test "terms that make no sense are refused" with scenarios {
  options = each(
    "",
    "--deposit -1",
    "--deposit 1.005",
    "--deposit 1 --lost-after 0",
    "--deposit 1 --transit -1",
  )
  with_tool(() => {
    expect run_command("reconcile scans statements {options}").exit_code == 2
  })
}

test "a settlement needs a date, and amounts that fit" with scenarios {
  with_tool(() => {
    expect reconcile_with([]) == refusal("there are no statements, so --as-of is needed")
    expect run_command("reconcile scans statements --deposit 90000000000000000")
      == refusal("--deposit is too large to add up")
  })
}

test "one inferred return can't be claimed in two statements" with scenarios {
  with_tool(() => {
    write_file("scans", scans_header + "K1,2026-01-05,08:00,ship,North\nK1,2026-02-20,08:00,fill,")
    january = "North,2026-01-01,2026-01-31,1,1,0"
    expect reconcile_with([january, "North,2026-02-01,2026-02-28,0,0,0"]).exit_code == 0
    expect reconcile_with([january, "North,2026-02-01,2026-02-28,0,1,0"]).exit_code == 1
  })
}

test "an account with a missing statement isn't called reconciled" with scenarios {
  with_tool(() => {
    filed: List<Str> = ["North,2026-01-01,2026-01-31,4,0,4", "North,2026-03-01,2026-03-31,0,0,3"]
    ran = reconcile_with(filed, "--as-of 2026-04-01")
    expect has_line(ran, "North 2 0 60.00 incomplete")
    expect has_line(ran, "No statement was compared for 2026-02-01 to 2026-02-28.")
    expect has_line(ran, "No statement was compared for 2026-04-01 to 2026-04-01.")
  })
}

test "reconcile warns when the scans stop before the settlement" with scenarios {
  with_tool(() => {
    expect not reconcile_with([], "--as-of 2026-10-02").stdout.contains("Warning")
    expect reconcile_with([], "--as-of 2026-10-03").stdout.contains("the scans end on 2026-10-02")
    write_file("scans", scans_header)
    expect has_line(reconcile_with([], "--as-of 2026-10-03"), "Warning: there are no scans.")
  })
}

test "reconcile warns when a keg may still be on its way home" with scenarios {
  with_tool(() => {
    write_file("scans", scans_header + "K1,2026-01-05,08:00,ship,North\nK2,2026-01-31,08:00,fill,")
    ran = reconcile_with(["North,2026-01-01,2026-01-31,1,1,0"])
    expect has_line(ran, "North 1 0 30.00 UNEXPLAINED")
    expect has_line(
      ran,
      "Warning: the scans end on 2026-01-31, so a keg that was on its way home on 2026-01-31 "
        + "may show as unexplained.",
    )
  })
}

test "both commands warn when the order of the rows decides a deposit" with scenarios {
  (fill, ship) = ("K1,2026-01-05,00:00,fill,\n", "K1,2026-01-05,00:00,ship,North\n")
  warning = "different scans of K1 have the same date and time, so they're taken in the order of "
    + "the file, which has to be oldest first. This affects 1 keg."
  (rows, account) =
    each((fill + ship, "North 1 0 30.00 none"), (ship + fill, "North 0 0 0.00 none"))
  with_tool(() => {
    write_file("scans", scans_header + rows + "K2,2026-01-05,00:00,fill,")
    ran = reconcile_with([], "--as-of 2026-01-05")
    expect has_line(ran, account) and has_line(ran, "Warning: {warning}")
    expect run_command("trips scans").stderr == "kegs: warning: {warning}\n"
    expect run_command("trips scans --keg K2") == listing([])
  })
}

test "the ends of the calendar and the largest numbers are handled" with scenarios {
  with_tool(() => {
    write_file(
      "scans",
      scans_header
        + [
          "K1,0000-01-01,00:00,ship,North",
          "K1,9999-12-31,23:59:59,return,South",
          "K2,0000-01-01,00:00,return,North",
          "K2,9999-12-31,23:59:59,ship,North",
        ].join("\n"),
    )

    most = "4294967295,4294967295,4294967295"
    ran = reconcile_with(
      ["North,0000-01-01,2026-12-31,{most}", "North,2027-01-01,9999-12-31,{most}"],
      "--transit 72057594037927936 --lost-after 9223372036854775807",
    )
    expect ran.exit_code == 1 and has_line(ran, "North 1 0 30.00 UNEXPLAINED")
  })
}

// Four outings are all over well before the last of these periods ends.
type Plans = List<Plan> where it.size <= 4

const trade_periods = [
  Span { first: 0, last: 9 },
  Span { first: 10, last: 39 },
  Span { first: 40, last: 199 },
]

// The latest scans come first, and every other row is in lower case. Seconds order a day's scans.
fn scans_file(by_keg: [List<Record>]) -> Text {
  var rows = List<Text>()
  for keg, records in by_keg {
    for at, record in records {
      event = match record.event {
        :filled => "Fill,"
        :shipped(to) => "Ship,D{Int(to)}"
        :returned(via) => "Return,D{Int(via)}"
        :reported_lost => "Lost,"
      }

      row = "K{keg},{date_of(record.day)},08:00:{at.zero_pad(2)},{event}"
      rows.push(if at % 2 == 0 { row } else { row.lower_ascii() })
    }
  }

  scans_header + rows.reversed().join("\n")
}

fn scans_file_of(fleet: [Plans]) -> Text {
  scans_file(fleet.map(plans => truthful.records_of(truthful.outings_of(plans))))
}

fn statements_file_of(outings: [Outing], periods: [Span], method: Method) -> Text {
  var file: Text = statements_header
  for period in periods {
    for party in 0..party_count {
      stated = truthful.truthful_statement(outings, party, period, method)
      file.add("D{party},{date_of(period.first)},{date_of(period.last)},")
      file.add("{stated.received},{stated.returned},{stated.held}\n")
    }
  }

  file
}

// The rows of one of an account's tables, sorted and without their padding.
fn table_rows(ran: CommandResult, party: Int, title: Str) -> List<Text> {
  section = ran.stdout.split_text("\n== ").first_where(part => part.starts_with("D{party} =="))
    else panic("each account has a section")
  found = section.split_text("\n\n").first_where(part => part.starts_with(title)) else return []
  found.lines()[1..].map(line => line.words().list().join(" ")).sorted()
}

fn true_losses(fleet: [Plans], party: Int) -> List<Text> {
  var rows = List<Text>()
  for keg, plans in fleet {
    for outing in truthful.outings_of(plans) {
      if outing.to != party or outing.mishap is not :never_returned(_) { continue }
      rows.push("K{keg} {date_of(outing.shipped)} {trade_periods[2].last - outing.shipped}")
    }
  }

  rows.sorted()
}

fn true_exchanges(outings: [Outing], party: Int) -> List<Text> {
  var rows = List<Text>()
  for other in 0..party_count {
    by_them = outings.count(outing => outing.to == party and outing.via == other)
    for_them = outings.count(outing => outing.to == other and outing.via == party)
    if other != party and by_them + for_them > 0 { rows.push("D{other} {by_them} {for_them}") }
  }

  rows
}

test "the reconciliation of a simulated trade agrees with the truth" (
  fleet: List<Plans>,
  method: Method,
) with scenarios {
  outings = fleet.flat_map(plans => truthful.outings_of(plans))
  with_tool(() => {
    write_file("scans", scans_file_of(fleet))
    write_file("statements", statements_file_of(outings, trade_periods, method))
    ran = run_command("reconcile scans statements --deposit 2 --lost-after 20")
    expect ran.exit_code == 0
    for party in 0..party_count {
      lost = true_losses(fleet, party)
      expect has_line(ran, "D{party} 0 {lost.size} {2 * lost.size}.00 reconciled")
      expect table_rows(ran, party, "Lost kegs") == lost
      expect table_rows(ran, party, "Returns credited elsewhere") == true_exchanges(outings, party)
    }
  })
}

fn has_warning(ran: CommandResult) -> Bool { ran.stdout.contains("\nWarning: ") }

// No scan is missed here, so only the day on which they end can make a true count look wrong.
test "scans that end too soon to judge a statement always get a warning" (drawn: Plans, last: Plan)
    with scenarios {
  outings = truthful.outings_of((drawn + [last]).map(plan => Plan { ..plan, mishap: :no_mishap }))
  period = Span { first: 0, last: outings[outings.size - 1].left }
  days_past = each(0..=4)
  end_of_scans = period.last + days_past
  scans = truthful.records_of(outings).filter(scan => scan.day <= end_of_scans)
  with_tool(() => {
    write_file("scans", scans_file([scans, [Record { day: end_of_scans, ms: 0, event: :filled }]]))
    write_file("statements", statements_file_of(outings, [period], :stocktake))
    ran = run_command("reconcile scans statements --deposit 2")
    expect ran.exit_code == 0 or has_warning(ran)
    expect has_warning(ran) == (days_past < 3)
  })
}

fn expect_reconciliation(scans: [Str], filed: [Str], expected: CommandResult) {
  with_tool(() => {
    write_file("scans", scans_header + scans.join("\n"))
    expect reconcile_with(filed) == expected
  })
}

const midnight_read_output: Str = embed "end_to_end/expected/midnight_read.txt"

test "a keg that's read on both sides of midnight is shipped once" with scenarios {
  scans: List<Str> = [
    "K1,2026-01-10,23:59,ship,North",
    "K1,2026-01-11,00:01,ship,North",
    "K9,2026-02-10,08:00,fill,",
  ]
  filed: List<Str> = ["North,2026-01-01,2026-01-31,1,0,1"]
  expect_reconciliation(scans, filed, CommandResult { exit_code: 0, stdout: midnight_read_output })
}

const written_off_output: Str = embed "end_to_end/expected/written_off.txt"

test "a keg that was received and is no longer counted is long absent" with scenarios {
  scans: List<Str> = [
    "K1,2026-01-05,08:00,ship,North",
    "K2,2026-09-29,08:00,ship,North",
    "K9,2026-10-05,08:00,fill,",
  ]
  filed: List<Str> = ["North,2026-01-01,2026-09-30,2,0,1"]
  expect_reconciliation(scans, filed, CommandResult { exit_code: 0, stdout: written_off_output })
}

const not_yet_received_output: Str = embed "end_to_end/expected/not_yet_received.txt"

test "a statement that doesn't fall short has timing blamed first" with scenarios {
  scans: List<Str> = [
    "K1,2026-01-05,08:00,ship,North",
    "K2,2026-09-29,08:00,ship,North",
    "K9,2026-10-05,08:00,fill,",
  ]
  filed: List<Str> = ["North,2026-01-01,2026-09-30,1,0,1"]
  expect_reconciliation(scans, filed, CommandResult {
    exit_code: 0,
    stdout: not_yet_received_output,
  })
}

const written_off_later_output: Str = embed "end_to_end/expected/written_off_later.txt"

test "long absence is blamed first from the statement that falls short" with scenarios {
  scans: List<Str> = [
    "K1,2026-01-05,08:00,ship,North",
    "K2,2026-07-30,08:00,ship,North",
    "K3,2026-08-30,08:00,ship,North",
    "K4,2026-09-29,08:00,ship,North",
    "K9,2026-10-05,08:00,fill,",
  ]
  filed: List<Str> = [
    "North,2026-01-01,2026-07-31,1,0,1",
    "North,2026-08-01,2026-08-31,2,0,2",
    "North,2026-09-01,2026-09-30,1,0,3",
  ]
  expect_reconciliation(scans, filed, CommandResult {
    exit_code: 0,
    stdout: written_off_later_output,
  })
}

const claimed_twice_output: Str = embed "end_to_end/expected/claimed_twice.txt"

test "a later statement doesn't clear a return that was claimed twice" with scenarios {
  scans: List<Str> = [
    "K1,2026-01-05,08:00,ship,North",
    "K2,2026-01-05,08:00,ship,North",
    "K1,2026-02-02,08:00,return,North",
    "K2,2026-04-03,08:00,return,North",
  ]
  filed: List<Str> = [
    "North,2026-01-01,2026-01-31,2,1,1",
    "North,2026-02-01,2026-02-28,0,1,1",
    "North,2026-03-01,2026-03-31,0,0,1",
  ]
  expect_reconciliation(scans, filed, CommandResult { exit_code: 1, stdout: claimed_twice_output })
}

const claimed_once_output: Str = embed "end_to_end/expected/claimed_once.txt"

test "stretches with nothing unexplained aren't printed" with scenarios {
  scans: List<Str> = [
    "K1,2026-01-05,08:00,ship,North",
    "K2,2026-01-05,08:00,ship,North",
    "K1,2026-02-02,08:00,return,North",
    "K2,2026-04-03,08:00,return,North",
  ]
  filed: List<Str> = [
    "North,2026-01-01,2026-01-31,2,1,1",
    "North,2026-02-01,2026-02-28,0,0,1",
    "North,2026-03-01,2026-03-31,0,1,0",
  ]
  expect_reconciliation(scans, filed, CommandResult { exit_code: 0, stdout: claimed_once_output })
}

const two_miscounts_output: Str = embed "end_to_end/expected/two_miscounts.txt"

test "a stretch is printed once, in order, and only if it's the smallest" with scenarios {
  scans: List<Str> = [
    "K1,2026-01-05,08:00,ship,North",
    "K2,2026-02-27,08:00,ship,North",
    "K9,2026-05-05,08:00,fill,",
  ]
  filed: List<Str> = [
    "North,2026-01-01,2026-01-31,1,0,1",
    "North,2026-02-01,2026-02-28,0,1,1",
    "North,2026-03-01,2026-03-31,0,0,2",
    "North,2026-04-01,2026-04-30,0,0,2",
  ]
  expect_reconciliation(scans, filed, CommandResult { exit_code: 1, stdout: two_miscounts_output })
}

// K1 went home on one of the first two days, and K2 may have on the third.
test "an account is flagged exactly when a printed table has something unexplained" with scenarios {
  returned = [each(0..=2), each(0..=2), each(0..=2)]
  scans = [
    "K1,2026-01-01,08:00,ship,North",
    "K2,2026-01-01,08:00,ship,North",
    "K1,2026-01-02,08:00,fill,",
    "K2,2026-01-06,08:00,return,North",
  ]
  with_tool(() => {
    write_file("scans", scans_header + scans.join("\n"))
    ran = reconcile_with([
      "North,2026-01-01,2026-01-01,2,{returned[0]},1",
      "North,2026-01-02,2026-01-02,0,{returned[1]},1",
      "North,2026-01-03,2026-01-03,0,{returned[2]},1",
    ])
    is_shown = ran.stdout.lines().any(
      line => line.words().first() is some("received" | "returned" | "held")
        and not line.ends_with(" .")
    )
    expect is_shown == has_line(ran, "North 1 0 30.00 UNEXPLAINED")
    expect ran.exit_code == if is_shown { 1 } else { 0 }
    expect is_shown == (returned[0] + returned[1] != 1 or returned[2] > 1)
  })
}

test "a missed scan flags an honest account, with no warning, until the keg is next scanned"
    with scenarios {
  (so_far, next, filed) = each(
    ("ship,North", "fill,", "North,2026-01-01,2026-01-31,1,1,0"),
    ("fill,", "return,North", "North,2026-01-01,2026-01-31,1,0,1"),
  )
  scans = scans_header + "K1,2026-01-05,08:00,{so_far}\nK9,2026-02-10,08:00,fill,\n"
  with_tool(() => {
    write_file("scans", scans)
    ran = reconcile_with([filed])
    expect ran.exit_code == 1 and not has_warning(ran)
    write_file("scans", scans + "K1,2026-02-20,08:00,{next}")
    expect reconcile_with([filed]).exit_code == 0
  })
}
