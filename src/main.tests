// These tests run the real main on a simulated machine.
import server/scenarios { CommandResult, run_command, start_command, write_file }
import ./end_to_end/harness { has_line }

const example_scans: Str = embed "../example/scans.csv"
const example_statements: Str = embed "../example/statements.csv"
const example_output: Str = embed "../example/reconciliation.txt"
const statements_header = "distributor,from,to,received,returned,held\n"
const scans_header = "serial,date,time,event,distributor\n"
const trips_header = "serial,distributor,shipped,status,back_earliest,back_latest,back_via\n"

fn with_tool(scene: fn()) {
  scenarios.run(
    main,
    autostart: false,
    files: [("scans", example_scans), ("statements", example_statements)],
    scene,
  )
}

fn refusal(message: Str) -> CommandResult {
  CommandResult { exit_code: 2, stderr: "kegs: {message}\n" }
}

fn listing(rows: [Str]) -> CommandResult {
  CommandResult { stdout: trips_header + rows.map(row => "{row}\n").join("") }
}

test "a name or a serial can't send control characters to the terminal" with scenarios {
  with_tool(() => {
    (serial, name) = ("K\u{1b}[2J", "North\u{1b}[1A\u{202e}")
    write_file(
      "scans",
      scans_header
        + [
          "{serial},2026-01-02,08:00,return,{name}",
          "{serial},2026-01-05,08:00,ship,{name}",
          "{serial},2026-01-06,08:00,return,{name}",
          "{serial},2026-01-07,08:00,ship,{name}",
        ].join("\n"),
    )

    ran = run_command(each("trips scans", "reconcile scans statements --deposit 30"))
    expect ran.stdout.contains("[2J") and ran.stdout.contains("[1A")
    expect ran.stdout.chars.all(c => c == '\n' or not c.is_unsafe_to_print())
  })
}

test "a reader that goes away ends the tool with 141" with scenarios {
  with_tool(() => {
    process = start_command("trips scans")
    process.close_output()
    expect process.wait_for_exit(1m) == 141
  })
}

// Reconciles the example's scans with these statements.
fn reconcile_with(rows: [Str], options: Str = "") -> CommandResult {
  write_file("filed", statements_header + rows.join("\n"))
  run_command("reconcile scans filed --deposit 30 {options}")
}

test "the example's reconciliation, which has an unexplained difference" with scenarios {
  with_tool(() => {
    expect run_command("reconcile scans statements --deposit 30")
      == CommandResult { exit_code: 1, stdout: example_output }
  })
}

test "the exit code is for the chosen account, under the chosen limits" with scenarios {
  with_tool(() => {
    north = "reconcile scans statements --deposit 30 --distributor north"
    expect run_command(north).exit_code == 0
    expect run_command("{north} --lost-after 365").exit_code == 1
    expect reconcile_with(["South,2026-01-01,2026-03-31,1,1,0"]).exit_code == 0
    expect reconcile_with(["South,2026-01-01,2026-03-31,1,1,0"], "--transit 0").exit_code == 1
  })
}

test "the settlement is at the end of the last statement, whoever sent it" with scenarios {
  with_tool(() => {
    ran = reconcile_with(["North,2026-01-01,2026-01-31,4,0,4", "South,2026-01-01,2026-09-30,2,1,1"])
    expect ran.stdout.starts_with("Settled as of 2026-09-30,")
    expect has_line(ran, "North 0 1 30.00 incomplete") and ran.exit_code == 0
    expect ran.stdout.contains("on its way home on 2026-09-30")
  })
}

test "an account's partners are listed by name" with scenarios {
  with_tool(() => {
    rows = [
      "K1,2026-01-05,08:00,ship,North",
      "K1,2026-01-09,08:00,return,West",
      "K2,2026-01-05,08:00,ship,North",
      "K2,2026-01-09,08:00,return,east",
    ]
    write_file("scans", scans_header + rows.join("\n"))
    ran = reconcile_with([], "--as-of 2026-01-09 --distributor North")
    expect ran.stdout.words().list().join(" ").contains("east 1 0 West 1 0")
  })
}

test "a later scan takes back a loss, and then releases the deposit" with scenarios {
  with_tool(() => {
    expect has_line(reconcile_with([], "--as-of 2026-09-30"), "North 0 1 30.00 none")
    write_file("scans", example_scans + "k4,2026-12-01,06:00,fill,\n")
    expect has_line(reconcile_with([], "--as-of 2026-09-30"), "North 1 0 30.00 none")
    expect has_line(reconcile_with([], "--as-of 2026-12-01"), "North 0 0 0.00 none")
  })
}

test "an earlier settlement leaves out later statements and returns" with scenarios {
  with_tool(() => {
    ran = run_command("reconcile scans statements --deposit 1000.25 --as-of 2026-02-19")
    expect ran.exit_code == 0 and has_line(ran, "North 3 0 3,000.75 none")
    expect not ran.stdout.contains("Returns credited elsewhere")
  })
}

test "terms that make no sense are refused" with scenarios {
  options = each(
    "",
    "--deposit -1",
    "--deposit 1.005",
    "--deposit 1 --lost-after 0",
    "--deposit 1 --transit -1",
  )
  with_tool(() => {
    expect run_command("reconcile scans statements {options}").exit_code == 2
  })
}

test "a settlement needs a date, and amounts that fit" with scenarios {
  with_tool(() => {
    expect reconcile_with([]) == refusal("there are no statements, so --as-of is needed")
    expect run_command("reconcile scans statements --deposit 90000000000000000")
      == refusal("--deposit is too large to add up")
  })
}

test "reconcile warns when the scans stop before the settlement" with scenarios {
  with_tool(() => {
    expect not reconcile_with([], "--as-of 2026-10-02").stdout.contains("Warning")
    expect reconcile_with([], "--as-of 2026-10-03").stdout.contains("the scans end on 2026-10-02")
    write_file("scans", scans_header)
    expect has_line(reconcile_with([], "--as-of 2026-10-03"), "Warning: there are no scans.")
  })
}

test "reconcile warns when a keg may still be on its way home" with scenarios {
  with_tool(() => {
    write_file("scans", scans_header + "K1,2026-01-05,08:00,ship,North\nK2,2026-01-31,08:00,fill,")
    ran = reconcile_with(["North,2026-01-01,2026-01-31,1,1,0"])
    expect has_line(ran, "North 1 0 30.00 UNEXPLAINED")
    expect has_line(
      ran,
      "Warning: the scans end on 2026-01-31, so a keg that was on its way home on 2026-01-31 "
        + "may show as unexplained.",
    )
  })
}

test "both commands warn when the order of the rows decides a deposit" with scenarios {
  (fill, ship) = ("K1,2026-01-05,00:00,fill,\n", "K1,2026-01-05,00:00,ship,North\n")
  warning = "different scans of K1 have the same date and time, so they're taken in the order of "
    + "the file, which has to be oldest first. This affects 1 keg."
  (rows, account) =
    each((fill + ship, "North 1 0 30.00 none"), (ship + fill, "North 0 0 0.00 none"))
  with_tool(() => {
    write_file("scans", scans_header + rows + "K2,2026-01-05,00:00,fill,")
    ran = reconcile_with([], "--as-of 2026-01-05")
    expect has_line(ran, account) and has_line(ran, "Warning: {warning}")
    expect run_command("trips scans").stderr == "kegs: warning: {warning}\n"
    expect run_command("trips scans --keg K2") == listing([])
  })
}

test "the ends of the calendar and the largest numbers are handled" with scenarios {
  with_tool(() => {
    write_file(
      "scans",
      scans_header
        + [
          "K1,0000-01-01,00:00,ship,North",
          "K1,9999-12-31,23:59:59,return,South",
          "K2,0000-01-01,00:00,return,North",
          "K2,9999-12-31,23:59:59,ship,North",
        ].join("\n"),
    )

    most = "4294967295,4294967295,4294967295"
    ran = reconcile_with(
      ["North,0000-01-01,2026-12-31,{most}", "North,2027-01-01,9999-12-31,{most}"],
      "--transit 72057594037927936 --lost-after 9223372036854775807",
    )
    expect ran.exit_code == 1 and has_line(ran, "North 1 0 30.00 UNEXPLAINED")
  })
}
