// These tests run the real main on a simulated machine, with rates.
import server/scenarios { CommandResult, run_command, write_file }
import ./main

fn with_tool(scene: fn()) { scenarios.run(main.main, autostart: false, scene) }

table Input  | header: Str {
  scans      | "serial,date,time,event,distributor"
  statements | "distributor,from,to,received,returned,held"
  rates      | "from,distributor,deposit,lost_fee"
}

fn Input.write(self, rows: [Str]) { write_file(@name, "{@header}\n{rows.join("\n")}") }

fn refusal(message: Str) -> CommandResult {
  CommandResult { exit_code: 2, stderr: "kegs: {message}\n" }
}

const winter_scans: List<Str> = [
  "K1,2026-01-05,08:00,ship,North",
  "K2,2026-01-31,08:00,ship,North",
  "K3,2026-01-20,08:00,ship,South",
  "K4,2026-01-06,08:00,ship,North",
  "K1,2026-02-10,07:00,return,South",
  "K1,2026-02-10,09:00,fill,",
  "K1,2026-02-10,15:00,ship,North",
  "K5,2026-02-01,08:00,ship,North",
  "K2,2026-02-28,06:00,fill,",
  "K6,2026-02-14,08:00,ship,South",
  "K7,2026-02-15,08:00,return,South",
  "K3,2026-03-04,06:00,fill,",
]

const winter_rates: List<Str> = [
  "2026-02-01,,35,100",
  "2026-01-01,,30,90",
  "2026-01-15,South,25.50,80",
]

const at_rates_report: Str = embed "expected/at_rates.txt"

fn reconcile_at(rates: [Str], options: Str = "") -> CommandResult {
  Input.scans.write(winter_scans)
  Input.statements.write(["North,2026-01-01,2026-02-28,5,1,3", "South,2026-01-01,2026-02-28,3,2,2"])
  Input.rates.write(rates)
  run_command("reconcile scans statements --rates rates {options}")
}

test "reconcile counts each trip at its own deposit" with scenarios {
  with_tool(() => {
    expect reconcile_at(winter_rates) == CommandResult { stdout: at_rates_report }
  })
}

test "reconcile takes exactly one of --deposit and --rates" with scenarios {
  with_tool(() => {
    for ran in [
      reconcile_at(winter_rates, "--deposit 30"),
      run_command("reconcile scans statements"),
    ] {
      expect ran.exit_code == 2 and ran.stdout.is_empty()
      expect ran.stderr.contains("give exactly one of --deposit and --rates")
    }
  })
}

test "a name that's only in the rates opens no account, and gets one warning" with scenarios {
  rates = winter_rates + ["2026-01-01,No\u{1b}rt,1,1", "2026-01-02,NORT,1,1"]
  warning = "kegs: warning: No\u{fffd}rt is in no file but the rates, so its rates aren't used.\n"
  with_tool(() => {
    expect reconcile_at(rates) == CommandResult { stdout: at_rates_report, stderr: warning }
    expect reconcile_at(rates, "--distributor Nort").exit_code == 2
  })
}

test "reconcile refuses a trip with no rate, only if it would be counted" with scenarios {
  rates: List<Str> = ["2026-01-06,,30,90"]
  with_tool(() => {
    expect reconcile_at(rates)
      == refusal("there's no rate for keg K1, shipped to North on 2026-01-05")
    expect reconcile_at(rates, "--distributor South").exit_code == 0
    expect reconcile_at(rates, "--as-of 2026-01-04").exit_code == 0
  })
}

test "reconcile names the account whose deposits are too large" with scenarios {
  with_tool(() => {
    expect reconcile_at(["2026-01-01,,30,0", "2026-01-01,South,90000000000000000,0"])
      == refusal("the amounts for South are too large to add up")
  })
}

const not_an_amount = "must be an amount with at most two decimals, such as 30.50"

table BadRate   | row: Str                          | reason: Text {
  date          | "2026-02-30,,30,90"               | "from: must be a date, such as 2026-01-02"
  negative      | "2026-03-01,,-0.01,90"            | "deposit: can't be negative"
  negative_fee  | "2026-03-01,Nort,30,-1"           | "lost_fee: can't be negative"
  no_fee        | "2026-03-01,,30,"                 | "lost_fee: {not_an_amount}"
  fraction      | "2026-03-01,,30.005,90"           | "deposit: {not_an_amount}"
  thousands     | "2026-03-01,,30,1.500"            | "lost_fee: {not_an_amount}"
  twice         | "2026-01-01,\u{a0}\u{200b},30,90" | "there's already a rate for everyone from 2026-01-01"
  twice_own     | "2026-01-15, SOUTH,1,1"           | "there's already a rate for SOUTH from 2026-01-15"
  twice_unknown | "2026-01-01,nort,1,1"             | "there's already a rate for nort from 2026-01-01"
}

test "a bad rate is refused, with its line" with scenarios {
  bad = each(BadRate.all)
  with_tool(() => {
    expect reconcile_at(winter_rates + ["2026-01-01,Nort,1,1", bad.row])
      == refusal("rates: line 6: {bad.reason}")
  })
}
