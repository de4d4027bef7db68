// The options of `reconcile`, and the deposits that it settles.
import server/scenarios { CommandResult, run_command }
import ./harness { Input, has_line, reconcile_at, reconcile_with, refusal, with_example, with_tool }
import ./samples { example_scans, plain_rates, winter_rates, winter_scans, winter_statements }

test "the exit code is for the chosen account, under the chosen limits" with scenarios {
  with_example(() => {
    north = "reconcile scans statements --deposit 30 --distributor north"
    expect run_command(north).exit_code == 0
    expect run_command("{north} --lost-after 365").exit_code == 1
    filed = ["South,2026-01-01,2026-03-31,1,1,0"]
    expect reconcile_with(example_scans, filed).exit_code == 0
    expect reconcile_with(example_scans, filed, "--transit 0").exit_code == 1
  })
}

test "the settlement is at the end of the last statement, whoever sent it" with scenarios {
  with_tool(() => {
    ran = reconcile_with(example_scans, [
      "North,2026-01-01,2026-01-31,4,0,4", "South,2026-01-01,2026-09-30,2,1,1",
    ])
    expect ran.stdout.starts_with("Settled as of 2026-09-30,")
    expect has_line(ran, "North 0 1 30.00 incomplete") and ran.exit_code == 0
    expect ran.stdout.contains("on its way home on 2026-09-30")
  })
}

test "an account's partners are listed by name" with scenarios {
  with_tool(() => {
    rows = [
      "K1,2026-01-05,08:00,ship,North",
      "K1,2026-01-09,08:00,return,West",
      "K2,2026-01-05,08:00,ship,North",
      "K2,2026-01-09,08:00,return,east",
    ]
    ran = reconcile_with(rows, [], "--as-of 2026-01-09 --distributor North")
    expect ran.stdout.words().list().join(" ").contains("east 1 0 West 1 0")
  })
}

test "a later scan takes back a loss, and then releases the deposit" with scenarios {
  with_tool(() => {
    expect has_line(reconcile_with(example_scans, [], "--as-of 2026-09-30"), "North 0 1 30.00 none")
    scans = example_scans + ["k4,2026-12-01,06:00,fill,"]
    expect has_line(reconcile_with(scans, [], "--as-of 2026-09-30"), "North 1 0 30.00 none")
    expect has_line(reconcile_with(scans, [], "--as-of 2026-12-01"), "North 0 0 0.00 none")
  })
}

test "an earlier settlement leaves out later statements and returns" with scenarios {
  with_example(() => {
    ran = run_command("reconcile scans statements --deposit 1000.25 --as-of 2026-02-19")
    expect ran.exit_code == 0 and has_line(ran, "North 3 0 3,000.75 none")
    expect not ran.stdout.contains("Returns credited elsewhere")
  })
}

const every_remark_output: Str = embed "expected/every_remark.txt"

test "a tie, a gap, a lost keg and an account with no statement are all shown" with scenarios {
  scans = [
    "K1,2026-01-05,08:00,ship,North",
    "K2,2026-01-31,08:00,fill,",
    "K2,2026-01-31,08:00,ship,North",
    "K3,2026-03-10,08:00,return,North",
    "K4,2026-03-20,08:00,ship,South",
    "K9,2026-04-01,06:00,fill,",
  ]
  filed = [
    "North,2026-01-01,2026-01-31,3,0,3",
    "North,2026-03-01,2026-03-31,0,1,1",
  ]
  with_tool(() => {
    expect reconcile_with(scans, filed, "--transit 0 --lost-after 60")
      == CommandResult { stdout: every_remark_output }
  })
}

test "only the last of an option counts, and --deposit may have more zeros" with scenarios {
  with_example(() => {
    command = "reconcile scans statements --deposit"
    expect run_command("{command} 30 --deposit 1.500 --distributor South --distributor North")
      == run_command("{command} 1.50 --distributor North")
  })
}

test "terms that make no sense are refused" with scenarios {
  options = each(
    "",
    "--deposit -1",
    "--deposit 1.005",
    "--deposit 1 --lost-after 0",
    "--deposit 1 --transit -1",
  )
  with_example(() => {
    expect run_command("reconcile scans statements {options}").exit_code == 2
  })
}

test "a settlement needs a date, and amounts that fit" with scenarios {
  with_example(() => {
    expect run_command("reconcile scans statements --deposit 90000000000000000")
      == refusal("--deposit is too large to add up")
    expect reconcile_with(example_scans, [])
      == refusal("there are no statements, so --as-of is needed")
  })
}

test "the ends of the calendar and the largest numbers are handled" with scenarios {
  with_tool(() => {
    scans: List<Text> = [
      "K1,0000-01-01,00:00,ship,North",
      "K1,9999-12-31,23:59:59,return,South",
      "K2,0000-01-01,00:00,return,North",
      "K2,9999-12-31,23:59:59,ship,North",
    ]

    most = "4294967295,4294967295,4294967295"
    ran = reconcile_with(
      scans,
      ["North,0000-01-01,2026-12-31,{most}", "North,2027-01-01,9999-12-31,{most}"],
      "--transit 72057594037927936 --lost-after 9223372036854775807",
    )
    expect ran.exit_code == 1 and has_line(ran, "North 1 0 30.00 UNEXPLAINED")
  })
}

const at_rates_output: Str = embed "expected/at_rates.txt"

test "reconcile counts each trip at its own deposit" with scenarios {
  with_tool(() => {
    expect reconcile_at(winter_scans, winter_statements, winter_rates)
      == CommandResult { stdout: at_rates_output }
  })
}

test "reconcile takes exactly one of --deposit and --rates" with scenarios {
  with_tool(() => {
    for ran in [
      reconcile_at(winter_scans, winter_statements, winter_rates, "--deposit 30"),
      run_command("reconcile scans statements"),
    ] {
      expect ran.exit_code == 2 and ran.stdout.is_empty()
      expect ran.stderr.contains("give exactly one of --deposit and --rates")
    }
  })
}

test "a name that's only in the rates opens no account, and gets one warning" with scenarios {
  rates = winter_rates + ["2026-01-01,No\u{1b}rt,1,1", "2026-01-02,NORT,1,1"]
  warning = "kegs: warning: No\u{fffd}rt is in no file but the rates, so its rates aren't used.\n"
  with_tool(() => {
    expect reconcile_at(winter_scans, winter_statements, rates)
      == CommandResult { stdout: at_rates_output, stderr: warning }
    expect reconcile_at(winter_scans, winter_statements, rates, "--distributor Nort").exit_code == 2
  })
}

test "reconcile refuses a trip with no rate, only if it would be counted" with scenarios {
  rates: List<Str> = ["2026-01-06,,30,90"]
  with_tool(() => {
    expect reconcile_at(winter_scans, winter_statements, rates)
      == refusal("there's no rate for keg K1, shipped to North on 2026-01-05")
    expect reconcile_at(winter_scans, winter_statements, rates, "--distributor South").exit_code
      == 0
    expect reconcile_at(winter_scans, winter_statements, rates, "--as-of 2026-01-04").exit_code == 0
  })
}

test "reconcile names the account whose deposits are too large" with scenarios {
  with_tool(() => {
    expect reconcile_at(winter_scans, winter_statements, [
      "2026-01-01,,30,0", "2026-01-01,South,90000000000000000,0",
    ]) == refusal("the amounts for South are too large to add up")
  })
}

test "the keg with no rate is named, though it's back and another comes first" with scenarios {
  scans = [
    "K1,2026-01-05,08:00,ship,North",
    "K2,2025-12-20,08:00,ship,North",
    "K2,2026-01-10,08:00,return,North",
    "K9,2026-03-02,06:00,fill,",
  ]
  with_tool(() => {
    expect reconcile_at(scans, ["North,2026-01-01,2026-01-31,1,1,1"], plain_rates)
      == refusal("there's no rate for keg K2, shipped to North on 2025-12-20")
  })
}

test "a deposit that fits once is refused on two kegs" with scenarios {
  scans = [
    "K1,2026-01-05,08:00,ship,North",
    "K2,2026-01-05,08:00,ship,North",
    "K9,2026-03-02,06:00,fill,",
  ]
  with_tool(() => {
    Input.scans.write(scans)
    Input.statements.write(["North,2026-01-01,2026-01-31,2,0,2"])
    expect run_command("reconcile scans statements --deposit 90000000000000000")
      == refusal("--deposit is too large to add up")
  })
}
