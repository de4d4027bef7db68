// What's printed is safe for a terminal or a spreadsheet, and its reader may go away.
import server/scenarios { CommandResult, run_command, start_command }
import ./harness {
  Input, bill_with, detail_header, february, june, listing, sheet_of, trips_with, with_example,
  with_tool,
}
import ./samples { plain_rates }

test "a name or a serial can't send control characters to the terminal" with scenarios {
  with_example(() => {
    (serial, name) = ("K\u{1b}[2J", "North\u{1b}[1A\u{202e}")
    scans: List<Text> = [
      "{serial},2026-01-02,08:00,return,{name}",
      "{serial},2026-01-05,08:00,ship,{name}",
      "{serial},2026-01-06,08:00,return,{name}",
      "{serial},2026-01-07,08:00,ship,{name}",
    ]

    Input.scans.write(scans)
    ran = run_command(each("trips scans", "reconcile scans statements --deposit 30"))
    expect ran.stdout.contains("[2J") and ran.stdout.contains("[1A")
    expect ran.stdout.chars.all(c => c == '\n' or not c.is_unsafe_to_print())
  })
}

test "a name is made safe for a spreadsheet, and an amount is left plain" with scenarios {
  with_tool(() => {
    ledger: List<Str> = [
      "=1+1\u{1b},2026-06-01,payment,-1234.5",
      `"Hill, Dale",2026-06-01,payment,5`,
    ]
    ran = bill_with([], [], ledger, june)
    expect ran.stdout.lines()[1..] == [
      "\"'=1+1\u{fffd}\",0,0.00,0,0.00,0,0.00,0.00,0.00,0.00,-1234.50,1234.50",
      `"Hill, Dale",0,0.00,0,0.00,0,0.00,0.00,0.00,0.00,5.00,-5.00`,
    ]
  })
}

test "a serial is made safe for a spreadsheet, in the trips and in the detail" with scenarios {
  scans = [
    `=k2,2026-01-05,08:00,ship,"Hill, Dale"`,
    `=k2,2026-02-10,08:00,return,"Hill, Dale"`,
    `K1,2026-02-10,08:00,ship,"Hill, Dale"`,
    "K9,2026-03-02,06:00,fill,",
  ]
  with_tool(() => {
    expect trips_with(scans) == listing([
      `"'=K2","Hill, Dale","2026-01-05","returned","2026-02-10","2026-02-10","Hill, Dale"`,
      `K1,"Hill, Dale",2026-02-10,out,,,`,
    ])
    expect bill_with(scans, plain_rates, [], "{february} --detail") == CommandResult {
      stdout: sheet_of(detail_header, [
        `"Hill, Dale","2026-02-10","'=K2","release","2026-01-05",-30.00`,
        `"Hill, Dale",2026-02-10,K1,deposit,2026-02-10,30.00`,
        `"Hill, Dale",2026-02-28,,correction,,30.00`,
      ]),
    }
  })
}

test "a reader that goes away ends the tool with 141" with scenarios {
  with_example(() => {
    process = start_command("trips scans")
    process.close_output()
    expect process.wait_for_exit(1m) == 141
  })
}
