// What each command makes of kegs that are reported lost.
import server/scenarios { CommandResult, run_command }
import ./harness {
  bill_header, bill_with, detail_header, february, july, listing, reconcile_at, reconcile_with,
  refusal, sheet_of, trips_with, with_tool,
}

const reported_scans: List<Str> = [
  "K1,2026-01-05,08:00,ship,North",
  "K2,2026-02-03,08:00,ship,North",
  "K3,2026-01-20,08:00,ship,South",
  "K4,2026-01-06,08:00,ship,North",
  "K1,2026-02-20,09:00,lost,",
  "K1,2026-02-10,09:00,lost,",
  "K2,2026-02-28,17:00,LOST,West",
  "K3,2026-03-01,09:00,lost,",
  "K9,2026-03-05,06:00,fill,",
]

const rates: List<Str> = ["2026-01-01,,30,90", "2026-02-01,,35,100"]

test "trips lists a reported keg as out, and a report opens no account" with scenarios {
  with_tool(() => {
    expect trips_with(reported_scans) == listing([
      "K1,North,2026-01-05,out,,,",
      "K2,North,2026-02-03,out,,,",
      "K3,South,2026-01-20,out,,,",
      "K4,North,2026-01-06,out,,,",
    ])

    expect run_command("trips scans --distributor West").exit_code == 2
  })
}

test "a serial that has only reports is no keg" with scenarios {
  scans = [
    "K1,2026-01-05,08:00,ship,North",
    "K7,2026-01-09,08:00,lost,",
  ]
  with_tool(() => {
    expect trips_with(scans, "--keg K7") == refusal("no keg has the serial K7")
  })
}

test "a report doesn't count towards how far the scans reach" with scenarios {
  scans: List<Str> = ["K1,2026-01-05,08:00,ship,North", "K1,2026-03-01,09:00,lost,"]
  with_tool(() => {
    expect bill_with(scans, rates, [], february).stderr.contains("the scans end on 2026-01-05")
    expect bill_with(scans[1..], rates, [], february).stderr.contains("there are no scans")
  })
}

test "a keg bears its own trip's fee once, on the day of its first report" with scenarios {
  ledger: List<Str> = ["North,2026-01-31,bill,60", "South,2026-01-31,bill,30"]
  with_tool(() => {
    expect bill_with(reported_scans, rates, ledger, february) == CommandResult {
      stdout: sheet_of(bill_header, [
        "North,1,35.00,0,0.00,2,190.00,0.00,225.00,60.00,0.00,285.00",
        "South,0,0.00,0,0.00,0,0.00,0.00,0.00,30.00,0.00,30.00",
      ]),
    }

    expect bill_with(reported_scans, rates, ledger, "{february} --detail") == CommandResult {
      stdout: sheet_of(detail_header, [
        "North,2026-02-03,K2,deposit,2026-02-03,35.00",
        "North,2026-02-10,K1,fee,2026-01-05,90.00",
        "North,2026-02-28,K2,fee,2026-02-03,100.00",
      ]),
    }
  })
}

test "a report that's entered late is a correction, and one past the limit does nothing"
    with scenarios {
  scans: List<Str> = [
    "K1,2026-01-05,08:00,ship,North",
    "K1,2026-02-10,09:00,lost,",
    "K4,2026-01-06,08:00,ship,North",
    "K4,2026-07-20,09:00,lost,",
    "K5,2026-03-01,08:00,ship,North",
    "K5,2026-06-29,09:00,lost,",
    "K9,2026-08-04,06:00,fill,",
  ]
  options = "{july} --detail"
  with_tool(() => {
    expect bill_with(scans, rates, ["North,2026-06-30,bill,185"], options) == CommandResult {
      stdout: sheet_of(detail_header, [
        "North,2026-07-05,K4,fee,2026-01-06,90.00",
        "North,2026-07-31,,correction,,100.00",
      ]),
    }
  })
}

test "a late report bills whoever has the keg by then, and not the account that it names"
    with scenarios {
  scans = [
    "K1,2026-01-05,08:00,ship,North",
    "K1,2026-02-02,08:00,fill,",
    "K1,2026-02-03,08:00,ship,South",
    "K1,2026-02-10,09:00,lost,North",
    "K9,2026-03-05,06:00,fill,",
  ]
  with_tool(() => {
    ran = bill_with(scans, rates, ["North,2026-01-31,bill,30"], "{february} --detail")
    expect ran == CommandResult {
      stdout: sheet_of(detail_header, [
        "North,2026-02-02,K1,release,2026-01-05,-30.00",
        "South,2026-02-03,K1,deposit,2026-02-03,35.00",
        "South,2026-02-10,K1,fee,2026-02-03,100.00",
      ]),
    }
  })
}

test "a reported keg that turns up has its fee taken back" with scenarios {
  scans: List<Str> = [
    "K1,2026-01-05,08:00,ship,North",
    "K1,2026-01-20,09:00,lost,",
    "K1,2026-03-05,06:00,{each("fill,", "return,South", "ship,South")}",
  ]
  with_tool(() => {
    expect bill_with(scans, rates, ["North,2026-01-31,bill,120"], "{february} --detail")
      == CommandResult { stdout: sheet_of(detail_header, ["North,2026-02-28,,correction,,-90.00"]) }
  })
}

test "a report may span the calendar, under the largest limit" with scenarios {
  scans: List<Str> = ["K1,0000-01-01,00:00,ship,North", "K1,9999-12-31,23:59:59,lost,"]
  options = "--from 0000-01-01 --to 9999-12-31 --lost-after {Int.max_value()} --detail"
  with_tool(() => {
    expect bill_with(scans, ["0000-01-01,,30,90"], [], options).stdout
      .ends_with("North,9999-12-31,K1,fee,0000-01-01,90.00\n")
  })
}

const reported_later_output: Str = embed "expected/reported_later.txt"

test "a report forfeits the deposit, but explains no earlier statement" with scenarios {
  scans: List<Str> = [
    "K3,2026-01-20,08:00,ship,South",
    "K9,2026-02-27,06:00,fill,",
    "K3,2026-03-04,09:00,lost,",
  ]
  filed: List<Str> = ["South,2026-01-01,2026-02-28,1,0,0"]
  with_tool(() => {
    expect reconcile_with(scans, filed, "--as-of 2026-03-04")
      == CommandResult { exit_code: 1, stdout: reported_later_output }
  })
}

const reported_lost_output: Str = embed "expected/reported_lost.txt"

test "a reported keg is listed as lost, and may be long absent" with scenarios {
  filed: List<Str> = [
    "North,2026-01-01,2026-01-31,2,0,2",
    "North,2026-02-01,2026-02-28,1,0,1",
    "South,2026-01-01,2026-02-28,1,0,1",
  ]
  with_tool(() => {
    expect reconcile_at(reported_scans, filed, rates)
      == CommandResult { stdout: reported_lost_output }
  })
}

fn stray_warning(serial: Str, date: Str) -> Text {
  "kegs: warning: {serial} wasn't out when it was reported lost on {date}, "
    + "so that report isn't used.\n"
}

test "a bill warns of a keg that was reported after it came back" with scenarios {
  scans: List<Str> = [
    "K1,2026-01-05,08:00,ship,North",
    "K1,2026-02-10,08:00,return,North",
    "K1,2026-02-10,09:00,lost,",
    "K2,2026-01-05,08:00,ship,North",
    "K9,2026-03-05,06:00,fill,",
  ]
  with_tool(() => {
    expect bill_with(scans, rates, ["North,2026-01-31,bill,60"], february) == CommandResult {
      stdout: sheet_of(bill_header, ["North,0,0.00,1,30.00,0,0.00,0.00,-30.00,60.00,0.00,30.00"]),
      stderr: stray_warning("K1", "2026-02-10"),
    }
  })
}

test "each report of a keg that wasn't out gets a warning, and changes nothing else"
    with scenarios {
  strays: List<Str> = [
    "k\u{1b}77,2026-02-01,09:00,lost,North",
    "K9,2026-12-01,09:00,lost,",
    "K4,2026-01-06,07:59,lost,",
  ]
  stderr = stray_warning("K4", "2026-01-06")
    + stray_warning("K77", "2026-02-01")
    + stray_warning("K9", "2026-12-01")
  only = each("", "--distributor South")
  settlement = "--as-of 2026-02-28 {only}"
  with_tool(() => {
    expect bill_with(reported_scans + strays, rates, [], "{february} {only}")
      == CommandResult { ..bill_with(reported_scans, rates, [], "{february} {only}"), stderr }
    expect reconcile_at(reported_scans + strays, [], rates, settlement)
      == CommandResult { ..reconcile_at(reported_scans, [], rates, settlement), stderr }
  })
}
