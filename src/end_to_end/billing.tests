// The bills and their detail.
import server/scenarios { CommandResult, run_command }
import ./harness {
  bill_header, bill_with, detail_header, february, july, june, refusal, sheet_of, with_tool,
}
import ./samples { summer_rates, summer_scans, winter_rates, winter_scans }

const winter_ledger: List<Str> = [
  "NORTH,2026-01-31,bill,90",
  "North,2026-01-20,payment,10",
  "North,2026-02-28,Payment,50",
  "North,2026-03-01,payment,30",
  "South,2026-01-31,bill,25.50",
  "South,2026-02-28,bill,999",
  "West,2026-01-10,payment,1234.50",
  "West,2026-02-01,payment,-200",
]

const west_warning = "kegs: warning: West is in the ledger, but on no shipment or return in the "
  + "scans, so it may be mistyped.\n"

test "each account in the scans or the ledger is billed" with scenarios {
  with_tool(() => {
    expect bill_with(winter_scans, winter_rates, winter_ledger, february) == CommandResult {
      stdout: sheet_of(bill_header, [
        "North,2,70.00,2,60.00,0,0.00,0.00,10.00,80.00,50.00,40.00",
        "South,1,25.50,0,0.00,0,0.00,0.00,25.50,25.50,0.00,51.00",
        "West,0,0.00,0,0.00,0,0.00,0.00,0.00,-1234.50,-200.00,-1034.50",
      ]),
      stderr: west_warning,
    }
  })
}

test "a first bill has the earlier days as its correction" with scenarios {
  with_tool(() => {
    expect bill_with(summer_scans, summer_rates + ["2026-01-01,Nort,20,50"], [], june)
      == CommandResult {
        stdout: sheet_of(bill_header, [
          "North,0,0.00,0,0.00,1,90.00,90.00,180.00,0.00,0.00,180.00",
        ]),
        stderr: "kegs: warning: Nort is in no file but the rates, so its rates aren't used.\n",
      }
  })
}

test "a lost keg that turns up has its fee corrected and its deposit released" with scenarios {
  scans = summer_scans + ["K1,2026-07-20,08:00,return,South", "K9,2026-08-03,08:00,fill,"]
  ledger: List<Str> = ["North,2026-06-30,bill,180", "North,2026-07-15,payment,180"]
  with_tool(() => {
    expect bill_with(scans, summer_rates, ledger, july) == CommandResult {
      stdout: sheet_of(bill_header, [
        "North,0,0.00,2,60.00,1,90.00,-90.00,-60.00,180.00,180.00,-60.00",
        "South,0,0.00,0,0.00,0,0.00,0.00,0.00,0.00,0.00,0.00",
      ]),
    }
  })
}

test "a bill is refused only for trouble in an account that's to be printed" with scenarios {
  scans = summer_scans + ["K8,2025-12-31,08:00,ship,South"]
  huge = "West,2026-01-01,payment,90000000000000000"
  with_tool(() => {
    expect bill_with(scans, summer_rates, [], june)
      == refusal("there's no rate for keg K8, shipped to South on 2025-12-31")
    expect bill_with(summer_scans, summer_rates, ["North,2026-06-15,bill,90"], june)
      == refusal("the ledger has a bill for North dated 2026-06-15, inside the period")
    expect bill_with(summer_scans, summer_rates, [huge, huge], june)
      == refusal("the amounts for West are too large to add up")

    ledger: List<Str> = ["South,2026-06-15,bill,90", huge, huge]
    expect bill_with(scans, summer_rates, ledger, "{june} --distributor north")
      == CommandResult { ..bill_with(summer_scans, summer_rates, [], june), stderr: west_warning }
  })
}

test "a period needs both of its dates, in order" with scenarios {
  with_tool(() => {
    backwards = bill_with(summer_scans, summer_rates, [], "--from 2026-06-02 --to 2026-06-01")
    expect backwards.exit_code == 2 and backwards.stdout.is_empty()
    expect backwards.stderr.contains("--to is before --from")
    expect run_command("bill scans rates ledger --from 2026-06-01").exit_code == 2
    expect run_command("bill scans rates ledger --to 2026-06-01").exit_code == 2
    expect run_command("bill scans rates ledger --from 2026-06-01 --to 2026-06-01").exit_code == 0
  })
}

test "the detail goes by account, date and serial" with scenarios {
  with_tool(() => {
    ran = bill_with(
      winter_scans,
      winter_rates,
      winter_ledger,
      "{february} --lost-after 40 --detail",
    )
    expect ran == CommandResult {
      stdout: sheet_of(detail_header, [
        "North,2026-02-01,K5,deposit,2026-02-01,35.00",
        "North,2026-02-10,K1,release,2026-01-05,-30.00",
        "North,2026-02-10,K1,deposit,2026-02-10,35.00",
        "North,2026-02-15,K4,fee,2026-01-06,90.00",
        "North,2026-02-28,K2,release,2026-01-31,-30.00",
        "South,2026-02-14,K6,deposit,2026-02-14,25.50",
      ]),
      stderr: west_warning,
    }
  })
}

test "the detail ends with the correction, and leaves other accounts alone" with scenarios {
  scans = summer_scans + ["K1,2026-07-20,08:00,return,South", "K8,2025-12-31,08:00,ship,South"]
  ledger: List<Str> = ["North,2026-06-30,bill,180", "South,2026-07-15,bill,30"]
  with_tool(() => {
    ran = bill_with(scans, summer_rates, ledger, "{july} --distributor North --detail")
    expect ran.exit_code == 0 and ran.stderr.contains("2026-07-20")
    expect ran.stdout == sheet_of(detail_header, [
      "North,2026-07-01,K2,fee,2026-01-02,90.00",
      "North,2026-07-02,K3,release,2026-01-01,-30.00",
      "North,2026-07-20,K1,release,2026-01-01,-30.00",
      "North,2026-07-31,,correction,,-90.00",
    ])
    expect bill_with(scans, summer_rates, ledger, "{july} --detail")
      == refusal("the ledger has a bill for South dated 2026-07-15, inside the period")
  })
}

test "a keg's entries on one day are listed as they happened, even at 0.00" with scenarios {
  scans: List<Str> = [
    "k1,2026-06-30,12:00,ship,North",
    "k1,2026-06-30,11:00,fill,",
    "k1,2026-06-30,10:00,ship,North",
    "k1,2026-06-30,09:00,return,South",
    "k1,2026-06-29,08:00,ship,North",
    "=k2,2026-06-29,08:00,ship,North",
  ]
  with_tool(() => {
    expect bill_with(scans, ["2026-01-01,,0,0"], [], "{june} --lost-after 1 --detail")
      == CommandResult {
        stdout: sheet_of(detail_header, [
          `"North","2026-06-29","'=K2","deposit","2026-06-29",0.00`,
          "North,2026-06-29,K1,deposit,2026-06-29,0.00",
          `"North","2026-06-30","'=K2","fee","2026-06-29",0.00`,
          "North,2026-06-30,K1,release,2026-06-29,0.00",
          "North,2026-06-30,K1,deposit,2026-06-30,0.00",
          "North,2026-06-30,K1,release,2026-06-30,0.00",
          "North,2026-06-30,K1,deposit,2026-06-30,0.00",
        ]),
      }
  })
}

test "a bill may reach the ends of the calendar" with scenarios {
  scans: List<Str> = ["K1,0000-01-01,00:00,ship,North", "K2,9999-12-31,23:59:59,ship,North"]
  (lost_after, entries) = each((1, 3), (Int.max_value(), 2))
  with_tool(() => {
    options = "--from 0000-01-01 --to 9999-12-31 --lost-after {lost_after} --detail"
    ran = bill_with(scans, ["0000-01-01,,30,90"], [], options)
    expect ran.exit_code == 0 and ran.stdout.lines()[1..].size == entries
  })
}
