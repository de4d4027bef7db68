// These tests run the real main on a simulated machine, with quote marks that span lines.
import server/scenarios { CommandResult, run_command, write_file }
import ./billing { Input, bill_header, sheet_of, with_tool }

const bill_february = "bill scans rates ledger --from 2026-02-01 --to 2026-02-28"

fn refusal(file: Str, line: Int) -> CommandResult {
  reason = "a cell has a line break and enough commas for a row, so a quote mark may be to blame"
  CommandResult { exit_code: 2, stderr: "kegs: {file}: line {line}: {reason}\n" }
}

fn bill_with_notes(ledger: [Str]) -> CommandResult {
  Input.scans.write(["K1,2026-01-05,08:00,ship,North", "K9,2026-03-02,06:00,fill,"])
  Input.rates.write(["2026-01-01,,30,90"])
  write_file("ledger", sheet_of("distributor,date,kind,amount,note", ledger))
  run_command(bill_february)
}

test "ditto marks don't drop a payment" with scenarios {
  with_tool(() => {
    expect bill_with_notes([
      "North,2026-02-01,payment,30,cheque",
      `North,2026-02-02,payment,30,"`,
      `North,2026-02-03,payment,30,"`,
    ]) == refusal("ledger", 3)
  })
}

test "ditto marks don't give one keg another's shipment" with scenarios {
  rows: List<Str> = [`K1,",2026-01-05,08:00,ship,North`, `K2,",2026-01-06,08:00,ship,South`]
  with_tool(() => {
    write_file("scans", sheet_of("serial,note,date,time,event,distributor", rows))
    expect run_command("trips scans") == refusal("scans", 2)
  })
}

test "a note may have several lines, or many commas" with scenarios {
  with_tool(() => {
    expect bill_with_notes([
      "North,2026-01-31,bill,30,",
      "North,2026-02-02,payment,10,\"cheque 41, late,\nby post, signed\"",
      `North,2026-02-03,payment,15,"cheques 42, 43, 44, 45, 46"`,
    ])
      == CommandResult {
        stdout: sheet_of(bill_header, ["North,0,0.00,0,0.00,0,0.00,0.00,0.00,30.00,25.00,5.00"]),
      }
  })
}
