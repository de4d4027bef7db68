// These tests run the real main on a simulated machine, with ledgers that don't fit the scans.
import server/scenarios { CommandResult }
import ./billing { bill_header, bill_with, sheet_of, with_tool }

const rates: List<Str> = ["2026-01-01,,30,90"]
const february = "--from 2026-02-01 --to 2026-02-28"

fn old_bill_warning(date: Str) -> Text {
  "kegs: warning: the ledger has a bill dated {date}, before the earliest scan, "
    + "so old scans may be missing.\n"
}

test "one month's scans don't credit back the old bills without a warning" with scenarios {
  scans: List<Str> = ["K1,2026-02-05,08:00,return,North", "K9,2026-03-02,06:00,fill,"]
  with_tool(() => {
    expect bill_with(scans, rates, ["North,2026-01-31,bill,60"], february) == CommandResult {
      stdout: sheet_of(bill_header, ["North,0,0.00,0,0.00,0,0.00,-60.00,-60.00,60.00,0.00,0.00"]),
      stderr: old_bill_warning("2026-01-31"),
    }
  })
}
