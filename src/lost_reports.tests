// These tests run the real main on a simulated machine, with kegs that are reported lost.
import server/scenarios { CommandResult, run_command }
import ./billing { Input, bill_with, sheet_of, with_tool }

const reported_scans: List<Str> = [
  "K1,2026-01-05,08:00,ship,North",
  "K2,2026-02-03,08:00,ship,North",
  "K3,2026-01-20,08:00,ship,South",
  "K4,2026-01-06,08:00,ship,North",
  "K1,2026-02-20,09:00,lost,",
  "K1,2026-02-10,09:00,lost,",
  "K2,2026-02-28,17:00,LOST,West",
  "K3,2026-03-01,09:00,lost,",
  "K9,2026-03-05,06:00,fill,",
]

const rates: List<Str> = ["2026-01-01,,30,90", "2026-02-01,,35,100"]
const february = "--from 2026-02-01 --to 2026-02-28"

test "trips lists a reported keg as out, and a report opens no account" with scenarios {
  with_tool(() => {
    Input.scans.write(reported_scans)
    expect run_command("trips scans") == CommandResult {
      stdout: sheet_of("serial,distributor,shipped,status,back_earliest,back_latest,back_via", [
        "K1,North,2026-01-05,out,,,",
        "K2,North,2026-02-03,out,,,",
        "K3,South,2026-01-20,out,,,",
        "K4,North,2026-01-06,out,,,",
      ]),
    }

    expect run_command("trips scans --distributor West").exit_code == 2
  })
}

test "a report doesn't count towards how far the scans reach" with scenarios {
  scans: List<Str> = ["K1,2026-01-05,08:00,ship,North", "K1,2026-03-01,09:00,lost,"]
  with_tool(() => {
    expect bill_with(scans, rates, [], february).stderr.contains("the scans end on 2026-01-05")
    expect bill_with(scans[1..], rates, [], february).stderr.contains("there are no scans")
  })
}
