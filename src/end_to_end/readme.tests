// README.md's example runs as it's shown.
import server/scenarios { CommandResult, run_command, write_file }
import ./harness { with_example, with_tool }
import ./samples { example_output, example_scans_file }

const readme: Str = embed "../../README.md"
const example_rates: Str = embed "../../example/rates.csv"
const example_ledger: Str = embed "../../example/ledger.csv"

test "the example's reconciliation, which has an unexplained difference" with scenarios {
  with_example(() => {
    expect run_command("reconcile scans statements --deposit 30")
      == CommandResult { exit_code: 1, stdout: example_output }
  })
}

test "the example's bill and detail are as README.md shows them" with scenarios {
  flag = each("", "--detail")
  with_tool(() => {
    write_file("scans", example_scans_file)
    write_file("rates", example_rates)
    write_file("ledger", example_ledger)
    ran = run_command("bill scans rates ledger --from 2026-04-01 --to 2026-09-30 {flag}")
    shown = ran.stdout.lines().map(line => "    {line}\n").join("")
    expect readme.contains("\n\n{shown}\n") and ran.exit_code == 0
  })
}
