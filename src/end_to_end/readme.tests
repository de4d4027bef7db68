// README.md's example runs as it's shown.
import server/scenarios { CommandResult, run_command, write_file }
import ./harness { bill_header, sheet_of, with_tool }
import ./samples { example_output, example_scans_file, example_statements_file }

const readme: Str = embed "../../README.md"
const example_rates: Str = embed "../../example/rates.csv"
const example_ledger: Str = embed "../../example/ledger.csv"

// Runs a command that README.md gives, on the example's files.
fn run_as_shown(command: Str) -> CommandResult {
  expect readme.replace(" \\\n      ", " ").contains("\n    tmp/kegs {command}\n")
  write_example()
  run_command(command)
}

fn write_example() {
  write_file("example/scans.csv", example_scans_file)
  write_file("example/statements.csv", example_statements_file)
  write_file("example/rates.csv", example_rates)
  write_file("example/ledger.csv", example_ledger)
}

// Whether README.md has a block of just these lines.
fn is_shown(lines: [Str]) -> Bool {
  readme.contains("\n\n{lines.map(line => "    {line}\n").join("")}\n")
}

test "the example's reconciliation, which has an unexplained difference" with scenarios {
  with_tool(() => {
    ran = run_as_shown("reconcile example/scans.csv example/statements.csv --deposit 30")
    expect ran == CommandResult { exit_code: 1, stdout: example_output }

    lines = ran.stdout.lines()
    summary = lines.find_where(line => line.starts_with("Account")) else panic("there's a summary")
    unexplained = lines.find_where(line => line.ends_with(" +1")) else panic("South has one")
    expect is_shown(lines[summary..summary + 3])
    expect is_shown(lines[unexplained - 1..unexplained + 1])
  })
}

const bill = "bill example/scans.csv example/rates.csv example/ledger.csv --from 2026-04-01"

test "the example's bill, detail and trips are as README.md shows them" with scenarios {
  command: Text = each(
    "{bill} --to 2026-04-30",
    "{bill} --to 2026-09-30 --detail",
    "trips example/scans.csv --keg K3",
  )
  with_tool(() => {
    ran = run_as_shown(command)
    expect is_shown(ran.stdout.lines()) and ran.exit_code == 0 and ran.stderr.is_empty()
  })
}

test "the example's six months have these bills behind their detail" with scenarios {
  with_tool(() => {
    write_example()
    expect run_command("{bill} --to 2026-09-30") == CommandResult {
      stdout: sheet_of(bill_header, [
        "North,0,0.00,1,30.00,1,90.00,0.00,60.00,60.00,60.00,60.00",
        "South,0,0.00,0,0.00,1,80.00,0.00,80.00,55.50,0.00,135.50",
      ]),
    }
  })
}
