// Runs the real main on a simulated machine, for every test of a whole command.
import server/scenarios { CommandResult, run_command, write_file }
import ../main
import ./samples { example_scans_file, example_statements_file }

pub fn with_tool(scene: fn()) { scenarios.run(main.main, autostart: false, scene) }

// Starts with the example's scans and statements.
pub fn with_example(scene: fn()) {
  files = [("scans", example_scans_file.bytes), ("statements", example_statements_file.bytes)]
  scenarios.run(main.main, autostart: false, files: files, scene)
}

pub table Input | header: Str {
  scans         | "serial,date,time,event,distributor"
  statements    | "distributor,from,to,received,returned,held"
  rates         | "from,distributor,deposit,lost_fee"
  ledger        | "distributor,date,kind,amount"
}

pub fn Input.write(self, rows: [Str]) { write_file(@name, "{@header}\n{rows.join("\n")}") }

pub fn trips_with(scans: [Str], options: Str = "") -> CommandResult {
  Input.scans.write(scans)
  run_command("trips scans {options}")
}

// The deposit is 30.00 on every keg.
pub fn reconcile_with(scans: [Str], filed: [Str], options: Str = "") -> CommandResult {
  Input.scans.write(scans)
  Input.statements.write(filed)
  run_command("reconcile scans statements --deposit 30 {options}")
}

pub fn reconcile_at(scans: [Str], filed: [Str], rates: [Str], options: Str = "") -> CommandResult {
  Input.scans.write(scans)
  Input.statements.write(filed)
  Input.rates.write(rates)
  run_command("reconcile scans statements --rates rates {options}")
}

pub fn bill_with(scans: [Str], rates: [Str], ledger: [Str], options: Str) -> CommandResult {
  Input.scans.write(scans)
  Input.rates.write(rates)
  Input.ledger.write(ledger)
  run_command("bill scans rates ledger {options}")
}

pub const february = "--from 2026-02-01 --to 2026-02-28"
pub const june = "--from 2026-06-01 --to 2026-06-30"
pub const july = "--from 2026-07-01 --to 2026-07-31"

const trips_header = "serial,distributor,shipped,status,back_earliest,back_latest,back_via"
pub const detail_header = "distributor,date,serial,entry,shipped,amount"

pub const bill_header =
  "distributor,shipped,charged,back,released,lost,fees,correction,bill,brought_forward,paid,due"

pub fn sheet_of(header: Str, rows: [Str]) -> Text {
  "{header}\n" + rows.map(row => "{row}\n").join("")
}

// What `trips` gives if it lists these rows, with no warning.
pub fn listing(rows: [Str]) -> CommandResult {
  CommandResult { stdout: sheet_of(trips_header, rows) }
}

pub fn refusal(message: Str) -> CommandResult {
  CommandResult { exit_code: 2, stderr: "kegs: {message}\n" }
}

// Whether the output has this line, apart from its padding.
pub fn has_line(ran: CommandResult, wanted: Str) -> Bool {
  ran.stdout.lines().any(line => line.words().list().join(" ") == wanted)
}

pub fn has_warning(ran: CommandResult) -> Bool { ran.stdout.contains("\nWarning: ") }
