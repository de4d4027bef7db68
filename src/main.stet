// The command line, and what each command prints.
import cli
import csv
import io
import system
import ./accounts { AccountId, Accounts }
import ./input { BadInput }
import ./trip_list

// Reconciles a brewery's keg scans with its distributors' statements.
type Command =
  | trips(scans: cli.File, TripsOptions)  // list each keg's trips, as CSV

data TripsOptions {
  keg: Text?,          // list only this keg
  distributor: Text?,  // list only what this distributor was sent or brought back
}

Command is cli.Cli
TripsOptions is cli.Cli { keg as "--keg SERIAL", distributor as "--distributor NAME" }

const exit_bad_input: u8 = 2
const exit_output_lost: u8 = 3

fn main() -> u8 {
  command = cli.read<Command>("kegs") catch e { return cli.report(e) }
  run(command) catch failure {
    match failure {
      BadInput(bad) => io.report(exit_bad_input, "kegs: {system.unquoted_line(bad.message)}")
      io.Error(e) => io.report(exit_output_lost, "kegs: the output is incomplete: {e}")
    }
  }
}

fn run(command: Command) -> u8 {
  match command {
    :trips(scans, options) => list_trips(scans, options)
  }
}

fn list_trips(scans: cli.File, options: TripsOptions) -> u8 {
  var names = Accounts()
  var kegs = input.read_kegs(scans, edit names)
  only = chosen_account(options.distributor, names)
  if options.keg is some(typed) {
    serial = input.serial_of(typed)
    kegs.retain(keg => keg.serial == serial)
    if kegs.is_empty() { fail BadInput { message: "no keg has the serial {typed}" } }
  }

  var sheet = csv.Writer.for_people(',', line_ending: :lf)
  io.with_stdout(add => {
    sheet.write_row(trip_list.header)
    add(sheet.take_text())
    for keg in kegs {
      for row in trip_list.rows(keg, names, only) { sheet.write_row(row) }
      add(sheet.take_text())
    }
  })

  0
}

fn chosen_account(typed: Text?, names: Accounts) -> AccountId? {
  name = try typed
  account = names.find(name) else fail BadInput { message: "no distributor is named {name}" }
  account
}
