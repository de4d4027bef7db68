// The command line, and what each command prints.
import cli
import csv
import io
import system
import ./accounts { AccountId, Accounts }
import ./books
import ./deposits { LostAfterDays }
import ./input { BadInput }
import ./report
import ./statements { Limits }
import ./trip_list

// Reconciles a brewery's keg scans with its distributors' statements.
type Command =
  | reconcile(scans: cli.File, statements: cli.File, ReconcileOptions)  // settle each account
  | trips(scans: cli.File, TripsOptions)  // list each keg's trips, as CSV

data ReconcileOptions {
  transit: Size = 3,                // the longest journey to or from a distributor
  lost_after: LostAfterDays = 180,  // how long a keg may go unseen
  distributor: Text?,               // report only this account
}

data TripsOptions {
  keg: Text?,          // list only this keg
  distributor: Text?,  // list only what this distributor was sent or brought back
}

Command is cli.Cli

ReconcileOptions is cli.Cli {
  transit as "--transit DAYS",
  lost_after as "--lost-after DAYS",
  distributor as "--distributor NAME"
}

TripsOptions is cli.Cli { keg as "--keg SERIAL", distributor as "--distributor NAME" }

const exit_unexplained: u8 = 1
const exit_bad_input: u8 = 2
const exit_output_lost: u8 = 3

fn main() -> u8 {
  command = cli.read<Command>("kegs") catch e { return cli.report(e) }
  run(command) catch failure {
    match failure {
      BadInput(bad) => io.report(exit_bad_input, "kegs: {system.unquoted_line(bad.message)}")
      io.Error(e) => io.report(exit_output_lost, "kegs: the output is incomplete: {e}")
    }
  }
}

fn run(command: Command) -> u8 {
  match command {
    :reconcile(scans, filed, options) => reconcile(scans, filed, options)
    :trips(scans, options) => list_trips(scans, options)
  }
}

fn reconcile(scans_file: cli.File, statements_file: cli.File, options: ReconcileOptions) -> u8 {
  var names = Accounts()
  filed = input.read_statements(statements_file, edit names)
  kegs = input.read_kegs(scans_file, edit names)
  only = chosen_account(options.distributor, names)
  limits = Limits { transit: options.transit, long_absence: options.lost_after }

  all_books = books.by_account(kegs, names.count())
  var reviews = List<report.Review>()
  for account in names.by_name() {
    if only is not none and only != account { continue }
    book = all_books[Int(account)]
    comparisons = (filed.get(account) else []).map(one => statements.compare(one, book, limits))
    reviews.push(report.Review { name: names.name(account), comparisons })
  }

  io.with_stdout(add => add(report.text(reviews)))
  if reviews.all(review => review.is_explained()) { 0 } else { exit_unexplained }
}

fn list_trips(scans: cli.File, options: TripsOptions) -> u8 {
  var names = Accounts()
  var kegs = input.read_kegs(scans, edit names)
  only = chosen_account(options.distributor, names)
  if options.keg is some(typed) {
    serial = input.serial_of(typed)
    kegs.retain(keg => keg.serial == serial)
    if kegs.is_empty() { fail BadInput { message: "no keg has the serial {typed}" } }
  }

  var sheet = csv.Writer.for_people(',', line_ending: :lf)
  io.with_stdout(add => {
    sheet.write_row(trip_list.header)
    add(sheet.take_text())
    for keg in kegs {
      for row in trip_list.rows(keg, names, only) { sheet.write_row(row) }
      add(sheet.take_text())
    }
  })

  0
}

fn chosen_account(typed: Text?, names: Accounts) -> AccountId? {
  name = try typed
  account = names.find(name) else fail BadInput { message: "no distributor is named {name}" }
  account
}
