// The command line, and what each command prints.
import cli
import csv
import io
import system
import ./accounts { AccountId, Accounts }
import ./bill_list
import ./bills { AlreadyBilled, Bill, Posting }
import ./books
import ./command_line { BillOptions, Command, ReconcileOptions, TripsOptions }
import ./days { Day }
import ./deposits { NoRate, Terms }
import ./input { RatesFile }
import ./money { AmountTooLarge }
import ./rates { Rates }
import ./reconciliation
import ./refusals { Refusal }
import ./review { Review }
import ./statements { Statement }
import ./trip_list
import ./trips { Keg }
import ./warnings

const exit_unexplained: u8 = 1
const exit_refused: u8 = 2
const exit_output_lost: u8 = 3

fn main() -> u8 {
  command = cli.read<Command>("kegs") catch e { return cli.report(e) }
  run(command) catch failure {
    match failure {
      Refusal(why) => io.report(exit_refused, "kegs: {system.unquoted_line(why.message)}")
      io.Error(e) => io.report(exit_output_lost, "kegs: the output is incomplete: {e}")
    }
  }
}

fn run(command: Command) -> u8 {
  match command {
    :reconcile(scans, filed, options) => reconcile(scans, filed, options)
    :bill(scans, rates, ledger, options) => bill(scans, rates, ledger, options)
    :trips(scans, options) => list_trips(scans, options)
  }
}

fn reconcile(scans_file: cli.File, statements_file: cli.File, options: ReconcileOptions) -> u8 {
  var names = Accounts()
  filed = input.read_statements(statements_file, edit names)
  fleet = input.read_fleet(scans_file, edit names)
  rates: Rates = if options.rates is some(file) {
    listed = input.read_rates(file, names)
    warn(warnings.of_unused_rates(listed.unknown))
    listed.rates
  } else {
    :flat(options.deposit else panic("one of the two options is given"))
  }

  only = chosen_account(options.distributor, names)
  as_of = options.as_of?.day_number() else end_of_last_statement(filed)
  terms = Terms { rates, lost_after: options.lost_after, as_of }

  all_books = books.by_account(fleet.kegs, names.count())
  var reviews = List<Review>()
  for account in names.by_name() {
    if only is not none and only != account { continue }
    book = all_books[Int(account)]
    found = Review(account, book, filed.get(account) else [], terms, options.transit) catch e {
      fail match e {
        NoRate(missing) => refusals.no_rate(missing, fleet.kegs, names)
        AmountTooLarge(_) => refusals.too_large(names.name(account), terms.rates)
      }
    }

    reviews.push(found)
  }

  warn(warnings.of_stray_reports(fleet.kegs))
  doubts = warnings.of_short_scans(fleet.last_scan, as_of)
    + warnings.of_kegs_in_transit(fleet.last_scan, reviews, options.transit)
    + warnings.of_ties(fleet.kegs)
  io.with_stdout(add => add(reconciliation.text(reviews, names, terms, doubts)))
  if reviews.all(found => found.is_explained()) { 0 } else { exit_unexplained }
}

fn bill(scans: cli.File, rates_file: cli.File, ledger_file: cli.File, options: BillOptions) -> u8 {
  var names = Accounts()
  fleet = input.read_fleet(scans, edit names)  // This comes first, so that its spellings win.
  ledger = input.read_ledger(ledger_file, edit names)
  RatesFile { rates, unknown } = input.read_rates(rates_file, names)
  warn(warnings.of_unused_rates(unknown))
  only = chosen_account(options.distributor, names)
  from = options.from.day_number()
  terms = Terms { rates, lost_after: options.lost_after, as_of: options.to.day_number() }

  // Every bill is worked out before any is printed, since a later one may be refused.
  billed = bill_accounts(fleet.kegs, ledger.postings, names, only, from, terms)
  warn(warnings.of_short_scans(fleet.last_scan, terms.as_of))
  warn(warnings.of_old_bills(ledger.postings, fleet.first_scan))
  warn(warnings.of_unscanned_names(ledger.opened, names))
  warn(warnings.of_ties(fleet.kegs))
  warn(warnings.of_stray_reports(fleet.kegs))

  if options.detail {
    print_detail(billed, fleet.kegs, names, from, terms)
  } else {
    print_bills(billed, names)
  }

  0
}

fn print_bills(billed: [(AccountId, Bill)], names: Accounts) {
  io.with_stdout(add => {
    add(bill_list.header)
    for (account, found) in billed { add(bill_list.bill_line(names.name(account), found)) }
  })
}

fn print_detail(
  billed: [(AccountId, Bill)],
  kegs: [Keg],
  names: Accounts,
  from: Day,
  terms: Terms,
) {
  shipments = books.shipments_by_account(kegs, names.count())
  io.with_stdout(add => {
    add(bill_list.detail_header)
    for (account, found) in billed {
      name = names.name(account)
      entries = bills.entries(shipments[Int(account)], from, terms) catch NoRate(_) {
        panic("an account that has a bill has a rate for each trip")
      }

      for entry in entries { add(bill_list.entry_line(name, entry)) }
      if found.correction != 0 {
        add(bill_list.correction_line(name, terms.as_of, found.correction))
      }
    }
  })
}

fn bill_accounts(
  kegs: [Keg],
  ledger: Map<AccountId, List<Posting>>,
  names: Accounts,
  only: AccountId?,
  from: Day,
  terms: Terms,
) -> List<(AccountId, Bill)> {
  all_books = books.by_account(kegs, names.count())
  var billed = List<(AccountId, Bill)>()
  for account in names.by_name() {
    if only is not none and only != account { continue }
    shipments = all_books[Int(account)].shipments
    found = bills.for_period(shipments, ledger.get(account) else [], from, terms) catch e {
      fail match e {
        AlreadyBilled(clash) => refusals.already_billed(names.name(account), clash.day)
        NoRate(missing) => refusals.no_rate(missing, kegs, names)
        AmountTooLarge(_) => refusals.too_large(names.name(account), terms.rates)
      }
    }

    billed.push((account, found))
  }

  billed
}

fn warn(doubts: [Text]) {
  for doubt in doubts { io.print_error("kegs: warning: {doubt}") }
}

fn end_of_last_statement(filed: Map<AccountId, List<Statement>>) -> Day {
  ends = filed.filter_map((_, in_order) => in_order.last()?.period.last)
  ends.max() else fail refusals.no_statements()
}

fn list_trips(scans: cli.File, options: TripsOptions) -> u8 {
  var names = Accounts()
  var kegs = input.read_fleet(scans, edit names).kegs
  only = chosen_account(options.distributor, names)
  if options.keg is some(typed) {
    serial = input.serial_of(typed)
    kegs.retain(keg => keg.serial == serial and not keg.is_only_reported)
    if kegs.is_empty() { fail refusals.unknown_keg(typed) }
  }

  warn(warnings.of_ties(kegs))

  var sheet = csv.Writer.for_people(',', line_ending: :lf)
  io.with_stdout(add => {
    sheet.write_row(trip_list.header)
    add(sheet.take_text())
    for keg in kegs {
      for row in trip_list.rows(keg, names, only) { sheet.write_row(row) }
      add(sheet.take_text())
    }
  })

  0
}

fn chosen_account(typed: Text?, names: Accounts) -> AccountId? {
  name = try typed
  account = names.find(name) else fail refusals.unknown_distributor(name)
  account
}
