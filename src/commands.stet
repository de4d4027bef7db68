// Runs each command: it reads the files, works out the answer, gives any warnings and prints.
import cli
import io
import ./accounts { AccountId, Accounts }
import ./bill_list
import ./bills { AlreadyBilled }
import ./books
import ./command_line { BillOptions, ReconcileOptions, TripsOptions }
import ./days { Day }
import ./deposits { NoRate, Terms }
import ./fleet { Fleet, Keg }
import ./input/ledger_file
import ./input/rates_file { RatesFile }
import ./input/scans_file
import ./input/statements_file
import ./money { AmountTooLarge }
import ./rates { Rates }
import ./reconciliation
import ./refusals
import ./review { Review }
import ./spelling
import ./statements { Statement }
import ./trip_list
import ./warnings

// Returns whether every difference is explained.
pub fn reconcile(scans_csv: cli.File, statements_csv: cli.File, options: ReconcileOptions) -> Bool {
  var names = Accounts()
  filed = statements_file.read(statements_csv, edit names)
  scans = scans_file.read(scans_csv, edit names)
  rates: Rates = if options.rates is some(rates_csv) {
    listed = rates_file.read(rates_csv, names)
    warn(warnings.of_unused_rates(listed.unknown))
    listed.rates
  } else {
    :flat(options.deposit else panic("one of the two options is given"))
  }

  only = chosen_account(options.distributor, names)
  as_of = options.as_of?.day_number() else end_of_last_statement(filed)
  terms = Terms { rates, lost_after: options.lost_after, as_of }
  all_books = books.by_account(scans.fleet.kegs, names.count())
  reviews = for_each_account(names, only, scans.fleet, terms, account => {
    Review(account, all_books[Int(account)], filed.get(account) else [], terms, options.transit)
  })

  warn(warnings.of_stray_reports(scans.fleet.kegs))
  doubts = warnings.of_short_scans(scans.last_scan, as_of)
    + warnings.of_kegs_in_transit(scans.last_scan, reviews, options.transit)
    + warnings.of_ties(scans.fleet.kegs)
  io.with_stdout(add => add(reconciliation.text(reviews, scans.fleet, names, terms, doubts)))
  reviews.all(found => found.is_explained())
}

pub fn bill(scans_csv: cli.File, rates_csv: cli.File, ledger_csv: cli.File, options: BillOptions) {
  // The scans come first, so that their spellings win.
  var names = Accounts()
  scans = scans_file.read(scans_csv, edit names)
  ledger = ledger_file.read(ledger_csv, edit names)
  RatesFile { rates, unknown } = rates_file.read(rates_csv, names)
  warn(warnings.of_unused_rates(unknown))

  only = chosen_account(options.distributor, names)
  from = options.from.day_number()
  terms = Terms { rates, lost_after: options.lost_after, as_of: options.to.day_number() }
  all_books = books.by_account(scans.fleet.kegs, names.count())
  billed = for_each_account(names, only, scans.fleet, terms, account => {
    postings = ledger.get(account) else []
    (account, bills.for_period(all_books[Int(account)].trips, postings, from, terms))
  })

  warn(warnings.of_short_scans(scans.last_scan, terms.as_of))
  warn(warnings.of_old_bills(ledger, scans.first_scan))
  warn(warnings.of_unscanned_names(ledger, scans.accounts, names))
  warn(warnings.of_ties(scans.fleet.kegs))
  warn(warnings.of_stray_reports(scans.fleet.kegs))
  if options.detail {
    bill_list.print_detail(billed, all_books, scans.fleet, names, from, terms)
  } else {
    bill_list.print_bills(billed, names)
  }
}

pub fn list_trips(scans_csv: cli.File, options: TripsOptions) {
  var names = Accounts()
  fleet = scans_file.read(scans_csv, edit names).fleet
  only = chosen_account(options.distributor, names)
  kegs = chosen_kegs(options.keg, fleet)
  warn(warnings.of_ties(kegs))
  trip_list.print(kegs, names, only)
}

fn chosen_kegs(typed: Text?, fleet: Fleet) -> [Keg] {
  wanted = typed else return fleet.kegs
  serial = spelling.serial_of(wanted)
  at = fleet.kegs.find_where(keg => keg.serial == serial and not keg.is_only_reported)
    else fail refusals.unknown_keg(wanted)
  fleet.kegs[at..at + 1]
}

fn chosen_account(typed: Text?, names: Accounts) -> AccountId? {
  name = try typed
  account = names.find(name) else fail refusals.unknown_distributor(name)
  account
}

// Works out the figures of each account that's to be printed, in order of name. They're all worked
// out before any is printed, since a later one may be refused.
fn for_each_account<T>(
  names: Accounts,
  only: AccountId?,
  fleet: Fleet,
  terms: Terms,
  work_out: fn(AccountId) -> T fails AlreadyBilled | NoRate | AmountTooLarge,
) -> List<T> {
  var found = List<T>()
  for account in names.by_name() {
    if only is not none and only != account { continue }
    figures = work_out(account) catch e {
      fail match e {
        AlreadyBilled(clash) => refusals.already_billed(names.name(account), clash.day)
        NoRate(missing) => refusals.no_rate(missing.trip, fleet, names)
        AmountTooLarge(_) => refusals.too_large(names.name(account), terms.rates)
      }
    }

    found.push(figures)
  }

  found
}

fn end_of_last_statement(filed: Map<AccountId, List<Statement>>) -> Day {
  ends = filed.filter_map((_, in_order) => in_order.last()?.period.last)
  ends.max() else fail refusals.no_statements()
}

fn warn(doubts: [Text]) {
  for doubt in doubts { io.print_error("kegs: warning: {doubt}") }
}
