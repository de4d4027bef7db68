// Gathers what's found about one account: its statements, its deposits and the kegs behind them.
import ./accounts { AccountId }
import ./books { Book }
import ./days { Day, Span }
import ./deposits { Settlement, Terms }
import ./fleet { Keg }
import ./statements { Comparison, IndexedBook, Limits, Statement }
import ./trips { Trip }

pub data Review {
  account: AccountId,
  comparisons: List<Comparison>,
  totals: List<Comparison>,
  gaps: List<Span>,
  exchanges: Map<AccountId, Exchange>,
  lost: List<Trip>,
  settlement: Settlement,
}

// The kegs that this account and another have brought back for each other.
pub data Exchange { returned_by_other: Size = 0, returned_for_other: Size = 0 }

pub fn Review.is_explained(self) -> Bool {
  (@comparisons + @totals).all(compared => compared.is_explained())
}

// `filed` is in the order of its periods. Those that end after the settlement are left out.
pub fn Review.new(
  account: AccountId,
  book: Book,
  filed: [Statement],
  terms: Terms,
  transit: Size,
) -> Review {
  // Each statement that's due is compared under the terms given, and so is each total.
  spec ended = filed.filter(statement => statement.period.last <= terms.as_of)
  spec limits = limits_under(terms, transit)
  claim if succeeds {
    are_comparisons_of(result.comparisons, ended, book, limits)
      and are_comparisons_of(
        result.totals,
        IndexedBook(book, limits, ended).totals(ended),
        book,
        limits,
      )
      and leaves_out_no_day(ended, result.gaps, terms.as_of)
  }

  // A table shows something unexplained exactly when a statement, or any stretch, is miscounted.
  claim if succeeds {
    shows_nothing_unexplained(result) == statements.is_every_stretch_in_reach(ended, book, limits)
  }

  // The kegs that are listed as lost are exactly the ones that are charged as lost.
  claim if succeeds {
    result.lost.size == result.settlement.lost.kegs
      and result.lost == book.trips.filter(trip => deposits.standing(trip, terms) is :lost)
  }

  claim if succeeds {
    result.account == account and result.settlement == deposits.settle(book.trips, terms)
  }

  claim if succeeds {
    counts_each_once(result.exchanges, book.trips, book.carried, terms.as_of)
  }

  claim if deposits.can_settle(book.trips, terms) { succeeds }

  due = filed.filter(statement => statement.period.last <= terms.as_of)
  indexed = IndexedBook(book, Limits { transit, lost_after: terms.lost_after }, due)
  comparisons = due.map(statement => indexed.compare(statement))
  proof explained_means_in_reach(comparisons, due, book, limits)

  Review {
    account,
    comparisons,
    totals: indexed.totals(due).map(total => indexed.compare(total)),
    gaps: gaps_in(due, terms.as_of),
    exchanges: exchanges_in(book, terms.as_of),
    lost: book.trips.filter(trip => deposits.standing(trip, terms) is :lost),
    settlement: deposits.settle(book.trips, terms),
  }
}

pub proof fn a_truthful_account_has_nothing_unexplained(
  account: AccountId,
  book: Book,
  filed: [Statement],
  terms: Terms,
  transit: Size,
  truth: statements.Truth,
) {
  spec limits = limits_under(terms, transit)

  require statements.is_truth_behind(book, limits, truth)
  require every statement in filed { statements.is_truthful(statement, truth, limits) }

  claim if Review.new(account, book, filed, terms, transit) returns found {
    statements.are_all_explained(found.comparisons) and statements.are_all_explained(found.totals)
  }

  spec due = filed.filter(statement => statement.period.last <= terms.as_of)
  statements.truthful_statements_have_truthful_totals(due, truth, limits)
  prove every statement: Statement {
    every compared: Comparison {
      if statements.is_truthful(statement, truth, limits)
          and statements.is_comparison_of(compared, statement, book, limits) {
        statements.has_nothing_unexplained(compared)
      }
    }
  } by {
    statements.a_truthful_statement_has_nothing_unexplained(statement, book, limits, truth)
  }
}

// Without --as-of, another statement may also make the settlement later.
pub proof fn adding_statements_never_clears_an_account(
  account: AccountId,
  book: Book,
  fewer: [Statement],
  more: [Statement],
  terms: Terms,
  later: Day,
  transit: Size,
) {
  require terms.as_of <= later
  require statements.are_in_order(more), every statement in fewer { more.has(statement) }

  claim if Review.new(account, book, fewer, terms, transit) returns before
      and Review.new(account, book, more, Terms { ..terms, as_of: later }, transit) returns after {
    if not shows_nothing_unexplained(before) { not shows_nothing_unexplained(after) }
  }

  statements.more_statements_keep_every_stretch(
    fewer.filter(statement => statement.period.last <= terms.as_of),
    more.filter(statement => statement.period.last <= later),
  )
}

// The claims build their own, so that they check the ones that the code uses.
spec fn limits_under(terms: Terms, transit: Size) -> Limits {
  Limits { transit, lost_after: terms.lost_after }
}

spec fn shows_nothing_unexplained(found: Review) -> Bool {
  statements.are_all_explained(found.comparisons) and statements.are_all_explained(found.totals)
}

spec fn are_comparisons_of(
  compared: [Comparison],
  filed: [Statement],
  book: Book,
  limits: Limits,
) -> Bool {
  compared.size == filed.size and every at, statement in filed {
    statements.is_comparison_of(compared[at], statement, book, limits)
  }
}

proof fn explained_means_in_reach(
  compared: [Comparison],
  filed: [Statement],
  book: Book,
  limits: Limits,
) {
  require are_comparisons_of(compared, filed, book, limits)
  claim statements.are_all_explained(compared) == statements.are_in_reach(filed, book, limits)
}

// The days that no statement covers, from the first statement to the settlement.
fn gaps_in(due: [Statement], as_of: Day) -> List<Span> {
  claim leaves_out_no_day(due, result, as_of)

  var gaps = List<Span>()
  for at, statement in due {
    invariant leaves_out_no_day(
      due,
      gaps,
      if at < due.size { due[at].period.first - 1 } else { as_of },
    )

    first = statement.period.last + 1
    last = if due.get(at + 1) is some(next) { next.period.first - 1 } else { as_of }
    if first <= last { gaps.push(Span { first, last }) }
  }

  gaps
}

// Each day from the first statement to `last` has a statement, or is reported as a gap.
spec fn leaves_out_no_day(due: [Statement], gaps: [Span], last: Int) -> Bool {
  if due.size > 0 {
    every day in due[0].period.first..last + 1 { is_accounted_for(day, due, gaps) }
  }
}

spec fn is_accounted_for(day: Int, due: [Statement], gaps: [Span]) -> Bool {
  (any statement in due { statement.period.first <= day <= statement.period.last })
    or any gap in gaps { gap.first <= day <= gap.last }
}

fn exchanges_in(book: Book, as_of: Day) -> Map<AccountId, Exchange> {
  claim counts_each_once(result, book.trips, book.carried, as_of)

  var exchanges = Map<AccountId, Exchange>()
  for at, trip in book.trips {
    invariant counts_each_once(exchanges, book.trips[..at], [], as_of)

    if trip.other_carrier() is some(carrier) and trip.is_back_by(as_of) {
      exchanges.get_or_insert(carrier, Exchange {}).returned_by_other += 1
    }
  }

  for at, trip in book.carried {
    invariant counts_each_once(exchanges, book.trips, book.carried[..at], as_of)

    if trip.is_back_by(as_of) {
      exchanges.get_or_insert(trip.account, Exchange {}).returned_for_other += 1
    }
  }

  exchanges
}

spec fn counts_each_once(
  exchanges: Map<AccountId, Exchange>,
  trips: [Trip],
  carried: [Trip],
  as_of: Day,
) -> Bool {
  every other: AccountId {
    exchange_with(exchanges, other).returned_by_other
        == trips.count(trip => trip.account != other and was_returned_by(trip, other, as_of))
      and exchange_with(exchanges, other).returned_for_other
        == carried.count(trip => trip.account == other and trip.is_back_by(as_of))
  }
}

spec fn exchange_with(exchanges: Map<AccountId, Exchange>, other: AccountId) -> Exchange {
  exchanges.get(other) else Exchange {}
}

spec fn was_returned_by(trip: Trip, carrier: AccountId, as_of: Day) -> Bool {
  trip.back is some(:scanned(day, via)) and via == carrier and day <= as_of
}

pub proof fn a_keg_returned_elsewhere_shows_once_on_both_accounts(
  kegs: [Keg],
  account_count: Size,
  owner: AccountId,
  carrier: AccountId,
  as_of: Day,
) {
  require 0 <= Int(owner) < account_count, 0 <= Int(carrier) < account_count, owner != carrier

  spec every_trip = books.all_trips(kegs)
  spec strays =
    every_trip.count(trip => trip.account == owner and was_returned_by(trip, carrier, as_of))
  claim if books.by_account(kegs, account_count) returns all_books
      and exchanges_in(all_books[Int(owner)], as_of) returns of_owner
      and exchanges_in(all_books[Int(carrier)], as_of) returns of_carrier {
    exchange_with(of_owner, carrier).returned_by_other == strays
      and exchange_with(of_carrier, owner).returned_for_other == strays
  }

  prove strays == every_trip
    .filter(trip => Int(trip.account) == Int(owner))
    .count(trip => trip.account != carrier and was_returned_by(trip, carrier, as_of))
  prove strays == every_trip
    .filter(trip => books.is_carried_for_another(trip, Int(carrier)))
    .count(trip => trip.account == owner and trip.is_back_by(as_of))
}
