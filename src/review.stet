// Gathers what's found about one account: its statements, its deposits and the kegs behind them.
import ./accounts { AccountId }
import ./books { Book }
import ./days { Day, Span }
import ./deposits { Settlement, Terms }
import ./statements { Comparison, Limits, Statement }
import ./trips { Trip }

pub data Review {
  account: AccountId,
  comparisons: List<Comparison>,
  run_totals: List<Comparison>,
  gaps: List<Span>,
  exchanges: Map<AccountId, Exchange>,
  lost: List<(Text, Trip)>,
  settlement: Settlement,
}

// The kegs that this account and another have brought back for each other.
pub data Exchange { returned_by_other: Size = 0, returned_for_other: Size = 0 }

pub fn Review.is_explained(self) -> Bool {
  (@comparisons + @run_totals).all(compared => compared.is_explained())
}

// `filed` is in the order of its periods. Those that end after the settlement are left out.
pub fn Review.new(
  account: AccountId,
  book: Book,
  filed: [Statement],
  terms: Terms,
  transit: Size,
) -> Review {
  proved require books.lists_its_unseen_kegs(book)

  // The kegs that are listed as lost are exactly the ones that are charged as lost.
  claim if succeeds {
    result.lost.size == result.settlement.lost.kegs
      and result.lost.map(((_, trip)) => trip)
        == book.shipments.filter(trip => deposits.standing(trip, terms) is :lost)
      and every listed in result.lost { book.never_seen_again.has(listed) }
  }

  claim if succeeds {
    result.account == account and result.settlement == deposits.settle(book.shipments, terms)
  }

  claim if book.shipments.size * terms.deposit.units <= Int.max_value() { succeeds }

  proof serials_do_not_affect_losses(book.never_seen_again, terms)
  proof only_unseen_kegs_are_lost(book.shipments, terms)

  due = filed.filter(statement => statement.period.last <= terms.as_of)
  limits = Limits { transit, long_absence: terms.lost_after }
  Review {
    account,
    comparisons: due.map(statement => statements.compare(statement, book, limits)),
    run_totals: statements.run_totals(due).map(total => statements.compare(total, book, limits)),
    gaps: gaps_in(due, terms.as_of),
    exchanges: exchanges_in(book, terms.as_of),
    lost: book.never_seen_again.filter(((_, trip)) => deposits.standing(trip, terms) is :lost),
    settlement: deposits.settle(book.shipments, terms),
  }
}

proof fn serials_do_not_affect_losses(listed: [(Text, Trip)], terms: Terms) {
  claim listed
      .filter(((_, trip)) => deposits.standing(trip, terms) is :lost)
      .map(((_, trip)) => trip)
    == listed.map(((_, trip)) => trip).filter(trip => deposits.standing(trip, terms) is :lost)
}

proof fn only_unseen_kegs_are_lost(shipments: [Trip], terms: Terms) {
  claim shipments
      .filter(trip => trip.back is none)
      .filter(trip => deposits.standing(trip, terms) is :lost)
    == shipments.filter(trip => deposits.standing(trip, terms) is :lost)
}

// The days that no statement covers, from the first statement to the settlement.
fn gaps_in(due: [Statement], as_of: Day) -> List<Span> {
  var gaps = List<Span>()
  for at, statement in due {
    first = statement.period.last + 1
    last = if due.get(at + 1) is some(next) { next.period.first - 1 } else { as_of }
    if first <= last { gaps.push(Span { first, last }) }
  }

  gaps
}

fn exchanges_in(book: Book, as_of: Day) -> Map<AccountId, Exchange> {
  var exchanges = Map<AccountId, Exchange>()
  for trip in book.shipments {
    if trip.other_carrier() is some(carrier) and trip.is_back_by(as_of) {
      exchanges.get_or_insert(carrier, Exchange {}).returned_by_other += 1
    }
  }

  for trip in book.carried {
    if trip.is_back_by(as_of) {
      exchanges.get_or_insert(trip.account, Exchange {}).returned_for_other += 1
    }
  }

  exchanges
}
