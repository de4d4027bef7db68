// Proves that a distributor that counts truthfully has nothing unexplained. It starts from the days
// on which the kegs really moved, and not from the causes or their ranges.
part of statements

// What really happened on a trip. The account has the keg from `arrived`, and whoever brings it
// back has it from `handed_over` until `left`.
pub spec data Outing { trip: Trip, arrived: Int, handed_over: Int, left: Int, is_written_off: Bool }

// A return with no shipment may be an empty keg that was scanned again in the yard.
pub spec data UnscannedOuting { back: UnmatchedReturn, is_real: Bool, arrived: Int, left: Int }

// What really happened to each keg in one account's book.
pub spec data Truth { sent: List<Outing>, carried: List<Outing>, unscanned: List<UnscannedOuting> }

pub proof fn a_truthful_statement_has_nothing_unexplained(
  statement: Statement,
  book: Book,
  limits: Limits,
  truth: Truth,
) {
  require is_truth_behind(book, limits, truth)
  require is_truthful(statement, truth, limits)

  claim if IndexedBook(book, limits, [statement]).compare(statement) returns compared {
    compared.is_explained()
  }

  claim every compared: Comparison {
    if is_comparison_of(compared, statement, book, limits) { has_nothing_unexplained(compared) }
  }

  true_received_is_in_reach(book, statement.period, limits, truth)
  true_returned_is_in_reach(book, statement.period, limits, truth)
  a_running_balance_is_in_reach(book, statement.period.last, limits, truth)
  a_stocktake_is_in_reach(book, statement.period.last, limits, truth)
}

pub proof fn truthful_statements_have_truthful_totals(
  filed: [Statement],
  truth: Truth,
  limits: Limits,
) {
  require every statement in filed { is_truthful(statement, truth, limits) }
  claim every total: Statement {
    if is_total_of_a_stretch(total, filed) { is_truthful(total, truth, limits) }
  }

  prove every last in 0..filed.size {
    every first in 0..last + 1 {
      if is_stretch(filed, first, last) { adds_up_to_the_truth(filed, first, last, truth) }
    }
  } by {
    a_truthful_run_adds_up(filed, first, last, truth, limits)
  }
}

pub spec fn is_truthful(statement: Statement, truth: Truth, limits: Limits) -> Bool {
  Statement { period, received, returned, held } = statement
  received == true_received(truth, period.first, period.last)
    and returned == true_returned(truth, period.first, period.last)
    and (held == max(running_balance(truth, period.last), 0)
      or held == stocktake(truth, period.last, limits))
}

pub spec fn is_truth_behind(book: Book, limits: Limits, truth: Truth) -> Bool {
  book.trips == truth.sent.map(outing => outing.trip)
    and book.carried == truth.carried.map(outing => outing.trip)
    and book.unmatched == truth.unscanned.map(outing => outing.back)
    and (every outing in truth.sent { fits_its_trip(outing, limits) })
    and (every outing in truth.carried { fits_its_trip(outing, limits) })
    and every outing in truth.unscanned { fits_its_return(outing, limits) }
}

spec fn fits_its_trip(outing: Outing, limits: Limits) -> Bool {
  Outing { trip, arrived, handed_over, left, .. } = outing
  trip.shipped <= arrived <= min(trip.shipped + limits.transit, days.last_day)
    and arrived <= handed_over <= left
    and match trip.back {
      none => left > days.last_day  // A keg that was sent home has been scanned since.
      some(:scanned(home, _)) => home - limits.transit <= left <= home
      some(:inferred(possible)) => possible.first <= left <= possible.last
    }
}

spec fn fits_its_return(outing: UnscannedOuting, limits: Limits) -> Bool {
  UnscannedOuting { back, arrived, left, .. } = outing
  (if back.last_seen is some(seen) { seen <= arrived })
    and arrived <= left
    and back.day - limits.transit <= left <= back.day
}

spec fn true_received(truth: Truth, first: Int, last: Int) -> Int {
  truth.sent.count(outing => first <= outing.arrived <= last)
    + truth.unscanned.count(outing => outing.is_real and first <= outing.arrived <= last)
}

spec fn true_returned(truth: Truth, first: Int, last: Int) -> Int {
  truth.sent.count(outing => not went_astray(outing.trip) and first <= outing.left <= last)
    + truth.carried.count(outing => first <= outing.left <= last)
    + truth.unscanned.count(outing => outing.is_real and first <= outing.left <= last)
}

spec fn running_balance(truth: Truth, day: Int) -> Int {
  truth.sent.count(
    outing => outing.arrived <= day and (day < outing.left or went_astray(outing.trip))
  )
    - truth.carried.count(outing => outing.left <= day)
    + unscanned_in_stock(truth, day)
}

spec fn stocktake(truth: Truth, day: Int, limits: Limits) -> Int {
  truth.sent.count(outing => is_in_stock(outing, day, limits))
    + truth.carried.count(outing => outing.handed_over <= day < outing.left)
    + unscanned_in_stock(truth, day)
}

// A stocktake may give up on a keg once it's long absent, or has been reported lost.
spec fn is_in_stock(outing: Outing, day: Int, limits: Limits) -> Bool {
  gone = if went_astray(outing.trip) { outing.handed_over } else { outing.left }
  outing.arrived <= day < gone
    and not (outing.is_written_off and is_long_absent(outing.trip, day, limits))
}

spec fn unscanned_in_stock(truth: Truth, day: Int) -> Int {
  truth.unscanned.count(outing => outing.is_real and outing.arrived <= day < outing.left)
}

// These bound a true count one list at a time: the account's own kegs, those that it carried for
// others, and those with no shipment.
proof fn true_received_is_in_reach(book: Book, period: Span, limits: Limits, truth: Truth) {
  require is_truth_behind(book, limits, truth)
  claim is_within(
    true_received(truth, period.first, period.last),
    reach(expected_received(book, period, limits)),
  )
}

proof fn true_returned_is_in_reach(book: Book, period: Span, limits: Limits, truth: Truth) {
  require is_truth_behind(book, limits, truth)
  claim is_within(
    true_returned(truth, period.first, period.last),
    reach(expected_returned(book, period, limits)),
  )

  spec expected = expected_returned(book, period, limits)
  spec strayed = book.trips.count(trip => went_astray(trip) and came_back_in(trip, period))
  spec own = truth.sent.count(
    outing => not went_astray(outing.trip) and period.first <= outing.left <= period.last
  )
  prove is_within(own + strayed - expected.booked, expected.timing)
  prove is_within(
    truth.carried.count(outing => period.first <= outing.left <= period.last) - strayed,
    expected.elsewhere,
  )
  prove is_within(
    truth.unscanned.count(outing => outing.is_real and period.first <= outing.left <= period.last),
    expected.unscanned,
  )
}

proof fn a_running_balance_is_in_reach(book: Book, day: Day, limits: Limits, truth: Truth) {
  require is_truth_behind(book, limits, truth)
  claim is_within(running_balance(truth, day), reach(expected_held(book, day, limits)))

  spec expected = expected_held(book, day, limits)
  spec strayed =
    book.trips.count(trip => trip.shipped <= day and went_astray(trip) and is_back(trip, day))
  spec own = truth.sent.count(
    outing => outing.arrived <= day and (day < outing.left or went_astray(outing.trip))
  )
  spec sent_home =
    book.carried.count(trip => is_out(trip, day) and may_be_homebound(trip, day, limits))
  prove is_within(own - strayed - expected.booked, expected.timing)
  prove 0
    <= truth.carried.count(outing => outing.left <= day)
      - book.carried.count(trip => is_back(trip, day))
    <= sent_home
  prove is_within(unscanned_in_stock(truth, day), expected.unscanned)
}

proof fn a_stocktake_is_in_reach(book: Book, day: Day, limits: Limits, truth: Truth) {
  require is_truth_behind(book, limits, truth)
  claim is_within(stocktake(truth, day, limits), reach(expected_held(book, day, limits)))

  spec expected = expected_held(book, day, limits)
  spec handed_on = book.trips.count(
    trip => is_in_the_trade(trip, day, limits)
      and not is_long_absent(trip, day, limits)
      and went_astray(trip)
  )
  spec own = truth.sent.count(outing => is_in_stock(outing, day, limits))
  prove expected.timing.least + expected.long_absent.least - handed_on <= own - expected.booked <= 0
  prove truth.carried.count(outing => outing.handed_over <= day < outing.left)
    <= book.carried.count(trip => is_out(trip, day))
}

spec fn adds_up_to_the_truth(filed: [Statement], first: Int, last: Int, truth: Truth) -> Bool {
  if not (0 <= first <= last < filed.size) { return false }
  (from, to) = (filed[first].period.first, filed[last].period.last)
  from <= to
    and filed[first..last + 1].sum(one => one.received) == true_received(truth, from, to)
    and filed[first..last + 1].sum(one => one.returned) == true_returned(truth, from, to)
}

proof fn a_truthful_run_adds_up(
  filed: [Statement],
  first: Int,
  last: Int,
  truth: Truth,
  limits: Limits,
) {
  require 0 <= first <= last < filed.size
  require every statement in filed { is_truthful(statement, truth, limits) }
  require every inner in first + 1..last + 1 { follows_on(filed, inner) }
  claim adds_up_to_the_truth(filed, first, last, truth)
  decreases last - first

  if first < last {
    a_truthful_run_adds_up(filed, first, last - 1, truth, limits)
    adjoining_periods_add_up(
      truth,
      filed[first].period.first,
      filed[last - 1].period.last,
      filed[last].period.last,
    )
  }
}

proof fn adjoining_periods_add_up(truth: Truth, from: Int, middle: Int, to: Int) {
  require from <= middle < to
  claim true_received(truth, from, to)
    == true_received(truth, from, middle) + true_received(truth, middle + 1, to)
  claim true_returned(truth, from, to)
    == true_returned(truth, from, middle) + true_returned(truth, middle + 1, to)
}
