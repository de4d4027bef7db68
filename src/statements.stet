// Compares a distributor's statement with the brewery's books.
//
// The books date everything by its scan at the brewery. The distributor gets a keg later than that
// and parts with it sooner, so each keg may fall on either side of the end of a period.
part movements, stretches, ranges, fairness, proofs/period_flows, proofs/more_statements

import ./batches {
  Batch, kegs_overlapping, kegs_where, kegs_within, overlapping, spans_overlapping, spans_within,
  within,
}
import ./books { Book }
import ./causes { Allowance, Allowances, BlameOrder, Explanation }
import ./days { Day, Span }
import ./trips { Return, Trip, UnmatchedReturn }

// `held` is as of the end of the period's last day.
pub data Statement { period: Span, received: Size, returned: Size, held: Size }

// Adds up each run of two or more statements that follow one another with no gap. Timing cancels
// out inside a run, so its total catches a keg that was counted in two periods, or in neither.
pub fn run_totals(in_order: [Statement]) -> List<Statement> {
  // Each total is the sum of one whole run, and no run is left without its total.
  claim are_all_totals(result, in_order)
  claim has_every_run(result, in_order, in_order.size)

  var totals = List<Statement>(), start = 0
  for at in 0..in_order.size {
    invariant 0 <= start <= at and not follows_on(in_order, start)
    invariant every inner in start + 1..at + 1 { follows_on(in_order, inner) }

    if continues_run(in_order, at + 1) { continue }
    if start < at { totals.push(total_of(in_order, start, at)) }
    start = at + 1
  }

  totals
}

fn total_of(in_order: [Statement], first: Int, last: Int) -> Statement {
  claim if first <= last { is_total_of(result, in_order, first, last) }

  stretch = in_order[first..last + 1]
  Statement {
    period: Span { first: in_order[first].period.first, last: in_order[last].period.last },
    received: stretch.sum(one => one.received),
    returned: stretch.sum(one => one.returned),
    held: in_order[last].held,
  }
}

spec fn are_all_totals(totals: [Statement], filed: [Statement]) -> Bool {
  every total in totals {
    any last in 0..filed.size {
      any first in 0..last {
        is_whole_run(filed, first, last) and is_total_of(total, filed, first, last)
      }
    }
  }
}

spec fn has_every_run(totals: [Statement], filed: [Statement], end: Int) -> Bool {
  every last in 0..end {
    every first in 0..last {
      if is_whole_run(filed, first, last) {
        any total in totals { is_total_of(total, filed, first, last) }
      }
    }
  }
}

spec fn is_whole_run(filed: [Statement], first: Int, last: Int) -> Bool {
  not follows_on(filed, first)
    and not follows_on(filed, last + 1)
    and every inner in first + 1..last + 1 { follows_on(filed, inner) }
}

// Whether the statement at this position starts the day after the one before it ends.
spec fn follows_on(filed: [Statement], at: Int) -> Bool {
  0 < at < filed.size and filed[at].period.first == filed[at - 1].period.last + 1
}

spec fn is_total_of(total: Statement, filed: [Statement], first: Int, last: Int) -> Bool {
  0 <= first <= last < filed.size
    and total.period.first == filed[first].period.first
    and total.period.last == filed[last].period.last
    and total.received == filed[first..last + 1].sum(one => one.received)
    and total.returned == filed[first..last + 1].sum(one => one.returned)
    and total.held == filed[last].held
}

// The end of the first statement that holds fewer kegs than its own counts leave it with. That
// suggests that the distributor has stopped counting some, and will leave them out from then on.
fn first_shortfall(in_order: [Statement]) -> Day? {
  for at, statement in in_order {
    opening = if continues_run(in_order, at) { in_order[at - 1].held } else { 0 }
    if statement.held < opening + statement.received - statement.returned {
      return statement.period.last
    }
  }

  none
}

fn continues_run(in_order: [Statement], at: Int) -> Bool {
  0 < at < in_order.size and in_order[at - 1].period.last + 1 == in_order[at].period.first
}

// In days: the longest journey to or from a distributor, and how long a keg may go unseen.
pub data Limits { transit: Size, lost_after: Int }

pub data Count { stated: Size, booked: Size, explanation: Explanation }

pub fn Count.difference(self) -> Int { @stated - @booked }

pub data Comparison { period: Span, received: Count, returned: Count, held: Count }

pub fn Comparison.is_explained(self) -> Bool {
  [@received, @returned, @held].all(count => count.explanation.unexplained == 0)
}

pub spec fn are_all_explained(comparisons: [Comparison]) -> Bool {
  every compared in comparisons { has_nothing_unexplained(compared) }
}

pub spec fn has_nothing_unexplained(compared: Comparison) -> Bool {
  compared.received.explanation.unexplained == 0
    and compared.returned.explanation.unexplained == 0
    and compared.held.explanation.unexplained == 0
}

// An account's book, arranged so that comparing a total doesn't go through its trips again.
pub type IndexedBook {
  pub readonly book: read Book,
  pub readonly limits: Limits,
  arrivals: Movements,
  departures: Movements,
  held_on: Map<Day, BookedCount>,  // a cache, for the last day of each statement
  shortfall: Day?,
}
  claim every period: Span {
    @arrivals.expected(period) == expected_received(@book, period, @limits)
  }
  claim every period: Span {
    @departures.expected(period) == expected_returned(@book, period, @limits)
  }
  claim every day, count in @held_on { is_count_of(count, expected_held(@book, day, @limits)) }

pub fn IndexedBook.new(book: Book, limits: Limits, in_order: [Statement]) -> IndexedBook {
  claim result.book == book and result.limits == limits

  IndexedBook {
    book,
    limits,
    arrivals: arrivals_in(book, limits),
    departures: departures_in(book, limits),
    held_on: Map.of(in_order, one => (one.period.last, count_held(book, one.period.last, limits))),
    shortfall: first_shortfall(in_order),
  }
}

pub fn IndexedBook.compare(self, statement: Statement) -> Comparison {
  claim every count in [result.received, result.returned, result.held] {
    count.booked + count.explanation.shares.sum() + count.explanation.unexplained == count.stated
  }

  // No cause is blamed for more kegs than the scans allow, and nothing within them is unexplained.
  claim is_comparison_of(result, statement, @book, @limits)

  period = statement.period
  has_fallen_short = @shortfall is some(day) and day <= period.last
  order: BlameOrder = if has_fallen_short { :long_absence_first } else { :timing_first }
  held = @held_on.get(period.last) else count_held(@book, period.last, @limits)
  Comparison {
    period,
    received: @arrivals.count_in(period).against(statement.received, order),
    returned: @departures.count_in(period).against(statement.returned, order),
    held: held.against(statement.held, order),
  }
}

// One count in the books, and the ways in which the distributor's could fairly differ from it.
data BookedCount { booked: Size = 0, allowances: Allowances = Allowances {} }

fn BookedCount.against(self, stated: Size, order: BlameOrder) -> Count {
  claim every expected: Expected {
    if is_count_of(self, expected) { is_judged_by(result, stated, expected) }
  }

  explanation = causes.explain(stated - @booked, @allowances, order)
  Count { stated, booked: @booked, explanation }
}

// A running balance is thrown out for good by a keg that goes home through someone else: the
// account that got it stays one too high, and the carrier one too low. A stocktake differs only
// while the keg is with the carrier.
fn count_held(book: Book, day: Day, limits: Limits) -> BookedCount {
  claim is_count_of(result, expected_held(book, day, limits))

  var count = BookedCount {}
  for at, trip in book.trips {
    invariant is_held_so_far(count, Book { trips: book.trips[..at] }, day, limits)

    if trip.shipped > day { continue }
    if trip.is_back_by(day) {
      if trip.other_carrier() is not none { count.allowances.of(:credited_elsewhere).likely += 1 }
      continue
    }

    count.booked += 1
    if reason_not_held(trip, day, limits) is some(cause) {
      count.allowances.of(cause).maybe_fewer += 1
    }
  }

  for at, trip in book.carried {
    invariant is_held_so_far(
      count,
      Book { trips: book.trips, carried: book.carried[..at] },
      day,
      limits,
    )

    edit elsewhere = count.allowances.of(:credited_elsewhere)
    if trip.is_back_by(day) {
      elsewhere.likely -= 1
    } else if trip.shipped <= day {
      elsewhere.maybe_more += 1
      if carried_departure(trip, limits).has(day) { elsewhere.maybe_fewer += 1 }
    }
  }

  count.allowances.of(:unscanned_shipment).maybe_more =
    book.unmatched.count(unmatched => time_away(unmatched).first <= day < unmatched.day)

  count
}

// Why a distributor might not count a keg that the books have in its hands at the end of the day.
// Each keg gets one reason. So once a later scan infers a long-absent keg's return, the keg counts
// as timing, even after a statement has fallen short.
fn reason_not_held(trip: Trip, day: Day, limits: Limits) -> causes.Cause? {
  went_astray = trip.other_carrier() is not none
  may_have_left = trip.back is some(back) and departure(trip.shipped, back, limits).has(day)
  if day < arrival(trip, limits).last or (may_have_left and not went_astray) { return :timing }
  if day - trip.shipped >= trip.days_until_missing(limits.lost_after) { return :long_absent }
  if went_astray { :credited_elsewhere } else { none }
}

// The days on which the keg may have reached the distributor.
fn arrival(trip: Trip, limits: Limits) -> Span {
  end_of_trip = trip.back?.booked() else days.last_day
  Span { first: trip.shipped, last: min(trip.shipped + limits.transit, end_of_trip) }
}

// The days on which the keg may have been sent home.
fn departure(shipped: Day, back: Return, limits: Limits) -> Span {
  match back {
    :scanned(day, _) => journey_home(Span { first: shipped, last: day }, limits)
    :inferred(possible) => possible
  }
}

fn carried_departure(trip: Trip, limits: Limits) -> Span {
  departure(trip.shipped, trip.back else panic("a keg that was carried is back"), limits)
}

fn journey_home(away: Span, limits: Limits) -> Span {
  Span { first: max(away.last - limits.transit, away.first), last: away.last }
}

fn time_away(unmatched: UnmatchedReturn) -> Span {
  Span { first: unmatched.last_seen else days.first_day, last: unmatched.day }
}
