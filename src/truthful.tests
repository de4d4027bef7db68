// Makes up what really happened to some kegs, and from that both the brewery's patchy scans and
// each distributor's truthful statements. The program sees only those, and has to agree with the
// truth.
import ./accounts { AccountId }
import ./books
import ./days { Span }
import ./deposits { Terms }
import ./fixtures { any_keg }
import ./fleet { Keg }
import ./review { Review }
import ./statements { IndexedBook, Limits, Statement }
import ./trips { Event, Record }

const limits = Limits { transit: 3, lost_after: 20 }
pub const party_count = 3

pub type Party = Int where 0 <= it < party_count
pub type Journey = Int where 0 <= it <= 3
pub type Stay = Int where 0 <= it <= 30

// An outing has one mishap at most. With two, the scans may not show who had the keg.
pub type Mishap =
  | no_mishap
  | scanned_twice
  | shipment_missed
  | return_missed
  | return_and_refill_missed
  | handed_to(Party)
  | never_returned(is_reported: Bool)  // It's reported lost as its stay ends.

pub data Plan { to: Party, journey_out: Journey, stay: Stay, journey_home: Journey, mishap: Mishap }

// What really happened. `to` has the keg from `arrived`, and `via` from `handed_over` until `left`.
pub data Outing {
  to: Party,
  via: Party,
  shipped: Int,
  arrived: Int,
  handed_over: Int,
  left: Int,
  home: Int,
  mishap: Mishap,
}

pub fn outings_of(plans: [Plan]) -> List<Outing> {
  var outings = List<Outing>(), shipped = 0
  for plan in plans {
    arrived = shipped + plan.journey_out
    handed_over = arrived + plan.stay / 2
    left = arrived + plan.stay
    home = left + plan.journey_home
    via = if plan.mishap is :handed_to(other) { other } else { plan.to }
    outings.push(Outing {
      to: plan.to,
      via,
      shipped,
      arrived,
      handed_over,
      left,
      home,
      mishap: plan.mishap,
    })

    if plan.mishap is :never_returned(_) { break }
    shipped = home + 2
  }

  outings
}

pub fn records_of(outings: [Outing]) -> List<Record> {
  var events = List<(Int, Event)>()
  for at, outing in outings {
    out = (outing.shipped, Event.shipped(AccountId(outing.to)))
    back = (outing.home, Event.returned(AccountId(outing.via)))
    refill = (outing.home + 1, Event.filled)
    is_shipped_again = outings.get(at + 1) is some(next) and next.mishap is not :shipment_missed
    events.append(match outing.mishap {
      :no_mishap | :handed_to(_) => [out, back, refill]
      :scanned_twice => [out, out, back, back, refill, refill]
      :shipment_missed => [back, refill]
      :return_and_refill_missed if is_shipped_again => [out]
      :return_missed | :return_and_refill_missed => [out, refill]
      :never_returned(false) => [out]
      :never_returned(true) => [out, (outing.left, Event.reported_lost)]
    })
  }

  events.map(((day, event)) => Record { day, ms: 0, event })
}

pub type Method = running_balance | stocktake

pub fn truthful_statement(
  outings: [Outing],
  party: Party,
  period: Span,
  method: Method,
) -> Statement {
  arrivals = outings.filter(outing => outing.to == party).map(outing => outing.arrived)
  departures = outings
    .filter(outing => outing.via == party and outing.mishap is not :never_returned(_))
    .map(outing => outing.left)
  balance = arrivals.count(day => day <= period.last) - departures.count(day => day <= period.last)
  Statement {
    period,
    received: arrivals.count(day => period.first <= day <= period.last),
    returned: departures.count(day => period.first <= day <= period.last),
    held: match method {
      :running_balance => max(balance, 0)
      :stocktake => outings.count(outing => holder(outing, period.last) == party)
    },
  }
}

// A stocktake gives up on a missing keg once it's long absent, or has been reported.
fn day_given_up(outing: Outing) -> Int {
  overdue = outing.shipped + limits.lost_after
  if outing.mishap is :never_returned(true) { min(outing.left, overdue) } else { overdue }
}

fn holder(outing: Outing, day: Int) -> Party? {
  if day < outing.arrived { return none }
  if outing.mishap is :never_returned(_) {
    return if day < day_given_up(outing) { outing.to } else { none }
  }

  if day < outing.handed_over { outing.to } else if day < outing.left { outing.via } else { none }
}

pub fn books_of(fleet: [List<Plan>]) -> List<books.Book> {
  kegs = fleet.map(plans => Keg {
    serial: "K",
    history: trips.reconstruct(any_keg, records_of(outings_of(plans))),
  })

  books.by_account(kegs, party_count)
}

test "a truthful statement has nothing unexplained" (fleet: List<List<Plan>>, method: Method) {
  outings = fleet.flat_map(plans => outings_of(plans))
  for party, book in books_of(fleet) {
    for first in 0..100 by 5 {
      statement = truthful_statement(outings, party, Span { first, last: first + 4 }, method)
      expect IndexedBook(book, limits, [statement]).compare(statement).is_explained()
    }
  }
}

// A period's length in days, and whether the distributor sent its statement.
pub type Length = Int where 1 <= it <= 30
pub data Filing { length: Length, is_missing: Bool }

pub fn periods_of(filings: [Filing]) -> List<Span> {
  var periods = List<Span>(), first = 0
  for filing in filings {
    if not filing.is_missing {
      periods.push(Span { first, last: first + filing.length - 1 })
    }

    first += filing.length
  }

  periods
}

test "truthful statements have nothing unexplained when they're added together" (
  fleet: List<List<Plan>>,
  drawn: List<Filing>,
  method: Method,
) {
  week = Filing { length: 7, is_missing: false }
  periods = periods_of(drawn + [week, week])  // There's always a run to add up.
  outings = fleet.flat_map(plans => outings_of(plans))
  terms = Terms { rates: :flat(1), lost_after: limits.lost_after, as_of: days.last_day }
  for party, book in books_of(fleet) {
    filed = periods.map(period => truthful_statement(outings, party, period, method))
    found = Review(AccountId(party), book, filed, terms, limits.transit)
    expect found.is_explained() and not found.totals.is_empty()
    for total in statements.run_totals(filed) {
      expect total == truthful_statement(outings, party, total.period, method)
    }
  }
}

// Each statement may pass by itself, since the extra keg can hide in its timing.
test "a keg that's counted twice is caught once the trade has come to rest" (
  fleet: List<List<Plan>>,
  split: Length,
) {
  periods = [Span { first: 0, last: split }, Span { first: split + 1, last: days.last_day }]
  outings = fleet.flat_map(plans => outings_of(plans))
  terms = Terms { rates: :flat(1), lost_after: limits.lost_after, as_of: days.last_day }
  for party, book in books_of(fleet) {
    for padded in 0..2 {
      var filed = periods.map(period => truthful_statement(outings, party, period, :stocktake))
      filed[padded].received += 1
      filed[padded].returned += 1
      total = Review(AccountId(party), book, filed, terms, limits.transit).totals[0]
      expect total.received.explanation.unexplained == 1
      expect total.returned.explanation.unexplained == 1
    }
  }
}

test "with perfect scans and no journeys, one keg too many is caught" (drawn: List<List<Plan>>) {
  fleet = drawn.map(plans => plans.map(plan => Plan {
    ..plan,
    journey_out: 0,
    journey_home: 0,
    mishap: :no_mishap,
  }))

  outings = fleet.flat_map(plans => outings_of(plans))
  for party, book in books_of(fleet) {
    for first in 0..100 by 5 {
      var padded = truthful_statement(outings, party, Span { first, last: first + 4 }, :stocktake)
      padded.received += 1
      padded.returned += 1
      padded.held += 1
      compared = IndexedBook(book, Limits { ..limits, transit: 0 }, [padded]).compare(padded)
      for count in [compared.received, compared.returned, compared.held] {
        expect count.explanation.unexplained == 1
      }
    }
  }
}

test "each scanned outing is a trip, whose dates hold the real return" (plans: List<Plan>) {
  outings = outings_of(plans)
  found = trips.reconstruct(any_keg, records_of(outings)).trips
  scanned = outings.filter(outing => outing.mishap is not :shipment_missed)
  expect found.size == scanned.size
  for at, outing in scanned {
    expect found[at].account == AccountId(outing.to) and found[at].shipped == outing.shipped
    expect match found[at].back {
      none => outing.mishap is :never_returned(_)
      some(:scanned(day, via)) => day == outing.home and via == AccountId(outing.via)
      some(:inferred(possible)) => possible.first <= outing.home <= possible.last
    }
  }
}

test "in the end, an account owes only for the kegs that never came back" (
  fleet: List<List<Plan>>,
) {
  outings = fleet.flat_map(plans => outings_of(plans))
  terms = Terms { rates: :flat(1), lost_after: limits.lost_after, as_of: days.last_day }
  for party, book in books_of(fleet) {
    gone = outings.count(outing => outing.to == party and outing.mishap is :never_returned(_))
    settlement = deposits.settle(book.trips, terms)
    expect settlement.lost.kegs == gone and settlement.owed.kegs == gone
  }
}

// The stays are short, so the only kegs that are long absent are those that a stocktake gives up
// on. None is reported while it may still be on its way out, which would be timing.
test "the kegs that a truthful distributor has given up on all show as long absent" (
  drawn: List<List<Plan>>,
  lengths: List<Length>,
) {
  fleet = drawn.map(plans => plans.map(plan => Plan {
    ..plan,
    stay: plan.stay / 3 + if plan.mishap is :never_returned(true) { limits.transit } else { 0 },
    mishap: if plan.mishap is :handed_to(_) | :shipment_missed { :no_mishap } else { plan.mishap },
  }))

  outings = fleet.flat_map(plans => outings_of(plans))
  periods = periods_of(lengths.map(length => Filing { length, is_missing: false }))
  terms = Terms { rates: :flat(1), lost_after: limits.lost_after, as_of: days.last_day }
  for party, book in books_of(fleet) {
    filed = periods.map(period => truthful_statement(outings, party, period, :stocktake))
    gone = outings.filter(outing => outing.to == party and outing.mishap is :never_returned(_))
    found = Review(AccountId(party), book, filed, terms, limits.transit)
    for compared in found.comparisons + found.totals {
      given_up = gone.count(outing => day_given_up(outing) <= compared.period.last)
      expect compared.held.explanation.share(:long_absent) == -given_up
    }
  }
}
