// Works out one account's bill for a period, which runs from `from` to the day of settlement.
part proofs/bill_sums

import ./accounts { AccountId }
import ./days { Day, first_day }
import ./deposits { Terms }
import ./charges { Kind, cost, entered, is_entered, net }
import ./money { AmountTooLarge, Cents, Line, Money, Tally }
import ./trips { KegId, Trip }

// The brewery's ledger, with each account's rows.
pub type Ledger = Map<AccountId, List<Posting>>
pub data Posting { day: Day, kind: PostingKind, amount: Money }
pub type PostingKind = bill | payment

pub data Bill {
  charged: Line,
  released: Line,
  fees: Line,
  correction: Money,
  amount: Money,
  brought_forward: Money,
  paid: Money,
  due: Money,
}

// The ledger has a bill for some of the period's days, which another bill would charge again.
pub data AlreadyBilled { day: Day }

pub fn for_period(trips: [Trip], postings: [Posting], from: Day, terms: Terms) -> Bill {
  require from <= terms.as_of

  spec to = terms.as_of
  spec billed_before = ledger_sum(:bill, postings, first_day, from - 1)
  claim if succeeds {
    is_line_of(result.charged, :deposit, trips, from, terms)
      and is_line_of(result.released, :release, trips, from, terms)
      and is_line_of(result.fees, :fee, trips, from, terms)
  }

  claim if succeeds {
    result.correction.units == net_sum(trips, first_day, from - 1, terms) - billed_before
      and result.amount.units == net_sum(trips, from, to, terms) + result.correction.units
      and result.amount.units
        == result.charged.amount.units
          - result.released.amount.units
          + result.fees.amount.units
          + result.correction.units
  }

  claim if succeeds {
    result.brought_forward.units
        == billed_before - ledger_sum(:payment, postings, first_day, from - 1)
      and result.paid.units == ledger_sum(:payment, postings, from, to)
      and result.due.units == result.brought_forward.units + result.amount.units - result.paid.units
  }

  // Whatever was billed before, nobody ends up billed or owing for more or less than their trips.
  spec total_cost = trips.sum(trip => cost(trip, terms))
  claim if succeeds {
    billed_before + result.amount.units == total_cost
      and result.due.units == total_cost - ledger_sum(:payment, postings, first_day, to)
  }

  spec is_billable = deposits.all_have_rates(trips, terms)
    and not postings.any(posting => posting.kind is :bill and from <= posting.day < to)
  claim if is_billable { succeeds or fails AmountTooLarge } else { fails }
  claim if is_billable and turnover(trips, postings, terms) <= Int.max_value() { succeeds }

  proof sums_are_within_the_turnover(trips, postings, from, terms)
  proof net_sums(trips, from, terms)
  proof net_by_kind(trips, first_day, from - 1, terms)

  inside = postings.filter(posting => posting.kind is :bill and from <= posting.day < terms.as_of)
  if inside.min_by(posting => posting.day) is some(clash) { fail AlreadyBilled { day: clash.day } }

  charged = totals_of(:deposit, trips, from, terms)
  released = totals_of(:release, trips, from, terms)
  fees = totals_of(:fee, trips, from, terms)

  billed = posted(:bill, postings, first_day, from - 1)
  correction = charged.earlier - released.earlier + fees.earlier - billed
  amount = charged.period.cents - released.period.cents + fees.period.cents + correction
  brought_forward = billed - posted(:payment, postings, first_day, from - 1)
  paid = posted(:payment, postings, from, terms.as_of)
  Bill {
    charged: charged.period.line(),
    released: released.period.line(),
    fees: fees.period.line(),
    correction: money.from_cents(correction),
    amount: money.from_cents(amount),
    brought_forward: money.from_cents(brought_forward),
    paid: money.from_cents(paid),
    due: money.from_cents(brought_forward + amount - paid),
  }
}

// The entries of one kind, before the period and in it.
data Totals { earlier: Cents = 0, period: Tally = Tally {} }

fn totals_of(kind: Kind, trips: [Trip], from: Day, terms: Terms) -> Totals {
  require from <= terms.as_of
  claim if succeeds { are_totals_of(result, kind, trips, from, terms) }
  claim if deposits.all_have_rates(trips, terms) { succeeds } else if kind is :deposit { fails }

  var totals = Totals {}
  for at, trip in trips {
    invariant are_totals_of(totals, kind, trips[..at], from, terms)
    invariant if kind is :deposit { deposits.all_have_rates(trips[..at], terms) }

    day = kind.day_for(trip, terms) else continue
    price = kind.price_at(deposits.rate_of(trip, terms))
    if day < from { totals.earlier += price.units } else { totals.period.add(price) }
  }

  totals
}

fn posted(kind: PostingKind, postings: [Posting], first: Int, last: Int) -> Cents {
  claim result == ledger_sum(kind, postings, first, last)

  var cents: Cents = 0
  for posting in postings {
    if posting.kind == kind and first <= posting.day <= last { cents += posting.amount.units }
  }

  cents
}

// One row of a bill's detail. A release's amount is negative.
pub data Entry { day: Day, keg: KegId, kind: Kind, shipped: Day, amount: Money }

// The period's entries by day. Within a day, they keep the order of the trips.
pub fn entries(trips: [Trip], from: Day, terms: Terms) -> List<Entry> {
  // With the correction, they add up to the bill.
  claim if succeeds { lists_the_period(result, trips, from, terms) }

  var listed = List<Entry>()
  for at, trip in trips {
    invariant lists_the_period(listed, trips[..at], from, terms)

    for kind in Kind.all {
      day = kind.day_for(trip, terms) else continue
      if day < from { continue }
      price: Money = kind.price_at(deposits.rate_of(trip, terms))
      amount = if kind is :release { -price } else { price }
      listed.push(Entry { day, keg: trip.keg, kind, shipped: trip.shipped, amount })
    }
  }

  listed.sort_by_int(entry => entry.day)
  listed
}
