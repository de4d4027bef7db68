// Works out one account's bill for a period, which runs from `from` to the day of settlement.
import ./books { Shipment }
import ./days { Day }
import ./deposits { Terms }
import ./charges { Kind }
import ./money { Cents, Line, Money, Tally }
import ./trips { Trip }

// A row of the brewery's ledger.
pub data Posting { day: Day, kind: PostingKind, amount: Money }
pub type PostingKind = bill | payment

pub data Bill {
  charged: Line,
  released: Line,
  fees: Line,
  correction: Money,
  amount: Money,
  brought_forward: Money,
  paid: Money,
  due: Money,
}

// The ledger has a bill for some of the period's days, which another bill would charge again.
pub data AlreadyBilled { day: Day }

pub fn for_period(shipments: [Trip], postings: [Posting], from: Day, terms: Terms) -> Bill {
  require from <= terms.as_of

  inside = postings.filter(posting => posting.kind is :bill and from <= posting.day < terms.as_of)
  if inside.min_by(posting => posting.day) is some(clash) { fail AlreadyBilled { day: clash.day } }

  charged = totals_of(:deposit, shipments, from, terms)
  released = totals_of(:release, shipments, from, terms)
  fees = totals_of(:fee, shipments, from, terms)

  billed = posted(:bill, postings, day => day < from)
  correction = charged.earlier - released.earlier + fees.earlier - billed
  amount = charged.period.cents - released.period.cents + fees.period.cents + correction
  brought_forward = billed - posted(:payment, postings, day => day < from)
  paid = posted(:payment, postings, day => from <= day <= terms.as_of)
  Bill {
    charged: charged.period.line(),
    released: released.period.line(),
    fees: fees.period.line(),
    correction: money.from_cents(correction),
    amount: money.from_cents(amount),
    brought_forward: money.from_cents(brought_forward),
    paid: money.from_cents(paid),
    due: money.from_cents(brought_forward + amount - paid),
  }
}

// The entries of one kind, before the period and in it.
data Totals { earlier: Cents = 0, period: Tally = Tally {} }

fn totals_of(kind: Kind, shipments: [Trip], from: Day, terms: Terms) -> Totals {
  var totals = Totals {}
  for trip in shipments {
    day = kind.day_for(trip, terms) else continue
    price = kind.price_at(deposits.rate_of(trip, terms))
    if day < from { totals.earlier += price.units } else { totals.period.add(price) }
  }

  totals
}

fn posted(kind: PostingKind, postings: [Posting], is_counted: fn(Day) -> Bool) -> Cents {
  var cents: Cents = 0
  for posting in postings {
    if posting.kind == kind and is_counted(posting.day) { cents += posting.amount.units }
  }

  cents
}

// One row of a bill's detail. A release's amount is negative.
pub data Entry { day: Day, serial: Str, kind: Kind, shipped: Day, amount: Money }

// The period's entries by day. Within a day, they keep the order of the shipments.
pub fn entries(shipments: [Shipment], from: Day, terms: Terms) -> List<Entry> {
  var listed = List<Entry>()
  for Shipment { serial, trip } in shipments {
    for kind in Kind.all {
      day = kind.day_for(trip, terms) else continue
      if day < from { continue }
      price: Money = kind.price_at(deposits.rate_of(trip, terms))
      amount = if kind is :release { -price } else { price }
      listed.push(Entry { day, serial, kind, shipped: trip.shipped, amount })
    }
  }

  listed.sort_by_int(entry => entry.day)
  listed
}
