import ./days { Span }
import ./deposits { NoRate }
import ./fixtures { north, shipment, south }
import ./money { AmountTooLarge }
import ./rates { DatedRate, Rate, Schedule }

fn billed(day: Day, amount: Money) -> Posting { Posting { day, kind: :bill, amount } }
fn payment(day: Day, amount: Money) -> Posting { Posting { day, kind: :payment, amount } }

// The period is days 100 to 129, and the rates go up as it starts.
fn bill_of(trips: [Trip], postings: [Posting] = [], lost_after: Int = 50) -> Bill {
  everyone = Schedule([
    DatedRate { from: 0, rate: Rate { deposit: 30, lost_fee: 90 } },
    DatedRate { from: 100, rate: Rate { deposit: 35, lost_fee: 100 } },
  ])
  terms = Terms { rates: :dated(everyone, Map()), lost_after, as_of: 129 }
  for_period(trips, postings, 100, terms)
}

test "the period includes both of its days" {
  found = bill_of([99, 100, 129, 130].map(day => shipment(day)))
  expect found.charged == Line { kegs: 2, amount: 70 }
  expect found.correction == 30 and found.amount == 100
}

test "a trip releases the deposit that it was charged, when the books count its return" {
  found = bill_of([
    shipment(90, :scanned(100, south)),
    shipment(90, :inferred(Span { first: 90, last: 129 })),
    shipment(90, :inferred(Span { first: 90, last: 130 })),
  ])
  expect found.released == Line { kegs: 2, amount: 60 }
}

test "a fee is charged once, on top of the deposit, in the period that the keg is lost" {
  found = bill_of([49, 50, 79, 80].map(day => shipment(day)))
  expect found.fees == Line { kegs: 2, amount: 180 }
  expect found.correction == 4 * 30 + 90
  expect bill_of([shipment(0)], lost_after: Int.max_value()).amount == 30
}

test "a keg that turns up has its fee taken back, even before its deposit is released" {
  found = bill_of([shipment(0, :scanned(9000, north))], [billed(99, 120)])
  expect found.correction == -90 and found.due == 30
}

test "bills from the last day on are ignored, and so are payments after it" {
  payments = [payment(99, 1), payment(100, 2), payment(129, 8), payment(129, -4), payment(130, 16)]
  found = bill_of([shipment(99)], payments + [billed(99, 10), billed(99, 20), billed(129, 500)])
  expect found.amount == 0 and found.brought_forward == 29 and found.paid == 6 and found.due == 23
}

test "a bill inside the period is refused, whatever its amount" {
  expect bill_of([], [billed(128, 0)]) fails AlreadyBilled { day: 128 }
  expect bill_of([], [billed(128, 5), billed(100, 5), billed(100, -5)]) fails AlreadyBilled {
    day: 100,
  }
}

test "a trip with no rate is refused, even if it was over before the period" {
  expect bill_of([shipment(-2, :scanned(-1, north))]) fails NoRate { .. }
}

test "a figure that's too large is refused, whatever the order of the ledger" {
  most = Money.units(Int.max_value())
  expect bill_of([], [payment(100, most), payment(100, 0.01)]) fails AmountTooLarge {}
  expect bill_of([shipment(100)], [payment(100, -most)]) fails AmountTooLarge {}
  expect bill_of([], [payment(100, most), payment(100, most), payment(100, -most)]).due == -most
}
