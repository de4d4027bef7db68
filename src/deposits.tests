import ./days { Span }
import ./fixtures { shipment, south }
import ./money { AmountTooLarge, Money }
import ./rates { DatedRate, Schedule }

const day_200 = Terms { rates: :flat(30.50), lost_after: 180, as_of: 200 }

fn refilled(shipped: Day, refill: Day) -> Trip {
  shipment(shipped, :inferred(Span { first: shipped, last: refill }))
}

test "a keg is lost on the day that it has been out for the limit" {
  expect standing(shipment(20), day_200) is :lost
  expect standing(shipment(21), day_200) is :out
  expect standing(shipment(200), day_200) is :out
  expect standing(shipment(201), day_200) is :not_yet_shipped
}

test "a reported keg is lost from its report, unless the limit comes first" {
  expect standing(Trip { ..shipment(200), reported: 200 }, day_200) is :lost
  expect standing(Trip { ..shipment(21), reported: 201 }, day_200) is :out
  expect standing(Trip { ..shipment(20), reported: 201 }, day_200) is :lost
  expect standing(Trip { ..refilled(1, 201), reported: 100 }, day_200) is :out
}

test "an inferred return releases the deposit once the keg is certainly back" {
  expect standing(refilled(1, 200), day_200) is :released
  expect standing(refilled(1, 201), day_200) is :out
}

test "a keg that turns up years after the settlement isn't lost" {
  expect standing(shipment(1, :scanned(9000, south)), day_200) is :out
}

test "an account owes for the kegs that are out or lost" {
  trips = [shipment(1), shipment(100), shipment(150), refilled(1, 50), shipment(300)]
  expect settle(trips, day_200) == Settlement {
    charged: Line { kegs: 4, amount: 122 },
    released: Line { kegs: 1, amount: 30.50 },
    out: Line { kegs: 2, amount: 61 },
    lost: Line { kegs: 1, amount: 30.50 },
    owed: Line { kegs: 3, amount: 91.50 },
  }
}

test "an amount that's too large to hold is refused" {
  terms = Terms { ..day_200, rates: :flat(Money.units(Int.max_value())) }
  expect settle([shipment(1), shipment(2)], terms) fails AmountTooLarge {}
}

fn dated_terms(starts: [(Day, Price)]) -> Terms {
  rows = starts.map(((from, deposit)) => DatedRate { from, rate: Rate { deposit, lost_fee: 90 } })
  Terms { ..day_200, rates: :dated(Schedule(rows), Map()) }
}

test "each trip counts at the deposit that it was charged, with no fee" {
  trips = [shipment(1), shipment(100), refilled(1, 150), refilled(100, 150)]
  expect settle(trips, dated_terms([(1, 30), (100, 35)])) == Settlement {
    charged: Line { kegs: 4, amount: 130 },
    released: Line { kegs: 2, amount: 65 },
    out: Line { kegs: 1, amount: 35 },
    lost: Line { kegs: 1, amount: 30 },
    owed: Line { kegs: 2, amount: 65 },
  }
}

test "a trip needs a rate only if it was shipped by the settlement" {
  terms = dated_terms([(300, 30)])
  expect settle([shipment(201)], terms).charged.kegs == 0
  expect settle([shipment(200)], terms) fails NoRate { .. }
  expect settle([refilled(1, 2)], terms) fails NoRate { .. }
}
