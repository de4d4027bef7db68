// Settles the deposits. Each trip is charged one when it's shipped, which is later released or
// forfeited.
import ./days { Day }
import ./money { Money, Price }
import ./trips { Scan, Trip }

pub type LostAfterDays = Int where it >= 1

pub data Terms { deposit: Price, lost_after: LostAfterDays, as_of: Day }

pub type Standing = not_yet_shipped | released | out | lost

// Where a trip's deposit stands at the end of the day of settlement.
pub fn standing(trip: Trip, terms: Terms) -> Standing {
  claim (result is :released) == (trip.shipped <= terms.as_of and trip.is_back_by(terms.as_of))
  claim (result is :lost) == (trip.back is none and trip.shipped + terms.lost_after <= terms.as_of)

  if trip.shipped > terms.as_of { return :not_yet_shipped }
  match trip.back {
    // A scan made after the day of settlement releases nothing yet, but shows that it isn't lost.
    some(back) => if back.booked() <= terms.as_of { :released } else { :out }
    none => if terms.as_of - trip.shipped >= terms.lost_after { :lost } else { :out }
  }
}

pub proof fn a_keg_seen_again_is_never_lost(scans: [Scan], terms: Terms) {
  claim every trip in trips.reconstruct(scans).trips {
    if any scan in scans { scan.day > trip.shipped } { standing(trip, terms) is not :lost }
  }
}

// Nobody gets a deposit back unless the keg was scanned again by the day of settlement.
pub proof fn only_a_keg_seen_again_releases_its_deposit(scans: [Scan], terms: Terms) {
  spec timeline = trips.in_time_order(scans)
  claim every trip in trips.reconstruct(scans).trips {
    if standing(trip, terms) is :released {
      any at in 0..timeline.size - 1 {
        trips.is_start_of(timeline[at], trip) and timeline[at + 1].day <= terms.as_of
      }
    }
  }
}

// Nor does the brewery keep the deposit on a keg that it has scanned since.
pub proof fn a_keg_seen_again_in_time_releases_its_deposit(scans: [Scan], terms: Terms) {
  claim every trip in trips.reconstruct(scans).trips {
    if any scan in scans { trip.shipped < scan.day <= terms.as_of } {
      standing(trip, terms) is :released
    }
  }
}

pub proof fn a_released_deposit_stays_released(trip: Trip, earlier: Terms, later: Terms) {
  require earlier.as_of <= later.as_of
  claim if standing(trip, earlier) is :released { standing(trip, later) is :released }
}

// A number of kegs, and the deposits on them.
pub data Line { kegs: Size, amount: Money }

pub data Settlement { charged: Line, released: Line, out: Line, lost: Line, owed: Line }

pub data AmountTooLarge {}

pub fn settle(shipments: [Trip], terms: Terms) -> Settlement {
  // Each trip is charged one deposit, and releases it just once, when the keg is back.
  claim if succeeds {
    result.charged.kegs == shipments.count(trip => trip.shipped <= terms.as_of)
      and result.released.kegs == shipments.count(trip => standing(trip, terms) is :released)
      and result.lost.kegs == shipments.count(trip => standing(trip, terms) is :lost)
  }

  claim if succeeds {
    every line in [result.charged, result.released, result.out, result.lost, result.owed] {
      line.amount.units == line.kegs * terms.deposit.units
    }
  }

  // No money appears or vanishes, and nobody gets back more than they were charged.
  claim if succeeds {
    result.owed.amount.units == result.charged.amount.units - result.released.amount.units
      and result.owed.amount.units == result.out.amount.units + result.lost.amount.units
      and result.released.amount <= result.charged.amount
  }

  claim if shipments.size * terms.deposit.units <= Int.max_value() { succeeds }

  var released = 0, out = 0, lost = 0
  for trip in shipments {
    match standing(trip, terms) {
      :not_yet_shipped => {}
      :released => released += 1
      :out => out += 1
      :lost => lost += 1
    }
  }

  Settlement {
    charged: line_of(released + out + lost, terms.deposit),
    released: line_of(released, terms.deposit),
    out: line_of(out, terms.deposit),
    lost: line_of(lost, terms.deposit),
    owed: line_of(out + lost, terms.deposit),
  }
}

fn line_of(kegs: Size, deposit: Price) -> Line {
  cents = deposit.units.checked_mul(kegs) else fail AmountTooLarge {}
  Line { kegs, amount: Money.units(cents) }
}
