// Settles the deposits. Each trip is charged one when it's shipped, which is later released or
// forfeited.
import ./days { Day }
import ./money { Line, Price, Tally }
import ./rates { Rate, Rates }
import ./trips { KegId, Record, Trip }

pub type LostAfterDays = Int where it >= 1

pub data Terms { rates: Rates, lost_after: LostAfterDays, as_of: Day }

pub type Standing = not_yet_shipped | released | out | lost

// Where a trip's deposit stands at the end of the day of settlement.
pub fn standing(trip: Trip, terms: Terms) -> Standing {
  claim (result is :released) == (trip.shipped <= terms.as_of and trip.is_back_by(terms.as_of))
  claim (result is :lost)
    == (trip.back is none and trip.shipped <= terms.as_of and day_lost(trip, terms) <= terms.as_of)

  if trip.shipped > terms.as_of { return :not_yet_shipped }
  match trip.back {
    // A scan made after the day of settlement releases nothing yet, but shows that it isn't lost.
    some(back) => if back.booked() <= terms.as_of { :released } else { :out }
    none if terms.as_of - trip.shipped >= trip.days_until_missing(terms.lost_after) => :lost
    none => :out
  }
}

// When a keg that's never seen again becomes lost.
pub spec fn day_lost(trip: Trip, terms: Terms) -> Int {
  overdue = trip.shipped + terms.lost_after
  if trip.reported is some(day) and day < overdue { day } else { overdue }
}

pub proof fn a_keg_seen_again_is_never_lost(keg: KegId, records: [Record], terms: Terms) {
  claim every trip in trips.reconstruct(keg, records).trips {
    if any record in records { trips.is_scan(record) and record.day > trip.shipped } {
      standing(trip, terms) is not :lost
    }
  }
}

pub proof fn with_no_reports_only_the_limit_loses_a_keg(
  keg: KegId,
  records: [Record],
  terms: Terms,
) {
  require every record in records { trips.is_scan(record) }
  claim every trip in trips.reconstruct(keg, records).trips {
    trip.reported is none and day_lost(trip, terms) == trip.shipped + terms.lost_after
  }
}

// Nobody gets a deposit back unless the keg was scanned again by the day of settlement.
pub proof fn only_a_keg_seen_again_releases_its_deposit(
  keg: KegId,
  records: [Record],
  terms: Terms,
) {
  spec timeline = trips.in_time_order(records)
  claim every trip in trips.reconstruct(keg, records).trips {
    if standing(trip, terms) is :released {
      any at in 0..timeline.size - 1 {
        trips.is_start_of(timeline[at], trip)
          and timeline.get(trips.next_scan(timeline, at)) is some(next)
          and next.day <= terms.as_of
      }
    }
  }
}

// Nor does the brewery keep the deposit on a keg that it has scanned since.
pub proof fn a_keg_seen_again_in_time_releases_its_deposit(
  keg: KegId,
  records: [Record],
  terms: Terms,
) {
  claim every trip in trips.reconstruct(keg, records).trips {
    if any record in records {
      trips.is_scan(record) and trip.shipped < record.day <= terms.as_of
    } {
      standing(trip, terms) is :released
    }
  }
}

pub proof fn a_released_deposit_stays_released(trip: Trip, earlier: Terms, later: Terms) {
  require earlier.as_of <= later.as_of
  claim if standing(trip, earlier) is :released { standing(trip, later) is :released }
}

pub data Settlement { charged: Line, released: Line, out: Line, lost: Line, owed: Line }

pub fn settle(trips: [Trip], terms: Terms) -> Settlement {
  // Each trip is charged one deposit, and releases it just once, when the keg is back.
  claim if succeeds {
    result.charged.kegs == trips.count(trip => trip.shipped <= terms.as_of)
      and result.released.kegs == trips.count(trip => standing(trip, terms) is :released)
      and result.out.kegs == trips.count(trip => standing(trip, terms) is :out)
      and result.owed.kegs == result.out.kegs + result.lost.kegs
      and result.lost.kegs == trips.count(trip => standing(trip, terms) is :lost)
  }

  // Each trip counts at its own deposit, wherever it stands.
  claim if succeeds {
    result.charged.amount.units == deposits_charged(trips, terms)
      and result.released.amount.units == deposits_standing(trips, terms, :released)
      and result.out.amount.units == deposits_standing(trips, terms, :out)
      and result.lost.amount.units == deposits_standing(trips, terms, :lost)
  }

  // No money appears or vanishes, and nobody gets back more than they were charged.
  claim if succeeds {
    result.owed.amount.units == result.charged.amount.units - result.released.amount.units
      and result.owed.amount.units == result.out.amount.units + result.lost.amount.units
      and result.released.amount <= result.charged.amount
  }

  claim succeeds == can_settle(trips, terms)

  var released = Tally {}, out = Tally {}, lost = Tally {}
  for at, trip in trips {
    invariant released.cents == deposits_standing(trips[..at], terms, :released)
    invariant out.cents == deposits_standing(trips[..at], terms, :out)
    invariant lost.cents == deposits_standing(trips[..at], terms, :lost)
    invariant released.cents + out.cents + lost.cents == deposits_charged(trips[..at], terms)
    invariant released.cents >= 0 and out.cents >= 0 and lost.cents >= 0

    match standing(trip, terms) {
      :not_yet_shipped => {}
      :released => released.add(rate_of(trip, terms).deposit)
      :out => out.add(rate_of(trip, terms).deposit)
      :lost => lost.add(rate_of(trip, terms).deposit)
    }
  }

  owed = out.plus(lost)
  Settlement {
    charged: released.plus(owed).line(),
    released: released.line(),
    out: out.line(),
    lost: lost.line(),
    owed: owed.line(),
  }
}

pub data NoRate { trip: Trip }

pub fn rate_of(trip: Trip, terms: Terms) -> Rate { terms.rates.of(trip) else fail NoRate { trip } }

// In cents. This is 0 for a trip with no rate, which is refused wherever it would count.
pub spec fn deposit_on(trip: Trip, rates: Rates) -> Int {
  if rates.of(trip) is some(rate) { rate.deposit.units } else { 0 }
}

spec fn deposits_standing(trips: [Trip], terms: Terms, wanted: Standing) -> Int {
  trips.sum(trip => if standing(trip, terms) == wanted { deposit_on(trip, terms.rates) } else { 0 })
}

pub spec fn deposits_charged(trips: [Trip], terms: Terms) -> Int {
  trips.sum(trip => if trip.shipped <= terms.as_of { deposit_on(trip, terms.rates) } else { 0 })
}

pub spec fn all_have_rates(trips: [Trip], terms: Terms) -> Bool {
  every trip in trips {
    if trip.shipped <= terms.as_of { terms.rates.of(trip) is not none }
  }
}

pub spec fn can_settle(trips: [Trip], terms: Terms) -> Bool {
  all_have_rates(trips, terms) and deposits_charged(trips, terms) <= Int.max_value()
}

pub proof fn a_flat_deposit_is_the_same_on_every_keg(trips: [Trip], terms: Terms, deposit: Price) {
  require terms.rates is :flat(given) and given == deposit

  claim if settle(trips, terms) returns found {
    every line in [found.charged, found.released, found.out, found.lost, found.owed] {
      line.amount.units == line.kegs * deposit.units
    }
  }

  claim if trips.size * deposit.units <= Int.max_value() { can_settle(trips, terms) }

  flat_sums(trips, terms, deposit)
}

proof fn flat_sums(trips: [Trip], terms: Terms, deposit: Price) {
  require terms.rates is :flat(given) and given == deposit

  claim deposits_charged(trips, terms)
    == trips.count(trip => trip.shipped <= terms.as_of) * deposit.units
  claim deposits_standing(trips, terms, :released)
    == trips.count(trip => standing(trip, terms) is :released) * deposit.units
  claim deposits_standing(trips, terms, :out)
    == trips.count(trip => standing(trip, terms) is :out) * deposit.units
  claim deposits_standing(trips, terms, :lost)
    == trips.count(trip => standing(trip, terms) is :lost) * deposit.units
}
