// What each trip puts on its account: a deposit, and later perhaps its release or a fee.
import ./days { Day }
import ./deposits { Terms }
import ./money { Price }
import ./rates { Rate, Rates }
import ./trips { Trip }

// A trip's entries happen in this order.
pub type Kind = deposit | release | fee

// The day of the trip's entry of this kind, if it has one by the day of settlement.
pub fn Kind.day_for(self, trip: Trip, terms: Terms) -> Day? {
  // A keg that's seen again bears no fee on that trip.
  claim if self is :fee and trip.back is not none { result is none }

  match (self, deposits.standing(trip, terms)) {
    (_, :not_yet_shipped) => none
    (:deposit, _) => trip.shipped
    (:release, :released) => trip.back?.booked()
    (:fee, :lost) => trip.shipped + trip.days_until_missing(terms.lost_after)
    (:release | :fee, _) => none
  }
}

pub fn Kind.price_at(self, rate: Rate) -> Price {
  match self {
    :deposit | :release => rate.deposit
    :fee => rate.lost_fee
  }
}

// Whether the trip has an entry of this kind from `first` to `last`.
pub spec fn is_entered(kind: Kind, trip: Trip, first: Int, last: Int, terms: Terms) -> Bool {
  trip.shipped <= terms.as_of and match kind {
    :deposit => first <= trip.shipped <= last
    :release => trip.back is some(back) and first <= back.booked() <= last
    :fee => trip.back is none and first <= deposits.day_lost(trip, terms) <= last
  }
}

// In cents, that entry's price, or 0 if there's no such entry.
pub spec fn entered(kind: Kind, trip: Trip, first: Int, last: Int, terms: Terms) -> Int {
  if not is_entered(kind, trip, first, last, terms) { return 0 }
  if kind is :fee { fee_on(trip, terms.rates) } else { deposits.deposit_on(trip, terms.rates) }
}

spec fn fee_on(trip: Trip, rates: Rates) -> Int {
  if rates.of(trip) is some(rate) { rate.lost_fee.units } else { 0 }
}

// What's charged, less what's released, plus fees.
pub spec fn net(trip: Trip, first: Int, last: Int, terms: Terms) -> Int {
  entered(:deposit, trip, first, last, terms)
    - entered(:release, trip, first, last, terms)
    + entered(:fee, trip, first, last, terms)
}

// What the trip has cost in all, by the day of settlement.
pub spec fn cost(trip: Trip, terms: Terms) -> Int {
  match deposits.standing(trip, terms) {
    :not_yet_shipped | :released => 0
    :out => deposits.deposit_on(trip, terms.rates)
    :lost => deposits.deposit_on(trip, terms.rates) + fee_on(trip, terms.rates)
  }
}
