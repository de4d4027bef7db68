// What each trip puts on its account: a deposit, and later perhaps its release or a fee.
import ./days { Day }
import ./deposits { Terms }
import ./money { Price }
import ./rates { Rate }
import ./trips { Trip }

// A trip's entries happen in this order.
pub type Kind = deposit | release | fee

// The day of the trip's entry of this kind, if it has one by the day of settlement.
pub fn Kind.day_for(self, trip: Trip, terms: Terms) -> Day? {
  match (self, deposits.standing(trip, terms)) {
    (_, :not_yet_shipped) => none
    (:deposit, _) => trip.shipped
    (:release, :released) => trip.back?.booked()
    (:fee, :lost) => trip.shipped + terms.lost_after
    (:release | :fee, _) => none
  }
}

pub fn Kind.price_at(self, rate: Rate) -> Price {
  match self {
    :deposit | :release => rate.deposit
    :fee => rate.lost_fee
  }
}
