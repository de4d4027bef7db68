// The small values that the tests of several modules are built from.
import ./accounts { AccountId }
import ./days { Day }
import ./trips { Event, Keg, Record, Return, Trip }

pub const north = AccountId(0)
pub const south = AccountId(1)

pub fn shipment(shipped: Day, back: Return? = none, to: AccountId = north) -> Trip {
  Trip { account: to, shipped, back }
}

pub fn keg_of(events: [(Day, Event)]) -> Keg {
  records = events.map(((day, event)) => Record { day, ms: 0, event })
  Keg { serial: "K", history: trips.reconstruct(records) }
}
