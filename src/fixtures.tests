// The small values that the tests of several modules are built from.
import ./accounts { AccountId }
import ./days { Day }
import ./fleet { Keg }
import ./trips { Event, KegId, Record, Return, Trip }

pub const north = AccountId(0)
pub const south = AccountId(1)
pub const any_keg = KegId(0)

pub fn shipment(shipped: Day, back: Return? = none, to: AccountId = north) -> Trip {
  Trip { keg: any_keg, account: to, shipped, back }
}

pub fn keg_of(events: [(Day, Event)]) -> Keg {
  records = events.map(((day, event)) => Record { day, ms: 0, event })
  Keg { serial: "K", history: trips.reconstruct(any_keg, records) }
}
