// What a trip costs. Its account and its day of shipment decide that, so it's the same whenever the
// keg comes back, and whoever brings it.
import ./accounts { AccountId }
import ./days { Day }
import ./money { Price }
import ./trips { Trip }

pub data Rate { deposit: Price, lost_fee: Price }

pub data DatedRate { from: Day, rate: Rate }

// The rates of one account, or those for everyone. Each lasts until the next one starts.
pub type Schedule { rows: List<DatedRate> }

// The rows may be in any order.
pub fn Schedule.new(rows: [DatedRate]) -> Schedule {
  var ordered = copy rows
  ordered.sort_by_int(row => row.from)
  Schedule { rows: ordered }
}

fn Schedule.on(self, day: Day) -> Rate? {
  started = @rows.partition_point(row => row.from <= day)
  @rows.get(started - 1)?.rate
}

// A flat deposit is the same on every keg, and has no fee.
pub type Rates = flat(Price) | dated(everyone: Schedule, own: Map<AccountId, Schedule>)

pub fn Rates.of(self, trip: Trip) -> Rate? {
  match self {
    :flat(deposit) => Rate { deposit, lost_fee: 0 }
    :dated(everyone, own) => own.get(trip.account)?.on(trip.shipped) else everyone.on(trip.shipped)
  }
}
