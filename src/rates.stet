// What a trip costs. Its account and its day of shipment decide that, so it's the same whenever the
// keg comes back, and whoever brings it.
import ./accounts { AccountId }
import ./days { Day }
import ./money { Price }
import ./trips { Return, Trip }

pub data Rate { deposit: Price, lost_fee: Price }

pub data DatedRate { from: Day, rate: Rate }

// The rates of one account, or those for everyone. Each lasts until the next one starts.
pub type Schedule { rows: List<DatedRate> }
  claim @rows.sorted((one, other) => one.from < other.from)

// The rows may be in any order.
pub fn Schedule.new(rows: [DatedRate]) -> Schedule {
  claim is_permutation(result.rows, rows)

  var ordered = copy rows
  ordered.sort_by_int(row => row.from)
  Schedule { rows: ordered }
}

fn Schedule.on(self, day: Day) -> Rate? {
  claim (result is not none) == has_started(self, day)
  claim if result is some(rate) { is_latest(rate, self, day) }

  started = @rows.partition_point(row => row.from <= day)
  @rows.get(started - 1)?.rate
}

// A flat deposit is the same on every keg, and has no fee.
pub type Rates = flat(Price) | dated(everyone: Schedule, own: Map<AccountId, Schedule>)

pub fn Rates.of(self, trip: Trip) -> Rate? {
  // An account's own rate wins once one has started, however late the last one for everyone is.
  claim if self is :dated(everyone, own) {
    if own.get(trip.account) is some(schedule) and has_started(schedule, trip.shipped) {
      result is some(rate) and is_latest(rate, schedule, trip.shipped)
    } else if has_started(everyone, trip.shipped) {
      result is some(rate) and is_latest(rate, everyone, trip.shipped)
    } else {
      result is none
    }
  }

  match self {
    :flat(deposit) => Rate { deposit, lost_fee: 0 }
    :dated(everyone, own) => own.get(trip.account)?.on(trip.shipped) else everyone.on(trip.shipped)
  }
}

spec fn has_started(schedule: Schedule, day: Day) -> Bool {
  any row in schedule.rows { row.from <= day }
}

spec fn is_latest(rate: Rate, schedule: Schedule, day: Day) -> Bool {
  any row in schedule.rows {
    row.rate == rate
      and row.from <= day
      and every other in schedule.rows { other.from <= row.from or other.from > day }
  }
}

pub proof fn how_a_trip_ends_never_changes_its_rate(
  rates: Rates,
  trip: Trip,
  back: Return?,
  reported: Day?,
) {
  claim rates.of(Trip { ..trip, back, reported }) == rates.of(trip)
}
