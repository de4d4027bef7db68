// Defines a keg's history from its timeline, which is its records in time order. These definitions
// are kept apart from the code that they check, even where they look like copies of it.
part of trips

spec fn is_earlier(one: Record, other: Record) -> Bool {
  one.day < other.day or (one.day == other.day and one.ms < other.ms)
}

pub spec fn is_scan(record: Record) -> Bool { record.event is :filled | :shipped(_) | :returned(_) }

spec fn is_report_at(timeline: [Record], at: Int) -> Bool {
  0 <= at < timeline.size and timeline[at].event is :reported_lost
}

// The nearest position on each side that isn't a report. It may be outside the timeline.
pub spec fn next_scan(timeline: [Record], at: Int) -> Int {
  claim result > at and not is_report_at(timeline, result)
  claim every between in at + 1..result { is_report_at(timeline, between) }
  decreases timeline.size - at

  if is_report_at(timeline, at + 1) { next_scan(timeline, at + 1) } else { at + 1 }
}

spec fn previous_scan(timeline: [Record], at: Int) -> Int {
  claim result < at and not is_report_at(timeline, result)
  claim every between in result + 1..at { is_report_at(timeline, between) }
  decreases at

  if is_report_at(timeline, at - 1) { previous_scan(timeline, at - 1) } else { at - 1 }
}

// The positions of the shipments before `end`. One that the next scan repeats doesn't stand.
spec fn standing_shipments(timeline: [Record], end: Int) -> [Int] {
  range_list(0, end).filter(at => is_standing_shipment(timeline, at))
}

spec fn is_standing_shipment(timeline: [Record], at: Int) -> Bool {
  timeline.get(at) is some(record)
    and record.event is :shipped(_)
    and not (timeline.get(next_scan(timeline, at)) is some(next)
      and next.event is :shipped(_)
      and is_soon_after(record, next))
}

spec fn is_soon_after(earlier: Record, later: Record) -> Bool {
  later.day == earlier.day or (later.day == earlier.day + 1 and later.ms + 43_200_000 < earlier.ms)
}

spec fn is_one_trip_each(timeline: [Record], starts: [Int], trips: [Trip]) -> Bool {
  trips.size == starts.size
    and every nth, trip in trips { is_trip_from(timeline, starts[nth], trip) }
}

// Whether the trip starts with the scan at this position, ends as the next scan shows, and has the
// first of any reports between them.
spec fn is_trip_from(timeline: [Record], at: Int, trip: Trip) -> Bool {
  next = next_scan(timeline, at)
  0 <= at < timeline.size
    and is_start_of(timeline[at], trip)
    and (if next < timeline.size { is_end_of(timeline[next], trip) } else { trip.back is none })
    and if next > at + 1 { trip.reported == timeline[at + 1].day } else { trip.reported is none }
}

spec fn is_end_of(record: Record, trip: Trip) -> Bool {
  match trip.back {
    none => false
    some(:scanned(day, via)) => record.event == :returned(via) and day == record.day
    some(:inferred(possible)) => record.event is :filled | :shipped(_)
      and possible.first == trip.shipped
      and possible.last == record.day
  }
}

// The positions of the returns before `end` that have no shipment.
spec fn unmatched_returns(timeline: [Record], end: Int) -> [Int] {
  range_list(0, end).filter(at => is_unmatched_return(timeline, at))
}

spec fn is_unmatched_return(timeline: [Record], at: Int) -> Bool {
  record = timeline.get(at) else return false
  if record.event is not :returned(_) { return false }
  before = timeline.get(previous_scan(timeline, at)) else return true
  before.event is :filled or (before.event is :returned(_) and not is_soon_after(before, record))
}

spec fn is_one_return_each(
  timeline: [Record],
  positions: [Int],
  listed: [UnmatchedReturn],
) -> Bool {
  listed.size == positions.size
    and every nth, unmatched in listed { is_return_at(timeline, positions[nth], unmatched) }
}

spec fn is_return_at(timeline: [Record], at: Int, unmatched: UnmatchedReturn) -> Bool {
  0 <= at < timeline.size
    and timeline[at].event == :returned(unmatched.via)
    and unmatched.day == timeline[at].day
    and unmatched.last_seen == timeline.get(previous_scan(timeline, at))?.day
    and unmatched.trips_before == standing_shipments(timeline, at).size
}

// The positions of the reports before `end` that fall in no trip.
spec fn stray_reports(timeline: [Record], end: Int) -> [Int] {
  range_list(0, end).filter(at => is_report_at(timeline, at) and not is_out_before(timeline, at))
}

spec fn is_out_before(timeline: [Record], at: Int) -> Bool {
  is_standing_shipment(timeline, previous_scan(timeline, at))
}

spec fn are_days_of(timeline: [Record], positions: [Int], listed: [Day]) -> Bool {
  listed.size == positions.size
    and every nth, day in listed { timeline.get(positions[nth])?.day == day }
}

// Each trip ends no sooner than it starts, and is over by the day that any later one starts.
spec fn never_overlap(trips: [Trip]) -> Bool {
  every later, trip in trips {
    (if trip.back is some(back) { trip.shipped <= back.booked() })
      and every earlier in 0..later { trips[earlier].is_back_by(trip.shipped) }
  }
}

pub spec fn is_start_of(record: Record, trip: Trip) -> Bool {
  record.event == :shipped(trip.account) and record.day == trip.shipped
}

spec fn is_in_order(records: [Record]) -> Bool {
  every later in 0..records.size {
    every earlier in 0..later { records[earlier].day <= records[later].day }
  }
}
