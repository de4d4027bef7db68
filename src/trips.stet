// Reconstructs one keg's trips from its records. Every scan is made at the brewery, so any scan
// shows that the keg is back from the trip before it. A report that it's lost is typed at a desk,
// so it shows no such thing.
part proofs/timeline, proofs/trip_rules

import ./accounts { AccountId }
import ./days { Day, Span }

pub type Event = filled | shipped(to: AccountId) | returned(via: AccountId) | reported_lost

const ms_per_day = 86_400_000
const repeat_window = 12h
pub type MsOfDay = Int where 0 <= it < ms_per_day

// A row of the scans file, which is either a scan or a report.
pub data Record { day: Day, ms: MsOfDay, event: Event }

pub fn Record.instant(self) -> Int { @day * ms_per_day + @ms }

pub fn Record.is_report(self) -> Bool { @event is :reported_lost }

pub type Return = scanned(day: Day, via: AccountId) | inferred(possible: Span)

// The day by which the keg was certainly back, which is when the books count the return.
pub fn Return.booked(self) -> Day {
  match self {
    :scanned(day, _) => day
    :inferred(possible) => possible.last
  }
}

// A keg's position in the Fleet. There are millions of trips, so each holds this and not a serial.
// It and an AccountId fit in one word between them.
pub type KegId = distinct u32

// `back` is none while the keg is still out. `reported` is when it was first reported lost.
pub data Trip { keg: KegId, account: AccountId, shipped: Day, back: Return?, reported: Day? = none }

pub fn Trip.is_back_by(self, day: Day) -> Bool { @back is some(back) and back.booked() <= day }

// How long after its shipment the keg is given up on, if it isn't back.
pub fn Trip.days_until_missing(self, limit: Int) -> Int {
  if @reported is some(day) { min(day - @shipped, limit) } else { limit }
}

// The distributor that brought the keg back, if it isn't the one that the keg was shipped to.
pub fn Trip.other_carrier(self) -> AccountId? {
  if @back is some(:scanned(_, via)) and via != @account { via } else { none }
}

// A return whose shipment missed its scan, or was made before the scans began.
pub data UnmatchedReturn {
  via: AccountId,
  day: Day,
  last_seen: Day?,
  trips_before: Size,  // how many of the keg's trips had begun, which the day alone can't tell
}

pub data History {
  trips: List<Trip>,
  unmatched: List<UnmatchedReturn>,
  stray_reports: List<Day> = [],  // It was reported lost on these days, but wasn't out.
  has_tie: Bool = false,
}

// The records may be in any order. Those made at the same instant keep the order that they have.
pub fn reconstruct(keg: KegId, records: [Record]) -> History {
  // SPEC.md: a keg is in only one party's hands at a time.
  claim never_overlap(result.trips)

  // SPEC.md: an inferred return keeps its range, from the shipment to a scan of the keg.
  claim every trip in result.trips {
    if trip.back is some(:inferred(possible)) {
      possible.first == trip.shipped
        and any record in records { is_scan(record) and record.day == possible.last }
    }
  }

  // SPEC.md: a keg that's seen again later isn't lost. It's back by the day that it was seen.
  claim every trip in result.trips {
    every record in records {
      if is_scan(record) and record.day > trip.shipped { trip.is_back_by(record.day) }
    }
  }

  // Each shipment that stands has exactly one trip, which the very next scan ends. There are no
  // other trips, and they're in the order of their shipments.
  spec timeline = in_time_order(records)
  claim is_one_trip_each(timeline, standing_shipments(timeline, timeline.size), result.trips)
  claim every trip in result.trips { trip.keg == keg }

  // Each return that ends no trip is listed once, unless it repeats the return before it. It
  // has its place among the trips.
  claim is_one_return_each(timeline, unmatched_returns(timeline, timeline.size), result.unmatched)

  // Each report that falls in no trip is listed once.
  claim are_days_of(timeline, stray_reports(timeline, timeline.size), result.stray_reports)

  ordered = in_time_order(records)
  History {
    trips: find_trips(keg, ordered),
    unmatched: find_unmatched_returns(ordered),
    stray_reports: find_stray_reports(ordered),
    has_tie: has_tie(ordered),
  }
}

pub fn in_time_order(records: [Record]) -> List<Record> {
  claim is_permutation(result, records)
  claim result.sorted(is_earlier) and keeps_ties(result, records, is_earlier)

  var ordered = copy records
  ordered.sort_by_int(record => record.instant())
  ordered
}

// Whether two different records share an instant, so that only their order says which came first.
fn has_tie(ordered: [Record]) -> Bool {
  for at in 1..ordered.size {
    (before, record) = (ordered[at - 1], ordered[at])
    if before.instant() == record.instant() and before.event != record.event { return true }
  }

  false
}

fn find_trips(keg: KegId, records: [Record]) -> List<Trip> {
  proved require is_in_order(records)
  claim every trip in result { trip.keg == keg }
  claim never_overlap(result)
  claim every record in records { is_covered(record, records, result) }
  claim is_one_trip_each(records, standing_shipments(records, records.size), result)

  var trips = List<Trip>()
  for at, record in records {
    invariant is_one_trip_each(records, standing_shipments(records, at), trips)
    invariant every done in records[..at] {
      is_covered(done, records, trips)
        or (records.get(next_scan(records, at - 1)) is some(again)
          and again.event is :shipped(_)
          and may_leave_on(again.day, done, records))
    }

    :shipped(account) = record.event else continue
    if not begins_a_trip(records, at) { continue }
    trips.push(Trip {
      keg,
      account,
      shipped: record.day,
      back: scan_after(records, at).map(next => return_shown_by(next, record.day)),
      reported: if records.get(at + 1) is some(row) and row.is_report() { row.day } else { none },
    })
  }

  trips
}

fn find_unmatched_returns(records: [Record]) -> List<UnmatchedReturn> {
  proved require is_in_order(records)
  claim is_one_return_each(records, unmatched_returns(records, records.size), result)

  var unmatched = List<UnmatchedReturn>(), trips_before: Size = 0
  for at, record in records {
    invariant trips_before == standing_shipments(records, at).size

    if begins_a_trip(records, at) { trips_before += 1 }
    :returned(via) = record.event else continue
    previous = scan_before(records, at)
    if previous is some(before) {
      if is_repeat(before, record) or before.event is :shipped(_) { continue }
    }

    unmatched.push(UnmatchedReturn { via, day: record.day, last_seen: previous?.day, trips_before })
  }

  unmatched
}

fn find_stray_reports(records: [Record]) -> List<Day> {
  proved require is_in_order(records)
  claim are_days_of(records, stray_reports(records, records.size), result)

  var strays = List<Day>(), is_out = false
  for at, record in records {
    invariant is_out == is_out_before(records, at)

    match record.event {
      :filled | :returned(_) => is_out = false
      :shipped(_) => is_out = begins_a_trip(records, at)
      :reported_lost => if not is_out { strays.push(record.day) }
    }
  }

  strays
}

fn begins_a_trip(records: [Record], at: Size) -> Bool {
  records[at].event is :shipped(_)
    and not (scan_after(records, at) is some(next) and is_repeat(records[at], next))
}

fn return_shown_by(next: Record, shipped: Day) -> Return {
  match next.event {
    :returned(via) => :scanned(next.day, via)
    :filled | :shipped(_) => :inferred(Span { first: shipped, last: next.day })
    :reported_lost => panic("a report doesn't end a trip")
  }
}

// Whether two scans in a row are of one movement: the keg was read twice, or put on another truck.
fn is_repeat(scan: Record, next: Record) -> Bool {
  (scan.event, next.event) is (:shipped(_), :shipped(_)) | (:returned(_), :returned(_))
    and (next.day == scan.day or next.instant() - scan.instant() < repeat_window.ms())
}

// These pass over reports, which neither end a trip nor break a row of repeats.
fn scan_after(records: [Record], at: Size) -> Record? {
  claim result == records.get(next_scan(records, at))

  records[at + 1..].first_where(record => not record.is_report())
}

fn scan_before(records: [Record], at: Size) -> Record? {
  claim result == records.get(previous_scan(records, at))

  records[..at].last_where(record => not record.is_report())
}
