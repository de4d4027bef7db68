// Reconstructs one keg's trips from its scans. Every scan is made at the brewery, so any scan shows
// that the keg is back from the trip before it. A report that it's lost comes among the scans, but
// is typed at a desk, so it shows no such thing.
import ./accounts { AccountId }
import ./days { Day, Span }

pub type Event = filled | shipped(to: AccountId) | returned(via: AccountId) | reported_lost

const ms_per_day = 86_400_000
const repeat_window = 12h
pub type MsOfDay = Int where 0 <= it < ms_per_day

pub data Scan { day: Day, ms: MsOfDay, event: Event }

pub fn Scan.instant(self) -> Int { @day * ms_per_day + @ms }

pub fn Scan.is_report(self) -> Bool { @event is :reported_lost }

pub type Return = scanned(day: Day, via: AccountId) | inferred(possible: Span)

// The day by which the keg was certainly back, which is when the books count the return.
pub fn Return.booked(self) -> Day {
  match self {
    :scanned(day, _) => day
    :inferred(possible) => possible.last
  }
}

// `back` is none while the keg is still out. `reported` is when it was first reported lost.
pub data Trip { account: AccountId, shipped: Day, back: Return?, reported: Day? = none }

pub fn Trip.is_back_by(self, day: Day) -> Bool { @back is some(back) and back.booked() <= day }

// How long after its shipment the keg is given up on, if it isn't back.
pub fn Trip.days_until_missing(self, limit: Int) -> Int {
  if @reported is some(day) { min(day - @shipped, limit) } else { limit }
}

// The distributor that brought the keg back, if it isn't the one that the keg was shipped to.
pub fn Trip.other_carrier(self) -> AccountId? {
  if @back is some(:scanned(_, via)) and via != @account { via } else { none }
}

// A return whose shipment missed its scan, or was made before the scans began.
pub data UnmatchedReturn {
  via: AccountId,
  day: Day,
  last_seen: Day?,
  trips_before: Size,  // how many of the keg's trips had begun, which the day alone can't tell
}

pub data History {
  trips: List<Trip>,
  unmatched: List<UnmatchedReturn>,
  stray_reports: List<Day> = [],  // It was reported lost on these days, but wasn't out.
}

pub data Keg {
  serial: Text,
  history: History,
  has_tie: Bool = false,
  is_only_reported: Bool = false,  // The brewery has never scanned it.
}

// The scans may be in any order. Those made at the same instant keep the order that they have.
pub fn reconstruct(scans: [Scan]) -> History {
  // No trip is made up.
  claim every trip in result.trips {
    any scan in scans { is_start_of(scan, trip) }
  }

  claim result.trips.size <= shipment_count(scans)

  // No day's shipment is left without a trip, which starts later only after a repeat overnight.
  claim every scan in scans { is_covered(scan, scans, result.trips) }

  // A keg is in only one party's hands at a time.
  claim never_overlap(result.trips)

  // A keg that's seen after it was shipped is back from that trip, by the day that it was seen.
  claim every trip in result.trips {
    every scan in scans {
      if is_sighting(scan) and scan.day > trip.shipped { trip.is_back_by(scan.day) }
    }
  }

  // Even within a day, a keg is still out only if nothing was scanned after its shipment.
  claim every trip in result.trips {
    if trip.back is none {
      any latest in scans {
        is_start_of(latest, trip) and every scan in scans {
          if is_sighting(scan) { scan.instant() <= latest.instant() }
        }
      }
    }
  }

  // A return gets an exact date only from a return scan.
  claim every trip in result.trips {
    if trip.back is some(:scanned(day, via)) {
      any scan in scans { scan.day == day and scan.event == :returned(via) }
    }
  }

  // An inferred return may have been on any day from the shipment to a scan of the keg.
  claim every trip in result.trips {
    if trip.back is some(:inferred(possible)) {
      possible.first == trip.shipped
        and any scan in scans { is_sighting(scan) and scan.day == possible.last }
    }
  }

  // No report is made up, or held against a trip that hadn't started or was already over.
  claim every trip in result.trips {
    if trip.reported is some(day) {
      trip.shipped <= day
        and (if trip.back is some(back) { day <= back.booked() })
        and any scan in scans { scan.event is :reported_lost and scan.day == day }
    }
  }

  // A keg that's reported while it's out doesn't have to wait for a later report.
  claim every trip in result.trips {
    every scan in scans {
      if scan.event is :reported_lost
          and scan.day > trip.shipped
          and not trip.is_back_by(scan.day) {
        trip.reported is some(day) and day <= scan.day
      }
    }
  }

  // What ends a trip is the very next scan after its shipment, and never the shipment's own.
  spec timeline = in_time_order(scans)
  claim every trip in result.trips {
    any at in 0..timeline.size { is_trip_from(timeline, at, trip) }
  }

  // Each shipment that stands has exactly one trip, and the trips are in the same order.
  claim is_one_trip_each(timeline, standing_shipments(timeline, timeline.size), result.trips)

  // Each return that ends no trip is listed once, unless it repeats the return before it. It
  // has its place among the trips.
  claim is_one_return_each(timeline, unmatched_returns(timeline, timeline.size), result.unmatched)

  // Each report that falls in no trip is listed once.
  claim are_days_of(timeline, stray_reports(timeline, timeline.size), result.stray_reports)

  ordered = in_time_order(scans)
  History {
    trips: find_trips(ordered),
    unmatched: find_unmatched_returns(ordered),
    stray_reports: find_stray_reports(ordered),
  }
}

pub proof fn a_return_scan_gives_the_date_and_the_carrier(scans: [Scan], at: Size) {
  spec timeline = in_time_order(scans)
  spec next = next_sighting(timeline, at)
  claim if next < timeline.size
      and timeline[at].event is :shipped(account)
      and timeline[next].event is :returned(via) {
    any trip in reconstruct(scans).trips {
      trip.account == account
        and trip.shipped == timeline[at].day
        and trip.back == Return.scanned(timeline[next].day, via)
        and trip.other_carrier() == if via == account { none } else { via }
    }
  }

  prove if at < timeline.size { range_list(0, timeline.size)[at] == at }
  prove if is_standing_shipment(timeline, at) {
    standing_shipments(timeline, timeline.size).has(at)
  }
}

pub fn in_time_order(scans: [Scan]) -> List<Scan> {
  claim is_permutation(result, scans)
  claim result.sorted(is_earlier) and keeps_ties(result, scans, is_earlier)

  var ordered = copy scans
  ordered.sort_by_int(scan => scan.instant())
  ordered
}

// Whether two different scans share an instant, so that only their order says which came first.
pub fn has_tie(scans: [Scan]) -> Bool {
  ordered = in_time_order(scans)
  for at in 1..ordered.size {
    (before, scan) = (ordered[at - 1], ordered[at])
    if before.instant() == scan.instant() and before.event != scan.event { return true }
  }

  false
}

spec fn is_earlier(one: Scan, other: Scan) -> Bool {
  one.day < other.day or (one.day == other.day and one.ms < other.ms)
}

pub spec fn is_sighting(scan: Scan) -> Bool { scan.event is :filled | :shipped(_) | :returned(_) }

spec fn is_report_at(timeline: [Scan], at: Int) -> Bool {
  0 <= at < timeline.size and timeline[at].event is :reported_lost
}

// The nearest position on each side that isn't a report. It may be outside the timeline.
pub spec fn next_sighting(timeline: [Scan], at: Int) -> Int {
  claim result > at and not is_report_at(timeline, result)
  claim every between in at + 1..result { is_report_at(timeline, between) }
  decreases timeline.size - at

  if is_report_at(timeline, at + 1) { next_sighting(timeline, at + 1) } else { at + 1 }
}

spec fn previous_sighting(timeline: [Scan], at: Int) -> Int {
  claim result < at and not is_report_at(timeline, result)
  claim every between in result + 1..at { is_report_at(timeline, between) }
  decreases at

  if is_report_at(timeline, at - 1) { previous_sighting(timeline, at - 1) } else { at - 1 }
}

// The positions of the shipments before `end`. One that the next scan repeats doesn't stand.
spec fn standing_shipments(timeline: [Scan], end: Int) -> [Int] {
  range_list(0, end).filter(at => is_standing_shipment(timeline, at))
}

spec fn is_standing_shipment(timeline: [Scan], at: Int) -> Bool {
  timeline.get(at) is some(scan)
    and scan.event is :shipped(_)
    and not (timeline.get(next_sighting(timeline, at)) is some(next)
      and next.event is :shipped(_)
      and is_soon_after(scan, next))
}

spec fn is_soon_after(earlier: Scan, later: Scan) -> Bool {
  later.day == earlier.day or (later.day == earlier.day + 1 and later.ms + 43_200_000 < earlier.ms)
}

spec fn is_one_trip_each(timeline: [Scan], starts: [Int], trips: [Trip]) -> Bool {
  trips.size == starts.size
    and every nth, trip in trips { is_trip_from(timeline, starts[nth], trip) }
}

// Whether the trip starts with the scan at this position, ends as the next scan shows, and has the
// first of any reports between them.
spec fn is_trip_from(timeline: [Scan], at: Int, trip: Trip) -> Bool {
  next = next_sighting(timeline, at)
  0 <= at < timeline.size
    and is_start_of(timeline[at], trip)
    and (if next < timeline.size { is_end_of(timeline[next], trip) } else { trip.back is none })
    and if next > at + 1 { trip.reported == timeline[at + 1].day } else { trip.reported is none }
}

spec fn is_end_of(scan: Scan, trip: Trip) -> Bool {
  match trip.back {
    none => false
    some(:scanned(day, via)) => scan.event == :returned(via) and day == scan.day
    some(:inferred(possible)) => scan.event is :filled | :shipped(_)
      and possible.first == trip.shipped
      and possible.last == scan.day
  }
}

// The positions of the returns before `end` that have no shipment.
spec fn unmatched_returns(timeline: [Scan], end: Int) -> [Int] {
  range_list(0, end).filter(at => is_unmatched_return(timeline, at))
}

spec fn is_unmatched_return(timeline: [Scan], at: Int) -> Bool {
  scan = timeline.get(at) else return false
  if scan.event is not :returned(_) { return false }
  before = timeline.get(previous_sighting(timeline, at)) else return true
  before.event is :filled or (before.event is :returned(_) and not is_soon_after(before, scan))
}

spec fn is_one_return_each(timeline: [Scan], positions: [Int], listed: [UnmatchedReturn]) -> Bool {
  listed.size == positions.size
    and every nth, unmatched in listed { is_return_at(timeline, positions[nth], unmatched) }
}

spec fn is_return_at(timeline: [Scan], at: Int, unmatched: UnmatchedReturn) -> Bool {
  0 <= at < timeline.size
    and timeline[at].event == :returned(unmatched.via)
    and unmatched.day == timeline[at].day
    and unmatched.last_seen == timeline.get(previous_sighting(timeline, at))?.day
    and unmatched.trips_before == standing_shipments(timeline, at).size
}

// The positions of the reports before `end` that fall in no trip.
spec fn stray_reports(timeline: [Scan], end: Int) -> [Int] {
  range_list(0, end).filter(at => is_report_at(timeline, at) and not is_out_before(timeline, at))
}

spec fn is_out_before(timeline: [Scan], at: Int) -> Bool {
  is_standing_shipment(timeline, previous_sighting(timeline, at))
}

spec fn are_days_of(timeline: [Scan], positions: [Int], listed: [Day]) -> Bool {
  listed.size == positions.size
    and every nth, day in listed { timeline.get(positions[nth])?.day == day }
}

// Each trip ends no sooner than it starts, and is over by the day that any later one starts.
spec fn never_overlap(trips: [Trip]) -> Bool {
  every later, trip in trips {
    (if trip.back is some(back) { trip.shipped <= back.booked() })
      and every earlier in 0..later { trips[earlier].is_back_by(trip.shipped) }
  }
}

pub spec fn is_start_of(scan: Scan, trip: Trip) -> Bool {
  scan.event == :shipped(trip.account) and scan.day == trip.shipped
}

spec fn shipment_count(scans: [Scan]) -> Int { scans.count(scan => scan.event is :shipped(_)) }

spec fn is_covered(scan: Scan, scans: [Scan], trips: [Trip]) -> Bool {
  if scan.event is :shipped(_) {
    any trip in trips { may_leave_on(trip.shipped, scan, scans) }
  }
}

spec fn may_leave_on(day: Int, shipment: Scan, scans: [Scan]) -> Bool {
  day == shipment.day or (day > shipment.day and is_shipped_again_overnight(scans, shipment.day))
}

spec fn is_shipped_again_overnight(scans: [Scan], day: Int) -> Bool {
  any late in scans {
    late.event is :shipped(_) and late.day == day and any early in scans {
      early.event is :shipped(_) and early.day > day and is_soon_after(late, early)
    }
  }
}

spec fn is_in_order(scans: [Scan]) -> Bool {
  every later in 0..scans.size {
    every earlier in 0..later { scans[earlier].day <= scans[later].day }
  }
}

fn find_trips(scans: [Scan]) -> List<Trip> {
  proved require is_in_order(scans)
  claim never_overlap(result)
  claim result.size <= shipment_count(scans)
  claim every scan in scans { is_covered(scan, scans, result) }
  claim every trip in result {
    any at in 0..scans.size { is_trip_from(scans, at, trip) }
  }

  claim is_one_trip_each(scans, standing_shipments(scans, scans.size), result)

  var trips = List<Trip>()
  for at, scan in scans {
    invariant is_one_trip_each(scans, standing_shipments(scans, at), trips)
    invariant trips.size <= shipment_count(scans[..at])
    invariant every done in scans[..at] {
      is_covered(done, scans, trips)
        or (scans.get(next_sighting(scans, at - 1)) is some(again)
          and again.event is :shipped(_)
          and may_leave_on(again.day, done, scans))
    }

    :shipped(account) = scan.event else continue
    next = scan_after(scans, at)
    if next is some(again) and is_repeat(scan, again) { continue }
    trips.push(Trip {
      account,
      shipped: scan.day,
      back: next.map(seen => return_shown_by(seen, scan.day)),
      reported: if scans.get(at + 1) is some(row) and row.is_report() { row.day } else { none },
    })
  }

  trips
}

// These pass over reports, which neither end a trip nor break a row of repeats.
fn scan_after(scans: [Scan], at: Size) -> Scan? {
  claim result == scans.get(next_sighting(scans, at))

  scans[at + 1..].first_where(scan => not scan.is_report())
}

fn scan_before(scans: [Scan], at: Size) -> Scan? {
  claim result == scans.get(previous_sighting(scans, at))

  scans[..at].last_where(scan => not scan.is_report())
}

// Whether two scans in a row are of one movement: the keg was read twice, or put on another truck.
fn is_repeat(scan: Scan, next: Scan) -> Bool {
  (scan.event, next.event) is (:shipped(_), :shipped(_)) | (:returned(_), :returned(_))
    and (next.day == scan.day or next.instant() - scan.instant() < repeat_window.ms())
}

fn begins_a_trip(scans: [Scan], at: Size) -> Bool {
  scans[at].event is :shipped(_)
    and not (scan_after(scans, at) is some(next) and is_repeat(scans[at], next))
}

fn return_shown_by(next: Scan, shipped: Day) -> Return {
  match next.event {
    :returned(via) => :scanned(next.day, via)
    :filled | :shipped(_) => :inferred(Span { first: shipped, last: next.day })
    :reported_lost => panic("a report doesn't end a trip")
  }
}

fn find_unmatched_returns(scans: [Scan]) -> List<UnmatchedReturn> {
  proved require is_in_order(scans)
  claim is_one_return_each(scans, unmatched_returns(scans, scans.size), result)

  var unmatched = List<UnmatchedReturn>(), trips_before: Size = 0
  for at, scan in scans {
    invariant trips_before == standing_shipments(scans, at).size

    if begins_a_trip(scans, at) { trips_before += 1 }
    :returned(via) = scan.event else continue
    previous = scan_before(scans, at)
    if previous is some(before) {
      if is_repeat(before, scan) or before.event is :shipped(_) { continue }
    }

    unmatched.push(UnmatchedReturn { via, day: scan.day, last_seen: previous?.day, trips_before })
  }

  unmatched
}

fn find_stray_reports(scans: [Scan]) -> List<Day> {
  proved require is_in_order(scans)
  claim are_days_of(scans, stray_reports(scans, scans.size), result)

  var strays = List<Day>(), is_out = false
  for at, scan in scans {
    invariant is_out == is_out_before(scans, at)

    match scan.event {
      :filled | :returned(_) => is_out = false
      :shipped(_) => is_out = begins_a_trip(scans, at)
      :reported_lost => if not is_out { strays.push(scan.day) }
    }
  }

  strays
}
