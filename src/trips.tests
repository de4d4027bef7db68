import ./fixtures { any_keg, north, shipment, south }

fn record(day: Day, event: Event, ms: MsOfDay = 0) -> Record { Record { day, ms, event } }

fn history_of(records: [Record]) -> History { reconstruct(any_keg, records) }

expect history_of([]) == History { trips: [], unmatched: [] }

test "a return ends the trip, whoever brings the keg back" {
  via = each(north, south)
  history = history_of([record(1, :filled), record(2, :shipped(north)), record(9, :returned(via))])
  expect history == History { trips: [shipment(2, :scanned(9, via))], unmatched: [] }
}

test "a refill implies a return, on any day since the shipment" {
  history =
    history_of([record(2, :shipped(north)), record(30, :filled), record(31, :shipped(south))])
  expect history.trips
    == [shipment(2, :inferred(Span { first: 2, last: 30 })), shipment(31, to: south)]
}

test "a shipment implies a return when the refill missed its scan too" {
  next = each(north, south)
  expect history_of([record(2, :shipped(north)), record(3, :shipped(next))]).trips
    == [shipment(2, :inferred(Span { first: 2, last: 3 })), shipment(3, to: next)]
}

test "of two shipments in a row on one day, the last stands" {
  last = each(north, south)
  expect history_of([record(2, :shipped(north)), record(2, :shipped(last))]).trips
    == [shipment(2, to: last)]
}

test "of two returns in a row on one day, the first stands" {
  records = [record(2, :shipped(north)), record(9, :returned(north)), record(9, :returned(south))]
  expect history_of(records)
    == History { trips: [shipment(2, :scanned(9, north))], unmatched: [], has_tie: true }
}

test "the time of day orders a keg that goes out and comes back on one day" {
  records = [record(2, :returned(north), ms: 900), record(2, :shipped(north), ms: 100)]
  expect history_of(records).trips == [shipment(2, :scanned(2, north))]
}

test "scans made at the same instant are taken in the order of the file" {
  (out, back) = (record(2, :shipped(north)), record(2, :returned(south)))
  expect history_of([out, back]).trips == [shipment(2, :scanned(2, south))]
  expect history_of([back, out]).trips == [shipment(2)]
}

test "a return with no shipment is kept apart from the trips" {
  history =
    history_of([record(1, :returned(north)), record(2, :filled), record(9, :returned(south))])
  expect history.trips.is_empty()
  expect history.unmatched == [
    UnmatchedReturn { via: north, day: 1, last_seen: none, trips_before: 0 },
    UnmatchedReturn { via: south, day: 9, last_seen: 2, trips_before: 0 },
  ]
}

test "the order of the rows doesn't matter, apart from ties" (drawn: List<Record>) {
  var records = drawn.sorted_by(one => (one.day, one.ms))
  records.dedup_by(one => (one.day, one.ms))
  expect history_of(records.reversed()) == history_of(records)
}

type MinuteOfDay = Int where 0 <= it < 24 * 60
type GapMinutes = Int where 0 <= it <= 25 * 60
data Reread { gap: GapMinutes, is_north: Bool }

// Returns reads of one keg in a row, grouped so that each is with those that repeat it.
fn bursts_of(
  start: MinuteOfDay,
  rereads: [Reread],
  event: fn(AccountId) -> Event,
) -> List<List<Record>> {
  var bursts = List<List<Record>>(), minute: Int = start
  for reread in rereads {
    is_same_day = minute / 1440 == (minute + reread.gap) / 1440
    if bursts.is_empty() or not (is_same_day or reread.gap < 12 * 60) { bursts.push([]) }
    minute += reread.gap
    named = if reread.is_north { north } else { south }
    bursts[bursts.size - 1].push(record(minute / 1440, event(named), ms: minute % 1440 * 60_000))
  }

  bursts
}

test "a shipment makes one trip, however often it's read" (
  start: MinuteOfDay,
  rereads: List<Reread>,
) {
  bursts = bursts_of(start, rereads, to => :shipped(to))
  found = history_of(bursts.flat_map(burst => burst)).trips
  expect found.map(one => (one.shipped, Event.shipped(one.account)))
    == bursts.map(burst => burst[burst.size - 1]).map(last => (last.day, last.event))
}

test "a return is listed once, however often it's read" (
  start: MinuteOfDay,
  rereads: List<Reread>,
) {
  bursts = bursts_of(start, rereads, via => :returned(via))
  found = history_of(bursts.flat_map(burst => burst)).unmatched
  expect found.map(one => (one.day, Event.returned(one.via)))
    == bursts.map(burst => (burst[0].day, burst[0].event))
}

test "across midnight, a repeat is less than 12 hours later" {
  event = each(Event.shipped(north), Event.returned(north))
  (day, hour) = (each(days.first_day, -1, days.last_day - 1), 3_600_000)
  (ms, movements) = each((8 * hour - 1, 1), (8 * hour, 2))
  history = history_of([record(day, event, ms: 20 * hour), record(day + 1, event, ms)])
  expect history.trips.size + history.unmatched.size == movements
}

fn report(day: Day, ms: MsOfDay = 0) -> Record { record(day, :reported_lost, ms) }

fn days_reported(records: [Record]) -> List<Day?> {
  history_of(records).trips.map(one => one.reported)
}

test "a trip keeps its earliest report, and stays out" {
  expect history_of([report(20), record(2, :shipped(north)), report(10), report(10)]).trips
    == [Trip { ..shipment(2), reported: 10 }]
}

test "a report goes to the trip that the keg is on at that time of day" {
  records = [
    record(2, :shipped(north)),
    record(9, :returned(north), ms: 200),
    record(9, :shipped(south), ms: 400),
  ]
  expect days_reported(records + [report(9, ms: 100)]) == [9, none]
  expect days_reported(records + [report(9, ms: 300)]) == [none, none]
  expect days_reported(records + [report(9, ms: 500)]) == [none, 9]
}

test "a report made at the instant of a scan is taken in the order of the file" {
  out = record(2, :shipped(north))
  expect days_reported([out, report(2)]) == [2] and days_reported([report(2), out]) == [none]
  expect history_of([out, report(2)]).has_tie
    and not history_of([out, report(3), report(3)]).has_tie
}

test "a report between a shipment and its repeat is of no trip" {
  records = [record(2, :shipped(north)), report(2, ms: 100), record(2, :shipped(south), ms: 200)]
  expect history_of(records)
    == History { trips: [shipment(2, to: south)], unmatched: [], stray_reports: [2] }
}

// These are eight hours apart, so that there are ties, and repeats across midnight.
type Shift = Int where 0 <= it <= 8

fn records_in_shifts(drawn: [(Shift, Event)]) -> List<Record> {
  drawn.map(((shift, event)) => record(shift / 3, event, ms: shift % 3 * 8 * 3_600_000))
}

fn without_reports(records: [Record]) -> List<Record> {
  records.filter(one => one.event is not :reported_lost)
}

test "reports change no trip's dates, and no return with no shipment" (
  drawn: List<(Shift, Event)>,
) {
  records = records_in_shifts(drawn)
  found = history_of(records)
  without = history_of(without_reports(records))
  expect found.trips.map(one => Trip { ..one, reported: none }) == without.trips
  expect found.unmatched == without.unmatched
}

test "a report is stray exactly when, without the others, no trip takes it" (
  drawn: List<(Shift, Event)>,
) {
  records = in_time_order(records_in_shifts(drawn))
  var strays = List<Day>()
  for at, one in records {
    if one.event is not :reported_lost { continue }
    alone = without_reports(records[..at]) + [one] + without_reports(records[at + 1..])
    if days_reported(alone).all(day => day is none) { strays.push(one.day) }
  }

  expect history_of(records).stray_reports == strays
}
