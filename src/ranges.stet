// What the books should count, and how far each cause may move that count. These definitions share
// no helper with the code that they check, so that one slip can't change both.
part of statements

spec data Range { least: Int, most: Int }

spec data Expected {
  booked: Int,
  timing: Range,
  unscanned: Range,
  long_absent: Range,
  elsewhere: Range,
}

pub spec fn is_comparison_of(
  compared: Comparison,
  statement: Statement,
  book: Book,
  limits: Limits,
) -> Bool {
  Statement { period, received, returned, held } = statement
  compared.period == period
    and is_judged_by(compared.received, received, expected_received(book, period, limits))
    and is_judged_by(compared.returned, returned, expected_returned(book, period, limits))
    and is_judged_by(compared.held, held, expected_held(book, period.last, limits))
}

spec fn expected_received(book: Book, period: Span, limits: Limits) -> Expected {
  late = book.trips.count(
    trip => trip.shipped >= period.first and may_be_outbound(trip, period.last, limits)
  )
  early = book.trips.count(trip => may_be_outbound(trip, period.first - 1, limits))
  unscanned =
    book.unmatched.count(back => back.day >= period.first and may_have_gone_by(back, period.last))
  Expected {
    booked: book.trips.count(trip => period.first <= trip.shipped <= period.last),
    timing: Range { least: -late, most: early },
    unscanned: Range { least: 0, most: unscanned },
    long_absent: Range { least: 0, most: 0 },
    elsewhere: Range { least: 0, most: 0 },
  }
}

spec fn expected_returned(book: Book, period: Span, limits: Limits) -> Expected {
  eve = period.first - 1
  sent_before = book.trips.count(
    trip => not went_astray(trip)
      and is_back(trip, period.last)
      and may_be_homebound(trip, eve, limits)
  )
  seen_after =
    book.trips.count(trip => not went_astray(trip) and may_be_homebound(trip, period.last, limits))
  unscanned = book.unmatched.count(
    back => period.first <= back.day <= period.last + limits.transit
      and may_have_gone_by(back, period.last)
  )
  strayed = book.trips.count(trip => went_astray(trip) and came_back_in(trip, period))
  carried = book.carried.count(
    trip => came_back_in(trip, period) and not may_be_homebound(trip, eve, limits)
  )
  maybe_carried = book.carried.count(
    trip => may_be_homebound(trip, eve, limits) or may_be_homebound(trip, period.last, limits)
  )
  Expected {
    booked: book.trips.count(trip => came_back_in(trip, period)),
    timing: Range { least: -sent_before, most: seen_after },
    unscanned: Range { least: 0, most: unscanned },
    long_absent: Range { least: 0, most: 0 },
    elsewhere: Range { least: carried - strayed, most: carried - strayed + maybe_carried },
  }
}

spec fn expected_held(book: Book, day: Int, limits: Limits) -> Expected {
  on_the_road = book.trips.count(trip => may_be_on_the_road(trip, day, limits))
  unscanned = book.unmatched.count(back => back.day > day and may_have_gone_by(back, day))
  long_absent = book.trips.count(
    trip => is_in_the_trade(trip, day, limits) and is_long_absent(trip, day, limits)
  )
  handed_on = book.trips.count(
    trip => is_in_the_trade(trip, day, limits)
      and not is_long_absent(trip, day, limits)
      and went_astray(trip)
  )
  drift = balance_drift(book, day)
  taken_in = book.carried.count(trip => is_out(trip, day))
  sent_home = book.carried.count(trip => is_out(trip, day) and may_be_homebound(trip, day, limits))
  Expected {
    booked: book.trips.count(trip => is_out(trip, day)),
    timing: Range { least: -on_the_road, most: 0 },
    unscanned: Range { least: 0, most: unscanned },
    long_absent: Range { least: -long_absent, most: 0 },
    elsewhere: Range {
      least: min(drift, 0) - handed_on - sent_home,
      most: max(drift, 0) + taken_in,
    },
  }
}

// How far returns through other distributors have thrown out a running balance.
spec fn balance_drift(book: Book, day: Int) -> Int {
  book.trips.count(trip => trip.shipped <= day and went_astray(trip) and is_back(trip, day))
    - book.carried.count(trip => is_back(trip, day))
}

// Each of these says where a keg is, or may be, at the end of a day.
spec fn is_back(trip: Trip, day: Int) -> Bool {
  match trip.back {
    none => false
    some(:scanned(scanned, _)) => scanned <= day
    some(:inferred(possible)) => possible.last <= day
  }
}

spec fn is_out(trip: Trip, day: Int) -> Bool { trip.shipped <= day and not is_back(trip, day) }

// No journey runs past the end of the calendar.
spec fn may_be_outbound(trip: Trip, day: Int, limits: Limits) -> Bool {
  is_out(trip, day) and day < trip.shipped + limits.transit and day < days.last_day
}

spec fn may_be_homebound(trip: Trip, day: Int, limits: Limits) -> Bool {
  match trip.back {
    none => false
    some(:scanned(scanned, _)) => trip.shipped <= day < scanned <= day + limits.transit
    some(:inferred(possible)) => possible.first <= day < possible.last
  }
}

// A keg that went astray makes its journey home on the carrier's account.
spec fn may_be_on_the_road(trip: Trip, day: Int, limits: Limits) -> Bool {
  may_be_outbound(trip, day, limits)
    or (is_out(trip, day) and may_be_homebound(trip, day, limits) and not went_astray(trip))
}

spec fn is_in_the_trade(trip: Trip, day: Int, limits: Limits) -> Bool {
  is_out(trip, day) and not may_be_on_the_road(trip, day, limits)
}

spec fn is_long_absent(trip: Trip, day: Int, limits: Limits) -> Bool {
  trip.shipped + limits.lost_after <= day or (trip.reported is some(reported) and reported <= day)
}

spec fn may_have_gone_by(back: UnmatchedReturn, day: Int) -> Bool {
  if back.last_seen is some(seen) { seen <= day }
}

spec fn came_back_in(trip: Trip, period: Span) -> Bool {
  is_back(trip, period.last) and not is_back(trip, period.first - 1)
}

spec fn went_astray(trip: Trip) -> Bool {
  trip.back is some(:scanned(_, via)) and via != trip.account
}

spec fn is_count_of(count: BookedCount, expected: Expected) -> Bool {
  count.booked == expected.booked
    and spans(count.allowances.of(:timing), expected.timing)
    and spans(count.allowances.of(:unscanned_shipment), expected.unscanned)
    and spans(count.allowances.of(:long_absent), expected.long_absent)
    and spans(count.allowances.of(:credited_elsewhere), expected.elsewhere)
}

spec fn is_held_so_far(count: BookedCount, done: Book, day: Int, limits: Limits) -> Bool {
  is_count_of(count, expected_held(done, day, limits))
    and count.allowances.of(:credited_elsewhere).likely == balance_drift(done, day)
    and count.allowances.of(:unscanned_shipment) == causes.Allowance {}
}

spec fn spans(allowance: causes.Allowance, range: Range) -> Bool {
  allowance.certain + min(allowance.likely, 0) - allowance.maybe_fewer == range.least
    and allowance.certain + max(allowance.likely, 0) + allowance.maybe_more == range.most
}

// Each cause is within its range, and exactly what they can't reach between them is unexplained.
spec fn is_judged_by(count: Count, stated: Int, expected: Expected) -> Bool {
  count.stated == stated
    and count.booked == expected.booked
    and is_within(count.explanation.share(:timing), expected.timing)
    and is_within(count.explanation.share(:unscanned_shipment), expected.unscanned)
    and is_within(count.explanation.share(:long_absent), expected.long_absent)
    and is_within(count.explanation.share(:credited_elsewhere), expected.elsewhere)
    and count.explanation.unexplained
      == min(stated - reach(expected).least, 0) + max(stated - reach(expected).most, 0)
}

pub spec fn is_in_reach(statement: Statement, book: Book, limits: Limits) -> Bool {
  Statement { period, received, returned, held } = statement
  is_within(received, reach(expected_received(book, period, limits)))
    and is_within(returned, reach(expected_returned(book, period, limits)))
    and is_within(held, reach(expected_held(book, period.last, limits)))
}

// The counts that a distributor could fairly state.
spec fn reach(expected: Expected) -> Range {
  Expected { booked, timing, unscanned, long_absent, elsewhere } = expected
  Range {
    least: booked + timing.least + unscanned.least + long_absent.least + elsewhere.least,
    most: booked + timing.most + unscanned.most + long_absent.most + elsewhere.most,
  }
}

spec fn is_within(kegs: Int, range: Range) -> Bool { range.least <= kegs <= range.most }
