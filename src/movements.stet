// Counts the kegs received and returned in any period, from one pass over an account's book.
part of statements

// The kegs that reached a distributor, or those that left it.
data Movements {
  own: List<Batch>,
  own_as_booked: List<Batch>,  // the same kegs, each on the one day that the books have
  strayed: List<Batch> = [],   // booked to this account, but brought back by another
  carried: List<Batch> = [],
  unscanned: List<Batch>,
}

fn arrivals_in(book: Book, limits: Limits) -> Movements {
  claim every period: Span {
    result.expected(period) == expected_received(book, period, limits)
  }

  var own = List<Span>(), own_as_booked = List<Span>()
  for at, trip in book.trips {
    invariant every period: Span {
      is_listed_so_far(
        own,
        own_as_booked,
        [],
        period,
        expected_received(Book { trips: book.trips[..at] }, period, limits),
      )
    }

    own.push(arrival(trip, limits))
    own_as_booked.push(days.only(trip.shipped))
  }

  Movements {
    own: batches.of(own),
    own_as_booked: batches.of(own_as_booked),
    unscanned: batches.of(book.unmatched.map(unmatched => time_away(unmatched))),
  }
}

fn departures_in(book: Book, limits: Limits) -> Movements {
  claim every period: Span {
    result.expected(period) == expected_returned(book, period, limits)
  }

  var own = List<Span>(), own_as_booked = List<Span>(), strayed = List<Span>()
  for at, trip in book.trips {
    invariant every period: Span {
      is_listed_so_far(
        own,
        own_as_booked,
        strayed,
        period,
        expected_returned(Book { trips: book.trips[..at] }, period, limits),
      )
    }

    back = trip.back else continue
    if trip.other_carrier() is none {
      own.push(departure(trip.shipped, back, limits))
      own_as_booked.push(days.only(back.booked()))
    } else {
      strayed.push(days.only(back.booked()))
    }
  }

  var carried = List<Span>()
  for at, trip in book.carried {
    invariant every period: Span {
      expected_returned(Book { carried: book.carried[..at] }, period, limits).elsewhere
        == Range { least: spans_within(carried, period), most: spans_overlapping(carried, period) }
    }

    carried.push(carried_departure(trip, limits))
  }

  Movements {
    own: batches.of(own),
    own_as_booked: batches.of(own_as_booked),
    strayed: batches.of(strayed),
    carried: batches.of(carried),
    unscanned: batches.of(book.unmatched.map(back => journey_home(time_away(back), limits))),
  }
}

fn Movements.count_in(self, period: Span) -> BookedCount {
  claim is_count_of(result, @expected(period))

  (booked, strayed) = (within(@own_as_booked, period), within(@strayed, period))
  var count = BookedCount { booked: booked + strayed }
  count.allowances.of(:timing) = Allowance {
    maybe_fewer: booked - within(@own, period),
    maybe_more: overlapping(@own, period) - booked,
  }

  // This is only ever likely, since the evidence may be an empty keg that was scanned again in the
  // yard.
  unscanned = within(@unscanned, period)
  count.allowances.of(:unscanned_shipment) = Allowance {
    likely: unscanned,
    maybe_more: overlapping(@unscanned, period) - unscanned,
  }

  carried = within(@carried, period)
  count.allowances.of(:credited_elsewhere) = Allowance {
    certain: carried - strayed,
    maybe_more: overlapping(@carried, period) - carried,
  }

  count
}

spec fn is_listed_so_far(
  own: [Span],
  own_as_booked: [Span],
  strayed: [Span],
  period: Span,
  expected: Expected,
) -> Bool {
  booked = spans_within(own_as_booked, period)
  expected.booked == booked + spans_within(strayed, period)
    and expected.timing.least == spans_within(own, period) - booked
    and expected.timing.most == spans_overlapping(own, period) - booked
    and expected.elsewhere.least == -spans_within(strayed, period)
}

spec fn Movements.expected(self, period: Span) -> Expected {
  Span { first, last } = period
  booked = kegs_within(@own_as_booked, first, last)
  strayed = kegs_within(@strayed, first, last)
  Expected {
    booked: booked + strayed,
    timing: Range {
      least: kegs_within(@own, first, last) - booked,
      most: kegs_overlapping(@own, first, last) - booked,
    },
    unscanned: Range { least: 0, most: kegs_overlapping(@unscanned, first, last) },
    long_absent: Range { least: 0, most: 0 },
    elsewhere: Range {
      least: kegs_within(@carried, first, last) - strayed,
      most: kegs_overlapping(@carried, first, last) - strayed,
    },
  }
}
