import ./fixtures { keg_of, north, south }
import ./trips { Event }

const january = Span { first: 1, last: 31 }
const february = Span { first: 32, last: 59 }
const march = Span { first: 60, last: 90 }

// The books of north and south, for one keg with these scans.
fn books_for(events: [(Day, Event)]) -> List<Book> { books.by_account([keg_of(events)], 2) }

// Takes the counts received, returned and held, and lists what's found about each.
fn findings(book: Book, period: Span, stated: [Size; 3]) -> Text {
  statement = Statement { period, received: stated[0], returned: stated[1], held: stated[2] }
  compared =
    IndexedBook(book, Limits { transit: 3, lost_after: 80 }, [statement]).compare(statement)
  counts = [
    ("received", compared.received),
    ("returned", compared.returned),
    ("held", compared.held),
  ]
  var found = List<Text>()
  for (name, count) in counts {
    for cause in causes.Cause.all {
      share = count.explanation.share(cause)
      if share != 0 { found.push("{name} {share} {cause.heading}") }
    }

    rest = count.explanation.unexplained
    if rest != 0 { found.push("{name} {rest} unexplained") }
  }

  found.join(", ")
}

test "a keg on its way out is timing, for as long as a journey takes" {
  late = books_for([(29, :shipped(north))])[0]
  expect findings(late, january, [1, 0, 1]) == ""
  expect findings(late, january, [0, 0, 0]) == "received -1 timing, held -1 timing"
  expect findings(late, february, [1, 0, 1]) == "received 1 timing"

  early = books_for([(28, :shipped(north))])[0]
  expect findings(early, january, [0, 0, 0]) == "received -1 unexplained, held -1 unexplained"
  expect findings(early, february, [1, 0, 1]) == "received 1 unexplained"
}

test "a keg on its way home is timing, for as long as a journey takes" {
  soon = books_for([(5, :shipped(north)), (34, :returned(north))])[0]
  expect findings(soon, january, [1, 1, 0]) == "returned 1 timing, held -1 timing"
  expect findings(soon, february, [0, 0, 0]) == "returned -1 timing"

  later = books_for([(5, :shipped(north)), (35, :returned(north))])[0]
  expect findings(later, january, [1, 1, 0]) == "returned 1 unexplained, held -1 unexplained"
}

test "a keg on its way home is unexplained until the scans show that it arrived" {
  book = books_for([(5, :shipped(north))])[0]
  expect findings(book, january, [1, 1, 0]) == "returned 1 unexplained, held -1 unexplained"
}

test "an inferred return may be in any period of its range, and no other" {
  book = books_for([(5, :shipped(north)), (50, :filled)])[0]
  expect findings(book, january, [1, 1, 0]) == "returned 1 timing, held -1 timing"
  expect findings(book, february, [0, 0, 0]) == "returned -1 timing"
  expect findings(book, february, [0, 1, 0]) == ""
  expect findings(book, march, [0, 1, 1]) == "returned 1 unexplained, held 1 unexplained"
}

test "a keg that comes back through another distributor shows on both accounts" {
  both = books_for([(5, :shipped(north)), (50, :returned(south))])
  expect findings(both[0], february, [0, 0, 1]) == "returned -1 elsewhere, held 1 elsewhere"
  expect findings(both[1], february, [0, 1, 0]) == "returned 1 elsewhere"

  // North can't have returned it too.
  expect findings(both[0], february, [0, 1, 0]) == "returned -1 elsewhere, returned 1 unexplained"
}

test "a missing keg is explained only once it's long absent" {
  expect findings(books_for([(10, :shipped(north))])[0], march, [0, 0, 0]) == "held -1 long absent"
  expect findings(books_for([(11, :shipped(north))])[0], march, [0, 0, 0]) == "held -1 unexplained"
}

test "a reported keg may be long absent from that day, until it's back" {
  book = books_for([(5, :shipped(north)), (31, :reported_lost), (70, :returned(north))])[0]
  expect findings(book, Span { first: 1, last: 30 }, [1, 0, 0]) == "held -1 unexplained"
  expect findings(book, january, [1, 0, 0]) == "held -1 long absent"
  expect findings(book, january, [1, 0, 1]) == ""
  expect findings(book, february, [0, 0, 0]) == "held -1 long absent"
  expect findings(book, march, [0, 1, 0]) == ""
}

test "a keg that's reported on its way out is timing, and was still to be received" {
  book = books_for([(30, :shipped(north)), (31, :reported_lost)])[0]
  expect findings(book, january, [0, 0, 0]) == "received -1 timing, held -1 timing"
  expect findings(book, Span { first: 1, last: 59 }, [0, 0, 0])
    == "received -1 unexplained, held -1 long absent"
}

test "a return with no shipment explains a keg that the books never saw leave" {
  book = books_for([(35, :filled), (70, :returned(north))])[0]
  expect findings(book, january, [1, 0, 1]) == "received 1 unexplained, held 1 unexplained"
  expect findings(book, february, [1, 0, 1]) == "received 1 unscanned, held 1 unscanned"
  expect findings(book, march, [0, 1, 0]) == "returned 1 unscanned"
}

test "only statements with no gap between them are added up" {
  (first, second, third) = (sample(january, 1), sample(february, 10), sample(march, 100))
  expect run_totals([]).is_empty() and run_totals([first, third]).is_empty()
  expect run_totals([first, second, sample(Span { first: 61, last: 90 }, 100)])
    == [Statement { period: Span { first: 1, last: 59 }, received: 33, returned: 22, held: 10 }]
}

fn sample(period: Span, kegs: Size) -> Statement {
  Statement { period, received: 3 * kegs, returned: 2 * kegs, held: kegs }
}
