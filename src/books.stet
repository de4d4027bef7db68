// The brewery's books: what the scans show, sorted by account.
import ./fleet { Keg }
import ./trips { Trip, UnmatchedReturn }

pub data Book {
  shipments: List<Trip> = [],
  carried: List<Trip> = [],  // other accounts' kegs that this one brought back
  unmatched: List<UnmatchedReturn> = [],
  never_seen_again: List<(Text, Trip)> = [],  // the shipments with no return, by serial
}

// Returns a Book for each account, in the order of their ids.
pub fn by_account(kegs: [Keg], account_count: Size) -> List<Book> {
  // A trip is charged only to the account that it was shipped to, and none is dropped or doubled.
  claim every id, book in result {
    every trip in book.shipments { Int(trip.account) == id }
  }

  claim shipment_count(result) == trip_count(kegs)

  // Each book has exactly its own account's trips and returns.
  claim result.size == account_count
  claim are_books_of(result, all_trips(kegs), all_unmatched(kegs))

  // Each keg that never came back is listed once, under its own serial.
  claim every book in result { lists_its_unseen_kegs(book) }
  claim have_true_serials(result, trips_with_serials(kegs))

  var books = List.filled(account_count, Book {})
  for at, keg in kegs {
    invariant shipment_count(books) == trip_count(kegs[..at])
    invariant are_books_of(books, all_trips(kegs[..at]), all_unmatched(kegs[..at]))
    invariant every book in books { lists_its_unseen_kegs(book) }
    invariant have_true_serials(books, trips_with_serials(kegs[..at]))

    for done, unmatched in keg.history.unmatched {
      invariant shipment_count(books) == trip_count(kegs[..at])
      invariant are_books_of(
        books,
        all_trips(kegs[..at]),
        all_unmatched(kegs[..at]) + keg.history.unmatched[..done],
      )
      invariant every book in books { lists_its_unseen_kegs(book) }
      invariant have_true_serials(books, trips_with_serials(kegs[..at]))

      books[Int(unmatched.via)].unmatched.push(unmatched)
    }

    for done, trip in keg.history.trips {
      invariant shipment_count(books) == trip_count(kegs[..at]) + done
      invariant are_books_of(
        books,
        all_trips(kegs[..at]) + keg.history.trips[..done],
        all_unmatched(kegs[..at + 1]),
      )
      invariant every book in books { lists_its_unseen_kegs(book) }
      invariant have_true_serials(
        books,
        trips_with_serials(kegs[..at]) + with_serial(keg.serial, keg.history.trips[..done]),
      )

      edit book = books[Int(trip.account)]
      book.shipments.push(trip)
      if trip.back is none { book.never_seen_again.push((keg.serial, trip)) }
      if trip.other_carrier() is some(carrier) { books[Int(carrier)].carried.push(trip) }
    }
  }

  books
}

pub data Shipment { serial: Str, trip: Trip }

// Each account's trips with their serials, which a Book leaves out to save memory.
pub fn shipments_by_account(kegs: [Keg], account_count: Size) -> List<List<Shipment>> {
  claim result.size == account_count and are_shipments_of(result, all_trips(kegs))

  var shipments = List.filled(account_count, List<Shipment>())
  for at, keg in kegs {
    invariant are_shipments_of(shipments, all_trips(kegs[..at]))

    for done, trip in keg.history.trips {
      invariant are_shipments_of(shipments, all_trips(kegs[..at]) + keg.history.trips[..done])

      shipments[Int(trip.account)].push(Shipment { serial: keg.serial, trip })
    }
  }

  shipments
}

spec fn are_shipments_of(by_id: [List<Shipment>], trips: [Trip]) -> Bool {
  every id, listed in by_id {
    listed.map(shipment => shipment.trip) == trips.filter(trip => Int(trip.account) == id)
  }
}

spec fn shipment_count(books: [Book]) -> Int { books.sum(book => book.shipments.size) }
spec fn trip_count(kegs: [Keg]) -> Int { kegs.sum(keg => keg.history.trips.size) }

pub spec fn all_trips(kegs: [Keg]) -> [Trip] { kegs.flat_map(keg => keg.history.trips) }

spec fn all_unmatched(kegs: [Keg]) -> [UnmatchedReturn] {
  kegs.flat_map(keg => keg.history.unmatched)
}

spec fn are_books_of(books: [Book], trips: [Trip], unmatched: [UnmatchedReturn]) -> Bool {
  every id, book in books {
    book.shipments == trips.filter(trip => Int(trip.account) == id)
      and book.carried == trips.filter(trip => is_carried_for_another(trip, id))
      and book.unmatched == unmatched.filter(back => Int(back.via) == id)
  }
}

pub spec fn is_carried_for_another(trip: Trip, id: Int) -> Bool {
  trip.back is some(:scanned(_, via)) and Int(via) == id and Int(trip.account) != id
}

pub spec fn lists_its_unseen_kegs(book: Book) -> Bool {
  book.never_seen_again.map(((_, trip)) => trip) == book.shipments.filter(trip => trip.back is none)
}

spec fn have_true_serials(books: [Book], trips: [(Text, Trip)]) -> Bool {
  every id, book in books {
    book.never_seen_again
      == trips.filter(((_, trip)) => Int(trip.account) == id and trip.back is none)
  }
}

spec fn trips_with_serials(kegs: [Keg]) -> [(Text, Trip)] {
  kegs.flat_map(keg => with_serial(keg.serial, keg.history.trips))
}

spec fn with_serial(serial: Text, trips: [Trip]) -> [(Text, Trip)] {
  trips.map(trip => (serial, trip))
}
