// The brewery's books: what the scans show, sorted by account.
import ./fleet { Keg }
import ./trips { Trip, UnmatchedReturn }

pub data Book {
  trips: List<Trip> = [],    // those that were shipped to this account
  carried: List<Trip> = [],  // other accounts' kegs that this one brought back
  unmatched: List<UnmatchedReturn> = [],
}

// Returns a Book for each account, in the order of their ids.
pub fn by_account(kegs: [Keg], account_count: Size) -> List<Book> {
  // Each book has exactly its own account's trips and returns, so a trip is charged only to the
  // account that it was shipped to.
  claim result.size == account_count
  claim are_books_of(result, all_trips(kegs), all_unmatched(kegs))

  // No trip is dropped or doubled.
  claim booked_count(result) == trip_count(kegs)

  var books = List.filled(account_count, Book {})
  for at, keg in kegs {
    invariant booked_count(books) == trip_count(kegs[..at])
    invariant are_books_of(books, all_trips(kegs[..at]), all_unmatched(kegs[..at]))

    for done, unmatched in keg.history.unmatched {
      invariant booked_count(books) == trip_count(kegs[..at])
      invariant are_books_of(
        books,
        all_trips(kegs[..at]),
        all_unmatched(kegs[..at]) + keg.history.unmatched[..done],
      )

      books[Int(unmatched.via)].unmatched.push(unmatched)
    }

    for done, trip in keg.history.trips {
      invariant booked_count(books) == trip_count(kegs[..at]) + done
      invariant are_books_of(
        books,
        all_trips(kegs[..at]) + keg.history.trips[..done],
        all_unmatched(kegs[..at + 1]),
      )

      books[Int(trip.account)].trips.push(trip)
      if trip.other_carrier() is some(carrier) { books[Int(carrier)].carried.push(trip) }
    }
  }

  books
}

spec fn booked_count(books: [Book]) -> Int { books.sum(book => book.trips.size) }
spec fn trip_count(kegs: [Keg]) -> Int { kegs.sum(keg => keg.history.trips.size) }

pub spec fn all_trips(kegs: [Keg]) -> [Trip] { kegs.flat_map(keg => keg.history.trips) }

spec fn all_unmatched(kegs: [Keg]) -> [UnmatchedReturn] {
  kegs.flat_map(keg => keg.history.unmatched)
}

spec fn are_books_of(books: [Book], trips: [Trip], unmatched: [UnmatchedReturn]) -> Bool {
  every id, book in books {
    book.trips == trips.filter(trip => Int(trip.account) == id)
      and book.carried == trips.filter(trip => is_carried_for_another(trip, id))
      and book.unmatched == unmatched.filter(back => Int(back.via) == id)
  }
}

pub spec fn is_carried_for_another(trip: Trip, id: Int) -> Bool {
  trip.back is some(:scanned(_, via)) and Int(via) == id and Int(trip.account) != id
}
