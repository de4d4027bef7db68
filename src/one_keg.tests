// Lists everything that could really have happened to one keg, given its scans. A count has to be
// accepted if one of those histories gives it, and be left unexplained if none does.
import ./accounts { AccountId }
import ./books { Book }
import ./days { Day, Span }
import ./fixtures { keg_of, north, south }
import ./statements { IndexedBook, Limits, Statement }
import ./trips { Event }

const limits = Limits { transit: 2, lost_after: 6 }
const start: Day = 10
const end_of_search: Day = 22

// The keg's scans on the day that it starts out, and on the day that it's home.
table Fate        | first: Event    | last: Event? {
  came_back       | :shipped(north) | :returned(north)
  handed_to_south | :shipped(north) | :returned(south)
  return_missed   | :shipped(north) | :filled
  shipment_missed | :filled         | :returned(north)
  never_returned  | :shipped(north) | none
}

// North has the keg from `arrived`, and the carrier from `handed_over` until `left`.
data Truth { arrived: Int, handed_over: Int, left: Int }

const not_yet = end_of_search + 1

fn truths(fate: Fate, home: Day) -> List<Truth> {
  if fate is :never_returned {
    return List.filled_by(limits.transit + 1, journey => Truth {
      arrived: start + journey,
      handed_over: not_yet,
      left: not_yet,
    })
  }

  var found = List<Truth>()
  for arrived in start..=home {
    if fate is not :shipment_missed and arrived > start + limits.transit { continue }
    for left in arrived..=home {
      if fate is not :return_missed and left < home - limits.transit { continue }
      for handed_over in arrived..=left { found.push(Truth { arrived, handed_over, left }) }
    }
  }

  // With no shipment, the keg may never have left the yard.
  if fate is :shipment_missed {
    found.push(Truth { arrived: not_yet, handed_over: not_yet, left: not_yet })
  }

  found
}

fn Fate.carrier(self) -> AccountId {
  if self is :handed_to_south { south } else { north }
}

// The book also has two kegs whose count is certain, so that too few can be stated.
fn book_of(
  party: AccountId,
  fate: Fate,
  home: Day,
  reported: Day?,
  certain: [(Day, Event)],
) -> Book {
  var events: List<(Day, Event)> = [(start, fate.first)]
  if reported is some(day) { events.push((day, :reported_lost)) }
  if fate.last is some(event) { events.push((home, event)) }
  books.by_account([keg_of(events), keg_of(certain), keg_of(certain)], 2)[Int(party)]
}

fn one_if(is_counted: Bool) -> Int {
  if is_counted { 1 } else { 0 }
}

test "a number received or returned is accepted only if it could be true" {
  (party, fate, home) = (each(north, south), each(Fate.all), start + each(0, 1, 3, 10))
  reported: Day? = each(none, start + 1)
  possible = truths(fate, home)
  for first in start - 2..=end_of_search {
    for last in first..=end_of_search {
      book =
        book_of(party, fate, home, reported, [(last, :shipped(party)), (last, :returned(party))])
      received =
        possible.map(truth => 2 + one_if(party == north and first <= truth.arrived <= last))
      returned =
        possible.map(truth => 2 + one_if(party == fate.carrier() and first <= truth.left <= last))
      for stated in 0..=4 {
        statement = Statement {
          period: Span { first, last },
          received: stated,
          returned: stated,
          held: 0,
        }

        compared = IndexedBook(book, limits, [statement]).compare(statement)
        expect (compared.received.explanation.unexplained == 0) == received.has(stated)
        expect (compared.returned.explanation.unexplained == 0) == returned.has(stated)
      }
    }
  }
}

// A running balance, a stocktake, and a stocktake that has given up on a long-absent keg or
// one that was reported lost.
fn fair_holdings(
  truth: Truth,
  party: AccountId,
  fate: Fate,
  reported: Day?,
  day: Day,
) -> List<Int> {
  has_received = party == north and truth.arrived <= day
  is_carrier = party == fate.carrier()
  balance = one_if(has_received) - one_if(is_carrier and truth.left <= day)
  stock =
    one_if(if day < truth.handed_over { has_received } else { is_carrier and day < truth.left })
  is_reported = reported is some(told) and start <= told <= day
  [balance, stock, if day < start + limits.lost_after and not is_reported { stock } else { 0 }]
}

test "a number held is accepted only if it could be true" {
  (party, fate, home) = (each(north, south), each(Fate.all), start + each(0, 1, 3, 10))
  reported: Day? = each(none, start - 1, start, start + 4, start + 8)
  possible = truths(fate, home)
  for day in start - 2..=end_of_search {
    book = book_of(party, fate, home, reported, [(day - limits.transit, :shipped(party))])
    held = possible
      .flat_map(truth => fair_holdings(truth, party, fate, reported, day))
      .map(kegs => 2 + kegs)
    for stated in 0..=4 {
      statement = Statement {
        period: Span { first: day, last: day },
        received: 0,
        returned: 0,
        held: stated,
      }

      compared = IndexedBook(book, limits, [statement]).compare(statement)
      expect (compared.held.explanation.unexplained == 0) == held.has(stated)
    }
  }
}
