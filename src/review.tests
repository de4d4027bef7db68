// Compares an account's review with the rules as README.md gives them, worked out the slow way.
import ./causes { Cause }
import ./fixtures { north, shipment }
import ./truthful { Filing, Method, Plan }

const limits = Limits { transit: 3, lost_after: 20 }
const terms = Terms { rates: :flat(1), lost_after: limits.lost_after, as_of: days.last_day }

fn review_of(book: Book, filed: [Statement]) -> Review {
  Review(north, book, filed, terms, limits.transit)
}

type Few = Int where 0 <= it <= 3
type ShippingDay = Int where 0 <= it <= 60
data Guess { filing: Filing, received: Few, returned: Few, held: Few }

fn has_fallen_short_by(day: Day, filed: [Statement]) -> Bool {
  filed.any(one => {
    opening = filed.first_where(other => other.period.last == one.period.first - 1)?.held else 0
    one.period.last <= day and one.held < opening + one.received - one.returned
  })
}

test "long absence is blamed before timing exactly once a statement has fallen short" (
  drawn: List<ShippingDay>,
  guesses: List<Guess>,
) {
  sent = guesses.filter(guess => not guess.filing.is_missing)
  periods = truthful.periods_of(guesses.map(guess => guess.filing))
  filed = List.filled_by(sent.size, at => Statement {
    period: periods[at],
    received: sent[at].received,
    returned: sent[at].returned,
    held: sent[at].held,
  })

  // Every period ends with a keg that's long absent, and one that may be on the road.
  var shipped: List<Day> = [-limits.lost_after]
  for day in drawn { shipped.push(day) }
  for period in periods { shipped.push(period.last) }
  trips = shipped.map(day => shipment(day))
  found = review_of(Book { trips }, filed)
  for compared in found.comparisons + found.totals {
    end = compared.period.last
    var room = [
      (Cause.timing, shipped.count(day => day <= end < day + limits.transit)),
      (Cause.long_absent, shipped.count(day => day + limits.lost_after <= end)),
    ]
    if has_fallen_short_by(end, filed) { room.reverse() }

    var missing = max(-compared.held.difference(), 0)
    for (cause, kegs) in room {
      expect compared.held.explanation.share(cause) == -min(missing, kegs)
      missing -= min(missing, kegs)
    }
  }
}

// `least` and `most` are as wrong as a count can be while its statement still passes by itself.
table Slip  | kegs: Int | is_hidden: Bool {
  least     | -1000     | true
  most      | 1000      | true
  exact     | 0         | false
  one_more  | 1         | false
  one_fewer | -1        | false
}

fn Slip.applied_to(self, count: Size) -> Size { max(count + @kegs, 0) }

type ShortLength = Int where 1 <= it <= 6
type OneInTen = Int where 1 <= it <= 10
data Draft { length: ShortLength, luck: OneInTen, received: Slip, returned: Slip, held: Slip }
type Drafts = List<Draft> where it.size <= 16

// One account's book, and its statements, which have mistakes and gaps.
data Trade { fleet: List<List<Plan>>, drafts: Drafts, method: Method }

fn Trade.book(self) -> Book { truthful.books_of(@fleet)[0] }

fn Trade.filed(self) -> List<Statement> {
  (book, outings) = (@book(), @fleet.flat_map(plans => truthful.outings_of(plans)))
  var filed = List<Statement>(), first = 0
  for draft in @drafts {
    period = Span { first, last: first + draft.length - 1 }
    first += draft.length
    if draft.luck == 7 { continue }

    var statement = truthful.truthful_statement(outings, 0, period, @method)
    statement.received = draft.received.applied_to(statement.received)
    statement.returned = draft.returned.applied_to(statement.returned)
    statement.held = draft.held.applied_to(statement.held)
    excess = unexplained_in(statement, book)
    if draft.received.is_hidden { statement.received -= excess[0] }
    if draft.returned.is_hidden { statement.returned -= excess[1] }
    if draft.held.is_hidden { statement.held -= excess[2] }
    filed.push(statement)
  }

  filed
}

fn unexplained_of(compared: Comparison) -> List<Int> {
  [compared.received, compared.returned, compared.held].map(count => count.explanation.unexplained)
}

fn unexplained_in(statement: Statement, book: Book) -> List<Int> {
  unexplained_of(IndexedBook(book, limits, [statement]).compare(statement))
}

// Every statement and every stretch, by first day and then last, with what's unexplained in it.
fn every_stretch(filed: [Statement], book: Book) -> List<(Span, List<Int>)> {
  var stretches = List<(Span, List<Int>)>()
  for at, start in filed {
    var total = start
    stretches.push((total.period, unexplained_in(total, book)))
    for next in filed[at + 1..] {
      if next.period.first != total.period.last + 1 { break }
      total.period.last = next.period.last
      total.received += next.received
      total.returned += next.returned
      total.held = next.held
      stretches.push((total.period, unexplained_in(total, book)))
    }
  }

  stretches
}

fn expect_the_right_totals(book: Book, filed: [Statement]) {
  stretches = every_stretch(filed, book)
  expected = stretches.filter(((period, unexplained)) => {
    others = stretches.filter(other => other.0 != period)
    inside = others.filter(other => period.covers(other.0))
    is_whole_run = not others.any(other => other.0.covers(period))
    is_smallest =
      [0, 1, 2].any(count => unexplained[count] != 0 and inside.all(other => other.1[count] == 0))
    not inside.is_empty() and (is_whole_run or is_smallest)
  })

  found = review_of(book, filed)
  expect found.is_explained() == stretches.all(stretch => stretch.1 == [0, 0, 0])
  expect found.totals.map(total => (total.period, unexplained_of(total))) == expected
}

test "every stretch is compared, and the whole runs and smallest miscounts are shown" (
  trade: Trade,
) {
  expect_the_right_totals(trade.book(), trade.filed())
}

// These kegs' days overlap, so the stretches that are miscounted often do too.
test "the right totals are shown for every way to count a few kegs over six days" {
  trips = [(0, 2), (1, 3), (2, 4), (3, 7)].map(((first, last)) => shipment(first, :inferred(Span {
    first,
    last,
  })))

  for choice in 0..3.pow(6) {
    filed = List.filled_by(6, day => Statement {
      period: Span { first: day, last: day },
      received: choice / 3.pow(day) % 3,
      returned: choice / 3.pow(5 - day) % 3,
      held: 1,
    })

    expect_the_right_totals(Book { trips }, filed)
  }
}

test "adding a statement never clears an account" (trade: Trade) {
  (book, filed) = (trade.book(), trade.filed())
  for end in 0..=filed.size {
    for start in 0..end {
      if not review_of(book, filed[start..end]).is_explained() { continue }
      for added in start..end {
        expect review_of(book, filed[start..added] + filed[added + 1..end]).is_explained()
      }
    }
  }
}
