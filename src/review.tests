// Compares an account's review with the rules as README.md gives them, worked out the slow way.
import ./causes { Cause }
import ./truthful { Filing, Plan }

const limits = Limits { transit: 3, long_absence: 20 }
const terms = Terms { deposit: 1, lost_after: limits.long_absence, as_of: days.last_day }

fn review_of(book: Book, filed: [Statement]) -> Review {
  Review(AccountId(0), book, filed, terms, limits.transit)
}

type Few = Int where 0 <= it <= 3
type ShippingDay = Int where 0 <= it <= 60
data Guess { filing: Filing, received: Few, returned: Few, held: Few }

fn has_fallen_short_by(day: Day, filed: [Statement]) -> Bool {
  filed.any(one => {
    opening = filed.first_where(other => other.period.last == one.period.first - 1)?.held else 0
    one.period.last <= day and one.held < opening + one.received - one.returned
  })
}

test "long absence is blamed before timing exactly once a statement has fallen short" (
  drawn: List<ShippingDay>,
  guesses: List<Guess>,
) {
  sent = guesses.filter(guess => not guess.filing.is_missing)
  periods = truthful.periods_of(guesses.map(guess => guess.filing))
  filed = List.filled_by(sent.size, at => Statement {
    period: periods[at],
    received: sent[at].received,
    returned: sent[at].returned,
    held: sent[at].held,
  })

  // Every period ends with a keg that's long absent, and one that may be on the road.
  var shipped: List<Day> = [-limits.long_absence]
  for day in drawn { shipped.push(day) }
  for period in periods { shipped.push(period.last) }
  shipments = shipped.map(day => Trip { account: AccountId(0), shipped: day, back: none })
  found = review_of(Book { shipments }, filed)
  for compared in found.comparisons + found.run_totals {
    end = compared.period.last
    var room = [
      (Cause.timing, shipped.count(day => day <= end < day + limits.transit)),
      (Cause.long_absent, shipped.count(day => day + limits.long_absence <= end)),
    ]
    if has_fallen_short_by(end, filed) { room.reverse() }

    var missing = max(-compared.held.difference(), 0)
    for (cause, kegs) in room {
      expect compared.held.explanation.share(cause) == -min(missing, kegs)
      missing -= min(missing, kegs)
    }
  }
}
