// The rows that the trips command prints.
import printf
import ./accounts { AccountId, Accounts }
import ./days { Day, date_of }
import ./trips { Keg, Trip, UnmatchedReturn }

pub const header: List<Text> = [
  "serial", "distributor", "shipped", "status", "back_earliest", "back_latest", "back_via",
]

// Returns the keg's rows by date. If `only` is given, they're those that involve that account.
pub fn rows(keg: Keg, names: Accounts, only: AccountId?) -> List<List<Text>> {
  var dated = List<(Day, List<Text>)>()
  for unmatched in keg.history.unmatched {
    if only is some(account) and unmatched.via != account { continue }
    dated.push((unmatched.day, unmatched_row(keg.serial, unmatched, names)))
  }

  for trip in keg.history.trips {
    if only is some(account) and trip.account != account and trip.other_carrier() != account {
      continue
    }

    dated.push((trip.shipped, trip_row(keg.serial, trip, names)))
  }

  dated.sort_by(((day, _)) => day)
  dated.map(((_, row)) => row.map(cell => printf.replace_control_chars(cell)))
}

fn trip_row(serial: Str, trip: Trip, names: Accounts) -> List<Text> {
  start: List<Text> = [serial, names.name(trip.account), date_of(trip.shipped)]
  end: List<Text> = match trip.back {
    none => ["out", "", "", ""]
    some(:scanned(day, via)) => ["returned", date_of(day), date_of(day), names.name(via)]
    some(:inferred(possible)) => ["inferred", date_of(possible.first), date_of(possible.last), ""]
  }

  start + end
}

fn unmatched_row(serial: Str, unmatched: UnmatchedReturn, names: Accounts) -> List<Text> {
  date = date_of(unmatched.day)
  [serial, "", "", "unmatched", date, date, names.name(unmatched.via)]
}
