// The CSV that the trips command prints.
import csv
import io
import printf
import ./accounts { AccountId, Accounts }
import ./days { date_of }
import ./fleet { Keg }
import ./trips { Trip, UnmatchedReturn }

const header: List<Text> = [
  "serial", "distributor", "shipped", "status", "back_earliest", "back_latest", "back_via",
]

// If `only` is given, this lists just the rows that involve that account.
pub fn print(kegs: [Keg], names: Accounts, only: AccountId?) {
  var sheet = csv.Writer.for_people(',', line_ending: :lf)
  io.with_stdout(add => {
    sheet.write_row(header)
    add(sheet.take_text())
    for keg in kegs {
      for row in rows(keg, names, only) { sheet.write_row(row) }
      add(sheet.take_text())
    }
  })
}

// Returns the keg's rows in the order of the scans that begin them.
fn rows(keg: Keg, names: Accounts, only: AccountId?) -> List<List<Text>> {
  // Each row goes with the number of trips before it. On a tie, the unmatched returns stay first.
  var placed = List<(Size, List<Text>)>()
  for unmatched in keg.history.unmatched {
    if only is some(account) and unmatched.via != account { continue }
    placed.push((unmatched.trips_before, unmatched_row(keg.serial, unmatched, names)))
  }

  for trips_before, trip in keg.history.trips {
    if only is some(account) and trip.account != account and trip.other_carrier() != account {
      continue
    }

    placed.push((trips_before, trip_row(keg.serial, trip, names)))
  }

  placed.sort_by(((trips_before, _)) => trips_before)
  placed.map(((_, row)) => row.map(cell => printf.replace_control_chars(cell)))
}

fn trip_row(serial: Str, trip: Trip, names: Accounts) -> List<Text> {
  start: List<Text> = [serial, names.name(trip.account), date_of(trip.shipped)]
  end: List<Text> = match trip.back {
    none => ["out", "", "", ""]
    some(:scanned(day, via)) => ["returned", date_of(day), date_of(day), names.name(via)]
    some(:inferred(possible)) => ["inferred", date_of(possible.first), date_of(possible.last), ""]
  }

  start + end
}

fn unmatched_row(serial: Str, unmatched: UnmatchedReturn, names: Accounts) -> List<Text> {
  date = date_of(unmatched.day)
  [serial, "", "", "unmatched", date, date, names.name(unmatched.via)]
}
