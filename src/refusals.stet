// The reasons for which a run prints no answer, and their wording.
import cli
import io
import ./accounts { Accounts }
import ./days { Day, date_of }
import ./fleet { Fleet }
import ./rates { Rates }
import ./trips { Trip }

pub data Refusal { message: Text }

pub fn unreadable(error: io.Error) -> Refusal { Refusal { message: "{error.unquoted()}" } }

pub fn bad_line(file: cli.File, line: Int, reason: Str) -> Refusal {
  Refusal { message: "{file.text()}: line {line}: {reason}" }
}

pub fn unknown_distributor(typed: Str) -> Refusal {
  Refusal { message: "no distributor is named {typed}" }
}

pub fn unknown_keg(typed: Str) -> Refusal { Refusal { message: "no keg has the serial {typed}" } }

pub fn no_statements() -> Refusal {
  Refusal { message: "there are no statements, so --as-of is needed" }
}

pub fn already_billed(account: Str, day: Day) -> Refusal {
  Refusal { message: "the ledger has a bill for {account} dated {date_of(day)}, inside the period" }
}

pub fn no_rate(trip: Trip, fleet: Fleet, names: Accounts) -> Refusal {
  shipment = "shipped to {names.name(trip.account)} on {date_of(trip.shipped)}"
  Refusal { message: "there's no rate for keg {fleet.serial(trip.keg)}, {shipment}" }
}

pub fn too_large(account: Str, rates: Rates) -> Refusal {
  if rates is :flat(_) {
    return Refusal { message: "--deposit is too large to add up" }
  }

  Refusal { message: "the amounts for {account} are too large to add up" }
}
