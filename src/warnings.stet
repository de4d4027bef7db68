// Says when the files aren't good enough for the figures to be relied on.
import printf
import ./accounts { AccountId }
import ./bills { Posting }
import ./days { Day, date_of }
import ./review { Review }
import ./trips { Keg }

// The scans have to reach the settlement, and last until a keg that was sent home on a statement's
// last day has arrived.
pub fn of_short_scans(last_scan: Day?, reviews: [Review], as_of: Day, transit: Size) -> List<Text> {
  last = last_scan else return ["there are no scans."]
  cause = "the scans end on {date_of(last)}"
  var found = List<Text>()
  if last < as_of {
    found.push("{cause}, so a keg that's come back since then shows as out or lost.")
  }

  ends = reviews.filter_map(account => account.comparisons.last()?.period.last)
  if ends.max() is some(end) and last < end + transit {
    found.push(
      "{cause}, so a keg that was on its way home on {date_of(end)} may show as unexplained."
    )
  }

  found
}

// If the scans behind a bill are left out, the correction credits that bill back.
pub fn of_old_bills(ledger: Map<AccountId, List<Posting>>, first_scan: Day?) -> Text? {
  postings = ledger.values().flat_map(own => own)
  billed = postings.filter(posting => posting.kind is :bill and posting.amount != 0)
  earliest = try billed.map(posting => posting.day).min()
  if earliest >= try first_scan { return none }
  "the ledger has a bill dated {date_of(earliest)}, before the earliest scan, "
    + "so old scans may be missing."
}

pub fn of_ties(kegs: [Keg]) -> Text? {
  example = try kegs.first_where(keg => keg.has_tie)
  affected = kegs.count(keg => keg.has_tie)
  "different scans of {example.serial} have the same date and time, so they're taken in the order "
    + "of the file, which has to be oldest first. This affects {affected.with_noun("keg")}."
}

pub fn of_stray_reports(kegs: [Keg]) -> List<Text> {
  kegs.flat_map(
    keg => keg.history.stray_reports.map(
      day => "{keg.serial} wasn't out when it was reported lost on {date_of(day)}, "
        + "so that report isn't used."
    )
  )
}

pub fn of_unknown_name(name: Str) -> Text {
  "{printf.replace_control_chars(name)} is in no file but the rates, so its rates aren't used."
}

// A bill that's entered under the wrong name is charged to the right one again.
pub fn of_unscanned_name(name: Str) -> Text {
  "{printf.replace_control_chars(name)} is in the ledger, but on no shipment or return in the "
    + "scans, so it may be mistyped."
}
