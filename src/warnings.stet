// Says when the files aren't good enough for the figures to be relied on. Each function returns its
// warnings, and none if all is well.
import printf
import ./accounts { AccountId, Accounts }
import ./bills { Ledger }
import ./days { Day, date_of }
import ./fleet { Keg }
import ./review { Review }

// The scans have to reach the settlement.
pub fn of_short_scans(last_scan: Day?, as_of: Day) -> List<Text> {
  last = last_scan else return ["there are no scans."]
  if last >= as_of { return [] }
  ["the scans end on {date_of(last)}, so a keg that's come back since then shows as out or lost."]
}

// They also have to last until a keg that was sent home on a statement's last day has arrived.
pub fn of_kegs_in_transit(last_scan: Day?, reviews: [Review], transit: Size) -> List<Text> {
  last = last_scan else return []
  ends = reviews.filter_map(account => account.comparisons.last()?.period.last)
  end = ends.max() else return []
  if last >= end + transit { return [] }
  [
    "the scans end on {date_of(last)}, so a keg that was on its way home on {date_of(end)} "
      + "may show as unexplained.",
  ]
}

// If the scans behind a bill are left out, the correction credits that bill back.
pub fn of_old_bills(ledger: Ledger, first_scan: Day?) -> List<Text> {
  first = first_scan else return []
  postings = ledger.values().flat_map(own => own)
  billed = postings.filter(posting => posting.kind is :bill and posting.amount != 0)
  earliest = billed.map(posting => posting.day).min() else return []
  if earliest >= first { return [] }
  [
    "the ledger has a bill dated {date_of(earliest)}, before the earliest scan, "
      + "so old scans may be missing.",
  ]
}

pub fn of_ties(kegs: [Keg]) -> List<Text> {
  example = kegs.first_where(keg => keg.history.has_tie) else return []
  affected = kegs.count(keg => keg.history.has_tie).with_noun("keg")
  [
    "different scans of {example.serial} have the same date and time, so they're taken in the "
      + "order of the file, which has to be oldest first. This affects {affected}.",
  ]
}

pub fn of_stray_reports(kegs: [Keg]) -> List<Text> {
  kegs.flat_map(
    keg => keg.history.stray_reports.map(
      day => "{keg.serial} wasn't out when it was reported lost on {date_of(day)}, "
        + "so that report isn't used."
    )
  )
}

pub fn of_unused_rates(unknown_names: [Text]) -> List<Text> {
  unknown_names.map(
    name => "{printf.replace_control_chars(name)} is in no file but the rates, "
      + "so its rates aren't used."
  )
}

// A bill that's entered under the wrong name is charged to the right one again.
pub fn of_unscanned_names(ledger: Ledger, scanned: Set<AccountId>, names: Accounts) -> List<Text> {
  unscanned = ledger.keys().filter(account => not scanned.has(account))
  unscanned.map(
    account => "{printf.replace_control_chars(names.name(account))} is in the ledger, "
      + "but on no shipment or return in the scans, so it may be mistyped."
  )
}
