// The commands and their options. The comments on them are what --help prints.
import cli
import time
import ./deposits { LostAfterDays }
import ./money { Price }

// Reconciles a brewery's keg scans with its distributors' statements, and bills them.
pub type Command =
  | reconcile(scans: cli.File, statements: cli.File, ReconcileOptions)  // settle each account
  | bill(scans: cli.File, rates: cli.File, ledger: cli.File, BillOptions)  // bill a period, as CSV
  | trips(scans: cli.File, TripsOptions)  // list each keg's trips, as CSV

const default_lost_after = 180

pub data ReconcileOptions {
  deposit: Price?,  // the deposit on every keg
  rates: cli.File?,  // the deposits by date and distributor, in place of --deposit
  as_of: time.Date?,  // when to settle, if not at the end of the last statement
  transit: Size = 3,  // the longest journey to or from a distributor
  lost_after: LostAfterDays = default_lost_after,  // how long a keg may go unseen
  distributor: Text?,  // report only this account
} where (deposit is none) != (rates is none), "give exactly one of --deposit and --rates"

pub data BillOptions {
  from: time.Date,                                 // the period's first day
  to: time.Date,                                   // its last day
  lost_after: LostAfterDays = default_lost_after,  // how long a keg may go unseen
  distributor: Text?,                              // bill only this account
  detail: Bool,                                    // list the entries that add up to each bill
} where from <= to, "--to is before --from"

pub data TripsOptions {
  keg: Text?,          // list only this keg
  distributor: Text?,  // list only what this distributor was sent or brought back
}

pub Command is cli.Cli

pub ReconcileOptions is cli.Cli {
  deposit as "--deposit AMOUNT",
  rates as "--rates FILE",
  as_of as "--as-of DATE",
  transit as "--transit DAYS",
  lost_after as "--lost-after DAYS",
  distributor as "--distributor NAME"
}

pub BillOptions is cli.Cli {
  from as "--from DATE",
  to as "--to DATE",
  lost_after as "--lost-after DAYS",
  distributor as "--distributor NAME"
}

pub TripsOptions is cli.Cli { keg as "--keg SERIAL", distributor as "--distributor NAME" }
