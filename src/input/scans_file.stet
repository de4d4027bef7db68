// Reads the scans and the reports.
import cli
import csv
import time
import ../accounts { AccountId, Accounts }
import ../days { Day }
import ../fleet { Fleet }
import ../spelling
import ../trips { Event, Record }
import ./cells { Name }
import ./csv_file { BadRow, each_row }

data ScanRow {
  serial: Name,
  date: time.Date,
  time: time.TimeOfDay,
  event: Text,
  distributor: Text?,
}

ScanRow is csv.Csv

pub data ScansFile {
  fleet: Fleet,
  accounts: Set<AccountId>,  // those on any shipment or return, even a repeat
  first_scan: Day?,
  last_scan: Day?,
}

pub fn read(file: cli.File, edit names: Accounts) -> ScansFile {
  var by_serial = Map<Text, List<Record>>(), accounts = Set<AccountId>()
  var first_scan: Day? = none, last_scan: Day? = none
  each_row<ScanRow>(file, row => {
    event = event_of(row, edit names)
    record = Record { day: row.date.day_number(), ms: row.time.ms_since_midnight(), event }
    by_serial.get_or_insert(spelling.serial_of(row.serial), []).push(record)
    if event is :shipped(account) | :returned(account) { accounts.add(account) }
    if not record.is_report() {
      first_scan = min(record.day, first_scan else record.day)
      last_scan = max(record.day, last_scan else record.day)
    }
  })

  ScansFile { fleet: Fleet(by_serial), accounts, first_scan, last_scan }
}

fn event_of(row: ScanRow, edit names: Accounts) -> Event {
  match spelling.key(row.event) {
    "fill" => :filled
    "ship" => :shipped(distributor_of(row, edit names))
    "return" => :returned(distributor_of(row, edit names))
    "lost" => :reported_lost
    else => fail BadRow { reason: "the event must be fill, ship, return or lost" }
  }
}

fn distributor_of(row: ScanRow, edit names: Accounts) -> AccountId {
  name = row.distributor else ""
  if spelling.is_blank(name) {
    fail BadRow { reason: "a {row.event} scan needs a distributor" }
  }

  names.find_or_add(name)
}
