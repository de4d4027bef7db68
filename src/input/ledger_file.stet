// Reads the brewery's ledger of bills and payments.
import cli
import csv
import time
import ../accounts { AccountId, Accounts }
import ../bills { Ledger, Posting, PostingKind }
import ../spelling
import ./cells { Name, amount_of }
import ./csv_file { BadRow, each_row }

data LedgerRow { distributor: Name, date: time.Date, kind: Text, amount: Text }

LedgerRow is csv.Csv

// The accounts are in the order that the file first names them.
pub fn read(file: cli.File, edit names: Accounts) -> Ledger {
  var ledger = Map<AccountId, List<Posting>>()
  each_row<LedgerRow>(file, row => {
    kind = PostingKind.from_name(spelling.key(row.kind))
      else fail BadRow { reason: "the kind must be bill or payment" }
    posting = Posting { day: row.date.day_number(), kind, amount: amount_of(row.amount, "amount") }
    ledger.get_or_insert(names.find_or_add(row.distributor), []).push(posting)
  })

  ledger
}
