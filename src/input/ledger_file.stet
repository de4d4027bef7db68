// Reads the brewery's ledger of bills and payments.
import cli
import csv
import time
import ../accounts { AccountId, Accounts }
import ../bills { Posting, PostingKind }
import ../spelling
import ./cells { Name, amount_of }
import ./csv_file { BadRow, each_row }

data LedgerRow { distributor: Name, date: time.Date, kind: Text, amount: Text }

LedgerRow is csv.Csv

// `opened` has the accounts that no earlier file named.
pub data LedgerFile { postings: Map<AccountId, List<Posting>>, opened: List<AccountId> }

pub fn read(file: cli.File, edit names: Accounts) -> LedgerFile {
  var postings = Map<AccountId, List<Posting>>(), opened = List<AccountId>()
  each_row<LedgerRow>(file, row => {
    kind = PostingKind.from_name(spelling.key(row.kind))
      else fail BadRow { reason: "the kind must be bill or payment" }
    posting = Posting { day: row.date.day_number(), kind, amount: amount_of(row.amount, "amount") }
    is_new = names.find(row.distributor) is none
    account = names.find_or_add(row.distributor)
    if is_new { opened.push(account) }
    postings.get_or_insert(account, []).push(posting)
  })

  LedgerFile { postings, opened }
}
