// Reads the deposits and fees.
import cli
import csv
import time
import unicode
import ../accounts { AccountId, Accounts }
import ../days { Day }
import ../money { Price }
import ../rates { DatedRate, Rate, Rates, Schedule }
import ../spelling
import ./cells { amount_of }
import ./csv_file { BadRow, each_row }

data RateRow { from: time.Date, distributor: Text?, deposit: Text, lost_fee: Text }

RateRow is csv.Csv

// `unknown` has the names that no account has, as they're first spelled.
pub data RatesFile { rates: Rates, unknown: List<Text> }

// This opens no accounts, so the other files have to be read first.
pub fn read(file: cli.File, names: Accounts) -> RatesFile {
  var for_everyone = List<DatedRate>(), by_account = Map<AccountId, List<DatedRate>>()
  var unknown = Map<Text, Text>(), seen = Set<(Text, Day)>()
  each_row<RateRow>(file, row => {
    rate = Rate {
      deposit: price_of(row.deposit, "deposit"),
      lost_fee: price_of(row.lost_fee, "lost_fee"),
    }

    dated = DatedRate { from: row.from.day_number(), rate }
    name = row.distributor else ""
    is_for_everyone = spelling.is_blank(name)
    if not seen.add((spelling.key(name), dated.from)) {
      whom: Str = if is_for_everyone { "everyone" } else { name }
      fail BadRow { reason: "there's already a rate for {whom} from {row.from}" }
    }

    if is_for_everyone {
      for_everyone.push(dated)
    } else if names.find(name) is some(account) {
      by_account.get_or_insert(account, []).push(dated)
    } else {
      _ = unknown.get_or_insert(spelling.key(name), unicode.trim(name))
    }
  })

  own = Map.of_pairs(by_account.map((account, rows) => (account, Schedule(rows))))
  RatesFile { rates: :dated(Schedule(for_everyone), own), unknown: unknown.values() }
}

fn price_of(cell: Str, column: Str) -> Price {
  Price.of(amount_of(cell, column)) else fail BadRow { reason: "{column}: can't be negative" }
}
