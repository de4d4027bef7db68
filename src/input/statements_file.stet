// Reads the distributors' statements.
import cli
import csv
import time
import ../accounts { AccountId, Accounts }
import ../days { Span }
import ../statements { Statement }
import ./cells { Name }
import ./csv_file { BadRow, each_row }

data StatementRow {
  distributor: Name,
  from: time.Date,
  to: time.Date,
  received: u32,
  returned: u32,
  held: u32,
}

StatementRow is csv.Csv

// Returns each account's statements in the order of their periods, which don't overlap.
pub fn read(file: cli.File, edit names: Accounts) -> Map<AccountId, List<Statement>> {
  var by_account = Map<AccountId, List<Statement>>()
  each_row<StatementRow>(file, row => {
    if row.to < row.from { fail BadRow { reason: "the period ends before it starts" } }
    period = Span { first: row.from.day_number(), last: row.to.day_number() }
    edit filed = by_account.get_or_insert(names.find_or_add(row.distributor), [])
    if filed.first_where(other => other.period.overlaps(period)) is some(clash) {
      fail BadRow { reason: "{row.distributor} already has a statement for {clash.period.dates()}" }
    }

    filed.push(Statement { period, received: row.received, returned: row.returned, held: row.held })
  })

  for _, edit filed in by_account { filed.sort_by(statement => statement.period.first) }
  by_account
}
