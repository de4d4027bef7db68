// Reads the CSV files. One bad row refuses the whole file, since a skipped scan could leave a keg
// charged as lost.
import cli
import csv
import io
import time
import unicode
import ./accounts { AccountId, Accounts }
import ./bills { Posting, PostingKind }
import ./days { Day, Span }
import ./fleet { Fleet }
import ./money { Money, Price }
import ./rates { DatedRate, Rate, Rates, Schedule }
import ./refusals { Refusal, bad_line }
import ./spelling
import ./statements { Statement }
import ./trips { Event, Record }

type BadRow { reason: Text }

const line_breaks = ascii_set("\r\n")

type Name = Text where not spelling.is_blank(it), "can't be blank"

data ScanRow {
  serial: Name,
  date: time.Date,
  time: time.TimeOfDay,
  event: Text,
  distributor: Text?,
}

ScanRow is csv.Csv

pub data ScansFile { fleet: Fleet, first_scan: Day?, last_scan: Day? }

pub fn read_scans(file: cli.File, edit names: Accounts) -> ScansFile {
  var by_serial = Map<Text, List<Record>>(), first_scan: Day? = none, last_scan: Day? = none
  each_row<ScanRow>(file, row => {
    event = event_of(row, edit names)
    record = Record { day: row.date.day_number(), ms: row.time.ms_since_midnight(), event }
    by_serial.get_or_insert(serial_of(row.serial), []).push(record)
    if not record.is_report() {
      first_scan = min(record.day, first_scan else record.day)
      last_scan = max(record.day, last_scan else record.day)
    }
  })

  ScansFile { fleet: Fleet(by_serial), first_scan, last_scan }
}

pub fn serial_of(typed: Str) -> Text { unicode.upper(spelling.key(typed)) }

fn event_of(row: ScanRow, edit names: Accounts) -> Event {
  match spelling.key(row.event) {
    "fill" => :filled
    "ship" => :shipped(distributor_of(row, edit names))
    "return" => :returned(distributor_of(row, edit names))
    "lost" => :reported_lost
    else => fail BadRow { reason: "the event must be fill, ship, return or lost" }
  }
}

fn distributor_of(row: ScanRow, edit names: Accounts) -> AccountId {
  name = row.distributor else ""
  if spelling.is_blank(name) {
    fail BadRow { reason: "a {row.event} scan needs a distributor" }
  }

  names.find_or_add(name)
}

data StatementRow {
  distributor: Name,
  from: time.Date,
  to: time.Date,
  received: u32,
  returned: u32,
  held: u32,
}

StatementRow is csv.Csv

// Returns each account's statements in the order of their periods, which don't overlap.
pub fn read_statements(file: cli.File, edit names: Accounts) -> Map<AccountId, List<Statement>> {
  var by_account = Map<AccountId, List<Statement>>()
  each_row<StatementRow>(file, row => {
    if row.to < row.from { fail BadRow { reason: "the period ends before it starts" } }
    period = Span { first: row.from.day_number(), last: row.to.day_number() }
    edit filed = by_account.get_or_insert(names.find_or_add(row.distributor), [])
    if filed.first_where(other => other.period.overlaps(period)) is some(clash) {
      fail BadRow { reason: "{row.distributor} already has a statement for {clash.period.dates()}" }
    }

    filed.push(Statement { period, received: row.received, returned: row.returned, held: row.held })
  })

  for _, edit filed in by_account { filed.sort_by(statement => statement.period.first) }
  by_account
}

data RateRow { from: time.Date, distributor: Text?, deposit: Text, lost_fee: Text }

RateRow is csv.Csv

// `unknown` has the names that no account has, as they're first spelled.
pub data RatesFile { rates: Rates, unknown: List<Text> }

// This opens no accounts, so the other files have to be read first.
pub fn read_rates(file: cli.File, names: Accounts) -> RatesFile {
  var for_everyone = List<DatedRate>(), by_account = Map<AccountId, List<DatedRate>>()
  var unknown = Map<Text, Text>(), seen = Set<(Text, Day)>()
  each_row<RateRow>(file, row => {
    rate = Rate {
      deposit: price_of(row.deposit, "deposit"),
      lost_fee: price_of(row.lost_fee, "lost_fee"),
    }

    dated = DatedRate { from: row.from.day_number(), rate }
    name = row.distributor else ""
    is_for_everyone = spelling.is_blank(name)
    if not seen.add((spelling.key(name), dated.from)) {
      whom: Str = if is_for_everyone { "everyone" } else { name }
      fail BadRow { reason: "there's already a rate for {whom} from {row.from}" }
    }

    if is_for_everyone {
      for_everyone.push(dated)
    } else if names.find(name) is some(account) {
      by_account.get_or_insert(account, []).push(dated)
    } else {
      _ = unknown.get_or_insert(spelling.key(name), unicode.trim(name))
    }
  })

  own = Map.of_pairs(by_account.map((account, rows) => (account, Schedule(rows))))
  RatesFile { rates: :dated(Schedule(for_everyone), own), unknown: unknown.values() }
}

data LedgerRow { distributor: Name, date: time.Date, kind: Text, amount: Text }

LedgerRow is csv.Csv

// `opened` has the accounts that no earlier file named.
pub data LedgerFile { postings: Map<AccountId, List<Posting>>, opened: List<AccountId> }

pub fn read_ledger(file: cli.File, edit names: Accounts) -> LedgerFile {
  var postings = Map<AccountId, List<Posting>>(), opened = List<AccountId>()
  each_row<LedgerRow>(file, row => {
    kind = PostingKind.from_name(spelling.key(row.kind))
      else fail BadRow { reason: "the kind must be bill or payment" }
    posting = Posting { day: row.date.day_number(), kind, amount: amount_of(row.amount, "amount") }
    is_new = names.find(row.distributor) is none
    account = names.find_or_add(row.distributor)
    if is_new { opened.push(account) }
    postings.get_or_insert(account, []).push(posting)
  })

  LedgerFile { postings, opened }
}

fn price_of(cell: Str, column: Str) -> Price {
  Price.of(amount_of(cell, column)) else fail BadRow { reason: "{column}: can't be negative" }
}

// Money.read would take 1.500 as 1.50, where its writer may have meant fifteen hundred.
fn amount_of(cell: Str, column: Str) -> Money {
  (_, decimals) = cell.cut('.')
  if Money.read(cell) is some(amount) and (decimals else "").size <= 2 { return amount }
  fail BadRow { reason: "{column}: must be an amount with at most two decimals, such as 30.50" }
}

// Holds one row in memory at a time.
fn each_row<T: csv.Csv + Owned>(file: cli.File, handle: fn(T) fails BadRow) {
  header_rules = csv.HeaderRules { duplicate_names: :first }
  var rows = csv.named_line_reader_with(csv.Options { header_rules })
  io.reader(file.path()).each_line(line => {
    is_header = rows.names.is_empty()
    match rows.add_line(line) {
      :need_input => if is_header { refuse_hidden_row(file, rows, rows.names) }
      :invalid(kind) => {
        if kind is :wrong_cell_count { refuse_hidden_row(file, rows, miscounted_cells(rows)) }
        fail bad_line(file, rows.error_line(), "{kind.message()}")
      }
      :row => {
        refuse_hidden_row(file, rows, rows.row)
        record = rows.decode<T>(csv.RecordOptions { trim_cells: true }) catch e {
          fail bad_line(file, e.line, "{e.column}: {e.message}")
        }

        handle(record) catch e { fail bad_line(file, rows.line, e.reason) }
      }
    }
  }) catch io.Error(e) {
    fail Refusal { message: "{e.unquoted()}" }
  }

  if rows.end() is :invalid(kind) { fail bad_line(file, rows.error_line(), "{kind.message()}") }

  // Each column that's read has to be there just once, even in a file with no rows.
  for column in csv.column_names<T>() {
    copies = rows.names.count(name => name == column)
    if copies == 0 { fail bad_line(file, 1, "there's no column named {column}") }
    if copies > 1 { fail bad_line(file, 1, "two columns have the same name") }
  }
}

// Two stray quote marks, such as ditto marks, make one cell of all that's between them. If they're
// in one column, the rows that they join pass for a single good one.
fn refuse_hidden_row(file: cli.File, rows: csv.LineReader, cells: [Text]) {
  for cell in cells {
    if cell.find_in(line_breaks) is none or cell.count(",") < rows.names.size - 1 { continue }
    reason = "a cell has a line break and enough commas for a row, so a quote mark may be to blame"
    fail bad_line(file, rows.line, reason)
  }
}

// The reader keeps no cells for a row of the wrong length. There are none if it's malformed too.
fn miscounted_cells(rows: csv.LineReader) -> List<Text> {
  parsed = csv.rows(rows.raw_lines().utf8_lossy(), ',') catch csv.ParseError(_) { return [] }
  parsed.flat_map(cells => cells)
}
