// The CSV that the bill command prints.
import csv
import io
import printf
import ./accounts { AccountId, Accounts }
import ./bills { Bill, Entry }
import ./books { Book }
import ./days { Day, date_of }
import ./deposits { NoRate, Terms }
import ./fleet { Fleet }
import ./money { Money }

const bill_header =
  "distributor,shipped,charged,back,released,lost,fees,correction,bill,brought_forward,paid,due\n"

const detail_header = "distributor,date,serial,entry,shipped,amount\n"

pub fn print_bills(billed: [(AccountId, Bill)], names: Accounts) {
  io.with_stdout(add => {
    add(bill_header)
    for (account, bill) in billed { add(bill_line(names.name(account), bill)) }
  })
}

// Holds one account's entries in memory at a time.
pub fn print_detail(
  billed: [(AccountId, Bill)],
  all_books: [Book],
  fleet: Fleet,
  names: Accounts,
  from: Day,
  terms: Terms,
) {
  io.with_stdout(add => {
    add(detail_header)
    for (account, bill) in billed {
      name = names.name(account)
      entries = bills.entries(all_books[Int(account)].trips, from, terms) catch NoRate(_) {
        panic("an account that has a bill has a rate for each trip")
      }

      for entry in entries { add(entry_line(name, fleet.serial(entry.keg), entry)) }
      if bill.correction != 0 { add(correction_line(name, terms.as_of, bill.correction)) }
    }
  })
}

fn bill_line(name: Str, bill: Bill) -> Text {
  var figures = List<Text>()
  for line in [bill.charged, bill.released, bill.fees] {
    figures.append(["{line.kegs}", line.amount.text()])
  }

  for amount in [bill.correction, bill.amount, bill.brought_forward, bill.paid, bill.due] {
    figures.push(amount.text())
  }

  line_of([name], figures)
}

fn entry_line(name: Str, serial: Str, entry: Entry) -> Text {
  line_of(
    [name, date_of(entry.day), serial, entry.kind.name, date_of(entry.shipped)],
    [entry.amount.text()],
  )
}

fn correction_line(name: Str, day: Day, correction: Money) -> Text {
  line_of([name, date_of(day), "", "correction", ""], [correction.text()])
}

// The figures don't go through the Writer, which would quote every row that has a negative one.
fn line_of(labels: [Str], figures: [Text]) -> Text {
  var sheet = csv.Writer.for_people(',', line_ending: :lf)
  sheet.write_row(labels.map(label => printf.replace_control_chars(label)))
  "{sheet.take_text().trim_suffix("\n")},{figures.join(",")}\n"
}
