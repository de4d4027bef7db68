// The lines of CSV that the bill command prints.
import csv
import printf
import ./bills { Bill, Entry }
import ./days { Day, date_of }
import ./money { Money }

pub const header =
  "distributor,shipped,charged,back,released,lost,fees,correction,bill,brought_forward,paid,due\n"

pub fn bill_line(name: Str, bill: Bill) -> Text {
  var figures = List<Text>()
  for line in [bill.charged, bill.released, bill.fees] {
    figures.append(["{line.kegs}", line.amount.text()])
  }

  for amount in [bill.correction, bill.amount, bill.brought_forward, bill.paid, bill.due] {
    figures.push(amount.text())
  }

  line_of([name], figures)
}

pub const detail_header = "distributor,date,serial,entry,shipped,amount\n"

pub fn entry_line(name: Str, entry: Entry) -> Text {
  line_of(
    [name, date_of(entry.day), entry.serial, entry.kind.name, date_of(entry.shipped)],
    [entry.amount.text()],
  )
}

pub fn correction_line(name: Str, day: Day, correction: Money) -> Text {
  line_of([name, date_of(day), "", "correction", ""], [correction.text()])
}

// The figures don't go through the Writer, which would quote every row that has a negative one.
fn line_of(labels: [Str], figures: [Text]) -> Text {
  var sheet = csv.Writer.for_people(',', line_ending: :lf)
  sheet.write_row(labels.map(label => printf.replace_control_chars(label)))
  "{sheet.take_text().trim_suffix("\n")},{figures.join(",")}\n"
}
