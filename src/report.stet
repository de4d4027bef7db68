// The text that the reconcile command prints.
import unicode
import ./causes { Cause }
import ./statements { Comparison, Count }

// All that was found about one account.
pub data Review { name: Text, comparisons: List<Comparison> }

pub fn Review.is_explained(self) -> Bool { @comparisons.all(compared => compared.is_explained()) }

pub fn text(reviews: [Review]) -> Text { reviews.map(review => account_section(review)).join("\n") }

fn account_section(review: Review) -> Text {
  var parts: List<Text> = ["== {review.name} ==\n"]
  for compared in review.comparisons { parts.push(statement_table(compared)) }
  parts.join("\n")
}

fn statement_table(compared: Comparison) -> Text {
  var header: List<Text> = [compared.period.dates(), "stated", "books", "diff"]
  for cause in Cause.all { header.push(cause.heading) }
  header.push("unexplained")

  table_of([
    header,
    count_row("received", compared.received),
    count_row("returned", compared.returned),
    count_row("held", compared.held),
  ])
}

fn count_row(label: Str, count: Count) -> List<Text> {
  var row: List<Text> = ["  {label}", count.stated.with_commas(), count.booked.with_commas()]
  row.push(signed(count.difference()))
  for cause in Cause.all { row.push(signed(count.explanation.share(cause))) }
  row.push(signed(count.explanation.unexplained))
  row
}

// A zero is a dot, so that the differences stand out.
fn signed(kegs: Int) -> Text {
  if kegs == 0 { "." } else if kegs > 0 { "+{kegs.with_commas()}" } else { kegs.with_commas() }
}

// The first column has labels, and the others have numbers.
fn table_of(rows: [List<Text>]) -> Text {
  var alignments = List.filled(rows[0].size, unicode.Align.right)
  alignments[0] = :left
  unicode.format_table(rows, alignments)
}
