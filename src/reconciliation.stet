// The text that the reconcile command prints.
import unicode
import ./accounts { Accounts }
import ./causes { Cause }
import ./days { date_of }
import ./deposits { Settlement, Terms }
import ./fleet { Fleet }
import ./money { Line }
import ./review { Review }
import ./statements { Comparison, Count, are_all_explained }

pub fn text(
  reviews: [Review],
  fleet: Fleet,
  names: Accounts,
  terms: Terms,
  warnings: [Text],
) -> Text {
  var parts: List<Text> = [heading(terms)]
  for warning in warnings { parts.push("Warning: {warning}\n") }
  parts.push(summary_table(reviews, names))
  for found in reviews { parts.append(account_section(found, fleet, names, terms)) }
  parts.join("\n")
}

fn heading(terms: Terms) -> Text {
  basis: Text = match terms.rates {
    :flat(deposit) => "a deposit of {deposit} a keg"
    :dated(_, _) => "the rates given"
  }

  "Settled as of {date_of(terms.as_of)}, at {basis}. "
    + "A keg is lost after {terms.lost_after.with_noun("day")}.\n"
}

fn summary_table(reviews: [Review], names: Accounts) -> Text {
  var rows: List<List<Text>> = [["Account", "kegs out", "kegs lost", "deposit owed", "statements"]]
  for found in reviews {
    rows.push([
      names.name(found.account),
      found.settlement.out.kegs.with_commas(),
      found.settlement.lost.kegs.with_commas(),
      found.settlement.owed.amount.text().with_commas(),
      verdict(found),
    ])
  }

  table_of(rows)
}

fn verdict(found: Review) -> Text {
  // One unexplained keg, in any count of a statement or a total, is enough to flag the account.
  spec is_clean = are_all_explained(found.comparisons) and are_all_explained(found.totals)
  claim (result == "UNEXPLAINED") == (found.comparisons.size > 0 and not is_clean)
  claim (result == "reconciled")
    == (found.comparisons.size > 0 and is_clean and found.gaps.size == 0)

  if found.comparisons.is_empty() { return "none" }
  if not found.is_explained() { return "UNEXPLAINED" }
  if found.gaps.is_empty() { "reconciled" } else { "incomplete" }
}

fn account_section(found: Review, fleet: Fleet, names: Accounts, terms: Terms) -> List<Text> {
  var parts: List<Text> = [table_of([["== {names.name(found.account)} =="]])]
  for compared in found.comparisons { parts.push(statement_table(compared)) }
  for total in found.totals {
    parts.push("Statements added together\n" + statement_table(total))
  }

  for gap in found.gaps { parts.push("No statement was compared for {gap.dates()}.\n") }
  if not found.exchanges.is_empty() { parts.push(exchange_table(found, names)) }
  if not found.lost.is_empty() { parts.push(lost_table(found, fleet, terms)) }
  parts.push(deposit_table(found.settlement))
  parts
}

fn statement_table(compared: Comparison) -> Text {
  var header: List<Text> = [compared.period.dates(), "stated", "books", "diff"]
  for cause in Cause.all { header.push(cause.heading) }
  header.push("unexplained")

  table_of([
    header,
    count_row("received", compared.received),
    count_row("returned", compared.returned),
    count_row("held", compared.held),
  ])
}

fn count_row(label: Str, count: Count) -> List<Text> {
  var row: List<Text> = ["  {label}", count.stated.with_commas(), count.booked.with_commas()]
  row.push(signed(count.difference()))
  for cause in Cause.all { row.push(signed(count.explanation.share(cause))) }
  row.push(signed(count.explanation.unexplained))
  row
}

fn exchange_table(found: Review, names: Accounts) -> Text {
  var rows: List<List<Text>> = [
    ["Returns credited elsewhere", "returned by them", "returned for them"],
  ]
  for other in names.in_order(found.exchanges.keys()) {
    exchange = found.exchanges[other]
    rows.push([
      "  {names.name(other)}",
      exchange.returned_by_other.with_commas(),
      exchange.returned_for_other.with_commas(),
    ])
  }

  table_of(rows)
}

fn lost_table(found: Review, fleet: Fleet, terms: Terms) -> Text {
  var rows: List<List<Text>> = [["Lost kegs", "shipped", "days out"]]
  for trip in found.lost {
    days_out = terms.as_of - trip.shipped
    rows.push(["  {fleet.serial(trip.keg)}", date_of(trip.shipped), days_out.with_commas()])
  }

  table_of(rows)
}

fn deposit_table(settlement: Settlement) -> Text {
  table_of([
    ["Deposits", "kegs", "amount"],
    deposit_row("charged", settlement.charged),
    deposit_row("released", settlement.released),
    deposit_row("owed", settlement.owed),
    deposit_row("  on kegs still out", settlement.out),
    deposit_row("  forfeited on lost kegs", settlement.lost),
  ])
}

fn deposit_row(label: Str, line: Line) -> List<Text> {
  ["  {label}", line.kegs.with_commas(), line.amount.text().with_commas()]
}

// A zero is a dot, so that the differences stand out.
fn signed(kegs: Int) -> Text {
  if kegs == 0 { "." } else if kegs > 0 { "+{kegs.with_commas()}" } else { kegs.with_commas() }
}

// The first column has labels, and the others have numbers. Every name is printed through
// here, which replaces any control characters in it.
fn table_of(rows: [List<Text>]) -> Text {
  var alignments = List.filled(rows[0].size, unicode.Align.right)
  alignments[0] = :left
  unicode.format_table(rows, alignments)
}
