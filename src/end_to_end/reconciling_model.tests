// Runs the trades that truthful.tests makes up through the whole reconcile command.
import server/scenarios { CommandResult, run_command }
import ../days { Span, date_of }
import ../trips { Record }
import ../truthful { Method, Outing, Plan, party_count }
import ./harness { Input, has_line, has_warning, with_tool }

// Four outings are all over well before the last of these periods ends.
type Plans = List<Plan> where it.size <= 4

const trade_periods = [
  Span { first: 0, last: 9 },
  Span { first: 10, last: 39 },
  Span { first: 40, last: 199 },
]

// The latest scans come first, and every other row is in lower case. Seconds order a day's scans.
fn scan_rows(by_keg: [List<Record>]) -> List<Text> {
  var rows = List<Text>()
  for keg, records in by_keg {
    for at, record in records {
      event = match record.event {
        :filled => "Fill,"
        :shipped(to) => "Ship,D{Int(to)}"
        :returned(via) => "Return,D{Int(via)}"
        :reported_lost => "Lost,"
      }

      row = "K{keg},{date_of(record.day)},08:00:{at.zero_pad(2)},{event}"
      rows.push(if at % 2 == 0 { row } else { row.lower_ascii() })
    }
  }

  rows.reversed()
}

fn scan_rows_of(fleet: [Plans]) -> List<Text> {
  scan_rows(fleet.map(plans => truthful.records_of(truthful.outings_of(plans))))
}

fn statement_rows_of(outings: [Outing], periods: [Span], method: Method) -> List<Text> {
  var rows = List<Text>()
  for period in periods {
    for party in 0..party_count {
      stated = truthful.truthful_statement(outings, party, period, method)
      counts = "{stated.received},{stated.returned},{stated.held}"
      rows.push("D{party},{date_of(period.first)},{date_of(period.last)},{counts}")
    }
  }

  rows
}

// The rows of one of an account's tables, sorted and without their padding.
fn table_rows(ran: CommandResult, party: Int, title: Str) -> List<Text> {
  section = ran.stdout.split_text("\n== ").first_where(part => part.starts_with("D{party} =="))
    else panic("each account has a section")
  found = section.split_text("\n\n").first_where(part => part.starts_with(title)) else return []
  found.lines()[1..].map(line => line.words().list().join(" ")).sorted()
}

fn true_losses(fleet: [Plans], party: Int) -> List<Text> {
  var rows = List<Text>()
  for keg, plans in fleet {
    for outing in truthful.outings_of(plans) {
      if outing.to != party or outing.mishap is not :never_returned(_) { continue }
      rows.push("K{keg} {date_of(outing.shipped)} {trade_periods[2].last - outing.shipped}")
    }
  }

  rows.sorted()
}

fn true_exchanges(outings: [Outing], party: Int) -> List<Text> {
  var rows = List<Text>()
  for other in 0..party_count {
    by_them = outings.count(outing => outing.to == party and outing.via == other)
    for_them = outings.count(outing => outing.to == other and outing.via == party)
    if other != party and by_them + for_them > 0 { rows.push("D{other} {by_them} {for_them}") }
  }

  rows
}

test "the reconciliation of a simulated trade agrees with the truth" (
  fleet: List<Plans>,
  method: Method,
) with scenarios {
  outings = fleet.flat_map(plans => truthful.outings_of(plans))
  with_tool(() => {
    Input.scans.write(scan_rows_of(fleet))
    Input.statements.write(statement_rows_of(outings, trade_periods, method))
    ran = run_command("reconcile scans statements --deposit 2 --lost-after 20")
    expect ran.exit_code == 0
    for party in 0..party_count {
      lost = true_losses(fleet, party)
      expect has_line(ran, "D{party} 0 {lost.size} {2 * lost.size}.00 reconciled")
      expect table_rows(ran, party, "Lost kegs") == lost
      expect table_rows(ran, party, "Returns credited elsewhere") == true_exchanges(outings, party)
    }
  })
}

// No scan is missed here, so only the day on which they end can make a true count look wrong.
test "scans that end too soon to judge a statement always get a warning" (drawn: Plans, last: Plan)
    with scenarios {
  outings = truthful.outings_of((drawn + [last]).map(plan => Plan { ..plan, mishap: :no_mishap }))
  period = Span { first: 0, last: outings[outings.size - 1].left }
  days_past = each(0..=4)
  end_of_scans = period.last + days_past
  scans = truthful.records_of(outings).filter(scan => scan.day <= end_of_scans)
  with_tool(() => {
    Input.scans.write(scan_rows([scans, [Record { day: end_of_scans, ms: 0, event: :filled }]]))
    Input.statements.write(statement_rows_of(outings, [period], :stocktake))
    ran = run_command("reconcile scans statements --deposit 2")
    expect ran.exit_code == 0 or has_warning(ran)
    expect has_warning(ran) == (days_past < 3)
  })
}
