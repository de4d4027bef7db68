// Makes up a trade, and compares what the bill command prints with the rules as README.md gives
// them, worked out the slow way from what really happened.
import server/scenarios
import ../days { date_of }
import ../money { Money }
import ./harness { bill_with, with_tool }

type Party = Int where 0 <= it <= 1
type Few = Int where 0 <= it <= 4
type Date = Int where 0 <= it <= 20
type Price = Int where 0 <= it <= 9999
type Amount = Int where -9999 <= it <= 9999

type Ending = returned(via: Party) | refilled | never_seen
type Reports = List<Few> where it.size <= 3  // days after the shipment
data Plan { wait: Few, to: Party, stay: Few, ending: Ending, reports: Reports }
type Plans = List<Plan> where it.size <= 4
type Fleet = List<Plans> where it.size <= 6

data Outing { keg: Int, to: Party, shipped: Int, home: Int, ending: Ending, reported: List<Int> }

fn outings_of(fleet: Fleet) -> List<Outing> {
  var outings = List<Outing>()
  for keg, plans in fleet {
    var home = 0
    for plan in plans {
      shipped = home + plan.wait
      home = shipped + plan.stay
      reported = plan.reports.map(days => shipped + days)
      outings.push(Outing { keg, to: plan.to, shipped, home, ending: plan.ending, reported })
      if plan.ending is :never_seen { break }
    }
  }

  outings
}

// A report that's dated after its keg came home is left out, since it could be of the next outing.
fn scan_rows(outings: [Outing]) -> List<Text> {
  var rows = List<Text>()
  for at, outing in outings {
    (keg, minute) = ("K{outing.keg}", "08:{at.zero_pad(2)}")
    rows.push("{keg},{date_of(outing.shipped)},{minute}:00,ship,D{outing.to}")
    for day in outing.reported {
      if day > outing.home and outing.ending is not :never_seen { continue }
      rows.push("{keg},{date_of(day)},{minute}:15,lost,D{1 - outing.to}")
    }

    event: Text = match outing.ending {
      :returned(via) => "return,D{via}"
      :refilled => "fill,"
      :never_seen => continue
    }

    rows.push("{keg},{date_of(outing.home)},{minute}:30,{event}")
  }

  rows.reversed()
}

data RateRow { from: Date, party: Party?, deposit: Price, fee: Price }

// Every trip has a rate, and no two rows have the same date and distributor.
fn rates_of(drawn: [RateRow]) -> List<RateRow> {
  var rows = List<RateRow>()
  for row in drawn + [RateRow { from: 0, party: none, deposit: 3000, fee: 9000 }] {
    if not rows.any(other => other.from == row.from and other.party == row.party) { rows.push(row) }
  }

  rows
}

fn rate_rows(rates: [RateRow]) -> List<Text> {
  rates.map(row => {
    name: Text = if row.party is some(party) { "d{party}" } else { "" }
    "{date_of(row.from)},{name},{Money.units(row.deposit)},{Money.units(row.fee)}"
  })
}

fn rate_for(outing: Outing, rates: [RateRow]) -> RateRow {
  started = rates.filter(row => row.from <= outing.shipped).sorted_by(row => row.from)
  started.last_where(row => row.party == outing.to)
    else started.last_where(row => row.party is none)
    else panic("there's a rate from the first day")
}

data Event { day: Int, outing: Outing, kind: Text, cents: Int }

fn events_of(outings: [Outing], rates: [RateRow], lost_after: Int) -> List<Event> {
  var events = List<Event>()
  for outing in outings {
    rate = rate_for(outing, rates)
    events.push(Event { day: outing.shipped, outing, kind: "deposit", cents: rate.deposit })
    lost = (outing.reported + [outing.shipped + lost_after]).sorted()[0]
    events.push(
      if outing.ending is :never_seen {
        Event { day: lost, outing, kind: "fee", cents: rate.fee }
      } else {
        Event { day: outing.home, outing, kind: "release", cents: -rate.deposit }
      }
    )
  }

  events.sorted_by(event => (event.day, event.outing.keg))
}

data LedgerRow { party: Party, day: Date, is_bill: Bool, cents: Amount }

// A payment of nothing opens each account, even if the scans don't name it.
fn ledger_rows(ledger: [LedgerRow]) -> List<Text> {
  opening: List<Text> = ["D1,1970-01-01,payment,0", "D0,1970-01-01,payment,0"]
  opening + ledger.map(row => {
    kind = if row.is_bill { "BILL" } else { "payment" }
    "D{row.party},{date_of(row.day)},{kind},{Money.units(row.cents)}"
  })
}

// Returns the account's row, and its detail.
fn expected_for(
  party: Party,
  all_events: [Event],
  ledger: [LedgerRow],
  from: Int,
  to: Int,
) -> (Text, List<Text>) {
  events = all_events.filter(event => event.outing.to == party)
  in_period = events.filter(event => from <= event.day <= to)
  own = ledger.filter(row => row.party == party)
  billed = own.filter(row => row.is_bill and row.day < from).sum(row => row.cents)
  correction = events.filter(event => event.day < from).sum(event => event.cents) - billed
  bill = in_period.sum(event => event.cents) + correction
  forward = billed - own.filter(row => not row.is_bill and row.day < from).sum(row => row.cents)
  paid = own.filter(row => not row.is_bill and from <= row.day <= to).sum(row => row.cents)

  var row = "D{party}"
  for kind in ["deposit", "release", "fee"] {
    of_kind = in_period.filter(event => event.kind == kind)
    row.add(",{of_kind.size},{Money.units(of_kind.sum(event => event.cents).abs())}")
  }

  for cents in [correction, bill, forward, paid, forward + bill - paid] {
    row.add(",{Money.units(cents)}")
  }

  var detail = in_period.map(
    event => "D{party},{date_of(event.day)},K{event.outing.keg},{event.kind},"
      + "{date_of(event.outing.shipped)},{Money.units(event.cents)}"
  )
  if correction != 0 {
    detail.push("D{party},{date_of(to)},,correction,,{Money.units(correction)}")
  }

  (row, detail)
}

fn period(from: Int, to: Int, lost_after: Int) -> Text {
  "--from {date_of(from)} --to {date_of(to)} --lost-after {lost_after}"
}

test "the bills and their detail agree with a slow model" (
  fleet: Fleet,
  drawn_rates: List<RateRow>,
  drawn_ledger: List<LedgerRow>,
  ends: (Date, Date),
  patience: Few,
) with scenarios {
  (from, to, lost_after) = (min(ends.0, ends.1), max(ends.0, ends.1), patience + 1)
  (outings, rates) = (outings_of(fleet), rates_of(drawn_rates))
  ledger = drawn_ledger.filter(row => not (row.is_bill and from <= row.day < to))
  events = events_of(outings, rates, lost_after)
  expected = [0, 1].map(party => expected_for(party, events, ledger, from, to))
  with_tool(() => {
    for (flag, lines) in [
      ("", expected.map(one => one.0)),
      ("--detail", expected.flat_map(one => one.1)),
    ] {
      options = "{period(from, to, lost_after)} {flag}"
      ran = bill_with(scan_rows(outings), rate_rows(rates), ledger_rows(ledger), options)
      expect ran.exit_code == 0 and ran.stdout.lines()[1..].join("\n") == lines.join("\n")
    }

    if ledger.size < drawn_ledger.size {
      options = period(from, to, lost_after)
      ran = bill_with(scan_rows(outings), rate_rows(rates), ledger_rows(drawn_ledger), options)
      expect ran.exit_code == 2 and ran.stdout.is_empty()
    }
  })
}

// One period's run, on the rates as they then stood. Each bit of `late` holds back one scan or
// report.
data Round { extra_days: Few, late: [u64; 2], rates: List<RateRow> }
type Rounds = List<Round> where 1 <= it.size <= 5

fn amounts_billed(stdout: Str) -> List<Money> {
  stdout.lines()[1..]
    .map(line => Money.read(line.split(',').list()[8]) else panic("it's an amount"))
}

test "bills that are entered in turn add up to one bill, however late the scans" (
  fleet: Fleet,
  rounds: Rounds,
  patience: Few,
) with scenarios {
  all_scans = scan_rows(outings_of(fleet))
  with_tool(() => {
    var ledger = ledger_rows([]), totals: List<Money> = [0, 0], from = 0
    for round in rounds {
      var scans = List<Text>()
      for at, scan in all_scans {
        if ((round.late[at / 64] >> (at % 64)) & 1) == 0 { scans.push(scan) }
      }

      (rates, to) = (rate_rows(rates_of(round.rates)), from + round.extra_days)
      ran = bill_with(scans, rates, ledger, period(from, to, patience + 1))
      for party, amount in amounts_billed(ran.stdout) {
        ledger.push("D{party},{date_of(to)},bill,{amount}")
        totals[party] += amount
      }

      expect bill_with(scans, rates, ledger, period(from, to, patience + 1)) == ran
      at_once = bill_with(scans, rates, ledger_rows([]), period(0, to, patience + 1))
      expect amounts_billed(at_once.stdout) == totals
      from = to + 1
    }
  })
}

test "a bill's own scans can't all be left out without a warning" (fleet: Fleet, billed_to: Date)
    with scenarios {
  (all_scans, rates) = (scan_rows(outings_of(fleet)), rate_rows(rates_of([])))
  later_scans = all_scans.filter(row => row.split(',').list()[1] > date_of(billed_to))
  with_tool(() => {
    amounts =
      amounts_billed(bill_with(all_scans, rates, ledger_rows([]), period(0, billed_to, 5)).stdout)
    var ledger = ledger_rows([])
    for party, amount in amounts { ledger.push("D{party},{date_of(billed_to)},bill,{amount}") }

    next = period(billed_to + 1, billed_to + 10, 5)
    expect not bill_with(all_scans, rates, ledger, next).stderr.contains("old scans")
    cut = bill_with(later_scans, rates, ledger, next)
    expect amounts.all(amount => amount == 0)
      or cut.stderr.contains("old scans may be missing")
      or cut.stderr.contains("there are no scans")
  })
}
