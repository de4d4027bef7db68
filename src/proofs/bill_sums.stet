// The sums that a bill's claims are stated in, and the rules that compare one bill with another.
part of bills

spec fn ledger_sum(kind: PostingKind, postings: [Posting], first: Int, last: Int) -> Int {
  postings.sum(one => if one.kind == kind and first <= one.day <= last {
    one.amount.units
  } else {
    0
  })
}

spec fn entered_count(kind: Kind, trips: [Trip], from: Day, terms: Terms) -> Int {
  trips.count(trip => is_entered(kind, trip, from, terms.as_of, terms))
}

spec fn entered_sum(kind: Kind, trips: [Trip], first: Int, last: Int, terms: Terms) -> Int {
  trips.sum(trip => entered(kind, trip, first, last, terms))
}

spec fn net_sum(trips: [Trip], first: Int, last: Int, terms: Terms) -> Int {
  trips.sum(trip => net(trip, first, last, terms))
}

spec fn is_line_of(line: Line, kind: Kind, trips: [Trip], from: Day, terms: Terms) -> Bool {
  line.kegs == entered_count(kind, trips, from, terms)
    and line.amount.units == entered_sum(kind, trips, from, terms.as_of, terms)
}

spec fn are_totals_of(totals: Totals, kind: Kind, trips: [Trip], from: Day, terms: Terms) -> Bool {
  totals.earlier == entered_sum(kind, trips, first_day, from - 1, terms)
    and totals.period.kegs == entered_count(kind, trips, from, terms)
    and totals.period.cents == entered_sum(kind, trips, from, terms.as_of, terms)
}

spec fn lists_the_period(listed: [Entry], trips: [Trip], from: Day, terms: Terms) -> Bool {
  listed.sum(entry => entry.amount.units) == net_sum(trips, from, terms.as_of, terms)
}

// All of the account's amounts added together, without their signs.
spec fn turnover(trips: [Trip], postings: [Posting], terms: Terms) -> Int {
  entered_sum(:deposit, trips, first_day, terms.as_of, terms)
    + entered_sum(:release, trips, first_day, terms.as_of, terms)
    + entered_sum(:fee, trips, first_day, terms.as_of, terms)
    + ledger_turnover(postings)
}

spec fn ledger_turnover(postings: [Posting]) -> Int {
  postings.sum(one => max(one.amount.units, -one.amount.units))
}

proof fn sums_are_within_the_turnover(trips: [Trip], postings: [Posting], from: Day, terms: Terms) {
  require from <= terms.as_of

  claim every kind: Kind {
    entered_sum(kind, trips, first_day, from - 1, terms) >= 0
      and entered_sum(kind, trips, from, terms.as_of, terms) >= 0
      and entered_sum(kind, trips, first_day, from - 1, terms)
          + entered_sum(kind, trips, from, terms.as_of, terms)
        == entered_sum(kind, trips, first_day, terms.as_of, terms)
  }

  claim ledger_sum(:bill, postings, first_day, from - 1).abs()
      + ledger_sum(:payment, postings, first_day, from - 1).abs()
      + ledger_sum(:payment, postings, from, terms.as_of).abs()
    <= ledger_turnover(postings)
}

proof fn net_sums(trips: [Trip], from: Day, terms: Terms) {
  require from <= terms.as_of

  claim net_sum(trips, first_day, from - 1, terms) + net_sum(trips, from, terms.as_of, terms)
    == trips.sum(trip => cost(trip, terms))
}

proof fn net_by_kind(trips: [Trip], first: Int, last: Int, terms: Terms) {
  claim net_sum(trips, first, last, terms)
    == entered_sum(:deposit, trips, first, last, terms)
      - entered_sum(:release, trips, first, last, terms)
      + entered_sum(:fee, trips, first, last, terms)
}

// `earlier_bills` is what was billed for the days from `first` until `from`. Its amounts can be
// anything, so those days may have been split in any way, and billed on any scans and rates.
pub proof fn bills_in_turn_add_up_to_one_bill(
  trips: [Trip],
  postings: [Posting],
  earlier_bills: [Posting],
  first: Day,
  from: Day,
  terms: Terms,
) {
  require first <= from <= terms.as_of
  require every one in earlier_bills { one.kind is :bill and first <= one.day < from }
  require postings.size + earlier_bills.size <= 1 << 48

  claim if for_period(trips, postings + earlier_bills, from, terms) returns latest
      and for_period(trips, postings, first, terms) returns whole {
    earlier_bills.sum(one => one.amount.units) + latest.amount.units == whole.amount.units
      and latest.due == whole.due
  }
}

// The earlier bills may have charged the fee on any day, from any of the reports.
pub proof fn a_trip_bears_its_fee_at_most_once(
  trip: Trip,
  postings: [Posting],
  from: Day,
  terms: Terms,
) {
  require from <= terms.as_of

  claim if for_period([trip], postings, from, terms) returns bill
      and terms.rates.of(trip) is some(rate) {
    bill.fees.kegs <= 1
      and ledger_sum(:bill, postings, first_day, from - 1) + bill.amount.units
        <= rate.deposit.units + rate.lost_fee.units
  }
}

pub proof fn a_period_can_be_run_again(
  trips: [Trip],
  postings: [Posting],
  since: [Posting],
  from: Day,
  terms: Terms,
) {
  require from <= terms.as_of
  require every one in since {
    one.day > terms.as_of or (one.day == terms.as_of and one.kind is :bill)
  }

  require postings.size + since.size <= 1 << 48

  claim if for_period(trips, postings, from, terms) returns before
      and for_period(trips, postings + since, from, terms) returns after {
    before == after
  }
}

pub proof fn the_detail_adds_up_to_the_bill(
  trips: [Trip],
  postings: [Posting],
  from: Day,
  terms: Terms,
) {
  require from <= terms.as_of

  claim if for_period(trips, postings, from, terms) returns bill
      and entries(trips, from, terms) returns listed {
    listed.sum(entry => entry.amount.units) + bill.correction.units == bill.amount.units
  }
}

// `reconcile` and `bill` agree on what an account owes, apart from fees and payments.
pub proof fn the_bill_agrees_with_the_settlement(
  trips: [Trip],
  postings: [Posting],
  from: Day,
  terms: Terms,
) {
  require from <= terms.as_of

  claim if for_period(trips, postings, from, terms) returns bill
      and deposits.settle(trips, terms) returns settled {
    bill.due.units
      == settled.owed.amount.units
        + entered_sum(:fee, trips, first_day, terms.as_of, terms)
        - ledger_sum(:payment, postings, first_day, terms.as_of)
  }
}
