// Compares every stretch of consecutive statements. A whole run's total isn't enough, since the
// timing at its ends can hide a miscount inside it.
part of statements

// The counts that are added up. A total's `held` is its last statement's, so it shows nothing new.
type Flow = received | returned

fn Statement.stated(self, flow: Flow) -> Size {
  match flow {
    :received => @received
    :returned => @returned
  }
}

fn Ledger.movements(self, flow: Flow) -> read Movements {
  match flow {
    :received => @arrivals
    :returned => @departures
  }
}

// The totals to print: each whole run's, and those of the smallest stretches that are miscounted.
pub fn Ledger.totals(self, in_order: [Statement]) -> List<Statement> {
  var totals = run_totals(in_order)
    + @smallest_miscounts(in_order, :received)
    + @smallest_miscounts(in_order, :returned)
  totals.sort_by(total => (total.period.first, total.period.last))
  totals.dedup()
  totals
}

// Adds up each stretch in which the count is unexplained, though it's explained in every statement
// and smaller stretch inside it.
fn Ledger.smallest_miscounts(self, in_order: [Statement], flow: Flow) -> List<Statement> {
  entries = entries_of(in_order, flow, @movements(flow))
  var totals = List<Statement>()
  var start = 0  // A stretch that begins before this has a gap or a miscount inside it.
  for last in 0..in_order.size {
    if not continues_run(in_order, last) { start = last }
    first = start_of_miscount(entries, start, last) else continue
    if first < last { totals.push(total_of(in_order, first, last)) }
    start = first + 1
  }

  totals
}

// One count of a statement, with what's needed to judge any stretch that it's in.
data Entry {
  stated: Size,
  last_day: Day,
  starting: List<Batch>,  // the kegs that have to be counted, and whose days begin in this period
  started: Size,          // how many kegs may have moved by the end of this period
  finished_before: Size,  // how many of those can't have moved in it
}

fn entries_of(in_order: [Statement], flow: Flow, movements: Movements) -> List<Entry> {
  required = movements.own + movements.carried
  allowed = required + movements.unscanned
  in_order.map(statement => {
    period = statement.period
    Entry {
      stated: statement.stated(flow),
      last_day: period.last,
      starting: required.filter(batch => period.has(batch.possible.first)),
      started: kegs_where(allowed, possible => possible.first <= period.last),
      finished_before: kegs_where(allowed, possible => possible.last < period.first),
    }
  })
}

// Finds the shortest stretch that ends at `last` and whose count is unexplained, looking back as
// far as `start`. It may be that one statement.
fn start_of_miscount(entries: [Entry], start: Int, last: Int) -> Int? {
  end = entries[last]
  var stated = 0, least = 0
  for first in reverse start..last + 1 {
    entry = entries[first]
    stated += entry.stated
    least += kegs_where(entry.starting, possible => possible.last <= end.last_day)
    most = end.started - entry.finished_before
    if not (least <= stated <= most) { return first }
  }

  none
}
