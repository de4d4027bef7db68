// Compares every stretch of consecutive statements. A whole run's total isn't enough, since the
// timing at its ends can hide a miscount inside it.
part of statements

// The counts that are added up. A total's `held` is its last statement's, so it shows nothing new.
type Flow = received | returned

fn Statement.stated(self, flow: Flow) -> Size {
  match flow {
    :received => @received
    :returned => @returned
  }
}

fn IndexedBook.movements(self, flow: Flow) -> read Movements {
  match flow {
    :received => @arrivals
    :returned => @departures
  }
}

// The totals to print: each whole run's, and those of the smallest stretches that are miscounted.
pub fn IndexedBook.totals(self, in_order: [Statement]) -> List<Statement> {
  claim every total in result { is_total_of_a_stretch(total, in_order) }
  claim has_every_run(result, in_order, in_order.size)

  // A miscount in any stretch shows in a statement or in one of these.
  claim is_every_stretch_in_reach(in_order, @book, @limits)
    == (are_in_reach(in_order, @book, @limits) and are_in_reach(result, @book, @limits))

  proof a_statement_is_a_stretch(in_order)

  received = @smallest_miscounts(in_order, :received)
  returned = @smallest_miscounts(in_order, :returned)
  var totals = run_totals(in_order)
  totals.extend(received)
  totals.extend(returned)
  totals.sort_by(total => (total.period.first, total.period.last))
  totals.dedup()

  // Either search, if it finds anything, leaves a total that's out of reach.
  prove if received.size > 0 {
    totals.has(received[0]) and not is_in_reach(received[0], @book, @limits)
  }

  prove if returned.size > 0 {
    totals.has(returned[0]) and not is_in_reach(returned[0], @book, @limits)
  }

  totals
}

// Adds up each stretch in which the count is unexplained, though it's explained in every statement
// and smaller stretch inside it.
fn IndexedBook.smallest_miscounts(self, in_order: [Statement], flow: Flow) -> List<Statement> {
  spec movements = @movements(flow)
  claim every total in result {
    is_total_of_a_stretch(total, in_order) and not movements.allow(total, flow)
  }

  claim if result.size == 0 and every statement in in_order { movements.allow(statement, flow) } {
    every total: Statement {
      if is_total_of_a_stretch(total, in_order) { movements.allow(total, flow) }
    }
  }

  periods = flows_by_period(in_order, flow, @movements(flow))
  prove every last in 0..in_order.size {
    every first in 0..last + 1 {
      every total: Statement {
        if is_stretch(in_order, first, last) and is_total_of(total, in_order, first, last) {
          adds_up(periods, first, last) == movements.allow(total, flow)
        }
      }
    }
  } by {
    period_flows_judge_a_total(periods, in_order, flow, movements, first, last, total)
  }

  prove every at in 0..in_order.size {
    adds_up(periods, at, at) == movements.allow(in_order[at], flow)
  }

  var totals = List<Statement>()
  var start = 0  // A stretch that begins before this has a gap or a miscount inside it.
  for last in 0..in_order.size {
    invariant 0 <= start <= last and every inner in start + 1..last { follows_on(in_order, inner) }
    invariant every total in totals {
      is_total_of_a_stretch(total, in_order) and not movements.allow(total, flow)
    }

    invariant if totals.size == 0 and every at in 0..last { adds_up(periods, at, at) } {
      not follows_on(in_order, start) and every end in 0..last {
        every begin in 0..end + 1 {
          if is_stretch(in_order, begin, end) { adds_up(periods, begin, end) }
        }
      }
    }

    if not continues_run(in_order, last) { start = last }
    first = start_of_miscount(periods, start, last) else continue
    if first < last { totals.push(total_of(in_order, first, last)) }
    start = first + 1
  }

  totals
}

// One count of a statement, with what's needed to judge any stretch that it's in.
data PeriodFlow {
  stated: Size,
  last_day: Day,
  starting: List<Batch>,  // the kegs that have to be counted, and whose days begin in this period
  started: Size,          // how many kegs may have moved by the end of this period
  finished_before: Size,  // how many of those can't have moved in it
}

fn flows_by_period(in_order: [Statement], flow: Flow, movements: Movements) -> List<PeriodFlow> {
  claim result.size == in_order.size
  claim every at, one in result { is_flow_of(one, in_order[at], flow, movements) }

  required = movements.own + movements.carried
  allowed = required + movements.unscanned
  in_order.map(statement => {
    period = statement.period
    PeriodFlow {
      stated: statement.stated(flow),
      last_day: period.last,
      starting: required.filter(batch => period.has(batch.possible.first)),
      started: kegs_where(allowed, possible => possible.first <= period.last),
      finished_before: kegs_where(allowed, possible => possible.last < period.first),
    }
  })
}

// Finds the shortest stretch that ends at `last` and whose count is unexplained, looking back as
// far as `start`. It may be that one statement.
fn start_of_miscount(periods: [PeriodFlow], start: Size, last: Size) -> Int? {
  proved require start <= last < periods.size
  claim match result {
    some(first) => start <= first <= last and not adds_up(periods, first, last)
    none => every first in start..last + 1 { adds_up(periods, first, last) }
  }

  end = periods[last]
  var stated = 0, least = 0
  for first in reverse start..last + 1 {
    invariant stated == stated_in(periods, first, last) and least == least_in(periods, first, last)
    invariant every later in first..last + 1 { adds_up(periods, later, last) }

    one = periods[first]
    stated += one.stated
    least += kegs_where(one.starting, possible => possible.last <= end.last_day)
    most = end.started - one.finished_before
    if not (least <= stated <= most) { return first }
  }

  none
}

pub spec fn is_every_stretch_in_reach(filed: [Statement], book: Book, limits: Limits) -> Bool {
  every total: Statement {
    if is_total_of_a_stretch(total, filed) { is_in_reach(total, book, limits) }
  }
}

pub spec fn are_in_reach(filed: [Statement], book: Book, limits: Limits) -> Bool {
  every statement in filed { is_in_reach(statement, book, limits) }
}

pub spec fn is_total_of_a_stretch(total: Statement, filed: [Statement]) -> Bool {
  any last in 0..filed.size {
    any first in 0..last + 1 {
      is_stretch(filed, first, last) and is_total_of(total, filed, first, last)
    }
  }
}

// In the claims, one statement counts as a stretch too.
spec fn is_stretch(filed: [Statement], first: Int, last: Int) -> Bool {
  0 <= first <= last < filed.size
    and every inner in first + 1..last + 1 { follows_on(filed, inner) }
}

proof fn a_statement_is_a_stretch(filed: [Statement]) {
  claim every at, statement in filed {
    is_stretch(filed, at, at)
      and is_total_of(statement, filed, at, at)
      and is_total_of_a_stretch(statement, filed)
  }
}

spec fn Movements.allow(self, statement: Statement, flow: Flow) -> Bool {
  is_within(statement.stated(flow), reach(@expected(statement.period)))
}
