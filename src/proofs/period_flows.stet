// Proves that the search's PeriodFlows judge a stretch just as comparing its total would.
part of statements

spec fn is_flow_of(
  one: PeriodFlow,
  statement: Statement,
  flow: Flow,
  movements: Movements,
) -> Bool {
  Span { first, last } = statement.period
  required = movements.own + movements.carried
  allowed = required + movements.unscanned
  one.stated == statement.stated(flow)
    and one.last_day == last
    and one.starting == required.filter(batch => first <= batch.possible.first <= last)
    and one.started
      == allowed.sum(batch => if batch.possible.first <= last { batch.kegs } else { 0 })
    and one.finished_before == kegs_finished_by(allowed, first - 1)
}

spec fn kegs_finished_by(kegs: [Batch], day: Int) -> Int {
  kegs.sum(batch => if batch.possible.last <= day { batch.kegs } else { 0 })
}

spec fn adds_up(periods: [PeriodFlow], first: Int, last: Int) -> Bool {
  0 <= first <= last < periods.size
    and least_in(periods, first, last)
      <= stated_in(periods, first, last)
      <= periods[last].started - periods[first].finished_before
}

spec fn stated_in(periods: [PeriodFlow], first: Int, last: Int) -> Int {
  if not (0 <= first <= last < periods.size) { return 0 }
  periods[first..last + 1].sum(one => one.stated)
}

spec fn least_in(periods: [PeriodFlow], first: Int, last: Int) -> Int {
  if not (0 <= first <= last < periods.size) { return 0 }
  periods[first..last + 1].sum(one => kegs_finished_by(one.starting, periods[last].last_day))
}

proof fn period_flows_judge_a_total(
  periods: [PeriodFlow],
  filed: [Statement],
  flow: Flow,
  movements: Movements,
  first: Int,
  last: Int,
  total: Statement,
) {
  require periods.size == filed.size
  require every at, one in periods { is_flow_of(one, filed[at], flow, movements) }
  require is_stretch(filed, first, last), is_total_of(total, filed, first, last)
  claim adds_up(periods, first, last) == movements.allow(total, flow)

  period_flows_add_up(periods, filed, flow, movements, first, last)
  prove stated_in(periods, first, last) == total.stated(flow) by { cases flow }
  prove periods[last].started - periods[first].finished_before == kegs_overlapping(
    movements.own + movements.carried + movements.unscanned,
    total.period.first,
    total.period.last,
  )
}

proof fn period_flows_add_up(
  periods: [PeriodFlow],
  filed: [Statement],
  flow: Flow,
  movements: Movements,
  first: Int,
  last: Int,
) {
  require periods.size == filed.size
  require every at, one in periods { is_flow_of(one, filed[at], flow, movements) }
  require is_stretch(filed, first, last)
  claim stated_in(periods, first, last) == filed[first..last + 1].sum(one => one.stated(flow))
  claim least_in(periods, first, last) == kegs_within(
    movements.own + movements.carried,
    filed[first].period.first,
    filed[last].period.last,
  )
  decreases last - first

  prove least_in(periods, first, last)
    == kegs_finished_by(periods[first].starting, filed[last].period.last)
      + least_in(periods, first + 1, last)

  if first < last {
    period_flows_add_up(periods, filed, flow, movements, first + 1, last)
  }

  a_keg_starts_in_one_period(
    movements.own + movements.carried,
    filed[first].period,
    filed[last].period.last,
  )
}

proof fn a_keg_starts_in_one_period(kegs: [Batch], period: Span, to: Int) {
  claim kegs_within(kegs, period.first, to)
    == kegs_finished_by(
      kegs.filter(batch => period.first <= batch.possible.first <= period.last),
      to,
    ) + kegs_within(kegs, period.last + 1, to)
  claim kegs_within(kegs, to + 1, to) == 0
}
