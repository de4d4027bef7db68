// Proves that the search's entries judge a stretch just as comparing its total would.
part of statements

spec fn is_entry_of(entry: Entry, statement: Statement, flow: Flow, movements: Movements) -> Bool {
  Span { first, last } = statement.period
  required = movements.own + movements.carried
  allowed = required + movements.unscanned
  entry.stated == statement.stated(flow)
    and entry.last_day == last
    and entry.starting == required.filter(batch => first <= batch.possible.first <= last)
    and entry.started
      == allowed.sum(batch => if batch.possible.first <= last { batch.kegs } else { 0 })
    and entry.finished_before == kegs_finished_by(allowed, first - 1)
}

spec fn kegs_finished_by(kegs: [Batch], day: Int) -> Int {
  kegs.sum(batch => if batch.possible.last <= day { batch.kegs } else { 0 })
}

spec fn adds_up(entries: [Entry], first: Int, last: Int) -> Bool {
  0 <= first <= last < entries.size
    and least_in(entries, first, last)
      <= stated_in(entries, first, last)
      <= entries[last].started - entries[first].finished_before
}

spec fn stated_in(entries: [Entry], first: Int, last: Int) -> Int {
  if not (0 <= first <= last < entries.size) { return 0 }
  entries[first..last + 1].sum(entry => entry.stated)
}

spec fn least_in(entries: [Entry], first: Int, last: Int) -> Int {
  if not (0 <= first <= last < entries.size) { return 0 }
  entries[first..last + 1].sum(entry => kegs_finished_by(entry.starting, entries[last].last_day))
}

proof fn entries_judge_a_total(
  entries: [Entry],
  filed: [Statement],
  flow: Flow,
  movements: Movements,
  first: Int,
  last: Int,
  total: Statement,
) {
  require entries.size == filed.size
  require every at, entry in entries { is_entry_of(entry, filed[at], flow, movements) }
  require is_stretch(filed, first, last), is_total_of(total, filed, first, last)
  claim adds_up(entries, first, last) == movements.allow(total, flow)

  entries_add_up(entries, filed, flow, movements, first, last)
  prove stated_in(entries, first, last) == total.stated(flow) by { cases flow }
  prove entries[last].started - entries[first].finished_before == kegs_overlapping(
    movements.own + movements.carried + movements.unscanned,
    total.period.first,
    total.period.last,
  )
}

proof fn entries_add_up(
  entries: [Entry],
  filed: [Statement],
  flow: Flow,
  movements: Movements,
  first: Int,
  last: Int,
) {
  require entries.size == filed.size
  require every at, entry in entries { is_entry_of(entry, filed[at], flow, movements) }
  require is_stretch(filed, first, last)
  claim stated_in(entries, first, last) == filed[first..last + 1].sum(one => one.stated(flow))
  claim least_in(entries, first, last) == kegs_within(
    movements.own + movements.carried,
    filed[first].period.first,
    filed[last].period.last,
  )
  decreases last - first

  prove least_in(entries, first, last)
    == kegs_finished_by(entries[first].starting, filed[last].period.last)
      + least_in(entries, first + 1, last)

  if first < last {
    entries_add_up(entries, filed, flow, movements, first + 1, last)
  }

  a_keg_starts_in_one_period(
    movements.own + movements.carried,
    filed[first].period,
    filed[last].period.last,
  )
}

proof fn a_keg_starts_in_one_period(kegs: [Batch], period: Span, to: Int) {
  claim kegs_within(kegs, period.first, to)
    == kegs_finished_by(
      kegs.filter(batch => period.first <= batch.possible.first <= period.last),
      to,
    ) + kegs_within(kegs, period.last + 1, to)
  claim kegs_within(kegs, to + 1, to) == 0
}
