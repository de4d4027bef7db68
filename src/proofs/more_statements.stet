// Proves that filing more statements never breaks up a stretch.
part of statements

pub spec fn are_in_order(filed: [Statement]) -> Bool {
  every later in 0..filed.size {
    every earlier in 0..later { filed[earlier].period.last < filed[later].period.first }
  }
}

pub proof fn more_statements_keep_every_stretch(fewer: [Statement], more: [Statement]) {
  require are_in_order(more), every statement in fewer { more.has(statement) }
  claim every total: Statement {
    if is_total_of_a_stretch(total, fewer) { is_total_of_a_stretch(total, more) }
  }

  prove every last in 0..fewer.size {
    every first in 0..last + 1 {
      every total: Statement {
        if is_stretch(fewer, first, last) and is_total_of(total, fewer, first, last) {
          is_total_of_a_stretch(total, more)
        }
      }
    }
  } by {
    spec start = more.find_where(one => one == fewer[first]) else 0
    a_stretch_stays_together(fewer, more, first, last, start)
  }
}

proof fn a_stretch_stays_together(
  fewer: [Statement],
  more: [Statement],
  first: Int,
  last: Int,
  start: Int,
) {
  require are_in_order(more), every statement in fewer { more.has(statement) }
  require is_stretch(fewer, first, last), 0 <= start < more.size, more[start] == fewer[first]

  spec end = start + last - first
  claim is_stretch(more, start, end)
    and more[end] == fewer[last]
    and more[start..end + 1] == fewer[first..last + 1]

  decreases last - first

  if first < last {
    a_stretch_stays_together(fewer, more, first, last - 1, start)
  }
}
