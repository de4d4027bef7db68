// Counts kegs by the days on which they may have moved. Most kegs share those days with many
// others, so there are far fewer batches to go through than trips.
import ./days { Span }

pub data Batch { possible: Span, kegs: Size }

// Takes a range of days for each keg.
pub fn of(spans: [Span]) -> List<Batch> {
  claim every period: Span {
    kegs_within(result, period.first, period.last) == spans_within(spans, period)
      and kegs_overlapping(result, period.first, period.last) == spans_overlapping(spans, period)
  }

  var kegs_by_span = Map<Span, Size>()
  for span in spans { kegs_by_span.get_or_insert(span, 0) += 1 }
  kegs_by_span.map((possible, kegs) => Batch { possible, kegs })
}

// The kegs that certainly moved in the period.
pub fn within(batches: [Batch], period: Span) -> Size {
  claim result == kegs_within(batches, period.first, period.last)

  kegs_where(batches, possible => period.covers(possible))
}

// The kegs that may have.
pub fn overlapping(batches: [Batch], period: Span) -> Size {
  claim result == kegs_overlapping(batches, period.first, period.last)

  kegs_where(batches, possible => period.overlaps(possible))
}

pub fn kegs_where(batches: [Batch], is_counted: fn(Span) -> Bool) -> Size {
  batches.sum(batch => if is_counted(batch.possible) { batch.kegs } else { 0 })
}

pub spec fn kegs_within(batches: [Batch], from: Int, to: Int) -> Int {
  batches.sum(one => if from <= one.possible.first and one.possible.last <= to {
    one.kegs
  } else {
    0
  })
}

pub spec fn kegs_overlapping(batches: [Batch], from: Int, to: Int) -> Int {
  batches.sum(one => if from <= one.possible.last and one.possible.first <= to {
    one.kegs
  } else {
    0
  })
}

pub spec fn spans_within(spans: [Span], period: Span) -> Int {
  spans.count(span => period.first <= span.first and span.last <= period.last)
}

pub spec fn spans_overlapping(spans: [Span], period: Span) -> Int {
  spans.count(span => period.first <= span.last and span.first <= period.last)
}
