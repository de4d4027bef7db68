// Divides a difference among its causes. A statement has no serial numbers, so the scans give each
// cause a range of kegs that it can account for, and not one exact figure.

pub table Cause      | heading: Str {
  timing             | "timing"
  unscanned_shipment | "unscanned"
  long_absent        | "long absent"
  credited_elsewhere | "elsewhere"
}

const cause_count = 4

// Where several causes could account for a keg, the earliest here is given it.
pub table BlameOrder | causes: [Cause; cause_count] {
  timing_first       | [:timing, :unscanned_shipment, :long_absent, :credited_elsewhere]
  long_absence_first | [:long_absent, :timing, :unscanned_shipment, :credited_elsewhere]
}

// How one cause can move the distributor's count away from the books', in kegs.
pub data Allowance {
  certain: Int = 0,
  likely: Int = 0,  // This is assumed, unless the statement can't be explained with it.
  maybe_fewer: Size = 0,
  maybe_more: Size = 0,
}

fn Allowance.least(self) -> Int { @certain + min(@likely, 0) - @maybe_fewer }
fn Allowance.most(self) -> Int { @certain + max(@likely, 0) + @maybe_more }

pub data Allowances { by_cause: [Allowance; cause_count] = [Allowance {}; cause_count] }

pub fn Allowances.of(self, cause: Cause) -> edit Allowance { @by_cause[Int(cause)] }

pub data Explanation { shares: [Int; cause_count], unexplained: Int }

pub fn Explanation.share(self, cause: Cause) -> Int { @shares[Int(cause)] }

// `difference` is the distributor's count, less the books'.
pub fn explain(difference: Int, allowances: Allowances, order: BlameOrder) -> Explanation {
  // No part of the difference is hidden.
  claim result.shares.sum() + result.unexplained == difference

  // No cause is blamed for more than the scans allow.
  claim every at, allowance in allowances.by_cause {
    allowance.least() <= result.shares[at] <= allowance.most()
  }

  // Only what the causes can't reach between them is left unexplained.
  claim result.unexplained == beyond_reach(difference, allowances.by_cause)

  needs_guess = difference != allowances.by_cause.sum(allowance => allowance.certain)
  var shares = [0; cause_count]
  for at, allowance in allowances.by_cause {
    shares[at] = allowance.certain + if needs_guess { allowance.likely } else { 0 }
  }

  var unexplained = difference - shares.sum()
  for cause in order.causes {
    (at, allowance) = (Int(cause), allowances.of(cause))
    wanted = shares[at] + unexplained
    shares[at] = wanted.clamp(allowance.least(), allowance.most())
    unexplained = wanted - shares[at]
  }

  Explanation { shares, unexplained }
}

spec fn beyond_reach(difference: Int, allowances: [Allowance; cause_count]) -> Int {
  least = allowances.sum(one => one.certain + min(one.likely, 0) - one.maybe_fewer)
  most = allowances.sum(one => one.certain + max(one.likely, 0) + one.maybe_more)
  if difference < least { difference - least } else { max(difference - most, 0) }
}
