fn allowing(timing: Allowance, elsewhere: Allowance = Allowance {}) -> Allowances {
  var allowances = Allowances {}
  allowances.of(:timing) = timing
  allowances.of(:credited_elsewhere) = elsewhere
  allowances
}

fn split(timing: Int = 0, elsewhere: Int = 0, unexplained: Int = 0) -> Explanation {
  Explanation { shares: [timing, 0, 0, elsewhere], unexplained }
}

test "a cause covers no more than its range, and only in its own direction" {
  allowances = allowing(Allowance { maybe_fewer: 2 })
  expect explain(-1, allowances, :timing_first) == split(timing: -1)
  expect explain(-5, allowances, :timing_first) == split(timing: -2, unexplained: -3)
  expect explain(1, allowances, :timing_first) == split(unexplained: 1)
}

test "timing is blamed before long absence" {
  var allowances = allowing(Allowance { maybe_fewer: 2 })
  allowances.of(:long_absent).maybe_fewer = 5
  explanation = explain(-3, allowances, :timing_first)
  expect explanation.share(:timing) == -2 and explanation.share(:long_absent) == -1
}

test "a certain cause counts even when the totals agree" {
  allowances = allowing(Allowance {}, elsewhere: Allowance { certain: -1 })
  expect explain(0, allowances, :timing_first) == split(elsewhere: -1, unexplained: 1)
}

test "a likely cause is assumed, but gives way" {
  allowances = allowing(Allowance { maybe_fewer: 1 }, elsewhere: Allowance { likely: 3 })
  expect explain(2, allowances, :timing_first) == split(timing: -1, elsewhere: 3)
  expect explain(1, allowances, :timing_first) == split(timing: -1, elsewhere: 2)
  expect explain(0, allowances, :timing_first) == split()
}
