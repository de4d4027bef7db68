// Which differences `reconcile` explains, what it blames, and which totals it prints.
import server/scenarios { CommandResult }
import ./harness { has_line, has_warning, reconcile_with, with_tool }
import ./samples { example_scans }

test "a journey takes three days at most, unless --transit is given" with scenarios {
  with_tool(() => {
    expect reconcile_with(example_scans, ["North,2026-01-01,2026-01-07,0,0,0"]).exit_code == 0
    expect reconcile_with(example_scans, ["North,2026-01-01,2026-01-08,0,0,0"]).exit_code == 1
  })
}

test "each run of statements has its total printed" with scenarios {
  with_tool(() => {
    rows = [1, 2, 4, 5].map(day => "North,2025-01-0{day},2025-01-0{day},0,0,0")
    ran = reconcile_with(example_scans, rows)
    for dates in ["2025-01-01 to 2025-01-02", "2025-01-04 to 2025-01-05"] {
      expect ran.stdout.contains("Statements added together\n{dates}")
    }
  })
}

test "one inferred return can't be claimed in two statements" with scenarios {
  with_tool(() => {
    scans = ["K1,2026-01-05,08:00,ship,North", "K1,2026-02-20,08:00,fill,"]
    january = "North,2026-01-01,2026-01-31,1,1,0"
    expect reconcile_with(scans, [january, "North,2026-02-01,2026-02-28,0,0,0"]).exit_code == 0
    expect reconcile_with(scans, [january, "North,2026-02-01,2026-02-28,0,1,0"]).exit_code == 1
  })
}

test "an account with a missing statement isn't called reconciled" with scenarios {
  with_tool(() => {
    filed: List<Str> = ["North,2026-01-01,2026-01-31,4,0,4", "North,2026-03-01,2026-03-31,0,0,3"]
    ran = reconcile_with(example_scans, filed, "--as-of 2026-04-01")
    expect has_line(ran, "North 2 0 60.00 incomplete")
    expect has_line(ran, "No statement was compared for 2026-02-01 to 2026-02-28.")
    expect has_line(ran, "No statement was compared for 2026-04-01 to 2026-04-01.")
  })
}

fn expect_reconciliation(scans: [Str], filed: [Str], expected: CommandResult) {
  with_tool(() => { expect reconcile_with(scans, filed) == expected })
}

const midnight_read_output: Str = embed "expected/midnight_read.txt"

test "a keg that's read on both sides of midnight is shipped once" with scenarios {
  scans: List<Str> = [
    "K1,2026-01-10,23:59,ship,North",
    "K1,2026-01-11,00:01,ship,North",
    "K9,2026-02-10,08:00,fill,",
  ]
  filed: List<Str> = ["North,2026-01-01,2026-01-31,1,0,1"]
  expect_reconciliation(scans, filed, CommandResult { exit_code: 0, stdout: midnight_read_output })
}

const written_off_output: Str = embed "expected/written_off.txt"

test "a keg that was received and is no longer counted is long absent" with scenarios {
  scans: List<Str> = [
    "K1,2026-01-05,08:00,ship,North",
    "K2,2026-09-29,08:00,ship,North",
    "K9,2026-10-05,08:00,fill,",
  ]
  filed: List<Str> = ["North,2026-01-01,2026-09-30,2,0,1"]
  expect_reconciliation(scans, filed, CommandResult { exit_code: 0, stdout: written_off_output })
}

const not_yet_received_output: Str = embed "expected/not_yet_received.txt"

test "a statement that doesn't fall short has timing blamed first" with scenarios {
  scans: List<Str> = [
    "K1,2026-01-05,08:00,ship,North",
    "K2,2026-09-29,08:00,ship,North",
    "K9,2026-10-05,08:00,fill,",
  ]
  filed: List<Str> = ["North,2026-01-01,2026-09-30,1,0,1"]
  expect_reconciliation(scans, filed, CommandResult {
    exit_code: 0,
    stdout: not_yet_received_output,
  })
}

const written_off_later_output: Str = embed "expected/written_off_later.txt"

test "long absence is blamed first from the statement that falls short" with scenarios {
  scans: List<Str> = [
    "K1,2026-01-05,08:00,ship,North",
    "K2,2026-07-30,08:00,ship,North",
    "K3,2026-08-30,08:00,ship,North",
    "K4,2026-09-29,08:00,ship,North",
    "K9,2026-10-05,08:00,fill,",
  ]
  filed: List<Str> = [
    "North,2026-01-01,2026-07-31,1,0,1",
    "North,2026-08-01,2026-08-31,2,0,2",
    "North,2026-09-01,2026-09-30,1,0,3",
  ]
  expect_reconciliation(scans, filed, CommandResult {
    exit_code: 0,
    stdout: written_off_later_output,
  })
}

const refilled_late_output: Str = embed "expected/refilled_late.txt"

test "a long-absent keg is timing once its return is inferred, though the statement falls short"
    with scenarios {
  scans = [
    "K1,2026-01-05,08:00,ship,North",
    "K1,2026-12-01,08:00,fill,",
  ]
  filed = ["North,2026-01-01,2026-09-30,1,0,0"]
  expect_reconciliation(scans, filed, CommandResult { exit_code: 0, stdout: refilled_late_output })
}

const claimed_twice_output: Str = embed "expected/claimed_twice.txt"

test "a later statement doesn't clear a return that was claimed twice" with scenarios {
  scans: List<Str> = [
    "K1,2026-01-05,08:00,ship,North",
    "K2,2026-01-05,08:00,ship,North",
    "K1,2026-02-02,08:00,return,North",
    "K2,2026-04-03,08:00,return,North",
  ]
  filed: List<Str> = [
    "North,2026-01-01,2026-01-31,2,1,1",
    "North,2026-02-01,2026-02-28,0,1,1",
    "North,2026-03-01,2026-03-31,0,0,1",
  ]
  expect_reconciliation(scans, filed, CommandResult { exit_code: 1, stdout: claimed_twice_output })
}

const claimed_once_output: Str = embed "expected/claimed_once.txt"

test "stretches with nothing unexplained aren't printed" with scenarios {
  scans: List<Str> = [
    "K1,2026-01-05,08:00,ship,North",
    "K2,2026-01-05,08:00,ship,North",
    "K1,2026-02-02,08:00,return,North",
    "K2,2026-04-03,08:00,return,North",
  ]
  filed: List<Str> = [
    "North,2026-01-01,2026-01-31,2,1,1",
    "North,2026-02-01,2026-02-28,0,0,1",
    "North,2026-03-01,2026-03-31,0,1,0",
  ]
  expect_reconciliation(scans, filed, CommandResult { exit_code: 0, stdout: claimed_once_output })
}

const two_miscounts_output: Str = embed "expected/two_miscounts.txt"

test "a stretch is printed once, in order, and only if it's the smallest" with scenarios {
  scans: List<Str> = [
    "K1,2026-01-05,08:00,ship,North",
    "K2,2026-02-27,08:00,ship,North",
    "K9,2026-05-05,08:00,fill,",
  ]
  filed: List<Str> = [
    "North,2026-01-01,2026-01-31,1,0,1",
    "North,2026-02-01,2026-02-28,0,1,1",
    "North,2026-03-01,2026-03-31,0,0,2",
    "North,2026-04-01,2026-04-30,0,0,2",
  ]
  expect_reconciliation(scans, filed, CommandResult { exit_code: 1, stdout: two_miscounts_output })
}

// K1 went home on one of the first two days, and K2 may have on the third.
test "an account is flagged exactly when a printed table has something unexplained" with scenarios {
  returned = [each(0..=2), each(0..=2), each(0..=2)]
  scans = [
    "K1,2026-01-01,08:00,ship,North",
    "K2,2026-01-01,08:00,ship,North",
    "K1,2026-01-02,08:00,fill,",
    "K2,2026-01-06,08:00,return,North",
  ]
  with_tool(() => {
    ran = reconcile_with(scans, [
      "North,2026-01-01,2026-01-01,2,{returned[0]},1",
      "North,2026-01-02,2026-01-02,0,{returned[1]},1",
      "North,2026-01-03,2026-01-03,0,{returned[2]},1",
    ])
    is_shown = ran.stdout.lines().any(
      line => line.words().first() is some("received" | "returned" | "held")
        and not line.ends_with(" .")
    )
    expect is_shown == has_line(ran, "North 1 0 30.00 UNEXPLAINED")
    expect ran.exit_code == if is_shown { 1 } else { 0 }
    expect is_shown == (returned[0] + returned[1] != 1 or returned[2] > 1)
  })
}

test "a missed scan flags an honest account, with no warning, until the keg is next scanned"
    with scenarios {
  (so_far, next, filed) = each(
    ("ship,North", "fill,", "North,2026-01-01,2026-01-31,1,1,0"),
    ("fill,", "return,North", "North,2026-01-01,2026-01-31,1,0,1"),
  )
  scans: List<Text> = ["K1,2026-01-05,08:00,{so_far}", "K9,2026-02-10,08:00,fill,"]
  with_tool(() => {
    ran = reconcile_with(scans, [filed])
    expect ran.exit_code == 1 and not has_warning(ran)
    scanned_again = scans + ["K1,2026-02-20,08:00,{next}"]
    expect reconcile_with(scanned_again, [filed]).exit_code == 0
  })
}
