// The rows that `trips` lists, and their order.
import server/scenarios { run_command }
import ./harness { listing, refusal, trips_with, with_tool }
import ./samples { DrawnRow, DrawnRows, example_scans, scans_from }

test "trips lists every keg's trips" with scenarios {
  with_tool(() => {
    expect trips_with(example_scans) == listing([
      "K1,North,2026-01-05,returned,2026-02-10,2026-02-10,North",
      "K1,South,2026-03-31,out,,,",
      "K2,North,2026-01-05,returned,2026-02-20,2026-02-20,South",
      "K3,North,2026-01-05,inferred,2026-01-05,2026-04-15,",
      "K4,North,2026-01-05,out,,,",
      "K5,South,2026-01-06,returned,2026-10-02,2026-10-02,South",
    ])
  })
}

test "trips picks out a keg or a distributor" with scenarios {
  with_tool(() => {
    expect trips_with(example_scans, "--keg k4") == listing(["K4,North,2026-01-05,out,,,"])
    expect trips_with(example_scans, "--distributor south") == listing([
      "K1,South,2026-03-31,out,,,",
      "K2,North,2026-01-05,returned,2026-02-20,2026-02-20,South",
      "K5,South,2026-01-06,returned,2026-10-02,2026-10-02,South",
    ])

    expect trips_with(example_scans, "--keg K9") == refusal("no keg has the serial K9")
    expect trips_with(example_scans, "--distributor West")
      == refusal("no distributor is named West")
  })
}

test "a return with no shipment is listed only for whoever brought it back" with scenarios {
  with_tool(() => {
    rows = ["K1,2026-01-05,08:00,return,North", "K2,2026-01-06,08:00,return,South"]
    expect trips_with(rows, "--distributor south")
      == listing(["K2,,,unmatched,2026-01-06,2026-01-06,South"])
  })
}

test "trips are listed by serial, and then by date" with scenarios {
  with_tool(() => {
    rows = [
      "K2,2026-01-01,08:00,ship,North",
      "K1,2026-01-09,08:00,return,South",
      "K1,2026-01-05,08:00,return,North",
      "K1,2026-01-02,08:00,ship,North",
    ]
    expect trips_with(rows) == listing([
      "K1,North,2026-01-02,returned,2026-01-05,2026-01-05,North",
      "K1,,,unmatched,2026-01-09,2026-01-09,South",
      "K2,North,2026-01-01,out,,,",
    ])
  })
}

test "a keg's rows on one day are listed in the order of their scans" with scenarios {
  with_tool(() => {
    rows = [
      "K1,2026-01-05,09:00,ship,North",
      "K1,2026-01-05,10:00,fill,",
      "K1,2026-01-05,11:00,return,South",
      "K2,2026-01-05,09:00,ship,North",
      "K2,2026-01-05,07:00,return,South",
    ]
    expect trips_with(rows) == listing([
      "K1,North,2026-01-05,inferred,2026-01-05,2026-01-05,",
      "K1,,,unmatched,2026-01-05,2026-01-05,South",
      "K2,,,unmatched,2026-01-05,2026-01-05,South",
      "K2,North,2026-01-05,out,,,",
    ])
  })
}

test "trips leaves out a repeat across midnight, and nothing else" with scenarios {
  scans = [
    "K1,2026-01-10,20:00,ship,North",
    "K1,2026-01-11,07:59:59,ship,South",
    "K2,2026-01-10,20:00,ship,North",
    "K2,2026-01-11,08:00,ship,North",
    "K3,2026-01-05,08:00,ship,North",
    "K3,2026-02-10,23:59,return,North",
    "K3,2026-02-11,00:01,return,South",
    "K4,2026-01-10,23:00,ship,North",
    "K4,2026-01-11,01:00,fill,",
    "K4,2026-01-11,02:00,ship,North",
  ]
  with_tool(() => {
    expect trips_with(scans) == listing([
      "K1,South,2026-01-11,out,,,",
      "K2,North,2026-01-10,inferred,2026-01-10,2026-01-11,",
      "K2,North,2026-01-11,out,,,",
      "K3,North,2026-01-05,returned,2026-02-10,2026-02-10,North",
      "K4,North,2026-01-10,inferred,2026-01-10,2026-01-11,",
      "K4,North,2026-01-11,out,,,",
    ])
  })
}

test "trips lists the rows that it would without the reports" (rows: DrawnRows) with scenarios {
  with_tool(() => {
    for options in ["", "--keg K1"] {
      with_reports = trips_with(scans_from(rows), options)
      without = trips_with(scans_from(rows.filter(row => row.event is not :lost)), options)
      expect with_reports.stdout == without.stdout and with_reports.exit_code == without.exit_code
    }
  })
}

fn DrawnRow.is_shipment(self) -> Bool { @event is :ship_to_north | :ship_to_south }
fn DrawnRow.is_return(self) -> Bool { @event is :return_via_north | :return_via_south }

// The scans that begin a row, as they happened. Drawn scans can only repeat on the same day.
fn beginnings_of(rows: [DrawnRow]) -> List<DrawnRow> {
  seen = rows.filter(row => row.event is not :lost).sorted_by(row => (row.day, row.minute))
  var beginnings = List<DrawnRow>()
  for at, row in seen {
    is_replaced = seen.get(at + 1) is some(next) and next.is_shipment() and next.day == row.day
    is_accounted_for = seen.get(at - 1) is some(before)
      and (before.is_shipment() or (before.is_return() and before.day == row.day))
    if (row.is_shipment() and not is_replaced) or (row.is_return() and not is_accounted_for) {
      beginnings.push(row)
    }
  }

  beginnings
}

test "trips lists a keg's rows in the order of the scans that begin them" (rows: DrawnRows)
    with scenarios {
  with_tool(() => {
    ran = trips_with(scans_from(rows))
    lines = ran.stdout.lines()[1..]
    listed = lines.map(line => match line.split(',').list() {
      [_, _, _, "unmatched", date, _, via] => "{date},return,{via}"
      [_, to, date, ..] => "{date},ship,{to}"
      else => panic("a row has seven cells")
    })

    expect listed == beginnings_of(rows).map(row => "2026-01-0{row.day + 1},{row.event.cells}")
    if rows.any(row => row.event is :ship_to_south | :return_via_south) {
      expect run_command("trips scans --distributor South").stdout.lines()[1..]
        == lines.filter(line => line.contains("South"))
    }
  })
}

test "a distributor's list has what it was sent, and whatever it brought back" with scenarios {
  scans = [
    "K1,2026-01-05,08:00,ship,North",
    "K1,2026-01-20,08:00,return,South",
    "K1,2026-01-22,08:00,ship,North",
    "K2,2026-01-03,08:00,return,North",
    "K2,2026-01-06,08:00,ship,South",
    "K2,2026-02-01,08:00,fill,",
    "K2,2026-02-09,08:00,return,South",
  ]
  with_tool(() => {
    expect trips_with(scans, "--distributor south") == listing([
      "K1,North,2026-01-05,returned,2026-01-20,2026-01-20,South",
      "K2,South,2026-01-06,inferred,2026-01-06,2026-02-01,",
      "K2,,,unmatched,2026-02-09,2026-02-09,South",
    ])
  })
}
