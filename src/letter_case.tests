// These tests run the real main on a simulated machine, with names and serials in another case.
import server/scenarios { CommandResult, run_command }
import ./end_to_end/harness {
  Input, bill_header, bill_with, february, listing, sheet_of, trips_with, with_tool,
}
import ./end_to_end/samples { plain_rates }

test "a Turkish name in capitals is the same account, and sorts under i" with scenarios {
  scans: List<Str> = [
    "K1,2026-01-05,08:00,ship,Yıldız",
    "K2,2026-01-05,08:00,ship,İzmir",
    "K3,2026-02-05,08:00,ship,Kent",
    "K9,2026-03-02,06:00,fill,",
  ]
  ledger: List<Str> = [
    "YILDIZ,2026-01-31,bill,30",
    "YILDIZ,2026-02-10,payment,30",
    "İZMİR,2026-01-31,bill,30",
  ]
  with_tool(() => {
    expect bill_with(scans, plain_rates, ledger, february) == CommandResult {
      stdout: sheet_of(bill_header, [
        "İzmir,0,0.00,0,0.00,0,0.00,0.00,0.00,30.00,0.00,30.00",
        "Kent,1,30.00,0,0.00,0,0.00,0.00,30.00,0.00,0.00,30.00",
        "Yıldız,0,0.00,0,0.00,0,0.00,0.00,0.00,30.00,30.00,0.00",
      ]),
    }
  })
}

test "a serial is one keg with or without the dot on its i" with scenarios {
  scans: List<Str> = [
    "İZ1,2026-01-05,08:00,ship,North",
    "iz1,2026-02-05,08:00,return,North",
    "ız1,2026-02-09,08:00,ship,South",
  ]
  with_tool(() => {
    expect trips_with(scans) == listing([
      "IZ1,North,2026-01-05,returned,2026-02-05,2026-02-05,North",
      "IZ1,South,2026-02-09,out,,,",
    ])
  })
}

// Each file and option has its own form of the letter, wherever case doesn't matter.
fn results_with(forms: [Str]) -> List<CommandResult> {
  [out, back, stated, rated, posted, asked] = forms else panic("there are six forms")
  Input.scans.write([
    "K{out}1,2026-01-05,08:00,sh{out}p,Kir",
    "K{back}1,2026-02-05,08:00,return,K{back}r",
    "K{back}1,2026-03-05,08:00,f{back}ll,",
  ])
  Input.statements.write(["K{stated}r,2026-01-01,2026-02-28,1,1,0"])
  Input.rates.write(["2026-01-01,K{rated}r,30,90"])
  Input.ledger.write(["K{posted}r,2026-01-31,b{posted}ll,30"])
  commands: List<Text> = [
    "trips scans --keg K{asked}1",
    "reconcile scans statements --rates rates",
    "bill scans rates ledger {february} --detail",
  ]

  // `reconcile` prints the statements' spelling.
  commands.map(command => {
    ran = run_command("{command} --distributor K{asked}r")
    CommandResult { ..ran, stdout: ran.stdout.replace("K{stated}r", "Kir") }
  })
}

type Form = Int where 0 <= it <= 3

test "which i is typed changes nothing, in any file or option" (drawn: [Form; 6]) with scenarios {
  forms: List<Str> = ["i", "I", "ı", "İ"]
  with_tool(() => {
    plain = results_with(["i"; 6])
    expect plain.all(ran => ran.exit_code == 0 and ran.stderr.is_empty())
    expect results_with(drawn.map(form => forms[form])) == plain
  })
}
