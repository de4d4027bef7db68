// Which spellings are one serial or name: first for `key` itself, and then through the commands.
import unicode
import server/scenarios { CommandResult, run_command }
import ./accounts { Accounts }
import ./end_to_end/harness {
  Input, bill_header, bill_with, february, has_line, listing, reconcile_with, refusal, sheet_of,
  trips_with, with_tool,
}
import ./end_to_end/samples { plain_rates }

// The ways that some program or person may change the case of a cell.
type Recasing = lower | upper | title | turkish_lower | turkish_upper | separate_accents

fn Recasing.of(self, cell: Str) -> Text {
  match self {
    :lower => unicode.lower(cell)
    :upper => unicode.upper(cell)
    :title => cell.char_list().map(c => "{unicode.title_char(c)}").join("")
    :turkish_lower => unicode.lower(cell.replace("I", "ı").replace("İ", "i"))
    :turkish_upper => unicode.upper(cell.replace("i", "İ"))
    :separate_accents => unicode.nfd(cell)
  }
}

test "no letter of any alphabet gets another key when its case is changed" {
  for code in 0..=0x10ffff {
    letter = Char.of(u32(code)) else continue
    if not (unicode.is_upper(letter) or unicode.is_lower(letter)) { continue }
    cell = "K{letter}"
    for first in Recasing.all {
      for second in Recasing.all { expect key(second.of(first.of(cell))) == key(cell) }
    }
  }
}

table Letter | sign: Char {
  small      | 'i'
  capital    | 'I'
  dotless    | 'ı'
  dotted     | 'İ'
}

test "the four forms of i are one letter, which keeps its other accents" {
  letter = each(Letter.all)
  accents = each("", "\u{301}", "\u{302}", "\u{323}", "\u{328}\u{303}", "\u{302e}")
  typed = "K{letter.sign}{accents}r"
  for cell in [typed, unicode.nfc(typed), unicode.nfd(typed)] {
    expect key(cell) == unicode.nfc("ki{accents}r")
  }
}

test "a dot still matters on any other letter, even next to an i" {
  (dotted, plain) = each(("iż", "iz"), ("Ėİ", "Eİ"), ("ıġ", "ıg"), ("i q\u{307}", "i q"))
  expect key(dotted) != key(plain)
}

test "printable ASCII gets the key that it would with an invisible character added" (
  drawn: List<u8>,
) {
  var typed = ""
  for byte in drawn { typed.push_char(Char(' ' + byte % 95)) }
  for cell in [typed, " {typed} "] {
    expect key(cell) == key("{cell}\u{200b}")
    expect serial_of(cell) == serial_of("{cell}\u{200b}")
  }
}

test "case and outer spaces don't make a second account" {
  var accounts = Accounts()
  id = accounts.find_or_add("Müller")
  expect accounts.find_or_add(" MÜLLER ") == id and accounts.name(id) == "Müller"
  expect accounts.find("Muller") is none
}

// Ways for another scanner or program to write a cell, which a person would read as the same.
type Respelling =
  | lower_case
  | upper_case
  | separate_accents
  | no_break_spaces
  | padded
  | with_unseen(Unseen, position: u8)

table Unseen       | mark: Char {
  byte_order_mark  | '\u{feff}'
  zero_width_space | '\u{200b}'
  left_to_right    | '\u{200e}'
  soft_hyphen      | '\u{ad}'
  start_of_text    | '\u{2}'
  group_separator  | '\u{1d}'
}

fn respelled(cell: Str, ways: [Respelling]) -> Text {
  var text: Text = cell
  for way in ways {
    text = match way {
      :lower_case => unicode.lower(text)
      :upper_case => unicode.upper(text)
      :separate_accents => unicode.nfd(text)
      :no_break_spaces => text.replace(" ", "\u{a0}")
      :padded => "\u{a0} {text}\t\u{3000}"
      :with_unseen(unseen, position) => {
        before = unicode.first_graphemes(text, Int(position) % (text.size + 1))
        "{before}{unseen.mark}{text[before.size..]}"
      }
    }
  }

  text
}

test "how a cell is spelled doesn't change the reconciliation" (ways: List<Respelling>)
    with scenarios {
  serial = each("K 1", "Köln 1")
  rows = [
    [serial, "2026-01-05", "08:00", "ship", "Müller Nord"],
    [serial, "2026-02-05", "08:00", "return", "Müller Nord"],
    [serial, "2026-02-06", "08:00", "fill", ""],
    [serial, "2026-02-07", "08:00", "ship", "Müller Nord"],
  ]
  filed: List<Str> = ["Müller Nord,2026-01-01,2026-12-31,2,1,1"]
  with_tool(() => {
    as_typed: List<Text> = rows.map(row => row.join(","))
    plain = reconcile_with(as_typed, filed)
    expect has_line(plain, "Müller Nord 0 1 30.00 reconciled")

    var lines: List<Text> = [rows[0].join(",")]
    for row in rows[1..] {
      (keg, event, name) =
        (respelled(row[0], ways), respelled(row[3], ways), respelled(row[4], ways))
      lines.push("{keg},{row[1]},{row[2]},{event},{name}")
    }

    expect reconcile_with(lines, filed) == plain
  })
}

test "a serial with nothing to see is blank" (ways: List<Respelling>) with scenarios {
  with_tool(() => {
    expect trips_with(["{respelled("", ways)},2026-01-05,08:00,fill,"])
      == refusal("scans: line 2: serial: can't be blank")
  })
}

test "serials that look different are different kegs" with scenarios {
  other = each("01", "1 1", "1-", "¹")
  with_tool(() => {
    rows = ["1", "11", other].map(serial => "{serial},2026-01-05,08:00,ship,North")
    expect has_line(reconcile_with(rows, [], "--as-of 2026-01-05"), "North 3 0 90.00 none")
  })
}

test "a keg isn't lost because its return was scanned with an unseen difference" with scenarios {
  serial = each("KO\u{308}L1", "\u{feff}KÖL1", "KÖL1\u{200e}", "\u{2}KÖL1\u{3}")
  with_tool(() => {
    rows: List<Text> = [
      "KÖL1,2026-01-05,08:00,ship,North",
      "{serial},2026-02-05,08:00,return,North",
    ]
    expect has_line(reconcile_with(rows, [], "--as-of 2026-12-31"), "North 0 0 0.00 none")
  })
}

test "a Turkish name in capitals is the same account, and sorts under i" with scenarios {
  scans: List<Str> = [
    "K1,2026-01-05,08:00,ship,Yıldız",
    "K2,2026-01-05,08:00,ship,İzmir",
    "K3,2026-02-05,08:00,ship,Kent",
    "K9,2026-03-02,06:00,fill,",
  ]
  ledger: List<Str> = [
    "YILDIZ,2026-01-31,bill,30",
    "YILDIZ,2026-02-10,payment,30",
    "İZMİR,2026-01-31,bill,30",
  ]
  with_tool(() => {
    expect bill_with(scans, plain_rates, ledger, february) == CommandResult {
      stdout: sheet_of(bill_header, [
        "İzmir,0,0.00,0,0.00,0,0.00,0.00,0.00,30.00,0.00,30.00",
        "Kent,1,30.00,0,0.00,0,0.00,0.00,30.00,0.00,0.00,30.00",
        "Yıldız,0,0.00,0,0.00,0,0.00,0.00,0.00,30.00,30.00,0.00",
      ]),
    }
  })
}

test "a serial is one keg with or without the dot on its i" with scenarios {
  scans: List<Str> = [
    "İZ1,2026-01-05,08:00,ship,North",
    "iz1,2026-02-05,08:00,return,North",
    "ız1,2026-02-09,08:00,ship,South",
  ]
  with_tool(() => {
    expect trips_with(scans) == listing([
      "IZ1,North,2026-01-05,returned,2026-02-05,2026-02-05,North",
      "IZ1,South,2026-02-09,out,,,",
    ])
  })
}

// Each file and option has its own form of the letter, wherever case doesn't matter.
fn results_with(forms: [Str]) -> List<CommandResult> {
  [out, back, stated, rated, posted, asked] = forms else panic("there are six forms")
  Input.scans.write([
    "K{out}1,2026-01-05,08:00,sh{out}p,Kir",
    "K{back}1,2026-02-05,08:00,return,K{back}r",
    "K{back}1,2026-03-05,08:00,f{back}ll,",
  ])
  Input.statements.write(["K{stated}r,2026-01-01,2026-02-28,1,1,0"])
  Input.rates.write(["2026-01-01,K{rated}r,30,90"])
  Input.ledger.write(["K{posted}r,2026-01-31,b{posted}ll,30"])
  commands: List<Text> = [
    "trips scans --keg K{asked}1",
    "reconcile scans statements --rates rates",
    "bill scans rates ledger {february} --detail",
  ]

  // `reconcile` prints the statements' spelling.
  commands.map(command => {
    ran = run_command("{command} --distributor K{asked}r")
    CommandResult { ..ran, stdout: ran.stdout.replace("K{stated}r", "Kir") }
  })
}

type Form = Int where 0 <= it <= 3

test "which i is typed changes nothing, in any file or option" (drawn: [Form; 6]) with scenarios {
  forms: List<Str> = ["i", "I", "ı", "İ"]
  with_tool(() => {
    plain = results_with(["i"; 6])
    expect plain.all(ran => ran.exit_code == 0 and ran.stderr.is_empty())
    expect results_with(drawn.map(form => forms[form])) == plain
  })
}
