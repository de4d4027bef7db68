import unicode

// The ways that some program or person may change the case of a cell.
type Recasing = lower | upper | title | turkish_lower | turkish_upper | separate_accents

fn Recasing.of(self, cell: Str) -> Text {
  match self {
    :lower => unicode.lower(cell)
    :upper => unicode.upper(cell)
    :title => cell.char_list().map(c => "{unicode.title_char(c)}").join("")
    :turkish_lower => unicode.lower(cell.replace("I", "ı").replace("İ", "i"))
    :turkish_upper => unicode.upper(cell.replace("i", "İ"))
    :separate_accents => unicode.nfd(cell)
  }
}

test "no letter of any alphabet gets another key when its case is changed" {
  for code in 0..=0x10ffff {
    letter = Char.of(u32(code)) else continue
    if not (unicode.is_upper(letter) or unicode.is_lower(letter)) { continue }
    cell = "K{letter}"
    for first in Recasing.all {
      for second in Recasing.all { expect key(second.of(first.of(cell))) == key(cell) }
    }
  }
}

table Letter | sign: Char {
  small      | 'i'
  capital    | 'I'
  dotless    | 'ı'
  dotted     | 'İ'
}

test "the four forms of i are one letter, which keeps its other accents" {
  letter = each(Letter.all)
  accents = each("", "\u{301}", "\u{302}", "\u{323}", "\u{328}\u{303}", "\u{302e}")
  typed = "K{letter.sign}{accents}r"
  for cell in [typed, unicode.nfc(typed), unicode.nfd(typed)] {
    expect key(cell) == unicode.nfc("ki{accents}r")
  }
}

test "a dot still matters on any other letter, even next to an i" {
  (dotted, plain) = each(("iż", "iz"), ("Ėİ", "Eİ"), ("ıġ", "ıg"), ("i q\u{307}", "i q"))
  expect key(dotted) != key(plain)
}
