// Matches serials, events and names by how they read, since scanners and exports write the same
// one in different ways.
import unicode

// Two spellings have the same key if they differ only in case, outer spaces, the kind of a space,
// how an accent is encoded, or characters that can't be seen. The key is in lower case.
pub fn key(typed: Str) -> Text {
  if is_plain(typed) { return typed.trim().lower_ascii() }

  var visible = ""
  for c in typed.chars {
    if c.is_space() { visible.push(' ') } else if not is_invisible(c) { visible.push_char(c) }
  }

  with_one_i(unicode.name_key(visible))
}

// A serial is matched by its key, and printed in capitals.
pub fn serial_of(typed: Str) -> Text {
  if is_plain(typed) { typed.trim().upper_ascii() } else { unicode.upper(key(typed)) }
}

// Nearly every cell is printable ASCII, which has nothing to leave out.
fn is_plain(typed: Str) -> Bool { typed.bytes.all(byte => byte is ' '..='~') }

const dot_above = '\u{307}'

// Turkish pairs i with İ and ı with I, where other languages pair i with I, so all four have to be
// one letter. Folding has left ı as it was, and made İ an i with a separate dot among its accents.
fn with_one_i(take folded: Text) -> Text {
  if not folded.chars.any(c => c == 'ı' or c == dot_above) { return folded }

  var plain = "", is_on_i = false
  for c in unicode.nfd(folded.replace("ı", "i")).chars {
    if unicode.category(c) is not :nonspacing_mark | :spacing_mark { is_on_i = c == 'i' }
    if not (is_on_i and c == dot_above) { plain.push_char(c) }
  }

  unicode.nfc(plain)
}

pub fn is_blank(typed: Str) -> Bool { typed.chars.all(c => c.is_space() or is_invisible(c)) }

fn is_invisible(c: Char) -> Bool { c.is_unsafe_to_print() or unicode.is_default_ignorable(c) }
