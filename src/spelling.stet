// Compares the names of pictures and words, however they were typed.
import unicode

// Trims a name, and leaves one space for each gap in it. It's empty if nothing in it can be seen.
pub fn tidy(name: Str) -> Text {
  unicode
    .split_where(unicode.trim(name), c => is_gap(c))
    .filter(piece => not piece.chars.all(c => is_unseen(c)))
    .join(" ")
}

// Tidy names have the same key if they differ only in their capitals, or in ways that come from
// where they were typed or pasted from.
pub fn key_of(name: Str) -> Text {
  var plain = ""
  for c in name.chars {
    if not is_unseen(c) { plain.push_char(as_on_keyboard(c)) }
  }

  unicode.name_key(plain)
}

// Tests for white space that stays within a line.
pub fn is_gap(c: Char) -> Bool { c == '\t' or (c.is_space() and not c.is_unsafe_to_print()) }

// Tags can be seen, as they're all that tells England's flag from Scotland's.
fn is_unseen(c: Char) -> Bool {
  is_tag = c is '\u{e0020}'..='\u{e007f}'
  unicode.is_default_ignorable(c) and not is_tag and not c.is_unsafe_to_print()
}

fn as_on_keyboard(c: Char) -> Char {
  match c {
    '‘' | '’' => '\''
    '“' | '”' => '"'
    '\u{2010}' | '\u{2011}' => '-'
    else => c
  }
}
