// The lines of a deck's file:
//
//     words: hat, glasses, red hair   # This line is optional.
//     Anna: hat, red hair
//     Ben:
//     never together: hat, red hair   # So is this one.
import unicode
import ./mistake { DeckError, Mistake }
import ./spelling { is_gap, key_of, tidy }

pub table Heading | spelling: Str {
  words           | "words"
  never_together  | "never together"
}

const headings_by_letters: Map<Text, Heading> =
  Map.of(Heading.all, heading => (letters_of(heading.spelling), heading))

// Returns the heading that a tidy name is, or was probably meant to be.
fn heading_like(name: Str) -> Heading? {
  letters = letters_of(key_of(name))
  if letters == "word" { :words } else { headings_by_letters.get(letters) }
}

fn letters_of(key: Str) -> Text { unicode.split_where(key, c => c is ' ' | '-' | '_').join("") }

// One line of the file. Its name, before the colon, is a heading or a picture's.
pub data Entry { line_number: Int, name: Text, words: List<Text> }

// An entry that has no heading is a picture's *card*.
pub fn Entry.heading(self) -> Heading? {
  key = key_of(@name)
  Heading.all.first_where(heading => key == heading.spelling)
}

pub fn Entry.error(self, take mistake: Mistake) -> DeckError { :at_line(@line_number, mistake) }

pub fn cards_in(entries: [Entry]) -> List<Entry> {
  entries.filter(entry => entry.heading() is none)
}

pub spec fn Entry.lists(self, key: Text) -> Bool { @words.any(name => key_of(name) == key) }

// Returns the byte-order marks that begin a file, and its lines, each with any CR that ends it. A
// file has two marks if an editor kept the first as text. Any more belong to the first line.
pub fn split_file(text: Str) -> (Str, List<Str>) {
  claim result.1 == lines_of(text)

  rest = text.trim_prefix("\u{feff}").trim_prefix("\u{feff}")
  (text[..text.size - rest.size], rest.split('\n').list())
}

spec fn lines_of(text: Str) -> [Str] {
  text.trim_prefix("\u{feff}").trim_prefix("\u{feff}").split('\n').list()
}

pub fn parse_entries(text: Str) -> List<Entry> {
  // Each entry is read from its own line, and only blank lines and comments are skipped.
  spec lines = lines_of(text)
  claim if succeeds {
    every entry in result {
      1 <= entry.line_number <= lines.size
        and entry.is_read_from(content_of(lines[entry.line_number - 1]))
    }
  }

  claim if succeeds {
    every index, written in lines {
      result.count(entry => entry.line_number == index + 1)
        == Int(not content_of(written).is_empty())
    }
  }

  var entries = List<Entry>()
  for index, written in split_file(text).1 {
    invariant every entry in entries {
      1 <= entry.line_number <= index
        and entry.is_read_from(content_of(lines[entry.line_number - 1]))
    }

    invariant every earlier in 0..index {
      entries.count(entry => entry.line_number == earlier + 1)
        == Int(not content_of(lines[earlier]).is_empty())
    }

    line_number = index + 1
    if looks_like_several(written) { fail DeckError.at_line(line_number, :odd_line_break) }
    content = content_of(written)
    if content.is_empty() { continue }
    if content.char_list().any(c => c.is_unsafe_to_print()) {
      fail DeckError.at_line(line_number, :control_character)
    }

    (name, some(list)) = content.cut(':') else fail DeckError.at_line(line_number, :no_colon)
    if list.has(':') { fail DeckError.at_line(line_number, :second_colon) }
    if tidy(name).is_empty() { fail DeckError.at_line(line_number, :no_name) }
    entry = Entry { line_number, name: tidy(name), words: words_in(list) }
    if heading_like(entry.name) is some(meant) and entry.heading() != meant {
      typed = unicode.trim(written.cut(':').0)
      fail entry.error(:mistyped_heading(typed, meant.spelling))
    }

    entries.push(entry)
  }

  entries
}

spec fn Entry.is_read_from(self, content: Str) -> Bool {
  content.cut(':') is (name, some(list)) and @name == tidy(name) and @words == words_in(list)
}

// White space that isn't a gap, such as a lone CR, breaks the line in an editor. What follows it
// wouldn't look like part of a comment.
fn looks_like_several(line: Str) -> Bool {
  unicode.trim(line).chars.any(c => c.is_space() and not is_gap(c))
}

fn content_of(line: Str) -> Text { tidy(line.cut('#').0) }

fn words_in(list: Str) -> List<Text> {
  unicode
    .split_where(list, c => is_separator(c))
    .map(word => tidy(word))
    .filter(word => not word.is_empty())
}

// The last four are the full-width comma, the ideographic comma, the full-width semicolon and the
// Arabic comma.
fn is_separator(c: Char) -> Bool {
  c is ',' | ';' | '\u{ff0c}' | '\u{3001}' | '\u{ff1b}' | '\u{60c}'
}

// Replaces the words on a picture's line, and keeps all that's before and after them.
pub fn with_words(line: Str, names: [Text]) -> Text {
  content = line.cut('#').0
  (picture, some(list)) = content.cut(':') else panic("a picture's line has a colon")
  (words, after) = unicode.split_suffix_where(list, c => c.is_space())
  before = if names.is_empty() {
    ""
  } else if words.is_empty() {
    " "
  } else {
    unicode.split_prefix_where(words, c => c.is_space()).0
  }

  "{picture}:{before}{names.join(", ")}{after}{line[content.size..]}"
}
