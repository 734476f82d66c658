// The teacher's deck, and the file that lists it:
//
//     words: hat, glasses, red hair   # This line is optional.
//     Anna: hat, red hair
//     Ben:
import unicode
import ./pictures { Pictures }

// The solver counts pairs of secrets in 32 bits. It would run out of time long before this size.
const max_pictures = 65_535

pub data Word { name: Text, describes: Pictures }

// Pictures and words are known by their positions in these lists.
pub data Deck { pictures: List<Text>, words: List<Word> }

pub type Mistake =
  | no_colon
  | second_colon
  | no_name
  | control_character
  | repeated_picture(Text)
  | unlisted_word(Text)
  | too_many_pictures

pub type DeckError = at_line(Int, Mistake) | too_few_pictures

DeckError is Shown {
  fn text(self) -> Text {
    :at_line(line, mistake) = self else return "a game needs at least two pictures"
    message = match mistake {
      :no_colon => "expected a picture, a colon and its words, as in 'Anna: hat, glasses'"
      :second_colon => "a line can have only one colon"
      :no_name => "the picture needs a name before the colon"
      :control_character => "there's a control character in this line"
      :repeated_picture(name) => "the picture '{name}' is already in the deck"
      :unlisted_word(name) => "'{name}' isn't on the 'words:' line"
      :too_many_pictures => "a deck can have at most {max_pictures.with_commas()} pictures"
    }

    "line {line}: {message}"
  }
}

// One line of the file: a picture or the heading "words", and the words after its colon.
data Entry { line: Int, name: Text, words: List<Text> }

pub fn Deck.parse(text: Str) -> Deck {
  entries = parse_entries(text)
  headings = entries.filter(entry => entry.is_heading())
  cards = entries.filter(entry => not entry.is_heading())
  if cards.get(max_pictures) is some(card) { fail DeckError.at_line(card.line, :too_many_pictures) }

  var words = Map<Text, Word>()
  for entry in if headings.is_empty() { cards } else { headings } {
    for name in entry.words {
      _ = words.get_or_insert(key_of(name), Word { name, describes: Pictures.empty(cards.size) })
    }
  }

  var seen = Set<Text>()
  for picture, card in cards {
    if not seen.add(key_of(card.name)) {
      fail DeckError.at_line(card.line, :repeated_picture(card.name))
    }

    for name in card.words {
      edit word =
        words.get(key_of(name)) else fail DeckError.at_line(card.line, :unlisted_word(name))
      if not word.describes.has(picture) { word.describes.toggle(picture) }
    }
  }

  if cards.size < 2 { fail DeckError.too_few_pictures }
  Deck { pictures: cards.map(card => card.name), words: words.values() }
}

pub fn Deck.find_word(self, name: Str) -> Int? {
  key = key_of(tidy(name))
  @words.find_where(word => key_of(word.name) == key)
}

pub fn Deck.all_pictures(self) -> Pictures { Pictures.all(@pictures.size) }

// Returns the pictures that every word in `yes` describes, and no word in `no` does.
pub fn Deck.left_after(self, yes: [Int], no: [Int]) -> Pictures {
  claim every picture: Int { result.has(picture) == @fits(picture, yes, no) }

  var left = @all_pictures()
  for at, word in yes {
    invariant every picture: Int { left.has(picture) == @fits(picture, yes[..at], []) }

    left = left.divided(@words[word].describes).0
  }

  for at, word in no {
    invariant every picture: Int { left.has(picture) == @fits(picture, yes, no[..at]) }

    left = left.divided(@words[word].describes).1
  }

  left
}

spec fn Deck.fits(self, picture: Int, yes: [Int], no: [Int]) -> Bool {
  0 <= picture < @pictures.size
    and every word in yes { @says(word, picture) }
    and every word in no { not @says(word, picture) }
}

spec fn Deck.says(self, word: Int, picture: Int) -> Bool {
  0 <= word < @words.size and @words[word].describes.has(picture)
}

fn parse_entries(text: Str) -> List<Entry> {
  var entries = List<Entry>()
  for index, written in text.trim_prefix("\u{feff}").lines() {
    line = index + 1
    content = tidy(written.cut('#').0)
    if content.is_empty() { continue }
    if content.char_list().any(c => c.is_unsafe_to_print()) {
      fail DeckError.at_line(line, :control_character)
    }

    (name, some(list)) = content.cut(':') else fail DeckError.at_line(line, :no_colon)
    if list.has(':') { fail DeckError.at_line(line, :second_colon) }
    if name.is_empty() { fail DeckError.at_line(line, :no_name) }
    words = list.split(',').map(word => tidy(word)).filter(word => not word.is_empty())
    entries.push(Entry { line, name: tidy(name), words })
  }

  entries
}

fn Entry.is_heading(self) -> Bool { key_of(@name) == "words" }

// Trims a name, and leaves one space for each gap in it. Word processors add no-break spaces.
fn tidy(name: Str) -> Text {
  unicode.trim(name).replace("\u{a0}", " ").words().list().join(" ")
}

fn key_of(name: Str) -> Text { unicode.name_key(name) }
