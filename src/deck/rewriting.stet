// Writes a redrawn deck by changing as little as it can of the teacher's own file.
part of deck

// `text` is the file that this deck was read from, before any of its pictures were redrawn.
pub fn Deck.rewrite(self, text: Str) -> Text {
  entries = parse_entries(text) catch _ { panic("the file was read before") }
  (marks, written) = split_file(text)
  var lines = written.map(line => "{line}")
  for picture, card in cards_in(entries) {
    names = @names_on(card, picture)
    if names != card.words {
      lines[card.line_number - 1] = with_words(lines[card.line_number - 1], names)
    }
  }

  // Without this line, a word could be lost or come in a different order.
  if not entries.any(entry => entry.heading() == :words) {
    ending = if lines[0].ends_with("\r") { "\r" } else { "" }
    lines.insert(0, "{Heading.words.spelling}: {@words.map(word => word.name).join(", ")}{ending}")
  }

  file = marks + lines.join("\n")
  if not @is_read_from(file) { panic("the new file isn't the redrawn deck") }
  file
}

pub fn Deck.is_read_from(self, text: Str) -> Bool {
  read = Deck.parse(text) catch _ { return false }

  // A redraw may make a family full, so the two can differ in their full families.
  read.pictures == @pictures and read.words == @words and read.families == @families
}

// Lists a picture's words: those that are still on its card, as they're typed there, and then the
// new ones.
fn Deck.names_on(self, card: Entry, picture: Int) -> List<Text> {
  names = @words.filter(word => word.describes.has(picture)).map(word => word.name)
  (had, has) = (card.words.map(name => key_of(name)), names.map(name => key_of(name)))
  card.words.filter(name => has.has(key_of(name))) + names.filter(name => not had.has(key_of(name)))
}
