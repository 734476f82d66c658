import sim
import unicode

fn descriptions(text: Str) -> List<Text> {
  Deck.parse(text).words.map(word => "{word.name} {word.describes.list()}")
}

test "words are gathered in the order that they first appear" {
  text = "Anna: hat, red hair\nBen:\nCleo: glasses, hat"
  expect Deck.parse(text).pictures == ["Anna", "Ben", "Cleo"]
  expect descriptions(text) == ["hat [0, 2]", "red hair [0]", "glasses [2]"]
}

test "a words line sets the order, and may list a word that describes nobody" {
  expect descriptions("Anna: hat\nWords: beard, hat\nBen:") == ["beard []", "hat [0]"]
}

test "case, spacing, comments, stray commas and repeats don't matter" {
  text =
    "\u{feff}# Class 3\r\n\r\n Anna :Red\thair, red  HAIR,, # twice\r\nBen: red\u{a0}hair,\r\nCleo:"
  expect Deck.parse(text).pictures == ["Anna", "Ben", "Cleo"]
  expect descriptions(text) == ["Red hair [0, 1]"]
  expect Deck.parse(text).find_word(" RED hair") == 0 and Deck.parse(text).find_word("red") is none
}

test "a mistake is reported with its line" {
  expect Deck.parse("Anna: hat\n\nBen hat") fails :at_line(3, :no_colon)
  expect Deck.parse("Anna: hat Ben: hat") fails :at_line(1, :second_colon)
  expect Deck.parse(each(" : hat", "\u{200b}: hat")) fails :at_line(1, :no_name)
  expect Deck.parse("Anna: \u{1b}[2J") fails :at_line(1, :control_character)
  expect Deck.parse("Anna: hat\nANNA:") fails :at_line(2, :repeated_picture("ANNA"))
  expect Deck.parse("words: hat\nAnna: hta") fails :at_line(2, :unlisted_word("hta"))
  expect Deck.parse(each("", "words: hat", "Anna: hat")) fails :too_few_pictures
  expect Deck.parse("a:\n".repeat(65_536)) fails :at_line(65_536, :too_many_pictures)
}

test "each word describes just the pictures that list it" (rows: List<[Bool; 3]>) {
  // Repeating the rows takes the deck past one limb.
  cards = [[true, false, true], [false; 3]].list() + rows.repeat(8)
  var text = "words: w0, w1, w2\n"
  for picture, card in cards {
    text += "p{picture}:"
    for word in 0..3 {
      if card[word] { text += " w{word}," }
    }

    text += "\n"
  }

  deck = Deck.parse(text)
  expect deck.pictures.size == cards.size
  for picture, card in cards {
    for word in 0..3 { expect deck.words[word].describes.has(picture) == card[word] }
  }
}

// Each word has several spellings, and some are parts of others.
const spellings: List<List<Text>> = [
  ["red", "RED", "Red"],
  ["red hair", "Red\thair", "red \u{a0}HAIR"],
  ["hair", "haiR"],
  ["béret", "BÉRET", "be\u{301}ret"],
  ["words", "Words"],
]

const separators: List<Char> = [',', ';', '\u{ff0c}', '\u{3001}', '\u{ff1b}', '\u{60c}']

// Joins words with any mix of separators, some of which are doubled.
fn typed_list(words: [Text]) -> Text {
  var list = ""
  for at, word in words {
    if at > 0 {
      list += "{sim.one_of(separators)}{sim.one_of(["", " {sim.one_of(separators)}"])}"
    }

    list += word
  }

  list
}

fn padded(name: Str) -> Text {
  sim.one_of(["", " ", "\t ", "\u{a0}"]) + name + sim.one_of(["", "  "])
}

test "however a card is typed, it has just the words that it lists" (rows: List<[Bool; 5]>) {
  cards = [[true; 5], [false; 5]].list() + rows
  heading = "words:{typed_list(spellings.map(names => padded(sim.one_of(names))))}\n"
  var text = sim.one_of(["", heading])
  for picture, card in cards {
    var listed = List<Text>()
    for word in 0..5 {
      for _ in 0..Int(card[word]) * (1 + Sim.below(2)) {
        listed.insert(Sim.below(listed.size + 1), padded(sim.one_of(spellings[word])))
      }
    }

    text += "{padded("p {picture}")}:{typed_list(listed)}"
    text += sim.one_of(["\n", "\r\n", "{sim.one_of(separators)}\n\n", "#, red\n", "\n # p: hair\n"])
  }

  deck = Deck.parse(text)
  expect deck.pictures == List.filled_by(cards.size, picture => "p {picture}")
  expect deck.words.size == 5
  for word, names in spellings {
    describes = deck.words[deck.find_word(sim.one_of(names)) else panic("it's listed")].describes
    for picture, card in cards { expect describes.has(picture) == card[word] }
  }
}

test "six marks separate words, and no mark divides a picture's name" {
  ranges = unicode.property_ranges("Punctuation") else panic("it's a property")
  for range in ranges.chunks(2) {
    for code in range[0]..=range[1] {
      mark = Char.of(u32(code)) else panic("it's a character")
      if mark is ':' | '#' { continue }
      text = "words: a{mark}b\nAnna{mark}Jr: a{mark}b\nBen:"
      expected: List<Text> = if separators.has(mark) {
        ["a [0]", "b [0]"]
      } else {
        ["a{mark}b [0]"]
      }

      expect descriptions(text) == expected
      expect Deck.parse(text).pictures == ["Anna{mark}Jr", "Ben"]
    }
  }
}

// Returns both ends of each of Unicode's ranges for a property. It leaves out the characters that
// no deck may have, and the tags that spell a flag.
fn characters_with(property: Str) -> List<Char> {
  ends = unicode.property_ranges(property) else panic("it's a property")
  ends
    .filter(code => not (0xe0020 <= code <= 0xe007f))
    .filter_map(code => Char.of(u32(code)))
    .filter(c => not c.is_unsafe_to_print())
}

const typed =
  "words: red hair, can't, T-shirt, \"é\"\n\nA b: red hair, can't,\nC: T-shirt, \"é\"\n# d\nE:"

// Checks that a text is read as `typed` is, and that its words are found as they're typed there.
fn expect_as_typed(text: Str) {
  deck = Deck.parse(text)
  expect deck.pictures.size == 3
  expect deck.words.map(word => word.describes.list()) == [[0], [0], [1], [1]]
  for word, name in ["red hair", "can't", "T-shirt", "\"é\""] {
    expect deck.find_word(name) == word
  }

  expect Deck.parse("{text}\nA b:") fails :at_line(7, :repeated_picture(_))
}

test "a character that can't be seen changes nothing, wherever it is" {
  unseen = each(characters_with("Default_Ignorable_Code_Point"))
  for (at, _) in unicode.char_indices(typed) {
    expect_as_typed("{typed[..at]}{unseen}{typed[at..]}")
  }
}

test "every kind of space is a space" {
  space = each(characters_with("White_Space"))
  expect_as_typed(typed.replace(" ", each("{space}", " {space}\u{200b} ")))
}

test "a word processor's quotes and hyphens are the keyboard's" {
  (key, styled) =
    each(("'", "‘"), ("'", "’"), ("\"", "“"), ("\"", "”"), ("-", "\u{2010}"), ("-", "\u{2011}"))
  expect_as_typed(typed.replace(key, styled))
}

test "words that look different stay apart, and are shown as they were typed" {
  england = "🏴\u{e0067}\u{e0062}\u{e0065}\u{e006e}\u{e0067}\u{e007f}"
  scotland = "🏴\u{e0067}\u{e0062}\u{e0073}\u{e0063}\u{e0074}\u{e007f}"
  (a, b) = each(
    ("we’re", "were"),
    ("re\u{2011}sign", "resign"),
    ("a long", "along"),
    ("résumé", "resume"),
    ("👩\u{200d}🚀", "👩"),
    (england, scotland),
  )
  expect descriptions("Anna: {a}\nBen: {b}") == ["{a} [0]", "{b} [1]"]
}

// Unicode's rules for breaking lines always break at these, and at LF.
const odd_breaks: List<Text> = ["\r", "\u{b}", "\u{c}", "\u{85}", "\u{2028}", "\u{2029}"]

test "no picture is lost at a line break of any kind" {
  (odd, line) = (each(odd_breaks), each("Ben: hat", "Ben: hat # new", "Ben: #", "# Unit 2"))
  complained = complaint("Anna:\n{line}{odd}Cleo: beard\nDev: scarf")
  expect complained == "line 2: there's an unusual line break here, so type it again with Enter"

  // Beside an ordinary break, it hides nothing.
  deck = Deck.parse("Anna:\n{line}{each("{odd}\n", "{odd}\r\n", "\n{odd}")}Cleo: beard")
  expect deck.pictures.last() == "Cleo" and deck.pictures.size == 2 + Int(line.starts_with("Ben"))
}

fn complaint(text: Str) -> Text {
  _ = Deck.parse(text) catch e { return "{e}" }
  "no mistake"
}

test complaint {
  "Anna"       => "line 1: expected a picture, a colon and its words, as in 'Anna: hat, glasses'"
  "a: b: c"    => "line 1: a line can have only one colon"
  ": hat"      => "line 1: the picture needs a name before the colon"
  "a: \u{7}"   => "line 1: there's a control character in this line"
  "Zoë:\nZOË:" => "line 2: the picture 'ZOË' is already in the deck"
  "Anna: hat"  => "a game needs at least two pictures"
}

const hair = "Anna: long hair, hat\nBen: bald\nCleo: curly hair, long hair, hat\n"

test "a never-together line may be anywhere, and adds no picture and no word" {
  line = "Never \u{a0}TOGETHER : BALD{each(separators)} long  hair,, bald  # or a wig\n"
  deck = Deck.parse(each(line + hair, hair + line))
  expect deck.families == [[2, 0]]
  expect deck.pictures == ["Anna", "Ben", "Cleo"] and deck.words == Deck.parse(hair).words
}

test "there may be several, and one word doesn't clash with itself" {
  deck = Deck.parse("never together:\nnever together: hat, HAT\n{hair}never together: hat, bald")
  expect deck.families == [[], [1], [1, 2]]
}

test "a never-together line's mistake names the words, and any picture" {
  expect complaint("never together: wig, bald, cap\n{hair}")
    == "line 1: the deck has no word 'wig' or 'cap'"
  expect complaint("{hair}never together: bald, curly hair, long hair")
    == "line 4: the picture 'Cleo' has 'curly hair' and 'long hair', which are never together"
  expect Deck.parse("words: hat\nnever together: hat, wig\nAnna: wig\nBen:") fails :at_line(
    3,
    :unlisted_word("wig"),
  )
  expect Deck.parse("Anna: hat\nnever together: hat") fails :too_few_pictures
}

// Types letters in any capitals, with spaces, hyphens, underscores and unseen characters among
// them.
fn mistyped(letters: Str) -> Text {
  var name = ""
  for letter in "{letters} ".chars {
    while Sim.below(4) == 0 {
      name += sim.one_of([" ", "\t", "\u{a0}", "-", "\u{2010}", "\u{2011}", "_", "\u{ad}"])
    }

    name += sim.one_of(["{letter}", "{letter}".upper_ascii()])
  }

  unicode.trim(name)
}

test "a heading's letters never make a picture, however they're typed" (is_first: Bool) {
  (letters, heading) =
    each(("word", "words"), ("words", "words"), ("nevertogether", "never together"))
  name = mistyped(letters)
  (line, cards) = ("{name} : hat, cap # new\n", "Anna: hat\nBen: cap\n")
  text = if is_first { line + cards } else { cards + line }
  if key_of(tidy(name)) == heading {
    expect Deck.parse(text) == Deck.parse(text.replace(name, heading))
    expect Deck.parse(text).pictures == ["Anna", "Ben"]
  } else {
    advice = "so write '{heading}:', or rename the picture"
    expect complaint(text)
      == "line {if is_first { 1 } else { 3 }}: '{name}' looks like a heading, {advice}"
  }
}

test "any other name is a picture" {
  name = each("word 1", "wrods", "sword", "word.", "wordss", "never", "never togehter", "-", "_")
  expect Deck.parse("{name}: word, never-together\nBen:").pictures == [name, "Ben"]
}

test "the words that aren't left out keep their order, their pictures and their rules" {
  deck = Deck.parse("{hair}never together: long hair, bald\nnever together: curly hair, bald")
  lesson = deck.without([" Long  HAIR", "hat", "hat"])
  expect lesson.pictures == deck.pictures and lesson.words == deck.words[2..]
  expect lesson.are_never_together(0, 1) and deck.without([]) == deck
}

test "a picture has no more room for a word when another is left out" {
  deck = Deck.parse("{hair}never together: long hair, bald")
  lesson = deck.without(["long hair"])
  (bald, curly) = (1, 2)
  expect [0, 1, 2].map(picture => lesson.has_room_for(picture, bald)) == [false, true, false]
  expect lesson.has_room_for(each(0..3), curly)
}

// Returns the file in which the first picture has the other answer to a word.
fn rewritten(text: Str, name: Str) -> Text {
  deck = Deck.parse(text)
  word = deck.find_word(name) else panic("it's in the deck")
  (deck.after_redraw(0, [word]) else panic("no family is full")).rewrite(text)
}

test "a redrawn line keeps its name, its other words, its comment and its ending" {
  (line, word, expected) = each(
    ("Anna:  HAT;tie  # a: b, c\r", "cap", "Anna:  HAT, tie, cap  # a: b, c\r"),
    (" Anna; Jr :hat, Tie, hat,", "hat", " Anna; Jr :Tie"),
    ("Anna: hat # new", "hat", "Anna: # new"),
    ("Anna: hat\r", "hat", "Anna:\r"),
    ("Anna:", "tie", "Anna: tie"),
    ("Anna:\u{2028}", "tie", "Anna: tie\u{2028}"),
    ("\u{feff}Anna:  # hat", "hat", "\u{feff}Anna: hat  # hat"),
  )
  rest = "\n\n# More\r\nBen:hat；  TIE,,\nwords: hat; tie; cap"
  expect rewritten(line + rest, word) == expected + rest
}

test "a words line is added, so that no word is lost or reordered" {
  expect rewritten("Anna: Cap, hat\nBen: tie, hat", "cap")
    == "words: Cap, hat, tie\nAnna: hat\nBen: tie, hat"
  text = "# Class 3\r\nAnna: hat\r\nBen:\r\n"
  expect Deck.parse(text).rewrite("\u{feff}{text}") == "\u{feff}words: hat\r\n{text}"
}

test "however a file is typed, only the redrawn line changes" (picture: u8, word: u8) {
  var text: Text = sim.one_of(["", "\u{feff}", "# Class 3\n"])
  for at in 0..3 {
    listed = spellings.filter(_ => at == 0 or Sim.below(2) == 0)
    text += "{padded("p{at}")}:{typed_list(listed.map(names => padded(sim.one_of(names))))}"
    text += sim.one_of(["\n", "\r\n", "\u{c}\n\n", "#, red\n", " # p: hair\r\n"])
  }

  deck = Deck.parse(text)
  unchanged = deck.rewrite(text)
  redrawn = deck.after_redraw(picture % 3, [Int(word % 5)]) else panic("no family is full")
  expect unchanged.ends_with(text.trim_prefix("\u{feff}"))
  (before, after) = (unchanged.lines(), redrawn.rewrite(text))
  expect Deck.parse(after) == redrawn and after.lines().size == before.size
  for at, line in after.lines() {
    expect (line != before[at]) == line.contains("p{picture % 3}")
    expect line.cut('#').1 == before[at].cut('#').1
  }
}

// Puts some characters that are hard to see anywhere in a line, and most often at its start.
fn with_strays(line: Str) -> Text {
  var text = ""
  for at, c in line.char_list() {
    while Sim.below(if at == 0 { 2 } else { 12 }) == 1 {
      text += sim.one_of(["\u{feff}", "\u{feff}", "\u{200b}", "\u{301}", " ", "\r", "\n", ","])
    }

    text.push_char(c)
  }

  text
}

test "any file that can be read can be written again, with any redraw" (has_heading: Bool) {
  lines = ["Anna: hat\n", "Ben: cap, hat # new\n", "Cleo:\n"]
  var text = lines.map(line => with_strays(line)).join("")
  if has_heading { text += with_strays("words: hat, cap") }
  deck = Deck.parse(text) catch _ { return }
  expect Deck.parse(deck.rewrite(text)) == deck
  for picture in 0..deck.pictures.size {
    for word in 0..deck.words.size {
      redrawn = deck.after_redraw(picture, [word]) else panic("no family is full")
      expect Deck.parse(redrawn.rewrite(text)) == redrawn
    }
  }
}

test "only a words line is added, however many byte-order marks begin the file" {
  (marks, first) = ("\u{feff}".repeat(each(0..5)), each("Anna:", " Anna:", "#\nAnna:", "\nAnna:"))
  deck = Deck.parse("{marks}{first}\nBen: hat")
  file = deck.rewrite("{marks}{first}\nBen: hat")
  expect Deck.parse(file) == deck and file.replace("words: hat\n", "") == "{marks}{first}\nBen: hat"
}
