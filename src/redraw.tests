import ../test/helpers { game_from }
import ./plain

// Describes the redraw of the first picture for a word.
fn first_redrawn(text: Str, name: Str) -> Text {
  game = game_from(text)
  word = game.deck.find_word(name) else panic("it's in the deck")
  (redraw, _) = attempt(game, word, 0) else return "refused"
  gained = redraw.gained.map(at => "+{game.deck.words[at].name}")
  (gained + redraw.lost.map(at => "-{game.deck.words[at].name}")).join(" ")
}

const faces = """
  words: happy, glad, sad, bald, long, short, hat, scarf, eyes, tie, ben, eve
  Anna: sad, long, tie, eyes
  Ben: sad, long, tie, hat, eyes, ben
  Cleo: happy, glad, long, hat, eyes
  Dev: sad, bald, short, eyes
  Eve: happy, glad, short, hat, eyes, eve
  Femi: sad, short, tie, eyes
  never together: bald, long
  never together: happy, sad
  """

test "a redraw reverses merged words too, and a word that divides nothing goes alone" {
  expect first_redrawn(faces, each("happy", "glad", "sad")) == "+happy +glad -sad"
  expect first_redrawn(faces, "scarf") == "+scarf" and first_redrawn(faces, "eyes") == "-eyes"
}

test "a word that's never together with a new one is lost, and its opposite isn't gained" {
  expect first_redrawn(faces, "bald") == "+bald -long"
}

test "a redraw makes no look-alikes, and merges no words" {
  expect first_redrawn(faces, "long") == "refused"  // Anna would be just like Femi.
  expect first_redrawn("words: hat, tie\nAnna: hat\nBen:", "tie") == "refused"
}

test "words that divide nothing don't count as merged" {
  expect first_redrawn("words: ann, ben, cleo, tie\nA: ann\nB: ben\nC: cleo", "ann") == "-ann"
}

test "each redraw is that of the plain version" (seed: u32, has_colors: Bool) {
  size = 2 + Int(seed % 6)
  var grid = plain.sample_with_synonyms(seed, size)
  if has_colors { grid = grid.with_colors(seed) }
  apart = grid.some_families(seed)
  game = game_from(grid.file() + plain.never_together_lines(apart))
  for word in 0..grid.describes.size {
    for picture in 0..size {
      expected = grid.after_redraw(apart, grid.full_families(apart), word, picture)
      expect attempt(game, word, picture).map(found => found.1.deck.words)
        == expected.map(after => Deck.parse(after.file()).words)
      if expected is some(after) { expect after.keeps_apart(apart) }
    }
  }
}

test "a line that only a redraw has filled works as before" {
  text = "A: red\nB: red, hat\nC: blue\nD: green, hat\nE: hat\nnever together: red, blue, green"
  (red, blue) = (0, 2)
  (_, filled) = attempt(game_from(text), blue, 4) else panic("E has room for it")
  expect attempt(filled, red, 0)?.0 == Redraw { picture: 0, gained: [], lost: [red] }
  expect attempt(game_from(filled.deck.rewrite(text)), red, 0) is none
}
