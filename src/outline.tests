import random
import ../test/helpers { game_from }
import ./plain { Grid }

fn outlined(text: Str) -> Outlined { of(game_from(text)) }

test "an outline has each question once, as its smaller side" {
  made =
    outlined("words: hat, cap, happy, sad, eyes\nA: sad, eyes, hat\nB: sad, eyes\nC: happy, eyes")
  expect made.outline == Outline { size: 3, questions: [[1], [2]] }
  expect made.places == [some(0), none, some(1), some(1), none]
}

// Reorders the pictures and the words, and turns some words into their opposites.
fn disguised(grid: Grid, seed: u32) -> Grid {
  var rng = random.new(u64(seed)), order = grid.everyone(), describes = List<List<Bool>>()
  rng.shuffle(edit order)
  for answers in grid.describes {
    is_opposite = rng.below(2) == 0
    describes.push(order.map(picture => answers[picture] != is_opposite))
  }

  rng.shuffle(edit describes)
  Grid { size: grid.size, describes }
}

test "redrawn flash cards have one outline, however they're written" (seed: u32, word: u8) {
  (size, group) = (4 + Int(seed % 21), 2 + Int(seed / 21 % 5))
  nouns = List.filled_by(size, own => List.filled_by(size, card => card == own))
  groups =
    List.filled_by(size.ceil_div(group), own => List.filled_by(size, card => card / group == own))
  cards = Grid { size, describes: nouns + groups }
  grid = cards.after_redraw([], [], Int(word) % cards.describes.size, 0) else cards
  expect outlined(disguised(grid, seed).file()).outline == outlined(grid.file()).outline
}

// Every picture has two words and every word two pictures, so counting can't tell these apart.
test "different games have different outlines" {
  ring = "A: a, b\nB: b, c\nC: c, d\nD: d, e\nE: e, f\nF: f, a"
  triangles = "A: a, b\nB: b, c\nC: c, a\nD: d, e\nE: e, f\nF: f, d"
  expect outlined(ring).outline != outlined(triangles).outline
}

test "an outline is the deck's own questions, with the pictures renumbered" (
  seed: u32,
  size: plain.SmallSize,
  has_nouns: Bool,
) {
  grid = if has_nouns {
    plain.sample_with_nouns(seed, size)
  } else {
    plain.sample_with_synonyms(seed, size)
  }

  Outlined { outline, places } = outlined(grid.file())
  sides = places.map(place => if place is some(at) { outline.questions[at] } else { [] })
  expect Set.of(places.filter_map(place => place)).size == outline.questions.size

  // Seen from any one picture, each of the others has its own set of words that differ.
  drawn = Grid { size, describes: sides.map(side => grid.everyone().map(at => side.has(at))) }
  expect drawn.everyone().any(picture => differences(drawn, picture) == differences(grid, 0))
}

fn differences(grid: Grid, from: Int) -> List<List<Bool>> {
  grid.everyone().map(other => grid.describes.map(word => word[other] != word[from])).sorted()
}
