// A slow and obvious version of the game, and sample decks, for the other tests. It uses lists and
// fractions, merges nothing and skips nothing, and calls none of the program's code.
import random

// describes[word][picture] is true if the word describes the picture.
pub data Grid { size: Int, describes: List<List<Bool>> }

pub type SmallSize = Int where 2 <= it <= 10

// Makes a deck with no look-alikes. It has common words and rare ones, and at least `words` of
// them.
pub fn sample(seed: u32, size: Int, words: Int) -> Grid {
  var rng = random.new(u64(seed)), grid = Grid { size, describes: [] }
  while grid.describes.size < words or grid.has_look_alikes() {
    tenths = 1 + rng.below(6)
    grid.describes.push(List.filled_by(size, _ => rng.below(10) < tenths))
  }

  grid
}

pub fn Grid.everyone(self) -> List<Int> { List.filled_by(@size, picture => picture) }

pub fn Grid.has_look_alikes(self) -> Bool {
  Set.of(@everyone().map(picture => @describes.map(word => word[picture]))).size < @size
}

// Writes the deck's file. The pictures are p0, p1 and so on, and the words w0, w1 and so on.
pub fn Grid.file(self) -> Text {
  var text = "words: {List.filled_by(@describes.size, word => "w{word}").join(", ")}\n"
  for picture in 0..@size {
    text += "p{picture}:"
    for index, word in @describes {
      if word[picture] { text += " w{index}," }
    }

    text += "\n"
  }

  text
}

pub fn Grid.left_after(self, left: [Int], word: Int, answer: Bool) -> List<Int> {
  left.filter(picture => @describes[word][picture] == answer)
}

// Lists the words that a player may ask, which are those whose answer isn't known yet.
pub fn Grid.open_words(self, left: [Int]) -> List<Int> {
  List
    .filled_by(@describes.size, word => word)
    .filter(word => 0 < @left_after(left, word, true).size < left.size)
}

// A fraction in its lowest terms.
pub data Ratio { top: Int, bottom: Int }

pub fn ratio(top: Int, bottom: Int) -> Ratio {
  Ratio { top: top / top.gcd(bottom), bottom: bottom / top.gcd(bottom) }
}

pub fn Ratio.plus(self, other: Ratio) -> Ratio {
  ratio(@top * other.bottom + other.top * @bottom, @bottom * other.bottom)
}

pub fn Ratio.times(self, other: Ratio) -> Ratio { ratio(@top * other.top, @bottom * other.bottom) }

pub fn Ratio.is_above(self, other: Ratio) -> Bool { @top * other.bottom > other.top * @bottom }

pub data Model { grid: Grid, known: Map<(List<Int>, List<Int>), Ratio> = Map() }

// The winning chance of the player whose turn it is.
pub fn Model.chance(edit self, mine: [Int], theirs: [Int]) -> Ratio {
  if @known.get((mine.list(), theirs.list())) is some(known) { return known }
  var best = ratio(0, 1)
  for word in @grid.open_words(mine) {
    chance = @chance_after(word, mine, theirs)
    if chance.is_above(best) { best = chance }
  }

  @known[(mine.list(), theirs.list())] = best
  best
}

pub fn Model.chance_after(edit self, word: Int, mine: [Int], theirs: [Int]) -> Ratio {
  var total = ratio(0, 1)
  for answer in [true, false] {
    left = @grid.left_after(mine, word, answer)
    lose = if left.size == 1 { ratio(0, 1) } else { @chance(theirs, left) }
    total =
      total.plus(ratio(left.size, mine.size).times(ratio(lose.bottom - lose.top, lose.bottom)))
  }

  total
}

pub fn Model.best_words(edit self, mine: [Int], theirs: [Int]) -> List<Int> {
  best = @chance(mine, theirs)
  @grid.open_words(mine).filter(word => @chance_after(word, mine, theirs) == best)
}
