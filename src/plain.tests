// A slow and obvious version of the game, and sample decks, for the other tests. It uses lists and
// fractions, merges nothing and skips nothing, and calls none of the program's code.
import big { Nat }
import random

// describes[word][picture] is true if the word describes the picture.
pub data Grid { size: Int, describes: List<List<Bool>> }

pub type SmallSize = Int where 2 <= it <= 10

// Makes a deck with no look-alikes. It has common words and rare ones, and at least `words` of
// them.
pub fn sample(seed: u32, size: Int, words: Int) -> Grid {
  var rng = random.new(u64(seed)), grid = Grid { size, describes: [] }
  while grid.describes.size < words or grid.has_look_alikes() {
    tenths = 1 + rng.below(6)
    grid.describes.push(List.filled_by(size, _ => rng.below(10) < tenths))
  }

  grid
}

// Makes a deck with up to three shared words, and a word of its own for most pictures.
pub fn sample_with_nouns(seed: u32, size: Int) -> Grid {
  var rng = random.new(u64(seed)), grid = Grid { size, describes: [] }
  for _ in 0..rng.below(4) {
    grid.describes.push(List.filled_by(size, _ => rng.below(2) == 0))
  }

  for own in 0..size {
    if rng.below(2) == 0 or grid.has_look_alikes() {
      grid.describes.push(List.filled_by(size, picture => picture == own))
    }
  }

  grid
}

// Makes a deck that also has a synonym, an opposite, and words for nobody and for everybody.
pub fn sample_with_synonyms(seed: u32, size: Int) -> Grid {
  var grid = sample(seed, size, 3)
  (synonym, opposite) = (copy grid.describes[0], grid.describes[1].map(answer => not answer))
  grid.describes += [synonym, opposite, List.filled(size, false), List.filled(size, true)]
  var rng = random.new(u64(seed))
  rng.shuffle(edit grid.describes)
  grid
}

pub fn Grid.everyone(self) -> List<Int> { List.filled_by(@size, picture => picture) }

pub fn Grid.has_look_alikes(self) -> Bool {
  Set.of(@everyone().map(picture => @describes.map(word => word[picture]))).size < @size
}

// Writes the deck's file. The pictures are p0, p1 and so on, and the words w0, w1 and so on.
pub fn Grid.file(self) -> Text {
  var text = "words: {List.filled_by(@describes.size, word => "w{word}").join(", ")}\n"
  for picture in 0..@size {
    text += "p{picture}:"
    for index, word in @describes {
      if word[picture] { text += " w{index}," }
    }

    text += "\n"
  }

  text
}

pub fn Grid.other_words(self, left_out: [Int]) -> List<Int> {
  List.filled_by(@describes.size, word => word).filter(word => not left_out.has(word))
}

// Deletes some words from every line.
pub fn Grid.without(self, left_out: [Int]) -> Grid {
  Grid { size: @size, describes: @other_words(left_out).map(word => @describes[word]) }
}

// Adds three colors, of which each picture has one, though in some decks the first has none.
pub fn Grid.with_colors(self, seed: u32) -> Grid {
  var rng = random.new(u64(seed) + 1), grid = copy self
  colors = List.filled_by(@size, picture => rng.below(if picture == 0 { 4 } else { 3 }))
  for color in 0..3 { grid.describes.push(colors.map(own => own == color)) }
  grid
}

// Returns the words of some never-together lines: about half of the pairs that no picture has both
// of, and the last three words if no picture has two of them.
pub fn Grid.some_families(self, seed: u32) -> List<List<Int>> {
  var rng = random.new(u64(seed)), families = List<List<Int>>()
  for b in 0..@describes.size {
    for a in 0..b {
      if @keeps_apart([[a, b]]) and rng.below(2) == 0 { families.push([a, b]) }
    }
  }

  last = @other_words([]).last_items(3).list()
  if @keeps_apart([last]) { families.push(last) }
  families
}

fn Grid.count_on(self, picture: Int, words: [Int]) -> Int {
  words.count(word => @describes[word][picture])
}

pub fn Grid.keeps_apart(self, families: [List<Int>]) -> Bool {
  families.all(family => @everyone().all(picture => @count_on(picture, family) <= 1))
}

// Returns the families of several words that every picture has one of.
pub fn Grid.full_families(self, families: [List<Int>]) -> List<List<Int>> {
  families.filter(family => family.size > 1 and @has_one_of_each([family]))
}

pub fn Grid.has_one_of_each(self, families: [List<Int>]) -> Bool {
  families.all(family => @everyone().all(picture => @count_on(picture, family) > 0))
}

pub fn never_together_lines(families: [List<Int>]) -> Text {
  families.map(family => "never together: {family.map(word => "w{word}").join(", ")}\n").join("")
}

pub fn Grid.left_after(self, left: [Int], word: Int, answer: Bool) -> List<Int> {
  left.filter(picture => @describes[word][picture] == answer)
}

// Lists the words that a player may ask, which are those whose answer isn't known yet.
pub fn Grid.open_words(self, left: [Int]) -> List<Int> {
  List
    .filled_by(@describes.size, word => word)
    .filter(word => 0 < @left_after(left, word, true).size < left.size)
}

// A fraction in its lowest terms.
pub data Ratio { top: Int, bottom: Int }

pub fn ratio(top: Int, bottom: Int) -> Ratio {
  Ratio { top: top / top.gcd(bottom), bottom: bottom / top.gcd(bottom) }
}

pub fn Ratio.plus(self, other: Ratio) -> Ratio {
  ratio(@top * other.bottom + other.top * @bottom, @bottom * other.bottom)
}

pub fn Ratio.times(self, other: Ratio) -> Ratio { ratio(@top * other.top, @bottom * other.bottom) }

pub fn Ratio.is_above(self, other: Ratio) -> Bool { @top * other.bottom > other.top * @bottom }

pub data Model { grid: Grid, known: Map<(List<Int>, List<Int>), Ratio> = Map() }

// The winning chance of the player whose turn it is.
pub fn Model.chance(edit self, mine: [Int], theirs: [Int]) -> Ratio {
  if @known.get((mine.list(), theirs.list())) is some(known) { return known }
  var best = ratio(0, 1)
  for word in @grid.open_words(mine) {
    chance = @chance_after(word, mine, theirs)
    if chance.is_above(best) { best = chance }
  }

  @known[(mine.list(), theirs.list())] = best
  best
}

pub fn Model.chance_after(edit self, word: Int, mine: [Int], theirs: [Int]) -> Ratio {
  var total = ratio(0, 1)
  for answer in [true, false] {
    left = @grid.left_after(mine, word, answer)
    lose = if left.size == 1 { ratio(0, 1) } else { @chance(theirs, left) }
    total =
      total.plus(ratio(left.size, mine.size).times(ratio(lose.bottom - lose.top, lose.bottom)))
  }

  total
}

pub fn Model.best_words(edit self, mine: [Int], theirs: [Int]) -> List<Int> {
  best = @chance(mine, theirs)
  @grid.open_words(mine).filter(word => @chance_after(word, mine, theirs) == best)
}

// The least and the most chance that a player asks a word, when a coin decides who starts.
pub fn Model.asked_range(edit self, word: Int) -> (Ratio, Ratio) {
  everyone = @grid.everyone()
  var seen = Asked()
  first = @asks(edit seen, word, true, everyone, everyone)
  second = @asks(edit seen, word, false, everyone, everyone)
  (first.0.plus(second.0).times(ratio(1, 2)), first.1.plus(second.1).times(ratio(1, 2)))
}

type Asked = Map<(Bool, List<Int>, List<Int>), (Ratio, Ratio)>

// The same from one position, for the mover if `is_my_turn` and otherwise for the other player.
fn Model.asks(
  edit self,
  edit seen: Asked,
  word: Int,
  is_my_turn: Bool,
  mover: [Int],
  other: [Int],
) -> (Ratio, Ratio) {
  if other.size == 1 { return (ratio(0, 1), ratio(0, 1)) }
  if seen.get((is_my_turn, mover.list(), other.list())) is some(known) { return known }
  var least = ratio(1, 1), most = ratio(0, 1)
  for choice in @best_words(mover, other) {
    var low = ratio(0, 1), high = ratio(0, 1)
    for answer in [true, false] {
      left = @grid.left_after(mover, choice, answer)
      later = if is_my_turn and @grid.is_same_question(choice, word) {
        (ratio(1, 1), ratio(1, 1))
      } else {
        @asks(edit seen, word, not is_my_turn, other, left)
      }

      low = low.plus(later.0.times(ratio(left.size, mover.size)))
      high = high.plus(later.1.times(ratio(left.size, mover.size)))
    }

    if least.is_above(low) { least = low }
    if high.is_above(most) { most = high }
  }

  seen[(is_my_turn, mover.list(), other.list())] = (least, most)
  (least, most)
}

// A fraction of any length, in its lowest terms.
pub data LongRatio { top: Nat, bottom: Nat }

fn long_ratio(top: Nat, bottom: Nat) -> LongRatio {
  [reduced_top, reduced_bottom] = [top, bottom].filter_map(
    part => part.div_rem(top.gcd(bottom))?.quotient
  ) else panic("it's not 0/0")
  LongRatio { top: reduced_top, bottom: reduced_bottom }
}

fn whole(number: Int) -> LongRatio { long_ratio(Nat.from_u64(u64(number)), Nat.from_u64(1)) }

// Adds the other fraction, times `count` out of `total`.
fn LongRatio.plus_share(self, other: LongRatio, count: Int, total: Int) -> LongRatio {
  (top, bottom) = (other.top.mul(whole(count).top), other.bottom.mul(whole(total).top))
  long_ratio(@top.mul(bottom).add(top.mul(@bottom)), @bottom.mul(bottom))
}

pub fn LongRatio.is_above(self, other: LongRatio) -> Bool {
  @top.mul(other.bottom).compare(other.top.mul(@bottom)) > 0
}

LongRatio is Shown {
  fn text(self) -> Text {
    if @bottom.to_u64() == 1 { "{@top}" } else { "{@top}/{@bottom}" }
  }
}

// The chance that a player asks each word, when a coin decides who starts and both draw lots.
pub fn Model.uses(edit self) -> List<LongRatio> {
  everyone = @grid.everyone()
  var seen = Drawn()
  first = @draws(edit seen, true, everyone, everyone)
  second = @draws(edit seen, false, everyone, everyone)
  List.filled_by(
    first.size,
    at => whole(0).plus_share(first[at], 1, 2).plus_share(second[at], 1, 2),
  )
}

type Drawn = Map<(Bool, List<Int>, List<Int>), List<LongRatio>>

// The same from one position, for the mover if `is_my_turn` and otherwise for the other player.
fn Model.draws(
  edit self,
  edit seen: Drawn,
  is_my_turn: Bool,
  mover: [Int],
  other: [Int],
) -> List<LongRatio> {
  var uses = List.filled(@grid.describes.size, whole(0))
  if other.size == 1 { return uses }
  if seen.get((is_my_turn, mover.list(), other.list())) is some(known) { return known }
  best = @best_words(mover, other)
  lots = best.filter(word => not best.any(a => a < word and @grid.is_same_question(a, word)))
  for choice in lots {
    for answer in [true, false] {
      left = @grid.left_after(mover, choice, answer)
      for word, later in @draws(edit seen, not is_my_turn, other, left) {
        use = if is_my_turn and @grid.is_same_question(choice, word) { whole(1) } else { later }
        uses[word] = uses[word].plus_share(use, left.size, mover.size * lots.size)
      }
    }
  }

  seen[(is_my_turn, mover.list(), other.list())] = uses
  uses
}

// Tests whether ties can be broken so that neither player ever asks a word.
pub fn Model.can_both_avoid(edit self, word: Int, mover: [Int], other: [Int]) -> Bool {
  other.size == 1 or @best_words(mover, other).any(choice => {
    not @grid.is_same_question(choice, word)
      and @can_both_avoid(word, other, @grid.left_after(mover, choice, true))
      and @can_both_avoid(word, other, @grid.left_after(mover, choice, false))
  })
}

pub fn Grid.is_same_question(self, a: Int, b: Int) -> Bool {
  @describes[a] == @describes[b] or @describes[a] == @describes[b].map(answer => not answer)
}

pub fn Grid.are_merged(self, a: Int, b: Int) -> Bool {
  a == b or (@is_same_question(a, b) and @describes[a].has(true) and @describes[a].has(false))
}

// Redraws a picture for a word, if that's allowed. `apart` has the families, and `full`
// those that were full in the teacher's deck.
pub fn Grid.after_redraw(
  self,
  apart: [List<Int>],
  full: [List<Int>],
  word: Int,
  picture: Int,
) -> Grid? {
  var after = copy self
  for other, answers in @describes {
    if @are_merged(word, other) { after.describes[other][picture] = not answers[picture] }
  }

  for family in apart {
    new = family.first_where(a => @are_merged(word, a) and not @describes[a][picture]) else continue
    for other in family { after.describes[other][picture] = other == new }
  }

  for a in 0..@describes.size {
    for b in 0..a {
      if after.are_merged(a, b) and not @are_merged(a, b) { return none }
    }
  }

  if after.has_look_alikes() or not after.has_one_of_each(full) { none } else { after }
}
