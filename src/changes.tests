import ../test/helpers { game_from }
import ./deck { Deck }
import ./plain { Grid, Model }
import ./shapes { Shapes }

type TinySize = Int where 2 <= it <= 6

// Returns every change that helps, with the most helpful first, and none given up along the way.
fn suggestions_for(text: Str, word: Int) -> List<Suggestion> {
  game = game_from(text)
  var solver = Solver<1>(game)
  goal = Goal<1>.of(game, asked_range.verdicts(game, asked_range.measure(game, edit solver)), word)
  var found =
    candidates(game, word).filter_map(change => goal.try_change(edit solver, change, none))
  found.sort_with((a, b) => is_more_helpful(a, b))
  found
}

// Makes the change as a teacher would, but keeps a dropped word's place.
fn changed_grid(grid: Grid, word: Int, change: Change) -> Grid {
  var changed = copy grid
  match change {
    :flip(picture) => changed.describes[word][picture] = not grid.describes[word][picture]
    :add_near_copy(picture) => {
      changed.size += 1
      for index, answers in grid.describes {
        changed.describes[index].push(
          if index == word { not answers[picture] } else { answers[picture] }
        )
      }
    }
    :drop(words) => for dropped in words { changed.describes[dropped].fill(false) }
  }

  changed
}

// Scores each word 0 if it's useless, 1 if it's optional and 2 if it's needed.
fn plain_scores(grid: Grid) -> List<Int> {
  var model = Model { grid }, scores = List<Int>()
  for word in 0..grid.describes.size {
    (least, most) = model.asked_range(word)
    scores.push(Int(least.top > 0) + Int(most.top > 0))
  }

  scores
}

fn exact(ratio: plain.Ratio) -> Chance { Chance.of(ratio.top, ratio.bottom) }

test "each suggestion does what it says, in the plain version" (seed: u32, size: TinySize) {
  grid = plain.sample(seed, size, 5)
  before = plain_scores(grid)
  word = before.find_min_by(score => score) else panic("there are words")
  for suggestion in suggestions_for(grid.file(), word).first_items(4) {
    var model = Model { grid: changed_grid(grid, word, suggestion.change) }
    expect not model.grid.has_look_alikes()
    after = plain_scores(model.grid)
    expect after[word] > before[word]
    (least, most) = model.asked_range(word)
    expect suggestion.asked == AskedRange { least: exact(least), most: exact(most) }
    expect suggestion.first_player
      == exact(model.chance(model.grid.everyone(), model.grid.everyone()))
    for other in 0..before.size {
      expect suggestion.harmed.has(other) == (after[other] < before[other])
    }
  }
}

const four = "words: hat, happy, scarf\nAnna: hat, happy\nBen: hat\nCleo: happy\nDev:"

test "a word that describes nobody can be drawn on any picture, or on a new one" {
  changes = suggestions_for(four, 2).map(suggestion => suggestion.change)
  expect changes.size == 8
  for picture in 0..4 {
    expect changes.has(:flip(picture)) and changes.has(:add_near_copy(picture))
  }
}

test "a needed word gets no suggestions" { expect suggestions_for(four, 0).is_empty() }

test "a word isn't redrawn into a synonym or an opposite" {
  changes = suggestions_for("words: hat, scarf\nAnna: hat\nBen:", 1).map(found => found.change)
  expect changes == [:add_near_copy(0), :add_near_copy(1)]
}

// Any two of the three questions find every picture, so none is needed until another goes.
test "dropping a question can make a word needed, and counts as harm" {
  text = "Anna: hat, happy\nBen: hat, tall, big\nCleo: happy, tall, big\nDev:"
  drops = suggestions_for(text, 0).filter(found => found.change is :drop(_))
  expect drops.map(found => (found.change, found.harmed))
    == [(:drop([1]), [1]), (:drop([2, 3]), [2, 3])]
}

test "the most helpful changes come first" {
  half = Chance.of(1, 2)
  made_up = [(0, 4, 0), (1, 2, 1), (1, 2, 0), (1, 3, 0), (2, 2, 0)].map(
    ((least, most, harm)) => Suggestion {
      change: :flip(0),
      asked: AskedRange { least: Chance.of(least, 4), most: Chance.of(most, 4) },
      first_player: half,
      harmed: List.filled(harm, 0),
    }
  )
  for a in 0..5 {
    for b in 0..5 { expect is_more_helpful(made_up[a], made_up[b]) == (a > b) }
  }
}

// Solves every changed deck in full and from its file, and picks the best of each kind at the end.
// `cards` has the pictures as they're printed, of which `word` and the result count only the words
// that aren't left out.
fn slow_suggestions(
  cards: Grid,
  word: Int,
  apart: [List<Int>] = [],
  left_out: [Int] = [],
) -> List<Suggestion> {
  grid = cards.without(left_out)
  on_cards = cards.other_words(left_out)[word]
  original = game_from(grid.file())
  (_, before) = solved(original)
  var found = List<Suggestion>()
  for change in candidates(original, word) {
    changed = changed_grid(grid, word, change)
    if change is not :drop(_) {
      drawn = changed_grid(cards, on_cards, change)
      if not drawn.keeps_apart(apart) or not drawn.has_one_of_each(cards.full_families(apart)) {
        continue
      }
    }

    game = game_from(changed.file()) catch _ { continue }
    question = game.question_of(word) else continue
    if game.questions[question].words.size > 1 and change is :flip(_) { continue }
    (first_player, after) = solved(game)
    if not after[word].verdict().is_above(before[word].verdict()) { continue }
    harmed = List
      .filled_by(before.size, other => other)
      .filter(other => before[other].verdict().is_above(after[other].verdict()))
    found.push(Suggestion { change, asked: after[word], first_player, harmed })
  }

  found.sort_with((a, b) => is_more_helpful(a, b))
  var kinds = Set<ChangeKind>(), best = List<Suggestion>()
  for suggestion in found {
    if kinds.add(suggestion.change.kind()) { best.push(suggestion) }
  }

  best
}

// Returns the first player's chance, and each word's range.
fn solved(game: Game) -> (Chance, List<AskedRange>) {
  var solver = Solver<1>(game)
  ranges = asked_range.measure(game, edit solver)
  start = solver.shapes.shape_of(solver.shapes.questions.all)
  (
    Chance.of(solver.wins(start, start), deals(start, start)),
    List.filled_by(game.deck.words.size, word => asked_range.of_word(game, ranges, word)),
  )
}

test "giving up early finds what solving every change does" (seed: u32, word: u8, has_nouns: Bool) {
  size = 2 + Int(seed % 11)
  var grid = if has_nouns {
    plain.sample_with_nouns(seed, size)
  } else {
    plain.sample(seed, size, 5)
  }

  grid.describes.push(List.filled(size, seed % 3 == 0))
  game = game_from(grid.file())
  var crew = Crew<1>(game, cores: 3)
  before = tally.verdicts(game, edit crew)
  for tried in [Int(word) % grid.describes.size, grid.describes.size - 1] {
    expect suggest(game, edit crew, before, tried) == slow_suggestions(grid, tried)
  }
}

// Gives the deck some never-together lines, leaves out the words in `named`, and tries every other.
fn expect_slow_suggestions(grid: Grid, seed: u32, named: [u8]) {
  left_out = named.map(word => Int(word) % grid.describes.size)
  apart = grid.some_families(seed)
  deck = Deck.parse(grid.file() + plain.never_together_lines(apart))
  game = Game.new(deck.without(left_out.map(word => "w{word}"))) catch _ {
    expect grid.without(left_out).has_look_alikes()
    return
  }

  var crew = Crew<1>(game, cores: 3)
  before = tally.verdicts(game, edit crew)
  for word in 0..grid.other_words(left_out).size {
    expect suggest(game, edit crew, before, word) == slow_suggestions(grid, word, apart, left_out)
  }
}

test "it offers the best of the changes that keep words apart" (seed: u32, has_nouns: Bool) {
  size = 2 + Int(seed % 7)
  var grid = if has_nouns {
    plain.sample_with_nouns(seed, size)
  } else {
    plain.sample(seed, size, 5)
  }

  grid.describes.push(List.filled(size, false))
  expect_slow_suggestions(grid, seed, [])
}

test "words that are left out are kept apart too" (seed: u32, first: u8, second: u8) {
  expect_slow_suggestions(plain.sample_with_synonyms(seed, 2 + Int(seed % 6)), seed, [
    first,
    second,
  ])
}

test "it offers the best of the changes that leave each picture a color" (
  seed: u32,
  left_out: u8?,
) {
  grid = plain.sample(seed, 2 + Int(seed % 6), 2).with_colors(seed)
  expect_slow_suggestions(grid, seed, if left_out is some(word) { [word] } else { [] })
}

test "a picture that can't gain the word doesn't stand in for its twins" {
  game =
    game_from("words: cat, dog, rat, wings\na: cat\nb: dog\nc: rat\nnever together: cat, wings")
  kept = Goal<1>.of(game, List.filled(4, Verdict.useless), 3).without_repeats(candidates(game, 3))
  expect kept == [:flip(1), :add_near_copy(1), :drop([0])]
}

test "the order in which jobs end doesn't matter" {
  half = Chance.of(1, 2)
  contenders = List.filled_by(4, at => Contender {
    at,
    suggestion: Suggestion {
      change: :flip(at),
      asked: AskedRange { least: half, most: half },
      first_player: half,
      harmed: List.filled(Int(at % 3 == 0), 0),
    },
  })

  (first, step) = (each(0..4), each(1, 3))
  var search = Search {}
  for ended in 0..4 { search.consider(contenders[(first + step * ended) % 4]) }
  expect search.leaders.get(:flip) == contenders[1]
}

test "merging in the middle of trying a change changes nothing" (seed: u32, word: u8) {
  grid = plain.sample(seed, 7 + Int(seed % 4), 4)
  game = game_from(grid.file())
  var patient = Solver<1>(game), eager = Solver<1>(game)
  eager.shapes = Shapes(Questions<1>.of(game), patience: 0)

  // Were every word useless, each change would be solved.
  goal = Goal<1>.of(
    game,
    List.filled(grid.describes.size, Verdict.useless),
    Int(word) % grid.describes.size,
  )
  for change in candidates(game, goal.word) {
    expect goal.try_change(edit eager, change, none) == goal.try_change(edit patient, change, none)
  }
}

// Cat is the word, and dog's noun has two wordings, so only rat and bat are alike.
test "of twins that would tie, only the first is tried" {
  game = game_from("a: cat\nb: dog, hound\nc: rat\nd: bat\ne:")
  goal = Goal<1>.of(game, List.filled(5, Verdict.optional), 0)
  kept = goal.without_repeats(candidates(game, 0))
  expect candidates(game, 0).filter(change => not kept.has(change))
    == [:flip(3), :add_near_copy(3), :drop([4])]
}
