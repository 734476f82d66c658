import ./plain { Grid, Model }

type TinySize = Int where 2 <= it <= 6

fn suggestions_for(text: Str, word: Int) -> List<Suggestion> {
  game = Game.new(Deck.parse(text))
  var solver = Solver<1>(game)
  suggest<1>(game, usage.measure(game, edit solver), word)
}

// Makes the change as a teacher would, but keeps a dropped word's place.
fn changed_grid(grid: Grid, word: Int, change: Change) -> Grid {
  var changed = copy grid
  match change {
    :redraw(picture) => changed.describes[word][picture] = not grid.describes[word][picture]
    :add_near_copy(picture) => {
      changed.size += 1
      for index, answers in grid.describes {
        changed.describes[index].push(
          if index == word { not answers[picture] } else { answers[picture] }
        )
      }
    }
    :drop(words) => for dropped in words { changed.describes[dropped].fill(false) }
  }

  changed
}

// Scores each word 0 if it's useless, 1 if it's optional and 2 if it's needed.
fn plain_scores(grid: Grid) -> List<Int> {
  var model = Model { grid }, scores = List<Int>()
  for word in 0..grid.describes.size {
    (least, most) = model.usage(word)
    scores.push(Int(least.top > 0) + Int(most.top > 0))
  }

  scores
}

fn exact(ratio: plain.Ratio) -> Chance { Chance.of(ratio.top, ratio.bottom) }

test "each suggestion does what it says, in the plain version" (seed: u32, size: TinySize) {
  grid = plain.sample(seed, size, 5)
  before = plain_scores(grid)
  word = before.find_min_by(score => score) else panic("there are words")
  for suggestion in suggestions_for(grid.file(), word).first_items(4) {
    var model = Model { grid: changed_grid(grid, word, suggestion.change) }
    expect not model.grid.has_look_alikes()
    after = plain_scores(model.grid)
    expect after[word] > before[word]
    (least, most) = model.usage(word)
    expect suggestion.usage == Usage { least: exact(least), most: exact(most) }
    expect suggestion.first_player
      == exact(model.chance(model.grid.everyone(), model.grid.everyone()))
    for other in 0..before.size {
      expect suggestion.harmed.has(other) == (after[other] < before[other])
    }
  }
}

const four = "words: hat, happy, scarf\nAnna: hat, happy\nBen: hat\nCleo: happy\nDev:"

test "a word that describes nobody can be drawn on any picture, or on a new one" {
  changes = suggestions_for(four, 2).map(suggestion => suggestion.change)
  expect changes.size == 8
  for picture in 0..4 {
    expect changes.has(:redraw(picture)) and changes.has(:add_near_copy(picture))
  }
}

test "a needed word gets no suggestions" { expect suggestions_for(four, 0).is_empty() }

test "a word isn't redrawn into a synonym or an opposite" {
  changes = suggestions_for("words: hat, scarf\nAnna: hat\nBen:", 1).map(found => found.change)
  expect changes == [:add_near_copy(0), :add_near_copy(1)]
}

// Any two of the three questions find every picture, so none is needed until another goes.
test "dropping a question can make a word needed, and counts as harm" {
  text = "Anna: hat, happy\nBen: hat, tall, big\nCleo: happy, tall, big\nDev:"
  drops = suggestions_for(text, 0).filter(found => found.change is :drop(_))
  expect drops.map(found => (found.change, found.harmed))
    == [(:drop([1]), [1]), (:drop([2, 3]), [2, 3])]
}

test "the most helpful changes come first" {
  half = Chance.of(1, 2)
  made_up = [(0, 4, 0), (1, 2, 1), (1, 2, 0), (1, 3, 0), (2, 2, 0)].map(
    ((least, most, harm)) => Suggestion {
      change: :redraw(0),
      usage: Usage { least: Chance.of(least, 4), most: Chance.of(most, 4) },
      first_player: half,
      harmed: List.filled(harm, 0),
    }
  )
  for a in 0..5 {
    for b in 0..5 { expect is_more_helpful(made_up[a], made_up[b]) == (a > b) }
  }
}
