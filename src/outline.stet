// Finds out that two decks are the same game, apart from the names and order of their pictures and
// words.
//
// An outline lists a deck's questions, with the pictures renumbered. So decks with one outline are
// the same game, however the numbers were picked. They're picked from how the pictures sit among
// the questions, so that the same game nearly always has the same outline.
import ./game { Game }

// Each question is the pictures on its smaller side. All of the lists are sorted.
pub type Outline { size: Int, questions: List<List<Int>> }

// `places` has the position in the outline of each word's question, if it has one.
pub data Outlined { outline: Outline, places: List<Int?> }

pub fn of(game: Game) -> Outlined {
  size = game.deck.pictures.size
  all = game.deck.all_pictures()
  sides = game.questions.map(question => {
    (yes, no) = all.divided(question.describes)
    [yes, no].filter(side => 2 * side.count() <= size).map(side => side.list())
  })

  // A question that halves the deck has two smaller sides.
  numbers = Numbering(size, sides.flat_map(smaller => smaller)).finish()
  questions = sides.map(smaller => {
    smaller.map(side => side.map(picture => numbers[picture]).sorted()).sorted()[0]
  })

  var places = List<Int?>.filled(game.deck.words.size, none)
  for at, place in ranks_of(questions) {
    for word in game.questions[at].words { places[word] = place }
  }

  Outlined { outline: Outline { size, questions: questions.sorted() }, places }
}

// `shared` has the sides with several pictures, and `on` lists those that each picture is on.
// Pictures have the same rank until they've been told apart.
type Numbering { shared: List<List<Int>>, on: List<List<Int>>, ranks: List<Int> }

// At first, pictures differ only in whether they have a noun.
fn Numbering.new(size: Int, sides: [List<Int>]) -> Numbering {
  shared = sides.filter(side => side.size > 1)
  var on = List.filled(size, List<Int>()), has_noun = List.filled(size, false)
  for at, side in shared {
    for picture in side { on[picture].push(at) }
  }

  for side in sides {
    if side is [picture] { has_noun[picture] = true }
  }

  Numbering { shared, on, ranks: ranks_of(has_noun) }
}

// Returns a different number for each picture.
fn Numbering.finish(take self) -> List<Int> {
  loop {
    @refine()

    // Twins can trade places, so any order of them will do.
    pictures = List.filled_by(@ranks.size, picture => picture)
    tied = pictures.group_by(picture => @ranks[picture]).values()
    unlike = tied.filter(group => group.any(other => @on[other] != @on[group[0]]))
    group = unlike.min_by(group => @ranks[group[0]])
      else return ranks_of(pictures.map(picture => (@ranks[picture], picture)))

    // It seldom matters which of the others is set apart, as they're nearly always symmetrical.
    @ranks = ranks_of(pictures.map(picture => (@ranks[picture], @on[picture] == @on[group[0]])))
  }
}

// Tells pictures apart by the ranks of those that they share sides with, for as long as that helps.
fn Numbering.refine(edit self) {
  loop {
    side_ranks = ranks_of(@shared.map(side => side.map(picture => @ranks[picture]).sorted()))
    ranks = ranks_of(
      List.filled_by(
        @ranks.size,
        picture => (@ranks[picture], @on[picture].map(side => side_ranks[side]).sorted()),
      )
    )
    if ranks == @ranks { return }
    @ranks = ranks
  }
}

// Returns how many of the items are less than each one.
fn ranks_of<T: Ordered + Copy>(items: [T]) -> List<Int> {
  sorted = items.sorted()
  items.map(item => sorted.partition_point(other => other < item))
}
