// Works out the uses of the decks that redraws make. Many redraws of a regular deck, such as flash
// cards, make the same game under other names, so each game is solved just once.
import parallel
import ./game { Game }
import ./long_chance { LongChance }
import ./outline { Outline, Outlined }
import ./practice
import ./redraw

// If redraws make more games than this, few of them repeat, and they'd only take up memory.
const max_remembered = 500

// `solved` has the use of each question of an outline, by its place there.
pub type Trials<n> { solved: Map<Outline, List<LongChance>> = Map() }

pub fn Trials.new<n>() -> Trials<n> { Trials {} }

// Returns the uses after each picture's redraw for a word, or none where that isn't allowed.
pub fn Trials.uses_after<n>(
  edit self,
  game: Game,
  word: Int,
  pictures: [Int],
) -> List<List<LongChance>?> {
  if @solved.size > max_remembered { @solved.clear() }
  trials = parallel.map(pictures, picture => {
    (_, after) = try redraw.attempt(game, word, picture)
    some(outline.of(after))
  })

  var unsolved = Map<Outline, Int>()
  for at, trial in trials {
    if trial is some(made) and not @solved.has(made.outline) {
      _ = unsolved.get_or_insert(made.outline, at)
    }
  }

  // The games are made again, since keeping all of them would take too much memory.
  found = parallel.map(unsolved.values(), at => {
    (_, after) = redraw.attempt(game, word, pictures[at]) else panic("it was just tried")
    made = trials[at] else panic("it has an outline")
    var by_place = List.filled(after.questions.size, LongChance.zero())
    for other, use in practice.uses<n>(after) {
      if made.places[other] is some(place) { by_place[place] = use }
    }

    (copy made.outline, by_place)
  })

  for (made, uses) in take found { @solved[made] = uses }
  trials.map(trial => trial.map(made => @uses_of(made)))
}

fn Trials.uses_of<n>(self, made: Outlined) -> List<LongChance> {
  by_place = @solved.get(made.outline) else panic("it has been solved")
  made.places.map(place => if place is some(at) { by_place[at] } else { LongChance.zero() })
}
