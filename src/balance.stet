// Evens out the use of some words, the *targets*, by redrawing one picture at a time. Each redraw
// is tried by working out the uses of the deck that it makes.
import ./game { Game }
import ./long_chance { LongChance }
import ./practice
import ./redraw { Redraw }
import ./trials { Trials }

// `game` is the deck so far, and `uses` has the use of each of its words. A picture that has
// been redrawn gets no second turn.
pub type Balance<n> {
  pub readonly game: Game,
  pub readonly uses: List<LongChance>,
  pub readonly redrawn_pictures: List<Int>,
  targets: List<Int>,
}
  claim @redrawn_pictures.all_distinct(picture => picture)

// `targets` may be in any order, and have repeats.
pub fn Balance.new<n>(game: Game, targets: [Int]) -> Balance<n> {
  require not targets.is_empty()
  claim result.game == game

  in_order = Set.of(targets).keys().sorted()
  Balance { game, uses: practice.uses<n>(game), redrawn_pictures: [], targets: in_order }
}

pub fn Balance.least_use<n>(self) -> LongChance { @uses[@by_use(@uses)[0]] }

// Makes the best redraw for the least used target that has one that helps.
pub fn Balance.step<n>(edit self) -> Redraw? {
  claim if result is some(made) {
    made.leads((old self).game.deck, @game.deck)
      and @redrawn_pictures == old @redrawn_pictures + [made.picture]
  } else {
    @game == old @game
  }

  var trials = Trials<n>()
  for word in @by_use(@uses) {
    (picture, uses) = @best_redraw(edit trials, word) else continue
    (made, game) = redraw.attempt(@game, word, picture) else panic("it was just tried")
    self = Balance { ..self, game, uses, redrawn_pictures: @redrawn_pictures + [picture] }
    return made
  }

  none
}

// Returns the picture whose redraw for a word makes the best deck, and that deck's uses, if it's
// better than this one.
fn Balance.best_redraw<n>(self, edit trials: Trials<n>, word: Int) -> (Int, List<LongChance>)? {
  claim if result is some((picture, _)) { not @redrawn_pictures.has(picture) }

  pictures = List
    .filled_by(@game.deck.pictures.size, picture => picture)
    .filter(picture => not @redrawn_pictures.has(picture))
  tried = trials.uses_after(@game, word, pictures)
  var best: Int? = none, best_uses = copy @uses
  for at, picture in pictures {
    if tried[at] is some(uses) and @is_better(uses, best_uses) {
      (best, best_uses) = (picture, uses)
    }
  }

  (try best, best_uses)
}

// Compares two decks' least used targets, or in a tie their second least used, and so on.
fn Balance.is_better<n>(self, uses: [LongChance], other_uses: [LongChance]) -> Bool {
  others = @by_use(other_uses)
  for rank, word in @by_use(uses) {
    (use, other) = (uses[word], other_uses[others[rank]])
    if use != other { return use.is_above(other) }
  }

  false
}

// Lists the targets from the least used up, with ties in the deck's order.
fn Balance.by_use<n>(self, uses: [LongChance]) -> List<Int> {
  var targets = copy @targets
  targets.sort_with((a, b) => uses[b].is_above(uses[a]))
  targets
}
