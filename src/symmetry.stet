// Finds pictures that can trade places. If two pictures each have a question to themselves, and no
// other question separates them, then swapping them just swaps those two questions. So a set plays
// the same whichever of them it has, and only their number matters.
import ./game { Game }
import ./pictures { Pictures }

// Each group has two or more pictures that can trade places.
pub type Symmetry { groups: List<List<Int>> }

pub fn Symmetry.of(game: Game) -> Symmetry {
  all = game.deck.all_pictures()
  var singled_out = Set<Int>(), shared = List<Pictures>()
  for question in game.questions {
    (yes, no) = all.divided(question.describes)
    smaller = if yes.count() <= no.count() { yes } else { no }
    if smaller.count() == 1 { singled_out.extend(smaller.list()) } else { shared.push(smaller) }
  }

  var by_answers = Map<List<Bool>, List<Int>>()
  for picture in singled_out {
    by_answers.get_or_insert(shared.map(side => side.has(picture)), []).push(picture)
  }

  Symmetry { groups: by_answers.values().filter(group => group.size > 1) }
}

// Returns the set that stands for all those that play like this one, which has the first pictures
// of each group. Returns none if that's this set.
pub fn Symmetry.stand_in(self, set: Pictures) -> Pictures? {
  if @groups.is_empty() { return none }
  var stand_in = copy set
  for group in @groups {
    present = group.count(picture => set.has(picture))
    for at, picture in group {
      if set.has(picture) != (at < present) { stand_in.toggle(picture) }
    }
  }

  if stand_in.limbs == set.limbs { none } else { stand_in }
}
