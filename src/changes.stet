// Looks for small changes to a deck that make players use a word more. Each one is tried by solving
// the changed deck from the start, so what's reported is what the teacher will get.
import parallel
import ./advice { Advice }
import ./chance { Chance }
import ./deck { Deck }
import ./game { Game }
import ./pictures { Pictures }
import ./solver { Solver }
import ./usage { Usage, Verdict }

// A change that's made for the sake of one word.
pub type Change =
  | redraw(picture: Int)         // The word starts or stops describing this picture.
  | add_near_copy(picture: Int)  // A new picture differs from this one only in the word.
  | drop(words: List<Int>)       // Another question is removed, in all of its wordings.

// `usage` is the word's after the change. `harmed` lists the other words whose verdict gets worse,
// where a dropped word counts as useless.
pub data Suggestion { change: Change, usage: Usage, first_player: Chance, harmed: List<Int> }

// Returns every change that gives the word a better verdict, with the most helpful first. `usages`
// has the usage of each of the game's questions.
pub fn suggest<n>(game: Game, usages: [Usage], word: Int) -> List<Suggestion> {
  before = verdicts(game, usages)
  if before[word] == :needed { return [] }

  tried =
    parallel.map(candidates(game, word), change => try_change<n>(game.deck, before, word, change))
  var found = tried.filter_map(suggestion => suggestion)
  found.sort_with((a, b) => is_more_helpful(a, b))
  found
}

fn candidates(game: Game, word: Int) -> List<Change> {
  var changes = List<Change>()
  for picture in 0..game.deck.pictures.size { changes.push(:redraw(picture)) }
  for picture in 0..game.deck.pictures.size { changes.push(:add_near_copy(picture)) }
  for question in game.questions {
    if not question.words.has(word) { changes.push(:drop(question.words)) }
  }

  changes
}

fn try_change<n>(deck: Deck, before: [Verdict], word: Int, change: Change) -> Suggestion? {
  game = Game.new(apply(deck, word, change)) catch _ { return none }  // It made look-alikes.

  // A word that merely turns into another wording of some question doesn't have to be learned.
  question = try game.question_of(word)
  if game.questions[question].words.size > 1 and change is :redraw(_) { return none }

  var solver = Solver<n>(game)
  usages = usage.measure(game, edit solver)
  after = verdicts(game, usages)
  if not after[word].is_above(before[word]) { return none }
  all = game.deck.all_pictures()
  Suggestion {
    change,
    usage: usages[question],
    first_player: Advice.of(game, edit solver, all, all).chance(),
    harmed: List
      .filled_by(before.size, other => other)
      .filter(other => before[other].is_above(after[other])),
  }
}

// A dropped word keeps its place and describes nothing, so the others keep their positions.
fn apply(deck: Deck, word: Int, change: Change) -> Deck {
  var changed = copy deck
  match change {
    :redraw(picture) => changed.words[word].describes.toggle(picture)
    :add_near_copy(original) => {
      added = deck.pictures.size
      changed.pictures.push("a picture like {deck.pictures[original]}")
      for index, other in deck.words {
        var describes = Pictures.empty(added + 1)
        for picture in other.describes.list() { describes.toggle(picture) }
        if other.describes.has(original) != (index == word) { describes.toggle(added) }
        changed.words[index].describes = describes
      }
    }
    :drop(words) => for dropped in words {
      changed.words[dropped].describes = Pictures.empty(deck.pictures.size)
    }
  }

  changed
}

fn verdicts(game: Game, usages: [Usage]) -> List<Verdict> {
  List.filled_by(game.deck.words.size, word => usage.of_word(game, usages, word).verdict())
}

// First comes the better verdict, then less harm to other words, and then more use of this one.
fn is_more_helpful(a: Suggestion, b: Suggestion) -> Bool {
  if a.usage.verdict() != b.usage.verdict() { return a.usage.verdict().is_above(b.usage.verdict()) }
  if a.harmed.size != b.harmed.size { return a.harmed.size < b.harmed.size }
  if a.usage.least != b.usage.least { return a.usage.least.is_above(b.usage.least) }
  a.usage.most.is_above(b.usage.most)
}
