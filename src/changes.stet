// Looks for small changes to a deck that make players use a word more. Each one is tried by solving
// the changed deck, so what's reported is what the teacher will get. Only the best of each kind is
// reported, so a change is given up as soon as it's known to be worse than an earlier one.
import ./chance { Chance }
import ./crew { Crew }
import ./game { Game }
import ./mask { Mask }
import ./questions { Questions, pictures_like, smaller_side }
import ./shape { deals }
import ./shapes { Difference }
import ./solver { Solver }
import ./tally { Extreme }
import ./usage { Usage, Verdict }

// A change that's made for the sake of one word.
pub type Change =
  | redraw(picture: Int)         // The word starts or stops describing this picture.
  | add_near_copy(picture: Int)  // A new picture differs from this one only in the word.
  | drop(words: List<Int>)       // Another question is removed, in all of its wordings.

// `usage` is the word's after the change. `harmed` lists the other words whose verdict gets worse,
// where a dropped word counts as useless.
pub data Suggestion { change: Change, usage: Usage, first_player: Chance, harmed: List<Int> }

// Returns the most helpful change of each kind that gives the word a better verdict, with the most
// helpful first. The best few of all are often nearly the same, so this gives the teacher a real
// choice. `before` has each word's verdict.
pub fn suggest<n>(
  game: Game,
  edit crew: Crew<n>,
  before: [Verdict],
  word: Int,
) -> List<Suggestion> {
  goal = Goal<n>.of(game, before, word)
  if before[word] == :needed { return [] }

  changes = goal.without_repeats(candidates(game, word))
  search = crew.work_through(
    Search {},
    next: (edit search) => search.start(changes),
    run: (edit solver, take trial) => Trial {
      ..trial,
      best: goal.try_change(edit solver, changes[trial.at], trial.best),
    },
    finish: (edit search, take trial) => search.finish(trial),
  )

  var found = search.best.filter_map(trial => trial.best)
  found.sort_with((a, b) => is_more_helpful(a, b))
  found
}

// The trial of the change at position `at`. `best` is the suggestion to beat as it starts, and this
// change's as it ends, if that's better.
data Trial { at: Int = 0, best: Suggestion? = none }

// `best` has the best trial so far of each kind of change.
type Search { started: Int = 0, best: List<Trial> = [Trial {}, Trial {}, Trial {}] }

fn Search.start(edit self, changes: [Change]) -> Trial? {
  change = try changes.get(@started)
  @started += 1
  Trial { at: @started - 1, best: @best[change.kind()].best }
}

// Trials end in any order, and a tie goes to the one that started first.
fn Search.finish(edit self, take trial: Trial) {
  found = trial.best else return
  edit leader = @best[found.change.kind()]
  if leader.best is some(best) {
    is_better = if trial.at < leader.at {
      not is_more_helpful(best, found)
    } else {
      is_more_helpful(found, best)
    }

    if not is_better { return }
  }

  leader = trial
}

fn Change.kind(self) -> Int {
  match self {
    :redraw(_) => 0
    :add_near_copy(_) => 1
    :drop(_) => 2
  }
}

fn candidates(game: Game, word: Int) -> List<Change> {
  var changes = List<Change>()
  for picture in 0..game.deck.pictures.size { changes.push(:redraw(picture)) }
  for picture in 0..game.deck.pictures.size { changes.push(:add_near_copy(picture)) }
  for question in game.questions {
    if not question.words.has(word) { changes.push(:drop(question.words)) }
  }

  changes
}

// A deck's pictures, those that each word describes, and how it differs from the teacher's.
data Layout<n> { all: Mask<n>, words: List<Mask<n>>, difference: Difference<n> }

// The word to bring into play, and the deck and each word's verdict before any change.
type Goal<n> { word: Int, deck: Layout<n>, before: List<Verdict> }

fn Goal.of<n>(game: Game, before: [Verdict], word: Int) -> Goal<n> {
  words = game.deck.words.map(other => Mask<n>.of(other.describes))
  Goal {
    word,
    deck: Layout { all: Mask.of(game.deck.all_pictures()), words, difference: Difference.empty() },
    before,
  }
}

// Leaves out the changes that only repeat an earlier one with a twin in its place. They'd tie with
// it, provided that the twins' nouns have equally many wordings, and neither of them is the word.
fn Goal.without_repeats<n>(self, changes: [Change]) -> List<Change> {
  questions = Questions.new(@deck.all, @deck.words)
  var wordings = List.filled(@deck.all.count(), 0)
  for word in 0..@deck.words.size {
    if @noun_of(word) is some(picture) { wordings[picture] += 1 }
  }

  if @noun_of(@word) is some(picture) { wordings[picture] = 0 }
  var seen = Set<(Int, Int, Int)>(), kept = List<Change>()
  for change in changes {
    about = match change {
      :redraw(picture) | :add_near_copy(picture) => some(picture)
      :drop(words) => @noun_of(words[0])
    }

    if about is some(picture) and wordings[picture] > 0 {
      if not seen.add((change.kind(), questions.noun_number(picture), wordings[picture])) {
        continue
      }
    }

    kept.push(change)
  }

  kept
}

// Returns the picture that a word singles out from the whole deck.
fn Goal.noun_of<n>(self, word: Int) -> Int? {
  var side = smaller_side(@deck.all, @deck.words[word])
  if side.count() == 1 { side.pop_first() } else { none }
}

// Returns what a change does, if it helps the word and is more helpful than `to_beat`.
fn Goal.try_change<n>(
  self,
  edit solver: Solver<n>,
  change: Change,
  to_beat: Suggestion?,
) -> Suggestion? {
  deck = try @apply(change)
  solver.with_change(
    Questions.new(deck.all, deck.words),
    deck.difference,
    (edit changed) => @judge(edit changed, change, deck, to_beat),
  )
}

fn Goal.judge<n>(
  self,
  edit solver: Solver<n>,
  change: Change,
  deck: Layout<n>,
  to_beat: Suggestion?,
) -> Suggestion? {
  describes = deck.words[@word]

  // Each count is put off for as long as it can be.
  if to_beat is some(best) and best.harmed.is_empty() and best.usage.verdict() == :needed {
    if tally.falls_short(edit solver, describes, best.usage.least) { return none }
  }

  least = tally.chance(edit solver, describes, :least)
  verdict = if least.numerator > 0 { Verdict.needed } else { Verdict.optional }
  if not verdict.is_above(@before[@word]) { return none }

  var most: Chance? = none, max_harmed = deck.words.size
  if to_beat is some(best) {
    if best.usage.verdict().is_above(verdict) { return none }
    if best.usage.verdict() == verdict {
      if least == best.usage.least { most = tally.chance(edit solver, describes, :most) }
      is_used_more = if most is some(known) {
        known.is_above(best.usage.most)
      } else {
        least.is_above(best.usage.least)
      }

      max_harmed = best.harmed.size - Int(not is_used_more)
    }
  }

  if verdict == :optional and not tally.is_asked(edit solver, describes, :most) { return none }
  harmed = try @harmed(edit solver, deck, max_harmed)
  start = solver.shapes.shape_of(deck.all)
  Suggestion {
    change,
    usage: Usage { least, most: most else tally.chance(edit solver, describes, :most) },
    first_player: Chance.of(solver.wins(start, start), deals(start, start)),
    harmed,
  }
}

// Returns the changed deck, unless it has look-alikes or plainly doesn't bring the word into play.
// A dropped word keeps its place and describes nothing, so the others keep their positions.
fn Goal.apply<n>(self, change: Change) -> Layout<n>? {
  var deck = copy @deck
  match change {
    :redraw(picture) => {
      touched = Mask<n>.only(picture)
      was = deck.words[@word]
      now = if was.meets(touched) { was.without(touched) } else { was.plus(touched) }

      // A word that merely turns into another wording of some question doesn't have to be learned.
      if deck.words.has(now) or deck.words.has(deck.all.without(now)) { return none }
      deck.words[@word] = now
      deck.difference = Difference { touched, gained: now, lost: was }
    }
    :add_near_copy(original) => {
      touched = Mask<n>.only(deck.all.count())
      deck.difference.touched = touched
      deck.all = deck.all.plus(touched)
      for index, describes in @deck.words {
        if describes.meets(Mask.only(original)) != (index == @word) {
          deck.words[index] = describes.plus(touched)
        }
      }
    }
    :drop(words) => {
      lost = smaller_side(deck.all, deck.words[words[0]])
      deck.difference = Difference { touched: lost, gained: Mask.empty(), lost }
      for dropped in words { deck.words[dropped] = Mask.empty() }
    }
  }

  if not deck.all.is_divided_by(deck.words[@word]) { return none }
  var suspects = copy deck.difference.touched
  while suspects.pop_first() is some(picture) {
    if pictures_like(picture, deck.all, deck.words).count() > 1 { return none }
  }

  deck
}

// Lists the words whose verdict is worse in the changed deck, unless there are more than `limit`.
fn Goal.harmed<n>(self, edit solver: Solver<n>, deck: Layout<n>, limit: Int) -> List<Int>? {
  var harmed = List<Int>()

  // Needed words come first, since they're far more easily harmed.
  for (verdict, extreme) in [(Verdict.needed, Extreme.least), (Verdict.optional, Extreme.most)] {
    var is_asked = List<Bool?>.filled(solver.shapes.questions.count, none)
    for word, describes in deck.words {
      if harmed.size > limit { return none }
      if @before[word] != verdict or word == @word { continue }
      if solver.shapes.questions.number_of(describes) is some(question) {
        if is_asked[question] is none {
          is_asked[question] = tally.is_asked(edit solver, describes, extreme)
        }

        if is_asked[question] == true { continue }
      }

      harmed.push(word)
    }
  }

  if harmed.size > limit { none } else { harmed.sorted() }
}

// First comes the better verdict, then less harm to other words, and then more use of this one.
fn is_more_helpful(a: Suggestion, b: Suggestion) -> Bool {
  if a.usage.verdict() != b.usage.verdict() { return a.usage.verdict().is_above(b.usage.verdict()) }
  if a.harmed.size != b.harmed.size { return a.harmed.size < b.harmed.size }
  if a.usage.least != b.usage.least { return a.usage.least.is_above(b.usage.least) }
  a.usage.most.is_above(b.usage.most)
}
