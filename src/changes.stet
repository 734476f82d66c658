// Looks for small changes to a deck that make players use a word more. Each one is tried by solving
// the changed deck, so what's reported is what the teacher will get. Only the best of each kind is
// reported, so a change is given up as soon as it's known to be worse than an earlier one.
part proofs/changes

import ./asked_range { AskedRange, Verdict }
import ./chance { Chance }
import ./crew { Crew }
import ./deck { Deck, max_pictures }
import ./game { Game }
import ./mask { Mask }
import ./questions { Questions, are_separated, pictures_like, smaller_side }
import ./shape { deals }
import ./shapes { Difference }
import ./solver { Solver }
import ./tally { Extreme }

// A change that's made for the sake of one word. The teacher is told to redraw a picture for a
// flip, but unlike the Redraw that `balance` makes, it changes no other word.
pub type Change =
  | flip(picture: Int)           // The word starts or stops describing this picture.
  | add_near_copy(picture: Int)  // A new picture differs from this one only in the word.
  | drop(words: List<Int>)       // Another question is removed, in all of its wordings.

// These say what a deck is like after a change that's made for `word`.
pub spec fn Change.size_after(self, deck: Deck) -> Int {
  deck.pictures.size + Int(self is :add_near_copy(_))
}

pub spec fn Change.says_after(self, deck: Deck, word: Int, asked: Int, picture: Int) -> Bool {
  match self {
    :flip(flipped) => deck.says(asked, picture) != (asked == word and picture == flipped)
    :add_near_copy(original) if picture == deck.pictures.size =>
      deck.says(asked, original) != (asked == word)
    :add_near_copy(_) => deck.says(asked, picture)
    :drop(words) => deck.says(asked, picture) and not words.has(asked)
  }
}

pub spec fn Change.keeps_playable(self, deck: Deck, word: Int) -> Bool {
  opaque

  every a in 0..@size_after(deck) {
    every b in 0..@size_after(deck) { a == b or @separates_after(deck, word, a, b) }
  }
}

spec fn Change.separates_after(self, deck: Deck, word: Int, a: Int, b: Int) -> Bool {
  any asked in 0..deck.words.size {
    @says_after(deck, word, asked, a) != @says_after(deck, word, asked, b)
  }
}

// No picture has two words that are never together, even if one of them is left out.
pub spec fn Change.keeps_apart(self, deck: Deck, word: Int) -> Bool {
  if self is :flip(drawn) | :add_near_copy(drawn) and deck.clashes_with_left_out(drawn, word) {
    return false
  }

  every picture: Int {
    every a: Int {
      every b: Int {
        if deck.are_never_together(a, b) {
          not (@says_after(deck, word, a, picture) and @says_after(deck, word, b, picture))
        }
      }
    }
  }
}

// A picture that's flipped or copied keeps any word of a full family that it had. So it still has
// one of each, even if that word is left out.
pub spec fn Change.keeps_families_full(self, deck: Deck, word: Int) -> Bool {
  (original, drawn) = match self {
    :flip(picture) => (picture, picture)
    :add_near_copy(picture) => (picture, deck.pictures.size)
    :drop(_) => return true
  }

  every family in deck.full_families {
    every had in family {
      if deck.says(had, original) { @says_after(deck, word, had, drawn) }
    }
  }
}

fn Change.can_be_drawn(self, deck: Deck, word: Int) -> Bool {
  claim if result {
    @keeps_apart(deck, word) and @keeps_families_full(deck, word)
  }

  match self {
    // A picture can't lose a word of a full family, and has no room to gain one.
    :flip(picture) | :add_near_copy(picture) =>
      not deck.is_in_full_family(word) and deck.has_room_for(picture, word)
    :drop(_) => true
  }
}

// `asked` is the word's range after the change. `harmed` lists the other words whose verdict gets
// worse, where a dropped word counts as useless.
pub data Suggestion { change: Change, asked: AskedRange, first_player: Chance, harmed: List<Int> }

// Returns the most helpful change of each kind that gives the word a better verdict, with the most
// helpful first. The best few of all are often nearly the same, so this gives the teacher a real
// choice. `before` has each word's verdict.
pub fn suggest<n>(
  game: Game,
  edit crew: Crew<n>,
  before: [Verdict],
  word: Int,
) -> List<Suggestion> {
  claim every suggestion in result { suggestion.change.keeps_playable(game.deck, word) }
  claim every suggestion in result { suggestion.change.keeps_apart(game.deck, word) }
  claim every suggestion in result { suggestion.change.keeps_families_full(game.deck, word) }

  goal = Goal<n>.of(game, before, word)
  if before[word] == :needed { return [] }

  changes = goal.without_repeats(candidates(game, word))
  search = crew.work_through(
    Search {},
    next: (edit search) => search.start(changes),
    run: (edit solver, take job) => {
      suggestion = try goal.try_change(edit solver, changes[job.at], job.to_beat)
      some(Contender { at: job.at, suggestion })
    },
    finish: (edit search, take ended) => {
      if take ended is some(contender) { search.consider(contender) }
    },
  )

  var found = ChangeKind.all.filter_map(kind => search.best_of(kind))
  found.sort_with((a, b) => is_more_helpful(a, b))

  // No proof follows a suggestion through the cores, so the few that came back are checked again.
  for suggestion in found {
    _ = goal.apply(suggestion.change) else panic("only a change that applies is judged")
    if not suggestion.change.can_be_drawn(game.deck, word) { panic("it was a candidate") }
  }

  found
}

// The job of trying the change at position `at`. `to_beat` is the best of its kind as it starts.
data Job { at: Int, to_beat: Suggestion? }

// What the change at position `at` does, where it beat what it had to.
data Contender { at: Int, suggestion: Suggestion }

// `leaders` has the best so far of each kind.
type Search { started: Int = 0, leaders: Map<ChangeKind, Contender> = Map() }

fn Search.best_of(self, kind: ChangeKind) -> Suggestion? { @leaders.get(kind)?.suggestion }

fn Search.start(edit self, changes: [Change]) -> Job? {
  change = try changes.get(@started)
  @started += 1
  Job { at: @started - 1, to_beat: @best_of(change.kind()) }
}

fn Search.consider(edit self, take contender: Contender) {
  kind = contender.suggestion.change.kind()
  if @leaders.get(kind) is some(leader) and not contender.beats(leader) { return }
  @leaders[kind] = contender
}

// Jobs end in any order, and a tie goes to the one that started first.
fn Contender.beats(self, other: Contender) -> Bool {
  if @at < other.at {
    not is_more_helpful(other.suggestion, @suggestion)
  } else {
    is_more_helpful(@suggestion, other.suggestion)
  }
}

// Suggestions that tie are shown in this order.
type ChangeKind = flip | add_near_copy | drop

fn Change.kind(self) -> ChangeKind {
  match self {
    :flip(_) => :flip
    :add_near_copy(_) => :add_near_copy
    :drop(_) => :drop
  }
}

fn candidates(game: Game, word: Int) -> List<Change> {
  var changes = List<Change>()
  for picture in 0..game.deck.pictures.size { changes.push(:flip(picture)) }
  for picture in 0..game.deck.pictures.size { changes.push(:add_near_copy(picture)) }
  for question in game.questions {
    if not question.words.has(word) { changes.push(:drop(question.words)) }
  }

  changes.filter(change => change.can_be_drawn(game.deck, word))
}

// A deck's pictures, those that each word describes, and how it differs from the teacher's.
type Layout<n> { all: Mask<n>, words: List<Mask<n>>, difference: Difference<n> }
  // A change is only ever judged on a Layout, so none that's suggested makes look-alikes.
  claim are_all_separated(@all, @all, @words)

// Tests whether words separate each of the suspects from every other picture.
spec fn are_all_separated<n>(suspects: Mask<n>, all: Mask<n>, words: [Mask<n>]) -> Bool {
  every a: Int {
    every b: Int {
      if suspects.has(a) and all.has(b) and a != b { are_separated(words, a, b) }
    }
  }
}

// The word to bring into play, and the deck and each word's verdict before any change.
type Goal<n> { word: Int, deck: Layout<n>, before: List<Verdict>, original: ProofOnly<Deck> }
  claim @deck.all.members() == range_list(0, @original.pictures.size)
  claim @deck.words.size == @original.words.size
  claim every asked, describes in @deck.words {
    every picture: Int { describes.has(picture) == @original.says(asked, picture) }
  }

fn Goal.of<n>(game: Game, before: [Verdict], word: Int) -> Goal<n> {
  claim result.original == game.deck and result.word == word

  words = game.deck.words.map(other => Mask<n>.of(other.describes))
  Goal {
    word,
    deck: Layout { all: Mask.of(game.deck.all_pictures()), words, difference: Difference.empty() },
    before,
    original: proof_only(game.deck),
  }
}

// Leaves out the changes that only repeat an earlier one with a twin in its place. They'd tie with
// it, provided that the twins' nouns have equally many wordings, and neither of them is the word.
fn Goal.without_repeats<n>(self, changes: [Change]) -> List<Change> {
  questions = Questions.new(@deck.all, @deck.words)
  var wordings = List.filled(@deck.all.count(), 0)
  for word in 0..@deck.words.size {
    if @noun_of(word) is some(picture) { wordings[picture] += 1 }
  }

  if @noun_of(@word) is some(picture) { wordings[picture] = 0 }
  var seen = Set<(ChangeKind, Int, Int)>(), kept = List<Change>()
  for change in changes {
    about = match change {
      :flip(picture) | :add_near_copy(picture) => some(picture)
      :drop(words) => @noun_of(words[0])
    }

    if about is some(picture) and wordings[picture] > 0 {
      if not seen.add((change.kind(), questions.noun_number(picture), wordings[picture])) {
        continue
      }
    }

    kept.push(change)
  }

  kept
}

// Returns the picture that a word singles out from the whole deck.
fn Goal.noun_of<n>(self, word: Int) -> Int? {
  var side = smaller_side(@deck.all, @deck.words[word])
  if side.count() == 1 { side.pop_first() } else { none }
}

// Returns what a change does, if it helps the word and is more helpful than `to_beat`.
fn Goal.try_change<n>(
  self,
  edit solver: Solver<n>,
  change: Change,
  to_beat: Suggestion?,
) -> Suggestion? {
  claim if result is some(found) {
    found.change == change and change.keeps_playable(@original, @word)
  }

  deck = try @apply(change)
  solver.with_change(
    Questions.new(deck.all, deck.words),
    deck.difference,
    (edit changed) => @judge(edit changed, change, deck, to_beat),
  )
}

fn Goal.judge<n>(
  self,
  edit solver: Solver<n>,
  change: Change,
  deck: Layout<n>,
  to_beat: Suggestion?,
) -> Suggestion? {
  claim if result is some(found) { found.change == change }

  describes = deck.words[@word]

  // Each count is put off for as long as it can be.
  if to_beat is some(best) and best.harmed.is_empty() and best.asked.verdict() == :needed {
    if tally.falls_short(edit solver, describes, best.asked.least) { return none }
  }

  least = tally.chance(edit solver, describes, :least)
  verdict = if least.numerator > 0 { Verdict.needed } else { Verdict.optional }
  if not verdict.is_above(@before[@word]) { return none }

  var most: Chance? = none, max_harmed = deck.words.size
  if to_beat is some(best) {
    if best.asked.verdict().is_above(verdict) { return none }
    if best.asked.verdict() == verdict {
      if least == best.asked.least { most = tally.chance(edit solver, describes, :most) }
      is_used_more = if most is some(known) {
        known.is_above(best.asked.most)
      } else {
        least.is_above(best.asked.least)
      }

      max_harmed = best.harmed.size - Int(not is_used_more)
    }
  }

  if verdict == :optional and not tally.is_asked(edit solver, describes, :most) { return none }
  harmed = try @harmed(edit solver, deck, max_harmed)
  start = solver.shapes.shape_of(deck.all)
  Suggestion {
    change,
    asked: AskedRange { least, most: most else tally.chance(edit solver, describes, :most) },
    first_player: Chance.of(solver.wins(start, start), deals(start, start)),
    harmed,
  }
}

// Returns the changed deck, unless it has look-alikes or plainly doesn't bring the word into play.
// A dropped word keeps its place and describes nothing, so the others keep their positions.
fn Goal.apply<n>(self, change: Change) -> Layout<n>? {
  claim if result is some(deck) {
    @is_changed_to(change, deck.all, deck.words) and change.keeps_playable(@original, @word)
  }

  // A change that keeps the deck playable is only turned down if it's pointless.
  claim result is not none or not change.keeps_playable(@original, @word) or @is_pointless(change)

  if change is :add_near_copy(_) and @deck.all.count() == max_pictures { return none }
  Draft { all, words, difference } = take @draft(change)
  now = words[@word]
  if not all.is_divided_by(now) { return none }

  // A word that merely turns into another wording of some question doesn't have to be learned.
  if change is :flip(_)
      and (@deck.words.find(now) else @deck.words.find(all.without(now))) is some(other) {
    prove @would_repeat(change, other)
    return none
  }

  proof @playable_if_separated(change, all, words)
  if has_look_alike(difference.touched.among(all), all, words) { return none }
  proof only_touched_matter(@deck, difference.touched, all, words)
  Layout { all, words, difference }
}

// A changed deck that hasn't been checked for look-alikes yet.
data Draft<n> { all: Mask<n>, words: List<Mask<n>>, difference: Difference<n> }

fn Goal.draft<n>(self, change: Change) -> Draft<n> {
  claim @is_changed_to(change, result.all, result.words)
  claim only_affects(result.difference.touched, result.all, @deck.words, result.words)
  claim every picture: Int {
    if result.all.has(picture) {
      @deck.all.has(picture) or result.difference.touched.has(picture)
    }
  }

  proof @deck.all.lists_what_it_has()
  var all = copy @deck.all, words = copy @deck.words, difference = Difference<n>.empty()
  match change {
    :flip(picture) => {
      touched = Mask<n>.only(picture)
      was = @deck.words[@word]
      now = if was.meets(touched) { was.without(touched) } else { was.plus(touched) }
      prove touched.has(picture)
        and every other: Int { now.has(other) == (was.has(other) != (other == picture)) }
      words[@word] = now
      difference = Difference { touched, gained: now, lost: was }
    }
    :add_near_copy(original) => {
      touched = Mask<n>.only(all.count())
      difference.touched = touched
      all = all.plus(touched)
      for index, describes in @deck.words {
        invariant words.size == @deck.words.size and words[index..] == @deck.words[index..]
        invariant every asked in 0..index {
          every picture: Int {
            words[asked].has(picture) == change.says_after(@original, @word, asked, picture)
          }
        }

        if describes.meets(Mask.only(original)) != (index == @word) {
          words[index] = describes.plus(touched)
        }
      }
    }
    :drop(dropped) => {
      var lost = Mask<n>.empty()
      for at, index in dropped {
        invariant words.size == @deck.words.size
        invariant every asked in 0..words.size {
          every picture: Int {
            words[asked].has(picture)
              == (@deck.words[asked].has(picture) and not dropped[..at].has(asked))
          }
        }

        invariant only_affects(lost, all, @deck.words, words)

        lost = lost.plus(smaller_side(all, @deck.words[index]))
        words[index] = Mask.empty()
      }

      difference = Difference { touched: lost, gained: Mask.empty(), lost }
    }
  }

  Draft { all, words, difference }
}

fn has_look_alike<n>(suspects: Mask<n>, all: Mask<n>, words: [Mask<n>]) -> Bool {
  claim result == not are_all_separated(suspects, all, words)

  var rest = copy suspects
  while rest.pop_first() is some(picture) {
    invariant every a: Int {
      if rest.has(a) { suspects.has(a) }
    }

    invariant every a: Int {
      every b: Int {
        if suspects.has(a) and not rest.has(a) and all.has(b) and a != b {
          are_separated(words, a, b)
        }
      }
    }

    alike = pictures_like(picture, all.without(Mask.only(picture)), words)
    if not alike.is_empty() { return true }
  }

  false
}

// Lists the words whose verdict is worse in the changed deck, unless there are more than `limit`.
fn Goal.harmed<n>(self, edit solver: Solver<n>, deck: Layout<n>, limit: Int) -> List<Int>? {
  var harmed = List<Int>()

  // Needed words come first, since they're far more easily harmed.
  for (verdict, extreme) in [(Verdict.needed, Extreme.least), (Verdict.optional, Extreme.most)] {
    var is_asked = List<Bool?>.filled(solver.shapes.questions.count, none)
    for word, describes in deck.words {
      if harmed.size > limit { return none }
      if @before[word] != verdict or word == @word { continue }
      if solver.shapes.questions.number_of(describes) is some(question) {
        if is_asked[question] is none {
          is_asked[question] = tally.is_asked(edit solver, describes, extreme)
        }

        if is_asked[question] == true { continue }
      }

      harmed.push(word)
    }
  }

  if harmed.size > limit { none } else { harmed.sorted() }
}

// First comes the better verdict, then less harm to other words, and then more use of this one.
fn is_more_helpful(a: Suggestion, b: Suggestion) -> Bool {
  if a.asked.verdict() != b.asked.verdict() { return a.asked.verdict().is_above(b.asked.verdict()) }
  if a.harmed.size != b.harmed.size { return a.harmed.size < b.harmed.size }
  if a.asked.least != b.asked.least { return a.asked.least.is_above(b.asked.least) }
  a.asked.most.is_above(b.asked.most)
}
