// A game's questions, arranged for the solver.
//
// A *noun* is a question that singles out one picture of the whole deck. If two pictures each have
// a noun, and no other question separates them, then they're *twins*: swapping them just swaps
// their nouns. So a set plays the same whichever twins it has, and of their nouns it's enough to
// try the last one's.
part proofs/questions

import ./deck { Deck }
import ./facts/hand { Hand, alike_in_turn, is_like_split }
import ./facts/limbs { lowest_bit }
import ./facts/real_hands { can_be_among, only_one, rest_of }
import ./facts/same_questions { agree, are_twins, can_ask_all, twins_trade_places }
import ./game { Game }
import ./mask { Mask }
import ./pictures { has_bit }
import ./race { divides, is_ascending, left_after }

// `first` is the first of a picture's twins, which may be itself. `later` has those that follow it.
data Twins<n> { first: Int, later: Mask<n>, number: Int }

// The questions are numbered with the shared ones first, and twins' nouns have one number between
// them. `count` is how many numbers there are. `twins` is by picture, up to the last with a noun.
pub type Questions<n> {
  pub readonly all: Mask<n>,
  pub readonly shared: List<Mask<n>>,
  pub readonly with_nouns: Mask<n>,
  pub readonly count: Int,
  twins: List<Twins<n>>,
}
  claim every picture, twins in @twins { twins.are_of(picture, @shared, @with_nouns) }
  claim every picture: Int {
    if @with_nouns.has(picture) { is_listed(@twins, picture) }
  }

// These are the questions in the form that src/race.stet takes, with each twin's noun.
pub spec fn Questions.words<n>(self) -> [List<Int>] { words_of(@shared, @with_nouns) }

// The solver has just the questions that these words ask.
pub spec fn Questions.are_those_of<n>(self, words: [List<Int>]) -> Bool {
  can_ask_all(@all.members(), @words(), words) and can_ask_all(@all.members(), words, @words())
}

pub spec fn Questions.are_those_of_deck<n>(self, deck: Deck) -> Bool {
  @all.members() == range_list(0, deck.pictures.size)
    and @are_those_of(deck.descriptions())
    and every picture: Int {
      if @with_nouns.has(picture) { picture < deck.pictures.size }
    }
}

pub spec fn descriptions<n>(words: [Mask<n>]) -> [List<Int>] { words.map(word => word.members()) }

pub fn Questions.of<n>(game: Game) -> Questions<n> {
  claim result.are_those_of_deck(game.deck)

  words = game.deck.words.map(word => Mask<n>.of(word.describes))
  prove descriptions(words) == game.deck.descriptions()
  Questions.new(Mask<n>.of(game.deck.all_pictures()), words)
}

// Each word is the pictures that it describes. No two pictures have the same words.
pub fn Questions.new<n>(all: Mask<n>, words: [Mask<n>]) -> Questions<n> {
  claim result.all == all and result.are_those_of(descriptions(words))
  claim every picture: Int {
    if result.with_nouns.has(picture) {
      all.has(picture) or any word in words { word.has(picture) }
    }
  }

  var shared = List<Mask<n>>(), with_nouns = Mask<n>.empty()
  for at, word in words {
    invariant are_asked(all, words[..at], shared, with_nouns)

    side = smaller_side(all, word)
    proof {
      few_on_one_side(all.members(), word.members(), side.members())
      side.lists_what_it_has()
    }

    if side.count() == 1 {
      spec picture = side.members()[0]
      prove agree(all.members(), word.members(), [picture])
      with_nouns = with_nouns.plus(side)
    }

    if side.count() > 1 { _ = shared.push_unique(side) }
  }

  proof are_the_same_questions(all, words, shared, with_nouns)
  (twins, count) = find_twins(shared, with_nouns)
  Questions { all, shared, with_nouns, count, twins }
}

// Returns each picture's twins, and how many question numbers there are in all.
fn find_twins<n>(shared: [Mask<n>], with_nouns: Mask<n>) -> (List<Twins<n>>, Int) {
  claim every picture, twins in result.0 { twins.are_of(picture, shared, with_nouns) }
  claim every picture: Int {
    if with_nouns.has(picture) { is_listed(result.0, picture) }
  }

  var last = copy with_nouns
  blank = Twins { first: 0, later: Mask<n>.empty(), number: 0 }
  var twins = List.filled(if last.pop_last() is some(picture) { picture + 1 } else { 0 }, blank)
  var count = shared.size, rest = copy with_nouns
  while rest.pop_first() is some(first) {
    invariant every picture: Int {
      if rest.has(picture) { with_nouns.has(picture) }
    }

    invariant every picture, found in twins { found.are_of(picture, shared, with_nouns) }
    invariant every picture: Int {
      if with_nouns.has(picture) and not rest.has(picture) {
        is_listed(twins, picture) and not rest.has(twins[picture].first)
      }
    }

    var later = pictures_like(first, rest, shared)
    spec group = later

    rest = rest.without(later)
    twins[first] = Twins { first, later, number: count }
    spec before = twins
    while later.pop_first() is some(twin) {
      invariant every picture: Int {
        if later.has(picture) { group.has(picture) }
      }

      invariant every picture, found in twins { group.has(picture) or found == before[picture] }
      invariant every picture: Int {
        if group.has(picture) {
          later.has(picture) or (picture < twins.size and twins[picture].first == first)
        }
      }

      prove every other: Int {
        if later.has(other) { are_alike(shared, with_nouns, twin, other) }
      } by {
        alike_to_a_third(shared, with_nouns, first, twin, other)
      }

      twins[twin] = Twins { first, later, number: count }
    }

    count += 1
  }

  (twins, count)
}

// Returns the number of the question that a word asks, or none if it divides nothing.
pub fn Questions.number_of<n>(self, word: Mask<n>) -> Int? {
  var side = smaller_side(@all, word)
  if side.count() > 1 { @shared.find(side) } else { @noun_number(try side.pop_first()) }
}

// Returns the pictures that a word divides off. For a noun, that's the first of its picture's
// twins.
pub fn Questions.side_of<n>(self, word: Mask<n>) -> Mask<n> { @stand_in(smaller_side(@all, word)) }

// Counts the questions that divide a set as `side` does, given that `side` divides it.
pub inline fn Questions.count_alike<n>(self, set: Mask<n>, side: Mask<n>) -> Int {
  (yes, no) = (set.among(side), set.without(side))
  var alike = Int(yes.count() == 1 and yes.meets(@with_nouns))
    + Int(no.count() == 1 and no.meets(@with_nouns))
  for other in @shared {
    alike += Int(set.among(other) == yes) + Int(set.among(other) == no)
  }

  alike
}

// Looks through the shared questions 64 at a time, since a branch on each would often be guessed
// wrong. `matches` has a bit for each question still to come of the block that ends at `end`.
pub type Scan { end: Int, matches: u64 }

pub spec fn Scan.has_to_come(self, question: Int) -> Bool {
  opaque

  question >= @end or (question >= @end - 64 and has_bit(@matches, question - @end + 64))
}

// Each match that it has found is a real one.
pub spec fn Scan.is_of<n>(self, questions: Questions<n>, left: [Int], size: Int) -> Bool {
  opaque

  @end >= 0 and every bit in 0..64 {
    if has_bit(@matches, bit) { questions.splits_off(left, @end - 64 + bit, size) }
  }
}

pub spec fn Questions.splits_off<n>(self, left: [Int], question: Int, size: Int) -> Bool {
  opaque

  0 <= question < @shared.size
    and (left_after(left, @shared[question].members(), true).size == size
      or left_after(left, @shared[question].members(), true).size == left.size - size)
}

pub inline fn Scan.new() -> Scan {
  claim result.is_new()

  Scan { end: 0, matches: 0 }
}

pub spec fn Scan.is_new(self) -> Bool { @end == 0 and @matches == 0 }

pub inline fn Scan.ended() -> Scan { Scan { end: Int.max_value(), matches: 0 } }

// Returns the next shared question that splits `size` pictures off a set.
pub inline fn Questions.next_match<n>(self, set: Mask<n>, size: Int, edit scan: Scan) -> Int? {
  spec left = set.members()
  claim if (old scan).is_of(self, left, size) { scan.is_of(self, left, size) }
  claim if (old scan).is_of(self, left, size) and result is some(question) {
    @splits_off(left, question, size)
  }

  // None is passed over.
  claim every question: Int {
    if (old scan).has_to_come(question) and @splits_off(left, question, size) {
      result is some(found) and (found == question or scan.has_to_come(question))
    }
  }

  while scan.matches == 0 {
    invariant every question: Int {
      if (old scan).has_to_come(question) and @splits_off(left, question, size) {
        scan.has_to_come(question)
      }
    }

    if scan.end >= @shared.size { return none }
    scan = Scan { end: scan.end + 64, matches: @matches_from(scan.end, set, size) }
  }

  proof lowest_bit(scan.matches)
  question = scan.end - 64 + scan.matches.trailing_zeros()
  scan.matches &= scan.matches - 1
  question
}

inline fn Questions.matches_from<n>(self, start: Int, set: Mask<n>, size: Int) -> u64 {
  claim every bit in 0..64 {
    has_bit(result, bit) == @splits_off(set.members(), start + bit, size)
  }

  (block, rest) = (@shared[start..min(start + 64, @shared.size)], set.count() - size)
  var matches = u64(0)
  for at, side in reverse block {
    invariant every bit in 0..64 {
      has_bit(matches, bit)
        == (at + bit < block.size and @splits_off(set.members(), start + at + bit, size))
    }

    count = set.among(side).count()
    matches = with_bit_pushed(matches, (count == size) | (count == rest))
  }

  matches
}

inline fn with_bit_pushed(bits: u64, is_set: Bool) -> u64 {
  claim every bit in 0..64 {
    has_bit(result, bit) == if bit == 0 { is_set } else { has_bit(bits, bit - 1) }
  }

  (bits <<% 1) | u64(is_set)
}

pub inline fn Questions.noun_number<n>(self, picture: Int) -> Int { @twins[picture].number }

// Counts the questions with this number that can be asked of a set, given one that divides off
// `side`. Only twins' nouns are more than one.
pub fn Questions.count_with_number<n>(self, number: Int, side: Mask<n>, set: Mask<n>) -> Int {
  if number < @shared.size { return 1 }
  var single = copy side
  first = @twins[single.pop_first() else panic("a noun has a picture")].first
  set.among(@twins[first].later.plus(Mask.only(first))).count()
}

pub inline fn Questions.has_earlier_twin<n>(self, picture: Int) -> Bool {
  @twins[picture].first != picture
}

pub inline fn Questions.has_later_twin<n>(self, picture: Int, set: Mask<n>) -> Bool {
  claim if result {
    any twin: Int {
      set.has(twin) and picture < twin and @are_twins(picture, twin)
    }
  }

  @twins.get(picture) is some(twins) and twins.later.meets(set)
}

// Returns the set that stands for all those that play like this one, which has the first of each
// picture's twins. Trying only the last twin's noun leads from one of these to others.
pub fn Questions.stand_in<n>(self, set: Mask<n>) -> Mask<n> {
  claim Hand.real(@words(), result.members()).plays_like(:real(@words(), set.members()))
  claim every picture: Int {
    if result.has(picture) { set.has(picture) or @with_nouns.has(picture) }
  }

  var stand_in = set.without(@with_nouns), rest = set.among(@with_nouns)

  // Each pass swaps one picture of this set, which has the pictures of both masks.
  spec var both = set
  while rest.pop_first() is some(picture) {
    invariant every other: Int { both.has(other) == (stand_in.has(other) or rest.has(other)) }

    invariant every other: Int {
      if rest.has(other) { @with_nouns.has(other) }
    }

    invariant every other: Int {
      every done: Int {
        if rest.has(other) and stand_in.has(done) and @with_nouns.has(done) { done < other }
      }
    }

    first = @twins[picture].first
    var unused = Mask<n>.only(first).plus(@twins[first].later).without(stand_in)
    prove unused.has(picture)
    twin = unused.pop_first() else panic("there are enough twins")
    prove @are_twins(picture, twin) by {
      alike_to_a_third(@shared, @with_nouns, first, picture, twin)
    }

    stand_in = stand_in.plus(Mask.only(twin))
    spec swapped = stand_in.plus(rest)
    proof {
      @trade_places(both, swapped, picture, twin)
      alike_in_turn(
        :real(@words(), both.members()),
        :real(@words(), swapped.members()),
        :real(@words(), set.members()),
      )
    }

    spec both = swapped
  }

  proof both.has_the_same_as(stand_in)
  stand_in
}

// Returns the pictures of a set that none of these words separates from this picture.
pub fn pictures_like<n>(picture: Int, set: Mask<n>, words: [Mask<n>]) -> Mask<n> {
  claim every other: Int {
    result.has(other) == (set.has(other) and not are_separated(words, picture, other))
  }

  var alike = copy set
  for word in words {
    alike = if word.meets(Mask.only(picture)) { alike.among(word) } else { alike.without(word) }
  }

  alike
}

pub spec fn are_separated<n>(words: [Mask<n>], a: Int, b: Int) -> Bool {
  any at in 0..words.size { words[at].has(a) != words[at].has(b) }
}

// Opposite words have the same smaller side. Of two halves, it's the one with the first picture.
pub fn smaller_side<n>(all: Mask<n>, word: Mask<n>) -> Mask<n> {
  claim agree(all.members(), word.members(), result.members())
  claim result == word or every picture: Int {
    result.has(picture) == (all.has(picture) and not word.has(picture))
  }

  rest = all.without(word)
  is_smaller =
    word.count() < rest.count() or (word.count() == rest.count() and word.meets(Mask.only(0)))
  if is_smaller { word } else { rest }
}
