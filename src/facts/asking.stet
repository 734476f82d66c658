// In how many deals best play asks a question, and what that comes to at the end of a game.
import ../race { divides, is_ascending, left_after }
import ./hand {
  Hand, a_word_splits, alike_against, best_split, either_order, is_playable, no_split_wins_more,
  parts_are_playable, some_split, wins, wins_after, word_for,
}
import ./small_hands { against_two, few_are_ideal, two_or_three_to_move }

// Both players break their ties to bring about that `words[question]` is asked if `is_wanted`, and
// to avoid that otherwise. No two of the words are the same question.
pub spec data Aim { words: List<List<Int>>, question: Int, is_wanted: Bool }

// The player who may ask it has the pictures `mine`.
pub spec data State { is_my_turn: Bool, mine: List<Int>, rival: Hand }

pub inline spec fn Aim.hand(self, mine: [Int]) -> Hand { :real(@words, mine) }

pub inline spec fn Aim.mover(self, state: State) -> Hand {
  if state.is_my_turn { @hand(state.mine) } else { state.rival }
}

pub inline spec fn Aim.waiter(self, state: State) -> Hand {
  if state.is_my_turn { state.rival } else { @hand(state.mine) }
}

// Counts the deals in which the player goes on to ask it.
pub spec fn Aim.asked(self, state: State) -> Int {
  opaque

  decreases (state.mine.size + state.rival.size(), @mover(state).answers().size + 2)
  claim if state.mine.size <= 1 or state.rival.size() <= 1 { result == 0 }

  if state.mine.size <= 1 or state.rival.size() <= 1 { return 0 }
  @furthest(state, @mover(state).answers().size) else 0
}

// Returns the least or the most that any of the mover's first choices leads to, of the best ones.
spec fn Aim.furthest(self, state: State, tried: Int) -> Int? {
  require 0 <= tried <= @mover(state).answers().size
  decreases (state.mine.size + state.rival.size(), tried + 1)

  if tried == 0 { return none }
  earlier = @furthest(state, tried - 1)
  if not @is_best(state, tried - 1) { return earlier }
  count = @asked_after(state, tried - 1)
  if earlier is some(other) and not @prefers(count, other) { other } else { count }
}

pub inline spec fn Aim.prefers(self, a: Int, b: Int) -> Bool {
  if @is_wanted { a >= b } else { a <= b }
}

pub spec fn Aim.is_best(self, state: State, choice: Int) -> Bool {
  @mover(state).answers().get(choice) is some((a, b))
    and @mover(state).splits_into(a, b)
    and wins_after(a, b, @waiter(state)) == wins(@mover(state), @waiter(state))
}

pub spec fn Aim.asked_after(self, state: State, choice: Int) -> Int {
  require @is_best(state, choice)
  decreases (state.mine.size + state.rival.size(), 0)

  State { is_my_turn, mine, rival } = state
  if not is_my_turn {
    (a, b) = rival.answers()[choice]
    return @asked(my_turn(mine, a)) + @asked(my_turn(mine, b))
  }

  if choice == @question { return mine.size * rival.size() }
  @asked(rivals_turn(left_after(mine, @words[choice], true), rival))
    + @asked(rivals_turn(left_after(mine, @words[choice], false), rival))
}

pub inline spec fn my_turn(mine: [Int], rival: Hand) -> State {
  State { is_my_turn: true, mine, rival }
}

pub inline spec fn rivals_turn(mine: [Int], rival: Hand) -> State {
  State { is_my_turn: false, mine, rival }
}

pub spec fn Aim.is_going_on(self, state: State) -> Bool {
  is_ascending(state.mine)
    and 0 <= @question < @words.size
    and is_playable(@hand(state.mine))
    and is_playable(state.rival)
    and state.mine.size >= 2
    and state.rival.size() >= 2
}

// Returns the best choice that the mover makes, given the aim.
spec fn Aim.chosen(self, state: State) -> Int {
  opaque

  require @is_going_on(state)
  claim @is_best(state, result) and @asked_after(state, result) == @asked(state)

  (mover, waiter) = (@mover(state), @waiter(state))
  (a, b) = best_split(mover, waiter) else some_split(mover)
  choice = mover.answers().find((a, b)) else mover.answers().find((b, a)) else 0
  proof {
    no_split_wins_more(mover, a, b, waiter)
    either_order(mover, a, b)
    @is_beaten(state, choice, mover.answers().size)
  }

  @chosen_among(state, mover.answers().size)
}

spec fn Aim.chosen_among(self, state: State, tried: Int) -> Int {
  require 0 <= tried <= @mover(state).answers().size, @furthest(state, tried) is not none
  claim @is_best(state, result) and @furthest(state, tried) == @asked_after(state, result)

  if @furthest(state, tried - 1) == @furthest(state, tried) {
    @chosen_among(state, tried - 1)
  } else {
    tried - 1
  }
}

proof fn Aim.is_beaten(self, state: State, choice: Int, tried: Int) {
  require @is_best(state, choice), choice < tried <= @mover(state).answers().size
  claim @furthest(state, tried) is some(count) and @prefers(count, @asked_after(state, choice))

  if choice < tried - 1 { @is_beaten(state, choice, tried - 1) }
}

proof fn Aim.does_as_well_as(self, state: State, choice: Int) {
  require @is_going_on(state), @is_best(state, choice)
  claim @prefers(@asked(state), @asked_after(state, choice))

  @is_beaten(state, choice, @mover(state).answers().size)
}

// Tests whether a word other than the question separates two pictures.
pub spec fn Aim.can_do_without(self, a: Int, b: Int) -> Bool {
  any other in 0..@words.size {
    other != @question and @words[other].has(a) != @words[other].has(b)
  }
}

// With two or three pictures, a question that's wanted can be asked if it divides them. One that
// isn't has to be asked only if it's all that separates two of them.
pub spec fn Aim.comes_up(self, mine: [Int]) -> Bool {
  opaque

  require 0 <= @question < @words.size

  if @is_wanted { return divides(@words[@question], mine) }
  any a in mine {
    any b in mine { a != b and not @can_do_without(a, b) }
  }
}

// Every question that divides two or three pictures is a best one.
proof fn Aim.any_is_best(self, mine: [Int], rival: Hand, choice: Int) {
  require @is_going_on(my_turn(mine, rival)), mine.size <= 3, 0 <= choice < @words.size
  claim @is_best(my_turn(mine, rival), choice) == divides(@words[choice], mine)

  (yes, no) =
    (@hand(left_after(mine, @words[choice], true)), @hand(left_after(mine, @words[choice], false)))
  a_word_splits(@words, mine, @words[choice], true)
  parts_are_playable(@hand(mine), yes, no)
  as_ideal(@hand(mine), rival)
  as_ideal(yes, rival)
  as_ideal(no, rival)
  two_or_three_to_move(rival)
}

proof fn as_ideal(hand: Hand, other: Hand) {
  claim if is_playable(hand) and hand.size() <= 3 {
    wins(hand, other) == wins(:ideal(hand.size()), other)
      and wins(other, hand) == wins(other, :ideal(hand.size()))
  }

  few_are_ideal(hand)
  alike_against(hand, :ideal(hand.size()), other)
}

proof fn divides_a_pair(word: [Int], pair: [Int]) {
  require pair.size == 2
  claim divides(word, pair) == (word.has(pair[0]) != word.has(pair[1]))
}

pub proof fn Aim.two_to_move(self, mine: [Int], rival: Hand) {
  require @is_going_on(my_turn(mine, rival)), mine.size == 2
  claim @asked(my_turn(mine, rival)) == if @comes_up(mine) { 2 * rival.size() } else { 0 }

  state = my_turn(mine, rival)
  choice = @chosen(state)
  @any_is_best(mine, rival, choice)
  prove @asked(state) == if choice == @question { 2 * rival.size() } else { 0 }
  if @is_wanted {
    if divides(@words[@question], mine) { @does_as_well_as(state, @question) }
    return
  }

  if @can_do_without(mine[0], mine[1]) {
    other = range_list(0, @words.size).first_where(
      other => other != @question and @words[other].has(mine[0]) != @words[other].has(mine[1])
    ) else never
    divides_a_pair(@words[other], mine)
    @does_as_well_as(state, other)
  }
}

pub proof fn Aim.two_waiting(self, mine: [Int], rival: Hand) {
  require @is_going_on(rivals_turn(mine, rival)), mine.size == 2
  claim @asked(rivals_turn(mine, rival))
    == if @comes_up(mine) { 2 * rival.size() - wins(rival, :ideal(2)) } else { 0 }

  (a, b) = rival.answers()[@chosen(rivals_turn(mine, rival))]
  as_ideal(@hand(mine), rival)
  as_ideal(@hand(mine), a)
  as_ideal(@hand(mine), b)
  two_or_three_to_move(a)
  two_or_three_to_move(b)
  if a.size() > 1 { @two_to_move(mine, a) }
  if b.size() > 1 { @two_to_move(mine, b) }
}

// Returns the two of three pictures that a word leaves together.
spec fn pair_left(mine: [Int], word: [Int]) -> [Int] {
  left_after(mine, word, left_after(mine, word, true).size == 2)
}

proof fn Aim.after_another(self, mine: [Int], rival: Hand, other: Int) {
  require @is_going_on(my_turn(mine, rival)),
    mine.size == 3,
    other != @question,
    @is_best(my_turn(mine, rival), other)

  spec pair = pair_left(mine, @words[other])
  claim pair.size == 2 and is_playable(@hand(pair))
  claim @asked_after(my_turn(mine, rival), other)
    == if @comes_up(pair) { 2 * rival.size() - wins(rival, :ideal(2)) } else { 0 }

  parts_are_playable(
    @hand(mine),
    @hand(left_after(mine, @words[other], true)),
    @hand(left_after(mine, @words[other], false)),
  )
  @two_waiting(pair, rival)
}

// Returns a word that separates two pictures of a playable set.
spec fn Aim.word_between(self, mine: [Int], pair: [Int]) -> Int {
  opaque

  require is_playable(@hand(pair)), pair.size == 2, every picture in pair { mine.has(picture) }
  claim 0 <= result < @words.size
    and divides(@words[result], pair)
    and divides(@words[result], mine)

  (a, b) = some_split(@hand(pair))
  word = word_for(@words, pair, a, b).0
  prove left_after(mine, @words[word], true).has(left_after(pair, @words[word], true)[0])
  prove left_after(mine, @words[word], false).has(left_after(pair, @words[word], false)[0])
  word
}

// Returns a word other than the question that divides three pictures.
spec fn Aim.another(self, mine: [Int]) -> Int {
  opaque

  require is_playable(@hand(mine)), mine.size == 3
  claim 0 <= result < @words.size and result != @question and divides(@words[result], mine)

  (one, two) = some_split(@hand(mine))
  (word, answer) = word_for(@words, mine, one, two)
  if word != @question { return word }
  pair = left_after(mine, @words[word], not answer)
  proof divides_a_pair(@words[word], pair)
  prove @words[word].has(pair[0]) == @words[word].has(pair[1])
  @word_between(mine, pair)
}

// A word that doesn't separate two of three pictures leaves just those.
proof fn Aim.still_comes_up(self, mine: [Int], other: Int) {
  require 0 <= @question < @words.size, 0 <= other < @words.size, other != @question
  require mine.size == 3, divides(@words[other], mine)

  spec pair = pair_left(mine, @words[other])
  claim if not @is_wanted { @comes_up(pair) == @comes_up(mine) }
  claim if @is_wanted and @comes_up(pair) { @comes_up(mine) }

  if divides(@words[@question], pair) {
    prove left_after(mine, @words[@question], true)
      .has(left_after(pair, @words[@question], true)[0])
    prove left_after(mine, @words[@question], false)
      .has(left_after(pair, @words[@question], false)[0])
  }
}

pub proof fn Aim.three_to_move(self, mine: [Int], rival: Hand) {
  require @is_going_on(my_turn(mine, rival)), mine.size == 3
  claim @asked(my_turn(mine, rival))
    == if not @comes_up(mine) {
      0
    } else if @is_wanted {
      3 * rival.size()
    } else {
      2 * rival.size() - wins(rival, :ideal(2))
    }

  state = my_turn(mine, rival)
  (choice, other) = (@chosen(state), @another(mine))
  @any_is_best(mine, rival, choice)
  @after_another(mine, rival, other)
  if choice != @question {
    @after_another(mine, rival, choice)
    @still_comes_up(mine, choice)
  }

  if divides(@words[@question], mine) { @does_as_well_as(state, @question) }
}

pub proof fn Aim.three_waiting(self, mine: [Int], rival: Hand) {
  spec lost = wins(rival, :ideal(3))

  require @is_going_on(rivals_turn(mine, rival)), mine.size == 3

  claim @asked(rivals_turn(mine, rival))
    == if not @comes_up(mine) or rival.size() == 2 {
      0
    } else if @is_wanted {
      3 * (rival.size() - lost % 2)
    } else {
      2 * rival.size() - lost + lost % 2
    }

  (a, b) = rival.answers()[@chosen(rivals_turn(mine, rival))]
  as_ideal(@hand(mine), rival)
  @three_against_part(mine, a)
  @three_against_part(mine, b)
  prove lost == 3 * rival.size() - wins(@hand(mine), a) - wins(@hand(mine), b)
}

proof fn Aim.three_against_part(self, mine: [Int], part: Hand) {
  spec lost = wins(part, :ideal(2))

  require is_ascending(mine),
    0 <= @question < @words.size,
    is_playable(@hand(mine)),
    mine.size == 3,
    is_playable(part)

  claim if part.size() > 1 {
    (lost == 0 or lost == 2 or lost == 4)
      and wins(@hand(mine), part) == 3 * part.size() - lost
      and @asked(my_turn(mine, part))
        == if not @comes_up(mine) {
          0
        } else if @is_wanted {
          3 * part.size()
        } else {
          2 * part.size() - lost
        }
  }

  if part.size() <= 1 { return }
  @three_to_move(mine, part)
  as_ideal(@hand(mine), part)
  as_ideal(part, :ideal(2))
  two_or_three_to_move(part)
  against_two(part)
}

// A rival with two pictures leaves the player just this question, so it's asked if it's a best one.
// With no way to single out a picture, any is as good as another.
pub proof fn Aim.last_question(self, mine: [Int], rival: Hand) {
  require @is_going_on(my_turn(mine, rival)), @is_wanted, mine.size > 3, rival.size() == 2

  spec (yes, no) =
    (left_after(mine, @words[@question], true), left_after(mine, @words[@question], false))

  require divides(@words[@question], mine)

  claim @asked(my_turn(mine, rival))
    == if wins(@hand(mine), :ideal(2)) == 0 or min(yes.size, no.size) == 1 {
      2 * mine.size
    } else {
      0
    }

  state = my_turn(mine, rival)
  choice = @chosen(state)
  (left, right) = (left_after(mine, @words[choice], true), left_after(mine, @words[choice], false))
  parts_are_playable(@hand(mine), @hand(left), @hand(right))
  @rival_wins_next(left, rival)
  prove @asked(state) == if choice == @question { 2 * mine.size } else { 0 }

  against_two(@hand(mine))
  as_ideal(rival, @hand(mine))
  as_ideal(rival, @hand(yes))
  as_ideal(rival, @hand(no))
  two_or_three_to_move(@hand(yes))
  prove @hand(mine).answers()[@question] == (@hand(yes), @hand(no))
  prove wins_after(@hand(yes), @hand(no), rival) == 2 * Int(min(yes.size, no.size) == 1)

  prove @is_best(state, @question)
    == (wins(@hand(mine), :ideal(2)) == 0 or min(yes.size, no.size) == 1)
  if @is_best(state, @question) { @does_as_well_as(state, @question) }
}

pub proof fn Aim.rival_wins_next(self, mine: [Int], rival: Hand) {
  require is_ascending(mine), 0 <= @question < @words.size, is_playable(@hand(mine))
  require is_playable(rival), rival.size() == 2
  claim @asked(rivals_turn(mine, rival)) == 0

  if mine.size > 1 {
    prove @asked_after(rivals_turn(mine, rival), @chosen(rivals_turn(mine, rival))) == 0
  }
}

// A rival with three pictures wins at once, or is left with two.
pub proof fn Aim.last_but_one(self, mine: [Int], rival: Hand) {
  require @is_going_on(rivals_turn(mine, rival)), @is_wanted, mine.size > 3, rival.size() == 3

  spec (yes, no) =
    (left_after(mine, @words[@question], true), left_after(mine, @words[@question], false))

  require divides(@words[@question], mine)

  claim @asked(rivals_turn(mine, rival))
    == if wins(@hand(mine), :ideal(2)) == 0 or min(yes.size, no.size) == 1 {
      2 * mine.size
    } else {
      0
    }

  (a, b) = rival.answers()[@chosen(rivals_turn(mine, rival))]
  if a.size() == 2 { @last_question(mine, a) } else { @last_question(mine, b) }
}
