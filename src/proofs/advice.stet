// Why what the solver finds for shapes is true of the teacher's deck.
part of advice

spec fn stands_for(hand: Hand, deck: Deck, pictures: Pictures) -> Bool {
  hand.plays_like(:real(deck.descriptions(), pictures.members()))
}

proof fn shapes_win_alike(deck: Deck, mover: Pictures, rival: Pictures, a: Hand, b: Hand) {
  require stands_for(a, deck, mover), stands_for(b, deck, rival)
  claim wins(a, b) == deals_won(deck.descriptions(), mover.members(), rival.members())

  words = deck.descriptions()
  alike_against(b, :real(words, rival.members()), :real(words, mover.members()))
  real_wins(words, mover.members(), rival.members())
}

proof fn stand_in_plays_alike<n>(
  game: Game,
  questions: Questions<n>,
  pictures: Pictures,
  set: Mask<n>,
  stand_in: Mask<n>,
) {
  spec hand = Hand.real(questions.words(), stand_in.members())

  require questions.are_those_of_deck(game.deck), game.deck.has_all(pictures)
  require set.members() == pictures.members(),
    hand.plays_like(:real(questions.words(), set.members()))
  require every picture: Int {
    if stand_in.has(picture) { set.has(picture) or questions.with_nouns.has(picture) }
  }

  claim is_playable(hand) and stands_for(hand, game.deck, pictures)

  (all, words) = (questions.all.members(), game.deck.descriptions())
  set.lists_what_it_has()
  prove every picture in stand_in.members() { 0 <= picture < game.deck.pictures.size }
  is_part_of_deck(set.members(), game.deck.pictures.size)
  merged_words_play_alike(all, questions.words(), words, set.members())
  merged_words_separate(game, questions.words(), stand_in.members())
  real_is_playable(questions.words(), stand_in.members())
}

proof fn is_part_of_deck(left: [Int], size: Int) {
  require size >= 0, is_ascending(left), every picture in left { 0 <= picture < size }
  claim is_part_of(left, range_list(0, size))

  prove every picture in left { range_list(0, size)[picture] == picture }
}

proof fn merged_words_separate(game: Game, merged: [List<Int>], left: [Int]) {
  spec all = range_list(0, game.deck.pictures.size)

  require can_ask_all(all, merged, game.deck.descriptions()), is_part_of(left, all)

  claim has_no_look_alikes(merged, left)

  prove every a in left {
    every b in left {
      if a != b {
        any word in merged { word.has(a) != word.has(b) }
      }
    }
  } by {
    at = game.deck.words.find_where(word => word.describes.has(a) != word.describes.has(b))
      else never
    has_its_members(game.deck.words[at].describes)
    word = game.deck.descriptions()[at]
    prove left_after(all, word, word.has(a)).has(a) and left_after(all, word, word.has(b)).has(b)
    prove divides(word, all)
  }
}

// These are right, and cover each question that falls to this core.
spec fn is_share(
  ratings: [Rating],
  core: Int,
  cores: Int,
  game: Game,
  mine: Pictures,
  theirs: Pictures,
) -> Bool {
  opaque

  cores > 0
    and (every rating in ratings { rating.is_right(game, mine, theirs) })
    and every question in 0..game.questions.size {
      question % cores != core or covers(ratings, game, question, mine)
    }
}

proof fn shares_add_up<n>(raters: [Rater<n>], game: Game, mine: Pictures, theirs: Pictures) {
  spec ratings = raters.flat_map(rater => rater.ratings)

  require raters.size > 0,
    every core, rater in raters {
      is_share(rater.ratings, core, raters.size, game, mine, theirs)
    }

  claim every rating in ratings { rating.is_right(game, mine, theirs) }
  claim every question in 0..game.questions.size { covers(ratings, game, question, mine) }

  prove every question in 0..game.questions.size { covers(ratings, game, question, mine) } by {
    share = raters[question % raters.size].ratings
    prove covers(share, game, question, mine)
  }
}

// Returns the question that a word asks, which wins as many deals.
spec fn question_for(game: Game, at: Int, mine: Pictures, theirs: Pictures) -> Int {
  opaque
  spec words = game.deck.descriptions()

  require 0 <= at < words.size, game.deck.has_all(mine), divides(words[at], mine.members())

  claim 0 <= result < game.questions.size
  claim divides(game.questions[result].describes.members(), mine.members())
  claim deals_won_by(
    game.questions[result].describes.members(),
    words,
    mine.members(),
    theirs.members(),
  ) == deals_won_by(words[at], words, mine.members(), theirs.members())

  word = game.deck.words[at].describes
  proof has_its_members(word)
  (yes, no) = (
    left_after(mine.members(), word.members(), true)[0],
    left_after(mine.members(), word.members(), false)[0],
  )
  prove mine.members().has(yes) and mine.members().has(no) and word.has(yes) and not word.has(no)
  prove divides_deck(game.deck, word)
  question = game.questions.find_where(question => question.words.has(at)) else never
  proof leave_the_same(game.deck, word, game.questions[question].describes, mine)
  question
}

proof fn leave_the_same(deck: Deck, a: Pictures, b: Pictures, mine: Pictures) {
  spec left = mine.members()
  spec is_synonym = a.has(0) == b.has(0)

  require divide_alike(deck, a, b), deck.has_all(mine)

  claim left_after(left, a.members(), true) == left_after(left, b.members(), is_synonym)
  claim left_after(left, a.members(), false) == left_after(left, b.members(), not is_synonym)

  has_its_members(a)
  has_its_members(b)

  same_pictures(left_after(left, a.members(), true), left_after(left, b.members(), is_synonym))
  same_pictures(left_after(left, a.members(), false), left_after(left, b.members(), not is_synonym))
}

proof fn is_a_word(game: Game, question: Int) {
  require 0 <= question < game.questions.size
  claim game.deck.descriptions().has(game.questions[question].describes.members())

  Question { words, describes } = game.questions[question]
  word = game.deck.words[words[0]].describes
  has_its_members(word)
  has_its_members(describes)
  same_pictures(word.members(), describes.members())
}

proof fn the_most_is_won(words: [List<Int>], mine: [Int], theirs: [Int], best: [Int]) {
  require words.has(best), divides(best, mine), theirs.size >= 2

  spec won = deals_won_by(best, words, mine, theirs)

  require every word in words {
    if divides(word, mine) { deals_won_by(word, words, mine, theirs) <= won }
  }

  claim won == deals_won(words, mine, theirs)

  real_wins(words, theirs, left_after(mine, best, true))
  at = words.find(best) else never
  prove every tried in 0..words.size + 1 { most_won(words, mine, theirs, tried) <= won }
  prove every tried in at + 1..words.size + 1 { most_won(words, mine, theirs, tried) >= won }
}
