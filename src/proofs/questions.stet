// Why the solver's questions are the deck's, and why its twins can trade places.
part of questions

spec fn words_of<n>(shared: [Mask<n>], with_nouns: Mask<n>) -> [List<Int>] {
  opaque

  claim every side in shared { result.has(side.members()) }
  claim every picture: Int {
    if with_nouns.has(picture) { result.has([picture]) }
  }

  claim every word in result {
    (word.size == 1 and with_nouns.has(word[0])) or any side in shared { word == side.members() }
  }

  proof with_nouns.lists_what_it_has()

  descriptions(shared) + with_nouns.members().map(picture => [picture].list())
}

// Each word that divides the deck agrees with a shared question or a noun.
spec fn are_asked<n>(
  all: Mask<n>,
  words: [Mask<n>],
  shared: [Mask<n>],
  with_nouns: Mask<n>,
) -> Bool {
  every word in words {
    not divides(word.members(), all.members())
      or (any side in shared { agree(all.members(), word.members(), side.members()) })
      or any picture: Int {
        with_nouns.has(picture) and agree(all.members(), word.members(), [picture])
      }
  }
}

// Each shared question and each noun agrees with some word.
spec fn are_from<n>(
  all: Mask<n>,
  words: [Mask<n>],
  shared: [Mask<n>],
  with_nouns: Mask<n>,
) -> Bool {
  (every side in shared {
    any word in words { agree(all.members(), word.members(), side.members()) }
  })
    and every picture: Int {
      not with_nouns.has(picture)
        or any word in words { agree(all.members(), word.members(), [picture]) }
    }
}

proof fn few_on_one_side(all: [Int], word: [Int], side: [Int]) {
  require agree(all, word, side)
  claim if side.size == 0 { not divides(word, all) }
  claim if side.size == 1 { side == [side[0]] }
}

proof fn are_the_same_questions<n>(
  all: Mask<n>,
  words: [Mask<n>],
  shared: [Mask<n>],
  with_nouns: Mask<n>,
) {
  require are_asked(all, words, shared, with_nouns), are_from(all, words, shared, with_nouns)
  claim can_ask_all(all.members(), words_of(shared, with_nouns), descriptions(words))
  claim can_ask_all(all.members(), descriptions(words), words_of(shared, with_nouns))

  prove every word in words { descriptions(words).has(word.members()) }
}

pub spec fn Questions.are_twins<n>(self, a: Int, b: Int) -> Bool {
  are_alike(@shared, @with_nouns, a, b)
}

spec fn are_alike<n>(shared: [Mask<n>], with_nouns: Mask<n>, a: Int, b: Int) -> Bool {
  opaque

  claim if result { with_nouns.has(a) and with_nouns.has(b) }

  with_nouns.has(a) and with_nouns.has(b) and not are_separated(shared, a, b)
}

proof fn alike_to_a_third<n>(shared: [Mask<n>], with_nouns: Mask<n>, third: Int, a: Int, b: Int) {
  require with_nouns.has(third)
  require a == third or are_alike(shared, with_nouns, third, a)
  require b == third or are_alike(shared, with_nouns, third, b)
  claim are_alike(shared, with_nouns, a, b)
}

spec fn Twins.are_of<n>(self, picture: Int, shared: [Mask<n>], with_nouns: Mask<n>) -> Bool {
  every twin: Int {
    if @later.has(twin) {
      picture < twin and are_alike(shared, with_nouns, picture, twin)
    }
  }
}

// The picture is the first of its twins, or is among those that follow the first.
spec fn is_listed<n>(twins: [Twins<n>], picture: Int) -> Bool {
  0 <= picture < twins.size
    and 0 <= twins[picture].first < twins.size
    and (twins[picture].first == picture or twins[twins[picture].first].later.has(picture))
}

proof fn Questions.twins_in_words<n>(self, a: Int, b: Int) {
  require @are_twins(a, b)
  claim are_twins(@words(), a, b)
}

proof fn Questions.trade_places<n>(self, left: Mask<n>, swapped: Mask<n>, a: Int, b: Int) {
  require @are_twins(a, b)
  require every picture: Int {
    picture == a or picture == b or swapped.has(picture) == left.has(picture)
  }

  require swapped.has(a) == left.has(b), swapped.has(b) == left.has(a)
  claim Hand.real(@words(), left.members()).plays_like(:real(@words(), swapped.members()))

  twins_trade_places(@words(), left.members(), swapped.members(), a, b)
}

pub proof fn Questions.single_out_alike<n>(self, set: Mask<n>, a: Int, b: Int) {
  require @are_twins(a, b), set.has(a), set.has(b)
  claim is_like_split(
    :real(@words(), [a]),
    rest_of(@words(), set.members(), [a]),
    :real(@words(), [b]),
    rest_of(@words(), set.members(), [b]),
  )

  left = set.members()
  @twins_in_words(a, b)
  twins_trade_places(@words(), left_after(left, [a], false), left_after(left, [b], false), a, b)
}

pub proof fn Questions.noun_singles_out<n>(self, left: [Int], picture: Int) {
  claim if is_ascending(left) and left.has(picture) and @with_nouns.has(picture) {
    can_be_among(@words(), left, picture, 1)
  }

  if is_ascending(left) { only_one(left, picture) }
}

// Returns the number of a question that splits more than one picture off a set, as no noun does.
pub spec fn Questions.shared_for<n>(self, left: [Int], word: [Int]) -> Int {
  opaque

  require is_ascending(left), @words().has(word), left_after(left, word, true).size > 1
  claim 0 <= result < @shared.size and @shared[result].members() == word

  proof if word.size == 1 {
    prove word == [word[0]]
    only_one(left, word[0])
  }

  @shared.find_where(side => side.members() == word) else never
}

pub proof fn Scan.begins_with_all<n>(self, questions: Questions<n>, left: [Int], size: Int) {
  require @is_new()
  claim @is_of(questions, left, size)
    and every question in 0..questions.shared.size { @has_to_come(question) }
}
