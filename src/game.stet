// A deck that can be played, with its words merged into questions.
import ./deck { Deck }
import ./pictures { Pictures, same_set }

// Words that describe the same pictures, or exactly the opposite ones, are one question.
// `describes` is that of the first word.
pub data Question { words: List<Int>, describes: Pictures }

// A word that describes every picture, or none, divides nothing and is in no question.
pub type Game { pub readonly deck: Deck, pub readonly questions: List<Question> }
  // The solver takes only a Game, so it's never given pictures that it can't tell apart.
  claim is_playable(@deck)
  claim are_merged(@deck, @deck.words.size, @questions)

// Each group has two or more pictures that no word separates.
pub data LookAlikes { groups: List<List<Int>> }

pub fn Game.new(take deck: Deck) -> Game {
  claim succeeds == is_playable(old deck)
  claim if succeeds { result.deck == deck }

  groups = look_alike_groups(deck)
  if not groups.is_empty() { fail LookAlikes { groups } }
  questions = merge_words(deck)
  Game { deck, questions }
}

pub fn Game.question_of(self, word: Int) -> Int? {
  @questions.find_where(question => question.words.has(word))
}

// Returns a word and those that are merged with it, in the deck's order.
pub fn Game.merged_with(self, word: Int) -> List<Int> {
  if @question_of(word) is some(question) { @questions[question].words } else { [word] }
}

// Returns a question's wordings, as in "happy / sad".
pub fn Game.question_name(self, question: Int) -> Text {
  @questions[question].words.map(word => @deck.words[word].name).join(" / ")
}

// Of the first `count` words, each that divides the deck is in a question, and divides the deck
// just as that question does. No two questions divide it alike.
pub spec fn are_merged(deck: Deck, count: Int, questions: [Question]) -> Bool {
  require 0 <= count <= deck.words.size

  (every question in questions { question.is_asked_by_its_words(deck) })
    and (every word in 0..count {
      not divides_deck(deck, deck.words[word].describes)
        or any question in questions { question.words.has(word) }
    })
    and every b in 0..questions.size {
      every a in 0..b {
        not divide_alike(deck, questions[a].describes, questions[b].describes)
      }
    }
}

pub spec fn Question.is_asked_by_its_words(self, deck: Deck) -> Bool {
  @words.size > 0
    and (every word in @words {
      0 <= word < deck.words.size and divide_alike(deck, deck.words[word].describes, @describes)
    })
    and divides_deck(deck, @describes)
    and every picture: Int {
      @describes.has(picture) == deck.words[@words[0]].describes.has(picture)
    }
}

pub spec fn divides_deck(deck: Deck, word: Pictures) -> Bool {
  any picture in 0..deck.pictures.size { word.has(picture) != word.has(0) }
}

// Synonyms and opposites agree on which pictures are on the first picture's side.
pub spec fn divide_alike(deck: Deck, a: Pictures, b: Pictures) -> Bool {
  every picture in 0..deck.pictures.size {
    (a.has(picture) == a.has(0)) == (b.has(picture) == b.has(0))
  }
}

spec fn is_first_side(deck: Deck, word: Pictures, side: Pictures) -> Bool {
  every picture: Int {
    side.has(picture) == (0 <= picture < deck.pictures.size and word.has(picture) == word.has(0))
  }
}

fn merge_words(deck: Deck) -> List<Question> {
  claim are_merged(deck, deck.words.size, result)

  all = deck.all_pictures()
  var questions = List<Question>(), by_side = Map<Pictures, Int>()
  spec var sides = List<Pictures>()
  for index, word in deck.words {
    invariant are_merged(deck, index, questions) and sides.size == questions.size
    invariant every side, at in by_side { 0 <= at < sides.size and sides[at] == side }
    invariant every at, side in sides {
      is_first_side(deck, questions[at].describes, side)
        and side.limbs.size == all.limbs.size
        and by_side.has(side)
    }

    (yes, no) = all.divided(word.describes)
    if yes.is_empty() or no.is_empty() { continue }
    side = if yes.has(0) { yes } else { no }
    prove is_first_side(deck, word.describes, side) and divides_deck(deck, word.describes)
    if by_side.get(side) is some(at) {
      questions[at].words.push(index)
    } else {
      prove every other in sides { not is_first_side(deck, word.describes, other) } by {
        same_set(other, side)
      }

      spec sides = sides + [side]
      by_side[side] = questions.size
      questions.push(Question { words: [index], describes: yes })
    }
  }

  questions
}

fn look_alike_groups(deck: Deck) -> List<List<Int>> {
  claim result.is_empty() == is_playable(deck)
  claim every a in 0..deck.pictures.size {
    every b in 0..a {
      if look_alike(deck, a, b) { result.any(group => group.has(a) and group.has(b)) }
    }
  }

  claim every group in result {
    every a in group {
      every b in group { 0 <= a < deck.pictures.size and look_alike(deck, a, b) }
    }
  }

  everyone = List.filled_by(deck.pictures.size, picture => picture)
  var groups = List<List<Int>>()
  for picture in 0..deck.pictures.size {
    // These make the proof much quicker.
    invariant groups.is_empty() or not is_playable(deck)
    invariant every a in 0..picture {
      every b in 0..a {
        if look_alike(deck, a, b) { groups.any(group => group.has(a) and group.has(b)) }
      }
    }

    group = everyone.filter(other => not is_separated(deck, picture, other))
    proof if group.first_where(other => other != picture) is some(other) {
      // So does this.
      prove 0 <= other < deck.pictures.size
        and look_alike(deck, max(picture, other), min(picture, other))
    }

    if group.any(other => other != picture) { groups.push_unique(group) }
  }

  groups
}

fn is_separated(deck: Deck, a: Int, b: Int) -> Bool {
  deck.words.any(word => word.describes.has(a) != word.describes.has(b))
}

pub spec fn is_playable(deck: Deck) -> Bool {
  every a in 0..deck.pictures.size {
    every b in 0..a { not look_alike(deck, a, b) }
  }
}

spec fn look_alike(deck: Deck, a: Int, b: Int) -> Bool {
  every word in deck.words { word.describes.has(a) == word.describes.has(b) }
}
