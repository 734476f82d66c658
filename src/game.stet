// A deck that can be played, with its words merged into questions.
import ./deck { Deck }
import ./pictures { Pictures }

// Words that describe the same pictures, or exactly the opposite ones, are one question.
// `describes` is that of the first word.
pub data Question { words: List<Int>, describes: Pictures }

// A word that describes every picture, or none, divides nothing and is in no question.
pub type Game { pub readonly deck: Deck, pub readonly questions: List<Question> }
  // The solver takes only a Game, so it's never given pictures that it can't tell apart.
  claim is_playable(@deck)

// Each group has two or more pictures that no word separates.
pub data LookAlikes { groups: List<List<Int>> }

pub fn Game.new(take deck: Deck) -> Game {
  claim succeeds == is_playable(old deck)

  groups = look_alike_groups(deck)
  if not groups.is_empty() { fail LookAlikes { groups } }
  questions = merge_words(deck)
  Game { deck, questions }
}

pub fn Game.question_of(self, word: Int) -> Int? {
  @questions.find_where(question => question.words.has(word))
}

// Returns a question's wordings, as in "happy / sad".
pub fn Game.question_name(self, question: Int) -> Text {
  @questions[question].words.map(word => @deck.words[word].name).join(" / ")
}

fn merge_words(deck: Deck) -> List<Question> {
  all = deck.all_pictures()
  var by_side = Map<List<u64>, Question>()
  for index, word in deck.words {
    (yes, no) = all.divided(word.describes)
    if yes.count() == 0 or no.count() == 0 { continue }

    // Opposites agree on which pictures are on the first picture's side.
    side = if yes.has(0) { yes } else { no }
    by_side.get_or_insert(side.limbs, Question { words: [], describes: yes }).words.push(index)
  }

  by_side.values()
}

fn look_alike_groups(deck: Deck) -> List<List<Int>> {
  claim result.is_empty() == is_playable(deck)
  claim every a in 0..deck.pictures.size {
    every b in 0..a {
      if look_alike(deck, a, b) { result.any(group => group.has(a) and group.has(b)) }
    }
  }

  everyone = List.filled_by(deck.pictures.size, picture => picture)
  var groups = List<List<Int>>()
  for picture in 0..deck.pictures.size {
    group = everyone.filter(other => not is_separated(deck, picture, other))
    if group.any(other => other != picture) { groups.push_unique(group) }
  }

  groups
}

fn is_separated(deck: Deck, a: Int, b: Int) -> Bool {
  deck.words.any(word => word.describes.has(a) != word.describes.has(b))
}

pub spec fn is_playable(deck: Deck) -> Bool {
  every a in 0..deck.pictures.size {
    every b in 0..a { not look_alike(deck, a, b) }
  }
}

spec fn look_alike(deck: Deck, a: Int, b: Int) -> Bool {
  every word in deck.words { word.describes.has(a) == word.describes.has(b) }
}
