// Makes decks like a teacher's.
import random
import ./reference { Grid }

// Each picture has one word of each feature, such as one of five hair colors, and each of `extras`
// other words with a chance of `percent`. Some pictures, `nouns` of them, have a word of their own.
pub data Recipe {
  size: Int,
  features: List<Int> = [],
  extras: Int = 0,
  percent: Int = 0,
  nouns: Int = 0,
}

// The deck has no look-alikes, and its last word describes nobody.
pub fn Recipe.grid(self, edit rng: random.Rng) -> Grid {
  var cards = List<List<Bool>>()
  while cards.size < @size {
    var card = List<Bool>()
    for choices in @features {
      chosen = rng.below(choices)
      card += List.filled_by(choices, choice => choice == chosen)
    }

    card += List.filled_by(@extras, _ => rng.below(100) < @percent)
    card += List.filled_by(@nouns, noun => noun == cards.size)
    cards.push_unique(card + [false])
  }

  rng.shuffle(edit cards)
  describes = List.filled_by(cards[0].size, word => cards.map(card => card[word]))
  Grid { size: @size, describes }
}

// Returns what's left after some random questions, which is from 2 to `most_left` pictures.
pub fn random_set(grid: Grid, edit rng: random.Rng, most_left: Int) -> List<Int> {
  var left = grid.everyone()
  while left.size > most_left or rng.below(3) > 0 {
    word = grid.describes[rng.below(grid.describes.size)]
    answer = word[left[rng.below(left.size)]]
    fewer = left.filter(picture => word[picture] == answer)
    if fewer.size > 1 { left = fewer }
  }

  left
}
