// Redraws one picture for the sake of a word, as `balance` does.
import ./deck { Deck }
import ./game { Game }

// The words are in the deck's order.
pub data Redraw { picture: Int, gained: List<Int>, lost: List<Int> }

// Tests whether this is all that differs between two decks.
pub spec fn Redraw.leads(self, from: Deck, to: Deck) -> Bool {
  from.has_the_names_of(to) and every word in 0..from.words.size {
    every picture: Int {
      (was, now) = (from.says(word, picture), to.says(word, picture))
      (picture == @picture and @gained.has(word)) == (now and not was)
        and (picture == @picture and @lost.has(word)) == (was and not now)
    }
  }
}

// Returns the redraw and the game that it makes, unless that has look-alikes, newly merged words or
// a picture with no word of a full family.
pub fn attempt(game: Game, word: Int, picture: Int) -> (Redraw, Game)? {
  require 0 <= picture < game.deck.pictures.size
  claim if result is some((redraw, after)) {
    redraw.picture == picture and redraw.leads(game.deck, after.deck)
  }

  deck = try game.deck.after_redraw(picture, game.merged_with(word))
  redraw = Redraw {
    picture,
    gained: words_only_in(deck, game.deck, picture),
    lost: words_only_in(game.deck, deck, picture),
  }

  after = Game.new(deck) catch _ { return none }
  for question in after.questions {
    was_merged = game.merged_with(question.words[0])
    if not question.words.all(other => was_merged.has(other)) { return none }
  }

  (redraw, after)
}

// Lists the words that describe a picture in one deck, and not in the other.
fn words_only_in(deck: Deck, other: Deck, picture: Int) -> List<Int> {
  require deck.words.size == other.words.size
  claim every word: Int {
    result.has(word) == (deck.says(word, picture) and not other.says(word, picture))
  }

  var words = List<Int>()
  for word in 0..deck.words.size {
    if deck.words[word].describes.has(picture) and not other.words[word].describes.has(picture) {
      words.push(word)
    }
  }

  words
}
