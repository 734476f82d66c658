// Helpers for the tests in src/ and the scripts here. A script can't import a .tests file.
import ../src/deck { Deck }
import ../src/game { Game }
import ../src/mask { Mask }
import ../src/pictures { Pictures }

// `text` is what a deck's file holds.
pub fn game_from(text: Str) -> Game { Game.new(Deck.parse(text)) }

// The list has no repeats.
pub fn packed(list: [Int], deck_size: Int) -> Pictures {
  var set = Pictures.empty(deck_size)
  for picture in list { set.toggle(picture) }
  set
}

pub fn masked(list: [Int]) -> Mask<1> { Mask.of(packed(list, 64)) }
