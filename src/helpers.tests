import ./mask { Mask }
import ./pictures { Pictures }

// The list has no repeats.
pub fn packed(list: [Int], deck_size: Int) -> Pictures {
  var set = Pictures.empty(deck_size)
  for picture in list { set.toggle(picture) }
  set
}

pub fn masked(list: [Int]) -> Mask<1> { Mask.of(packed(list, 64)) }
