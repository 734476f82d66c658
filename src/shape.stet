// What the solver needs to know of a set of pictures, packed into one word. src/shapes.stet says
// what a shape is, and finds them.

// From the lowest bit, it has 20 bits for the size, 4 each for the deals that it wins as the mover
// against one, two and three pictures, and 32 for an id. The id is 0 for an ideal shape. Any other
// has twice its position in its layer, plus the layer.
//
// A rival with three pictures or fewer needs at most two questions, so those wins are at most 8.
// They settle every position in which the rival has up to three pictures, or the mover up to four.
pub type Shape = distinct u64

// It makes no difference which of the two a yes leaves.
pub data Split { small: Shape, large: Shape }

pub const lasting = 0
pub const changed = 1

pub type Few = Int where 1 <= it <= 3
pub type FewWins = Int where 0 <= it <= 8

pub data QuickWins { against_two: FewWins, against_three: FewWins }

pub inline fn Shape.of(size: Int, wins: QuickWins, layer: Int, position: Int) -> Shape {
  require 0 <= size < 1 << 20

  id = u32(2 * position + layer)
  Shape(
    (u64(id) << 32) | (u64(wins.against_three) << 28) | (u64(wins.against_two) << 24) | u64(size)
  )
}

// The shape of a set that questions can split in every way, as can each of its parts.
pub inline fn ideal(size: Int) -> Shape { Shape.of(size, ideal_quick_wins[min(size, 5)], 0, 0) }

// These are by size, up to five or more. A player with one picture has won, and doesn't move.
const ideal_quick_wins = [
  QuickWins { against_two: 0, against_three: 0 },
  QuickWins { against_two: 0, against_three: 0 },
  QuickWins { against_two: 4, against_three: 6 },
  QuickWins { against_two: 2, against_three: 7 },
  QuickWins { against_two: 2, against_three: 8 },
  QuickWins { against_two: 2, against_three: 6 },
]

pub inline fn Shape.size(self) -> Int { Int(u64(self) & ((1 << 20) - 1)) }

// Counts the deals that this shape wins as the mover, against so few pictures.
pub inline fn Shape.wins_against(self, size: Few) -> Int {
  Int((u64(self) >> (16 + 4 * size)) & 15)
}

// Counts the pairs of secrets in a position.
pub inline fn deals(mover: Shape, rival: Shape) -> Int { mover.size() * rival.size() }

pub inline fn Shape.id(self) -> u64 { u64(self) >> 32 }

pub inline fn Shape.is_ideal(self) -> Bool { @id() == 0 }

pub inline fn Shape.layer(self) -> Int { Int(@id() & 1) }

pub inline fn Shape.position(self) -> Int { Int(@id() >> 1) }

// Counts the deals that a player wins who is left with `size` pictures, when a rival with three is
// to move. The rival finds one secret at once, and the other two unless the next question wins.
pub inline fn wins_waiting_on_three(size: Int, can_single_out: Bool) -> Int {
  if size <= 2 { size + 2 } else { 2 * Int(can_single_out) }
}
