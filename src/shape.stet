// What the solver needs to know of a set of pictures, packed into one word. src/shapes.stet says
// what a shape is, and finds them.
import ./facts/hand { Hand, is_like_split, is_playable, wins }
import ./facts/ideal_formula { formula_is_right }
import ./facts/small_hands { ideal_is_playable }

// From the lowest bit, it has 20 bits for the size, 4 each for the deals that it wins as the mover
// against one, two and three pictures, and 32 for an id. The id is 0 for an ideal shape. Any other
// has twice its position in its layer, plus the layer.
//
// A rival with three pictures or fewer needs at most two questions, so those wins are at most 8.
// They settle every position in which the rival has up to three pictures, or the mover up to four.
pub type Shape = distinct u64

// It makes no difference which of the two a yes leaves.
pub data Split { small: Shape, large: Shape }

// For proofs, the hand that each lasting shape stands for, by its position.
pub type Hands = ProofOnly<List<Hand>>

pub spec fn Shape.hand(self, hands: [Hand]) -> Hand {
  opaque

  claim if @is_ideal() { result == :ideal(@size()) }
  claim if not @is_ideal() and @position() < hands.size { result == hands[@position()] }

  if @is_ideal() { :ideal(@size()) } else { hands.get(@position()) else :ideal(0) }
}

// Tests whether this is a lasting shape, and all that it says of its hand is true.
pub spec fn Shape.is_in(self, hands: [Hand]) -> Bool {
  opaque

  claim if result { @layer() == lasting and @size() == @hand(hands).size() }
  claim if result and not @is_ideal() { 0 < @position() < hands.size and @size() > 3 }

  @describes(@hand(hands))
    and (@is_ideal() or (@layer() == lasting and @position() < hands.size and @size() > 3))
}

pub spec fn Shape.describes(self, hand: Hand) -> Bool {
  @size() == hand.size()
    and is_playable(hand)
    and @wins_against(1) == 0
    and @wins_against(2) == wins(hand, :ideal(2))
    and @wins_against(3) == wins(hand, :ideal(3))
}

pub proof fn Shape.describes_its_hand(self, hands: [Hand]) {
  claim if @is_in(hands) { @describes(@hand(hands)) }
}

// Shapes are only ever added, so each keeps its meaning.
pub spec fn extends(more: [Hand], hands: [Hand]) -> Bool {
  opaque

  claim if more == hands { result }

  hands.is_prefix_of(more)
}

pub proof fn extends_in_turn(first: [Hand], second: [Hand], third: [Hand]) {
  about extends(second, first), extends(third, second)
  claim if extends(second, first) and extends(third, second) { extends(third, first) }
}

pub proof fn Shape.stays_in(self, hands: [Hand], more: [Hand]) {
  about @is_in(hands), extends(more, hands)
  claim if @is_in(hands) and extends(more, hands) { @is_in(more) and @hand(more) == @hand(hands) }
}

pub spec fn Split.is_in(self, hands: [Hand]) -> Bool { @small.is_in(hands) and @large.is_in(hands) }

// Tests whether a question can split a hand like this.
pub spec fn Split.is_offered_by(self, hand: Hand, hands: [Hand]) -> Bool {
  @is_in(hands)
    and @small.size() <= @large.size()
    and hand.offers(@small.hand(hands), @large.hand(hands))
}

pub spec fn Split.is_like(self, a: Hand, b: Hand, hands: [Hand]) -> Bool {
  is_like_split(a, b, @small.hand(hands), @large.hand(hands))
}

pub const lasting = 0
pub const changed = 1

pub type Few = Int where 1 <= it <= 3
pub type FewWins = Int where 0 <= it <= 8

pub data QuickWins { against_two: FewWins, against_three: FewWins }

pub inline fn Shape.of(size: Int, quick: QuickWins, layer: Int, position: Int) -> Shape {
  require 0 <= size < 1 << 20
  claim result.size() == size and result.id() == 2 * position + layer
  claim result.wins_against(1) == 0 and result.wins_against(2) == quick.against_two
  claim result.wins_against(3) == quick.against_three

  id = u32(2 * position + layer)
  Shape(
    (u64(id) << 32) | (u64(quick.against_three) << 28) | (u64(quick.against_two) << 24) | u64(size)
  )
}

// The shape of a set that questions can split in every way, as can each of its parts.
pub inline fn ideal(size: Int) -> Shape {
  require 0 <= size < 1 << 20
  claim never panics
  claim result.is_ideal() and result.size() == size and result.describes(:ideal(size))
  claim every hands: List<Hand> { result.is_in(hands) }

  shape = Shape.of(size, ideal_quick_wins[min(size, 5)], 0, 0)
  proof {
    ideal_is_playable(size)
    formula_is_right(size, 3)
  }

  shape
}

// These are by size, up to five or more. A player with one picture has won, and doesn't move.
const ideal_quick_wins = [
  QuickWins { against_two: 0, against_three: 0 },
  QuickWins { against_two: 0, against_three: 0 },
  QuickWins { against_two: 4, against_three: 6 },
  QuickWins { against_two: 2, against_three: 7 },
  QuickWins { against_two: 2, against_three: 8 },
  QuickWins { against_two: 2, against_three: 6 },
]

pub inline fn Shape.size(self) -> Int { Int(u64(self) & ((1 << 20) - 1)) }

// Counts the deals that this shape wins as the mover, against so few pictures.
pub inline fn Shape.wins_against(self, size: Few) -> Int {
  Int((u64(self) >> (16 + 4 * size)) & 15)
}

// Counts the pairs of secrets in a position.
pub inline fn deals(mover: Shape, rival: Shape) -> Int { mover.size() * rival.size() }

pub inline fn Shape.id(self) -> u64 { u64(self) >> 32 }

pub inline fn Shape.is_ideal(self) -> Bool { @id() == 0 }

pub inline fn Shape.layer(self) -> Int { Int(@id() & 1) }

pub inline fn Shape.position(self) -> Int { Int(@id() >> 1) }

// Counts the deals that a player wins who is left with `size` pictures, when a rival with three is
// to move. The rival finds one secret at once, and the other two unless the next question wins.
pub inline fn wins_waiting_on_three(size: Int, can_single_out: Bool) -> Int {
  if size <= 2 { size + 2 } else { 2 * Int(can_single_out) }
}
