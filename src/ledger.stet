// Remembers what's known of how many deals the mover wins in each position.
//
// It starts from two facts. More choice never hurts, so no shape wins more than the ideal one of
// its size would, and none wins less than it would against an ideal rival. And a shape's chance
// against an ideal rival never falls as that rival's pictures grow in number.
//
// Most lookups are of one shape against ideal ones of many sizes, so each shape has a row of those.
part proofs/ledger

import ./facts/hand { Hand, wins }
import ./facts/ideal_formula { formula_is_right, is_power, power_below, powers_are_apart }
import ./facts/ideal_hands { chance_never_falls, ideal_is_never_worse }
import ./facts/small_hands { against_two, four_to_move, two_or_three_to_move }
import ./key_table { KeyTable }
import ./shape { Hands, Shape, changed, deals, extends, ideal, lasting }

// The mover wins from `low` to `high` deals.
pub data Bounds { low: u32, high: u32 }

pub spec fn Bounds.hold(self, mover: Hand, rival: Hand) -> Bool {
  @low <= wins(mover, rival) <= @high and (rival.size() > 1 or @high == 0)
}

pub inline fn between(low: Int, high: Int) -> Bounds { Bounds { low: u32(low), high: u32(high) } }

inline fn exactly(wins: Int) -> Bounds { between(wins, wins) }

// Bounds as a row keeps them. A deck whose masks have one limb has few enough deals for 16 bits.
data Packed<n> { words: [u32; min(n, 2)] }

inline fn Packed.of<n>(bounds: Bounds) -> Packed<n> {
  claim result.bounds() == bounds

  if n == 1 {
    return Packed { words: [(bounds.high << 16) | u32(u16(bounds.low)); min(n, 2)] }
  }

  var words = [bounds.low; min(n, 2)]
  words[words.size - 1] = bounds.high
  Packed { words }
}

inline fn Packed.bounds<n>(self) -> Bounds {
  (first, last) = (@words[0], @words[@words.size - 1])
  if n == 1 {
    Bounds { low: first & 0xffff, high: first >> 16 }
  } else {
    Bounds { low: first, high: last }
  }
}

// A row's shape against the ideal one of some size, when it's to move and when it's the rival.
data Cell<n> { as_mover: Packed<n>, as_rival: Packed<n> }

inline fn Cell.of<n>(as_mover: Bounds, as_rival: Bounds) -> Cell<n> {
  Cell { as_mover: Packed<n>.of(as_mover), as_rival: Packed<n>.of(as_rival) }
}

// A row is a stretch of `Layer.cells`, with a cell for each size below `length`.
data Row { start: u32, length: u32 }

// `rows` are by the position of their shape. `pairs` has the positions with no ideal shape.
type Layer<n> { rows: List<Row> = [], cells: List<Cell<n>> = [], pairs: KeyTable<Bounds, 1> }

// A position is in the `changed` layer if either of its shapes is.
pub type Ledger<n> { layers: [Layer<n>; 2] }

// All that it says of the lasting shapes is true, if they stand for these hands.
pub spec fn Ledger.is_sound<n>(self, hands: [Hand]) -> Bool {
  opaque

  @layers[lasting].is_sound(hands)
}

pub fn Ledger.new<n>() -> Ledger<n> {
  claim every hands: List<Hand> { result.is_sound(hands) }

  layer = Layer<n> { pairs: KeyTable<Bounds, 1>(exactly(0)) }
  Ledger { layers: [layer, layer] }
}

pub fn Ledger.forget_change<n>(edit self) {
  edit layer = @layers[changed]
  layer.rows.clear()
  layer.cells.clear()
  layer.pairs.clear()
}

// The mover has at least two pictures.
pub inline fn Ledger.bounds<n>(self, mover: Shape, rival: Shape, hands: Hands) -> Bounds {
  claim if @is_sound(hands) and mover.is_in(hands) and rival.is_in(hands) and mover.size() >= 2 {
    result.hold(mover.hand(hands), rival.hand(hands))
  }

  claim if mover.is_ideal() and rival.is_ideal() { result.low == result.high }

  proof {
    ideal_is_never_worse(mover.hand(hands), rival.hand(hands))
    ideal_is_never_worse(rival.hand(hands), mover.hand(hands))
  }

  if rival.size() <= 3 { return exactly(mover.wins_against(rival.size())) }
  if rival.is_ideal() { return @as_mover(mover, rival.size(), hands) }
  if mover.size() <= 4 { return exactly(wins_of_few(mover, rival, hands)) }
  if mover.is_ideal() { return @as_rival(mover.size(), rival, hands) }
  @layers[mover.layer() | rival.layer()].pairs.get(pair_key(mover, rival)) else Bounds {
    low: @as_mover(mover, rival.size(), hands).low,
    high: @as_rival(mover.size(), rival, hands).high,
  }
}

// Returns the bounds against the ideal shape of this size.
pub inline fn Ledger.as_mover<n>(self, mover: Shape, size: Int, hands: Hands) -> Bounds {
  claim if @is_sound(hands) and mover.is_in(hands) and size >= 0 {
    result.hold(mover.hand(hands), :ideal(size))
  }

  claim if mover.is_ideal() { result.low == result.high }

  if mover.is_ideal() { return exactly(ideal_wins(mover.size(), size)) }
  if @find(mover, size, hands) is some(cell) {
    cell.as_mover.bounds()
  } else {
    first_as_mover(mover, size, hands)
  }
}

inline fn Ledger.as_rival<n>(self, size: Int, rival: Shape, hands: Hands) -> Bounds {
  claim if @is_sound(hands) and rival.is_in(hands) and not rival.is_ideal() and size >= 2 {
    result.hold(:ideal(size), rival.hand(hands))
  }

  if @find(rival, size, hands) is some(cell) {
    cell.as_rival.bounds()
  } else {
    first_as_rival(size, rival, hands)
  }
}

inline fn Ledger.find<n>(self, shape: Shape, size: Int, hands: Hands) -> Cell<n>? {
  claim if @is_sound(hands)
      and shape.is_in(hands)
      and not shape.is_ideal()
      and size >= 0
      and result is some(cell) {
    cell.holds(shape.hand(hands), size)
  }

  layer = @layers[shape.layer()]
  row = try layer.rows.get(shape.position())
  if size < row.length { layer.cells[row.start + size] } else { none }
}

// The position's bounds weren't equal.
pub inline fn Ledger.record<n>(
  edit self,
  mover: Shape,
  rival: Shape,
  bounds: Bounds,
  hands: Hands,
) {
  spec is_true = (old self).is_sound(hands)
    and mover.is_in(hands)
    and rival.is_in(hands)
    and not (mover.is_ideal() and rival.is_ideal())
    and bounds.hold(mover.hand(hands), rival.hand(hands))
  claim if is_true { @is_sound(hands) }

  if mover.is_ideal() {
    @layers[rival.layer()].record_as_rival(mover.size(), rival, bounds, hands)
  } else if rival.is_ideal() {
    @layers[mover.layer()].record_as_mover(mover, rival.size(), bounds, hands)
  } else {
    @layers[mover.layer() | rival.layer()].pairs.put(pair_key(mover, rival), bounds)
  }
}

inline fn Layer.record_as_rival<n>(
  edit self,
  size: Int,
  rival: Shape,
  bounds: Bounds,
  hands: Hands,
) {
  claim if (old self).has_place_for(rival, hands)
      and size >= 0
      and bounds.hold(:ideal(size), rival.hand(hands)) {
    @is_sound(hands)
  }

  row = @row_up_to(rival, size, hands)
  @cells[row.start + size].as_rival = Packed.of(bounds)
}

inline fn Layer.record_as_mover<n>(
  edit self,
  mover: Shape,
  size: Int,
  bounds: Bounds,
  hands: Hands,
) {
  claim if (old self).has_place_for(mover, hands)
      and size >= 0
      and bounds.hold(mover.hand(hands), :ideal(size)) {
    @is_sound(hands)
  }

  row = @row_up_to(mover, size, hands)
  spec is_true =
    @has_place_for(mover, hands) and size >= 0 and bounds.hold(mover.hand(hands), :ideal(size))
  edit cells = @cells[row.start..row.start + row.length]
  cells[size].as_mover = Packed.of(bounds)
  prove if is_true { row_holds(cells, mover.hand(hands)) }
  raise_later(edit cells, size, proof_only(mover.hand(hands)))
}

// Makes room for a shape's bounds against ideal ones of up to this size.
pub inline fn Ledger.prepare<n>(edit self, shape: Shape, size: Int, hands: Hands) {
  claim if (old self).is_sound(hands) and shape.is_in(hands) { @is_sound(hands) }

  if not shape.is_ideal() { _ = @layers[shape.layer()].row_up_to(shape, size, hands) }
}

inline fn Layer.row_up_to<n>(edit self, shape: Shape, size: Int, hands: Hands) -> Row {
  claim if (old self).has_place_for(shape, hands) { @is_sound(hands) }
  claim @rows.get(shape.position()) == result and size < result.length

  if @rows.get(shape.position()) is some(row) and size < row.length { return row }
  @lengthen(shape, size, hands)
}

// Moves a row to the end of the cells, where it has room to grow.
fn Layer.lengthen<n>(edit self, shape: Shape, size: Int, hands: Hands) -> Row {
  spec is_true = (old self).has_place_for(shape, hands)
  claim if is_true { @is_sound(hands) }
  claim @rows.get(shape.position()) == result and size < result.length

  if shape.position() >= @rows.size {
    @rows.grow_to(shape.position() + 1, Row { start: 0, length: 0 })
  }

  had = @rows[shape.position()]
  (start, length) = (@cells.size, max(size + 1, had.length + had.length / 2))
  @cells.grow_by(length, Cell<n>.of(exactly(0), exactly(0)))
  @cells.copy_items(had.start, start, had.length)
  edit cells = @cells[start..]

  for added in max(Int(had.length), 2)..length {
    invariant if is_true {
      every at in 0..min(added, length) { cells[at].holds(shape.hand(hands), at) }
    }

    cells[added] = Cell.of(first_as_mover(shape, added, hands), first_as_rival(added, shape, hands))
  }

  prove if is_true { row_holds(cells, shape.hand(hands)) }
  if had.length > 0 {
    raise_later(edit cells, had.length - 1, proof_only(shape.hand(hands)))
  }

  @rows[shape.position()] = Row { start: u32(start), length: u32(length) }
  @rows[shape.position()]
}

// Passes on the least chance against one size to the larger sizes.
inline fn raise_later<n>(edit cells: [Cell<n>], size: Int, hand: ProofOnly<Hand>) {
  claim if row_holds(old cells, hand) { row_holds(cells, hand) }

  low = cells[size].as_mover.bounds().low
  (step, remainder) = (low / u32(size), Int(low % u32(size)))
  var raised = low, excess = 0
  for later in size + 1..cells.size {
    invariant if row_holds(old cells, hand) { row_holds(cells, hand) }
    invariant 0 <= excess < size and raised * size == low * (later - 1) + excess

    excess -= remainder
    is_short = excess < 0
    (raised, excess) = (raised + step + u32(is_short), excess + size * Int(is_short))
    proof passed_on(hand, size, low, later, raised)
    edit cell = cells[later]
    known = cell.as_mover.bounds()
    if known.low >= raised { break }
    cell.as_mover = Packed.of(Bounds { ..known, low: raised })
  }
}

// These two are what's known before any search.
inline fn first_as_mover(mover: Shape, size: Int, hands: Hands) -> Bounds {
  claim if mover.is_in(hands) and not mover.is_ideal() {
    result.hold(mover.hand(hands), :ideal(size))
  }

  proof { ideal_is_never_worse(mover.hand(hands), :ideal(size)) }

  if size <= 3 { return exactly(mover.wins_against(size)) }
  if mover.size() <= 4 { return exactly(wins_of_few(mover, ideal(size), hands)) }
  between(0, ideal_wins(mover.size(), size))
}

inline fn first_as_rival(size: Int, rival: Shape, hands: Hands) -> Bounds {
  claim if rival.is_in(hands) and not rival.is_ideal() and size >= 2 {
    result.hold(:ideal(size), rival.hand(hands))
  }

  proof ideal_is_never_worse(rival.hand(hands), :ideal(size))
  if size <= 4 { return exactly(wins_of_few(ideal(size), rival, hands)) }
  between(ideal_wins(size, rival.size()), size * rival.size())
}

inline fn wins_of_few(mover: Shape, rival: Shape, hands: Hands) -> Int {
  claim if mover.is_in(hands)
      and rival.is_in(hands)
      and 2 <= mover.size() <= 4
      and rival.size() >= 2 {
    result == wins(mover.hand(hands), rival.hand(hands))
  }

  proof few_to_move(mover, rival, hands)
  if mover.size() < 4 {
    return deals(mover, rival) - rival.wins_against(mover.size() - 1)
  }

  // Four pictures win 8 deals against three only by being halved.
  (halving, singling_out) = (2 * rival.wins_against(2), rival.wins_against(3))
  if mover.wins_against(3) < 8 { return deals(mover, rival) - singling_out }
  deals(mover, rival)
    - if mover.wins_against(2) == 0 { halving } else { min(halving, singling_out) }
}

const tabled_sizes = 64

type WinsTable { items: List<u16> }
  claim every at, item in @items {
    item == wins(:ideal(at / tabled_sizes), :ideal(at % tabled_sizes))
  }

fn WinsTable.new() -> WinsTable {
  var items = List<u16>()
  for at in 0..tabled_sizes * tabled_sizes {
    items.push(u16(ideal_wins_by_formula(at / tabled_sizes, at % tabled_sizes)))
  }

  WinsTable { items }
}

const tabled_wins = WinsTable.new()

// Counts the mover's wins if both shapes are ideal.
inline fn ideal_wins(mover: Int, rival: Int) -> Int {
  claim if mover >= 0 and rival >= 0 { result == wins(:ideal(mover), :ideal(rival)) }

  if 0 <= mover | rival < tabled_sizes {
    tabled_wins.items[mover * tabled_sizes + rival]
  } else {
    ideal_wins_by_formula(mover, rival)
  }
}

// This is from Mihai Nica, "Optimal Strategy in 'Guess Who?': Beyond Binary Search".
fn ideal_wins_by_formula(mover: Int, rival: Int) -> Int {
  claim if mover >= 0 and rival >= 0 { result == wins(:ideal(mover), :ideal(rival)) }

  if min(mover, rival) < 2 { return 0 }
  power = 1 << ((min(mover, rival) - 1).bit_width() - 1)
  proof {
    is_power_below(min(mover, rival), power)
    formula_is_right(mover, rival)
  }

  if mover <= 2 * power {
    mover * (rival - power) + 2 * (power * power + 2) / 3
  } else {
    2 * power * rival - 2 * (2 * power * power + 1) / 3
  }
}

inline fn pair_key(mover: Shape, rival: Shape) -> [u64; 1] {
  claim mover_of(result) == mover.position() and rival_of(result) == rival.position()

  [(mover.id() << 32) | rival.id()]
}
