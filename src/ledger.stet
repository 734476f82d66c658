// Remembers what's known of how many deals the mover wins in each position.
//
// It starts from two facts. More choice never hurts, so no shape wins more than the ideal one of
// its size would, and none wins less than it would against an ideal rival. And a shape's chance
// against an ideal rival never falls as that rival's pictures grow in number.
//
// Most lookups are of one shape against ideal ones of many sizes, so each shape has a row of those.
import ./key_table { KeyTable }
import ./shape { Shape, changed, deals, ideal }

// The mover wins from `low` to `high` deals.
pub data Bounds { low: u32, high: u32 }

pub inline fn between(low: Int, high: Int) -> Bounds { Bounds { low: u32(low), high: u32(high) } }

inline fn exactly(wins: Int) -> Bounds { between(wins, wins) }

// Bounds as a row keeps them. A deck whose masks have one limb has few enough deals for 16 bits.
data Packed<n> { words: [u32; min(n, 2)] }

inline fn Packed.of<n>(bounds: Bounds) -> Packed<n> {
  if n == 1 {
    return Packed { words: [(bounds.high << 16) | u32(u16(bounds.low)); min(n, 2)] }
  }

  var words = [bounds.low; min(n, 2)]
  words[words.size - 1] = bounds.high
  Packed { words }
}

inline fn Packed.bounds<n>(self) -> Bounds {
  (first, last) = (@words[0], @words[@words.size - 1])
  if n == 1 {
    Bounds { low: first & 0xffff, high: first >> 16 }
  } else {
    Bounds { low: first, high: last }
  }
}

// A row's shape against the ideal one of some size, when it's to move and when it's the rival.
data Cell<n> { as_mover: Packed<n>, as_rival: Packed<n> }

inline fn Cell.of<n>(as_mover: Bounds, as_rival: Bounds) -> Cell<n> {
  Cell { as_mover: Packed<n>.of(as_mover), as_rival: Packed<n>.of(as_rival) }
}

// A row is a stretch of `Layer.cells`, with a cell for each size below `length`.
data Row { start: u32, length: u32 }

// `rows` are by the position of their shape. `pairs` has the positions with no ideal shape.
type Layer<n> { rows: List<Row> = [], cells: List<Cell<n>> = [], pairs: KeyTable<Bounds, 1> }

// A position is in the `changed` layer if either of its shapes is.
pub type Ledger<n> { layers: [Layer<n>; 2] }

pub fn Ledger.new<n>() -> Ledger<n> {
  layer = Layer<n> { pairs: KeyTable<Bounds, 1>(exactly(0)) }
  Ledger { layers: [layer, layer] }
}

pub fn Ledger.forget_change<n>(edit self) {
  edit layer = @layers[changed]
  layer.rows.clear()
  layer.cells.clear()
  layer.pairs.clear()
}

// The mover has at least two pictures.
pub inline fn Ledger.bounds<n>(self, mover: Shape, rival: Shape) -> Bounds {
  if rival.size() <= 3 { return exactly(mover.wins_against(rival.size())) }
  if rival.is_ideal() { return @as_mover(mover, rival.size()) }
  if mover.size() <= 4 { return exactly(wins_of_few(mover, rival)) }
  if mover.is_ideal() { return @as_rival(mover.size(), rival) }
  @layers[mover.layer() | rival.layer()].pairs.get(pair_key(mover, rival)) else Bounds {
    low: @as_mover(mover, rival.size()).low,
    high: @as_rival(mover.size(), rival).high,
  }
}

// Returns the bounds against the ideal shape of this size.
pub inline fn Ledger.as_mover<n>(self, mover: Shape, size: Int) -> Bounds {
  if mover.is_ideal() { return exactly(ideal_wins(mover.size(), size)) }
  if @find(mover, size) is some(cell) {
    cell.as_mover.bounds()
  } else {
    first_as_mover(mover, size)
  }
}

inline fn Ledger.as_rival<n>(self, size: Int, rival: Shape) -> Bounds {
  if @find(rival, size) is some(cell) {
    cell.as_rival.bounds()
  } else {
    first_as_rival(size, rival)
  }
}

inline fn Ledger.find<n>(self, shape: Shape, size: Int) -> Cell<n>? {
  layer = @layers[shape.layer()]
  row = try layer.rows.get(shape.position())
  if size < row.length { layer.cells[row.start + size] } else { none }
}

// The position's bounds weren't equal.
pub inline fn Ledger.record<n>(edit self, mover: Shape, rival: Shape, bounds: Bounds) {
  if mover.is_ideal() {
    row = @row_up_to(rival, mover.size())
    @layers[rival.layer()].cells[row.start + mover.size()].as_rival = Packed.of(bounds)
  } else if rival.is_ideal() {
    row = @row_up_to(mover, rival.size())
    edit cells = @layers[mover.layer()].cells[row.start..row.start + row.length]
    cells[rival.size()].as_mover = Packed.of(bounds)
    raise_later(edit cells, rival.size())
  } else {
    @layers[mover.layer() | rival.layer()].pairs.put(pair_key(mover, rival), bounds)
  }
}

// Makes room for a shape's bounds against ideal ones of up to this size.
pub inline fn Ledger.prepare<n>(edit self, shape: Shape, size: Int) {
  if not shape.is_ideal() { _ = @row_up_to(shape, size) }
}

inline fn Ledger.row_up_to<n>(edit self, shape: Shape, size: Int) -> Row {
  edit layer = @layers[shape.layer()]
  if layer.rows.get(shape.position()) is some(row) and size < row.length { return row }
  layer.lengthen(shape, size)
}

// Moves a row to the end of the cells, where it has room to grow.
fn Layer.lengthen<n>(edit self, shape: Shape, size: Int) -> Row {
  if shape.position() >= @rows.size {
    @rows.grow_to(shape.position() + 1, Row { start: 0, length: 0 })
  }

  had = @rows[shape.position()]
  (start, length) = (@cells.size, max(size + 1, had.length + had.length / 2))
  @cells.grow_by(length, Cell<n>.of(exactly(0), exactly(0)))
  @cells.copy_items(had.start, start, had.length)
  edit cells = @cells[start..]
  for added in max(Int(had.length), 2)..length {
    cells[added] = Cell.of(first_as_mover(shape, added), first_as_rival(added, shape))
  }

  if had.length > 0 { raise_later(edit cells, had.length - 1) }
  @rows[shape.position()] = Row { start: u32(start), length: u32(length) }
  @rows[shape.position()]
}

// Passes on the least chance against one size to the larger sizes.
inline fn raise_later<n>(edit cells: [Cell<n>], size: Int) {
  low = cells[size].as_mover.bounds().low
  (step, remainder) = (low / u32(size), Int(low % u32(size)))
  var raised = low, excess = 0
  for edit cell in cells[size + 1..] {
    excess -= remainder
    is_short = excess < 0
    (raised, excess) = (raised + step + u32(is_short), excess + size * Int(is_short))
    known = cell.as_mover.bounds()
    if known.low >= raised { break }
    cell.as_mover = Packed.of(Bounds { ..known, low: raised })
  }
}

// These two are what's known before any search.
inline fn first_as_mover(mover: Shape, size: Int) -> Bounds {
  if size <= 3 { return exactly(mover.wins_against(size)) }
  if mover.size() <= 4 { return exactly(wins_of_few(mover, ideal(size))) }
  between(0, ideal_wins(mover.size(), size))
}

inline fn first_as_rival(size: Int, rival: Shape) -> Bounds {
  if size <= 4 { return exactly(wins_of_few(ideal(size), rival)) }
  between(ideal_wins(size, rival.size()), size * rival.size())
}

// The mover has two, three or four pictures.
inline fn wins_of_few(mover: Shape, rival: Shape) -> Int {
  if mover.size() < 4 {
    return deals(mover, rival) - rival.wins_against(mover.size() - 1)
  }

  // Four pictures win 8 deals against three only by being halved.
  (halving, singling_out) = (2 * rival.wins_against(2), rival.wins_against(3))
  if mover.wins_against(3) < 8 { return deals(mover, rival) - singling_out }
  deals(mover, rival)
    - if mover.wins_against(2) == 0 { halving } else { min(halving, singling_out) }
}

const tabled_sizes = 64

const tabled_wins: List<u16> = List.filled_by(
  tabled_sizes * tabled_sizes,
  at => u16(ideal_wins_by_formula(at / tabled_sizes, at % tabled_sizes)),
)

// Counts the mover's wins if both shapes are ideal.
inline fn ideal_wins(mover: Int, rival: Int) -> Int {
  if 0 <= mover | rival < tabled_sizes {
    tabled_wins[mover * tabled_sizes + rival]
  } else {
    ideal_wins_by_formula(mover, rival)
  }
}

// This is from Mihai Nica, "Optimal Strategy in 'Guess Who?': Beyond Binary Search".
fn ideal_wins_by_formula(mover: Int, rival: Int) -> Int {
  if min(mover, rival) < 2 { return 0 }
  power = 1 << ((min(mover, rival) - 1).bit_width() - 1)
  if mover <= 2 * power {
    mover * (rival - power) + 2 * (power * power + 2) / 3
  } else {
    2 * power * rival - 2 * (2 * power * power + 1) / 3
  }
}

inline fn pair_key(mover: Shape, rival: Shape) -> [u64; 1] { [(mover.id() << 32) | rival.id()] }
