// Merges the sets of pictures that play alike.
//
// Which pictures are left doesn't matter to a player's chances. All that matters is the set's
// *shape*: the ways that questions can split it, into sets that have shapes of their own. So two
// questions that lead to the same pair of shapes are equivalent, and are kept as one split. There
// are far fewer shapes than sets, and the solver's table has pairs of shapes as its keys.
//
// Finding a set's shape means visiting every set that it leads to, which doubles with each picture
// that a question singles out, though best play seldom asks those. So a set with many such pictures
// is *put off*: it gets a shape to itself, whose splits are found only if the solver asks for them.
// That changes the time that a deck takes, and never its chances.
import ./game { Game, Question }
import ./key_table { KeyTable }
import ./pictures { Pictures }
import ./symmetry { Symmetry }

// With no look-alikes, a set of up to three pictures can be split into any two sizes.
const always_ideal = 3

// This was chosen by timing decks in which each picture has a word of its own.
const usual_max_singled_out = 8

pub type Shape = distinct u32

// Two shapes in no particular order, since it makes no difference which of them a yes leaves.
pub type Split = distinct u64

pub inline fn Split.of(a: Shape, b: Shape) -> Split {
  Split((u64(min(u32(a), u32(b))) << 32) | u64(max(u32(a), u32(b))))
}

pub inline fn Split.parts(self) -> (Shape, Shape) {
  (Shape(u32(u64(self) >> 32)), Shape(u32.wrap(u64(self))))
}

// The shape of a set that questions can split in every way, as can each of its parts.
pub inline fn ideal(size: Int) -> Shape { Shape(u32(size)) }

// A shape's splits are a stretch of `Shapes.all_splits`. It has none while it's put off.
data Entry { size: u32, split_count: u32, first_split: Int }

pub type Shapes {
  questions: List<Question>,
  symmetry: Symmetry,
  max_singled_out: Int,
  entries: List<Entry> = [],
  all_splits: List<Split> = [],
  by_set: KeyTable,
  by_splits: Map<List<Split>, Shape> = Map(),
  put_off: Map<Shape, Pictures> = Map(),
}

// A set is put off if questions single out more than `max_singled_out` of its pictures.
pub fn Shapes.of(game: Game, max_singled_out: Int = usual_max_singled_out) -> Shapes {
  by_set = KeyTable.new(game.deck.all_pictures().limbs.size)
  var shapes = Shapes {
    questions: game.questions,
    symmetry: Symmetry.of(game),
    max_singled_out,
    by_set,
  }

  // The ideal shapes come first, so that each one's number is its size.
  for size in 0..=game.deck.pictures.size {
    splits = List.filled_by(size / 2, n => Split.of(ideal(n + 1), ideal(size - n - 1)))
    shape = shapes.add(size, splits)
    shapes.by_splits[splits] = shape
  }

  shapes
}

pub inline fn Shapes.size(self, shape: Shape) -> Int { @entries[u32(shape)].size }

// The shape is of at least two pictures.
pub fn Shapes.splits(edit self, shape: Shape) -> List<Split> {
  if @put_off.swap_remove(shape) is some(set) {
    splits = @find_splits(set)
    @entries[u32(shape)] = @store(set.count(), splits)
  }

  Entry { split_count, first_split, .. } = @entries[u32(shape)]
  copy @all_splits[first_split..first_split + split_count]
}

pub inline fn Shapes.shape_of(edit self, set: Pictures) -> Shape {
  size = set.count()
  if size <= always_ideal { return ideal(size) }
  if @by_set.get(set.limbs) is some(known) { Shape(u32(known)) } else { @explore(set, size) }
}

// Finds the shape of a set that hasn't been seen before.
fn Shapes.explore(edit self, set: Pictures, size: Int) -> Shape {
  shape = if @symmetry.stand_in(set) is some(stand_in) {
    @shape_of(stand_in)
  } else if size > @max_singled_out and singled_out(set, @questions) > @max_singled_out {
    unmerged = @add(size, [])
    @put_off[unmerged] = set
    unmerged
  } else {
    @merge(size, @find_splits(set))
  }

  @by_set.put(set.limbs, u32(shape))
  shape
}

fn Shapes.find_splits(edit self, set: Pictures) -> List<Split> {
  size = set.count()
  var yes = copy set, no = copy set, splits = List<Split>()
  splits.reserve(@questions.size)
  for question in 0..@questions.size {
    set.divide(@questions[question].describes, edit yes, edit no)
    if not 0 < yes.count() < size { continue }
    after_yes = @shape_of(yes)
    splits.push(Split.of(after_yes, @shape_of(no)))
  }

  splits.sort_by(split => u64(split))
  splits.dedup()
  splits
}

// Returns the shape that has exactly these splits.
fn Shapes.merge(edit self, size: Int, take splits: List<Split>) -> Shape {
  if @by_splits.get(splits) is some(known) { return known }
  shape = @add(size, splits)
  @by_splits[splits] = shape
  shape
}

fn Shapes.add(edit self, size: Int, splits: [Split]) -> Shape {
  entry = @store(size, splits)
  @entries.push(entry)
  Shape(u32(@entries.size - 1))
}

fn Shapes.store(edit self, size: Int, splits: [Split]) -> Entry {
  first_split = @all_splits.size
  @all_splits.extend(splits)
  Entry { size: u32(size), split_count: u32(splits.size), first_split }
}

// Counts the pictures of a set that some question splits off from all the rest.
fn singled_out(set: Pictures, questions: [Question]) -> Int {
  size = set.count()
  var yes = copy set, no = copy set, others = copy set
  for question in questions {
    set.divide(question.describes, edit yes, edit no)
    if yes.count() == 1 { others = others.divided(no).0 }
    if no.count() == 1 { others = others.divided(yes).0 }
  }

  size - others.count()
}
