// Merges the sets of pictures that play alike.
//
// Which pictures are left doesn't matter to a player's chances. All that matters is the set's
// *shape*: the ways that questions can split it, into sets that have shapes of their own. So two
// questions that lead to the same pair of shapes are equivalent, and are kept as one split. There
// are far fewer shapes than sets, and the solver's table has pairs of shapes as its keys.
import ./game { Game, Question }
import ./key_table { KeyTable }
import ./pictures { Pictures }

// With no look-alikes, a set of up to three pictures can be split into any two sizes.
const always_ideal = 3

pub type Shape = distinct u32

// Two shapes in no particular order, since it makes no difference which of them a yes leaves.
pub type Split = distinct u64

pub inline fn Split.of(a: Shape, b: Shape) -> Split {
  Split((u64(min(u32(a), u32(b))) << 32) | u64(max(u32(a), u32(b))))
}

pub inline fn Split.parts(self) -> (Shape, Shape) {
  (Shape(u32(u64(self) >> 32)), Shape(u32.wrap(u64(self))))
}

// The shape of a set that questions can split in every way, as can each of its parts.
pub inline fn ideal(size: Int) -> Shape { Shape(u32(size)) }

pub type Shapes {
  sizes: List<u32> = [],
  // Shape s has the splits from starts[s] up to starts[s + 1].
  starts: List<Int> = [0],
  all_splits: List<Split> = [],
  by_set: KeyTable,
}

// This is only needed while the shapes are being found.
type BySplits = Map<List<Split>, Shape>

// Finds the shape of every set that the game's questions can leave.
pub fn Shapes.of(game: Game) -> Shapes {
  all = game.deck.all_pictures()
  var shapes = Shapes { by_set: KeyTable.new(all.limbs.size) }, by_splits = BySplits()

  // The ideal shapes come first, so that each one's number is its size.
  for size in 0..=all.count() {
    splits = List.filled_by(size / 2, n => Split.of(ideal(n + 1), ideal(size - n - 1)))
    by_splits[splits] = shapes.add(size, splits)
  }

  if all.count() > always_ideal { _ = shapes.explore(all, game.questions, edit by_splits) }
  shapes
}

pub inline fn Shapes.size(self, shape: Shape) -> Int { @sizes[u32(shape)] }

pub inline fn Shapes.splits(self, shape: Shape) -> [Split] {
  @all_splits[@starts[u32(shape)]..@starts[u32(shape) + 1]]
}

// The set has to be one that the game's questions can leave.
pub inline fn Shapes.shape_of(self, set: Pictures) -> Shape {
  @find(set, set.count()) else panic("no questions leave this set")
}

inline fn Shapes.find(self, set: Pictures, size: Int) -> Shape? {
  if size <= always_ideal { ideal(size) } else { Shape(u32(try @by_set.get(set.limbs))) }
}

// Finds the shape of a set that hasn't been seen before.
fn Shapes.explore(
  edit self,
  set: Pictures,
  questions: [Question],
  edit by_splits: BySplits,
) -> Shape {
  size = set.count()
  var yes = copy set, no = copy set, splits = List<Split>()
  splits.reserve(questions.size)
  for question in questions {
    set.divide(question.describes, edit yes, edit no)
    yes_size = yes.count()
    if yes_size == 0 or yes_size == size { continue }
    after_yes = @find(yes, yes_size) else @explore(yes, questions, edit by_splits)
    after_no = @find(no, size - yes_size) else @explore(no, questions, edit by_splits)
    splits.push(Split.of(after_yes, after_no))
  }

  splits.sort_by(split => u64(split))
  splits.dedup()
  shape = by_splits.get_or_insert_by(splits, () => @add(size, splits))
  @by_set.put(set.limbs, u32(shape))
  shape
}

fn Shapes.add(edit self, size: Int, splits: [Split]) -> Shape {
  @sizes.push(u32(size))
  @all_splits.extend(splits)
  @starts.push(@all_splits.size)
  Shape(u32(@sizes.size - 1))
}
