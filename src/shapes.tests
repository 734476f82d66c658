import ./deck { Deck }
import ./game { Game }
import ./helpers { masked }
import ./plain { Grid }

fn shapes_for(text: Str, trial_shapes: Int = usual_trial_shapes) -> Shapes<1> {
  Shapes(Questions<1>.of(Game.new(Deck.parse(text))), trial_shapes)
}

fn all_splits(edit shapes: Shapes<1>, shape: Shape) -> List<Split> {
  var splits = List<Split>(), sizes = shapes.sizes(shape)
  while sizes.pop_first() is some(size) {
    var cursor = shapes.splits_of(shape, size)
    while shapes.next(edit cursor) is some(split) { splits.push(split) }
  }

  splits
}

fn split_sizes(edit shapes: Shapes<1>, shape: Shape) -> List<(Int, Int)> {
  all_splits(edit shapes, shape).map(split => (split.small.size(), split.large.size()))
}

test "three questions that each halve the deck are one split" {
  var shapes = shapes_for("a:\nb: x\nc: y\nd: x, y\ne: z\nf: x, z\ng: y, z\nh: x, y, z")
  start = shapes.shape_of(shapes.questions.all)
  [split] = all_splits(edit shapes, start) else panic("there's one split")
  expect start.size() == 8 and split.small == split.large
  expect split_sizes(edit shapes, split.small) == [(2, 2)]
  expect shapes.layers[lasting].by_set.size == 1 + 6
}

test "sets of one size have different shapes if questions split them differently" {
  var shapes = shapes_for("a: x\nb: x, y\nc: x, z\nd: x, y, z\ne: p\nf: q\ng: r\nh:")
  (after_yes, after_no) =
    (shapes.shape_of(masked([0, 1, 2, 3])), shapes.shape_of(masked([4, 5, 6, 7])))
  expect split_sizes(edit shapes, after_yes) == [(2, 2)]
  expect split_sizes(edit shapes, after_no) == [(1, 3)]
}

test "a set that can be split in every way has the ideal shape" {
  var shapes = shapes_for("a: x\nb: x, y\nc: z\nd:")
  expect shapes.shape_of(shapes.questions.all) == ideal(4)
}

test "a set that isn't merged isn't explored until its splits are asked for" {
  var shapes = shapes_for("a: p, x\nb: q, x\nc: r, y\nd: s, y\ne: t\nf:", trial_shapes: 0)
  start = shapes.shape_of(shapes.questions.all)
  expect shapes.layers[lasting].by_set.size == 1
  expect Set.of(split_sizes(edit shapes, start)) == Set.of([(1, 5), (2, 4)])
  expect shapes.layers[lasting].by_set.size > 1
}

test "a shape has just the splits that its set has" (seed: u32, words: u8, trial_shapes: u8) {
  grid = plain.sample(seed, 4 + Int(seed % 4), words % 6)
  var shapes = shapes_for(grid.file(), trial_shapes % 4)
  start = shapes.shape_of(shapes.questions.all)
  expect described(edit shapes, start) == plainly_described(grid, grid.everyone())
}

// Writes out a shape in full, so that two sets play alike exactly if they're written alike.
fn described(edit shapes: Shapes<1>, shape: Shape) -> Text {
  var splits = List<List<Text>>()
  for split in all_splits(edit shapes, shape) {
    splits.push([described(edit shapes, split.small), described(edit shapes, split.large)])
  }

  written(splits)
}

fn plainly_described(grid: Grid, left: [Int]) -> Text {
  written(
    grid.open_words(left).map(
      word => [true, false].map(
        answer => plainly_described(grid, grid.left_after(left, word, answer))
      )
    )
  )
}

fn written(splits: [List<Text>]) -> Text {
  "({Set.of(splits.map(parts => parts.sorted().join("+"))).keys().sorted().join(" ")})"
}
