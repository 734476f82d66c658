import ../test/helpers { game_from, masked }
import ./plain { Grid }

fn shapes_for(text: Str) -> Shapes<1> { Shapes(Questions<1>.of(game_from(text))) }

fn all_splits(edit shapes: Shapes<1>, shape: Shape) -> List<Split> {
  var splits = List<Split>(), sizes = shapes.sizes(shape)
  while sizes.pop_first() is some(size) {
    var cursor = shapes.splits_of(shape, size)
    while shapes.next(edit cursor) is some(split) { splits.push(split) }
  }

  splits
}

fn split_sizes(edit shapes: Shapes<1>, shape: Shape) -> List<(Int, Int)> {
  all_splits(edit shapes, shape).map(split => (split.small.size(), split.large.size()))
}

test "three questions that each halve the deck are one split" {
  var shapes = shapes_for("a:\nb: x\nc: y\nd: x, y\ne: z\nf: x, z\ng: y, z\nh: x, y, z")
  start = shapes.shape_of(shapes.questions.all)
  [split] = all_splits(edit shapes, start) else panic("there's one split")
  expect start.size() == 8 and split.small == split.large
  expect split_sizes(edit shapes, split.small) == [(2, 2)]
  expect shapes.layers[lasting].by_set.size == 1 + 6
}

test "sets of one size have different shapes if questions split them differently" {
  var shapes = shapes_for("a: x\nb: x, y\nc: x, z\nd: x, y, z\ne: p\nf: q\ng: r\nh:")
  (after_yes, after_no) =
    (shapes.shape_of(masked([0, 1, 2, 3])), shapes.shape_of(masked([4, 5, 6, 7])))
  expect split_sizes(edit shapes, after_yes) == [(2, 2)]
  expect split_sizes(edit shapes, after_no) == [(1, 3)]
}

test "a set that can be split in every way has the ideal shape" {
  var shapes = shapes_for("a: x\nb: x, y\nc: z\nd:")
  expect shapes.shape_of(shapes.questions.all) == ideal(4)
}

test "a set that isn't merged isn't explored until its splits are asked for" {
  var shapes = shapes_for("a: p, x\nb: q, x\nc: r, y\nd: s, y\ne: t\nf:\ng: u")
  start = shapes.shape_of(masked([0, 1, 2, 3, 4, 5]))
  expect shapes.layers[lasting].by_set.size == 1
  expect Set.of(split_sizes(edit shapes, start)) == Set.of([(1, 5), (2, 4)])
  expect shapes.layers[lasting].by_set.size > 1
}

test "a shape has just the splits that its set has" (seed: u32, words: u8) {
  grid = plain.sample(seed, 4 + Int(seed % 5), words % 6)
  var shapes = shapes_for(grid.file())

  // The whole deck is merged at once, but a part of it isn't.
  for left in [grid.everyone()[1..].list(), grid.everyone()] {
    shape = shapes.shape_of(masked(left))
    expect described(edit shapes, shape) == plainly_described(grid, left)
  }
}

// Writes out a shape in full, so that two sets play alike exactly if they're written alike.
fn described(edit shapes: Shapes<1>, shape: Shape) -> Text {
  var splits = List<List<Text>>()
  for split in all_splits(edit shapes, shape) {
    splits.push([described(edit shapes, split.small), described(edit shapes, split.large)])
  }

  written(splits)
}

fn plainly_described(grid: Grid, left: [Int]) -> Text {
  written(
    grid.open_words(left).map(
      word => [true, false].map(
        answer => plainly_described(grid, grid.left_after(left, word, answer))
      )
    )
  )
}

fn written(splits: [List<Text>]) -> Text {
  "({Set.of(splits.map(parts => parts.sorted().join("+"))).keys().sorted().join(" ")})"
}

test "large sets that play alike are merged, once enough work has come up with no new set" {
  describes = List.filled_by(4, bit => List.filled_by(16, picture => (picture >> bit) & 1 == 1))
  var shapes = shapes_for(Grid { size: 16, describes }.file())
  (first, second) = (masked([0, 1, 2, 3, 4, 5, 6, 7]), masked([1, 3, 5, 7, 9, 11, 13, 15]))
  earlier = shapes.shape_of(second)
  expect shapes.shape_of(first) != earlier
  for _ in 0..usual_patience * min_sets_for_round { shapes.count_position() }
  expect shapes.shape_of(first) == earlier and shapes.shape_of(second) == earlier
}

test "a regular deck is merged from the start, and an irregular one is given up" {
  describes = List.filled_by(6, bit => List.filled_by(48, picture => (picture >> bit) & 1 == 1))
  (grid, is_regular) = each((Grid { size: 48, describes }, true), (plain.sample(1, 48, 20), false))
  var shapes = shapes_for(grid.file())
  _ = shapes.shape_of(shapes.questions.all)
  expect shapes.is_regular == is_regular and shapes.layers[lasting].by_set.size < 1000
}
