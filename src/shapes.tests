import ./deck { Deck }

fn split_sizes(edit shapes: Shapes, shape: Shape) -> List<(Int, Int)> {
  shapes.splits(shape).map(split => (shapes.size(split.parts().0), shapes.size(split.parts().1)))
}

test "a split unpacks to the shapes that were packed" (a: u32, b: u32) {
  expect Split.of(Shape(a), Shape(b)).parts() == (Shape(min(a, b)), Shape(max(a, b)))
}

test "three questions that each halve the deck are one split" {
  game = Game.new(Deck.parse("a:\nb: x\nc: y\nd: x, y\ne: z\nf: x, z\ng: y, z\nh: x, y, z"))
  var shapes = Shapes.of(game)
  start = shapes.shape_of(game.deck.all_pictures())
  [split] = shapes.splits(start) else panic("there's one split")
  (half, other_half) = split.parts()
  expect shapes.size(start) == 8
    and half == other_half
    and split_sizes(edit shapes, half) == [(2, 2)]
  expect shapes.by_set.size == 1 + 6
}

test "sets of one size have different shapes if questions split them differently" {
  game = Game.new(Deck.parse("a: x\nb: x, y\nc: x, z\nd: x, y, z\ne: p\nf: q\ng: r\nh:"))
  var shapes = Shapes.of(game)
  (yes, no) = game.deck.all_pictures().divided(game.questions[0].describes)
  (after_yes, after_no) = (shapes.shape_of(yes), shapes.shape_of(no))
  expect split_sizes(edit shapes, after_yes) == [(2, 2)]
  expect split_sizes(edit shapes, after_no) == [(1, 3)]
}

test "a set that can be split in every way has the ideal shape" {
  game = Game.new(Deck.parse("a: x\nb: x, y\nc: z\nd:"))
  var shapes = Shapes.of(game)
  expect shapes.shape_of(game.deck.all_pictures()) == ideal(4)
}

test "a set that's put off isn't explored until its splits are asked for" {
  game = Game.new(Deck.parse("a: p, x\nb: q, x\nc: r, y\nd: s, y\ne: t\nf:"))
  var shapes = Shapes.of(game, max_singled_out: 4)
  start = shapes.shape_of(game.deck.all_pictures())
  expect shapes.by_set.size == 1
  expect Set.of(split_sizes(edit shapes, start)) == Set.of([(1, 5), (2, 4)])
  expect shapes.by_set.size > 1
}
