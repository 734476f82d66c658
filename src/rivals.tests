import ../test/helpers { game_from, masked }

// Each group of four can be halved in two ways, and the nouns single out one or two of them.
const groups = """
  a0: a, hat, happy, ant
  a1: a, hat
  a2: a, happy
  a3: a
  b0: b, hat, happy
  b1: b, hat
  b2: b, happy, bee
  b3: b
  c0: hat, happy, cat
  c1: hat, cow
  c2: happy
  c3:
  """

test "sets of one shape are told apart by their lots, until the endgame is near" {
  var shapes = Shapes(Questions<1>.of(game_from(groups))), rivals = Rivals<1>()
  (a, b, c) = (masked([0, 1, 2, 3]), masked([4, 5, 6, 7]), masked([8, 9, 10, 11]))
  expect shapes.shape_of(a) == shapes.shape_of(c)
  expect [a, b, c].map(set => rivals.stand_in(edit shapes, :rival, 4, set)) == [a, a, c]
  expect [a, b, c].map(set => rivals.stand_in(edit shapes, :mine, 4, set)) == [a, a, a]
}
