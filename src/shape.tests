test "a shape unpacks to what was packed" (size: u16, wins: QuickWins, is_changed: Bool, id: u32) {
  (layer, position) = (Int(is_changed), Int(id / 2))
  shape = Shape.of(size, wins, layer, position)
  expect (shape.size(), shape.layer(), shape.position()) == (Int(size), layer, position)
  expect shape.wins_against(1) == 0 and shape.wins_against(2) == wins.against_two
  expect shape.wins_against(3) == wins.against_three
}
