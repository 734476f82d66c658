import ./shape { QuickWins }

test "the formula for ideal shapes gives the best of all splits" {
  for mover in 2..=70 {
    for rival in 2..=70 {
      losses = List.filled_by(mover - 1, at => [at + 1, mover - at - 1].sum(part => if part == 1 {
        0
      } else {
        ideal_wins(rival, part)
      }))

      expect losses.min() == mover * rival - ideal_wins(mover, rival)
    }
  }
}

test "a chance against one size is passed on to the larger ones, and rounded up" {
  shape = Shape.of(9, QuickWins { against_two: 2, against_three: 6 }, changed, 3)
  hands: Hands = proof_only([])
  var ledger = Ledger<1>.new()
  ledger.prepare(shape, each(7, 10, 20), hands)
  ledger.record(shape, ideal(7), between(24, 25), hands)
  ledger.prepare(shape, 12, hands)
  expect ledger.bounds(shape, ideal(7), hands) == between(24, 25)
  expect ledger.bounds(shape, ideal(8), hands) == between(28, ideal_wins(9, 8))
  expect ledger.bounds(shape, ideal(10), hands).low == 35
    and ledger.bounds(shape, ideal(12), hands).low == 42
  expect ledger.bounds(shape, ideal(6), hands).low == 0

  ledger.forget_change()
  expect ledger.bounds(shape, ideal(7), hands) == between(0, ideal_wins(9, 7))
}

test "bounds unpack to what was packed" (small: (u16, u16), large: Bounds) {
  expect Packed<1>.of(between(small.0, small.1)).bounds() == between(small.0, small.1)
  expect Packed<2>.of(large).bounds() == large and Packed<5>.of(large).bounds() == large
}
