fn written(count: Size, total: Size) -> Text { Chance.of(count, total).with_percent() }

test written {
  0, 9     => "0 (0%)"
  9, 9     => "1 (100%)"
  6, 9     => "2/3 (67%)"
  2, 16    => "1/8 (13%)"
  1, 576   => "1/576 (<1%)"
  575, 576 => "575/576 (>99%)"
}

test "a chance is in its lowest terms" (won: u16, lost: u16) {
  chance = Chance.of(Int(won), Int(won) + Int(lost) + 1)
  expect chance.numerator.gcd(chance.denominator) == 1
  expect chance.opposite() == Chance.of(Int(lost) + 1, Int(won) + Int(lost) + 1)
}
