import ./chance { Chance }

// Both parts are multiplied by a number of several limbs.
fn inflated(count: Int, total: Int) -> LongChance {
  factor = Nat.from_u64(3).pow(100)
  LongChance.of(Nat.from_u64(u64(count)).mul(factor), Nat.from_u64(u64(total)).mul(factor))
}

test "it's written and compared as a short chance is" (won: u16, lost: u16, other: u8) {
  (count, total) = (Int(won), max(Int(won) + Int(lost), 1))
  (long, short) = (inflated(count, total), Chance.of(count, total))
  expect long.with_percent() == short.with_percent()
  expect long.is_above(inflated(Int(other), 255)) == short.is_above(Chance.of(Int(other), 255))
  expect not long.is_above(long)
}

test "no digit of a long fraction is lost" {
  total = Nat.from_u64(10).pow(40)
  tiny = LongChance.of(Nat.from_u64(1), total)
  expect tiny.with_percent() == "1/1{"0".repeat(40)} (<1%)" and tiny.is_above(LongChance.zero())

  nearly = LongChance.of(total, total.add(Nat.from_u64(1)))
  expect nearly.percent() == ">99%" and inflated(1, 1).is_above(nearly)
  expect inflated(1, 8).percent() == "13%"
}
