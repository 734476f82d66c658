// Keys are drawn from few values, so that many are repeated, and some have a limb of zeros.
test "it holds what the built-in Map does" (entries: List<(u8, Bool, u16)>) {
  var table = KeyTable<u16, 2>(0), model = Map<[u64; 2], u16>()
  for (low, high, value) in entries {
    key = [u64(low), if high or low == 0 { u64.max_value() } else { 0 }]
    expect table.get(key) == model.get(key)
    table.put(key, value)
    model[key] = value
    expect table.size == model.size
  }

  for key, value in model { expect table.get(key) == value }
  table.clear()
  expect table.size == 0 and model.all((key, _) => table.get(key) is none)
}

test "growing loses nothing" {
  var table = KeyTable<Int, 1>(0)
  for n in 1..=15_000 { table.put([u64(n) << 20], n) }
  expect table.size == 15_000 and table.get([1]) is none and table.get([0]) is none
  for n in 1..=15_000 { expect table.get([u64(n) << 20]) == n }
}

test "a search wraps around from the last slot to the first" {
  var table = KeyTable<Int, 1>(0)
  colliding = List.filled_by(1000, n => u64(n)).filter(n => table.home([n]) == table.slots.size - 1)
  for value, key in colliding[..3] { table.put([key], value) }
  expect table.slots[0].key == [colliding[1]] and table.get([colliding[2]]) == 2
  expect table.get([colliding[3]]) is none
}
