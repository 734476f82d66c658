// Keys are drawn from few values, so that many are repeated, and some are all zeros.
test "it holds what the built-in Map does" (entries: List<(u8, Bool, u16)>) {
  var table = KeyTable.new(2), model = Map<List<u64>, Int>()
  for (low, high, value) in entries {
    key: List<u64> = [u64(low), if high { u64.max_value() } else { 0 }]
    expect table.get(key) == model.get(key)
    table.put(key, value)
    model[key] = value
    expect table.size == model.size
  }

  for key, value in model { expect table.get(key) == value }
}

test "growing loses nothing" {
  var table = KeyTable.new(1)
  for n in 0..5000 { table.put([u64(n) << 20], n) }
  expect table.size == 5000 and table.get([1]) is none
  for n in 0..5000 { expect table.get([u64(n) << 20]) == n }
}

test "a search wraps around from the last slot to the first" {
  last_slot = u64((1 << initial_slot_bits) - 1)
  colliding = List
    .filled_by(1000, n => u64(n))
    .filter(n => hash([n]) >> (64 - initial_slot_bits) == last_slot)
  var table = KeyTable.new(1)
  for value, key in colliding[..3] { table.put([key], value) }
  expect table.cells[1] == colliding[1] and table.get([colliding[2]]) == 2
  expect table.get([colliding[3]]) is none
}
