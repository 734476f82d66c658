fn set_of(members: [u8]) -> Pictures {
  var set = Pictures.empty(256)
  for member in members {
    if not set.has(member) { set.toggle(member) }
  }

  set
}

test "a full set has each picture of the deck and no other" {
  size = each(0, 1, 63, 64, 65, 128, 200)
  all = Pictures.all(size)
  expect all.count() == size and all.list() == List.filled_by(size, picture => picture)
  expect not all.has(size) and not all.has(-1)
}

test "dividing agrees with filtering a list" (remaining: List<u8>, described: List<u8>) {
  listed = Set.of(remaining).keys().sorted().map(picture => Int(picture))
  (yes, no) = set_of(remaining).divided(set_of(described))
  expect yes.list() == listed.filter(picture => described.has(u8(picture)))
  expect no.list() == listed.filter(picture => not described.has(u8(picture)))
  expect yes.count() + no.count() == listed.size
}
