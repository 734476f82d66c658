import ../test/helpers { packed }

fn sorted_pictures(members: [u8]) -> List<Int> {
  Set.of(members).keys().sorted().map(picture => Int(picture))
}

fn mask_of(members: [u8]) -> Mask<4> { Mask.of(packed(sorted_pictures(members), 256)) }

fn listed(mask: Mask<4>) -> List<Int> {
  var rest = copy mask, pictures = List<Int>()
  while rest.pop_first() is some(picture) { pictures.push(picture) }
  pictures
}

test "a mask agrees with a list" (remaining: List<u8>, described: List<u8>) {
  (set, word, pictures) = (mask_of(remaining), mask_of(described), sorted_pictures(remaining))
  expect listed(set) == pictures and set.count() == pictures.size
  expect listed(set.among(word)) == pictures.filter(picture => described.has(u8(picture)))
  expect listed(set.without(word)) == pictures.filter(picture => not described.has(u8(picture)))
  expect set.plus(word) == mask_of(remaining + described)
  expect set.meets(word) == remaining.any(picture => described.has(picture))
  expect set.is_divided_by(word) == (0 < set.among(word).count() < pictures.size)

  var rest = copy set
  for picture in reverse pictures {
    expect rest.meets(Mask.only(picture))
    expect rest.pop_last() == picture
  }

  expect rest.is_empty() and rest.pop_last() is none
}
