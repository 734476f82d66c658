// Which pictures a bitmask has. Picture p is bit p % 64 of limb p / 64.
import ../pictures { has_bit }
import ../race { is_ascending, left_after }

pub spec fn is_set(limbs: [u64], picture: Int) -> Bool {
  0 <= picture < 64 * limbs.size and has_bit(limbs[picture / 64], picture % 64)
}

pub spec fn members_of(limbs: [u64]) -> [Int] {
  opaque

  claim is_ascending(result)
  claim every picture in result { 0 <= picture < 64 * limbs.size }

  range_list(0, 64 * limbs.size).filter(picture => is_set(limbs, picture))
}

pub proof fn members_are_set(limbs: [u64]) {
  claim every picture: Int { members_of(limbs).has(picture) == is_set(limbs, picture) }
}

pub proof fn same_pictures(a: [Int], b: [Int]) {
  require is_ascending(a), is_ascending(b)
  require every picture in a { b.has(picture) }
  require every picture in b { a.has(picture) }
  claim a == b
}

pub proof fn same_limbs(a: [u64], b: [u64]) {
  require a.size == b.size, a.size <= 1 << 48, members_of(a) == members_of(b)
  claim a == b

  members_are_set(a)
  members_are_set(b)
  prove every at in 0..a.size { a[at] == b[at] } by { same_bits(a[at], b[at]) }
}

proof fn same_bits(a: u64, b: u64) {
  claim if every bit in 0..64 { has_bit(a, bit) == has_bit(b, bit) } { a == b } by bits
}

pub proof fn count_of_members(limbs: [u64]) {
  claim members_of(limbs).size == limbs.sum(limb => limb.count_ones())

  count_up_to(limbs, limbs.size)
}

proof fn count_up_to(limbs: [u64], end: Int) {
  require 0 <= end <= limbs.size
  claim range_list(0, 64 * end).count(picture => is_set(limbs, picture))
    == limbs[..end].sum(limb => limb.count_ones())

  if end == 0 { return }
  count_up_to(limbs, end - 1)
  count_in_limb(limbs, end - 1, 64)
}

proof fn count_in_limb(limbs: [u64], at: Int, bits: Int) {
  require 0 <= at < limbs.size, 0 <= bits <= 64
  claim range_list(0, 64 * at + bits).count(picture => is_set(limbs, picture))
    == range_list(0, 64 * at).count(picture => is_set(limbs, picture)) + ones_below(limbs[at], bits)

  if bits == 0 { return }
  count_in_limb(limbs, at, bits - 1)
  one_more_bit(limbs[at], bits - 1)
}

spec fn ones_below(limb: u64, bits: Int) -> Int {
  require 0 <= bits <= 64

  if bits == 64 { limb.count_ones() } else { (limb & ((u64(1) << bits) - 1)).count_ones() }
}

proof fn one_more_bit(limb: u64, bit: Int) {
  require 0 <= bit < 64
  claim ones_below(limb, bit + 1) == ones_below(limb, bit) + Int(has_bit(limb, bit))
}

pub proof fn keeps_answer(set: [u64], word: [u64], answer: Bool, kept: [u64]) {
  require set.size == word.size == kept.size, set.size <= 1 << 48
  require every at in 0..set.size {
    kept[at] == set[at] & (if answer { word[at] } else { ~word[at] })
  }

  claim members_of(kept) == left_after(members_of(set), members_of(word), answer)

  members_are_set(set)
  members_are_set(word)
  members_are_set(kept)
  prove every picture: Int {
    is_set(kept, picture) == (is_set(set, picture) and is_set(word, picture) == answer)
  }

  same_pictures(members_of(kept), left_after(members_of(set), members_of(word), answer))
}

pub proof fn has_either(a: [u64], b: [u64], both: [u64]) {
  require a.size == b.size == both.size, every at in 0..a.size { both[at] == (a[at] | b[at]) }
  claim every picture: Int {
    members_of(both).has(picture) == (members_of(a).has(picture) or members_of(b).has(picture))
  }

  members_are_set(a)
  members_are_set(b)
  members_are_set(both)
}

pub proof fn loses_first(set: [u64], at: Int, rest: [u64]) {
  require 0 <= at < set.size <= 1 << 48, set[at] != 0, every earlier in 0..at { set[earlier] == 0 }
  require rest == set.with_item_at(at, set[at] & (set[at] - 1))
  claim members_of(set) == [64 * at + set[at].trailing_zeros()] + members_of(rest)

  first = 64 * at + set[at].trailing_zeros()
  lowest_bit(set[at])
  members_are_set(set)
  members_are_set(rest)
  prove every picture: Int {
    is_set(set, picture) == (is_set(rest, picture) or picture == first)
  }

  prove every picture: Int {
    if is_set(rest, picture) { first < picture }
  }

  prove every picture in members_of(rest) { first < picture }
  same_pictures(members_of(set), [first] + members_of(rest))
}

pub proof fn lowest_bit(limb: u64) {
  require limb != 0
  claim limb.trailing_zeros() < 64
  claim every bit in 0..64 {
    has_bit(limb, bit) == (has_bit(limb & (limb - 1), bit) or bit == limb.trailing_zeros())
  }

  claim every bit in 0..64 {
    if has_bit(limb & (limb - 1), bit) { limb.trailing_zeros() < bit }
  }
}

pub proof fn loses_last(set: [u64], at: Int, bit: Int, rest: [u64]) {
  require 0 <= at < set.size <= 1 << 48,
    set[at] != 0,
    every later in at + 1..set.size { set[later] == 0 }
  require bit == set[at].bit_width() - 1, rest == set.with_item_at(at, set[at] ^ (u64(1) << bit))
  claim members_of(set) == members_of(rest) + [64 * at + bit]

  last = 64 * at + bit
  highest_bit(set[at], bit)
  members_are_set(set)
  members_are_set(rest)
  prove every picture: Int {
    is_set(set, picture) == (is_set(rest, picture) or picture == last)
  }

  prove every picture: Int {
    if is_set(rest, picture) { picture < last }
  }

  prove every picture in members_of(rest) { picture < last }
  same_pictures(members_of(set), members_of(rest) + [last])
}

proof fn highest_bit(limb: u64, top: Int) {
  require limb != 0, top == limb.bit_width() - 1
  claim every bit in 0..64 {
    has_bit(limb, bit) == (has_bit(limb ^ (u64(1) << top), bit) or bit == top)
  }

  claim every bit in 0..64 {
    if has_bit(limb ^ (u64(1) << top), bit) { bit < top }
  }
}
