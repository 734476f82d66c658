// A set of pictures in the form that the solver uses: a bitmask of `n` limbs, which needs no heap.
// A deck of up to 63 pictures gets one limb, since a suggestion may add a picture.
import ./facts/limbs {
  count_of_members, has_either, is_set, keeps_answer, loses_first, loses_last, members_are_set,
  members_of, same_limbs, same_pictures,
}
import ./pictures { Pictures, limb_bits }
import ./race { divides, left_after }

// Picture p is bit p % 64 of limb p / 64, as it is in a Pictures.
pub data Mask<n> { limbs: [u64; n] }

pub inline spec fn Mask.members<n>(self) -> [Int] { members_of(@limbs) }

pub spec fn Mask.has<n>(self, picture: Int) -> Bool {
  opaque

  claim if result { 0 <= picture < limb_bits * n }

  @members().has(picture)
}

pub proof fn Mask.lists_what_it_has<n>(self) {
  claim every picture in @members() { @has(picture) }
  claim every picture: Int { @has(picture) == @members().has(picture) }
}

pub proof fn Mask.has_the_same_as<n>(self, other: Mask<n>) {
  claim if every picture: Int { @has(picture) == other.has(picture) } { self == other }

  if every picture: Int { @has(picture) == other.has(picture) } {
    same_pictures(@members(), other.members())
    same_limbs(@limbs, other.limbs)
  }
}

pub inline fn Mask.empty<n>() -> Mask<n> {
  claim result.members().is_empty() and every picture: Int { not result.has(picture) }

  empty = Mask { limbs: [0; n] }
  proof members_are_set(empty.limbs)
  empty
}

pub fn Mask.of<n>(pictures: Pictures) -> Mask<n> {
  require pictures.limbs.size <= n
  claim every picture: Int { result.has(picture) == pictures.has(picture) }
  claim result.members() == pictures.members()

  var mask = Mask<n>.empty()
  for at, limb in pictures.limbs { mask.limbs[at] = limb }
  proof {
    members_are_set(mask.limbs)
    members_are_set(pictures.limbs)
    prove every picture: Int {
      is_set(mask.limbs, picture) == is_set(pictures.limbs, picture)
    }

    same_pictures(mask.members(), pictures.members())
  }

  mask
}

pub inline fn Mask.only<n>(picture: Int) -> Mask<n> {
  require 0 <= picture < limb_bits * n
  claim result.members() == [picture]
    and every other: Int { result.has(other) == (other == picture) }

  var mask = Mask<n>.empty()
  mask.limbs[picture / limb_bits] = u64(1) << (picture % limb_bits)
  proof {
    members_are_set(mask.limbs)
    prove every other: Int { is_set(mask.limbs, other) == (other == picture) }
    same_pictures(mask.members(), [picture])
  }

  mask
}

pub inline fn Mask.count<n>(self) -> Int {
  claim result == @members().size

  var count = 0
  for at in 0..n { count += @limbs[at].count_ones() }

  proof count_of_members(@limbs)
  count
}

pub inline fn Mask.is_empty<n>(self) -> Bool {
  claim result == @members().is_empty()
  claim if result {
    every picture: Int { not @has(picture) }
  } else {
    @has(@members()[0])
  }

  var any = u64(0)
  for at in 0..n {
    invariant (any == 0) == (@limbs[..at].sum(limb => limb.count_ones()) == 0)

    any |= @limbs[at]
  }

  proof count_of_members(@limbs)
  any == 0
}

// Returns the pictures that are left after a yes to a question that describes these.
pub inline fn Mask.among<n>(self, described: Mask<n>) -> Mask<n> {
  claim every picture: Int {
    result.has(picture) == (@has(picture) and described.has(picture))
  }

  claim result.members() == left_after(@members(), described.members(), true)

  var yes = copy self
  for at in 0..n { yes.limbs[at] &= described.limbs[at] }
  proof keeps_answer(@limbs, described.limbs, true, yes.limbs)
  yes
}

// Returns the pictures that are left after a no.
pub inline fn Mask.without<n>(self, described: Mask<n>) -> Mask<n> {
  claim every picture: Int {
    result.has(picture) == (@has(picture) and not described.has(picture))
  }

  claim result.members() == left_after(@members(), described.members(), false)

  var no = copy self
  for at in 0..n { no.limbs[at] &= ~described.limbs[at] }
  proof keeps_answer(@limbs, described.limbs, false, no.limbs)
  no
}

pub inline fn Mask.plus<n>(self, other: Mask<n>) -> Mask<n> {
  claim every picture: Int { result.has(picture) == (@has(picture) or other.has(picture)) }

  var both = copy self
  for at in 0..n { both.limbs[at] |= other.limbs[at] }
  proof has_either(@limbs, other.limbs, both.limbs)
  both
}

pub inline fn Mask.meets<n>(self, other: Mask<n>) -> Bool {
  claim result == (left_after(@members(), other.members(), true).size > 0)
  claim result == any picture: Int { @has(picture) and other.has(picture) }

  not @among(other).is_empty()
}

pub inline fn Mask.is_divided_by<n>(self, described: Mask<n>) -> Bool {
  claim result == divides(described.members(), @members())

  @meets(described) & (not @without(described).is_empty())
}

// Removes the first picture, and returns it.
pub inline fn Mask.pop_first<n>(edit self) -> Int? {
  claim result == (old self).members().first()
  claim every picture: Int {
    @has(picture) == ((old self).has(picture) and result != picture)
  }

  claim every picture: Int {
    if (old self).has(picture) { result is some(first) and first <= picture }
  }

  claim if result is some(first) { (old self).has(first) }
  claim @members().size == max((old self).members().size - 1, 0)

  for at in 0..n {
    limb = @limbs[at]
    if limb != 0 {
      @limbs[at] = limb & (limb - 1)
      proof loses_first(old @limbs, at, @limbs)
      return limb_bits * at + limb.trailing_zeros()
    }
  }

  none
}

// Removes the last picture, and returns it.
pub inline fn Mask.pop_last<n>(edit self) -> Int? {
  claim result == (old self).members().last()
  claim every picture: Int {
    if (old self).has(picture) { result is some(last) and picture <= last }
  }

  claim if result is some(last) { (old self).has(last) }
  claim every picture: Int {
    @has(picture) == ((old self).has(picture) and result != picture)
  }

  for at in reverse 0..n {
    limb = @limbs[at]
    if limb != 0 {
      bit = limb.bit_width() - 1
      @limbs[at] = limb ^ (u64(1) << bit)
      proof loses_last(old @limbs, at, bit, @limbs)
      return limb_bits * at + bit
    }
  }

  none
}
