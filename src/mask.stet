// A set of pictures in the form that the solver uses: a bitmask of `n` limbs, which needs no heap.
// For a deck of up to 64 pictures it's one machine word.
import ./pictures { Pictures, has_bit }

pub const limb_bits = 64

// Picture p is bit p % 64 of limb p / 64, as it is in a Pictures.
pub data Mask<n> { limbs: [u64; n] }

pub spec fn Mask.has<n>(self, picture: Int) -> Bool {
  0 <= picture < limb_bits * n and has_bit(@limbs[picture / limb_bits], picture % limb_bits)
}

pub inline fn Mask.empty<n>() -> Mask<n> { Mask { limbs: [0; n] } }

pub fn Mask.of<n>(pictures: Pictures) -> Mask<n> {
  require pictures.limbs.size <= n
  claim every picture: Int { result.has(picture) == pictures.has(picture) }

  var mask = Mask<n>.empty()
  for at, limb in pictures.limbs { mask.limbs[at] = limb }
  mask
}

pub inline fn Mask.only<n>(picture: Int) -> Mask<n> {
  require 0 <= picture < limb_bits * n

  var mask = Mask<n>.empty()
  mask.limbs[picture / limb_bits] = u64(1) << (picture % limb_bits)
  mask
}

pub inline fn Mask.count<n>(self) -> Int {
  var count = 0
  for at in 0..n { count += @limbs[at].count_ones() }
  count
}

pub inline fn Mask.is_empty<n>(self) -> Bool {
  var any = u64(0)
  for at in 0..n { any |= @limbs[at] }
  any == 0
}

// Returns the pictures that are left after a yes to a question that describes these.
pub inline fn Mask.among<n>(self, described: Mask<n>) -> Mask<n> {
  claim every picture: Int {
    result.has(picture) == (@has(picture) and described.has(picture))
  }

  var yes = copy self
  for at in 0..n { yes.limbs[at] &= described.limbs[at] }
  yes
}

// Returns the pictures that are left after a no.
pub inline fn Mask.without<n>(self, described: Mask<n>) -> Mask<n> {
  claim every picture: Int {
    result.has(picture) == (@has(picture) and not described.has(picture))
  }

  var no = copy self
  for at in 0..n { no.limbs[at] &= ~described.limbs[at] }
  no
}

pub inline fn Mask.plus<n>(self, other: Mask<n>) -> Mask<n> {
  var both = copy self
  for at in 0..n { both.limbs[at] |= other.limbs[at] }
  both
}

pub inline fn Mask.meets<n>(self, other: Mask<n>) -> Bool { not @among(other).is_empty() }

pub inline fn Mask.is_divided_by<n>(self, described: Mask<n>) -> Bool {
  @meets(described) & (not @without(described).is_empty())
}

// Removes the first picture, and returns it.
pub inline fn Mask.pop_first<n>(edit self) -> Int? {
  for at in 0..n {
    limb = @limbs[at]
    if limb != 0 {
      @limbs[at] = limb & (limb - 1)
      return limb_bits * at + limb.trailing_zeros()
    }
  }

  none
}

// Removes the last picture, and returns it.
pub inline fn Mask.pop_last<n>(edit self) -> Int? {
  for at in reverse 0..n {
    limb = @limbs[at]
    if limb != 0 {
      bit = limb.bit_width() - 1
      @limbs[at] = limb ^ (u64(1) << bit)
      return limb_bits * at + bit
    }
  }

  none
}
