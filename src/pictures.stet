// Sets of pictures, packed as bitmasks. A picture is known by its position in the deck.
import ./facts/limbs { count_of_members, keeps_answer, members_of, same_limbs, same_pictures }
import ./race { left_after }

pub const limb_bits = 64

// Picture p is bit p % 64 of limb p / 64. All of a deck's sets have the same number of limbs, which
// is one for a deck of up to 64 pictures.
pub type Pictures { pub readonly limbs: List<u64> }

pub inline spec fn Pictures.members(self) -> [Int] { members_of(@limbs) }

pub proof fn has_its_members(pictures: Pictures) {
  claim every picture: Int { pictures.members().has(picture) == pictures.has(picture) }
}

pub proof fn same_set(a: Pictures, b: Pictures) {
  claim if a.limbs.size == b.limbs.size
      and every picture: Int { a.has(picture) == b.has(picture) } {
    a == b
  }

  if a.limbs.size == b.limbs.size and every picture: Int { a.has(picture) == b.has(picture) } {
    has_its_members(a)
    has_its_members(b)
    same_pictures(a.members(), b.members())
    same_limbs(a.limbs, b.limbs)
  }
}

pub fn Pictures.empty(deck_size: Size) -> Pictures {
  claim every picture: Int { not result.has(picture) }

  Pictures { limbs: List.filled(deck_size.ceil_div(limb_bits), u64(0)) }
}

pub fn Pictures.all(deck_size: Size) -> Pictures {
  claim every picture: Int { result.has(picture) == (0 <= picture < deck_size) }

  var all = Pictures.empty(deck_size)
  for picture in 0..deck_size { all.toggle(picture) }

  all
}

pub fn Pictures.has(self, picture: Int) -> Bool {
  0 <= picture < limb_bits * @limbs.size
    and has_bit(@limbs[picture / limb_bits], picture % limb_bits)
}

pub inline fn Pictures.count(self) -> Int {
  claim result == @members().size

  var count = 0
  for limb in @limbs { count += limb.count_ones() }
  proof count_of_members(@limbs)
  count
}

pub fn Pictures.is_empty(self) -> Bool {
  claim result == every picture: Int { not @has(picture) }

  proof has_its_members(self)
  @count() == 0
}

// Adds the picture if it's missing, and removes it otherwise.
pub fn Pictures.toggle(edit self, picture: Size) {
  require picture < limb_bits * @limbs.size
  claim @limbs.size == old @limbs.size
  claim every other: Int { @has(other) == ((old self).has(other) != (other == picture)) }

  @limbs[picture / limb_bits] = with_bit_flipped(@limbs[picture / limb_bits], picture % limb_bits)
}

// Returns the pictures that are left after a yes, and those that are left after a no.
pub fn Pictures.divided(self, described: Pictures) -> (Pictures, Pictures) {
  require described.limbs.size == @limbs.size
  claim every picture: Int {
    result.0.has(picture) == (@has(picture) and described.has(picture))
  }

  claim every picture: Int {
    result.1.has(picture) == (@has(picture) and not described.has(picture))
  }

  claim result.0.limbs.size == @limbs.size and result.1.limbs.size == @limbs.size
  claim result.0.members() == left_after(@members(), described.members(), true)
  claim result.1.members() == left_after(@members(), described.members(), false)

  var yes = copy self, no = copy self
  for at, limb in @limbs {
    yes.limbs[at] = limb & described.limbs[at]
    no.limbs[at] = limb & ~described.limbs[at]
  }

  proof keeps_answer(@limbs, described.limbs, true, yes.limbs)
  proof keeps_answer(@limbs, described.limbs, false, no.limbs)
  (yes, no)
}

// Lists the pictures in the deck's order.
pub fn Pictures.list(self) -> List<Int> {
  var pictures = List<Int>()
  for at, limb in @limbs {
    var rest = limb
    while rest != 0 {
      pictures.push(limb_bits * at + rest.trailing_zeros())
      rest &= rest - 1
    }
  }

  pictures
}

pub fn has_bit(limb: u64, bit: Int) -> Bool { 0 <= bit < limb_bits and (limb >> bit) & 1 == 1 }

fn with_bit_flipped(limb: u64, bit: Int) -> u64 {
  require 0 <= bit < limb_bits
  claim every other in 0..64 {
    has_bit(result, other) == (has_bit(limb, other) != (other == bit))
  } by bits

  limb ^ (u64(1) << bit)
}
