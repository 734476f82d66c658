// A hash table whose keys are `n` limbs, with open addressing. Each value is stored beside its key,
// so most lookups touch one cache line.

const initial_slot_bits = 6

// A table is filled to a half, which is quickest, or from this size on to three quarters.
const large_slot_bits = 14

const golden_ratio: u64 = 0x9e37_79b9_7f4a_7c15

// A slot is empty if its key is all zeros.
data Slot<V, n> { key: [u64; n], value: V }

// At least a quarter of the slots are empty. `blank` is the value that those hold.
pub type KeyTable<V, n> {
  blank: V,
  slot_bits: Int,
  slots: List<Slot<V, n>>,
  pub readonly size: Size,
} where 1 <= slot_bits <= 56

// The proofs only need a table never to make an entry up. That it loses none is only tested.
pub spec fn KeyTable.holds<V: Plain, n>(self, key: [u64; n], value: V) -> Bool {
  opaque

  key != [u64(0); n] and any slot in @slots { slot.key == key and identical(slot.value, value) }
}

pub spec fn KeyTable.holds_nothing<V: Plain, n>(self) -> Bool {
  every key: [u64; n] {
    every value: V { not @holds(key, value) }
  }
}

// It holds only what it did before, and perhaps this entry.
pub spec fn KeyTable.adds_only<V: Plain, n>(
  self,
  before: KeyTable<V, n>,
  added: [u64; n],
  new: V,
) -> Bool {
  every key: [u64; n] {
    every value: V {
      if @holds(key, value) {
        before.holds(key, value) or (key == added and identical(value, new))
      }
    }
  }
}

pub fn KeyTable.new<V: Plain, n>(blank: V) -> KeyTable<V, n> {
  claim result.holds_nothing()

  KeyTable<V, n>.with_slots(blank, initial_slot_bits)
}

pub inline fn KeyTable.get<V: Plain, n>(self, key: [u64; n]) -> V? {
  claim if result is some(value) { @holds(key, value) }

  var at = @home(key)
  loop {
    slot = @slots[at]
    if is_blank(slot.key) { return none }
    if slot.key == key { return slot.value }
    at = (at + 1) & (@slots.size - 1)
  }
}

pub inline fn KeyTable.put<V: Plain, n>(edit self, key: [u64; n], value: V) {
  require not is_blank(key)
  claim @adds_only(old self, key, value)

  quarters = if @slot_bits < large_slot_bits { 2 } else { 3 }
  if 4 * @size >= quarters * @slots.size { @grow() }
  @store(key, value)
}

pub fn KeyTable.clear<V: Plain, n>(edit self) {
  if @size > 0 { @slots.fill(Slot { key: [u64(0); n], value: @blank }) }
  @size = 0
}

fn KeyTable.with_slots<V: Plain, n>(blank: V, slot_bits: Int) -> KeyTable<V, n> {
  claim result.holds_nothing()

  slots = List.filled(1 << slot_bits, Slot { key: [u64(0); n], value: blank })
  KeyTable { blank, slot_bits, slots, size: 0 }
}

inline fn KeyTable.store<V: Plain, n>(edit self, key: [u64; n], value: V) {
  claim @adds_only(old self, key, value)

  var at = @home(key)
  while @slots[at].key != key {
    if is_blank(@slots[at].key) {
      @size += 1
      break
    }

    at = (at + 1) & (@slots.size - 1)
  }

  @slots[at] = Slot { key, value }
}

fn KeyTable.grow<V: Plain, n>(edit self) {
  claim every key: [u64; n] {
    every value: V {
      if @holds(key, value) { (old self).holds(key, value) }
    }
  }

  var larger = KeyTable<V, n>.with_slots(@blank, @slot_bits + 1)
  for slot in @slots {
    if not is_blank(slot.key) { larger.store(slot.key, slot.value) }
  }

  self = larger
}

// Returns the slot where the search for a key begins.
inline fn KeyTable.home<V: Plain, n>(self, key: [u64; n]) -> Int {
  Int(hash(key) >> (64 - @slot_bits))
}

inline fn is_blank<n>(key: [u64; n]) -> Bool { key == [u64(0); n] }

inline fn hash<n>(key: [u64; n]) -> u64 {
  var state = u64(0)
  for limb in key {
    mixed = state ^ limb
    state = (mixed ^ (mixed >> 32)) *% golden_ratio
  }

  state
}
