// A hash table from keys of a fixed number of limbs to numbers, with open addressing. Each value is
// stored beside its key, so most lookups touch one cache line.

const initial_slot_bits = 6
const golden_ratio: u64 = 0x9e37_79b9_7f4a_7c15

// A slot is a value plus one, or 0 if it's empty, and then a key. At least half of them are empty.
pub type KeyTable { key_size: Size, slot_bits: Int, cells: List<u64>, pub readonly size: Size }
  where 1 <= slot_bits <= 56

pub fn KeyTable.new(key_size: Size) -> KeyTable { KeyTable.with_slots(key_size, initial_slot_bits) }

pub inline fn KeyTable.get(self, key: [u64]) -> Int? {
  stored = @cells[@find_slot(key)]
  if stored == 0 { none } else { Int(stored - 1) }
}

pub fn KeyTable.put(edit self, key: [u64], value: Size) {
  if 2 * @size >= 1 << @slot_bits { @grow() }
  @store(key, u64(value) + 1)
}

fn KeyTable.with_slots(key_size: Size, slot_bits: Int) -> KeyTable {
  KeyTable { key_size, slot_bits, cells: List.filled((key_size + 1) << slot_bits, u64(0)), size: 0 }
}

inline fn KeyTable.store(edit self, key: [u64], stored: u64) {
  slot = @find_slot(key)
  if @cells[slot] == 0 { @size += 1 }
  @cells[slot] = stored
  for at, limb in key { @cells[slot + 1 + at] = limb }
}

fn KeyTable.grow(edit self) {
  var larger = KeyTable.with_slots(@key_size, @slot_bits + 1)
  for slot in @cells.chunks(@key_size + 1) {
    if slot[0] != 0 { larger.store(slot[1..], slot[0]) }
  }

  self = larger
}

// Returns the first cell of the slot that has the key, or else of the empty one where it belongs.
inline fn KeyTable.find_slot(self, key: [u64]) -> Int {
  require key.size == @key_size

  var slot = Int(hash(key) >> (64 - @slot_bits)) * (key.size + 1)
  while @cells[slot] != 0 and not holds(@cells, slot + 1, key) {
    slot += key.size + 1
    if slot == @cells.size { slot = 0 }
  }

  slot
}

// Keys are mostly one or two limbs, for which this is faster than comparing slices.
inline fn holds(cells: [u64], start: Int, key: [u64]) -> Bool {
  for at, limb in key {
    if cells[start + at] != limb { return false }
  }

  true
}

inline fn hash(key: [u64]) -> u64 {
  var state = u64(0)
  for limb in key {
    mixed = state ^ limb
    state = (mixed ^ (mixed >> 32)) *% golden_ratio
  }

  state
}
