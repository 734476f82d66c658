// Merges sets of more than five pictures, once that's worth the trouble.
//
// Finding such a set's shape means visiting every set that it leads to, though the solver needs few
// of those, and in most decks they're seldom alike. But in some, the same few sets meet each other
// in a great many positions. So merging is tried in two ways:
// - at the start, until it has come up with too many shapes. That's enough for a *regular* deck,
//   such as one with every mix of some colors and sizes.
// - after much work that came up with few new sets, for about as long as that work took.
//
// A shape that has been handed out stays valid, so merging can come in the middle of a search. It
// changes the time that a deck takes, and never its chances.
part of shapes

// A new set accounts for this many positions. These numbers were chosen by timing.
const usual_patience = 32
const positions_per_merge = 8
const min_sets_for_round = 4096
const sets_per_shape = 8
const sets_per_deal = 16

// Merging stops when it has been through this many sets, or has found this many different shapes.
data Allowance { sets: Int, shapes: Int }

// Merges all of a deck's sets if it's regular. A changed deck is tried if the original was.
fn Shapes.merge_deck<n>(edit self, layer: Int) {
  if layer == changed and not @is_regular { return }
  size = @questions.all.count()
  var allowance = Allowance {
    sets: sets_per_deal * size * size,
    shapes: size + layer * @layers[lasting].by_set.size / sets_per_shape,
  }

  is_merged = @merge(@questions.all, edit allowance) is not none
  if layer == lasting { @is_regular = is_merged }
}

// Call this for each position that's worked on.
pub inline fn Shapes.count_position<n>(edit self) {
  @surplus += 1
  sets = @layers[lasting].by_set.size + @layers[changed].by_set.size
  if @surplus > @patience * max(sets, min_sets_for_round) / 4 { @merge_some() }
}

inline fn Shapes.count_new_set<n>(edit self) { @surplus = max(@surplus - @patience, 0) }

// Merges the sets that are in use, beginning with the smallest.
fn Shapes.merge_some<n>(edit self) {
  earned = @surplus.ceil_div(positions_per_merge)
  var allowance = Allowance { sets: earned, shapes: earned }, sets = List<Mask<n>>()
  for layer in @layers {
    for entry in layer.entries {
      if entry.split_count == 0 { sets.push(entry.set) }
    }
  }

  sets.sort_by_int(set => set.count())
  for set in sets {
    if @merge(set, edit allowance) is none { break }
  }

  @surplus = 0
}

// Returns a set's merged shape, or none if that takes more than the allowance.
fn Shapes.merge<n>(edit self, set: Mask<n>, edit allowance: Allowance) -> Shape? {
  shape = @shape_of(set)
  if shape.is_ideal() or @entry(shape).split_count > 0 { return shape }

  var splits = List<Split>(), sizes = @sizes(shape)
  while sizes.pop_last() is some(size) {
    var parts = Parts(size, @entry(shape).singles)
    while parts.next(@questions, set) is some(part) {
      if allowance.sets <= 0 or allowance.shapes <= 0 { return none }
      a = try @merge(part, edit allowance)
      b = try @merge(set.without(part), edit allowance)
      is_in_order = (a.size(), a.id()) <= (b.size(), b.id())
      splits.push(
        if is_in_order { Split { small: a, large: b } } else { Split { small: b, large: a } }
      )
    }
  }

  allowance.sets -= 1
  splits.sort_by(split => (u64(split.small), u64(split.large)))
  splits.dedup()
  for searched in lasting..=shape.layer() {
    if @layers[searched].by_splits.get(splits) is some(alike) {
      @layers[@layer_of(set)].by_set.put(set.limbs, alike)
      return alike
    }
  }

  // The first set with these splits keeps its shape, and so all that's known about it.
  allowance.shapes -= 1
  edit layer = @layers[shape.layer()]
  layer.entries[shape.position()].first_split = u32(layer.splits.size)
  layer.entries[shape.position()].split_count = u32(splits.size)
  layer.splits.extend(splits)
  layer.by_splits[splits] = shape
  shape
}
