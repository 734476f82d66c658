// Merges sets of more than five pictures, once that's worth the trouble.
//
// Finding such a set's shape means visiting every set that it leads to, though the solver needs few
// of those, and in most decks they're seldom alike. But in some, the same few sets meet each other
// in a great many positions. So merging is tried in two ways:
// - at the start, until it has come up with too many shapes. That's enough for a *regular* deck,
//   such as one with every mix of some colors and sizes.
// - after much work that came up with few new sets, for about as long as that work took.
//
// A shape that has been handed out stays valid, so merging can come in the middle of a search. It
// changes the time that a deck takes, and never its chances.
part of shapes

// A new set accounts for this many positions. These numbers were chosen by timing.
const usual_patience = 32
const positions_per_merge = 8
const min_sets_for_round = 4096
const sets_per_shape = 8
const sets_per_deal = 16

// Merging stops when it has been through this many sets, or has found this many different shapes.
data Allowance { sets: Int, shapes: Int }

// Merges all of a deck's sets if it's regular. A changed deck is tried if the original was.
fn Shapes.merge_deck<n>(edit self, layer: Int) {
  claim if (old self).is_sound() and is_playable((old self).hand_of(old @questions.all)) {
    @follows(old self)
  }

  if layer == changed and not @is_regular { return }
  size = @questions.all.count()
  var allowance = Allowance {
    sets: sets_per_deal * size * size,
    shapes: size + layer * @layers[lasting].by_set.size / sets_per_shape,
  }

  is_merged = @merge(@questions.all, edit allowance) is not none
  if layer == lasting { @is_regular = is_merged }
}

// Call this for each position that's worked on.
pub inline fn Shapes.count_position<n>(edit self) {
  claim if (old self).is_sound() { @follows(old self) }

  @surplus += 1
  sets = @layers[lasting].by_set.size + @layers[changed].by_set.size
  if @surplus > @patience * max(sets, min_sets_for_round) / 4 { @merge_some() }
}

inline fn Shapes.count_new_set<n>(edit self) { @surplus = max(@surplus - @patience, 0) }

// Merges the sets that are in use, beginning with the smallest.
fn Shapes.merge_some<n>(edit self) {
  spec was_sound = (old self).is_sound()
  claim if was_sound { @follows(old self) }

  earned = @surplus.ceil_div(positions_per_merge)
  var allowance = Allowance { sets: earned, shapes: earned }
  var sets = @layers[lasting].unmerged_sets() + @layers[changed].unmerged_sets()
  prove if was_sound {
    every set in sets { is_playable(@hand_of(set)) }
  }

  sets.sort_by_int(set => set.count())
  for set in sets {
    invariant if was_sound { @follows(old self) }

    if @merge(set, edit allowance) is none { break }
  }

  @surplus = 0
}

fn Layer.unmerged_sets<n>(self) -> List<Mask<n>> {
  claim every set in result {
    any entry in @entries { entry.set == set }
  }

  var sets = List<Mask<n>>()
  for entry in @entries {
    if entry.split_count == 0 { sets.push(entry.set) }
  }

  sets
}

// Returns a set's merged shape, or none if that takes more than the allowance.
fn Shapes.merge<n>(edit self, set: Mask<n>, edit allowance: Allowance) -> Shape? {
  spec was_right = (old self).is_sound() and is_playable((old self).hand_of(set))
  claim if was_right { @follows(old self) }
  claim if was_right and result is some(merged) { @is_shape_of(merged, set) }

  shape = @shape_of(set)
  if shape.is_ideal() or @entry(shape).split_count > 0 { return shape }

  spec hand = shape.hand(@hands)
  proof @knows_entry(shape)
  var splits = try @merged_splits(@entry(shape), edit allowance)
  allowance.sets -= 1
  spec found = splits
  splits.sort_by(split => (u64(split.small), u64(split.large)))
  splits.dedup()
  proof if was_right { lists_the_same(hand, found, splits, @hands) }
  for searched in lasting..=shape.layer() {
    if @layers[searched].by_splits.get(splits) is some(alike) {
      proof if was_right {
        listed_alike(hand, alike.hand(@hands), splits, @hands)
        alike_in_turn(@hand_of(set), hand, alike.hand(@hands))
      }

      @remember(@layer_of(set), set, alike)
      return alike
    }
  }

  // The first set with these splits keeps its shape, and so all that's known about it.
  allowance.shapes -= 1
  @list_splits(shape, splits)
  shape
}

// Returns all of the splits of an entry's set, with the merged shapes of their parts.
fn Shapes.merged_splits<n>(edit self, entry: Entry<n>, edit allowance: Allowance) -> List<Split>? {
  spec hand = (old self).hand_of(entry.set)
  spec left = entry.set.members()
  spec was_right = (old self).is_sound()
    and entry.is_of_its_set(old @questions)
    and are_sizes_of(entry.sizes, hand)
  claim if was_right { @follows(old self) }
  claim if was_right and result is some(splits) { lists(hand, splits, @hands) }

  var splits = List<Split>(), sizes = copy entry.sizes
  while sizes.pop_last() is some(size) {
    invariant if was_right { @follows(old self) and are_offered(hand, splits, @hands) }
    invariant every smaller: Int {
      if sizes.has(smaller) { entry.sizes.has(smaller) }
    }

    invariant every a: Hand {
      every b: Hand {
        if was_right and hand.splits_into(a, b) and a.size() <= b.size() {
          sizes.has(a.size()) or has_like(splits, a, b, @hands)
        }
      }
    }

    var parts = Parts(size, entry.singles)
    proof if was_right { parts.begin_with_all(@questions, left, entry.singles) }
    while parts.next(@questions, entry.set) is some(part) {
      invariant if was_right {
        @follows(old self) and are_offered(hand, splits, @hands) and parts.are_of(@questions, left)
      }

      invariant every a: Hand {
        every b: Hand {
          if was_right and hand.splits_into(a, b) and a.size() <= b.size() {
            sizes.has(a.size())
              or has_like(splits, a, b, @hands)
              or parts.will_make(@questions, left, a, b)
          }
        }
      }

      spec hands = @hands
      split = try @merged_split(entry.set, part, edit allowance)
      proof if was_right { with_split(hand, splits, split, hands, @hands) }
      splits.push(split)
    }
  }

  proof if was_right { lists_either_way(hand, splits, @hands) }
  splits
}

inline fn Shapes.merged_split<n>(
  edit self,
  set: Mask<n>,
  part: Mask<n>,
  edit allowance: Allowance,
) -> Split? {
  spec was_right = (old self).can_split(set, part)
  claim if was_right { @follows(old self) }
  claim if was_right and result is some(split) { @is_split_by(split, set, part) }

  if allowance.sets <= 0 or allowance.shapes <= 0 { return none }
  proof parts_are_playable(
    @hand_of(set),
    @hand_of(part),
    rest_of(@questions.words(), set.members(), part.members()),
  )
  a = try @merge(part, edit allowance)
  b = try @merge(set.without(part), edit allowance)
  proof if was_right { @make_split(set, part, a, b) }
  is_in_order = (a.size(), a.id()) <= (b.size(), b.id())
  if is_in_order { Split { small: a, large: b } } else { Split { small: b, large: a } }
}

fn Shapes.list_splits<n>(edit self, shape: Shape, splits: [Split]) {
  spec was_right = (old self).is_sound()
    and shape.is_in(old @hands)
    and not shape.is_ideal()
    and lists(shape.hand(old @hands), splits, old @hands)
  claim if was_right { @follows(old self) }

  edit layer = @layers[shape.layer()]
  layer.entries[shape.position()].first_split = u32(layer.splits.size)
  layer.entries[shape.position()].split_count = u32(splits.size)
  layer.splits.extend(splits)
  layer.by_splits[splits.list()] = shape
}
