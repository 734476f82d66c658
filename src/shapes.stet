// Merges the sets of pictures that play alike.
//
// Which pictures are left doesn't matter to a player's chances. All that matters is the set's
// *shape*: the ways that questions can split it, into sets that have shapes of their own. So two
// questions that lead to the same pair of shapes are equivalent, and are kept as one split.
//
// Sets of up to five pictures have 22 shapes between them, and one pass over the questions tells
// which. A larger set begins with a shape to itself, whose splits are found as the solver asks for
// them, and src/merging.stet may merge it later.
//
// A small change to the deck leaves most sets as they were. So while one is being tried, the shapes
// of the sets that it touches go in a layer of their own, and the rest are kept for later changes.
part merging, proofs/one_pass, proofs/shapes

import ./facts/hand {
  Hand, alike_in_turn, best_split, is_like_split, is_playable, like_splits_in_turn,
  like_splits_win_alike, listed_splits, no_offer_wins_more, no_split_wins_more, offers_its_splits,
  parts_are_playable, playable_if_parts_are, wins, word_for,
}
import ./facts/kinds {
  can_leave, every_five_has_a_kind, fives_play_alike, fours_play_alike, ideal_kinds, is_five,
  is_four, kind_of_five, kind_of_four, kind_without,
}
import ./facts/limbs { members_of }
import ./facts/real_hands {
  among_splits_off, can_be_among, is_part, only_one, picture_in, rest_of, stays_single, word_among,
}
import ./facts/small_hands { against_three, against_two, few_are_ideal, waiting_on_three }
import ./key_table { KeyTable }
import ./mask { Mask }
import ./parts { Parts, are_singles, makes }
import ./questions { Questions }
import ./race { divides, is_ascending, left_after }
import ./shape {
  Hands, QuickWins, Shape, Split, changed, extends, ideal, lasting, wins_waiting_on_three,
}

// With no look-alikes, a set of up to three pictures can be split into any two sizes.
const always_ideal = 3
const always_merged = 5

// `sizes` has a bit for the size of each split's smaller part. A merged shape's splits are a
// stretch of `Layer.splits`. Any other shape has none there, and is that of `set`, from which
// questions split off the pictures in `singles`.
data Entry<n> { sizes: Mask<n>, set: Mask<n>, singles: Mask<n>, first_split: u32, split_count: u32 }

type Layer<n> {
  entries: List<Entry<n>> = [],
  splits: List<Split> = [],
  by_set: KeyTable<Shape, n>,
  by_splits: Map<List<Split>, Shape> = Map(),
}

// How a changed deck differs: it has the question that describes `gained` in place of the one that
// describes `lost`, and either may be empty. That only matters to the sets that `touched` divides.
pub data Difference<n> { touched: Mask<n>, gained: Mask<n>, lost: Mask<n> }

pub fn Difference.empty<n>() -> Difference<n> {
  Difference { touched: Mask.empty(), gained: Mask.empty(), lost: Mask.empty() }
}

// `questions` are those of the changed deck, while there is one. `surplus` counts the positions
// that new sets don't account for, at `patience` each.
pub type Shapes<n> {
  pub readonly questions: Questions<n>,
  pub readonly hands: Hands = proof_only([]),
  original: Questions<n>,
  difference: Difference<n>,
  patience: Int,
  surplus: Int = 0,
  is_regular: Bool = false,
  layers: [Layer<n>; 2],
  fours: [Shape; 4] = [ideal(4); 4],
  fives: [Shape; 16] = [ideal(5); 16],
}

// All that it has found is true of the deck's sets, and no change is being tried.
pub inline spec fn Shapes.is_sound<n>(self) -> Bool {
  @is_consistent() and are_small_shapes(@fours, @fives, @hands)
}

// It's still sound, and the shapes and cursors that it had handed out mean what they did.
pub inline spec fn Shapes.follows<n>(self, before: Shapes<n>) -> Bool {
  @is_sound() and @adds_to(before)
}

pub inline spec fn Shapes.hand_of<n>(self, set: Mask<n>) -> Hand {
  :real(@questions.words(), set.members())
}

pub spec fn Shapes.is_shape_of<n>(self, shape: Shape, set: Mask<n>) -> Bool {
  shape.is_in(@hands) and @hand_of(set).plays_like(shape.hand(@hands))
}

// The indexes of `fours` have these bits for the ways to split four pictures. Those of `fives` have
// a bit for each shape of four that singling out a picture can leave, and one for two and three.
const one_and_three = 1
const two_and_two = 2
const two_and_three = 8

inline fn one_and_four(four: Int) -> Int { 1 << (four - 1) }

const ideal_five = one_and_four(one_and_three | two_and_two) | two_and_three

pub fn Shapes.new<n>(take questions: Questions<n>, patience: Int = usual_patience) -> Shapes<n> {
  claim result.is_sound() and result.questions == questions

  layer = Layer { by_set: KeyTable<Shape, n>(ideal(0)) }
  var shapes = Shapes {
    questions,
    original: questions,
    difference: Difference.empty(),
    patience,
    layers: [layer, layer],
  }

  prove shapes.is_consistent()
  _ = shapes.add_small(0, [])  // This takes up the id of the ideal shapes.
  shapes.add_fours()
  shapes.add_fives()
  shapes
}

fn Shapes.add_fours<n>(edit self) {
  spec was_right = (old self).is_consistent() and old @hands.size > 0 and old @fours[3] == ideal(4)
  claim if was_right {
    @is_consistent() and @hands.size > 0 and are_fours(@fours, @hands)
  }

  claim @questions == old @questions and @fives == old @fives

  proof only_split(ideal(1), ideal(3), @hands)
  singled = @add_small(4, [Split { small: ideal(1), large: ideal(3) }])
  proof only_split(ideal(2), ideal(2), @hands)
  halved = @add_small(4, [Split { small: ideal(2), large: ideal(2) }])
  proof if was_right {
    singled.describes_its_hand(@hands)
    halved.describes_its_hand(@hands)
  }

  (@fours[one_and_three], @fours[two_and_two]) = (singled, halved)
  proof {
    ideal_kinds()
    ideal(4).describes_its_hand(@hands)
  }
}

fn Shapes.add_fives<n>(edit self) {
  spec was_right = (old self).is_consistent()
    and old @hands.size > 0
    and are_fours(old @fours, old @hands)
    and old @fives[ideal_five] == ideal(5)
  claim if was_right { @is_sound() }
  claim @questions == old @questions

  proof ideal_kinds()
  for five in 1..16 {
    invariant @questions == old @questions and @fives[ideal_five] == old @fives[ideal_five]
    invariant if was_right {
      @is_consistent() and @hands.size > 0 and are_fours(@fours, @hands)
    }

    invariant if was_right {
      every kind in 1..five { is_shape_of_five(@fives[kind], kind, @hands) }
    }

    if five == ideal_five {
      proof ideal(5).describes_its_hand(@hands)
      continue
    }

    splits = splits_of_five(five, @fours)
    proof if was_right { has_its_kind(five, splits, @fours, @hands) }
    shape = @add_small(5, splits)
    proof shape.describes_its_hand(@hands)
    @fives[five] = shape
  }
}

fn splits_of_five(five: Int, fours: [Shape; 4]) -> List<Split> {
  require 0 <= five < 16
  claim are_splits_of_five(result, five, fours)

  var splits = List<Split>()
  if five & two_and_three != 0 { splits.push(Split { small: ideal(2), large: ideal(3) }) }
  for four in reverse 1..4 {
    if five & one_and_four(four) != 0 { splits.push(Split { small: ideal(1), large: fours[four] }) }
  }

  splits
}

pub fn Shapes.begin_change<n>(edit self, take questions: Questions<n>, difference: Difference<n>) {
  @questions = questions
  @difference = difference
}

pub fn Shapes.end_change<n>(edit self) {
  @begin_change(@original, Difference.empty())
  edit layer = @layers[changed]
  layer.entries.clear()
  layer.splits.clear()
  layer.by_set.clear()
  layer.by_splits.clear()
}

pub inline fn Shapes.shape_of<n>(edit self, set: Mask<n>) -> Shape {
  claim if (old self).is_sound() and is_playable((old self).hand_of(set)) {
    @follows(old self) and @is_shape_of(result, set)
  }

  size = set.count()
  proof few_are_ideal(@hand_of(set))
  if size <= always_ideal { return ideal(size) }
  layer = @layer_of(set)
  @layers[layer].by_set.get(set.limbs) else @explore(layer, set, size)
}

inline fn Shapes.layer_of<n>(self, set: Mask<n>) -> Int {
  claim if @difference.touched.members().is_empty() { result == lasting }

  proof if divides(@difference.touched.members(), set.members()) {
    prove @difference.touched.members()
      .has(left_after(set.members(), @difference.touched.members(), true)[0])
  }

  Int(set.is_divided_by(@difference.touched))
}

inline fn Shapes.entry<n>(self, shape: Shape) -> read Entry<n> {
  @layers[shape.layer()].entries[shape.position()]
}

// Tests whether all of a shape's splits have been found, and those of all that they lead to.
pub fn Shapes.is_merged<n>(self, shape: Shape) -> Bool {
  shape.is_ideal() or @entry(shape).split_count > 0
}

// Returns the split that a question makes, if it leaves these pictures after one of its answers.
pub inline fn Shapes.split_of<n>(edit self, set: Mask<n>, part: Mask<n>) -> Split {
  claim if (old self).can_split(set, part) {
    @follows(old self) and @is_split_by(result, set, part)
  }

  spec before = self
  proof parts_are_playable(
    @hand_of(set),
    @hand_of(part),
    rest_of(@questions.words(), set.members(), part.members()),
  )
  a = @shape_of(part)
  b = @shape_of(set.without(part))
  proof if before.can_split(set, part) { @make_split(set, part, a, b) }
  if a.size() <= b.size() { Split { small: a, large: b } } else { Split { small: b, large: a } }
}

// Returns a mask with a bit for the size of each split's smaller part.
pub inline fn Shapes.sizes<n>(self, shape: Shape) -> Mask<n> {
  claim if @is_sound() and shape.is_in(@hands) and not shape.is_ideal() {
    are_sizes_of(result, shape.hand(@hands))
  }

  if not shape.is_ideal() { return @entry(shape).sizes }
  var sizes = Mask<n>.empty()
  for size in 1..=shape.size() / 2 { sizes = sizes.plus(Mask.only(size)) }
  sizes
}

// Steps through the splits of a shape whose smaller part has `size` pictures. That size is one of
// the shape's `sizes`. A split may come up more than once.
// Those of a merged shape are from `at` to `end` in its layer. For any other, `end` is 0.
pub type Cursor<n> { shape: Shape, at: Int, end: Int, parts: Parts<n> }

pub inline fn Shapes.splits_of<n>(self, shape: Shape, size: Int) -> Cursor<n> {
  spec hand = shape.hand(@hands)
  spec is_right =
    @is_sound() and shape.is_in(@hands) and not shape.is_ideal() and 1 <= size < shape.size()
  claim if is_right { result.is_over(hand, self) }
  claim every a: Hand {
    every b: Hand {
      if is_right and hand.splits_into(a, b) and a.size() == size and size <= b.size() {
        result.will_give(a, b, self)
      }
    }
  }

  Entry { singles, first_split, split_count, .. } = @entry(shape)
  (at, end) = if shape.is_ideal() or split_count == 0 {
    (0, 0)
  } else {
    (Int(first_split), Int(first_split) + split_count)
  }

  cursor = Cursor { shape, at, end, parts: Parts(size, singles) }
  proof if is_right { cursor.begins_with_all(self) }
  cursor
}

pub inline fn Shapes.next<n>(edit self, edit cursor: Cursor<n>) -> Split? {
  spec hand = (old cursor).shape.hand(old @hands)
  spec was_right = (old self).is_sound() and (old cursor).is_over(hand, old self)
  claim if was_right { @follows(old self) and cursor.is_over(hand, self) }
  claim if was_right and result is some(split) { split.is_offered_by(hand, @hands) }

  // None is passed over.
  claim every a: Hand {
    every b: Hand {
      if was_right and (old cursor).will_give(a, b, old self) {
        result is some(split) and (split.is_like(a, b, @hands) or cursor.will_give(a, b, self))
      }
    }
  }

  if cursor.shape.is_ideal() {
    if cursor.at > 0 { return none }
    cursor.at = 1
    size = cursor.parts.size
    return Split { small: ideal(size), large: ideal(cursor.shape.size() - size) }
  }

  if cursor.end > 0 { return cursor.next_listed(self) }
  set = @entry(cursor.shape).set
  proof @knows_entry(cursor.shape)
  part = try cursor.parts.next(@questions, set)
  prove if was_right { @can_split(set, part) }
  split = @split_of(set, part)
  split
}

inline fn Cursor.next_listed<n>(edit self, shapes: Shapes<n>) -> Split? {
  spec hand = old @shape.hand(shapes.hands)
  spec was_right = (old self).is_over(hand, shapes) and old @end > 0
  claim if was_right { @is_over(hand, shapes) }
  claim if was_right and result is some(split) { split.is_offered_by(hand, shapes.hands) }
  claim every a: Hand {
    every b: Hand {
      if was_right and (old self).will_give(a, b, shapes) {
        result is some(split) and (split.is_like(a, b, shapes.hands) or @will_give(a, b, shapes))
      }
    }
  }

  while @at < @end {
    invariant every a: Hand {
      every b: Hand {
        if was_right and (old self).will_give(a, b, shapes) { @will_give(a, b, shapes) }
      }
    }

    split = shapes.layers[@shape.layer()].splits[@at]
    @at += 1
    if split.small.size() == @parts.size { return split }
  }

  none
}

// Finds the shape of a set that hasn't been seen before.
fn Shapes.explore<n>(edit self, layer: Int, set: Mask<n>, size: Int) -> Shape {
  spec was_right = (old self).is_sound()
    and is_playable((old self).hand_of(set))
    and layer == lasting
    and size == set.members().size
    and size > always_ideal
  claim if was_right { @follows(old self) and @is_shape_of(result, set) }

  proof if was_right { @has_small_shape(set) }
  shape = if size <= always_merged {
    @small_shape(set, size)
  } else if layer == changed and @is_as_it_was(set) {
    @layers[lasting].by_set.get(set.limbs) else @explore(lasting, set, size)
  } else {
    @large_shape(layer, set, size)
  }

  @remember(layer, set, shape)
  @count_new_set()
  if size > always_merged and set == @questions.all and shape.layer() == layer {
    @merge_deck(layer)
  }

  shape
}

inline fn Shapes.remember<n>(edit self, layer: Int, set: Mask<n>, shape: Shape) {
  claim if (old self).is_sound() and layer == lasting and (old self).is_shape_of(shape, set) {
    @follows(old self) and @hands == old @hands
  }

  @layers[layer].by_set.put(set.limbs, shape)
}

// Tests whether other questions make up for the change, in this set and so in all of its parts.
inline fn Shapes.is_as_it_was<n>(self, set: Mask<n>) -> Bool {
  Difference { gained, lost, .. } = @difference
  set.without(@original.all).is_empty()
    and (not set.is_divided_by(gained) or @original.count_alike(set, gained) > 0)
    and (not set.is_divided_by(lost) or @questions.count_alike(set, lost) > 0)
}

inline fn Shapes.small_shape<n>(self, set: Mask<n>, size: Int) -> Shape {
  spec hand = @hand_of(set)
  claim if size == 4 and hand.size() == 4 { result == @fours[kind_of_four(hand)] }
  claim if size == 5 and hand.size() == 5 and is_playable(hand) {
    result == @fives[kind_of_five(hand)]
  }

  // Item k has the pictures that some answer leaves among k.
  var left_among = [Mask<n>.empty(); always_merged + 1]
  for at, side in @questions.shared {
    invariant every count in 0..always_merged + 1 {
      every picture: Int {
        size != hand.size()
          or left_among[count].has(picture)
            == is_left_among(@questions.shared[..at], set, picture, count)
      }
    }

    yes = set.among(side)
    left_among[yes.count()] = left_among[yes.count()].plus(yes)
    left_among[size - yes.count()] = left_among[size - yes.count()].plus(set.without(side))
  }

  singles = left_among[1].plus(set.among(@questions.with_nouns))
  (pairs, triples) = (left_among[2], left_among[3])
  proof if size == hand.size() and size >= 4 {
    left_by_any_word(@questions, set, 1)
    left_by_any_word(@questions, set, 2)
    if size > 4 { left_by_any_word(@questions, set, 3) }
    splits_off_if_any(singles, @questions, set, 1)
    splits_off_if_any(pairs, @questions, set, 2)
  }

  if size == 4 {
    return @fours[
      one_and_three * Int(not singles.is_empty()) + two_and_two * Int(not pairs.is_empty())
    ]
  }

  @fives[two_and_three * Int(not pairs.is_empty()) + @fours_left(set, singles, pairs, triples)]
}

// Returns a bit for each shape of four that singling out one of five pictures can leave.
inline fn Shapes.fours_left<n>(
  self,
  set: Mask<n>,
  singles: Mask<n>,
  pairs: Mask<n>,
  triples: Mask<n>,
) -> Int {
  spec hand = @hand_of(set)
  spec is_right = hand.size() == 5
    and is_playable(hand)
    and are_among(singles, @questions, set, 1)
    and are_among(pairs, @questions, set, 2)
    and are_among(triples, @questions, set, 3)
  claim if is_right {
    result == Int(can_leave(hand, 1)) + 2 * Int(can_leave(hand, 2)) + 4 * Int(can_leave(hand, 3))
  }

  var found = 0, rest = copy singles
  while rest.pop_first() is some(picture) {
    invariant every other: Int {
      if rest.has(other) { singles.has(other) }
    }

    invariant if is_right {
      found
        == Int(has_left(@questions, set, singles, rest, 1))
          + 2 * Int(has_left(@questions, set, singles, rest, 2))
          + 4 * Int(has_left(@questions, set, singles, rest, 3))
    }

    // Without a picture of a pair, the other is single, and without one of a triple, there's a
    // pair.
    only = Mask<n>.only(picture)
    has_single = (singles != only) | pairs.meets(only)
    four = one_and_three * Int(has_single) + two_and_two * Int(triples.meets(only))
    proof if is_right {
      has_another(singles, only, @questions, set, picture)
      kind_without(@questions.words(), set.members(), picture)
      prove only.has(picture)
        and four == kind_of_four(rest_of(@questions.words(), set.members(), [picture]))
      prove has_left(@questions, set, singles, rest, four)
    }

    found = with_four(found, four)
  }

  proof if is_right { has_left_all(@questions, set, singles, rest, 1) }

  found
}

inline fn with_four(found: Int, four: Int) -> Int {
  claim if 0 <= found < 8 and four <= 3 {
    result
      == Int(found % 2 == 1 or four == 1)
        + 2 * Int(found % 4 >= 2 or four == 2)
        + 4 * Int(found >= 4 or four == 3)
  }

  found | one_and_four(four)
}

inline fn Shapes.large_entry<n>(self, set: Mask<n>, size: Int) -> Entry<n> {
  spec is_right = size == set.members().size and size > always_merged
  claim result.set == set and result.split_count == 0
  claim if is_right {
    are_among(result.singles, @questions, set, 1) and are_sizes_of(result.sizes, @hand_of(set))
  }

  var singles = set.among(@questions.with_nouns), sizes = Mask<n>.empty()
  for at, side in @questions.shared {
    invariant every picture: Int {
      not is_right
        or singles.has(picture)
          == (is_left_among(@questions.shared[..at], set, picture, 1)
            or (set.has(picture) and @questions.with_nouns.has(picture)))
    }

    invariant every smaller: Int {
      not is_right or sizes.has(smaller) == has_side_of(@questions.shared[..at], set, smaller)
    }

    yes = set.among(side)
    sizes = sizes.plus(Mask.only(min(yes.count(), size - yes.count())))
    singles = singles.plus(if yes.count() == 1 { yes } else { Mask<n>.empty() })
    singles =
      singles.plus(if yes.count() == size - 1 { set.without(side) } else { Mask<n>.empty() })
  }

  proof if is_right {
    left_by_any_word(@questions, set, 1)
    splits_off_if_any(singles, @questions, set, 1)
    prove every smaller: Int {
      if smaller > 1 or (smaller == 1 and sizes.has(1)) {
        sizes.has(smaller) == (2 * smaller <= size and @hand_of(set).can_split_off(smaller))
      }
    } by {
      sizes_of_sides(@questions, set, smaller)
    }
  }

  if not singles.is_empty() { sizes = sizes.plus(Mask.only(1)) }
  Entry { sizes: sizes.without(Mask.only(0)), set, singles, first_split: 0, split_count: 0 }
}

inline fn Shapes.large_shape<n>(edit self, layer: Int, set: Mask<n>, size: Int) -> Shape {
  spec hand = (old self).hand_of(set)
  spec was_right = (old self).is_sound()
    and is_playable(hand)
    and layer == lasting
    and size == hand.size()
    and size > always_merged
  claim if was_right {
    @follows(old self) and result.is_in(@hands) and result.hand(@hands) == hand
  }

  entry = @large_entry(set, size)
  quick = @quick_wins(entry)
  prove if was_right {
    entry.is_true_of(hand, @questions, @layers[lasting].splits, @hands)
  }

  prove if was_right { @hands.size > 0 }
  @add(layer, size, quick, entry, proof_only(hand))
}

// Finds these for a set that isn't merged, without finding the shapes of its parts.
inline fn Shapes.quick_wins<n>(self, entry: Entry<n>) -> QuickWins {
  spec hand = @hand_of(entry.set)
  spec is_right = is_playable(hand)
    and hand.size() > always_merged
    and are_among(entry.singles, @questions, entry.set, 1)
    and are_sizes_of(entry.sizes, hand)
  claim if is_right {
    result.against_two == wins(hand, :ideal(2)) and result.against_three == wins(hand, :ideal(3))
  }

  Entry { set, singles, sizes, .. } = entry
  proof if is_right {
    splits_off_if_any(singles, @questions, set, 1)
    against_two(hand)
    at_most_against_three(hand)
    singles_against_three(@questions, set, singles)
  }

  // A pair is worth 4 deals and a single picture 3, and any other part at most 2.
  most = if sizes.meets(Mask.only(2)) { 6 } else if singles.is_empty() { 4 } else { 5 }
  prove if is_right {
    most == if hand.can_split_off(2) { 6 } else if hand.can_split_off(1) { 5 } else { 4 }
  }

  var best = if singles.count() > 2 { most } else if singles.count() == 2 { 5 } else { 0 }
  if singles.count() == 1 {
    rest = set.without(singles)
    proof if is_right { lone_single_leaves(singles, @questions, set, rest) }
    best = 3 + @wins_waiting(rest, singles)
  }

  for at, side in @questions.shared {
    invariant if is_right { 0 <= best <= wins(hand, :ideal(3)) }
    invariant if is_right {
      best == wins(hand, :ideal(3))
        or (best_shared(@questions, set) is some(question) and question >= at)
    }

    if best == most { break }
    (yes, no) = (set.among(side), set.without(side))
    smaller = min(yes.count(), no.count())
    proof if is_right { side_leaves(singles, @questions, set, at, yes, no) }
    if smaller == 2 or (smaller > 2 and best < 4) {
      best = max(best, @wins_waiting(yes, singles) + @wins_waiting(no, singles))
    }
  }

  QuickWins { against_two: 2 * Int(not singles.is_empty()), against_three: best }
}

// `singles` has pictures that can be singled out from a set that this one is a part of.
inline fn Shapes.wins_waiting<n>(self, set: Mask<n>, singles: Mask<n>) -> Int {
  spec is_right = are_some_singles(singles, @questions, set) and is_playable(@hand_of(set))
  claim if is_right { result == waiting_on_three(@hand_of(set)) }

  size = set.count()
  proof if is_right and size >= 3 { ways_to_single_out(singles, @questions, set) }
  wins_waiting_on_three(
    size,
    size <= always_ideal or set.meets(singles) or @has_lone_side(set, size),
  )
}

// Tests whether a shared question singles out one of a set's pictures.
inline fn Shapes.has_lone_side<n>(self, set: Mask<n>, size: Int) -> Bool {
  claim if size == set.members().size and size >= 2 {
    result == has_side_of(@questions.shared, set, 1)
  }

  for side in @questions.shared {
    count = set.among(side).count()
    if (count == 1) | (count == size - 1) { return true }
  }

  false
}

fn Shapes.add_small<n>(edit self, size: Int, splits: [Split]) -> Shape {
  spec hand = listed(size, splits, old @hands)
  spec was_right = (old self).is_consistent() and are_splits_of(size, splits, old @hands)
  claim if was_right {
    @is_consistent() and extends(@hands, old @hands) and @hands.size > 0
  }

  claim if was_right and old @hands.size > 0 and size > always_ideal {
    result.is_in(@hands) and result.hand(@hands) == hand
  }

  claim @questions == old @questions and @fours == old @fours and @fives == old @fives

  (sizes, quick) = summary<n>(size, splits, @hands)
  first_split = u32(@layers[lasting].splits.size)
  @layers[lasting].splits.extend(splits)
  entry = Entry {
    sizes,
    set: Mask.empty(),
    singles: Mask.empty(),
    first_split,
    split_count: u32(splits.size),
  }

  proof if was_right {
    entries_stay_true(@questions, old @layers[lasting], @layers[lasting], @hands, @hands)
    lists_itself(size, splits, @hands)
    playable_if_parts_are(@hand_of(entry.set), 1)
  }

  @add(lasting, size, quick, entry, proof_only(hand))
}

// Returns the sizes and the quick wins of a shape that has these splits.
fn summary<n>(size: Int, splits: [Split], hands: Hands) -> (Mask<n>, QuickWins) {
  spec hand = listed(size, splits, hands)
  spec is_right = are_splits_of(size, splits, hands)
  claim if is_right { are_sizes_of(result.0, hand) }
  claim if is_right and size > always_ideal {
    result.1.against_two == wins(hand, :ideal(2))
      and result.1.against_three == wins(hand, :ideal(3))
  }

  var sizes = Mask<n>.empty(), most = 0
  for at, split in splits {
    invariant every smaller: Int {
      sizes.has(smaller) == any earlier in 0..at { splits[earlier].small.size() == smaller }
    }

    invariant if is_right { 0 <= most <= wins(hand, :ideal(3)) }
    invariant if is_right {
      every earlier in 0..at { wins_on_three(splits[earlier], hands) <= most }
    }

    sizes = sizes.plus(Mask.only(split.small.size()))
    proof if is_right { listed_against_three(size, splits, hands, at) }
    most = max(most, waiting_wins(split.small) + waiting_wins(split.large))
  }

  proof if is_right {
    sum_up_listed(size, splits, hands)
    against_two(hand)
  }

  (sizes, QuickWins { against_two: 2 * Int(sizes.meets(Mask.only(1))), against_three: most })
}

inline fn waiting_wins(shape: Shape) -> Int {
  wins_waiting_on_three(shape.size(), shape.wins_against(2) > 0)
}

inline fn Shapes.add<n>(
  edit self,
  layer: Int,
  size: Int,
  quick: QuickWins,
  entry: Entry<n>,
  hand: ProofOnly<Hand>,
) -> Shape {
  spec was_right = (old self).is_consistent()
    and layer == lasting
    and entry.is_true_of(hand, old @questions, old @layers[lasting].splits, old @hands)
  claim if was_right { @is_consistent() and @adds_to(old self) and @hands.size > 0 }
  claim if was_right
      and old @hands.size > 0
      and size == hand.size()
      and size > always_ideal
      and quick.against_two == wins(hand, :ideal(2))
      and quick.against_three == wins(hand, :ideal(3)) {
    result.is_in(@hands) and result.hand(@hands) == hand
  }

  claim @questions == old @questions and @fours == old @fours and @fives == old @fives

  position = @layers[layer].entries.size
  @layers[layer].entries.push(entry)
  @hands = proof_only(if layer == lasting { @hands + [hand] } else { @hands })
  proof if was_right { @with_entry(old self, entry, hand) }
  Shape.of(size, quick, layer, position)
}
