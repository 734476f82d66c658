// Why each shape plays like the sets that it's handed out for.
part of shapes

pub inline spec fn Shapes.is_consistent<n>(self) -> Bool {
  @difference.touched.members().is_empty()
    and @layers[changed].entries.is_empty()
    and are_true_entries(@questions, @layers[lasting].entries, @layers[lasting].splits, @hands)
    and are_shapes_of_sets(@questions.words(), @layers[lasting].by_set, @hands)
    and are_shapes_of_splits(@layers[lasting].by_splits, @hands)
}

pub inline spec fn Shapes.adds_to<n>(self, before: Shapes<n>) -> Bool {
  @questions == before.questions
    and extends(@hands, before.hands)
    and before.layers[lasting].splits.is_prefix_of(@layers[lasting].splits)
}

// Lists of splits.

spec fn are_offered(hand: Hand, splits: [Split], hands: [Hand]) -> Bool {
  opaque

  every split in splits { split.is_offered_by(hand, hands) }
}

spec fn has_like(splits: [Split], a: Hand, b: Hand, hands: [Hand]) -> Bool {
  opaque

  any split in splits { split.is_like(a, b, hands) }
}

// Tests whether these are all of a hand's splits, and no others.
spec fn lists(hand: Hand, splits: [Split], hands: [Hand]) -> Bool {
  opaque

  claim if result { are_offered(hand, splits, hands) and splits.size > 0 }

  splits.size > 0 and are_offered(hand, splits, hands) and every a: Hand {
    every b: Hand {
      if hand.splits_into(a, b) { has_like(splits, a, b, hands) }
    }
  }
}

proof fn with_split(hand: Hand, splits: [Split], split: Split, hands: [Hand], more: [Hand]) {
  require are_offered(hand, splits, hands), extends(more, hands), split.is_offered_by(hand, more)
  claim are_offered(hand, splits + [split], more)
  claim every a: Hand {
    every b: Hand {
      if has_like(splits, a, b, hands) or split.is_like(a, b, more) {
        has_like(splits + [split], a, b, more)
      }
    }
  }
}

proof fn lists_either_way(hand: Hand, splits: [Split], hands: [Hand]) {
  require is_playable(hand), hand.size() >= 2, are_offered(hand, splits, hands)
  require every a: Hand {
    every b: Hand {
      if hand.splits_into(a, b) and a.size() <= b.size() { has_like(splits, a, b, hands) }
    }
  }

  claim lists(hand, splits, hands)

  prove every a: Hand {
    every b: Hand {
      if hand.splits_into(a, b) { has_like(splits, a, b, hands) }
    }
  } by {
    prove has_like(splits, a, b, hands) == has_like(splits, b, a, hands)
  }
}

proof fn lists_the_same(hand: Hand, splits: [Split], same: [Split], hands: [Hand]) {
  require lists(hand, splits, hands)
  require every split in splits { same.has(split) }
  require every split in same { splits.has(split) }
  claim lists(hand, same, hands)

  prove every a: Hand {
    every b: Hand {
      if has_like(splits, a, b, hands) { has_like(same, a, b, hands) }
    }
  }
}

proof fn still_lists(hand: Hand, splits: [Split], hands: [Hand], more: [Hand]) {
  claim if lists(hand, splits, hands) and extends(more, hands) { lists(hand, splits, more) }

  if not lists(hand, splits, hands) or not extends(more, hands) { return }
  prove are_offered(hand, splits, more)
}

// This is why merging two sets changes no chance.
proof fn listed_alike(a: Hand, b: Hand, splits: [Split], hands: [Hand]) {
  require lists(a, splits, hands), lists(b, splits, hands)
  claim a.plays_like(b)

  prove every rival: Hand { wins(a, rival) == wins(b, rival) } by {
    listed_wins_no_more(a, b, splits, hands, rival)
  }
}

proof fn listed_wins_no_more(a: Hand, b: Hand, splits: [Split], hands: [Hand], rival: Hand) {
  require lists(a, splits, hands), lists(b, splits, hands)
  claim wins(a, rival) <= wins(b, rival)

  if best_split(a, rival) is some((x, y)) {
    prove has_like(splits, x, y, hands)
    split = splits.first_where(split => split.is_like(x, y, hands)) else never
    like_splits_win_alike(x, y, split.small.hand(hands), split.large.hand(hands), rival)
    no_offer_wins_more(b, split.small.hand(hands), split.large.hand(hands), rival)
  }
}

// The tables.

spec fn Entry.is_of_its_set<n>(self, questions: Questions<n>) -> Bool {
  is_playable(:real(questions.words(), @set.members()))
    and @set.members().size >= 2
    and are_singles(@singles, questions, @set.members())
}

spec fn Entry.is_true_of<n>(
  self,
  hand: Hand,
  questions: Questions<n>,
  splits: [Split],
  hands: [Hand],
) -> Bool {
  opaque

  is_playable(hand)
    and is_playable(:real(questions.words(), @set.members()))
    and are_sizes_of(@sizes, hand)
    and (@split_count > 0 or hand is :real(_, _) or hand.size() == 0)
    and (hand is not :real(_, _)
      or (hand == :real(questions.words(), @set.members()) and @is_of_its_set(questions)))
    and (@split_count == 0
      or (@first_split + @split_count <= splits.size
        and lists(hand, splits[@first_split..@first_split + @split_count], hands)))
}

spec fn are_true_entries<n>(
  questions: Questions<n>,
  entries: [Entry<n>],
  splits: [Split],
  hands: [Hand],
) -> Bool {
  opaque

  claim if result { entries.size == hands.size }

  entries.size == hands.size
    and every at, entry in entries { entry.is_true_of(hands[at], questions, splits, hands) }
}

spec fn are_shapes_of_sets<n>(
  words: [List<Int>],
  by_set: KeyTable<Shape, n>,
  hands: [Hand],
) -> Bool {
  opaque

  every key: [u64; n] {
    every shape: Shape {
      if by_set.holds(key, shape) {
        shape.is_in(hands) and Hand.real(words, members_of(key)).plays_like(shape.hand(hands))
      }
    }
  }
}

spec fn are_shapes_of_splits(by_splits: Map<List<Split>, Shape>, hands: [Hand]) -> Bool {
  opaque

  every splits, shape in by_splits {
    shape.is_in(hands) and lists(shape.hand(hands), splits, hands)
  }
}

proof fn Shapes.knows_entry<n>(self, shape: Shape) {
  claim if @is_sound() and shape.is_in(@hands) and not shape.is_ideal() {
    @layers[lasting].entries[shape.position()].is_true_of(
      shape.hand(@hands),
      @questions,
      @layers[lasting].splits,
      @hands,
    )
  }
}

proof fn Entry.stays_true<n>(
  self,
  hand: Hand,
  questions: Questions<n>,
  splits: [Split],
  hands: [Hand],
  more_splits: [Split],
  more: [Hand],
) {
  require @is_true_of(hand, questions, splits, hands),
    splits.is_prefix_of(more_splits),
    extends(more, hands)
  claim @is_true_of(hand, questions, more_splits, more)

  if @split_count > 0 {
    end = @first_split + @split_count
    still_lists(hand, splits[@first_split..end], hands, more)
  }
}

proof fn entries_stay_true<n>(
  questions: Questions<n>,
  before: Layer<n>,
  after: Layer<n>,
  hands: [Hand],
  more: [Hand],
) {
  require are_true_entries(questions, before.entries, before.splits, hands)
  require before.splits.is_prefix_of(after.splits), extends(more, hands)
  claim every at, entry in before.entries {
    entry.is_true_of(hands[at], questions, after.splits, more)
  }

  prove every at, entry in before.entries {
    entry.is_true_of(hands[at], questions, after.splits, more)
  } by {
    entry.stays_true(hands[at], questions, before.splits, hands, after.splits, more)
  }
}

proof fn Shapes.with_entry<n>(self, before: Shapes<n>, entry: Entry<n>, hand: Hand) {
  spec (layer, was) = (@layers[lasting], before.layers[lasting])

  require before.is_consistent(), entry.is_true_of(hand, before.questions, was.splits, before.hands)
  require @questions == before.questions, @hands == before.hands + [hand]
  require identical(layer, Layer { ..was, entries: layer.entries }),
    layer.entries == was.entries + [entry]

  claim extends(@hands, before.hands) and is_playable(hand)
  claim are_true_entries(@questions, layer.entries, layer.splits, @hands)
  claim are_shapes_of_sets(@questions.words(), layer.by_set, @hands)
  claim are_shapes_of_splits(layer.by_splits, @hands)

  prove every splits, shape in layer.by_splits {
    shape.is_in(@hands) and lists(shape.hand(@hands), splits, @hands)
  } by {
    still_lists(shape.hand(before.hands), splits, before.hands, @hands)
  }
}

// Splits and cursors.

spec fn Shapes.can_split<n>(self, set: Mask<n>, part: Mask<n>) -> Bool {
  @is_sound()
    and is_playable(@hand_of(set))
    and is_part(@questions.words(), set.members(), part.members())
}

spec fn Shapes.is_split_by<n>(self, split: Split, set: Mask<n>, part: Mask<n>) -> Bool {
  split.is_offered_by(@hand_of(set), @hands) and every a: Hand {
    every b: Hand {
      if makes(@questions.words(), set.members(), part.members(), a, b) {
        split.is_like(a, b, @hands)
      }
    }
  }
}

proof fn Shapes.make_split<n>(self, set: Mask<n>, part: Mask<n>, a: Shape, b: Shape) {
  spec rest = rest_of(@questions.words(), set.members(), part.members())

  require is_part(@questions.words(), set.members(), part.members()), @is_shape_of(a, part)
  require b.is_in(@hands), rest.plays_like(b.hand(@hands))

  claim if a.size() <= b.size() { @is_split_by(Split { small: a, large: b }, set, part) }
  claim if b.size() <= a.size() { @is_split_by(Split { small: b, large: a }, set, part) }

  (first, second) = (a.hand(@hands), b.hand(@hands))
  offers_its_splits(@hand_of(set), @hand_of(part), rest, first, second)
  prove every x: Hand {
    every y: Hand {
      if is_like_split(x, y, @hand_of(part), rest) {
        is_like_split(x, y, first, second) and is_like_split(x, y, second, first)
      }
    }
  } by {
    like_splits_in_turn(x, y, @hand_of(part), rest, first, second)
  }
}

// Tests whether this steps through the splits of a hand that isn't ideal.
pub spec fn Cursor.is_over<n>(self, hand: Hand, shapes: Shapes<n>) -> Bool {
  opaque

  claim if result {
    @shape.is_in(shapes.hands) and not @shape.is_ideal() and @shape.hand(shapes.hands) == hand
  }

  @shape.is_in(shapes.hands)
    and not @shape.is_ideal()
    and @shape.hand(shapes.hands) == hand
    and if @end > 0 {
      0 <= @at and @end <= shapes.layers[lasting].splits.size and every at in @at..@end {
        shapes.layers[lasting].splits[at].is_offered_by(hand, shapes.hands)
      }
    } else {
      hand is :real(_, left) and @parts.are_of(shapes.questions, left)
    }
}

// Tests whether a split that's still to come is like this one.
pub spec fn Cursor.will_give<n>(self, a: Hand, b: Hand, shapes: Shapes<n>) -> Bool {
  opaque

  if @end > 0 {
    any at in @at..@end {
      shapes.layers[lasting].splits.get(at) is some(split)
        and split.small.size() == @parts.size
        and split.is_like(a, b, shapes.hands)
    }
  } else {
    @shape.hand(shapes.hands) is :real(_, left) and @parts.will_make(shapes.questions, left, a, b)
  }
}

proof fn Cursor.begins_with_all<n>(self, shapes: Shapes<n>) {
  spec hand = @shape.hand(shapes.hands)

  require shapes.is_sound(),
    @shape.is_in(shapes.hands),
    not @shape.is_ideal(),
    1 <= @parts.size < @shape.size()

  spec entry = shapes.layers[lasting].entries[@shape.position()]

  require @parts.is_new(entry.singles)
  require if entry.split_count == 0 {
    @end == 0
  } else {
    @at == entry.first_split and @end == @at + entry.split_count
  }

  claim @is_over(hand, shapes)
  claim every a: Hand {
    every b: Hand {
      if hand.splits_into(a, b) and a.size() == @parts.size and a.size() <= b.size() {
        @will_give(a, b, shapes)
      }
    }
  }

  if entry.split_count == 0 {
    @parts.begin_with_all(shapes.questions, entry.set.members(), entry.singles)
    return
  }

  splits = shapes.layers[lasting].splits
  prove every at in @at..@end { splits[at].is_offered_by(hand, shapes.hands) }

  prove every a: Hand {
    every b: Hand {
      if hand.splits_into(a, b) and a.size() == @parts.size and a.size() <= b.size() {
        @will_give(a, b, shapes)
      }
    }
  } by {
    prove has_like(splits[@at..@end], a, b, shapes.hands)
  }
}

pub proof fn Cursor.stays_over<n>(self, hand: Hand, before: Shapes<n>, after: Shapes<n>) {
  require @is_over(hand, before), after.adds_to(before)
  claim @is_over(hand, after)
  claim every a: Hand {
    every b: Hand {
      if @will_give(a, b, before) { @will_give(a, b, after) }
    }
  }
}

// The shapes of four and five pictures.

spec fn is_shape_of_four(shape: Shape, kind: Int, hands: [Hand]) -> Bool {
  shape.is_in(hands) and is_four(shape.hand(hands), kind)
}

spec fn is_shape_of_five(shape: Shape, kind: Int, hands: [Hand]) -> Bool {
  shape.is_in(hands) and is_five(shape.hand(hands), kind)
}

spec fn are_fours(fours: [Shape; 4], hands: [Hand]) -> Bool {
  every kind in 1..4 { is_shape_of_four(fours[kind], kind, hands) }
}

spec fn are_small_shapes(fours: [Shape; 4], fives: [Shape; 16], hands: [Hand]) -> Bool {
  opaque

  claim if result { hands.size > 0 }

  hands.size > 0
    and are_fours(fours, hands)
    and every kind in 1..16 { is_shape_of_five(fives[kind], kind, hands) }
}

proof fn small_shapes_stay(fours: [Shape; 4], fives: [Shape; 16], hands: [Hand], more: [Hand]) {
  about are_small_shapes(fours, fives, hands), extends(more, hands)
  claim if are_small_shapes(fours, fives, hands) and extends(more, hands) {
    are_small_shapes(fours, fives, more)
  }
}

proof fn Shapes.has_small_shape<n>(self, set: Mask<n>) {
  spec hand = @hand_of(set)

  require @is_sound(), is_playable(hand)

  claim if hand.size() == 4 { @is_shape_of(@fours[kind_of_four(hand)], set) }
  claim if hand.size() == 5 { @is_shape_of(@fives[kind_of_five(hand)], set) }

  every_five_has_a_kind(hand)
  fours_play_alike(hand, @fours[kind_of_four(hand)].hand(@hands), kind_of_four(hand))
  fives_play_alike(hand, @fives[kind_of_five(hand)].hand(@hands), kind_of_five(hand))
}

// Returns the hand that has just these splits.
spec fn listed(size: Int, splits: [Split], hands: [Hand]) -> Hand {
  opaque

  claim result is :listed(_, _) and result.size() == max(size, 0)

  :listed(size, splits.map(split => (split.small.hand(hands), split.large.hand(hands))))
}

spec fn are_splits_of(size: Int, splits: [Split], hands: [Hand]) -> Bool {
  size >= 0 and (size == 0) == splits.is_empty() and every split in splits {
    split.is_in(hands)
      and 1 <= split.small.size() <= split.large.size()
      and split.small.size() + split.large.size() == size
  }
}

spec fn is_between(split: Split, a: Hand, b: Hand, hands: [Hand]) -> Bool {
  (a == split.small.hand(hands) and b == split.large.hand(hands))
    or (b == split.small.hand(hands) and a == split.large.hand(hands))
}

proof fn has_just_its_splits(size: Int, splits: [Split], hands: [Hand]) {
  spec hand = listed(size, splits, hands)

  require are_splits_of(size, splits, hands)

  claim every split in splits {
    hand.splits_into(split.small.hand(hands), split.large.hand(hands))
  }

  claim every a: Hand {
    every b: Hand {
      if hand.splits_into(a, b) {
        any split in splits { is_between(split, a, b, hands) }
      }
    }
  }

  pairs = splits.map(split => (split.small.hand(hands), split.large.hand(hands)))

  prove every a: Hand {
    every b: Hand {
      if hand.splits_into(a, b) {
        any split in splits { is_between(split, a, b, hands) }
      }
    }
  } by {
    listed_splits(size, pairs, a, b)
  }
}

proof fn lists_itself(size: Int, splits: [Split], hands: [Hand]) {
  spec hand = listed(size, splits, hands)

  require are_splits_of(size, splits, hands)

  claim is_playable(hand) and (size == 0 or lists(hand, splits, hands))

  has_just_its_splits(size, splits, hands)
  prove every split in splits {
    split.is_offered_by(hand, hands)
      and is_playable(split.small.hand(hands))
      and is_playable(split.large.hand(hands))
  } by {
    (a, b) = (split.small.hand(hands), split.large.hand(hands))
    offers_its_splits(hand, a, b, a, b)
  }

  prove every a: Hand {
    every b: Hand {
      if hand.splits_into(a, b) {
        has_like(splits, a, b, hands) and is_playable(a) and is_playable(b)
      }
    }
  } by {
    split = splits.first_where(split => is_between(split, a, b, hands)) else never
    prove split.is_like(a, b, hands)
  }
}

spec fn wins_on_three(split: Split, hands: [Hand]) -> Int {
  opaque

  waiting_on_three(split.small.hand(hands)) + waiting_on_three(split.large.hand(hands))
}

proof fn listed_against_three(size: Int, splits: [Split], hands: [Hand], at: Int) {
  require are_splits_of(size, splits, hands), 0 <= at < splits.size

  spec split = splits[at]
  claim wins_on_three(split, hands) == waiting_wins(split.small) + waiting_wins(split.large)
  claim wins_on_three(split, hands) <= wins(listed(size, splits, hands), :ideal(3))

  (hand, a, b) = (listed(size, splits, hands), split.small.hand(hands), split.large.hand(hands))
  against_three(hand, a, b)
  no_split_wins_more(hand, a, b, :ideal(3))
  split.small.describes_its_hand(hands)
  split.large.describes_its_hand(hands)
}

proof fn sum_up_listed(size: Int, splits: [Split], hands: [Hand]) {
  spec hand = listed(size, splits, hands)

  require are_splits_of(size, splits, hands)

  claim every smaller: Int {
    (2 * smaller <= size and hand.can_split_off(smaller))
      == any at in 0..splits.size { splits[at].small.size() == smaller }
  }

  claim wins(hand, :ideal(3)) == 0
    or any at in 0..splits.size { wins_on_three(splits[at], hands) == wins(hand, :ideal(3)) }

  has_just_its_splits(size, splits, hands)
  lists_itself(size, splits, hands)
  if best_split(hand, :ideal(3)) is some((a, b)) {
    against_three(hand, a, b)
    at = splits.find_where(split => is_between(split, a, b, hands)) else never
    prove wins_on_three(splits[at], hands) == wins(hand, :ideal(3))
  }
}

proof fn only_split(small: Shape, large: Shape, hands: [Hand]) {
  spec hand = listed(4, [Split { small, large }], hands)

  require are_splits_of(4, [Split { small, large }], hands)

  claim kind_of_four(hand) == small.size()

  sum_up_listed(4, [Split { small, large }], hands)
}

spec fn leaves_four(five: Int, four: Int) -> Bool {
  (four == 1 and five % 2 == 1) or (four == 2 and five % 4 >= 2) or (four == 3 and five % 8 >= 4)
}

spec fn are_splits_of_five(splits: [Split], five: Int, fours: [Shape; 4]) -> Bool {
  (five < 8 or splits.has(Split { small: ideal(2), large: ideal(3) }))
    and (every four in 1..4 {
      not leaves_four(five, four) or splits.has(Split { small: ideal(1), large: fours[four] })
    })
    and every split in splits {
      (five >= 8 and split == Split { small: ideal(2), large: ideal(3) }) or any four in 1..4 {
        leaves_four(five, four) and split == Split { small: ideal(1), large: fours[four] }
      }
    }
}

proof fn has_its_kind(five: Int, splits: [Split], fours: [Shape; 4], hands: [Hand]) {
  spec hand = listed(5, splits, hands)

  require 1 <= five < 16, are_splits_of_five(splits, five, fours), are_fours(fours, hands)

  claim are_splits_of(5, splits, hands) and kind_of_five(hand) == five

  has_just_its_splits(5, splits, hands)
  sum_up_listed(5, splits, hands)
  prove hand.can_split_off(2) == (five >= 8)

  prove every a: Hand {
    every b: Hand {
      if hand.splits_into(a, b) and a.size() == 1 { leaves_four(five, kind_of_four(b)) }
    }
  }

  prove every four in 1..4 { can_leave(hand, four) == leaves_four(five, four) }
}
