// Works out the report's "asked at least" and "at most" for each question. A word's *use*, which
// lies between those, is in src/practice.stet.
//
// Several questions often tie for best, so there's a range: the chance that a player asks it if
// both players break their ties to avoid that, and if both break them to bring it about.
//
// The walk follows one player's real pictures, but only the shape of the rival's, as the player's
// choices depend on no more than that. It's made once for each seat.
import ./best_play { MyMoves, RivalMoves, Turn, deals_of, position_key }
import ./chance { Chance }
import ./endgame { Endgame, max_endgame_size, only_question_between }
import ./game { Game }
import ./key_table { KeyTable }
import ./mask { Mask }
import ./shape { Shape, deals }
import ./solver { Solver }

// The chance that a player asks a question during a game, when a coin decides who starts.
pub data AskedRange { least: Chance, most: Chance }

// These go from worst to best.
pub type Verdict = useless | optional | needed

pub fn Verdict.is_above(self, other: Verdict) -> Bool { Int(self) > Int(other) }

pub fn AskedRange.verdict(self) -> Verdict {
  if @least.numerator > 0 { :needed } else if @most.numerator > 0 { :optional } else { :useless }
}

// Returns the range of each of the game's questions.
pub fn measure<n>(game: Game, edit solver: Solver<n>) -> List<AskedRange> {
  all = solver.shapes.questions.all
  count = solver.shapes.questions.count
  start = solver.shapes.shape_of(all)
  var walk = Walk<n>(count)
  first = walk.visit(edit solver, :mine, all, start, start)
  second = walk.visit(edit solver, :rival, all, start, start)

  games = 2 * deals(start, start)
  game.questions.map(question => {
    number = solver.shapes.questions.number_of(Mask.of(question.describes))
      else panic("a question divides the deck")
    AskedRange {
      least: Chance.of(walk.least(first, number) + walk.least(second, number), games),
      most: Chance.of(walk.most(first, number) + walk.most(second, number), games),
    }
  })
}

pub fn verdicts(game: Game, ranges: [AskedRange]) -> List<Verdict> {
  List.filled_by(game.deck.words.size, word => of_word(game, ranges, word).verdict())
}

// A word that divides nothing is never asked.
pub fn of_word(game: Game, ranges: [AskedRange], word: Int) -> AskedRange {
  if game.question_of(word) is some(question) { return ranges[question] }
  AskedRange { least: Chance.of(0, 1), most: Chance.of(0, 1) }
}

// A row is padded to a whole number of vectors with this many counts each.
const lanes = 8

// A row counts the deals of one position in which the player goes on to ask each question. It has
// the least for every question, and then the most. Those are the numbers from `start` on in
// `Walk.counts`, times these factors, so that the endgames of one set can share their numbers.
// `deals` is how many the position has.
data Row { start: Int, least_factor: u32, most_factor: u32, deals: Int }

// `width` is the size of half a row. `starts` has the row of each position, and `endgames` that of
// each set of two or three pictures. For proofs, `limits` has the most that each count may be.
type Walk<n> {
  width: Int,
  counts: List<u32>,
  starts: KeyTable<Int, n + 1>,
  endgames: KeyTable<Int, n>,
  limits: ProofOnly<List<u32>>,
}
  claim @width >= 0 and @width % lanes == 0 and are_within(@counts, @limits)
  claim has_limit(@limits, @width, 0, 0)
  claim every key: [u64; n + 1] {
    every start: Int {
      if @starts.holds(key, start) { has_limit(@limits, @width, start, deals_of<n>(key)) }
    }
  }
  claim every key: [u64; n] {
    every start: Int {
      if @endgames.holds(key, start) { has_limit(@limits, @width, start, 1) }
    }
  }

spec fn are_within(counts: [u32], limits: [u32]) -> Bool {
  counts.size == limits.size and every at in 0..counts.size { counts[at] <= limits[at] }
}

spec fn has_limit(limits: [u32], width: Int, start: Int, limit: Int) -> Bool {
  opaque

  0 <= start
    and start + 2 * width <= limits.size
    and every at in start..start + 2 * width { limits[at] == limit }
}

proof fn keeps_limit(limits: [u32], width: Int, start: Int, limit: Int, more: [u32]) {
  about has_limit(limits, width, start, limit), grows_to(limits, more)
  claim if has_limit(limits, width, start, limit) and grows_to(limits, more) {
    has_limit(more, width, start, limit)
  }
}

spec fn grows_to(limits: [u32], more: [u32]) -> Bool {
  opaque

  claim if limits == more { result }

  limits.is_prefix_of(more)
}

proof fn grows_in_turn(first: [u32], second: [u32], third: [u32]) {
  about grows_to(first, second), grows_to(second, third)
  claim if grows_to(first, second) and grows_to(second, third) { grows_to(first, third) }
}

// A row never counts more deals than its position has.
spec fn Row.is_within(self, limits: [u32], width: Int) -> Bool {
  @deals >= 0
    and (has_limit(limits, width, @start, 0)
      or (has_limit(limits, width, @start, 1) and max(@least_factor, @most_factor) <= @deals)
      or (has_limit(limits, width, @start, @deals) and max(@least_factor, @most_factor) <= 1))
}

fn Walk.new<n>(questions: Int) -> Walk<n> {
  width = questions.round_up(lanes)
  counts = List.filled(2 * width, u32(0))
  Walk { width, counts, starts: KeyTable(0), endgames: KeyTable(0), limits: proof_only(counts) }
}

fn Walk.least<n>(self, row: Row, question: Int) -> Int {
  Int(@counts[row.start + question]) * row.least_factor
}

fn Walk.most<n>(self, row: Row, question: Int) -> Int {
  Int(@counts[row.start + @width + question]) * row.most_factor
}

// `shape` is the shape of `mine`. The proof that no count overflows needs their sizes to agree,
// which is checked on each call, by a loop over the mask's limbs.
// allow(slow-guard): a classroom deck's mask has one limb, and a position's key copies them all.
inline fn Walk.visit<n>(
  edit self,
  edit solver: Solver<n>,
  turn: Turn,
  mine: Mask<n>,
  shape: Shape,
  rival: Shape,
) -> Row {
  require shape.size() == mine.count()
  claim @width == old @width
    and grows_to(old @limits, @limits)
    and result.is_within(@limits, @width)

  here = deals(shape, rival)
  if shape.size() <= 1 or rival.size() == 1 or (turn == :rival and rival.size() == 2) {
    return Row { start: 0, least_factor: 0, most_factor: 0, deals: here }
  }

  if shape.size() <= max_endgame_size {
    Endgame { least, most } = Endgame.of(turn, shape.size(), rival)
    start = @endgames.get(mine.limbs) else @add_endgame(solver, mine)
    return Row { start, least_factor: u32(least), most_factor: u32(most), deals: here }
  }

  key = position_key(turn, mine, rival)
  if @starts.get(key) is some(start) {
    return Row { start, least_factor: 1, most_factor: 1, deals: here }
  }

  solver.shapes.count_position()
  start = match turn {
    :mine => @try_my_questions(edit solver, mine, shape, rival)
    :rival => @try_rival_splits(edit solver, mine, shape, rival)
  }

  @starts.put(key, start)
  Row { start, least_factor: 1, most_factor: 1, deals: here }
}

// Adds a row in which every question is asked in at least `least` deals, and at most in none.
inline fn Walk.add_row<n>(edit self, least: u32, limit: u32) -> Int {
  require least <= limit
  claim @width == old @width
    and grows_to(old @limits, @limits)
    and has_limit(@limits, @width, result, limit)

  start = @counts.size
  @counts.grow_by(@width, least)
  @counts.grow_by(@width, 0)
  @limits = proof_only(@limits + range_list(0, 2 * @width).map(_ => limit))
  start
}

// `at` is within the row, whose counts are at most `limit`.
inline fn Walk.set_count<n>(edit self, start: Int, limit: u32, at: Int, count: u32) {
  require 0 <= at < 2 * @width, count <= limit
  proved require has_limit(@limits, @width, start, limit)
  claim @width == old @width and @limits == old @limits

  @counts[start + at] = count
}

fn Walk.add_endgame<n>(edit self, solver: Solver<n>, mine: Mask<n>) -> Int {
  claim @width == old @width
    and grows_to(old @limits, @limits)
    and has_limit(@limits, @width, result, 1)

  questions = solver.shapes.questions
  start = @add_row(0, limit: 1)
  for question, side in questions.shared {
    @set_count(start, 1, @width + question, u32(mine.is_divided_by(side)))
  }

  var rest = copy mine
  while rest.pop_first() is some(picture) {
    if questions.with_nouns.meets(Mask.only(picture)) {
      @set_count(start, 1, @width + questions.noun_number(picture), 1)
    }

    var others = copy rest
    while others.pop_first() is some(other) {
      if only_question_between(questions, picture, other) is some(question) {
        @set_count(start, 1, question, 1)
      }
    }
  }

  @endgames.put(mine.limbs, start)
  start
}

fn Walk.try_my_questions<n>(
  edit self,
  edit solver: Solver<n>,
  mine: Mask<n>,
  shape: Shape,
  rival: Shape,
) -> Int {
  claim @width == old @width and grows_to(old @limits, @limits)
  claim has_limit(@limits, @width, result, deals(shape, rival))

  here = u32(deals(shape, rival))
  start = @add_row(here, limit: here)
  var moves = MyMoves(edit solver, mine, shape, rival)
  while moves.next(edit solver) is some(move) {
    split = moves.split_if_best(edit solver, move) else continue
    after_small = @visit(edit solver, :rival, move.small, split.small, rival)
    after_large = @visit(edit solver, :rival, move.large, split.large, rival)

    // This question is asked in every deal, which the rows that follow it don't count.
    least = @counts[start + move.question]
    widen(edit @counts, @limits, @width, start, here, after_small, after_large)
    if not move.has_twin { @set_count(start, here, move.question, least) }
    @set_count(start, here, @width + move.question, here)
  }

  start
}

fn Walk.try_rival_splits<n>(
  edit self,
  edit solver: Solver<n>,
  mine: Mask<n>,
  shape: Shape,
  rival: Shape,
) -> Int {
  claim @width == old @width and grows_to(old @limits, @limits)
  claim has_limit(@limits, @width, result, deals(shape, rival))

  here = u32(deals(shape, rival))
  start = @add_row(here, limit: here)
  var moves = RivalMoves(edit solver, rival, shape)
  while moves.next(edit solver) is some(split) {
    invariant @width == old @width
      and grows_to(old @limits, @limits)
      and has_limit(@limits, @width, start, here)

    after_small = @visit(edit solver, :mine, mine, shape, split.small)
    after_large = @visit(edit solver, :mine, mine, shape, split.large)
    widen(edit @counts, @limits, @width, start, here, after_small, after_large)
  }

  start
}

// Widens the row at `start`, of a position with `here` deals, to take in one more best move, given
// the rows that its answers lead to.
simd fn widen(
  edit counts: [u32],
  limits: ProofOnly<List<u32>>,
  width: Int,
  start: Int,
  here: u32,
  a: Row,
  b: Row,
) {
  require a.deals + b.deals == here
  proved require width % lanes == 0,
    are_within(counts, limits),
    has_limit(limits, width, start, here)
  proved require a.is_within(limits, width), b.is_within(limits, width)
  claim are_within(counts, limits)

  for at in 0..width by lanes {
    proof {
      a.stays_within(counts, limits, width)
      b.stays_within(counts, limits, width)
    }

    least = weighted_sum(counts, a.start + at, a.least_factor, b.start + at, b.least_factor)
    most =
      weighted_sum(counts, a.start + width + at, a.most_factor, b.start + width + at, b.most_factor)
    edit low = counts[start + at..start + at + lanes]
    for k in 0..lanes { low[k] = min(low[k], least[k]) }
    edit high = counts[start + width + at..start + width + at + lanes]
    for k in 0..lanes { high[k] = max(high[k], most[k]) }
  }
}

proof fn Row.stays_within(self, counts: [u32], limits: [u32], width: Int) {
  require @is_within(limits, width), are_within(counts, limits)
  claim 0 <= @start and @start + 2 * width <= counts.size
  claim every at in @start..@start + 2 * width {
    counts[at] * @least_factor <= @deals and counts[at] * @most_factor <= @deals
  }
}

// It's written with wrapping operators, since a guard would keep it from being vectorized.
inline fn weighted_sum(
  counts: [u32],
  a: Int,
  a_factor: u32,
  b: Int,
  b_factor: u32,
) -> [u32; lanes] {
  proved require 0 <= a <= counts.size - lanes, 0 <= b <= counts.size - lanes
  proved require every k in 0..lanes {
    counts[a + k] * a_factor + counts[b + k] * b_factor <= u32.max_value()
  }

  claim every k in 0..lanes {
    result[k] == counts[a + k] * a_factor + counts[b + k] * b_factor
  }

  (from_a, from_b) = (counts[a..a + lanes], counts[b..b + lanes])
  var sum = [u32(0); lanes]
  for k in 0..lanes { sum[k] = from_a[k] *% a_factor +% from_b[k] *% b_factor }
  sum
}
