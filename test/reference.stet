// A second solver, for decks that are too large for src/plain.tests. It tries every question in
// every position, with no bitmasks, bounds, formulas or twins, and calls none of the program's
// code. Its one shortcut is to share answers between sets that questions split in just the same
// ways.

// describes[word][picture] is true if the word describes the picture.
pub data Grid { size: Int, describes: List<List<Bool>> }

pub fn Grid.everyone(self) -> List<Int> { List.filled_by(@size, picture => picture) }

pub fn Grid.has_look_alikes(self) -> Bool {
  Set.of(@everyone().map(picture => @describes.map(word => word[picture]))).size < @size
}

pub fn Grid.is_same_question(self, a: Int, b: Int) -> Bool {
  @describes[a] == @describes[b] or @describes[a] == @describes[b].map(answer => not answer)
}

// Writes the deck's file. The pictures are p0, p1 and so on, and the words w0, w1 and so on.
pub fn Grid.file(self) -> Text {
  words = List.filled_by(@describes.size, word => word)
  var text = "words: {words.map(word => "w{word}").join(", ")}\n"
  for picture in 0..@size {
    listed = words.filter(word => @describes[word][picture])
    text += "p{picture}: {listed.map(word => "w{word}").join(", ")}\n"
  }

  text
}

// A word that divides a set, and the sets that its answers leave.
data Move { word: Int, yes: Int, no: Int }

// Sets are of one kind if they have the same size, and questions split them into the same kinds.
data Node { kind: Int, moves: List<Move> }
data Kind { size: Int, splits: List<(Int, Int)> }

// In how many deals a player asks a word, at least and at most.
pub data Asked { least: Int, most: Int }

// Sets and kinds are known by their positions in `nodes` and `kinds`.
pub type Reference {
  grid: Grid,
  synonyms: List<List<Int>>,
  nodes: List<Node> = [],
  kinds: List<Kind> = [],
  known_nodes: Map<List<Int>, Int> = Map(),
  known_kinds: Map<Kind, Int> = Map(),
  known_wins: Map<(Int, Int), Int> = Map(),
  known_asks: Map<(Bool, Int, Int), List<Asked>> = Map(),
  known_draws: Map<(Bool, Int, Int), List<Int>> = Map(),
}

pub fn Reference.new(grid: Grid) -> Reference {
  words = List.filled_by(grid.describes.size, word => word)
  Reference { grid, synonyms: words.map(a => words.filter(b => grid.is_same_question(a, b))) }
}

// Lists each word that the mover may ask, and the deals that it wins.
pub fn Reference.ratings(edit self, mine: [Int], theirs: [Int]) -> List<(Int, Int)> {
  node = @node_of(mine)
  rival = @node_of(theirs)
  moves = copy @nodes[node].moves
  moves.map(move => (move.word, @wins_after(@split_of(move), @nodes[rival].kind)))
}

// Counts the deals that the first player wins.
pub fn Reference.opening_wins(edit self) -> Int {
  start = @node_of(@grid.everyone())
  @wins(@nodes[start].kind, @nodes[start].kind)
}

// Counts the deals in which a player asks each word, as the first player and then as the second.
pub fn Reference.asked_counts(edit self) -> List<Asked> {
  start = @node_of(@grid.everyone())
  first = @asks(true, start, @nodes[start].kind)
  added(first, @asks(false, start, @nodes[start].kind))
}

fn Reference.node_of(edit self, set: [Int]) -> Int {
  if @known_nodes.get(set) is some(node) { return node }
  var moves = List<Move>()
  for word in 0..@grid.describes.size {
    if not (0 < set.count(picture => @grid.describes[word][picture]) < set.size) { continue }
    yes = @node_of(set.filter(picture => @grid.describes[word][picture]))
    no = @node_of(set.filter(picture => not @grid.describes[word][picture]))
    moves.push(Move { word, yes, no })
  }

  var splits = moves.map(move => @split_of(move)).sorted()
  splits.dedup()
  kind = Kind { size: set.size, splits }
  if not @known_kinds.has(kind) {
    @known_kinds[kind] = @kinds.size
    @kinds.push(kind)
  }

  @known_nodes[set.list()] = @nodes.size
  @nodes.push(Node { kind: @known_kinds[kind], moves })
  @nodes.size - 1
}

fn Reference.split_of(self, move: Move) -> (Int, Int) {
  (yes, no) = (@nodes[move.yes].kind, @nodes[move.no].kind)
  (min(yes, no), max(yes, no))
}

// `mover` and `rival` are kinds. A rival with one picture has already won.
fn Reference.wins(edit self, mover: Int, rival: Int) -> Int {
  if @kinds[rival].size == 1 { return 0 }
  if @known_wins.get((mover, rival)) is some(known) { return known }
  var best = 0
  for at in 0..@kinds[mover].splits.size {
    best = max(best, @wins_after(@kinds[mover].splits[at], rival))
  }

  @known_wins[(mover, rival)] = best
  best
}

fn Reference.wins_after(edit self, split: (Int, Int), rival: Int) -> Int {
  deals = (@kinds[split.0].size + @kinds[split.1].size) * @kinds[rival].size
  deals - @wins(rival, split.0) - @wins(rival, split.1)
}

// The player has the set `node`, and the rival a set of the kind `rival`.
fn Reference.asks(edit self, is_my_turn: Bool, node: Int, rival: Int) -> List<Asked> {
  mine = @nodes[node].kind
  if @kinds[mine].size == 1 or @kinds[rival].size == 1 {
    return List.filled(@grid.describes.size, Asked { least: 0, most: 0 })
  }

  if @known_asks.get((is_my_turn, node, rival)) is some(known) { return known }
  deals = @kinds[mine].size * @kinds[rival].size
  var range = List.filled(@grid.describes.size, Asked { least: deals, most: 0 })
  if is_my_turn {
    for move in copy @nodes[node].moves {
      if @wins_after(@split_of(move), rival) < @wins(mine, rival) { continue }
      var asked = added(@asks(false, move.yes, rival), @asks(false, move.no, rival))
      for word in @synonyms[move.word] { asked[word] = Asked { least: deals, most: deals } }
      widen(edit range, asked)
    }
  } else {
    for split in copy @kinds[rival].splits {
      if @wins_after(split, mine) < @wins(rival, mine) { continue }
      widen(edit range, added(@asks(true, node, split.0), @asks(true, node, split.1)))
    }
  }

  @known_asks[(is_my_turn, node, rival)] = range
  range
}

// Uses are long fractions, so they're worked out modulo this prime.
pub const prime = 2_147_483_647

pub fn divided(dividend: Int, divisor: Int) -> Int {
  var multiple = dividend % prime
  while multiple % divisor != 0 { multiple += prime }
  multiple / divisor
}

// Returns the chance that a player asks each word, when both draw lots among their best questions.
pub fn Reference.uses(edit self) -> List<Int> {
  start = @node_of(@grid.everyone())
  first = @draws(true, start, start)
  second = @draws(false, start, start)
  List.filled_by(first.size, word => divided(first[word] + second[word], 2 * @grid.size.pow(2)))
}

// Returns the mean number of deals in which the player goes on to ask each word. The player is the
// mover if `is_my_turn`, and both `mover` and `other` are sets.
fn Reference.draws(edit self, is_my_turn: Bool, mover: Int, other: Int) -> List<Int> {
  (kind, other_kind) = (@nodes[mover].kind, @nodes[other].kind)
  var sums = List.filled(@grid.describes.size, 0), lots = 0
  if @kinds[other_kind].size == 1 { return sums }
  if @known_draws.get((is_my_turn, mover, other)) is some(known) { return known }
  for move in copy @nodes[mover].moves {
    if @synonyms[move.word][0] != move.word { continue }
    if @wins_after(@split_of(move), other_kind) < @wins(kind, other_kind) { continue }
    lots += 1
    after_yes = @draws(not is_my_turn, other, move.yes)
    after_no = @draws(not is_my_turn, other, move.no)
    for word in 0..sums.size {
      sums[word] += if is_my_turn and @synonyms[word][0] == move.word {
        @kinds[kind].size * @kinds[other_kind].size
      } else {
        after_yes[word] + after_no[word]
      }
    }
  }

  means = sums.map(sum => divided(sum, lots))
  @known_draws[(is_my_turn, mover, other)] = means
  means
}

pub fn added(a: [Asked], b: [Asked]) -> List<Asked> {
  List.filled_by(a.size, word => Asked {
    least: a[word].least + b[word].least,
    most: a[word].most + b[word].most,
  })
}

pub fn widen(edit range: [Asked], asked: [Asked]) {
  for word, Asked { least, most } in asked {
    range[word] = Asked { least: min(range[word].least, least), most: max(range[word].most, most) }
  }
}
