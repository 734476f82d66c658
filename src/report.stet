// The text that the teacher reads.
import unicode
import ./advice { Advice }
import ./asked_range { AskedRange, Verdict }
import ./chance { Chance }
import ./changes { Change, Suggestion }
import ./deck { Deck, Word }
import ./game { Game, LookAlikes }
import ./long_chance { LongChance }
import ./pictures { Pictures }
import ./redraw { Redraw }

pub fn look_alikes(deck: Deck, found: LookAlikes) -> Text {
  var text = "No question separates these pictures, so some games could never be finished:\n"
  for group in found.groups { text += "  {picture_names(deck, group)}\n" }
  text + "Add words that tell them apart, or keep only one picture of each group.\n"
}

pub fn heading(game: Game) -> Text {
  words = game.deck.words.size.with_noun("word", "words")
  questions = game.questions.size.with_noun("different question", "different questions")
  "{game.deck.pictures.size} pictures, {words}, {questions}.\n"
}

pub fn advantage(game: Game, opening: Advice) -> Text {
  first = opening.chance()
  lead = 2 * first.numerator - first.denominator
  favored = if lead > 0 { "first" } else { "second" }
  verdict = if lead == 0 {
    "Neither player has an advantage."
  } else {
    "The {favored} player's advantage is {Chance.of(lead.abs(), first.denominator).with_percent()}."
  }

  """
    With best play, the first player wins {first.with_percent()} and the second {first.opposite().with_percent()}.
    {verdict}
    Best opening: {recommended_names(game, opening)}.

    """
}

pub fn vocabulary(game: Game, opening: Advice, ranges: [AskedRange]) -> Text {
  var rows: List<List<Text>> = [
    ["question", "yes", "no", "wins as opening", "asked at least", "at most", "verdict"],
  ]
  for rating in opening.ratings {
    asked = ranges[rating.question]
    rows.push([
      game.question_name(rating.question),
      "{rating.yes}",
      "{rating.no}",
      opening.chance_after(rating).with_percent(),
      asked.least.with_percent(),
      asked.most.with_percent(),
      asked.verdict().name,
    ])
  }

  """

    {unicode.format_table(rows, [:left, :right, :right])}
    "Asked" is the chance that a given player asks it in a game. It depends on how ties are broken.

    {verdict_line(game, ranges, :needed, "Needed, however ties are broken")}
    {verdict_line(game, ranges, :optional, "Optional, as best play lets at least one player avoid any one of them")}
    {verdict_line(game, ranges, :useless, "Useless, as best play never asks them")}

    """
}

fn verdict_line(game: Game, ranges: [AskedRange], verdict: Verdict, label: Str) -> Text {
  var names = List<Text>()
  for word in 0..game.deck.words.size {
    if asked_range.of_word(game, ranges, word).verdict() != verdict { continue }
    match game.question_of(word) {
      some(question) => names.push_unique(game.question_name(question))
      none => names.push(game.deck.words[word].name)
    }
  }

  "{label}: {if names.is_empty() { "none" } else { names.join(", ") }}."
}

// `found` has the most helpful change first.
pub fn suggestions(deck: Deck, word: Int, verdict: Verdict, found: [Suggestion]) -> Text {
  name = deck.words[word].name
  described = deck.words[word].describes.count()
  reason = if described == 0 {
    ", as it describes no picture"
  } else if described == deck.pictures.size {
    ", as it describes every picture"
  } else {
    ""
  }

  var text = "\n'{name}' is {verdict.name}{reason}."
  if verdict == :needed { return text + " No change is called for.\n" }
  if found.is_empty() {
    return text + " No change to one picture or one question was found that helps.\n"
  }

  text += " Any one of these changes helps:\n"
  for index, suggestion in found {
    Suggestion { change, asked, first_player, harmed } = suggestion
    text += """
        {index + 1}. {instruction(deck, word, change)}
           It becomes {asked.verdict().name}: asked at least {asked.least.with_percent()}, at most {asked.most.with_percent()}.
           The first player then wins {first_player.with_percent()}.

      """
    if not harmed.is_empty() {
      text += "     The verdict gets worse for: {word_names(deck, harmed)}.\n"
    }
  }

  text
}

fn instruction(deck: Deck, word: Int, change: Change) -> Text {
  Word { name, describes } = deck.words[word]
  match change {
    :flip(picture) => {
      verb = if describes.has(picture) { "no longer describes" } else { "describes" }
      "Redraw {deck.pictures[picture]} so that '{name}' {verb} it."
    }
    :add_near_copy(picture) => {
      how = if describes.has(picture) { "without" } else { "with" }
      "Add a picture that's just like {deck.pictures[picture]}, but {how} '{name}'."
    }
    :drop(words) => "Drop from the game: {word_names(deck, words)}."
  }
}

// `by_word` has each word's use.
pub fn uses(game: Game, by_word: [LongChance]) -> Text {
  var named = List<(Text, LongChance)>()
  for word, use in by_word {
    wordings = game.merged_with(word)
    if wordings[0] == word { named.push((word_names(game.deck, wordings, " / "), use)) }
  }

  named.sort_with((a, b) => a.1.is_above(b.1))
  var rows: List<List<Text>> = [["question", "use", "exactly"]]
  for (name, use) in named { rows.push([name, use.percent(), "{use}"]) }
  "\n{unicode.format_table(rows, [:left, :right])}"
}

pub fn step(deck: Deck, number: Int, made: Redraw, least_use: LongChance) -> Text {
  var changes = List<Text>()
  if not made.gained.is_empty() { changes.push("add {word_names(deck, made.gained)}") }
  if not made.lost.is_empty() { changes.push("remove {word_names(deck, made.lost)}") }
  """
    {number}. Redraw {deck.pictures[made.picture]}: {changes.join("; ")}.
       The least use of a target is then {least_use.with_percent()}.

    """
}

pub fn position(deck: Deck, mine: Pictures, theirs: Pictures) -> Text {
  """
    You have {mine.count()} left: {picture_names(deck, mine.list())}.
    Your rival has {theirs.count()} left: {picture_names(deck, theirs.list())}.

    """
}

pub fn ratings(game: Game, advice: Advice) -> Text {
  var rows: List<List<Text>> = [["question", "yes", "no", "your chance"]]
  for rating in advice.ratings {
    chance = advice.chance_after(rating).with_percent()
    rows.push([game.question_name(rating.question), "{rating.yes}", "{rating.no}", chance])
  }

  table = unicode.format_table(rows, [:left, :right, :right])
  text = "\n{table}\nBest to ask: {recommended_names(game, advice)}.\n"
  if not advice.is_gamble() { return text }
  text + "That's a gamble: you're behind, and the most even question wins less often.\n"
}

fn recommended_names(game: Game, advice: Advice) -> Text {
  advice.recommended().map(rating => game.question_name(rating.question)).join(", ")
}

fn picture_names(deck: Deck, pictures: [Int]) -> Text {
  pictures.map(picture => deck.pictures[picture]).join(", ")
}

fn word_names(deck: Deck, words: [Int], between: Str = ", ") -> Text {
  words.map(word => deck.words[word].name).join(between)
}
