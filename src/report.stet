// The text that the teacher reads.
import unicode
import ./advice { Advice }
import ./chance { Chance }
import ./deck { Deck }
import ./game { Game, LookAlikes }
import ./pictures { Pictures }

pub fn look_alikes(deck: Deck, found: LookAlikes) -> Text {
  var text = "No question separates these pictures, so some games could never be finished:\n"
  for group in found.groups { text += "  {picture_names(deck, group)}\n" }
  text + "Add words that tell them apart, or keep only one picture of each group.\n"
}

pub fn heading(game: Game) -> Text {
  words = game.deck.words.size.with_noun("word", "words")
  questions = game.questions.size.with_noun("different question", "different questions")
  "{game.deck.pictures.size} pictures, {words}, {questions}.\n"
}

pub fn advantage(game: Game, opening: Advice) -> Text {
  first = opening.chance()
  lead = 2 * first.numerator - first.denominator
  favored = if lead > 0 { "first" } else { "second" }
  verdict = if lead == 0 {
    "Neither player has an advantage."
  } else {
    "The {favored} player's advantage is {Chance.of(lead.abs(), first.denominator).with_percent()}."
  }

  """
    With best play, the first player wins {first.with_percent()} and the second {first.opposite().with_percent()}.
    {verdict}
    Best opening: {recommended_names(game, opening)}.

    """
}

pub fn position(deck: Deck, mine: Pictures, theirs: Pictures) -> Text {
  """
    You have {mine.count()} left: {picture_names(deck, mine.list())}.
    Your rival has {theirs.count()} left: {picture_names(deck, theirs.list())}.

    """
}

pub fn ratings(game: Game, advice: Advice) -> Text {
  var rows: List<List<Text>> = [["question", "yes", "no", "your chance"]]
  for rating in advice.ratings {
    chance = advice.chance_after(rating).with_percent()
    rows.push([game.question_name(rating.question), "{rating.yes}", "{rating.no}", chance])
  }

  table = unicode.format_table(rows, [:left, :right, :right])
  text = "\n{table}\nBest to ask: {recommended_names(game, advice)}.\n"
  if not advice.is_gamble() { return text }
  text + "That's a gamble: you're behind, and the most even question wins less often.\n"
}

fn recommended_names(game: Game, advice: Advice) -> Text {
  advice.recommended().map(rating => game.question_name(rating.question)).join(", ")
}

fn picture_names(deck: Deck, pictures: [Int]) -> Text {
  pictures.map(picture => deck.pictures[picture]).join(", ")
}
