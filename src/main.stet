// balancer: shows which vocabulary a picture-guessing deck really makes its players use.
import cli
import cores
import io
import system
import ./advice { Advice }
import ./asked_range { Verdict }
import ./balance { Balance }
import ./changes
import ./crew { Crew }
import ./deck { Deck }
import ./game { Game }
import ./memory { Megabytes }
import ./pictures { Pictures, limb_bits }
import ./practice
import ./report
import ./tally

// Solves a two-player picture-guessing race, to show which words a deck makes its players use.
// Every command but balance takes --without WORD, to leave a word out for one lesson.
data Options {
  memory: Megabytes = 1000,  // stop if the run needs more megabytes than this
  command: Command,
}

type Command =
  | report(deck: cli.File, Lesson)                // show who is favored, and which words are used
  | suggest(deck: cli.File, word: Text, Lesson)   // find changes that make players use a word more
  | advise(deck: cli.File, Answers, Lesson)       // rate the questions that you could ask next
  | practice(deck: cli.File, Lesson)              // show how likely a player is to ask each word
  | balance(deck: cli.File, new: cli.File, Plan)  // redraw pictures to even that out

data Lesson {
  without: List<Text>,  // leave this word out, so that nobody may ask it
}

data Answers {
  yes: List<Text>,        // you asked this word, and heard yes
  no: List<Text>,         // you asked this word, and heard no
  rival_yes: List<Text>,  // your rival asked this word, and heard yes
  rival_no: List<Text>,   // your rival asked this word, and heard no
}

data Plan {
  redraws: Redraws = 5,  // redraw at most this many pictures
  words: List<Text>,     // even out just the words that are named like this
}

type Redraws = Int where 1 <= it <= 100, "takes a whole number from 1 to 100"

Options is cli.Cli { memory as "--memory MB", command as "COMMAND" }

Lesson is cli.Cli { without as "--without WORD" }

Answers is cli.Cli {
  yes as "--yes WORD",
  no as "--no WORD",
  rival_yes as "--rival-yes WORD",
  rival_no as "--rival-no WORD"
}

Plan is cli.Cli { redraws as "--redraws N", words as "--word WORD" }

// Which game a command is about: that of the deck in `file`, without the words in `left_out`.
// `asked` has the words that the command names as questions.
data Setup { file: cli.File, left_out: List<Text> = [], asked: List<Text> = [] }

fn Command.setup(self) -> Setup {
  match self {
    :report(file, lesson) | :practice(file, lesson) => Setup { file, left_out: lesson.without }
    :suggest(file, word, lesson) => Setup { file, left_out: lesson.without, asked: [word] }
    :advise(file, answers, lesson) => Setup { file, left_out: lesson.without, asked: answers.all() }
    :balance(file, _, _) => Setup { file }
  }
}

fn Answers.all(self) -> List<Text> { @yes + @no + @rival_yes + @rival_no }

table Exit    | code: u8 {
  look_alikes | 1
  bad_input   | 2
  lost_output | 3
  too_hard    | 4
}

data Stop { exit: Exit, message: Text }

fn complain(message: Str) { Log.line("balancer: {system.unquoted_line(message)}") }

fn memory_stop(reason: memory.Reason, limit: Megabytes) -> Stop {
  match reason {
    :over_limit => {
      advice = "Add a word that fits about half of the pictures, or allow more with --memory"
      Stop { exit: :too_hard, message: "this deck is too hard to solve in {limit} MB. {advice}" }
    }
    :unwatched => {
      problem = "this run can't keep to its memory limit, since it can't watch its memory"
      advice = "Allow more open files (ulimit -n) or threads (ulimit -u)"
      Stop { exit: :bad_input, message: "{problem}. {advice}" }
    }
  }
}

fn print(text: Str) {
  memory.uninterrupted(() => io.write_stdout(text)) catch e {
    fail Stop { exit: :lost_output, message: "the output is incomplete: {e.unquoted()}" }
  }
}

fn read_text(file: cli.File) -> Text {
  io.read_text(file.path()) catch e { fail Stop { exit: :bad_input, message: e.unquoted() } }
}

// `text` is what the file holds.
fn read_game(setup: Setup, text: Str) -> Game {
  // The game is that of the file, and has no word that's left out.
  claim if succeeds {
    any Deck.parse(read) returned parsed {
      read == text and result.deck == parsed.without(setup.left_out)
    }
  }

  claim if succeeds {
    every name in setup.left_out { result.deck.find_word(name) is none }
  }

  whole = Deck.parse(text) catch e {
    fail Stop { exit: :bad_input, message: "{setup.file.text()}: {e}" }
  }

  check_left_out(setup, whole)
  game_or_look_alikes(setup.file, whole.without(setup.left_out))
}

// A word that's left out has to be in the deck, and the command can't ask it.
fn check_left_out(setup: Setup, whole: Deck) {
  left_out = setup.left_out.map(name => find_word(whole, name))
  for name in setup.asked {
    if whole.find_word(name) is some(word) and left_out.has(word) {
      fail Stop { exit: :bad_input, message: "'{name}' is left out, so nobody may ask it" }
    }
  }
}

// If the deck has look-alikes, this prints them and fails.
fn game_or_look_alikes(file: cli.File, deck: Deck) -> Game {
  claim if succeeds { result.deck == deck }

  Game.new(deck) catch found {
    print(report.look_alikes(deck, found))
    fail Stop { exit: :look_alikes, message: "{file.text()}: the deck wasn't solved" }
  }
}

fn find_word(deck: Deck, name: Str) -> Int {
  deck.find_word(name) else fail Stop { exit: :bad_input, message: "the deck has no word '{name}'" }
}

fn pictures_left(deck: Deck, whose: Str, yes: [Text], no: [Text]) -> Pictures {
  claim if succeeds { deck.has_all(result) and result.members().size > 0 }

  left =
    deck.left_after(yes.map(name => find_word(deck, name)), no.map(name => find_word(deck, name)))
  if left.count() == 0 {
    fail Stop { exit: :bad_input, message: "no picture fits {whose} answers" }
  }

  left
}

// Prints each part as soon as it's known, since a large deck takes a while.
fn run_report<n>(game: Game) {
  // The chances that are reported for the opening are those that the rules give.
  spec everyone = game.deck.all_pictures()
  claim before report.advantage(_, opening) { opening.is_right(game, everyone, everyone) }
  claim before report.vocabulary(_, opening, _) { opening.is_right(game, everyone, everyone) }

  print(report.heading(game))
  var crew = Crew<n>(game, cores.count())
  all = game.deck.all_pictures()
  opening = Advice.of(game, edit crew, all, all)
  print(report.advantage(game, opening))
  ranges = asked_range.measure(game, edit crew.solver())
  print(report.vocabulary(game, opening, ranges))
  verdicts = asked_range.verdicts(game, ranges)
  for word, verdict in verdicts {
    if verdict == :useless { print_suggestions(game, edit crew, verdicts, word) }
  }
}

fn run_suggest<n>(game: Game, name: Str) {
  word = find_word(game.deck, name)
  print(report.heading(game))
  var crew = Crew<n>(game, cores.count())
  verdicts = tally.verdicts(game, edit crew)
  print_suggestions(game, edit crew, verdicts, word)
}

fn print_suggestions<n>(game: Game, edit crew: Crew<n>, verdicts: [Verdict], word: Int) {
  found = changes.suggest(game, edit crew, verdicts, word)
  print(report.suggestions(game.deck, word, verdicts[word], found))
}

fn run_advise<n>(game: Game, answers: Answers) {
  // The ratings are right for the position that was shown.
  claim before report.ratings(_, rated) {
    any report.position(_, left, rivals) returned _ { rated.is_right(game, left, rivals) }
  }

  mine = pictures_left(game.deck, "your", answers.yes, answers.no)
  theirs = pictures_left(game.deck, "your rival's", answers.rival_yes, answers.rival_no)
  print(report.position(game.deck, mine, theirs))
  if mine.count() == 1 or theirs.count() == 1 {
    print("The game is over, since a picture has been found.\n")
    return
  }

  var crew = Crew<n>(game, cores.count())
  print(report.ratings(game, Advice.of(game, edit crew, mine, theirs)))
}

fn run_practice<n>(game: Game) {
  print(report.heading(game))
  print(report.uses(game, practice.uses<n>(game)))
}

fn run_balance<n>(game: Game, text: Str, new: cli.File, plan: Plan) {
  targets = if plan.words.is_empty() {
    List.filled_by(game.deck.words.size, word => word)
  } else {
    plan.words.map(name => find_word(game.deck, name))
  }

  if io.exists(new.path()) catch e { fail not_saved(e) } {
    fail Stop { exit: :bad_input, message: "{new.text()} already exists, so choose another name" }
  }

  var balance = Balance<n>(game, targets)
  for number in 1..=plan.redraws {
    made = balance.step() else {
      print("No further redraw helps.\n")
      break
    }

    print(report.step(game.deck, number, made, balance.least_use()))
  }

  print("\n" + report.heading(balance.game) + report.uses(balance.game, balance.uses))
  file = balance.game.deck.rewrite(text)
  memory.uninterrupted(() => io.save_new(new.path(), file)) catch e { fail not_saved(e) }
}

fn not_saved(error: io.Error) -> Stop {
  Stop { exit: :lost_output, message: "the new deck can't be written: {error.unquoted()}" }
}

// The solver's bitmasks have `n` limbs. `text` is the deck's file.
fn run_with_limbs<n>(game: Game, text: Str, command: Command) {
  match command {
    :report(_, _) => run_report<n>(game)
    :suggest(_, word, _) => run_suggest<n>(game, word)
    :advise(_, answers, _) => run_advise<n>(game, answers)
    :practice(_, _) => run_practice<n>(game)
    :balance(_, new, plan) => run_balance<n>(game, text, new, plan)
  }
}

// A mask costs its whole width, but the solver is compiled and proved again for each width. So
// there are few, which grow about fourfold. They leave room for the picture that a suggestion may
// add: 2 limbs are for 64 pictures and one more, 5 for 256, and so on. The last is for
// `max_pictures`.
fn run_with_enough_limbs(game: Game, text: Str, command: Command) {
  match (game.deck.pictures.size + 1).ceil_div(limb_bits) {
    1 => run_with_limbs<1>(game, text, command)
    2 => run_with_limbs<2>(game, text, command)
    3..=5 => run_with_limbs<5>(game, text, command)
    6..=17 => run_with_limbs<17>(game, text, command)
    18..=65 => run_with_limbs<65>(game, text, command)
    66..=257 => run_with_limbs<257>(game, text, command)
    else => run_with_limbs<1024>(game, text, command)
  }
}

fn run(command: Command) {
  // Any other output could be cut short when memory runs out.
  claim never uses Stdout except [print]

  // No file is ever replaced or left half written.
  claim never uses files except [files.read, io.save_new]

  setup = command.setup()
  text = read_text(setup.file)
  run_with_enough_limbs(read_game(setup, text), text, command)
}

fn main() -> u8 {
  options = cli.read<Options>("balancer") catch e { return cli.report(e) }
  memory.within(
    options.memory,
    exit_code: reason => memory_stop(reason, options.memory).exit.code,
    work: () => run(options.command),
    explain: reason => complain(memory_stop(reason, options.memory).message),
  ) catch stop {
    complain(stop.message)
    return stop.exit.code
  }

  0
}
