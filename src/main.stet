// balancer: shows which vocabulary a picture-guessing deck really makes its players use.
import cli
import io
import system
import ./advice { Advice }
import ./deck { Deck }
import ./game { Game }
import ./report
import ./solver { Solver }

// Solves a two-player picture-guessing race, to show which words a deck makes its players use.
data Options { command: Command }

type Command =
  | report(deck: cli.File)  // show who is favored, and which words are used

Options is cli.Cli { command as "COMMAND" }

table Exit    | code: u8 {
  look_alikes | 1
  bad_input   | 2
  lost_output | 3
}

data Stop { exit: Exit, message: Text }

fn print(text: Str) {
  io.write_stdout(text) catch e {
    fail Stop { exit: :lost_output, message: "the output is incomplete: {e.unquoted()}" }
  }
}

fn read_deck(file: cli.File) -> Deck {
  text = io.read_text(file.path()) catch e { fail Stop { exit: :bad_input, message: e.unquoted() } }
  Deck.parse(text) catch e {
    fail Stop { exit: :bad_input, message: "{file.text()}: {e}" }
  }
}

fn read_game(file: cli.File) -> Game {
  deck = read_deck(file)
  Game.new(deck) catch found {
    print(report.look_alikes(deck, found))
    fail Stop { exit: :look_alikes, message: "{file.text()}: the deck wasn't solved" }
  }
}

// Prints each part as soon as it's known, since a large deck takes a while.
fn run_report(game: Game) {
  print(report.heading(game))
  var solver = Solver.new(game)
  all = game.deck.all_pictures()
  print(report.advantage(game, Advice.of(game, edit solver, all, all)))
}

fn run(command: Command) {
  match command {
    :report(file) => run_report(read_game(file))
  }
}

fn main() -> u8 {
  options = cli.read<Options>("balancer") catch e { return cli.report(e) }
  run(options.command) catch stop {
    return io.report(stop.exit.code, "balancer: {system.unquoted_line(stop.message)}")
  }

  0
}
