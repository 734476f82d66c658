// balancer: shows which vocabulary a picture-guessing deck really makes its players use.
import cli
import io
import system
import ./deck { Deck }

// Solves a two-player picture-guessing race, to show which words a deck makes its players use.
data Options { command: Command }

type Command =
  | report(deck: cli.File)  // show who is favored, and which words are used

Options is cli.Cli { command as "COMMAND" }

table Exit  | code: u8 {
  bad_input | 2
}

data Stop { exit: Exit, message: Text }

fn read_deck(file: cli.File) -> Deck {
  text = io.read_text(file.path()) catch e { fail Stop { exit: :bad_input, message: e.unquoted() } }
  Deck.parse(text) catch e {
    fail Stop { exit: :bad_input, message: "{file.text()}: {e}" }
  }
}

fn run(command: Command) {
  match command {
    :report(file) => {
      deck = read_deck(file)
      Console.print("{deck.pictures.size} pictures, {deck.words.size.with_noun("word", "words")}.")
    }
  }
}

fn main() -> u8 {
  options = cli.read<Options>("balancer") catch e { return cli.report(e) }
  run(options.command) catch stop {
    return io.report(stop.exit.code, "balancer: {system.unquoted_line(stop.message)}")
  }

  0
}
