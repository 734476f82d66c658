// The advise command.
import server/scenarios { CommandResult, run_command }
import ../main { refused, with_deck }
import ./decks { friends }

// Halving her four pictures leaves her a turn short, so only a lucky yes to glasses can win.
test "a player who is behind is told to gamble" with scenarios {
  with_deck(friends, () => {
    stdout = """
      You have 4 left: Anna, Ben, Cleo, Dev.
      Your rival has 2 left: Cleo, Dev.

      question     yes  no  your chance
      glasses        1   3  1/4 (25%)
      hat            2   2  0 (0%)
      happy / sad    2   2  0 (0%)

      Best to ask: glasses.
      That's a gamble: you're behind, and the most even question wins less often.

      """
    expect run_command("advise deck --rival-no HAT") == CommandResult { stdout }
  })
}

test "a question whose answer is known isn't offered" with scenarios {
  with_deck(friends, () => {
    stdout = """
      You have 2 left: Ben, Dev.
      Your rival has 4 left: Anna, Ben, Cleo, Dev.

      question  yes  no  your chance
      hat         1   1  1 (100%)

      Best to ask: hat.

      """
    expect run_command("advise deck --yes sad --no glasses") == CommandResult { stdout }
  })
}

test "a finished game gets no advice" with scenarios {
  with_deck(friends, () => {
    result = run_command(each("advise deck --yes glasses", "advise deck --rival-yes glasses"))
    expect result.exit_code == 0 and result.stdout.contains("1 left: Anna.\n")
    expect result.stdout.ends_with(".\nThe game is over, since a picture has been found.\n")
  })
}

test "impossible answers are refused" with scenarios {
  with_deck(friends, () => {
    expect run_command("advise deck --yes scarf") == refused(2, "the deck has no word 'scarf'")
    expect run_command("advise deck --yes happy --yes sad")
      == refused(2, "no picture fits your answers")
    expect run_command("advise deck --rival-yes hat --rival-no hat")
      == refused(2, "no picture fits your rival's answers")
  })
}
