// The advise command.
import server/scenarios { CommandResult, run_command }
import ../main { refused, with_deck }
import ./decks { friends }

// Halving her four pictures leaves her a turn short, so only a lucky yes to glasses can win.
test "a player who is behind is told to gamble" with scenarios {
  with_deck(friends, () => {
    stdout = """
      You have 4 left: Anna, Ben, Cleo, Dev.
      Your rival has 2 left: Cleo, Dev.

      question     yes  no  your chance
      glasses        1   3  1/4 (25%)
      hat            2   2  0 (0%)
      happy / sad    2   2  0 (0%)

      Best to ask: glasses.
      That's a gamble: you're behind, and the most even question wins less often.

      """
    expect run_command("advise deck --rival-no HAT") == CommandResult { stdout }
  })
}

test "several gambles may tie for best" with scenarios {
  deck = """
    Anna: hat, happy, glasses
    Ben: hat, sad
    Cleo: happy, young
    Dev: sad, young, beard
    Elif: happy, hat, young
    Femi: sad

    """
  with_deck(deck, () => {
    stdout = """
      You have 6 left: Anna, Ben, Cleo, Dev, Elif, Femi.
      Your rival has 2 left: Anna, Elif.

      question     yes  no  your chance
      glasses        1   5  1/6 (17%)
      beard          1   5  1/6 (17%)
      hat            3   3  0 (0%)
      happy / sad    3   3  0 (0%)
      young          3   3  0 (0%)

      Best to ask: glasses, beard.
      That's a gamble: you're behind, and the most even question wins less often.

      """
    expect run_command("advise deck --rival-yes hat --rival-no sad") == CommandResult { stdout }
  })
}

test "a question whose answer is known isn't offered" with scenarios {
  with_deck(friends, () => {
    stdout = """
      You have 2 left: Ben, Dev.
      Your rival has 4 left: Anna, Ben, Cleo, Dev.

      question  yes  no  your chance
      hat         1   1  1 (100%)

      Best to ask: hat.

      """
    expect run_command("advise deck --yes sad --no glasses") == CommandResult { stdout }
  })
}

test "a finished game gets no advice" with scenarios {
  with_deck(friends, () => {
    result = run_command(each("advise deck --yes glasses", "advise deck --rival-yes glasses"))
    expect result.exit_code == 0 and result.stdout.contains("1 left: Anna.\n")
    expect result.stdout.ends_with(".\nThe game is over, since a picture has been found.\n")
  })
}

test "an answer names its word however either was typed" with scenarios {
  deck = """
    Anna: Can’t swim, T\u{2011}shirt
    Ben: can't  swim
    Cleo: t-shirt, ear\u{ad}rings
    Dev: EARRINGS

    """
  with_deck(deck, () => {
    stdout = """
      You have 1 left: Anna.
      Your rival has 2 left: Cleo, Dev.
      The game is over, since a picture has been found.

      """
    expect run_command("advise deck --yes \"can't swim\" --yes T-SHIRT --rival-yes earrings")
      == CommandResult { stdout }
  })
}

test "impossible answers are refused" with scenarios {
  with_deck(friends, () => {
    expect run_command("advise deck --yes scarf") == refused(2, "the deck has no word 'scarf'")
    expect run_command("advise deck --yes happy --yes sad")
      == refused(2, "no picture fits your answers")
    expect run_command("advise deck --rival-yes hat --rival-no hat")
      == refused(2, "no picture fits your rival's answers")
  })
}
