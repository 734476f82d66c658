// These tests run the real main on a simulated machine.
import server/scenarios { CommandResult, run_command }

// Runs a test's commands on a machine that has this deck in a file named "deck".
fn with_deck(deck: Str, scene: fn()) {
  scenarios.run(main, autostart: false, files: [("deck", deck)], scene)
}

fn refused(exit_code: Int, message: Str) -> CommandResult {
  CommandResult { exit_code, stderr: "balancer: {message}\n" }
}

test "a report" with scenarios {
  with_deck("Anna: hat\nBen: beard\nCleo:\n", () => {
    stdout = """
      3 pictures, 2 words, 2 different questions.
      With best play, the first player wins 7/9 (78%) and the second 2/9 (22%).
      The first player's advantage is 5/9 (56%).
      Best opening: hat, beard.

      question  yes  no  wins as opening  asked at least  at most    verdict
      hat         1   2  7/9 (78%)        2/9 (22%)       5/6 (83%)  needed
      beard       1   2  7/9 (78%)        2/9 (22%)       5/6 (83%)  needed

      "Asked" is the chance that a player asks it in a game, which depends on how ties are broken.

      Needed, however ties are broken: hat, beard.
      Optional, as best play can avoid them: none.
      Useless, as best play never asks them: none.

      """
    expect run_command("report deck") == CommandResult { stdout }
  })
}

test "a deck that can't be read is refused" with scenarios {
  with_deck("words: hat\nAnna: hta\n", () => {
    expect run_command("report deck")
      == refused(2, "deck: line 2: 'hta' isn't on the 'words:' line")
    expect run_command("report other") == refused(2, "other: no such file or folder")
  })
}

test "look-alikes are reported, and nothing is solved" with scenarios {
  with_deck("Anna: hat\nBen:\nCleo: hat\n", () => {
    stdout = """
      No question separates these pictures, so some games could never be finished:
        Anna, Cleo
      Add words that tell them apart, or keep only one picture of each group.

      """
    expect run_command("report deck")
      == CommandResult { ..refused(1, "deck: the deck wasn't solved"), stdout }
  })
}

const friends = """
  Anna: hat, happy, glasses
  Ben: hat, sad
  Cleo: happy
  Dev: sad
  """

// Halving her four pictures leaves her a turn short, so only a lucky yes to glasses can win.
test "a player who is behind is told to gamble" with scenarios {
  with_deck(friends, () => {
    stdout = """
      You have 4 left: Anna, Ben, Cleo, Dev.
      Your rival has 2 left: Cleo, Dev.

      question     yes  no  your chance
      glasses        1   3  1/4 (25%)
      hat            2   2  0 (0%)
      happy / sad    2   2  0 (0%)

      Best to ask: glasses.
      That's a gamble: you're behind, and the most even question wins less often.

      """
    expect run_command("advise deck --rival-no HAT") == CommandResult { stdout }
  })
}

test "a question whose answer is known isn't offered" with scenarios {
  with_deck(friends, () => {
    stdout = """
      You have 2 left: Ben, Dev.
      Your rival has 4 left: Anna, Ben, Cleo, Dev.

      question  yes  no  your chance
      hat         1   1  1 (100%)

      Best to ask: hat.

      """
    expect run_command("advise deck --yes sad --no glasses") == CommandResult { stdout }
  })
}

test "a finished game gets no advice" with scenarios {
  with_deck(friends, () => {
    result = run_command(each("advise deck --yes glasses", "advise deck --rival-yes glasses"))
    expect result.exit_code == 0 and result.stdout.contains("1 left: Anna.\n")
    expect result.stdout.ends_with(".\nThe game is over, since a picture has been found.\n")
  })
}

test "impossible answers are refused" with scenarios {
  with_deck(friends, () => {
    expect run_command("advise deck --yes scarf") == refused(2, "the deck has no word 'scarf'")
    expect run_command("advise deck --yes happy --yes sad")
      == refused(2, "no picture fits your answers")
    expect run_command("advise deck --rival-yes hat --rival-no hat")
      == refused(2, "no picture fits your rival's answers")
  })
}
