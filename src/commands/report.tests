// The report command.
import server/scenarios { CommandResult, run_command }
import ../main { with_deck }
import ../plain { Grid, Model }

test "a report" with scenarios {
  with_deck("Anna: hat\nBen: beard\nCleo:\n", () => {
    stdout = """
      3 pictures, 2 words, 2 different questions.
      With best play, the first player wins 7/9 (78%) and the second 2/9 (22%).
      The first player's advantage is 5/9 (56%).
      Best opening: hat, beard.

      question  yes  no  wins as opening  asked at least  at most    verdict
      hat         1   2  7/9 (78%)        2/9 (22%)       5/6 (83%)  needed
      beard       1   2  7/9 (78%)        2/9 (22%)       5/6 (83%)  needed

      "Asked" is the chance that a given player asks it in a game. It depends on how ties are broken.

      Needed, however ties are broken: hat, beard.
      Optional, as best play lets at least one player avoid any one of them: none.
      Useless, as best play never asks them: none.

      """
    expect run_command("report deck") == CommandResult { stdout }
  })
}

// Either player can be spared w1, but only if the other sometimes asks it.
test "a report doesn't promise that both players can avoid an optional word" with scenarios {
  words: List<List<Int>> = [[0, 1, 5], [0, 1, 2, 3], [4], [0, 3, 5], [1, 2, 5]]
  grid = Grid { size: 6, describes: words.map(word => List.filled_by(6, at => word.has(at))) }
  var model = Model { grid }
  expect model.asked_range(1).0.top == 0
    and not model.can_both_avoid(1, grid.everyone(), grid.everyone())
  with_deck(grid.file(), () => {
    expect run_command("report deck").stdout.contains(
      "\nOptional, as best play lets at least one player avoid any one of them: w1, w3, w4.\n"
    )
  })
}

test "a report ends with changes for each useless word" with scenarios {
  with_deck("Anna: hat, happy, person\nBen: hat, person\nCleo: happy, person\nDev: person", () => {
    ending = """
      Useless, as best play never asks them: person.

      'person' is useless, as it describes every picture. Any one of these changes helps:
        1. Redraw Anna so that 'person' no longer describes it.
           It becomes needed: asked at least 1/2 (50%), at most 11/16 (69%).
           The first player then wins 3/4 (75%).
        2. Add a picture that's just like Anna, but without 'person'.
           It becomes needed: asked at least 7/25 (28%), at most 31/50 (62%).
           The first player then wins 17/25 (68%).

      """
    result = run_command("report deck")
    expect result.exit_code == 0 and result.stdout.ends_with(ending)
  })
}

test "every useless word is named, and gets its own changes" with scenarios {
  with_deck("words: scarf, hat, person, cape\nAnna: hat, person\nBen: person", () => {
    lines = run_command("report deck").stdout.lines().map(line => "{line}")
    expect lines.has("Useless, as best play never asks them: scarf, person, cape.")
    headings = lines.filter(line => line.ends_with("Any one of these changes helps:"))
    expect headings.map(line => "{line.cut(',').0}")
      == ["'scarf' is useless", "'person' is useless", "'cape' is useless"]
  })
}

test "a word for nobody and a word for everybody get opposite changes" with scenarios {
  deck = """
    words: hat, glasses, beard, scarf, person
    Anna: hat, glasses, person
    Ben: hat, beard, person
    Cleo: glasses, person
    Dev: beard, person
    Elif: person

    """
  with_deck(deck, () => {
    stdout = """
      5 pictures, 5 words, 3 different questions.
      With best play, the first player wins 19/25 (76%) and the second 6/25 (24%).
      The first player's advantage is 13/25 (52%).
      Best opening: hat, glasses, beard.

      question  yes  no  wins as opening  asked at least  at most   verdict
      hat         2   3  19/25 (76%)      9/25 (36%)      1 (100%)  needed
      glasses     2   3  19/25 (76%)      2/25 (8%)       1 (100%)  needed
      beard       2   3  19/25 (76%)      2/25 (8%)       1 (100%)  needed

      "Asked" is the chance that a given player asks it in a game. It depends on how ties are broken.

      Needed, however ties are broken: hat, glasses, beard.
      Optional, as best play lets at least one player avoid any one of them: none.
      Useless, as best play never asks them: scarf, person.

      'scarf' is useless, as it describes no picture. Any one of these changes helps:
        1. Add a picture that's just like Elif, but with 'scarf'.
           It becomes needed: asked at least 1/4 (25%), at most 7/12 (58%).
           The first player then wins 2/3 (67%).
        2. Redraw Anna so that 'scarf' describes it.
           It becomes needed: asked at least 1/5 (20%), at most 31/50 (62%).
           The first player then wins 17/25 (68%).

      'person' is useless, as it describes every picture. Any one of these changes helps:
        1. Add a picture that's just like Elif, but without 'person'.
           It becomes needed: asked at least 1/4 (25%), at most 7/12 (58%).
           The first player then wins 2/3 (67%).
        2. Redraw Anna so that 'person' no longer describes it.
           It becomes needed: asked at least 1/5 (20%), at most 31/50 (62%).
           The first player then wins 17/25 (68%).

      """
    expect run_command("report deck") == CommandResult { stdout }
  })
}
