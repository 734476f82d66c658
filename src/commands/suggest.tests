// The suggest command.
import server/scenarios { CommandResult, run_command }
import ../main { refused, with_deck }
import ./decks { eye_colors, people, with_eyes }

test "an optional word gets the best change of each kind" with scenarios {
  with_deck("Anna: hat, happy\nBen: hat, tall, big\nCleo: happy, tall, big\nDev:", () => {
    stdout = """
      4 pictures, 4 words, 3 different questions.

      'hat' is optional. Any one of these changes helps:
        1. Redraw Anna so that 'hat' no longer describes it.
           It becomes needed: asked at least 1/2 (50%), at most 11/16 (69%).
           The first player then wins 3/4 (75%).
        2. Add a picture that's just like Anna, but without 'hat'.
           It becomes needed: asked at least 2/25 (8%), at most 1 (100%).
           The first player then wins 19/25 (76%).
        3. Drop from the game: happy.
           It becomes needed: asked at least 1/2 (50%), at most 1 (100%).
           The first player then wins 1 (100%).
           The verdict gets worse for: happy.

      """
    expect run_command("suggest deck hat") == CommandResult { stdout }
  })
}

test "suggest takes any word of the deck" with scenarios {
  with_deck("words: hat, scarf\nAnna: hat\nBen:", () => {
    expect run_command("suggest deck hat").stdout
      .ends_with("'hat' is needed. No change is called for.\n")
    scarf = run_command("suggest deck scarf").stdout
    expect scarf.contains("'scarf' is useless, as it describes no picture.")
    expect scarf.contains("1. Add a picture that's just like Anna, but with 'scarf'.")
    expect run_command("suggest deck cap") == refused(2, "the deck has no word 'cap'")
  })
}

test "no bald person with long or curly hair is suggested" with scenarios {
  with_deck(people, () => {
    stdout = """
      12 pictures, 12 words, 9 different questions.

      'bald' is optional. Any one of these changes helps:
        1. Add a picture that's just like Dev, but without 'bald'.
           It becomes needed: asked at least 6/169 (4%), at most 135/338 (40%).
           The first player then wins 109/169 (64%).
        2. Drop from the game: earrings.
           It becomes needed: asked at least 1/3 (33%), at most 61/144 (42%).
           The first player then wins 47/72 (65%).
           The verdict gets worse for: earrings.

      """
    expect run_command("suggest deck bald") == CommandResult { stdout }
  })
}

test "no face without an eye color is suggested, even if a color is left out" with scenarios {
  cards = """
    Anna: brown eyes, glasses, beard
    Ben: green eyes, hat, glasses, beard
    Cleo: brown eyes, glasses
    Dev: blue eyes, glasses
    Elif: brown eyes, hat, glasses
    Femi: brown eyes, hat, beard

    """
  with_deck(eye_colors + cards, () => {
    stdout = """
      6 pictures, 5 words, 5 different questions.

      'blue eyes' is optional. Any one of these changes helps:
        1. Drop from the game: brown eyes.
           It becomes needed: asked at least 7/18 (39%), at most 17/24 (71%).
           The first player then wins 13/18 (72%).
           The verdict gets worse for: brown eyes.

      """
    expect run_command("suggest deck 'blue eyes' --without 'green eyes'")
      == CommandResult { stdout }
  })
}

test "if one face has no eye color, another like that may be suggested" with scenarios {
  with_deck(eye_colors + with_eyes.replace("Ben: blue eyes", "Ben:"), () => {
    stdout = """
      6 pictures, 6 words, 6 different questions.

      'green eyes' is optional. Any one of these changes helps:
        1. Add a picture that's just like Dev, but without 'green eyes'.
           It becomes needed: asked at least 10/49 (20%), at most 69/98 (70%).
           The first player then wins 33/49 (67%).
        2. Drop from the game: blue eyes.
           It becomes needed: asked at least 1/12 (8%), at most 1 (100%).
           The first player then wins 13/18 (72%).
           The verdict gets worse for: blue eyes.

      """
    expect run_command("suggest deck 'green eyes'") == CommandResult { stdout }
  })
}
