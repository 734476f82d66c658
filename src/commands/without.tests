// The option --without, on each command.
import server/scenarios { CommandResult, read_file, run_command, write_file }
import ../main { look_alikes, refused, with_deck }
import ../plain
import ./decks { friends }

const six_faces = """
  words: hat, glasses, happy, sad, beard, scarf, young
  Anna: happy, hat, young
  Ben: sad, hat, beard
  Cleo: happy, glasses, young
  Dev: happy, beard, glasses
  Elif: sad, glasses, scarf
  Femi: sad, young

  """

test "a word that's left out isn't in the report" with scenarios {
  with_deck(six_faces, () => {
    stdout = """
      6 pictures, 6 words, 5 different questions.
      With best play, the first player wins 2/3 (67%) and the second 1/3 (33%).
      The first player's advantage is 1/3 (33%).
      Best opening: hat, happy / sad, beard, young.

      question     yes  no  wins as opening  asked at least  at most      verdict
      hat            2   4  2/3 (67%)        1/12 (8%)       1 (100%)     needed
      happy / sad    3   3  2/3 (67%)        1/12 (8%)       11/18 (61%)  needed
      beard          2   4  2/3 (67%)        0 (0%)          1 (100%)     optional
      young          3   3  2/3 (67%)        0 (0%)          13/18 (72%)  optional
      scarf          1   5  4/9 (44%)        0 (0%)          23/36 (64%)  optional

      "Asked" is the chance that a given player asks it in a game. It depends on how ties are broken.

      Needed, however ties are broken: hat, happy / sad.
      Optional, as best play lets at least one player avoid any one of them: beard, scarf, young.
      Useless, as best play never asks them: none.

      """
    expect run_command("report deck --without glasses") == CommandResult { stdout }
  })
}

test "the opposite of a word that's left out is still a question" with scenarios {
  with_deck(six_faces, () => {
    stdout = """
      6 pictures, 6 words, 6 different questions.

      question  use  exactly
      hat       48%  5167/10800
      beard     47%  5077/10800
      sad       28%  1513/5400
      glasses   27%  733/2700
      young     27%  2911/10800
      scarf     21%  749/3600

      """
    expect run_command("practice deck --without happy") == CommandResult { stdout }
  })
}

test "several words can be left out, in any capitals and more than once" with scenarios {
  with_deck(six_faces, () => {
    stdout = """
      6 pictures, 5 words, 5 different questions.

      question  use  exactly
      hat       54%  233/432
      beard     50%  109/216
      glasses   35%  19/54
      young     33%  143/432
      scarf     25%  53/216

      """
    expect run_command("practice deck --without Happy --without sad --without happy")
      == CommandResult { stdout }
  })
}

test "suggestions are for the game with the other words" with scenarios {
  with_deck(six_faces, () => {
    stdout = """
      6 pictures, 6 words, 5 different questions.

      'scarf' is optional. Any one of these changes helps:
        1. Add a picture that's just like Cleo, but with 'scarf'.
           It becomes needed: asked at least 10/49 (20%), at most 10/49 (20%).
           The first player then wins 33/49 (67%).
        2. Drop from the game: hat.
           It becomes needed: asked at least 2/9 (22%), at most 23/36 (64%).
           The first player then wins 2/3 (67%).
           The verdict gets worse for: hat.

      """
    expect run_command("suggest deck scarf --without young") == CommandResult { stdout }
  })
}

test "advice is for the game with the other words" with scenarios {
  with_deck(six_faces, () => {
    stdout = """
      You have 4 left: Anna, Cleo, Elif, Femi.
      Your rival has 3 left: Anna, Cleo, Femi.

      question     yes  no  your chance
      happy / sad    2   2  2/3 (67%)
      hat            1   3  5/12 (42%)
      scarf          1   3  5/12 (42%)
      young          3   1  5/12 (42%)

      Best to ask: happy / sad.

      """
    expect run_command("advise deck --no beard --without glasses --rival-yes young")
      == CommandResult { stdout }
  })
}

test "a word can't be left out if the deck lacks it, or the command needs it" with scenarios {
  with_deck(six_faces, () => {
    for command in ["report deck", "suggest deck hat", "advise deck", "practice deck"] {
      expect run_command("{command} --without mustache")
        == refused(2, "the deck has no word 'mustache'")
    }

    for option in ["", "--yes", "--no", "--rival-yes", "--rival-no"] {
      command = if option == "" { "suggest" } else { "advise" }
      expect run_command("{command} deck {option} glasses --without hat --without GLASSES")
        == refused(2, "'glasses' is left out, so nobody may ask it")
    }
  })
}

test "leaving a word out can make look-alikes, but a mistake comes first" with scenarios {
  with_deck(friends, () => {
    expect run_command("report deck --without hat") == look_alikes(["Ben, Dev"])
    expect run_command("suggest deck hat --without hat")
      == refused(2, "'hat' is left out, so nobody may ask it")
    result =
      run_command("practice deck --without hat --without happy --without sad --without glasses")
    expect result.exit_code == 1 and result.stdout.contains("\n  Anna, Ben, Cleo, Dev\n")
  })
}

test "each group of look-alikes that leaving a word out makes is listed" with scenarios {
  with_deck("Anna: hat, happy\nBen: hat\nCleo: happy, glasses\nDev: glasses\nElif:\n", () => {
    expect run_command("practice deck --without happy") == look_alikes(["Anna, Ben", "Cleo, Dev"])
  })
}

test "leaving words out gives the answers of a deck that lacks them" (
  seed: u32,
  first: u8,
  second: u8,
) with scenarios {
  grid = plain.sample_with_synonyms(seed, 2 + Int(seed % 6))
  left_out = [first, second].map(word => Int(word) % grid.describes.size).list()
  options = left_out.map(word => "--without w{word}").join(" ")
  other = "w{grid.other_words(left_out)[0]}"
  var shorter = grid.file().replace("\n", ",\n")
  for word in left_out { shorter = shorter.replace(" w{word},", "") }
  with_deck(grid.file(), () => {
    for command in [
      "report deck",
      "suggest deck {other}",
      "advise deck --rival-no {other}",
      "practice deck",
    ] {
      write_file("deck", grid.file())
      result = run_command("{command} {options}")
      expect read_file("deck") == grid.file()
      write_file("deck", shorter)
      expect result == run_command(command)
    }
  })
}

// Anna's card still shows her long hair, though the class can't ask about it.
test "no bald person with long hair is suggested when long hair is left out" with scenarios {
  deck =
    "words: hat, happy, long hair, bald\nAnna: hat, happy, long hair\nBen: hat\nCleo: happy\nDev:\n"
  with_deck(deck, () => {
    command = each("report deck", "suggest deck bald") + " --without 'long hair'"
    expect run_command(command).stdout.contains("1. Redraw Anna so that 'bald' describes it.")
    write_file("deck", deck + "never together: bald, long hair")
    stdout = run_command(command).stdout
    expect stdout.contains("1. Redraw Ben so that 'bald' describes it.")
    expect stdout.contains("2. Add a picture that's just like Ben,") and not stdout.contains("Anna")
  })
}

test "only pictures that have room for a word are suggested for it" with scenarios {
  deck = """
    words: hat, happy, glasses, long hair, bald
    never together: bald, long hair
    Anna: hat, happy, long hair
    Ben: hat, glasses, long hair
    Cleo: happy, long hair
    Dev: glasses
    Elif: happy, glasses

    """
  with_deck(deck, () => {
    stdout = """
      5 pictures, 4 words, 3 different questions.

      'bald' is useless, as it describes no picture. Any one of these changes helps:
        1. Add a picture that's just like Elif, but with 'bald'.
           It becomes needed: asked at least 1/4 (25%), at most 7/12 (58%).
           The first player then wins 2/3 (67%).
        2. Redraw Dev so that 'bald' describes it.
           It becomes needed: asked at least 1/5 (20%), at most 31/50 (62%).
           The first player then wins 17/25 (68%).
           The verdict gets worse for: happy.

      """
    expect run_command("suggest deck bald --without 'long hair'") == CommandResult { stdout }
  })
}

test "balance leaves no word out" with scenarios {
  with_deck(six_faces, () => {
    expect run_command("balance deck new --without scarf")
      == refused(2, "unknown option --without (see --help)")
    expect read_file("new") is none
  })
}

test "the help says which commands can leave a word out" with scenarios {
  with_deck(six_faces, () => {
    for command in ["", "report", "suggest", "advise", "practice", "balance"] {
      expect run_command("{command} --help").stdout.contains("--without WORD")
        == (command != "balance")
    }
  })
}
