// How the commands read a deck, and which decks they turn away.
import server/scenarios { CommandResult, read_file, run_command }
import ../main { look_alikes, refused, with_deck }

test "a deck that can't be read is refused" with scenarios {
  with_deck("words: hat\nAnna: hta\n", () => {
    expect run_command("report deck")
      == refused(2, "deck: line 2: 'hta' isn't on the 'words:' line")
    expect run_command("report other") == refused(2, "other: no such file or folder")
  })
}

test "a picture with words that are never together is refused" with scenarios {
  deck = """
    never together: bald, long hair, curly hair
    Anna: long hair
    Ben: bald, hat
    Cleo: curly hair, hat, bald
    Dev: hat
    """
  message = "deck: line 1: the picture 'Cleo' has 'bald' and 'curly hair', which are never together"
  with_deck(deck, () => {
    expect run_command(each("advise deck", "report deck")) == refused(2, message)
  })
}

test "a never-together line with a word that the deck lacks is refused" with scenarios {
  with_deck("Anna: hat\nBen: bald\nCleo:\nnever together: bald, wig\n", () => {
    expect run_command("suggest deck hat") == refused(2, "deck: line 4: the deck has no word 'wig'")
  })
}

test "every command refuses a mistyped heading" with scenarios {
  (deck, message) = each(
    (
      "never-together: bald, long hair\nAnna: long hair\nBen: bald\nCleo: hat\n",
      "line 1: 'never-together' looks like a heading, so write 'never together:', or rename the picture",
    ),
    (
      "Anna: hat\nBen: bald\nCleo:\nWord: hat, bald\n",
      "line 4: 'Word' looks like a heading, so write 'words:', or rename the picture",
    ),
  )
  with_deck(deck, () => {
    for command in [
      "report deck", "suggest deck hat", "advise deck", "practice deck", "balance deck new",
    ] {
      expect run_command(command) == refused(2, "deck: {message}")
    }

    expect read_file("new") is none
  })
}

test "look-alikes are reported, and nothing is solved" with scenarios {
  with_deck("Anna: hat\nBen:\nCleo: hat\n", () => {
    expect run_command(each("report deck", "practice deck")) == look_alikes(["Anna, Cleo"])
  })
}

test "look-alikes are found when a word was pasted from somewhere else" with scenarios {
  (typed, pasted) = each(
    ("hat", "hat\u{200b}"),
    ("earrings", "ear\u{ad}rings"),
    ("red hair", "red\u{202f}hair"),
    ("can't swim", "can’t swim"),
    ("T-shirt", "T\u{2011}shirt"),
  )
  with_deck("Anna: {typed}\nBen: {pasted}\nCleo:\n", () => {
    result = run_command("report deck")
    expect result.exit_code == 1 and result.stdout.contains("\n  Anna, Ben\n")
  })
}

test "look-alikes are found when semicolons separate their words" with scenarios {
  with_deck("Anna: hat; glasses\nBen: glasses; hat\nCleo: hat\nDev: scarf\n", () => {
    expect run_command("report deck") == look_alikes(["Anna, Ben"])
  })
}

test "a yes keeps a picture whose words were typed on a Chinese keyboard" with scenarios {
  with_deck("Anna: hat，glasses\nBen: hat\nCleo: glasses\nDev: scarf、hat\n", () => {
    stdout = """
      You have 3 left: Anna, Ben, Dev.
      Your rival has 4 left: Anna, Ben, Cleo, Dev.

      question  yes  no  your chance
      glasses     1   2  5/6 (83%)
      scarf       1   2  5/6 (83%)

      Best to ask: glasses, scarf.

      """
    expect run_command("advise deck --yes hat") == CommandResult { stdout }
  })
}

const mixed_marks = """
  words: hat；glasses\u{60c} black/white; long hair
  Anna; age 9: hat\u{60c}glasses;
  Ben，Jr: hat ； black/white
  Cleo: glasses、、long hair
  Dev: long hair，black/white, hat
  Elif: ;
  """

test "one deck may mix all of the separators" with scenarios {
  with_deck(mixed_marks, () => {
    stdout = """
      5 pictures, 4 words, 4 different questions.
      With best play, the first player wins 19/25 (76%) and the second 6/25 (24%).
      The first player's advantage is 13/25 (52%).
      Best opening: hat, glasses, black/white, long hair.

      question     yes  no  wins as opening  asked at least  at most   verdict
      hat            3   2  19/25 (76%)      0 (0%)          1 (100%)  optional
      glasses        2   3  19/25 (76%)      0 (0%)          1 (100%)  optional
      black/white    2   3  19/25 (76%)      0 (0%)          1 (100%)  optional
      long hair      2   3  19/25 (76%)      2/25 (8%)       1 (100%)  needed

      "Asked" is the chance that a given player asks it in a game. It depends on how ties are broken.

      Needed, however ties are broken: long hair.
      Optional, as best play lets at least one player avoid any one of them: hat, glasses, black/white.
      Useless, as best play never asks them: none.

      """
    expect run_command("report deck --memory 4000") == CommandResult { stdout }
  })
}

test "two files that each begin with a byte-order mark can be joined" with scenarios {
  with_deck("\u{feff}words: hat\nAnna: hat\nBen:\n\u{feff}words: scarf\nCleo: scarf\n", () => {
    expect run_command("report deck").stdout.starts_with("3 pictures, 2 words,")
  })
}

test "a comment doesn't swallow the picture that an editor shows on the next line" with scenarios {
  with_deck("Anna: hat  # new\u{2028}Ben: beard\nCleo:\n", () => {
    expect run_command("report deck")
      == refused(2, "deck: line 1: there's an unusual line break here, so type it again with Enter")
  })
}
