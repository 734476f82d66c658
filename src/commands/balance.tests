// The balance command.
import server/scenarios {
  CommandResult, check_all_or_nothing, read_file, run_command, start_command, write_file,
}
import ../main { refused, with_deck }
import ./decks { eye_colors, friends, people, with_eyes }

test "balance lists its redraws, and writes a deck with the uses that it printed" with scenarios {
  steps = """
    1. Redraw Anna: add scarf.
       The least use of a target is then 0 (0%).
    2. Redraw Jun: remove two eyes.
       The least use of a target is then 1116889/9331200 (12%).
    3. Redraw Cleo: add bald; remove curly hair.
       The least use of a target is then 5513017/36288000 (15%).
    4. Redraw Ben: add scarf.
       The least use of a target is then 1144651/7257600 (16%).
    5. Redraw Hugo: add beard.
       The least use of a target is then 60983/373248 (16%).

    """
  uses = """
    12 pictures, 12 words, 11 different questions.

    question     use  exactly
    long hair    36%  9512491/26127360
    hat          36%  46547581/130636800
    happy / sad  33%  14451317/43545600
    beard        31%  13397501/43545600
    young        28%  36275471/130636800
    glasses      26%  25451/96768
    earrings     25%  10922617/43545600
    scarf        21%  973447/4665600
    curly hair   19%  1770541/9331200
    two eyes     16%  170353/1036800
    bald         16%  60983/373248

    """
  redrawn = people
    .replace("earrings, two eyes\nBen", "earrings, two eyes, scarf\nBen")
    .replace("sad, glasses, young, two eyes", "sad, glasses, young")
    .replace("glasses, curly hair, young, two eyes", "glasses, young, two eyes, bald")
    .replace("sad, hat, beard, two eyes", "sad, hat, beard, two eyes, scarf")
    .replace("sad, young, two eyes", "sad, young, two eyes, beard")
  with_deck(people, () => {
    expect run_command("balance deck new") == CommandResult { stdout: "{steps}\n{uses}" }
    expect run_command("practice new") == CommandResult { stdout: uses }
    expect run_command("balance deck new --redraws 1")
      == refused(2, "new already exists, so choose another name")
    expect read_file("new") == redrawn and read_file("deck") == people
  })
}

const mostly_sad = """
  Anna: sad, hat, glasses
  Ben: sad, glasses, beard, young  # in red ink
  Cleo: sad, hat, glasses, beard
  Dev: sad, hat, beard, young
  Elif: happy, hat, glasses, young
  Femi: sad, hat, glasses, young
  Greta: sad, glasses, beard

  """

test "balance evens out just the words that are named, until nothing helps" with scenarios {
  with_deck(mostly_sad, () => {
    stdout = """
      1. Redraw Greta: add happy; remove sad.
         The least use of a target is then 127/294 (43%).
      2. Redraw Ben: remove beard.
         The least use of a target is then 293/588 (50%).
      No further redraw helps.

      7 pictures, 6 words, 5 different questions.

      question     use  exactly
      sad / happy  50%  169/336
      hat          50%  169/336
      beard        50%  293/588
      young        50%  2329/4704
      glasses      23%  353/1568

      """
    expect run_command("balance deck new --word happy --word beard --redraws 4")
      == CommandResult { stdout }
    expect read_file("new")
      == "words: sad, hat, glasses, beard, young, happy\n"
        + mostly_sad
          .replace("beard, young  #", "young  #")
          .replace("Greta: sad, glasses, beard", "Greta: glasses, beard, happy")
  })
}

test "of flash cards that would do equally well, the first is redrawn" with scenarios {
  cards = """
    word 1: cat, animal
    word 2: dog, animal
    word 3: cow, animal
    word 4: hen, animal
    word 5: apple, fruit
    word 6: pear, fruit
    word 7: plum, fruit
    word 8: bus, vehicle
    word 9: car, vehicle

    """
  with_deck(cards, () => {
    stdout = """
      1. Redraw word 2: add cat.
         The least use of a target is then 29/324 (9%).
      2. Redraw word 4: add cow.
         The least use of a target is then 68/729 (9%).
      3. Redraw word 1: add bus.
         The least use of a target is then 1823/19440 (9%).

      9 pictures, 12 words, 12 different questions.

      question  use  exactly
      animal    78%  253/324
      vehicle   25%  323/1296
      bus       23%  223/972
      cat       19%  3/16
      fruit     19%  5/27
      cow       18%  29/162
      hen       16%  625/3888
      apple     12%  2273/19440
      pear      12%  2273/19440
      plum      12%  2273/19440
      dog       11%  701/6480
      car        9%  1823/19440

      """
    expect run_command("balance deck new --redraws 3") == CommandResult { stdout }
  })
}

test "a redraw may swap a face's eye color, but not leave it with none" with scenarios {
  with_deck(eye_colors + with_eyes, () => {
    stdout = """
      1. Redraw Anna: add blue eyes; remove brown eyes.
         The least use of a target is then 407/1800 (23%).
      2. Redraw Elif: remove hat.
         The least use of a target is then 2087/8100 (26%).

      6 pictures, 6 words, 6 different questions.

      question    use  exactly
      green eyes  42%  4541/10800
      beard       38%  6209/16200
      hat         36%  2887/8100
      glasses     28%  8983/32400
      blue eyes   27%  22/81
      brown eyes  26%  2087/8100

      """
    expect run_command("balance deck new --redraws 2") == CommandResult { stdout }
  })
}

test "a line that only a redraw fills isn't kept full" with scenarios {
  deck = """
    # Class 3
    Anna: green eyes
    Ben: blue eyes, beard
    Cleo: brown eyes, hat, glasses, beard
    Dev: hat, beard
    Elif: blue eyes, glasses
    Femi: brown eyes, beard
    never together: brown eyes, blue eyes, green eyes

    """.replace("\n", "\r\n")
  with_deck(deck, () => {
    stdout = """
      1. Redraw Dev: add green eyes.
         The least use of a target is then 7/24 (29%).
      2. Redraw Elif: remove blue eyes.
         The least use of a target is then 109/360 (30%).

      6 pictures, 6 words, 6 different questions.

      question    use  exactly
      hat         34%  731/2160
      glasses     34%  731/2160
      green eyes  33%  713/2160
      beard       33%  713/2160
      brown eyes  30%  329/1080
      blue eyes   30%  109/360

      """
    expect run_command("balance deck new --redraws 2") == CommandResult { stdout }
    expect read_file("new")
      == "words: green eyes, blue eyes, beard, brown eyes, hat, glasses\r\n"
        + deck
          .replace("Dev: hat, beard", "Dev: hat, beard, green eyes")
          .replace("Elif: blue eyes, glasses", "Elif: glasses")

    report = """
      6 pictures, 6 words, 6 different questions.
      With best play, the first player wins 2/3 (67%) and the second 1/3 (33%).
      The first player's advantage is 1/3 (33%).
      Best opening: green eyes, beard, brown eyes, hat, glasses.

      question    yes  no  wins as opening  asked at least  at most     verdict
      green eyes    2   4  2/3 (67%)        0 (0%)          5/6 (83%)   optional
      beard         4   2  2/3 (67%)        0 (0%)          5/6 (83%)   optional
      brown eyes    2   4  2/3 (67%)        0 (0%)          5/6 (83%)   optional
      hat           2   4  2/3 (67%)        0 (0%)          5/6 (83%)   optional
      glasses       2   4  2/3 (67%)        0 (0%)          5/6 (83%)   optional
      blue eyes     1   5  4/9 (44%)        1/6 (17%)       7/12 (58%)  needed

      "Asked" is the chance that a given player asks it in a game. It depends on how ties are broken.

      Needed, however ties are broken: blue eyes.
      Optional, as best play lets at least one player avoid any one of them: green eyes, beard, brown eyes, hat, glasses.
      Useless, as best play never asks them: none.

      """
    expect run_command("report new") == CommandResult { stdout: report }
  })
}

test "the new deck is written even if nothing was redrawn" with scenarios {
  with_deck("Anna: hat\nBen:", () => {
    stdout = """
      No further redraw helps.

      2 pictures, 1 word, 1 different question.

      question  use  exactly
      hat       50%  1/2

      """
    expect run_command("balance deck new --redraws 100 --memory 100") == CommandResult { stdout }
    expect read_file("new") == "words: hat\nAnna: hat\nBen:"
  })
}

test "balance takes a deck that begins with two byte-order marks" with scenarios {
  (marks, cards) = ("\u{feff}\u{feff}", "Anna: hat\nBen: cap\nCleo:\n")
  with_deck(marks + cards, () => {
    stdout = """
      No further redraw helps.

      3 pictures, 2 words, 2 different questions.

      question  use  exactly
      hat       53%  19/36
      cap       53%  19/36

      """
    expect run_command("balance deck new") == CommandResult { stdout }
    expect read_file("new") == "{marks}words: hat, cap\n{cards}"
  })
}

test "a balance that's refused prints no step and writes nothing" with scenarios {
  with_deck(friends, () => {
    expect run_command("balance deck new --word hat --word cap")
      == refused(2, "the deck has no word 'cap'")
    expect run_command("balance deck deck")
      == refused(2, "deck already exists, so choose another name")
    for count in ["0", "101", "1.5", "many"] {
      result = run_command("balance deck new --redraws {count}")
      expect result.exit_code == 2 and result.stdout == "" and result.stderr.contains("--redraws")
    }

    write_file("twins", "Anna: hat\nBen: hat")
    expect run_command("balance twins new") == run_command("report twins")
    write_file("wrong", "Anna: hat\nBen:\nnever together: hat, wig")
    expect run_command("balance wrong new") == run_command("report wrong")
    expect read_file("new") is none and read_file("deck") == friends
  })
}

test "a new deck that can't be written is an error" with scenarios {
  with_deck(friends, () => {
    result = run_command("balance deck missing/new")
    expect result.exit_code == 3
    expect result.stderr
      == "balancer: the new deck can't be written: missing/new: no such file or folder\n"
  })
}

test "the new deck is written whole or not at all" with scenarios {
  with_deck(friends, () => check_all_or_nothing("balance deck new"))
}

test "of two runs that write the same name, just one succeeds" with scenarios {
  with_deck(mostly_sad, () => simulate(only: [], () => {
    runs = ["hat", "happy"].map(word => start_command("balance deck new --word {word}"))
    codes = runs.map(run => run.wait_for_exit(1m))
    expect codes.count(code => code == 0) == 1
  }))
}
