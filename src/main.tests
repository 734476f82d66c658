// These tests run the real main on a simulated machine.
import server/scenarios {
  CommandResult, check_all_or_nothing, read_file, run_command, start_command, write_file,
}
import ./plain { Grid, Model }

// Runs a test's commands on a machine that has this deck in a file named "deck".
fn with_deck(deck: Str, scene: fn()) {
  scenarios.run(main, autostart: false, files: [("deck", deck)], scene)
}

fn refused(exit_code: Int, message: Str) -> CommandResult {
  CommandResult { exit_code, stderr: "balancer: {message}\n" }
}

test "a report" with scenarios {
  with_deck("Anna: hat\nBen: beard\nCleo:\n", () => {
    stdout = """
      3 pictures, 2 words, 2 different questions.
      With best play, the first player wins 7/9 (78%) and the second 2/9 (22%).
      The first player's advantage is 5/9 (56%).
      Best opening: hat, beard.

      question  yes  no  wins as opening  asked at least  at most    verdict
      hat         1   2  7/9 (78%)        2/9 (22%)       5/6 (83%)  needed
      beard       1   2  7/9 (78%)        2/9 (22%)       5/6 (83%)  needed

      "Asked" is the chance that a given player asks it in a game. It depends on how ties are broken.

      Needed, however ties are broken: hat, beard.
      Optional, as best play lets at least one player avoid any one of them: none.
      Useless, as best play never asks them: none.

      """
    expect run_command("report deck") == CommandResult { stdout }
  })
}

const people: [u8] = embed "../decks/people.txt"

// This also gives the runs with damaged input a deck that has every part of the format.
test "the README's commands work on the sample deck" with scenarios {
  (command, line) = each(
    ("report deck", "Needed, however ties are broken: hat, glasses."),
    ("report deck --without earrings", "12 pictures, 11 words, 8 different questions."),
    ("suggest deck earrings", "'earrings' is optional. Any one of these changes helps:"),
    ("advise deck --no hat --rival-yes hat --rival-yes young", "Best to ask: bald."),
  )
  with_deck(people.utf8_lossy(), () => {
    result = run_command(command)
    expect result.exit_code == 0 and result.stdout.lines().has(line)
  })
}

// Either player can be spared w1, but only if the other sometimes asks it.
test "a report doesn't promise that both players can avoid an optional word" with scenarios {
  words: List<List<Int>> = [[0, 1, 5], [0, 1, 2, 3], [4], [0, 3, 5], [1, 2, 5]]
  grid = Grid { size: 6, describes: words.map(word => List.filled_by(6, at => word.has(at))) }
  var model = Model { grid }
  expect model.usage(1).0.top == 0 and not model.can_both_avoid(1, grid.everyone(), grid.everyone())
  with_deck(grid.file(), () => {
    expect run_command("report deck").stdout.contains(
      "\nOptional, as best play lets at least one player avoid any one of them: w1, w3, w4.\n"
    )
  })
}

test "a deck that can't be read is refused" with scenarios {
  with_deck("words: hat\nAnna: hta\n", () => {
    expect run_command("report deck")
      == refused(2, "deck: line 2: 'hta' isn't on the 'words:' line")
    expect run_command("report other") == refused(2, "other: no such file or folder")
  })
}

test "a picture with words that are never together is refused" with scenarios {
  deck = """
    never together: bald, long hair, curly hair
    Anna: long hair
    Ben: bald, hat
    Cleo: curly hair, hat, bald
    Dev: hat
    """
  message = "deck: line 1: the picture 'Cleo' has 'bald' and 'curly hair', which are never together"
  with_deck(deck, () => {
    expect run_command(each("advise deck", "report deck")) == refused(2, message)
  })
}

test "every command refuses a mistyped heading" with scenarios {
  (deck, message) = each(
    (
      "never-together: bald, long hair\nAnna: long hair\nBen: bald\nCleo: hat\n",
      "line 1: 'never-together' looks like a heading, so write 'never together:', or rename the picture",
    ),
    (
      "Anna: hat\nBen: bald\nCleo:\nWord: hat, bald\n",
      "line 4: 'Word' looks like a heading, so write 'words:', or rename the picture",
    ),
  )
  with_deck(deck, () => {
    for command in [
      "report deck", "suggest deck hat", "advise deck", "practice deck", "balance deck new",
    ] {
      expect run_command(command) == refused(2, "deck: {message}")
    }

    expect read_file("new") is none
  })
}

test "look-alikes are reported, and nothing is solved" with scenarios {
  with_deck("Anna: hat\nBen:\nCleo: hat\n", () => {
    stdout = """
      No question separates these pictures, so some games could never be finished:
        Anna, Cleo
      Add words that tell them apart, or keep only one picture of each group.

      """
    expect run_command(each("report deck", "practice deck"))
      == CommandResult { ..refused(1, "deck: the deck wasn't solved"), stdout }
  })
}

test "look-alikes are found when a word was pasted from somewhere else" with scenarios {
  (typed, pasted) = each(
    ("hat", "hat\u{200b}"),
    ("earrings", "ear\u{ad}rings"),
    ("red hair", "red\u{202f}hair"),
    ("can't swim", "can’t swim"),
    ("T-shirt", "T\u{2011}shirt"),
  )
  with_deck("Anna: {typed}\nBen: {pasted}\nCleo:\n", () => {
    result = run_command("report deck")
    expect result.exit_code == 1 and result.stdout.contains("\n  Anna, Ben\n")
  })
}

test "look-alikes are found when semicolons separate their words" with scenarios {
  with_deck("Anna: hat; glasses\nBen: glasses; hat\nCleo: hat\nDev: scarf\n", () => {
    stdout = """
      No question separates these pictures, so some games could never be finished:
        Anna, Ben
      Add words that tell them apart, or keep only one picture of each group.

      """
    expect run_command("report deck")
      == CommandResult { ..refused(1, "deck: the deck wasn't solved"), stdout }
  })
}

test "a yes keeps a picture whose words were typed on a Chinese keyboard" with scenarios {
  with_deck("Anna: hat，glasses\nBen: hat\nCleo: glasses\nDev: scarf、hat\n", () => {
    stdout = """
      You have 3 left: Anna, Ben, Dev.
      Your rival has 4 left: Anna, Ben, Cleo, Dev.

      question  yes  no  your chance
      glasses     1   2  5/6 (83%)
      scarf       1   2  5/6 (83%)

      Best to ask: glasses, scarf.

      """
    expect run_command("advise deck --yes hat") == CommandResult { stdout }
  })
}

const mixed_marks = """
  words: hat；glasses\u{60c} black/white; long hair
  Anna; age 9: hat\u{60c}glasses;
  Ben，Jr: hat ； black/white
  Cleo: glasses、、long hair
  Dev: long hair，black/white, hat
  Elif: ;
  """

test "one deck may mix all of the separators" with scenarios {
  with_deck(mixed_marks, () => {
    stdout = """
      5 pictures, 4 words, 4 different questions.
      With best play, the first player wins 19/25 (76%) and the second 6/25 (24%).
      The first player's advantage is 13/25 (52%).
      Best opening: hat, glasses, black/white, long hair.

      question     yes  no  wins as opening  asked at least  at most   verdict
      hat            3   2  19/25 (76%)      0 (0%)          1 (100%)  optional
      glasses        2   3  19/25 (76%)      0 (0%)          1 (100%)  optional
      black/white    2   3  19/25 (76%)      0 (0%)          1 (100%)  optional
      long hair      2   3  19/25 (76%)      2/25 (8%)       1 (100%)  needed

      "Asked" is the chance that a given player asks it in a game. It depends on how ties are broken.

      Needed, however ties are broken: long hair.
      Optional, as best play lets at least one player avoid any one of them: hat, glasses, black/white.
      Useless, as best play never asks them: none.

      """
    expect run_command("report deck --memory 4000") == CommandResult { stdout }
  })
}

test "two files that each begin with a byte-order mark can be joined" with scenarios {
  with_deck("\u{feff}words: hat\nAnna: hat\nBen:\n\u{feff}words: scarf\nCleo: scarf\n", () => {
    expect run_command("report deck").stdout.starts_with("3 pictures, 2 words,")
  })
}

test "a comment doesn't swallow the picture that an editor shows on the next line" with scenarios {
  with_deck("Anna: hat  # new\u{2028}Ben: beard\nCleo:\n", () => {
    expect run_command("report deck")
      == refused(2, "deck: line 1: there's an unusual line break here, so type it again with Enter")
  })
}

const friends = """
  Anna: hat, happy, glasses
  Ben: hat, sad
  Cleo: happy
  Dev: sad
  """

// Halving her four pictures leaves her a turn short, so only a lucky yes to glasses can win.
test "a player who is behind is told to gamble" with scenarios {
  with_deck(friends, () => {
    stdout = """
      You have 4 left: Anna, Ben, Cleo, Dev.
      Your rival has 2 left: Cleo, Dev.

      question     yes  no  your chance
      glasses        1   3  1/4 (25%)
      hat            2   2  0 (0%)
      happy / sad    2   2  0 (0%)

      Best to ask: glasses.
      That's a gamble: you're behind, and the most even question wins less often.

      """
    expect run_command("advise deck --rival-no HAT") == CommandResult { stdout }
  })
}

test "a question whose answer is known isn't offered" with scenarios {
  with_deck(friends, () => {
    stdout = """
      You have 2 left: Ben, Dev.
      Your rival has 4 left: Anna, Ben, Cleo, Dev.

      question  yes  no  your chance
      hat         1   1  1 (100%)

      Best to ask: hat.

      """
    expect run_command("advise deck --yes sad --no glasses") == CommandResult { stdout }
  })
}

test "a finished game gets no advice" with scenarios {
  with_deck(friends, () => {
    result = run_command(each("advise deck --yes glasses", "advise deck --rival-yes glasses"))
    expect result.exit_code == 0 and result.stdout.contains("1 left: Anna.\n")
    expect result.stdout.ends_with(".\nThe game is over, since a picture has been found.\n")
  })
}

test "impossible answers are refused" with scenarios {
  with_deck(friends, () => {
    expect run_command("advise deck --yes scarf") == refused(2, "the deck has no word 'scarf'")
    expect run_command("advise deck --yes happy --yes sad")
      == refused(2, "no picture fits your answers")
    expect run_command("advise deck --rival-yes hat --rival-no hat")
      == refused(2, "no picture fits your rival's answers")
  })
}

test "a report ends with changes for each useless word" with scenarios {
  with_deck("Anna: hat, happy, person\nBen: hat, person\nCleo: happy, person\nDev: person", () => {
    ending = """
      Useless, as best play never asks them: person.

      'person' is useless, as it describes every picture. Any one of these changes helps:
        1. Redraw Anna so that 'person' no longer describes it.
           It becomes needed: asked at least 1/2 (50%), at most 11/16 (69%).
           The first player then wins 3/4 (75%).
        2. Add a picture that's just like Anna, but without 'person'.
           It becomes needed: asked at least 7/25 (28%), at most 31/50 (62%).
           The first player then wins 17/25 (68%).

      """
    result = run_command("report deck")
    expect result.exit_code == 0 and result.stdout.ends_with(ending)
  })
}

test "every useless word is named, and gets its own changes" with scenarios {
  with_deck("words: scarf, hat, person, cape\nAnna: hat, person\nBen: person", () => {
    lines = run_command("report deck").stdout.lines().map(line => "{line}")
    expect lines.has("Useless, as best play never asks them: scarf, person, cape.")
    headings = lines.filter(line => line.ends_with("Any one of these changes helps:"))
    expect headings.map(line => "{line.cut(',').0}")
      == ["'scarf' is useless", "'person' is useless", "'cape' is useless"]
  })
}

test "an optional word gets the best change of each kind" with scenarios {
  with_deck("Anna: hat, happy\nBen: hat, tall, big\nCleo: happy, tall, big\nDev:", () => {
    stdout = """
      4 pictures, 4 words, 3 different questions.

      'hat' is optional. Any one of these changes helps:
        1. Redraw Anna so that 'hat' no longer describes it.
           It becomes needed: asked at least 1/2 (50%), at most 11/16 (69%).
           The first player then wins 3/4 (75%).
        2. Add a picture that's just like Anna, but without 'hat'.
           It becomes needed: asked at least 2/25 (8%), at most 1 (100%).
           The first player then wins 19/25 (76%).
        3. Drop from the game: happy.
           It becomes needed: asked at least 1/2 (50%), at most 1 (100%).
           The first player then wins 1 (100%).
           The verdict gets worse for: happy.

      """
    expect run_command("suggest deck hat") == CommandResult { stdout }
  })
}

fn people_with_rules() -> Text {
  people.utf8_lossy() + "\nnever together: bald, long hair\nnever together: bald; curly hair\n"
}

test "no bald person with long or curly hair is suggested" with scenarios {
  with_deck(people_with_rules(), () => {
    stdout = """
      12 pictures, 12 words, 9 different questions.

      'bald' is optional. Any one of these changes helps:
        1. Add a picture that's just like Dev, but without 'bald'.
           It becomes needed: asked at least 6/169 (4%), at most 135/338 (40%).
           The first player then wins 109/169 (64%).
        2. Drop from the game: earrings.
           It becomes needed: asked at least 1/3 (33%), at most 61/144 (42%).
           The first player then wins 47/72 (65%).
           The verdict gets worse for: earrings.

      """
    expect run_command("suggest deck bald") == CommandResult { stdout }
  })
}

test "suggest takes any word of the deck" with scenarios {
  with_deck("words: hat, scarf\nAnna: hat\nBen:", () => {
    expect run_command("suggest deck hat").stdout
      .ends_with("'hat' is needed. No change is called for.\n")
    scarf = run_command("suggest deck scarf").stdout
    expect scarf.contains("'scarf' is useless, as it describes no picture.")
    expect scarf.contains("1. Add a picture that's just like Anna, but with 'scarf'.")
    expect run_command("suggest deck cap") == refused(2, "the deck has no word 'cap'")
  })
}

test "practice gives each question's use" with scenarios {
  with_deck(people.utf8_lossy(), () => {
    stdout = """
      12 pictures, 12 words, 9 different questions.

      question     use  exactly
      hat          64%  277067671/435456000
      long hair    60%  43800373/72576000
      happy / sad  35%  673327/1944000
      young        34%  149767771/435456000
      earrings     33%  2832619/8709120
      bald         20%  5883709/29030400
      glasses      19%  40820573/217728000
      curly hair   15%  531383/3456000
      beard        10%  44835083/435456000
      scarf         0%  0
      two eyes      0%  0

      """
    expect run_command("practice deck") == CommandResult { stdout }
  })
}

const faces = """
  words: man, white hair, brown eyes, middle-aged, hat, earrings, woman, brown hair, glasses
  words: smiling, blond, old, mustache, tie, green eyes, curly, blue eyes, scarf
  words: freckles, beard, young, necklace, red hair, black hair, ponytail
  p0: man, white hair, brown eyes, middle-aged, hat, earrings
  p1: woman, brown hair, brown eyes, middle-aged, hat, glasses, smiling
  p2: man, blond, brown eyes, old, mustache, smiling, tie
  p3: woman, white hair, green eyes, old, curly
  p4: woman, brown hair, blue eyes, old, mustache, scarf, freckles
  p5: woman, white hair, green eyes, old, hat
  p6: woman, white hair, brown eyes, middle-aged, curly
  p7: man, white hair, green eyes, middle-aged, beard, tie
  p8: man, white hair, blue eyes, young, beard, mustache, earrings, smiling, tie
  p9: man, blond, brown eyes, old, scarf, curly, necklace
  p10: man, white hair, green eyes, young, beard
  p11: woman, brown hair, brown eyes, middle-aged, scarf, smiling, curly, necklace
  p12: woman, brown hair, green eyes, old, glasses, mustache, smiling
  p13: man, red hair, brown eyes, middle-aged, hat, curly
  p14: woman, black hair, brown eyes, young, mustache, freckles
  p15: woman, white hair, brown eyes, young, glasses, beard
  p16: woman, brown hair, brown eyes, middle-aged, hat, glasses
  p17: man, blond, blue eyes, middle-aged, freckles, curly, necklace
  p18: man, brown hair, brown eyes, old, glasses, beard, scarf
  p19: woman, red hair, blue eyes, young, hat, beard, necklace
  p20: woman, black hair, blue eyes, young, freckles, smiling, curly
  p21: man, red hair, brown eyes, old, earrings, scarf, tie
  p22: man, brown hair, brown eyes, young, scarf, freckles
  p23: man, white hair, blue eyes, young, beard, mustache, earrings, tie

  """

test "practice tells apart the optional questions of 24 faces" with scenarios {
  with_deck(faces, () => {
    stdout = """
      24 pictures, 25 words, 23 different questions.

      question     use  exactly
      old          32%  27746896433687177/86996960354304000
      middle-aged  32%  27539984932005341/86996960354304000
      young        31%  215277692110043/690452066304000
      man / woman  29%  12457445642485517/43498480177152000
      smiling      28%  381946677783493/1380904132608000
      necklace     19%  192308555108419/988601822208000
      brown eyes   18%  3998227008921643/21749240088576000
      white hair   18%  126471947363591/695975682834432
      brown hair   17%  697055233059023/4142712397824000
      blond        15%  1684453280207051/10874620044288000
      glasses      15%  174524513265859/1129830653952000
      red hair     14%  5878016008959349/43498480177152000
      hat          13%  370622259447299/2899898678476800
      curly        13%  10942726660737871/86996960354304000
      tie          12%  5164270828182493/43498480177152000
      freckles     12%  48817407492313/414271239782400
      scarf        12%  314490286732717/2718655011072000
      mustache     11%  38269221691697/355089634099200
      blue eyes    10%  138323064845291/1380904132608000
      black hair    9%  17827419287089/188305108992000
      beard         8%  40480314708667/478005276672000
      earrings      8%  43730178402359/543731002214400
      green eyes    7%  516557454187979/7908814577664000
      ponytail      0%  0

      """
    expect run_command("practice deck") == CommandResult { stdout }
  })
}

test "balance lists its redraws, and writes a deck with the uses that it printed" with scenarios {
  steps = """
    1. Redraw Anna: add scarf.
       The least use of a target is then 0 (0%).
    2. Redraw Jun: remove two eyes.
       The least use of a target is then 1116889/9331200 (12%).
    3. Redraw Cleo: add bald; remove curly hair.
       The least use of a target is then 5513017/36288000 (15%).
    4. Redraw Ben: add scarf.
       The least use of a target is then 1144651/7257600 (16%).
    5. Redraw Hugo: add beard.
       The least use of a target is then 60983/373248 (16%).

    """
  uses = """
    12 pictures, 12 words, 11 different questions.

    question     use  exactly
    long hair    36%  9512491/26127360
    hat          36%  46547581/130636800
    happy / sad  33%  14451317/43545600
    beard        31%  13397501/43545600
    young        28%  36275471/130636800
    glasses      26%  25451/96768
    earrings     25%  10922617/43545600
    scarf        21%  973447/4665600
    curly hair   19%  1770541/9331200
    two eyes     16%  170353/1036800
    bald         16%  60983/373248

    """
  redrawn = people_with_rules()
    .replace("earrings, two eyes\nBen", "earrings, two eyes, scarf\nBen")
    .replace("sad, glasses, young, two eyes", "sad, glasses, young")
    .replace("glasses, curly hair, young, two eyes", "glasses, young, two eyes, bald")
    .replace("sad, hat, beard, two eyes", "sad, hat, beard, two eyes, scarf")
    .replace("sad, young, two eyes", "sad, young, two eyes, beard")
  with_deck(people_with_rules(), () => {
    expect run_command("balance deck new") == CommandResult { stdout: "{steps}\n{uses}" }
    expect run_command("practice new") == CommandResult { stdout: uses }
    expect run_command("balance deck new --redraws 1")
      == refused(2, "new already exists, so choose another name")
    expect read_file("new") == redrawn and read_file("deck") == people_with_rules()
  })
}

const mostly_sad = """
  Anna: sad, hat, glasses
  Ben: sad, glasses, beard, young  # in red ink
  Cleo: sad, hat, glasses, beard
  Dev: sad, hat, beard, young
  Elif: happy, hat, glasses, young
  Femi: sad, hat, glasses, young
  Greta: sad, glasses, beard

  """

test "balance evens out just the words that are named, until nothing helps" with scenarios {
  with_deck(mostly_sad, () => {
    stdout = """
      1. Redraw Greta: add happy; remove sad.
         The least use of a target is then 127/294 (43%).
      2. Redraw Ben: remove beard.
         The least use of a target is then 293/588 (50%).
      No further redraw helps.

      7 pictures, 6 words, 5 different questions.

      question     use  exactly
      sad / happy  50%  169/336
      hat          50%  169/336
      beard        50%  293/588
      young        50%  2329/4704
      glasses      23%  353/1568

      """
    expect run_command("balance deck new --word happy --word beard --redraws 4")
      == CommandResult { stdout }
    expect read_file("new")
      == "words: sad, hat, glasses, beard, young, happy\n"
        + mostly_sad
          .replace("beard, young  #", "young  #")
          .replace("Greta: sad, glasses, beard", "Greta: glasses, beard, happy")
  })
}

test "of flash cards that would do equally well, the first is redrawn" with scenarios {
  cards = """
    word 1: cat, animal
    word 2: dog, animal
    word 3: cow, animal
    word 4: hen, animal
    word 5: apple, fruit
    word 6: pear, fruit
    word 7: plum, fruit
    word 8: bus, vehicle
    word 9: car, vehicle

    """
  with_deck(cards, () => {
    stdout = """
      1. Redraw word 2: add cat.
         The least use of a target is then 29/324 (9%).
      2. Redraw word 4: add cow.
         The least use of a target is then 68/729 (9%).
      3. Redraw word 1: add bus.
         The least use of a target is then 1823/19440 (9%).

      9 pictures, 12 words, 12 different questions.

      question  use  exactly
      animal    78%  253/324
      vehicle   25%  323/1296
      bus       23%  223/972
      cat       19%  3/16
      fruit     19%  5/27
      cow       18%  29/162
      hen       16%  625/3888
      apple     12%  2273/19440
      pear      12%  2273/19440
      plum      12%  2273/19440
      dog       11%  701/6480
      car        9%  1823/19440

      """
    expect run_command("balance deck new --redraws 3") == CommandResult { stdout }
  })
}

test "the new deck is written even if nothing was redrawn" with scenarios {
  with_deck("Anna: hat\nBen:", () => {
    stdout = """
      No further redraw helps.

      2 pictures, 1 word, 1 different question.

      question  use  exactly
      hat       50%  1/2

      """
    expect run_command("balance deck new --redraws 100 --memory 100") == CommandResult { stdout }
    expect read_file("new") == "words: hat\nAnna: hat\nBen:"
  })
}

test "balance takes a deck that begins with two byte-order marks" with scenarios {
  (marks, cards) = ("\u{feff}\u{feff}", "Anna: hat\nBen: cap\nCleo:\n")
  with_deck(marks + cards, () => {
    stdout = """
      No further redraw helps.

      3 pictures, 2 words, 2 different questions.

      question  use  exactly
      hat       53%  19/36
      cap       53%  19/36

      """
    expect run_command("balance deck new") == CommandResult { stdout }
    expect read_file("new") == "{marks}words: hat, cap\n{cards}"
  })
}

test "a balance that's refused prints no step and writes nothing" with scenarios {
  with_deck(friends, () => {
    expect run_command("balance deck new --word hat --word cap")
      == refused(2, "the deck has no word 'cap'")
    expect run_command("balance deck deck")
      == refused(2, "deck already exists, so choose another name")
    for count in ["0", "101", "1.5", "many"] {
      result = run_command("balance deck new --redraws {count}")
      expect result.exit_code == 2 and result.stdout == "" and result.stderr.contains("--redraws")
    }

    write_file("twins", "Anna: hat\nBen: hat")
    expect run_command("balance twins new") == run_command("report twins")
    write_file("wrong", "Anna: hat\nBen:\nnever together: hat, wig")
    expect run_command("balance wrong new") == run_command("report wrong")
    expect read_file("new") is none and read_file("deck") == friends
  })
}

test "a new deck that can't be written is an error" with scenarios {
  with_deck(friends, () => {
    result = run_command("balance deck missing/new")
    expect result.exit_code == 3
    expect result.stderr
      == "balancer: the new deck can't be written: missing/new: no such file or folder\n"
  })
}

test "the new deck is written whole or not at all" with scenarios {
  with_deck(friends, () => check_all_or_nothing("balance deck new"))
}

test "of two runs that write the same name, just one succeeds" with scenarios {
  with_deck(mostly_sad, () => simulate(only: [], () => {
    runs = ["hat", "happy"].map(word => start_command("balance deck new --word {word}"))
    codes = runs.map(run => run.wait_for_exit(1m))
    expect codes.count(code => code == 0) == 1
  }))
}

const six_faces = """
  words: hat, glasses, happy, sad, beard, scarf, young
  Anna: happy, hat, young
  Ben: sad, hat, beard
  Cleo: happy, glasses, young
  Dev: happy, beard, glasses
  Elif: sad, glasses, scarf
  Femi: sad, young

  """

test "a word that's left out isn't in the report" with scenarios {
  with_deck(six_faces, () => {
    stdout = """
      6 pictures, 6 words, 5 different questions.
      With best play, the first player wins 2/3 (67%) and the second 1/3 (33%).
      The first player's advantage is 1/3 (33%).
      Best opening: hat, happy / sad, beard, young.

      question     yes  no  wins as opening  asked at least  at most      verdict
      hat            2   4  2/3 (67%)        1/12 (8%)       1 (100%)     needed
      happy / sad    3   3  2/3 (67%)        1/12 (8%)       11/18 (61%)  needed
      beard          2   4  2/3 (67%)        0 (0%)          1 (100%)     optional
      young          3   3  2/3 (67%)        0 (0%)          13/18 (72%)  optional
      scarf          1   5  4/9 (44%)        0 (0%)          23/36 (64%)  optional

      "Asked" is the chance that a given player asks it in a game. It depends on how ties are broken.

      Needed, however ties are broken: hat, happy / sad.
      Optional, as best play lets at least one player avoid any one of them: beard, scarf, young.
      Useless, as best play never asks them: none.

      """
    expect run_command("report deck --without glasses") == CommandResult { stdout }
  })
}

test "the opposite of a word that's left out is still a question" with scenarios {
  with_deck(six_faces, () => {
    stdout = """
      6 pictures, 6 words, 6 different questions.

      question  use  exactly
      hat       48%  5167/10800
      beard     47%  5077/10800
      sad       28%  1513/5400
      glasses   27%  733/2700
      young     27%  2911/10800
      scarf     21%  749/3600

      """
    expect run_command("practice deck --without happy") == CommandResult { stdout }
  })
}

test "several words can be left out, in any capitals and more than once" with scenarios {
  with_deck(six_faces, () => {
    stdout = """
      6 pictures, 5 words, 5 different questions.

      question  use  exactly
      hat       54%  233/432
      beard     50%  109/216
      glasses   35%  19/54
      young     33%  143/432
      scarf     25%  53/216

      """
    expect run_command("practice deck --without Happy --without sad --without happy")
      == CommandResult { stdout }
  })
}

test "suggestions are for the game with the other words" with scenarios {
  with_deck(six_faces, () => {
    stdout = """
      6 pictures, 6 words, 5 different questions.

      'scarf' is optional. Any one of these changes helps:
        1. Add a picture that's just like Cleo, but with 'scarf'.
           It becomes needed: asked at least 10/49 (20%), at most 10/49 (20%).
           The first player then wins 33/49 (67%).
        2. Drop from the game: hat.
           It becomes needed: asked at least 2/9 (22%), at most 23/36 (64%).
           The first player then wins 2/3 (67%).
           The verdict gets worse for: hat.

      """
    expect run_command("suggest deck scarf --without young") == CommandResult { stdout }
  })
}

test "advice is for the game with the other words" with scenarios {
  with_deck(six_faces, () => {
    stdout = """
      You have 4 left: Anna, Cleo, Elif, Femi.
      Your rival has 3 left: Anna, Cleo, Femi.

      question     yes  no  your chance
      happy / sad    2   2  2/3 (67%)
      hat            1   3  5/12 (42%)
      scarf          1   3  5/12 (42%)
      young          3   1  5/12 (42%)

      Best to ask: happy / sad.

      """
    expect run_command("advise deck --no beard --without glasses --rival-yes young")
      == CommandResult { stdout }
  })
}

test "a word can't be left out if the deck lacks it, or the command needs it" with scenarios {
  with_deck(six_faces, () => {
    for command in ["report deck", "suggest deck hat", "advise deck", "practice deck"] {
      expect run_command("{command} --without mustache")
        == refused(2, "the deck has no word 'mustache'")
    }

    for option in ["", "--yes", "--no", "--rival-yes", "--rival-no"] {
      command = if option == "" { "suggest" } else { "advise" }
      expect run_command("{command} deck {option} glasses --without hat --without GLASSES")
        == refused(2, "'glasses' is left out, so nobody may ask it")
    }
  })
}

test "leaving a word out can make look-alikes, but a mistake comes first" with scenarios {
  with_deck(friends, () => {
    stdout = """
      No question separates these pictures, so some games could never be finished:
        Ben, Dev
      Add words that tell them apart, or keep only one picture of each group.

      """
    expect run_command("report deck --without hat")
      == CommandResult { ..refused(1, "deck: the deck wasn't solved"), stdout }
    expect run_command("suggest deck hat --without hat")
      == refused(2, "'hat' is left out, so nobody may ask it")
    result =
      run_command("practice deck --without hat --without happy --without sad --without glasses")
    expect result.exit_code == 1 and result.stdout.contains("\n  Anna, Ben, Cleo, Dev\n")
  })
}

test "leaving words out gives the answers of a deck that lacks them" (
  seed: u32,
  first: u8,
  second: u8,
) with scenarios {
  grid = plain.sample_with_synonyms(seed, 2 + Int(seed % 6))
  left_out = [first, second].map(word => Int(word) % grid.describes.size).list()
  options = left_out.map(word => "--without w{word}").join(" ")
  other = "w{grid.other_words(left_out)[0]}"
  var shorter = grid.file().replace("\n", ",\n")
  for word in left_out { shorter = shorter.replace(" w{word},", "") }
  with_deck(grid.file(), () => {
    for command in [
      "report deck",
      "suggest deck {other}",
      "advise deck --rival-no {other}",
      "practice deck",
    ] {
      write_file("deck", grid.file())
      result = run_command("{command} {options}")
      expect read_file("deck") == grid.file()
      write_file("deck", shorter)
      expect result == run_command(command)
    }
  })
}

// Anna's card still shows her long hair, though the class can't ask about it.
test "no bald person with long hair is suggested when long hair is left out" with scenarios {
  deck =
    "words: hat, happy, long hair, bald\nAnna: hat, happy, long hair\nBen: hat\nCleo: happy\nDev:\n"
  with_deck(deck, () => {
    command = each("report deck", "suggest deck bald") + " --without 'long hair'"
    expect run_command(command).stdout.contains("1. Redraw Anna so that 'bald' describes it.")
    write_file("deck", deck + "never together: bald, long hair")
    stdout = run_command(command).stdout
    expect stdout.contains("1. Redraw Ben so that 'bald' describes it.")
    expect stdout.contains("2. Add a picture that's just like Ben,") and not stdout.contains("Anna")
  })
}

const eye_colors = """
  words: brown eyes, blue eyes, green eyes, hat, glasses, beard
  never together: brown eyes, blue eyes, green eyes

  """

const with_eyes = """
  Anna: brown eyes, glasses, beard
  Ben: blue eyes
  Cleo: blue eyes, hat, glasses
  Dev: green eyes, hat, glasses
  Elif: green eyes, hat, beard
  Femi: brown eyes

  """

test "a redraw may swap a face's eye color, but not leave it with none" with scenarios {
  with_deck(eye_colors + with_eyes, () => {
    stdout = """
      1. Redraw Anna: add blue eyes; remove brown eyes.
         The least use of a target is then 407/1800 (23%).
      2. Redraw Elif: remove hat.
         The least use of a target is then 2087/8100 (26%).

      6 pictures, 6 words, 6 different questions.

      question    use  exactly
      green eyes  42%  4541/10800
      beard       38%  6209/16200
      hat         36%  2887/8100
      glasses     28%  8983/32400
      blue eyes   27%  22/81
      brown eyes  26%  2087/8100

      """
    expect run_command("balance deck new --redraws 2") == CommandResult { stdout }
  })
}

test "no face without an eye color is suggested, even if a color is left out" with scenarios {
  cards = """
    Anna: brown eyes, glasses, beard
    Ben: green eyes, hat, glasses, beard
    Cleo: brown eyes, glasses
    Dev: blue eyes, glasses
    Elif: brown eyes, hat, glasses
    Femi: brown eyes, hat, beard

    """
  with_deck(eye_colors + cards, () => {
    stdout = """
      6 pictures, 5 words, 5 different questions.

      'blue eyes' is optional. Any one of these changes helps:
        1. Drop from the game: brown eyes.
           It becomes needed: asked at least 7/18 (39%), at most 17/24 (71%).
           The first player then wins 13/18 (72%).
           The verdict gets worse for: brown eyes.

      """
    expect run_command("suggest deck 'blue eyes' --without 'green eyes'")
      == CommandResult { stdout }
  })
}

test "if one face has no eye color, another like that may be suggested" with scenarios {
  with_deck(eye_colors + with_eyes.replace("Ben: blue eyes", "Ben:"), () => {
    stdout = """
      6 pictures, 6 words, 6 different questions.

      'green eyes' is optional. Any one of these changes helps:
        1. Add a picture that's just like Dev, but without 'green eyes'.
           It becomes needed: asked at least 10/49 (20%), at most 69/98 (70%).
           The first player then wins 33/49 (67%).
        2. Drop from the game: blue eyes.
           It becomes needed: asked at least 1/12 (8%), at most 1 (100%).
           The first player then wins 13/18 (72%).
           The verdict gets worse for: blue eyes.

      """
    expect run_command("suggest deck 'green eyes'") == CommandResult { stdout }
  })
}

test "balance leaves no word out" with scenarios {
  with_deck(six_faces, () => {
    expect run_command("balance deck new --without scarf")
      == refused(2, "unknown option --without (see --help)")
    expect read_file("new") is none
  })
}

test "the help says which commands can leave a word out" with scenarios {
  with_deck(six_faces, () => {
    for command in ["", "report", "suggest", "advise", "practice", "balance"] {
      expect run_command("{command} --help").stdout.contains("--without WORD")
        == (command != "balance")
    }
  })
}

test "output that can't be written is an error" with scenarios {
  with_deck(friends, () => {
    process = start_command("report deck")
    process.close_output()
    expect process.wait_for_exit(1m) == 3
  })
}

// test/memory.sh has the runs that reach their limit, since a simulated machine takes no memory.
test "every command takes a memory limit, which changes no answer" with scenarios {
  command = each("report deck", "suggest deck hat", "advise deck --yes hat", "practice deck")
  with_deck(friends, () => {
    result = run_command("{command} --memory {each(100, 1_000_000)}")
    expect result.exit_code == 0 and result == run_command(command)
  })
}

test "a memory limit has to be a whole number in its range" with scenarios {
  command = each("report deck", "suggest deck hat", "advise deck", "practice deck")
  limit = each("99", "1000001", "0", "-100", "100.5", "1e3", "1,000", "500MB", "''", "")
  with_deck(friends, () => {
    result = run_command("{command} --memory {limit}")
    expect result.exit_code == 2 and result.stdout == "" and result.stderr.contains("--memory")
  })
}
