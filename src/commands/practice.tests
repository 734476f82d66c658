// The practice command.
import server/scenarios { CommandResult, run_command }
import ../main { with_deck }
import ./decks { people }

test "practice gives each question's use" with scenarios {
  with_deck(people, () => {
    stdout = """
      12 pictures, 12 words, 9 different questions.

      question     use  exactly
      hat          64%  277067671/435456000
      long hair    60%  43800373/72576000
      happy / sad  35%  673327/1944000
      young        34%  149767771/435456000
      earrings     33%  2832619/8709120
      bald         20%  5883709/29030400
      glasses      19%  40820573/217728000
      curly hair   15%  531383/3456000
      beard        10%  44835083/435456000
      scarf         0%  0
      two eyes      0%  0

      """
    expect run_command("practice deck") == CommandResult { stdout }
  })
}

const faces = """
  words: man, white hair, brown eyes, middle-aged, hat, earrings, woman, brown hair, glasses
  words: smiling, blond, old, mustache, tie, green eyes, curly, blue eyes, scarf
  words: freckles, beard, young, necklace, red hair, black hair, ponytail
  p0: man, white hair, brown eyes, middle-aged, hat, earrings
  p1: woman, brown hair, brown eyes, middle-aged, hat, glasses, smiling
  p2: man, blond, brown eyes, old, mustache, smiling, tie
  p3: woman, white hair, green eyes, old, curly
  p4: woman, brown hair, blue eyes, old, mustache, scarf, freckles
  p5: woman, white hair, green eyes, old, hat
  p6: woman, white hair, brown eyes, middle-aged, curly
  p7: man, white hair, green eyes, middle-aged, beard, tie
  p8: man, white hair, blue eyes, young, beard, mustache, earrings, smiling, tie
  p9: man, blond, brown eyes, old, scarf, curly, necklace
  p10: man, white hair, green eyes, young, beard
  p11: woman, brown hair, brown eyes, middle-aged, scarf, smiling, curly, necklace
  p12: woman, brown hair, green eyes, old, glasses, mustache, smiling
  p13: man, red hair, brown eyes, middle-aged, hat, curly
  p14: woman, black hair, brown eyes, young, mustache, freckles
  p15: woman, white hair, brown eyes, young, glasses, beard
  p16: woman, brown hair, brown eyes, middle-aged, hat, glasses
  p17: man, blond, blue eyes, middle-aged, freckles, curly, necklace
  p18: man, brown hair, brown eyes, old, glasses, beard, scarf
  p19: woman, red hair, blue eyes, young, hat, beard, necklace
  p20: woman, black hair, blue eyes, young, freckles, smiling, curly
  p21: man, red hair, brown eyes, old, earrings, scarf, tie
  p22: man, brown hair, brown eyes, young, scarf, freckles
  p23: man, white hair, blue eyes, young, beard, mustache, earrings, tie

  """

test "practice tells apart the optional questions of 24 faces" with scenarios {
  with_deck(faces, () => {
    stdout = """
      24 pictures, 25 words, 23 different questions.

      question     use  exactly
      old          32%  27746896433687177/86996960354304000
      middle-aged  32%  27539984932005341/86996960354304000
      young        31%  215277692110043/690452066304000
      man / woman  29%  12457445642485517/43498480177152000
      smiling      28%  381946677783493/1380904132608000
      necklace     19%  192308555108419/988601822208000
      brown eyes   18%  3998227008921643/21749240088576000
      white hair   18%  126471947363591/695975682834432
      brown hair   17%  697055233059023/4142712397824000
      blond        15%  1684453280207051/10874620044288000
      glasses      15%  174524513265859/1129830653952000
      red hair     14%  5878016008959349/43498480177152000
      hat          13%  370622259447299/2899898678476800
      curly        13%  10942726660737871/86996960354304000
      tie          12%  5164270828182493/43498480177152000
      freckles     12%  48817407492313/414271239782400
      scarf        12%  314490286732717/2718655011072000
      mustache     11%  38269221691697/355089634099200
      blue eyes    10%  138323064845291/1380904132608000
      black hair    9%  17827419287089/188305108992000
      beard         8%  40480314708667/478005276672000
      earrings      8%  43730178402359/543731002214400
      green eyes    7%  516557454187979/7908814577664000
      ponytail      0%  0

      """
    expect run_command("practice deck") == CommandResult { stdout }
  })
}
