// The decks that several commands are tested on.

const people_file: [u8] = embed "../../decks/people.txt"
pub const people: Text = people_file.utf8_lossy()

pub const friends = """
  Anna: hat, happy, glasses
  Ben: hat, sad
  Cleo: happy
  Dev: sad
  """

pub const eye_colors = """
  words: brown eyes, blue eyes, green eyes, hat, glasses, beard
  never together: brown eyes, blue eyes, green eyes

  """

pub const with_eyes = """
  Anna: brown eyes, glasses, beard
  Ben: blue eyes
  Cleo: blue eyes, hat, glasses
  Dev: green eyes, hat, glasses
  Elif: green eyes, hat, beard
  Femi: brown eyes

  """
