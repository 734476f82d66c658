// Helpers for the scripts that compare the program with test/reference.stet.
import ../src/asked_range { AskedRange }
import ../src/chance { Chance }
import ../src/game { Game }
import ./helpers { game_from }
import ./reference { Grid, Reference }

pub data Disagreement {}

pub fn compare<T: Equal + Shown>(grid: Grid, about: Str, found: T, expected: T) {
  if found == expected { return }
  Console.print("For {about}, expected {expected}, but got {found}. The deck is:\n{grid.file()}")
  fail Disagreement {}
}

pub fn game_of(grid: Grid) -> Game { game_from(grid.file()) }

// Returns each word's range, according to the reference.
pub fn ranges(grid: Grid, edit reference: Reference) -> List<AskedRange> {
  games = 2 * grid.size * grid.size
  reference.asked_counts().map(asked => AskedRange {
    least: Chance.of(asked.least, games),
    most: Chance.of(asked.most, games),
  })
}
