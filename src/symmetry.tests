import ./deck { Deck }
import ./helpers { packed }

fn stand_in_for(members: [Int]) -> List<Int>? {
  // Horse has no word of its own, and fish is set apart by "furry". "Quiet" singles out dog.
  text = """
    cat: cat, furry, quiet
    dog: furry
    rat: rat, furry, quiet
    horse: furry, quiet
    fish: fish, quiet
    frog: quiet
    """
  Symmetry.of(Game.new(Deck.parse(text))).stand_in(packed(members, 6)).map(found => found.list())
}

test "only pictures that can trade places are swapped" {
  expect stand_in_for([2, 3, 4]) == [0, 3, 4]
  expect stand_in_for([1, 2, 5]) == [0, 1, 5]
  expect stand_in_for([0, 1, 4]) is none and stand_in_for([3, 4, 5]) is none
}
