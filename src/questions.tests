import ../test/helpers { game_from, masked }

// Horse has no word of its own, and fish is set apart by "furry". "Quiet" singles out dog.
fn animals() -> Questions<1> {
  text = """
    cat: cat, furry, quiet
    dog: furry
    rat: rat, furry, quiet
    horse: furry, quiet
    fish: fish, quiet
    frog: quiet
    """
  Questions.of(game_from(text))
}

fn stands_in_as(members: [Int], expected: [Int]) -> Bool {
  animals().stand_in(masked(members)) == masked(expected)
}

test "only pictures that can trade places are swapped" {
  expect stands_in_as([2, 3, 4], [0, 3, 4]) and stands_in_as([1, 2, 5], [0, 1, 5])
  expect stands_in_as([0, 1, 4], [0, 1, 4]) and stands_in_as([3, 4, 5], [3, 4, 5])
}

test "opposites have one number, and so do the nouns of twins" {
  questions = animals()
  words: List<List<Int>> = [[4, 5], [0, 1, 2, 3], [0], [0, 2, 3, 4, 5], [2], [4]]
  expect words.map(word => questions.number_of(masked(word))) == [0, 0, 1, 1, 1, 2]
  expect questions.count == 3 and questions.number_of(questions.all) is none
}
