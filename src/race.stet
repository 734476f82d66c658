// The rules of the race, as the claims use them. None of this is built into the program.
//
// A set of pictures is a list, and so is a word, which lists the pictures that it describes. A
// *deal* is a pair of secrets, one from each player's remaining pictures. All deals are equally
// likely, so a winning chance is the number of deals won, divided by the number of deals.

// Every set lists its pictures in the deck's order.
pub spec fn is_ascending(set: [Int]) -> Bool {
  opaque

  every j in 0..set.size {
    every i in 0..j { set[i] < set[j] }
  }
}

pub spec fn left_after(left: [Int], word: [Int], answer: Bool) -> [Int] {
  opaque

  claim every picture in left { result.has(picture) == (word.has(picture) == answer) }
  claim every picture in result { left.has(picture) }
  claim result.size <= left.size
  claim if is_ascending(left) { is_ascending(result) }

  left.filter(picture => word.has(picture) == answer)
}

pub proof fn no_picture_is_lost(left: [Int], word: [Int]) {
  about left_after(left, word, true)
  about left_after(left, word, false)
  claim left_after(left, word, true).size + left_after(left, word, false).size == left.size
}

// A player may only ask a word whose answer isn't known yet.
pub spec fn divides(word: [Int], left: [Int]) -> Bool {
  left_after(left, word, true).size > 0 and left_after(left, word, false).size > 0
}

// Counts the deals that the player who's to move wins, when both play their best. A rival who's
// down to one picture has already won.
pub spec fn deals_won(words: [List<Int>], mine: [Int], theirs: [Int]) -> Int {
  decreases (mine.size + theirs.size, words.size + 2)

  if theirs.size <= 1 { 0 } else { most_won(words, mine, theirs, words.size) }
}

// Returns the most deals that any of the first `tried` words wins.
pub spec fn most_won(words: [List<Int>], mine: [Int], theirs: [Int], tried: Int) -> Int {
  require 0 <= tried <= words.size
  decreases (mine.size + theirs.size, tried + 1)

  if tried == 0 { return 0 }
  (word, best) = (words[tried - 1], most_won(words, mine, theirs, tried - 1))
  if divides(word, mine) { max(best, deals_won_by(word, words, mine, theirs)) } else { best }
}

// Asking a word wins all the deals that the rival doesn't go on to win.
pub spec fn deals_won_by(word: [Int], words: [List<Int>], mine: [Int], theirs: [Int]) -> Int {
  require divides(word, mine)
  decreases (mine.size + theirs.size, 0)

  mine.size * theirs.size
    - deals_won(words, theirs, left_after(mine, word, true))
    - deals_won(words, theirs, left_after(mine, word, false))
}

pub spec fn has_no_look_alikes(words: [List<Int>], left: [Int]) -> Bool {
  every a in left {
    every b in left {
      a == b or any word in words { word.has(a) != word.has(b) }
    }
  }
}
