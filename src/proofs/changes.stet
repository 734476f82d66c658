// Why a changed deck only has to be searched for look-alikes of the pictures that it touches.
part of changes

spec fn Goal.is_changed_to<n>(self, change: Change, all: Mask<n>, words: [Mask<n>]) -> Bool {
  (every picture: Int {
    all.has(picture) == (0 <= picture < change.size_after(@original))
  })
    and words.size == @original.words.size
    and every asked, describes in words {
      every picture: Int {
        describes.has(picture) == change.says_after(@original, @word, asked, picture)
      }
    }
}

// Whatever separated two pictures still does, unless one of them is touched.
spec fn only_affects<n>(touched: Mask<n>, all: Mask<n>, was: [Mask<n>], now: [Mask<n>]) -> Bool {
  was.size == now.size
    and every asked in 0..was.size { still_separates(touched, all, was[asked], now[asked]) }
}

spec fn still_separates<n>(touched: Mask<n>, all: Mask<n>, was: Mask<n>, now: Mask<n>) -> Bool {
  (every picture: Int {
    if all.has(picture) and not touched.has(picture) { now.has(picture) == was.has(picture) }
  })
    or (every picture: Int {
      if all.has(picture) and not touched.has(picture) { was.has(picture) }
    })
    or every picture: Int {
      if all.has(picture) and not touched.has(picture) { not was.has(picture) }
    }
}

// The word would divide nothing or repeat another question, or the deck would be too large.
spec fn Goal.is_pointless<n>(self, change: Change) -> Bool {
  change.size_after(@original) > max_pictures
    or @would_divide_nothing(change)
    or (change is :flip(_)
      and any other in 0..@original.words.size { @would_repeat(change, other) })
}

spec fn Goal.would_divide_nothing<n>(self, change: Change) -> Bool {
  opaque

  every picture in 0..change.size_after(@original) {
    change.says_after(@original, @word, @word, picture)
      == change.says_after(@original, @word, @word, 0)
  }
}

spec fn Goal.would_repeat<n>(self, change: Change, other: Int) -> Bool {
  opaque

  (every picture in 0..change.size_after(@original) {
    change.says_after(@original, @word, @word, picture) == @original.says(other, picture)
  })
    or every picture in 0..change.size_after(@original) {
      change.says_after(@original, @word, @word, picture) != @original.says(other, picture)
    }
}

proof fn Goal.playable_if_separated<n>(self, change: Change, all: Mask<n>, words: [Mask<n>]) {
  require @is_changed_to(change, all, words)
  claim are_all_separated(all, all, words) == change.keeps_playable(@original, @word)

  prove every a: Int {
    every b: Int {
      are_separated(words, a, b) == change.separates_after(@original, @word, a, b)
    }
  }
}

proof fn only_touched_matter<n>(was: Layout<n>, touched: Mask<n>, all: Mask<n>, words: [Mask<n>]) {
  require only_affects(touched, all, was.words, words)
  require every picture: Int {
    if all.has(picture) { was.all.has(picture) or touched.has(picture) }
  }

  require are_all_separated(touched.among(all), all, words)
  claim are_all_separated(all, all, words)
}
