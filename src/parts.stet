// Steps through the parts of some size that questions can cut from a set.
import ./facts/hand { Hand, a_word_splits, is_like_split, like_splits_in_turn, word_for }
import ./facts/real_hands {
  among_splits_off, can_be_among, is_part, picture_in, rest_after, rest_of,
}
import ./mask { Mask }
import ./questions { Questions, Scan }
import ./race { is_ascending, left_after }

// Parts of one picture come from `singles`, and larger ones from a scan of the shared questions.
pub type Parts<n> { pub readonly size: Int, scan: Scan, singles: Mask<n> }

// `singles` has just the pictures that a question can single out from a set.
pub spec fn are_singles<n>(singles: Mask<n>, questions: Questions<n>, left: [Int]) -> Bool {
  every picture: Int {
    singles.has(picture) == can_be_among(questions.words(), left, picture, 1)
  }
}

pub spec fn Parts.are_of<n>(self, questions: Questions<n>, left: [Int]) -> Bool {
  opaque

  1 <= @size < left.size
    and @scan.is_of(questions, left, @size)
    and (every picture: Int {
      if @singles.has(picture) { can_be_among(questions.words(), left, picture, 1) }
    })
    and every picture: Int {
      every later: Int {
        if @singles.has(picture)
            and picture < later
            and can_be_among(questions.words(), left, later, 1) {
          @singles.has(later)
        }
      }
    }
}

// Tests whether a part that's still to come makes a split like this one.
pub spec fn Parts.will_make<n>(
  self,
  questions: Questions<n>,
  left: [Int],
  a: Hand,
  b: Hand,
) -> Bool {
  opaque

  if @size == 1 {
    any picture: Int {
      @singles.has(picture) and makes(questions.words(), left, [picture], a, b)
    }
  } else {
    any question in 0..questions.shared.size {
      @scan.has_to_come(question)
        and questions.splits_off(left, question, @size)
        and makes(
          questions.words(),
          left,
          left_after(left, questions.shared[question].members(), true),
          a,
          b,
        )
    }
  }
}

pub inline spec fn makes(words: [List<Int>], left: [Int], part: [Int], a: Hand, b: Hand) -> Bool {
  is_like_split(a, b, :real(words, part), rest_of(words, left, part))
}

pub inline fn Parts.new<n>(size: Int, singles: Mask<n>) -> Parts<n> {
  claim result.size == size and result.is_new(singles)

  Parts { size, scan: Scan.new(), singles }
}

pub spec fn Parts.is_new<n>(self, singles: Mask<n>) -> Bool {
  @scan.is_new() and @singles == singles
}

// At first, every split of that size is still to come.
pub proof fn Parts.begin_with_all<n>(self, questions: Questions<n>, left: [Int], singles: Mask<n>) {
  require @is_new(singles),
    are_singles(singles, questions, left),
    is_ascending(left),
    1 <= @size < left.size
  claim @are_of(questions, left)
  claim every a: Hand {
    every b: Hand {
      if Hand.real(questions.words(), left).splits_into(a, b)
          and a.size() == @size
          and a.size() <= b.size() {
        @will_make(questions, left, a, b)
      }
    }
  }

  words = questions.words()
  @scan.begins_with_all(questions, left, @size)
  prove every a: Hand {
    every b: Hand {
      if Hand.real(words, left).splits_into(a, b) and a.size() == @size and a.size() <= b.size() {
        @will_make(questions, left, a, b)
      }
    }
  } by {
    if @size == 1 {
      picture = picture_in(words, left, a, b)
      prove singles.has(picture) and makes(words, left, [picture], a, b)
    } else {
      (at, answer) = word_for(words, left, a, b)
      question = questions.shared_for(left, words[at])
      rest_after(left, words[at], true)
      prove makes(words, left, left_after(left, words[at], true), a, b) by { cases answer }
      prove @scan.has_to_come(question) and questions.splits_off(left, question, @size) by {
        cases answer
      }
    }
  }
}

// Returns the pictures that one of a question's answers leaves. Of some twins, it only singles out
// the last.
pub inline fn Parts.next<n>(edit self, questions: Questions<n>, set: Mask<n>) -> Mask<n>? {
  spec left = set.members()
  spec was_right = (old self).are_of(questions, left)
  claim @size == old @size
  claim if was_right { @are_of(questions, left) }
  claim if was_right and result is some(part) { is_part(questions.words(), left, part.members()) }
  claim every a: Hand {
    every b: Hand {
      if was_right and (old self).will_make(questions, left, a, b) {
        result is some(part)
          and (makes(questions.words(), left, part.members(), a, b)
            or @will_make(questions, left, a, b))
      }
    }
  }

  if @size == 1 {
    loop {
      invariant every a: Hand {
        every b: Hand {
          if was_right and (old self).will_make(questions, left, a, b) {
            @will_make(questions, left, a, b)
          }
        }
      }

      spec before = self
      picture = try @singles.pop_first()
      proof if was_right { @after_single(before, questions, left, picture) }
      if not questions.has_later_twin(picture, set) { return Mask.only(picture) }
      proof if was_right { @twin_is_to_come(before, questions, set, picture) }
    }
  }

  side = questions.shared[try questions.next_match(set, @size, edit @scan)]
  proof {
    a_word_splits(questions.words(), left, side.members(), true)
    rest_after(left, side.members(), true)
  }

  set.among(side)
}

proof fn Parts.after_single<n>(
  self,
  before: Parts<n>,
  questions: Questions<n>,
  left: [Int],
  picture: Int,
) {
  require before.are_of(questions, left),
    is_ascending(left),
    @size == 1,
    before.size == 1,
    @scan == before.scan
  require before.singles.has(picture)
  require every other: Int {
    @singles.has(other) == (before.singles.has(other) and other > picture)
  }

  require every other: Int {
    if before.singles.has(other) { picture <= other }
  }

  claim @are_of(questions, left) and is_part(questions.words(), left, [picture])
  claim every a: Hand {
    every b: Hand {
      if before.will_make(questions, left, a, b) {
        makes(questions.words(), left, [picture], a, b) or @will_make(questions, left, a, b)
      }
    }
  }

  among_splits_off(questions.words(), left, picture, 1)
}

// Singling out a twin makes a split like the one that singling out the picture would.
proof fn Parts.twin_is_to_come<n>(
  self,
  before: Parts<n>,
  questions: Questions<n>,
  set: Mask<n>,
  picture: Int,
) {
  spec (words, left) = (questions.words(), set.members())

  require before.are_of(questions, left), @size == 1, before.singles.has(picture)
  require every other: Int {
    @singles.has(other) == (before.singles.has(other) and other > picture)
  }

  require any twin: Int {
    set.has(twin) and picture < twin and questions.are_twins(picture, twin)
  }

  claim every a: Hand {
    every b: Hand {
      if makes(words, left, [picture], a, b) { @will_make(questions, left, a, b) }
    }
  }

  twin = left.first_where(twin => picture < twin and questions.are_twins(picture, twin)) else never
  questions.noun_singles_out(left, twin)
  questions.single_out_alike(set, picture, twin)
  prove every a: Hand {
    every b: Hand {
      if makes(words, left, [picture], a, b) { makes(words, left, [twin], a, b) }
    }
  } by {
    like_splits_in_turn(
      a,
      b,
      :real(words, [picture]),
      rest_of(words, left, [picture]),
      :real(words, [twin]),
      rest_of(words, left, [twin]),
    )
  }
}
