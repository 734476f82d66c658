// The formula for two ideal hands, from Mihai Nica, "Optimal Strategy in 'Guess Who?': Beyond
// Binary Search". Everything here is multiplied by 3, so that nothing has to be divided.
import ./hand { wins }
import ./ideal_hands { best_ideal_split, ideal_split_wins_no_more }

// Returns the greatest power of two that's below a size.
pub spec fn power_below(size: Int) -> Int {
  decreases max(size, 0)
  claim result >= 1
  claim if size >= 2 { result < size <= 2 * result }
  claim is_power(result)

  if size <= 2 { 1 } else { 2 * power_below((size + 1) / 2) }
}

pub spec fn is_power(number: Int) -> Bool {
  number == 1 or (number > 1 and number % 2 == 0 and is_power(number / 2))
}

pub proof fn powers_are_apart(a: Int, b: Int) {
  require is_power(a), is_power(b)
  claim a == b or a >= 2 * b or b >= 2 * a

  if a > 1 and b > 1 { powers_are_apart(a / 2, b / 2) }
}

pub spec fn tripled_wins(mover: Int, rival: Int) -> Int {
  if min(mover, rival) < 2 { return 0 }
  power = power_below(min(mover, rival))
  if mover <= 2 * power {
    3 * mover * (rival - power) + 2 * (power * power + 2)
  } else {
    6 * power * rival - 2 * (2 * power * power + 1)
  }
}

pub proof fn formula_is_right(mover: Int, rival: Int) {
  require mover >= 0, rival >= 0
  decreases mover + rival
  claim 3 * wins(:ideal(mover), :ideal(rival)) == tripled_wins(mover, rival)

  if min(mover, rival) < 2 { return }
  best = best_ideal_split(mover, :ideal(rival))
  formula_is_right(rival, best)
  formula_is_right(rival, mover - best)
  no_split_beats_formula(best, mover - best, rival)

  // A player halves their pictures, unless they're far behind, when they gamble.
  small = if mover <= 2 * power_below(rival) { mover / 2 } else { power_below(rival) }
  formula_is_right(rival, small)
  formula_is_right(rival, mover - small)
  ideal_split_wins_no_more(small, mover - small, :ideal(rival))
  if mover <= 2 * power_below(rival) {
    halving_meets_formula(mover, rival)
  } else {
    gambling_meets_formula(mover, rival)
  }
}

// What a rival wins against `size` pictures follows one straight line from each power of two to the
// next, up to the power below their own size, and then a last line that begins with a step.
spec fn line(power: Int, size: Int) -> Int { 3 * power * size - power * power - 2 }

spec fn last_line(rival: Int, power: Int, size: Int) -> Int {
  3 * rival * (size - power) + 2 * power * power - 2
}

proof fn follows_lines(rival: Int, size: Int) {
  require rival >= 2, size >= 1
  claim if size > power_below(rival) {
    tripled_wins(rival, size) == last_line(rival, power_below(rival), size) + 6
  }

  claim if 2 <= size <= power_below(rival) {
    2 * power_below(size) <= power_below(rival)
      and tripled_wins(rival, size) == line(2 * power_below(size), size)
  }

  powers_are_apart(power_below(size), power_below(rival))
}

proof fn lines_cross(own: Int, other: Int, size: Int) {
  require is_power(own), is_power(other), size <= own <= 2 * size
  claim line(other, size) <= line(own, size)

  powers_are_apart(own, other)

  // This is the gap between the lines.
  prove (own - other) * (3 * size - own - other) >= 0
}

proof fn is_above_line(rival: Int, size: Int, power: Int) {
  require rival >= 2, size >= 1, is_power(power), power <= power_below(rival)
  claim tripled_wins(rival, size) >= line(power, size)
  claim if size <= power <= 2 * size { tripled_wins(rival, size) == line(power, size) }

  top = power_below(rival)
  follows_lines(rival, size)

  // A size is at the start, on one of the lines, or on the last one, which is the steepest.
  if size == 1 {
    prove (power - 1) * (power - 2) >= 0
  } else if size <= top {
    prove is_power(2 * power_below(size))
    lines_cross(2 * power_below(size), power, size)
    if size <= power <= 2 * size { lines_cross(power, 2 * power_below(size), size) }
  } else {
    lines_cross(top, power, top)
    prove (rival - power) * (size - top) >= 0
  }
}

proof fn is_above_last_line(rival: Int, size: Int) {
  require rival >= 2, size >= 1
  claim tripled_wins(rival, size)
    >= last_line(rival, power_below(rival), size) + 6 * Int(size > power_below(rival))

  top = power_below(rival)
  follows_lines(rival, size)
  is_above_line(rival, size, top)
}

proof fn level_or_ahead(mover: Int, rival: Int) {
  require mover >= 2, rival >= 2, mover <= 2 * power_below(rival)
  claim power_below(mover) <= power_below(rival)
  claim 3 * mover * rival - tripled_wins(mover, rival)
    == 3 * power_below(mover) * mover - 2 * power_below(mover) * power_below(mover) - 4

  powers_are_apart(power_below(mover), power_below(rival))
}

proof fn no_split_beats_formula(a: Int, b: Int, rival: Int) {
  require a >= 1, b >= 1, rival >= 2
  claim 3 * (a + b) * rival - tripled_wins(rival, a) - tripled_wins(rival, b)
    <= tripled_wins(a + b, rival)

  if a + b <= 2 * power_below(rival) {
    level_or_ahead(a + b, rival)
    is_above_line(rival, a, power_below(a + b))
    is_above_line(rival, b, power_below(a + b))
  } else {
    is_above_last_line(rival, a)
    is_above_last_line(rival, b)
  }
}

proof fn halving_meets_formula(mover: Int, rival: Int) {
  require mover >= 2, rival >= 2, mover <= 2 * power_below(rival)
  claim 3 * mover * rival - tripled_wins(rival, mover / 2) - tripled_wins(rival, mover - mover / 2)
    == tripled_wins(mover, rival)

  level_or_ahead(mover, rival)

  // Both halves are on the same line.
  prove power_below(mover) <= 2 * (mover / 2)
  is_above_line(rival, mover / 2, power_below(mover))
  is_above_line(rival, mover - mover / 2, power_below(mover))
}

proof fn gambling_meets_formula(mover: Int, rival: Int) {
  require rival >= 2, mover > 2 * power_below(rival)
  claim 3 * mover * rival
      - tripled_wins(rival, power_below(rival))
      - tripled_wins(rival, mover - power_below(rival))
    == tripled_wins(mover, rival)

  is_above_line(rival, power_below(rival), power_below(rival))
  follows_lines(rival, mover - power_below(rival))
}
