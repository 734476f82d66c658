// Exact chances, and how they're written.

// A fraction in its lowest terms.
pub type Chance { pub readonly numerator: Size, pub readonly denominator: Size }
  where denominator > 0, numerator <= denominator

pub fn Chance.of(count: Size, total: Size) -> Chance {
  require total > 0, count <= total
  claim result.numerator * total == count * result.denominator

  common = count.gcd(total)
  Chance { numerator: count / common, denominator: total / common }
}

Chance is Shown {
  fn text(self) -> Text {
    if @denominator == 1 { "{@numerator}" } else { "{@numerator}/{@denominator}" }
  }
}

pub fn Chance.is_above(self, other: Chance) -> Bool {
  i128(@numerator) * other.denominator > i128(other.numerator) * @denominator
}

// Returns the chance that it doesn't happen.
pub fn Chance.opposite(self) -> Chance { Chance.of(@denominator - @numerator, @denominator) }

// Writes the fraction with a rounded percentage beside it, as in "2/3 (67%)".
pub fn Chance.with_percent(self) -> Text {
  rounded = (200 * @numerator + @denominator) / (2 * @denominator)
  "{self} ({percent_text(rounded, is_certain: @denominator == 1)})"
}

// Only a certainty is written as 0% or 100%.
pub fn percent_text(rounded: Int, is_certain: Bool) -> Text {
  if not is_certain and rounded == 0 { return "<1%" }
  if not is_certain and rounded == 100 { return ">99%" }
  "{rounded}%"
}
