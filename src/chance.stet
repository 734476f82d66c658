// Exact chances, and how they're written.

// A fraction in its lowest terms.
pub type Chance { pub readonly numerator: Size, pub readonly denominator: Size }
  where denominator > 0, numerator <= denominator

pub fn Chance.of(count: Size, total: Size) -> Chance {
  require total > 0, count <= total
  claim result.numerator * total == count * result.denominator

  common = count.gcd(total)
  Chance { numerator: count / common, denominator: total / common }
}

Chance is Shown {
  fn text(self) -> Text {
    if @denominator == 1 { "{@numerator}" } else { "{@numerator}/{@denominator}" }
  }
}

pub fn Chance.is_above(self, other: Chance) -> Bool {
  i128(@numerator) * other.denominator > i128(other.numerator) * @denominator
}

// Returns the chance that it doesn't happen.
pub fn Chance.opposite(self) -> Chance { Chance.of(@denominator - @numerator, @denominator) }

// Writes the fraction with a rounded percentage beside it, as in "2/3 (67%)". Only a certainty is
// written as 0% or 100%.
pub fn Chance.with_percent(self) -> Text {
  percent = (200 * @numerator + @denominator) / (2 * @denominator)
  if @denominator > 1 and percent == 0 { return "{self} (<1%)" }
  if @denominator > 1 and percent == 100 { return "{self} (>99%)" }
  "{self} ({percent}%)"
}
