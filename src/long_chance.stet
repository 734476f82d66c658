// Exact chances whose fractions may be too long for a machine word.
import big { Nat }
import ./chance { percent_text }

// A fraction in its lowest terms.
pub type LongChance { numerator: Nat, denominator: Nat }
  where not denominator.is_zero(), numerator.compare(denominator) <= 0

pub fn LongChance.of(count: Nat, total: Nat) -> LongChance {
  common = count.gcd(total)
  LongChance { numerator: quotient(count, common), denominator: quotient(total, common) }
}

pub fn LongChance.zero() -> LongChance { LongChance.of(Nat.zero(), Nat.from_u64(1)) }

LongChance is Shown {
  fn text(self) -> Text {
    if @is_certain() { "{@numerator}" } else { "{@numerator}/{@denominator}" }
  }
}

pub fn LongChance.is_above(self, other: LongChance) -> Bool {
  @numerator.mul(other.denominator).compare(other.numerator.mul(@denominator)) > 0
}

pub fn LongChance.percent(self) -> Text {
  doubled = @numerator.mul(Nat.from_u64(200)).add(@denominator)
  rounded = quotient(doubled, @denominator.shl(1)).to_u64() else panic("it's at most 100")
  percent_text(Int(rounded), @is_certain())
}

pub fn LongChance.with_percent(self) -> Text { "{self} ({@percent()})" }

fn LongChance.is_certain(self) -> Bool { @denominator.to_u64() == 1 }

fn quotient(dividend: Nat, divisor: Nat) -> Nat {
  division = dividend.div_rem(divisor) else panic("a chance is out of more than nothing")
  division.quotient
}
