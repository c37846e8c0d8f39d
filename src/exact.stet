// Exact fractions, for speeds, heights and work.
//
// Every tooth count divides 240, and a route through the gears takes at most one step for each of
// the 49 pegs. So every speed is a whole number of grains, where a grain is 1/240^49, and so is
// every sum of speeds. With one denominator, the game's rules are all about whole numbers.
import big { Integer, Nat }

const grains_per_whole: Nat = Nat.from_u64(240).pow(49)

pub type Fraction { grains: Integer }

// The number of grains, for use in claims.
pub spec fn Fraction.value(self) -> Int { @grains.value() }

// The number of grains in 1.
pub spec fn unit() -> Int { grains_per_whole.value() }

pub fn whole(n: Int) -> Fraction {
  claim result.value() == n * unit()

  Fraction { grains: grains_per_whole.to_integer().mul_int(n) }
}

pub fn Fraction.plus(self, other: Fraction) -> Fraction {
  claim result.value() == @value() + other.value()

  Fraction { grains: @grains.add(other.grains) }
}

pub fn Fraction.times(self, n: Int) -> Fraction {
  claim result.value() == @value() * n

  Fraction { grains: @grains.mul_int(n) }
}

// This never rounds, so the answer has to be a whole number of grains.
pub fn Fraction.divided_by(self, n: Int) -> Fraction {
  proved require n != 0 and @value() % n == 0
  claim never panics except ["deep recursion"]
  claim result.value() * n == @value()

  division = @grains.div_rem_truncated(Integer.from_int(n)) else panic("divided by zero")
  if not division.remainder.is_zero() { panic("a grain is too coarse for these gears") }
  Fraction { grains: division.quotient }
}

pub fn Fraction.is_less_than(self, other: Fraction) -> Bool {
  claim result == (@value() < other.value())

  @grains.compare(other.grains) < 0
}

pub fn Fraction.equals(self, other: Fraction) -> Bool {
  claim result == (@value() == other.value())

  @grains.compare(other.grains) == 0
}

pub fn Fraction.is_negative(self) -> Bool {
  claim result == (@value() < 0)

  @is_less_than(whole(0))
}

// This is for a bot's guesses. The rules never use it.
pub fn Fraction.roughly(self) -> F64 {
  @grains.divide_to_float(whole(1).grains) else panic("a height or a speed fits in a float")
}

// Writes the fraction in lowest terms, as in "3" or "-16/3".
pub fn Fraction.text(self) -> Text {
  common = @grains.magnitude.gcd(grains_per_whole)
  numerator = @divided_by_factor(common)
  denominator = whole(1).divided_by_factor(common)
  if denominator == Integer.from_int(1) { "{numerator}" } else { "{numerator}/{denominator}" }
}

fn Fraction.divided_by_factor(self, factor: Nat) -> Integer {
  (@grains.div_rem_truncated(factor.to_integer()) else panic("a factor isn't zero")).quotient
}

// Writes the whole part separately, as in "5 1/3", which is easier to compare.
pub fn Fraction.mixed_text(self) -> Text {
  division = @grains.div_rem_truncated(whole(1).grains) else panic("1 isn't zero")
  if division.quotient.is_zero() or division.remainder.is_zero() { return @text() }
  "{division.quotient} {Fraction { grains: division.remainder.abs() }.text()}"
}
