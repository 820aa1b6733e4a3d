// Fractions that lie on either side of an irrational number. They only ever decide a sign, and
// never appear in an answer.
import big { Integer }
import ./rational { Rational }

pub data Bounds { low: Rational, high: Rational }

pub fn exactly(value: Rational) -> Bounds { Bounds { low: value, high: value } }

pub fn Bounds.add(self, other: Bounds) -> Bounds {
  Bounds { low: @low.add(other.low), high: @high.add(other.high) }
}

// Multiplies by a number that is known to be positive. This one may have either sign.
pub fn Bounds.mul_positive(self, factor: Bounds) -> Bounds {
  Bounds {
    low: @low.mul(if @low.sign() < 0 { factor.high } else { factor.low }),
    high: @high.mul(if @high.sign() < 0 { factor.low } else { factor.high }),
  }
}

// Returns none while the bounds are too loose to tell.
pub fn Bounds.sign(self) -> Int? {
  if @low.sign() == @high.sign() { @low.sign() } else { none }
}

// Returns bounds on the square root of n that are 2^-bits apart.
pub fn sqrt(n: Integer, bits: Size) -> Bounds {
  below = n.magnitude.shl(2 * bits).sqrt().to_integer()
  in_units(below, below.add_int(1), bits)
}

// Uses Machin's formula, pi = 16 arctan(1/5) - 4 arctan(1/239).
pub fn pi(bits: Size) -> Bounds {
  arctan_of_reciprocal(5, bits)
    .mul_positive(exactly(Rational.whole(16)))
    .add(exactly(Rational.whole(-4)).mul_positive(arctan_of_reciprocal(239, bits)))
}

// Sums 1/n - 1/(3 n^3) + 1/(5 n^5) - ... in units of 2^-bits. Each term is rounded by less than a
// unit, and the terms that are left out come to less than one more.
fn arctan_of_reciprocal(n: Int, bits: Size) -> Bounds {
  var power = floor_div(Integer.from_int(1).shl(bits), n), sum = Integer.from_int(0), count = 0
  while not power.is_zero() {
    term = floor_div(power, 2 * count + 1)
    sum = if count % 2 == 0 { sum.add(term) } else { sum.sub(term) }
    power = floor_div(power, n * n)
    count += 1
  }

  in_units(sum.sub_int(count + 1), sum.add_int(count + 1), bits)
}

fn floor_div(n: Integer, divisor: Int) -> Integer {
  division = n.div_rem_floor(Integer.from_int(divisor)) else panic("division by zero")
  division.quotient
}

fn in_units(low: Integer, high: Integer, bits: Size) -> Bounds {
  units = Integer.from_int(1).shl(bits)
  Bounds { low: Rational(low, units), high: Rational(high, units) }
}
