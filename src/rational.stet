// Fractions of any size.
import big { Integer }
import ./field { Field }

// A fraction in its lowest terms, with a positive denominator, so `==` compares values.
pub type Rational { pub readonly numerator: Integer, pub readonly denominator: Integer }
  claim @denominator.value() > 0

// Says that this fraction is exactly top/bottom.
spec fn Rational.is_ratio(self, top: Int, bottom: Int) -> Bool {
  @numerator.value() * bottom == top * @denominator.value()
}

// Returns the greatest common divisor, which is never negative.
pub fn gcd(a: Integer, b: Integer) -> Integer { a.magnitude.gcd(b.magnitude).to_integer() }

pub fn lcm(a: Integer, b: Integer) -> Integer { exact_quotient(a, gcd(a, b)).mul(b).abs() }

pub fn is_prime(n: Int) -> Bool {
  require n >= 2

  for divisor in 2..=n.isqrt() {
    if n % divisor == 0 { return false }
  }

  true
}

// Divides by a number that is known to be a factor.
pub fn exact_quotient(n: Integer, factor: Integer) -> Integer {
  claim factor.value() != 0 and result.value() * factor.value() == n.value()

  division = n.div_rem_truncated(factor) else panic("division by zero")
  if not division.remainder.is_zero() { panic("the divisor isn't a factor") }
  division.quotient
}

pub fn Rational.new(numerator: Integer, denominator: Integer) -> Rational {
  require not denominator.is_zero()
  claim result.is_ratio(numerator.value(), denominator.value())

  common = gcd(numerator, denominator)
  divisor = if denominator.negative { common.neg() } else { common }
  Rational {
    numerator: exact_quotient(numerator, divisor),
    denominator: exact_quotient(denominator, divisor),
  }
}

pub fn Rational.of_integer(take n: Integer) -> Rational {
  claim result.is_ratio((old n).value(), 1)

  Rational { numerator: n, denominator: Integer.from_int(1) }
}

pub fn Rational.ratio(numerator: Int, denominator: Int) -> Rational {
  claim denominator != 0 and result.is_ratio(numerator, denominator)

  Rational(Integer.from_int(numerator), Integer.from_int(denominator))
}

pub Rational is Field {
  fn whole(n: Int) -> Rational {
    claim result.is_ratio(n, 1)

    Rational.of_integer(Integer.from_int(n))
  }

  fn is_zero(self) -> Bool {
    claim result == @is_ratio(0, 1)

    @numerator.is_zero()
  }

  fn add(self, other: Rational) -> Rational {
    claim result.is_ratio(
      @numerator.value() * other.denominator.value()
        + other.numerator.value() * @denominator.value(),
      @denominator.value() * other.denominator.value(),
    )

    Rational(
      @numerator.mul(other.denominator).add(other.numerator.mul(@denominator)),
      @denominator.mul(other.denominator),
    )
  }

  fn neg(self) -> Rational {
    claim result.is_ratio(-@numerator.value(), @denominator.value())

    Rational { numerator: @numerator.neg(), denominator: @denominator }
  }

  fn mul(self, other: Rational) -> Rational {
    claim result.is_ratio(
      @numerator.value() * other.numerator.value(),
      @denominator.value() * other.denominator.value(),
    )

    Rational(@numerator.mul(other.numerator), @denominator.mul(other.denominator))
  }

  fn inverse(self) -> Rational {
    claim @numerator.value() != 0 and result.is_ratio(@denominator.value(), @numerator.value())

    Rational(@denominator, @numerator)
  }
}

// Subtracting and dividing are written once for every Field, so their claims for fractions are
// here.
pub proof fn subtracting_is_exact(a: Rational, b: Rational) {
  claim if a.sub(b) returns difference {
    difference.is_ratio(
      a.numerator.value() * b.denominator.value() - b.numerator.value() * a.denominator.value(),
      a.denominator.value() * b.denominator.value(),
    )
  }
}

pub proof fn dividing_is_exact(a: Rational, b: Rational) {
  claim if a.div(b) returns quotient {
    quotient.is_ratio(
      a.numerator.value() * b.denominator.value(),
      a.denominator.value() * b.numerator.value(),
    )
  }
}

pub fn Rational.sign(self) -> Int {
  claim result == if @numerator.value() < 0 { -1 } else if @numerator.value() > 0 { 1 } else { 0 }

  @numerator.sign()
}

pub fn Rational.abs(self) -> Rational {
  claim result.is_ratio(max(@numerator.value(), -@numerator.value()), @denominator.value())

  if @sign() < 0 { @neg() } else { self }
}

pub fn Rational.is_less_than(self, other: Rational) -> Bool {
  claim result
    == (@numerator.value() * other.denominator.value()
      < other.numerator.value() * @denominator.value())

  @sub(other).sign() < 0
}

pub fn Rational.floor(self) -> Integer {
  claim 0 <= @numerator.value() - result.value() * @denominator.value() < @denominator.value()

  division = @numerator.div_rem_floor(@denominator) else panic("a denominator is never zero")
  division.quotient
}

// Returns none unless this is a whole number that fits in an Int.
pub fn Rational.to_int(self) -> Int? {
  claim if result is some(n) { @is_ratio(n, 1) }

  if @denominator.to_int() == 1 { @numerator.to_int() } else { none }
}
