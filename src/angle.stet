// Splits an angle into a multiple of pi/12, whose sine and cosine are Numbers, and what's left.
import big { Integer }
import ./field { Field }
import ./number { Number }
import ./polynomial
import ./rational { Rational }

// The angle is `rest` plus an angle that has this cosine and sine.
pub data Split { rest: Number, cos: Number, sin: Number }

// Angles that differ by a multiple of pi/12 get the same `rest`, so that like terms can be
// collected.
pub fn split(angle: Number) -> Split {
  multiple = multiple_of_pi(angle)
  known = multiple.sub(simplest_remainder(multiple))
  division = known.times(12).floor().div_rem_floor(Integer.from_int(24)) else panic("24 isn't zero")
  twelfths = division.remainder.to_int() else panic("a remainder is below 24")
  Split {
    rest: angle.sub(Number.pi().mul(Number.of(known))),
    cos: cos_of_twelfths(twelfths),
    sin: cos_of_twelfths(twelfths - 6),
  }
}

// Of an angle and its negative, says which one to turn round. It ignores multiples of pi/12.
pub fn is_reversed(angle: Number) -> Bool {
  multiple = multiple_of_pi(angle)
  other = angle.sub(Number.pi().mul(Number.of(multiple)))
  if other.is_zero() { simplest_remainder(multiple).sign() < 0 } else { other.sign() < 0 }
}

// Returns the tangent of pi/8 for that angle, and otherwise none. It's the only `rest` apart from
// zero that is also the `rest` of its negative, so its sine and cosine are like terms.
pub fn exact_tangent(rest: Number) -> Number? {
  if multiple_of_pi(rest) != Rational.ratio(1, 8) or rest.times(8) != Number.pi() { return none }

  root(2).sub(Number.whole(1))
}

// Returns r for an angle such as 1 + r pi.
pub fn multiple_of_pi(angle: Number) -> Rational {
  plain = angle.top().first_where(surd => surd.is_plain()) else return Rational.whole(0)
  plain.multiplier.div_rem(angle.bottom()).0.coefficient(1)
}

// Of the fractions within 1/4 of zero that differ from this one by twelfths, returns the simplest.
fn simplest_remainder(multiple: Rational) -> Rational {
  least = multiple.sub(Rational(multiple.times(12).floor(), Integer.from_int(12)))
  if least.is_zero() { return least }

  var best = copy least

  // A tie keeps the earlier one, so 1/8 is chosen over -1/8.
  for twelfths in [-1, 1, -2, 2, -3] {
    candidate = least.add(Rational.ratio(twelfths, 12))
    order = candidate.denominator.compare(best.denominator)
    if order < 0 or (order == 0 and candidate.abs().is_less_than(best.abs())) { best = candidate }
  }

  best
}

fn cos_of_twelfths(twelfths: Int) -> Number {
  match twelfths.abs() {
    0 => Number.whole(1)
    1 => root(6).add(root(2)).mul(Number.ratio(1, 4))
    2 => root(3).mul(Number.ratio(1, 2))
    3 => root(2).mul(Number.ratio(1, 2))
    4 => Number.ratio(1, 2)
    5 => root(6).sub(root(2)).mul(Number.ratio(1, 4))
    6 => Number.whole(0)
    else => cos_of_twelfths(twelfths.abs() - 12).neg()
  }
}

fn root(n: Int) -> Number { number.of_surd(polynomial.one(), Integer.from_int(n)) }
