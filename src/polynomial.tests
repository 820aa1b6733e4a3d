import ./rational { Rational }

type Coefficients = List<i8> where it.size <= 6

fn from(coefficients: [i8]) -> Polynomial<Rational> {
  of(coefficients.map(each => Rational.whole(each)))
}

expect from([1, 1]).pow(3) == from([1, 3, 3, 1])
expect from([5, 0, 0]).degree() == 0
expect from([7, 1, 1, 1]).derivative() == from([1, 2, 3])
expect from([-2, 0, 2]).gcd(from([3, 6, 3])) == from([1, 1])
expect from([1, 0, 1]).checked_div(from([1, 1])) is none
expect from([1, 0, 1]).monic_sqrt() is none
expect from([0, 1]).monic_sqrt() is none

test "division undoes multiplication" (a: Coefficients, b: Coefficients) {
  divisor = from(b)
  if divisor.is_zero() { return }

  (quotient, remainder) = from(a).div_rem(divisor)
  expect quotient.mul(divisor).add(remainder) == from(a)
  expect remainder.degree() < divisor.degree()
  expect from(a).mul(divisor).without(divisor) == from(a)
}

test "a square has a root" (a: Coefficients) {
  if from(a).is_zero() { return }

  root = from(a).monic()
  expect root.pow(2).monic_sqrt() == root
}
