type Coefficients = List<i16> where it.size <= 4

fn from(coefficients: [i16], below: Int = 1) -> Polynomial<Rational> {
  polynomial.of(coefficients.map(each => Rational.ratio(each, below)))
}

test "the greatest common factor agrees with Euclid's algorithm" (
  a: Coefficients,
  b: Coefficients,
  common: Coefficients,
) {
  left = from(a, 6).mul(from(common))
  right = from(b, 35).mul(from(common))
  if not left.is_zero() { expect greatest(left, right) == left.gcd(right) }
}

// With coefficients this small the first base is small too, and values often share a number.
test "the greatest common factor agrees with Euclid's on every pair of small quadratics" {
  quadratics =
    List.filled_by(7 * 7 * 3, n => { from([i16(n % 7 - 3), i16(n / 7 % 7 - 3), i16(n / 49 + 1)]) })

  for left in quadratics {
    for right in quadratics { expect greatest(left, right) == left.gcd(right) }
  }
}
