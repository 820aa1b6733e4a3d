// Finds the square roots that can be written as a Number.
import big { Integer }
import ./field { Field }
import ./number { Number }
import ./rational { Rational }

// Larger square factors may stay under the root sign, which is untidy but just as exact.
const small_primes = product_of_primes(2_000)

// Returns the root that isn't negative. Returns none for a negative number, and for a root such as
// sqrt(pi) or sqrt(1 + sqrt(2)) that has no form as a Number.
pub fn of(x: Number) -> Number? {
  if x.is_zero() { return x }
  if x.sign() < 0 { return none }

  root = try if x.has_square_roots() { denested(x) } else { of_plain(x) }
  if root.mul(root) == x { root.abs() } else { none }
}

// For polynomials p and q in pi, sqrt(p/q) = sqrt(p q)/q.
fn of_plain(x: Number) -> Number? {
  product = x.top()[0].multiplier.mul(x.bottom())
  scale = product.leading()
  if scale.sign() < 0 { return none }

  (outside, inside) = take_out_squares(scale.numerator.mul(scale.denominator))
  multiplier = (try product.monic().monic_sqrt()).scale(Rational(outside, scale.denominator))
  number.of_surd(multiplier, inside).div(number.of_polynomial(x.bottom()))
}

// With r = sqrt(a^2 - b^2), sqrt(a ± b) = sqrt((a + r)/2) ± sqrt((a - r)/2). That only helps if r
// has no square root in it.
fn denested(x: Number) -> Number? {
  [plain, _] = x.top() else return none
  if not plain.is_plain() { return none }

  a = number.of_polynomial(plain.multiplier).div(number.of_polynomial(x.bottom()))
  b = x.sub(a)
  r = try of(a.mul(a).sub(b.mul(b)))
  if r.has_square_roots() { return none }

  larger = try of(a.add(r).mul(Number.ratio(1, 2)))
  smaller = try of(a.sub(r).mul(Number.ratio(1, 2)))
  larger.add(smaller.times(b.sign()))
}

// Returns (outside, inside) such that n = outside^2 * inside. Nothing more comes out of `inside` a
// second time, so a root that's printed reads back as it was.
pub fn take_out_squares(n: Integer) -> (Integer, Integer) {
  require n.sign() > 0

  var outside = Integer.from_int(1), inside = Integer.from_int(1), rest = copy n

  // Each round moves one of every small prime that's left to `inside`, where it may make a pair.
  var moved = rational.gcd(small_primes, rest)
  while moved.to_int() != 1 {
    paired = rational.gcd(inside, moved)
    outside = outside.mul(paired)
    inside = rational.exact_quotient(inside.mul(moved), paired.mul(paired))
    rest = rational.exact_quotient(rest, moved)
    moved = rational.gcd(rest, moved)
  }

  if number.whole_sqrt(rest) is some(root) { return (outside.mul(root), inside) }

  (outside, inside.mul(rest))
}

fn product_of_primes(limit: Int) -> Integer {
  var product = Integer.from_int(1)
  for n in 2..=limit {
    if rational.is_prime(n) { product = product.mul_int(n) }
  }

  product
}
