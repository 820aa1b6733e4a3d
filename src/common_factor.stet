// Finds the greatest common divisor of two polynomials over the fractions.
//
// Euclid's algorithm, in `Polynomial.gcd`, gives the same answer, but its remainders grow to
// thousands of digits on the polynomials in pi that a Fourier series makes. This takes the divisor
// of two whole numbers instead: the polynomials' values at a large power of 2. Its digits in that
// base are the answer's coefficients (Char, Geddes and Gonnet's GCDHEU).
import big { Integer }
import ./polynomial { Polynomial }
import ./rational { Rational }

// Returns a monic polynomial. The first one mustn't be zero.
pub fn greatest(a: Polynomial<Rational>, b: Polynomial<Rational>) -> Polynomial<Rational> {
  if b.is_zero() { return a.monic() }
  if a.degree() == 0 or b.degree() == 0 { return polynomial.one() }

  left = whole_coefficients(a)
  right = whole_coefficients(b)

  // Every root is now below half the base, so any factor's value is above that. It's too large to
  // hide in the digits, and so a candidate that divides both can't have missed one.
  var bits: Size = 2
  for each in left + right { bits = max(bits, each.magnitude.bit_length() + 2) }

  // The values may share a number by chance. That's bounded, so a larger base gets past it.
  loop {
    candidate = digits(rational.gcd(value_at(left, bits), value_at(right, bits)), bits).monic()
    if a.rem(candidate).is_zero() and b.rem(candidate).is_zero() { return candidate }

    bits *= 2
  }
}

// Scales a polynomial so that it has no fraction in it.
fn whole_coefficients(value: Polynomial<Rational>) -> List<Integer> {
  var scale = Integer.from_int(1)
  for each in value.coefficients { scale = rational.lcm(scale, each.denominator) }
  value.coefficients.map(
    each => each.numerator.mul(rational.exact_quotient(scale, each.denominator))
  )
}

// Returns the polynomial's value at 2^bits.
fn value_at(coefficients: [Integer], bits: Size) -> Integer {
  var value = Integer.from_int(0)
  for _, coefficient in reverse coefficients { value = value.shl(bits).add(coefficient) }
  value
}

// Undoes `value_at`, with digits of either sign that are within half the base of zero.
fn digits(value: Integer, bits: Size) -> Polynomial<Rational> {
  half = Integer.from_int(1).shl(bits).shr(1)
  var found = List<Rational>(), rest = copy value
  while not rest.is_zero() {
    higher = rest.add(half).shr(bits)
    found.push(Rational.of_integer(rest.sub(higher.shl(bits))))
    rest = higher
  }

  polynomial.of(found)
}
