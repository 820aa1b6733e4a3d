// Finds every linear and quadratic factor of a polynomial over the fractions.
//
// Modulo a prime p of the form 4k + 3, the roots of all such factors are among the p^2 numbers
// a + bi, so they can be found by trying each. Newton's method refines them modulo ever higher
// powers of p, until there are enough digits to read off the factors. Unlike trying the divisors of
// the coefficients, this needs no factorizing of large numbers. Exact division has the last word.
import big { Integer }
import ./field { Field }
import ./polynomial { Polynomial }
import ./rational { Rational }

// The number real + imaginary * i, modulo some power of a prime.
data Residue { real: Integer, imaginary: Integer }

// A root, and the reciprocal of the polynomial's slope there.
data Estimate { root: Residue, reciprocal: Residue }

// The polynomial must be monic and have no repeated root. Returns monic factors whose product it
// is. At most one of them has a degree above 2.
pub fn split(whole: Polynomial<Rational>) -> List<Polynomial<Rational>> {
  var scale = Integer.from_int(1)
  for each in whole.coefficients { scale = rational.lcm(scale, each.denominator) }

  // Multiplying by the scale makes whole numbers of any monic factor's coefficients too.
  (roots, modulus) = roots_modulo(whole.scale(Rational.of_integer(scale)))
  var candidates = roots.map(root => [root.neg()].list())
  for at, first in roots {
    for second in roots[..at] {
      candidates.push([first.mul(second, modulus), first.add(second).neg()])
    }
  }

  var factors = List<Polynomial<Rational>>(), rest = copy whole
  for lower in candidates {
    if lower.any(each => not reduced(each.imaginary, modulus).is_zero()) { continue }

    var coefficients = lower.map(each => Rational(reduced(each.real.mul(scale), modulus), scale))
    coefficients.push(Rational.whole(1))
    factor = polynomial.of(coefficients)
    rest = rest.checked_div(factor) else continue
    factors.push(factor)
  }

  if rest.degree() > 0 { factors.push(rest) }
  factors
}

// Takes a polynomial with whole coefficients, and returns its roots and their modulus.
fn roots_modulo(whole: Polynomial<Rational>) -> (List<Residue>, Integer) {
  values = whole.coefficients.map(each => each.numerator)
  slopes = whole.derivative().coefficients.map(each => each.numerator)

  // No root is larger than the sum of the coefficients' sizes over the leading one. So twice the
  // square of that sum covers the scaled sum or product of any two, with either sign.
  var total = Integer.from_int(0)
  for each in values { total = total.add(each.abs()) }
  needed = total.mul(total).mul_int(4)

  var (estimates, modulus) = first_estimates(values, slopes)
  while modulus.compare(needed) <= 0 {
    modulus = modulus.mul(modulus)
    estimates = estimates.map(estimate => estimate.refined(values, slopes, modulus))
  }

  (estimates.map(estimate => estimate.root), modulus)
}

// Only finitely many primes divide the leading coefficient or make two roots the same.
fn first_estimates(values: [Integer], slopes: [Integer]) -> (List<Estimate>, Integer) {
  var prime = 3
  loop {
    modulus = Integer.from_int(prime)
    is_usable = rational.is_prime(prime) and not reduced(values[values.size - 1], modulus).is_zero()
    if is_usable and simple_roots(values, slopes, prime) is some(estimates) {
      return (estimates, modulus)
    }

    prime += 4
  }
}

// Returns none if any root is repeated modulo this prime.
fn simple_roots(values: [Integer], slopes: [Integer], prime: Int) -> List<Estimate>? {
  modulus = Integer.from_int(prime)
  residues = List.filled_by(prime * prime, n => residue(n % prime, n / prime))
  var estimates = List<Estimate>()
  for root in residues {
    if evaluate(values, root, modulus) != residue(0, 0) { continue }

    slope = evaluate(slopes, root, modulus)
    reciprocal = try residues.first_where(each => each.mul(slope, modulus) == residue(1, 0))
    estimates.push(Estimate { root, reciprocal })
  }

  estimates
}

// One step of Newton's method doubles the digits of both the root and the reciprocal.
fn Estimate.refined(self, values: [Integer], slopes: [Integer], modulus: Integer) -> Estimate {
  root = @root.add(evaluate(values, @root, modulus).mul(@reciprocal, modulus).neg())
  nearly_one = evaluate(slopes, root, modulus).mul(@reciprocal, modulus)
  Estimate { root, reciprocal: @reciprocal.mul(residue(2, 0).add(nearly_one.neg()), modulus) }
}

fn evaluate(coefficients: [Integer], x: Residue, modulus: Integer) -> Residue {
  var value = residue(0, 0)
  for _, coefficient in reverse coefficients {
    value = value.mul(x, modulus)
    value.real = reduced(value.real.add(coefficient), modulus)
  }

  value
}

fn Residue.add(self, other: Residue) -> Residue {
  Residue { real: @real.add(other.real), imaginary: @imaginary.add(other.imaginary) }
}

fn Residue.neg(self) -> Residue { Residue { real: @real.neg(), imaginary: @imaginary.neg() } }

fn Residue.mul(self, other: Residue, modulus: Integer) -> Residue {
  Residue {
    real: reduced(@real.mul(other.real).sub(@imaginary.mul(other.imaginary)), modulus),
    imaginary: reduced(@real.mul(other.imaginary).add(@imaginary.mul(other.real)), modulus),
  }
}

fn residue(real: Int, imaginary: Int) -> Residue {
  Residue { real: Integer.from_int(real), imaginary: Integer.from_int(imaginary) }
}

// Returns the remainder that's nearest to zero. The modulus is odd, so there's never a tie.
fn reduced(n: Integer, modulus: Integer) -> Integer {
  half = modulus.shr(1)
  division = n.add(half).div_rem_floor(modulus) else panic("a modulus is never zero")
  division.remainder.sub(half)
}
