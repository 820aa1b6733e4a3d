// Splits a polynomial in s into real linear and quadratic factors, as far as that can be done
// exactly.
import ./field { Field }
import ./number { Number }
import ./polynomial { Polynomial }
import ./small_factors
import ./square_root

pub type InS = Polynomial<Number>

// Stands for rate ± frequency * i, so a pair of complex roots counts as one. The frequency is never
// negative.
pub data Exponent { rate: Number, frequency: Number = Number.whole(0) }

pub data Factor { root: Exponent, multiplicity: Size }

// The polynomial is its leading coefficient, times the factors, times `unsplit`. That's 1 if every
// root was found.
pub data Factorization { factors: List<Factor>, unsplit: InS }

pub fn Exponent.is_real(self) -> Bool { @frequency.is_zero() }

// Returns s - rate.
pub fn Exponent.shifted_s(self) -> InS { polynomial.of([@rate.neg(), Number.whole(1)]) }

// Returns s - rate, or (s - rate)^2 + frequency^2.
pub fn Exponent.factor(self) -> InS {
  if @is_real() { return @shifted_s() }

  @shifted_s().pow(2).add(polynomial.constant(@frequency.pow(2)))
}

// Returns how many times this is a root of the polynomial, which mustn't be zero.
pub fn Exponent.multiplicity_in(self, whole: InS) -> Size {
  require not whole.is_zero()

  var count: Size = 0, rest = copy whole
  while rest.checked_div(@factor()) is some(quotient) {
    rest = quotient
    count += 1
  }

  count
}

// Real roots come first, from the largest down, and then the pairs from the slowest up.
pub fn Exponent.is_before(self, other: Exponent) -> Bool {
  if @frequency != other.frequency { return @frequency.compare(other.frequency) < 0 }

  @rate.compare(other.rate) > 0
}

pub fn product(factors: [Factor]) -> InS {
  var total = polynomial.one<Number>()
  for each in factors { total = total.mul(each.root.factor().pow(each.multiplicity)) }
  total
}

pub fn factorize(whole: InS) -> Factorization {
  monic = whole.monic()
  var found = find_roots(monic.without(monic.gcd(monic.derivative())))
  found.sort_with((a, b) => a.is_before(b))
  factors = found.map(root => Factor { root, multiplicity: root.multiplicity_in(monic) })
  Factorization { factors, unsplit: monic.without(product(factors)) }
}

// The polynomial is monic and has no repeated root, here and below.
fn find_roots(whole: InS) -> List<Exponent> {
  fractions = whole.coefficients.filter_map(each => each.to_rational())
  if whole.degree() <= 2 or fractions.size < whole.coefficients.size {
    return symmetric_roots(whole)
  }

  small_factors.split(polynomial.of(fractions)).flat_map(factor => {
    symmetric_roots(polynomial.of(factor.coefficients.map(each => Number.of(each))))
  })
}

// Completes the square: if the roots are symmetric about their mean, this is a polynomial in
// (s - mean)^2, of half the degree. That's so of every quadratic, and of quartics such as s^4 + 1.
fn symmetric_roots(whole: InS) -> List<Exponent> {
  if whole.degree() < 1 { return [] }

  mean = whole.coefficient(whole.degree() - 1).div(Number.whole(-whole.degree()))
  for root in [Exponent { rate: mean }, Exponent { rate: Number.whole(0) }] {
    if whole.checked_div(root.factor()) is some(rest) { return [root].list() + find_roots(rest) }
  }

  square = Exponent { rate: mean }.shifted_s().pow(2)
  var halved = List<Number>(), rest = copy whole
  while not rest.is_zero() {
    (quotient, remainder) = rest.div_rem(square)
    if remainder.degree() > 0 { return [] }
    halved.push(remainder.coefficient(0))
    rest = quotient
  }

  find_roots(polynomial.of(halved))
    .filter_map(root => square_roots(root))
    .flat_map(offsets => offsets.map(each => Exponent { ..each, rate: each.rate.add(mean) }))
}

// Uses sqrt(z) = ±(x + yi), where x^2 = (|z| + Re z)/2 and y^2 = (|z| - Re z)/2.
fn square_roots(z: Exponent) -> List<Exponent>? {
  size = if z.is_real() { z.rate.abs() } else { try square_root.of(z.factor().coefficient(0)) }
  rate = try square_root.of(size.add(z.rate).mul(Number.ratio(1, 2)))
  frequency = try square_root.of(size.sub(z.rate).mul(Number.ratio(1, 2)))
  var both: List<Exponent> = [Exponent { rate, frequency }]
  if not rate.is_zero() { both.push(Exponent { rate: rate.neg(), frequency }) }
  both
}
