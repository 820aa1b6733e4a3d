// Writes polynomials and fractions in s.
import ./field { Field }
import ./notation { Summand, plus }
import ./number { Number }
import ./ratio { Ratio }
import ./roots { Exponent, Factor, Factorization, InS }
import ./signal { Shape }

// Returns the terms from the highest power down.
pub fn terms(value: InS) -> List<Summand> {
  var summands = List<Summand>()
  for power in reverse 0..value.coefficients.size {
    summands.append(notation.multiple(value.coefficients[power], notation.power("s", power)))
  }

  summands
}

pub fn of_polynomial(value: InS) -> Text { notation.sum(terms(value)) }

// Only a bare power of s can follow a slash without brackets.
pub fn as_divisor(value: InS) -> Text {
  is_bare = terms(value).size == 1 and value.leading().is_one()
  if is_bare { of_polynomial(value) } else { "({of_polynomial(value)})" }
}

// Returns s, or something like (s + 1).
pub fn shifted_s(root: Exponent) -> Text { notation.grouped(terms(root.shifted_s())) }

// A quadratic is written with its square completed, as in ((s + 1)^2 + 4)^2.
pub fn of_factor(factor: Factor) -> List<Text> {
  root = factor.root
  if root.is_real() { return notation.power(shifted_s(root), factor.multiplicity) }

  square = [plus("{shifted_s(root)}^2")].list() + notation.number_terms(root.frequency.pow(2))
  notation.power(notation.grouped(square), factor.multiplicity)
}

// A bare power of s comes first.
pub fn factors(product: Factorization) -> List<Text> {
  var written = product.factors.flat_map(factor => of_factor(factor))
  written.sort_by(factor => not factor.starts_with("s"))
  if product.unsplit.degree() > 0 { written.push(notation.grouped(terms(product.unsplit))) }
  written
}

// A factor that stands alone needs no brackets.
pub fn of_product(leading: Number, product: Factorization) -> Text {
  written = factors(product)
  if leading.is_one() and written is [only] and only.ends_with(")") {
    return only[1..only.size - 1]
  }

  notation.sum(notation.multiple(leading, written))
}

// Writes the factors in `before` times the ratio, as one fraction.
pub fn of_ratio(value: Ratio, before: [Text] = []) -> List<Summand> {
  if value.numerator.is_zero() { return [] }

  below = factors(value.denominator)
  leading = value.numerator.leading()
  if value.numerator.coefficients.count(each => not each.is_zero()) == 1 {
    return notation.quotient(leading, before + notation.power("s", value.numerator.degree()), below)
  }

  // This turns (-s/2 - 1)/D into -(s + 2)/(2D).
  scale = notation.common_denominator(value.numerator.coefficients).times(leading.sign())
  above = notation.grouped(terms(value.numerator.scale(scale)))
  notation.quotient(scale.inverse(), before + [above], below)
}

// Returns factors such as cos(1) e^(-2s).
pub fn delay_factors(weight: Shape, delay: Number) -> List<Text> {
  var written = notation.shape_factors(weight)
  if not delay.is_zero() {
    written.push(notation.exponential(notation.quotient(delay.neg(), ["s"])))
  }

  written
}

// `unit` is the letter for the square root of -1.
pub fn of_exponent(value: Exponent, unit: Str) -> Text {
  if value.is_real() { return notation.of_number(value.rate) }

  imaginary = notation.sum(notation.multiple(value.frequency, [unit]))
  if value.rate.is_zero() {
    "±{imaginary}"
  } else {
    "{notation.of_number(value.rate)} ± {imaginary}"
  }
}
