// Polynomials in one variable, with exact coefficients.
import ./field { Field }

// The coefficients begin with the constant one, and the last isn't zero.
pub type Polynomial<T: Field> { pub readonly coefficients: List<T> }

pub fn of<T: Field>(take coefficients: List<T>) -> Polynomial<T> {
  var trimmed = take coefficients
  while trimmed.last() is some(top) and top.is_zero() { _ = trimmed.pop() }
  Polynomial { coefficients: trimmed }
}

pub fn zero<T: Field>() -> Polynomial<T> { Polynomial { coefficients: [] } }

pub fn one<T: Field>() -> Polynomial<T> { constant(T.whole(1)) }

pub fn constant<T: Field>(value: T) -> Polynomial<T> { monomial(value, 0) }

pub fn monomial<T: Field>(coefficient: T, power: Size) -> Polynomial<T> {
  var coefficients = List.filled(power, T.whole(0))
  coefficients.push(coefficient)
  of(coefficients)
}

pub fn Polynomial.is_zero(self) -> Bool { @coefficients.is_empty() }

// The degree of zero is -1.
pub fn Polynomial.degree(self) -> Int { @coefficients.size - 1 }

// Every power above the degree has the coefficient zero.
pub fn Polynomial.coefficient(self, power: Size) -> T {
  if power < @coefficients.size { @coefficients[power] } else { T.whole(0) }
}

pub fn Polynomial.leading(self) -> T {
  @coefficients.last() else panic("zero has no leading coefficient")
}

pub fn Polynomial.add(self, other: Polynomial<T>) -> Polynomial<T> {
  size = max(@coefficients.size, other.coefficients.size)
  of(List.filled_by(size, power => @coefficient(power).add(other.coefficient(power))))
}

pub fn Polynomial.neg(self) -> Polynomial<T> { of(@coefficients.map(each => each.neg())) }

pub fn Polynomial.sub(self, other: Polynomial<T>) -> Polynomial<T> { @add(other.neg()) }

pub fn Polynomial.scale(self, factor: T) -> Polynomial<T> {
  of(@coefficients.map(each => each.mul(factor)))
}

pub fn Polynomial.mul(self, other: Polynomial<T>) -> Polynomial<T> {
  var product = List.filled(@coefficients.size + other.coefficients.size, T.whole(0))
  for i, left in @coefficients {
    if left.is_zero() { continue }
    for j, right in other.coefficients { product[i + j] = product[i + j].add(left.mul(right)) }
  }

  of(product)
}

pub fn Polynomial.pow(self, exponent: Size) -> Polynomial<T> {
  var product = one<T>()
  for _ in 0..exponent { product = product.mul(self) }
  product
}

// Returns the quotient and the remainder.
pub fn Polynomial.div_rem(self, divisor: Polynomial<T>) -> (Polynomial<T>, Polynomial<T>) {
  require not divisor.is_zero()

  if @degree() < divisor.degree() { return (zero<T>(), copy self) }

  reciprocal = divisor.leading().inverse()
  var remainder = copy @coefficients
  var quotient = List.filled(@degree() - divisor.degree() + 1, T.whole(0))
  for power in reverse 0..quotient.size {
    quotient[power] = remainder[power + divisor.degree()].mul(reciprocal)
    for offset, coefficient in divisor.coefficients {
      remainder[power + offset] = remainder[power + offset].sub(quotient[power].mul(coefficient))
    }
  }

  (of(quotient), of(remainder))
}

pub fn Polynomial.rem(self, divisor: Polynomial<T>) -> Polynomial<T> { @div_rem(divisor).1 }

// Returns none if there would be a remainder.
pub fn Polynomial.checked_div(self, divisor: Polynomial<T>) -> Polynomial<T>? {
  (quotient, remainder) = @div_rem(divisor)
  if remainder.is_zero() { quotient } else { none }
}

// Divides by a polynomial that is known to be a factor.
pub fn Polynomial.without(self, factor: Polynomial<T>) -> Polynomial<T> {
  @checked_div(factor) else panic("the divisor isn't a factor")
}

// Scales the polynomial so that its leading coefficient is 1.
pub fn Polynomial.monic(self) -> Polynomial<T> { @scale(@leading().inverse()) }

// Returns the monic greatest common divisor. This polynomial mustn't be zero.
pub fn Polynomial.gcd(self, other: Polynomial<T>) -> Polynomial<T> {
  var divisor = @monic(), remainder = other.rem(divisor)
  while not remainder.is_zero() {
    previous = replace(edit divisor, remainder.monic())
    remainder = previous.rem(divisor)
  }

  divisor
}

pub fn Polynomial.derivative(self) -> Polynomial<T> {
  if @is_zero() { return self }

  of(List.filled_by(@degree(), power => @coefficients[power + 1].times(power + 1)))
}

// Returns the monic polynomial whose square this is, if there is one.
pub fn Polynomial.monic_sqrt(self) -> Polynomial<T>? {
  require not @is_zero()

  half = @degree() / 2
  var root = monomial(T.whole(1), half)
  for power in reverse 0..half {
    missing = @sub(root.mul(root)).coefficient(half + power)
    root = root.add(monomial(missing.div(T.whole(2)), power))
  }

  if root.mul(root) == self { root } else { none }
}
