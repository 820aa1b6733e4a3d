type Denominator = Int where 1 <= it <= 1000

data Fraction { top: i32, bottom: Denominator }

// Stands for s + constant, or for s^2 + middle * s + constant.
data Sample { constant: Fraction, middle: Fraction? }

type Samples = List<Sample> where it.size <= 3

fn from(coefficients: [Int]) -> Polynomial<Rational> {
  polynomial.of(coefficients.map(each => Rational.whole(each)))
}

fn Sample.factor(self) -> Polynomial<Rational> {
  var coefficients: List<Rational> = [Rational.ratio(@constant.top, @constant.bottom)]
  if @middle is some(middle) { coefficients.push(Rational.ratio(middle.top, middle.bottom)) }
  coefficients.push(Rational.whole(1))
  polynomial.of(coefficients)
}

fn product(factors: [Polynomial<Rational>]) -> Polynomial<Rational> {
  var total = polynomial.one<Rational>()
  for factor in factors { total = total.mul(factor) }
  total
}

test "all small factors are found, and a cubic that has none is left" (samples: Samples) {
  cubic = from([-2, 0, 0, 1])
  built = product(samples.map(sample => sample.factor())).mul(cubic)
  whole = built.without(built.gcd(built.derivative()))
  factors = split(whole)
  expect product(factors) == whole
  expect factors.filter(factor => factor.degree() > 2) == [cubic]
}

test "many close roots are told apart" {
  factors = List.filled_by(20, n => from([n + 1, 1]))
  found = split(product(factors))
  expect found.size == 20 and factors.all(factor => found.has(factor))
}

expect split(from([4, 0, 0, 0, 1])).size == 2
expect split(from([1, 0, 0, 0, 1])) == [from([1, 0, 0, 0, 1])]
