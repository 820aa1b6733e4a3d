import ./samples { in_s }

type Small = Int where -3 <= it <= 3

// Stands for s^2 + middle * s + constant.
data Quadratic { middle: Small, constant: Small }

type Quadratics = List<Quadratic> where it.size <= 3

fn splits(whole: InS) -> Bool {
  found = factorize(whole)
  found.unsplit.degree() == 0 and product(found.factors) == whole.monic()
}

test "any product of quadratics splits" (quadratics: Quadratics) {
  var whole = in_s([5])
  for each in quadratics { whole = whole.mul(in_s([each.constant, each.middle, 1])) }
  expect splits(whole)
}

test "repeated roots are counted" {
  expect factorize(in_s([1, 1]).pow(3).mul(in_s([5, 2, 1]).pow(2))).factors == [
    Factor { root: Exponent { rate: Number.whole(-1) }, multiplicity: 3 },
    Factor {
      root: Exponent { rate: Number.whole(-1), frequency: Number.whole(2) },
      multiplicity: 2,
    },
  ]
}

test "quartics of beams and coupled springs split" {
  expect splits(in_s([1, 0, 0, 0, 1]))
  expect splits(in_s([1, 0, 3, 0, 1]))
  expect splits(in_s([1, 0, -10, 0, 1]))
  expect splits(in_s([2, 4, 6, 4, 1]))
}

test "pi may be in a coefficient" {
  undamped = Exponent { rate: Number.whole(0), frequency: Number.pi() }.factor()
  expect splits(undamped.pow(2).mul(in_s([0, 1])))
  expect not splits(undamped.add(in_s([0, 1])))
}

test "what can't be split is left over" {
  cubic = in_s([1, 1, 0, 1])
  found = factorize(cubic.pow(2).mul(in_s([2, 1])))
  expect found.unsplit == cubic.pow(2) and found.factors.size == 1
  expect factorize(in_s([2, 0, 4, 0, 1])).factors.is_empty()
}
