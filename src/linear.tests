fn whole(n: Int) -> Linear { of_number(Number.whole(n)) }

test "the unknown may be multiplied by a constant, and nothing else" {
  expect whole(2).mul(derivative(1), 0) == derivative(1).add(derivative(1))
  expect derivative(1).mul(derivative(0), 7) fails Mistake { at: 7, .. }
  expect time().mul(derivative(0), 7) fails Mistake { at: 7, .. }
  expect derivative(0).pow(whole(2), 7) fails Mistake { at: 7, .. }
  expect Function.sin.apply(derivative(0), 7) fails Mistake { at: 7, .. }
}

test "a step of a falling line switches off" {
  on = Function.u.apply(time().add(whole(-1)), 0)
  off = Function.u.apply(whole(1).add(time().neg()), 0)
  expect on.add(off) == whole(1)
  expect on.mul(off, 0) == whole(0)
}

test "cosh^2 - sinh^2 is 1" {
  cosh = Function.cosh.apply(time(), 0).pow(whole(2), 0)
  sinh = Function.sinh.apply(time(), 0).pow(whole(2), 0)
  expect cosh.add(sinh.neg()) == whole(1)
}

test "numbers and exponentials can be divisors" {
  expect whole(2).pow(whole(-3), 0).to_number() == Number.ratio(1, 8)
  expect euler().reciprocal(0) == Function.exp.apply(whole(-1), 0)
  expect time().reciprocal(7) fails Mistake { at: 7, .. }
  expect whole(0).reciprocal(7) fails Mistake { message: "this divides by zero", .. }
}
