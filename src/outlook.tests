import ./samples { CancellingSum, formula }

test "a ramp, a resonant wave and the slowest rising exponential all grow" {
  expect of(formula(each("t", "t^2", "1 + t sin(t)", "cos(t) - e^(1e-40 t)", "e^t sin(t)")))
    is :grows
}

test "a wave oscillates, however slow or small it is" {
  expect of(formula(each("sin(t)", "1 + 1e-40 cos(1e-40 t)"))) is :oscillates
}

test "a constant settles, even if it's written with e or cos" {
  limit = formula(each("0", "-3", "e^2 + cos(1)"))
  expect of(limit) == :settles(limit)
}

test "terms that cancel neither grow nor oscillate" {
  zero = "({each(CancellingSum.all).written})"
  expect of(formula("2 + {zero} (t + e^t + sin(t))")) == :settles(formula("2"))
  expect of(formula("cos(2t) + {zero} t sin(t)")) is :oscillates
}
