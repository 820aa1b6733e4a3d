import ./samples

fn accepts(formulas: [Str]) -> Bool {
  pulse = problem.parse("y'' + y = 1 - u(t - pi)", ["y(0) = 0, y'(0) = 0"])
  is_answer(pulse, formulas.map(text => samples.formula(text)))
}

test "the right answer passes" { expect accepts(["1 - cos(t)", "-2cos(t)"]) }

test "an answer that misses the equation fails, on either stretch" {
  expect not accepts(["1 - cos(t) + t^2 (t - pi)^2", "-2cos(t)"])
  expect not accepts(["1 - cos(t)", "-2cos(t) + 1e-30 (t - pi)^2"])
  expect not accepts(["1 - cos(t)", "1 - cos(t)"])
}

test "an answer with the wrong starting value or slope fails" {
  expect not accepts(["1", "-cos(t)"])
  expect not accepts(["1 - cos(t) + sin(t)", "-2cos(t) + sin(t)"])
}

test "an answer that jumps or bends at a switch fails" {
  expect not accepts(["1 - cos(t)", "-cos(t)"])
  expect not accepts(["1 - cos(t)", "-2cos(t) + sin(t)"])
}

test "an answer with a stretch too few or too many fails" {
  expect not accepts([])
  expect not accepts(["1 - cos(t)"])
  expect not accepts(["1 - cos(t)", "-2cos(t)", "-2cos(t)"])
}
