import ./samples { SampleProblem }

const at_rest = "y(0) = 0, y'(0) = 0"

fn gives(equation: Str, conditions: Str, formulas: [Str]) -> Bool {
  solve(problem.parse(equation, [conditions])).outcome is :solved(answer)
    and answer.formulas == formulas.map(text => samples.formula(text))
}

test "springs that are overdamped, critically damped and underdamped" {
  expect gives("y'' + 3y' + 2y = 0", "y(0) = 1, y'(0) = 0", ["2e^-t - e^(-2t)"])
  expect gives("y'' + 2y' + y = 1", at_rest, ["1 - (1 + t) e^-t"])
  expect gives("y'' + y' + y = 0", "y(0) = 0, y'(0) = 1", ["2/sqrt(3) e^(-t/2) sin(sqrt(3) t/2)"])
  expect gives("y'' + y = 0", at_rest, ["0"])
}

test "waves at, and away from, the natural frequency" {
  expect gives("y'' + 4y = sin(2t)", at_rest, ["sin(2t)/8 - t cos(2t)/4"])
  expect gives("y'' + 2y = cos(sqrt(2) t)", at_rest, ["t sin(sqrt(2) t)/sqrt(8)"])
  expect gives("y'' + y = cos(pi t)", at_rest, ["(cos(t) - cos(pi t))/(pi^2 - 1)"])
}

test "inputs that switch" {
  expect gives("y' + y = 1 - u(t - 1)", "y(0) = 0", ["1 - e^-t", "(e - 1) e^-t"])
  expect gives("y'' + y = t - ramp(t - 1)", at_rest, ["t - sin(t)", "1 - sin(t) + sin(t - 1)"])
  expect gives("y'' + y = sin(t) u(pi - t)", at_rest, ["(sin(t) - t cos(t))/2", "-pi/2 cos(t)"])
  expect gives("y' = cos(t) u(t - 1)", "y(0) = 0", ["0", "sin(t) - sin(1)"])
}

test "a denominator that can't be split gets no answer, unless it cancels" {
  stuck = problem.parse("y''' + y' + y = 1", [at_rest, "y''(0) = 0"])
  expect solve(stuck).outcome == :unsplit(stuck.characteristic)
  expect gives("y''' + y' + y = t + 1", "y(0) = 0, y'(0) = 1, y''(0) = 0", ["t"])
}

// `solve` panics if its answer fails the check.
test "every system of linear and quadratic factors is solved" (sample: SampleProblem) {
  expect solve(sample.exact()).outcome is :solved(_)
}

test "a denominator that can't be split is refused promptly, however awkward the input" {
  set_time_limit(5s)
  equation = "y''' + 4y' + y/4 = pi cos(pi t/5 + 3pi/8) cos(2t + pi/24)"
  stuck = problem.parse(equation, ["y(0) = 1, y'(0) = 1, y''(0) = 0"])
  expect solve(stuck).outcome == :unsplit(stuck.characteristic)
}
