import ./notation
import ./samples {
  CancellingSum, SamplePieces, SampleProblem, SampleTerm, is_close, struck, value_of,
}

const at_rest = "y(0) = 0, y'(0) = 0"

fn gives(equation: Str, conditions: Str, formulas: [Str]) -> Bool {
  is_solved_by(problem.parse(equation, [conditions]), formulas)
}

fn is_solved_by(given: Problem, formulas: [Str]) -> Bool {
  solve(given).outcome is :solved(answer)
    and answer.formulas == formulas.map(text => samples.formula(text))
}

test "springs that are overdamped, critically damped and underdamped" {
  expect gives("y'' + 3y' + 2y = 0", "y(0) = 1, y'(0) = 0", ["2e^-t - e^(-2t)"])
  expect gives("y'' + 2y' + y = 1", at_rest, ["1 - (1 + t) e^-t"])
  expect gives("y'' + y' + y = 0", "y(0) = 0, y'(0) = 1", ["2/sqrt(3) e^(-t/2) sin(sqrt(3) t/2)"])
  expect gives("y'' + y = 0", at_rest, ["0"])
}

test "waves at, and away from, the natural frequency" {
  expect gives("y'' + 4y = sin(2t)", at_rest, ["sin(2t)/8 - t cos(2t)/4"])
  expect gives("y'' + 2y = cos(sqrt(2) t)", at_rest, ["t sin(sqrt(2) t)/sqrt(8)"])
  expect gives("y'' + y = cos(pi t)", at_rest, ["(cos(t) - cos(pi t))/(pi^2 - 1)"])
}

test "inputs that switch" {
  expect gives("y' + y = 1 - u(t - 1)", "y(0) = 0", ["1 - e^-t", "(e - 1) e^-t"])
  expect gives("y'' + y = t - ramp(t - 1)", at_rest, ["t - sin(t)", "1 - sin(t) + sin(t - 1)"])
  expect gives("y'' + y = sin(t) u(pi - t)", at_rest, ["(sin(t) - t cos(t))/2", "-pi/2 cos(t)"])
  expect gives("y' = cos(t) u(t - 1)", "y(0) = 0", ["0", "sin(t) - sin(1)"])
}

test "a denominator that can't be split gets no answer, unless it cancels" {
  stuck = problem.parse("y''' + y' + y = 1", [at_rest, "y''(0) = 0"])
  expect solve(stuck).outcome == :unsplit(stuck.characteristic)
  expect gives("y''' + y' + y = t + 1", "y(0) = 0, y'(0) = 1, y''(0) = 0", ["t"])
}

// `solve` panics if its answer fails the check.
test "every system of linear and quadratic factors is solved" (sample: SampleProblem) {
  expect solve(sample.exact()).outcome is :solved(_)
}

test "a denominator that can't be split is refused promptly, however awkward the input" {
  set_time_limit(5s)
  equation = "y''' + 4y' + y/4 = pi cos(pi t/5 + 3pi/8) cos(2t + pi/24)"
  stuck = problem.parse(equation, ["y(0) = 1, y'(0) = 1, y''(0) = 0"])
  expect solve(stuck).outcome == :unsplit(stuck.characteristic)
}

test "waves that cancel prevent no answer, even at a root that wasn't found" {
  input = "({each(CancellingSum.all).written}) sin(t)"
  expect gives("y''' + pi y'' + y' + pi y = {input}", "{at_rest}, y''(0) = 0", ["0"])
}

test "impulses, at 0 and later" {
  spring = problem.parse("2y'' + 8y = 0", ["y(0) = 1, y'(0) = 0"])
  expect is_solved_by(struck(spring, "pi", "6"), ["cos(2t)", "cos(2t) + 3/2 sin(2t)"])
  expect is_solved_by(struck(spring, "0", "4"), ["cos(2t) + sin(2t)"])

  circuit = problem.parse("y' + y = u(t - 1)", ["y(0) = 0"])
  expect is_solved_by(struck(circuit, "1", "1"), ["0", "1"])
  expect is_solved_by(struck(circuit, "1", "sin(t)"), ["0", "1 + (sin(1) - 1) e^(1 - t)"])
  expect is_solved_by(struck(circuit, "pi", "sin(t)"), ["0", "1 - e^(1 - t)"])
}

test "an impulse at 0 that cancels the starting values leaves no part" {
  given = struck(problem.parse("2y' + y = 0", ["y(0) = 1"]), "0", "-2")
  expect is_solved_by(given, ["0"]) and solve(given).parts.is_empty()
}

test "an impulse joins the step at its time, and the parts are in order of delay" {
  steps = problem.parse("y' = e u(t - 1) + u(t - 3)", ["y(0) = 1"])
  given = struck(struck(struck(steps, "3", "1"), "2", "1"), "1", "1")
  expect solve(given).parts.map(part => (part.delay, part.weight == Shape {}))
    == [(0, true), (1, true), (1, false), (2, true), (3, true)].map(
      ((delay, is_bare)) => (Number.whole(delay), is_bare)
    )
}

test "an impulse can bring in a denominator that can't be split, or cancel one" {
  resting = problem.parse("y''' + y' + y = 0", [at_rest, "y''(0) = 0"])
  expect solve(struck(resting, "1", "1")).outcome == :unsplit(resting.characteristic)

  driven = problem.parse("y''' + y' + y = u(t - 1) (t^2 - 1)", [at_rest, "y''(0) = 0"])
  expect is_solved_by(struck(driven, "1", "2"), ["0", "(t - 1)^2"])
}

test "every system of linear and quadratic factors is solved with impulses" (
  sample: SampleProblem,
  impulses: SamplePieces,
) {
  set_time_limit(120s)
  expect solve(sample.with_impulses(impulses)).outcome is :solved(_)
}

table Start | written: Str {
  zero      | "0"
  one       | "1"
  fifth     | "pi/5"
}

// The answer is chosen first, and the input is what the left side makes of it. Its slope is
// multiplied by a number that may not look like 1.
test "a factor cancels however the terms are written, and not for a near miss" (
  zero: CancellingSum,
  term: SampleTerm,
  start: Start,
) {
  set_time_limit(120s)
  f = notation.of_signal(samples.signal_of([term]))
  y = "(1 + t + ramp(t - {start.written})^2 ({f}))"
  equation = "y''' + y' + y = {y}''' + # {y}' + {y}"
  conditions = "y(0) = 1, y'(0) = 1, y''(0) = 0"

  given = problem.parse(equation.replace("#", "(1 + {zero.written})"), [conditions])
  :solved(answer) = solve(given).outcome else panic("the factor cancels")
  expected = problem.parse("y' = {y}", ["y(0) = 0"]).input
  expect given.input.stretches() == expected.stretches()
  for at, stretch in expected.stretches() {
    t = samples.float(stretch.start) + 0.3
    expect is_close(
      value_of(expected.formula_from(stretch.start), t),
      value_of(answer.formulas[at], t),
    )
  }

  miss = problem.parse(equation.replace("#", "(1 + 1e-30 + {zero.written})"), [conditions])
  expect solve(miss).outcome == :unsplit(miss.characteristic)
}
