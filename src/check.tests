import ./field { Field }
import ./samples { CancellingSum, SamplePieces, SampleProblem, SampleTerm }
import ./solve
import ./switched

fn accepts(formulas: [Str]) -> Bool {
  pulse = problem.parse("y'' + y = 1 - u(t - pi)", ["y(0) = 0, y'(0) = 0"])
  is_answer(pulse, formulas.map(text => samples.formula(text)))
}

test "the right answer passes" { expect accepts(["1 - cos(t)", "-2cos(t)"]) }

test "an answer that misses the equation fails, on either stretch" {
  expect not accepts(["1 - cos(t) + t^2 (t - pi)^2", "-2cos(t)"])
  expect not accepts(["1 - cos(t)", "-2cos(t) + 1e-30 (t - pi)^2"])
  expect not accepts(["1 - cos(t)", "1 - cos(t)"])
}

test "an answer with the wrong starting value or slope fails" {
  expect not accepts(["1", "-cos(t)"])
  expect not accepts(["1 - cos(t) + sin(t)", "-2cos(t) + sin(t)"])
}

test "an answer that jumps or bends at a switch fails" {
  expect not accepts(["1 - cos(t)", "-cos(t)"])
  expect not accepts(["1 - cos(t)", "-2cos(t) + sin(t)"])
}

test "an answer with a stretch too few or too many fails" {
  expect not accepts([])
  expect not accepts(["1 - cos(t)"])
  expect not accepts(["1 - cos(t)", "-2cos(t)", "-2cos(t)"])
}

// The problem is 2y'' + 2y = 6 delta(t - time), from y(0) = 1 and y'(0) = 0.
fn accepts_after_impulse(time: Str, formulas: [Str]) -> Bool {
  spring = problem.parse("2y'' + 2y = 0", ["y(0) = 1, y'(0) = 0"])
  is_answer(samples.struck(spring, time, "6"), formulas.map(text => samples.formula(text)))
}

test "at an impulse, the slope has to jump by the strength over the leading coefficient" {
  size = each("3", "0", "6", "12", "-3", "3 + 1e-30")
  expect accepts_after_impulse("pi", ["cos(t)", "cos(t) + ({size}) sin(t - pi)"]) == (size == "3")
  expect accepts_after_impulse("0", ["cos(t) + ({size}) sin(t)"]) == (size == "3")
}

test "at an impulse, the value may not jump, with the slope or in its place" {
  slope = each("3", "0")
  expect not accepts_after_impulse("pi", ["cos(t)", "-2cos(t) + {slope} sin(t - pi)"])
  expect not accepts_after_impulse("0", ["4cos(t) + {slope} sin(t)"])
}

test "an answer that misses an impulse, or takes it early, fails" {
  expect not accepts_after_impulse("pi", ["cos(t)"])
  expect not accepts_after_impulse("pi", ["cos(t) - 3sin(t)", "cos(t) - 3sin(t)"])
}

test "an impulse of zero strength allows no jump" {
  step = problem.parse("y' = u(t - 1)", ["y(0) = 0"])
  given = samples.struck(step, "1", "t - 1")
  expect is_answer(given, [samples.formula("0"), samples.formula("t - 1")])
  expect not is_answer(given, [samples.formula("0"), samples.formula("t")])
}

fn solution(problem: Problem) -> List<Signal> {
  :solved(answer) = solve.solve(problem).outcome else panic("it should split")
  answer.formulas
}

// A problem has only one solution, so the next three tests need no model of the check.
test "any term added to any one stretch fails" (sample: SampleProblem, term: SampleTerm) {
  error = samples.signal_of([term]).scale(Number.ratio(1, 10).pow(30))
  given = sample.exact()
  right = solution(given)
  for at in 0..right.size {
    var changed = copy right
    changed[at] = changed[at].add(error)
    expect is_answer(given, changed) == error.is_zero()
  }
}

test "a jolt to any derivative, at the start or at any switch, fails" (sample: SampleProblem) {
  set_time_limit(120s)
  expect_jolts_to_fail(sample.exact())
}

test "a jolt to any derivative, at any impulse, fails" (
  sample: SampleProblem,
  impulses: SamplePieces,
) {
  set_time_limit(120s)
  expect_jolts_to_fail(sample.with_impulses(impulses))
}

// A jolted answer still satisfies the equation everywhere, and is wrong in one value at one moment.
fn expect_jolts_to_fail(given: Problem) {
  right = solution(given)
  for order in 0..given.order() {
    jolt = List.filled_by(given.order(), k => Number.whole(if k == order { 1 } else { 0 }))
    free = solution(Problem { ..given, input: switched.zero(), starting_values: jolt })[0]
    for from, stretch in given.input.stretches() {
      var changed = copy right
      for edit formula in changed[from..] {
        formula = formula.add(free.advanced(stretch.start.neg()))
      }

      expect not is_answer(given, changed)
    }
  }
}

test "terms that cancel don't count in the check, and a near miss does" {
  given = problem.parse("y'' + y = u(t - 1) + delta(t - 1)", ["y(0) = 1, y'(0) = 0"])
  right = solution(given)
  shape = each("1", "t", "cos(t)", "sin(t)", "cos(t - 1)", "sin(t - 1)")
  (size, is_zero) = each(("0", true), ("1e-30", false))
  error = samples.formula("({each(CancellingSum.all).written} + {size}) * {shape}")
  expect is_answer(given, [right[0].add(error), right[1].add(error)]) == is_zero
  expect is_answer(given, [right[0], right[1].add(error)]) == is_zero
}
