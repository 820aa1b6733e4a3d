import ./field { Field }
import ./samples { SampleProblem, SampleTerm }
import ./solve
import ./switched

fn accepts(formulas: [Str]) -> Bool {
  pulse = problem.parse("y'' + y = 1 - u(t - pi)", ["y(0) = 0, y'(0) = 0"])
  is_answer(pulse, formulas.map(text => samples.formula(text)))
}

test "the right answer passes" { expect accepts(["1 - cos(t)", "-2cos(t)"]) }

test "an answer that misses the equation fails, on either stretch" {
  expect not accepts(["1 - cos(t) + t^2 (t - pi)^2", "-2cos(t)"])
  expect not accepts(["1 - cos(t)", "-2cos(t) + 1e-30 (t - pi)^2"])
  expect not accepts(["1 - cos(t)", "1 - cos(t)"])
}

test "an answer with the wrong starting value or slope fails" {
  expect not accepts(["1", "-cos(t)"])
  expect not accepts(["1 - cos(t) + sin(t)", "-2cos(t) + sin(t)"])
}

test "an answer that jumps or bends at a switch fails" {
  expect not accepts(["1 - cos(t)", "-cos(t)"])
  expect not accepts(["1 - cos(t)", "-2cos(t) + sin(t)"])
}

test "an answer with a stretch too few or too many fails" {
  expect not accepts([])
  expect not accepts(["1 - cos(t)"])
  expect not accepts(["1 - cos(t)", "-2cos(t)", "-2cos(t)"])
}

fn solution(problem: Problem) -> List<Signal> {
  :solved(answer) = solve.solve(problem).outcome else panic("it should split")
  answer.formulas
}

// A problem has only one solution, so the next two tests need no model of the check.
test "any term added to any one stretch fails" (sample: SampleProblem, term: SampleTerm) {
  error = samples.signal_of([term]).scale(Number.ratio(1, 10).pow(30))
  given = sample.exact()
  right = solution(given)
  for at in 0..right.size {
    var changed = copy right
    changed[at] = changed[at].add(error)
    expect is_answer(given, changed) == error.is_zero()
  }
}

// This still satisfies the equation everywhere, and is wrong in just one value at one moment.
test "a jolt to any derivative, at the start or at any switch, fails" (sample: SampleProblem) {
  set_time_limit(120s)
  given = sample.exact()
  right = solution(given)
  for order in 0..given.order() {
    jolt = List.filled_by(given.order(), k => Number.whole(if k == order { 1 } else { 0 }))
    free = solution(Problem { ..given, input: switched.zero(), starting_values: jolt })[0]
    for from, stretch in given.input.stretches() {
      var changed = copy right
      for edit formula in changed[from..] {
        formula = formula.add(free.advanced(stretch.start.neg()))
      }

      expect not is_answer(given, changed)
    }
  }
}
