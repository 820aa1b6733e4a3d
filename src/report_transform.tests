import ./problem
import ./samples { Angle, SamplePieces, SampleProblem }
import ./signal
import ./switched

// The working is made from the problem alone, so the same problem gets the same working.
test "the problem as it's stated can be typed back in" (sample: SampleProblem, divisor: Angle) {
  expect_to_read_back(sample.exact(), divisor)
}

test "so can one with impulses" (sample: SampleProblem, blows: SamplePieces, divisor: Angle) {
  expect_to_read_back(sample.with_impulses(blows), divisor)
}

fn expect_to_read_back(whole: Problem, divisor: Angle) {
  if divisor.exact().is_zero() { return }

  scale = divisor.exact().inverse()
  given = Problem {
    ..whole,
    input: whole.input.mul(switched.always(signal.constant(scale))),
    starting_values: whole.starting_values.map(value => value.mul(scale)),
  }

  var out = Page(given.unknown)
  add_problem(edit out, given)
  ["Problem", equation, conditions] =
    out.text.lines() else panic("expected a heading and two lines")
  expect problem.parse(equation, [conditions]) == given
}
