import ./problem
import ./samples { Angle, SamplePieces, SampleProblem, working_for }
import ./signal
import ./switched

test "the problem as it's stated can be typed back in" (sample: SampleProblem, divisor: Angle) {
  expect_to_read_back(sample.exact(), divisor)
}

test "a problem with impulses can be typed back in as it's stated" (
  sample: SampleProblem,
  impulses: SamplePieces,
  divisor: Angle,
) {
  expect_to_read_back(sample.with_impulses(impulses), divisor)
}

fn expect_to_read_back(whole: Problem, divisor: Angle) {
  if divisor.exact().is_zero() { return }

  scale = divisor.exact().inverse()
  given = Problem {
    ..whole,
    input: whole.input.mul(switched.always(signal.constant(scale))),
    starting_values: whole.starting_values.map(value => value.mul(scale)),
  }

  var out = Page(given.unknown)
  add_problem(edit out, given)
  ["Problem", equation, conditions] =
    out.text.lines() else panic("expected a heading and two lines")
  expect problem.parse(equation, [conditions]) == given
}

// These primes are too large to be found by trial, so a root can hide the square of one.
table LargePrime | value: Int {
  first          | 2003
  second         | 2011
  third          | 1_000_003
}

type SmallFactor = Int where 1 <= it <= 12

data Radicand { small: SmallFactor, squared: LargePrime, single: LargePrime }

fn root_of(radicand: Radicand) -> Text {
  "sqrt({radicand.small}*{radicand.squared.value}^2*{radicand.single.value})"
}

// Equal numbers can be written differently, so this compares the workings themselves.
test "a stated problem gets the same working, however its square roots are combined" (
  roots: [Radicand; 3],
) {
  (a, b, c) = (root_of(roots[0]), root_of(roots[1]), root_of(roots[2]))
  x = each("{a} {b}", "{a}/{b}", "({a} + {b}) {c}", "{a}/({b} + {c})", "{a} + pi {b} {c}")
  (equation, start) = each(
    ("y' + y = ({x}) t + {c}", "0"),
    ("({x}) y' + y = 0", x),
    ("y' = sin(({x}) t) + (e^({a} t) {b} u(t - ({x})))'", "0"),
  )
  first = working_for(problem.parse(equation, ["y(0) = {start}"]))
  stated = first.lines()
  expect working_for(problem.parse(stated[1], [stated[2]])) == first
}
