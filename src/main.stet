// laplace EQUATION STARTING_VALUE...
//
// Exits with 0 for an answer, 1 for a denominator that can't be split, and 2 for a mistake in what
// was typed.
import cli
import io
import ./problem { InvalidProblem }
import ./report
import ./s_notation
import ./solve

// Solves a linear differential equation by Laplace transforms, and shows the working.
//
//   laplace "y'' + 4y = 3 sin(2t) u(t - pi)" "y(0) = 1" "y'(0) = 0"
//   laplace "2y'' + 8y = 6 delta(t - pi)" "y(0) = 1" "y'(0) = 0"
//   laplace "i'' + 2i' + 5i = (10 sin(t))'" "i(0) = 0" "i'(0) = 0"
//
// The input can use t, e^(...), sin, cos, sinh, cosh, the step u(t - a) and ramp(t - a).
// An impulse is delta(t - a) or δ(t - a). With one at 0, the starting values hold just before it.
// A prime straight after a bracket of the input differentiates it, and a jump gives an impulse.
// A supply that starts at 0 needs its u(t) there, as in (10 cos(t) u(t))'.
// Numbers are exact, and can use decimals, fractions, pi and sqrt(...).
data Options { equation: cli.AnyText, starting_values: List<Text> }

Options is cli.Cli { equation as "EQUATION", starting_values as "STARTING_VALUE" }

fn main() -> u8 {
  options = cli.read<Options>("laplace") catch e { return cli.report(e) }
  given = problem.parse(options.equation.text(), options.starting_values) catch invalid {
    io.print_error(complaint(invalid))
    return 2
  }

  working = solve.solve(given)
  Console.print(report.write(given, working).trim_end())
  match working.outcome {
    :solved(_) => 0
    :unsplit(factor) => {
      io.print_error("laplace: can't split {s_notation.of_polynomial(factor)} exactly")
      1
    }
  }
}

// Points at the mistake, if it has a place.
fn complaint(invalid: InvalidProblem) -> Text {
  place = invalid.place else return "laplace: {invalid.message}"
  indent = " ".repeat(place.text[..place.at].char_count())
  "laplace: {invalid.message}\n  {place.text}\n  {indent}^"
}
