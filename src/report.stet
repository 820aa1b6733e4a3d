// The worked solution that the command prints.
import ./page { Page }
import ./problem { Problem }
import ./report_inverse
import ./report_transform
import ./roots { InS }
import ./s_notation
import ./solve { Working }

pub fn write(problem: Problem, working: Working) -> Text {
  var out = Page(problem.unknown)
  report_transform.add_problem(edit out, problem)
  report_transform.add_derivatives(edit out, problem)
  report_transform.add_input(edit out, problem, working.drives)
  report_transform.add_solving(edit out, problem, working)
  match working.outcome {
    :unsplit(factor) => add_refusal(edit out, factor)
    :solved(answer) => if not working.parts.is_empty() {
      report_inverse.add_fractions(edit out, working, answer)
      report_inverse.add_inverses(edit out, working, answer)
    }
  }

  out.text
}

fn add_refusal(edit out: Page, factor: InS) {
  out.heading("No answer")
  out.line("The denominator has the factor {s_notation.of_polynomial(factor)}.")
  out.line("This command can't split that using fractions, pi and square roots of whole numbers,")
  out.line("and it doesn't approximate.")
}
