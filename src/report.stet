// The worked solution that the command prints.
import ./check
import ./page { Page }
import ./problem { Problem }
import ./report_answer
import ./report_inverse
import ./report_transform
import ./roots { InS }
import ./s_notation
import ./solve { Working }

pub fn write(problem: Problem, working: Working) -> Text {
  // An answer is only written out if it has passed the check against this problem.
  proved require if working.outcome is :solved(answer) { check.is_answer(problem, answer.formulas) }

  var out = Page(problem.unknown)
  report_transform.add_problem(edit out, problem)
  report_transform.add_derivatives(edit out, problem)
  report_transform.add_input(edit out, problem, working.drives)
  report_transform.add_solving(edit out, problem, working)
  report_answer.add_resonance(edit out, problem)
  match working.outcome {
    :unsplit(factor) => add_refusal(edit out, factor)
    :solved(answer) => {
      if not working.parts.is_empty() {
        report_inverse.add_fractions(edit out, working, answer)
        report_inverse.add_inverses(edit out, working, answer)
      }

      report_answer.add_answer(edit out, problem, working, answer)
      report_answer.add_fading_and_lasting(edit out, problem, answer)
      report_answer.add_check(edit out, problem, answer)
    }
  }

  out.text
}

fn add_refusal(edit out: Page, factor: InS) {
  out.heading("No answer")
  out.line("The denominator has the factor {s_notation.of_polynomial(factor)}.")
  out.line("This command can't split that using fractions, pi and square roots of whole numbers,")
  out.line("and it doesn't approximate.")
}
