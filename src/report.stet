// The worked solution that the command prints.
import ./page { Page }
import ./problem { Problem }
import ./report_transform
import ./solve { Working }

pub fn write(problem: Problem, working: Working) -> Text {
  var out = Page(problem.unknown)
  report_transform.add_problem(edit out, problem)
  report_transform.add_derivatives(edit out, problem)
  report_transform.add_input(edit out, problem, working.drives)
  report_transform.add_solving(edit out, problem, working)
  out.text
}
