// Checks an answer by differentiating it. This makes no use of transforms, roots or fractions.
import ./problem { Problem }
import ./signal { Signal }
import ./switched { Stretch }

// What substituting a formula into the equation gives on one stretch.
pub data Substitution {
  stretch: Stretch,
  derivatives: List<Signal>,  // the formula itself, and its derivatives up to the equation's order
  left_side: Signal,
  input: Signal,

  // The values of the lower derivatives as the stretch begins, and what they have to be. On the
  // first stretch that's the starting values, and later it's where the stretch before left off.
  values: List<Signal>,
  required: List<Signal>,
}

// There has to be one formula for each stretch of the input.
pub fn is_answer(problem: Problem, formulas: [Signal]) -> Bool {
  formulas.size == problem.input.stretches().size
    and substitute(problem, formulas)
      .all(each => each.left_side == each.input and each.values == each.required)
}

pub fn substitute(problem: Problem, formulas: [Signal]) -> List<Substitution> {
  require formulas.size == problem.input.stretches().size

  var substitutions = List<Substitution>()
  for at, stretch in problem.input.stretches() {
    var derivatives: List<Signal> = [formulas[at]]
    for order in 0..problem.order() { derivatives.push(derivatives[order].derivative()) }

    required = match substitutions.last() {
      none => problem.starting_values.map(value => signal.constant(value))
      some(before) => before.derivatives[..problem.order()].map(each => each.at(stretch.start))
    }

    left_side = signal.sum(List.filled_by(derivatives.size, order => {
      derivatives[order].scale(problem.characteristic.coefficients[order])
    }))

    values = derivatives[..problem.order()].map(each => each.at(stretch.start))
    input = problem.input.formula_from(stretch.start)
    substitutions.push(Substitution { stretch, derivatives, left_side, input, values, required })
  }

  substitutions
}
