// Checks an answer by differentiating it. This makes no use of transforms, roots or fractions.
import ./number { Number }
import ./problem { Problem }
import ./signal { Signal }
import ./switched { Stretch }

// What substituting a formula into the equation gives on one stretch.
pub data Substitution {
  stretch: Stretch,
  derivatives: List<Signal>,  // the formula itself, and its derivatives up to the equation's order
  left_side: Signal,
  input: Signal,

  // The values of the lower derivatives as the stretch begins, and what they have to be. On the
  // first stretch that's the starting values, and later it's where the stretch before left off.
  values: List<Signal>,
  required: List<Signal>,
}

pub fn is_answer(problem: Problem, formulas: [Signal]) -> Bool {
  spec stretches = problem.input.stretches()
  spec order = problem.order()

  // There's one formula for each stretch.
  spec is_complete = formulas.size == stretches.size

  // The stretches are in order. Every switch begins one, so no switch is inside one.
  spec is_in_order = every at in 1..stretches.size {
    stretches[at - 1].start.compare(stretches[at].start) < 0
  }

  // Each formula satisfies the equation on its stretch.
  spec satisfies = is_complete and every at, stretch in stretches {
    left_side(problem, derivatives(formulas[at], order)) == input_from(problem, stretch.start)
  }

  // The first has the starting values.
  spec starts_right = is_complete and every k, value in problem.starting_values {
    derivatives(formulas[0], order)[k].at(Number.whole(0)) == signal.constant(value)
  }

  // Neither the answer nor a derivative below the equation's order jumps at a switch.
  spec never_jumps = is_complete and every at in 1..stretches.size {
    every k in 0..order {
      derivatives(formulas[at], order)[k].at(stretches[at].start)
        == derivatives(formulas[at - 1], order)[k].at(stretches[at].start)
    }
  }

  // A wrong answer fails, and a right one passes.
  claim if result {
    is_complete and is_in_order and satisfies and starts_right and never_jumps
  }

  claim if is_complete and is_in_order and satisfies and starts_right and never_jumps { result }

  formulas.size == problem.input.stretches().size
    and substitute(problem, formulas).all(each => each.holds())
}

fn Substitution.holds(self) -> Bool {
  if @stretch.end is some(end) and @stretch.start.compare(end) >= 0 { return false }

  @left_side == @input and @values == @required
}

pub fn substitute(problem: Problem, formulas: [Signal]) -> List<Substitution> {
  require formulas.size == problem.input.stretches().size

  order = problem.order()
  stretches = problem.input.stretches()
  chains = formulas.map(formula => derivatives(formula, order))
  List.filled_by(stretches.size, at => {
    start = stretches[at].start
    Substitution {
      stretch: stretches[at],
      derivatives: chains[at],
      left_side: left_side(problem, chains[at]),
      input: input_from(problem, start),
      values: List.filled_by(order, k => chains[at][k].at(start)),
      required: List.filled_by(order, k => {
        if at == 0 {
          signal.constant(problem.starting_values[k])
        } else {
          chains[at - 1][k].at(start)
        }
      }),
    }
  })
}

// Returns f, f', f'' and so on, up to this order.
fn derivatives(f: Signal, order: Size) -> List<Signal> {
  claim result.size == order + 1 and identical(result[0], f)
  claim every k in 0..order { identical(result[k + 1], result[k].derivative()) }

  var chain: List<Signal> = [f]
  for k in 0..order { chain.push(chain[k].derivative()) }
  chain
}

fn left_side(problem: Problem, chain: [Signal]) -> Signal {
  coefficients = problem.characteristic.coefficients
  signal.sum(List.filled_by(coefficients.size, k => chain[k].scale(coefficients[k])))
}

// The solver uses `formula_from` for this, so the check mustn't: a slip there would change both.
fn input_from(problem: Problem, time: Number) -> Signal {
  started = problem.input.pieces.filter(piece => piece.start.compare(time) <= 0)
  signal.sum(started.map(piece => piece.signal))
}
