// Checks an answer by differentiating it. This makes no use of transforms, roots or fractions.
import ./cancelling { are_equal, without_cancelled }
import ./number { Number }
import ./problem { Problem }
import ./signal { Signal }
import ./switched { Stretch }

// What substituting a formula into the equation gives on one stretch.
pub data Substitution {
  stretch: Stretch,
  derivatives: List<Signal>,  // the formula itself, and its derivatives up to the equation's order
  left_side: Signal,
  input: Signal,

  // The values of the lower derivatives as the stretch begins, and just before. On the first
  // stretch those are the starting values, and later they're where the stretch before left off.
  values: List<Signal>,
  before: List<Signal>,
  jump: Jump?,  // there's one if the stretch begins with an impulse
}

// What the last of those derivatives does at an impulse.
pub data Jump {
  size: Signal,
  leading_strength: Signal,  // of the impulse that the jump puts in the equation's leading term
  input_strength: Signal,
}

pub fn is_answer(problem: Problem, formulas: [Signal]) -> Bool {
  spec stretches = problem.input.stretches()
  spec order = problem.order()

  // There's one formula for each stretch.
  spec is_complete = formulas.size == stretches.size

  // The stretches are in order. Every switch begins one, so no switch is inside one.
  spec is_in_order = every at in 1..stretches.size {
    stretches[at - 1].start.compare(stretches[at].start) < 0
  }

  // Each formula satisfies the equation on its stretch.
  spec satisfies = is_complete and every at, stretch in stretches {
    are_equal(
      left_side(problem, derivatives(formulas[at], order)),
      input_from(problem, stretch.start),
    )
  }

  // Every impulse that has some strength begins a stretch, so none is inside one.
  spec has_every_impulse = is_every_impulse_at_a_start(problem)

  // The first formula has the starting values. With an impulse at 0, the last of them jumps: the
  // jump times the leading coefficient is the strength.
  spec leading = problem.characteristic.coefficients[order]
  spec starts_right = is_complete and every k, value in problem.starting_values {
    after = derivatives(formulas[0], order)[k].at(Number.whole(0))
    strength = strength_at(problem, Number.whole(0))
    if k == order - 1 and not strength.is_zero() {
      are_equal(after.sub(signal.constant(value)).scale(leading), strength)
    } else {
      are_equal(after, signal.constant(value))
    }
  }

  // At a later impulse, the derivative one below the equation's order jumps in the same way. It
  // doesn't jump at any other switch, and no lower derivative jumps at all.
  spec jumps_right = is_complete and every at in 1..stretches.size {
    every k in 0..order {
      before = derivatives(formulas[at - 1], order)[k].at(stretches[at].start)
      after = derivatives(formulas[at], order)[k].at(stretches[at].start)
      strength = strength_at(problem, stretches[at].start)
      if k == order - 1 and not strength.is_zero() {
        are_equal(after.sub(before).scale(leading), strength)
      } else {
        are_equal(after, before)
      }
    }
  }

  // A wrong answer fails, and a right one passes.
  spec has_its_stretches = is_complete and is_in_order and has_every_impulse
  claim if result { has_its_stretches and satisfies }
  claim if result { starts_right }
  claim if result { jumps_right }
  claim if has_its_stretches and satisfies and starts_right and jumps_right { result }

  // However a strength is worked out, nothing jumps at a time that has no impulse.
  claim if result {
    every at in 1..stretches.size {
      start = stretches[at].start
      if not problem.input.impulses.any(impulse => impulse.time == start) {
        every k in 0..order {
          are_equal(
            derivatives(formulas[at], order)[k].at(start),
            derivatives(formulas[at - 1], order)[k].at(start),
          )
        }
      }
    }
  }

  formulas.size == problem.input.stretches().size
    and is_every_impulse_at_a_start(problem)
    and substitute(problem, formulas).all(each => each.holds())
}

fn is_every_impulse_at_a_start(problem: Problem) -> Bool {
  claim result == every impulse in problem.input.impulses {
    strength_at(problem, impulse.time).is_zero()
      or any stretch in problem.input.stretches() { stretch.start == impulse.time }
  }

  stretches = problem.input.stretches()
  problem.input.impulses.all(impulse => {
    strength_at(problem, impulse.time).is_zero()
      or stretches.any(stretch => stretch.start == impulse.time)
  })
}

fn Substitution.holds(self) -> Bool {
  claim if @values.size == @before.size {
    result
      == ((if @stretch.end is some(end) { @stretch.start.compare(end) < 0 })
        and are_equal(@left_side, @input)
        and (if @jump is some(jump) { are_equal(jump.leading_strength, jump.input_strength) })
        and every k in 0..@values.size {
          if k < @values.size - 1 or @jump is none { are_equal(@values[k], @before[k]) }
        })
  }

  if @stretch.end is some(end) and @stretch.start.compare(end) >= 0 { return false }
  if @jump is some(jump) and not are_equal(jump.leading_strength, jump.input_strength) {
    return false
  }

  carried = if @jump is none { @values.size } else { @values.size - 1 }
  for k in 0..carried {
    if not are_equal(@values[k], @before[k]) { return false }
  }

  are_equal(@left_side, @input)
}

pub fn substitute(problem: Problem, formulas: [Signal]) -> List<Substitution> {
  proved require formulas.size == problem.input.stretches().size

  // Each value, and so each jump, comes from the formulas on the two sides of the stretch's start.
  claim every at in 1..result.size {
    start = problem.input.stretches()[at].start
    every k in 0..problem.order() {
      identical(result[at].values[k], derivatives(formulas[at], problem.order())[k].at(start))
        and identical(
          result[at].before[k],
          derivatives(formulas[at - 1], problem.order())[k].at(start),
        )
    }
  }

  order = problem.order()
  stretches = problem.input.stretches()
  chains = formulas.map(formula => derivatives(formula, order))
  List.filled_by(stretches.size, at => {
    start = stretches[at].start
    values = List.filled_by(order, k => chains[at][k].at(start))
    before = List.filled_by(order, k => {
      if at == 0 {
        signal.constant(problem.starting_values[k])
      } else {
        chains[at - 1][k].at(start)
      }
    })

    jump = jump_at(problem, start, before[order - 1], values[order - 1])
    Substitution {
      stretch: stretches[at],
      derivatives: chains[at],
      left_side: left_side(problem, chains[at]),
      input: input_from(problem, start),
      values,
      before,
      jump,
    }
  })
}

// Returns none if the input has no impulse at this time.
fn jump_at(problem: Problem, time: Number, before: Signal, after: Signal) -> Jump? {
  input_strength = strength_at(problem, time)
  if input_strength.is_zero() { return none }

  size = after.sub(before)
  leading_strength = size.scale(problem.characteristic.coefficients[problem.order()])
  Jump { size, leading_strength, input_strength }
}

// Returns f, f', f'' and so on, up to this order.
fn derivatives(f: Signal, order: Size) -> List<Signal> {
  claim result.size == order + 1 and identical(result[0], f)
  claim every k in 0..order { identical(result[k + 1], result[k].derivative()) }

  var chain: List<Signal> = [f]
  for k in 0..order { chain.push(chain[k].derivative()) }
  chain
}

fn left_side(problem: Problem, chain: [Signal]) -> Signal {
  coefficients = problem.characteristic.coefficients
  signal.sum(List.filled_by(coefficients.size, k => chain[k].scale(coefficients[k])))
}

// The solver uses `formula_from` for this, so the check mustn't: a slip there would change both.
fn input_from(problem: Problem, time: Number) -> Signal {
  started = problem.input.switches.filter(
    piece => not piece.start.is_zero() and piece.start.compare(time) <= 0
  )
  signal.sum([problem.input.opening].list() + started.map(piece => piece.signal))
}

// For the same reason, this doesn't use `Impulse.strength`.
fn strength_at(problem: Problem, time: Number) -> Signal {
  claim if not problem.input.impulses.any(impulse => impulse.time == time) { result.is_zero() }

  here = problem.input.impulses.filter(impulse => impulse.time == time)
  without_cancelled(signal.sum(here.map(impulse => impulse.factor)).at(time))
}
