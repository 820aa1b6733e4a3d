// Solves a problem, and keeps each step for the report.
import ./cancelling { comes_to_zero, could_cancel }
import ./check
import ./field { Field }
import ./fractions { Fraction }
import ./number { Number }
import ./polynomial
import ./problem { Problem }
import ./ratio { Ratio }
import ./roots { Factor, Factorization, InS }
import ./signal { Shape, Signal }
import ./switched { Impulse }
import ./transform { Drive }

// The transformed equation is characteristic * Y(s) - starting_terms = the input's transform.
pub data Working {
  starting_terms: InS,
  roots: Factorization,
  drives: List<Drive>,
  parts: List<Part>,
  outcome: Outcome,
}

// Y(s) is the sum of e^(-delay s) * weight * ratio over its parts. No part is zero.
pub data Part { delay: Number, weight: Shape, ratio: Ratio }

// `unsplit` holds the factor of a denominator that couldn't be split.
pub type Outcome = solved(Answer) | unsplit(InS)

// There's an inverse for each part, and a formula in t for each stretch of the input.
pub data Answer { inverses: List<Inverse>, formulas: List<Signal> }

// `response` is the function whose transform is the part's ratio.
pub data Inverse { fractions: List<Fraction>, response: Signal }

pub fn solve(problem: Problem) -> Working {
  // No answer is given unless it passes the check.
  claim if result.outcome is :solved(answer) { check.is_answer(problem, answer.formulas) }

  // There's an answer just when every denominator was split.
  claim (result.outcome is :solved(_)) == result.parts.all(part => part.ratio.is_split())

  // A refusal names a factor that really was left in a denominator.
  claim if result.outcome is :unsplit(factor) {
    factor.degree() != 0
      and any part in result.parts { identical(factor, part.ratio.denominator.unsplit) }
  }

  var starting_terms: InS = polynomial.zero()
  for order, coefficient in problem.characteristic.coefficients {
    terms = transform.starting_terms(problem.starting_values, order)
    starting_terms = starting_terms.add(terms.scale(coefficient))
  }

  system = roots.factorize(problem.characteristic)
  drives = problem.input.pieces().flat_map(piece => transform.drives_of(piece))
  reciprocal = problem.characteristic.leading().inverse()
  undivided = right_side(starting_terms, drives, problem.input.impulses)
  parts = cancel_remainders(undivided, system.unsplit)
    .map(part => Part { ..part, ratio: part.ratio.scale(reciprocal).divide(system) })

  outcome = match parts.first_where(part => not part.ratio.is_split()) {
    some(stuck) => Outcome.unsplit(stuck.ratio.denominator.unsplit)
    none => Outcome.solved(convert_back(problem, parts))
  }

  Working { starting_terms, roots: system, drives, parts, outcome }
}

// Returns the parts of characteristic * Y(s). The starting values join the part that has no delay
// and no weight.
fn right_side(starting_terms: InS, drives: [Drive], impulses: [Impulse]) -> List<Part> {
  var parts = drives.map(drive => {
    Part { delay: drive.delay, weight: drive.weight, ratio: transform.of_signal(drive.g) }
  })

  for impulse in impulses {
    for term in impulse.strength().terms {
      transformed = transform.of_impulse(term.coefficient)
      collect(edit parts, Part { delay: impulse.time, weight: term.shape, ratio: transformed })
    }
  }

  start = ratio.of(starting_terms)
  collect(edit parts, Part { delay: Number.whole(0), weight: Shape {}, ratio: start })
  parts
}

// Adds a part, and merges it with a like one. The parts are in order of delay, and of those with
// the same delay, one with no weight comes first.
fn collect(edit parts: List<Part>, take added: Part) {
  if added.ratio.numerator.is_zero() { return }

  if parts.find_where(part => part.delay == added.delay and part.weight == added.weight)
      is some(like) {
    parts[like].ratio = parts[like].ratio.add(added.ratio)

    // An impulse at 0 can cancel the starting values.
    if parts[like].ratio.numerator.is_zero() { _ = parts.remove(like) }
    return
  }

  at = parts.partition_point(part => {
    order = part.delay.compare(added.delay)
    order < 0 or (order == 0 and added.weight != Shape {})
  })

  parts.insert(at, added)
}

// Weights can cancel, as cos(pi/5) does against (1 + sqrt(5))/4. So a factor may divide the sum of
// the parts that have one delay, though it leaves a remainder in each. Those remainders add up to
// zero, and this takes them out, so that the factor divides each part.
fn cancel_remainders(take parts: List<Part>, factor: InS) -> List<Part> {
  if factor.degree() == 0 { return parts }

  var cleared = List<Part>()
  for together in parts.chunks_by(part => part.delay) {
    cleared.append(cancel_remainders_at_delay(together, factor))
  }

  cleared
}

// Takes parts that have one delay. They're left as they are unless their remainders cancel.
fn cancel_remainders_at_delay(parts: [Part], factor: InS) -> List<Part> {
  if not might_remainders_cancel(parts, factor) { return copy parts }

  divisions = divide_each(parts, factor)
  if not do_remainders_cancel(divisions, factor) { return copy parts }

  divisions.map(each => each.divisible).filter(part => not part.ratio.numerator.is_zero())
}

// A quick test that the weights could cancel, and that there's a remainder to take out.
fn might_remainders_cancel(parts: [Part], factor: InS) -> Bool {
  could_cancel(parts.map(part => part.weight))
    and parts.any(part => not part.ratio.numerator.rem(factor).is_zero())
}

// A part with the remainder taken out of its numerator, so that the factor divides it.
data Division { divisible: Part, remainder: InS }

// The parts are put over a common denominator first, so that their remainders can be added up.
fn divide_each(parts: [Part], factor: InS) -> List<Division> {
  var below = List<Factor>()
  for part in parts {
    below = ratio.least_multiple(below, part.ratio.denominator.factors)
  }

  common = roots.product(below)
  parts.map(part => {
    numerator = part.ratio.numerator_over(common)
    remainder = numerator.rem(factor)
    divisible = Part { ..part, ratio: ratio.of(numerator.sub(remainder), below) }
    Division { divisible, remainder }
  })
}

// Returns true if the remainders, each times its part's weight, add up to zero at each power of s.
fn do_remainders_cancel(divisions: [Division], factor: InS) -> Bool {
  for power in 0..factor.degree() {
    terms =
      divisions.map(each => signal.term(each.remainder.coefficient(power), each.divisible.weight))
    if not comes_to_zero(signal.sum(terms)) { return false }
  }

  true
}

pub fn Part.is_plain(self) -> Bool { @delay.is_zero() and @weight == Shape {} }

fn convert_back(problem: Problem, parts: [Part]) -> Answer {
  claim check.is_answer(problem, result.formulas)

  var inverses = List<Inverse>(), total = switched.zero()
  for part in parts {
    split = fractions.split(part.ratio)
    response = signal.sum(split.map(fraction => fraction.in_time()))
    delayed = response.advanced(part.delay.neg()).mul(signal.term(Number.whole(1), part.weight))
    total = total.add(switched.from(part.delay, delayed))
    inverses.push(Inverse { fractions: split, response })
  }

  formulas = problem.input.stretches().map(stretch => total.formula_from(stretch.start))
  if not check.is_answer(problem, formulas) { panic("the answer failed its check") }

  Answer { inverses, formulas }
}
