// The answer, what it means, and its check.
import ./check { Jump, Substitution }
import ./field { Field }
import ./notation { Summand, plus }
import ./outlook { Outlook }
import ./page { Page }
import ./problem { Problem }
import ./report_inverse { response_name }
import ./report_transform
import ./resonance
import ./roots { Exponent }
import ./s_notation
import ./solve { Answer, Working }

pub fn add_resonance(edit out: Page, problem: Problem) {
  out.step("Look for resonance")
  var is_found = false
  for stretch in problem.input.stretches() {
    input = problem.input.formula_from(stretch.start)
    for exponent in resonance.exponents(problem.characteristic, input) {
      is_found = true
      written = s_notation.of_exponent(exponent, out.imaginary_unit())
      out.line(
        "Resonance for {page.range(stretch)}: the input's exponent {written} is a root of the system."
      )
      out.detail(effect(exponent, exponent.multiplicity_in(problem.characteristic)))
    }
  }

  if not is_found {
    out.line("None: no exponent of the input is a root of the system.")
  }
}

fn effect(exponent: Exponent, multiplicity: Size) -> Text {
  factor = notation.product(notation.power("t", multiplicity))
  trend = if exponent.rate.sign() < 0 {
    "but it still fades"
  } else {
    "and grows while that input is on"
  }

  "That part of the response gains a factor of {factor}, {trend}."
}

pub fn add_answer(edit out: Page, problem: Problem, working: Working, answer: Answer) {
  proved require check.is_answer(problem, answer.formulas)

  out.step("Answer")
  var by_name = List<Summand>(), in_full = List<Summand>()
  for at, part in working.parts {
    factors = notation.shape_factors(part.weight) + notation.step(part.delay)
    name = response_name(out, working, at, notation.sum(notation.time_since(part.delay)))
    by_name.push(plus(notation.product(factors + [name])))
    in_full.append(notation.times_signal(factors, answer.inverses[at].response, part.delay))
  }

  whole = "{problem.unknown}(t)"
  if not report_transform.is_one_part(working) and not working.parts.is_empty() {
    out.line("{whole} = {notation.sum(by_name)}")
  }

  out.line("{whole} = {notation.sum(in_full)}")
  stretches = problem.input.stretches()
  if stretches.size == 1 { return }

  for at, stretch in stretches {
    out.line("For {page.range(stretch)}:")
    out.detail("{whole} = {notation.of_signal(answer.formulas[at])}")
  }
}

pub fn add_fading_and_lasting(edit out: Page, problem: Problem, answer: Answer) {
  proved require check.is_answer(problem, answer.formulas)

  out.step("Separate the fading part from the lasting one")
  for at, stretch in problem.input.stretches() {
    (fading, lasting) = answer.formulas[at].fading_and_lasting()
    out.line("For {page.range(stretch)}:")
    out.detail("fading:  {notation.of_signal(fading)}")
    out.detail("lasting: {notation.of_signal(lasting)}")
    if stretch.end is none {
      out.line("In the long run, {problem.unknown} {in_words(outlook.of(lasting))}.")
    }
  }
}

fn in_words(future: Outlook) -> Text {
  match future {
    :grows => "grows without bound"
    :settles(limit) => "settles at {notation.of_signal(limit)}"
    :oscillates => "keeps oscillating, and stays bounded"
  }
}

pub fn add_check(edit out: Page, problem: Problem, answer: Answer) {
  proved require check.is_answer(problem, answer.formulas)

  out.step("Check by differentiating")
  for each in check.substitute(problem, answer.formulas) {
    out.line("For {page.range(each.stretch)}:")
    for order, derivative in each.derivatives {
      out.detail("{out.derivative(order)} = {notation.of_signal(derivative)}")
    }

    left = report_transform.left_side(out, problem)
    input = if each.jump is none { "the input" } else { "the input after the impulse" }
    out.detail("{left} = {notation.of_signal(each.left_side)}, which is {input}")

    time = notation.of_number(each.stretch.start)
    source = if each.stretch.start.is_zero() { "as given" } else { "as just before the switch" }
    for order, value in each.values {
      if order == problem.order() - 1 and each.jump is some(jump) {
        add_jump(edit out, problem, each, jump)
      } else {
        out.detail("{out.derivative(order)}({time}) = {notation.of_signal(value)}, {source}")
      }
    }
  }
}

fn add_jump(edit out: Page, problem: Problem, each: Substitution, jump: Jump) {
  order = problem.order() - 1
  size = notation.of_signal(jump.size)
  time = notation.of_number(each.stretch.start)
  before = notation.of_signal(each.before[order])
  after = notation.of_signal(each.values[order])
  out.detail("{out.derivative(order)} jumps by {size} at t = {time}, from {before} to {after}")

  leading = notation.multiple(problem.characteristic.leading(), [out.derivative(problem.order())])
  strength = notation.of_signal(jump.leading_strength)
  out.detail("so {notation.sum(leading)} has an impulse of strength {strength}, as the input does")
}
