// The first half of the working, which leads from the problem to Y(s).
import ./field { Field }
import ./notation { Summand, plus }
import ./page { Page }
import ./problem { Problem }
import ./roots { InS }
import ./s_notation
import ./signal { Shape, Term }
import ./solve { Working }
import ./switched { Impulse, Piece }
import ./transform { Drive }

// Restates the problem, so that the reader can see how it was understood.
pub fn add_problem(edit out: Page, problem: Problem) {
  out.heading("Problem")
  pieces = problem.input.pieces().flat_map(piece => {
    notation.times_signal(notation.step(piece.start), piece.signal)
  })

  impulses = problem.input.impulses.flat_map(impulse => as_stated(impulse))
  out.line("{left_side(out, problem)} = {notation.sum(pieces + impulses)}")
  out.line(
    List
      .filled_by(problem.order(), order => {
        "{out.derivative(order)}(0) = {notation.of_number(problem.starting_values[order])}"
      })
      .join(", ")
  )
}

fn as_stated(impulse: Impulse) -> List<Summand> {
  notation.times_signal([notation.impulse(impulse.time)], impulse.factor)
}

pub fn left_side(out: Page, problem: Problem) -> Text {
  var summands = List<Summand>()
  for order in reverse 0..=problem.order() {
    summands.append(notation.multiple(problem.characteristic.coefficient(order), [
      out.derivative(order),
    ]))
  }

  notation.sum(summands)
}

pub fn add_derivatives(edit out: Page, problem: Problem) {
  out.step("Transform the derivatives")
  for order in 0..=problem.order() {
    if order > 0 and problem.characteristic.coefficient(order).is_zero() { continue }

    main = plus(notation.product(notation.power("s", order) + ["{out.transformed()}(s)"]))
    by_name = List.filled_by(order, lower => {
      plus(
        notation.product(notation.power("s", order - 1 - lower) + ["{out.derivative(lower)}(0)"])
      ).neg()
    })

    by_value = s_notation.terms(transform.starting_terms(problem.starting_values, order).neg())
    out.line(page.equalities([
      "L\{{out.derivative(order)}}",
      notation.sum([main].list() + by_name),
      notation.sum([main].list() + by_value),
    ]))
  }

  if problem.input.impulse_times().any(time => time.is_zero()) {
    out.line("The starting values are those just before the impulse at t = 0.")
  }
}

pub fn add_input(edit out: Page, problem: Problem, drives: [Drive]) {
  out.step("Transform the input")
  var total = List<Summand>()
  for piece in problem.input.pieces() {
    own = drives.filter(drive => drive.delay == piece.start)
    add_rewriting(edit out, piece, own)
    for drive in own {
      for term in drive.g.terms {
        in_time = notation.multiple(term.coefficient, delayed_factors(drive, term.shape))
        in_s = s_notation.of_ratio(
          transform.of_term(term),
          s_notation.delay_factors(drive.weight, drive.delay),
        )
        out.line("L\{{notation.sum(in_time)}} = {notation.sum(in_s)}")
        total.append(in_s)
      }
    }
  }

  for impulse in problem.input.impulses { total.append(add_impulse(edit out, impulse)) }

  out.line("{out.input()} = {notation.sum(total)}")
}

// Shows how an impulse is transformed, and returns its transform.
fn add_impulse(edit out: Page, impulse: Impulse) -> List<Summand> {
  // As in step 3, a plain number comes before a term such as sin(1).
  terms = impulse.strength().terms.sorted_by(term => term.shape != Shape {})
  if impulse.factor.has_time() {
    taken = terms.flat_map(term => weighted(impulse, term))
    out.line("Take the impulse's factor at t = {notation.of_number(impulse.time)}:")
    out.detail("{notation.sum(as_stated(impulse))} = {notation.sum(taken)}")
  }

  var total = List<Summand>()
  for term in terms {
    in_s = s_notation.of_ratio(
      transform.of_impulse(term.coefficient),
      s_notation.delay_factors(term.shape, impulse.time),
    )
    out.line("L\{{notation.sum(weighted(impulse, term))}} = {notation.sum(in_s)}")
    total.append(in_s)
  }

  total
}

// Writes one term of an impulse's strength, as in 2 sin(1) delta(t - 1).
fn weighted(impulse: Impulse, term: Term) -> List<Summand> {
  notation.multiple(
    term.coefficient,
    notation.shape_factors(term.shape) + [notation.impulse(impulse.time)],
  )
}

fn delayed_factors(drive: Drive, shape: Shape) -> List<Text> {
  notation.shape_factors(drive.weight)
    + notation.step(drive.delay)
    + notation.shape_factors(shape, drive.delay)
}

// Shows a piece of the input in the form that the table of transforms needs.
fn add_rewriting(edit out: Page, piece: Piece, drives: [Drive]) {
  given = notation.of_signal(piece.signal)
  rewritten = notation.sum(drives.flat_map(drive => {
    notation.times_signal(notation.shape_factors(drive.weight), drive.g, drive.delay)
  }))

  if not piece.start.is_zero() {
    delay = notation.product(s_notation.delay_factors(Shape {}, piece.start))
    since = notation.sum(notation.time_since(piece.start))
    out.line(
      "After the switch at t = {notation.of_number(piece.start)}, work in {since} and multiply by {delay}:"
    )
    if rewritten != given { out.detail("{given} = {rewritten}") }
  } else if rewritten != given {
    out.line("{given} = {rewritten}")
  }
}

pub fn add_solving(edit out: Page, problem: Problem, working: Working) {
  whole = "{out.transformed()}(s)"
  out.step("Solve for {whole}")
  system = notation.grouped(s_notation.terms(problem.characteristic))
  left = [plus("{system} {whole}")].list() + s_notation.terms(working.starting_terms.neg())
  right = [plus(out.input())].list() + s_notation.terms(working.starting_terms)
  out.line("{notation.sum(left)} = {out.input()}")
  out.line("{whole} = {notation.grouped(right)}/{s_notation.as_divisor(problem.characteristic)}")
  add_roots(edit out, problem.characteristic, working)

  if not is_one_part(working) {
    var summands = List<Summand>()
    for at, part in working.parts {
      factors = s_notation.delay_factors(part.weight, part.delay)
      summands.push(plus(notation.product(factors + [part_name(out, working, at)])))
    }

    out.line("{whole} = {notation.sum(summands)}")
  }

  for at, part in working.parts {
    out.line("{part_name(out, working, at)} = {notation.sum(s_notation.of_ratio(part.ratio))}")
  }
}

fn add_roots(edit out: Page, characteristic: InS, working: Working) {
  if working.roots.factors.is_empty() { return }

  expanded = s_notation.of_polynomial(characteristic)
  factored = s_notation.of_product(characteristic.leading(), working.roots)
  if factored != expanded { out.line("{expanded} = {factored}") }

  listed = working.roots.factors.map(factor => {
    root = s_notation.of_exponent(factor.root, out.imaginary_unit())
    if factor.multiplicity == 1 { root } else { "{root} (multiplicity {factor.multiplicity})" }
  })

  label = if working.roots.unsplit.degree() == 0 { "Roots" } else { "Some of the roots" }
  out.line("{label} of the system: {listed.join(", ")}")
}

// Returns Y1(s) for the first part, or just Y(s) if that's all there is.
pub fn part_name(out: Page, working: Working, at: Size) -> Text {
  "{out.transformed()}{part_number(working, at)}(s)"
}

pub fn part_number(working: Working, at: Size) -> Text {
  if is_one_part(working) { "" } else { "{at + 1}" }
}

pub fn is_one_part(working: Working) -> Bool { working.parts is [only] and only.is_plain() }
