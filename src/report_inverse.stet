// The second half of the working, which leads from Y(s) back to a function of time.
import ./field { Field }
import ./fractions { Fraction }
import ./notation { Summand, plus }
import ./number { Number }
import ./page { Page }
import ./ratio { Ratio }
import ./report_transform { part_name, part_number }
import ./roots { Factor, InS }
import ./s_notation
import ./solve { Answer, Working }

// One constant of a partial fraction expansion. `unit` is the fraction that it multiplies.
data Constant { name: Text, value: Number, unit: Fraction }

pub fn add_fractions(edit out: Page, working: Working, answer: Answer) {
  out.step("Split into partial fractions")
  for at, part in working.parts {
    name = part_name(out, working, at)
    if earlier_multiple(working, at) is some((earlier, factor)) {
      out.line(
        "{name} = {notation.sum(notation.multiple(factor, [part_name(out, working, earlier)]))}"
      )
    } else {
      add_expansion(edit out, name, part.ratio, answer.inverses[at].fractions)
    }
  }
}

pub fn add_inverses(edit out: Page, working: Working, answer: Answer) {
  out.step("Convert each fraction back")
  for at, inverse in answer.inverses {
    name = response_name(out, working, at, "t")
    if earlier_multiple(working, at) is some((earlier, factor)) {
      scaled = notation.sum(notation.multiple(factor, [response_name(out, working, earlier, "t")]))
      out.line("{name} = {scaled} = {notation.of_signal(inverse.response)}")
      continue
    }

    for each in constants_of(out, inverse.fractions) {
      if each.value.is_zero() { continue }
      in_time = each.unit.in_time().scale(each.value)
      out.line("L^-1\{{notation.sum(each.filled_in())}} = {notation.of_signal(in_time)}")
    }

    out.line("{name} = {notation.of_signal(inverse.response)}")
  }
}

// Returns a name such as y2(t - 1).
pub fn response_name(out: Page, working: Working, at: Size, time: Str) -> Text {
  "{out.derivative(0)}{part_number(working, at)}({time})"
}

// The two edges of a pulse give the same ratio but for a factor, so only the first is worked out.
fn earlier_multiple(working: Working, at: Size) -> (Size, Number)? {
  this = working.parts[at].ratio
  for earlier, part in working.parts[..at] {
    factor = this.numerator.leading().div(part.ratio.numerator.leading())
    if part.ratio.scale(factor) == this { return (earlier, factor) }
  }

  none
}

fn add_expansion(edit out: Page, name: Str, whole: Ratio, split: [Fraction]) {
  constants = constants_of(out, split)
  result = notation.sum(constants.flat_map(each => each.filled_in()))
  if split.size == 1 { return out.line("{name} = {result}") }

  out.line(
    "{name} = {notation.sum(constants.flat_map(each => each.written(Number.whole(1), [each.name])))}"
  )

  out.detail("Multiply by the denominator:")
  cleared =
    constants.map(each => plus(notation.product([each.name].list() + each.cofactors(whole))))
  out.detail("  {s_notation.of_polynomial(whole.numerator)} = {notation.sum(cleared)}")

  out.detail("Compare the coefficients:")
  denominator = roots.product(whole.denominator.factors)
  expanded = constants.map(each => {
    each.unit.numerator().mul(denominator.without(roots.product([each.factor()])))
  })

  for power in reverse 0..denominator.degree() {
    var summands = List<Summand>()
    for at, each in constants {
      summands.append(notation.multiple(expanded[at].coefficient(power), [each.name]))
    }

    wanted = notation.of_number(whole.numerator.coefficient(power))
    out.detail("  s^{power}: {notation.sum(summands)} = {wanted}")
  }

  out.detail("Solve:")
  out.detail(
    "  " + constants.map(each => "{each.name} = {notation.of_number(each.value)}").join(", ")
  )
  out.line("{name} = {result}")
}

// A fraction over a quadratic has two constants, one for its cosine and one for its sine.
fn constants_of(out: Page, split: [Fraction]) -> List<Constant> {
  zero = Number.whole(0)
  one = Number.whole(1)
  var found = List<(Number, Fraction)>()
  for each in split {
    if not each.root.is_real() {
      found.push((each.slope, Fraction { ..each, slope: one, constant: zero }))
    }

    found.push((each.constant, Fraction { ..each, slope: zero, constant: one }))
  }

  names = out.constants(found.size)
  List.filled_by(found.size, at => Constant {
    name: names[at],
    value: found[at].0,
    unit: found[at].1,
  })
}

fn Constant.factor(self) -> Factor { Factor { root: @unit.root, multiplicity: @unit.power } }

fn Constant.above(self) -> List<Text> {
  if @unit.slope.is_zero() { [] } else { [s_notation.shifted_s(@unit.root)] }
}

fn Constant.written(self, coefficient: Number, before: [Text]) -> List<Summand> {
  notation.quotient(coefficient, before + @above(), s_notation.of_factor(@factor()))
}

fn Constant.filled_in(self) -> List<Summand> { @written(@value, []) }

// Returns what multiplies this constant once the whole denominator is cleared.
fn Constant.cofactors(self, whole: Ratio) -> List<Text> {
  var rest = copy whole.denominator
  for edit factor in rest.factors {
    if factor.root == @unit.root { factor.multiplicity -= @unit.power }
  }

  @above() + s_notation.factors(rest)
}
