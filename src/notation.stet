// Writes numbers and functions of time, in the same notation that the equation is typed in.
import big { Integer }
import ./field { Field }
import ./number { Number, Surd }
import ./rational { Rational }
import ./signal { Line, Shape, Signal }

// One term of a sum. The text has no sign, and no + or - outside brackets.
pub data Summand { is_negative: Bool, text: Text }

pub fn Summand.neg(self) -> Summand { Summand { ..self, is_negative: not @is_negative } }

pub fn plus(text: Str) -> Summand { Summand { is_negative: false, text } }

// Writes 1 - t and not -1 + t.
pub fn sum(summands: [Summand]) -> Text {
  if summands.is_empty() { return "0" }
  if summands is [a, b] and a.is_negative and not b.is_negative { return "{b.text} - {a.text}" }

  var text = if summands[0].is_negative { "-{summands[0].text}" } else { summands[0].text }
  for each in summands[1..] {
    text.add(if each.is_negative { " - {each.text}" } else { " + {each.text}" })
  }

  text
}

// Writes a sum so that it can be a factor.
pub fn grouped(summands: [Summand]) -> Text {
  if summands is [only] and not only.is_negative { only.text } else { "({sum(summands)})" }
}

// Writes 2t and 2(t - 1) with no gap, but 2 sin(t) with one.
pub fn product(factors: [Text]) -> Text {
  if factors.is_empty() { return "1" }

  if factors is [count, next, ..] and count.bytes.all(byte => byte.is_digit()) {
    is_word = next.size > 1 and next[0].is_letter() and next[1].is_letter()
    if not is_word or next.starts_with("pi") { return count + factors[1..].join(" ") }
  }

  factors.join(" ")
}

// Returns no factor for the power 0.
pub fn power(base: Str, exponent: Size) -> List<Text> {
  match exponent {
    0 => []
    1 => [base]
    else => ["{base}^{exponent}"]
  }
}

// Writes the coefficient in front, as in (3/2) t. Returns nothing if it's zero.
pub fn multiple(coefficient: Number, factors: [Text]) -> List<Summand> {
  if coefficient.is_zero() or factors.is_empty() { return number_terms(coefficient) }

  written = Written(coefficient)
  if written.bottom.is_empty() { return [written.around(factors, [])] }

  size = written.around([], [])
  [Summand { ..size, text: "({size.text}) {product(factors)}" }]
}

// Makes the coefficient part of one fraction, as in 3t/2. Returns nothing if it's zero.
pub fn quotient(coefficient: Number, above: [Text], below: [Text] = []) -> List<Summand> {
  if coefficient.is_zero() { [] } else { [Written(coefficient).around(above, below)] }
}

pub fn of_number(value: Number) -> Text { sum(number_terms(value)) }

// Leaves the brackets off a number such as 1 + pi.
pub fn number_terms(value: Number) -> List<Summand> {
  is_whole = value.bottom().degree() == 0 and common_denominator([value]).is_one()
  if is_whole { monomials(value.top()).map(each => each.summand()) } else { quotient(value, []) }
}

// Writes f(t - delay), where the signal is f(t).
pub fn terms(f: Signal, delay: Number = Number.whole(0)) -> List<Summand> {
  f.terms.flat_map(term => multiple(term.coefficient, shape_factors(term.shape, delay)))
}

// Writes the factors times f(t - delay).
pub fn times_signal(factors: [Text], f: Signal, delay: Number = Number.whole(0)) -> List<Summand> {
  if factors.is_empty() or f.is_zero() { return terms(f, delay) }
  if f.terms is [only] {
    return multiple(only.coefficient, factors + shape_factors(only.shape, delay))
  }

  [plus("{product(factors)} ({sum(terms(f, delay))})")]
}

pub fn of_signal(f: Signal) -> Text { sum(terms(f)) }

pub fn shape_factors(shape: Shape, delay: Number = Number.whole(0)) -> List<Text> {
  var factors = power(grouped(time_since(delay)), shape.power)
  if not shape.growth.is_zero() { factors.push(exponential(line_terms(shape.growth, delay))) }
  if not shape.angle.is_zero() {
    factors.push("{shape.wave.name}({sum(line_terms(shape.angle, delay))})")
  }

  factors
}

pub fn exponential(exponent: [Summand]) -> Text {
  text = sum(exponent)
  if text == "1" { "e" } else if text == "t" { "e^t" } else { "e^({text})" }
}

// Returns u(t - start), or no factor for a start of 0.
pub fn step(start: Number) -> List<Text> {
  if start.is_zero() { [] } else { ["u({sum(time_since(start))})"] }
}

pub fn impulse(time: Number) -> Text { "delta({sum(time_since(time))})" }

pub fn time_since(start: Number) -> List<Summand> { [plus("t")].list() + quotient(start.neg(), []) }

fn line_terms(line: Line, delay: Number) -> List<Summand> {
  time = time_since(delay)
  moving = if line.slope.is_one() { time } else { quotient(line.slope, [grouped(time)]) }
  moving + number_terms(line.offset)
}

// A number that isn't zero, as a sign and the positive factors above and below a fraction bar.
data Written { is_negative: Bool, top: List<Text>, bottom: List<Text> }

fn Written.new(value: Number) -> Written {
  below = number.of_polynomial(value.bottom())
  multiplier = common_denominator([value]).mul(below.abs())
  Written {
    is_negative: value.sign() < 0,
    top: whole_factors(value.abs().mul(multiplier)),
    bottom: whole_factors(multiplier),
  }
}

fn Written.around(self, above: [Text], below: [Text]) -> Summand {
  top = product(@top + above)
  text = match @bottom + below {
    [] => top
    [only] => "{top}/{only}"
    several => "{top}/({product(several)})"
  }

  Summand { is_negative: @is_negative, text }
}

// Returns the least whole number that clears every fraction from these numbers' coefficients.
pub fn common_denominator(values: [Number]) -> Number {
  var common = Integer.from_int(1)
  for value in values {
    above = value.top().flat_map(surd => surd.multiplier.coefficients)
    for each in above + value.bottom().coefficients {
      common = rational.lcm(common, each.denominator)
    }
  }

  Number.of(Rational.of_integer(common))
}

// Takes a positive number that has no fraction in it.
fn whole_factors(value: Number) -> List<Text> {
  match monomials(value.top()) {
    [only] => only.factors
    several => [grouped(several.map(each => each.summand()))]
  }
}

// A whole number times a power of pi times a square root.
data Monomial { is_negative: Bool, factors: List<Text> }

fn Monomial.summand(self) -> Summand {
  Summand { is_negative: @is_negative, text: product(@factors) }
}

fn monomials(surds: [Surd]) -> List<Monomial> {
  var found = List<Monomial>()
  for surd in surds {
    for exponent, coefficient in surd.multiplier.coefficients {
      if coefficient.is_zero() { continue }

      var factors = power("pi", exponent)
      if not coefficient.abs().is_one() { factors.insert(0, "{coefficient.numerator.abs()}") }
      if not surd.is_plain() { factors.push("sqrt({surd.radicand})") }
      found.push(Monomial { is_negative: coefficient.sign() < 0, factors })
    }
  }

  found
}
