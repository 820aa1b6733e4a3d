// What the parts of an equation mean. It refuses whatever would make the equation nonlinear, or
// give it a coefficient that isn't constant.
import ./field { Field }
import ./number { Number }
import ./polynomial { Polynomial }
import ./signal { Line, Shape, Signal }
import ./square_root
import ./switched { Switched }

// Coefficient k of `derivatives` multiplies the unknown's kth derivative, and `known` is added.
pub data Linear {
  derivatives: Polynomial<Number> = polynomial.zero(),
  known: Switched = switched.zero(),
  has_impulse: Bool = false,  // true even if the impulse was before 0, or came to zero
}

// `at` is a byte offset in the text that's being read.
pub data Mistake { at: Size, message: Text, names_impulse: Bool = false }

// A message that names an impulse is made here, so that the reader doesn't name it again.
pub fn impulse_mistake(at: Size, message: Str) -> Mistake {
  Mistake { at, message, names_impulse: true }
}

// A name that begins with another comes before it, so that they can be tried in order.
pub table Function | written: Str {
  sinh             | "sinh"
  cosh             | "cosh"
  sin              | "sin"
  cos              | "cos"
  exp              | "exp"
  sqrt             | "sqrt"
  ramp             | "ramp"
  step             | "step"
  u                | "u"
  h                | "H"
  delta            | "delta"
}

pub fn of_number(value: Number) -> Linear { of_signal(signal.constant(value)) }

pub fn time() -> Linear { of_shape(Shape { power: 1 }) }

pub fn euler() -> Linear { of_shape(Shape { growth: Line { offset: Number.whole(1) } }) }

pub fn derivative(order: Size) -> Linear {
  Linear { derivatives: polynomial.monomial(Number.whole(1), order) }
}

pub fn Linear.add(self, other: Linear) -> Linear {
  Linear {
    derivatives: @derivatives.add(other.derivatives),
    known: @known.add(other.known),
    has_impulse: @has_impulse or other.has_impulse,
  }
}

pub fn Linear.neg(self) -> Linear {
  Linear { derivatives: @derivatives.neg(), known: @known.neg(), has_impulse: @has_impulse }
}

pub fn Linear.mul(self, other: Linear, at: Size) -> Linear {
  if other.has_impulse { @refuse_impulse("multiplied by another", at) }
  if not other.is_known() { @refuse_impulse("multiplied by the unknown", at) }
  if not @is_known() { other.refuse_impulse("multiplied by the unknown", at) }
  if Size.of(@known.highest_power() + other.known.highest_power()) is none {
    fail exponent_too_large(at)
  }

  known = @known.mul(other.known)
  has_impulse = @has_impulse or other.has_impulse
  if @is_known() and other.is_known() { return Linear { known, has_impulse } }
  if not @is_known() and not other.is_known() {
    fail Mistake {
      at,
      message: "the equation must be linear, but this multiplies the unknown by itself",
    }
  }

  factor = (if @is_known() { @to_number() } else { other.to_number() }) else fail Mistake {
    at,
    message: "a coefficient must be a constant made of fractions, pi and square roots",
  }

  Linear { derivatives: @derivatives.add(other.derivatives).scale(factor), known, has_impulse }
}

pub fn Linear.reciprocal(self, at: Size) -> Linear {
  @refuse_impulse("in a divisor", at)
  if @to_signal() is some(value) {
    if value.is_zero() { fail Mistake { at, message: "this divides by zero" } }
    if value.terms is [only] and only.shape.power == 0 and only.shape.angle.is_zero() {
      shape = Shape { growth: only.shape.growth.neg() }
      return of_signal(signal.term(only.coefficient.inverse(), shape))
    }
  }

  fail Mistake { at, message: "only a number or an exponential can be a divisor" }
}

pub fn Linear.pow(self, exponent: Linear, at: Size) -> Linear {
  if not @is_known() {
    fail Mistake { at, message: "the unknown can't have a power. Write derivatives with primes" }
  }

  whole = exponent.to_number()?.to_rational() else fail exponent_not_whole(at)
  if whole.denominator.to_int() != 1 { fail exponent_not_whole(at) }

  count = whole.abs().to_int() else fail exponent_too_large(at)
  base = if whole.sign() < 0 { @reciprocal(at) } else { self }
  var product = of_number(Number.whole(1))
  for _ in 0..count { product = product.mul(base, at) }
  product
}

// `at` is where the prime is.
pub fn Linear.differentiated(self, at: Size) -> Linear {
  require @derivatives.is_zero()

  if @has_impulse {
    fail impulse_mistake(at, "the derivative of a jump is an impulse, which can't have a prime")
  }

  known = @known.derivative()
  Linear { known, has_impulse: not known.impulses.is_empty() }
}

pub fn Linear.to_number(self) -> Number? { (try @to_signal()).to_number() }

pub fn Linear.refuse_impulse(self, place: Str, at: Size) {
  if @has_impulse { fail impulse_mistake(at, "an impulse can't be {place}") }
}

pub fn Function.apply(self, argument: Linear, at: Size) -> Linear {
  argument.refuse_impulse("in a function's brackets", at)
  match self {
    :sqrt => root_of(argument, at)
    :sin => of_shape(Shape { angle: @line_in(argument, at), wave: :sin })
    :cos => of_shape(Shape { angle: @line_in(argument, at), wave: :cos })
    :exp => of_signal(exp(@line_in(argument, at)))
    :sinh => hyperbolic(@line_in(argument, at), -1)
    :cosh => hyperbolic(@line_in(argument, at), 1)
    :step | :u | :h => unit_step(@line_in(argument, at), at)
    :ramp => unit_step(@line_in(argument, at), at).mul(argument, at)
    :delta => unit_impulse(argument, at)
  }
}

fn Function.line_in(self, argument: Linear, at: Size) -> Line {
  argument.to_signal()?.to_line() else fail Mistake {
    at,
    message: "{@written} can only be taken of a multiple of t plus a number, such as 2t - 1",
  }
}

// Returns (e^line + sign * e^-line)/2.
fn hyperbolic(line: Line, sign: Int) -> Linear {
  of_signal(exp(line).add(exp(line.neg()).scale(Number.whole(sign))).scale(Number.ratio(1, 2)))
}

pub fn exponent_too_large(at: Size) -> Mistake {
  Mistake { at, message: "this exponent is too large" }
}

fn exponent_not_whole(at: Size) -> Mistake {
  Mistake { at, message: "an exponent must be a whole number, unless its base is e" }
}

// The step is on where the line is positive. So u(1 - t) is on at first, and then switches off.
fn unit_step(line: Line, at: Size) -> Linear {
  if line.slope.is_zero() {
    fail Mistake { at, message: "a switch must depend on t, as in u(t - 2)" }
  }

  rising = Linear { known: switched.step(line.offset.neg().div(line.slope)) }
  if line.slope.sign() > 0 { rising } else { of_number(Number.whole(1)).add(rising.neg()) }
}

// delta(kt - b) is an impulse at b/k, of strength 1/|k|.
fn unit_impulse(argument: Linear, at: Size) -> Linear {
  if argument.to_signal()?.to_line() is some(line) and not line.slope.is_zero() {
    strength = signal.constant(line.slope.abs().inverse())
    return Linear {
      known: switched.impulse(line.offset.neg().div(line.slope), strength),
      has_impulse: true,
    }
  }

  fail impulse_mistake(
    at,
    "an impulse's bracket must be kt - b, with k not zero, as in delta(t - 2)",
  )
}

fn root_of(argument: Linear, at: Size) -> Linear {
  if argument.to_number() is some(value) and square_root.of(value) is some(root) {
    return of_number(root)
  }

  fail Mistake { at, message: "sqrt needs a fraction that isn't negative, as in sqrt(3/2)" }
}

fn Linear.is_known(self) -> Bool { @derivatives.is_zero() }

fn Linear.to_signal(self) -> Signal? {
  if @is_known() { @known.to_signal() } else { none }
}

fn exp(line: Line) -> Signal { signal.term(Number.whole(1), Shape { growth: line }) }

fn of_shape(shape: Shape) -> Linear { of_signal(signal.term(Number.whole(1), shape)) }

fn of_signal(value: Signal) -> Linear { Linear { known: switched.always(value) } }
