// Reads one side of an equation, such as "y'' + 4y" or "3 sin(2t) u(t - pi)". The rules on what's
// refused along the way are in ambiguous.stet, misplaced.stet and linear.stet.
import big { Integer }
import scan { Scanner }
import ./ambiguous
import ./brackets
import ./field { Field }
import ./linear { Function, Linear, Mistake, impulse_mistake }
import ./misplaced
import ./number { Number }
import ./rational { Rational }

const digits = ascii_set("0123456789")
const letters = ascii_set_where(c => c is 'a'..='z' | 'A'..='Z')

// `unknown` is the letter that stands for the function to be found.
pub fn parse(edit input: Scanner, unknown: Str) -> Linear {
  var total = parse_product(edit input, unknown)
  loop {
    if input.eat_token("+") {
      total = total.add(parse_product(edit input, unknown))
    } else if input.eat_token("-") {
      total = total.add(parse_product(edit input, unknown).neg())
    } else {
      return total
    }
  }
}

// Factors that stand side by side are multiplied, so 1/2 t is half of t.
fn parse_product(edit input: Scanner, unknown: Str) -> Linear {
  var product = parse_factor(edit input, unknown)
  loop {
    _ = input.skip_to_token()
    at = input.offset()
    if input.eat("/") {
      product = product.mul(parse_factor(edit input, unknown).reciprocal(at), at)
    } else if input.eat("*") or is_factor_next(edit input) {
      product = product.mul(parse_factor(edit input, unknown), at)
    } else {
      return product
    }
  }
}

fn is_factor_next(edit input: Scanner) -> Bool {
  input.skip_to_token() is some(next) and (next == '(' or next.is_letter())
}

// A factor is any signs, then a base, and perhaps an exponent.
fn parse_factor(edit input: Scanner, unknown: Str) -> Linear {
  max_depth 200

  if input.eat_token("-") { return parse_factor(edit input, unknown).neg() }
  if input.eat_token("+") { return parse_factor(edit input, unknown) }

  base = parse_base(edit input, unknown)
  if input.eat_token("^") { parse_power(edit input, unknown, base) } else { base }
}

// A switch at 0 counts inside a primed bracket. Anywhere else, it has already happened. Every value
// is built from bases, so this is the only place that has to know.
fn parse_base(edit input: Scanner, unknown: Str) -> Linear {
  atom = parse_atom(edit input, unknown)
  if not atom.known.has_switch_at_zero() { return atom }
  if brackets.find_enclosing_prime(input.text, input.offset()) is not none { return atom }

  Linear { ..atom, known: atom.known.without_switch_at_zero() }
}

// Reads the exponent that follows a ^, and returns the base to that power.
fn parse_power(edit input: Scanner, unknown: Str, base: Linear) -> Linear {
  is_bracketed = input.skip_to_token() == '('
  at = input.offset()
  misplaced.refuse_primed_bracket(input, "an exponent's")
  exponent = parse_factor(edit input, unknown)
  base.refuse_impulse("in a power", at)
  exponent.refuse_impulse("in a power", at)
  if base != linear.euler() { return base.pow(exponent, at) }

  if not is_bracketed {
    ambiguous.refuse(:bare_exponent(exponent.to_number() is not none), input, unknown, at)
  }

  Function.exp.apply(exponent, at)
}

fn parse_atom(edit input: Scanner, unknown: Str) -> Linear {
  next = input.skip_to_token()
  at = input.offset()
  if next == '(' { return parse_with_primes(edit input, unknown) }
  if next is some('0'..='9' | '.') { return parse_number(edit input, unknown) }

  for function in Function.all {
    if not input.eat(function.written) { continue }
    if function is :delta { return parse_impulse(edit input, unknown, at) }
    if function.written.size == 1 and input.peek_byte() is some(byte) and byte.is_letter() {
      fail unknown_name(edit input, unknown)
    }

    if input.skip_to_token() != '(' {
      fail Mistake {
        at,
        message: "{function.written} needs brackets, as in {function.written}(2t)",
      }
    }

    misplaced.refuse_primed_bracket(input, "a function's")
    return function.apply(parse_bracketed(edit input, unknown), at)
  }

  if input.eat("pi") { return linear.of_number(Number.pi()) }
  if input.eat("t") { return linear.time() }
  if input.peek_byte() == 'e' { return parse_euler(edit input, unknown) }
  if input.eat(unknown) { return parse_derivative(edit input, unknown) }
  if next is some(byte) and byte.is_letter() { fail unknown_name(edit input, unknown) }

  fail Mistake { at, message: "expected a number, a name or a bracket" }
}

// Reads a bracket, and differentiates it once for each prime that comes straight after.
fn parse_with_primes(edit input: Scanner, unknown: Str) -> Linear {
  var value = parse_bracketed(edit input, unknown)
  while input.eat("'") { value = value.differentiated(input.offset() - 1) }
  value
}

fn parse_bracketed(edit input: Scanner, unknown: Str) -> Linear {
  _ = input.eat_token("(")
  inside = parse(edit input, unknown)
  if not input.eat_token(")") { fail Mistake { at: input.offset(), message: "expected )" } }

  inside
}

// Reads the bracket that follows delta. Whatever is wrong in it, the message names the impulse.
fn parse_impulse(edit input: Scanner, unknown: Str, at: Size) -> Linear {
  if input.skip_to_token() != '(' {
    fail impulse_mistake(at, "an impulse needs brackets, as in delta(t - 2)")
  }

  argument = parse_bracketed(edit input, unknown) catch Mistake(mistake) {
    if mistake.names_impulse { fail mistake }
    fail impulse_mistake(mistake.at, "in this impulse's bracket, {mistake.message}")
  }

  Function.delta.apply(argument, at)
}

fn parse_euler(edit input: Scanner, unknown: Str) -> Linear {
  at = input.offset()
  _ = input.eat("e")
  ambiguous.refuse(:constant_e, input, unknown, at)
  linear.euler()
}

// Reads what follows the unknown's letter: its primes, and perhaps "(t)".
fn parse_derivative(edit input: Scanner, unknown: Str) -> Linear {
  order = input.eat_while("'").size
  misplaced.refuse_around_unknown(input, unknown)
  if not input.eat("(t)") and input.peek_byte() == '(' {
    fail Mistake {
      at: input.offset(),
      message: "in the equation, {unknown} can only be taken at the time t",
    }
  }

  linear.derivative(order)
}

// Reads a number such as 12, 0.25 or 4.7e-6, exactly.
fn parse_number(edit input: Scanner, unknown: Str) -> Linear {
  at = input.offset()
  whole = input.eat_while(digits)
  fraction = if input.eat(".") { input.eat_while(digits) } else { "" }
  written = whole + fraction
  value = Integer.parse_decimal(written, written.size)
    else fail Mistake { at, message: "expected a digit" }

  scale = parse_scale(edit input, unknown, at)
  ambiguous.refuse(:number_before_capital_e, input, unknown, input.offset())
  linear.of_number(
    Number.of(Rational.of_integer(value).mul(scale).div(power_of_ten(fraction.size)))
  )
}

// Reads the e-6 of 4.7e-6, or returns 1 if there's no such part. `at` is where the number began.
fn parse_scale(edit input: Scanner, unknown: Str, at: Size) -> Rational {
  var ahead = input
  if not ahead.eat("e") { return Rational.whole(1) }

  is_negative = not ahead.eat("+") and ahead.eat("-")
  exponent = ahead.eat_while(digits)
  if exponent.is_empty() { return Rational.whole(1) }

  ambiguous.refuse(:number_with_e, ahead, unknown, input.offset())
  input = ahead

  places = exponent.to_int() else fail linear.exponent_too_large(at)
  scale = power_of_ten(Size.of(places) else fail linear.exponent_too_large(at))
  if is_negative { scale.inverse() } else { scale }
}

fn power_of_ten(places: Size) -> Rational { Rational.of_integer(Integer.from_int(10).pow(places)) }

fn unknown_name(edit input: Scanner, unknown: Str) -> Mistake {
  before = input.text_since(0)
  var at = before.size
  while at > 0 and letters.has(before[at - 1]) { at -= 1 }
  _ = input.eat_while(letters)
  word = input.text_since(at)
  names = Function.all.map(function => function.written).join(", ")
  Mistake {
    at,
    message: "\"{word}\" isn't known. Use numbers, and {unknown}, t, e, pi, {names}",
    names_impulse: word.contains("impulse"),  // The message quotes the word.
  }
}
