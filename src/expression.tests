fn read(text: Str) -> Linear {
  var input = scan.new(text)
  value = parse(edit input, "y")
  input.expect_end()
  value
}

test "operators bind as they do on paper" {
  expect read("1 - 2 - 3*4^2/8").to_number() == Number.whole(-7)
  expect read("-2^2").to_number() == Number.whole(-4)
  expect read("2^3^2").to_number() == Number.whole(512)
  expect read("1/2 t") == read("t/2")
  expect read("2te^-t sin(pit)") == read("2*t*exp(-t)*sin(pi*t)")
  expect read("3(y'' + y(t))") == read("3y''(t) + 3y")
}

test "decimals are exact" {
  expect read("0.1 + .2").to_number() == Number.ratio(3, 10)
  expect read("4.7e-6").to_number() == Number.ratio(47, 10_000_000)
  expect read("2e+3").to_number() == Number.whole(2000)
  expect read("2e^3") == read("2 exp(3)")
}

test "there are several ways to write a switch" {
  expect read("H(2t - 2)") == read("step(t - 1)")
  expect read("ramp(t - 1)") == read("(t - 1) u(t - 1)")
  expect read("u(t) + u(t + 1)") == read("2")
}

test "an impulse is scaled by its bracket, and takes the steps that are on at its time" {
  (text, meaning) = each(
    ("delta(2t - 6)", "delta(t - 3)/2"),
    ("delta(6 - 2t)", "delta(t - 3)/2"),
    ("delta(pi t - pi)", "delta(t - 1)/pi"),
    ("delta(-t)", "delta(t)"),
    ("delta(t - 1) + 2delta(1 - t)", "3delta(t - 1)"),
    ("delta(t + 1e-30) + delta(t)", "delta(t)"),
    ("u(t - 2) delta(t - 2)", "delta(t - 2)"),
    ("u(2 - t) delta(t - 2)", "0delta(t)"),
    ("(u(t) + 2u(-t)) delta(t)", "delta(t)"),
    ("(1 + delta(t - 2)) ramp(t - 1)", "ramp(t - 1) + (t - 1) delta(t - 2)"),
    ("delta(t - 1)/e^t", "e^(-t) delta(t - 1)"),
    ("(y' - delta(t))/2", "y'/2 - delta(t)/2"),
  )
  expect read(text) == read(meaning)
}

test "a mistake is located" {
  expect read("1 + e^-2t") fails Mistake { at: 6, .. }
  expect read("1 + sin 2t") fails Mistake { at: 4, .. }
  expect read("1 + (2") fails Mistake { at: 6, message: "expected )", .. }
  expect read("1 + ") fails Mistake { at: 4, .. }
  expect read("y(t - 1)") fails Mistake { at: 1, .. }
  expect read("2 tan(t)") fails Mistake { at: 2, .. }
  expect read("t^0.5") fails Mistake { at: 2, .. }
  expect read("sin(t^2)") fails Mistake { at: 0, .. }
  expect read("5e0t") fails Mistake { at: 1, .. }
  expect read("sin(1e3t)") fails Mistake { at: 5, .. }
  expect read("1e99999999999999999999") fails Mistake { at: 0, .. }
  expect read("(".repeat(5000)) fails TooDeep {}
}

test "a word that isn't known is named in full" {
  word = each("dirac", "tan", "Heaviside", "unit", "erf", "tent")
  _ = read("2 {word}(t - 1)") catch Mistake(mistake) {
    expect mistake.at == 2 and mistake.message.starts_with("\"{word}\" isn't known")
    return
  }

  panic("{word} was accepted")
}

test "the constant e may not run into any name" {
  name = each("t", "e", "pi", "y", "sin(t)", "exp(t)", "u(t - 1)", "H(t - 1)", "delta(t)")
  _ = read("2e{name}") catch Mistake(mistake) {
    expect mistake.at == 1 and mistake.message.contains("ambiguous")
    return
  }

  panic("e{name} was accepted")
}

test "e^-2t is refused when it's written with a fraction or a star too" {
  expect read(each("e^-1/2t", "e^-2*t", "e^-pi/2 t")) fails Mistake { at: 2, .. }
}

table Joint | written: Str {
  beside    | " "
  times     | "*"
  over      | " / "
}

table Operand | written: Str {
  root        | "sqrt(2)"
  pi          | "pi"
  half        | "(1/2)"
  time        | "t"
  since       | "(t - 1)"
}

type Factors = List<(Joint, Operand)> where it.size <= 3

test "an exponent that begins with a number is read whole or refused" (rest: Factors) {
  first = each("2", "-0.5", "-pi", "-(1/3)", "sqrt(2)")
  exponent = first + rest.map(((joint, operand)) => joint.written + operand.written).join("")
  value = read("e^{exponent}") catch Mistake(_) {
    expect not rest.is_empty()
    return
  }

  expect value == read("exp({exponent})")
}

test "a power of a power that's too large to count is refused" {
  expect read("(((((t^1000)^1000)^1000)^1000)^1000)^1000") fails Mistake {
    at: 37,
    message: "this exponent is too large",
    ..,
  }

  half = "((((((t^256)^256)^256)^256)^256)^256)^200"
  for text in ["delta(t) {half} {half}", "(u(-t) {half} {half})'"] {
    expect read(text) fails Mistake { message: "this exponent is too large", .. }
  }
}

type Exponent = Int where 1 <= it <= 40
type Exponents = List<Exponent> where it.size <= 4

test "powers of t add and multiply exactly, or are refused just when they don't fit" (
  outer: Exponents,
  is_switched: Bool,
) {
  var text = if is_switched { "t u(t - 1)" } else { "t" }, power = Integer.from_int(1)
  for exponent in List.filled(24, Exponent(4)) + outer {
    text = "({text})^{exponent}"
    power = power.mul_int(exponent)
  }

  squared = if power.mul_int(2).to_int() is some(n) { Size.of(n) } else { none }
  value = read("{text} * {text}") catch Mistake(mistake) {
    expect squared is none and mistake.message == "this exponent is too large"
    return
  }

  expect value.known.pieces()[0].signal.terms[0].shape.power == squared
}

test "what only looks like an ambiguous form is read as it stands" {
  (text, meaning) = each(
    ("3e - t", "3*exp(1) - t"),
    ("3e -t", "3*exp(1) - t"),
    ("e sin(t)", "exp(1)*sin(t)"),
    ("e*t", "exp(1)*t"),
    ("e ^t", "exp(t)"),
    ("2e+3", "2000"),
    ("5e-2 t", "t/20"),
    ("5e-2*t", "t/20"),
    ("5e-2pi t", "pi*t/20"),
    ("1e-3y'", "y'/1000"),
    ("y/1e-4", "10000*y"),
    ("e^-t sin(t)/2", "exp(-t)*sin(t)/2"),
    ("e^(-t)/2", "exp(-t)/2"),
    ("e^ (-t) / 2", "exp(-t)/2"),
  )
  expect read(text) == read(meaning)
}

// What an expression ends with, as far as the rules on ambiguous forms care.
type Ending = constant_e | number_with_e | bare_exponent | other

// The first three of README.md's four ambiguous forms. The fourth needs E as the unknown, and is in
// problem.tests. `rest` is all that follows the ending.
fn is_ambiguous(ending: Ending, rest: Str) -> Bool {
  match ending {
    :constant_e => rest[0] is '+' | '-' | '(' or rest[0].is_letter()
    :number_with_e => rest[0] is 't' | '('
    :bare_exponent => rest.trim_start().starts_with("/")
    :other => false
  }
}

fn reading(text: Str) -> Linear? {
  value = read(text) catch _ { return none }
  value
}

test "two operands are read as if each had brackets, unless they make an ambiguous form" {
  (left, ending) = each(
    ("e", Ending.constant_e),
    ("3e", Ending.constant_e),
    ("t e", Ending.constant_e),
    ("5e-2", Ending.number_with_e),
    ("1e3", Ending.number_with_e),
    ("e^t", Ending.bare_exponent),
    ("e^-(t - 1)", Ending.bare_exponent),
    ("e^(-t)", Ending.other),
    ("exp(t)", Ending.other),
    ("(e)", Ending.other),
    ("(5e-2)", Ending.other),
    ("0.05", Ending.other),
    ("t^2", Ending.other),
  )
  for joint in ["", " ", "*", " * ", "/", " /", "/ ", "+", "+ ", " +", "-", "- ", " -", " - "] {
    operator = if joint.is_blank() { "*" } else { joint }
    for right in ["t", "pi", "e", "e^t", "y'", "sqrt(2)", "u(t - 1)", "(2)", "(t - 1)"] {
      rest = joint + right
      bracketed = reading("({left}){operator}({right})")
      expect reading(left + rest) == if is_ambiguous(ending, rest) { none } else { bracketed }
    }
  }
}

test "a prime differentiates its whole bracket, before any product or power" {
  (text, meaning) = each(
    ("(10 sin(t))'", "10 cos(t)"),
    ("(7)'", "0"),
    ("(t^3 + t - cosh(2t))''", "6t - 4cosh(2t)"),
    ("(t e^(-t))'''", "(3 - t) e^(-t)"),
    ("(t (t^2)')'", "4t"),
    ("t (t^2)'", "2t^2"),
    ("(t^2)'t", "2t^2"),
    ("(t)(t^2)'(t)", "2t^3"),
    ("(t^2)'^2", "4t^2"),
    ("-(t^2)'^2", "-4t^2"),
    ("t/(e^(2t))'", "t e^(-2t)/2"),
    ("t^2(t^2)'", "2t^3"),
    ("e^t (t^2)'", "2t e^t"),
    ("e^(-t)(t^2)'", "2t e^(-t)"),
    ("sin(t)(t^2)'", "2t sin(t)"),
    ("sin((t^2)') e^((t^2)')", "sin(2t) e^(2t)"),
    ("(2t)' y'", "2y'"),
    ("delta(t - 1) (t^2)'", "2t delta(t - 1)"),
  )
  expect read(text) == read(meaning)
}

test "a bracket's derivative has an impulse just where it jumps" {
  (text, meaning) = each(
    ("(u(t - 1))'", "delta(t - 1)"),
    ("(u(2t - 2))'", "delta(t - 1)"),
    ("(u(1 - t))'", "-delta(t - 1)"),
    ("(u(t - 1)^2)'", "delta(t - 1)"),
    ("(u(t - 1e-30))'", "delta(t - 1e-30)"),
    ("(t u(t - 2))'", "u(t - 2) + 2delta(t - 2)"),
    ("(sin(t) u(1 - t))'", "cos(t) u(1 - t) - sin(1) delta(t - 1)"),
    ("(u(t) + cos(t) u(t + 1) + u(-t))''", "-cos(t)"),
    ("(ramp(t))''", "delta(t)"),
    ("(ramp(-t))''", "delta(t)"),
    ("(u(t))'", "delta(t)"),
    ("(u(-t))'", "-delta(t)"),
    ("((2 + u(t)) (3 - u(-t)))'", "5delta(t)"),
    ("(10 cos(t))'", "-10 sin(t)"),
    ("(t u(t))'", "1"),
    ("(u(t + 1e-30))'", "0"),
    ("u(t) (cos(t))' u(t)", "-sin(t)"),
    ("(ramp(t - 1))'^2", "u(t - 1)"),
    ("(ramp(t - 1))''", "delta(t - 1)"),
    ("(t u(1 - t) + u(t - 1))''", "-delta(t - 1)"),
    ("((4cos(t) - 1 - sqrt(5)) u(t - pi/5))'", "-4sin(t) u(t - pi/5)"),
  )
  expect read(text) == read(meaning)
}

test "a primed bracket is read as its derivative in brackets, whatever is beside it" {
  (primed, worked) = each(
    ("(t^2 + t)'", "(2t + 1)"),
    ("(3t^2)''", "(6)"),
    ("(e^(2t))'", "(2e^(2t))"),
    ("(u(t - 1))'", "(delta(t - 1))"),
  )
  for before in ["", "-", "2", "t", "t + ", "t*", "t/", "(t)", "t^2", "e^t", "e", "y*", "sin(t) "] {
    for after in ["", "t", " - t", "*t", "/2", "^2", " ^ -1", "(t)", "(t)'", "y'", " u(t - 2)"] {
      expect reading(before + primed + after) == reading(before + worked + after)
    }
  }
}

// Each # stands for the time.
table Ingredient | written: Str {
  three          | "3"
  time           | "#"
  wave           | "cos(# + 1)"
  decay          | "e^(-#)"
  on             | "u(#)"
  off            | "H(-2#)"
  rising         | "ramp(#)"
  falling        | "ramp(-#)"
  earlier        | "u(# + 2)"
  later          | "u(1 - #)"
  square         | "(2 - step(#))^2"
  slope          | "(ramp(3#))'"
  argument       | "sin(# + ramp(#))"
  exponent       | "e^(u(#))"
  divisor        | "1/(1 + u(#))"
}

type Product = List<Ingredient> where 1 <= it.size <= 3
type Products = List<Product> where 1 <= it.size <= 3

test "a primed bracket is read just as it would be if all of it came later" (terms: Products) {
  bracket = terms.map(term => term.map(factor => factor.written).join("*")).join(" - ")
  text = "({bracket}){each("'", "''", "'''")}"
  delayed = reading(text.replace("#", "(t - 1)"))
  prompt = reading(text.replace("#", "t"))
  expect (prompt is none) == (delayed is none)

  (some(now), some(later)) = (prompt, delayed) else return
  one = Number.whole(1)
  expect now.known.impulses.map(impulse => (impulse.time.add(one), impulse.strength()))
    == later.known.impulses.map(impulse => (impulse.time, impulse.strength()))
  for time in [Number.whole(0), one] {
    expect now.known.formula_from(time) == later.known.formula_from(time.add(one)).advanced(one)
  }
}

test "outside a primed bracket, a switch at 0 has already happened" {
  (text, meaning) = each(
    ("u(t) y + (t)'", "y + 1"),
    ("(ramp(t))' y", "y"),
    ("sin(ramp(t)) (t)'", "sin(t)"),
    ("(e u(t))^t", "e^t"),
    ("1/(1 + u(t))", "1/2"),
    ("u(-t) y'", "0"),
  )
  expect read(text) == read(meaning)
}
