fn read(text: Str) -> Linear {
  var input = scan.new(text)
  value = parse(edit input, "y")
  input.expect_end()
  value
}

test "operators bind as they do on paper" {
  expect read("1 - 2 - 3*4^2/8").to_number() == Number.whole(-7)
  expect read("-2^2").to_number() == Number.whole(-4)
  expect read("2^3^2").to_number() == Number.whole(512)
  expect read("1/2 t") == read("t/2")
  expect read("2te^-t sin(pit)") == read("2*t*exp(-t)*sin(pi*t)")
  expect read("3(y'' + y(t))") == read("3y''(t) + 3y")
}

test "decimals are exact" {
  expect read("0.1 + .2").to_number() == Number.ratio(3, 10)
  expect read("4.7e-6").to_number() == Number.ratio(47, 10_000_000)
  expect read("2e+3").to_number() == Number.whole(2000)
  expect read("2e^3") == read("2 exp(3)")
}

test "there are several ways to write a switch" {
  expect read("H(2t - 2)") == read("step(t - 1)")
  expect read("ramp(t - 1)") == read("(t - 1) u(t - 1)")
  expect read("u(t) + u(t + 1)") == read("2")
}

test "a mistake is located" {
  expect read("1 + e^-2t") fails Mistake { at: 6, .. }
  expect read("1 + sin 2t") fails Mistake { at: 4, .. }
  expect read("1 + (2") fails Mistake { at: 6, message: "expected )" }
  expect read("1 + ") fails Mistake { at: 4, .. }
  expect read("y(t - 1)") fails Mistake { at: 1, .. }
  expect read("2 tan(t)") fails Mistake { at: 2, .. }
  expect read("t^0.5") fails Mistake { at: 2, .. }
  expect read("sin(t^2)") fails Mistake { at: 0, .. }
  expect read("sin(1e3t)") fails Mistake { at: 5, .. }
  expect read("1e99999999999999999999") fails Mistake { at: 0, .. }
  expect read("(".repeat(5000)) fails TooDeep {}
}

test "a word that isn't known is named in full" {
  word = each("delta", "tan", "Heaviside", "unit", "erf", "tent")
  _ = read("2 {word}(t - 1)") catch Mistake(mistake) {
    expect mistake.at == 2 and mistake.message.starts_with("\"{word}\" isn't known")
    return
  }

  panic("{word} was accepted")
}

test "the constant e may not run into any name" {
  name = each("t", "e", "pi", "y", "sin(t)", "exp(t)", "u(t - 1)", "H(t - 1)")
  _ = read("2e{name}") catch Mistake(mistake) {
    expect mistake.at == 1 and mistake.message.contains("ambiguous")
    return
  }

  panic("e{name} was accepted")
}

test "e^-2t is refused when it's written with a fraction or a star too" {
  expect read(each("e^-1/2t", "e^-2*t", "e^-pi/2 t")) fails Mistake { at: 2, .. }
}

table Joint | written: Str {
  beside    | " "
  times     | "*"
  over      | " / "
}

table Operand | written: Str {
  root        | "sqrt(2)"
  pi          | "pi"
  half        | "(1/2)"
  time        | "t"
  since       | "(t - 1)"
}

type Factors = List<(Joint, Operand)> where it.size <= 3

test "an exponent that begins with a number is read whole or refused" (rest: Factors) {
  first = each("2", "-0.5", "-pi", "-(1/3)", "sqrt(2)")
  exponent = first + rest.map(((joint, operand)) => joint.written + operand.written).join("")
  value = read("e^{exponent}") catch Mistake(_) {
    expect not rest.is_empty()
    return
  }

  expect value == read("exp({exponent})")
}

test "a power of a power that's too large to count is refused" {
  expect read("(((((t^1000)^1000)^1000)^1000)^1000)^1000") fails Mistake {
    at: 37,
    message: "this exponent is too large",
  }
}

type Exponent = Int where 1 <= it <= 40
type Exponents = List<Exponent> where it.size <= 4

test "powers of t add and multiply exactly, or are refused just when they don't fit" (
  outer: Exponents,
  is_switched: Bool,
) {
  var text = if is_switched { "t u(t - 1)" } else { "t" }, power = Integer.from_int(1)
  for exponent in List.filled(24, Exponent(4)) + outer {
    text = "({text})^{exponent}"
    power = power.mul_int(exponent)
  }

  squared = if power.mul_int(2).to_int() is some(n) { Size.of(n) } else { none }
  value = read("{text} * {text}") catch Mistake(mistake) {
    expect squared is none and mistake.message == "this exponent is too large"
    return
  }

  expect value.known.pieces[0].signal.terms[0].shape.power == squared
}
