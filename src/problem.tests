import ./linear { Function }
import ./notation
import ./samples { CancellingSum, SampleTerm, signal_of }

fn complaint(equation: Str, conditions: Str) -> Text {
  _ = parse(equation, [conditions]) catch invalid { return invalid.message }
  "accepted"
}

test "terms may be on either side, and starting values in any order" {
  problem = parse("sin(t) - 4x = x''", ["x'(0) = 1/2", "x(0)=-1"])
  expect problem == parse("x\u{2033} + 4x = sin(t)", ["x(0) = −1, x′(0) = 0.5"])
  expect problem.unknown == "x"
  expect problem.characteristic.coefficients == [Number.whole(4), Number.whole(0), Number.whole(1)]
  expect problem.starting_values == [Number.whole(-1), Number.ratio(1, 2)]
}

test "each starting value is needed just once" {
  expect complaint("y'' = 1", "y(0) = 0") == "the starting value y'(0) is missing"
  expect complaint("y' = 1", "y(0) = 0, y(0) = 0") == "y(0) is given twice"
  expect complaint("y' = 1", "y(0) = 0, y'(0) = 0")
    == "y'(0) can't be chosen in an equation of order 1"
  expect complaint("y' = 1", "y(1) = 0") == "a starting value must be at the time 0"
  expect complaint("y' = 1", "x(0) = 0") == "expected a starting value, such as y(0) = 1"
  expect complaint("y' = 1", "y(0) = t").starts_with("a starting value must be a constant")
}

test "what isn't a differential equation is refused" {
  expect complaint("y = 1", "").starts_with("the equation has no derivative")
  expect complaint("y' + y = y'", "").starts_with("the derivatives cancel")
  expect complaint("y' + y", "") == "expected = or an operator"
  expect complaint("y' = 1 = 2", "") == "expected an operator or the end"
  expect complaint("u' = 1", "").starts_with("u has another meaning")
  expect complaint("é' = 1", "") == "a prime must follow the unknown's letter"
}

test "damaged text is read or refused, with a place that's inside it" (position: u8, new: Char?) {
  var chars = each(
    "2y'' + y/3 = t^2 e^(-t) sin(pi t) u(t - 1.5) + sqrt(2)",
    "δ(2t - 1) (t) + y''(t) = (1 - delta(t))/2",
    "((t^2)' u(t - 1))′ + (y'' + y) (t)' = e^(-t) (ramp(t - 2))''",
  ).char_list()
  at = Int(position) % chars.size
  if new is some(char) { chars[at] = char } else { chars.truncate(at) }

  var text = ""
  for char in chars { text.push_char(char) }
  _ = parse(text, ["y(0) = 0, y'(0) = 0"]) catch invalid {
    if invalid.place is some(place) { expect place.text.slice(0, place.at) is not none }
  }
}

test "an unknown called E isn't read as a power of ten" {
  expect parse("E' + 2E + 3 = 0", ["E(0) = 0"]) == parse("E' + 2*E = -3", ["E(0) = 0"])
}

// Each place where an expression can stand is marked with a #. Times 0, any of them fits anywhere.
table Spot    | equation: Str        | conditions: Str {
  input       | "y' + y = #"         | "y(0) = 0"
  later_term  | "y' + y = 1 - # + t" | "y(0) = 0"
  left_side   | "# + y' = y"         | "y(0) = 0"
  switched    | "y' = u(t - 1) (#)"  | "y(0) = 0"
  primed      | "(#)' = y'"          | "y(0) = 0"
  coefficient | "(1 + 0(#)) y' = 1"  | "y(0) = 0"
  argument    | "y' = sin(t + 0(#))" | "y(0) = 0"
  exponent    | "y' = e^(t + 0(#))"  | "y(0) = 0"
  divisor     | "y' = t/(2 + 0(#))"  | "y(0) = 0"
  value       | "y' = 1"             | "y(0) = 0(#)"
  time        | "y' = 1"             | "y(0(#)) = 1"
}

fn Spot.complaint_about(self, text: Str) -> Text {
  complaint(@equation.replace("#", text), @conditions.replace("#", text))
}

test "an exponential that has lost its superscript is refused, wherever it stands" {
  spot = each(Spot.all)
  for before in ["", "3", "2.5 ", "t", "pi*", "sin(t)"] {
    for sign in ["", "+", "-", "−"] {
      for size in ["t", "t/2", "πt", "sqrt(2)t", "(2t)", "(t - 1)"] {
        expect spot.complaint_about("{before}e{sign}{size}").contains("ambiguous")
        expect spot.complaint_about("{before}e^({sign}{size})") == "accepted"
      }
    }
  }
}

test "an exponential whose coefficient and rate run together into a number is refused" (
  rate: u8,
  spot: Spot,
) {
  for before in ["5", "0.25", ".5", "10."] {
    for sign in ["", "+", "-", "−"] {
      for time in ["t", "t/2", "(t - 1)"] {
        expect spot.complaint_about("{before}e{sign}{rate}{time}").contains("ambiguous")
        expect spot.complaint_about("{before}e^({sign}{rate}{time})") == "accepted"
      }
    }
  }
}

fn Spot.complaint_with_unknown_e(self, text: Str) -> Text {
  complaint(
    @equation.replace("y", "E").replace("#", text),
    @conditions.replace("y", "E").replace("#", text),
  )
}

test "with E as the unknown, what could be a power of ten is refused wherever it stands" (
  places: u8,
  spot: Spot,
) {
  for before in ["1", "4.7", ".5", "10.", "2e-3", "t^2"] {
    for sign in ["+", "-", "−"] {
      for after in ["", " t", "t", ".5", "*pi"] {
        expect spot.complaint_with_unknown_e("{before}E{sign}{places}{after}").contains("ambiguous")
      }
    }
  }
}

test "what couldn't be a power of ten is read as it is with any other letter" {
  text =
    each("1# - 3", "1 #-3", "1# -3", "1#- 3", "2#-t", "2#-.5", "2#'+3", "2*#-3", "#-3", "1e-3#")
  given = parse("E' + {text.replace("#", "E")} = 0", ["E(0) = 0"])
  expect Problem { ..given, unknown: "y" }
    == parse("y' + {text.replace("#", "y")} = 0", ["y(0) = 0"])
}

test "an exponent with a divisor needs its brackets, wherever it stands" {
  spot = each(Spot.all)
  for power in ["e^", "3e ^ ", "1/e^", "(e)^"] {
    for top in ["t", "-t", "+t", "−t", "-(t - 1)", "- (2t)", "t^1", "2", "-pi"] {
      for bottom in ["/2", " / 2", " /pi", "/ (1 + sqrt(2))"] {
        expect spot.complaint_about("{power}{top}{bottom}")
          == "put this exponent in brackets, as in e^(-2t)"
        expect spot.complaint_about("{power}({top}{bottom})") == "accepted"
        expect spot.complaint_about("{power}({top}){bottom}") == "accepted"
      }
    }
  }
}

test "an impulse in the wrong place is refused, even if it's dropped or comes to zero" {
  (equation, conditions, place) = each(
    ("y' = # delta(t - 2)", "y(0) = 0", "multiplied by another"),
    ("y' = (1 + delta(t)) t (2 - #)", "y(0) = 0", "multiplied by another"),
    ("y' + # y = 1", "y(0) = 0", "multiplied by the unknown"),
    ("(t + y') (1 + #) = 1", "y(0) = 0", "multiplied by the unknown"),
    ("2(y' + #) y = 1", "y(0) = 0", "multiplied by the unknown"),
    ("y' = (#)^2", "y(0) = 0", "in a power"),
    ("y' = (#)^1", "y(0) = 0", "in a power"),
    ("y' = (#)^0", "y(0) = 0", "in a power"),
    ("y' = 2^(#)", "y(0) = 0", "in a power"),
    ("y' = e^-(#)/2", "y(0) = 0", "in a power"),
    ("y' = (e + #)^t", "y(0) = 0", "in a power"),
    ("y' = 1/(2 + #)", "y(0) = 0", "in a divisor"),
    ("y' = 1", "y(0) = #", "in a starting value"),
    ("y' = 1", "y(#) = 0", "in a starting value"),
  )
  for impulse in ["delta(t - 1)", "δ(t)", "delta(t + 1)", "0delta(t)", "(delta(t) - delta(t))"] {
    expect complaint(equation.replace("#", impulse), conditions.replace("#", impulse))
      == "an impulse can't be {place}"

    for function in Function.all {
      expect complaint("y' = {function.written}(t + {impulse})", "y(0) = 0")
        == "an impulse can't be in a function's brackets"
    }
  }
}

test "the impulse from a jump is refused where a typed one is" {
  equation = each("y' = # #", "y' = # delta(t)", "y' = # y", "y' = #^2", "y' = 1/#", "y' = sin(#)")
  typed = complaint(equation.replace("#", "delta(t - 1)"), "y(0) = 0")
  expect typed.starts_with("an impulse can't be")
  expect complaint(equation.replace("#", "(u(t - 1))'"), "y(0) = 0") == typed
}

test "an impulse's bracket has to be a line that isn't level" {
  inside = each("2", "0t", "t - t", "t^2 - 1", "sin(t)", "y", "t - e", "t - u(t - 1)")
  expect complaint("y' = delta({inside})", "y(0) = 0").starts_with("an impulse's bracket must be")
}

test "the unknown may be a letter of delta" {
  letter = each("d", "l", "a")
  given = parse("delta(t - 1) = {letter}' + {letter}", ["{letter}(0) = 0"])
  expect given == Problem { ..parse("y' + y = δ(t - 1)", ["y(0) = 0"]), unknown: letter }
}

test "an impulse with a prime is refused, before or after the unknown's first prime" {
  impulse = each("delta'(t)", "δ′(t - 1)", "delta''(t)", "delta (t - (1)) '", "(t δ(t + 1))'")
  expect complaint(each("y' = {impulse}", "{impulse} = a'", "y = {impulse}"), "")
    == "an impulse can't have a prime"
}

test "a stray prime that isn't on the impulse isn't blamed on it" {
  expect complaint("y' = delta(t) + (t) '", "") == "expected an operator or the end"
  expect complaint("y' = delta(t) + (t)'", "y(0) = 0") == "accepted"
  expect complaint("é))' = delta(t)", "") == "a prime must follow the unknown's letter"
}

test "a bracket that can't be read names its impulse, once" {
  after = each("(x - 1)", "()", "(t - 1", "(1/t)", "(sqrt(t))", "(t, 1)", "(delta(x))", " t", "")
  expect complaint("y' = delta{after}", "y(0) = 0").count("impulse") == 1
  expect complaint("y' = delta(t - 3e-t)", "y(0) = 0").contains("ambiguous")
}

test "an impulse in the unknown's bracket is named, and one after it isn't" {
  expect complaint("y' + y((1) + delta(t)) = 0", "").contains("impulse")
  expect complaint("y' + y(t - 1) = delta(t)", "")
    == "in the equation, y can only be taken at the time t"
}

// Returns the message, and the text from the pointer onward.
fn pointed_out(equation: Str, conditions: Str) -> (Text, Text) {
  _ = parse(equation, [conditions]) catch invalid {
    place = invalid.place else panic("there's no pointer")
    return (invalid.message, place.text[place.at..])
  }

  panic("it was accepted")
}

test "a prime can't follow a function's brackets or an exponent's, on either side" {
  others: List<(Text, Text)> = [
    ("sin (2(t - 1))", "a function's"),
    ("e^(-t)", "an exponent's"),
    ("e ^ (-(t - 1))", "an exponent's"),
    ("e^-(t)", "an exponent's"),
    ("2^ - +(t)", "an exponent's"),
    ("t^(2)", "an exponent's"),
    ("t^2^(t)", "an exponent's"),
    ("y(t)", "the unknown's"),
    ("y'(t)", "the unknown's"),
  ]
  functions = Function.all.filter(function => function is not :delta)
  (text, owner) =
    each(others + functions.map(function => ("{function.written}(t)", "a function's")))
  for equation in ["y' = {text}'' + 1", "y' = {text}\u{2033} + 1", "{text}'' + 1 = y'"] {
    (message, rest) = pointed_out(equation, "y(0) = 0")
    expect message.starts_with("a prime can't follow {owner} brackets")
      and rest.starts_with("'' + 1")
  }
}

test "no bracket in a starting value can have a prime" {
  conditions = each("y(0) = (2t)'", "y(0) = 0(1)′", "y(0) = sqrt(4)'", "y((1)') = 0", "y(0)' = 0")
  (message, rest) = pointed_out("y'' = 1", "y'(0) = 0, {conditions}")
  expect message == "a bracket can't have a prime in a starting value" and rest.starts_with("'")
}

test "if only brackets have primes, there's no unknown" {
  equation = each("(y + t)' = 1", "y + (t)' = 1", "y + sin(t)' = 1", "y(t)' = 1")
  expect pointed_out(equation, "y(0) = 0") == ("a prime must follow the unknown's letter", "' = 1")
}

test "a primed bracket may be on either side, and its primes may be pasted" {
  primes = each("''", "′′", "’’", "\u{2033}", "”", "\"", "′'")
  letter = each("y", "i", "n", "a", "p")  // Most of these are in a name in the bracket too.
  input = "(sin(pi t) + ramp(t - 1)){primes}"
  typed = parse("{letter}' = delta(t - 1) - pi^2 sin(pi t)", ["{letter}(0) = 0"])
  for equation in ["{letter}' = {input}", "{input} = {letter}'", "({letter}' - {input}) = 0"] {
    expect parse(equation, ["{letter}(0) = 0"]) == typed
  }
}

test "a bracket with the unknown in it can't have a prime, whatever else is in it" {
  inside = each("y", "y + t", "y'(t)", "t y", "y^2", "y - y + t", "sin(t + 0y)", "(1 + (y)) (t)'")
  for equation in ["y' = 2({inside})' + 1", "({inside})' + 1 = y'"] {
    (message, rest) = pointed_out(equation, "y(0) = 0")
    expect message == "a bracket with y in it can't have a prime" and rest.starts_with("' + 1")
  }
}

test "a jump can't be differentiated twice" {
  text = each("(u(t - 1))'", "(ramp(t))''", "(ramp(t - 1))''", "(t (u(1 - t))')", "(0 (u(t - 1))')")
  expect pointed_out("y' = {text}' + 1", "y(0) = 0")
    == ("the derivative of a jump is an impulse, which can't have a prime", "' + 1")
}

type Gap = List<Bool> where it.size <= 3

test "a primed bracket only multiplies the unknown if it comes first, or after a star" (gap: Gap) {
  spaces = gap.map(is_tab => if is_tab { "\t" } else { " " }).join("")
  letter = each("y", "i", "E")
  conditions = "{letter}(0) = 0, {letter}'(0) = 0, {letter}''(0) = 0"
  for place in ["# + {letter}''' = 0", "{letter}''' = 1 - 2(pi #)/3"] {
    for unknown in [letter, "{letter}'", "{letter}′′"] {
      for bracket in ["(t)'", "( t )′", "(t - 1)'", "(2(t + 1))'", "(t^2)''", "(ramp(t))'"] {
        (message, rest) = pointed_out(place.replace("#", unknown + spaces + bracket), conditions)
        expect message.contains("prime ") and rest.starts_with("'")

        product = parse(place.replace("#", "{unknown}{spaces}*{spaces}{bracket}"), [conditions])
        expect parse(place.replace("#", bracket + spaces + unknown), [conditions]) == product
      }
    }
  }
}

fn stretches_of(input: Str) -> List<switched.Stretch> {
  parse("y' = {input}", ["y(0) = 0"]).input.stretches()
}

test "a switch makes a stretch just when it changes the input" (
  zero: CancellingSum,
  term: SampleTerm,
) {
  f = signal_of([term])
  others = "1 + u(t - 2) + delta(t - 3)"
  switch = each("u(t - 1) #", "u(pi/5 - t) #", "ramp(t - 2) #", "u(t - 3) #", "(u(t - 1) #)'")
  cancelled = switch.replace("#", "({zero.written}) ({notation.of_signal(f)})")
  expect stretches_of("{others} + {cancelled}") == stretches_of(others)

  slight = switch.replace("#", "({zero.written} + 1e-30) ({notation.of_signal(f)})")
  plain = switch.replace("#", "({notation.of_signal(f)})")
  expect stretches_of("{others} + {slight}") == stretches_of("{others} + {plain}")
}
