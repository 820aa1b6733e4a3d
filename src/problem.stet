// An equation with its starting values, and how to read them.
import scan { Scanner }
import ./cancelling { comes_to_zero }
import ./expression
import ./linear { Linear, Mistake }
import ./misplaced
import ./number { Number }
import ./polynomial { Polynomial }
import ./switched { Switched }

// Coefficient k of `characteristic` multiplies the kth derivative of the unknown, and their sum
// equals `input`. Starting value k is that derivative at t = 0, just before any impulse there.
pub data Problem {
  unknown: Text,
  characteristic: Polynomial<Number>,
  input: Switched,
  starting_values: List<Number>,
} where starting_values.size >= 1 and starting_values.size + 1 == characteristic.coefficients.size

pub fn Problem.order(self) -> Size { @starting_values.size }

// `place` is missing if the fault isn't at one point of what was typed.
pub data InvalidProblem { message: Text, place: Place? = none }

// `at` is a byte offset in the text.
pub data Place { text: Text, at: Size }

// Each of `conditions` holds one or more starting values, such as "y(0) = 1, y'(0) = 0".
pub fn parse(equation: Str, conditions: [Text]) -> Problem {
  // The input really changes at each switch, so none makes a stretch for nothing.
  claim if succeeds {
    every piece in result.input.switches { not comes_to_zero(piece.signal) }
  }

  text = in_plain_characters(equation)

  // This comes before the unknown is found, or the a of delta' could be taken for it.
  misplaced.refuse_primed_impulse(text) catch mistake { fail located(text, mistake) }
  unknown = find_unknown(text)
  difference = parse_whole(text, input => parse_equation(edit input, unknown))
  if difference.derivatives.degree() < 1 {
    fail InvalidProblem { message: "the derivatives cancel, so this isn't a differential equation" }
  }

  upright = if difference.derivatives.leading().sign() < 0 { difference.neg() } else { difference }
  Problem {
    unknown,
    characteristic: upright.derivatives,
    input: upright.known.neg().without_cancelled_switches(),
    starting_values: parse_starting_values(conditions, unknown, upright.derivatives.degree()),
  }
}

// Returns a name such as y''.
pub fn derivative_name(unknown: Str, order: Size) -> Text { unknown + "'".repeat(order) }

// An equation that's pasted from a document often has these.
fn in_plain_characters(text: Str) -> Text {
  var plain = copy text
  for (fancy, simple) in [
    ("′", "'"),
    ("’", "'"),
    ("\u{2033}", "''"),
    ("”", "''"),
    ("\"", "''"),
    ("‴", "'''"),
    ("−", "-"),
    ("–", "-"),
    ("×", "*"),
    ("·", "*"),
    ("π", "pi"),
    ("δ", "delta"),
    ("\n", " "),
    ("\t", " "),
  ] {
    plain = plain.replace(fancy, simple)
  }

  plain
}

// The unknown is the letter that has the first prime, apart from those on brackets.
fn find_unknown(text: Str) -> Text {
  first = text.find('\'') else fail InvalidProblem {
    message: "the equation has no derivative. Write them with primes, as in y'' + 4y = sin(t)",
  }

  prime = find_unbracketed_prime(text) else first
  if prime == 0 or not text[prime - 1].is_letter() {
    fail located(text, Mistake { at: prime, message: "a prime must follow the unknown's letter" })
  }

  letter = text[prime - 1..prime]
  if "tseuH".contains(letter) {
    message = "{letter} has another meaning here. Give the unknown a letter such as y, x or q"
    fail located(text, Mistake { at: prime - 1, message })
  }

  letter
}

// Finds the first run of primes that doesn't follow a bracket.
fn find_unbracketed_prime(text: Str) -> Size? {
  for at, byte in text.bytes {
    if byte == '\'' and text.get(at - 1) is not some(')' | '\'') { return at }
  }

  none
}

// Returns the left side minus the right.
fn parse_equation(edit input: Scanner, unknown: Str) -> Linear {
  left = expression.parse(edit input, unknown)
  expect_next(edit input, "=", "expected = or an operator")
  left.add(expression.parse(edit input, unknown).neg())
}

fn parse_starting_values(conditions: [Text], unknown: Str, order: Int) -> List<Number> {
  var given = Map<Int, Number>()
  for condition in conditions {
    for text in in_plain_characters(condition).split(',') {
      if text.is_blank() { continue }

      (derivative, value) = parse_whole(text.trim(), input => parse_condition(edit input, unknown))
      name = "{derivative_name(unknown, derivative)}(0)"
      if given.has(derivative) { fail InvalidProblem { message: "{name} is given twice" } }
      if derivative >= order {
        fail InvalidProblem { message: "{name} can't be chosen in an equation of order {order}" }
      }

      given[derivative] = value
    }
  }

  var values = List<Number>()
  for derivative in 0..order {
    value = given.get(derivative) else fail InvalidProblem {
      message: "the starting value {derivative_name(unknown, derivative)}(0) is missing",
    }

    values.push(value)
  }

  values
}

// Reads "y'(0) = 2", and returns the derivative's order and its value.
fn parse_condition(edit input: Scanner, unknown: Str) -> (Size, Number) {
  misplaced.refuse_in_starting_value(input.text)

  example = "expected a starting value, such as {unknown}(0) = 1"
  expect_next(edit input, unknown, example)
  order = input.eat_while("'").size
  expect_next(edit input, "(", example)

  time_at = input.offset()
  if not (expression.parse(edit input, unknown).to_number() is some(time) and time.is_zero()) {
    fail Mistake { at: time_at, message: "a starting value must be at the time 0" }
  }

  expect_next(edit input, ")", example)
  expect_next(edit input, "=", example)
  _ = input.skip_to_token()
  at = input.offset()
  value = expression.parse(edit input, unknown).to_number() else fail Mistake {
    at,
    message: "a starting value must be a constant made of fractions, pi and square roots",
  }

  (order, value)
}

// Runs a parser that has to use up the text, and says where any mistake is.
fn parse_whole<T: Owned>(text: Str, parser: fn(edit Scanner) -> T fails Mistake | TooDeep) -> T {
  var input = scan.new(text)
  value = parser(edit input) catch failure {
    match failure {
      Mistake(mistake) => fail located(text, mistake)
      TooDeep(_) => fail InvalidProblem { message: "the expression is nested too deeply" }
    }
  }

  if input.skip_to_token() is not none {
    fail located(text, Mistake { at: input.offset(), message: "expected an operator or the end" })
  }

  value
}

fn expect_next(edit input: Scanner, token: Str, message: Str) {
  if not input.eat_token(token) { fail Mistake { at: input.offset(), message } }
}

fn located(text: Str, mistake: Mistake) -> InvalidProblem {
  InvalidProblem { message: mistake.message, place: Place { text, at: mistake.at } }
}
