// Refuses a prime or an impulse that's in the wrong place, where the text alone shows it. The
// reader asks here before it reads on. linear.stet refuses those that depend on what a part means.
import scan { Scanner }
import ./brackets
import ./linear { Function, Mistake, impulse_mistake }

const delta = Function.delta.written
const spaces = ascii_set_where(c => c.is_space())
const signs_and_spaces = ascii_set_where(c => c is '+' | '-' or c.is_space())

// Fails at a prime on delta, on delta(...), or on a bracket that has an impulse in it.
pub fn refuse_primed_impulse(equation: Str) {
  for at, byte in equation.bytes {
    if byte == '\'' and ends_with_impulse(equation[..at].trim_end()) {
      fail impulse_mistake(at, "an impulse can't have a prime")
    }
  }
}

pub fn refuse_in_starting_value(text: Str) {
  if text.find_bytes(delta) is some(at) {
    fail impulse_mistake(at, "an impulse can't be in a starting value")
  }

  if text.find_bytes(")'") is some(at) {
    fail Mistake { at: at + 1, message: "a bracket can't have a prime in a starting value" }
  }
}

// Fails if what comes next, after any signs, is a bracket with a prime. In sin(t)' or e^(-t)', the
// prime could be meant for the bracket or for the whole.
pub fn refuse_primed_bracket(input: Scanner, owner: Str) {
  if find_next_bracket_prime(input, signs_and_spaces) is some(at) {
    fail Mistake {
      at,
      message: "a prime can't follow {owner} brackets. Write a derivative as in (sin(t))' or (e^(-t))'",
    }
  }
}

// The input is just after the unknown's letter and its primes.
pub fn refuse_around_unknown(input: Scanner, unknown: Str) {
  // This looks ahead, so that (t y)' is refused for its prime, and so is (y - y)'.
  if brackets.find_enclosing_prime(input.text, input.offset()) is some(at) {
    fail Mistake { at, message: "a bracket with {unknown} in it can't have a prime" }
  }

  if find_next_bracket_prime(input, spaces) is some(at) {
    message = if input.rest.starts_with("(t)") {
      "a prime can't follow the unknown's brackets. Write it as in {unknown}'(t)"
    } else {
      "this prime could be meant for {unknown}. Write a derivative as in {unknown}'(t), or a product as in {unknown}*(2t)'"
    }

    fail Mistake { at, message }
  }

  if input.peek_byte() == '(' {
    at = input.offset()
    end = brackets.find_closing(input.text, at) else input.text.size
    if input.text[at..end].contains(delta) {
      fail impulse_mistake(at, "an impulse can't be in the unknown's brackets, or multiply it")
    }
  }
}

fn ends_with_impulse(text: Str) -> Bool {
  if not text.ends_with(")") { return text.ends_with(delta) }

  opening = brackets.find_opening(text, text.size - 1) else 0
  text[..opening].trim_end().ends_with(delta) or text[opening..].contains(delta)
}

// If what comes next, after any of `skipped`, is a bracket with a prime, returns where the prime
// is.
fn find_next_bracket_prime(input: Scanner, skipped: AsciiSet) -> Size? {
  var ahead = input
  ahead.skip_while(skipped)
  if ahead.peek_byte() != '(' { return none }

  closing = try brackets.find_closing(input.text, ahead.offset())
  if input.text.get(closing + 1) == '\'' { closing + 1 } else { none }
}
