// One rule: what may be an exponential or a power of ten that has lost its superscript or its
// brackets is refused, and never guessed at. These are README.md's four ambiguous forms.
import scan { Scanner }
import ./linear { Function, Mistake }

// Each form is something that the reader has just read, with certain text after it.
pub type Form =
  | constant_e                      // 3e-t may be 3e^(-t), as well as 3e - t
  | number_with_e                   // 5e-2t may be 5e^(-2t), as well as 0.05t
  | bare_exponent(is_number: Bool)  // e^-t/2 may be e^(-t/2), and e^-2t may be e^(-2t)
  | number_before_capital_e         // if the unknown is E, 1E-3 may be 0.001, as well as E - 3

// The input is just after the form's first part, and `at` is where a refusal should point.
pub fn refuse(form: Form, input: Scanner, unknown: Str, at: Size) {
  if is_completed(form, input, unknown) { fail Mistake { at, message: advice(form) } }
}

fn is_completed(form: Form, input: Scanner, unknown: Str) -> Bool {
  match form {
    :constant_e => input.peek_byte() is some('+' | '-' | '(') or is_name_next(input, unknown)
    :number_with_e => input.peek_byte() is some('t' | '(')
    :bare_exponent(is_number) => might_exponent_go_on(input, is_number)
    :number_before_capital_e =>
      unknown == "E" and input.rest.bytes is ['E', '+' | '-', '0'..='9', ..]
  }
}

table advice(form: Form) -> Str {
  :constant_e              => "this e is ambiguous. Write an exponential as in 3e^(-t), or the constant as in 3e - t or e*t"
  :number_with_e           => "this e is ambiguous. Write an exponential as in 5e^(-2t), or a multiple as in 5e-2 t or 5e-2*t"
  :bare_exponent(_)        => "put this exponent in brackets, as in e^(-2t)"
  :number_before_capital_e => "this E is ambiguous. Write a number as in 1e-3, or a multiple of E as in 1E - 3"
}

// Any other letter after e makes a word that isn't known, such as erf, which is refused as that.
fn is_name_next(input: Scanner, unknown: Str) -> Bool {
  names = Function.all.map(function => function.written) + ["pi", "t", "e", unknown]
  names.any(name => input.rest.starts_with(name))
}

// Any exponent might take in a divisor, and a number might take in a factor too.
fn might_exponent_go_on(input: Scanner, is_number: Bool) -> Bool {
  var ahead = input
  next = ahead.skip_to_token() else return false
  next == '/' or (is_number and (next is '*' | '(' or next.is_letter()))
}
