import ./samples { Angle, SampleTerms, Small, formula, signal_of }

test "formulas are written as they would be by hand" {
  text = each(
    "0",
    "-3/2",
    "1 + pi",
    "t - 1",
    "-(3 - sqrt(5))/2",
    "1/(16 - pi^2)",
    "3/(2pi)",
    "1 - (1/2) t^2 e^(-t)",
    "2e^t + 3 sin(2t - 1)",
    "(2 sqrt(3)/3) e^(-t/2) sin(sqrt(3) t/2)",
    "(1 + sqrt(2)) e^(1 - t) cos(2pi t)",
    "e cos(pi/5)",
  )
  expect of_signal(formula(text)) == text
}

test "a delayed signal is written in the time since its switch" {
  expect sum(terms(formula("2t + e^-t sin(2t) + cos(t)"), Number.pi()))
    == "2(t - pi) + cos(t - pi) + e^(-(t - pi)) sin(2(t - pi))"
}

test "what's written reads back the same" (sample: SampleTerms, top: Angle, bottom: Angle) {
  if bottom.exact().is_zero() { return }

  scale = top.exact().div(bottom.exact())
  f = signal_of(sample).scale(scale)
  expect formula(of_signal(f)) == f
  expect formula(of_number(scale)).to_number() == scale
  expect formula(sum(terms(f, top.exact()))) == f.advanced(top.exact().neg())
}
