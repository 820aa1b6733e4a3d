import ./samples {
  CancellingSum, SampleTerms, formula, is_close, sample_value, signal_of, value_of,
}

// Returns `count` waves that are 1/`parts` of a turn apart.
fn spaced(count: Int, parts: Int, start: Str) -> Signal {
  signal.sum(List.filled_by(count, k => formula("cos({start} + 2pi*{k}/{parts})")))
}

test "a full turn of evenly spaced waves cancels, and one short of it doesn't" {
  parts = each(2..=15)
  start = each("0", "1", "t", "t + pi/8", "t + pi/7")
  other = formula("t + sin(2t + pi/5)")
  expect without_cancelled(spaced(parts, parts, start).add(other)) == other

  short = spaced(parts - 1, parts, "{start} + 1/2")
  expect without_cancelled(short) == short and not short.is_zero()
}

test "two different spacings cancel together" {
  expect comes_to_zero(spaced(5, 5, "t").add(spaced(7, 7, "t")))
}

test "a cosine cancels against the square roots that it's made of" {
  zero = each(
    CancellingSum.golden.written,
    "4 sqrt(3) sin(pi/10) + sqrt(3) - sqrt(15)",
    CancellingSum.sevenths.written,
    "4 (cos(2pi/13) + cos(6pi/13) + cos(8pi/13)) + 1 - sqrt(13)",
    "(4cos(pi/5) - 1) (2 sin(2pi/7) + 2 sin(4pi/7) - 2 sin(pi/7)) - sqrt(35)",
  )
  carrier = each("1", "t e^t", "sin(t)", "cos(pi t + 1)", "sin(t + pi/8)", "cos(t + pi/11)")
  expect comes_to_zero(formula("({zero}) * {carrier}"))

  // The other square root is a root of the same polynomial, but it doesn't cancel.
  for miss in [zero.replace("- sqrt", "+ sqrt"), "{zero} + 1e-30"] {
    kept = formula("({miss}) * {carrier}")
    expect without_cancelled(kept) == kept and not kept.is_zero()
  }
}

test "any multiple of terms that cancel is left out" (f: SampleTerms) {
  set_time_limit(120s)
  zero = formula(each(CancellingSum.all).written)
  expect comes_to_zero(signal_of(f).mul(zero))
}

test "leaving out terms doesn't change a value" (f: SampleTerms, g: SampleTerms) {
  one = formula("4cos(pi/5) - sqrt(5)")
  present = without_cancelled(signal_of(f).mul(one).add(signal_of(g)))
  expect is_close(value_of(present, 0.7), sample_value(f, 0.7) + sample_value(g, 0.7))
}

expect without_cancelled(formula("1 + e ({CancellingSum.golden.written})")) == formula("1")
