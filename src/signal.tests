import ./samples {
  Angle, Power, SampleTerm, SampleTerms, is_close, sample_value, signal_of, value_of,
}

test "collecting and multiplying terms keeps their values" (f: SampleTerms, g: SampleTerms) {
  expect is_close(value_of(signal_of(f), 0.7), sample_value(f, 0.7))

  product = signal_of(f).mul(signal_of(g))
  expect is_close(value_of(product, 0.7), sample_value(f, 0.7) * sample_value(g, 0.7))
}

test "a derivative is the slope of the graph" (f: SampleTerms) {
  step = 1e-4
  near = sample_value(f, 0.7 + step) - sample_value(f, 0.7 - step)
  far = sample_value(f, 0.7 + 2.0 * step) - sample_value(f, 0.7 - 2.0 * step)
  expect is_close(value_of(signal_of(f).derivative(), 0.7), (8.0 * near - far) / (12.0 * step))
}

test "a derivative is the slope of the graph when the rate and the frequency are irrational" (
  f: SampleTerms,
) {
  g = signal_of(f).mul(samples.formula("e^((1 - sqrt(2)) t) sin(pi t/3 + 1/pi)"))
  step = 1e-4
  near = value_of(g, 0.7 + step) - value_of(g, 0.7 - step)
  far = value_of(g, 0.7 + 2.0 * step) - value_of(g, 0.7 - 2.0 * step)
  expect is_close(value_of(g.derivative(), 0.7), (8.0 * near - far) / (12.0 * step))
}

test "the value at a time is the height of the graph there" (f: SampleTerms, twelfths: Power) {
  time = each(Number.whole(1), Number.pi()).mul(Number.ratio(5 * twelfths, 12))
  value = signal_of(f).at(time)
  for t in [0.0, 1.0] {
    expect is_close(value_of(value, t), sample_value(f, samples.float(time)))
  }
}

test "terms are equal just when their graphs are" (a: SampleTerm, other: SampleTerm) {
  for b in [
    SampleTerm { ..a, coefficient: other.coefficient },
    SampleTerm { ..a, power: other.power },
    SampleTerm { ..a, rate: other.rate },
    SampleTerm { ..a, shift: other.shift },
    SampleTerm { ..a, frequency: other.frequency },
    SampleTerm { ..a, phase: other.phase },
    SampleTerm { ..a, wave: other.wave },
  ] {
    is_same = [0.3, 0.7, 1.1].all(t => (sample_value([a], t) - sample_value([b], t)).abs() < 1e-12)
    expect (signal_of([a]) == signal_of([b])) == is_same
  }
}

// `==` and `is_zero` rely on this.
test "terms stay in order, and none is zero" (f: SampleTerms, g: SampleTerms) {
  a = signal_of(f)
  b = signal_of(g)
  for made in [a.sub(b), a.mul(b), a.derivative(), a.advanced(Number.pi()), a.at(Number.pi())] {
    for at, term in made.terms {
      expect not term.coefficient.is_zero() and samples.float(term.shape.angle.slope) >= 0.0
      expect made.terms[..at].all(earlier => earlier.shape.is_before(term.shape))
    }
  }
}

test "advancing moves the graph" (f: SampleTerms) {
  time = Number.pi().mul(Number.ratio(1, 3))
  later = sample_value(f, 0.25 + samples.float(time))
  expect is_close(value_of(signal_of(f).advanced(time), 0.25), later)
}

// The check on an answer relies on this. It only looks for terms that cancel among those that are
// left once like terms are collected.
test "two routes to a value give the same terms" (f: SampleTerms, g: SampleTerms, at: Angle) {
  time = at.exact()
  a = signal_of(f)
  b = signal_of(g)
  expect a.mul(b).at(time) == a.at(time).mul(b.at(time))
  expect a.advanced(time).at(Number.whole(0)) == a.at(time)
  expect a.advanced(time).advanced(time.neg()) == a
}

test "sin^2 + cos^2 is 1" (at: Angle) {
  angle = Line { slope: Number.whole(each(0, 1)), offset: at.exact() }
  sin = term(Number.whole(1), Shape { angle, wave: :sin })
  cos = term(Number.whole(1), Shape { angle, wave: :cos })
  expect sin.mul(sin).add(cos.mul(cos)).to_number() == Number.whole(1)
}

test "a term fades just when its rate is negative, however slightly" {
  fading = samples.formula("t^9 e^(-1e-40 t) + e^(5 + (3 - pi) t) sin(t)")
  lasting = samples.formula("e^(-5) + cos(t) + e^((22/7 - pi) t)")
  expect fading.add(lasting).fading_and_lasting() == (fading, lasting)
  expect zero().fading_and_lasting() == (zero(), zero())
}

expect samples.formula("t sin(t)").is_unbounded() and samples.formula("e^t").is_unbounded()
expect not samples.formula("1 + cos(t) + t e^-t").is_unbounded()
