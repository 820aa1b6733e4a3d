import ./field { Field }
import ./number { Number }
import ./problem
import ./samples { CancellingSum, SampleFactor, SampleFactors, SampleProblem, SampleTerms }
import ./solve
import ./switched

fn count(equation: Str) -> Int {
  spring = problem.parse(equation, ["y(0) = 0, y'(0) = 0"])
  exponents(spring.characteristic, spring.input.formula_from(Number.whole(0))).size
}

test "an exact match is resonance" {
  expect count("y'' + 4y = sin(2t) + t cos(2t + 1)") == 1
  expect count("y'' + 2y = sin(sqrt(2) t)") == 1
  expect count("y'' + 2y' + 5y = e^-t cos(2t)") == 1
  expect count("y'' + 4y = sin(t)^2") == 1
  expect count("y'' - y = cosh(t)") == 2
  expect count("y'' = 1") == 1
}

test "a near miss isn't resonance" {
  expect count("y'' + 4y = sin(2.000000000000000000001t)") == 0
  expect count("y'' + 2y = sin(1.4142135623730951t)") == 0
  expect count("y'' + pi^2 y = sin(3.141592653589793t)") == 0
  expect count("y'' + 1e-30 y' + 4y = sin(2t)") == 0
  expect count("y'' + 2y' + 5y = cos(2t) + e^-t") == 0
}

test "a term that cancels, or that isn't on yet, isn't resonance" {
  expect count("y'' + y = sin(t) + sin(t + 2pi/3) + sin(t + 4pi/3)") == 0
  expect count("y'' + y = sin(t) ({each(CancellingSum.all).written})") == 0
  expect count("y'' + y = sin(t) u(t - 1)") == 0
}

// This judges resonance by what it does, and not by looking at the roots.
test "resonance is reported just when the response outgrows the input" (sample: SampleProblem) {
  for piece in sample.pieces {
    input = samples.signal_of([piece.term])
    [first, ..] = input.terms else continue
    exponent = transform.exponent_of(first.shape)
    driven = problem.Problem { ..sample.exact(), input: switched.always(input) }
    :solved(answer) = solve.solve(driven).outcome else panic("it should split")

    outgrows = answer.formulas[0].terms.any(term => {
      transform.exponent_of(term.shape) == exponent and term.shape.power > first.shape.power
    })

    expected: List<Exponent> = if outgrows { [exponent] } else { [] }
    expect exponents(driven.characteristic, input) == expected
  }
}

// Puts s = a + bi in the factor, with whole numbers alone.
fn vanishes(factor: SampleFactor, a: Int, b: Int) -> Bool {
  middle = factor.middle else return a + factor.constant == 0 and b == 0
  a * a - b * b + middle * a + factor.constant == 0 and 2 * a * b + middle * b == 0
}

// The claims take `is_root` and the cancelling of terms on trust, and this model uses neither.
test "the exponents are those that make a factor zero" (
  factors: SampleFactors,
  terms: SampleTerms,
) {
  var expected = List<Exponent>()
  for rate in -2..=2 {
    for frequency in 0..=2 {
      own = terms.filter(term => term.rate == rate and term.frequency.abs() == frequency)
      is_present = [0.3, 0.7, 1.1].any(t => samples.sample_value(own, t).abs() > 1e-9)
      if is_present and factors.any(factor => vanishes(factor, rate, frequency)) {
        expected.push(Exponent { rate: Number.whole(rate), frequency: Number.whole(frequency) })
      }
    }
  }

  system = SampleProblem { factors, pieces: [], starting_values: [0; 4] }.exact().characteristic
  found = exponents(system, samples.signal_of(terms))
  expect found.size == expected.size and expected.all(exponent => found.has(exponent))
}
