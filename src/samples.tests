// What the tests share: small generated signals and problems, short ways to write a value, and
// values in floating point that owe nothing to the exact code.
import big { Integer }
import math { pi }
import ./field { Field }
import ./number { InPi, Number }
import ./polynomial
import ./problem { Problem }
import ./report
import ./roots { InS }
import ./signal { Line, Shape, Signal, Wave }
import ./solve
import ./switched

pub type Small = Int where -2 <= it <= 2
pub type Power = Int where 0 <= it <= 2

// Stands for whole + fortieths * pi/40. That takes in the awkward angles pi/5 and pi/8.
pub data Angle { whole: Small, fortieths: i8 }

pub data SampleTerm {
  coefficient: Small,
  power: Power,
  rate: Small,
  shift: Small,
  frequency: Small,
  phase: Angle,
  wave: Wave,
}

pub type SampleTerms = List<SampleTerm> where it.size <= 3

pub fn Angle.exact(self) -> Number {
  Number.whole(@whole).add(Number.pi().mul(Number.ratio(@fortieths, 40)))
}

pub fn signal_of(terms: [SampleTerm]) -> Signal {
  signal.sum(terms.map(term => {
    growth = Line { slope: Number.whole(term.rate), offset: Number.whole(term.shift) }
    angle = Line { slope: Number.whole(term.frequency), offset: term.phase.exact() }
    shape = Shape { power: term.power, growth, angle, wave: term.wave }
    signal.term(Number.whole(term.coefficient), shape)
  }))
}

pub fn sample_value(terms: [SampleTerm], t: F64) -> F64 {
  var total = 0.0
  for term in terms {
    phase = F64(term.phase.whole) + F64(term.phase.fortieths) * pi / 40.0
    growth = (F64(term.rate) * t + F64(term.shift)).exp()
    wave = wave_value(term.wave, F64(term.frequency) * t + phase)
    total += F64(term.coefficient) * t.powi(term.power) * growth * wave
  }

  total
}

pub fn value_of(f: Signal, t: F64) -> F64 {
  var total = 0.0
  for term in f.terms {
    shape = term.shape
    growth = (float(shape.growth.slope) * t + float(shape.growth.offset)).exp()
    wave = wave_value(shape.wave, float(shape.angle.slope) * t + float(shape.angle.offset))
    total += float(term.coefficient) * t.powi(shape.power) * growth * wave
  }

  total
}

pub fn float(x: Number) -> F64 {
  var top = 0.0
  for surd in x.top() {
    top += at_pi(surd.multiplier) * (surd.radicand.to_float() else panic("too large")).sqrt()
  }

  top / at_pi(x.bottom())
}

pub fn is_close(a: F64, b: F64) -> Bool { (a - b).abs() <= 1e-7 * (1.0 + a.abs()) }

fn wave_value(wave: Wave, angle: F64) -> F64 {
  if wave is :cos { angle.cos() } else { angle.sin() }
}

fn at_pi(value: InPi) -> F64 {
  var total = 0.0
  for power, each in value.coefficients {
    total += (each.numerator.divide_to_float(each.denominator) else panic("too large"))
      * pi.powi(power)
  }

  total
}

pub fn root(n: Int) -> Number { number.of_surd(polynomial.one(), Integer.from_int(n)) }

// Returns a polynomial in s. The constant comes first.
pub fn in_s(coefficients: [Int]) -> InS { polynomial.of(coefficients.map(n => Number.whole(n))) }

pub fn working_for(given: Problem) -> Text { report.write(given, solve.solve(given)) }

// Reads a formula in t that has no switches.
pub fn formula(text: Str) -> Signal {
  problem.parse("y' = {text}", ["y(0) = 0"]).input.to_signal() else panic("it has a switch")
}

// In each of these the terms cancel, though no two are alike.
pub table CancellingSum | written: Str {
  golden                | "4cos(pi/5) - 1 - sqrt(5)"
  fifths                | "1 + 2cos(2pi/5) + 2cos(4pi/5)"
  sevenths              | "2 sin(2pi/7) + 2 sin(4pi/7) - 2 sin(pi/7) - sqrt(7)"
  phases                | "cos(1) + cos(1 + 2pi/5) + cos(1 + 4pi/5) + cos(1 + 6pi/5) + cos(1 + 8pi/5)"
}

// Returns the problem with factor * delta(t - time) added to its input.
pub fn struck(given: Problem, time: Str, factor: Str) -> Problem {
  moment = formula(time).to_number() else panic("a time is a number")
  Problem { ..given, input: given.input.add(switched.impulse(moment, formula(factor))) }
}

// Stands for y' + constant * y, or for y'' + middle * y' + constant * y.
pub data SampleFactor { constant: Small, middle: Small? }

pub type SampleFactors = List<SampleFactor> where 1 <= it.size <= 2

// The term switches on at halves/2, or at that many halves of pi.
pub data SamplePiece { term: SampleTerm, halves: Power, is_in_pi: Bool }

fn SamplePiece.time(self) -> Number {
  (if @is_in_pi { Number.pi() } else { Number.whole(1) }).mul(Number.ratio(@halves, 2))
}

pub type SamplePieces = List<SamplePiece> where it.size <= 2

pub data SampleProblem { factors: SampleFactors, pieces: SamplePieces, starting_values: [Small; 4] }

pub fn SampleProblem.exact(self) -> Problem {
  var characteristic = polynomial.constant(Number.whole(2))
  for factor in @factors {
    var coefficients: List<Int> = [factor.constant]
    if factor.middle is some(middle) { coefficients.push(middle) }
    coefficients.push(1)
    characteristic = characteristic.mul(in_s(coefficients))
  }

  var input = switched.zero()
  for piece in @pieces {
    input = input.add(switched.from(piece.time(), signal_of([piece.term])))
  }

  starting_values = @starting_values[..characteristic.degree()].map(n => Number.whole(n))
  Problem { unknown: "y", characteristic, input, starting_values }
}

// Each of `impulses` adds an impulse at its time, with its term as the factor.
pub fn SampleProblem.with_impulses(self, impulses: [SamplePiece]) -> Problem {
  var given = @exact()
  for each in impulses {
    given.input = given.input.add(switched.impulse(each.time(), signal_of([each.term])))
  }

  given
}
