// The Laplace transform of an input.
import ./field { Field }
import ./number { Number }
import ./polynomial
import ./ratio { Ratio }
import ./roots { Exponent, Factor, InS }
import ./signal { Line, Shape, Signal, Term }
import ./switched { Piece }

// Stands for u(t - delay) * weight * g(t - delay), whose transform is e^(-delay s) * weight * G(s).
// The weight is a constant such as 1, e^(-2) or cos(1), which can't be part of a fraction in s.
// That leaves g with no phase in its waves and no constant in its exponents.
pub data Drive { delay: Number, weight: Shape, g: Signal }

// Rewrites a piece of the input in terms of the time since its switch.
pub fn drives_of(piece: Piece) -> List<Drive> {
  var drives = List<Drive>()
  for term in piece.signal.advanced(piece.start).terms {
    for (constant, bare) in separate(term) {
      for weighted in constant.terms {
        g = bare.scale(weighted.coefficient)
        if edit drives.first_where(drive => drive.weight == weighted.shape) is some(drive) {
          drive.g = drive.g.add(g)
        } else {
          drives.push(Drive { delay: piece.start, weight: weighted.shape, g })
        }
      }
    }
  }

  drives.retain(drive => not drive.g.is_zero())
  drives.sort_by(drive => drive.weight != Shape {})
  drives
}

// Writes a term as a sum of two constants times bare terms, by the addition formulas.
fn separate(term: Term) -> [(Signal, Signal); 2] {
  shape = term.shape
  constant = Shape {
    growth: Line { offset: shape.growth.offset },
    angle: Line { offset: shape.angle.offset },
    wave: shape.wave,
  }

  bare = Shape {
    power: shape.power,
    growth: Line { slope: shape.growth.slope },
    angle: Line { slope: shape.angle.slope },
  }

  turned = match shape.wave {
    :cos => signal.term(Number.whole(-1), Shape { ..constant, wave: :sin })
    :sin => signal.term(Number.whole(1), Shape { ..constant, wave: :cos })
  }

  [
    (signal.term(Number.whole(1), constant), signal.term(term.coefficient, bare)),
    (turned, signal.term(term.coefficient, Shape { ..bare, wave: :sin })),
  ]
}

pub fn exponent_of(shape: Shape) -> Exponent {
  Exponent { rate: shape.growth.slope, frequency: shape.angle.slope }
}

// Transforms a drive's g.
pub fn of_signal(g: Signal) -> Ratio {
  var total = ratio.of(polynomial.zero())
  for term in g.terms { total = total.add(of_term(term)) }
  total
}

// The transform of t^n e^(at) e^(iwt) is n! (s - a + iw)^(n + 1)/((s - a)^2 + w^2)^(n + 1). A
// cosine takes its real part, and a sine its imaginary part.
pub fn of_term(term: Term) -> Ratio {
  require term.shape.growth.offset.is_zero() and term.shape.angle.offset.is_zero()

  root = exponent_of(term.shape)
  var real: InS = polynomial.constant(term.coefficient.mul(factorial(term.shape.power)))
  var imaginary: InS = polynomial.zero()
  if not root.is_real() {
    for _ in 0..=term.shape.power {
      next = real.mul(root.shifted_s()).sub(imaginary.scale(root.frequency))
      imaginary = imaginary.mul(root.shifted_s()).add(real.scale(root.frequency))
      real = next
    }
  }

  numerator = if term.shape.wave is :cos { real } else { imaginary }
  ratio.of(numerator, [Factor { root, multiplicity: term.shape.power + 1 }])
}

// The transform of strength * delta(t) is just the strength.
pub fn of_impulse(strength: Number) -> Ratio { ratio.of(polynomial.constant(strength)) }

// Returns what's taken from s^order Y(s) in the transform of a derivative, which is
// s^(order - 1) y(0) + s^(order - 2) y'(0) + ...
pub fn starting_terms(starting_values: [Number], order: Size) -> InS {
  polynomial.of(starting_values[..order].reversed())
}

pub fn factorial(n: Size) -> Number {
  var product = Number.whole(1)
  for factor in 2..=n { product = product.times(factor) }
  product
}
