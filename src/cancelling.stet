// Finds terms that cancel although they aren't like terms, as five waves a fifth of a turn apart
// do, or 4 cos(pi/5) and 1 + sqrt(5).
//
// A Signal only collects like terms, so its `is_zero` and `==` can be false where the values agree.
// They'll do for keeping a list short, or for choosing how to print something. `is_zero` is also
// right for a result of `without_cancelled`, such as an impulse's strength. Anywhere else that a
// wrong "no" would change the answer or what's said about it, use `comes_to_zero` or `are_equal`.
// The stretches, the strengths of impulses, the solver's cancelling of a factor, resonance, the
// long run and the check all rest on this module.
import big { Integer }
import ./angle
import ./field { Field }
import ./number { Number }
import ./rational { Rational }
import ./signal { Line, Shape, Signal, Term, Wave }

// Returns the same function, without any set of terms that differ only in phase and come to zero.
pub fn without_cancelled(f: Signal) -> Signal {
  // No term is made up or changed.
  claim every term in result.terms { f.terms.count_of(term) > 0 }

  // A term is only left out if its group comes to zero.
  claim every term in f.terms {
    result.terms.count_of(term) > 0 or any shape: Shape {
      shape == unphased(term.shape) and group_cancels(group_of(f, shape))
    }
  }

  // No term is kept if its group comes to zero.
  claim every term in result.terms {
    any shape: Shape {
      shape == unphased(term.shape) and not group_cancels(group_of(f, shape))
    }
  }

  cancelled = cancelling_shapes(f)
  f.filter(term => not cancelled.any(shape => shape == unphased(term.shape)))
}

// Returns true if this function is zero, however its terms are written.
pub fn comes_to_zero(f: Signal) -> Bool { without_cancelled(f).is_zero() }

// Returns true if these are the same function, however their terms are written.
pub fn are_equal(f: Signal, g: Signal) -> Bool { f == g or comes_to_zero(f.sub(g)) }

// A quick test. If it's false, then no multiples of these different shapes can cancel.
pub fn could_cancel(shapes: [Shape]) -> Bool {
  not spacing_primes(signal.sum(shapes.map(shape => signal.term(Number.whole(1), shape))))
    .is_empty()
}

// Returns the unphased shape of each group that comes to zero.
fn cancelling_shapes(f: Signal) -> List<Shape> {
  claim every shape in result { group_cancels(group_of(f, shape)) }
  claim every term in f.terms {
    any shape: Shape {
      shape == unphased(term.shape)
        and if group_cancels(group_of(f, shape)) { result.count_of(shape) > 0 }
    }
  }

  var shapes = List<Shape>()
  for term in f.terms { shapes.push_unique(unphased(term.shape)) }
  shapes.filter(shape => group_cancels(group_of(f, shape)))
}

fn group_of(f: Signal, shape: Shape) -> Signal { f.filter(term => unphased(term.shape) == shape) }

fn unphased(shape: Shape) -> Shape {
  Shape { power: shape.power, growth: shape.growth, angle: Line { slope: shape.angle.slope } }
}

// Multiplying by sin(2pi/p) turns p evenly spaced waves into pairs of like terms, which do cancel.
// That sine isn't zero, so a zero product shows that the group was zero. A signal already collects
// halves and thirds of a turn.
fn group_cancels(group: Signal) -> Bool {
  var product = copy group
  for prime in spacing_primes(group) {
    product = with_root_as_waves(product, prime).mul(of_turn(:sin, 1, prime))
  }

  product.is_zero()
}

// Returns each prime p for which this group might have waves a pth of a turn apart that cancel.
fn spacing_primes(group: Signal) -> List<Int> {
  var primes = List<Int>()
  for prime in 5..=4 * group.terms.size + 1 {
    if rational.is_prime(prime) and could_cancel_with_spacing(group, prime) { primes.push(prime) }
  }

  primes
}

// Phases that are pths of a turn apart can only cancel if there are (p + 1)/2 of them. One may have
// no p in it, and a constant term stands for two, since cos(a) is half of e^(ia) + e^(-ia).
fn could_cancel_with_spacing(group: Signal, prime: Int) -> Bool {
  4 * group.terms.count(term => divides_turn(term, prime)) + 1 >= prime
}

fn divides_turn(term: Term, prime: Int) -> Bool {
  denominator = angle.multiple_of_pi(term.shape.angle.offset).denominator
  rational.gcd(denominator, Integer.from_int(prime)).to_int() == prime
}

// Returns the same function, with no sqrt(prime) in its coefficients.
fn with_root_as_waves(f: Signal, prime: Int) -> Signal {
  var plain = List<Signal>(), rooted = List<Signal>()
  for term in f.terms {
    (a, b) = term.coefficient.split_at_root(prime)
    plain.push(signal.term(a, term.shape))
    if not b.is_zero() { rooted.push(signal.term(b, term.shape)) }
  }

  if rooted.is_empty() { return f }

  signal.sum(plain).add(signal.sum(rooted).mul(gauss_sum(prime)))
}

// For an odd prime p, the cosines and sines of 2pi k^2/p, for each k below p, add up to sqrt(p).
fn gauss_sum(prime: Int) -> Signal {
  signal.sum(
    List.filled_by(prime, k => of_turn(:cos, k * k, prime).add(of_turn(:sin, k * k, prime)))
  )
}

// Returns the cosine or the sine of top/bottom of a turn.
fn of_turn(wave: Wave, top: Int, bottom: Int) -> Signal {
  turn = Line { offset: Number.pi().mul(Number.ratio(2 * top, bottom)) }
  signal.term(Number.whole(1), Shape { angle: turn, wave })
}
