// Finds waves that cancel although they aren't like terms, as five waves a fifth of a turn apart
// do. They mustn't be mistaken for resonance, or for a lasting oscillation.
import big { Integer }
import ./angle
import ./field { Field }
import ./number { Number }
import ./rational { Rational }
import ./signal { Line, Shape, Signal, Term }

// Returns the same function, without any set of terms that differ only in phase and come to zero.
pub fn without_balanced(f: Signal) -> Signal {
  var groups = List<Signal>()
  for term in f.terms {
    single = signal.term(term.coefficient, term.shape)
    if groups.find_where(group => differ_in_phase(group.terms[0].shape, term.shape)) is some(at) {
      groups[at] = groups[at].add(single)
    } else {
      groups.push(single)
    }
  }

  signal.sum(groups.filter(group => not is_balanced(group)))
}

fn differ_in_phase(a: Shape, b: Shape) -> Bool {
  a.power == b.power and a.growth == b.growth and a.angle.slope == b.angle.slope
}

// Multiplying by sin(2pi/p) turns p evenly spaced waves into pairs of like terms, which do cancel.
// That sine isn't zero, so a zero product shows that the group was zero. A signal already collects
// halves and thirds of a turn, and a constant term can stand for two of the p waves.
fn is_balanced(group: Signal) -> Bool {
  var product = copy group
  for prime in 5..=2 * group.terms.size {
    if not rational.is_prime(prime) or not group.terms.any(term => divides_turn(term, prime)) {
      continue
    }

    turn = Line { offset: Number.pi().mul(Number.ratio(2, prime)) }
    product = product.mul(signal.term(Number.whole(1), Shape { angle: turn, wave: :sin }))
  }

  product.is_zero()
}

fn divides_turn(term: Term, prime: Int) -> Bool {
  denominator = angle.multiple_of_pi(term.shape.angle.offset).denominator
  rational.gcd(denominator, Integer.from_int(prime)).to_int() == prime
}
