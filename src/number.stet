// Exact real numbers: all that can be made from fractions, pi and square roots of whole numbers by
// adding, multiplying and dividing.
//
// Pi is the root of no polynomial, and unlike square roots never cancel each other. So a number is
// zero only if nothing is left of it once like terms are collected.
import big { Integer }
import ./bounds
import ./common_factor
import ./field { Field }
import ./polynomial { Polynomial }
import ./rational { Rational }
import ./square_root

pub type InPi = Polynomial<Rational>

// Stands for multiplier * sqrt(radicand). The radicand is 1, or is positive and isn't a square.
pub data Surd { multiplier: InPi, radicand: Integer }

// The sum of the surds, divided by the denominator. No surd is zero, no two are alike, and they're
// in order of radicand. The denominator is monic, and has no factor that's common to all of them.
pub type Number { surds: List<Surd>, denominator: InPi }

// A large radicand may hide a square factor, so one value can have two forms.
pub Number is Equal {
  fn equals(self, other: Number) -> Bool {
    // Only the square roots can be written differently.
    claim if result { @denominator == other.denominator }
    claim if @surds.all(surd => surd.is_plain()) {
      result == (@surds == other.surds and @denominator == other.denominator)
    }

    if @surds.size != other.surds.size or @denominator != other.denominator { return false }
    if @surds == other.surds { return true }
    if not @has_square_roots() { return false }

    @surds.all(mine => {
      other.surds.any(theirs => theirs.in_terms_of(mine.radicand) == mine.multiplier)
    })
  }
}

pub fn Number.of(value: Rational) -> Number { of_surd(polynomial.constant(value), integer(1)) }

pub fn Number.ratio(numerator: Int, denominator: Int) -> Number {
  Number.of(Rational.ratio(numerator, denominator))
}

pub fn Number.pi() -> Number {
  of_surd(polynomial.monomial(Rational.whole(1), 1), integer(1))
}

// Returns multiplier * sqrt(radicand).
pub fn of_surd(multiplier: InPi, radicand: Integer) -> Number {
  var surds = List<Surd>()
  collect(edit surds, Surd { multiplier, radicand })
  Number { surds, denominator: polynomial.one() }
}

pub fn of_polynomial(value: InPi) -> Number { of_surd(value, integer(1)) }

pub Number is Field {
  fn whole(n: Int) -> Number { Number.of(Rational.whole(n)) }

  fn is_zero(self) -> Bool { @surds.is_empty() }

  fn add(self, other: Number) -> Number {
    if @is_zero() { return other }
    if other.is_zero() { return self }

    if @denominator == other.denominator {
      return in_lowest_terms(sum(@surds, other.surds), copy @denominator)
    }

    // Only a factor of both denominators can cancel.
    common = common_factor.greatest(@denominator, other.denominator)
    mine = other.denominator.without(common)
    theirs = @denominator.without(common)
    total = in_lowest_terms(sum(scaled(@surds, mine), scaled(other.surds, theirs)), common)
    Number { surds: total.surds, denominator: total.denominator.mul(mine).mul(theirs) }
  }

  fn neg(self) -> Number {
    surds = @surds.map(surd => Surd { ..surd, multiplier: surd.multiplier.neg() })
    Number { surds, denominator: @denominator }
  }

  fn mul(self, other: Number) -> Number {
    if @is_zero() or other.is_zero() { return Number.whole(0) }

    // Cancelling before multiplying keeps the polynomials in pi small, which is much faster.
    first = in_lowest_terms(copy @surds, other.denominator)
    second = in_lowest_terms(other.surds, copy @denominator)
    var surds = List<Surd>()
    for left in first.surds {
      for right in second.surds { collect(edit surds, left.mul(right)) }
    }

    // Square roots can make a new factor, as in (pi + sqrt(2)) (pi - sqrt(2)).
    denominator = first.denominator.mul(second.denominator)
    if @has_square_roots() and other.has_square_roots() {
      return in_lowest_terms(surds, denominator)
    }

    Number { surds, denominator }
  }

  fn inverse(self) -> Number {
    if @is_zero() { panic("division by zero") }

    // Each conjugate clears one square root from the bottom of the fraction.
    var top = Number.whole(1), bottom = copy self
    while bottom.has_square_roots() {
      conjugate = bottom.conjugate()
      top = top.mul(conjugate)
      bottom = bottom.mul(conjugate)
    }

    divisor = bottom.surds[0].multiplier
    multiplier = bottom.denominator.scale(divisor.leading().inverse())
    in_lowest_terms(scaled(top.surds, multiplier), top.denominator.mul(divisor.monic()))
  }
}

pub fn Number.top(self) -> [Surd] { @surds }

pub fn Number.bottom(self) -> read InPi { @denominator }

pub fn Number.has_square_roots(self) -> Bool { @surds.any(surd => not surd.is_plain()) }

pub fn Number.to_rational(self) -> Rational? {
  if @is_zero() { return Rational.whole(0) }
  if @has_square_roots() or @denominator.degree() > 0 { return none }

  value = @surds[0].multiplier
  if value.degree() == 0 { value.leading() } else { none }
}

// Returns -1, 0 or 1. A number that isn't zero is outside any bounds on zero that are tight enough.
pub fn Number.sign(self) -> Int {
  if @to_rational() is some(value) { return value.sign() }

  var bits: Size = 32
  loop {
    var top = bounds.exactly(Rational.whole(0))
    for surd in @surds {
      root = bounds.sqrt(surd.radicand, bits)
      top = top.add(bounds_on(surd.multiplier, bits).mul_positive(root))
    }

    if top.sign() is some(above) and bounds_on(@denominator, bits).sign() is some(below) {
      return above * below
    }

    bits *= 2
  }
}

// Returns -1, 0 or 1, as this number is less than, equal to or greater than the other.
pub fn Number.compare(self, other: Number) -> Int {
  if self == other { 0 } else { @sub(other).sign() }
}

pub fn Number.abs(self) -> Number {
  if @sign() < 0 { @neg() } else { self }
}

// Returns (a, b) such that this number is a + b sqrt(prime).
pub fn Number.split_at_root(self, prime: Int) -> (Number, Number) {
  var plain = List<Surd>(), rooted = List<Surd>()
  for surd in @surds {
    division = surd.radicand.div_rem_floor(integer(prime)) else panic("a prime isn't zero")
    if division.remainder.is_zero() {
      collect(edit rooted, Surd { ..surd, radicand: division.quotient })
    } else {
      plain.push(surd)
    }
  }

  (in_lowest_terms(plain, copy @denominator), in_lowest_terms(rooted, copy @denominator))
}

// Changes the sign of one square root throughout. The root is chosen so that it isn't a product of
// those that are kept.
fn Number.conjugate(self) -> Number {
  var kept = List<Integer>(), products: List<Integer> = [integer(1)]
  for surd in @surds {
    if products.any(product => are_alike(product, surd.radicand)) { continue }
    kept = products
    products.append(kept.map(product => product.mul(surd.radicand)))
  }

  surds = @surds.map(surd => {
    is_kept = kept.any(product => are_alike(product, surd.radicand))
    if is_kept { surd } else { Surd { ..surd, multiplier: surd.multiplier.neg() } }
  })

  Number { surds, denominator: @denominator }
}

// Returns true if the surd has no square root in it.
pub fn Surd.is_plain(self) -> Bool { @radicand.to_int() == 1 }

fn Surd.mul(self, other: Surd) -> Surd {
  product = @multiplier.mul(other.multiplier)
  if @is_plain() {
    return Surd { multiplier: product, radicand: other.radicand }
  }

  if other.is_plain() { return Surd { multiplier: product, radicand: @radicand } }

  common = rational.gcd(@radicand, other.radicand)
  unshared = rational.exact_quotient(@radicand.mul(other.radicand), common.mul(common))

  // A square that was hidden may show now. It has to come out, as it would if this root were typed.
  (outside, radicand) = square_root.take_out_squares(unshared)
  Surd { multiplier: product.scale(Rational.of_integer(common.mul(outside))), radicand }
}

// Adds a surd to a sum, and merges it with a like one.
fn collect(edit surds: List<Surd>, take added: Surd) {
  if added.multiplier.is_zero() { return }

  var surd = take added
  if not surd.is_plain() and surd.in_terms_of(integer(1)) is some(multiplier) {
    surd = Surd { multiplier, radicand: integer(1) }
  }

  for at in 0..surds.size {
    multiplier = surd.in_terms_of(surds[at].radicand) else continue
    surds[at].multiplier = surds[at].multiplier.add(multiplier)
    if surds[at].multiplier.is_zero() { _ = surds.remove(at) }
    return
  }

  surds.insert(surds.partition_point(each => each.radicand.compare(surd.radicand) < 0), surd)
}

// Returns the multiple of sqrt(radicand) that this surd is, if they're alike.
fn Surd.in_terms_of(self, radicand: Integer) -> InPi? {
  if radicand == @radicand { return @multiplier }

  root = try whole_sqrt(radicand.mul(@radicand))
  @multiplier.scale(Rational(root, radicand))
}

// Two square roots are alike if one is a fraction times the other. This test needs no factorizing.
fn are_alike(a: Integer, b: Integer) -> Bool { whole_sqrt(a.mul(b)) is not none }

// Returns the square root of a number that isn't negative, if that's a whole number.
pub fn whole_sqrt(n: Integer) -> Integer? {
  root = n.magnitude.sqrt().to_integer()
  if root.mul(root) == n { root } else { none }
}

fn sum(left: [Surd], right: [Surd]) -> List<Surd> {
  var surds = copy left
  for surd in right { collect(edit surds, surd) }
  surds
}

fn scaled(surds: [Surd], factor: InPi) -> List<Surd> {
  surds.map(surd => Surd { ..surd, multiplier: surd.multiplier.mul(factor) })
}

// The denominator has to be monic.
fn in_lowest_terms(take surds: List<Surd>, take denominator: InPi) -> Number {
  if denominator.degree() == 0 { return Number { surds, denominator } }

  var common = copy denominator
  for surd in surds { common = common_factor.greatest(common, surd.multiplier) }
  Number {
    surds: surds.map(surd => Surd { ..surd, multiplier: surd.multiplier.without(common) }),
    denominator: denominator.without(common),
  }
}

fn bounds_on(value: InPi, bits: Size) -> bounds.Bounds {
  if value.degree() == 0 { return bounds.exactly(value.leading()) }

  pi = bounds.pi(bits)
  var total = bounds.exactly(Rational.whole(0))
  for _, coefficient in reverse value.coefficients {
    total = total.mul_positive(pi).add(bounds.exactly(coefficient))
  }

  total
}

fn integer(n: Int) -> Integer { Integer.from_int(n) }
