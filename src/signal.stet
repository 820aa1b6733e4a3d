// Functions of time that are sums of terms such as 3 t^2 e^(1 - t) sin(2t + 1). Sums, products,
// derivatives and delays of these are of the same kind, so all of the work on them is exact.
import ./angle
import ./field { Field }
import ./number { Number }

// Stands for slope * t + offset.
pub data Line { slope: Number = Number.whole(0), offset: Number = Number.whole(0) }

pub type Wave = cos | sin

// Stands for t^power * e^growth * wave(angle). With nothing set, it's the constant 1.
pub data Shape { power: Size = 0, growth: Line = Line {}, angle: Line = Line {}, wave: Wave = :cos }

pub data Term { coefficient: Number, shape: Shape }

// The terms are sorted, none is zero, and like terms are collected. No frequency is negative.
// Unlike terms can still cancel, which `==` and `is_zero` don't see. See cancelling.stet for that.
pub type Signal { pub readonly terms: List<Term> }

pub fn zero() -> Signal { Signal { terms: [] } }

pub fn constant(value: Number) -> Signal { term(value, Shape {}) }

pub fn term(coefficient: Number, shape: Shape) -> Signal {
  var single = zero()
  single.add_term(coefficient, shape)
  single
}

pub fn sum(signals: [Signal]) -> Signal {
  var total = zero()
  for each in signals {
    for term in each.terms { total.collect(term.coefficient, term.shape) }
  }

  total
}

pub fn Signal.is_zero(self) -> Bool { @terms.is_empty() }

pub fn Signal.add(self, other: Signal) -> Signal {
  if @is_zero() { return other }

  var total = copy self
  for term in other.terms { total.collect(term.coefficient, term.shape) }
  total
}

pub fn Signal.neg(self) -> Signal { @scale(Number.whole(-1)) }

pub fn Signal.sub(self, other: Signal) -> Signal { @add(other.neg()) }

pub fn Signal.scale(self, factor: Number) -> Signal {
  if factor.is_zero() { return zero() }

  Signal { terms: @terms.map(term => Term { ..term, coefficient: term.coefficient.mul(factor) }) }
}

pub fn Signal.mul(self, other: Signal) -> Signal {
  var product = zero()
  for left in @terms {
    for right in other.terms { product.add_product(left, right) }
  }

  product
}

pub fn Signal.filter(self, is_kept: fn(Term) -> Bool) -> Signal {
  Signal { terms: @terms.filter(is_kept) }
}

pub fn Signal.derivative(self) -> Signal {
  var slope = zero()
  for term in @terms {
    Term { coefficient, shape } = term
    if shape.power > 0 {
      slope.add_term(coefficient.times(shape.power), Shape { ..shape, power: shape.power - 1 })
    }

    slope.add_term(coefficient.mul(shape.growth.slope), shape)

    turned = coefficient.mul(shape.angle.slope)
    match shape.wave {
      :cos => slope.add_term(turned.neg(), Shape { ..shape, wave: :sin })
      :sin => slope.add_term(turned, Shape { ..shape, wave: :cos })
    }
  }

  slope
}

// Returns f(t + time), where this signal is f(t).
pub fn Signal.advanced(self, time: Number) -> Signal {
  if time.is_zero() { return self }

  var moved = zero()
  for term in @terms {
    shape = term.shape
    var expanded = Shape {
      growth: Line { ..shape.growth, offset: shape.growth.at(time) },
      angle: Line { ..shape.angle, offset: shape.angle.at(time) },
      wave: shape.wave,
    }

    // This expands (t + time)^power by the binomial theorem.
    var coefficient = copy term.coefficient
    for power in reverse 0..=shape.power {
      expanded.power = power
      moved.add_term(coefficient, expanded)
      coefficient = coefficient.mul(time).mul(Number.ratio(power, shape.power - power + 1))
    }
  }

  moved
}

// Returns the value at a time. It's a constant signal, since a value such as cos(1) isn't a Number.
pub fn Signal.at(self, time: Number) -> Signal {
  var value = zero()
  for term in @terms {
    shape = term.shape
    growth = Line { offset: shape.growth.at(time) }
    angle = Line { offset: shape.angle.at(time) }
    coefficient = term.coefficient.mul(time.pow(shape.power))
    value.add_term(coefficient, Shape { growth, angle, wave: shape.wave })
  }

  value
}

// Returns the terms that die away as time goes on, and those that don't. A falling exponential wins
// over any power of t.
pub fn Signal.fading_and_lasting(self) -> (Signal, Signal) {
  claim every term in result.0.terms { term.shape.growth.slope.sign() < 0 }
  claim every term in result.1.terms { term.shape.growth.slope.sign() >= 0 }

  // No term is lost, changed or counted twice.
  claim is_permutation(result.0.terms + result.1.terms, @terms)

  var fading = List<Term>(), lasting = List<Term>()
  for term in @terms {
    if term.shape.growth.slope.sign() < 0 { fading.push(term) } else { lasting.push(term) }
  }

  (Signal { terms: fading }, Signal { terms: lasting })
}

pub fn Signal.is_unbounded(self) -> Bool {
  @terms.any(term => {
    direction = term.shape.growth.slope.sign()
    direction > 0 or (direction == 0 and term.shape.power > 0)
  })
}

// Returns the highest power of t in any term.
pub fn Signal.highest_power(self) -> Size { @terms.map(term => term.shape.power).max() else 0 }

pub fn Signal.has_time(self) -> Bool {
  @terms.any(term => {
    shape = term.shape
    shape.power > 0 or not shape.growth.slope.is_zero() or not shape.angle.slope.is_zero()
  })
}

pub fn Signal.to_line(self) -> Line? {
  var line = Line {}
  for term in @terms {
    if term.shape == Shape {} {
      line.offset = term.coefficient
    } else if term.shape == Shape { power: 1 } {
      line.slope = term.coefficient
    } else {
      return none
    }
  }

  line
}

pub fn Signal.to_number(self) -> Number? {
  line = try @to_line()
  if line.slope.is_zero() { line.offset } else { none }
}

// Turns the product of two waves into a sum, as in 2 sin a cos b = sin(a + b) + sin(a - b).
fn Signal.add_product(edit self, left: Term, right: Term) {
  coefficient = left.coefficient.mul(right.coefficient)
  a = left.shape
  b = right.shape
  envelope = Shape { power: a.power + b.power, growth: a.growth.add(b.growth) }
  (wave, sum_sign, difference_sign) = match (a.wave, b.wave) {
    (:cos, :cos) => (Wave.cos, 1, 1)
    (:sin, :sin) => (Wave.cos, -1, 1)
    (:sin, :cos) => (Wave.sin, 1, 1)
    (:cos, :sin) => (Wave.sin, 1, -1)
  }

  of_sum = Shape { ..envelope, wave, angle: a.angle.add(b.angle) }
  of_difference = Shape { ..envelope, wave, angle: a.angle.add(b.angle.neg()) }
  @add_term(coefficient.mul(Number.ratio(sum_sign, 2)), of_sum)
  @add_term(coefficient.mul(Number.ratio(difference_sign, 2)), of_difference)
}

// Adds a term whose angle may be in any form.
fn Signal.add_term(edit self, coefficient: Number, shape: Shape) {
  if coefficient.is_zero() { return }

  direction = shape.angle.slope.sign()
  if direction < 0 or (direction == 0 and angle.is_reversed(shape.angle.offset)) {
    turned = if shape.wave is :sin { coefficient.neg() } else { coefficient }
    return @add_term(turned, Shape { ..copy shape, angle: shape.angle.neg() })
  }

  split = angle.split(shape.angle.offset)
  var (of_cos, of_sin) = match shape.wave {
    :cos => (split.cos, split.sin.neg())
    :sin => (split.sin, split.cos)
  }

  if direction == 0 and angle.exact_tangent(split.rest) is some(tangent) {
    of_cos = of_cos.add(of_sin.mul(tangent))
    of_sin = Number.whole(0)
  }

  rest = Line { ..shape.angle, offset: split.rest }
  @collect(coefficient.mul(of_cos), Shape { ..shape, angle: rest, wave: :cos })
  if not rest.is_zero() {
    @collect(coefficient.mul(of_sin), Shape { ..shape, angle: rest, wave: :sin })
  }
}

// Adds a term whose angle is already in its standard form.
fn Signal.collect(edit self, coefficient: Number, shape: Shape) {
  if coefficient.is_zero() { return }

  at = @terms.partition_point(term => term.shape.is_before(shape))
  if at == @terms.size or @terms[at].shape != shape {
    return @terms.insert(at, Term { coefficient, shape })
  }

  @terms[at].coefficient = @terms[at].coefficient.add(coefficient)
  if @terms[at].coefficient.is_zero() { _ = @terms.remove(at) }
}

// Terms are written with the fastest growing first, and then with the slowest wave first.
fn Shape.is_before(self, other: Shape) -> Bool {
  if @growth.slope != other.growth.slope { return @growth.slope.compare(other.growth.slope) > 0 }
  if @angle.slope != other.angle.slope { return @angle.slope.compare(other.angle.slope) < 0 }
  if @power != other.power { return @power < other.power }
  if @growth != other.growth { return @growth.offset.compare(other.growth.offset) < 0 }
  if @angle != other.angle { return @angle.offset.compare(other.angle.offset) > 0 }

  @wave is :cos and other.wave is :sin
}

pub fn Line.is_zero(self) -> Bool { @slope.is_zero() and @offset.is_zero() }

pub fn Line.neg(self) -> Line { Line { slope: @slope.neg(), offset: @offset.neg() } }

fn Line.add(self, other: Line) -> Line {
  Line { slope: @slope.add(other.slope), offset: @offset.add(other.offset) }
}

fn Line.at(self, time: Number) -> Number { @slope.mul(time).add(@offset) }
