// Splits a ratio into partial fractions, and converts each back to a function of time.
import ./field { Field }
import ./number { Number }
import ./polynomial
import ./ratio { Ratio }
import ./roots { Exponent, InS }
import ./signal { Line, Shape, Signal }
import ./transform

pub type Power = Size where it >= 1

// Stands for (slope * (s - rate) + constant)/factor^power, where the factor is the root's. Over a
// linear factor, the slope is zero.
pub data Fraction { root: Exponent, power: Power, slope: Number, constant: Number }

// Returns a fraction for each power of each factor, even if it comes to zero. The numerator must
// have a lower degree than the denominator.
pub fn split(whole: Ratio) -> List<Fraction> {
  require whole.is_split()

  var fractions = List<Fraction>()
  var numerator = copy whole.numerator, others = roots.product(whole.denominator.factors)
  for each in whole.denominator.factors {
    factor = each.root.factor()
    others = others.without(factor.pow(each.multiplicity))
    reciprocal = reciprocal_at(each.root, others)

    // This is the cover-up rule. Taking away the highest power's fraction lets one factor cancel.
    var found = List<Fraction>()
    for power in reverse 1..=each.multiplicity {
      top = numerator.rem(factor).mul(reciprocal).rem(factor)
      numerator = numerator.sub(top.mul(others)).without(factor)
      constant = top.rem(each.root.shifted_s()).coefficient(0)
      found.push(Fraction { root: each.root, power, slope: top.coefficient(1), constant })
    }

    fractions.append(found.reversed())
  }

  if not numerator.is_zero() { panic("the ratio isn't proper") }
  fractions
}

// Returns the polynomial that is 1/value at the root.
fn reciprocal_at(root: Exponent, value: InS) -> InS {
  reduced = value.rem(root.factor())
  conjugate = reduced.sub(root.shifted_s().scale(reduced.coefficient(1).times(2)))
  conjugate.scale(reduced.mul(conjugate).rem(root.factor()).leading().inverse())
}

pub fn Fraction.numerator(self) -> InS {
  @root.shifted_s().scale(@slope).add(polynomial.constant(@constant))
}

// Returns the function whose Laplace transform this fraction is.
pub fn Fraction.in_time(self) -> Signal {
  one = Number.whole(1)
  envelope = Shape { growth: Line { slope: @root.rate } }
  if @root.is_real() {
    coefficient = @constant.div(transform.factorial(@power - 1))
    return signal.term(coefficient, Shape { ..envelope, power: @power - 1 })
  }

  // With q for the factor, `even` has the transform (s - rate)/q^n, and `odd` has 1/q^n.
  // Multiplying by t differentiates a transform, which leads from each n to the next.
  wave = Shape { ..envelope, angle: Line { slope: @root.frequency } }
  t = signal.term(one, Shape { power: 1 })
  var even = signal.term(one, wave)
  var odd = signal.term(@root.frequency.inverse(), Shape { ..wave, wave: :sin })
  for n in 1..@power {
    share = Number.ratio(1, 2 * n)
    next = odd.scale(Number.whole(2 * n - 1)).sub(t.mul(even))
    even = t.mul(odd).scale(share)
    odd = next.scale(share.div(@root.frequency.pow(2)))
  }

  even.scale(@slope).add(odd.scale(@constant))
}
