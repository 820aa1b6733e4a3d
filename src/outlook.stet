// What an answer does in the long run.
import ./cancelling { without_cancelled }
import ./signal { Shape, Signal }

pub type Outlook = grows | settles(Signal) | oscillates

// Takes the lasting part of the last stretch.
pub fn of(lasting: Signal) -> Outlook {
  proved require every term in lasting.terms { term.shape.growth.slope.sign() >= 0 }

  spec terms = without_cancelled(lasting).terms

  // It grows just if a term that doesn't cancel has a rising exponential, or a bare power of t.
  claim (result is :grows) == any term in terms { is_growing(term.shape) }

  // Otherwise it oscillates just if one of them is a wave.
  claim (result is :oscillates)
    == (result is not :grows and any term in terms { not term.shape.angle.slope.is_zero() })

  // What it settles at is all of those terms, and no t is left in them.
  claim if result is :settles(limit) {
    identical(limit.terms, terms) and every term in terms { is_constant(term.shape) }
  }

  present = without_cancelled(lasting)
  if present.is_unbounded() { return :grows }
  if present.terms.any(term => not term.shape.angle.slope.is_zero()) { return :oscillates }

  :settles(present)
}

spec fn is_growing(shape: Shape) -> Bool {
  shape.growth.slope.sign() > 0 or (shape.growth.slope.sign() == 0 and shape.power > 0)
}

spec fn is_constant(shape: Shape) -> Bool {
  shape.power == 0 and shape.growth.slope.sign() == 0 and shape.angle.slope.is_zero()
}
