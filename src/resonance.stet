// Finds where the input drives the system at one of its own exponents.
import ./cancelling { without_cancelled }
import ./roots { Exponent, InS }
import ./signal { Signal, Term }
import ./transform

// Returns each exponent of the input that's a root of the characteristic polynomial.
pub fn exponents(characteristic: InS, input: Signal) -> List<Exponent> {
  // Only exact roots are reported.
  claim every exponent in result { is_root(exponent, characteristic) }

  // Each comes from a term of the input that doesn't cancel.
  claim every exponent in result {
    any term in without_cancelled(input).terms {
      identical(exponent.rate, term.shape.growth.slope)
        and identical(exponent.frequency, term.shape.angle.slope)
    }
  }

  // None is missed.
  claim every term in without_cancelled(input).terms {
    exponent = Exponent { rate: term.shape.growth.slope, frequency: term.shape.angle.slope }
    if is_root(exponent, characteristic) { result.has(exponent) }
  }

  // None is reported twice.
  claim every at, exponent in result { not result[..at].has(exponent) }

  var found = List<Exponent>()
  for term in without_cancelled(input).terms {
    exponent = transform.exponent_of(term.shape)
    if is_root(exponent, characteristic) { found.push_unique(exponent) }
  }

  found
}

// This divides, and doesn't look in a list of roots, so it works even if they couldn't all be
// found.
fn is_root(exponent: Exponent, characteristic: InS) -> Bool {
  characteristic.rem(exponent.factor()).is_zero()
}
