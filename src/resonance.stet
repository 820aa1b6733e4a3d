// Finds where the input drives the system at one of its own exponents.
import ./balance
import ./roots { Exponent, InS }
import ./signal { Signal, Term }
import ./transform

// Returns each exponent of the input that's a root of the characteristic polynomial.
pub fn exponents(characteristic: InS, input: Signal) -> List<Exponent> {
  present = balance.without_balanced(input)
  var found = resonant_terms(characteristic, present).map(term => transform.exponent_of(term.shape))

  // Terms with the same exponent are next to each other in a signal.
  found.dedup()
  found
}

fn resonant_terms(characteristic: InS, input: Signal) -> List<Term> {
  // Only exact roots are reported.
  claim every term in result { is_root(transform.exponent_of(term.shape), characteristic) }

  // And none is missed.
  claim every term in input.terms {
    if is_root(transform.exponent_of(term.shape), characteristic) { result.count_of(term) > 0 }
  }

  input.terms.filter(term => is_root(transform.exponent_of(term.shape), characteristic))
}

// This divides, and doesn't look in a list of roots, so it works even if they couldn't all be
// found.
fn is_root(exponent: Exponent, characteristic: InS) -> Bool {
  characteristic.rem(exponent.factor()).is_zero()
}
