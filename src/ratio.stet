// Fractions in s, with their denominators kept as factors.
import ./number { Number }
import ./polynomial
import ./roots { Factor, Factorization, InS }

pub data Ratio { numerator: InS, denominator: Factorization }

pub fn of(numerator: InS, factors: [Factor] = []) -> Ratio {
  Ratio { numerator, denominator: Factorization { factors, unsplit: polynomial.one() } }
}

// Adds two ratios whose denominators are fully split, over their least common denominator.
pub fn Ratio.add(self, other: Ratio) -> Ratio {
  require @is_split() and other.is_split()

  factors = least_multiple(@denominator.factors, other.denominator.factors)
  common = roots.product(factors)
  of(@numerator_over(common).add(other.numerator_over(common)), factors)
}

// Returns the factors of the least common multiple of two products.
pub fn least_multiple(left: [Factor], right: [Factor]) -> List<Factor> {
  merge(left, right, (a, b) => max(a, b))
}

// Returns the numerator that this ratio has over a multiple of its denominator.
pub fn Ratio.numerator_over(self, multiple: InS) -> InS {
  require @is_split()

  @numerator.mul(multiple.without(roots.product(@denominator.factors)))
}

// Divides by the product of these factors, and cancels those that divide the numerator.
pub fn Ratio.divide(self, divisor: Factorization) -> Ratio {
  var factors = merge(@denominator.factors, divisor.factors, (a, b) => a + b)
  var numerator = copy @numerator, unsplit = @denominator.unsplit.mul(divisor.unsplit)

  // A factor that can't be split does no harm if it cancels.
  if numerator.checked_div(unsplit) is some(rest) {
    numerator = rest
    unsplit = polynomial.one()
  }

  for edit factor in factors {
    while factor.multiplicity > 0 and numerator.checked_div(factor.root.factor()) is some(rest) {
      numerator = rest
      factor.multiplicity -= 1
    }
  }

  factors.retain(factor => factor.multiplicity > 0)
  Ratio { numerator, denominator: Factorization { factors, unsplit } }
}

pub fn Ratio.scale(self, factor: Number) -> Ratio {
  Ratio { ..self, numerator: @numerator.scale(factor) }
}

pub fn Ratio.is_split(self) -> Bool { @denominator.unsplit.degree() == 0 }

// `combine` gives the multiplicity of a root that's in both lists.
fn merge(left: [Factor], right: [Factor], combine: fn(Size, Size) -> Size) -> List<Factor> {
  var merged = copy left
  for factor in right {
    if edit merged.first_where(each => each.root == factor.root) is some(same) {
      same.multiplicity = combine(same.multiplicity, factor.multiplicity)
    } else {
      merged.push(factor)
    }
  }

  merged.sort_with((a, b) => a.root.is_before(b.root))
  merged
}
