// What polynomials need of their coefficients.

// Exact numbers that can be added, subtracted, multiplied and divided.
pub trait Field: Owned + Copy + Equal {
  whole(n: Int) -> Self
  is_zero(self) -> Bool
  add(self, other: Self) -> Self
  neg(self) -> Self
  mul(self, other: Self) -> Self

  // Returns 1 divided by this number, which mustn't be zero.
  inverse(self) -> Self
}

pub fn Field.sub(self, other: Self) -> Self { @add(other.neg()) }

pub fn Field.div(self, divisor: Self) -> Self { @mul(divisor.inverse()) }

pub fn Field.times(self, n: Int) -> Self { @mul(Self.whole(n)) }

pub fn Field.is_one(self) -> Bool { self == Self.whole(1) }

pub fn Field.pow(self, exponent: Size) -> Self {
  var product = Self.whole(1)
  for _ in 0..exponent { product = product.mul(self) }
  product
}
