type Nonzero = i16 where it != 0

test "a fraction is kept in its lowest terms, with its sign on top" {
  half = Rational.ratio(3, -6)
  expect half.numerator.to_int() == -1 and half.denominator.to_int() == 2
  expect Rational.ratio(0, -5) == Rational.whole(0)
}

// `==` relies on this, and no proof covers it, since big's gcd has no claim.
test "a common factor is cancelled, however large" (top: i16, bottom: Nonzero, factor: Nonzero) {
  large = Integer.from_int(factor).pow(9)
  fraction = Rational(large.mul_int(top), large.mul_int(bottom))
  expect fraction.denominator.to_int() == Int(bottom).abs() / Int(top).gcd(bottom)
  expect fraction == Rational.ratio(top, bottom)
}

test "arithmetic matches the schoolbook rules" (a: i16, b: Nonzero, c: Nonzero, d: Nonzero) {
  x = Rational.ratio(a, b)
  y = Rational.ratio(c, d)
  expect x.add(y) == Rational.ratio(Int(a) * d + Int(c) * b, Int(b) * d)
  expect x.sub(y) == Rational.ratio(Int(a) * d - Int(c) * b, Int(b) * d)
  expect x.mul(y) == Rational.ratio(Int(a) * c, Int(b) * d)
  expect x.div(y) == Rational.ratio(Int(a) * d, Int(b) * c)
  expect x.is_less_than(y) == (F64(a) / F64(b) < F64(c) / F64(d))
}

test "numbers outgrow 64 bits without loss" {
  tiny = Rational.ratio(1, 10).pow(40)
  expect Rational.whole(1).add(tiny).sub(Rational.whole(1)) == tiny
  expect tiny.inverse().to_int() is none
}

expect Rational.ratio(-7, 2).floor().to_int() == -4
expect Rational.ratio(7, 2).to_int() is none
expect lcm(Integer.from_int(4), Integer.from_int(-6)).to_int() == 12
