import ./field { Field }

fn decimal(digits: Str, places: Size) -> Rational {
  Rational(Integer.parse_decimal(digits) else panic("digits"), Integer.from_int(10).pow(places))
}

test "the bounds on pi hold its published digits, and close in on them" {
  below = decimal("314159265358979323846264338327950288419716939937510", 50)
  above = decimal("314159265358979323846264338327950288419716939937511", 50)
  loose = pi(each(32, 64, 128))
  expect loose.low.is_less_than(below) and above.is_less_than(loose.high)

  tight = pi(256)
  expect below.is_less_than(tight.low) and tight.high.is_less_than(above)
}

test "the bounds on a square root hold it" (n: u32) {
  root = sqrt(Integer.from_int(n), 32)
  expect not Rational.whole(n).is_less_than(root.low.pow(2))
  expect Rational.whole(n).is_less_than(root.high.pow(2))
}

test "a product keeps both extremes" {
  mixed = Bounds { low: Rational.whole(-2), high: Rational.whole(3) }
  product = mixed.mul_positive(Bounds { low: Rational.whole(4), high: Rational.whole(5) })
  expect product == Bounds { low: Rational.whole(-10), high: Rational.whole(15) }
  expect product.sign() is none
}
