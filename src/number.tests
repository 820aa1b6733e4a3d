import ./samples { root }

type Small = Int where -4 <= it <= 4

// Stands for (a + b sqrt(2) + c sqrt(3) + d sqrt(6) + e pi) / (1 + f pi).
data Sample { a: Small, b: Small, c: Small, d: Small, e: Small, f: Small }

fn Sample.exact(self) -> Number {
  roots = root(2).times(@b).add(root(3).times(@c)).add(root(6).times(@d))
  top = Number.whole(@a).add(roots).add(Number.pi().times(@e))
  top.div(Number.whole(1).add(Number.pi().times(@f)))
}

fn Sample.float(self) -> F64 {
  pi = 3.141592653589793
  roots = F64(@b) * F64(2).sqrt() + F64(@c) * F64(3).sqrt() + F64(@d) * F64(6).sqrt()
  (F64(@a) + roots + F64(@e) * pi) / (1.0 + F64(@f) * pi)
}

test "the laws of arithmetic hold" (first: Sample, second: Sample) {
  x = first.exact()
  y = second.exact()
  expect x.add(y).sub(x) == y
  expect x.add(y).mul(x.sub(y)) == x.mul(x).sub(y.mul(y))
  if not y.is_zero() { expect x.mul(y).div(y) == x }
}

test "numbers are ordered as their decimal values are" (first: Sample, second: Sample) {
  gap = first.float() - second.float()
  expected = if gap.abs() < 1e-12 { 0 } else if gap < 0.0 { -1 } else { 1 }
  expect first.exact().compare(second.exact()) == expected
}

test "a sign is right beyond the reach of floating point" {
  // This fraction is above pi by about 2e-31.
  close = Number.ratio(5_706_674_932_067_741, 1_816_491_048_114_374)
  expect Number.pi().compare(close) == -1
  expect Number.pi().compare(close.sub(Number.ratio(1, 10).pow(30))) == 1
}

test "square roots are alike even if a square factor was never taken out" {
  hidden = root(2 * 1_000_003 * 1_000_003)
  expect hidden == root(2).times(1_000_003)
  expect hidden.mul(root(2)).to_rational() == Rational.whole(2_000_006)

  mixed = hidden.add(root(3)).add(root(6)).add(Number.whole(1))
  expect mixed.mul(mixed.inverse()).is_one()
}

expect root(2).mul(root(3)) == root(6)
expect root(2) != root(3)
expect Number.pi().inverse().to_rational() is none

test "a product of square roots cancels against its denominator" {
  above = Number.pi().add(root(2))
  below = Number.pi().sub(root(2))
  expect above.inverse().mul(above).is_one()
  expect above.inverse().add(below.inverse()).mul(above.mul(below)) == Number.pi().times(2)
}

test "a number splits into the parts with and without a square root" (sample: Sample) {
  (plain, rooted) = sample.exact().split_at_root(3)
  expect plain == Sample { ..sample, c: 0, d: 0 }.exact()
  expect rooted == Sample { a: sample.c, b: sample.d, c: 0, d: 0, e: 0, f: sample.f }.exact()
}

// The check on an answer would pass anything that `==` let through.
test "numbers that differ in just one place are unequal" (x: Sample, n: Small) {
  for y in [
    Sample { ..x, a: n },
    Sample { ..x, b: n },
    Sample { ..x, c: n },
    Sample { ..x, d: n },
    Sample { ..x, e: n },
    Sample { ..x, f: n },
    Sample { ..x, b: x.c, c: x.b },
  ] {
    expect (x.exact() == y.exact()) == ((x.float() - y.float()).abs() < 1e-12)
  }
}

test "numbers that differ only below the bar are unequal" (a: Small, b: Small) {
  top = each(Number.whole(1), root(2))
  below = Number.pi().add(Number.whole(a))
  expect (top.div(below) == top.div(Number.pi().add(Number.whole(b)))) == (a == b)
}

test "a hidden square factor doesn't make unequal numbers equal" {
  hidden = root(2 * 1_000_003 * 1_000_003).add(root(3))
  plain = root(2).times(1_000_003)
  expect hidden == plain.add(root(3)) and plain.add(root(3)) == hidden
  for other in [plain, plain.sub(root(3)), plain.add(root(5)), root(3).add(root(2)), hidden.neg()] {
    expect hidden != other and other != hidden
  }
}

// Any input with many exponents in pi makes constants like this sum, whatever the system is.
test "arithmetic on long fractions in pi is exact and prompt" {
  set_time_limit(60s)
  top = each(Number.whole(1), root(2))
  damping = each(Number.whole(3), Number.ratio(1, 50))
  var x = Number.whole(0)
  for k in 1..=24 {
    frequency = Number.pi().times(k)
    resistance = frequency.pow(2).sub(Number.whole(1)).pow(2).add(frequency.mul(damping).pow(2))
    x = x.add(top.div(resistance))
  }

  y = x.mul(Number.pi().add(Number.whole(1)))
  expect y.sub(x) == x.mul(Number.pi())
  expect y.div(x) == Number.pi().add(Number.whole(1))
}
