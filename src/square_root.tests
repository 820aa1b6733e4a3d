import ./samples { root }

test "every fraction that isn't negative has a root" (top: u32, bottom: u16) {
  x = Number.ratio(top, Int(bottom) + 1)
  expect of(x) is some(found) and found.mul(found) == x and found.sign() >= 0
}

test "a root within a root is undone where it can be" (a: i8, b: i8) {
  x = root(2).times(a).add(root(each(1, 3, 10)).times(b))
  expect of(x.mul(x)) == x.abs()
}

test "a square in pi has a root" {
  x = Number.pi().sub(Number.whole(4)).div(Number.pi().sub(Number.whole(5)))
  expect of(x.mul(x).times(2)) == x.mul(root(2))
}

test "taking out squares keeps the value, and leaves none that's small" (a: u16, b: u16) {
  n = Integer.from_int(Int(a) + 1).pow(2).mul_int(Int(b) + 1)
  (outside, inside) = take_out_squares(n)
  expect outside.mul(outside).mul(inside) == n
  expect take_out_squares(inside) == (Integer.from_int(1), inside)

  left = inside.to_int() else panic("it's at most n")
  for factor in 2..=2_000 { expect left % (factor * factor) != 0 }
}

expect take_out_squares(Integer.from_int(720)) == (Integer.from_int(12), Integer.from_int(5))
expect of(Number.whole(-4)) is none
expect of(Number.pi()) is none
expect of(Number.whole(4).sub(Number.pi().pow(2)).neg()) is none
expect of(root(2)) is none
expect of(root(2).add(Number.whole(2))) is none
