fn root(n: Int) -> Number { number.of_surd(polynomial.one(), Integer.from_int(n)) }

test "every fraction that isn't negative has a root" (top: u32, bottom: u16) {
  x = Number.ratio(top, Int(bottom) + 1)
  expect of(x) is some(found) and found.mul(found) == x and found.sign() >= 0
}

test "a root within a root is undone where it can be" (a: i8, b: i8) {
  x = root(2).times(a).add(root(each(1, 3, 10)).times(b))
  expect of(x.mul(x)) == x.abs()
}

test "a square in pi has a root" {
  x = Number.pi().sub(Number.whole(4)).div(Number.pi().sub(Number.whole(5)))
  expect of(x.mul(x).times(2)) == x.mul(root(2))
}

expect take_out_squares(Integer.from_int(720)) == (Integer.from_int(12), Integer.from_int(5))
expect of(Number.whole(-4)) is none
expect of(Number.pi()) is none
expect of(Number.whole(4).sub(Number.pi().pow(2)).neg()) is none
expect of(root(2)) is none
expect of(root(2).add(Number.whole(2))) is none
