type Denominator = Int where 1 <= it <= 48

fn pi_times(top: Int, bottom: Int) -> Number { Number.pi().mul(Number.ratio(top, bottom)) }

test "the table of sines and cosines follows the addition formulas all the way round" {
  twelfths = each(-25..=25)
  step = split(pi_times(1, 12))
  before = split(pi_times(twelfths, 12))
  after = split(pi_times(twelfths + 1, 12))
  expect after.rest.is_zero()
  expect after.cos == before.cos.mul(step.cos).sub(before.sin.mul(step.sin))
  expect after.sin == before.sin.mul(step.cos).add(before.cos.mul(step.sin))
}

test "angles a twelfth of pi apart have the same rest" (top: i8, bottom: Denominator, plus: i8) {
  angle = pi_times(top, bottom).add(Number.whole(plus))
  expect split(angle.add(pi_times(1, 12))).rest == split(angle).rest
}

expect split(pi_times(1, 2)).sin.is_one()
expect split(pi_times(1, 5)).rest == pi_times(1, 5)
expect split(pi_times(-1, 8)).rest == pi_times(1, 8)
expect split(Number.ratio(22, 7)).rest == Number.ratio(22, 7)
expect is_reversed(pi_times(-1, 5)) and not is_reversed(pi_times(1, 5))
expect is_reversed(Number.pi().sub(Number.whole(1)))
expect exact_tangent(pi_times(1, 8)) is not none and exact_tangent(pi_times(1, 5)) is none
