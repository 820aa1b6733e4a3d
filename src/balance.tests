import ./samples { formula }

// Returns `count` waves that are 1/`parts` of a turn apart.
fn spaced(count: Int, parts: Int, start: Str) -> Signal {
  signal.sum(List.filled_by(count, k => formula("cos({start} + 2pi*{k}/{parts})")))
}

test "a full turn of evenly spaced waves cancels, and one short of it doesn't" {
  parts = each(2..=15)
  start = each("0", "1", "t", "t + pi/8", "t + pi/7")
  other = formula("t + sin(2t + pi/5)")
  expect without_balanced(spaced(parts, parts, start).add(other)) == other

  short = spaced(parts - 1, parts, "{start} + 1/2")
  expect without_balanced(short) == short and not short.is_zero()
}

test "two different spacings cancel together" {
  expect without_balanced(spaced(5, 5, "t").add(spaced(7, 7, "t"))).is_zero()
}
