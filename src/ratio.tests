import ./samples { in_s }

fn over(numerator: [Int], denominator: [Int]) -> Ratio {
  Ratio { numerator: in_s(numerator), denominator: roots.factorize(in_s(denominator)) }
}

test "ratios are added over their least common denominator" {
  expect over([1], [0, 1]).add(over([1], [0, 0, 1])) == over([1, 1], [0, 0, 1])
  expect over([1], [1, 1]).add(over([1], [-1, 1])) == over([0, 2], [-1, 0, 1])
}

test "dividing cancels common factors" {
  expect over([1, 1], [0, 1]).divide(roots.factorize(in_s([0, 1, 1]))) == over([1], [0, 0, 1])
  expect over([], [0, 1]).divide(roots.factorize(in_s([1, 1, 0, 1]))) == of(in_s([]))
}

test "a factor that can't be split stays, unless it cancels" {
  cubic = roots.factorize(in_s([1, 1, 0, 1]))
  expect not over([1], [0, 1]).divide(cubic).is_split()
  expect over([1, 1, 0, 1], [0, 1]).divide(cubic) == over([1], [0, 1])
}
