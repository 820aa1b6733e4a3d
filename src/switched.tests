import ./samples { Small }

data Step { start: Small, height: Small }

fn of_steps(steps: [Step]) -> Switched {
  var total = zero()
  for step in steps {
    total = total.add(from(Number.whole(step.start), signal.constant(Number.whole(step.height))))
  }

  total
}

fn height_at(steps: [Step], time: Int) -> Int {
  steps.filter(step => step.start <= time).sum(step => step.height)
}

test "sums and products of steps have the right height at each time" (a: [Step], b: [Step]) {
  for time in 0..=3 {
    product = of_steps(a).mul(of_steps(b)).formula_from(Number.whole(time))
    expect product.to_number() == Number.whole(height_at(a, time) * height_at(b, time))
  }
}

test "stretches run from 0, in order, and skip a switch that cancels" {
  input = of_steps([
    Step { start: 2, height: 1 },
    Step { start: 1, height: 1 },
    Step { start: -1, height: 2 },
    Step { start: 1, height: -1 },
  ])
  expect input.stretches() == [
    Stretch { start: Number.whole(0), end: Number.whole(2) },
    Stretch { start: Number.whole(2), end: none },
  ]
  expect input.to_signal() is none
}
