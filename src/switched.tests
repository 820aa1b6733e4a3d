import ./samples { SampleTerms, Small, is_close, sample_value, signal_of, value_of }

data Step { start: Small, height: Small }

fn switched_on(start: Int, f: Signal) -> Switched { step(Number.whole(start)).mul(always(f)) }

fn of_steps(steps: [Step]) -> Switched {
  var total = zero()
  for each in steps {
    total = total.add(switched_on(each.start, signal.constant(Number.whole(each.height))))
  }

  total
}

fn height_at(steps: [Step], time: Int) -> Int {
  steps.filter(step => step.start <= time).sum(step => step.height)
}

test "sums and products of steps have the right height at each time" (a: [Step], b: [Step]) {
  for time in 0..=3 {
    product = of_steps(a).mul(of_steps(b)).formula_from(Number.whole(time))
    expect product.to_number() == Number.whole(height_at(a, time) * height_at(b, time))
  }
}

test "a switch at 0 changes nothing from 0 onward" (steps: [Step]) {
  input = of_steps(steps)
  earlier = of_steps(steps.map(each => Step {
    ..each,
    start: if each.start == 0 { -1 } else { each.start },
  }))

  expect input.without_switch_at_zero() == earlier
  expect input.pieces() == earlier.pieces() and input.stretches() == earlier.stretches()
}

test "stretches run from 0, in order, and skip a switch that cancels" {
  input = of_steps([
    Step { start: 2, height: 1 },
    Step { start: 1, height: 1 },
    Step { start: -1, height: 2 },
    Step { start: 1, height: -1 },
  ])
  expect input.stretches() == [
    Stretch { start: Number.whole(0), end: Number.whole(2) },
    Stretch { start: Number.whole(2), end: none },
  ]
  expect input.to_signal() is none
}

// Here a step's height is an impulse's strength.
fn of_impulses(impulses: [Step]) -> Switched {
  var total = zero()
  for each in impulses {
    total = total.add(impulse(Number.whole(each.start), signal.constant(Number.whole(each.height))))
  }

  total
}

fn strength_at(impulses: [Step], time: Int) -> Int {
  impulses.filter(each => each.start == time).sum(each => each.height)
}

test "impulses add up, and take the height of the steps that are on" (
  impulses: [Step],
  steps: [Step],
) {
  expected = [0, 1, 2].filter_map(time => {
    strength = Number.whole(strength_at(impulses, time) * height_at(steps, time))
    if strength.is_zero() { return none }
    Impulse { time: Number.whole(time), factor: signal.constant(strength) }
  })

  product = of_impulses(impulses).mul(of_steps(steps))
  expect product.impulses == expected and product.pieces().is_empty()
  expect of_steps(steps).mul(of_impulses(impulses)) == product
  expect product.add(product.neg()).is_zero()
}

test "a stretch begins just where there's a switch or an impulse" (
  impulses: [Step],
  steps: [Step],
) {
  expected = [0, 1, 2].filter(time => {
    time == 0 or strength_at(impulses, time) != 0 or strength_at(steps, time) != 0
  })

  starts = of_impulses(impulses).add(of_steps(steps)).stretches().map(stretch => stretch.start)
  expect starts == expected.map(time => Number.whole(time))
}

test "an impulse whose factor is zero at its time begins no stretch" {
  (time, factor) = each(("1", "t - 1"), ("pi", "sin(t)"), ("pi/5", "4cos(t) - 1 - sqrt(5)"))
  input =
    impulse(samples.formula(time).to_number() else panic("it's a number"), samples.formula(factor))
  expect input.impulses[0].strength().is_zero()
  expect input.stretches().size == 1 and input.to_signal() is none
}

test "the derivative of steps is an impulse for each one at 0 or later" (steps: [Step]) {
  expect of_steps(steps).derivative() == of_impulses(steps.filter(step => step.start >= 0))
}

test "a piece that starts from zero has no impulse in its derivative" {
  (time, text) = each(("1", "t - 1"), ("pi", "sin(t)"), ("pi/5", "4cos(t) - 1 - sqrt(5)"))
  start = samples.formula(time).to_number() else panic("it's a number")
  f = samples.formula(text)
  expect from(start, f).derivative() == from(start, f.derivative())
}

// Integrates over one unit of time, by Simpson's rule.
fn area_from(f: Signal, start: Int) -> F64 {
  strips = 1200
  var total = 0.0
  for at in 0..=strips {
    weight = if at == 0 or at == strips { 1.0 } else if at % 2 == 1 { 4.0 } else { 2.0 }
    total += weight * value_of(f, F64(start) + F64(at) / F64(strips))
  }

  total / F64(3 * strips)
}

type Switches = List<(Small, SampleTerms)> where it.size <= 3

test "a derivative and its impulses integrate to the change since just before 0" (
  switches: Switches,
) {
  var input = zero(), change = 0.0
  for (start, terms) in switches {
    input = input.add(switched_on(start, signal_of(terms)))
    change += sample_value(terms, 3.0)
    if start < 0 { change -= sample_value(terms, 0.0) }
  }

  slope = input.derivative()
  var area = 0.0
  for start in 0..3 {
    area += area_from(slope.formula_from(Number.whole(start)), start)
  }

  for each in slope.impulses { area += value_of(each.strength(), 0.0) }
  expect is_close(area, change)
}
