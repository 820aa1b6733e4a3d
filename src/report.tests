import ./samples { struck, working_for }

fn circuit(input: Str) -> Problem { problem.parse("2y' + y = {input}", ["y(0) = 1"]) }

test "an impulse at 0 says when the starting values hold, and only the last of them jumps" {
  spring = problem.parse("2y'' + 8y = 0", ["y(0) = 1, y'(0) = -1"])
  working = working_for(struck(spring, "0", "6"))
  expect working.contains("  The starting values are those just before the impulse at t = 0.\n\n2.")
  expect working.ends_with(
    [
      "    2y'' + 8y = 0, which is the input after the impulse\n",
      "    y(0) = 1, as given\n",
      "    y' jumps by 3 at t = 0, from -1 to 2\n",
      "    so 2y'' has an impulse of strength 6, as the input does\n",
    ].join("")
  )
}

test "a factor is replaced by its value, and each term of that is transformed" {
  working = working_for(struck(circuit("0"), "1", "t - 3sin(t)"))
  expect working.contains(
    [
      "2. Transform the input\n",
      "  Take the impulse's factor at t = 1:\n",
      "    delta(t - 1) (t - 3 sin(t)) = delta(t - 1) - 3 sin(1) delta(t - 1)\n",
      "  L\{delta(t - 1)} = e^(-s)\n",
      "  L\{-3 sin(1) delta(t - 1)} = -3 sin(1) e^(-s)\n",
      "  F(s) = e^(-s) - 3 sin(1) e^(-s)\n",
    ].join("")
  )
}

test "a constant factor needs no replacing" {
  working = working_for(struck(circuit("0"), "1", "sin(1)"))
  expect working.contains("input\n  L\{sin(1) delta(t - 1)} = sin(1) e^(-s)\n")
}

test "after step 2, an impulse of zero strength changes nothing" {
  (time, factor) = each(("0", "t"), ("1", "t - 1"), ("pi/5", "4cos(t) - 1 - sqrt(5)"))
  plain = circuit("u(t - 1)")
  (opening, rest) = working_for(struck(plain, time, factor)).cut_text("\n3. ")
  expect rest == working_for(plain).cut_text("\n3. ").1
  expect opening.ends_with(" = 0\n  F(s) = e^(-s)/s\n") and not opening.contains("just before")
}

test "impulses that are timed to the swing aren't resonance" {
  spring = problem.parse("y'' + y = 0", ["y(0) = 0, y'(0) = 0"])
  working = working_for(struck(struck(struck(spring, "0", "1"), "2pi", "1"), "4pi", "cos(t)"))
  expect working.contains("None: no exponent of the input is a root of the system.")
  expect working.contains("For t >= 4pi:\n    y(t) = 3 sin(t)\n")
  expect working.contains("y keeps oscillating, and stays bounded.")
}
