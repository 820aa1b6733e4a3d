# Notes

## Open questions about the spec

- **What is "the lasting part"?** Here a term fades if its exponential has a negative rate, and
  every other term lasts. So an undamped spring's free oscillation lasts, and so does a growing
  exponential, though both come from the starting values. This isn't the split into complementary
  function and particular integral.
- **Is a constant input on `y'' = 1` resonance?** Here it is: its exponent 0 matches the root 0. So is
  `e^(-t)` on `y' + y`, though the response fades. The report says whether it fades or grows.
- **Are impulses wanted?** The spec names steps, ramps and waves, so `delta(t - 1)` is refused.
- **Should every equation of order 2 be solved?** Here `y'' + 0.1y' + 4pi^2 y`, a damped spring tuned
  to 1 Hz, gets "can't split", because its roots have pi under a square root. Solving it needs a wider
  kind of exact number.
- **Should it try harder to split a cubic that has pi or a square root in it?** Here
  `y''' + pi y'' + y' + pi y = sin(t)` is refused, though the resonance step finds its roots ±i.
- **Should there be a limit on size?** Here there's none, so a slip such as `1e99999999999` runs until
  it's stopped. A limit would refuse it at once, and some large problems with it.

## Rules that must always hold

1. An answer satisfies my equation exactly, on every stretch between switches.
2. An answer has my starting values, and doesn't jump at a switch: it and its derivatives below the
   equation's order carry straight on.
3. Resonance is reported when an exponent of the input is exactly a root of the system, and never
   for a near miss.
4. If a denominator can't be split, I'm told so and get no answer. Nothing is ever rounded.
5. The fading and lasting parts add up to the answer. All of the first dies away, and none of the
   second does.
6. Every line of the working is true as it's printed, so I can hand it to students.
7. An input with one of README.md's three ambiguous forms in it never gets an answer, wherever in it
   the form stands. Those rules change the working of no other input.
8. The problem as the working first states it can be typed back in, and gets the same working.

## Other rules

- Every starting value has to be given, once, at t = 0. None is taken to be zero.
- A stretch includes its start and not its end, so at t = 2, `u(t - 2)` is on and `u(2 - t)` is off. A
  switch at or before 0 has already happened, and one whose effects cancel makes no new stretch.
- Resonance is judged on each stretch, from the input that's on there.
- Every stretch is separated into fading and lasting terms, by how they'd behave if it went on. Only
  the last stretch says what happens in the long run.
- A factor that can't be split doesn't prevent an answer if the whole of it cancels.
- Coefficients and starting values may have pi and square roots in them, but not e or sin(1).
- Products and quotients go from left to right, so `1/2t` is half of t. `2e-3` is 0.002. Brackets
  and signs may be nested about 200 deep.
- A word that isn't known, such as `erf`, is named as that, and its e isn't called ambiguous.
- If the exponent of e is a number with no brackets, it has to end its product. So `e^-2t`, `e^-2*t`,
  `e^-1/2t` and `e^1/2` are refused as ambiguous.
- The rules on exponents of e hold however the base is written, so `exp(1)^t/2` is refused too.
- The working begins with the problem as it was read: unknown on the left, highest derivative positive.
- Sines and cosines of multiples of pi/12 are worked out, and others such as cos(pi/5) are left as they
  are. So an answer can have terms that cancel, as evenly spaced waves do, or 4 cos(pi/5) and
  1 + sqrt(5). They're printed, but aren't reported as resonance, oscillation or growth.
- If the unknown is i, the imaginary unit is written j. The transform of a capital V is Vbar(s).
