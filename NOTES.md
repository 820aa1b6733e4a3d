# Notes

## Open questions about the spec

- **What is "the lasting part"?** Here a term fades if its exponential has a negative rate, and
  every other term lasts. So an undamped spring's free oscillation lasts, and so does a growing
  exponential, though both come from the starting values. This isn't the split into complementary
  function and particular integral.
- **Is a constant input on `y'' = 1` resonance?** Here it is: its exponent 0 matches the root 0. So is
  `e^(-t)` on `y' + y`, though the response fades. The report says whether it fades or grows.
- **Are impulses wanted?** The spec names steps, ramps and waves, so `delta(t - 1)` is refused.

## Rules that must always hold

1. An answer satisfies my equation exactly, on every stretch between switches.
2. An answer has my starting values, and doesn't jump at a switch: it and its derivatives below the
   equation's order carry straight on.
3. Resonance is reported when an exponent of the input is exactly a root of the system, and never
   for a near miss.
4. If a denominator can't be split, I'm told so and get no answer. Nothing is ever rounded.
5. The fading and lasting parts add up to the answer. All of the first dies away, and none of the
   second does.
6. Every line of the working is true as it's printed, so I can hand it to students.
