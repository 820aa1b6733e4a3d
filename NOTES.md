# Notes

There are no open questions about the spec.

## Rules that must always hold

1. An answer satisfies my equation exactly, on every stretch between switches.
2. An answer has my starting values. It and its derivatives below the equation's order carry straight
   on from there, with one exception: at each impulse, the highest of them jumps by exactly the strength
   divided by the leading coefficient. No answer is printed unless it has passed a check of that.
3. Resonance is reported when an exponent of the input is exactly a root of the system, and never
   for a near miss.
4. If a denominator can't be split, I'm told so and get no answer. Nothing is ever rounded.
5. The fading and lasting parts add up to the answer. All of the first dies away, and none of the
   second does.
6. Every line of the working is true as it's printed, so I can hand it to students.
7. An input with one of README.md's four ambiguous forms in it never gets an answer, wherever in it
   the form stands.
8. The problem as the working first states it can be typed back in, and gets the same working.
9. A prime differentiates the whole of the bracket that it follows, and nothing outside it. So where
   the bracket jumps, at 0 or later, its derivative has an impulse whose strength is the jump.
10. A switch whose terms cancel makes no stretch, and a factor that wholly cancels never prevents an
    answer, however the terms are written.

## Other rules that the owner has settled

- The factor that has to cancel wholly is the one that a refusal would name. So if only s^3 + s + 1
  cancels from (s^3 + s + 1)(s^4 + 1), there's no answer, though s^4 + 1 alone could be split.
- Inside a primed bracket, a switch at 0 is treated as a later one is, so it can't be in a function's
  brackets, an exponent or a divisor. `(e^(-ramp(t)))'` is refused, though it doesn't jump.
- An undamped spring's free oscillation is in the lasting part, and so is a growing exponential, though
  both come from the starting values.
- Any exact match is resonance, even at 0, as for `y'' = 1`, or where the response fades, as for
  `y' + y = e^(-t)`. The report says whether it fades or grows. An impulse has no exponent, so it's
  never resonance, even when impulses are timed to the swing.
- An impulse of zero strength, such as `t delta(t)`, is stated and shown to be 0 in step 2, and
  otherwise counts as no impulse. So steps 1 and 9 don't mention it.
- The stated problem has one impulse for each time, with the factor that's on at that time still a
  function of t. The impulses come after the other terms and in order of time, except that with just
  two terms a positive one leads, as in `delta(t - 1) - 1`. Step 2 takes the impulses last.
- The check gives each jump, and the impulse that it puts in the leading term, from the answer's
  formulas and, at 0, the starting value.
- `2^1/2` is 1.
- A very hard problem may be slow, even to refuse, as one is whose phases have many primes in them. A
  slip such as `1e99999999999` runs until it's stopped.

## Other rules that are the program's own choices

- Every starting value has to be given, once, at t = 0. None is taken to be zero.
- Coefficients and starting values may have pi and square roots in them, but not e or sin(1).
- Products and quotients go from left to right, so `1/2t` is half of t. Brackets and signs may be nested
  about 200 deep.
- A word that isn't known, such as `erf`, is named as that, and its e isn't called ambiguous.
- If the exponent of e is a number with no brackets, it has to end its product. So `e^-2t`, `e^-2*t`,
  `e^-1/2t` and `e^1/2` are refused as ambiguous. The rules on exponents of e hold however the base is
  written, so `exp(1)^t/2` is refused too.
- A stretch includes its start and not its end. A switch before 0 has already happened, and so has one
  at 0 that isn't inside a primed bracket.
- A misplaced impulse is refused even if it would be dropped or come to zero, as in
  `delta(t + 1) y` or `y(0) = 0 delta(t)`. The impulse from a bracket's jump is refused wherever a typed
  one is, as in `(u(t - 1))'^2` or `(0 (u(t - 1))')'`.
- A primed bracket with the unknown in it is refused even if that cancels, as in `(y - y + t)'`. So are
  `y(t)'`, and a prime after an exponent's brackets whatever the base or sign, as in `2^-(t)'`.
- A primed bracket may stand wherever its derivative could, as in `sin((t^2)')`. There can't be a space
  before its prime. `y(t) (2t)'` is a product, since there the unknown already has its brackets.
- The working begins with the problem as it was read: unknown on the left, highest derivative positive.
  It leaves out a later switch whose terms cancel, and an impulse whose factor is zero for every t, as
  in `u(2 - t) delta(t - 2)`. The impulse from a bracket's jump has the jump as its factor.
- A strength such as 1 + sin(1) is transformed a term at a time, as a step's height is.
- Resonance is judged on each stretch, from the input that's on there. So it's reported again after
  an impulse.
- Every stretch is separated into fading and lasting terms, by how they'd behave if it went on. Only
  the last stretch says what happens in the long run.
- Sines and cosines of multiples of pi/12 are worked out, and others such as cos(pi/5) are left as they
  are. So an answer can have terms that cancel, as evenly spaced waves do, and they're printed. A
  strength whose terms cancel is zero, and a jump whose terms cancel gives no impulse.
- A factor that can't be split has to cancel at each switch. If it takes unlike terms to cancel it,
  step 3 gives Y(s) with that already done, and the check may show equal values written differently.
- A root may keep the square of a prime above 2,000 under its sign, as `sqrt(2003^2*2011)` does.
- If the unknown is i, the imaginary unit is written j. The transform of a capital V is Vbar(s).
