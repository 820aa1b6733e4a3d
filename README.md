# laplace

Solves a linear differential equation with constant coefficients by Laplace transforms, and prints
a model answer: each transform, the roots, any resonance, the partial fractions and their inverses,
the answer on each stretch between switches, its fading and lasting parts, and a check by
differentiating. Everything is exact. [test/step.out](test/step.out) is a complete example.

## Running it

Build it with `stet build`, which writes `tmp/main`. Give it the equation, with the input on the
right, and then the starting values.

    tmp/main "y'' + 2y' + 2y = 2u(t - 1)" "y(0) = 1" "y'(0) = 0"
    tmp/main "x'' + 4x = 3 sin(2t) u(pi - t)" "x(0) = 0, x'(0) = 0"
    tmp/main "0.5q'' + 20q' + q/1e-4 = 100 sin(100pi t)" "q(0) = 0, q'(0) = 0"
    tmp/main "y' + y = t - ramp(t - 2)" "y(0) = 1/2"

| For | Write |
|-|-|
| The unknown | Any letter but t, s, e, u or H, with primes for its derivatives |
| Numbers | `3`, `0.25`, `4.7e-6`, `1/3`, `pi`, `sqrt(2)` |
| A step that switches on, or off | `u(t - 2)`, or `u(2 - t)`. `H` and `step` mean the same |
| A ramp | `t`, `ramp(t - 2)` |
| Waves and exponentials | `sin(2t + 1)`, `cos`, `sinh`, `cosh`, `e^(-3t)`, `exp(-3t)` |
| Anything made of those | Sums, products and whole powers, as in `t^2 e^(-t) sin(t) u(t - pi)` |

It exits with 0 for an answer, and with 2 for a mistake in what was typed. If it can't split a
denominator, as for `y''' + y' + y = 1`, it prints the working up to there, names the factor and
exits with 1.

With fractions for coefficients, it splits every product of linear and quadratic factors that have
fractions for coefficients, and so every equation of order 1 or 2. It also splits some others, such
as `s^4 + 1` and `s^2 + pi^2`. A root has to be made of fractions, pi and square roots of whole
numbers, so `s^3 - 2` and `s^2 + s + pi^2` aren't split.

A lecture's problem takes well under a second. There's no limit on size, but 200 switches take about
15 seconds and print 12 MB, and a power such as `t^1000000` won't finish.

## How far to trust it

**Checked on every run.** The answer is differentiated and put back in the equation on each stretch,
and compared with the starting values and across each switch. It's proved that no answer is given
without passing that check. That the check rejects wrong answers is only tested.

**Proved.**
- Adding, negating, multiplying and inverting fractions is exact. The arithmetic on pi, square roots
  and polynomials that's built on them is only tested.
- The solver gives an answer just when no denominator has an unsplit factor left. Finding the
  factors is only tested.
- Of the input's terms, those picked as resonant are just the ones whose exponent's factor divides
  the characteristic polynomial with no remainder. That division, and leaving out waves that cancel
  each other, are only tested.
- Every term of an answer goes into exactly one of the fading and lasting parts, by whether its rate
  is negative. Finding the sign of a rate is only tested.

**Only tested.** Reading the equation, and printing the working. test/working.py reads the printed
equations back, and compares them with numerical integration.
