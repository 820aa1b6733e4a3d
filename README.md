# laplace

This command writes model answers for a lecturer in engineering mathematics. You give it a linear
differential equation with constant coefficients, such as that of a spring or a circuit, and its
starting values. It solves the equation exactly by Laplace transforms, and prints every step: the
transforms, the roots, any resonance, the partial fractions and their inverses, the answer, its fading
and lasting parts, and a check by differentiating.

## Solving an equation

Build the command, and then give it the equation and the starting values. This example is a spring that
starts at rest, and is driven at its natural frequency until t = pi. `u` is the unit step.

    stet build
    tmp/main "x'' + 4x = 3 sin(2t) u(pi - t)" "x(0) = 0, x'(0) = 0"

The [whole working](test/workings/resonant_pulse.out) has nine steps. The seventh is the answer, which
has a formula for each *stretch* of time between switches.

    7. Answer
      x(t) = x1(t) + u(t - pi) x2(t - pi)
      x(t) = (3/8) sin(2t) - (3/4) t cos(2t) + u(t - pi) ((3/4) (t - pi) cos(2(t - pi)) - (3/8) sin(2(t - pi)))
      For 0 <= t < pi:
        x(t) = (3/8) sin(2t) - (3/4) t cos(2t)
      For t >= pi:
        x(t) = -(3pi/4) cos(2t)

The working begins with the problem as it was read, so look there to see that it's what you meant. That
problem can be typed back in, and gets the same working.

The command exits with 0 for an answer, and with 2 for a mistake in typing. If it can't split a
denominator, as for `y''' + y' + y = 1`, it prints the working up to there, names the factor and exits
with 1.

## What you can type

| For | Write |
|-|-|
| The unknown | Any letter but t, s, e, u or H, with primes for its derivatives |
| Numbers | `3`, `0.25`, `4.7e-6`, `1/3`, `pi`, `sqrt(2)` |
| A step that switches on, or off | `u(t - 2)`, or `u(2 - t)`. `H` and `step` mean the same |
| A ramp | `t`, `ramp(t - 2)` |
| Waves and exponentials | `sin(2t + 1)`, `cos`, `sinh`, `cosh`, `e^(-3t)`, `exp(-3t)` |
| Anything made of those | Sums, products and whole powers, as in `t^2 e^(-t) sin(t) u(t - pi)` |
| An impulse, added to or multiplied by any of those | `delta(t - 2)`, `δ(t)`, `t^2 delta(4 - 2t)` |
| The derivative of a bracket | `(10 sin(t))'`, `(t e^(-t))''`, `3(ramp(t - 1))'` |

The starting values can be in one argument or in several. A pasted − counts as a minus sign.

    tmp/main "y'' + 2y' + 2y = 2u(t - 1)" "y(0) = 1" "y'(0) = 0"
    tmp/main "0.5q'' + 20q' + q/1e-4 = 100 sin(100pi t)" "q(0) = 0, q'(0) = 0"
    tmp/main "y' + y = t - ramp(t - 2)" "y(0) = 1/2"
    tmp/main "2y'' + 8y = 6 delta(t - pi)" "y(0) = 1, y'(0) = 0"
    tmp/main "i'' + 2i' + 5i = (10 sin(t))'" "i(0) = 0, i'(0) = 0"

### Impulses

`delta(kt - b)` is an impulse at b/k, of strength 1/|k|, and a factor multiplies that by its value at
that time. At 2, `u(t - 2)` is on and `u(2 - t)` is off. Impulses at the same time add up, and one
before 0 is dropped. One at 0 counts in full, and the starting values hold just before it. At each
impulse, the derivative one below the equation's order jumps by the strength divided by the leading
coefficient. [This working](test/workings/hammer.out) shows a spring that's struck at t = pi.

### Derivatives of brackets

A prime straight after a bracket differentiates the whole bracket, on either side of the equation and
before any product or power. So `t (t^2)'` is `2t^2`, and `(t^2)'^2` is `4t^2`. The working states the
problem with the derivative worked out. Where the bracket jumps, at 0 or later, that has an impulse:
`(t u(t - 2))'` is `u(t - 2) + 2 delta(t - 2)`, and `(ramp(t))''` is `delta(t)`.

A supply that starts at 0 needs its `u(t)` inside the bracket. `(10 cos(t) u(t))'` is
`10 delta(t) - 10 sin(t)`, and the starting values hold just before the switch. `(10 cos(t))'` is a
supply that was already on, so it's just `-10 sin(t)`.

## Mistakes in typing

The command refuses each of these, points at the mistake and solves nothing.

**An impulse in the wrong place.** An impulse can't be multiplied by another, or by the unknown. It
can't be in a power, a divisor, a function's brackets or a starting value, and it can't have a prime.
Its bracket has to be kt - b, with k not zero.

**A prime in the wrong place.** A prime can't be on a bracket with the unknown in it, or on a bracket in
a starting value. It can't come straight after a function's brackets or an exponent's, as in `sin(t)'`
or `e^(-t)'`. A jump can't be differentiated twice, as in `(u(t - 1))''`, since that's an impulse with a
prime. A primed bracket can't follow the unknown or its primes with only spaces between them, as in
`y (t)'`. For a product, write `y*(2t)'` or `(2t)' y`.

**An ambiguous form.** An exponential that's lost its superscript or its brackets could be read as
something else, and so could a power of ten. So these four forms are refused wherever they stand.

| Refused | As in | For the exponential or the power of ten, write | Otherwise, write |
|-|-|-|-|
| The constant e, with no `^`, followed with no space by `+`, `-`, a letter or `(` | `3e-t`, `et`, `e(-2t)` | `3e^(-t)` | `3e - t`, `e*t` |
| A number written with e, followed with no space by `t` or `(` | `5e-2t`, `5e-2(t - 1)`, `sin(1e3t)` | `5e^(-2t)` | `5e-2 t`, `5e-2*t` |
| An exponent of e that doesn't begin with `(`, followed by `/`, with or without spaces | `e^-t/2`, `e^-(t - 1) / 2` | `e^(-t/2)` | `e^(-t)/2` |
| If the unknown is E, a number followed with no spaces by `E`, then `+` or `-`, then a digit | `1E-3`, `4.7E+3` | `1e-3` | `1E - 3` |

Not every damaged exponential is caught. A paste with a space in it, such as `3e -t`, is read as it
stands. So are `5e-2πt`, `5e-1/2t` and `e^t-1`, which are 0.05 pi t, t/4 and `e^t` minus 1.

## Limits

**Which denominators it can split.** With fractions for coefficients, it splits every product of linear
and quadratic factors that have fractions for coefficients, and so every equation of order 1 or 2. It
also splits some others, such as `s^4 + 1` and `s^2 + pi^2`. A root has to be made of fractions, pi and
square roots of whole numbers, so `s^3 - 2` and `s^2 + s + pi^2` aren't split. A refusal doesn't show
that there are no such roots: it misses those of `s^3 + pi s^2 + s + pi`. A factor that it can't split
does no harm if the whole of it cancels, even if that takes unlike terms, such as `cos(pi/5)` and
`(1 + sqrt(5))/4`.

**How long it takes.** A lecture's problem takes well under a second. There's no limit on size, but 20
harmonics of `sin(pi t)` take about 6 seconds, 200 switches or impulses take about 15 and print 12 MB,
and a power such as `t^1000000` won't finish.

## How far to trust it

### What is checked on every run

The command differentiates the formula for each stretch and puts it back in the equation. It also
compares the formulas with the starting values, and with each other across each switch and impulse. If
that fails, it panics and prints no answer. So it's checked, and not proved, that the solver is right
and gives each jump its size. The check is given the equation as it was read, so it can't catch a
misreading. The working that's printed before "No answer" isn't checked.

### What is proved

These hold for every problem, unless the command panics or never finishes. They rest on the jobs in the
next section.

- **The check.** No answer is printed without passing it. An answer passes just when these things hold,
  with terms that cancel counted as zero. The stretches are in order of time, and every impulse whose
  strength isn't zero begins one. Each stretch has one formula, which satisfies the equation there. The
  answer and its derivatives below the equation's order carry straight on, from the starting values and
  across each switch. The one exception is that at each impulse, even at 0, the highest of them jumps by
  exactly the strength divided by the leading coefficient.
- **The stretches.** They run from 0 with no gap and no end, and keep the order of the input's switches.
  A new one begins at each switch and at each impulse whose strength isn't zero, and nowhere else. A
  switch whose terms cancel is left out of the input, and no other is left out for that reason.
- **The derivative of a bracket.** Each formula in the bracket gives its derivative, switched on at the
  same time, and each jump, at 0 or later, gives an impulse. Nothing else is made up.
- **Resonance.** An exponent of the input is found to be resonant just when it's exactly a root of the
  system, and it's listed once for a stretch. Terms that cancel don't count.
- **Fading and lasting.** Every term of an answer goes into exactly one part. That's the fading one if
  it has a falling exponential, and otherwise the lasting one.
- **The long run.** It's judged on the lasting terms that don't cancel. The answer grows if one of them
  has a rising exponential or a power of t. If not, it oscillates if one is a wave, and otherwise
  settles at their sum.
- **No answer.** There's an answer just when no denominator has an unsplit factor left. Otherwise a
  factor that's left is named.
- **Fractions.** Adding, subtracting, negating, multiplying, dividing, ordering and rounding them down
  are all exact. A number with no square root in it is never taken to equal one that's merely close.

### What is only tested

- **Reading the equation** is only tested. That includes the time of each switch, the time and strength
  of each impulse, the refusal of each mistake in typing, and that the stated problem reads back the
  same.
- **Some of a bracket's derivative** is only tested: that a prime takes the whole of its bracket and
  nothing outside it, what switches at 0, the size of each jump, and that nothing is counted twice. The
  derivative is compared with numerical integration, and a switch at 0 with the same one delayed.
- **The rest of the arithmetic** is only tested, and the solver and the check share most of it. It keeps
  fractions in lowest terms, works with pi, square roots and polynomials, and finds a number's sign. It
  adds, scales, differentiates, evaluates and compares formulas, adds up each side of the equation, and
  finds terms that cancel. What the check trusts is compared with floating point, and generated wrong
  answers have to fail the check.
- **Finding and cancelling factors** is only tested, and so is which denominators can be split. A factor
  that cancels mustn't prevent an answer, however the terms are written, and a near miss must.
- **What feeds resonance and the long run** is only tested. That's picking out the input that's on in a
  stretch, and using the last stretch's terms for the long run. So is what the report says that a
  resonance does.
- **Printing the working** is only tested. That includes the first lines of the answer, which are put
  together from the inverses and not from the checked formulas. test/working.py, which shares no code
  with the program, compares the printed equations with numerical integration. It works out the
  impulses, the resonance, the fading terms and the long run for itself, reads the workings that end in
  "No answer", and fails if a step is missing. It uses floating point, so finer near misses are in the
  other tests.

To run the proofs and all of the tests, run `stet prove --thorough` and then
`stet test --thorough --scripts`. [NOTES.md](NOTES.md) has the rules that a change has to keep.
