# laplace

Solves a linear differential equation with constant coefficients by Laplace transforms, and prints
a model answer: each transform, the roots, any resonance, the partial fractions and their inverses,
the answer on each stretch between switches, its fading and lasting parts, and a check by
differentiating. Everything is exact. [test/workings/step.out](test/workings/step.out) is a complete example.

## Running it

Build it with `stet build`, which writes `tmp/main`. Give it the equation, with the input on the
right, and then the starting values.

    tmp/main "y'' + 2y' + 2y = 2u(t - 1)" "y(0) = 1" "y'(0) = 0"
    tmp/main "x'' + 4x = 3 sin(2t) u(pi - t)" "x(0) = 0, x'(0) = 0"
    tmp/main "0.5q'' + 20q' + q/1e-4 = 100 sin(100pi t)" "q(0) = 0, q'(0) = 0"
    tmp/main "y' + y = t - ramp(t - 2)" "y(0) = 1/2"
    tmp/main "2y'' + 8y = 6 delta(t - pi)" "y(0) = 1, y'(0) = 0"
    tmp/main "i'' + 2i' + 5i = (10 sin(t))'" "i(0) = 0, i'(0) = 0"

| For | Write |
|-|-|
| The unknown | Any letter but t, s, e, u or H, with primes for its derivatives |
| Numbers | `3`, `0.25`, `4.7e-6`, `1/3`, `pi`, `sqrt(2)` |
| A step that switches on, or off | `u(t - 2)`, or `u(2 - t)`. `H` and `step` mean the same |
| A ramp | `t`, `ramp(t - 2)` |
| Waves and exponentials | `sin(2t + 1)`, `cos`, `sinh`, `cosh`, `e^(-3t)`, `exp(-3t)` |
| Anything made of those | Sums, products and whole powers, as in `t^2 e^(-t) sin(t) u(t - pi)` |
| An impulse, added to or multiplied by any of those | `delta(t - 2)`, `δ(t)`, `t^2 delta(4 - 2t)` |
| The derivative of a bracket | `(10 sin(t))'`, `(t e^(-t))''`, `3(ramp(t - 1))'` |

It exits with 0 for an answer, and with 2 for a mistake in what was typed. If it can't split a
denominator, as for `y''' + y' + y = 1`, it prints the working up to there, names the factor and
exits with 1.

`delta(kt - b)` is an impulse at b/k, of strength 1/|k|, and a factor multiplies that by its value at
that time. At 2, `u(t - 2)` is on and `u(2 - t)` is off. Impulses at the same time add up, and one
before 0 is dropped. One at 0 counts in full, and the starting values hold just before it. At each
impulse, the derivative one below the equation's order jumps by the strength divided by the leading
coefficient. [test/workings/hammer.out](test/workings/hammer.out) is a complete example.

These are mistakes in typing: an impulse times another, or times the unknown; one in a power, a
divisor, a function's brackets or a starting value; one with a prime; and one whose bracket isn't
kt - b, with k not zero.

A prime straight after a bracket differentiates the whole bracket, on either side of the equation and
before any product or power. So `t (t^2)'` is `2t^2`, and `(t^2)'^2` is `4t^2`. The working states the
problem with the derivative worked out. Where the bracket jumps, at 0 or later, that has an impulse:
`(t u(t - 2))'` is `u(t - 2) + 2 delta(t - 2)`, and `(ramp(t))''` is `delta(t)`.

A supply that starts at 0 needs its `u(t)` inside the bracket. `(10 cos(t) u(t))'` is
`10 delta(t) - 10 sin(t)`, and the starting values hold just before the switch. `(10 cos(t))'` is a
supply that was already on, so it's just `-10 sin(t)`.

These are mistakes in typing too: a prime on a bracket with the unknown in it; one straight after a
function's brackets or an exponent's, as in `sin(t)'` or `e^(-t)'`; and a primed bracket in a starting
value. So is the second derivative of a jump, as in `(u(t - 1))''`, which is an impulse with a prime.
So is a primed bracket with only spaces between it and the unknown or its primes, as in `y (t)'`. For a
product, write `y*(2t)'` or `(2t)' y`.

An exponential that's lost its superscript or its brackets could be read as something else, and so could
a power of ten. So these four forms are refused as mistakes in typing, wherever they stand. A pasted −
counts as a minus sign.

| Refused | As in | For the exponential or the power of ten, write | Otherwise, write |
|-|-|-|-|
| The constant e, with no `^`, followed with no space by `+`, `-`, a letter or `(` | `3e-t`, `et`, `e(-2t)` | `3e^(-t)` | `3e - t`, `e*t` |
| A number written with e, followed with no space by `t` or `(` | `5e-2t`, `5e-2(t - 1)`, `sin(1e3t)` | `5e^(-2t)` | `5e-2 t`, `5e-2*t` |
| An exponent of e that doesn't begin with `(`, followed by `/`, with or without spaces | `e^-t/2`, `e^-(t - 1) / 2` | `e^(-t/2)` | `e^(-t)/2` |
| If the unknown is E, a number followed with no spaces by `E`, then `+` or `-`, then a digit | `1E-3`, `4.7E+3` | `1e-3` | `1E - 3` |

A paste with a space in it, such as `3e -t`, is still read as it stands, and so are `5e-2πt`,
`5e-1/2t` and `e^t-1`, which are 0.05 pi t, t/4 and `e^t` minus 1. So look at the working's first line,
which states the problem as it was read. That problem can be typed back in, and gets the same working.

With fractions for coefficients, it splits every product of linear and quadratic factors that have
fractions for coefficients, and so every equation of order 1 or 2. It also splits some others, such
as `s^4 + 1` and `s^2 + pi^2`. A root has to be made of fractions, pi and square roots of whole
numbers, so `s^3 - 2` and `s^2 + s + pi^2` aren't split. A refusal doesn't show that there are no such
roots: it misses those of `s^3 + pi s^2 + s + pi`. A factor that it can't split does no harm if the whole
of it cancels, even if that takes unlike terms, such as `cos(pi/5)` and `(1 + sqrt(5))/4`.

A lecture's problem takes well under a second. There's no limit on size, but 20 harmonics of
`sin(pi t)` take about 6 seconds, 200 switches or impulses take about 15 and print 12 MB, and a power
such as `t^1000000` won't finish.

## How far to trust it

**Checked for every answer.** The formula for each stretch is differentiated and put back in the
equation, and compared with the starting values and across each switch and impulse. If that fails, the
command panics and prints no answer. So it's checked, and not proved, that the solver is right, and
that it gives each jump its size. The check is given the equation as it was read, so it can't catch a
misreading. The working that's printed before "No answer" isn't checked.

**Proved,** unless the command panics or never finishes. These rules all rest on the arithmetic and
the printing, which are only tested, as the next list says.
- No answer is printed without passing the check.
- An answer passes the check just when all of these hold, with terms that cancel counted as zero:
  - It has one formula for each stretch, and the stretches are in order of time.
  - Each formula satisfies the equation on its stretch.
  - The answer and its derivatives below the equation's order carry straight on, from the starting
    values and across each switch. The next line is the one exception.
  - Every impulse whose strength isn't zero begins a stretch. There, even at 0, the derivative one
    below the equation's order jumps by exactly the strength divided by the leading coefficient.
- The stretches run from 0 with no gap and no end. A new one begins at each of the input's switches
  and at each impulse whose strength isn't zero, and nowhere else. They keep the order of the input's
  switches, with or without impulses.
- A switch whose terms cancel is left out of the input, and so makes no stretch. No other is left out
  for that.
- Differentiating a bracket loses nothing and makes nothing up. Each formula in it gives its
  derivative, switched on at the same time, and each jump, at 0 or later, gives an impulse. Working out
  what switches on at 0 is only tested. So is the size of a jump, and that nothing is counted twice.
- An exponent of the input is found to be resonant just when it's exactly a root of the system, and
  it's listed once for a stretch. Terms that cancel don't count. Picking out the input that's on in a
  stretch is only tested, and so is what the report says that the resonance does.
- Every term of an answer goes into exactly one part: the fading one if it has a falling exponential,
  and otherwise the lasting one.
- The long run is judged on the lasting terms that don't cancel. The answer grows if one of them has a
  rising exponential or a power of t. If not, it oscillates if one is a wave, and otherwise settles at
  their sum. That these are the last stretch's terms is only tested.
- There's an answer just when no denominator has an unsplit factor left. Otherwise one that's left is
  named. Finding and cancelling the factors is only tested, and so is which denominators can be split.
- Adding, subtracting, negating, multiplying, dividing, ordering and rounding down fractions is exact.
  A number with no square root in it is never taken to equal one that's merely close.

**Only tested.**
- The rest of the arithmetic, most of which the solver and the check share. That's keeping fractions in
  lowest terms, working with pi, square roots and polynomials, and finding a number's sign. It's also
  adding, scaling, differentiating, evaluating and comparing formulas, adding up each side of the
  equation, and finding that terms cancel. The arithmetic that the check trusts is compared with
  floating point, and generated wrong answers have to fail the check.
- Reading the equation, which includes the time of each switch and the time and strength of each
  impulse. A primed bracket that switches at 0 is compared with the same one delayed.
- Printing the working. That includes the first lines of the answer, which are put together from the
  inverses and not from the checked formulas. test/working.py shares no code with the program. It
  compares the printed equations with numerical integration, and works out for itself each impulse's
  strength and jump, the resonance, which terms fade and what happens in the long run. It also reads
  refusals, and fails if a step is missing. It uses floating point, so the near misses that are too fine
  for that are in the other tests.
- A factor that cancels doesn't prevent an answer, however the terms are written, and a near miss does.
- An impulse or a prime in the wrong place is refused.
- A prime takes the whole of its bracket and nothing outside it. The derivative, with its impulses, is
  compared with numerical integration.
- The four ambiguous forms are refused, in the equation and in the starting values, and what only
  looks like them is read as it stands. The stated problem reads back the same.
