# Reviews

## 2027-01-09, after primed brackets

**No bug found.**

### What I tried

- About 2,800 generated problems with primed brackets, steps, ramps and impulses, and with pi and square
  roots in their coefficients, phases and times. Each printed answer was put back in the equation, the
  starting values and the jumps at 120 digits, with the input differentiated by SymPy. The lines of
  steps 3 and 5 were evaluated too, and each stated problem was typed back in. All agreed.
- About 330,000 random strings, with stray primes, pasted characters and open brackets. None panicked
  or hung, and the 19,000 that were solved read back the same.
- 400 products of linear and quadratic factors with fractions for coefficients. All were split.
- By hand: a prime beside each operator and function, 31 letters as the unknown, near misses of
  resonance, waves that cancel, switches a hair apart, and circuits and suspensions with real values.

### Known gaps that could hurt, for the owner to decide

Each is as README.md or NOTES.md describes it, so none is counted as a bug.

1. **A supply that's switched on at 0 is lost when it's differentiated, with no warning.**
   `i'' + 2i' + 5i = (10 u(t))'`, with both starting values 0, gives `i(t) = 0`. A textbook takes that
   derivative to be `10 delta(t)`, for which the command gives `5e^(-t) sin(2t)`. It gives nearly the
   same for `(10 u(t - 0.001))'`. `(10 cos(t))'` has no impulse either. The ticket asks for this, and
   it's right if `i'(0)` is the value just after the switch. But with `delta(t)` it's the value just
   before. Should the working say so when a primed bracket isn't zero at 0?
2. **A space turns a refused prime into a product.** `y'' + 2y(t)' + y = 0` is refused, but
   `y'' + 2y (t)' + y = 0` is solved as `y'' + 3y = 0`, since `(t)'` is 1. `sin (t)'` is refused with
   or without its space. Should this be too?
3. **Some pasted exponentials are still solved as something else.** `3e -t`, `5e-2 t`, `5e-2πt` and
   `5e-1/2t` are read as 3e - t, t/20, pi t/20 and t/4, and `e^t-1` as `e^t` minus 1. Only the stated
   problem shows it. The owner has already accepted the last three.
4. **Many waves in pi take minutes.** `y'' + y' + y`, driven by the sum of `sin(k pi t)/k`, took 2 s for
   20 harmonics, 10 s for 30 and 112 s for 50. Without the pi, 50 took 0.3 s. The owner has already
   accepted that there's no limit on size.
