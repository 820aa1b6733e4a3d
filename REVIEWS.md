# Reviews

## 2027-01-09, after primed brackets

**No bug found.**

### What I tried

- About 2,800 generated problems with primed brackets, steps, ramps and impulses, and with pi and square
  roots in their coefficients, phases and times. Each printed answer was put back in the equation, the
  starting values and the jumps at 120 digits, with the input differentiated by SymPy. The lines of
  steps 3 and 5 were evaluated too, and each stated problem was typed back in. All agreed.
- About 330,000 random strings, with stray primes, pasted characters and open brackets. None panicked
  or hung, and the 19,000 that were solved read back the same.
- 400 products of linear and quadratic factors with fractions for coefficients. All were split.
- By hand: a prime beside each operator and function, 31 letters as the unknown, near misses of
  resonance, waves that cancel, switches a hair apart, and circuits and suspensions with real values.

### Known gaps that could hurt, for the owner to decide

Each is as README.md or NOTES.md describes it, so none is counted as a bug.

1. **A supply that's switched on at 0 is lost when it's differentiated, with no warning.**
   `i'' + 2i' + 5i = (10 u(t))'`, with both starting values 0, gives `i(t) = 0`. A textbook takes that
   derivative to be `10 delta(t)`, for which the command gives `5e^(-t) sin(2t)`. It gives nearly the
   same for `(10 u(t - 0.001))'`. `(10 cos(t))'` has no impulse either. The ticket asks for this, and
   it's right if `i'(0)` is the value just after the switch. But with `delta(t)` it's the value just
   before. Should the working say so when a primed bracket isn't zero at 0?
2. **A space turns a refused prime into a product.** `y'' + 2y(t)' + y = 0` is refused, but
   `y'' + 2y (t)' + y = 0` is solved as `y'' + 3y = 0`, since `(t)'` is 1. `sin (t)'` is refused with
   or without its space. Should this be too?
3. **Some pasted exponentials are still solved as something else.** `3e -t`, `5e-2 t`, `5e-2πt` and
   `5e-1/2t` are read as 3e - t, t/20, pi t/20 and t/4, and `e^t-1` as `e^t` minus 1. Only the stated
   problem shows it. The owner has already accepted the last three.
4. **Many waves in pi take minutes.** `y'' + y' + y`, driven by the sum of `sin(k pi t)/k`, took 2 s for
   20 harmonics, 10 s for 30 and 112 s for 50. Without the pi, 50 took 0.3 s. The owner has already
   accepted that there's no limit on size.

## 2027-01-09, a second look

**No wrong answer found, but two small bugs.** Each breaks a rule in NOTES.md, and needs unusual input.

### Bugs

1. **Waves that cancel still make a stretch, and can prevent an answer.** Let W be the five balanced waves
   `sin(t) + sin(t + 2pi/5) + sin(t + 4pi/5) + sin(t + 6pi/5) + sin(t + 8pi/5)`, which add up to 0.
   NOTES.md lets such terms be printed, but it also says that a switch whose effects cancel makes no new
   stretch, and that a factor which wholly cancels doesn't prevent an answer.
   - `y''' + y' + y = W`, from rest, should give `y(t) = 0`, as it does with 0 for W. It gave "No answer",
     named `s^3 + s + 1` and exited with 1.
   - So did `y''' + y' + y = cos(pi/5)` with `y(0) = (1 + sqrt(5))/4, y'(0) = 0, y''(0) = 0`. That starting
     value is cos(pi/5), so the answer is that constant.
   - `y' + y = u(t - 1) (W)` with `y(0) = 0` should have one stretch. It had two, split at t = 1.
2. **A stated problem with a large square root gets different working when it's typed back in.** Rule 8
   says that it gets the same. `y' + y = sqrt(8068150099) sqrt(4022)` with `y(0) = 0` is stated as
   `y' + y = 2011 sqrt(8024018)`. Typed back in, that's stated and worked as `y' + y = 4028033 sqrt(2)`, and
   18 of the 52 lines differ. The two numbers are equal, so both answers are right. I saw this only with
   numbers chosen to provoke it, and never with components' values.

### What I tried

- 2,000 generated problems, built from known roots, with repeated roots, resonance, cancelling waves,
  impulses, and pi and square roots. I checked what the last review didn't, at 150 digits and with none of
  the program's code: the transforms in steps 1 and 2, the roots and their multiplicities, each report of
  resonance, each inverse, the first lines of the answer, the fading and lasting parts, the long run and
  the jumps. 106 were refusals, whose working I checked too. All agreed, and read back the same.
- 600 circuits with measured values, such as `4.73e-6` and phases in degrees, and 400 problems with large
  square roots that can be written two ways. All were solved, and only bug 2 read back differently.
- The command line: equations that begin with `-` or `-h`, arguments swapped or missing, bytes that aren't
  UTF-8, 100,000 primes, signs or digits, and brackets 5,000 deep. None panicked.
- Time, on about 50 harder problems: rectified and chopped mains, beats, `t^100`, and orders up to 100.
  Only the one in gap 3 took over 4 s.

### More gaps that could hurt, for the owner to decide

The last review's four still stand.

1. **If the unknown is E, a number such as `1E-3` is misread.** `1E-3 E' + E = 5` is solved as
   `3E' - 2E = -5`, and "grows without bound", where `1e-3` would settle at 5. With another letter for the
   unknown it's refused. Only the stated problem shows it.
2. **A root that's typed as a power without brackets is halved.** `y(0) = 2^1/2` is read as 1, and `t^1/2`
   as t/2. That's the usual order of operations, but `2^(1/2)`, `t^(1/2)` and `e^1/2` are all refused.
3. **A refusal can be slow if the coefficients mix pi with several square roots.**
   `y'''''' + sqrt(7)y''''' + pi y''' + sqrt(2)y'' + sqrt(3)y' + sqrt(5)y = 1` took 60 s to say "No answer".
