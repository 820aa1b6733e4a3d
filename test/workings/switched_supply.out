Problem
  i'' + 2i' + 5i = 10 delta(t)
  i(0) = 0, i'(0) = 0

1. Transform the derivatives
  L{i} = I(s)
  L{i'} = s I(s) - i(0) = s I(s)
  L{i''} = s^2 I(s) - s i(0) - i'(0) = s^2 I(s)
  The starting values are those just before the impulse at t = 0.

2. Transform the input
  L{10 delta(t)} = 10
  F(s) = 10

3. Solve for I(s)
  (s^2 + 2s + 5) I(s) = F(s)
  I(s) = F(s)/(s^2 + 2s + 5)
  s^2 + 2s + 5 = (s + 1)^2 + 4
  Roots of the system: -1 ± 2j
  I(s) = 10/((s + 1)^2 + 4)

4. Look for resonance
  None: no exponent of the input is a root of the system.

5. Split into partial fractions
  I(s) = 10/((s + 1)^2 + 4)

6. Convert each fraction back
  L^-1{10/((s + 1)^2 + 4)} = 5e^(-t) sin(2t)
  i(t) = 5e^(-t) sin(2t)

7. Answer
  i(t) = 5e^(-t) sin(2t)

8. Separate the fading part from the lasting one
  For t >= 0:
    fading:  5e^(-t) sin(2t)
    lasting: 0
  In the long run, i settles at 0.

9. Check by differentiating
  For t >= 0:
    i = 5e^(-t) sin(2t)
    i' = 10e^(-t) cos(2t) - 5e^(-t) sin(2t)
    i'' = -20e^(-t) cos(2t) - 15e^(-t) sin(2t)
    i'' + 2i' + 5i = 0, which is the input after the impulse
    i(0) = 0, as given
    i' jumps by 10 at t = 0, from 0 to 10
    so i'' has an impulse of strength 10, as the input does
