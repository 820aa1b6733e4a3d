Problem
  y' + 2y = delta(t) - delta(t - 1)
  y(0) = 1

1. Transform the derivatives
  L{y} = Y(s)
  L{y'} = s Y(s) - y(0) = s Y(s) - 1
  The starting values are those just before the impulse at t = 0.

2. Transform the input
  L{delta(t)} = 1
  L{-delta(t - 1)} = -e^(-s)
  F(s) = 1 - e^(-s)

3. Solve for Y(s)
  (s + 2) Y(s) - 1 = F(s)
  Y(s) = (F(s) + 1)/(s + 2)
  Roots of the system: -2
  Y(s) = Y1(s) + e^(-s) Y2(s)
  Y1(s) = 2/(s + 2)
  Y2(s) = -1/(s + 2)

4. Look for resonance
  None: no exponent of the input is a root of the system.

5. Split into partial fractions
  Y1(s) = 2/(s + 2)
  Y2(s) = -(1/2) Y1(s)

6. Convert each fraction back
  L^-1{2/(s + 2)} = 2e^(-2t)
  y1(t) = 2e^(-2t)
  y2(t) = -(1/2) y1(t) = -e^(-2t)

7. Answer
  y(t) = y1(t) + u(t - 1) y2(t - 1)
  y(t) = 2e^(-2t) - u(t - 1) e^(-2(t - 1))
  For 0 <= t < 1:
    y(t) = 2e^(-2t)
  For t >= 1:
    y(t) = 2e^(-2t) - e^(2 - 2t)

8. Separate the fading part from the lasting one
  For 0 <= t < 1:
    fading:  2e^(-2t)
    lasting: 0
  For t >= 1:
    fading:  2e^(-2t) - e^(2 - 2t)
    lasting: 0
  In the long run, y settles at 0.

9. Check by differentiating
  For 0 <= t < 1:
    y = 2e^(-2t)
    y' = -4e^(-2t)
    y' + 2y = 0, which is the input after the impulse
    y jumps by 1 at t = 0, from 1 to 2
    so y' has an impulse of strength 1, as the input does
  For t >= 1:
    y = 2e^(-2t) - e^(2 - 2t)
    y' = 2e^(2 - 2t) - 4e^(-2t)
    y' + 2y = 0, which is the input after the impulse
    y jumps by -1 at t = 1, from 2e^(-2) to 2e^(-2) - 1
    so y' has an impulse of strength -1, as the input does
