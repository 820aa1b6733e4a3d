Problem
  y' + y = (1/2) delta(t - 2) t^2
  y(0) = 0

1. Transform the derivatives
  L{y} = Y(s)
  L{y'} = s Y(s) - y(0) = s Y(s)

2. Transform the input
  Take the impulse's factor at t = 2:
    (1/2) delta(t - 2) t^2 = 2 delta(t - 2)
  L{2 delta(t - 2)} = 2e^(-2s)
  F(s) = 2e^(-2s)

3. Solve for Y(s)
  (s + 1) Y(s) = F(s)
  Y(s) = F(s)/(s + 1)
  Roots of the system: -1
  Y(s) = e^(-2s) Y1(s)
  Y1(s) = 2/(s + 1)

4. Look for resonance
  None: no exponent of the input is a root of the system.

5. Split into partial fractions
  Y1(s) = 2/(s + 1)

6. Convert each fraction back
  L^-1{2/(s + 1)} = 2e^(-t)
  y1(t) = 2e^(-t)

7. Answer
  y(t) = u(t - 2) y1(t - 2)
  y(t) = 2u(t - 2) e^(-(t - 2))
  For 0 <= t < 2:
    y(t) = 0
  For t >= 2:
    y(t) = 2e^(2 - t)

8. Separate the fading part from the lasting one
  For 0 <= t < 2:
    fading:  0
    lasting: 0
  For t >= 2:
    fading:  2e^(2 - t)
    lasting: 0
  In the long run, y settles at 0.

9. Check by differentiating
  For 0 <= t < 2:
    y = 0
    y' = 0
    y' + y = 0, which is the input
    y(0) = 0, as given
  For t >= 2:
    y = 2e^(2 - t)
    y' = -2e^(2 - t)
    y' + y = 0, which is the input after the impulse
    y jumps by 2 at t = 2, from 0 to 2
    so y' has an impulse of strength 2, as the input does
