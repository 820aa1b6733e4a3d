Problem
  y' + y = delta(t - 1) - 1
  y(0) = 0

1. Transform the derivatives
  L{y} = Y(s)
  L{y'} = s Y(s) - y(0) = s Y(s)

2. Transform the input
  L{-1} = -1/s
  L{delta(t - 1)} = e^(-s)
  F(s) = e^(-s) - 1/s

3. Solve for Y(s)
  (s + 1) Y(s) = F(s)
  Y(s) = F(s)/(s + 1)
  Roots of the system: -1
  Y(s) = Y1(s) + e^(-s) Y2(s)
  Y1(s) = -1/(s (s + 1))
  Y2(s) = 1/(s + 1)

4. Look for resonance
  None: no exponent of the input is a root of the system.

5. Split into partial fractions
  Y1(s) = A/s + B/(s + 1)
    Multiply by the denominator:
      -1 = A (s + 1) + B s
    Compare the coefficients:
      s^1: A + B = 0
      s^0: A = -1
    Solve:
      A = -1, B = 1
  Y1(s) = 1/(s + 1) - 1/s
  Y2(s) = 1/(s + 1)

6. Convert each fraction back
  L^-1{-1/s} = -1
  L^-1{1/(s + 1)} = e^(-t)
  y1(t) = e^(-t) - 1
  L^-1{1/(s + 1)} = e^(-t)
  y2(t) = e^(-t)

7. Answer
  y(t) = y1(t) + u(t - 1) y2(t - 1)
  y(t) = -1 + e^(-t) + u(t - 1) e^(-(t - 1))
  For 0 <= t < 1:
    y(t) = e^(-t) - 1
  For t >= 1:
    y(t) = -1 + e^(-t) + e^(1 - t)

8. Separate the fading part from the lasting one
  For 0 <= t < 1:
    fading:  e^(-t)
    lasting: -1
  For t >= 1:
    fading:  e^(-t) + e^(1 - t)
    lasting: -1
  In the long run, y settles at -1.

9. Check by differentiating
  For 0 <= t < 1:
    y = e^(-t) - 1
    y' = -e^(-t)
    y' + y = -1, which is the input
    y(0) = 0, as given
  For t >= 1:
    y = -1 + e^(-t) + e^(1 - t)
    y' = -e^(-t) - e^(1 - t)
    y' + y = -1, which is the input after the impulse
    y jumps by 1 at t = 1, from e^(-1) - 1 to e^(-1)
    so y' has an impulse of strength 1, as the input does
