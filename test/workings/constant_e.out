Problem
  y' + y = 3e - t
  y(0) = 0

1. Transform the derivatives
  L{y} = Y(s)
  L{y'} = s Y(s) - y(0) = s Y(s)

2. Transform the input
  L{-t} = -1/s^2
  L{3e} = 3e/s
  F(s) = 3e/s - 1/s^2

3. Solve for Y(s)
  (s + 1) Y(s) = F(s)
  Y(s) = F(s)/(s + 1)
  Roots of the system: -1
  Y(s) = Y1(s) + e Y2(s)
  Y1(s) = -1/(s^2 (s + 1))
  Y2(s) = 3/(s (s + 1))

4. Look for resonance
  None: no exponent of the input is a root of the system.

5. Split into partial fractions
  Y1(s) = A/s + B/s^2 + C/(s + 1)
    Multiply by the denominator:
      -1 = A s (s + 1) + B (s + 1) + C s^2
    Compare the coefficients:
      s^2: A + C = 0
      s^1: A + B = 0
      s^0: B = -1
    Solve:
      A = 1, B = -1, C = -1
  Y1(s) = 1/s - 1/s^2 - 1/(s + 1)
  Y2(s) = A/s + B/(s + 1)
    Multiply by the denominator:
      3 = A (s + 1) + B s
    Compare the coefficients:
      s^1: A + B = 0
      s^0: A = 3
    Solve:
      A = 3, B = -3
  Y2(s) = 3/s - 3/(s + 1)

6. Convert each fraction back
  L^-1{1/s} = 1
  L^-1{-1/s^2} = -t
  L^-1{-1/(s + 1)} = -e^(-t)
  y1(t) = 1 - t - e^(-t)
  L^-1{3/s} = 3
  L^-1{-3/(s + 1)} = -3e^(-t)
  y2(t) = 3 - 3e^(-t)

7. Answer
  y(t) = y1(t) + e y2(t)
  y(t) = 1 - t - e^(-t) + e (3 - 3e^(-t))

8. Separate the fading part from the lasting one
  For t >= 0:
    fading:  -e^(-t) - 3e^(1 - t)
    lasting: 1 + 3e - t
  In the long run, y grows without bound.

9. Check by differentiating
  For t >= 0:
    y = 1 + 3e - t - e^(-t) - 3e^(1 - t)
    y' = -1 + e^(-t) + 3e^(1 - t)
    y' + y = 3e - t, which is the input
    y(0) = 0, as given
