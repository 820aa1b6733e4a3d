Problem
  y' + y = 6t^2
  y(0) = 0

1. Transform the derivatives
  L{y} = Y(s)
  L{y'} = s Y(s) - y(0) = s Y(s)

2. Transform the input
  L{6t^2} = 12/s^3
  F(s) = 12/s^3

3. Solve for Y(s)
  (s + 1) Y(s) = F(s)
  Y(s) = F(s)/(s + 1)
  Roots of the system: -1
  Y(s) = 12/(s^3 (s + 1))

4. Look for resonance
  None: no exponent of the input is a root of the system.

5. Split into partial fractions
  Y(s) = A/s + B/s^2 + C/s^3 + D/(s + 1)
    Multiply by the denominator:
      12 = A s^2 (s + 1) + B s (s + 1) + C (s + 1) + D s^3
    Compare the coefficients:
      s^3: A + D = 0
      s^2: A + B = 0
      s^1: B + C = 0
      s^0: C = 12
    Solve:
      A = 12, B = -12, C = 12, D = -12
  Y(s) = 12/s - 12/s^2 + 12/s^3 - 12/(s + 1)

6. Convert each fraction back
  L^-1{12/s} = 12
  L^-1{-12/s^2} = -12t
  L^-1{12/s^3} = 6t^2
  L^-1{-12/(s + 1)} = -12e^(-t)
  y(t) = 12 - 12t + 6t^2 - 12e^(-t)

7. Answer
  y(t) = 12 - 12t + 6t^2 - 12e^(-t)

8. Separate the fading part from the lasting one
  For t >= 0:
    fading:  -12e^(-t)
    lasting: 12 - 12t + 6t^2
  In the long run, y grows without bound.

9. Check by differentiating
  For t >= 0:
    y = 12 - 12t + 6t^2 - 12e^(-t)
    y' = -12 + 12t + 12e^(-t)
    y' + y = 6t^2, which is the input
    y(0) = 0, as given
