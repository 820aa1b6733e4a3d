Problem
  y' + y = 4028033 sqrt(2)
  y(0) = 0

1. Transform the derivatives
  L{y} = Y(s)
  L{y'} = s Y(s) - y(0) = s Y(s)

2. Transform the input
  L{4028033 sqrt(2)} = 4028033 sqrt(2)/s
  F(s) = 4028033 sqrt(2)/s

3. Solve for Y(s)
  (s + 1) Y(s) = F(s)
  Y(s) = F(s)/(s + 1)
  Roots of the system: -1
  Y(s) = 4028033 sqrt(2)/(s (s + 1))

4. Look for resonance
  None: no exponent of the input is a root of the system.

5. Split into partial fractions
  Y(s) = A/s + B/(s + 1)
    Multiply by the denominator:
      4028033 sqrt(2) = A (s + 1) + B s
    Compare the coefficients:
      s^1: A + B = 0
      s^0: A = 4028033 sqrt(2)
    Solve:
      A = 4028033 sqrt(2), B = -4028033 sqrt(2)
  Y(s) = 4028033 sqrt(2)/s - 4028033 sqrt(2)/(s + 1)

6. Convert each fraction back
  L^-1{4028033 sqrt(2)/s} = 4028033 sqrt(2)
  L^-1{-4028033 sqrt(2)/(s + 1)} = -4028033 sqrt(2) e^(-t)
  y(t) = 4028033 sqrt(2) - 4028033 sqrt(2) e^(-t)

7. Answer
  y(t) = 4028033 sqrt(2) - 4028033 sqrt(2) e^(-t)

8. Separate the fading part from the lasting one
  For t >= 0:
    fading:  -4028033 sqrt(2) e^(-t)
    lasting: 4028033 sqrt(2)
  In the long run, y settles at 4028033 sqrt(2).

9. Check by differentiating
  For t >= 0:
    y = 4028033 sqrt(2) - 4028033 sqrt(2) e^(-t)
    y' = 4028033 sqrt(2) e^(-t)
    y' + y = 4028033 sqrt(2), which is the input
    y(0) = 0, as given
