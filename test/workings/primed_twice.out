Problem
  y' + 2y = t e^(-t) - 2e^(-t)
  y(0) = 1

1. Transform the derivatives
  L{y} = Y(s)
  L{y'} = s Y(s) - y(0) = s Y(s) - 1

2. Transform the input
  L{-2e^(-t)} = -2/(s + 1)
  L{t e^(-t)} = 1/(s + 1)^2
  F(s) = 1/(s + 1)^2 - 2/(s + 1)

3. Solve for Y(s)
  (s + 2) Y(s) - 1 = F(s)
  Y(s) = (F(s) + 1)/(s + 2)
  Roots of the system: -2
  Y(s) = s^2/((s + 1)^2 (s + 2))

4. Look for resonance
  None: no exponent of the input is a root of the system.

5. Split into partial fractions
  Y(s) = A/(s + 1) + B/(s + 1)^2 + C/(s + 2)
    Multiply by the denominator:
      s^2 = A (s + 1) (s + 2) + B (s + 2) + C (s + 1)^2
    Compare the coefficients:
      s^2: A + C = 1
      s^1: 3A + B + 2C = 0
      s^0: 2A + 2B + C = 0
    Solve:
      A = -3, B = 1, C = 4
  Y(s) = -3/(s + 1) + 1/(s + 1)^2 + 4/(s + 2)

6. Convert each fraction back
  L^-1{-3/(s + 1)} = -3e^(-t)
  L^-1{1/(s + 1)^2} = t e^(-t)
  L^-1{4/(s + 2)} = 4e^(-2t)
  y(t) = -3e^(-t) + t e^(-t) + 4e^(-2t)

7. Answer
  y(t) = -3e^(-t) + t e^(-t) + 4e^(-2t)

8. Separate the fading part from the lasting one
  For t >= 0:
    fading:  -3e^(-t) + t e^(-t) + 4e^(-2t)
    lasting: 0
  In the long run, y settles at 0.

9. Check by differentiating
  For t >= 0:
    y = -3e^(-t) + t e^(-t) + 4e^(-2t)
    y' = 4e^(-t) - t e^(-t) - 8e^(-2t)
    y' + 2y = t e^(-t) - 2e^(-t), which is the input
    y(0) = 1, as given
