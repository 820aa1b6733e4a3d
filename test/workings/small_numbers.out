Problem
  (1/1000) y' + y = (1/20) t
  y(0) = 0

1. Transform the derivatives
  L{y} = Y(s)
  L{y'} = s Y(s) - y(0) = s Y(s)

2. Transform the input
  L{(1/20) t} = 1/(20s^2)
  F(s) = 1/(20s^2)

3. Solve for Y(s)
  ((1/1000) s + 1) Y(s) = F(s)
  Y(s) = F(s)/((1/1000) s + 1)
  (1/1000) s + 1 = (1/1000) (s + 1000)
  Roots of the system: -1000
  Y(s) = 50/(s^2 (s + 1000))

4. Look for resonance
  None: no exponent of the input is a root of the system.

5. Split into partial fractions
  Y(s) = A/s + B/s^2 + C/(s + 1000)
    Multiply by the denominator:
      50 = A s (s + 1000) + B (s + 1000) + C s^2
    Compare the coefficients:
      s^2: A + C = 0
      s^1: 1000A + B = 0
      s^0: 1000B = 50
    Solve:
      A = -1/20000, B = 1/20, C = 1/20000
  Y(s) = -1/(20000s) + 1/(20s^2) + 1/(20000(s + 1000))

6. Convert each fraction back
  L^-1{-1/(20000s)} = -1/20000
  L^-1{1/(20s^2)} = (1/20) t
  L^-1{1/(20000(s + 1000))} = (1/20000) e^(-1000t)
  y(t) = -1/20000 + (1/20) t + (1/20000) e^(-1000t)

7. Answer
  y(t) = -1/20000 + (1/20) t + (1/20000) e^(-1000t)

8. Separate the fading part from the lasting one
  For t >= 0:
    fading:  (1/20000) e^(-1000t)
    lasting: (1/20) t - 1/20000
  In the long run, y grows without bound.

9. Check by differentiating
  For t >= 0:
    y = -1/20000 + (1/20) t + (1/20000) e^(-1000t)
    y' = 1/20 - (1/20) e^(-1000t)
    (1/1000) y' + y = (1/20) t, which is the input
    y(0) = 0, as given
