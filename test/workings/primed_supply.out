Problem
  i'' + 2i' + 5i = 10 cos(t)
  i(0) = 0, i'(0) = 0

1. Transform the derivatives
  L{i} = I(s)
  L{i'} = s I(s) - i(0) = s I(s)
  L{i''} = s^2 I(s) - s i(0) - i'(0) = s^2 I(s)

2. Transform the input
  L{10 cos(t)} = 10s/(s^2 + 1)
  F(s) = 10s/(s^2 + 1)

3. Solve for I(s)
  (s^2 + 2s + 5) I(s) = F(s)
  I(s) = F(s)/(s^2 + 2s + 5)
  s^2 + 2s + 5 = (s + 1)^2 + 4
  Roots of the system: -1 ± 2j
  I(s) = 10s/((s^2 + 1) ((s + 1)^2 + 4))

4. Look for resonance
  None: no exponent of the input is a root of the system.

5. Split into partial fractions
  I(s) = A s/(s^2 + 1) + B/(s^2 + 1) + C (s + 1)/((s + 1)^2 + 4) + D/((s + 1)^2 + 4)
    Multiply by the denominator:
      10s = A s ((s + 1)^2 + 4) + B ((s + 1)^2 + 4) + C (s + 1) (s^2 + 1) + D (s^2 + 1)
    Compare the coefficients:
      s^3: A + C = 0
      s^2: 2A + B + C + D = 0
      s^1: 5A + 2B + C = 10
      s^0: 5B + C + D = 0
    Solve:
      A = 2, B = 1, C = -2, D = -3
  I(s) = 2s/(s^2 + 1) + 1/(s^2 + 1) - 2(s + 1)/((s + 1)^2 + 4) - 3/((s + 1)^2 + 4)

6. Convert each fraction back
  L^-1{2s/(s^2 + 1)} = 2 cos(t)
  L^-1{1/(s^2 + 1)} = sin(t)
  L^-1{-2(s + 1)/((s + 1)^2 + 4)} = -2e^(-t) cos(2t)
  L^-1{-3/((s + 1)^2 + 4)} = -(3/2) e^(-t) sin(2t)
  i(t) = 2 cos(t) + sin(t) - 2e^(-t) cos(2t) - (3/2) e^(-t) sin(2t)

7. Answer
  i(t) = 2 cos(t) + sin(t) - 2e^(-t) cos(2t) - (3/2) e^(-t) sin(2t)

8. Separate the fading part from the lasting one
  For t >= 0:
    fading:  -2e^(-t) cos(2t) - (3/2) e^(-t) sin(2t)
    lasting: 2 cos(t) + sin(t)
  In the long run, i keeps oscillating, and stays bounded.

9. Check by differentiating
  For t >= 0:
    i = 2 cos(t) + sin(t) - 2e^(-t) cos(2t) - (3/2) e^(-t) sin(2t)
    i' = cos(t) - 2 sin(t) - e^(-t) cos(2t) + (11/2) e^(-t) sin(2t)
    i'' = -2 cos(t) - sin(t) + 12e^(-t) cos(2t) - (7/2) e^(-t) sin(2t)
    i'' + 2i' + 5i = 10 cos(t), which is the input
    i(0) = 0, as given
    i'(0) = 0, as given
