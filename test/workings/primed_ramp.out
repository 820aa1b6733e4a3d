Problem
  x'' + 3x' + 2x = u(t - 1) (1 + 2t)
  x(0) = 0, x'(0) = 0

1. Transform the derivatives
  L{x} = X(s)
  L{x'} = s X(s) - x(0) = s X(s)
  L{x''} = s^2 X(s) - s x(0) - x'(0) = s^2 X(s)

2. Transform the input
  After the switch at t = 1, work in t - 1 and multiply by e^(-s):
    1 + 2t = 3 + 2(t - 1)
  L{3u(t - 1)} = 3e^(-s)/s
  L{2u(t - 1) (t - 1)} = 2e^(-s)/s^2
  F(s) = 3e^(-s)/s + 2e^(-s)/s^2

3. Solve for X(s)
  (s^2 + 3s + 2) X(s) = F(s)
  X(s) = F(s)/(s^2 + 3s + 2)
  s^2 + 3s + 2 = (s + 1) (s + 2)
  Roots of the system: -1, -2
  X(s) = e^(-s) X1(s)
  X1(s) = (3s + 2)/(s^2 (s + 1) (s + 2))

4. Look for resonance
  None: no exponent of the input is a root of the system.

5. Split into partial fractions
  X1(s) = A/s + B/s^2 + C/(s + 1) + D/(s + 2)
    Multiply by the denominator:
      3s + 2 = A s (s + 1) (s + 2) + B (s + 1) (s + 2) + C s^2 (s + 2) + D s^2 (s + 1)
    Compare the coefficients:
      s^3: A + C + D = 0
      s^2: 3A + B + 2C + D = 0
      s^1: 2A + 3B = 3
      s^0: 2B = 2
    Solve:
      A = 0, B = 1, C = -1, D = 1
  X1(s) = 1/s^2 - 1/(s + 1) + 1/(s + 2)

6. Convert each fraction back
  L^-1{1/s^2} = t
  L^-1{-1/(s + 1)} = -e^(-t)
  L^-1{1/(s + 2)} = e^(-2t)
  x1(t) = t - e^(-t) + e^(-2t)

7. Answer
  x(t) = u(t - 1) x1(t - 1)
  x(t) = u(t - 1) ((t - 1) - e^(-(t - 1)) + e^(-2(t - 1)))
  For 0 <= t < 1:
    x(t) = 0
  For t >= 1:
    x(t) = -1 + t - e^(1 - t) + e^(2 - 2t)

8. Separate the fading part from the lasting one
  For 0 <= t < 1:
    fading:  0
    lasting: 0
  For t >= 1:
    fading:  e^(2 - 2t) - e^(1 - t)
    lasting: t - 1
  In the long run, x grows without bound.

9. Check by differentiating
  For 0 <= t < 1:
    x = 0
    x' = 0
    x'' = 0
    x'' + 3x' + 2x = 0, which is the input
    x(0) = 0, as given
    x'(0) = 0, as given
  For t >= 1:
    x = -1 + t - e^(1 - t) + e^(2 - 2t)
    x' = 1 + e^(1 - t) - 2e^(2 - 2t)
    x'' = 4e^(2 - 2t) - e^(1 - t)
    x'' + 3x' + 2x = 1 + 2t, which is the input
    x(1) = 0, as just before the switch
    x'(1) = 0, as just before the switch
