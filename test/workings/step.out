Problem
  y'' + 2y' + 2y = 2u(t - 1)
  y(0) = 1, y'(0) = 0

1. Transform the derivatives
  L{y} = Y(s)
  L{y'} = s Y(s) - y(0) = s Y(s) - 1
  L{y''} = s^2 Y(s) - s y(0) - y'(0) = s^2 Y(s) - s

2. Transform the input
  After the switch at t = 1, work in t - 1 and multiply by e^(-s):
  L{2u(t - 1)} = 2e^(-s)/s
  F(s) = 2e^(-s)/s

3. Solve for Y(s)
  (s^2 + 2s + 2) Y(s) - s - 2 = F(s)
  Y(s) = (F(s) + s + 2)/(s^2 + 2s + 2)
  s^2 + 2s + 2 = (s + 1)^2 + 1
  Roots of the system: -1 ± i
  Y(s) = Y1(s) + e^(-s) Y2(s)
  Y1(s) = (s + 2)/((s + 1)^2 + 1)
  Y2(s) = 2/(s ((s + 1)^2 + 1))

4. Look for resonance
  None: no exponent of the input is a root of the system.

5. Split into partial fractions
  Y1(s) = (s + 1)/((s + 1)^2 + 1) + 1/((s + 1)^2 + 1)
  Y2(s) = A/s + B (s + 1)/((s + 1)^2 + 1) + C/((s + 1)^2 + 1)
    Multiply by the denominator:
      2 = A ((s + 1)^2 + 1) + B (s + 1) s + C s
    Compare the coefficients:
      s^2: A + B = 0
      s^1: 2A + B + C = 0
      s^0: 2A = 2
    Solve:
      A = 1, B = -1, C = -1
  Y2(s) = 1/s - (s + 1)/((s + 1)^2 + 1) - 1/((s + 1)^2 + 1)

6. Convert each fraction back
  L^-1{(s + 1)/((s + 1)^2 + 1)} = e^(-t) cos(t)
  L^-1{1/((s + 1)^2 + 1)} = e^(-t) sin(t)
  y1(t) = e^(-t) cos(t) + e^(-t) sin(t)
  L^-1{1/s} = 1
  L^-1{-(s + 1)/((s + 1)^2 + 1)} = -e^(-t) cos(t)
  L^-1{-1/((s + 1)^2 + 1)} = -e^(-t) sin(t)
  y2(t) = 1 - e^(-t) cos(t) - e^(-t) sin(t)

7. Answer
  y(t) = y1(t) + u(t - 1) y2(t - 1)
  y(t) = e^(-t) cos(t) + e^(-t) sin(t) + u(t - 1) (1 - e^(-(t - 1)) cos(t - 1) - e^(-(t - 1)) sin(t - 1))
  For 0 <= t < 1:
    y(t) = e^(-t) cos(t) + e^(-t) sin(t)
  For t >= 1:
    y(t) = 1 + e^(-t) cos(t) + e^(-t) sin(t) - e^(1 - t) cos(t - 1) - e^(1 - t) sin(t - 1)

8. Separate the fading part from the lasting one
  For 0 <= t < 1:
    fading:  e^(-t) cos(t) + e^(-t) sin(t)
    lasting: 0
  For t >= 1:
    fading:  e^(-t) cos(t) + e^(-t) sin(t) - e^(1 - t) cos(t - 1) - e^(1 - t) sin(t - 1)
    lasting: 1
  In the long run, y settles at 1.

9. Check by differentiating
  For 0 <= t < 1:
    y = e^(-t) cos(t) + e^(-t) sin(t)
    y' = -2e^(-t) sin(t)
    y'' = 2e^(-t) sin(t) - 2e^(-t) cos(t)
    y'' + 2y' + 2y = 0, which is the input
    y(0) = 1, as given
    y'(0) = 0, as given
  For t >= 1:
    y = 1 + e^(-t) cos(t) + e^(-t) sin(t) - e^(1 - t) cos(t - 1) - e^(1 - t) sin(t - 1)
    y' = 2e^(1 - t) sin(t - 1) - 2e^(-t) sin(t)
    y'' = -2e^(-t) cos(t) + 2e^(-t) sin(t) + 2e^(1 - t) cos(t - 1) - 2e^(1 - t) sin(t - 1)
    y'' + 2y' + 2y = 2, which is the input
    y(1) = e^(-1) cos(1) + e^(-1) sin(1), as just before the switch
    y'(1) = -2e^(-1) sin(1), as just before the switch
