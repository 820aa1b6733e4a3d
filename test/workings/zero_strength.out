Problem
  y' + y = u(t - 1) + delta(t - pi) sin(t)
  y(0) = 0

1. Transform the derivatives
  L{y} = Y(s)
  L{y'} = s Y(s) - y(0) = s Y(s)

2. Transform the input
  After the switch at t = 1, work in t - 1 and multiply by e^(-s):
  L{u(t - 1)} = e^(-s)/s
  Take the impulse's factor at t = pi:
    delta(t - pi) sin(t) = 0
  F(s) = e^(-s)/s

3. Solve for Y(s)
  (s + 1) Y(s) = F(s)
  Y(s) = F(s)/(s + 1)
  Roots of the system: -1
  Y(s) = e^(-s) Y1(s)
  Y1(s) = 1/(s (s + 1))

4. Look for resonance
  None: no exponent of the input is a root of the system.

5. Split into partial fractions
  Y1(s) = A/s + B/(s + 1)
    Multiply by the denominator:
      1 = A (s + 1) + B s
    Compare the coefficients:
      s^1: A + B = 0
      s^0: A = 1
    Solve:
      A = 1, B = -1
  Y1(s) = 1/s - 1/(s + 1)

6. Convert each fraction back
  L^-1{1/s} = 1
  L^-1{-1/(s + 1)} = -e^(-t)
  y1(t) = 1 - e^(-t)

7. Answer
  y(t) = u(t - 1) y1(t - 1)
  y(t) = u(t - 1) (1 - e^(-(t - 1)))
  For 0 <= t < 1:
    y(t) = 0
  For t >= 1:
    y(t) = 1 - e^(1 - t)

8. Separate the fading part from the lasting one
  For 0 <= t < 1:
    fading:  0
    lasting: 0
  For t >= 1:
    fading:  -e^(1 - t)
    lasting: 1
  In the long run, y settles at 1.

9. Check by differentiating
  For 0 <= t < 1:
    y = 0
    y' = 0
    y' + y = 0, which is the input
    y(0) = 0, as given
  For t >= 1:
    y = 1 - e^(1 - t)
    y' = e^(1 - t)
    y' + y = 1, which is the input
    y(1) = 0, as just before the switch
