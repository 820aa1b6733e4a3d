Problem
  y' + y = 10 delta(t) - 10 sin(t)
  y(0) = 0

1. Transform the derivatives
  L{y} = Y(s)
  L{y'} = s Y(s) - y(0) = s Y(s)
  The starting values are those just before the impulse at t = 0.

2. Transform the input
  L{-10 sin(t)} = -10/(s^2 + 1)
  L{10 delta(t)} = 10
  F(s) = 10 - 10/(s^2 + 1)

3. Solve for Y(s)
  (s + 1) Y(s) = F(s)
  Y(s) = F(s)/(s + 1)
  Roots of the system: -1
  Y(s) = 10s^2/((s + 1) (s^2 + 1))

4. Look for resonance
  None: no exponent of the input is a root of the system.

5. Split into partial fractions
  Y(s) = A/(s + 1) + B s/(s^2 + 1) + C/(s^2 + 1)
    Multiply by the denominator:
      10s^2 = A (s^2 + 1) + B s (s + 1) + C (s + 1)
    Compare the coefficients:
      s^2: A + B = 10
      s^1: B + C = 0
      s^0: A + C = 0
    Solve:
      A = 5, B = 5, C = -5
  Y(s) = 5/(s + 1) + 5s/(s^2 + 1) - 5/(s^2 + 1)

6. Convert each fraction back
  L^-1{5/(s + 1)} = 5e^(-t)
  L^-1{5s/(s^2 + 1)} = 5 cos(t)
  L^-1{-5/(s^2 + 1)} = -5 sin(t)
  y(t) = 5 cos(t) - 5 sin(t) + 5e^(-t)

7. Answer
  y(t) = 5 cos(t) - 5 sin(t) + 5e^(-t)

8. Separate the fading part from the lasting one
  For t >= 0:
    fading:  5e^(-t)
    lasting: 5 cos(t) - 5 sin(t)
  In the long run, y keeps oscillating, and stays bounded.

9. Check by differentiating
  For t >= 0:
    y = 5 cos(t) - 5 sin(t) + 5e^(-t)
    y' = -5 cos(t) - 5 sin(t) - 5e^(-t)
    y' + y = -10 sin(t), which is the input after the impulse
    y jumps by 10 at t = 0, from 0 to 10
    so y' has an impulse of strength 10, as the input does
