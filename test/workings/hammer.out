Problem
  2y'' + 8y = 6 delta(t - pi)
  y(0) = 1, y'(0) = 0

1. Transform the derivatives
  L{y} = Y(s)
  L{y''} = s^2 Y(s) - s y(0) - y'(0) = s^2 Y(s) - s

2. Transform the input
  L{6 delta(t - pi)} = 6e^(-pi s)
  F(s) = 6e^(-pi s)

3. Solve for Y(s)
  (2s^2 + 8) Y(s) - 2s = F(s)
  Y(s) = (F(s) + 2s)/(2s^2 + 8)
  2s^2 + 8 = 2(s^2 + 4)
  Roots of the system: ±2i
  Y(s) = Y1(s) + e^(-pi s) Y2(s)
  Y1(s) = s/(s^2 + 4)
  Y2(s) = 3/(s^2 + 4)

4. Look for resonance
  None: no exponent of the input is a root of the system.

5. Split into partial fractions
  Y1(s) = s/(s^2 + 4)
  Y2(s) = 3/(s^2 + 4)

6. Convert each fraction back
  L^-1{s/(s^2 + 4)} = cos(2t)
  y1(t) = cos(2t)
  L^-1{3/(s^2 + 4)} = (3/2) sin(2t)
  y2(t) = (3/2) sin(2t)

7. Answer
  y(t) = y1(t) + u(t - pi) y2(t - pi)
  y(t) = cos(2t) + (3/2) u(t - pi) sin(2(t - pi))
  For 0 <= t < pi:
    y(t) = cos(2t)
  For t >= pi:
    y(t) = cos(2t) + (3/2) sin(2t)

8. Separate the fading part from the lasting one
  For 0 <= t < pi:
    fading:  0
    lasting: cos(2t)
  For t >= pi:
    fading:  0
    lasting: cos(2t) + (3/2) sin(2t)
  In the long run, y keeps oscillating, and stays bounded.

9. Check by differentiating
  For 0 <= t < pi:
    y = cos(2t)
    y' = -2 sin(2t)
    y'' = -4 cos(2t)
    2y'' + 8y = 0, which is the input
    y(0) = 1, as given
    y'(0) = 0, as given
  For t >= pi:
    y = cos(2t) + (3/2) sin(2t)
    y' = 3 cos(2t) - 2 sin(2t)
    y'' = -4 cos(2t) - 6 sin(2t)
    2y'' + 8y = 0, which is the input after the impulse
    y(pi) = 1, as just before the switch
    y' jumps by 3 at t = pi, from 0 to 3
    so 2y'' has an impulse of strength 6, as the input does
