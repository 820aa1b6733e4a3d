Problem
  y'' + y = delta(t - pi) - delta(t - 3pi)
  y(0) = 0, y'(0) = 0

1. Transform the derivatives
  L{y} = Y(s)
  L{y''} = s^2 Y(s) - s y(0) - y'(0) = s^2 Y(s)

2. Transform the input
  L{delta(t - pi)} = e^(-pi s)
  L{-delta(t - 3pi)} = -e^(-3pi s)
  F(s) = e^(-pi s) - e^(-3pi s)

3. Solve for Y(s)
  (s^2 + 1) Y(s) = F(s)
  Y(s) = F(s)/(s^2 + 1)
  Roots of the system: ±i
  Y(s) = e^(-pi s) Y1(s) + e^(-3pi s) Y2(s)
  Y1(s) = 1/(s^2 + 1)
  Y2(s) = -1/(s^2 + 1)

4. Look for resonance
  None: no exponent of the input is a root of the system.

5. Split into partial fractions
  Y1(s) = 1/(s^2 + 1)
  Y2(s) = -Y1(s)

6. Convert each fraction back
  L^-1{1/(s^2 + 1)} = sin(t)
  y1(t) = sin(t)
  y2(t) = -y1(t) = -sin(t)

7. Answer
  y(t) = u(t - pi) y1(t - pi) + u(t - 3pi) y2(t - 3pi)
  y(t) = u(t - pi) sin(t - pi) - u(t - 3pi) sin(t - 3pi)
  For 0 <= t < pi:
    y(t) = 0
  For pi <= t < 3pi:
    y(t) = -sin(t)
  For t >= 3pi:
    y(t) = 0

8. Separate the fading part from the lasting one
  For 0 <= t < pi:
    fading:  0
    lasting: 0
  For pi <= t < 3pi:
    fading:  0
    lasting: -sin(t)
  For t >= 3pi:
    fading:  0
    lasting: 0
  In the long run, y settles at 0.

9. Check by differentiating
  For 0 <= t < pi:
    y = 0
    y' = 0
    y'' = 0
    y'' + y = 0, which is the input
    y(0) = 0, as given
    y'(0) = 0, as given
  For pi <= t < 3pi:
    y = -sin(t)
    y' = -cos(t)
    y'' = sin(t)
    y'' + y = 0, which is the input after the impulse
    y(pi) = 0, as just before the switch
    y' jumps by 1 at t = pi, from 0 to 1
    so y'' has an impulse of strength 1, as the input does
  For t >= 3pi:
    y = 0
    y' = 0
    y'' = 0
    y'' + y = 0, which is the input after the impulse
    y(3pi) = 0, as just before the switch
    y' jumps by -1 at t = 3pi, from 1 to 0
    so y'' has an impulse of strength -1, as the input does
