Problem
  y''' + y' + y = cos(pi/5)
  y(0) = (1 + sqrt(5))/4, y'(0) = 0, y''(0) = 0

1. Transform the derivatives
  L{y} = Y(s)
  L{y'} = s Y(s) - y(0) = s Y(s) - (1 + sqrt(5))/4
  L{y'''} = s^3 Y(s) - s^2 y(0) - s y'(0) - y''(0) = s^3 Y(s) - ((1 + sqrt(5))/4) s^2

2. Transform the input
  L{cos(pi/5)} = cos(pi/5)/s
  F(s) = cos(pi/5)/s

3. Solve for Y(s)
  (s^3 + s + 1) Y(s) - ((1 + sqrt(5))/4) s^2 - (1 + sqrt(5))/4 = F(s)
  Y(s) = (F(s) + ((1 + sqrt(5))/4) s^2 + (1 + sqrt(5))/4)/(s^3 + s + 1)
  Y(s) = (1 + sqrt(5))/(4s)

4. Look for resonance
  None: no exponent of the input is a root of the system.

5. Split into partial fractions
  Y(s) = (1 + sqrt(5))/(4s)

6. Convert each fraction back
  L^-1{(1 + sqrt(5))/(4s)} = (1 + sqrt(5))/4
  y(t) = (1 + sqrt(5))/4

7. Answer
  y(t) = (1 + sqrt(5))/4

8. Separate the fading part from the lasting one
  For t >= 0:
    fading:  0
    lasting: (1 + sqrt(5))/4
  In the long run, y settles at (1 + sqrt(5))/4.

9. Check by differentiating
  For t >= 0:
    y = (1 + sqrt(5))/4
    y' = 0
    y'' = 0
    y''' = 0
    y''' + y' + y = (1 + sqrt(5))/4, which is the input
    y(0) = (1 + sqrt(5))/4, as given
    y'(0) = 0, as given
    y''(0) = 0, as given
