Problem
  y' + y = 0
  y(0) = 0

1. Transform the derivatives
  L{y} = Y(s)
  L{y'} = s Y(s) - y(0) = s Y(s)

2. Transform the input
  F(s) = 0

3. Solve for Y(s)
  (s + 1) Y(s) = F(s)
  Y(s) = F(s)/(s + 1)
  Roots of the system: -1
  Y(s) = 0

4. Look for resonance
  None: no exponent of the input is a root of the system.

5. Answer
  y(t) = 0

6. Separate the fading part from the lasting one
  For t >= 0:
    fading:  0
    lasting: 0
  In the long run, y settles at 0.

7. Check by differentiating
  For t >= 0:
    y = 0
    y' = 0
    y' + y = 0, which is the input
    y(0) = 0, as given
