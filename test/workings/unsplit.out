Problem
  y''' + y' + y = 1
  y(0) = 0, y'(0) = 0, y''(0) = 0

1. Transform the derivatives
  L{y} = Y(s)
  L{y'} = s Y(s) - y(0) = s Y(s)
  L{y'''} = s^3 Y(s) - s^2 y(0) - s y'(0) - y''(0) = s^3 Y(s)

2. Transform the input
  L{1} = 1/s
  F(s) = 1/s

3. Solve for Y(s)
  (s^3 + s + 1) Y(s) = F(s)
  Y(s) = F(s)/(s^3 + s + 1)
  Y(s) = 1/(s (s^3 + s + 1))

4. Look for resonance
  None: no exponent of the input is a root of the system.

No answer
  The denominator has the factor s^3 + s + 1.
  This command can't split that using fractions, pi and square roots of whole numbers,
  and it doesn't approximate.
