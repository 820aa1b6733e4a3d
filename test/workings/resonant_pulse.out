Problem
  x'' + 4x = 3 sin(2t) - 3u(t - pi) sin(2t)
  x(0) = 0, x'(0) = 0

1. Transform the derivatives
  L{x} = X(s)
  L{x''} = s^2 X(s) - s x(0) - x'(0) = s^2 X(s)

2. Transform the input
  L{3 sin(2t)} = 6/(s^2 + 4)
  After the switch at t = pi, work in t - pi and multiply by e^(-pi s):
    -3 sin(2t) = -3 sin(2(t - pi))
  L{-3u(t - pi) sin(2(t - pi))} = -6e^(-pi s)/(s^2 + 4)
  F(s) = 6/(s^2 + 4) - 6e^(-pi s)/(s^2 + 4)

3. Solve for X(s)
  (s^2 + 4) X(s) = F(s)
  X(s) = F(s)/(s^2 + 4)
  Roots of the system: ±2i
  X(s) = X1(s) + e^(-pi s) X2(s)
  X1(s) = 6/(s^2 + 4)^2
  X2(s) = -6/(s^2 + 4)^2

4. Look for resonance
  Resonance for 0 <= t < pi: the input's exponent ±2i is a root of the system.
    That part of the response gains a factor of t, and grows while that input is on.

5. Split into partial fractions
  X1(s) = A s/(s^2 + 4) + B/(s^2 + 4) + C s/(s^2 + 4)^2 + D/(s^2 + 4)^2
    Multiply by the denominator:
      6 = A s (s^2 + 4) + B (s^2 + 4) + C s + D
    Compare the coefficients:
      s^3: A = 0
      s^2: B = 0
      s^1: 4A + C = 0
      s^0: 4B + D = 6
    Solve:
      A = 0, B = 0, C = 0, D = 6
  X1(s) = 6/(s^2 + 4)^2
  X2(s) = -X1(s)

6. Convert each fraction back
  L^-1{6/(s^2 + 4)^2} = (3/8) sin(2t) - (3/4) t cos(2t)
  x1(t) = (3/8) sin(2t) - (3/4) t cos(2t)
  x2(t) = -x1(t) = (3/4) t cos(2t) - (3/8) sin(2t)

7. Answer
  x(t) = x1(t) + u(t - pi) x2(t - pi)
  x(t) = (3/8) sin(2t) - (3/4) t cos(2t) + u(t - pi) ((3/4) (t - pi) cos(2(t - pi)) - (3/8) sin(2(t - pi)))
  For 0 <= t < pi:
    x(t) = (3/8) sin(2t) - (3/4) t cos(2t)
  For t >= pi:
    x(t) = -(3pi/4) cos(2t)

8. Separate the fading part from the lasting one
  For 0 <= t < pi:
    fading:  0
    lasting: (3/8) sin(2t) - (3/4) t cos(2t)
  For t >= pi:
    fading:  0
    lasting: -(3pi/4) cos(2t)
  In the long run, x keeps oscillating, and stays bounded.

9. Check by differentiating
  For 0 <= t < pi:
    x = (3/8) sin(2t) - (3/4) t cos(2t)
    x' = (3/2) t sin(2t)
    x'' = (3/2) sin(2t) + 3t cos(2t)
    x'' + 4x = 3 sin(2t), which is the input
    x(0) = 0, as given
    x'(0) = 0, as given
  For t >= pi:
    x = -(3pi/4) cos(2t)
    x' = (3pi/2) sin(2t)
    x'' = 3pi cos(2t)
    x'' + 4x = 0, which is the input
    x(pi) = -3pi/4, as just before the switch
    x'(pi) = 0, as just before the switch
