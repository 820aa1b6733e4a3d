Problem
  (1/1000) E' + 2E = 3
  E(0) = 0

1. Transform the derivatives
  L{E} = Ebar(s)
  L{E'} = s Ebar(s) - E(0) = s Ebar(s)

2. Transform the input
  L{3} = 3/s
  F(s) = 3/s

3. Solve for Ebar(s)
  ((1/1000) s + 2) Ebar(s) = F(s)
  Ebar(s) = F(s)/((1/1000) s + 2)
  (1/1000) s + 2 = (1/1000) (s + 2000)
  Roots of the system: -2000
  Ebar(s) = 3000/(s (s + 2000))

4. Look for resonance
  None: no exponent of the input is a root of the system.

5. Split into partial fractions
  Ebar(s) = A/s + B/(s + 2000)
    Multiply by the denominator:
      3000 = A (s + 2000) + B s
    Compare the coefficients:
      s^1: A + B = 0
      s^0: 2000A = 3000
    Solve:
      A = 3/2, B = -3/2
  Ebar(s) = 3/(2s) - 3/(2(s + 2000))

6. Convert each fraction back
  L^-1{3/(2s)} = 3/2
  L^-1{-3/(2(s + 2000))} = -(3/2) e^(-2000t)
  E(t) = 3/2 - (3/2) e^(-2000t)

7. Answer
  E(t) = 3/2 - (3/2) e^(-2000t)

8. Separate the fading part from the lasting one
  For t >= 0:
    fading:  -(3/2) e^(-2000t)
    lasting: 3/2
  In the long run, E settles at 3/2.

9. Check by differentiating
  For t >= 0:
    E = 3/2 - (3/2) e^(-2000t)
    E' = 3000e^(-2000t)
    (1/1000) E' + 2E = 3, which is the input
    E(0) = 0, as given
