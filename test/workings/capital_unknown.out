Problem
  V'' + 2V' + V = e^(-t)
  V(0) = 1, V'(0) = 0

1. Transform the derivatives
  L{V} = Vbar(s)
  L{V'} = s Vbar(s) - V(0) = s Vbar(s) - 1
  L{V''} = s^2 Vbar(s) - s V(0) - V'(0) = s^2 Vbar(s) - s

2. Transform the input
  L{e^(-t)} = 1/(s + 1)
  F(s) = 1/(s + 1)

3. Solve for Vbar(s)
  (s^2 + 2s + 1) Vbar(s) - s - 2 = F(s)
  Vbar(s) = (F(s) + s + 2)/(s^2 + 2s + 1)
  s^2 + 2s + 1 = (s + 1)^2
  Roots of the system: -1 (multiplicity 2)
  Vbar(s) = (s^2 + 3s + 3)/(s + 1)^3

4. Look for resonance
  Resonance for t >= 0: the input's exponent -1 is a root of the system.
    That part of the response gains a factor of t^2, but it still fades.

5. Split into partial fractions
  Vbar(s) = A/(s + 1) + B/(s + 1)^2 + C/(s + 1)^3
    Multiply by the denominator:
      s^2 + 3s + 3 = A (s + 1)^2 + B (s + 1) + C
    Compare the coefficients:
      s^2: A = 1
      s^1: 2A + B = 3
      s^0: A + B + C = 3
    Solve:
      A = 1, B = 1, C = 1
  Vbar(s) = 1/(s + 1) + 1/(s + 1)^2 + 1/(s + 1)^3

6. Convert each fraction back
  L^-1{1/(s + 1)} = e^(-t)
  L^-1{1/(s + 1)^2} = t e^(-t)
  L^-1{1/(s + 1)^3} = (1/2) t^2 e^(-t)
  V(t) = e^(-t) + t e^(-t) + (1/2) t^2 e^(-t)

7. Answer
  V(t) = e^(-t) + t e^(-t) + (1/2) t^2 e^(-t)

8. Separate the fading part from the lasting one
  For t >= 0:
    fading:  e^(-t) + t e^(-t) + (1/2) t^2 e^(-t)
    lasting: 0
  In the long run, V settles at 0.

9. Check by differentiating
  For t >= 0:
    V = e^(-t) + t e^(-t) + (1/2) t^2 e^(-t)
    V' = -(1/2) t^2 e^(-t)
    V'' = (1/2) t^2 e^(-t) - t e^(-t)
    V'' + 2V' + V = e^(-t), which is the input
    V(0) = 1, as given
    V'(0) = 0, as given
