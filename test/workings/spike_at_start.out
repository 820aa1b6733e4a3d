Problem
  2q' + q = delta(t)
  q(0) = 1

1. Transform the derivatives
  L{q} = Q(s)
  L{q'} = s Q(s) - q(0) = s Q(s) - 1
  The starting values are those just before the impulse at t = 0.

2. Transform the input
  L{delta(t)} = 1
  F(s) = 1

3. Solve for Q(s)
  (2s + 1) Q(s) - 2 = F(s)
  Q(s) = (F(s) + 2)/(2s + 1)
  2s + 1 = 2(s + 1/2)
  Roots of the system: -1/2
  Q(s) = 3/(2(s + 1/2))

4. Look for resonance
  None: no exponent of the input is a root of the system.

5. Split into partial fractions
  Q(s) = 3/(2(s + 1/2))

6. Convert each fraction back
  L^-1{3/(2(s + 1/2))} = (3/2) e^(-t/2)
  q(t) = (3/2) e^(-t/2)

7. Answer
  q(t) = (3/2) e^(-t/2)

8. Separate the fading part from the lasting one
  For t >= 0:
    fading:  (3/2) e^(-t/2)
    lasting: 0
  In the long run, q settles at 0.

9. Check by differentiating
  For t >= 0:
    q = (3/2) e^(-t/2)
    q' = -(3/4) e^(-t/2)
    2q' + q = 0, which is the input after the impulse
    q jumps by 1/2 at t = 0, from 1 to 3/2
    so 2q' has an impulse of strength 1, as the input does
