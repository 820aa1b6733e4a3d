"""Functions of t as sums of c t^n e^(kt), with complex c and k in floating point.

working.py evaluates a printed formula with these in place of numbers, to see which exponents it has.
"""
import cmath
import math


class Modes:
    """`terms` maps (n, k) to c. A term that cancels, but for rounding, is left out."""

    def __init__(self, terms):
        sums, sizes = {}, {}
        for (power, exponent), c in terms:
            like = (key for key in sums if key[0] == power and is_same(key[1], exponent))
            key = next(like, (power, complex(exponent)))
            sums[key], sizes[key] = sums.get(key, 0) + c, sizes.get(key, 0) + abs(c)
        self.terms = {key: c for key, c in sums.items() if abs(c) > 1e-10 * sizes[key]}

    def __add__(self, other):
        return Modes([*self.terms.items(), *of(other).terms.items()])

    def __mul__(self, other):
        pairs = [(a, b) for a in self.terms.items() for b in of(other).terms.items()]
        return Modes(((m + n, j + k), a * b) for ((m, j), a), ((n, k), b) in pairs)

    __radd__, __rmul__ = __add__, __mul__

    def __neg__(self):
        return self * -1

    def __sub__(self, other):
        return self + -other

    def __rsub__(self, other):
        return -self + other

    def __truediv__(self, divisor):
        return self * (1 / divisor)

    def __pow__(self, power):
        return math.prod([self] * power)

    def __rpow__(self, base):
        return exp(self * math.log(base))

    def at(self, t):
        return sum(c * t**n * cmath.exp(k * t) for (n, k), c in self.terms.items()).real

    def exponents(self):
        """Of a conjugate pair, returns just the one above the real line."""
        above = [k for _, k in self.terms if k.imag > -1e-9]
        return [k for at, k in enumerate(above) if not any(is_same(k, j) for j in above[:at])]

    def highest_power(self, exponent):
        return max(n for n, k in self.terms if is_same(k, exponent))


def is_same(a, b):
    return abs(a - b) < 1e-9


def of(value):
    return value if isinstance(value, Modes) else Modes([((0, 0), value)])


def exp(line):
    assert set(line.terms) <= {(0, 0), (1, 0)}, line.terms
    return Modes([((0, line.terms.get((1, 0), 0)), cmath.exp(line.terms.get((0, 0), 0)))])


def names_at(time):
    """The names in a formula, with each step as it is at this time."""
    def either(plain, of_line):
        return lambda x: of_line(x) if isinstance(x, Modes) else plain(x)

    return {
        "t": Modes([((1, 0), 1)]),
        "sin": either(math.sin, lambda x: (exp(1j * x) - exp(-1j * x)) / 2j),
        "cos": either(math.cos, lambda x: (exp(1j * x) + exp(-1j * x)) / 2),
        "sinh": either(math.sinh, lambda x: (exp(x) - exp(-x)) / 2),
        "cosh": either(math.cosh, lambda x: (exp(x) + exp(-x)) / 2),
        "u": lambda x: float(x.at(time) >= 0),
        "ramp": lambda x: x * float(x.at(time) >= 0),
    }
