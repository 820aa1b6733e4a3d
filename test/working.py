#!/usr/bin/env python3
"""Reads the working that $PROGRAM prints, and tests every line of it in floating point.

This shares nothing with the program. It takes transforms by numerical integration, compares the
answer with a Runge-Kutta solution, and finds the exponents of a formula by modes.py.
An argument sets how many random problems to try of each kind: plain, with impulses and with a prime.
"""
import cmath
import math
import os
import random
import re
import subprocess
import sys

import modes

S = 4.0  # The transforms are compared at this s, which is above every growth rate that's used.
SWITCHES = {"1/2": 0.5, "pi/5": math.pi / 5, "1": 1.0, "sqrt(2)": math.sqrt(2), "pi/2": math.pi / 2}
EDGES = sorted({*SWITCHES.values(), *(n / 4 for n in range(65))})
TIMES = [0.3, 0.6, 0.9, 1.2, 1.5, 1.9]  # One on each possible stretch.
BUILT_IN = {
    "sin": math.sin, "cos": math.cos, "sinh": math.sinh, "cosh": math.cosh, "sqrt": math.sqrt,
    "u": lambda x: float(x >= 0), "ramp": lambda x: max(x, 0), "pi": math.pi, "e": math.e, "i": 1j,
    "delta": lambda _: 0,  # An impulse is zero at any other time. `strengths_in` finds its strength.
}
STEPS = ["Transform the derivatives", "Transform the input", "Solve for Y(s)", "Look for resonance"]
INVERSE_STEPS = ["Split into partial fractions", "Convert each fraction back"]
ANSWER_STEPS = ["Answer", "Separate the fading part from the lasting one", "Check by differentiating"]
BEFORE_IMPULSE = "The starting values are those just before the impulse at t = 0."
TOKEN = re.compile(r"[\d.]+|sinh|cosh|sin|cos|sqrt|ramp|delta|pi|y'+|[A-Zy]\d*|\S")


def compiled(text):
    """Turns the notation into Python, where y'' is y__ and products need their *."""
    code, before = "", "("
    for token in TOKEN.findall(text):
        is_call = token == "(" and re.fullmatch(r"sinh?|cosh?|sqrt|ramp|delta|u|F|[Yy]\d*'*", before)
        if before not in "(+-*/^" and token not in ")+-*/^" and not is_call:
            code += "*"
        code += token.replace("^", "**").replace("'", "_")
        before = token
    return compile(code, text, "eval")


def function(text, variable, names):
    code = compiled(text)
    return lambda x: eval(code, names, {variable: x})


def laplace(f):
    """Integrates by the five-point Gauss rule, between edges that include every switch."""
    rule = [(0, 128 / 225)]
    for sign in (1, -1):
        node = math.sqrt(5 + sign * 2 * math.sqrt(10 / 7)) / 3
        weight = (322 - sign * 13 * math.sqrt(70)) / 900
        rule += [(node, weight), (-node, weight)]
    total = 0
    for a, b in zip(EDGES, EDGES[1:]):
        for node, weight in rule:
            t = (a + b + node * (b - a)) / 2
            total += weight * (b - a) / 2 * f(t) * math.exp(-S * t)
    return total


def strengths_in(text):
    """Returns the total strength of the impulses at 0 and at each of SWITCHES."""
    def strength(time):
        def delta(line):
            return 1 / abs(line.at(1) - line.at(0)) if abs(line.at(time)) < 1e-12 else 0

        # A step at this very time has the value that it has just after.
        names = {**BUILT_IN, **modes.names_at(time + 1e-9)}
        struck, plain = (modes.of(eval(compiled(text), {**names, "delta": f})) for f in (delta, BUILT_IN["delta"]))
        return struck.at(time) - plain.at(time)

    return {time: strength(time) if "delta" in text else 0 for time in [0, *SWITCHES.values()]}


def impulse_times(text):
    """Returns the times of the impulses that have some strength, in order."""
    return sorted(time for time, strength in strengths_in(text).items() if abs(strength) > 1e-9)


def transform_of(text, names):
    impulses = sum(strength * math.exp(-S * time) for time, strength in strengths_in(text).items())
    return laplace(function(text, "t", names)) + impulses


def runge_kutta(coefficients, force, strengths, start):
    """Returns y and all its derivatives at each of TIMES, and just after 0 and each switch."""
    def struck(t, y):
        return y[:-1] + [y[-1] + strengths.get(t, 0) / coefficients[-1]]

    def slope(t, y):
        return y[1:] + [(force(t) - sum(c * v for c, v in zip(coefficients, y))) / coefficients[-1]]

    def moved(y, k, h):
        return [v + h * d for v, d in zip(y, k)]

    y, now = struck(0, start), 0
    states = {0: y}
    for stop in sorted([*TIMES, *SWITCHES.values()]):
        h = (stop - now) / 200
        for n in range(200):
            t = now + n * h
            k1 = slope(t + 1e-12, y)
            k2 = slope(t + h / 2, moved(y, k1, h / 2))
            k3 = slope(t + h / 2, moved(y, k2, h / 2))
            k4 = slope(t + h - 1e-12, moved(y, k3, h))
            y = moved(y, [a + 2 * b + 2 * c + d for a, b, c, d in zip(k1, k2, k3, k4)], h / 6)
        y = struck(stop, y)
        states[stop], now = y + slope(stop, y)[-1:], stop
    return states


def expect_close(values, line):
    for value in values:
        assert cmath.isclose(value, values[0], rel_tol=2e-6, abs_tol=1e-8), f"{values} in: {line}"


def bounds_of(stretch):
    found = re.fullmatch(r"(.*) <= t < (.*)|t >= (.*)", stretch)
    return [eval(compiled(text), BUILT_IN) for text in (found[1] or found[3], found[2] or "99")]


def times_in(stretch):
    start, end = bounds_of(stretch)
    times = [t for t in TIMES if start <= t < end]
    assert times, stretch
    return times


def modes_in(text, time):
    """Reads a formula in t, as it is on the stretch that has this time."""
    return modes.of(eval(compiled(text), {**BUILT_IN, **modes.names_at(time)}))


def section_of(working, title):
    return re.search(rf"^\d\. {title}.*\n((?:  .*\n)+)", working, re.M)[1]


def multiplicity(coefficients, x):
    """Counts how many of the polynomial and its derivatives are zero at x."""
    if abs(sum(c * x**k for k, c in enumerate(coefficients))) > 1e-9:
        return 0
    return 1 + multiplicity([k * c for k, c in enumerate(coefficients)][1:], x)


def check_resonance(working, coefficients, source):
    section = section_of(working, "Look for resonance")
    report = (
        r"  Resonance for (.*): the input's exponent (.*) is a root of the system\.\n"
        r"    That part of the response gains a factor of t(?:\^(\d+))?, (.*)\.\n"
    )
    reports = re.findall(report, section)
    none = "  None: no exponent of the input is a root of the system.\n"
    assert re.sub(report, "", section) == ("" if reports else none), section

    for t in TIMES:
        expected = [k for k in modes_in(source, t).exponents() if multiplicity(coefficients, k)]
        here = [each[1:] for each in reports if t in times_in(each[0])]
        assert len(here) == len(expected), f"at {t}, expected {expected} in: {section}"
        for exponent in expected:
            [(text, power, trend)] = [
                each for each in here
                if modes.is_same(eval(compiled(each[0].replace("±", "+")), BUILT_IN), exponent)
            ]
            assert ("±" in text) == (exponent.imag > 1e-9), section
            assert int(power or 1) == multiplicity(coefficients, exponent), section
            fades = exponent.real < -1e-9
            assert trend == ("but it still fades" if fades else "and grows while that input is on"), section


def check_fading_and_lasting(working, coefficients, source):
    *stretches, outlook = re.split(r"(?m)^  (?=For|In)", section_of(working, "Separate"))[1:]
    covered = []
    for each in stretches:
        stretch, *parts = re.fullmatch(r"For (.*):\n    fading:  (.*)\n    lasting: (.*)\n", each).groups()
        covered += times_in(stretch)
        fading, lasting, force = (modes_in(text, covered[-1]) for text in (*parts, source))
        assert all(k.real < -1e-9 for k in fading.exponents()), each
        assert all(k.real > -1e-9 for k in lasting.exponents()), each

        # The response gains just the power of t that `check_resonance` expects to be reported.
        for k in force.exponents():
            gained = (fading + lasting).highest_power(k) - force.highest_power(k)
            assert gained == multiplicity(coefficients, k), each
    assert covered == TIMES, covered

    if any(n > 0 or k.real > 1e-9 for n, k in lasting.terms):
        assert outlook == "In the long run, y grows without bound.\n", outlook
    elif any(k.imag > 1e-9 for k in lasting.exponents()):
        assert outlook == "In the long run, y keeps oscillating, and stays bounded.\n", outlook
    else:
        limit = re.fullmatch(r"In the long run, y settles at (.*)\.\n", outlook)[1]
        expect_close([lasting.at(0), eval(compiled(limit), BUILT_IN)], outlook)


def check_complete(working, order, source):
    """A line that's missing can't be false, so this looks for those that have to be there."""
    inverse_steps = [] if "\n  Y(s) = 0\n" in working else INVERSE_STEPS
    steps = [f"{n}. {title}" for n, title in enumerate(STEPS + inverse_steps + ANSWER_STEPS, 1)]
    assert re.findall(r"^\S.*", working, re.M) == ["Problem", *steps]

    stretches = re.findall(r"For (.*):", section_of(working, "Separate"))
    answer = section_of(working, "Answer")
    assert answer.startswith("  y(t) = "), answer
    assert re.findall(r"For (.*):\n    y\(t\) = ", answer) == (stretches if stretches[1:] else []), answer

    derivatives = "".join(f"    y{k * chr(39)} = .*\n" for k in range(order + 1))
    values = [rf"    y{k * chr(39)}\(.*, as .*\n" for k in range(order)]
    jump = f"    y{(order - 1) * chr(39)} jumps by .*\n    so .*\n"
    plain = "which is the input\n" + "".join(values)
    struck = "which is the input after the impulse\n" + "".join(values[:-1]) + jump

    # A stretch begins at 0, at each switch that step 2 names and at each impulse, and nowhere else.
    impulses = impulse_times(source)
    switches = [eval(compiled(text), BUILT_IN) for text in re.findall(r"After the switch at t = (.*), work", working)]
    starts = sorted({0, *switches, *impulses})
    assert [bounds_of(stretch)[0] for stretch in stretches] == starts, stretches
    blocks = [
        f"  For {re.escape(stretch)}:\n{derivatives}    .*, {struck if start in impulses else plain}"
        for stretch, start in zip(stretches, starts)
    ]
    assert re.fullmatch("".join(blocks), section_of(working, "Check"))


def check_refusal(run, unsplit):
    assert re.findall(r"^(?:\d\. )?(\S.*)", run.stdout, re.M) == ["Problem", *STEPS, "No answer"]
    assert f"\nNo answer\n  The denominator has the factor {unsplit}.\n" in run.stdout
    assert run.stderr == f"laplace: can't split {unsplit} exactly\n", run.stderr


def check_problem(coefficients, source, start, unsplit=None, typed=None):
    """`typed` is what the program is given as the input, if that isn't `source` itself."""
    primed = ["y" + "'" * order for order in range(len(coefficients))]
    equation = " + ".join(f"({c}) {y}" for c, y in zip(coefficients, primed)) + " = " + (typed or source)
    arguments = [equation] + [f"{y}(0) = {value}" for y, value in zip(primed, start)]
    run = subprocess.run([os.environ["PROGRAM"], *arguments], capture_output=True, text=True)
    values = [eval(compiled(str(c)), BUILT_IN) for c in coefficients]
    try:
        assert run.returncode == (1 if unsplit else 0), run.stderr
        check_working(run.stdout.partition("\nNo answer\n")[0], values, source, start)
        check_resonance(run.stdout, values, source)
        if unsplit:
            check_refusal(run, unsplit)
        else:
            check_complete(run.stdout, len(start), source)
            check_fading_and_lasting(run.stdout, values, source)
    except Exception:
        print("failed for", arguments)
        raise


def check_derivative(coefficients, source, start):
    """The transform of f' is s F(s) less f just before 0, and that takes in every jump from 0 on."""
    typed = f"({source})'"
    working = subprocess.check_output([os.environ["PROGRAM"], f"{typed} = y'", "y(0) = 0"], text=True)
    stated = working.splitlines()[1].split(" = ")[1]
    before = function(source, "t", BUILT_IN)(-1e-12)
    expect_close([transform_of(stated, BUILT_IN) + before, S * transform_of(source, BUILT_IN)], typed)
    check_problem(coefficients, stated, start, typed=typed)


class Reference:
    """What's true of a problem, worked out numerically, and what the names in its working mean."""

    def __init__(self, working, coefficients, source, start):
        self.coefficients, self.source, self.start = coefficients, source, start
        self.strengths = strengths_in(source)
        self.states = runge_kutta(coefficients, function(source, "t", BUILT_IN), self.strengths, start)
        self.at_zero = {"y" + "_" * k: lambda _, v=v: v for k, v in enumerate(start)}

        force = transform_of(source, BUILT_IN)
        carried = sum(c * self.starting_terms(k) for k, c in enumerate(coefficients))
        self.transform = (force + carried) / sum(c * S**k for k, c in enumerate(coefficients))

        # A name means what the last line that defines it says. Every other line has to agree.
        self.names = dict(BUILT_IN, F=lambda _: force, Y=lambda _: self.transform)
        for name, variable, text in re.findall(r"^  ([Yy]\d+|y)\(([st])\) = ([^=\n]+)", working, re.M):
            self.names[name] = function(text, variable, self.names)

    def starting_terms(self, order):
        return sum(S ** (order - 1 - k) * self.start[k] for k in range(order))

    def value(self, text, **local):
        return eval(compiled(text), self.names, {"s": S, **local})

    def value_in_s(self, text):
        if found := re.fullmatch(r"L\{y('*)\}", text):
            return S ** len(found[1]) * self.transform - self.starting_terms(len(found[1]))
        if found := re.fullmatch(r"L\{(.*)\}", text):
            return transform_of(found[1], self.names)
        return self.value(text, **self.at_zero)

    def expect_true_in_s(self, line):
        expect_close([self.value_in_s(side) for side in sides_of(line)], line)

    def expect_true_in_t(self, line, times=TIMES):
        for t in times:
            known = [self.states[t][0]] if line.startswith("y(t)") else []
            expect_close(known + [self.value(side, t=t) for side in sides_of(line)], line)

    def expect_true_of_solution(self, line, times=TIMES):
        """In this line, a bare y, y' and so on stand for the solution and its derivatives."""
        for t in times:
            state = {"y" + "_" * k: v for k, v in enumerate(self.states[t])}
            expect_close([self.value(side, t=t, **state) for side in sides_of(line)], line)


def sides_of(line):
    assert " = " in line, line
    return line.split(" = ")


def expect_same_impulses(left, right, line):
    for pair in zip(strengths_in(left).values(), strengths_in(right).values()):
        expect_close(pair, line)


def outline_of(working):
    """Returns each step's title and entries. An entry is a line, and the details indented below it."""
    steps = []
    for line in filter(None, working.splitlines()):
        if line.startswith("    "):
            _, details = entries[-1]
            details.append(line.strip())
        elif line.startswith("  "):
            entries.append((line.strip(), []))
        else:
            entries = []
            steps.append((re.sub(r"^\d\. ", "", line), entries))
    return steps


def lines_of(entries):
    """Takes entries that shouldn't have details."""
    assert not any(details for _, details in entries), entries
    return [line for line, _ in entries]


def stretch_of(heading):
    return re.fullmatch(r"For (.*):", heading)[1]


# There's a function for each step of the working. It fails on any line that it can't read.


def check_statement(reference, entries):
    equation, conditions = lines_of(entries)
    reference.expect_true_of_solution(equation)
    expect_same_impulses(reference.source, sides_of(equation)[1], equation)
    for condition in conditions.split(", "):
        left, right = (reference.value(side, **reference.at_zero) for side in sides_of(condition))
        expect_close([0, left - right], condition)


def check_derivative_transforms(reference, entries):
    lines = lines_of(entries)
    if 0 in impulse_times(reference.source):
        assert lines.pop() == BEFORE_IMPULSE, entries
    for line in lines:
        reference.expect_true_in_s(line)


def check_input_transform(reference, entries):
    for line, details in entries:
        if line.startswith("After the switch"):
            check_switch(reference, line, details)
        elif line.startswith("Take the impulse's factor"):
            check_impulse_factor(reference, line, details)
        elif line.startswith(("L{", "F(s)")):
            assert not details, details
            reference.expect_true_in_s(line)
        else:  # This rewrites the input that's on from the start.
            assert not details, details
            reference.expect_true_in_t(line)


def check_switch(reference, line, rewritings):
    time, since, delay = re.fullmatch(r"After the switch at t = (.*), work in (.*) and multiply by (.*):", line).groups()
    expect_close([reference.value(time), 2 - reference.value(since, t=2), -math.log(reference.value(delay)) / S], line)
    for rewriting in rewritings:
        reference.expect_true_in_t(rewriting)


def check_impulse_factor(reference, line, details):
    time = reference.value(re.fullmatch(r"Take the impulse's factor at t = (.*):", line)[1])
    [equality] = details
    for inside in re.findall(r"delta\((t(?: - (?:sqrt\(2\)|[^)]*))?)\)", equality):
        expect_close([0, reference.value(inside, t=time)], line)

    stated, taken = sides_of(equality)
    expect_same_impulses(stated, taken, equality)
    assert not re.search(r"(?<![a-z])t", taken.replace("delta(t", "")), equality


def check_solving(reference, entries):
    for line in lines_of(entries):
        if line.startswith(("Roots", "Some of the roots")):
            check_roots(reference, line)
        else:
            reference.expect_true_in_s(line)


def check_roots(reference, line):
    count = 0
    for each in line.split(": ")[1].split(", "):
        root, _, rest = each.partition(" (multiplicity ")
        repeats = int(rest[:-1] or 1)
        assert multiplicity(reference.coefficients, reference.value(root.replace("±", "+"))) == repeats, line
        count += repeats * (2 if "±" in root else 1)
    order = len(reference.start)
    assert count == order if line.startswith("Roots") else count < order, line


def check_fractions(reference, entries):
    for line, details in entries:
        if details:
            check_constants(reference, details)
        reference.expect_true_in_s(line)


def check_constants(reference, details):
    """This also gives A, B and so on the values that were found, for the expansion to use."""
    multiply, cleared, compare, *rows, solve, constants = details
    assert (multiply, compare, solve) == ("Multiply by the denominator:", "Compare the coefficients:", "Solve:"), details
    for name, text in map(sides_of, constants.split(", ")):
        reference.names[name] = reference.value(text)

    reference.expect_true_in_s(cleared)
    for row in rows:
        reference.expect_true_in_s(re.fullmatch(r"s\^\d+: (.*)", row)[1])


def check_inverses(reference, entries):
    for line in lines_of(entries):
        if found := re.fullmatch(r"L\^-1\{(.*)\} = (.*)", line):
            expect_close([reference.value(found[1]), laplace(function(found[2], "t", reference.names))], line)
        else:
            reference.expect_true_in_t(line)


def check_answer(reference, entries):
    for line, details in entries:
        if details:
            [formula] = details
            reference.expect_true_in_t(formula, times_in(stretch_of(line)))
        else:
            reference.expect_true_in_t(line)


def check_separation(reference, entries):
    """`check_fading_and_lasting` reads which terms are in each part, and the long run."""
    *stretches, (outlook, _) = entries
    assert outlook.startswith("In the long run"), outlook
    for heading, details in stretches:
        fading, lasting = re.fullmatch(r"fading:  (.*)\nlasting: (.*)", "\n".join(details)).groups()
        for t in times_in(stretch_of(heading)):
            expect_close([reference.states[t][0], reference.value(fading, t=t) + reference.value(lasting, t=t)], details)


def check_substitution(reference, entries):
    for heading, details in entries:
        stretch = stretch_of(heading)
        for line in details:
            check_substitution_line(reference, line, stretch)


def check_substitution_line(reference, line, stretch):
    """No line fits more than one of these patterns, so their order doesn't matter."""
    value, start, leading = reference.value, bounds_of(stretch)[0], reference.coefficients[-1]
    if found := re.fullmatch(r"([^,]*)(, which is the input( after the impulse)?)?", line):
        reference.expect_true_of_solution(found[1], times_in(stretch))
    elif found := re.fullmatch(r"y('*)\((.*)\) = (.*), as (.*)", line):
        assert found[4] == ("given" if found[2] == "0" else "just before the switch"), line
        expect_close([reference.states[value(found[2])][len(found[1])], value(found[3])], line)
    elif found := re.fullmatch(r"y('*) jumps by (.*) at t = (.*), from (.*) to (.*)", line):
        size, time, before, after = map(value, found.groups()[1:])
        assert time == start, line
        expect_close([reference.states[time][len(found[1])], after, before + size], line)
        expect_close([reference.strengths[time] / leading, size], line)
    elif found := re.fullmatch(r"so (.*) has an impulse of strength (.*), as the input does", line):
        expect_close([leading, value(found[1], **{"y" + "_" * len(reference.start): 1})], line)
        expect_close([reference.strengths[start], value(found[2])], line)
    else:
        raise AssertionError(f"can't read: {line}")


STEP_CHECKS = {
    "Problem": check_statement,
    "Transform the derivatives": check_derivative_transforms,
    "Transform the input": check_input_transform,
    "Solve for Y(s)": check_solving,
    "Look for resonance": lambda *_: None,  # `check_resonance` reads all of this step.
    "Split into partial fractions": check_fractions,
    "Convert each fraction back": check_inverses,
    "Answer": check_answer,
    "Separate the fading part from the lasting one": check_separation,
    "Check by differentiating": check_substitution,
}


def check_named_functions(reference):
    """y(t) has to have the transform Y(s), and y1(t) the transform Y1(s), and so on."""
    for name, f in reference.names.items():
        if re.fullmatch(r"y\d*", name):
            expect_close([reference.names[name.upper()](S), laplace(f)], name)


def check_working(working, coefficients, source, start):
    reference = Reference(working, coefficients, source, start)
    check_named_functions(reference)
    for title, entries in outline_of(working):
        STEP_CHECKS[title](reference, entries)


def random_problem(rng, impulse_count=0):
    coefficients = [rng.choice([1, 1, 2, 0.5])]
    for _ in range(rng.choice([1, 1, 2])):
        factor = rng.choice([[rng.randint(-1, 2), 1], [rng.randint(-1, 5), rng.choice([0, 0, 1, 2, 3]), 1]])
        coefficients = [
            sum(c * factor[k - j] for j, c in enumerate(coefficients) if 0 <= k - j < len(factor))
            for k in range(len(coefficients) + len(factor) - 1)
        ]
    choices = [
        ["1", "3", "(-2)", "(1/2)"],
        ["", "", "t", "t^2", "(t - 1)"],
        ["", "", "e^(-t)", "e^(1 - 2t)", "cosh(t)"],
        ["", "", "sin(t)", "cos(2t)", "sin(2t - 1)", "cos(pi t)", "sin(sqrt(2) t)", "cos(t + pi/8)"],
        ["", "", "u(1 - t)", "ramp(t - 1/2)"] + [f"u(t - {time})" for time in SWITCHES],
    ]
    terms = [" ".join(rng.choice(each) for each in choices) for _ in range(rng.randint(1, 2))]
    impulses = ["delta(t)", "delta(t + 1)", "delta(2t - 1)", "delta(3 - 3t)"] + [f"delta(t - {time})" for time in SWITCHES]
    terms += [" ".join(rng.choice(each) for each in [*choices, impulses]) for _ in range(impulse_count)]
    return coefficients, " + ".join(terms), [rng.randint(-1, 1) for _ in coefficients[1:]]


check_problem([4, 0, 1], "3 sin(2t) u(pi/2 - t)", [1, 0])
check_problem([2, 2, 1], "1 - 2u(t - 1/2) + 2u(t - 1)", [0, 0])
check_problem([1, 0, 2, 0, 1], "t cos(t)", [0, 1, 0, 0])
check_problem([1, 0, 0, 0, 1], "u(t - 1)", [1, 0, 0, 0])
check_problem([1, 0, 3, 0, 1], "sin(t)", [0, 0, 0, 0])
check_problem([1, "sqrt(2)", 1], "ramp(t - 1)", [0, 0])
check_problem(["pi^2", 0, 1], "sin(pi t) u(t - 1/2)", [0, 1])
check_problem([0, 1], "0", [0])

# Resonance that's repeated, fades, comes and goes, or is nearly there.
check_problem([0, 0, 1], "t - ramp(t - 1)", [0, 0])
check_problem([-1, 0, 1], "cosh(t) + t e^(-t) u(t - 1)", [1, 0])
check_problem([25, 20, 14, 4, 1], "e^(-t) cos(2t) + cos(2t) + e^(-t)", [0, 0, 0, 0])
check_problem([4, 0, 5, 0, 1], "sin(t) u(1 - t) + sin(t)^2 u(t - 1/2)", [0, 0, 0, 0])
check_problem([2, 0, 1], "sin(1.41t)", [0, 0])

# Terms that cancel, in the input or in the long run.
check_problem([1, 0, 1], "1 + sin(t) (4cos(pi/5) - 1 - sqrt(5))", [1, 0])
check_problem([25, 0, 1], "1 + u(t - pi/5)", [0, 0])
check_problem([-1, 1], "e^(-t)", [-0.5])

# The working has to be true as far as it goes, when there's no answer.
check_problem([1, 1, 0, 1], "1 + t sin(t) u(t - 1)", [0, 1, 0], unsplit="s^3 + s + 1")
check_problem([-2, 0, -2, 1, 0, 1], "cos(t)", [0, 0, 0, 0, 0], unsplit="s^3 - 2")
check_problem(["pi^2", 1, 1], "u(t - 1/2)", [0, 0], unsplit="s^2 + s + pi^2")

# The factor cancels before the switch, but not after it.
check_problem([1, 1, 0, 1], "t + 1", [0, 1, 0])
check_problem([1, 1, 0, 1], "t + 1 + u(t - 1)", [0, 1, 0], unsplit="s^3 + s + 1")

# It cancels only because unlike terms do: in the input, a starting value or an impulse's strength.
PHASES = " + ".join(f"sin(t + {k}*2pi/5)" for k in range(5))
check_problem([1, 1, 0, 1], f"({PHASES}) (1 + t u(t - 1))", [0, 0, 0])
check_problem([1, 1, 0, 1], "4cos(pi/5) - sqrt(5)", [1, 0, 0])
check_problem([1, 1, 0, 1], "(4cos(pi/5) - sqrt(5)) delta(t)", [0, 0, -1])
check_problem([1, 2, 1, 1, 1], "u(t - 1) (t^2 - 1) + 2(4cos(pi/5) - sqrt(5)) delta(t - 1)", [0, 0, 0, 0])
check_problem([1, 1, 0, 1], f"{PHASES} + u(t - 1)", [0, 0, 0], unsplit="s^3 + s + 1")

# Impulses at 0, at a switch and between switches, and ones that add up or come to nothing.
check_problem([8, 0, 2], "6 delta(t - pi/2) - delta(t)", [1, 0])
check_problem([1, 2], "-2 delta(t)", [1])
check_problem([1, "pi"], "(t + sin(t)) delta(2 - 2t) + u(t - 1) + e delta(t - sqrt(2))", [1])
check_problem([1, 0, 2, 0, 1], "cos(t) (1 + delta(t - 1)) + delta(t - 1/2) + delta(1 - 2t)", [0, 1, 0, 0])
check_problem([0, 0, 1], "u(1 - t) delta(t - 1) + u(t - 1/2) delta(t - 1/2) + t delta(t)", [0, 0])
check_problem([1, 1], "(4cos(t) - 1 - sqrt(5)) delta(t - pi/5) + t delta(t - 1) - delta(t - 1)", [1])
check_problem([1, 1, 0, 1], "delta(t) + t delta(t - 1/2)", [0, 1, 0], unsplit="s^3 + s + 1")
check_problem([1, 1, 0, 1], "delta(t)", [0, 0, -1])

# Derivatives of a road with a kerb, of a supply that's cut off, and of one that resonates.
check_derivative([2, 3, 1], "u(t) + 3 ramp(t - 1/2) + t u(t - sqrt(2))", [0, 0])
check_derivative([5, 2, 1], "10 cos(t) u(1 - t) + cos(t) u(t - pi/2)", [0, 1])
check_derivative([4, 0, 1], "sin(t)^2 u(t - pi/5)", [1, 0])

generator = random.Random(1)
count = int(sys.argv[1]) if sys.argv[1:] else 60
for _ in range(count):
    check_problem(*random_problem(generator))
for _ in range(count):
    check_problem(*random_problem(generator, impulse_count=generator.randint(1, 3)))
for _ in range(count):
    check_derivative(*random_problem(generator))
for _ in range(count // 2):
    coefficients, source, start = random_problem(generator)
    switch = generator.choice(["u(t)", "u(-t)", "ramp(t)", "(2u(t + 1) - 3u(2t))"])
    check_derivative(coefficients, f"{switch} ({source})", start)
