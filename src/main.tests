// These tests run the real main on a simulated machine. They're grouped by what the user sees.
import shlex
import server/scenarios { CommandResult, run_command }

fn with_tool(scene: fn()) { scenarios.run(main, autostart: false, scene) }

fn laplace(equation: Str, conditions: Str) -> CommandResult {
  run_command(shlex.join([equation, conditions]))
}

// The command line

test "an equation may begin with a minus sign" with scenarios {
  with_tool(() => {
    expect laplace("-y' = y", "y(0) = 1").stdout.starts_with("Problem\n  y' + y = 0\n")
  })
}

test "the help shows the usage, an impulse and a bracket's derivative" with scenarios {
  text = each("usage", "delta(t - a)", "(10 sin(t))'")
  with_tool(() => { expect run_command("--help").stdout.contains(text) })
}

// Whole workings

const workings = embed "../test/workings/"

fn saved_working(name: Str) -> Text {
  (_, bytes) = workings.first_where(((file, _)) => file == "{name}.out") else panic("no such file")
  bytes.utf8_lossy()
}

// Each row has a file of its name in test/workings/.
table Example     | equation: Str                                      | conditions: Str {
  step            | "y'' + 2y' + 2y = 2u(t - 1)"                       | "y(0) = 1, y'(0) = 0"
  resonant_pulse  | "x'' + 4x = 3 sin(2t) u(pi - t)"                   | "x(0) = 0, x'(0) = 0"

  // Numbers, and what only looks like an ambiguous form
  small_numbers   | "1e-3y' + y = 5e-2 t"                              | "y(0) = 0"
  constant_e      | "y' + y = 3e - t"                                  | "y(0) = 0"
  unknown_e       | "1e-3 E' + 2E - 3 = 0"                             | "E(0) = 0"
  large_roots     | "y' + y = sqrt(8068150099) sqrt(4022)"             | "y(0) = 0"

  // Impulses
  hammer          | "2y'' + 8y = 6 delta(t - pi)"                      | "y(0) = 1, y'(0) = 0"
  spike_at_start  | "2q' + q = δ(t)"                                   | "q(0) = 1"
  scaled_impulse  | "y' + y = t^2 delta(4 - 2t)"                       | "y(0) = 0"
  two_impulses    | "y'' + y = delta(t + 1) - delta(t - 3pi) + delta(t - pi)" | "y(0) = 0, y'(0) = 0"
  zero_strength   | "y' + y = sin(t) delta(t - pi) + u(t - 1)"         | "y(0) = 0"
  positive_first  | "y' + y = delta(t - 1) - 1"                        | "y(0) = 0"

  // Primed brackets
  primed_supply   | "i'' + 2i' + 5i = (10 sin(t))'"                    | "i(0) = 0, i'(0) = 0"
  primed_twice    | "(t e^(-t))\u{2033} = y' + 2y"                     | "y(0) = 1"
  primed_products | "y' + y = t (t^2)' + (t^2)'^2 + (7)'"              | "y(0) = 0"
  primed_ramp     | "x'' + 3x' + 2x = 3(ramp(t - 1))' + 2 ramp(t - 1)" | "x(0) = 0, x'(0) = 0"

  // Primed brackets that switch at 0
  switched_supply | "i'' + 2i' + 5i = (10 u(t))'"                      | "i(0) = 0, i'(0) = 0"
  switched_wave   | "y' + y = (10 cos(t) u(t))'"                       | "y(0) = 0"
  three_switches  | "y' + 2y = (u(t + 1) + u(t) - u(t - 1))'"          | "y(0) = 1"
}

test "each example gets its whole working" with scenarios {
  example = each(Example.all)
  with_tool(() => {
    expect laplace(example.equation, example.conditions)
      == CommandResult { stdout: saved_working(example.name) }
  })
}

test "starting values may come apart and in any order, and V has the transform Vbar"
    with scenarios {
  with_tool(() => {
    expect run_command(shlex.join(["V'' + 2V' + V = e^(-t)", "V'(0) = 0", "V(0) = 1"]))
      == CommandResult { stdout: saved_working("capital_unknown") }
  })
}

// Parts of the working

test "the working leads to Y(s)" with scenarios {
  with_tool(() => {
    result = laplace("y'' + 3y' + 2y = t u(t - 1)", "y(0) = 1, y'(0) = 0")
    expect result.exit_code == 0 and result.stderr == ""
    for line in [
      "L\{y''} = s^2 Y(s) - s y(0) - y'(0) = s^2 Y(s) - s",
      "t = 1 + (t - 1)",
      "L\{u(t - 1) (t - 1)} = e^(-s)/s^2",
      "(s^2 + 3s + 2) Y(s) - s - 3 = F(s)",
      "Roots of the system: -1, -2",
      "Y(s) = Y1(s) + e^(-s) Y2(s)",
      "Y2(s) = 1/(s^2 (s + 2))",
    ] {
      expect result.stdout.contains("  {line}\n")
    }
  })
}

test "resonance is reported for just the stretch that has it" with scenarios {
  with_tool(() => {
    working = laplace("y'' + 4y = sin(2t) u(pi - t)", "y(0) = 0, y'(0) = 0").stdout
    expect working.count("Resonance") == 1
    expect working.contains("Resonance for 0 <= t < pi: the input's exponent ±2i is a root")
    expect working.contains("For t >= pi:\n    y(t) = -(pi/4) cos(2t)\n")
    expect working.contains("y keeps oscillating, and stays bounded.")
  })
}

test "resonance may grow or fade" with scenarios {
  with_tool(() => {
    growing = laplace("i'' + i = cos(t)", "i(0) = 0, i'(0) = 0").stdout
    expect growing.contains("exponent ±j") and growing.contains("i grows without bound.")

    fading = laplace("y'' + 2y' + y = e^-t", "y(0) = 0, y'(0) = 0").stdout
    expect fading.contains("a factor of t^2, but it still fades.")
    expect fading.contains("fading:  (1/2) t^2 e^(-t)\n    lasting: 0\n")
  })
}

test "the constants of partial fractions are found, and each is converted back" with scenarios {
  with_tool(() => {
    working = laplace("y'' + 2y' + 5y = 5 - 5u(t - 1)", "y(0) = 0, y'(0) = 0").stdout
    for line in [
      "Y1(s) = A/s + B (s + 1)/((s + 1)^2 + 4) + C/((s + 1)^2 + 4)",
      "5 = A ((s + 1)^2 + 4) + B (s + 1) s + C s",
      "s^1: 2A + B + C = 0",
      "A = 1, B = -1, C = -1",
      "Y2(s) = -Y1(s)",
      "L^-1\{-1/((s + 1)^2 + 4)} = -(1/2) e^(-t) sin(2t)",
      "y1(t) = 1 - e^(-t) cos(2t) - (1/2) e^(-t) sin(2t)",
    ] {
      expect working.contains("  {line}\n")
    }
  })
}

test "a denominator that can't be split is reported, with no answer" with scenarios {
  with_tool(() => {
    result = laplace("y''' + y' + y = 1", "y(0) = 0, y'(0) = 0, y''(0) = 0")
    expect result.exit_code == 1 and result.stderr == "laplace: can't split s^3 + s + 1 exactly\n"
    expect result.stdout.contains("Y(s) = 1/(s (s^3 + s + 1))\n")
    expect result.stdout.contains("No answer\n  The denominator has the factor s^3 + s + 1.\n")
    expect not result.stdout.contains("y(t)")
    expect result.stdout == saved_working("unsplit")
  })
}

// Terms that cancel

const five_phases = "sin(t) + sin(t + 2pi/5) + sin(t + 4pi/5) + sin(t + 6pi/5) + sin(t + 8pi/5)"

test "five steps a fifth of a period apart leave a spring at rest" with scenarios {
  with_tool(() => {
    steps = "1 + u(t - 2pi/5) + u(t - 4pi/5) + u(t - 6pi/5) + u(t - 8pi/5)"
    expect laplace("y'' + y = {steps}", "y(0) = 0, y'(0) = 0").stdout.contains("y settles at 5.")
  })
}

test "three steps whose heights are in the golden ratio leave a spring at rest" with scenarios {
  with_tool(() => {
    steps = "1 - (1 + sqrt(5))/2 u(t - pi/5) + u(t - 2pi/5)"
    working = laplace("y'' + y = {steps}", "y(0) = 0, y'(0) = 0").stdout
    expect working.contains("y settles at (3 - sqrt(5))/2.")
  })
}

test "switching on five phases that cancel makes no stretch" with scenarios {
  with_tool(() => {
    result = laplace("y' + y = u(t - 1) ({five_phases})", "y(0) = 0")
    expect result.exit_code == 0 and result.stdout.count("which is the input") == 1
    expect result.stdout.contains("Answer\n  y(t) = 0\n")
    expect result.stdout == saved_working("cancelled_switch")
  })
}

test "terms that cancel don't prevent an answer, but a near miss does" with scenarios {
  with_tool(() => {
    rest = "y'(0) = 0, y''(0) = 0"
    still = laplace("y''' + y' + y = {five_phases}", "y(0) = 0, {rest}")
    expect still.exit_code == 0 and still.stdout.contains("Answer\n  y(t) = 0\n")

    steady = laplace("y''' + y' + y = cos(pi/5)", "y(0) = (1 + sqrt(5))/4, {rest}")
    expect steady.exit_code == 0 and steady.stdout.contains("Answer\n  y(t) = (1 + sqrt(5))/4\n")
    expect steady.stdout == saved_working("cancelled_factor")

    near = laplace("y''' + y' + y = cos(pi/5)", "y(0) = 0.809, {rest}")
    expect near.exit_code == 1 and near.stdout.contains("No answer")
  })
}

// Typing the stated problem back in

fn typed_back_in(first: CommandResult) -> CommandResult {
  stated = first.stdout.lines()
  laplace(stated[1].trim(), stated[2].trim())
}

test "a stated problem with e in it gets the same working when it's typed back in" with scenarios {
  input = each(
    "3*e - t",
    "2*e + 3*t",
    "3 - 2*e",
    "e*t/2 + e*pi*sin(t)",
    "2*e*u(t - 1)*(t - 1)",
    "exp(t)/2 + exp(-t/2)/pi",
    "5e-2*t + 1e3*(t - 1)*u(t - 1)",
  )
  with_tool(() => {
    first = laplace("y' + y = {input}", "y(0) = 1e3")
    expect first.exit_code == 0 and typed_back_in(first) == first
  })
}

test "a bracket that jumps gets the working of its derivative, as typed or as stated"
    with scenarios {
  (primed, typed) = each(
    ("(5u(t - 1) + u(t))'", "5delta(t - 1) + delta(t)"),
    ("(ramp(t))''", "delta(t)"),
    ("(u(-t))'", "-delta(t)"),
    ("(e^t u(1 - t))'", "e^t u(1 - t) - e delta(t - 1)"),
    ("((t + sin(t)) u(t - 2))'", "(1 + cos(t)) u(t - 2) + (2 + sin(2)) delta(t - 2)"),
    ("(sin(t) u(t - pi))''", "-sin(t) u(t - pi) - delta(t - pi)"),
  )
  with_tool(() => {
    first = laplace("i'' + 2i' + 5i = {primed}", "i(0) = 0, i'(0) = 1")
    expect first.exit_code == 0 and typed_back_in(first) == first
    expect laplace("i'' + 2i' + 5i = {typed}", "i(0) = 0, i'(0) = 1") == first
  })
}

test "a product of large square roots gets the same working when it's typed back in"
    with scenarios {
  with_tool(() => {
    expect laplace("y' + y = 4028033 sqrt(2)", "y(0) = 0")
      == CommandResult { stdout: saved_working(Example.large_roots.name) }
  })
}

// Mistakes in typing. In a marked text, a | stands just before what the pointer should be under.

fn refusal(message: Str, marked: Str) -> CommandResult {
  indent = " ".repeat(marked.find('|') else panic("there's no mark"))
  CommandResult { exit_code: 2, stderr: "laplace: {message}\n  {unmarked(marked)}\n  {indent}^\n" }
}

fn unmarked(marked: Str) -> Text { marked.replace("|", "") }

fn expect_refused(marked: Str, conditions: Str, message: Str) {
  expect laplace(unmarked(marked), conditions) == refusal(message, marked)
}

test "a missing starting value is named, with no pointer" with scenarios {
  equation = each("y'' = 1", "y'' + y = 1")
  with_tool(() => {
    expect laplace(equation, "y(0) = 0")
      == CommandResult { exit_code: 2, stderr: "laplace: the starting value y'(0) is missing\n" }
  })
}

test "3e-t is refused, and not solved as 3e minus t" with scenarios {
  input = each("3|e-t", "|et", "1 + |e(-2t)", "|e-(t-1)")
  message =
    "this e is ambiguous. Write an exponential as in 3e^(-t), or the constant as in 3e - t or e*t"
  with_tool(() => expect_refused("y' + y = {input}", "y(0) = 0", message))
}

test "5e-2t is refused, and not solved as a ramp" with scenarios {
  input = each("5|e-2t", "5|e-2(t-1) u(t-1)")
  message =
    "this e is ambiguous. Write an exponential as in 5e^(-2t), or a multiple as in 5e-2 t or 5e-2*t"
  with_tool(() => {
    expect_refused("y' + y = {input}", "y(0) = 0", message)
    expect laplace("y'' + 4y = 5e−2t", "y(0) = 0, y'(0) = 0")
      == refusal(message, "y'' + 4y = 5|e-2t")
  })
}

test "e^-2t and e^-t/2 are refused, and not solved as multiples of e^-2 and e^-t" with scenarios {
  input = each("e^|-2t", "e^|-t/2", "e^|t/2", "u(t-1) e^|-(t-1) / 2")
  message = "put this exponent in brackets, as in e^(-2t)"
  with_tool(() => expect_refused("y' + y = {input}", "y(0) = 0", message))
}

test "with E as the unknown, 1E-3 is refused, and not solved as E minus 3" with scenarios {
  message = "this E is ambiguous. Write a number as in 1e-3, or a multiple of E as in 1E - 3"
  with_tool(() => expect_refused("1|E-3 E' + E = 5", "E(0) = 0", message))
}

test "a misplaced impulse is pointed out, and nothing is solved" with scenarios {
  (equation, message) = each(
    ("y' + y = (1 + delta(t - 1)) |delta(t - 2)", "an impulse can't be multiplied by another"),
    ("y' + delta(t - 1) |y = 1", "an impulse can't be multiplied by the unknown"),
    (
      "y' + y = |delta(t^2 - 1)",
      "an impulse's bracket must be kt - b, with k not zero, as in delta(t - 2)",
    ),
    ("delta|'(t) = y' + y", "an impulse can't have a prime"),
  )
  with_tool(() => expect_refused(equation, "y(0) = 0", message))
}

test "a mistake in an impulse's bracket says so, unless it already names an impulse"
    with scenarios {
  advice = "isn't known. Use numbers, and y, t, e, pi, sinh, cosh, sin, cos, exp, sqrt, ramp, step, u, H, delta"
  (inside, message) = each(
    ("|dirac", "in this impulse's bracket, \"dirac\" {advice}"),
    ("|impulse", "\"impulse\" {advice}"),
    ("|delta t", "an impulse needs brackets, as in delta(t - 2)"),
    ("1|/delta(t)", "an impulse can't be in a divisor"),
    ("|delta(2)", "an impulse's bracket must be kt - b, with k not zero, as in delta(t - 2)"),
    ("y|(delta(t))", "an impulse can't be in the unknown's brackets, or multiply it"),
    ("(u(t))'|'", "the derivative of a jump is an impulse, which can't have a prime"),
  )
  with_tool(() => expect_refused("y' = delta({inside})", "y(0) = 0", message))
}

test "an impulse in a starting value is pointed out" with scenarios {
  with_tool(() => {
    expect laplace("y' = 1", "y(0) = 2δ(t)")
      == refusal("an impulse can't be in a starting value", "y(0) = 2|delta(t)")
  })
}

test "a misplaced prime is pointed out, and nothing is solved" with scenarios {
  advice = "Write a derivative as in (sin(t))' or (e^(-t))'"
  (equation, message) = each(
    ("y' + (y + t)|' = 1", "a bracket with y in it can't have a prime"),
    ("y' + y = sin(t)|'", "a prime can't follow a function's brackets. {advice}"),
    ("y' + y = e^(-t)|'", "a prime can't follow an exponent's brackets. {advice}"),
  )
  with_tool(() => expect_refused(equation, "y(0) = 0", message))
}

test "a primed bracket in a starting value is pointed out" with scenarios {
  with_tool(() => {
    expect laplace("y' + y = 1", "y(0) = (2t)'")
      == refusal("a bracket can't have a prime in a starting value", "y(0) = (2t)|'")
  })
}

test "a space doesn't turn the unknown's derivative into a product" with scenarios {
  message =
    "this prime could be meant for y. Write a derivative as in y'(t), or a product as in y*(2t)'"
  with_tool(() => expect_refused("y'' + 2y (t)|' + y = 0", "y(0) = 1, y'(0) = 0", message))
}

test "a jump at 0 can't be differentiated twice" with scenarios {
  message = "the derivative of a jump is an impulse, which can't have a prime"
  with_tool(() => expect_refused("y'' + y = (u(t))'|'", "y(0) = 0, y'(0) = 0", message))
}

test "inside a primed bracket, a switch at 0 can't be in an exponent" with scenarios {
  message = "exp can only be taken of a multiple of t plus a number, such as 2t - 1"
  with_tool(() => expect_refused("y' + y = (e^|(-ramp(t)))'", "y(0) = 0", message))
}
