// These tests run the real main on a simulated machine.
import shlex
import server/scenarios { CommandResult, run_command }

fn with_tool(scene: fn()) { scenarios.run(main, autostart: false, scene) }

fn laplace(equation: Str, conditions: Str) -> CommandResult {
  run_command(shlex.join([equation, conditions]))
}

test "the working leads to Y(s)" with scenarios {
  with_tool(() => {
    result = laplace("y'' + 3y' + 2y = t u(t - 1)", "y(0) = 1, y'(0) = 0")
    expect result.exit_code == 0 and result.stderr == ""
    for line in [
      "L\{y''} = s^2 Y(s) - s y(0) - y'(0) = s^2 Y(s) - s",
      "t = 1 + (t - 1)",
      "L\{u(t - 1) (t - 1)} = e^(-s)/s^2",
      "(s^2 + 3s + 2) Y(s) - s - 3 = F(s)",
      "Roots of the system: -1, -2",
      "Y(s) = Y1(s) + e^(-s) Y2(s)",
      "Y2(s) = 1/(s^2 (s + 2))",
    ] {
      expect result.stdout.contains("  {line}\n")
    }
  })
}

test "a mistake is pointed out, and nothing is solved" with scenarios {
  with_tool(() => {
    expect laplace("y' + y = e^-2t", "y(0) = 0") == CommandResult {
      exit_code: 2,
      stderr: "laplace: put this exponent in brackets, as in e^(-2t)\n  y' + y = e^-2t\n             ^\n",
    }

    expect laplace("y'' = 1", "y(0) = 0")
      == CommandResult { exit_code: 2, stderr: "laplace: the starting value y'(0) is missing\n" }
  })
}

test "an equation may begin with a minus sign" with scenarios {
  with_tool(() => {
    expect laplace("-y' = y", "y(0) = 1").stdout.starts_with("Problem\n  y' + y = 0\n")
    expect run_command("--help").stdout.contains("usage")
  })
}
