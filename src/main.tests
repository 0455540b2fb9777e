// These tests run the real main on a simulated machine.
import server/scenarios { CommandResult, run_command }

fn with_tool(scene: fn()) { scenarios.run(main, autostart: false, scene) }

fn expect_refusal(arguments: Str, message: Str) {
  stderr = "miter: {message} (see --help)\n"
  expect run_command(arguments) == CommandResult { exit_code: 2, stderr }
}

test "crown molding in a square room" with scenarios {
  stdout = """
    Crown, inside corners: 4 sides, 38.0° spring angle

    End    Miter        Bevel
    left   31.6° left   33.9° right
    right  31.6° right  33.9° left

    """
  with_tool(() => {
    expect run_command("crown --sides 4 --spring 38") == CommandResult { stdout }
  })
}

test "fewer than three sides are refused" with scenarios {
  with_tool(() => {
    for sides in [2, 1, 0, -4] {
      message = "--sides: a joint needs at least 3 sides"
      expect_refusal("hopper --sides {sides} --slope 60", message)
      expect_refusal("crown --sides {sides} --spring 38", message)
    }
  })
}

test "an impossible angle is refused" with scenarios {
  with_tool(() => {
    expect_refusal("hopper --sides 4 --slope 180.1", "--slope: has to be from 0 to 180 degrees")
    expect_refusal("hopper --sides 4 --slope -1", "--slope: has to be from 0 to 180 degrees")
    expect_refusal("crown --sides 4 --spring 90.1", "--spring: has to be from 0 to 90 degrees")
    expect run_command("crown --sides 4 --spring nan").exit_code == 2
  })
}

test "a negative zero that's typed isn't printed back" with scenarios {
  with_tool(() => {
    expect not run_command("hopper --sides 4 --slope -0.0").stdout.contains("-")
  })
}
