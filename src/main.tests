// Runs the real main on a simulated machine. The tests that use this are in commands/, by subject.
import server/scenarios { CommandResult, run_command }

with scenarios

pub const every_command: List<Text> = [
  "hopper --sides 6 --slope 70",
  "crown --sides 4 --spring 38",
  "room --spring 38",
]

pub fn run(arguments: Str, input: Str = "") -> CommandResult {
  var outcome = CommandResult {}
  scenarios.run(main, autostart: false, () => { outcome = run_command(arguments, input) })
  outcome
}

pub fn expect_answer(arguments: Str, input: Str = "", exit_code: Int = 0, stdout: Str) {
  expect run(arguments, input) == CommandResult { exit_code, stdout }
}

test "the help gives the defaults" {
  help = run("--help").stdout
  for value in ["50.0,50.0", "45.0,0.0", "100x19mm"] {
    expect help.contains("({value} by default)")
  }
}

test "the help lists the support" {
  for command in ["", "hopper ", "crown ", "room "] {
    help = run("{command}--help").stdout
    expect help.contains("  --support SIDE  ") and help.contains("(one of left, right)")
  }
}
