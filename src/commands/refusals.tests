// Command lines and plans that are refused.
import server/scenarios { CommandResult }
import ../main { every_command, run }

with scenarios

fn expect_refusal(arguments: Str, message: Str) {
  expect run(arguments) == CommandResult { exit_code: 2, stderr: "miter: {message} (see --help)\n" }
}

fn expect_refused_plan(plan: Str, reason: Str) {
  expect run("room --spring 38", plan)
    == CommandResult { exit_code: 2, stderr: "miter: {reason}\n" }
}

test "fewer than three sides are refused" {
  for sides in [2, 1, 0, -4] {
    message = "--sides: a joint needs at least 3 sides"
    expect_refusal("hopper --sides {sides} --slope 60", message)
    expect_refusal("crown --sides {sides} --spring 38", message)
  }
}

test "an impossible angle is refused" {
  expect_refusal("hopper --sides 4 --slope 180.1", "--slope: has to be from 0 to 180 degrees")
  expect_refusal("hopper --sides 4 --slope -1", "--slope: has to be from 0 to 180 degrees")
  expect_refusal("crown --sides 4 --spring 90.1", "--spring: has to be from 0 to 90 degrees")
  expect_refusal("crown --sides 4 --spring -0.1", "--spring: has to be from 0 to 90 degrees")
  expect run("crown --sides 4 --spring nan").exit_code == 2
}

test "an impossible limit is refused" {
  rule = "has to be LEFT,RIGHT or one angle for both, each from 0 to 90"
  expect_refusal("crown --sides 4 --spring 38 --miter 91", "--miter {rule}")
  expect_refusal("crown --sides 4 --spring 38 --bevel 45,-1", "--bevel {rule}")
}

test "a support that isn't left or right is refused" {
  command = each(every_command)
  for value in [" both", " none", " Left", " l", " left,right", " 0", "="] {
    expect_refusal("{command} --support{value}", "--support has to be one of left, right")
  }
}

test "a board's fraction that has lost its hyphen is refused" {
  command = each(every_command)
  message = "--board: a fraction may have lost its hyphen, so write it as in 5-1/4x9/16in"
  for board in [
    "--board 51/4x9/16in",
    "--board=51/4x9/16in",
    "--board 5.25x11/8in",
    "--board=5.25x11/8in",
  ] {
    expect_refusal("{command} {board}", message)
    expect_refusal("{board} {command}", message)
  }
}

test "no other refusal is blamed on a hyphen" {
  crown = "crown --sides 4 --spring 38"
  for board in ["0x9/16in", "5-1/4x5/0in", "51/4x19mm", "51/4x9/16"] {
    expect_refusal(
      "{crown} --board {board}",
      "--board has to be a width and a thickness above 0, such as 140x19mm or 5.5x0.75in",
    )
  }

  for rest in ["--board", "--miter 51/4in", "51/4x9/16in"] {
    refusal = run("{crown} {rest}")
    expect refusal.exit_code == 2 and not refusal.stderr.contains("hyphen")
  }
}

test "the board is checked after the other options, and before the plan" {
  expect_refusal(
    "--board 51/4x1in crown --sides 2 --spring 38",
    "--sides: a joint needs at least 3 sides",
  )
  expect run("--board=5.25x11/8in room --spring 38", each("niche 900mm butt\n", "niche\n")).stderr
    .starts_with("miter: --board: a fraction")
}

test "a plan that's refused prints nothing but the reason" {
  (plan, reason) = each(
    (
      "# a narrow alcove\nnear 600mm inside 90\nback 150mm inside 90\nfar 600mm butt\n",
      "line 3: the wall is so short that its two cuts would meet within the molding",
    ),
    (
      "north 3600mm inside 90\neast 2400mm inside 90\n",
      "a closed room needs at least 3 walls, and this plan has no butt",
    ),
    (
      "north 3600mm inside 90\n\neast 94-1/2in inside 90\nsouth 3600mm butt\n",
      "line 3: all the walls have to be in the same unit",
    ),
    ("", "the plan has no walls"),
  )
  expect_refused_plan(plan, reason)
}

test "a bad line is reported before an earlier wall that's too short" {
  expect_refused_plan(
    "nook 50mm inside 90\nback 900mm inside 90\nback 900mm inside 90\n",
    "line 3: an earlier wall has the same name",
  )
}

test "a wall's fraction that has lost its hyphen is refused" {
  expect_refused_plan(
    "near 30-15/16in inside 90\nlong 1435/8in butt\n",
    "line 2: a fraction may have lost its hyphen, so write it as in 143-5/8in",
  )
}
