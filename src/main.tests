// These tests run the real main on a simulated machine.
import server/scenarios { CommandResult, run_command }

with scenarios

const every_command: List<Text> = [
  "hopper --sides 6 --slope 70",
  "crown --sides 4 --spring 38",
  "room --spring 38",
]

fn run(arguments: Str, input: Str = "") -> CommandResult {
  var outcome = CommandResult {}
  scenarios.run(main, autostart: false, () => { outcome = run_command(arguments, input) })
  outcome
}

fn expect_answer(arguments: Str, input: Str = "", exit_code: Int = 0, stdout: Str) {
  expect run(arguments, input) == CommandResult { exit_code, stdout }
}

fn expect_refusal(arguments: Str, message: Str) {
  expect run(arguments) == CommandResult { exit_code: 2, stderr: "miter: {message} (see --help)\n" }
}

fn expect_refused_plan(plan: Str, reason: Str) {
  expect run("room --spring 38", plan)
    == CommandResult { exit_code: 2, stderr: "miter: {reason}\n" }
}

test "crown molding in a square room" {
  expect_answer("crown --sides 4 --spring 38", stdout: """
    Crown, inside corners: 4 sides, 38.0° spring angle
    Saw: miter 50.0° left, 50.0° right; bevel 45.0° left, 0.0° right

    End    Miter        Bevel       Lay the board  At the fence  Keep
    left   31.6° left   33.9° left  face up        bottom edge   left of blade
    right  31.6° right  33.9° left  face up        top edge      left of blade

    For each 0.1° that a dial is off, the gap between two 100x19mm boards widens by:
      miter  0.363 mm
      bevel  0.080 mm
    The miter matters most.

    """)
}

test "crown molding around a cabinet" {
  expect_answer("crown --sides 4 --spring 38 --outside", stdout: """
    Crown, outside corners: 4 sides, 38.0° spring angle
    Saw: miter 50.0° left, 50.0° right; bevel 45.0° left, 0.0° right

    End    Miter        Bevel       Lay the board  At the fence  Keep
    left   31.6° right  33.9° left  face up        top edge      right of blade
    right  31.6° left   33.9° left  face up        bottom edge   right of blade

    For each 0.1° that a dial is off, the gap between two 100x19mm boards widens by:
      miter  0.363 mm
      bevel  0.080 mm
    The miter matters most.

    """)
}

test "a board is flipped when the saw only reaches that way" {
  expect_answer("hopper --sides 3 --slope 20 --miter 50,60 --board 5.5x0.75in", stdout: """
    Hopper, outside face showing: 3 sides, 20.0° slope from level
    Saw: miter 50.0° left, 60.0° right; bevel 45.0° left, 0.0° right

    End    Miter        Bevel       Lay the board  At the fence  Keep
    left   58.4° right  17.2° left  face up        top edge      right of blade
    right  58.4° right  17.2° left  face down      bottom edge   left of blade

    For each 0.1° that a dial is off, the gap between two 5.5x0.75in boards widens by:
      miter  0.0363 in
      bevel  0.0027 in
    The miter matters most.

    """)
}

test "a cut that's out of reach says so, and gives the closest" {
  expect_answer("hopper --sides 3 --slope 90 --board 40x40mm", exit_code: 1, stdout: """
    Hopper, outside face showing: 3 sides, 90.0° slope from level
    Saw: miter 50.0° left, 50.0° right; bevel 45.0° left, 0.0° right

    No setting within the saw's limits makes this cut. The closest are:
    End    Miter  Bevel       Lay the board  At the fence  Keep
    left   0.0°   45.0° left  face up        top edge      right of blade
    right  0.0°   45.0° left  face up        bottom edge   right of blade

    Laid that way, the left end needs miter 0.0° and bevel 60.0° left.
    Laid that way, the right end needs miter 0.0° and bevel 60.0° left.

    For each 0.1° that a dial is off, the gap between two 40x40mm boards widens by:
      miter  0.070 mm
      bevel  0.279 mm
    The bevel matters most.

    """)
}

test "each end of a cut that's out of reach is told its own angles" {
  expect_answer("hopper --sides 3 --slope 60 --bevel 45", exit_code: 1, stdout: """
    Hopper, outside face showing: 3 sides, 60.0° slope from level
    Saw: miter 50.0° left, 50.0° right; bevel 45.0° left, 45.0° right

    No setting within the saw's limits makes this cut. The closest are:
    End    Miter        Bevel        Lay the board  At the fence  Keep
    left   40.9° right  45.0° left   face up        top edge      right of blade
    right  40.9° left   45.0° right  face up        top edge      left of blade

    Laid that way, the left end needs miter 40.9° right and bevel 48.6° left.
    Laid that way, the right end needs miter 40.9° left and bevel 48.6° right.

    For each 0.1° that a dial is off, the gap between two 100x19mm boards widens by:
      miter  0.349 mm
      bevel  0.100 mm
    The miter matters most.

    """)
}

fn joint_arguments(corner: Joint) -> Text {
  match corner.shape {
    :hopper(slope) => "hopper --sides {corner.sides} --slope {slope}"
    :inside_crown(spring) => "crown --sides {corner.sides} --spring {spring}"
    :outside_crown(spring) => "crown --sides {corner.sides} --spring {spring} --outside"
  }
}

// joint_report.tests judges the report itself.
test "a valid command prints its report" (corner: Joint, tool: Saw, stock: Board) {
  miter = "--miter {tool.miter.left},{tool.miter.right}"
  bevel = "--bevel {tool.bevel.left},{tool.bevel.right}"
  support = if tool.support is some(side) { " --support {side.name}" } else { "" }
  stdout = joint_report.new(corner, tool, stock).text()
  exit_code = if stdout.contains("No setting") { 1 } else { 0 }
  arguments = "{joint_arguments(corner)} {miter} {bevel}{support} --board {stock}"
  expect_answer(arguments, exit_code: exit_code, stdout: stdout)
}

test "the heading rounds the angle that was typed" {
  expect run("hopper --sides 8 --slope 112.25").stdout.lines()[0]
    == "Hopper, outside face showing: 8 sides, 112.3° slope from level"
  expect run("crown --sides 5 --spring 37.94").stdout.lines()[0]
    == "Crown, inside corners: 5 sides, 37.9° spring angle"
}

test "the help gives the defaults" {
  help = run("--help").stdout
  for value in ["50.0,50.0", "45.0,0.0", "100x19mm"] {
    expect help.contains("({value} by default)")
  }
}

test "an impossible limit is refused" {
  rule = "has to be LEFT,RIGHT or one angle for both, each from 0 to 90"
  expect_refusal("crown --sides 4 --spring 38 --miter 91", "--miter {rule}")
  expect_refusal("crown --sides 4 --spring 38 --bevel 45,-1", "--bevel {rule}")
}

test "fewer than three sides are refused" {
  for sides in [2, 1, 0, -4] {
    message = "--sides: a joint needs at least 3 sides"
    expect_refusal("hopper --sides {sides} --slope 60", message)
    expect_refusal("crown --sides {sides} --spring 38", message)
  }
}

test "an impossible angle is refused" {
  expect_refusal("hopper --sides 4 --slope 180.1", "--slope: has to be from 0 to 180 degrees")
  expect_refusal("hopper --sides 4 --slope -1", "--slope: has to be from 0 to 180 degrees")
  expect_refusal("crown --sides 4 --spring 90.1", "--spring: has to be from 0 to 90 degrees")
  expect_refusal("crown --sides 4 --spring -0.1", "--spring: has to be from 0 to 90 degrees")
  expect run("crown --sides 4 --spring nan").exit_code == 2
}

test "the ends of each range are accepted" {
  shape = each("hopper --slope 0", "hopper --slope 180", "crown --spring 0", "crown --spring 90")
  expect run("{shape} --sides 3 --miter 90 --bevel 0,90").exit_code == 0
}

test "a negative zero that's typed isn't printed back" {
  expect not run("hopper --sides 4 --slope -0.0").stdout.contains("-")
}

test "a board in fractions gets the same answer as in decimals" {
  command = each("hopper --sides 6 --slope 70", "crown --sides 4 --spring 38")
  answer = run("{command} --board 5-1/4x9/16in")
  expect answer.stdout.contains("two 5.25x0.5625in boards")
  expect answer == run("{command} --board 5.25x0.5625in")
}

test "a lounge with a chimney breast" {
  input = """
    # lounge, with a chimney breast
    north 3600mm inside 88.5
    east 1210mm inside 90
    cheek1 350mm outside 90
    breast 1400.5mm outside 91.2
    cheek2 350mm inside 90

    alcove 1190mm inside 90
    south 3585mm inside 91.5
    west 3805mm inside 90

    """
  expect_answer("room --spring 38", input, stdout: """
    Crown for a room: 38.0° spring angle, 100x19mm molding
    Saw: miter 50.0° left, 50.0° right; bevel 45.0° left, 0.0° right

    Wall    End    Corner         Miter        Bevel       Lay the board  At the fence  Keep
    north   left   inside 90.0°   31.6° left   33.9° left  face up        bottom edge   left of blade
    north   right  inside 88.5°   32.3° right  34.4° left  face up        top edge      left of blade
    east    left   inside 88.5°   32.3° left   34.4° left  face up        bottom edge   left of blade
    east    right  inside 90.0°   31.6° right  33.9° left  face up        top edge      left of blade
    cheek1  left   inside 90.0°   31.6° left   33.9° left  face up        bottom edge   left of blade
    cheek1  right  outside 90.0°  31.6° left   33.9° left  face up        bottom edge   right of blade
    breast  left   outside 90.0°  31.6° right  33.9° left  face up        top edge      right of blade
    breast  right  outside 91.2°  31.1° left   33.5° left  face up        bottom edge   right of blade
    cheek2  left   outside 91.2°  31.1° right  33.5° left  face up        top edge      right of blade
    cheek2  right  inside 90.0°   31.6° right  33.9° left  face up        top edge      left of blade
    alcove  left   inside 90.0°   31.6° left   33.9° left  face up        bottom edge   left of blade
    alcove  right  inside 90.0°   31.6° right  33.9° left  face up        top edge      left of blade
    south   left   inside 90.0°   31.6° left   33.9° left  face up        bottom edge   left of blade
    south   right  inside 91.5°   31.0° right  33.4° left  face up        top edge      left of blade
    west    left   inside 91.5°   31.0° left   33.4° left  face up        bottom edge   left of blade
    west    right  inside 90.0°   31.6° right  33.9° left  face up        top edge      left of blade

    Wall    Length   Blank
    north   3600 mm  3600 mm
    east    1210 mm  1210 mm
    cheek1  350 mm   427 mm
    breast  1401 mm  1553 mm
    cheek2  350 mm   425 mm
    alcove  1190 mm  1190 mm
    south   3585 mm  3585 mm
    west    3805 mm  3805 mm
    Molding needed: 15795 mm, before kerfs and waste.

    For each 0.1° that a dial is off, the gap between two 100x19mm boards widens by:
      miter  0.365 mm
      bevel  0.080 mm
    The miter matters most.

    """)
}

test "a run in fractions of an inch" {
  input = """
    side 12-3/4in outside 135
    diagonal 17in outside 135
    front 59.97in butt

    """
  expect_answer("room --spring 45 --board 5-1/4x9/16in --bevel 45", input, stdout: """
    Crown for a room: 45.0° spring angle, 5.25x0.5625in molding
    Saw: miter 50.0° left, 50.0° right; bevel 45.0° left, 45.0° right

    Wall      End    Corner          Miter        Bevel        Lay the board  At the fence  Keep
    side      left   butt            0.0°         0.0°         face up        top edge      right of blade
    side      right  outside 135.0°  16.3° left   15.7° right  face up        top edge      left of blade
    diagonal  left   outside 135.0°  16.3° right  15.7° left   face up        top edge      right of blade
    diagonal  right  outside 135.0°  16.3° left   15.7° right  face up        top edge      left of blade
    front     left   outside 135.0°  16.3° right  15.7° left   face up        top edge      right of blade
    front     right  butt            0.0°         0.0°         face up        top edge      left of blade

    Wall      Length     Blank
    side      12-3/4 in  14-1/2 in
    diagonal  17 in      20-7/16 in
    front     60 in      61-3/4 in
    Molding needed: 96-11/16 in, before kerfs and waste.

    For each 0.1° that a dial is off, the gap between two 5.25x0.5625in boards widens by:
      miter  0.0185 in
      bevel  0.0020 in
    The miter matters most.

    """)
}

test "each end in a room that's out of reach says what it needs" {
  input = """
    stair 2400mm inside 45
    eave 3100mm inside 135
    landing 900mm butt

    """
  expect_answer("room --spring 38 --board 3.5x0.5in", input, exit_code: 1, stdout: """
    Crown for a room: 38.0° spring angle, 3.5x0.5in molding
    Saw: miter 50.0° left, 50.0° right; bevel 45.0° left, 0.0° right

    Out of reach, so the closest is shown: stair, right end, needs miter 56.1° right and bevel 46.7° left.
    Out of reach, so the closest is shown: eave, left end, needs miter 56.1° left and bevel 46.7° left.
    Wall     End    Corner         Miter        Bevel       Lay the board  At the fence  Keep
    stair    left   butt           0.0°         0.0°        face up        top edge      right of blade
    stair    right  inside 45.0°   50.0° right  45.0° left  face up        top edge      left of blade
    eave     left   inside 45.0°   50.0° left   45.0° left  face up        bottom edge   left of blade
    eave     right  inside 135.0°  14.3° right  17.6° left  face up        top edge      left of blade
    landing  left   inside 135.0°  14.3° left   17.6° left  face up        bottom edge   left of blade
    landing  right  butt           0.0°         0.0°        face up        top edge      left of blade

    Wall     Length   Blank
    stair    2400 mm  2400 mm
    eave     3100 mm  3100 mm
    landing  900 mm   900 mm
    Molding needed: 6400 mm, before kerfs and waste.

    For each 0.1° that a dial is off, the gap between two 3.5x0.5in boards widens by:
      miter  0.0169 in
      bevel  0.0025 in
    The miter matters most.

    """)
}

test "upright molding needs its thickness at an outside corner" {
  input = """
    near 300mm outside 90
    front 800mm outside 90
    far 300mm butt

    """
  expect_answer("room --spring 0 --board 90x19mm", input, stdout: """
    Crown for a room: 0.0° spring angle, 90x19mm molding
    Saw: miter 50.0° left, 50.0° right; bevel 45.0° left, 0.0° right

    Wall   End    Corner         Miter  Bevel       Lay the board  At the fence  Keep
    near   left   butt           0.0°   0.0°        face up        top edge      right of blade
    near   right  outside 90.0°  0.0°   45.0° left  face up        bottom edge   right of blade
    front  left   outside 90.0°  0.0°   45.0° left  face up        top edge      right of blade
    front  right  outside 90.0°  0.0°   45.0° left  face up        bottom edge   right of blade
    far    left   outside 90.0°  0.0°   45.0° left  face up        top edge      right of blade
    far    right  butt           0.0°   0.0°        face up        top edge      left of blade

    Wall   Length  Blank
    near   300 mm  319 mm
    front  800 mm  838 mm
    far    300 mm  319 mm
    Molding needed: 1476 mm, before kerfs and waste.

    For each 0.1° that a dial is off, the gap between two 90x19mm boards widens by:
      miter  0.222 mm
      bevel  0.094 mm
    The miter matters most.

    """)
}

test "a room with no corner has no gap lines" {
  input = "niche 15/16in butt\n"
  expect_answer("room --spring 38", input, stdout: """
    Crown for a room: 38.0° spring angle, 100x19mm molding
    Saw: miter 50.0° left, 50.0° right; bevel 45.0° left, 0.0° right

    Wall   End    Corner  Miter  Bevel  Lay the board  At the fence  Keep
    niche  left   butt    0.0°   0.0°   face up        top edge      right of blade
    niche  right  butt    0.0°   0.0°   face up        top edge      left of blade

    Wall   Length    Blank
    niche  15/16 in  15/16 in
    Molding needed: 15/16 in, before kerfs and waste.

    """)
}

test "a plan that's refused prints nothing but the reason" {
  (plan, reason) = each(
    (
      "# a narrow alcove\nnear 600mm inside 90\nback 150mm inside 90\nfar 600mm butt\n",
      "line 3: the wall is so short that its two cuts would meet within the molding",
    ),
    (
      "north 3600mm inside 90\neast 2400mm inside 90\n",
      "a closed room needs at least 3 walls, and this plan has no butt",
    ),
    (
      "north 3600mm inside 90\n\neast 94-1/2in inside 90\nsouth 3600mm butt\n",
      "line 3: all the walls have to be in the same unit",
    ),
    ("", "the plan has no walls"),
  )
  expect_refused_plan(plan, reason)
}

test "the saw's line says which side has the support" {
  command = each(every_command)
  side = each("left", "right")
  expect run("{command} --support {side}", "niche 900mm butt\n").stdout.lines()[1]
    == "Saw: miter 50.0° left, 50.0° right; bevel 45.0° left, 0.0° right; support on the {side}"
}

test "a support that isn't left or right is refused" {
  command = each(every_command)
  for value in [" both", " none", " Left", " l", " left,right", " 0", "="] {
    expect_refusal("{command} --support{value}", "--support has to be one of left, right")
  }
}

test "the support doesn't change the exit code" {
  (command, input, exit_code) = each(
    ("crown --sides 4 --spring 38 --outside", "", 0),
    ("hopper --sides 3 --slope 90", "", 1),
    ("room --spring 38", "a 900mm outside 90\nb 900mm butt\n", 0),
    ("room --spring 38", "a 900mm inside 45\nb 900mm butt\n", 1),
    ("room --spring 38", "a 50mm inside 90\nb 900mm butt\n", 2),
  )
  for support in ["", " --support left", " --support right"] {
    expect run("{command}{support}", input).exit_code == exit_code
  }
}

test "the help lists the support" {
  for command in ["", "hopper ", "crown ", "room "] {
    help = run("{command}--help").stdout
    expect help.contains("  --support SIDE  ") and help.contains("(one of left, right)")
  }
}

test "crown with the support on the left" {
  expect_answer("crown --sides 4 --spring 38 --bevel 45 --support left", stdout: """
    Crown, inside corners: 4 sides, 38.0° spring angle
    Saw: miter 50.0° left, 50.0° right; bevel 45.0° left, 45.0° right; support on the left

    End    Miter        Bevel       Lay the board  At the fence  Keep
    left   31.6° left   33.9° left  face up        bottom edge   left of blade
    right  31.6° right  33.9° left  face up        top edge      left of blade

    For each 0.1° that a dial is off, the gap between two 100x19mm boards widens by:
      miter  0.363 mm
      bevel  0.080 mm
    The miter matters most.

    """)
}

test "outside crown with the support on the right" {
  expect_answer("crown --sides 4 --spring 45 --outside --bevel 48 --support right", stdout: """
    Crown, outside corners: 4 sides, 45.0° spring angle
    Saw: miter 50.0° left, 50.0° right; bevel 48.0° left, 48.0° right; support on the right

    End    Miter        Bevel       Lay the board  At the fence  Keep
    left   35.3° right  30.0° left  face up        top edge      right of blade
    right  35.3° left   30.0° left  face up        bottom edge   right of blade

    For each 0.1° that a dial is off, the gap between two 100x19mm boards widens by:
      miter  0.394 mm
      bevel  0.077 mm
    The miter matters most.

    """)
}

test "a hopper with the support on the right" {
  expect_answer(
    "hopper --sides 6 --slope 70 --miter 50,60 --bevel 45 --board 5.5x0.75in --support right",
    stdout: """
      Hopper, outside face showing: 6 sides, 70.0° slope from level
      Saw: miter 50.0° left, 60.0° right; bevel 45.0° left, 45.0° right; support on the right

      End    Miter        Bevel       Lay the board  At the fence  Keep
      left   11.2° right  28.0° left  face up        top edge      right of blade
      right  11.2° left   28.0° left  face up        bottom edge   right of blade

      For each 0.1° that a dial is off, the gap between two 5.5x0.75in boards widens by:
        miter  0.0175 in
        bevel  0.0030 in
      The miter matters most.

      """,
  )
}

test "a room's corners and butts all go on the support" {
  input = """
    north 3600mm inside 88.5
    breast 1400mm outside 90
    alcove 900mm butt

    """
  expect_answer("room --spring 38 --bevel 45 --support left", input, stdout: """
    Crown for a room: 38.0° spring angle, 100x19mm molding
    Saw: miter 50.0° left, 50.0° right; bevel 45.0° left, 45.0° right; support on the left

    Wall    End    Corner         Miter        Bevel        Lay the board  At the fence  Keep
    north   left   butt           0.0°         0.0°         face up        bottom edge   left of blade
    north   right  inside 88.5°   32.3° right  34.4° left   face up        top edge      left of blade
    breast  left   inside 88.5°   32.3° left   34.4° left   face up        bottom edge   left of blade
    breast  right  outside 90.0°  31.6° left   33.9° right  face up        top edge      left of blade
    alcove  left   outside 90.0°  31.6° right  33.9° right  face up        bottom edge   left of blade
    alcove  right  butt           0.0°         0.0°         face up        top edge      left of blade

    Wall    Length   Blank
    north   3600 mm  3600 mm
    breast  1400 mm  1477 mm
    alcove  900 mm   977 mm
    Molding needed: 6054 mm, before kerfs and waste.

    For each 0.1° that a dial is off, the gap between two 100x19mm boards widens by:
      miter  0.365 mm
      bevel  0.080 mm
    The miter matters most.

    """)
}

test "with no choice of how to lay the board, the support changes no row" {
  expect_answer("crown --sides 4 --spring 38 --support left", stdout: """
    Crown, inside corners: 4 sides, 38.0° spring angle
    Saw: miter 50.0° left, 50.0° right; bevel 45.0° left, 0.0° right; support on the left

    End    Miter        Bevel       Lay the board  At the fence  Keep
    left   31.6° left   33.9° left  face up        bottom edge   left of blade
    right  31.6° right  33.9° left  face up        top edge      left of blade

    For each 0.1° that a dial is off, the gap between two 100x19mm boards widens by:
      miter  0.363 mm
      bevel  0.080 mm
    The miter matters most.

    """)
}

test "an end that's out of reach goes on the support, and needs that way's angles" {
  expect_answer("hopper --sides 3 --slope 80 --bevel 45 --support left", exit_code: 1, stdout: """
    Hopper, outside face showing: 3 sides, 80.0° slope from level
    Saw: miter 50.0° left, 50.0° right; bevel 45.0° left, 45.0° right; support on the left

    No setting within the saw's limits makes this cut. The closest are:
    End    Miter        Bevel        Lay the board  At the fence  Keep
    left   16.7° right  45.0° right  face up        bottom edge   left of blade
    right  16.7° left   45.0° right  face up        top edge      left of blade

    Laid that way, the left end needs miter 16.7° right and bevel 58.5° right.
    Laid that way, the right end needs miter 16.7° left and bevel 58.5° right.

    For each 0.1° that a dial is off, the gap between two 100x19mm boards widens by:
      miter  0.207 mm
      bevel  0.127 mm
    The miter matters most.

    """)
}

const board_warning =
  "Check the board: it's thicker than it's wide, and --board takes the width first."

test "a board that's given thickness first is used as given, with a warning" {
  expect_answer("hopper --sides 3 --slope 80 --board 1x4in", exit_code: 1, stdout: """
    Hopper, outside face showing: 3 sides, 80.0° slope from level
    Saw: miter 50.0° left, 50.0° right; bevel 45.0° left, 0.0° right
    Check the board: it's thicker than it's wide, and --board takes the width first.

    No setting within the saw's limits makes this cut. The closest are:
    End    Miter        Bevel       Lay the board  At the fence  Keep
    left   16.7° right  45.0° left  face up        top edge      right of blade
    right  16.7° left   45.0° left  face up        bottom edge   right of blade

    Laid that way, the left end needs miter 16.7° right and bevel 58.5° left.
    Laid that way, the right end needs miter 16.7° left and bevel 58.5° left.

    For each 0.1° that a dial is off, the gap between two 1x4in boards widens by:
      miter  0.0055 in
      bevel  0.0267 in
    The bevel matters most.

    """)
}

// Returns the same result with one more line, which has `at` lines above it.
fn with_line(answer: CommandResult, at: Size, line: Str) -> CommandResult {
  var lines = answer.stdout.lines()
  lines.insert(at, line)
  CommandResult { ..answer, stdout: lines.join("\n") + "\n" }
}

// The two boards are too alike for any figure to differ.
test "the board's warning changes nothing else in the answer, nor the exit code" {
  (command, input) = each(
    ("hopper --sides 6 --slope 70", ""),
    ("crown --sides 4 --spring 38 --support left", ""),
    ("crown --sides 3 --spring 52", ""),
    ("room --spring 38", "a 900mm outside 90\nb 900mm butt\n"),
    ("room --spring 38", "a 900mm inside 45\nb 900mm butt\n"),
  )
  square = run("{command} --board 40x40mm", input)
  expect not square.stdout.contains("Check")

  thick = run("{command} --board 40x40.000000001mm", input)
  expect CommandResult { ..thick, stdout: thick.stdout.replace("x40.000000001mm", "x40mm") }
    == with_line(square, 2, board_warning)
}

test "a room that can't close is cut with a warning" {
  input = """
    north 3600mm inside 90
    east 2400mm inside 90
    south 3600mm inside 90

    """
  expect_answer("room --spring 38", input, stdout: """
    Crown for a room: 38.0° spring angle, 100x19mm molding
    Saw: miter 50.0° left, 50.0° right; bevel 45.0° left, 0.0° right
    Check the plan: its corners turn through 270.0°, not 360°. A wall or a butt may be missing.

    Wall   End    Corner        Miter        Bevel       Lay the board  At the fence  Keep
    north  left   inside 90.0°  31.6° left   33.9° left  face up        bottom edge   left of blade
    north  right  inside 90.0°  31.6° right  33.9° left  face up        top edge      left of blade
    east   left   inside 90.0°  31.6° left   33.9° left  face up        bottom edge   left of blade
    east   right  inside 90.0°  31.6° right  33.9° left  face up        top edge      left of blade
    south  left   inside 90.0°  31.6° left   33.9° left  face up        bottom edge   left of blade
    south  right  inside 90.0°  31.6° right  33.9° left  face up        top edge      left of blade

    Wall   Length   Blank
    north  3600 mm  3600 mm
    east   2400 mm  2400 mm
    south  3600 mm  3600 mm
    Molding needed: 9600 mm, before kerfs and waste.

    For each 0.1° that a dial is off, the gap between two 100x19mm boards widens by:
      miter  0.363 mm
      bevel  0.080 mm
    The miter matters most.

    """)
}

test "a run around a column closes too" {
  input = """
    front 20-1/32in outside 95
    right 18.02in outside 95
    back 19.97in outside 94.5
    left 18in outside 95.5

    """
  expect_answer("room --spring 45 --board 5-1/2x5/4in", input, stdout: """
    Crown for a room: 45.0° spring angle, 5.5x1.25in molding
    Saw: miter 50.0° left, 50.0° right; bevel 45.0° left, 0.0° right

    Wall   End    Corner         Miter        Bevel       Lay the board  At the fence  Keep
    front  left   outside 95.5°  32.7° right  28.4° left  face up        top edge      right of blade
    front  right  outside 95.0°  32.9° left   28.5° left  face up        bottom edge   right of blade
    right  left   outside 95.0°  32.9° right  28.5° left  face up        top edge      right of blade
    right  right  outside 95.0°  32.9° left   28.5° left  face up        bottom edge   right of blade
    back   left   outside 95.0°  32.9° right  28.5° left  face up        top edge      right of blade
    back   right  outside 94.5°  33.2° left   28.7° left  face up        bottom edge   right of blade
    left   left   outside 94.5°  33.2° right  28.7° left  face up        top edge      right of blade
    left   right  outside 95.5°  32.7° left   28.4° left  face up        bottom edge   right of blade

    Wall   Length      Blank
    front  20-1/16 in  28-13/16 in
    right  18 in       26-13/16 in
    back   20 in       28-13/16 in
    left   18 in       26-3/4 in
    Molding needed: 111-3/16 in, before kerfs and waste.

    For each 0.1° that a dial is off, the gap between two 5.5x1.25in boards widens by:
      miter  0.0215 in
      bevel  0.0050 in
    The miter matters most.

    """)
}

test "the board's warning comes before the plan's" {
  input = """
    north 3600mm inside 90
    cheek 800mm outside 90
    breast 800mm outside 90
    east 2400mm inside 88.5

    """
  expect_answer("room --spring 52 --board 19x100mm", input, stdout: """
    Crown for a room: 52.0° spring angle, 19x100mm molding
    Saw: miter 50.0° left, 50.0° right; bevel 45.0° left, 0.0° right
    Check the board: it's thicker than it's wide, and --board takes the width first.
    Check the plan: its corners turn through 1.5°, not 360°. A wall or a butt may be missing.

    Wall    End    Corner         Miter        Bevel       Lay the board  At the fence  Keep
    north   left   inside 88.5°   39.0° left   26.2° left  face up        bottom edge   left of blade
    north   right  inside 90.0°   38.2° right  25.8° left  face up        top edge      left of blade
    cheek   left   inside 90.0°   38.2° left   25.8° left  face up        bottom edge   left of blade
    cheek   right  outside 90.0°  38.2° left   25.8° left  face up        bottom edge   right of blade
    breast  left   outside 90.0°  38.2° right  25.8° left  face up        top edge      right of blade
    breast  right  outside 90.0°  38.2° left   25.8° left  face up        bottom edge   right of blade
    east    left   outside 90.0°  38.2° right  25.8° left  face up        top edge      right of blade
    east    right  inside 88.5°   39.0° right  26.2° left  face up        top edge      left of blade

    Wall    Length   Blank
    north   3600 mm  3600 mm
    cheek   800 mm   877 mm
    breast  800 mm   954 mm
    east    2400 mm  2477 mm
    Molding needed: 7908 mm, before kerfs and waste.

    For each 0.1° that a dial is off, the gap between two 19x100mm boards widens by:
      miter  0.201 mm
      bevel  0.389 mm
    The bevel matters most.

    """)
}

// The two plans are too alike for any figure to differ. The sharper corner is out of reach.
test "the plan's warning changes nothing else in the answer, nor the exit code" {
  (first, second, exit_code) = each((90, 90, 0), (45, 135, 1))
  walls = "a 900mm inside {first}\nb 900mm inside {second}\nc 900mm inside 90.02\nd 900mm inside"
  warning =
    "Check the plan: its corners turn through 339.9°, not 360°. A wall or a butt may be missing."
  closed = run("room --spring 38", "{walls} 110.03\n")
  expect closed.exit_code == exit_code and not closed.stdout.contains("Check")
  expect run("room --spring 38", "{walls} 110.030001\n") == with_line(closed, 2, warning)
}

test "a wall's fraction that has lost its hyphen is refused" {
  expect_refused_plan(
    "near 30-15/16in inside 90\nlong 1435/8in butt\n",
    "line 2: a fraction may have lost its hyphen, so write it as in 143-5/8in",
  )
}

test "a board's fraction that has lost its hyphen is refused" {
  command = each(every_command)
  message = "--board: a fraction may have lost its hyphen, so write it as in 5-1/4x9/16in"
  for board in ["--board 51/4x9/16in", "--board=51/4x9/16in", "--board 5.25x11/8in"] {
    expect_refusal("{command} {board}", message)
    expect_refusal("{board} {command}", message)
  }
}

test "no other refusal is blamed on a hyphen" {
  crown = "crown --sides 4 --spring 38"
  for board in ["0x9/16in", "5-1/4x5/0in", "51/4x19mm", "51/4x9/16"] {
    expect_refusal(
      "{crown} --board {board}",
      "--board has to be a width and a thickness above 0, such as 140x19mm or 5.5x0.75in",
    )
  }

  for rest in ["--board", "--miter 51/4in", "51/4x9/16in"] {
    refusal = run("{crown} {rest}")
    expect refusal.exit_code == 2 and not refusal.stderr.contains("hyphen")
  }
}

test "a dial that leads by exactly 5% doesn't matter most" {
  expect_answer("crown --spring 0 --outside --sides 6 --board 1.75x1.25in", stdout: """
    Crown, outside corners: 6 sides, 0.0° spring angle
    Saw: miter 50.0° left, 50.0° right; bevel 45.0° left, 0.0° right

    End    Miter  Bevel       Lay the board  At the fence  Keep
    left   0.0°   30.0° left  face up        top edge      right of blade
    right  0.0°   30.0° left  face up        bottom edge   right of blade

    For each 0.1° that a dial is off, the gap between two 1.75x1.25in boards widens by:
      miter  0.0053 in
      bevel  0.0050 in
    Both dials matter about equally.

    """)
  expect_answer("hopper --sides 4 --slope 90 --board 40x21mm", stdout: """
    Hopper, outside face showing: 4 sides, 90.0° slope from level
    Saw: miter 50.0° left, 50.0° right; bevel 45.0° left, 0.0° right

    End    Miter  Bevel       Lay the board  At the fence  Keep
    left   0.0°   45.0° left  face up        top edge      right of blade
    right  0.0°   45.0° left  face up        bottom edge   right of blade

    For each 0.1° that a dial is off, the gap between two 40x21mm boards widens by:
      miter  0.099 mm
      bevel  0.104 mm
    Both dials matter about equally.

    """)
}
