// The `Check the board` and `Check the plan` lines.
import server/scenarios { CommandResult }
import ../main { expect_answer, run }

with scenarios

test "a board that's given thickness first is used as given, with a warning" {
  expect_answer("hopper --sides 3 --slope 80 --board 1x4in", exit_code: 1, stdout: """
    Hopper, outside face showing: 3 sides, 80.0° slope from level
    Saw: miter 50.0° left, 50.0° right; bevel 45.0° left, 0.0° right
    Check the board: it's thicker than it's wide, and --board takes the width first.

    No setting within the saw's limits makes this cut. The closest are:
    End    Miter        Bevel       Lay the board  At the fence  Keep
    left   16.7° right  45.0° left  face up        top edge      right of blade
    right  16.7° left   45.0° left  face up        bottom edge   right of blade

    Laid that way, the left end needs miter 16.7° right and bevel 58.5° left.
    Laid that way, the right end needs miter 16.7° left and bevel 58.5° left.

    For each 0.1° that a dial is off, the gap between two 1x4in boards widens by:
      miter  0.0055 in
      bevel  0.0267 in
    The bevel matters most.

    """)
}

test "a room that can't close is cut with a warning" {
  input = """
    north 3600mm inside 90
    east 2400mm inside 90
    south 3600mm inside 90

    """
  expect_answer("room --spring 38", input, stdout: """
    Crown for a room: 38.0° spring angle, 100x19mm molding
    Saw: miter 50.0° left, 50.0° right; bevel 45.0° left, 0.0° right
    Check the plan: its corners turn through 270.0°, not 360°. A wall or a butt may be missing.

    Wall   End    Corner        Miter        Bevel       Lay the board  At the fence  Keep
    north  left   inside 90.0°  31.6° left   33.9° left  face up        bottom edge   left of blade
    north  right  inside 90.0°  31.6° right  33.9° left  face up        top edge      left of blade
    east   left   inside 90.0°  31.6° left   33.9° left  face up        bottom edge   left of blade
    east   right  inside 90.0°  31.6° right  33.9° left  face up        top edge      left of blade
    south  left   inside 90.0°  31.6° left   33.9° left  face up        bottom edge   left of blade
    south  right  inside 90.0°  31.6° right  33.9° left  face up        top edge      left of blade

    Wall   Length   Blank
    north  3600 mm  3600 mm
    east   2400 mm  2400 mm
    south  3600 mm  3600 mm
    Molding needed: 9600 mm, before kerfs and waste.

    For each 0.1° that a dial is off, the gap between two 100x19mm boards widens by:
      miter  0.363 mm
      bevel  0.080 mm
    The miter matters most.

    """)
}

test "a room that turns a tenth too far is warned of" {
  input = """
    north 3600mm inside 90
    east 2400mm inside 90
    south 3600mm inside 90
    west 2400mm inside 69.95

    """
  expect_answer("room --spring 38 --miter 60 --bevel 48", input, stdout: """
    Crown for a room: 38.0° spring angle, 100x19mm molding
    Saw: miter 60.0° left, 60.0° right; bevel 48.0° left, 48.0° right
    Check the plan: its corners turn through 380.1°, not 360°. A wall or a butt may be missing.

    Wall   End    Corner        Miter        Bevel        Lay the board  At the fence  Keep
    north  left   inside 70.0°  41.4° left   40.2° right  face up        top edge      right of blade
    north  right  inside 90.0°  31.6° right  33.9° left   face up        top edge      left of blade
    east   left   inside 90.0°  31.6° left   33.9° right  face up        top edge      right of blade
    east   right  inside 90.0°  31.6° right  33.9° left   face up        top edge      left of blade
    south  left   inside 90.0°  31.6° left   33.9° right  face up        top edge      right of blade
    south  right  inside 90.0°  31.6° right  33.9° left   face up        top edge      left of blade
    west   left   inside 90.0°  31.6° left   33.9° right  face up        top edge      right of blade
    west   right  inside 70.0°  41.4° right  40.2° left   face up        top edge      left of blade

    Wall   Length   Blank
    north  3600 mm  3600 mm
    east   2400 mm  2400 mm
    south  3600 mm  3600 mm
    west   2400 mm  2400 mm
    Molding needed: 12000 mm, before kerfs and waste.

    For each 0.1° that a dial is off, the gap between two 100x19mm boards widens by:
      miter  0.393 mm
      bevel  0.087 mm
    The miter matters most.

    """)
}

test "a run around a column closes too" {
  input = """
    front 20-1/32in outside 95
    right 18.02in outside 95
    back 19.97in outside 94.5
    left 18in outside 95.5

    """
  expect_answer("room --spring 45 --board 5-1/2x5/4in", input, stdout: """
    Crown for a room: 45.0° spring angle, 5.5x1.25in molding
    Saw: miter 50.0° left, 50.0° right; bevel 45.0° left, 0.0° right

    Wall   End    Corner         Miter        Bevel       Lay the board  At the fence  Keep
    front  left   outside 95.5°  32.7° right  28.4° left  face up        top edge      right of blade
    front  right  outside 95.0°  32.9° left   28.5° left  face up        bottom edge   right of blade
    right  left   outside 95.0°  32.9° right  28.5° left  face up        top edge      right of blade
    right  right  outside 95.0°  32.9° left   28.5° left  face up        bottom edge   right of blade
    back   left   outside 95.0°  32.9° right  28.5° left  face up        top edge      right of blade
    back   right  outside 94.5°  33.2° left   28.7° left  face up        bottom edge   right of blade
    left   left   outside 94.5°  33.2° right  28.7° left  face up        top edge      right of blade
    left   right  outside 95.5°  32.7° left   28.4° left  face up        bottom edge   right of blade

    Wall   Length      Blank
    front  20-1/16 in  28-13/16 in
    right  18 in       26-13/16 in
    back   20 in       28-13/16 in
    left   18 in       26-3/4 in
    Molding needed: 111-3/16 in, before kerfs and waste.

    For each 0.1° that a dial is off, the gap between two 5.5x1.25in boards widens by:
      miter  0.0215 in
      bevel  0.0050 in
    The miter matters most.

    """)
}

test "the board's warning comes before the plan's" {
  input = """
    north 3600mm inside 90
    cheek 800mm outside 90
    breast 800mm outside 90
    east 2400mm inside 88.5

    """
  expect_answer("room --spring 52 --board 19x100mm", input, stdout: """
    Crown for a room: 52.0° spring angle, 19x100mm molding
    Saw: miter 50.0° left, 50.0° right; bevel 45.0° left, 0.0° right
    Check the board: it's thicker than it's wide, and --board takes the width first.
    Check the plan: its corners turn through 1.5°, not 360°. A wall or a butt may be missing.

    Wall    End    Corner         Miter        Bevel       Lay the board  At the fence  Keep
    north   left   inside 88.5°   39.0° left   26.2° left  face up        bottom edge   left of blade
    north   right  inside 90.0°   38.2° right  25.8° left  face up        top edge      left of blade
    cheek   left   inside 90.0°   38.2° left   25.8° left  face up        bottom edge   left of blade
    cheek   right  outside 90.0°  38.2° left   25.8° left  face up        bottom edge   right of blade
    breast  left   outside 90.0°  38.2° right  25.8° left  face up        top edge      right of blade
    breast  right  outside 90.0°  38.2° left   25.8° left  face up        bottom edge   right of blade
    east    left   outside 90.0°  38.2° right  25.8° left  face up        top edge      right of blade
    east    right  inside 88.5°   39.0° right  26.2° left  face up        top edge      left of blade

    Wall    Length   Blank
    north   3600 mm  3600 mm
    cheek   800 mm   877 mm
    breast  800 mm   954 mm
    east    2400 mm  2477 mm
    Molding needed: 7908 mm, before kerfs and waste.

    For each 0.1° that a dial is off, the gap between two 19x100mm boards widens by:
      miter  0.201 mm
      bevel  0.389 mm
    The bevel matters most.

    """)
}

// Returns the same result with one more line, which has `at` lines above it.
fn with_line(answer: CommandResult, at: Size, line: Str) -> CommandResult {
  var lines = answer.stdout.lines()
  lines.insert(at, line)
  CommandResult { ..answer, stdout: lines.join("\n") + "\n" }
}

const board_warning =
  "Check the board: it's thicker than it's wide, and --board takes the width first."

// The two boards are too alike for any figure to differ.
test "the board's warning changes nothing else in the answer, nor the exit code" {
  (command, input) = each(
    ("hopper --sides 6 --slope 70", ""),
    ("crown --sides 4 --spring 38 --support left", ""),
    ("crown --sides 3 --spring 52", ""),
    ("room --spring 38", "a 900mm outside 90\nb 900mm butt\n"),
    ("room --spring 38", "a 900mm inside 45\nb 900mm butt\n"),
  )
  square = run("{command} --board 40x40mm", input)
  expect not square.stdout.contains("Check")

  thick = run("{command} --board 40x40.000000001mm", input)
  expect CommandResult { ..thick, stdout: thick.stdout.replace("x40.000000001mm", "x40mm") }
    == with_line(square, 2, board_warning)
}

// The two plans are too alike for any figure to differ. The sharper corner is out of reach.
test "the plan's warning changes nothing else in the answer, nor the exit code" {
  (first, second, exit_code) = each((90, 90, 0), (45, 135, 1))
  walls = "a 900mm inside {first}\nb 900mm inside {second}\nc 900mm inside 90.02\nd 900mm inside"
  warning =
    "Check the plan: its corners turn through 339.9°, not 360°. A wall or a butt may be missing."
  closed = run("room --spring 38", "{walls} 110.03\n")
  expect closed.exit_code == exit_code and not closed.stdout.contains("Check")
  expect run("room --spring 38", "{walls} 110.030001\n") == with_line(closed, 2, warning)
}
