// What `hopper` and `crown` print.
import server/scenarios
import ../board { Board }
import ../joint { Joint }
import ../joint_report
import ../main { expect_answer, run }
import ../saw { Saw }

with scenarios

test "crown molding in a square room" {
  expect_answer("crown --sides 4 --spring 38", stdout: """
    Crown, inside corners: 4 sides, 38.0° spring angle
    Saw: miter 50.0° left, 50.0° right; bevel 45.0° left, 0.0° right

    End    Miter        Bevel       Lay the board  At the fence  Keep
    left   31.6° left   33.9° left  face up        bottom edge   left of blade
    right  31.6° right  33.9° left  face up        top edge      left of blade

    For each 0.1° that a dial is off, the gap between two 100x19mm boards widens by:
      miter  0.363 mm
      bevel  0.080 mm
    The miter matters most.

    """)
}

test "crown molding around a cabinet" {
  expect_answer("crown --sides 4 --spring 38 --outside", stdout: """
    Crown, outside corners: 4 sides, 38.0° spring angle
    Saw: miter 50.0° left, 50.0° right; bevel 45.0° left, 0.0° right

    End    Miter        Bevel       Lay the board  At the fence  Keep
    left   31.6° right  33.9° left  face up        top edge      right of blade
    right  31.6° left   33.9° left  face up        bottom edge   right of blade

    For each 0.1° that a dial is off, the gap between two 100x19mm boards widens by:
      miter  0.363 mm
      bevel  0.080 mm
    The miter matters most.

    """)
}

test "a board is flipped when the saw only reaches that way" {
  expect_answer("hopper --sides 3 --slope 20 --miter 50,60 --board 5.5x0.75in", stdout: """
    Hopper, outside face showing: 3 sides, 20.0° slope from level
    Saw: miter 50.0° left, 60.0° right; bevel 45.0° left, 0.0° right

    End    Miter        Bevel       Lay the board  At the fence  Keep
    left   58.4° right  17.2° left  face up        top edge      right of blade
    right  58.4° right  17.2° left  face down      bottom edge   left of blade

    For each 0.1° that a dial is off, the gap between two 5.5x0.75in boards widens by:
      miter  0.0363 in
      bevel  0.0027 in
    The miter matters most.

    """)
}

test "a hopper may lean inward" {
  expect_answer("hopper --sides 8 --slope 112.25 --board 140x19mm", stdout: """
    Hopper, outside face showing: 8 sides, 112.3° slope from level
    Saw: miter 50.0° left, 50.0° right; bevel 45.0° left, 0.0° right

    End    Miter       Bevel       Lay the board  At the fence  Keep
    left   8.9° left   20.7° left  face up        top edge      right of blade
    right  8.9° right  20.7° left  face up        bottom edge   right of blade

    For each 0.1° that a dial is off, the gap between two 140x19mm boards widens by:
      miter  0.466 mm
      bevel  0.071 mm
    The miter matters most.

    """)
}

test "a cut that's out of reach says so, and gives the closest" {
  expect_answer("hopper --sides 3 --slope 90 --board 40x40mm", exit_code: 1, stdout: """
    Hopper, outside face showing: 3 sides, 90.0° slope from level
    Saw: miter 50.0° left, 50.0° right; bevel 45.0° left, 0.0° right

    No setting within the saw's limits makes this cut. The closest are:
    End    Miter  Bevel       Lay the board  At the fence  Keep
    left   0.0°   45.0° left  face up        top edge      right of blade
    right  0.0°   45.0° left  face up        bottom edge   right of blade

    Laid that way, the left end needs miter 0.0° and bevel 60.0° left.
    Laid that way, the right end needs miter 0.0° and bevel 60.0° left.

    For each 0.1° that a dial is off, the gap between two 40x40mm boards widens by:
      miter  0.070 mm
      bevel  0.279 mm
    The bevel matters most.

    """)
}

test "each end of a cut that's out of reach is told its own angles" {
  expect_answer("hopper --sides 3 --slope 60 --bevel 45", exit_code: 1, stdout: """
    Hopper, outside face showing: 3 sides, 60.0° slope from level
    Saw: miter 50.0° left, 50.0° right; bevel 45.0° left, 45.0° right

    No setting within the saw's limits makes this cut. The closest are:
    End    Miter        Bevel        Lay the board  At the fence  Keep
    left   40.9° right  45.0° left   face up        top edge      right of blade
    right  40.9° left   45.0° right  face up        top edge      left of blade

    Laid that way, the left end needs miter 40.9° right and bevel 48.6° left.
    Laid that way, the right end needs miter 40.9° left and bevel 48.6° right.

    For each 0.1° that a dial is off, the gap between two 100x19mm boards widens by:
      miter  0.349 mm
      bevel  0.100 mm
    The miter matters most.

    """)
}

test "a limit between two tenths doesn't count in full" {
  expect_answer("hopper --sides 16 --slope 90 --bevel 11.25", exit_code: 1, stdout: """
    Hopper, outside face showing: 16 sides, 90.0° slope from level
    Saw: miter 50.0° left, 50.0° right; bevel 11.2° left, 11.2° right

    No setting within the saw's limits makes this cut. The closest are:
    End    Miter  Bevel        Lay the board  At the fence  Keep
    left   0.0°   11.2° left   face up        top edge      right of blade
    right  0.0°   11.2° right  face up        top edge      left of blade

    Laid that way, the left end needs miter 0.0° and bevel 11.3° left.
    Laid that way, the right end needs miter 0.0° and bevel 11.3° right.

    For each 0.1° that a dial is off, the gap between two 100x19mm boards widens by:
      miter  0.342 mm
      bevel  0.068 mm
    The miter matters most.

    """)
}

test "the heading rounds the angle that was typed" {
  expect run("hopper --sides 8 --slope 112.25").stdout.lines()[0]
    == "Hopper, outside face showing: 8 sides, 112.3° slope from level"
  expect run("crown --sides 5 --spring 37.94").stdout.lines()[0]
    == "Crown, inside corners: 5 sides, 37.9° spring angle"
}

test "a negative zero that's typed isn't printed back" {
  expect not run("hopper --sides 4 --slope -0.0").stdout.contains("-")
}

test "the ends of each range are accepted" {
  shape = each("hopper --slope 0", "hopper --slope 180", "crown --spring 0", "crown --spring 90")
  expect run("{shape} --sides 3 --miter 90 --bevel 0,90").exit_code == 0
}

test "a board in fractions gets the same answer as in decimals" {
  command = each("hopper --sides 6 --slope 70", "crown --sides 4 --spring 38")
  answer = run("{command} --board 5-1/4x9/16in")
  expect answer.stdout.contains("two 5.25x0.5625in boards")
  expect answer == run("{command} --board 5.25x0.5625in")
}

fn joint_arguments(corner: Joint) -> Text {
  match corner.shape {
    :hopper(slope) => "hopper --sides {corner.sides} --slope {slope}"
    :inside_crown(spring) => "crown --sides {corner.sides} --spring {spring}"
    :outside_crown(spring) => "crown --sides {corner.sides} --spring {spring} --outside"
  }
}

// joint_report.tests judges the report itself.
test "a valid command prints its report" (corner: Joint, tool: Saw, stock: Board) {
  miter = "--miter {tool.miter.left},{tool.miter.right}"
  bevel = "--bevel {tool.bevel.left},{tool.bevel.right}"
  support = if tool.support is some(side) { " --support {side.name}" } else { "" }
  stdout = joint_report.new(corner, tool, stock).text()
  exit_code = if stdout.contains("No setting") { 1 } else { 0 }
  arguments = "{joint_arguments(corner)} {miter} {bevel}{support} --board {stock}"
  expect_answer(arguments, exit_code: exit_code, stdout: stdout)
}
