// What `--support` changes, and what it leaves alone.
import server/scenarios
import ../main { every_command, expect_answer, run }

with scenarios

test "the saw's line says which side has the support" {
  command = each(every_command)
  side = each("left", "right")
  expect run("{command} --support {side}", "niche 900mm butt\n").stdout.lines()[1]
    == "Saw: miter 50.0° left, 50.0° right; bevel 45.0° left, 0.0° right; support on the {side}"
}

test "crown with the support on the left" {
  expect_answer("crown --sides 4 --spring 38 --bevel 45 --support left", stdout: """
    Crown, inside corners: 4 sides, 38.0° spring angle
    Saw: miter 50.0° left, 50.0° right; bevel 45.0° left, 45.0° right; support on the left

    End    Miter        Bevel       Lay the board  At the fence  Keep
    left   31.6° left   33.9° left  face up        bottom edge   left of blade
    right  31.6° right  33.9° left  face up        top edge      left of blade

    For each 0.1° that a dial is off, the gap between two 100x19mm boards widens by:
      miter  0.363 mm
      bevel  0.080 mm
    The miter matters most.

    """)
}

test "outside crown with the support on the right" {
  expect_answer("crown --sides 4 --spring 45 --outside --bevel 48 --support right", stdout: """
    Crown, outside corners: 4 sides, 45.0° spring angle
    Saw: miter 50.0° left, 50.0° right; bevel 48.0° left, 48.0° right; support on the right

    End    Miter        Bevel       Lay the board  At the fence  Keep
    left   35.3° right  30.0° left  face up        top edge      right of blade
    right  35.3° left   30.0° left  face up        bottom edge   right of blade

    For each 0.1° that a dial is off, the gap between two 100x19mm boards widens by:
      miter  0.394 mm
      bevel  0.077 mm
    The miter matters most.

    """)
}

test "a hopper with the support on the right" {
  expect_answer(
    "hopper --sides 6 --slope 70 --miter 50,60 --bevel 45 --board 5.5x0.75in --support right",
    stdout: """
      Hopper, outside face showing: 6 sides, 70.0° slope from level
      Saw: miter 50.0° left, 60.0° right; bevel 45.0° left, 45.0° right; support on the right

      End    Miter        Bevel       Lay the board  At the fence  Keep
      left   11.2° right  28.0° left  face up        top edge      right of blade
      right  11.2° left   28.0° left  face up        bottom edge   right of blade

      For each 0.1° that a dial is off, the gap between two 5.5x0.75in boards widens by:
        miter  0.0175 in
        bevel  0.0030 in
      The miter matters most.

      """,
  )
}

test "a room's corners and butts all go on the support" {
  input = """
    north 3600mm inside 88.5
    breast 1400mm outside 90
    alcove 900mm butt

    """
  expect_answer("room --spring 38 --bevel 45 --support left", input, stdout: """
    Crown for a room: 38.0° spring angle, 100x19mm molding
    Saw: miter 50.0° left, 50.0° right; bevel 45.0° left, 45.0° right; support on the left

    Wall    End    Corner         Miter        Bevel        Lay the board  At the fence  Keep
    north   left   butt           0.0°         0.0°         face up        bottom edge   left of blade
    north   right  inside 88.5°   32.3° right  34.4° left   face up        top edge      left of blade
    breast  left   inside 88.5°   32.3° left   34.4° left   face up        bottom edge   left of blade
    breast  right  outside 90.0°  31.6° left   33.9° right  face up        top edge      left of blade
    alcove  left   outside 90.0°  31.6° right  33.9° right  face up        bottom edge   left of blade
    alcove  right  butt           0.0°         0.0°         face up        top edge      left of blade

    Wall    Length   Blank
    north   3600 mm  3600 mm
    breast  1400 mm  1477 mm
    alcove  900 mm   977 mm
    Molding needed: 6054 mm, before kerfs and waste.

    For each 0.1° that a dial is off, the gap between two 100x19mm boards widens by:
      miter  0.365 mm
      bevel  0.080 mm
    The miter matters most.

    """)
}

test "an end that has to be face down goes on the support too" {
  expect_answer("hopper --sides 3 --slope 15 --miter 47,60 --bevel 45 --support left", stdout: """
    Hopper, outside face showing: 3 sides, 15.0° slope from level
    Saw: miter 47.0° left, 60.0° right; bevel 45.0° left, 45.0° right; support on the left

    End    Miter        Bevel        Lay the board  At the fence  Keep
    left   59.1° right  13.0° right  face up        bottom edge   left of blade
    right  59.1° right  13.0° left   face down      bottom edge   left of blade

    For each 0.1° that a dial is off, the gap between two 100x19mm boards widens by:
      miter  0.688 mm
      bevel  0.068 mm
    The miter matters most.

    """)
}

test "an end that's out of reach goes on the support, and needs that way's angles" {
  expect_answer("hopper --sides 3 --slope 80 --bevel 45 --support left", exit_code: 1, stdout: """
    Hopper, outside face showing: 3 sides, 80.0° slope from level
    Saw: miter 50.0° left, 50.0° right; bevel 45.0° left, 45.0° right; support on the left

    No setting within the saw's limits makes this cut. The closest are:
    End    Miter        Bevel        Lay the board  At the fence  Keep
    left   16.7° right  45.0° right  face up        bottom edge   left of blade
    right  16.7° left   45.0° right  face up        top edge      left of blade

    Laid that way, the left end needs miter 16.7° right and bevel 58.5° right.
    Laid that way, the right end needs miter 16.7° left and bevel 58.5° right.

    For each 0.1° that a dial is off, the gap between two 100x19mm boards widens by:
      miter  0.207 mm
      bevel  0.127 mm
    The miter matters most.

    """)
}

test "with no choice of how to lay the board, the support changes no row" {
  expect_answer("crown --sides 4 --spring 38 --support left", stdout: """
    Crown, inside corners: 4 sides, 38.0° spring angle
    Saw: miter 50.0° left, 50.0° right; bevel 45.0° left, 0.0° right; support on the left

    End    Miter        Bevel       Lay the board  At the fence  Keep
    left   31.6° left   33.9° left  face up        bottom edge   left of blade
    right  31.6° right  33.9° left  face up        top edge      left of blade

    For each 0.1° that a dial is off, the gap between two 100x19mm boards widens by:
      miter  0.363 mm
      bevel  0.080 mm
    The miter matters most.

    """)
}

test "the support doesn't change the exit code" {
  (command, input, exit_code) = each(
    ("crown --sides 4 --spring 38 --outside", "", 0),
    ("hopper --sides 3 --slope 90", "", 1),
    ("room --spring 38", "a 900mm outside 90\nb 900mm butt\n", 0),
    ("room --spring 38", "a 900mm inside 45\nb 900mm butt\n", 1),
    ("room --spring 38", "a 50mm inside 90\nb 900mm butt\n", 2),
  )
  for support in ["", " --support left", " --support right"] {
    expect run("{command}{support}", input).exit_code == exit_code
  }
}
