// What `room` prints.
import server/scenarios
import ../main { expect_answer }

with scenarios

test "a lounge with a chimney breast" {
  input = """
    # lounge, with a chimney breast
    north 3600mm inside 88.5
    east 1210mm inside 90
    cheek1 350mm outside 90
    breast 1400.5mm outside 91.2
    cheek2 350mm inside 90

    alcove 1190mm inside 90
    south 3585mm inside 91.5
    west 3805mm inside 90

    """
  expect_answer("room --spring 38", input, stdout: """
    Crown for a room: 38.0° spring angle, 100x19mm molding
    Saw: miter 50.0° left, 50.0° right; bevel 45.0° left, 0.0° right

    Wall    End    Corner         Miter        Bevel       Lay the board  At the fence  Keep
    north   left   inside 90.0°   31.6° left   33.9° left  face up        bottom edge   left of blade
    north   right  inside 88.5°   32.3° right  34.4° left  face up        top edge      left of blade
    east    left   inside 88.5°   32.3° left   34.4° left  face up        bottom edge   left of blade
    east    right  inside 90.0°   31.6° right  33.9° left  face up        top edge      left of blade
    cheek1  left   inside 90.0°   31.6° left   33.9° left  face up        bottom edge   left of blade
    cheek1  right  outside 90.0°  31.6° left   33.9° left  face up        bottom edge   right of blade
    breast  left   outside 90.0°  31.6° right  33.9° left  face up        top edge      right of blade
    breast  right  outside 91.2°  31.1° left   33.5° left  face up        bottom edge   right of blade
    cheek2  left   outside 91.2°  31.1° right  33.5° left  face up        top edge      right of blade
    cheek2  right  inside 90.0°   31.6° right  33.9° left  face up        top edge      left of blade
    alcove  left   inside 90.0°   31.6° left   33.9° left  face up        bottom edge   left of blade
    alcove  right  inside 90.0°   31.6° right  33.9° left  face up        top edge      left of blade
    south   left   inside 90.0°   31.6° left   33.9° left  face up        bottom edge   left of blade
    south   right  inside 91.5°   31.0° right  33.4° left  face up        top edge      left of blade
    west    left   inside 91.5°   31.0° left   33.4° left  face up        bottom edge   left of blade
    west    right  inside 90.0°   31.6° right  33.9° left  face up        top edge      left of blade

    Wall    Length   Blank
    north   3600 mm  3600 mm
    east    1210 mm  1210 mm
    cheek1  350 mm   427 mm
    breast  1401 mm  1553 mm
    cheek2  350 mm   425 mm
    alcove  1190 mm  1190 mm
    south   3585 mm  3585 mm
    west    3805 mm  3805 mm
    Molding needed: 15795 mm, before kerfs and waste.

    For each 0.1° that a dial is off, the gap between two 100x19mm boards widens by:
      miter  0.365 mm
      bevel  0.080 mm
    The miter matters most.

    """)
}

test "a run in fractions of an inch" {
  input = """
    side 12-3/4in outside 135
    diagonal 17in outside 135
    front 59.97in butt

    """
  expect_answer("room --spring 45 --board 5-1/4x9/16in --bevel 45", input, stdout: """
    Crown for a room: 45.0° spring angle, 5.25x0.5625in molding
    Saw: miter 50.0° left, 50.0° right; bevel 45.0° left, 45.0° right

    Wall      End    Corner          Miter        Bevel        Lay the board  At the fence  Keep
    side      left   butt            0.0°         0.0°         face up        top edge      right of blade
    side      right  outside 135.0°  16.3° left   15.7° right  face up        top edge      left of blade
    diagonal  left   outside 135.0°  16.3° right  15.7° left   face up        top edge      right of blade
    diagonal  right  outside 135.0°  16.3° left   15.7° right  face up        top edge      left of blade
    front     left   outside 135.0°  16.3° right  15.7° left   face up        top edge      right of blade
    front     right  butt            0.0°         0.0°         face up        top edge      left of blade

    Wall      Length     Blank
    side      12-3/4 in  14-1/2 in
    diagonal  17 in      20-7/16 in
    front     60 in      61-3/4 in
    Molding needed: 96-11/16 in, before kerfs and waste.

    For each 0.1° that a dial is off, the gap between two 5.25x0.5625in boards widens by:
      miter  0.0185 in
      bevel  0.0020 in
    The miter matters most.

    """)
}

test "upright molding needs its thickness at an outside corner" {
  input = """
    near 300mm outside 90
    front 800mm outside 90
    far 300mm butt

    """
  expect_answer("room --spring 0 --board 90x19mm", input, stdout: """
    Crown for a room: 0.0° spring angle, 90x19mm molding
    Saw: miter 50.0° left, 50.0° right; bevel 45.0° left, 0.0° right

    Wall   End    Corner         Miter  Bevel       Lay the board  At the fence  Keep
    near   left   butt           0.0°   0.0°        face up        top edge      right of blade
    near   right  outside 90.0°  0.0°   45.0° left  face up        bottom edge   right of blade
    front  left   outside 90.0°  0.0°   45.0° left  face up        top edge      right of blade
    front  right  outside 90.0°  0.0°   45.0° left  face up        bottom edge   right of blade
    far    left   outside 90.0°  0.0°   45.0° left  face up        top edge      right of blade
    far    right  butt           0.0°   0.0°        face up        top edge      left of blade

    Wall   Length  Blank
    near   300 mm  319 mm
    front  800 mm  838 mm
    far    300 mm  319 mm
    Molding needed: 1476 mm, before kerfs and waste.

    For each 0.1° that a dial is off, the gap between two 90x19mm boards widens by:
      miter  0.222 mm
      bevel  0.094 mm
    The miter matters most.

    """)
}

test "a room with no corner has no gap lines" {
  input = "niche 15/16in butt\n"
  expect_answer("room --spring 38", input, stdout: """
    Crown for a room: 38.0° spring angle, 100x19mm molding
    Saw: miter 50.0° left, 50.0° right; bevel 45.0° left, 0.0° right

    Wall   End    Corner  Miter  Bevel  Lay the board  At the fence  Keep
    niche  left   butt    0.0°   0.0°   face up        top edge      right of blade
    niche  right  butt    0.0°   0.0°   face up        top edge      left of blade

    Wall   Length    Blank
    niche  15/16 in  15/16 in
    Molding needed: 15/16 in, before kerfs and waste.

    """)
}

test "each end in a room that's out of reach says what it needs" {
  input = """
    stair 2400mm inside 45
    eave 3100mm inside 135
    landing 900mm butt

    """
  expect_answer("room --spring 38 --board 3.5x0.5in", input, exit_code: 1, stdout: """
    Crown for a room: 38.0° spring angle, 3.5x0.5in molding
    Saw: miter 50.0° left, 50.0° right; bevel 45.0° left, 0.0° right

    Out of reach, so the closest is shown: stair, right end, needs miter 56.1° right and bevel 46.7° left.
    Out of reach, so the closest is shown: eave, left end, needs miter 56.1° left and bevel 46.7° left.
    Wall     End    Corner         Miter        Bevel       Lay the board  At the fence  Keep
    stair    left   butt           0.0°         0.0°        face up        top edge      right of blade
    stair    right  inside 45.0°   50.0° right  45.0° left  face up        top edge      left of blade
    eave     left   inside 45.0°   50.0° left   45.0° left  face up        bottom edge   left of blade
    eave     right  inside 135.0°  14.3° right  17.6° left  face up        top edge      left of blade
    landing  left   inside 135.0°  14.3° left   17.6° left  face up        bottom edge   left of blade
    landing  right  butt           0.0°         0.0°        face up        top edge      left of blade

    Wall     Length   Blank
    stair    2400 mm  2400 mm
    eave     3100 mm  3100 mm
    landing  900 mm   900 mm
    Molding needed: 6400 mm, before kerfs and waste.

    For each 0.1° that a dial is off, the gap between two 3.5x0.5in boards widens by:
      miter  0.0169 in
      bevel  0.0025 in
    The miter matters most.

    """)
}

test "a plan from another editor, with a straight corner and names that differ only in case" {
  input = "\u{feff}# hall\r\n\tlong\t2400.49mm\tinside 180\r\n  # a splice\r\n\r\n"
    + "short 1200.5mm outside 90\r\nShort 300mm butt"
  expect_answer("room --spring 0 --board 40x40mm", input, stdout: """
    Crown for a room: 0.0° spring angle, 40x40mm molding
    Saw: miter 50.0° left, 50.0° right; bevel 45.0° left, 0.0° right

    Wall   End    Corner         Miter  Bevel       Lay the board  At the fence  Keep
    long   left   butt           0.0°   0.0°        face up        top edge      right of blade
    long   right  inside 180.0°  0.0°   0.0°        face up        top edge      left of blade
    short  left   inside 180.0°  0.0°   0.0°        face up        top edge      right of blade
    short  right  outside 90.0°  0.0°   45.0° left  face up        bottom edge   right of blade
    Short  left   outside 90.0°  0.0°   45.0° left  face up        top edge      right of blade
    Short  right  butt           0.0°   0.0°        face up        top edge      left of blade

    Wall   Length   Blank
    long   2400 mm  2401 mm
    short  1201 mm  1241 mm
    Short  300 mm   340 mm
    Molding needed: 3982 mm, before kerfs and waste.

    For each 0.1° that a dial is off, the gap between two 40x40mm boards widens by:
      miter  0.140 mm
      bevel  0.197 mm
    The bevel matters most.

    """)
}
