import server/scenarios
import ./main { expect_answer }

expect of(Sensitivity { miter: 0.3, bevel: 0.1 }) == :miter
expect of(Sensitivity { miter: 0.1, bevel: 0.3 }) == :bevel
expect of(Sensitivity { miter: 0.102, bevel: 0.1 }) == :about_equal

test "a dial matters most only if its gap is over 5% wider" {
  narrow = each(0.002, 0.3, 100.0)
  for ratio in [1.0, 1.0499, 1.05] {
    wider = narrow * ratio
    expect of(Sensitivity { miter: wider, bevel: narrow }) == :about_equal
    expect of(Sensitivity { miter: narrow, bevel: wider }) == :about_equal
  }

  expect of(Sensitivity { miter: narrow * 1.0501, bevel: narrow }) == :miter
  expect of(Sensitivity { miter: narrow, bevel: narrow * 1.0501 }) == :bevel
}

test "a dial that leads by exactly 5% doesn't matter most" with scenarios {
  expect_answer("crown --spring 0 --outside --sides 6 --board 1.75x1.25in", stdout: """
    Crown, outside corners: 6 sides, 0.0° spring angle
    Saw: miter 50.0° left, 50.0° right; bevel 45.0° left, 0.0° right

    End    Miter  Bevel       Lay the board  At the fence  Keep
    left   0.0°   30.0° left  face up        top edge      right of blade
    right  0.0°   30.0° left  face up        bottom edge   right of blade

    For each 0.1° that a dial is off, the gap between two 1.75x1.25in boards widens by:
      miter  0.0053 in
      bevel  0.0050 in
    Both dials matter about equally.

    """)
  expect_answer("hopper --sides 4 --slope 90 --board 40x21mm", stdout: """
    Hopper, outside face showing: 4 sides, 90.0° slope from level
    Saw: miter 50.0° left, 50.0° right; bevel 45.0° left, 0.0° right

    End    Miter  Bevel       Lay the board  At the fence  Keep
    left   0.0°   45.0° left  face up        top edge      right of blade
    right  0.0°   45.0° left  face up        bottom edge   right of blade

    For each 0.1° that a dial is off, the gap between two 40x21mm boards widens by:
      miter  0.099 mm
      bevel  0.104 mm
    Both dials matter about equally.

    """)
}
