import server/scenarios
import ./board { Board }
import ./cut_list
import ./joint { Joint, Shape }
import ./joint_report
import ./main { expect_answer }
import ./room
import ./room_report
import ./samples { plan_with, single_bevel }
import ./tape { Extent, Unit }

expect of(Sensitivity { miter: 0.3, bevel: 0.1 }) == :miter
expect of(Sensitivity { miter: 0.1, bevel: 0.3 }) == :bevel
expect of(Sensitivity { miter: 0.102, bevel: 0.1 }) == :about_equal

test "a dial matters most only if its gap is over 5% wider" {
  narrow = each(0.002, 0.3, 100.0)
  for ratio in [1.0, 1.0499, 1.05] {
    wider = narrow * ratio
    expect of(Sensitivity { miter: wider, bevel: narrow }) == :about_equal
    expect of(Sensitivity { miter: narrow, bevel: wider }) == :about_equal
  }

  expect of(Sensitivity { miter: narrow * 1.0501, bevel: narrow }) == :miter
  expect of(Sensitivity { miter: narrow, bevel: narrow * 1.0501 }) == :bevel
}

test "a dial that leads by exactly 5% doesn't matter most" with scenarios {
  expect_answer("crown --spring 0 --outside --sides 6 --board 1.75x1.25in", stdout: """
    Crown, outside corners: 6 sides, 0.0° spring angle
    Saw: miter 50.0° left, 50.0° right; bevel 45.0° left, 0.0° right

    End    Miter  Bevel       Lay the board  At the fence  Keep
    left   0.0°   30.0° left  face up        top edge      right of blade
    right  0.0°   30.0° left  face up        bottom edge   right of blade

    For each 0.1° that a dial is off, the gap between two 1.75x1.25in boards widens by:
      miter  0.0053 in
      bevel  0.0050 in
    Both dials matter about equally.

    """)
  expect_answer("hopper --sides 4 --slope 90 --board 40x21mm", stdout: """
    Hopper, outside face showing: 4 sides, 90.0° slope from level
    Saw: miter 50.0° left, 50.0° right; bevel 45.0° left, 0.0° right

    End    Miter  Bevel       Lay the board  At the fence  Keep
    left   0.0°   45.0° left  face up        top edge      right of blade
    right  0.0°   45.0° left  face up        bottom edge   right of blade

    For each 0.1° that a dial is off, the gap between two 40x21mm boards widens by:
      miter  0.099 mm
      bevel  0.104 mm
    Both dials matter about equally.

    """)
}

type Scale = Int where 1 <= it <= 1000

// At an upright corner, the miter's gap is to the bevel's as the width times the square of the
// bevel's cosine is to the thickness. That square is a whole number of quarters for 3, 4 and 6
// sides, so these boards give one dial a lead that's known exactly.
test "in every command, a dial matters most only if its ratio is over 1.05 to nine places" (
  scale: Scale,
  unit: Unit,
) {
  for (sides, quarters) in [(3, 1), (4, 2), (6, 3)] {
    for ratio in [10_499_999_990, 10_500_000_000, 10_500_000_004, 10_500_000_006, 10_500_000_010] {
      for (dial, miter, bevel) in [
        ("miter", ratio, 10_000_000_000),
        ("bevel", 10_000_000_000, ratio),
      ] {
        stock = Board {
          width: Extent.units(4 * scale * miter),
          thickness: Extent.units(quarters * scale * bevel),
          unit,
        }

        last_line = if ratio > 10_500_000_005 {
          "The {dial} matters most.\n"
        } else {
          "Both dials matter about equally.\n"
        }

        for shape in [Shape.hopper(90.0), :inside_crown(0.0), :outside_crown(0.0)] {
          expect joint_report.new(Joint { sides, shape }, single_bevel, stock)
            .text()
            .ends_with(last_line)
        }

        plan = plan_with([:outside(180.0 - 360.0 / F64(sides)), :butt])
        list = cut_list.new(room.read(plan), 0.0, single_bevel, stock)
        expect room_report.text(list).ends_with(last_line)
      }
    }
  }
}
