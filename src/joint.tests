fn right_end(sides: Sides, shape: Shape) -> Setting { Joint { sides, shape }.setting(:right) }

// The settings that are marked on miter saws for crown molding.
expect right_end(4, :inside_crown(38.0)) == Setting { miter: 31.6, bevel: -33.9 }
expect right_end(4, :inside_crown(45.0)) == Setting { miter: 35.3, bevel: -30.0 }
expect right_end(4, :outside_crown(38.0)) == Setting { miter: -31.6, bevel: 33.9 }

// A flat frame is all miter, and an upright box is all bevel.
expect right_end(4, :hopper(0.0)) == Setting { miter: -45.0, bevel: 0.0 }
expect right_end(3, :hopper(90.0)) == Setting { miter: 0.0, bevel: 60.0 }
expect right_end(16, :hopper(90.0)) == Setting { miter: 0.0, bevel: 11.3 }
expect right_end(16, :hopper(180.0)) == Setting { miter: 11.3, bevel: 0.0 }
expect right_end(Int.max_value(), :hopper(60.0)) == Setting { miter: 0.0, bevel: 0.0 }

expect Joint { sides: 6, shape: :hopper(70.0) }.setting(:left)
  == Setting { miter: 11.2, bevel: -28.0 }

test "each dial is the nearest tenth to the textbook's formula" {
  for sides in 3..=40 {
    for half_degrees in 0..=360 {
      slope = F64(half_degrees) / 2.0
      half_turn = (180.0 / F64(sides)).to_radians()
      miter = -(slope.to_radians().cos() * half_turn.tan()).atan().to_degrees()
      bevel = (slope.to_radians().sin() * half_turn.sin()).asin().to_degrees()

      setting = right_end(sides, :hopper(slope))
      expect (F64(setting.miter) - miter).abs() < 0.050001
      expect (F64(setting.bevel) - bevel).abs() < 0.050001
    }
  }
}

test "no dial ever needs more than 60 degrees" (joint: Joint, end: End) {
  setting = joint.setting(end)
  expect setting.miter.abs() <= 60 and setting.bevel.abs() <= 60
}
