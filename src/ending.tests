import ./joint { End, Joint, Setting }

expect Ending.inside(88.5).exact_cut(38.0).setting(:right) == Setting { miter: 32.3, bevel: -34.4 }
expect Ending.outside(135.0).exact_cut(45.0).setting(:left) == Setting { miter: 16.3, bevel: -15.7 }

test "a butt and a straight corner are square cuts" (spring: Spring, end: End) {
  ending = each(Ending.butt, :inside(180.0), :outside(180.0))
  expect ending.exact_cut(spring).setting(end) == Setting { miter: 0, bevel: 0 }
}

test "each dial is the nearest tenth to the textbook's formula, down to the sharpest corner" {
  for degrees in 10..=180 {
    for whole_spring in 0..=90 {
      spring = F64(whole_spring)
      half_corner = (F64(degrees) / 2.0).to_radians()
      miter = (spring.to_radians().sin() / half_corner.tan()).atan().to_degrees()
      bevel = (spring.to_radians().cos() * half_corner.cos()).asin().to_degrees()

      for (ending, sign) in [(Ending.inside(F64(degrees)), 1.0), (:outside(F64(degrees)), -1.0)] {
        setting = ending.exact_cut(spring).setting(:right)
        expect (F64(setting.miter) - sign * miter).abs() < 0.050001
        expect (F64(setting.bevel) + sign * bevel).abs() < 0.050001
      }
    }
  }
}

// These include ties, such as the 11.25 that 16 sides need at a spring angle of 0.
test "a regular room's corner is cut as crown cuts it" {
  for sides in 3..=80 {
    degrees = 180.0 - 360.0 / F64(sides)
    for whole_spring in 0..=90 {
      spring = F64(whole_spring)
      for end in End.all {
        expect Ending.inside(degrees).exact_cut(spring).setting(end)
          == Joint { sides, shape: :inside_crown(spring) }.setting(end)
        expect Ending.outside(degrees).exact_cut(spring).setting(end)
          == Joint { sides, shape: :outside_crown(spring) }.setting(end)
      }
    }
  }
}

// Each of these turns is 89.98333…, so rounding them one at a time would lose the tie.
expect total_turn(List.filled(3, Ending.inside(90.0166666666667))) == 270.0

test "a tie is still one after 100,000 corners" {
  jogs = List.filled(50_000, Ending.inside(10.1)) + List.filled(50_000, Ending.outside(10.1))
  expect total_turn(jogs + [:inside(10.0), :inside(10.05)]) == 340.0
  expect total_turn(jogs + [:inside(10.0), :inside(10.050000001)]) == 339.9
}
