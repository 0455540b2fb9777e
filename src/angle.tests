expect rounded(31.62) == 31.6
expect rounded(-33.86) == -33.9
expect rounded(11.249) == 11.2

test "a tie goes away from zero, even after a rounding error" {
  tie = each(11.25, 11.249999999999998, 11.250000000000002)
  expect rounded(tie) == 11.3
  expect rounded(-tie) == -11.3
}

test "nothing reads as negative zero" {
  expect dial_text(rounded(each(-0.0, -1e-300, -1e-16, -0.049, 0.0, 0.049))) == "0.0°"
}

expect dial_text(-0.1) == "0.1° left"
expect dial_text(45) == "45.0° right"

test "an angle is rounded to the nearest tenth" {
  for tenths in -1800..=1800 {
    for offset in [-0.0499999, 0.0, 0.0499999] {
      expect rounded(F64(tenths) / 10.0 + offset) == Degrees.units(tenths)
    }
  }
}

test "every tie goes away from zero" {
  for tenths in 0..1800 {
    tie = F64(tenths) * 0.1 + 0.05
    expect rounded(tie) == Degrees.units(tenths + 1)
    expect rounded(-tie) == -Degrees.units(tenths + 1)
  }
}

test "a total loses its sign, and is rounded like any angle" {
  offset = each(0.0, 0.0499999994, 0.0499999995, 0.05)
  for tenths in 0..=3800 {
    typed = (F64(tenths) / 10.0 + offset).to_fixed(10)
    exact = Femtodegrees.read(typed) else panic("it fits")
    expected = rounded(typed.to_float() else panic("it's a number"))
    expect rounded_total([exact]) == expected
    expect rounded_total([90, -exact, -90]) == expected
  }
}

// This is far more than a Femtodegrees holds, and it rounds up to the next whole degree.
expect rounded_total(List.filled(1000, Femtodegrees(170)) + [0.9499999995]) == 170_001
