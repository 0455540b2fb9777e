// Angles as they're dialed and printed.

// A whole number of tenths of a degree. Unlike a float, it has only one zero.
pub type Degrees = Decimal(1)

type Nanodegrees = Decimal(9)

// This holds every digit of a corner's angle, as it was read.
pub type Femtodegrees = Decimal(15)

// Rounds to the nearest tenth, with ties going away from zero. It rounds to nine places first, so
// that a true tie such as 11.25 still counts as one when it was computed as 11.249999999999998.
pub fn rounded(degrees: F64) -> Degrees {
  to_tenth(Nanodegrees.from_float(degrees, :half_up) else panic("an angle is within a turn"))
}

// Adds up angles exactly, drops the sign, and rounds as `rounded` does. A sum of floats would drift
// off a tie in a long plan.
pub fn rounded_total(angles: [Femtodegrees]) -> Degrees {
  size = angles.sum(angle => i128(angle.units)).abs()

  // The total can be more than a Femtodegrees holds, so the whole degrees are set aside.
  one_degree = Femtodegrees(1).units
  whole = Degrees(Int(size / one_degree))
  rest = Femtodegrees.units(Int(size % one_degree))
  whole + to_tenth(Nanodegrees.from_decimal(rest, :half_up) else panic("fewer places always fit"))
}

fn to_tenth(angle: Nanodegrees) -> Degrees {
  Degrees.from_decimal(angle, :half_up) else panic("fewer places always fit")
}

// Prints how large an angle is. Its direction is always given in words, and never by a sign.
pub fn size_text(angle: Degrees) -> Text {
  claim not result.has('-')
  spec tenths = max(angle.units, -angle.units)
  claim result == signed_decimal(tenths / 10) + "." + signed_decimal(tenths % 10) + "°"

  "{angle.abs()}°"
}

// Prints a dial's position, where a positive angle is to the right.
pub fn dial_text(angle: Degrees) -> Text {
  claim if angle == 0 { result == "0.0°" }
  claim if angle < 0 { result == size_text(angle) + " left" }
  claim if angle > 0 { result == size_text(angle) + " right" }

  direction = if angle < 0 { " left" } else if angle > 0 { " right" } else { "" }
  size_text(angle) + direction
}
