// The shortest board that a piece of molding can be cut from.
//
// Each cut is a plumb plane through the end of the wall. So an edge of the molding overhangs that
// end in proportion to how far it stands out from the wall, and only two edges matter: the back's
// bottom edge, which is on the wall, and the face's top edge, which is the farthest out.
import ./board { Board, Extent, Unit }
import ./ending { Ending }
import ./joint { Spring }
import ./tape { Billionths, Steps, one_unit, tolerance }

// Returns how far the face's top edge runs past the end of the wall, in billionths of `unit`. It's
// negative at an inside corner.
pub fn overhang(ending: Ending, spring: Spring, stock: Board, unit: Unit) -> Billionths {
  lean = spring.to_radians()
  depth = F64(stock.width) * lean.sin() + F64(stock.thickness) * lean.cos()
  scale = stock.unit.in_millimeters / unit.in_millimeters
  i128((depth * scale * ending.run() * F64(one_unit)).round())
}

// Takes the wall's length and each end's overhang. Returns none if the two cuts meet or cross.
pub fn shortest(length: Extent, left: Billionths, right: Billionths, unit: Unit) -> Steps? {
  back_edge = i128(length.units)
  face_edge = back_edge + left + right
  if min(back_edge, face_edge) < tolerance { return none }

  tape.round_up(back_edge + max(left, 0) + max(right, 0), unit)
}
