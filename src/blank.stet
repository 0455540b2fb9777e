// The shortest board that a piece of molding can be cut from.
//
// Each cut is a plumb plane through the end of the wall. So an edge of the molding overhangs that
// end in proportion to how far it stands out from the wall, and only two edges matter: the back's
// bottom edge, which is on the wall, and the face's top edge, which is the farthest out.
import ./board { Board }
import ./ending { Ending }
import ./joint { Spring }
import ./tape { Billionths, Extent, Steps, Unit, one_unit, step_size, tolerance }

// Returns how far the face's top edge runs past the end of the wall, in billionths of `unit`. It's
// negative at an inside corner.
pub fn overhang(ending: Ending, spring: Spring, stock: Board, unit: Unit) -> Billionths {
  lean = spring.to_radians()
  depth = F64(stock.width) * lean.sin() + F64(stock.thickness) * lean.cos()
  scale = stock.unit.in_millimeters / unit.in_millimeters
  i128((depth * scale * ending.run() * F64(one_unit)).round())
}

// Takes the wall's length and each end's overhang. Returns none if the two cuts meet or cross.
pub fn shortest(length: Extent, left: Billionths, right: Billionths, unit: Unit) -> Steps? {
  claim (result is none) == (length.units < 1000 or length.units + left + right < 1000)

  // The blank holds the piece, whether that's cut to the wall or to its printed length. One step
  // shorter wouldn't hold the longer.
  spec printed = tape.nearest(length, unit) * step_size(unit)
  claim if result is some(steps) {
    holds_piece(steps * step_size(unit), length.units, left, right)
      and holds_piece(steps * step_size(unit), printed, left, right)
      and not holds_piece((steps - 1) * step_size(unit), max(length.units, printed), left, right)
  }

  back_edge = i128(length.units)
  face_edge = back_edge + left + right
  if min(back_edge, face_edge) < tolerance { return none }

  longer = max(back_edge, tape.billionths(tape.nearest(length, unit), unit))
  tape.round_up(longer + max(left, 0) + max(right, 0), unit)
}

// Whether a board reaches from the start of either edge to the stop of either, or falls short by
// under a millionth of the unit. Positions are measured from the wall's left end.
spec fn holds_piece(board: Int, wall: Int, left: Int, right: Int) -> Bool {
  every start in [0, -left] {
    every stop in [wall, wall + right] { stop - start - board < 1000 }
  }
}
