// The geometry of a joint, and the plane that each end of a board is cut on.
//
// The axes are those of a board that lies face up on the saw, with its top edge against the fence:
// x runs along it to the right, y across it toward the fence, and z up through its thickness.
import extra/space { Quat }
import ./angle { Degrees }
import ./model { is_mirror_image, sawn_surface }

pub type Sides = Int where it >= 3, "a joint needs at least 3 sides"

// A wall's angle from level. At 90 it's upright, and past that it leans inward.
pub type Slope = F64 where 0.0 <= it <= 180.0, "has to be from 0 to 180 degrees"

// The angle between the wall and the back of the molding.
pub type Spring = F64 where 0.0 <= it <= 90.0, "has to be from 0 to 90 degrees"

// A board's face is the side that shows. That's the outside of a hopper.
pub type Shape = hopper(slope: Slope) | inside_crown(spring: Spring) | outside_crown(spring: Spring)

// A corner of a regular polygon, where two boards meet.
pub data Joint { sides: Sides, shape: Shape }

// The ends of a board, as seen by someone who looks at its face with its top edge up.
pub type End = left | right

// Both dials are 0 for a square cut, and positive to the right as seen from the front of the saw.
// The miter swings the table's handle that way, and the bevel tilts the top of the blade.
pub data Setting { miter: Dial, bevel: Dial }

pub type Dial = Degrees where -90 <= it <= 90

// The right end's setting before it's rounded, in radians.
pub data Cut { miter: F64, bevel: F64 }

// Returns the rotation that takes a square cut to the cut on the board's right end. That cut is a
// plumb plane that halves the corner. So this leans the axes until y is plumb, and then turns about
// y by half of the corner's turn, which is toward the face at an inside corner.
fn Shape.cut_plane(self, half_turn: F64) -> Quat<F64> {
  (lean, turn) = match self {
    :hopper(slope) => (90.0 - slope, half_turn)
    :outside_crown(spring) => (spring, half_turn)
    :inside_crown(spring) => (spring, -half_turn)
  }

  Quat.from_euler(:xyz, -lean.to_radians(), turn.to_radians(), 0.0)
}

// Splits the right end's plane into the saw's motions: the table turns about z, and the blade then
// tilts about the turned y. The third angle only spins the blade on its arbor.
//
// Every other split of the same plane has a dial past 90 degrees, which no saw reaches. The bevel
// is at most `half_turn`, which is 85 degrees at a room's sharpest corner, and so clear of gimbal
// lock.
pub fn Shape.exact_cut(self, half_turn: F64) -> Cut {
  (miter, bevel, _) = @cut_plane(half_turn).to_euler(:zyx)
  Cut { miter, bevel }
}

pub fn Joint.exact_cut(self) -> Cut { @shape.exact_cut(180.0 / F64(@sides)) }

// Returns the setting that cuts this end, with the board face up and its top edge at the fence.
pub fn Cut.setting(self, end: End) -> Setting {
  miter = angle.rounded(@miter.to_degrees())
  bevel = angle.rounded(@bevel.to_degrees())
  match end {
    :right => Setting { miter, bevel }
    :left => Setting { miter: -miter, bevel: -bevel }
  }
}

pub fn Joint.setting(self, end: End) -> Setting { @exact_cut().setting(end) }

// A board's two ends are mirror images, so each meets the other end of the next board.
pub proof fn ends_mirror_each_other(joint: Joint) {
  claim if joint.setting(:left) returns left {
    if joint.setting(:right) returns right {
      is_mirror_image(sawn_surface(:face_up, :right, left), sawn_surface(:face_up, :left, right))
    }
  }
}
