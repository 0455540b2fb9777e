// What a wall of a room ends in, and how crown molding is cut there.
import ./angle { Degrees, Femtodegrees }
import ./joint { Cut, Shape, Spring }

// The angle between two walls. At 90 they're square, and at 180 they're in line.
pub type CornerAngle = F64 where 10.0 <= it <= 180.0

// A butt is a plain crosscut, where a run of molding stops.
pub type Ending = inside(degrees: CornerAngle) | outside(degrees: CornerAngle) | butt

fn half_turn(degrees: CornerAngle) -> F64 { (180.0 - degrees) / 2.0 }

pub fn Ending.exact_cut(self, spring: Spring) -> Cut {
  match self {
    :inside(degrees) => Shape.inside_crown(spring).exact_cut(half_turn(degrees))
    :outside(degrees) => Shape.outside_crown(spring).exact_cut(half_turn(degrees))
    :butt => Cut { miter: 0.0, bevel: 0.0 }
  }
}

// Returns how far the cut runs past the end of the wall, for each unit that it stands out from it.
pub fn Ending.run(self) -> F64 {
  match self {
    :inside(degrees) => -half_turn(degrees).to_radians().tan()
    :outside(degrees) => half_turn(degrees).to_radians().tan()
    :butt => 0.0
  }
}

// Returns how far the molding turns here, which is negative at an outside corner.
fn Ending.turn(self) -> Femtodegrees? {
  match self {
    :inside(degrees) => 180 - as_typed(degrees)
    :outside(degrees) => as_typed(degrees) - 180
    :butt => none
  }
}

fn as_typed(degrees: CornerAngle) -> Femtodegrees {
  Femtodegrees.from_float(degrees, :half_up) else panic("a corner's angle fits")
}

// Returns how far the molding turns in all, whichever way it goes around, or none if it has a butt.
pub fn total_turn(endings: [Ending]) -> Degrees? {
  var turns = List<Femtodegrees>()
  for ending in endings { turns.push(try ending.turn()) }
  angle.rounded_total(turns)
}

// A closed room turns through 360°. Its angles are measured by hand, so they may be 20° out in all.
pub fn is_near_full_turn(total: Degrees) -> Bool { 340 <= total <= 380 }
