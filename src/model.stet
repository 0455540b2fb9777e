// A model of a board on the saw, for claims to judge the program by. It follows the words in
// README.md, and calls none of the code that it judges.
//
// It has no trigonometry. A dial's tenths stand for the slope that they give the blade, which has
// the same sign. That's enough to compare cuts, since turning a board over or around only changes
// signs.
import ./joint { Setting }
import ./saw { Placement, Side }

pub spec data Direction { x: Int, y: Int, z: Int }

spec fn dot(a: Direction, b: Direction) -> Int { a.x * b.x + a.y * b.y + a.z * b.z }

spec fn cross(a: Direction, b: Direction) -> Direction {
  Direction { x: a.y * b.z - a.z * b.y, y: a.z * b.x - a.x * b.z, z: a.x * b.y - a.y * b.x }
}

// Returns the way that the sawn surface of the kept piece faces at the saw, where x is to the
// right, y is toward the fence and z is up. On the piece that's left of the blade, swinging the
// handle to the right turns that surface toward the fence, and tilting the blade to the right turns
// it down.
spec fn facing_at_saw(kept: Side, setting: Setting) -> Direction {
  match kept {
    :left => Direction { x: 1, y: setting.miter.units, z: -setting.bevel.units }
    :right => Direction { x: -1, y: -setting.miter.units, z: setting.bevel.units }
  }
}

// Returns the way that it faces on the board, where x is toward the right end, y is toward the top
// edge and z is out of the face.
pub spec fn sawn_surface(way: Placement, kept: Side, setting: Setting) -> Direction {
  facing = facing_at_saw(kept, setting)
  top = Direction { x: 0, y: if way.has_top_at_fence { 1 } else { -1 }, z: 0 }
  face = Direction { x: 0, y: 0, z: if way.is_flipped { -1 } else { 1 } }
  Direction { x: dot(facing, cross(top, face)), y: dot(facing, top), z: dot(facing, face) }
}

// Whether `setting`, on a board that's laid this way, saws the same plane through it as `face_up`
// does on one that's face up with its top edge at the fence.
pub spec fn is_same_cut(way: Placement, setting: Setting, face_up: Setting) -> Bool {
  wanted = sawn_surface(:face_up, :left, face_up)
  sawn_surface(way, :left, setting) == wanted or sawn_surface(way, :right, setting) == wanted
}

// Whether two surfaces are the same but for the end of the board that they face.
pub spec fn is_mirror_image(a: Direction, b: Direction) -> Bool { a == Direction { ..b, x: -b.x } }
