// A model of a saw and a corner, on which tests follow the printed instructions. It calls none of
// the program's code.
import vectors { Vec3, vec3 }
import ./joint { End, Shape }
import ./saw { Saw, Travel }

pub data Instructions {
  miter: F64,
  bevel: F64,
  is_face_up: Bool,
  has_top_at_fence: Bool,
  is_left_of_blade: Bool,
}

// Reads a cell such as "31.6° left".
fn read_dial(cell: Str) -> F64 {
  (number, direction) = cell.cut_text("°")
  degrees = number.to_float() else panic("a dial starts with a number")
  if direction == " left" { -degrees } else { degrees }
}

pub fn split_row(row: Str) -> List<Str> {
  row.split_text("  ").map(cell => cell.trim()).filter(cell => not cell.is_empty())
}

// Reads a row's cells, from the miter on.
pub fn read_cells(cells: [Str]) -> Instructions {
  Instructions {
    miter: read_dial(cells[0]),
    bevel: read_dial(cells[1]),
    is_face_up: cells[2] == "face up",
    has_top_at_fence: cells[3] == "top edge",
    is_left_of_blade: cells[4] == "left of blade",
  }
}

// Returns the row with the angles that follow `lead`, such as "miter 56.1° right and bevel 46.7°
// left", or none if the answer has no such line.
pub fn read_needed(answer: Str, lead: Str, row: Instructions) -> Instructions? {
  (_, rest) = answer.cut_text("{lead} needs miter ")
  (angles, _) = (try rest).cut_text(".\n")
  (miter, some(bevel)) = angles.cut_text(" and bevel ") else panic("an end needs two angles")
  Instructions { ..row, miter: read_dial(miter), bevel: read_dial(bevel) }
}

// Returns where the board's right end, its top edge and its face point as it lies on the saw. There
// x is to the right, y is toward the fence and z is up.
fn board_axes(is_face_up: Bool, has_top_at_fence: Bool) -> [Vec3<F64>; 3] {
  face = vec3(0.0, 0.0, if is_face_up { 1.0 } else { -1.0 })
  top = vec3(0.0, if has_top_at_fence { 1.0 } else { -1.0 }, 0.0)
  [top.cross(face), top, face]
}

// Returns the way that the sawn surface faces: along the board, toward its top, and out of its
// face.
pub fn saw_board(told: Instructions) -> Vec3<F64> {
  miter = told.miter.to_radians()
  bevel = told.bevel.to_radians()
  toward_handle = vec3(miter.sin(), -miter.cos(), 0.0)
  toward_blade_top = vec3(miter.cos() * bevel.sin(), miter.sin() * bevel.sin(), bevel.cos())
  right_of_blade = toward_blade_top.cross(toward_handle)
  sawn = right_of_blade * if told.is_left_of_blade { 1.0 } else { -1.0 }

  [along, top, face] = board_axes(told.is_face_up, told.has_top_at_fence)
  vec3(sawn.dot(along), sawn.dot(top), sawn.dot(face))
}

// Returns the way that it would face if it lay in the plane that halves the corner.
pub fn halving_surface(shape: Shape, half_turn_degrees: F64, end: End) -> Vec3<F64> {
  // For someone who looks at the installed board's face, x is to the right, y is away and z is up.
  (slope, toward_center) = match shape {
    :hopper(degrees) => (degrees, 1.0)
    :outside_crown(spring) => (90.0 - spring, 1.0)
    :inside_crown(spring) => (90.0 - spring, -1.0)
  }

  top = vec3(0.0, -slope.to_radians().cos(), slope.to_radians().sin())
  along = vec3(1.0, 0.0, 0.0)

  half_turn = half_turn_degrees.to_radians()
  outward = if end == :right { 1.0 } else { -1.0 }
  wanted = vec3(outward * half_turn.cos(), toward_center * half_turn.sin(), 0.0)
  vec3(wanted.dot(along), wanted.dot(top), wanted.dot(along.cross(top)))
}

// Returns the angle in degrees between those two.
pub fn misfit(wanted: Vec3<F64>, sawn: Vec3<F64>) -> F64 { (sawn - wanted).length().to_degrees() }

// Rounding moves each dial by up to 0.05 degrees, and so the plane by up to 0.0708.
fn fits(wanted: Vec3<F64>, told: Instructions) -> Bool { misfit(wanted, saw_board(told)) < 0.071 }

// Rounds to a tenth of a degree. What's a tie to nine places goes away from zero.
fn on_dial(degrees: F64) -> F64 {
  size = ((degrees.abs() + 5e-10) * 10.0).round() / 10.0
  if degrees < 0.0 { -size } else { size }
}

// Returns how a saw with no limits would cut this surface, for each way to lay the board. They're
// in the order that README.md prefers them on a saw with no support.
pub fn true_ways_to_cut(wanted: Vec3<F64>) -> List<Instructions> {
  var ways = List<Instructions>()
  for is_face_up in [true, false] {
    for has_top_at_fence in [true, false] {
      [along, top, face] = board_axes(is_face_up, has_top_at_fence)
      sawn = along * wanted.x + top * wanted.y + face * wanted.z
      is_left_of_blade = sawn.x > 0.0
      right_of_blade = sawn * if is_left_of_blade { 1.0 } else { -1.0 }
      miter = (right_of_blade.y / right_of_blade.x).atan().to_degrees()
      bevel = -right_of_blade.z.asin().to_degrees()
      ways.push(Instructions { miter, bevel, is_face_up, has_top_at_fence, is_left_of_blade })
    }
  }

  ways
}

pub fn ways_to_cut(wanted: Vec3<F64>) -> List<Instructions> {
  true_ways_to_cut(wanted)
    .map(way => Instructions { ..way, miter: on_dial(way.miter), bevel: on_dial(way.bevel) })
}

// Returns how far an angle is past the end of a dial's travel, or 0 if it's within it.
fn overshoot(degrees: F64, travel: Travel) -> F64 {
  max(0.0, max(degrees - F64(travel.right), -F64(travel.left) - degrees))
}

fn can_dial(tool: Saw, way: Instructions) -> Bool {
  overshoot(way.miter, tool.miter) == 0.0 and overshoot(way.bevel, tool.bevel) == 0.0
}

// Puts the ways that have the piece on the support first, among those with the same face up.
fn by_preference(ways: [Instructions], tool: Saw) -> List<Instructions> {
  side = tool.support else return copy ways
  ways.sorted_by(way => (not way.is_face_up, way.is_left_of_blade != (side == :left)))
}

// Takes an end's row, and what the end is said to need if it's called out of reach.
pub fn expect_honest_end(
  told: Instructions,
  said_to_need: Instructions?,
  wanted: Vec3<F64>,
  tool: Saw,
) {
  expect -F64(tool.miter.left) <= told.miter <= F64(tool.miter.right)
  expect -F64(tool.bevel.left) <= told.bevel <= F64(tool.bevel.right)
  if said_to_need is none { expect fits(wanted, told) }
  expect_best_way(told, said_to_need, wanted, tool)
}

fn expect_best_way(told: Instructions, said_to_need: Instructions?, wanted: Vec3<F64>, tool: Saw) {
  ways = by_preference(ways_to_cut(wanted), tool)
  is_out_of_reach = not ways.any(way => can_dial(tool, way))
  chosen = ways.find_where(
    way => told == Instructions { ..way, miter: told.miter, bevel: told.bevel }
  ) else panic("the wrong side of the blade is kept")
  needed = ways[chosen]
  expect fits(wanted, needed)
  expect said_to_need == if is_out_of_reach { some(needed) } else { none }

  // No way is closer on either dial, and those that are preferred are further off.
  miter_off = (told.miter - needed.miter).abs()
  bevel_off = (told.bevel - needed.bevel).abs()
  for at, way in ways {
    miter_past = overshoot(way.miter, tool.miter)
    bevel_past = overshoot(way.bevel, tool.bevel)
    expect miter_off <= miter_past and bevel_off <= bevel_past
    if at < chosen { expect miter_off < miter_past or bevel_off < bevel_past }
  }
}

// Takes an end's row with no support, and its row with one.
pub fn expect_same_surface(before: Instructions, after: Instructions) {
  expect misfit(saw_board(before), saw_board(after)) < 1e-9
  expect after.is_face_up == before.is_face_up
  if after.is_left_of_blade == before.is_left_of_blade { expect after == before }
}
